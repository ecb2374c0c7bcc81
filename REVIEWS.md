# Reviews

## 2027-01-08, of 72707a8
**No bug found.**

### What was tried
All of it was over HTTP, on the built server and Postgres.
- **Answers.** 431 random catalogs were changed and questioned in turn, with choices, subjects, vias and `keep_unmatched`. All 65,000 plans agreed with a separate model that lists every route. They reached each decision, and lists of over 20 routes.
- **Odd input.** 57 names such as `NULL`, `{name}`, `%2F`, quotes and emoji, as tables, columns, relationships and subjects, and through every page of those lists. Null, repeated, misspelled and oversized fields were refused, with no 500.
- **Callers.** A stranger, an analyst, an engineer and a replaced token. 32 writers at once. One join registered by 8 callers at once, and through two copies of the server. A delete that races a choice, a subject and a plan.
- **Restarts.** A server that was killed while saving subjects lost none that it had answered for, and saved none in part. One whose database connections were cut went on answering.
- **Size.** In catalogs of 1,000 tables and up to 5,000 relationships, 50 fields took under 0.2 s, even with 97,000 choices and 1,000 full subjects. A query of 20,000 joins took up to 1.6 s, and a catalog built against the search 3 s.

### For the owner to decide
Each of these follows the rules as they're written, but could hurt a user. The worst is first.
1. **With `keep_unmatched`, should a nullable key still rank behind every required route?** Shipments have the key `shipped_on` to dates, and keys to ten tables that each have two keys to dates. An engineer chooses `shipped_on`. Then shipments get the nullable key `delivered_on` to dates. With `keep_unmatched`, that route is just as safe and as short as the chosen one, but it ranks 22nd. So charges by date stay `safe` by `shipped_on`, with no warning, and so they do in an older subject. If the choice is withdrawn, `delivered_on` still isn't listed.
2. **Should a choice that was made for one `via` settle other questions?** Shipments have `origin` and `destination` to depots, which have `sales` and `tax` to regions. Regions via `origin` is `undecided`, so an engineer chooses `origin`, `sales`. Charges by region, with no subject or `via`, are now `safe` by origin. The engineer then chooses `destination`, `sales` for the other `via`, and that same question is `safe` by destination, with no warning. The last ticket kept one choice for each pair of tables, so this is just what that costs.
3. **Should a repeated save confirm a route that its engineer never saw?** `origin` is chosen from shipments to depots, and `destination` is registered later, so the plan is `choice_outdated`. Sending the same choice again, as a retry or a nightly script would, makes it `safe` by origin. A subject does the same.
4. **Should a plan warn of one join that an old catalog has under two names?** With one marked one-to-many and the other one-to-one, the plan says that they "mean different things". Once the second is chosen, it's `safe`, with no warning, though the first says that rows multiply.

### Too small to count
- A PUT of a table whose name has 129 bytes gets 404, "it wasn't found", which doesn't say what's wrong. The name `..\x` gets 400, though NOTES.md allows it.
- Routes that tie don't go strictly by the order of registering. With a1, a2, b1, b2, c1 and c2 registered in that order along a chain, `a2 b1 c1` is listed after `a1 b2 c1` and before `a1 b2 c2`. The ticket lets ties fall either way.

## 2027-01-08, a second review, of b77e2a6
**No bug found.** The four questions above are still open.

### What was tried
I read the endpoints, the migrations and the planner, and ran what the first review didn't, over HTTP on the built server and Postgres.
- **Upgrades.** The first version, f0bc0be, made a catalog with twins, a choice and tokens, and then ran beside today's on that database. The choice and an engineer's token held, the first admin's stored token ended, and the old copy could neither add a twin nor delete a subject's step. Going back to 1a1e41e worked too.
- **The database.** After a dump and a restore, a choice and a subject stood, and a new relationship outdated both. While Postgres was restarted under load, calls got 503, and no write that had been answered was lost.
- **Races.** In 600 rounds, a new relationship raced a choice and a subject, beside four other writers. In the 403 where it was seen to come last, it outdated both. 16 callers raced for the last 3 places for tables, and 3 got them. 16 writers loaded 1,000 tables, 4,500 relationships, 900 choices and 64 full subjects, twice, with no refusal.
- **Odd input.** Every page of 306 choices between oddly named tables, and of 236 accounts. Cut and borrowed cursors, NULs and half surrogates in reasons and accounts' names, odd ids, methods and headers, and a changed ADMIN_TOKEN. None got a 500.
- **Load.** 200 callers at once got every plan, in catalogs shaped as stars, hubs, a vault and a grid. Eight plans that were built against the search, or sixteen whose callers hung up, didn't hold up a small one. The slowest plan took 3.3 s.

### For the owner to decide
1. **Should an engineer be able to turn a relationship around in place?** `bill` is one-to-one from shipments to invoices, and a choice and a subject use it. Then one invoice comes to cover several shipments, so the "one" end should be invoices. Saving that gets 409 `keys_differ`, under another name `duplicate_relationship`, and a delete gets `in_use`. Until `bill` is taken out of every choice and subject, and no call lists just those that use it, invoices by shipment stay `safe`, though they're counted several times. The one change of cardinality that's accepted, one-to-many with the ends as they were, leaves that plan `safe` too.
2. **Should a save from an old copy be refused?** Two engineers start from the subject `freight`, which has `origin`. One adds `destination`, so charges by depot are `undecided`. The other adds an unrelated step to their own copy and saves it. That gets 200, drops `destination`, and makes the question `safe` by origin, with no warning. `If-Match` is ignored, so a careful client can't prevent it.

### Too small to count
- `GET /healthz` says `ok` while Postgres is down and other calls get 503.
- Saving a relationship again with its pairs of columns in another order gets "that name joins other tables or columns", though it's the same join.
- What a GET gives for a table or a relationship can't be PUT back until its `name` is taken out. A `via` of null gets 400.
- A query of nearly 20,000 joins, each on 8 pairs of columns, gets 507 if every name is about 128 quotes. With names of 128 letters, it's answered in 0.4 s.
