# Safe Join Path Finder

This HTTP service tells an analyst how to join the tables of a data warehouse without getting a wrong total. Joining shipments to their parcels repeats each shipment's charge once for every parcel, and a report then overstates revenue with no sign that anything is wrong.

Engineers register the warehouse's tables and the relationships between them. An analyst asks for a *measure*, such as the charge, broken down by *fields* in other tables. The service answers with a *plan*, which gives the joins and warns wherever rows would multiply or disappear. If several *routes* lead to a table, it shows them and waits for an engineer to choose.

The service keeps that catalog in Postgres. It never reads the warehouse itself, so it relies on what the engineers tell it.

## A walk-through
You need Stet, curl, and Postgres 14 or later. In a new checkout, this starts the service on 127.0.0.1:8080 with an empty development database and its log in service.log, and defines `api` to call it as the admin:

```sh
export ADMIN_TOKEN=$(openssl rand -hex 16)
stet run > service.log 2>&1 &
until curl -sf 127.0.0.1:8080/healthz; do sleep 1; done

api() { curl -s -X "$1" "127.0.0.1:8080$2" -H "Authorization: Bearer $ADMIN_TOKEN" --json "$3"; echo; }
```

Run the examples on this page in order, since each builds on the last. After each comes the part of its last reply that matters.

### 1. An unsafe plan
Register shipments and their parcels. One shipment has many parcels, and both ends are `required`, since every shipment has a parcel and every parcel has a shipment. Then ask for charges by the kind of parcel:

```sh
api PUT /tables/shipments '{"columns": ["id", "charge", "origin_id", "destination_id"]}'
api PUT /tables/parcels '{"columns": ["shipment_id", "kind"]}'
api PUT /relationships/contents '{"cardinality": "one_to_many",
  "from": {"table": "shipments", "columns": ["id"], "participation": "required"},
  "to": {"table": "parcels", "columns": ["shipment_id"], "participation": "required"}}'
api POST /plans '{"measure": {"table": "shipments", "column": "charge"},
  "by": [{"table": "parcels", "column": "kind"}]}'
```
```json
{"verdict": "unsafe",
 "warnings": [{"kind": "rows_multiply", "table": "parcels", "relationships": ["contents"],
   "message": "A row of shipments may match several rows of parcels, so a row of shipments may be counted several times."}]}
```

### 2. Two routes
Each shipment leaves one depot and arrives at another, so "charges by depot" could mean two things. The plan shows both routes, and gives no joins:

```sh
api PUT /tables/depots '{"columns": ["id", "name"]}'
api PUT /relationships/origin '{"cardinality": "one_to_many",
  "from": {"table": "depots", "columns": ["id"], "participation": "optional"},
  "to": {"table": "shipments", "columns": ["origin_id"], "participation": "required"}}'
api PUT /relationships/destination '{"cardinality": "one_to_many",
  "from": {"table": "depots", "columns": ["id"], "participation": "optional"},
  "to": {"table": "shipments", "columns": ["destination_id"], "participation": "required"}}'
api POST /plans '{"measure": {"table": "shipments", "column": "charge"},
  "by": [{"table": "depots", "column": "name"}]}'
```
```json
{"verdict": "ambiguous",
 "warnings": [{"kind": "routes_differ",
   "message": "Routes to depots part at shipments, by origin or destination. They mean different things, so an engineer has to choose."}],
 "targets": [{"table": "depots", "decision": "undecided",
   "routes": [{"relationships": ["origin"]}, {"relationships": ["destination"]}]}]}
```

### 3. An engineer's choice
An engineer decides that a charge belongs to the depot that the shipment left:

```sh
api PUT /choices/shipments/depots '{"relationships": ["origin"], "reason": "Revenue is booked at the origin."}'
```
```json
{"from_table": "shipments", "to_table": "depots", "relationships": ["origin"], "chosen_by": 1}
```

### 4. The safe plan
The same question now has a safe plan, whose `query` lists the joins:

```sh
api POST /plans '{"measure": {"table": "shipments", "column": "charge"},
  "by": [{"table": "depots", "column": "name"}]}'
```
```json
{"verdict": "safe",
 "warnings": [],
 "query": {
   "measure": {"alias": "t0", "table": "shipments", "column": "charge"},
   "by": [{"alias": "t1", "table": "depots", "column": "name"}],
   "joins": [{"relationship": "origin",
     "from": {"alias": "t0", "table": "shipments", "columns": ["origin_id"]},
     "to": {"alias": "t1", "table": "depots", "columns": ["id"]},
     "matches": "exactly_one", "type": "inner"}]},
 "targets": [{"table": "depots", "decision": "chosen"}]}
```

The service writes no SQL, but that query translates directly:

```sql
select t1.name, sum(t0.charge)
from shipments t0 inner join depots t1 on t0.origin_id = t1.id
group by t1.name
```

## Running it in production
`stet release` builds the service into out/. That program reads DATABASE_URL and ADMIN_TOKEN, and optionally HOST, PORT and HOSTS (the names that it answers to). The admin adds an account for each engineer and analyst, and hands out their tokens.

## The API
Each call but `GET /healthz` needs a bearer token. An engineer may do all that an analyst may, and an admin anything.

| Call | Who | Body |
|-|-|-|
| `POST /plans` | analyst | `measure` and `by`, as above, and optionally a `subject` and `keep_unmatched` |
| `GET /tables`, `/relationships`, `/choices`, `/subjects` | analyst | None. Pass a page's `next` as `?after=`. The list of subjects has just their names. Each path that takes a PUT takes a GET too |
| `PUT`, `DELETE /tables/:name` | engineer | `columns` |
| `PUT`, `DELETE /relationships/:name` | engineer | `cardinality` (`one_to_one` or `one_to_many`), `from` (the "one" end) and `to` |
| `PUT`, `DELETE /choices/:from/:to` | engineer | `relationships`, which names the route's in order, and optionally a `reason` and `confirm` |
| `PUT`, `DELETE /subjects/:name` | engineer | `steps`, each with a `relationship` and the table `from` which it's followed, and optionally `confirm` |
| `GET /accounts` | admin | None. It gives each one's `id`, `name` and `role`, in order of id, and is paged as the other lists are |
| `POST /accounts` | admin | `name` and `role` (`analyst`, `engineer` or `admin`) |
| `POST /accounts/:id/token` | admin | None. It returns a new token, which ends the last. Account 1's token is ADMIN_TOKEN, so change that setting instead |

### Relationships
A relationship's *marks* are its `cardinality` and each end's `participation`. An end's `participation` is `required` if every row of that end's table has a match at the other end, and otherwise `optional`. So a foreign key that can't be null is `required` at `to`, and usually `optional` at `from`.

A new relationship gets 409 `duplicate_relationship` if a registered one joins the same two tables on the same pairs of columns. Its marks, the order of the pairs and which end is `from` make no difference.

Those are also what can be changed, by saving the join again under its own name. So if a one-to-one turns out to be "many" at its `from` end, turn it around. It's then shown and planned as saved, its choices and its subjects' steps stay, and it's no newer than it was. Other tables or pairs get 409 `keys_differ`, so delete it first.

### Plans
A plan has these members:
- **`verdict`** is `safe` if each measured row counts exactly once, `unsafe` if rows may multiply or disappear, `ambiguous` if an engineer has to choose a route or confirm a subject, or `unreachable` if some table has none.
- **`warnings`** each have a `table`, `relationships`, a `message` and a `kind`, which is `rows_multiply`, `rows_disappear`, `routes_differ`, `choice_outdated`, `subject_outdated`, `route_unlisted`, `several_roles` or `no_route`.
- **`query`** is there if the plan is safe or unsafe. It has the `joins` in order, with their columns, aliases, `matches` and `type` (`inner` or `left`), and the alias of the measure and of each field.
- **`targets`** has a *target* for each different table and `via` (see Subjects and roles), in the order first asked. A target has any `via`, the `routes` to its table, each with its own warnings, and a `decision`, which is `only_route`, `chosen`, `undecided`, `choice_outdated`, `subject_outdated` or `no_route`.

Routes are ranked in three groups, by their marks as they are now: those that match each row exactly once, those that may have no match but can't multiply rows, and those that may multiply them. Within a group, shorter routes come first. A plan lists the first 20, and `has_more_routes` is true if there are more. There's no way to page through the rest. A `chosen` target lists only the chosen route.

A choice is outdated just if a route that would be listed uses a relationship that's newer than the choice. A newer route that doesn't make the list leaves the choice standing.

If a target has no `via` and isn't `no_route`, one `route_unlisted` warning names its routes of one join that are neither listed nor ruled out, in order of registering. One is ruled out if it's older than a `chosen` target's choice, or is older than the subject and outside its steps. The warning changes no list, decision or verdict, so a `safe` plan may have it. **A longer route that doesn't make the list can still go unmentioned.**

### Confirming
A relationship is *newer* than a choice or a subject if it was registered after that was last confirmed. A save confirms if it's the first, if it changes the choice's route or the subject's set of steps, or if its body has `"confirm": true`. A `confirm` other than true or false gets 400.

Any other save confirms nothing, so a retry or a nightly script leaves an outdated plan outdated. It still stores the reason or the order of the steps, but a choice's `chosen_by` and `chosen_at` stay.

### Keeping the rows that have no match
Joins are inner unless a question has `"keep_unmatched": true`, with a subject or without. If some shipments have no driver yet, this keeps their charges under a blank driver, so the plan is `safe`:

```sh
api PUT /tables/shipments '{"columns": ["id", "charge", "origin_id", "destination_id", "driver_id"]}'
api PUT /tables/drivers '{"columns": ["id", "name"]}'
api PUT /relationships/driver '{"cardinality": "one_to_many",
  "from": {"table": "drivers", "columns": ["id"], "participation": "optional"},
  "to": {"table": "shipments", "columns": ["driver_id"], "participation": "optional"}}'
api POST /plans '{"keep_unmatched": true, "measure": {"table": "shipments", "column": "charge"},
  "by": [{"table": "drivers", "column": "name"}]}'
```
```json
{"verdict": "safe",
 "query": {"joins": [{"relationship": "driver", "matches": "zero_or_one", "type": "left"}]}}
```

A join is then `left` if it may match no row (`zero_or_one` or `zero_or_more`), **or if it builds on a left join**, since an inner join would drop the rows that that one kept. The rest stay `inner`. A join's `matches` still follows its marks, so write the SQL by its `type`.

Such a plan and its routes have no `rows_disappear` warning, but keep any `rows_multiply`. The verdict and each route's `counts_once` follow from that. The routes, their order and the decisions are the same as without the option. A value other than true or false gets 400.

### Subjects and roles
A subject is an engineer's list of the joins that reports may follow, each in one direction. A step that's repeated, names an unknown relationship, or doesn't leave one of its ends gets 422 `not_a_step`. Deleting a relationship that's in a subject gets 409 `in_use`.

GET and PUT of a subject answer with an `ETag`, which differs whenever its steps do. Send it back as `If-Match` with a PUT or a DELETE, so that you don't drop a step that someone else has added since. If it doesn't match, the call gets 412 `subject_changed`, and changes nothing. Without the header, the last save wins.

In a question that names a subject, each field in `by` may have a `via`: the relationships with which its route must begin. So this asks for charges by both of the walk-through's depots. The plan joins depots once for each, and warns that it does:

```sh
api PUT /subjects/freight '{"steps": [{"relationship": "origin", "from": "shipments"},
  {"relationship": "destination", "from": "shipments"}]}'
api POST /plans '{"subject": "freight", "measure": {"table": "shipments", "column": "charge"},
  "by": [{"table": "depots", "column": "name", "via": ["origin"]},
    {"table": "depots", "column": "name", "via": ["destination"]}]}'
```
```json
{"verdict": "safe",
 "warnings": [{"kind": "several_roles", "table": "depots"}],
 "query": {"by": [{"alias": "t1"}, {"alias": "t2"}],
   "joins": [{"relationship": "origin"}, {"relationship": "destination"}]}}
```

A question gets 422 `unknown_subject`, `via_needs_subject`, or `not_a_route` for a `via` that leaves the subject's steps or repeats a table. An empty `via` is the same as none.

A target's *candidates* are all of the catalog's routes to its table that begin with its `via`. One is *allowed* if it takes only the subject's steps. The first of these that applies decides the target:
1. No candidate is allowed, so it's `no_route`.
2. One of the 20 best candidates, allowed or not, uses a relationship that's newer than the subject. It's `subject_outdated`, and lists those candidates, until an engineer confirms the subject.
3. The usual rules apply to the allowed candidates alone. A choice that isn't one of them is ignored.

NOTES.md has the limits and the finer rules.

## What's proved, and what's tested
The compiler checks a proof for every possible input, while a test tries only some.

### Proved
These are proved of every answer to `POST /plans`, for any catalog. The proofs begin once the question is read and the catalog is loaded, with its choices and the subject. They end before the answer is written as JSON.
- **Safety.** A safe plan's joins count each measured row exactly once. A plan is safe just if it has a query, and each join is marked to match exactly one row, or with `keep_unmatched`, one at most.
- **Unmatched rows.** With `keep_unmatched`, a query loses no measured row, even if it's unsafe. A join is then left just if its marks allow no match or it builds on a left join. Without it, every join is inner. The planner gives a target the same routes, in the same order, and the same decision either way.
- **Routes.** Each uses registered relationships, leads from the measure's table to the field's, and repeats no table.
- **Lists of routes.** A `chosen` target lists just the chosen route, and its `has_more_routes` is false, whatever other routes exist. Any other target lists every route, or else the 20 best. They're all different and in order of rank, and `has_more_routes` is true just if there's another. If a safe route exists, that list begins with one.
- **Choices.** A target with several routes is `undecided` until an engineer chooses one. It's then `chosen`, unless one of its 20 best routes is newer than the choice, which makes it `choice_outdated`. A plan has a query just if each target is `only_route` or `chosen`.
- **Subjects.** A query joins only by its subject's steps, in their directions. Every route that's listed or used begins with its target's `via`. A target is `no_route` just if no candidate is allowed. Otherwise, if one of its 20 best candidates is newer than the subject, it's `subject_outdated`, and lists the best candidates, allowed or not. If none is newer, the two rules above apply to the allowed candidates alone, and a choice that isn't one of them is ignored.
- **The query.** Its joins are the steps of its targets' routes, and none is listed twice. Each has its relationship's tables and columns, the right way around, and builds on an alias that's already in the query. No alias is given twice. Each field comes from the end of the route for its own table and `via`.
- **Warnings.** Each join that could repeat or lose a row has a warning that names its relationship and the table that it joins. No such warning is given unless the marks allow that harm, and none says that rows disappear if they're kept. The same goes for each listed route's own warnings. For any two routes that are shown for one target, a warning says where they part, and by which relationships.
- **Unlisted routes.** If a target has no `via` and isn't `no_route`, each route of one join to it is listed, ruled out, or named in a `route_unlisted` warning for its table. Those warnings name no other route.
- **Size.** The planner never refuses a question with one target as too large, in a catalog of up to 1,000 tables.

Those rules have two gaps:
- **Nothing checks the engineers' marks.** What's proved about rows holds only if the warehouse's data is as they marked it.
- **A newer route that isn't among the 20 best leaves the choice or the subject standing,** and nothing warns of it if it has several joins, or if its target has a `via`. Routes are ranked by their marks even with `keep_unmatched`. So a route by a key that can be null, though it's then safe, ranks behind every route that matches exactly one row, however long.

### Checked as the service runs
- Postgres refuses any commit in which a relationship's tables or key columns aren't registered, a new relationship repeats a registered join, a choice isn't a route, a subject's step is repeated or has no relationship, or a relationship has come to join other tables or pairs of columns. When one is turned around, Postgres turns its steps too. That covers endpoints that are added later. If another program writes at the same time, it has to be serializable too.
- The proofs don't show that an answer always comes. If the planner can't follow a choice, loses its way in a search, or can't find a field's route among the joins, the request fails with 500.

### Only tested
**Before and after the proofs**
- Loading the catalog is only tested. That includes a subject's steps, which saves confirm, and which relationships are newer than a choice or a subject. The server is compared with a plain model of choices and subjects, and a script has a relationship overlap a choice and a subject.
- So is writing an answer as JSON. A script runs the server's plans in SQLite, with `keep_unmatched` and without, counts the rows, and compares each join's effect with the warnings.

**The details of a plan**
- Tests cover which routes are shown when several tie for the last of the 20 places, and so whether a newer one among those reopens a choice or a subject.
- They cover the warnings' words, and the warnings `choice_outdated`, `subject_outdated`, `several_roles` and `no_route`.
- They check that a target has one `route_unlisted` warning at most, with its relationships in order of registering.
- They check that the targets come in the order first asked, each once, and that a query joins nothing more often than its routes need.

**Changes to the catalog**
- A repeated join gets its 409, even if both arrive at once, and another join doesn't. A catalog that already has one under two names still works.
- A relationship can be saved again just if it's the same join. Its choices, its steps and its age then stay, even if a subject is saved at the same time.
- An old `ETag` gets its 412, even if two writes arrive at once.
- The catalog stays consistent when engineers act at once.

**Requests, limits and speed**
- Valid requests are accepted. A bad step, subject or `via` gets its 422, and a bad `keep_unmatched`, `confirm` or name gets its 400.
- The limits on the catalog, and on a question with several targets, are enforced.
- A script times plans of 50 fields in full catalogs of several shapes, in a subject and without one.
- Another script sends this page's examples in order, and compares the replies with those that are shown.

**Access**
- Every route is tested for who may change what, and a replaced token can't finish a write.
- The list of accounts is tested, along with who may read it.

## Working on it
The top of src/main.stet says where things are. `stet prove` checks the proofs, and `stet test --scripts` runs the tests, which needs Python 3 and `psql`. It reaches each `catalog_full` and `plan_too_large` with rows that it inserts directly. The script that fills the catalog over HTTP, with the longest names, and asks for the largest plans takes over a minute, so it's run by hand:

```sh
stet build
DATA=$(mktemp -d) PROGRAM=tmp/main PORT=8099 URL=http://127.0.0.1:8099 kit/bin/with-database slow/largest.py
```
