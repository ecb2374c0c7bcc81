# Notes

## Open questions about the spec
- **Which routes are shown when there are over 20?** A warehouse with shared dimensions has billions between two tables. A plan shows the 20 shortest, and says so if there are more. An engineer may choose any route, shown or not. But five dimensions that shipments share with five other fact tables make 25 unsafe routes to regions, which can crowd out the only safe one. The alternatives are to show safe routes first, or to page through them all.
- **Does a choice cover a route that's registered later?** Nobody chose between those two, so if a route that would be shown uses a newer relationship, the routes are all shown again until an engineer chooses again. But a newer route that isn't among the 20 leaves the choice standing, with no warning, even if it's shorter than the chosen one. So in that warehouse, registering a shipment's destination doesn't reopen the choice of its origin. Reopening for any newer route would, but then each new fact table would reopen nearly every choice. In between, it could reopen for one that's safe, or that's no longer than the chosen one.
- **Does a choice cover a route that its engineer never saw?** It covers all that are registered when it's saved. So sending it again, even as a retry or to reword its reason, settles a route that was added in between. The alternative is for a choice to say which state of the catalog it was made from.
- **May one join be registered under two names?** It may, and that makes two routes, which are said to mean different things. If their marks disagree, the chosen one's decide whether the plan is safe. The alternative is to refuse the second.
- **How does an admin find an account's id?** Only the reply that added the account has it, and its token can't be issued or ended without it. So if that's lost, it has to be read from the database. The alternative is a call that lists accounts.
- **Which way is a relationship "required"?** Every parcel may have a shipment while some shipments have no parcels, and one mark can't say both. So each end of a relationship has its own mark.
- **Is an optional join safe?** A left join would keep its rows, but the spec asks where rows disappear. So joins are inner joins, and an optional one is unsafe.

## Rules that must always hold
1. If a plan is called safe, each measured row counts exactly once: no charge is repeated, and none is lost.
2. If two routes exist and no engineer has chosen between them, both are shown, and the service doesn't pick one. Past 20 routes this falls short, as the first two questions say.
3. Every join that's listed uses a registered relationship, with its tables and columns, and each field comes from the end of its own route.
4. No route visits a table twice.
5. Every join where rows would multiply or disappear is pointed out.
6. Only an engineer changes the tables, the relationships or the choice of a route.
7. A relationship's tables and key columns stay registered, and a choice stays a route.
8. A token that has been replaced changes nothing, even by a request that was still arriving.

## Other rules
- Everyone who's signed in shares one catalog.
- When a token is replaced, a read that had begun is still answered, and a write that was already being saved counts as coming first.
- A choice is for one measure's table and one field's table, in that direction. It doesn't settle a longer route that passes through both.
- Two routes are ambiguous even if only one is safe, and choosing a route doesn't make it safe.
- If the routes chosen for two fields reach one table in different ways, it's joined once for each. The plan warns of that, and can still be safe.
- If one field has no route and another has several, the verdict is `unreachable`.
- A table can't be related to itself. Register its second role, such as managers, under another name.
- A relationship's marks can be changed, but its tables and columns can't. Delete it and register it again.
- A table or a column that a relationship joins on can't be removed, and nor can a relationship on a chosen route.
- Names have 1 to 128 bytes and no ASCII control characters, and are compared exactly, so case matters. A table's or a relationship's can't have a slash, or be `.` or `..`.
- The catalog holds 1,000 tables of 2,000 columns, 5,000 relationships on up to 8 pairs of columns, and 100,000 choices with reasons of 2,000 bytes. A request's body may have 1 MiB.
- A question may have 50 fields. It's refused if its routes would have over 20,000 steps in all, which those to one table never do.
