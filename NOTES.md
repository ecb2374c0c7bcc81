# Notes

## Open questions about the spec
- **Which way is a relationship "required"?** Every parcel may have a shipment while some shipments have no parcels, and one mark can't say both. So each end of a relationship has its own mark.
- **How many routes can be shown?** A warehouse with shared dimensions has billions between two tables. A plan shows the 20 shortest, and says so if there are more. An engineer may choose any route, shown or not.
- **Does a choice cover a route that's registered later?** Nobody chose between those two, so no. If a route that would be shown uses a relationship newer than the choice, the routes are all shown again until an engineer chooses again. So past 20 routes, a newer one that isn't shown leaves the choice standing, even if it's shorter than the chosen route or ties with the last one shown.
- **Is an optional join safe?** A left join would keep its rows, but the spec asks where rows disappear. So joins are inner joins, and an optional one is unsafe.

## Rules that must always hold
1. If a plan is called safe, each measured row counts exactly once: no charge is repeated, and none is lost.
2. If two routes exist and no engineer has chosen between them, both are shown, and the service doesn't pick one.
3. Every join that's listed uses a registered relationship, with its tables and columns, and each field comes from the end of its own route.
4. No route visits a table twice.
5. Every join where rows would multiply or disappear is pointed out.
6. Only an engineer changes the tables, the relationships or the choice of a route.
7. A relationship's tables and key columns stay registered, and a choice stays a route.
8. A token that has been replaced changes nothing, even by a request that was still arriving.

## Other rules
- Everyone who's signed in shares one catalog.
- When a token is replaced, a read that had begun is still answered, and a write that was already being saved counts as coming first.
- A choice is for one measure's table and one field's table, in that direction. It doesn't settle a longer route that passes through both.
- Two routes are ambiguous even if only one is safe, and choosing a route doesn't make it safe.
- If the routes chosen for two fields reach one table in different ways, it's joined once for each. The plan warns of that, and can still be safe.
- If one field has no route and another has several, the verdict is `unreachable`.
- A table can't be related to itself. Register its second role, such as managers, under another name.
- A relationship's marks can be changed, but its tables and columns can't. Delete it and register it again.
- A table or a column that a relationship joins on can't be removed, and nor can a relationship on a chosen route.
- Names have 1 to 128 bytes and no ASCII control characters, and are compared exactly, so case matters. A table's or a relationship's can't have a slash.
- The catalog holds 1,000 tables of 2,000 columns, 5,000 relationships on up to 8 pairs of columns, and 100,000 choices with reasons of 2,000 bytes. A request's body may have 1 MiB.
- A question may have 50 fields. It's refused if its routes would have over 20,000 steps in all, which those to one table never do.
