# Notes

## Open questions about the spec
- **Which way is a relationship "required"?** Every parcel may have a shipment while some shipments have no parcels, and one mark can't say both. So each end of a relationship has its own mark.
- **How many routes can be shown?** A warehouse with shared dimensions has billions between two tables. A plan shows the 20 shortest, and says so if there are more. An engineer may choose any route, shown or not.
- **Does a choice cover a route that's registered later?** Nobody chose between those two, so no. If a route that would be shown uses a relationship newer than the choice, the routes are all shown again until an engineer chooses again.
- **Is an optional join safe?** A left join would keep its rows, but the spec asks where rows disappear. So joins are inner joins, and an optional one is unsafe.

## Rules that must always hold
1. If a plan is called safe, each measured row counts exactly once: no charge is repeated, and none is lost.
2. If two routes exist and no engineer has chosen between them, both are shown, and the service doesn't pick one.
3. Every join that's listed uses a registered relationship.
4. No route visits a table twice.
5. Every join where rows would multiply or disappear is pointed out.
6. Only an engineer changes the tables, the relationships or the choice of a route.
