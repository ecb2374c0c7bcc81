# Notes

## Open questions about the spec
None.

## Rules that must always hold
1. If a plan is called safe, each measured row counts exactly once: no charge is repeated, and none is lost.
2. If two routes exist and no engineer has chosen between them, both are shown, and the service doesn't pick one. Past 20 routes, rules 9, 10 and 20 say how far that goes. In a subject, an engineer has ruled out the routes that leave its steps, and a `via` asks about just those that begin with it. So this rule and those three are about the routes that remain.
3. Every join that's listed uses a registered relationship, with its tables and columns, and each field comes from the end of its own route.
4. No route visits a table twice.
5. Every join where rows would multiply or disappear is pointed out.
6. Only an engineer changes the tables, the relationships or the choice of a route.
7. A relationship's tables and key columns stay registered, and a choice stays a route.
8. A token that has been replaced changes nothing, even by a request that was still arriving.
9. No route is left off a list that holds one from a later group, or a longer one from the same group. So if a safe route exists, a list begins with one.
10. A choice is never used while a route that would be listed is newer than it.
11. A join that's registered can't be registered again under another name.
12. Only an admin lists the accounts, and the list never shows a token or its hash.
13. A query in a subject joins only by that subject's steps, in their directions, and each field comes from the end of a route that begins with its own `via`.
14. A subject never settles a target while one of its 20 best candidates is newer than the subject.
15. Only an engineer changes a subject, and its steps stay registered.
16. Without `keep_unmatched`, every join is inner. With it, no measured row is lost, and a join is left only where an inner one could lose a row.
17. `keep_unmatched` never changes which routes are listed, their order, or a target's decision.
18. When a relationship is turned around, every choice keeps its route, and every subject's step still leaves the same table.
19. Without `confirm`, saving a choice or a subject as it already is never changes a plan.
20. If a target has no `via` and isn't `no_route`, each of its routes of one join is listed, ruled out by a choice or a subject, or named in a `route_unlisted` warning.
21. If two saves with the same `ETag` would each change a subject's steps, only one succeeds, even if they arrive at once.

## Other rules
- Everyone who's signed in shares one catalog.
- When a token is replaced, a read of the catalog that had begun is still answered, and a write that was already being saved counts as coming first.
- Each end of a relationship has its own mark, since every parcel may have a shipment while some shipments have no parcels.
- Without `keep_unmatched`, an optional join is unsafe.
- With it, a join that builds on a left join is left too, even if its `matches` is `exactly_one` or `one_or_more`. A shipment with no driver has no driver's employer either, so an inner join to employers would lose its charge, against rule 1.
- A `keep_unmatched` or a `confirm` of null gets 400, though a `subject` may be null.
- A plan lists 20 routes to a table at most, and there's no way to page through the rest.
- An engineer may choose any route, listed or not.
- Routes that tie fall by the order in which their relationships were registered. So deleting one and registering it again may move its routes.
- A choice or a subject covers all that's registered when it's confirmed. So a script that always sends `"confirm": true` still confirms routes that nobody saw, and so does one that deletes it first.
- A repeated choice that has no `reason` clears the one that's stored.
- Changing a relationship's marks, or turning it around, doesn't make it newer. But that, or deleting one, can move a newer route onto the list or off it, which outdates a choice or a subject, or restores it.
- A choice is for one measure's table and one field's table, in that direction. It doesn't settle a longer route that passes through both.
- Every subject and `via` shares that one choice, and ignores it unless it's an allowed candidate. So choosing for one replaces the choice for another, and a longer `via` or a narrower subject settles the rest. Saving a subject doesn't confirm a choice, and saving a choice doesn't confirm a subject.
- A subject is confirmed for all of its targets at once, even by a save that changes some other step.
- A subject's `ETag` changes with its steps or their order, and never comes back, even if the steps do or the subject is deleted and saved again. Confirming it, saving it as it is, or turning a relationship around leaves the `ETag` alone.
- `If-Match` is checked before a subject's steps are, and matches no subject that doesn't exist, so a DELETE of one gets 412 and not 404. It may be `*` or a list, and an empty one matches nothing. `If-None-Match: *` saves a subject only if it's new.
- Tables, relationships and choices have no `ETag`, and ignore `If-Match`.
- A target with no allowed candidate is `no_route`, even if a newer relationship leads to it.
- A `via` that passes its field's table and goes on is `no_route`, and so is any `via` on a field of the measure's own table. The measure itself takes no `via`.
- Routes that begin with a `via` are ranked whole. So if the `via` may multiply rows, they're all in the last group, and go by length.
- Two routes are ambiguous even if only one is safe, and choosing a route doesn't make it safe.
- If the routes chosen for two fields reach one table in different ways, it's joined once for each. The plan warns of that, and can still be safe.
- If one field has no route and another has several, the verdict is `unreachable`.
- A table can't be related to itself. Register its second role, such as managers, under another name.
- A catalog may have one join under two names from before rule 11. Those still make two routes, and the chosen one's marks decide, until an engineer deletes one. Each can still be marked again or turned around.
- A table or a column that a relationship joins on can't be removed, and nor can a relationship on a chosen route or in a subject.
- Names have 1 to 128 bytes and no ASCII control characters, and are compared exactly, so case matters. A table's, a relationship's or a subject's can't have a slash, or be `.` or `..`, or have one of those as a part between backslashes or semicolons, as `..\x` and `x;.` do.
- A PUT of a table, a relationship or a subject whose name breaks those rules gets 400, which gives the limit if the name is too long. An address of many thousands of bytes gets 414 first. A GET, a DELETE or a choice that names one that's too long gets 404, since there's no such thing.
- The catalog holds 1,000 tables of 2,000 columns, 5,000 relationships on up to 8 pairs of columns, 100,000 choices with reasons of 2,000 bytes, and 1,000 subjects of 1 to 2,000 steps. A request's body may have 1 MiB, or 4 MiB for a subject, so that the largest fits however its names are escaped.
- A question may have 50 fields, and should take about a second at most, in a subject or not. A catalog that's built against the search may take a few seconds, as `slow_lane` in test/plan_speed.py does.
- A question is refused if its routes would have over 20,000 steps in all, which those of one target never do. Its vias count toward its body's 1 MiB.
