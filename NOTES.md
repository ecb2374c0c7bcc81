# Notes

## Open questions about the spec
None.

## Rules that must always hold
1. If a plan is called safe, each measured row counts exactly once. Every join where rows would multiply or disappear is pointed out.
2. Every join that's listed uses a registered relationship, with its tables and columns, and in a subject a query joins only by its steps, in their directions. Each field comes from the end of its own route, which begins with its `via`. No route visits a table twice.
3. The service never picks between routes. If two that begin with the `via` exist, both are shown until an engineer rules one out by a choice or a subject. Past 20 routes, that still goes this far:
   - No route is left off a list that holds one from a later group, or a longer one from the same group. So if a safe route exists, a list begins with one.
   - A choice is never used while a route that would be listed is newer than it, and nor is a subject while one of the target's 20 best candidates is.
   - If a target has no `via` and isn't `no_route`, each of its routes of one join is listed, ruled out, or named in a `route_unlisted` warning.
4. `keep_unmatched` loses no measured row, and changes no route, order or decision. A join is left only with that option, and only where an inner one could lose a row.
5. Only an engineer changes the catalog, and no change breaks another part of it. A relationship's tables and key columns stay registered, a choice stays the same route, and a subject's step stays registered and leaves the same table, even if its relationship is turned around.
6. A join that's registered can't be registered again under another name.
7. Without `confirm`, saving a choice or a subject as it already is never changes a plan.
8. If two saves with the same `ETag` would each change a subject's steps, only one succeeds, even if they arrive at once.
9. A token that has been replaced changes nothing, even by a request that was still arriving.
10. Only an admin lists the accounts, and the list never shows a token or its hash.

## Other rules

### The catalog
- Everyone who's signed in shares one catalog.
- When a token is replaced, a read of the catalog that had begun is still answered, and a write that was already being saved counts as coming first.
- A table can't be related to itself. Register its second role, such as managers, under another name.
- Removing a table or a column that a relationship joins on gets 409 `in_use`, and so does deleting a relationship on a chosen route.
- A catalog may have one join under two names from before rule 6. Those make two routes, and the chosen one's marks decide, until an engineer deletes one. Each can be marked again or turned around.

### Routes and plans
- Routes that tie are listed in the same order each time. That depends on the order in which their relationships were registered, but isn't sorted by it: along a chain registered as a1, a2, b1, b2, c1, c2, the route `a2 b1 c1` comes before `a1 b2 c2`. Deleting a relationship and registering it again may move its routes.
- Routes that begin with a `via` are ranked whole. So if the `via` may multiply rows, they're all in the last group, and go by length.
- A `via` that passes its field's table and goes on is `no_route`, and so is any `via` on a field of the measure's own table. The measure itself takes no `via`.
- Two routes are ambiguous even if only one is safe, and choosing a route doesn't make it safe.
- If the routes chosen for two fields reach one table in different ways, it's joined once for each. The plan warns of that, and can still be safe.
- If one field has no route and another has several, the verdict is `unreachable`.
- A question's `subject` may be null, though a `keep_unmatched` or a `confirm` of null gets 400.

### Choices and subjects
- An engineer may choose any route, listed or not.
- A choice is for one measure's table and one field's table, in that direction. It doesn't settle a longer route that passes through both.
- Every subject and `via` shares that one choice. So choosing for one replaces the choice for another, and a longer `via` or a narrower subject settles the rest.
- A repeated choice that has no `reason` clears the one that's stored.
- Confirming covers all that's registered at the time, and all of a subject's targets, even if the save changes some other step. So a script that always sends `"confirm": true` confirms routes that nobody saw, and so does one that deletes first.
- Saving a subject doesn't confirm a choice, and saving a choice doesn't confirm a subject.
- Marking a relationship again, turning it around or deleting it can move a newer route onto the list or off it. That outdates a choice or a subject, or restores it.

### `ETag` and `If-Match`
- A subject's `ETag` changes with its steps or their order, and never comes back, even if the steps do or the subject is deleted and saved again. Confirming it, saving it as it is, or turning a relationship around leaves the `ETag` alone.
- `If-Match` is checked before a subject's steps are, and matches no subject that doesn't exist, so a DELETE of one gets 412 and not 404. It may be `*` or a list, and an empty one matches nothing. `If-None-Match: *` saves a subject only if it's new.
- Tables, relationships and choices have no `ETag`, and ignore `If-Match`.

### Names and limits
- Names have 1 to 128 bytes and no ASCII control characters, and are compared exactly, so case matters. A table's, a relationship's or a subject's can't have a slash, or be `.` or `..`, or have one of those as a part between backslashes or semicolons, as `..\x` and `x;.` do.
- A PUT of a table, a relationship or a subject whose name breaks those rules gets 400, which gives the limit if the name is too long. An address of many thousands of bytes gets 414 first. A GET, a DELETE or a choice that names one that's too long gets 404, since there's no such thing.
- The catalog holds 1,000 tables of 2,000 columns, 5,000 relationships on up to 8 pairs of columns, 100,000 choices with reasons of 2,000 bytes, and 1,000 subjects of 1 to 2,000 steps. A request's body may have 1 MiB, or 4 MiB for a subject, so that the largest fits however its names are escaped.
- A question may have 50 fields, and should take about a second at most, in a subject or not. A catalog that's built against the search may take a few seconds, as `slow_lane` in test/plan_speed.py does.
- A question is refused if its routes would have over 20,000 steps in all, which those of one target never do. Its vias count toward its body's 1 MiB.
