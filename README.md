# Safe Join Path Finder

An HTTP service that finds join routes between warehouse tables, and warns when one would count the same charge several times, or lose it. Engineers register tables and relationships, and analysts ask for a measure by fields in other tables. It keeps that catalog in Postgres, and never reads the warehouse itself.

## Running it
With Postgres 14 or later installed, this serves it on 127.0.0.1:8080, with a development database:

    export ADMIN_TOKEN=$(openssl rand -hex 16)
    stet run &

`stet release` builds it into out/. That program reads DATABASE_URL and ADMIN_TOKEN, and optionally HOST, PORT and HOSTS (the names that it answers to).

    api() { curl -s -X "$1" "127.0.0.1:8080$2" -H "Authorization: Bearer $ADMIN_TOKEN" --json "$3"; }

    api PUT /tables/shipments '{"columns": ["id", "charge"]}'
    api PUT /tables/parcels '{"columns": ["shipment_id", "kind"]}'
    api PUT /relationships/contents '{"cardinality": "one_to_many",
      "from": {"table": "shipments", "columns": ["id"], "participation": "required"},
      "to": {"table": "parcels", "columns": ["shipment_id"], "participation": "required"}}'
    api POST /plans '{"measure": {"table": "shipments", "column": "charge"},
      "by": [{"table": "parcels", "column": "kind"}]}'

The plan's verdict is `unsafe`, with the warning "A row of shipments may match several rows of parcels, so a row of shipments may be counted several times."

## The API
Each call but `GET /healthz` needs a bearer token. An engineer may do all that an analyst may, and an admin anything.

| Call | Who | Body |
|-|-|-|
| `POST /plans` | analyst | `measure` and `by`, as above |
| `GET /tables`, `/relationships`, `/choices` | analyst | None. Pass a page's `next` as `?after=`. Each path that takes a PUT takes a GET too |
| `PUT`, `DELETE /tables/:name` | engineer | `columns` |
| `PUT`, `DELETE /relationships/:name` | engineer | `cardinality` (`one_to_one` or `one_to_many`), `from` (the "one" end) and `to` |
| `PUT`, `DELETE /choices/:from/:to` | engineer | `relationships`, which names the route's in order, and optionally a `reason` |
| `POST /accounts` | admin | `name` and `role` (`analyst`, `engineer` or `admin`) |
| `POST /accounts/:id/token` | admin | None. It returns a new token, which ends the last |

An end's `participation` is `required` if every row of that end's table has a match at the other end, and otherwise `optional`. So a foreign key that can't be null is `required` at `to`, and usually `optional` at `from`.

A plan has:
- **`verdict`:** `safe` if each measured row counts exactly once, `unsafe` if rows may multiply or disappear, `ambiguous` if an engineer has to choose a route, or `unreachable` if some table has none.
- **`warnings`:** each has a `table`, `relationships`, a `message` and a `kind`: `rows_multiply`, `rows_disappear`, `routes_differ`, `choice_outdated`, `several_roles` or `no_route`.
- **`query`,** if it's safe or unsafe: the inner `joins` in order, with their columns and aliases, and the alias of the measure and of each field.
- **`targets`:** for each field's table, the `routes` to it, shortest first and each with its own warnings, and a `decision`: `only_route`, `chosen`, `undecided`, `choice_outdated` or `no_route`. Past 20 routes, `has_more_routes` is true.

NOTES.md has the limits and the finer rules.

## What's proved, and what's tested
These are proved of the planner, for any catalog, whenever it returns a plan:
- A safe plan's joins count each measured row exactly once, in any data that is as the engineers marked it. Nothing checks that their marks are true.
- Every join, and every step of a route, uses a registered relationship. Each route leads from the measure's table to the field's, and repeats no table.
- Unless it uses the route that an engineer chose, a plan lists every route to a table, or lists 20 and says that there are more. It has joins only if each route is the only one, or was chosen.

One part of that last rule is checked on every call: a search that set routes aside, and then ends without a full list, fails the request.

These are only tested:
- That the routes listed are distinct and the shortest, and that there really are more when a plan says so, against a plain search.
- The warnings, that a choice is used, and that a new route reopens it.
- Loading the catalog and writing a plan as JSON. A script runs the server's plans in SQLite, and counts the rows.
- Who may change what, and that the catalog stays consistent when engineers act at once.
