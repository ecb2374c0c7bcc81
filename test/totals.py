#!/usr/bin/env python3
"""Runs the server's plans in SQLite, on random warehouses, and counts each measured row."""
import collections
import itertools
import random
import sqlite3

from service import expect, running

rng = random.Random(1)
seen = collections.Counter()

# A table's rows are told apart by these two columns together, and by neither alone. Their names
# have to survive Postgres's syntax for arrays.
PAIR = ["NULL", 'a "b", {c} \\ é']
ROWS = {"id": [0, 1, 2], PAIR[0]: [0, 0, 1], PAIR[1]: [1, 2, 1]}


def marks_of(parent_keys, child_keys):
    """Returns the strictest marks that are true of the data."""
    children = [child_keys.count(key) for key in parent_keys]
    return (
        "one_to_many" if max(children) > 1 else "one_to_one",
        "required" if min(children) > 0 else "optional",
        "required" if None not in child_keys else "optional",
    )


def quoted(name):
    return '"' + name.replace('"', '""') + '"'


def make_warehouse(prefix):
    ids = ROWS["id"]
    tables = {f"{prefix}_{n}": dict(ROWS) for n in range(5)}
    relationships = {}
    for n in range(rng.randint(4, 6)):
        parent, child = rng.sample(list(tables), 2)
        keys = rng.sample(ids, 3) if rng.random() < 0.5 else rng.choices(ids + [None], k=3)
        columns = rng.choice([["id"], PAIR, PAIR[::-1]])
        child_columns = [f"key{n}_{at}" for at in range(len(columns))]
        for column, child_column in zip(columns, child_columns):
            tables[child][child_column] = [None if k is None else ROWS[column][k] for k in keys]
        cardinality, parent_mark, child_mark = marks_of(ids, keys)
        relationships[f"{prefix}_r{n}"] = {
            "cardinality": cardinality,
            "from": {"table": parent, "columns": columns, "participation": parent_mark},
            "to": {"table": child, "columns": child_columns, "participation": child_mark},
        }

    database = sqlite3.connect(":memory:")
    for name, columns in tables.items():
        expect(200, "PUT", f"/tables/{name}", {"columns": list(columns)})
        database.execute(f"create table {name} ({', '.join(map(quoted, columns))})")
        holes = ", ".join("?" * len(columns))
        database.executemany(f"insert into {name} values ({holes})", zip(*columns.values()))
    for name, relationship in relationships.items():
        expect(200, "PUT", f"/relationships/{name}", relationship)
    return database, list(tables), relationships


def make_subject(name, relationships):
    """Returns its steps, each with the table that it reaches."""
    steps = {}
    for relationship, ends in relationships.items():
        parent, child = ends["from"]["table"], ends["to"]["table"]
        steps[relationship, parent], steps[relationship, child] = child, parent
    del steps[rng.choice(list(steps))]
    body = {"steps": [{"relationship": relationship, "from": at} for relationship, at in steps]}
    expect(200, "PUT", f"/subjects/{name}", body)
    return steps


def field_in_a_role(measured, steps):
    """Walks the subject's steps at random, and gives the start of that walk as the via."""
    tables, walk = [measured], []
    for _ in range(rng.randint(1, 3)):
        exits = [step for step, to in steps.items() if step[1] == tables[-1] and to not in tables]
        if exits:
            step = rng.choice(exits)
            tables.append(steps[step])
            walk.append(step[0])
    return {"table": tables[-1], "column": "id", "via": walk[: rng.randint(1, 3)]}


def settled_plans(measured, fields, subject):
    """Returns the plan without keep_unmatched, and the one with it."""
    question = {"measure": {"table": measured, "column": "id"}, "by": fields, "subject": subject}
    for target in expect(200, "POST", "/plans", question)["targets"]:
        if target["decision"] == "undecided":
            choice = {"relationships": rng.choice(target["routes"])["relationships"]}
            expect(200, "PUT", f"/choices/{measured}/{target['table']}", choice)
    keeping = {**question, "keep_unmatched": True}
    plain, kept = expect(200, "POST", "/plans", question), expect(200, "POST", "/plans", keeping)
    assert routes_and_decisions(kept) == routes_and_decisions(plain), (plain, kept)
    return plain, kept


def routes_and_decisions(plan):
    return [
        {**target, "routes": [route["relationships"] for route in target["routes"]]}
        for target in plan["targets"]
    ]


def role_of(field):
    return field["table"], tuple(field.get("via", []))


def key_of(end):
    return end["table"], end["columns"]


def join_clause(join):
    near, far = join["from"], join["to"]
    return f" {join['type']} join {far['table']} {far['alias']} on " + " and ".join(
        f"{near['alias']}.{quoted(a)} = {far['alias']}.{quoted(b)}"
        for a, b in zip(near["columns"], far["columns"])
    )


def times_counted(database, start, joins):
    """Returns how many lines the joins make of each row of the table that they start from."""
    sql = f"select {start['alias']}.id from {start['table']} {start['alias']}"
    lines = [row[0] for row in database.execute(sql + "".join(map(join_clause, joins)))]
    return [lines.count(row) for row in ROWS["id"]]


def check_joins(plan, fields, relationships):
    """The joins are as registered, and are just those that take each field along its own route."""
    query = plan["query"]
    tables = {query["measure"]["alias"]: query["measure"]["table"]}
    paths = {query["measure"]["alias"]: []}
    for join in query["joins"]:
        near, far, registered = join["from"], join["to"], relationships[join["relationship"]]
        ends = [key_of(registered["from"]), key_of(registered["to"])]
        assert [key_of(near), key_of(far)] in [ends, ends[::-1]], plan
        assert tables[near["alias"]] == near["table"] and far["alias"] not in tables, plan
        tables[far["alias"]] = far["table"]
        paths[far["alias"]] = paths[near["alias"]] + [join["relationship"]]
        seen["two columns"] += len(near["columns"]) == 2

    routes = {role_of(target): target["routes"][0]["relationships"] for target in plan["targets"]}
    assert list(map(role_of, plan["targets"])) == list(dict.fromkeys(map(role_of, fields))), plan
    assert [field["table"] for field in query["by"]] == [field["table"] for field in fields], plan
    for field, asked in zip(query["by"], fields):
        via = asked.get("via", [])
        assert tables[field["alias"]] == field["table"], plan
        assert paths[field["alias"]] == routes[role_of(asked)], plan
        assert paths[field["alias"]][: len(via)] == via, plan
        seen["second role"] += list(tables.values()).count(field["table"]) > 1

    needed = {tuple(route[:size]) for route in routes.values() for size in range(len(route) + 1)}
    assert sorted(map(tuple, paths.values())) == sorted(needed), plan


def check_warnings(database, plan):
    """The marks are the strictest, so a join has a warning just if it harms some row by itself."""
    harms = set()
    for join in plan["query"]["joins"]:
        counts = times_counted(database, join["from"], [join])
        if max(counts) > 1:
            harms.add(("rows_multiply", join["to"]["table"], join["relationship"]))
        if min(counts) < 1:
            harms.add(("rows_disappear", join["to"]["table"], join["relationship"]))

    warned = [
        (warning["kind"], warning["table"], *warning["relationships"])
        for warning in plan["warnings"]
        if warning["kind"] != "several_roles"
    ]
    assert sorted(warned) == sorted(harms), plan
    assert plan["verdict"] == ("unsafe" if harms else "safe"), plan


def check_query(database, plan, fields, relationships):
    check_joins(plan, fields, relationships)
    check_warnings(database, plan)

    counts = times_counted(database, plan["query"]["measure"], plan["query"]["joins"])
    kinds = {warning["kind"] for warning in plan["warnings"]}
    assert plan["verdict"] == "unsafe" or set(counts) == {1}, plan
    assert max(counts) <= 1 or "rows_multiply" in kinds, plan
    assert min(counts) >= 1 or "rows_disappear" in kinds, plan
    seen["repeated"] += max(counts) > 1
    seen["lost"] += min(counts) < 1
    return counts


def check_queries(database, plain, kept, fields, relationships):
    assert all(join["type"] == "inner" for join in plain["query"]["joins"]), plain
    plain_counts = check_query(database, plain, fields, relationships)
    assert min(check_query(database, kept, fields, relationships)) >= 1, kept
    seen["made safe"] += min(plain_counts) < 1 and kept["verdict"] == "safe"

    # A join is left just if some row has no match in it, or in a join that it builds on.
    joins, may_be_blank = kept["query"]["joins"], set()
    for join in joins:
        as_inner = {**join, "type": "inner"}
        has_unmatched = min(times_counted(database, join["from"], [as_inner])) < 1
        is_needed = has_unmatched or join["from"]["alias"] in may_be_blank
        assert join["type"] == ("left" if is_needed else "inner"), kept
        if is_needed:
            may_be_blank.add(join["to"]["alias"])

        if is_needed and not has_unmatched:
            changed = [as_inner if each is join else each for each in joins]
            counts = times_counted(database, kept["query"]["measure"], changed)
            seen["saved by a required left join"] += min(counts) < 1


with running():
    for number in range(25):
        database, names, relationships = make_warehouse(f"w{number}")
        for measured, size in itertools.product(names, [2, 4]):
            fields = [{"table": table, "column": "id"} for table in rng.sample(names, size)]
            plan, kept = settled_plans(measured, fields, None)
            seen[plan["verdict"]] += 1
            if plan["verdict"] != "unreachable":
                check_queries(database, plan, kept, fields, relationships)

        steps = make_subject(f"w{number}", relationships)
        for measured in names:
            fields = [field_in_a_role(measured, steps) for _ in range(3)]
            plan, kept = settled_plans(measured, fields, f"w{number}")

            # A table has one choice, so two of its roles can't both be settled by choosing.
            tables = [target["table"] for target in plan["targets"]]
            has_two_roles = len(set(tables)) < len(tables)
            if plan["verdict"] == "ambiguous" and has_two_roles:
                continue

            check_queries(database, plan, kept, fields, relationships)
            for join in plan["query"]["joins"] + kept["query"]["joins"]:
                assert (join["relationship"], join["from"]["table"]) in steps, plan
            seen["two vias"] += has_two_roles

print(dict(seen))
cases = ["safe", "repeated", "lost", "two columns", "second role", "two vias"]
cases += ["made safe", "saved by a required left join"]
assert all(seen[case] >= 10 for case in cases), seen
