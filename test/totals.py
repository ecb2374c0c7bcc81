#!/usr/bin/env python3
"""Runs the server's plans in SQLite, on random warehouses, and counts each measured row."""
import collections
import random
import sqlite3

from service import expect, running

rng = random.Random(1)
seen = collections.Counter()


def marks_of(parent_keys, child_keys):
    """Returns the strictest marks that are true of the data."""
    children = [child_keys.count(key) for key in parent_keys]
    return (
        "one_to_many" if max(children) > 1 else "one_to_one",
        "required" if min(children) > 0 else "optional",
        "required" if None not in child_keys else "optional",
    )


def make_warehouse(prefix):
    ids = [0, 1, 2]
    tables = {f"{prefix}_{n}": {"id": ids} for n in range(5)}
    relationships = {}
    for n in range(rng.randint(4, 6)):
        parent, child = rng.sample(list(tables), 2)
        keys = rng.sample(ids, 3) if rng.random() < 0.5 else rng.choices(ids + [None], k=3)
        tables[child][f"key{n}"] = keys
        cardinality, parent_mark, child_mark = marks_of(ids, keys)
        relationships[f"{prefix}_r{n}"] = {
            "cardinality": cardinality,
            "from": {"table": parent, "columns": ["id"], "participation": parent_mark},
            "to": {"table": child, "columns": [f"key{n}"], "participation": child_mark},
        }

    database = sqlite3.connect(":memory:")
    for name, columns in tables.items():
        expect(200, "PUT", f"/tables/{name}", {"columns": list(columns)})
        database.execute(f"create table {name} ({', '.join(columns)})")
        holes = ", ".join("?" * len(columns))
        database.executemany(f"insert into {name} values ({holes})", zip(*columns.values()))
    for name, relationship in relationships.items():
        expect(200, "PUT", f"/relationships/{name}", relationship)
    return database, list(tables)


def settled_plan(measured, targets):
    question = {
        "measure": {"table": measured, "column": "id"},
        "by": [{"table": table, "column": "id"} for table in targets],
    }
    for target in expect(200, "POST", "/plans", question)["targets"]:
        if target["decision"] == "undecided":
            choice = {"relationships": rng.choice(target["routes"])["relationships"]}
            expect(200, "PUT", f"/choices/{measured}/{target['table']}", choice)
    return expect(200, "POST", "/plans", question)


def times_counted(database, query):
    measure = query["measure"]
    tables = {measure["alias"]: measure["table"]}
    sql = f"select {measure['alias']}.id from {measure['table']} {measure['alias']}"
    for join in query["joins"]:
        near, far = join["from"], join["to"]
        assert tables[near["alias"]] == near["table"] and far["alias"] not in tables, query
        tables[far["alias"]] = far["table"]
        sql += f" join {far['table']} {far['alias']}"
        sql += f" on {near['alias']}.{near['columns'][0]} = {far['alias']}.{far['columns'][0]}"
    assert all(tables[field["alias"]] == field["table"] for field in query["by"]), query
    lines = [row[0] for row in database.execute(sql)]
    return [lines.count(row[0]) for row in database.execute(f"select id from {measure['table']}")]


with running():
    for number in range(25):
        database, names = make_warehouse(f"w{number}")
        for measured in names:
            plan = settled_plan(measured, rng.sample(names, 2))
            seen[plan["verdict"]] += 1
            if plan["verdict"] == "unreachable":
                continue

            counts = times_counted(database, plan["query"])
            kinds = {warning["kind"] for warning in plan["warnings"]}
            assert plan["verdict"] == "unsafe" or set(counts) == {1}, plan
            assert max(counts) <= 1 or "rows_multiply" in kinds, plan
            assert min(counts) >= 1 or "rows_disappear" in kinds, plan
            seen["repeated"] += max(counts) > 1
            seen["lost"] += min(counts) < 1

print(dict(seen))
assert all(seen[case] >= 10 for case in ["safe", "repeated", "lost"]), seen
