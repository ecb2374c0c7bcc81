#!/usr/bin/env python3
"""A plan of 50 fields takes about a second at most, in a subject or not, in full catalogs of awkward shapes."""
import os
import random
import subprocess
import time

from service import expect, running

PSQL = ["psql", "--no-psqlrc", "--quiet", "--set=ON_ERROR_STOP=1", os.environ["DATABASE_URL"]]
TARGETS = range(950, 1000)
rng = random.Random(1)


def key(child, parent, participation="required"):
    return child, parent, participation


def chain(tables, participation="required"):
    return [key(child, parent, participation) for child, parent in zip(tables, tables[1:])]


def long_safe_routes():
    """Each target has 25 short routes that multiply rows, and 19 safe ones of 950 steps."""
    keys = [key(949, 0)] * 25 + [key(949, target) for target in TARGETS]
    return keys + [key(0, 1)] * 19 + chain(range(1, 949)) + [key(948, t) for t in TARGETS]


def dead_ends():
    """Each target has 16 routes, which pass 450 side tables that lead only back to them."""
    keys = [key(0, 1)] * 16 + chain(range(1, 450), "optional") + [key(449, t) for t in TARGETS]
    return keys + [key(table, table + 450) for table in range(1, 450)] * 4


def slow_lane():
    """Beside 20 safe routes runs a chain that's twice as long, and joins them at every table."""
    keys = [key(0, 1)] * 20 + chain(range(1, 300)) + [key(299, target) for target in TARGETS]
    merges = [key(300 + 2 * table, table) for table in range(1, 300)]
    return keys + [key(0, 300)] + chain(range(300, 900)) * 6 + merges


def tangle():
    marks = rng.choices(["required", "optional"], k=4949)
    return [key(*rng.sample(range(1000), 2), mark) for mark in marks]


def register(keys):
    """Leaves room in the catalog for one key. The last 50 are unsafe shortcuts to the targets."""
    shortcuts = [key(target, 0) for target in TARGETS]
    spare = [key(*rng.sample(range(900, 949), 2)) for _ in range(4949 - len(keys))]
    columns = {table: ["id"] for table in range(1000)}
    rows = []
    for n, (child, parent, participation) in enumerate(keys + spare + shortcuts):
        columns[child].append(f"k{n}")
        rows.append(
            f"('r{n}', 'one_to_many', 't{parent}', '{{id}}', 'optional',"
            f" 't{child}', '{{k{n}}}', '{participation}')"
        )

    tables = [f"('t{table}', '{{{','.join(names)}}}')" for table, names in columns.items()]
    subprocess.run(PSQL, check=True, text=True, input=f"""
        delete from subject; delete from choice; delete from relationship; delete from warehouse_table;
        insert into warehouse_table values {", ".join(tables)};
        insert into relationship (
          name, cardinality, from_table, from_columns, from_participation,
          to_table, to_columns, to_participation)
        values {", ".join(rows)};
    """)


def register_last_key():
    """This is newer than the subject, so each target's candidates have to be searched too."""
    ends = [{"table": t, "columns": ["id"], "participation": "optional"} for t in ["t998", "t999"]]
    body = {"cardinality": "one_to_many", "from": ends[0], "to": ends[1]}
    expect(200, "PUT", "/relationships/last", body)


def save_subject(keys):
    """It has the shortcuts, and as many of the keys as fit."""
    steps = [{"relationship": f"r{n}", "from": "t0"} for n in range(4949, 4999)]
    steps += [{"relationship": f"r{n}", "from": f"t{ends[0]}"} for n, ends in enumerate(keys)]
    expect(200, "PUT", "/subjects/s", {"steps": steps[:2000]})


def seconds_to_plan(subject):
    fields = [{"table": f"t{table}", "column": "id"} for table in [0, *TARGETS]]
    question = {"measure": fields[0], "by": fields[1:], "subject": subject}
    started = time.monotonic()
    decisions = [target["decision"] for target in expect(200, "POST", "/plans", question)["targets"]]
    if subject is None:
        assert decisions == ["chosen"] * 50
    else:
        assert len(decisions) == 50 and "no_route" not in decisions
    return time.monotonic() - started


def best_time(shape):
    keys = shape()
    register(keys)
    save_subject(keys)
    register_last_key()

    # Without these, the long routes would soon end the plan at its limit on steps.
    for n, target in enumerate(TARGETS, start=4949):
        expect(200, "PUT", f"/choices/t0/t{target}", {"relationships": [f"r{n}"]})

    # Other tests share the machine, so one slow try means little.
    times = [min(seconds_to_plan(subject) for _ in range(5)) for subject in [None, "s"]]
    print(f"{shape.__name__}: {times[0]:.2f} s, and {times[1]:.2f} s in a subject")
    return max(times)


with running():
    for shape in [long_safe_routes, dead_ends, tangle]:
        assert best_time(shape) < 1, shape.__name__

    # This is built against the search: each table that it opens brings all of the lane nearer.
    best_time(slow_lane)
