#!/usr/bin/env python3
"""Fills the catalog to its limits from several clients at once, and asks for the largest plans."""
import pathlib
import sys
import time
from concurrent.futures import ThreadPoolExecutor

sys.path.insert(0, str(pathlib.Path(__file__).resolve().parent.parent / "test"))
from service import expect, running


def name(number):
    """A quote is escaped both for Postgres and in JSON, so these names cost the most."""
    return str(number).rjust(128, '"')


KEY = [name(n) for n in range(8)]


def link(number):
    """Each lap along the chain pairs the columns up in another way."""
    lap, parent = divmod(number, 999)
    columns = KEY[lap:] + KEY[:lap]
    return {
        "cardinality": "one_to_many",
        "from": {"table": name(parent), "columns": KEY, "participation": "optional"},
        "to": {"table": name(parent + 1), "columns": columns, "participation": "optional"},
    }


def put_all(kind, bodies):
    def put(number):
        expect(200, "PUT", f"/{kind}/{name(number)}", bodies[number])

    with ThreadPoolExecutor(4) as pool:
        list(pool.map(put, range(len(bodies))))


def ask(status, targets, subject=None, vias=(), keep_unmatched=False):
    fields = [{"table": name(n), "column": KEY[0]} for n in [0, *targets]]
    for field, via in zip(fields[1:], vias):
        field["via"] = [name(n) for n in via]
    question = {"measure": fields[0], "by": fields[1:], "subject": subject}
    question["keep_unmatched"] = keep_unmatched
    started = time.monotonic()
    plan = expect(status, "POST", "/plans", question)
    print(f"{len(targets)} tables: {time.monotonic() - started:.2f} s")
    return plan


with running():
    put_all("tables", [{"columns": KEY}] * 1000)
    assert expect(409, "PUT", "/tables/extra", {"columns": KEY})["code"] == "catalog_full"

    # One chain through every table, with five or more relationships at each link.
    put_all("relationships", [link(n) for n in range(5000)])
    assert expect(409, "PUT", "/relationships/extra", link(5000))["code"] == "catalog_full"

    first_page = [table["name"] for table in expect(200, "GET", "/tables")["items"]]
    for table in first_page + [name(n) for n in range(950, 1000)]:
        expect(200, "PUT", f"/tables/{table}", {"columns": [name(n) for n in range(2000)]})

    [target] = ask(200, [999])["targets"]
    assert target["has_more_routes"]
    assert len({tuple(route["relationships"]) for route in target["routes"]}) == 20
    assert ask(422, range(950, 1000))["code"] == "plan_too_large"

    for number in range(950, 1000):
        choice = {"relationships": [name(n) for n in range(number)], "reason": "x" * 2000}
        expect(200, "PUT", f"/choices/{name(0)}/{name(number)}", choice)

    # Twenty of these routes are just within a plan's limit on steps.
    assert len(ask(200, range(980, 1000))["query"]["joins"]) == 999
    assert ask(422, range(950, 1000))["code"] == "plan_too_large"

    # The largest subject has the first two laps of the chain, and its body has over 1 MiB.
    steps = [{"relationship": name(n), "from": name(n % 999)} for n in range(2000)]
    put_all("subjects", [{"steps": steps}] * 4 + [{"steps": steps[:1]}] * 996)
    assert expect(409, "PUT", "/subjects/extra", {"steps": steps})["code"] == "catalog_full"
    expect(200, "PUT", f"/subjects/{name(999)}", {"steps": steps})
    assert expect(200, "GET", f"/subjects/{name(999)}")["steps"] == steps
    assert expect(409, "DELETE", f"/relationships/{name(1999)}")["code"] == "in_use"

    assert len(ask(200, range(980, 1000), name(0))["query"]["joins"]) == 999
    vias = [[first, *range(1, 999)] for first in [0, 999, 1998]]
    for keep_unmatched, join_type in [(False, "inner"), (True, "left")]:
        roles = ask(200, [999] * 3, name(0), vias, keep_unmatched)
        assert [join["type"] for join in roles["query"]["joins"]] == [join_type] * 3 * 999
    assert ask(422, [999] * 2, name(0), [[999], [1998]])["code"] == "plan_too_large"

    def page_size(kind):
        return len(expect(200, "GET", f"/{kind}?limit=100")["items"])

    with ThreadPoolExecutor(4) as pool:
        sizes = {"tables": 100, "relationships": 100, "choices": 50, "subjects": 100}
        for kind, size in sizes.items():
            assert list(pool.map(page_size, [kind] * 4)) == [size] * 4
