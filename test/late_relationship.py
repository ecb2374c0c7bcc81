#!/usr/bin/env python3
"""A relationship that's saved after a choice or a subject outdates it, though it drew its id before."""
import os
import subprocess
import time
from concurrent.futures import ThreadPoolExecutor

from service import expect, running

PSQL = ["psql", "--no-psqlrc", "--quiet", "--tuples-only", "--no-align", os.environ["DATABASE_URL"]]
WAITING = """
    select count(*) from pg_stat_activity
    where datname = current_database() and wait_event_type = 'Lock'
"""


def relate(name, parent, child, column="id"):
    from_end, to_end = (
        {"table": table, "columns": [column], "participation": "required"}
        for table in [parent, child]
    )
    body = {"cardinality": "one_to_one", "from": from_end, "to": to_end}
    expect(200, "PUT", f"/relationships/{name}", body)


def wait_until_blocked():
    deadline = time.monotonic() + 30
    while subprocess.check_output([*PSQL, "--command", WAITING], text=True) == "0\n":
        assert time.monotonic() < deadline, "the insert never waited for the lock"


with running(), ThreadPoolExecutor(1) as pool:
    for table in "abc":
        expect(200, "PUT", f"/tables/{table}", {"columns": ["id", "code"]})
    relate("old", "a", "b")
    relate("first_half", "a", "c")

    # While this session locks c's row, an insert draws its id, and then waits to check its keys.
    with subprocess.Popen(PSQL, stdin=subprocess.PIPE, stdout=subprocess.PIPE, text=True) as holder:
        lock = "begin; select name from warehouse_table where name = 'c' for update;"
        print(lock, file=holder.stdin, flush=True)
        assert holder.stdout.readline() == "c\n"

        late = pool.submit(relate, "second_half", "c", "b")
        wait_until_blocked()
        relate("quick", "a", "b", "code")
        expect(200, "PUT", "/choices/a/b", {"relationships": ["old"]})
        expect(200, "PUT", "/subjects/s", {"steps": [{"relationship": "old", "from": "a"}]})
        expect(404, "GET", "/relationships/second_half")
    late.result()

    question = {"measure": {"table": "a", "column": "id"}, "by": [{"table": "b", "column": "id"}]}
    [target] = expect(200, "POST", "/plans", question)["targets"]
    assert target["decision"] == "choice_outdated" and len(target["routes"]) == 3, target
    [target] = expect(200, "POST", "/plans", {**question, "subject": "s"})["targets"]
    assert target["decision"] == "subject_outdated" and len(target["routes"]) == 3, target
