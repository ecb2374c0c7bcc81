"""Starts the built server for a script, and calls it."""
import contextlib
import json
import os
import secrets
import subprocess
import time
import urllib.error
import urllib.parse
import urllib.request

TOKEN = secrets.token_hex(16)
OPENER = urllib.request.build_opener(urllib.request.ProxyHandler({}))


def call(method, path, body=None):
    request = urllib.request.Request(
        os.environ["URL"] + urllib.parse.quote(path, safe="/?="),
        data=None if body is None else json.dumps(body).encode(),
        headers={"authorization": f"Bearer {TOKEN}", "content-type": "application/json"},
        method=method,
    )
    try:
        with OPENER.open(request, timeout=60) as reply:
            return reply.status, reply.read()
    except urllib.error.HTTPError as refusal:
        return refusal.code, refusal.read()


def expect(status, method, path, body=None):
    got, text = call(method, path, body)
    assert got == status, (method, path, got, text[:500])
    return json.loads(text) if text else None


@contextlib.contextmanager
def running():
    server = subprocess.Popen([os.environ["PROGRAM"]], env={**os.environ, "ADMIN_TOKEN": TOKEN})
    try:
        deadline = time.monotonic() + 60
        while True:
            with contextlib.suppress(OSError):
                if call("GET", "/healthz")[0] == 200:
                    break
            assert server.poll() is None and time.monotonic() < deadline, "it didn't start"
            time.sleep(0.1)
        yield
    finally:
        server.terminate()
        server.wait()
