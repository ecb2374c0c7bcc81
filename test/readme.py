#!/usr/bin/env python3
"""README.md's examples, sent in order to an empty database, get the replies that it shows."""
import json
import pathlib
import re
import shlex

from service import expect, running

README = (pathlib.Path(__file__).resolve().parent.parent / "README.md").read_text()
EXAMPLES = re.findall(r"^```sh\n(api [^`]*)```\n```json\n([^`]*)```", README, re.MULTILINE)
assert EXAMPLES and len(EXAMPLES) == README.count("```sh\napi "), "each example shows a reply"


def shows(shown, reply):
    """The page may leave out an object's members, but not a list's items."""
    if isinstance(shown, dict):
        return all(name in reply and shows(value, reply[name]) for name, value in shown.items())
    if isinstance(shown, list):
        return len(shown) == len(reply) and all(map(shows, shown, reply))
    return shown == reply


with running():
    for commands, shown in EXAMPLES:
        words = shlex.split(commands)
        for at in range(0, len(words), 4):
            _api, method, path, body = words[at : at + 4]
            reply = expect(200, method, path, json.loads(body))
        assert shows(json.loads(shown), reply), (commands, reply)
