#!/usr/bin/env python3
"""Names a size with each single character, and checks that every one that's stored can be opened.

It goes up to U+FFFF, or to the code point that's given in hex. All of Unicode, to 10ffff, takes a
few minutes.
"""
import http.client
import json
import os
import sys
import urllib.parse

from largest import join, start


def call(method, path, body=None):
    headers = {"content-type": "application/json", "authorization": f"Bearer {ann}"}
    connection.request(method, path, body and json.dumps(body), headers)
    reply = connection.getresponse()
    return reply.status, json.loads(reply.read() or "null")


def refused_among(names):
    pieces = [{"name": "band", "instructions": [{"do": "cast_on", "id": "on", "stitches": 1}]}]
    draft = {"title": "Band", "sizes": names, "gauge": {"stitches": 1, "rows": 1}, "pieces": pieces}
    status, saved = call("POST", "/patterns", draft)
    if status == 400:
        return names if len(names) == 1 else [each for name in names for each in refused_among([name])]

    path = f"/patterns/{saved['id']}"
    for name in names:
        status, view = call("GET", f"{path}/sizes/{urllib.parse.quote(name, safe='')}")
        assert status == 200 and view["size"] == name, (ascii(name), status)
    assert call("DELETE", path)[0] == 204
    return []


last = int(sys.argv[1], 16) if sys.argv[1:] else 0xFFFF
characters = [chr(code) for code in range(last + 1) if not 0xD800 <= code <= 0xDFFF]
server = start()
try:
    ann = join("ann")
    connection = http.client.HTTPConnection("127.0.0.1", int(os.environ["PORT"]), timeout=60)
    refused = [name for at in range(0, len(characters), 20) for name in refused_among(characters[at:at + 20])]

    # NOTES.md rules out these, and no others.
    assert refused == characters[:32] + [".", "/", "\x7f", "\ufffd"], refused
finally:
    server.kill()
