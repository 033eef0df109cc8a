#!/usr/bin/env python3
"""Names a size with each single character, and checks that every one that's stored can be opened.

It goes up to U+FFFF, or to the code point that's given in hex. All of Unicode, to 10ffff, takes a
few minutes.
"""
import json
import sys
import urllib.parse

from client import call, connect, join, running_server, send


def refused_among(designer, connection, names):
    pieces = [{"name": "band", "instructions": [{"do": "cast_on", "id": "on", "stitches": 1}]}]
    draft = {"title": "Band", "sizes": names, "gauge": {"stitches": 1, "rows": 1}, "pieces": pieces}
    status, saved = send(designer, "POST", "/patterns", draft, connection)
    if status == 400:
        return names if len(names) == 1 else [each for name in names for each in refused_among(designer, connection, [name])]

    path = f"/patterns/{json.loads(saved)['id']}"
    for name in names:
        view = call(designer, "GET", f"{path}/sizes/{urllib.parse.quote(name, safe='')}", connection=connection)
        assert view["size"] == name, ascii(name)
    call(designer, "DELETE", path, status=204, connection=connection)
    return []


def main():
    last = int(sys.argv[1], 16) if sys.argv[1:] else 0xFFFF
    characters = [chr(code) for code in range(last + 1) if not 0xD800 <= code <= 0xDFFF]
    with running_server(), connect() as connection:
        ann = join("ann")
        refused = [name for at in range(0, len(characters), 20) for name in refused_among(ann, connection, characters[at:at + 20])]

    # NOTES.md rules out these, and no others.
    assert refused == characters[:32] + [".", "/", "\x7f", "\ufffd"], refused


main()
