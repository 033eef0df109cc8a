#!/usr/bin/env python3
"""Opens data that was stored before a seam could have shaped parts.

old_data.tar.gz is the data folder that commit 34e3b31 left after Ann stored the set-in sleeve.
"""
import json
import os
import pathlib
import subprocess
import tarfile
import urllib.request

with tarfile.open(pathlib.Path(__file__).with_suffix(".tar.gz")) as archive:
    archive.extractall()


def call(token, path, body=None):
    headers = {"content-type": "application/json"}
    if token:
        headers["authorization"] = f"Bearer {token}"
    request = urllib.request.Request(os.environ["URL"] + path, body and json.dumps(body).encode(), headers)
    return json.load(urllib.request.urlopen(request, timeout=60))


def check_set_in():
    ann = call(None, "/login", {"name": "ann", "password": "a long password"})["token"]
    [listed] = call(ann, "/patterns")["patterns"]
    report = call(ann, f"/patterns/{listed['id']}")
    assert report["pattern"]["seams"] == [{
        "id": "set-in",
        "text": "Set in each sleeve.",
        "edge": ["cap", "top", "cap"],
        "to": ["scoop", "armhole", "armhole", "scoop"],
        "ease_mm": 25,
    }]
    shown = [(size["verdict"], size["edges"][0]["edge"]["mm"], size["edges"][0]["to"]["mm"]) for size in report["sizes"]]
    assert shown == [("failing", 361.4, 400.0), ("sound", 404.3, 400.0)], shown


# The second start reads what the first has upgraded.
for _ in range(2):
    server = subprocess.Popen([os.environ["PROGRAM"]], stdout=subprocess.PIPE, env={**os.environ, "DATA": "data"})
    try:
        assert server.stdout.readline(), "the server didn't start"
        check_set_in()
    finally:
        server.kill()
        server.wait()
