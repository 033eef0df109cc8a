#!/usr/bin/env python3
"""Opens data that was stored before a seam could have shaped parts, before revisions, before a
number could be written once, and before some names were refused.

old_data.tar.gz is the data folder that commit 34e3b31 left after Ann stored the set-in sleeve.
old_test_knit.tar.gz is the one that commit 5c2afda left during a test knit of example.json: Bo had
corrected M, Cy had corrected L, and Ann had decided a number of S.
old_replies.tar.gz is the one that commit a074624 left with a revised test knit and a pattern of one
size. Its replies.json has what that build sent for each GET.
old_names.tar.gz is the one that commit a602489 left after bo@example.com stored example.json, and
Ann stored it with M named U+FFFD and gave Bo that size.
"""
import json
import os
import pathlib
import re
import subprocess
import tarfile
import urllib.error
import urllib.request


def send(token, path, body=None, method=None):
    headers = {"content-type": "application/json"}
    if token:
        headers["authorization"] = f"Bearer {token}"
    request = urllib.request.Request(os.environ["URL"] + path, body and json.dumps(body).encode(), headers, method=method)
    return urllib.request.urlopen(request, timeout=60).read().decode()


def call(token, path, body=None, method=None):
    return json.loads(send(token, path, body, method))


def refusal(token, path, body=None, method=None):
    try:
        send(token, path, body, method)
    except urllib.error.HTTPError as error:
        return error.code, json.load(error).get("field")


def log_in(name):
    return call(None, "/login", {"name": name, "password": "a long password"})["token"]


def check_set_in():
    ann = log_in("ann")
    [listed] = call(ann, "/patterns")["patterns"]
    report = call(ann, f"/patterns/{listed['id']}")
    assert report["pattern"]["seams"] == [{
        "id": "set-in",
        "text": "Set in each sleeve.",
        "edge": ["cap", "top", "cap"],
        "to": ["scoop", "armhole", "armhole", "scoop"],
        "ease_mm": 25,
    }]
    shown = [(size["verdict"], size["edges"][0]["edge"]["mm"], size["edges"][0]["to"]["mm"]) for size in report["sizes"]]
    assert shown == [("failing", 361.4, 400.0), ("sound", 404.3, 400.0)], shown


def sizes_reversed(part):
    if isinstance(part, dict):
        return {key: value[::-1] if key == "sizes" else sizes_reversed(value) for key, value in part.items()}
    if isinstance(part, list):
        return part[::-1] if isinstance(part[0], int) else [sizes_reversed(each) for each in part]
    return part


def check_test_knit(revision, order):
    """Checks that everyone has their size and their corrections, and then reverses the sizes."""
    ann = log_in("ann")
    [listed] = call(ann, "/patterns")["patterns"]
    path = f"/patterns/{listed['id']}"
    report = call(ann, path)
    assert report["revision"] == revision and report["set_aside"] == []
    folded_in = [(each["size"], each["instruction"], each["merged"]) for each in report["folded_in"]]
    assert folded_in == [("S", "cuff", 16), ("M", "body-start", 102), ("L", "side", 96)][::order], folded_in
    for name, size in [("bo", "M"), ("cy", "L")]:
        knitter = log_in(name)
        assert [each["size"] for each in call(knitter, "/assignments")["assignments"]] == [size]
        view = call(knitter, f"{path}/sizes/{size}")
        assert view["folded_in"][0]["corrections"][0]["knitter"] == name
    call(ann, path, {"revision": revision, "pattern": sizes_reversed(report["pattern"])}, "PUT")


def without_stamp(reply):
    return re.sub(r'"stamp":"\w+",', "", reply, count=1)


def check_replies():
    tokens = {name: log_in(name) for name in ["ann", "bo"]}
    for name, path, reply in json.loads(pathlib.Path("old_replies/replies.json").read_text()):
        assert without_stamp(send(tokens[name], path)) == reply, path


def check_address_as_name():
    name = "bo@example.com"
    bo = log_in(name)
    [listed] = call(bo, "/patterns")["patterns"]
    path = f"/patterns/{listed['id']}"
    assert call(bo, path)["pattern"]["title"] == "Harbour Pullover"
    assert refusal(bo, f"{path}/knitters", {"name": name, "size": "M"}) == (400, "name")
    assert refusal(None, "/join", {"name": name, "password": "a long password"}) == (400, "name")


def check_unreachable_size():
    ann = log_in("ann")
    [listed] = call(ann, "/patterns")["patterns"]
    path = f"/patterns/{listed['id']}"
    report = call(ann, path)
    assert [(size["size"], size["verdict"]) for size in report["sizes"]] == [(name, "sound") for name in "S\ufffdL"]
    unchanged = {field: report[field] for field in ["revision", "stamp", "pattern"]}
    assert refusal(ann, path, unchanged, "PUT") == (400, "sizes")

    renamed = {**unchanged, "pattern": {**report["pattern"], "sizes": ["S", "M", "L"]}}
    assert refusal(ann, path, renamed, "PUT") == (409, "\ufffd")
    [bo] = call(ann, f"{path}/knitters")["knitters"]
    send(ann, f"{path}/knitters/{bo['member']}", method="DELETE")
    assert call(ann, path, renamed, "PUT")["revision"] == 2
    assert call(ann, f"{path}/sizes/M")["verdict"] == "sound"


def run(folder, checks):
    """Unpacks that data folder, and starts the server on it for each check."""
    with tarfile.open(pathlib.Path(__file__).with_name(f"{folder}.tar.gz")) as archive:
        archive.extractall(folder)
    for check in checks:
        env = {**os.environ, "DATA": f"{folder}/data"}
        server = subprocess.Popen([os.environ["PROGRAM"]], stdout=subprocess.PIPE, env=env)
        try:
            assert server.stdout.readline(), "the server didn't start"
            check()
        finally:
            server.kill()
            server.wait()


# The second start reads what the first has upgraded.
run("old_data", [check_set_in, check_set_in])
run("old_test_knit", [lambda: check_test_knit(1, order=1), lambda: check_test_knit(2, order=-1)])
run("old_replies", [check_replies, check_replies])
run("old_names", [check_address_as_name, check_unreachable_size])
