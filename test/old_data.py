#!/usr/bin/env python3
"""Opens data that was stored before a seam could have shaped parts, before revisions, before a
number could be written once, and before some names were refused.

old_seams.tar.gz is the data folder that commit 34e3b31 left after Ann stored the set-in sleeve.
old_test_knit.tar.gz is the one that commit 5c2afda left during a test knit of example.json: Bo had
corrected M, Cy had corrected L, and Ann had decided a number of S.
old_replies.tar.gz is the one that commit a074624 left with a revised test knit and a pattern of one
size. Its replies.json has what that build sent for each GET.
old_names.tar.gz is the one that commit a602489 left after bo@example.com stored example.json, and
Ann stored it with M named U+FFFD and gave Bo that size.
"""
import json
import pathlib
import re
import tarfile

from client import PASSWORD, call, log_in, running_server, send


def only_pattern(designer):
    [listed] = call(designer, "GET", "/patterns")["patterns"]
    return f"/patterns/{listed['id']}"


def check_set_in():
    ann = log_in("ann")
    report = call(ann, "GET", only_pattern(ann))
    assert report["pattern"]["seams"] == [{
        "id": "set-in",
        "text": "Set in each sleeve.",
        "edge": ["cap", "top", "cap"],
        "to": ["scoop", "armhole", "armhole", "scoop"],
        "ease_mm": 25,
    }]
    shown = [(size["verdict"], size["edges"][0]["edge"]["mm"], size["edges"][0]["to"]["mm"]) for size in report["sizes"]]
    assert shown == [("failing", 361.4, 400.0), ("sound", 404.3, 400.0)], shown


def sizes_reversed(part):
    if isinstance(part, dict):
        return {key: value[::-1] if key == "sizes" else sizes_reversed(value) for key, value in part.items()}
    if isinstance(part, list):
        return part[::-1] if isinstance(part[0], int) else [sizes_reversed(each) for each in part]
    return part


def check_test_knit(revision, order):
    """Checks that everyone has their size and their corrections, and then reverses the sizes."""
    ann = log_in("ann")
    path = only_pattern(ann)
    report = call(ann, "GET", path)
    assert report["revision"] == revision and report["set_aside"] == []
    folded_in = [(each["size"], each["instruction"], each["merged"]) for each in report["folded_in"]]
    assert folded_in == [("S", "cuff", 16), ("M", "body-start", 102), ("L", "side", 96)][::order], folded_in
    for name, size in [("bo", "M"), ("cy", "L")]:
        knitter = log_in(name)
        assert [each["size"] for each in call(knitter, "GET", "/assignments")["assignments"]] == [size]
        view = call(knitter, "GET", f"{path}/sizes/{size}")
        assert view["folded_in"][0]["corrections"][0]["knitter"] == name
    call(ann, "PUT", path, {"revision": revision, "pattern": sizes_reversed(report["pattern"])})


def without_stamp(reply):
    return re.sub(r'"stamp":"\w+",', "", reply, count=1)


def check_replies():
    tokens = {name: log_in(name) for name in ["ann", "bo"]}
    for name, path, reply in json.loads(pathlib.Path("old_replies/replies.json").read_text()):
        status, text = send(tokens[name], "GET", path)
        assert (status, without_stamp(text)) == (200, reply), path


def check_address_as_name():
    name = "bo@example.com"
    bo = log_in(name)
    path = only_pattern(bo)
    assert call(bo, "GET", path)["pattern"]["title"] == "Harbour Pullover"
    assert call(bo, "POST", f"{path}/knitters", {"name": name, "size": "M"}, 400)["field"] == "name"
    assert call(None, "POST", "/join", {"name": name, "password": PASSWORD}, 400)["field"] == "name"


def check_unreachable_size():
    ann = log_in("ann")
    path = only_pattern(ann)
    report = call(ann, "GET", path)
    assert [(size["size"], size["verdict"]) for size in report["sizes"]] == [(name, "sound") for name in "S\ufffdL"]
    unchanged = {field: report[field] for field in ["revision", "stamp", "pattern"]}
    assert call(ann, "PUT", path, unchanged, 400)["field"] == "sizes"

    renamed = {**unchanged, "pattern": {**report["pattern"], "sizes": ["S", "M", "L"]}}
    assert call(ann, "PUT", path, renamed, 409)["field"] == "\ufffd"
    [bo] = call(ann, "GET", f"{path}/knitters")["knitters"]
    call(ann, "DELETE", f"{path}/knitters/{bo['member']}", status=204)
    assert call(ann, "PUT", path, renamed)["revision"] == 2
    assert call(ann, "GET", f"{path}/sizes/M")["verdict"] == "sound"


def run(folder, checks):
    """Unpacks that data folder, and starts the server on it for each check."""
    with tarfile.open(pathlib.Path(__file__).with_name(f"{folder}.tar.gz")) as archive:
        archive.extractall(folder)
    for check in checks:
        with running_server(f"{folder}/data"):
            check()


# The second start reads what the first has upgraded.
run("old_seams", [check_set_in, check_set_in])
run("old_test_knit", [lambda: check_test_knit(1, order=1), lambda: check_test_knit(2, order=-1)])
run("old_replies", [check_replies, check_replies])
run("old_names", [check_address_as_name, check_unreachable_size])
