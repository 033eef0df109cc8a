#!/usr/bin/env python3
"""Revises the largest pattern while every size has all the corrections and decisions that it may.

Filling it takes about ten minutes, so the gate doesn't run this. Run it in an empty folder, with PROGRAM
set to the built server and PORT to a free port.
"""
import json
import pathlib
import sys
import time
from concurrent.futures import ThreadPoolExecutor

sys.path.insert(0, str(pathlib.Path(__file__).parent.parent / "test"))
from client import call, join, publish, running_server, verdicts
from largest_pattern import SIZES, largest, name, with_new_ids

ROWS = [name(piece, at) for piece in range(20) for at in range(22)]
NUMBERS = [(row, number) for number in ["plus", "multiple", "increase", "decrease", "rows"] for row in ROWS]
PRINTED = {"plus": 0, "multiple": 4, "increase": 1, "decrease": 1, "rows": 0}


def fill(ann, path, size):
    """Four knitters correct 1,000 numbers between them, and Ann decides 1,000 others."""
    for knitter in range(4):
        token = join(f"{size}-{knitter}")
        call(ann, "POST", f"{path}/knitters", {"name": f"{size}-{knitter}", "size": size})
        for row, number in NUMBERS[knitter:1000:4]:
            correction = {"instruction": row, "number": number, "value": PRINTED[number], "note": "n" * 500}
            call(token, "POST", f"{path}/sizes/{size}/corrections", correction, 201)
    decide(ann, path, size, NUMBERS[-1000:])


def decide(ann, path, size, numbers):
    for row, number in numbers:
        call(ann, "POST", f"{path}/sizes/{size}/decisions", {"instruction": row, "number": number, "value": PRINTED[number]})


def revise(ann, path, revision, draft, status=200):
    stamp = call(ann, "GET", path)["stamp"]
    began = time.monotonic()
    call(ann, "PUT", path, {"revision": revision, "stamp": stamp, "pattern": draft}, status)
    print(f"revising {revision}: {status} in {time.monotonic() - began:.2f} s")


def counts(ann, path):
    report = call(ann, "GET", path)
    assert verdicts(report) == ["sound"] * 20
    return len(report["folded_in"]), len(report["set_aside"])


def main():
    draft = largest(0, 10_000)
    with running_server():
        ann = join("ann")
        path = publish(ann, draft)
        with ThreadPoolExecutor(4) as pool:
            list(pool.map(lambda size: fill(ann, path, size), SIZES))
        assert counts(ann, path) == (40_000, 0)

        revise(ann, path, 1, {**draft, "sizes": SIZES[::-1]})
        assert counts(ann, path) == (40_000, 0)
        revise(ann, path, 2, with_new_ids(draft))
        assert counts(ann, path) == (0, 40_000)

        # With the old ids back, every number can be decided on top of all that's set aside.
        revise(ann, path, 3, draft)
        with ThreadPoolExecutor(4) as pool:
            list(pool.map(lambda size: decide(ann, path, size, NUMBERS), SIZES))
        revise(ann, path, 4, with_new_ids(draft), 409)
        revise(ann, path, 4, json.loads(json.dumps(draft).replace(json.dumps([4] * 20), json.dumps([2] * 20))))

    # That server was killed, so this one has only what was saved.
    with running_server():
        assert counts(ann, path) == (44_000, 40_000)
        assert len(call(ann, "GET", f"{path}/sizes/{SIZES[0]}")["set_aside"]) == 2_000
        call(ann, "DELETE", path, status=204)


main()
