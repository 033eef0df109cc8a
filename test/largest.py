#!/usr/bin/env python3
"""Sends the largest pattern through every route of the built server, and kills it on the way.

Then it deletes the largest account.
"""
import http.client
import json
import math
import os
import subprocess
import time
from concurrent.futures import ThreadPoolExecutor

SIZES = [f"size-{i}" for i in range(20)]


def start():
    server = subprocess.Popen([os.environ["PROGRAM"]], stdout=subprocess.PIPE, stderr=open("log", "a"))
    assert server.stdout.readline(), "the server didn't start"
    return server


def call(token, method, path, body=None, status=200):
    headers = {"content-type": "application/json"}
    if token:
        headers["authorization"] = f"Bearer {token}"
    connection = http.client.HTTPConnection("127.0.0.1", int(os.environ["PORT"]), timeout=60)
    began = time.monotonic()
    connection.request(method, path, None if body is None else json.dumps(body, separators=(",", ":")), headers)
    reply = connection.getresponse()
    text = reply.read()
    connection.close()
    assert reply.status == status, (method, path, reply.status, text[:300])
    if method == "GET":
        print(f"{path}: {len(text)} bytes in {time.monotonic() - began:.2f} s")
    return json.loads(text) if text else None


def join(name):
    return call(None, "POST", "/join", {"name": name, "password": "a long password"})["token"]


def graded(number):
    return [number] * len(SIZES)


def name(piece, at):
    return f"{piece}-{at}".rjust(40, "x")


def largest(first_rows, times):
    """20 pieces of 25 instructions. Most are skipped in each pass of a repeat, which is slowest."""
    pieces = []
    for piece in range(20):
        group = [
            {
                "id": name(piece, at),
                "text": "k" * 1000,
                "rows": graded(first_rows if at == 0 else 0),
                "increase": graded(1),
                "decrease": graded(1),
                "across": {"multiple": graded(4), "plus": graded(0)},
            }
            for at in range(22)
        ]
        pieces.append({"name": f"piece-{piece}", "instructions": [
            {"do": "cast_on", "id": name(piece, "on"), "stitches": graded(10_000)},
            {"do": "repeat", "id": name(piece, "repeat"), "times": graded(times), "group": group},
            {"do": "bind_off", "id": name(piece, "off")},
        ]})
    edge = [name(19, "off")] * 50
    seams = [{"id": f"seam-{i}", "edge": edge, "to": edge} for i in range(50)]
    gauge = {"stitches": 1000, "rows": 999, "mm": 1000}
    return {"title": "Tent", "sizes": SIZES, "gauge": gauge, "pieces": pieces, "seams": seams}


def steepest():
    """Every entry of every seam is shaped, and is as wide and as high as a slope can be."""
    draft = largest(1, 4_998)
    repeat = draft["pieces"][19]["instructions"][1]
    del repeat["group"][0]["across"]
    repeat["group"][0]["decrease"] = graded(3)
    edge = [{"instruction": repeat["id"], "shaped": "this_end"}] * 50
    seams = [{**seam, "edge": edge, "to": edge} for seam in draft["seams"]]
    return {**draft, "seams": seams}


def check_steepest(designer):
    draft = steepest()
    path = "/patterns/" + call(designer, "POST", "/patterns", draft, 201)["id"]
    length = {"stitches": 0, "rows": 50 * 4_998, "mm": round(50 * math.hypot(9_996, 4_998 * 1000 / 999), 1)}
    for size in call(designer, "GET", path)["sizes"] + [call(designer, "GET", f"{path}/sizes/{SIZES[0]}")]:
        assert size["verdict"] == "sound"
        assert [(each["edge"], each["to"]) for each in size["edges"]] == [(length, length)] * 50
    call(designer, "DELETE", path, status=204)


def verdicts(report):
    return [size["verdict"] for size in report["sizes"]]


def check_longest_ending(designer):
    """Each size but the last skips the 498 instructions that follow a short bind-off."""
    skipped = [{"do": "work", "id": name(0, at), "rows": 0} for at in range(497)]
    skipped.append({"do": "work", "id": "tab", "rows": [0] * 19 + [1]})
    first = [{"do": "cast_on", "id": "on", "stitches": 10_000}, {"do": "bind_off", "id": "off", "stitches": 1}]
    draft = {**largest(1, 1), "pieces": [{"name": "piece", "instructions": first + skipped}], "seams": []}
    path = "/patterns/" + call(designer, "POST", "/patterns", draft, 201)["id"]
    assert verdicts(call(designer, "GET", path)) == ["failing"] * 19 + ["sound"]
    call(designer, "DELETE", path, status=204)


def check_revisions(designer, path, draft):
    """Reverses the sizes, and then sets aside all that was said about the first."""
    stamp = call(designer, "GET", path)["stamp"]
    call(designer, "PUT", path, {"revision": 1, "stamp": stamp, "pattern": {**draft, "sizes": SIZES[::-1]}})
    assert verdicts(call(designer, "GET", path)) == ["sound"] * 19 + ["disputed"]
    renamed = json.loads(json.dumps(draft).replace("xxx", "yyy"))
    call(designer, "PUT", path, {"revision": 2, "stamp": stamp, "pattern": renamed}, 409)
    call(designer, "PUT", path, {"revision": 2, "pattern": renamed})
    report = call(designer, "GET", path)
    assert verdicts(report) == ["sound"] * 20
    assert [len(each["corrections"]) for each in report["set_aside"]] == [0] + [4] * 249


def written_once(part):
    """The same pattern, with one number in place of each list."""
    if isinstance(part, dict):
        return {key: written_once(value) for key, value in part.items()}
    if isinstance(part, list):
        return part[0] if isinstance(part[0], int) else [written_once(each) for each in part]
    return part


def check_written_once(designer):
    """Shortens every number by a revision, and then makes one of them differ in the last size."""
    draft = largest(1, 4_998)
    path = "/patterns/" + call(designer, "POST", "/patterns", draft, 201)["id"]
    size = f"{path}/sizes/{SIZES[-1]}"
    long, long_view = call(designer, "GET", path), call(designer, "GET", size)
    call(designer, "PUT", path, {"revision": 1, "pattern": written_once(draft)})
    short = call(designer, "GET", path)
    assert short.pop("stamp") != long.pop("stamp")
    assert short == {**long, "revision": 2, "pattern": written_once(long["pattern"])}
    assert call(designer, "GET", size) == {**long_view, "revision": 2}

    call(designer, "POST", f"{size}/decisions", {"instruction": name(0, "on"), "number": "stitches", "value": 8})
    expected = written_once(long["pattern"])
    expected["pieces"][0]["instructions"][0]["stitches"] = [10_000] * 19 + [8]
    assert call(designer, "GET", path)["pattern"] == expected
    call(designer, "DELETE", path, status=204)
    call(designer, "DELETE", "/patterns/" + call(designer, "POST", "/patterns", expected, 201)["id"], status=204)


def of_length(length):
    """A pattern whose JSON has exactly that many bytes. A quotation mark takes two."""
    draft = largest(1, 1)
    missing = length - len(json.dumps(draft, separators=(",", ":")))
    for piece in draft["pieces"]:
        for row in piece["instructions"][1]["group"]:
            quotes = min(missing, 1000)
            row["text"] = ('"' * quotes).ljust(1000, "k")
            missing -= quotes
    assert missing == 0
    return draft


def check_length_limit(designer):
    """A revision may be exactly as long as a new pattern, with or without a stamp."""
    longest, too_long = of_length(1 << 20), of_length((1 << 20) + 1)
    call(designer, "POST", "/patterns", too_long, 413)
    path = "/patterns/" + call(designer, "POST", "/patterns", longest, 201)["id"]
    call(designer, "PUT", path, {"revision": 1, "pattern": too_long}, 413)
    call(designer, "PUT", path, {"revision": 1, "pattern": longest})
    call(designer, "PUT", path, {"revision": 2, "stamp": call(designer, "GET", path)["stamp"], "pattern": longest})
    call(designer, "DELETE", path, status=204)


def delete_largest_account():
    """A designer with 100 patterns of 200 knitters leaves, without holding up other writers."""
    designer = join("zoe")
    tokens = {f"knitter-{i}": join(f"knitter-{i}") for i in range(200)}
    draft = largest(1, 1)
    ids = [call(designer, "POST", "/patterns", draft, 201)["id"] for _ in range(100)]

    def assign(knitter):
        for id in ids:
            call(designer, "POST", f"/patterns/{id}/knitters", {"name": knitter, "size": SIZES[0]})

    with ThreadPoolExecutor(8) as pool:
        list(pool.map(assign, tokens))

    call(designer, "DELETE", "/me", {"password": "a long password"}, 204)
    deadline = time.monotonic() + 60
    while call(tokens["knitter-0"], "GET", "/assignments?limit=1")["assignments"]:
        assert time.monotonic() < deadline, "her patterns are still there"
        time.sleep(0.5)


def main():
    server = start()
    try:
        ann = join("ann")
        check_steepest(ann)
        check_longest_ending(ann)
        check_written_once(ann)
        check_length_limit(ann)
        for first_rows, times in [(0, 10_000), (1, 4_998)]:
            path = "/patterns/" + call(ann, "POST", "/patterns", largest(first_rows, times), 201)["id"]
            assert verdicts(call(ann, "GET", path)) == ["sound"] * 20

        # Four knitters fill one size with competing corrections.
        size = f"{path}/sizes/{SIZES[0]}"
        for value, knitter in enumerate(["bo", "cy", "di", "ed"]):
            token = join(knitter)
            call(ann, "POST", f"{path}/knitters", {"name": knitter, "size": SIZES[0]})
            for i in range(251):
                correction = {"instruction": name(i // 20, 1 + i % 20), "number": "plus", "value": value, "note": "n" * 500}
                call(token, "POST", f"{size}/corrections", correction, 201 if i < 250 else 409)

        server.kill()
        server.wait()
        server = start()
        report = call(ann, "GET", path)
        assert verdicts(report) == ["disputed"] + ["sound"] * 19
        assert [len(each["corrections"]) for each in report["competing"]] == [4] * 250
        assert len(call(token, "GET", size)["rows"]) == 100_000
        assert len(call(token, "GET", "/assignments")["assignments"]) == 1

        first = report["competing"][0]
        settles = [correction["id"] for correction in first["corrections"]]
        decision = {"instruction": first["instruction"], "number": "plus", "value": 0, "settles": settles}
        assert not call(ann, "POST", f"{size}/decisions", decision)["is_competing"]
        check_revisions(ann, path, report["pattern"])
        call(token, "DELETE", f"{size}/corrections/{report['competing'][1]['corrections'][3]['id']}", status=204)
        call(ann, "DELETE", path, status=204)
        assert len(call(ann, "GET", "/patterns")["patterns"]) == 1

        delete_largest_account()

        server.terminate()
        assert server.wait(10) == 0, "the server didn't stop cleanly"

        # The store logs any change that's large or slow enough to make other writers wait.
        stalls = [line for line in open("log") if "store: a change" in line]
        assert not stalls, stalls
    finally:
        server.kill()


# slow/largest_revision.py imports the helpers above.
if __name__ == "__main__":
    main()
