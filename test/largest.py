#!/usr/bin/env python3
"""Sends the largest pattern through every route of the built server, and kills it on the way.

Then it deletes the largest account.
"""
import math
import time
from concurrent.futures import ThreadPoolExecutor

from client import LOG, PASSWORD, call, compact, join, publish, running_server, verdicts
from largest_pattern import SIZES, graded, largest, name, with_new_ids


def steepest():
    """Every entry of every seam is shaped, and is as wide and as high as a slope can be."""
    draft = largest(1, 4_998)
    repeat = draft["pieces"][19]["instructions"][1]
    del repeat["group"][0]["across"]
    repeat["group"][0]["decrease"] = graded(3)
    edge = [{"instruction": repeat["id"], "shaped": "this_end"}] * 50
    seams = [{**seam, "edge": edge, "to": edge} for seam in draft["seams"]]
    return {**draft, "seams": seams}


def check_steepest(designer):
    draft = steepest()
    path = publish(designer, draft)
    length = {"stitches": 0, "rows": 50 * 4_998, "mm": round(50 * math.hypot(9_996, 4_998 * 1000 / 999), 1)}
    for size in call(designer, "GET", path)["sizes"] + [call(designer, "GET", f"{path}/sizes/{SIZES[0]}")]:
        assert size["verdict"] == "sound"
        assert [(each["edge"], each["to"]) for each in size["edges"]] == [(length, length)] * 50
    call(designer, "DELETE", path, status=204)


def check_longest_ending(designer):
    """Each size but the last skips the 498 instructions that follow a short bind-off."""
    skipped = [{"do": "work", "id": name(0, at), "rows": 0} for at in range(497)]
    skipped.append({"do": "work", "id": "tab", "rows": [0] * 19 + [1]})
    first = [{"do": "cast_on", "id": "on", "stitches": 10_000}, {"do": "bind_off", "id": "off", "stitches": 1}]
    draft = {**largest(1, 1), "pieces": [{"name": "piece", "instructions": first + skipped}], "seams": []}
    path = publish(designer, draft)
    assert verdicts(call(designer, "GET", path)) == ["failing"] * 19 + ["sound"]
    call(designer, "DELETE", path, status=204)


def written_once(part):
    """The same pattern, with one number in place of each list."""
    if isinstance(part, dict):
        return {key: written_once(value) for key, value in part.items()}
    if isinstance(part, list):
        return part[0] if isinstance(part[0], int) else [written_once(each) for each in part]
    return part


def check_written_once(designer):
    """Shortens every number by a revision, and then makes one of them differ in the last size."""
    draft = largest(1, 4_998)
    path = publish(designer, draft)
    size = f"{path}/sizes/{SIZES[-1]}"
    long, long_view = call(designer, "GET", path), call(designer, "GET", size)
    call(designer, "PUT", path, {"revision": 1, "pattern": written_once(draft)})
    short = call(designer, "GET", path)
    assert short.pop("stamp") != long.pop("stamp")
    assert short == {**long, "revision": 2, "pattern": written_once(long["pattern"])}
    assert call(designer, "GET", size) == {**long_view, "revision": 2}

    call(designer, "POST", f"{size}/decisions", {"instruction": name(0, "on"), "number": "stitches", "value": 8})
    expected = written_once(long["pattern"])
    expected["pieces"][0]["instructions"][0]["stitches"] = [10_000] * 19 + [8]
    assert call(designer, "GET", path)["pattern"] == expected
    call(designer, "DELETE", path, status=204)
    call(designer, "DELETE", publish(designer, expected), status=204)


def of_length(length):
    """A pattern whose JSON has exactly that many bytes. A quotation mark takes two."""
    draft = largest(1, 1)
    missing = length - len(compact(draft))
    for piece in draft["pieces"]:
        for row in piece["instructions"][1]["group"]:
            quotes = min(missing, 1000)
            row["text"] = ('"' * quotes).ljust(1000, "k")
            missing -= quotes
    assert missing == 0
    return draft


def check_length_limit(designer):
    """A revision may be exactly as long as a new pattern, with or without a stamp."""
    longest, too_long = of_length(1 << 20), of_length((1 << 20) + 1)
    call(designer, "POST", "/patterns", too_long, 413)
    path = publish(designer, longest)
    call(designer, "PUT", path, {"revision": 1, "pattern": too_long}, 413)
    call(designer, "PUT", path, {"revision": 1, "pattern": longest})
    call(designer, "PUT", path, {"revision": 2, "stamp": call(designer, "GET", path)["stamp"], "pattern": longest})
    call(designer, "DELETE", path, status=204)


def publish_sound(designer, draft):
    path = publish(designer, draft)
    assert verdicts(call(designer, "GET", path)) == ["sound"] * 20
    return path


def fill_first_size(designer, path):
    """Four knitters each make as many competing corrections as they may. Returns their tokens."""
    knitters = {knitter: join(knitter) for knitter in ["bo", "cy", "di", "ed"]}
    for value, (knitter, token) in enumerate(knitters.items()):
        call(designer, "POST", f"{path}/knitters", {"name": knitter, "size": SIZES[0]})
        for i in range(251):
            correction = {"instruction": name(i // 20, 1 + i % 20), "number": "plus", "value": value, "note": "n" * 500}
            call(token, "POST", f"{path}/sizes/{SIZES[0]}/corrections", correction, 201 if i < 250 else 409)
    return knitters


def check_full_size(designer, last_knitter, path):
    """Reads what `fill_first_size` left, and then decides, revises and withdraws some of it."""
    size = f"{path}/sizes/{SIZES[0]}"
    report = call(designer, "GET", path)
    assert verdicts(report) == ["disputed"] + ["sound"] * 19
    assert [len(each["corrections"]) for each in report["competing"]] == [4] * 250
    assert len(call(last_knitter, "GET", size)["rows"]) == 100_000
    assert len(call(last_knitter, "GET", "/assignments")["assignments"]) == 1

    first, second = report["competing"][:2]
    settles = [correction["id"] for correction in first["corrections"]]
    decision = {"instruction": first["instruction"], "number": "plus", "value": 0, "settles": settles}
    assert not call(designer, "POST", f"{size}/decisions", decision)["is_competing"]
    check_revisions(designer, path, report["pattern"])
    call(last_knitter, "DELETE", f"{size}/corrections/{second['corrections'][-1]['id']}", status=204)


def check_revisions(designer, path, draft):
    """Reverses the sizes, and then sets aside all that was said about the first."""
    stamp = call(designer, "GET", path)["stamp"]
    call(designer, "PUT", path, {"revision": 1, "stamp": stamp, "pattern": {**draft, "sizes": SIZES[::-1]}})
    assert verdicts(call(designer, "GET", path)) == ["sound"] * 19 + ["disputed"]
    renamed = with_new_ids(draft)
    call(designer, "PUT", path, {"revision": 2, "stamp": stamp, "pattern": renamed}, 409)
    call(designer, "PUT", path, {"revision": 2, "pattern": renamed})
    report = call(designer, "GET", path)
    assert verdicts(report) == ["sound"] * 20
    assert [len(each["corrections"]) for each in report["set_aside"]] == [0] + [4] * 249


def delete_largest_account():
    """A designer with 100 patterns of 200 knitters leaves, without holding up other writers."""
    designer = join("zoe")
    tokens = {f"knitter-{i}": join(f"knitter-{i}") for i in range(200)}
    draft = largest(1, 1)
    paths = [publish(designer, draft) for _ in range(100)]

    def assign(knitter):
        for path in paths:
            call(designer, "POST", f"{path}/knitters", {"name": knitter, "size": SIZES[0]})

    with ThreadPoolExecutor(8) as pool:
        list(pool.map(assign, tokens))

    call(designer, "DELETE", "/me", {"password": PASSWORD}, 204)
    deadline = time.monotonic() + 60
    while call(tokens["knitter-0"], "GET", "/assignments?limit=1")["assignments"]:
        assert time.monotonic() < deadline, "her patterns are still there"
        time.sleep(0.5)


def check_no_writer_waited():
    """The store logs any change that's large or slow enough to make other writers wait."""
    stalls = [line for line in LOG.read_text().splitlines() if "store: a change" in line]
    assert not stalls, stalls


def main():
    with running_server():
        ann = join("ann")
        check_steepest(ann)
        check_longest_ending(ann)
        check_written_once(ann)
        check_length_limit(ann)
        publish_sound(ann, largest(0, 10_000))
        path = publish_sound(ann, largest(1, 4_998))
        knitters = fill_first_size(ann, path)

    # That server was killed, so this one has only what was saved.
    with running_server() as server:
        check_full_size(ann, knitters["ed"], path)
        call(ann, "DELETE", path, status=204)
        assert len(call(ann, "GET", "/patterns")["patterns"]) == 1

        delete_largest_account()
        server.terminate()
        assert server.wait(10) == 0, "the server didn't stop cleanly"

    check_no_writer_waited()


main()
