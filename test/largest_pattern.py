"""The largest pattern that the limits allow, for largest.py and slow/largest_revision.py."""
import json

SIZES = [f"size-{i}" for i in range(20)]


def graded(number):
    return [number] * len(SIZES)


def name(piece, at):
    return f"{piece}-{at}".rjust(40, "x")


def largest(first_rows, times):
    """20 pieces of 25 instructions. Most are skipped in each pass of a repeat, which is slowest."""
    pieces = []
    for piece in range(20):
        group = [
            {
                "id": name(piece, at),
                "text": "k" * 1000,
                "rows": graded(first_rows if at == 0 else 0),
                "increase": graded(1),
                "decrease": graded(1),
                "across": {"multiple": graded(4), "plus": graded(0)},
            }
            for at in range(22)
        ]
        pieces.append({"name": f"piece-{piece}", "instructions": [
            {"do": "cast_on", "id": name(piece, "on"), "stitches": graded(10_000)},
            {"do": "repeat", "id": name(piece, "repeat"), "times": graded(times), "group": group},
            {"do": "bind_off", "id": name(piece, "off")},
        ]})
    edge = [name(19, "off")] * 50
    seams = [{"id": f"seam-{i}", "edge": edge, "to": edge} for i in range(50)]
    gauge = {"stitches": 1000, "rows": 999, "mm": 1000}
    return {"title": "Tent", "sizes": SIZES, "gauge": gauge, "pieces": pieces, "seams": seams}


def with_new_ids(draft):
    """The same pattern, with another id for every instruction of its pieces."""
    return json.loads(json.dumps(draft).replace("xxx", "yyy"))
