// What becomes of the corrections and decisions on a number that a revision moves or drops.
import json
import server/scenarios { kill, start }
import ../main { with_server }
import ../samples { edited, pullover, pullover_json, side_json, with_side }
import ./replies { in_body, listed, set_aside, verdicts }
import ./requests { TestKnit, change, corrected_knit, revise, test_knit }

test "a correction to a number that's gone is set aside, until its author withdraws it"
    with scenarios {
  with_server(() => {
    TestKnit { ann, bo, cy, path } = corrected_knit()
    large = "{path}/sizes/L"
    said = cy.get(large)
    expect ann.get(path).json_at("set_aside") == "[]"
    lower = `{"do": "work", "id": "lower", "rows": [40, 40, 44]},`
    upper = `{"do": "work", "id": "upper", "rows": [44, 44, 46]},`
    _ = revise(ann, path, 1, with_side(lower + upper))

    entry = `[{"size":"L","instruction":"side","number":"rows","printed":90,"revision":2,`
      + "\"corrections\":{said.json_at("folded_in.0.corrections")}}]"
    expect verdicts(ann.get(path)) == ["sound", "sound", "sound"]
    expect ann.get(path).json_at("set_aside") == entry
      and cy.get(large).json_at("set_aside") == entry
    expect bo.get("{path}/sizes/M").json_at("set_aside") == "[]"

    _ = revise(ann, path, 2, pullover_json())
    expect cy.get(large).int_at("pieces.0.instructions.2.rows") == 90
    _ = cy.post("{large}/corrections", change("side", "rows", 92))
    kill()
    start([])
    expect cy.get(large).int_at("folded_in.0.merged") == 92
    expect cy.get(large).json_at("set_aside") == entry

    first = said.text_at("folded_in.0.corrections.0.id")
    expect bo.delete("{path}/sizes/M/corrections/{first}").status() == 404
    expect cy.delete("{large}/corrections/{first}").status() == 204
    expect ann.get(path).json_at("set_aside") == "[]"
    expect cy.get(large).int_at("pieces.0.instructions.2.rows") == 92
  })
}

test "a decision on a number that's gone is set aside, and keeps its size in the pattern"
    with scenarios {
  with_server(() => {
    TestKnit { ann, path, .. } = corrected_knit()
    _ = ann.post("{path}/sizes/S/decisions", change("taper", "until", 62))
    expect ann.get(path).text_at("sizes.0.first_failure.instruction") == "set-in"

    draft = edited(pullover_json(), `"until": [60, 70, 80]`, `"times": [10, 13, 16]`)
    _ = revise(ann, path, 1, draft)
    master = ann.get(path)
    expect master.text_at("sizes.0.verdict") == "sound"
    expect master.json_at("set_aside")
      == `[{"size":"S","instruction":"taper","number":"until","printed":60,"revision":2,`
        + `"decision":62,"corrections":[]}]`

    refused = revise(ann, path, 2, edited(draft, `"S"`, `"XS"`))
    expect refused.status() == 409 and refused.text_at("field") == "S"
  })
}

test "a correction follows its instruction as it moves, but not to another `do`" with scenarios {
  with_server(() => {
    TestKnit { ann, bo, path, .. } = corrected_knit()
    underarm = `{"do": "cast_on", "id": "underarm", "stitches": [6, 6, 6]},`
    _ = revise(ann, path, 1, with_side(side_json + underarm))
    _ = bo.post("{path}/sizes/M/corrections", change("underarm", "stitches", 8))
    _ = revise(ann, path, 2, with_side(edited(underarm, "cast_on", "bind_off") + side_json))

    master = ann.get(path)
    expect set_aside(master) == ["M underarm stitches 6 in 3: [8]"]
    expect master.json_at("stitch_counts.2") == `{"instruction":"underarm","leaves":[84,96,100]}`
    expect in_body(master, "3.rows") == "[84,84,96]"
  })
}

test "a row in a group is the same instruction as a `work` with its id" with scenarios {
  with_server(() => {
    TestKnit { ann, path, .. } = corrected_knit()
    once = `{"do": "repeat", "id": "once", "times": [1, 1, 1], "group": [ROW]},`
    _ = revise(ann, path, 1, with_side(edited(once, "ROW", `{"id": "side", "rows": [84, 84, 90]}`)))
    expect in_body(ann.get(path), "2.group.0.rows") == "[84,84,96]"
    _ = revise(ann, path, 2, pullover_json())
    expect in_body(ann.get(path), "2.rows") == "[84,84,96]" and set_aside(ann.get(path)) == []
  })
}

test "what's set aside is listed by size, then by revision, then as the pattern had it"
    with scenarios {
  with_server(() => {
    TestKnit { ann, bo, path, .. } = corrected_knit()
    for (instruction, number) in [
      ("cuff", "plus"),
      ("cuff", "rows"),
      ("side", "rows"),
      ("hem", "rows"),
    ] {
      _ = bo.post("{path}/sizes/M/corrections", change(instruction, number, 1))
    }

    second = edited(with_side(""), `"cuff"`, `"wrist"`)
    _ = revise(ann, path, 1, second)
    _ = revise(ann, path, 2, edited(second, `"hem"`, `"rib"`))
    expect set_aside(ann.get(path)) == [
      "M side rows 84 in 2: [1]",
      "M cuff rows 14 in 2: [1]",
      "M cuff plus 0 in 2: [1]",
      "M hem rows 14 in 3: [1]",
      "L side rows 90 in 2: [96]",
    ]
  })
}

test "a repeat's group is listed before its own number, whether folded in or set aside"
    with scenarios {
  with_server(() => {
    TestKnit { ann, bo, path, .. } = test_knit()
    for (instruction, number, value) in [
      ("taper", "until", 70),
      ("even", "rows", 7),
      ("widen", "increase", 2),
    ] {
      _ = bo.post("{path}/sizes/M/corrections", change(instruction, number, value))
    }

    order: List<Text> = ["widen", "even", "taper"]
    expect listed(ann.get(path), "folded_in").map(entry => entry.instruction) == order

    var draft = pullover()
    draft.pieces[1].instructions.retain(instruction => instruction.id() != "taper")
    expect revise(ann, path, 1, json.encode(draft)).status() == 200
    expect listed(ann.get(path), "set_aside").map(entry => entry.instruction) == order
  })
}
