// Each size's rows, stitch counts and first failing instruction.
import json
import server/scenarios { TestClient }
import ../main { with_server }
import ../samples { edited, pullover_json }
import ./replies { stitches_in, verdicts }
import ./requests { TestKnit, change, publish, sign_up, test_knit }

test "the designer gets each size's stitch counts and first failing instruction" with scenarios {
  with_server(() => {
    ann = sign_up("ann")
    report = ann.get(publish(ann, pullover_json().replace("[60, 70, 80]", "[60, 71, 82]")))
    expect report.json_at("pattern.pieces.1.instructions.2.until") == "[60,71,82]"
    expect report.json_at("stitch_counts.7") == `{"instruction":"taper","leaves":[60,null,82]}`
    expect report.text_at("sizes.0.verdict") == "sound"
    expect report.json_at("sizes.0.first_failure") == "null"
    expect report.text_at("sizes.1.verdict") == "failing"
    expect report.text_at("sizes.1.first_failure.instruction") == "taper"
    expect report.text_at("sizes.1.first_failure.problem") == "overshoots"
    expect report.text_at("sizes.2.first_failure.instruction") == "set-in"
    expect report.text_at("sizes.2.first_failure.message")
      == "An edge of 410.0 mm is sewn to one of 400.0 mm, with 0 mm of ease."
  })
}

// Makes one change to the pullover, and says where and why S then fails.
fn small_failure(designer: TestClient, from: Str, to: Str) -> Text {
  master = designer.get(publish(designer, edited(pullover_json(), from, to)))
  expect master.text_at("sizes.0.verdict") == "failing"
  ["instruction", "problem", "message"]
    .map(field => master.text_at("sizes.0.first_failure.{field}"))
    .join(": ")
}

test "each problem has its own code and message" with scenarios {
  with_server(() => {
    ann = sign_up("ann")
    expect small_failure(ann, `"shoulders"`, `"shoulders", "stitches": 91`)
      == "shoulders: too_few_stitches: The needle has 90 stitches, and this needs at least 91."
    expect small_failure(ann, `"hem"`, `"hem", "decrease": 5`)
      == "hem: too_many_decreases: This takes 5 stitches out of only 4."
    expect small_failure(ann, `[4, 4, 4], "plus": [2, 2, 2]`, `0, "plus": [2, 2, 2]`)
      == "hem: empty_repeat: A stitch repeat can't be 0 stitches wide."
    expect small_failure(ann, "[60, 70, 80]", "61")
      == "taper: overshoots: The group goes from 60 stitches to 62, which skips 61."
    expect small_failure(ann, "[60, 70, 80]", "38")
      == "taper: never_reaches: The group goes from 40 stitches to 42, so it never gets to 38."
    expect small_failure(ann, `"side"`, `"side", "increase": 10000`)
      == "side: too_many_stitches: This puts more than 10,000 stitches on the needle."
    expect small_failure(ann, "[84, 84, 90]", "5000")
      == "side: too_many_rows: This takes the piece past 5000 rows."
  })
}

test "the rows and counts that are sent follow on, from an empty needle in each piece"
    with scenarios {
  with_server(() => {
    draft = `{"title":"Two","sizes":["S"],"gauge":{"stitches":1,"rows":1},"pieces":[`
      + `{"name":"left-live","instructions":[{"do":"cast_on","id":"a","stitches":[2]},`
      + `{"do":"work","id":"b","rows":[3],"increase":[1]}]},`
      + `{"name":"failing","instructions":[{"do":"cast_on","id":"c","stitches":[7]},`
      + `{"do":"work","id":"d","rows":[3],"decrease":[3]},{"do":"bind_off","id":"e"}]}]}`
    ann = sign_up("ann")
    path = publish(ann, draft)
    size = ann.get("{path}/sizes/S")
    expect stitches_in(size, "rows")
      == ["a 0-2", "b 2-3", "b 3-4", "b 4-5", "c 0-7", "d 7-4", "d 4-1"]
    expect stitches_in(size, "stitch_counts") == ["a 0-2", "b 2-5", "c 0-7"]

    master = ann.get(path)
    expect List.filled_by(5, i => master.json_at("stitch_counts.{i}.leaves"))
      == ["[2]", "[5]", "[7]", "[null]", "[null]"]
  })
}

// The pullover, binding off 90 stitches at `shoulders`, and then with these instructions.
fn short_shoulders(rest: Str) -> Text {
  edited(pullover_json(), `"id": "shoulders"}`, `"id": "shoulders", "stitches": 90}` + rest)
}

fn left_at_shoulders(stitches: Int) -> Text {
  json.object()
    .put("instruction", "shoulders")
    .put("problem", "stitches_left")
    .put("message", "The last bind-off leaves {stitches} stitches on the needle.")
    .finish()
}

test "a bind-off is last in a size that knits no row after it" with scenarios {
  with_server(() => {
    tab = `, {"do": "work", "id": "tab", "rows": [0, 0, 4]}`
    TestKnit { ann, bo, path, .. } = test_knit(short_shoulders(tab))
    master = ann.get(path)
    expect verdicts(master) == ["sound", "failing", "sound"]
    expect master.json_at("sizes.1.first_failure") == left_at_shoulders(8)
    expect master.json_at("stitch_counts.4") == `{"instruction":"shoulders","leaves":[0,null,16]}`
    without_tab = ann.get("{publish(ann, short_shoulders(""))}/sizes/M")
    for same in ["first_failure", "edges", "stitch_counts", "rows"] {
      expect bo.get("{path}/sizes/M").json_at(same) == without_tab.json_at(same)
    }

    id = bo.post("{path}/sizes/M/corrections", change("tab", "rows", 2)).text_at("id")
    expect verdicts(ann.get(path)) == ["sound", "sound", "sound"]
    _ = bo.delete("{path}/sizes/M/corrections/{id}")
    expect ann.get(path).body == master.body

    _ = ann.post("{path}/sizes/L/decisions", change("tab", "rows", 0))
    expect ann.get(path).json_at("sizes.2.first_failure") == left_at_shoulders(16)
  })
}

test "a repeat with no passes and a cast-on of no stitches don't hide a short bind-off"
    with scenarios {
  with_server(() => {
    rest = `, {"do": "repeat", "id": "never", "times": 0, "group": [{"id": "a", "rows": 1}]}`
      + `, {"do": "cast_on", "id": "nothing", "stitches": 0}`
      + `, {"do": "repeat", "id": "there", "until": [0, 8, 16], "group": [{"id": "b", "rows": 1}]}`
    ann = sign_up("ann")
    master = ann.get(publish(ann, short_shoulders(rest)))
    expect verdicts(master) == ["sound", "failing", "failing"]
    expect master.json_at("sizes.1.first_failure") == left_at_shoulders(8)
    expect master.json_at("sizes.2.first_failure") == left_at_shoulders(16)
  })
}
