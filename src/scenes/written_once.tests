// Numbers that are written once for all sizes.
import server/scenarios { Reply, kill, start }
import ../main { with_server }
import ../samples { band, edited, pullover_json, short_pullover_json }
import ./replies { in_body, sewn, stitches_in, verdicts }
import ./requests { TestKnit, assign, change, publish, revise, sign_up, test_knit }

// The eight numbers that the short pullover has once, as the master shows them.
fn shared_numbers(master: Reply) -> List<Text> {
  [
    "0.instructions.1.rows",
    "0.instructions.1.across.multiple",
    "0.instructions.1.across.plus",
    "1.instructions.1.rows",
    "1.instructions.1.across.multiple",
    "1.instructions.1.across.plus",
    "1.instructions.2.group.0.rows",
    "1.instructions.2.group.0.increase",
  ].map(at => master.json_at("pattern.pieces.{at}"))
}

test "a number that's written once is shown once, and is knitted like a list that repeats it"
    with scenarios {
  with_server(() => {
    TestKnit { ann, bo, path: long, .. } = test_knit()
    path = publish(ann, short_pullover_json())
    _ = assign(ann, path, "bo", "M")
    for _ in 0..2 {
      master = ann.get(path)
      expect shared_numbers(master) == ["14", "4", "2", "14", "4", "0", "1", "2"]
      expect in_body(master, "2.rows") == "[84,84,90]"
      expect master.json_at("stitch_counts.1") == `{"instruction":"hem","leaves":[90,98,106]}`
      expect master.json_at("stitch_counts.7") == `{"instruction":"taper","leaves":[60,70,80]}`
      expect verdicts(master) == ["sound", "sound", "sound"]
      expect bo.get("{path}/sizes/M").body == bo.get("{long}/sizes/M").body
      kill()
      start([])
    }
  })
}

test "a list stays a list, even if its numbers are alike or there's only one size" with scenarios {
  with_server(() => {
    ann = sign_up("ann")
    expect in_body(ann.get(publish(ann)), "1.rows") == "[14,14,14]"
    one_size = edited(band(1), `["S","M"]`, `["S"]`)
    for stitches in ["14", "[14]"] {
      master = ann.get(publish(ann, edited(one_size, "[1,1]", stitches)))
      expect in_body(master, "0.stitches") == stitches
    }
  })
}

test "a number that's written once is followed through every size" with scenarios {
  with_server(() => {
    ann = sign_up("ann")
    draft = edited(edited(short_pullover_json(), "[90, 98, 106]", "90"), "[60, 70, 80]", "60")
    master = ann.get(publish(ann, draft))
    expect master.json_at("stitch_counts.0") == `{"instruction":"body-start","leaves":[90,90,90]}`
    expect master.json_at("stitch_counts.7") == `{"instruction":"taper","leaves":[60,60,60]}`
    expect verdicts(master) == ["sound", "failing", "failing"]
    for (size, mm) in [(1, "350.0"), (2, "400.0")] {
      expect master.text_at("sizes.{size}.first_failure.instruction") == "set-in"
      expect master.text_at("sizes.{size}.first_failure.message")
        == "An edge of 300.0 mm is sewn to one of {mm} mm, with 0 mm of ease."
    }
  })
}

fn with_hem(rows: Str) -> Text {
  edited(short_pullover_json(), `end.", "rows": 14`, `end.", "rows": ` + rows)
}

test "a number that's written once is a whole number from 0 to 10,000" with scenarios {
  with_server(() => {
    ann = sign_up("ann")
    path = publish(ann, with_hem("0"))
    master = ann.get(path)
    expect in_body(master, "1.rows") == "0" and verdicts(master) == ["sound", "sound", "sound"]
    for bad in ["10001", "-1", "14.5", `"14"`, "[14]", "[]", "null", "true", `{"once":14}`] {
      expect ann.post("/patterns", with_hem(bad)).status() == 400
      expect revise(ann, path, 1, with_hem(bad)).status() == 400
    }

    expect ann.get(path).body == master.body and ann.get("/patterns").int_at("patterns.size") == 1
    expect revise(ann, path, 1, with_hem("10000")).status() == 200
    expect in_body(ann.get(path), "1.rows") == "10000"
  })
}

test "a correction to a list leaves the other numbers short, even when they're sent back"
    with scenarios {
  with_server(() => {
    TestKnit { ann, bo, path, .. } = test_knit(short_pullover_json())
    _ = bo.post("{path}/sizes/M/corrections", change("body-start", "stitches", 102))
    master = ann.get(path)
    expect in_body(master, "0.stitches") == "[90,102,106]" and in_body(master, "1.rows") == "14"
    expect verdicts(master) == ["sound", "sound", "sound"]
    expect revise(ann, path, 1, master.json_at("pattern")).status() == 200
    expect ann.get(path).json_at("pattern") == master.json_at("pattern")
  })
}

test "a number that's written once is a list only while its sizes differ" with scenarios {
  with_server(() => {
    TestKnit { ann, bo, cy, path } = test_knit(short_pullover_json())
    corrections = "{path}/sizes/M/corrections"
    _ = bo.post(corrections, change("hem", "rows", 16))
    expect in_body(ann.get(path), "1.rows") == "[14,16,14]"

    rival = cy.post(corrections, change("hem", "rows", 18)).text_at("id")
    expect in_body(ann.get(path), "1.rows") == "14"
    expect verdicts(ann.get(path)) == ["sound", "disputed", "sound"]

    _ = cy.delete("{corrections}/{rival}")
    _ = ann.post("{path}/sizes/S/decisions", change("hem", "rows", 16))
    expect in_body(ann.get(path), "1.rows") == "[16,16,14]"
    _ = ann.post("{path}/sizes/L/decisions", change("hem", "rows", 16))
    expect in_body(ann.get(path), "1.rows") == "16"
  })
}

test "a number that's written once stays a list once that list is sent back" with scenarios {
  with_server(() => {
    TestKnit { ann, bo, path, .. } = test_knit(short_pullover_json())
    _ = bo.post("{path}/sizes/M/corrections", change("hem", "rows", 16))
    before = ann.get(path)
    expect revise(ann, path, 1, before.json_at("pattern")).status() == 200
    after = ann.get(path)
    for same in ["pattern", "sizes"] { expect after.json_at(same) == before.json_at(same) }

    _ = ann.post("{path}/sizes/M/decisions", change("hem", "rows", 14))
    expect in_body(ann.get(path), "1.rows") == "[14,14,14]"
  })
}

test "a new size takes the numbers that are written once" with scenarios {
  with_server(() => {
    ann = sign_up("ann")
    var draft = short_pullover_json()
    path = publish(ann, draft)
    for (list, added) in [
      (`"M", "L"`, `"XL"`),
      ("90, 98, 106", "114"),
      ("84, 84, 90", "90"),
      ("42, 49, 56", "63"),
      ("40, 44, 48", "52"),
      ("60, 70, 80", "90"),
      ("9, 7, 5", "5"),
    ] {
      draft = edited(draft, list, "{list}, {added}")
    }

    expect revise(ann, path, 1, draft).status() == 200
    largest = ann.get("{path}/sizes/XL")
    expect sewn(largest, "") == "sound: 90 0 450.0 to 0 126 450.0"
    expect largest.int_at("pieces.0.instructions.1.rows") == 14
    expect stitches_in(largest, "rows").count(row => row == "hem 114-114") == 14
  })
}

test "a revision prints the same value whether it's written once or repeated in a list"
    with scenarios {
  with_server(() => {
    TestKnit { ann, bo, path, .. } = test_knit()
    _ = bo.post("{path}/sizes/M/corrections", change("cuff", "rows", 14))
    said = ann.get(path).json_at("folded_in")
    expect ann.get(path).int_at("folded_in.size") == 1 and not said.contains(`"decision"`)
    (cuff, short) = ("pattern.pieces.1.instructions.1.rows", short_pullover_json())
    for revision, (draft, rows) in [(short, "14"), (pullover_json(), "[14,14,14]"), (short, "14")] {
      expect revise(ann, path, revision + 1, draft).status() == 200
      expect ann.get(path).json_at(cuff) == rows and ann.get(path).json_at("folded_in") == said
    }

    _ = revise(ann, path, 4, edited(short, `"cuff", "rows": 14`, `"cuff", "rows": 16`))
    master = ann.get(path)
    expect master.json_at(cuff) == "16" and verdicts(master) == ["sound", "disputed", "sound"]
    expect master.int_at("competing.0.decision") == 16
    expect master.int_at("competing.0.corrections.0.value") == 14
  })
}
