// These tests run the real server on a simulated network, disk and clock.
import json
import tasks
import server/access_test { Customer }
import server/request_search
import server/scenarios { Reply, anonymous, kill, start }
import server/two_worlds
import ./samples {
  band, casting_on, edited, pullover_json, resized, set_in_json, shaped_json, short_pullover_json,
  side_json, swatch_json, swatch_numbers, waisted_json, with_side,
}
import ./scenes/replies {
  Listed, in_body, listed, set_aside, sewn, stamp_in, stitches_in, verdicts,
}
import ./scenes/requests {
  TestKnit, assign, change, corrected_knit, log_in, publish, revise, send_back, sign_up, test_knit,
}

pub fn with_server(scenario: fn()) { scenarios.run(main, scenario) }

fn shaped_set_in() -> Text {
  set_in_json(shaped_json("cap", "both_ends"), shaped_json("scoop", "both_ends"))
}

test "a sleeve cap is measured by its rows, or along its slope if it's marked as shaped"
    with scenarios {
  with_server(() => {
    ann = sign_up("ann")
    plain = ann.get(publish(ann, set_in_json(`"cap"`, `"scoop"`)))
    expect sewn(plain, "sizes.0.") == "failing: 18 76 361.4 to 0 112 400.0"
    expect plain.text_at("sizes.0.first_failure.instruction") == "set-in"
    expect sewn(plain, "sizes.1.") == "sound: 18 88 404.3 to 0 112 400.0"

    shaped = ann.get(publish(ann, shaped_set_in()))
    expect sewn(shaped, "sizes.0.") == "sound: 18 76 421.3 to 0 112 415.8"
    expect sewn(shaped, "sizes.1.") == "failing: 18 88 473.6 to 0 112 415.8"
    expect shaped.text_at("sizes.1.first_failure.instruction") == "set-in"
    expect shaped.text_at("sizes.1.first_failure.problem") == "edges_differ"
    expect shaped.text_at("sizes.1.first_failure.message")
      == "An edge of 473.6 mm is sewn to one of 415.8 mm, with 25 mm of ease."

    for same in ["stitch_counts", "pattern.pieces"] {
      expect shaped.json_at(same) == plain.json_at(same)
    }
  })
}

test "a slope follows its own size's corrections and decisions" with scenarios {
  with_server(() => {
    (ann, bo) = (sign_up("ann"), sign_up("bo"))
    path = publish(ann, shaped_set_in())
    _ = assign(ann, path, "bo", "M")
    (sender, route) = if each(true, false) { (bo, "corrections") } else { (ann, "decisions") }
    _ = sender.post("{path}/sizes/M/{route}", change("cap", "times", 13))

    (master, medium) = (ann.get(path), bo.get("{path}/sizes/M"))
    expect sewn(master, "sizes.0.") == "sound: 18 76 421.3 to 0 112 415.8"
    expect sewn(master, "sizes.1.") == "sound: 36 52 406.7 to 0 112 415.8"
    expect sewn(medium, "") == "sound: 36 52 406.7 to 0 112 415.8"
    expect medium.json_at("seams.0.edge.0") == shaped_json("cap", "both_ends")

    kill()
    start([])
    expect ann.get(path).body == master.body and bo.get("{path}/sizes/M").body == medium.body
  })
}

test "an edge's entries are shown as they were sent, even after a restart" with scenarios {
  with_server(() => {
    ann = sign_up("ann")
    (cap, scoop) = (shaped_json("cap", "both_ends"), shaped_json("scoop", "this_end"))
    path = publish(ann, set_in_json(cap, scoop))
    kill()
    start([])
    for (reply, seam) in [
      (ann.get(path), "pattern.seams.0"),
      (ann.get("{path}/sizes/M"), "seams.0"),
    ] {
      expect reply.json_at(seam)
        == `{"id":"set-in","text":"","edge":[CAP,"top",CAP],"to":[SCOOP,"armhole","armhole",SCOOP],"ease_mm":25}`
          .replace("CAP", cap)
          .replace("SCOOP", scoop)
    }
  })
}

test "a shaped part has to name rows, and say where they're shaped" with scenarios {
  with_server(() => {
    ann = sign_up("ann")
    (entry, field) = each(
      (`{"instruction":"top","shaped":"this_end"}`, "set-in"),
      (`{"instruction":"arm","shaped":"both_ends"}`, "set-in"),
      (`{"instruction":"cap-dec","shaped":"this_end"}`, "set-in"),
      (`{"instruction":"nowhere","shaped":"this_end"}`, "set-in"),
      (`{"instruction":"cap","shaped":"left"}`, "seams[0].SIDE[0].shaped"),
      (`{"instruction":"cap"}`, "seams[0].SIDE[0].shaped"),
      (`{"shaped":"this_end"}`, "seams[0].SIDE[0].instruction"),
    )

    for (side, draft) in [
      ("edge", set_in_json(entry, `"scoop"`)),
      ("to", set_in_json(`"cap"`, entry)),
    ] {
      reply = ann.post("/patterns", draft)
      expect reply.status() == 400
      expect reply.text_at("field") == field.replace("SIDE", side)
    }

    expect ann.get("/patterns").int_at("patterns.size") == 0
  })
}

test "a shaped part is one of an edge's 50 entries" with scenarios {
  with_server(() => {
    // The edge has `cap` twice, and `top`.
    caps = List.filled(24, shaped_json("cap", "both_ends")).join(",")
    (added, status) = each((`"top","top"`, 201), (`"top","top","top"`, 400))
    draft = set_in_json(caps, `"scoop"`).replace(`,"top",`, ",{added},")
    expect sign_up("ann").post("/patterns", draft).status() == status
  })
}

test "a revision keeps the knitters and what's folded in, even across a restart" with scenarios {
  with_server(() => {
    TestKnit { ann, bo, path, .. } = corrected_knit()
    first = ann.get(path)
    reply = revise(ann, path, 1, waisted_json())
    expect reply.status() == 200 and reply.int_at("revision") == 2
    expect reply.text_at("id") == first.text_at("id")

    for _ in 0..2 {
      master = ann.get(path)
      expect master.int_at("revision") == 2 and bo.get("{path}/sizes/M").int_at("revision") == 2
      expect in_body(master, "0.stitches") == "[90,102,106]"
      expect in_body(master, "3.rows") == "[84,84,96]"
      expect master.json_at("stitch_counts.2") == `{"instruction":"waist","leaves":[88,100,104]}`
      expect verdicts(master) == ["sound", "sound", "sound"]
      expect master.json_at("folded_in") == first.json_at("folded_in")
      expect not master.body.contains(`"decision"`)
      expect bo.get("/assignments").text_at("assignments.0.title") == "Harbour II"
      kill()
      start([])
    }
  })
}

test "a revision that's stale, malformed or someone else's changes nothing" with scenarios {
  with_server(() => {
    TestKnit { ann, bo, path, .. } = corrected_knit()
    _ = revise(ann, path, 1, waisted_json())
    master = ann.get(path).body
    for other in [0, 1, 3] {
      expect revise(ann, path, other, waisted_json()).status() == 409
    }

    short = edited(waisted_json(), `"rows": [1, 1, 1], "decrease"`, `"rows": [1, 1], "decrease"`)
    refused = revise(ann, path, 2, short)
    expect refused.status() == 400 and refused.text_at("field") == "waist.rows"
    expect ann.put(path, "\{\"pattern\":{waisted_json()}}").status() == 400
    for other in [bo, sign_up("di")] {
      for draft in [waisted_json(), short, "7"] {
        expect revise(other, path, 2, draft).status() == 404
      }
    }

    stale = change("side", "rows", 80, revision: 1)
    expect bo.post("{path}/sizes/M/corrections", stale).status() == 409
    expect ann.post("{path}/sizes/M/decisions", stale).status() == 409
    expect ann.get(path).body == master
    for revision in [some(2), none] {
      body = change("side", "rows", 80, revision: revision)
      expect bo.post("{path}/sizes/M/corrections", body).status() == 201
    }
  })
}

test "printing another value is a decision, but only where something was said" with scenarios {
  with_server(() => {
    TestKnit { ann, path, .. } = corrected_knit()
    _ = revise(ann, path, 1, casting_on("[94, 106, 106]"))
    second = ann.get(path)
    expect in_body(second, "0.stitches") == "[94,106,106]"
    expect verdicts(second) == ["sound", "disputed", "sound"]
    expect ["printed", "decision", "corrections.0.value"].map(
      field => second.int_at("competing.0.{field}")
    ) == [106, 106, 102]

    di = sign_up("di")
    _ = assign(ann, path, "di", "S")
    reply = di.post("{path}/sizes/S/corrections", change("body-start", "stitches", 98))
    expect reply.int_at("merged") == 98 and reply.json_at("is_competing") == "false"

    _ = revise(ann, path, 2, casting_on("[94, 102, 106]"))
    third = ann.get(path)
    expect in_body(third, "0.stitches") == "[98,102,106]"
    expect verdicts(third) == ["sound", "sound", "sound"]
    expect third.text_at("folded_in.1.size") == "M" and third.int_at("folded_in.1.decision") == 102
    expect third.json_at("folded_in.1.corrections") == second.json_at("competing.0.corrections")
  })
}

test "sending back the master's own pattern changes no number and no verdict" with scenarios {
  with_server(() => {
    TestKnit { ann, cy, path, .. } = corrected_knit()
    di = sign_up("di")
    _ = assign(ann, path, "di", "L")
    _ = di.post("{path}/sizes/L/corrections", change("side", "rows", 100))
    draft = ann.get(path).json_at("pattern")
    _ = cy.post("{path}/sizes/L/corrections", change("cuff", "rows", 20))
    before = ann.get(path)
    expect revise(ann, path, 1, draft).status() == 200

    after = ann.get(path)
    for same in ["pattern", "sizes", "stitch_counts", "competing"] {
      expect after.json_at(same) == before.json_at(same)
    }

    expect verdicts(after) == ["sound", "sound", "disputed"]
    expect ["printed", "merged", "decision"].map(field => after.int_at("folded_in.0.{field}"))
      == [102, 102, 102]
    expect after.int_at("competing.0.merged") == 90
    expect not after.json_at("competing").contains(`"decision"`)
    expect after.json_at("pattern.pieces.1.instructions.1.rows") == "[14,14,20]"
  })
}

test "knitters and corrections stay with their size, which can't be left out" with scenarios {
  with_server(() => {
    TestKnit { ann, bo, cy, path } = corrected_knit()
    draft = casting_on("[82, 98, 106]")
    _ = revise(ann, path, 1, resized(draft, [("XS", 0), ("L", 2), ("M", 1)]))
    master = ann.get(path)
    expect in_body(master, "0.stitches") == "[82,106,102]"
    expect in_body(master, "2.rows") == "[84,96,84]"
    for (knitter, own) in [(bo, "M"), (cy, "L")] {
      expect knitter.get("/assignments").text_at("assignments.0.size") == own
      for size in ["XS", "S", "M", "L"] {
        expect knitter.get("{path}/sizes/{size}").status() == if size == own { 200 } else { 404 }
      }
    }

    medium = bo.get("{path}/sizes/M")
    expect medium.int_at("pieces.0.instructions.0.stitches") == 102
    (withdraws, leaves) = (each(true, false), each(true, false))
    if withdraws {
      _ = bo.delete("{path}/sizes/M/corrections/{medium.text_at("folded_in.0.corrections.0.id")}")
    }

    if leaves {
      _ = bo.delete("{path}/knitters/{bo.get("/assignments").text_at("assignments.0.member")}")
    }

    before = ann.get(path).body
    reply = revise(ann, path, 2, resized(draft, [("XS", 0), ("L", 2)]))
    expect reply.status() == if withdraws and leaves { 200 } else { 409 }
    if reply.status() == 409 {
      expect reply.text_at("field") == "M" and ann.get(path).body == before
    }
  })
}

test "of two revisions that are sent at once, one is saved" with scenarios {
  with_server(() => {
    TestKnit { ann, path, .. } = corrected_knit()
    _ = revise(ann, path, 1, waisted_json())
    statuses = simulate(only: [], () => tasks.map_index(2, i => {
      revise(ann, path, 2, edited(waisted_json(), "Harbour II", "Take {i}")).status()
    }))

    expect statuses.sorted() == [200, 409]
    master = ann.get(path)
    expect master.int_at("revision") == 3
    expect master.text_at("pattern.title") == if statuses[0] == 200 { "Take 0" } else { "Take 1" }
  })
}

test "whatever fails, a revision is saved whole or not at all, and loses no correction"
    with scenarios {
  with_server(() => {
    TestKnit { ann, bo, path, .. } = corrected_knit()
    draft = resized(with_side(""), [("L", 2), ("M", 1)])
    [revised, corrected] = simulate(() => tasks.map_index(2, i => match i {
      0 => revise(ann, path, 1, draft)
      else => bo.post("{path}/sizes/M/corrections", change("side", "rows", 80))
    })) else panic("there are two requests")

    master = ann.get(path)
    is_revised = master.int_at("revision") == 2
    expect is_revised or revised.end is not :status(200)
    expect in_body(master, "0.stitches") == if is_revised { "[106,102]" } else { "[90,102,106]" }
    expect set_aside(master).has("L side rows 90 in 2: [96]") == is_revised
    if corrected.end is :status(201) {
      expect master.json_at(if is_revised { "set_aside" } else { "folded_in" })
        .contains(corrected.text_at("id"))
    }
  })
}

test "a correction to a number that's gone is set aside, until its author withdraws it"
    with scenarios {
  with_server(() => {
    TestKnit { ann, bo, cy, path } = corrected_knit()
    large = "{path}/sizes/L"
    said = cy.get(large)
    expect ann.get(path).json_at("set_aside") == "[]"
    lower = `{"do": "work", "id": "lower", "rows": [40, 40, 44]},`
    upper = `{"do": "work", "id": "upper", "rows": [44, 44, 46]},`
    _ = revise(ann, path, 1, with_side(lower + upper))

    entry = `[{"size":"L","instruction":"side","number":"rows","printed":90,"revision":2,`
      + "\"corrections\":{said.json_at("folded_in.0.corrections")}}]"
    expect verdicts(ann.get(path)) == ["sound", "sound", "sound"]
    expect ann.get(path).json_at("set_aside") == entry
      and cy.get(large).json_at("set_aside") == entry
    expect bo.get("{path}/sizes/M").json_at("set_aside") == "[]"

    _ = revise(ann, path, 2, pullover_json())
    expect cy.get(large).int_at("pieces.0.instructions.2.rows") == 90
    _ = cy.post("{large}/corrections", change("side", "rows", 92))
    kill()
    start([])
    expect cy.get(large).int_at("folded_in.0.merged") == 92
    expect cy.get(large).json_at("set_aside") == entry

    first = said.text_at("folded_in.0.corrections.0.id")
    expect bo.delete("{path}/sizes/M/corrections/{first}").status() == 404
    expect cy.delete("{large}/corrections/{first}").status() == 204
    expect ann.get(path).json_at("set_aside") == "[]"
    expect cy.get(large).int_at("pieces.0.instructions.2.rows") == 92
  })
}

test "a decision on a number that's gone is set aside, and keeps its size in the pattern"
    with scenarios {
  with_server(() => {
    TestKnit { ann, path, .. } = corrected_knit()
    _ = ann.post("{path}/sizes/S/decisions", change("taper", "until", 62))
    expect ann.get(path).text_at("sizes.0.first_failure.instruction") == "set-in"

    draft = edited(pullover_json(), `"until": [60, 70, 80]`, `"times": [10, 13, 16]`)
    _ = revise(ann, path, 1, draft)
    master = ann.get(path)
    expect master.text_at("sizes.0.verdict") == "sound"
    expect master.json_at("set_aside")
      == `[{"size":"S","instruction":"taper","number":"until","printed":60,"revision":2,`
        + `"decision":62,"corrections":[]}]`

    refused = revise(ann, path, 2, edited(draft, `"S"`, `"XS"`))
    expect refused.status() == 409 and refused.text_at("field") == "S"
  })
}

test "a correction follows its instruction as it moves, but not to another `do`" with scenarios {
  with_server(() => {
    TestKnit { ann, bo, path, .. } = corrected_knit()
    underarm = `{"do": "cast_on", "id": "underarm", "stitches": [6, 6, 6]},`
    _ = revise(ann, path, 1, with_side(side_json + underarm))
    _ = bo.post("{path}/sizes/M/corrections", change("underarm", "stitches", 8))
    _ = revise(ann, path, 2, with_side(edited(underarm, "cast_on", "bind_off") + side_json))

    master = ann.get(path)
    expect set_aside(master) == ["M underarm stitches 6 in 3: [8]"]
    expect master.json_at("stitch_counts.2") == `{"instruction":"underarm","leaves":[84,96,100]}`
    expect in_body(master, "3.rows") == "[84,84,96]"
  })
}

test "a row in a group is the same instruction as a `work` with its id" with scenarios {
  with_server(() => {
    TestKnit { ann, path, .. } = corrected_knit()
    once = `{"do": "repeat", "id": "once", "times": [1, 1, 1], "group": [ROW]},`
    _ = revise(ann, path, 1, with_side(edited(once, "ROW", `{"id": "side", "rows": [84, 84, 90]}`)))
    expect in_body(ann.get(path), "2.group.0.rows") == "[84,84,96]"
    _ = revise(ann, path, 2, pullover_json())
    expect in_body(ann.get(path), "2.rows") == "[84,84,96]" and set_aside(ann.get(path)) == []
  })
}

test "what's set aside is listed by size, then by revision, then as the pattern had it"
    with scenarios {
  with_server(() => {
    TestKnit { ann, bo, path, .. } = corrected_knit()
    for (instruction, number) in [
      ("cuff", "plus"),
      ("cuff", "rows"),
      ("side", "rows"),
      ("hem", "rows"),
    ] {
      _ = bo.post("{path}/sizes/M/corrections", change(instruction, number, 1))
    }

    second = edited(with_side(""), `"cuff"`, `"wrist"`)
    _ = revise(ann, path, 1, second)
    _ = revise(ann, path, 2, edited(second, `"hem"`, `"rib"`))
    expect set_aside(ann.get(path)) == [
      "M side rows 84 in 2: [1]",
      "M cuff rows 14 in 2: [1]",
      "M cuff plus 0 in 2: [1]",
      "M hem rows 14 in 3: [1]",
      "L side rows 90 in 2: [96]",
    ]
  })
}

// The eight numbers that the short pullover has once, as the master shows them.
fn shared_numbers(master: Reply) -> List<Text> {
  [
    "0.instructions.1.rows",
    "0.instructions.1.across.multiple",
    "0.instructions.1.across.plus",
    "1.instructions.1.rows",
    "1.instructions.1.across.multiple",
    "1.instructions.1.across.plus",
    "1.instructions.2.group.0.rows",
    "1.instructions.2.group.0.increase",
  ].map(at => master.json_at("pattern.pieces.{at}"))
}

test "a number that's written once is shown once, and is knitted like a list that repeats it"
    with scenarios {
  with_server(() => {
    TestKnit { ann, bo, path: long, .. } = test_knit()
    path = publish(ann, short_pullover_json())
    _ = assign(ann, path, "bo", "M")
    for _ in 0..2 {
      master = ann.get(path)
      expect shared_numbers(master) == ["14", "4", "2", "14", "4", "0", "1", "2"]
      expect in_body(master, "2.rows") == "[84,84,90]"
      expect master.json_at("stitch_counts.1") == `{"instruction":"hem","leaves":[90,98,106]}`
      expect master.json_at("stitch_counts.7") == `{"instruction":"taper","leaves":[60,70,80]}`
      expect verdicts(master) == ["sound", "sound", "sound"]
      expect bo.get("{path}/sizes/M").body == bo.get("{long}/sizes/M").body
      kill()
      start([])
    }
  })
}

test "a list stays a list, even if its numbers are alike or there's only one size" with scenarios {
  with_server(() => {
    ann = sign_up("ann")
    expect in_body(ann.get(publish(ann)), "1.rows") == "[14,14,14]"
    one_size = edited(band(1), `["S","M"]`, `["S"]`)
    for stitches in ["14", "[14]"] {
      master = ann.get(publish(ann, edited(one_size, "[1,1]", stitches)))
      expect in_body(master, "0.stitches") == stitches
    }
  })
}

test "a number that's written once is followed through every size" with scenarios {
  with_server(() => {
    ann = sign_up("ann")
    draft = edited(edited(short_pullover_json(), "[90, 98, 106]", "90"), "[60, 70, 80]", "60")
    master = ann.get(publish(ann, draft))
    expect master.json_at("stitch_counts.0") == `{"instruction":"body-start","leaves":[90,90,90]}`
    expect master.json_at("stitch_counts.7") == `{"instruction":"taper","leaves":[60,60,60]}`
    expect verdicts(master) == ["sound", "failing", "failing"]
    for (size, mm) in [(1, "350.0"), (2, "400.0")] {
      expect master.text_at("sizes.{size}.first_failure.instruction") == "set-in"
      expect master.text_at("sizes.{size}.first_failure.message")
        == "An edge of 300.0 mm is sewn to one of {mm} mm, with 0 mm of ease."
    }
  })
}

fn with_hem(rows: Str) -> Text {
  edited(short_pullover_json(), `end.", "rows": 14`, `end.", "rows": ` + rows)
}

test "a number that's written once is a whole number from 0 to 10,000" with scenarios {
  with_server(() => {
    ann = sign_up("ann")
    path = publish(ann, with_hem("0"))
    master = ann.get(path)
    expect in_body(master, "1.rows") == "0" and verdicts(master) == ["sound", "sound", "sound"]
    for bad in ["10001", "-1", "14.5", `"14"`, "[14]", "[]", "null", "true", `{"once":14}`] {
      expect ann.post("/patterns", with_hem(bad)).status() == 400
      expect revise(ann, path, 1, with_hem(bad)).status() == 400
    }

    expect ann.get(path).body == master.body and ann.get("/patterns").int_at("patterns.size") == 1
    expect revise(ann, path, 1, with_hem("10000")).status() == 200
    expect in_body(ann.get(path), "1.rows") == "10000"
  })
}

test "a correction to a list leaves the other numbers short, even when they're sent back"
    with scenarios {
  with_server(() => {
    TestKnit { ann, bo, path, .. } = test_knit(short_pullover_json())
    _ = bo.post("{path}/sizes/M/corrections", change("body-start", "stitches", 102))
    master = ann.get(path)
    expect in_body(master, "0.stitches") == "[90,102,106]" and in_body(master, "1.rows") == "14"
    expect verdicts(master) == ["sound", "sound", "sound"]
    expect revise(ann, path, 1, master.json_at("pattern")).status() == 200
    expect ann.get(path).json_at("pattern") == master.json_at("pattern")
  })
}

test "a number that's written once is a list only while its sizes differ" with scenarios {
  with_server(() => {
    TestKnit { ann, bo, cy, path } = test_knit(short_pullover_json())
    corrections = "{path}/sizes/M/corrections"
    _ = bo.post(corrections, change("hem", "rows", 16))
    expect in_body(ann.get(path), "1.rows") == "[14,16,14]"

    rival = cy.post(corrections, change("hem", "rows", 18)).text_at("id")
    expect in_body(ann.get(path), "1.rows") == "14"
    expect verdicts(ann.get(path)) == ["sound", "disputed", "sound"]

    _ = cy.delete("{corrections}/{rival}")
    _ = ann.post("{path}/sizes/S/decisions", change("hem", "rows", 16))
    expect in_body(ann.get(path), "1.rows") == "[16,16,14]"
    _ = ann.post("{path}/sizes/L/decisions", change("hem", "rows", 16))
    expect in_body(ann.get(path), "1.rows") == "16"
  })
}

test "a number that's written once stays a list once that list is sent back" with scenarios {
  with_server(() => {
    TestKnit { ann, bo, path, .. } = test_knit(short_pullover_json())
    _ = bo.post("{path}/sizes/M/corrections", change("hem", "rows", 16))
    before = ann.get(path)
    expect revise(ann, path, 1, before.json_at("pattern")).status() == 200
    after = ann.get(path)
    for same in ["pattern", "sizes"] { expect after.json_at(same) == before.json_at(same) }

    _ = ann.post("{path}/sizes/M/decisions", change("hem", "rows", 14))
    expect in_body(ann.get(path), "1.rows") == "[14,14,14]"
  })
}

test "a new size takes the numbers that are written once" with scenarios {
  with_server(() => {
    ann = sign_up("ann")
    var draft = short_pullover_json()
    path = publish(ann, draft)
    for (list, added) in [
      (`"M", "L"`, `"XL"`),
      ("90, 98, 106", "114"),
      ("84, 84, 90", "90"),
      ("42, 49, 56", "63"),
      ("40, 44, 48", "52"),
      ("60, 70, 80", "90"),
      ("9, 7, 5", "5"),
    ] {
      draft = edited(draft, list, "{list}, {added}")
    }

    expect revise(ann, path, 1, draft).status() == 200
    largest = ann.get("{path}/sizes/XL")
    expect sewn(largest, "") == "sound: 90 0 450.0 to 0 126 450.0"
    expect largest.int_at("pieces.0.instructions.1.rows") == 14
    expect stitches_in(largest, "rows").count(row => row == "hem 114-114") == 14
  })
}

test "a revision prints the same value whether it's written once or repeated in a list"
    with scenarios {
  with_server(() => {
    TestKnit { ann, bo, path, .. } = test_knit()
    _ = bo.post("{path}/sizes/M/corrections", change("cuff", "rows", 14))
    said = ann.get(path).json_at("folded_in")
    expect ann.get(path).int_at("folded_in.size") == 1 and not said.contains(`"decision"`)
    (cuff, short) = ("pattern.pieces.1.instructions.1.rows", short_pullover_json())
    for revision, (draft, rows) in [(short, "14"), (pullover_json(), "[14,14,14]"), (short, "14")] {
      expect revise(ann, path, revision + 1, draft).status() == 200
      expect ann.get(path).json_at(cuff) == rows and ann.get(path).json_at("folded_in") == said
    }

    _ = revise(ann, path, 4, edited(short, `"cuff", "rows": 14`, `"cuff", "rows": 16`))
    master = ann.get(path)
    expect master.json_at(cuff) == "16" and verdicts(master) == ["sound", "disputed", "sound"]
    expect master.int_at("competing.0.decision") == 16
    expect master.int_at("competing.0.corrections.0.value") == 14
  })
}

test "an old copy of the master can't undo a decision, and a current one outlasts a restart"
    with scenarios {
  with_server(() => {
    TestKnit { ann, bo, path, .. } = test_knit()
    id = bo.post("{path}/sizes/M/corrections", change("side", "rows", 90)).text_at("id")
    stale = ann.get(path)
    _ = ann.post("{path}/sizes/M/decisions", change("side", "rows", 86, settles: [id]))
    current = ann.get(path)
    refused = send_back(ann, path, stale)
    expect refused.status() == 409 and refused.text_at("field") == "stamp"
    expect ann.get(path).body == current.body
    expect current.int_at("revision") == 1 and in_body(current, "2.rows") == "[84,86,90]"

    kill()
    start([])
    expect send_back(ann, path, current).int_at("revision") == 2
    master = ann.get(path)
    expect in_body(master, "2.rows") == "[84,86,90]"
    expect verdicts(master) == ["sound", "sound", "sound"]
  })
}

test "an old copy of the master can't bring back a withdrawn correction, but a vote leaves it current"
    with scenarios {
  with_server(() => {
    TestKnit { ann, bo, path, .. } = test_knit()
    corrections = "{path}/sizes/M/corrections"
    typo = bo.post(corrections, change("side", "rows", 840)).text_at("id")
    stale = ann.get(path)
    _ = bo.delete("{corrections}/{typo}")
    expect send_back(ann, path, stale).status() == 409

    current = ann.get(path)
    expect in_body(current, "2.rows") == "[84,84,90]"
    _ = bo.post(corrections, change("cuff", "rows", 14))
    expect send_back(ann, path, current).status() == 200
  })
}

test "a decision that races with sending the master back isn't undone" with scenarios {
  with_server(() => {
    TestKnit { ann, bo, path, .. } = test_knit()
    id = bo.post("{path}/sizes/M/corrections", change("side", "rows", 90)).text_at("id")
    master = ann.get(path)
    _ = simulate(only: [], () => tasks.map_index(2, i => match i {
      0 => send_back(ann, path, master)
      else => ann.post("{path}/sizes/M/decisions", change("side", "rows", 86, settles: [id]))
    }))

    expect in_body(ann.get(path), "2.rows") == "[84,86,90]"
  })
}

test "a change to any part of the pattern makes a stamp stale, until it's changed back"
    with scenarios {
  with_server(() => {
    ann = sign_up("ann")
    path = publish(ann)
    stamp = stamp_in(ann.get(path))
    (from, to) = each(
      ("Harbour", "Haven"),
      (`"L"`, `"XL"`),
      ("28", "29"),
      (`"body"`, `"front"`),
      ("a front", "one front"),
      (`"even"`, `"plain"`),
      ("[1, 1, 1]", "1"),
      (`["sleeve-top"]`, `["cuff"]`),
    )

    expect revise(ann, path, 1, edited(pullover_json(), from, to), stamp).status() == 200
    expect revise(ann, path, 2, pullover_json(), stamp).status() == 409
    expect revise(ann, path, 2, pullover_json()).status() == 200
    expect revise(ann, path, 3, pullover_json(), stamp).status() == 200
  })
}

test "a stamp has to be the master's, and stands in for neither the revision nor the designer"
    with scenarios {
  with_server(() => {
    TestKnit { ann, bo, path, .. } = test_knit()
    master = ann.get(path)
    for other in ["x", ""] {
      expect revise(ann, path, 1, waisted_json(), other).status() == 409
    }

    not_text = json.object().put("revision", 1).put("stamp", 5).raw("pattern", waisted_json())
    expect ann.put(path, not_text.finish()).status() == 400
    expect revise(ann, path, 1, casting_on("[90, 98]"), "x").status() == 400
    expect revise(ann, path, 2, waisted_json(), stamp_in(master)).status() == 409
    expect send_back(bo, path, master).status() == 404
    expect ann.get(path).body == master.body
  })
}

test "typing the old number back is a decision, but only with a stamp" with scenarios {
  with_server(() => {
    TestKnit { ann, bo, path, .. } = test_knit()
    _ = bo.post("{path}/sizes/M/corrections", change("body-start", "stitches", 102))
    read = ann.get(path)
    draft = edited(read.json_at("pattern"), "[90,102,106]", "[90,98,106]")
    is_stamped = each(true, false)
    expect revise(ann, path, 1, draft, if is_stamped { stamp_in(read) } else { none }).status()
      == 200

    master = ann.get(path)
    if is_stamped {
      expect in_body(master, "0.stitches") == "[90,98,106]"
      expect verdicts(master) == ["sound", "disputed", "sound"]
      expect master.int_at("competing.0.decision") == 98
      expect master.json_at("competing.0.corrections") == read.json_at("folded_in.0.corrections")
    } else {
      expect in_body(master, "0.stitches") == "[90,102,106]"
      expect verdicts(master) == ["sound", "sound", "sound"]
    }
  })
}

test "typing the old number back replaces a decision, and leaves a dispute elsewhere undecided"
    with scenarios {
  with_server(() => {
    draft = edited(pullover_json(), `end.", "rows": [14, 14, 14]`, `end.", "rows": 14`)
    TestKnit { ann, bo, cy, path } = test_knit(draft)
    _ = ann.post("{path}/sizes/M/decisions", change("hem", "rows", 16))
    for (knitter, rows) in [(bo, 86), (cy, 88)] {
      _ = knitter.post("{path}/sizes/M/corrections", change("side", "rows", rows))
    }

    read = ann.get(path)
    typed = edited(read.json_at("pattern"), "[14,16,14]", "14")
    expect revise(ann, path, 1, typed, stamp_in(read)).status() == 200

    master = ann.get(path)
    expect in_body(master, "1.rows") == "14" and in_body(master, "2.rows") == "[84,84,90]"
    expect listed(master, "folded_in") == [
      Listed {
        size: "M",
        instruction: "hem",
        number: "rows",
        printed: 14,
        merged: 14,
        decision: 14,
        corrections: [],
      },
    ]

    expect master.json_at("competing") == read.json_at("competing")
    expect not master.json_at("competing").contains(`"decision"`)
    expect [0, 1].map(i => master.int_at("competing.0.corrections.{i}.value")) == [86, 88]
    expect verdicts(master) == ["sound", "disputed", "sound"]
  })
}

// `bo` and `cy` are their corrections to the 2 stitches that Ann printed for M.
fn expect_stamped_number_kept(knit: TestKnit, bo: Int?, cy: Int?, decided: Int?, sent: Int) {
  path = publish(knit.ann, band(2))
  for (name, client, value) in [("bo", knit.bo, bo), ("cy", knit.cy, cy)] {
    _ = assign(knit.ann, path, name, "M")
    _ = client.post("{path}/sizes/M/corrections", change("S", "stitches", value else continue))
  }

  if decided is some(value) {
    _ = knit.ann.post("{path}/sizes/M/decisions", change("S", "stitches", value))
  }

  draft = resized(band(sent), [("M", 1), ("S", 0)])
  expect revise(knit.ann, path, 1, draft, stamp_in(knit.ann.get(path))).status() == 200
  expect in_body(knit.ann.get(path), "0.stitches") == "[{sent},1]"
}

test "whatever was said about a number, a revision with a stamp gets the value that it sends"
    with scenarios {
  set_time_limit(120s)
  with_server(() => {
    knit = test_knit()
    (said, sent): (List<Int?>, Int) = ([none, 2, 3, 4], each(2..=5))
    for bo in said {
      for cy in said {
        for decided in said { expect_stamped_number_kept(knit, bo, cy, decided, sent) }
      }
    }
  })
}

// For the tests that try every route, a customer is a designer and their test knitters.
fn set_up_customer(name: Str) -> Customer {
  (designer, knitter, spare) = (sign_up(name), sign_up("{name}-m"), sign_up("{name}-spare"))
  path = publish(designer, swatch_json(name).replace("[1,1]", "1"))  // It has both forms of number.

  // The test repeats any request that has the customer's name in it, which a revision won't allow.
  other = publish(designer, swatch_json(name))
  expect revise(designer, other, 1, swatch_json("Swatch")).status() == 200
  expect revise(designer, other, 2, swatch_json("Swatch"), stamp_in(designer.get(other))).status()
    == 200
  expect assign(designer, path, "{name}-m", "M").status() == 200
  expect assign(designer, path, name, "S").status() == 200
  spare_id = assign(designer, path, "{name}-spare", "M").text_at("member")
  for each_one in [designer, knitter, spare] {
    expect each_one.get("{path}/sizes/M").status() == 200
  }

  for (instruction, number, _, _) in swatch_numbers {
    expect knitter.post("{path}/sizes/M/corrections", change(instruction, number, 2)).status()
      == 201
    expect designer.post("{path}/sizes/M/decisions", change(instruction, number, 4, settles: []))
        .status()
      == 200
  }

  noted = change("hem", "rows", 16, note: name)
  expect knitter.post("{path}/sizes/M/corrections", noted).status() == 201
  second_session = log_in(name)
  Customer {
    people: [designer, knitter],
    refused: [
      (knitter, "POST /patterns/:id/sizes/:size/decisions"),
      (knitter, "PUT /patterns/:id"),
    ],
    leavers: [
      (spare, designer.new_request("DELETE", "{path}/knitters/{spare_id}", "")),
      (second_session, second_session.new_request("POST", "/logout", "")),
    ],
  }
}

test "each route keeps customers apart" with scenarios {
  set_time_limit(5m)

  // Names are public, and a knitter may test for many designers, so a designer may name any member.
  access_test.run(with_server, set_up_customer, [
    :shared_input("POST /patterns/:id/knitters", "name"),
  ])
}

// This sends thousands of generated requests, and fails if one breaks a rule in state.stet, causes
// a panic or gets a 500.
test "no sequence of requests breaks a rule" (seed: request_search.Seed) with scenarios {
  set_time_limit(5m)
  request_search.run(with_server, seed, set_up_customer)
}

// In only one of two worlds, Ann corrects size M and saves another pattern. Then Bo, who knits
// size S, and a guest try every route, and the test fails if they're sent anything different. They
// try each id and word of the scene in each part of a path, so the scene has to stay small.
test "a knitter can't tell what happens to other sizes and patterns" with scenarios {
  set_time_limit(5m)
  two_worlds.run(with_server, worlds => {
    (ann, bo) = (sign_up("ann"), sign_up("bo"))
    path = publish(ann, band(1))
    _ = assign(ann, path, "bo", "S")
    _ = assign(ann, path, "ann", "M")
    _ = worlds.secretly(owner: ann, outsiders: [bo, anonymous()], () => {
      _ = publish(ann, band(1))
      ann.post("{path}/sizes/M/corrections", change("S", "stitches", 2))
    })

    expect revise(bo, path, 1, band(1)).status() == 404
  })
}

test "a knitter can't tell what the designer printed for another size" with scenarios {
  set_time_limit(5m)
  two_worlds.run(with_server, worlds => {
    (ann, bo) = (sign_up("ann"), sign_up("bo"))
    saved = worlds.secretly_either(
      owner: ann,
      outsiders: [bo, anonymous()],
      () => ann.post("/patterns", band(1)),
      () => ann.post("/patterns", band(2)),
    )

    path = "/patterns/{saved.text_at("id")}"
    _ = assign(ann, path, "bo", "S")
    expect bo.post("{path}/sizes/S/corrections", change("S", "stitches", 1)).status() == 201
  })
}

test "a knitter can't tell what a revision does to another size" with scenarios {
  set_time_limit(5m)
  two_worlds.run(with_server, worlds => {
    (ann, bo) = (sign_up("ann"), sign_up("bo"))
    path = publish(ann, band(1))
    _ = assign(ann, path, "bo", "S")
    _ = ann.post("{path}/sizes/M/decisions", change("S", "stitches", 2))
    _ = worlds.secretly_either(
      owner: ann,
      outsiders: [bo, anonymous()],
      () => revise(ann, path, 1, band(1)),
      () => revise(ann, path, 1, resized(band(3), [("M", 1), ("L", 1), ("S", 0)])),
    )

    expect revise(bo, path, 2, band(1)).status() == 404
    expect bo.post("{path}/sizes/S/corrections", change("S", "stitches", 1)).status() == 201
  })
}
