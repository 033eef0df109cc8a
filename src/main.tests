// These tests run the real server on a simulated network, disk and clock.
import json
import tasks
import server/access_test { Customer }
import server/request_search
import server/scenarios { anonymous, kill, start }
import server/two_worlds
import ./samples {
  band, casting_on, edited, pullover_json, resized, side_json, swatch_json, swatch_numbers,
  waisted_json, with_side,
}
import ./scenes/replies { Listed, in_body, listed, set_aside, stamp_in, verdicts }
import ./scenes/requests {
  TestKnit, assign, change, corrected_knit, log_in, publish, revise, send_back, sign_up, test_knit,
}

pub fn with_server(scenario: fn()) { scenarios.run(main, scenario) }

test "a revision keeps the knitters and what's folded in, even across a restart" with scenarios {
  with_server(() => {
    TestKnit { ann, bo, path, .. } = corrected_knit()
    first = ann.get(path)
    reply = revise(ann, path, 1, waisted_json())
    expect reply.status() == 200 and reply.int_at("revision") == 2
    expect reply.text_at("id") == first.text_at("id")

    for _ in 0..2 {
      master = ann.get(path)
      expect master.int_at("revision") == 2 and bo.get("{path}/sizes/M").int_at("revision") == 2
      expect in_body(master, "0.stitches") == "[90,102,106]"
      expect in_body(master, "3.rows") == "[84,84,96]"
      expect master.json_at("stitch_counts.2") == `{"instruction":"waist","leaves":[88,100,104]}`
      expect verdicts(master) == ["sound", "sound", "sound"]
      expect master.json_at("folded_in") == first.json_at("folded_in")
      expect not master.body.contains(`"decision"`)
      expect bo.get("/assignments").text_at("assignments.0.title") == "Harbour II"
      kill()
      start([])
    }
  })
}

test "a revision that's stale, malformed or someone else's changes nothing" with scenarios {
  with_server(() => {
    TestKnit { ann, bo, path, .. } = corrected_knit()
    _ = revise(ann, path, 1, waisted_json())
    master = ann.get(path).body
    for other in [0, 1, 3] {
      expect revise(ann, path, other, waisted_json()).status() == 409
    }

    short = edited(waisted_json(), `"rows": [1, 1, 1], "decrease"`, `"rows": [1, 1], "decrease"`)
    refused = revise(ann, path, 2, short)
    expect refused.status() == 400 and refused.text_at("field") == "waist.rows"
    expect ann.put(path, "\{\"pattern\":{waisted_json()}}").status() == 400
    for other in [bo, sign_up("di")] {
      for draft in [waisted_json(), short, "7"] {
        expect revise(other, path, 2, draft).status() == 404
      }
    }

    stale = change("side", "rows", 80, revision: 1)
    expect bo.post("{path}/sizes/M/corrections", stale).status() == 409
    expect ann.post("{path}/sizes/M/decisions", stale).status() == 409
    expect ann.get(path).body == master
    for revision in [some(2), none] {
      body = change("side", "rows", 80, revision: revision)
      expect bo.post("{path}/sizes/M/corrections", body).status() == 201
    }
  })
}

test "printing another value is a decision, but only where something was said" with scenarios {
  with_server(() => {
    TestKnit { ann, path, .. } = corrected_knit()
    _ = revise(ann, path, 1, casting_on("[94, 106, 106]"))
    second = ann.get(path)
    expect in_body(second, "0.stitches") == "[94,106,106]"
    expect verdicts(second) == ["sound", "disputed", "sound"]
    expect ["printed", "decision", "corrections.0.value"].map(
      field => second.int_at("competing.0.{field}")
    ) == [106, 106, 102]

    di = sign_up("di")
    _ = assign(ann, path, "di", "S")
    reply = di.post("{path}/sizes/S/corrections", change("body-start", "stitches", 98))
    expect reply.int_at("merged") == 98 and reply.json_at("is_competing") == "false"

    _ = revise(ann, path, 2, casting_on("[94, 102, 106]"))
    third = ann.get(path)
    expect in_body(third, "0.stitches") == "[98,102,106]"
    expect verdicts(third) == ["sound", "sound", "sound"]
    expect third.text_at("folded_in.1.size") == "M" and third.int_at("folded_in.1.decision") == 102
    expect third.json_at("folded_in.1.corrections") == second.json_at("competing.0.corrections")
  })
}

test "sending back the master's own pattern changes no number and no verdict" with scenarios {
  with_server(() => {
    TestKnit { ann, cy, path, .. } = corrected_knit()
    di = sign_up("di")
    _ = assign(ann, path, "di", "L")
    _ = di.post("{path}/sizes/L/corrections", change("side", "rows", 100))
    draft = ann.get(path).json_at("pattern")
    _ = cy.post("{path}/sizes/L/corrections", change("cuff", "rows", 20))
    before = ann.get(path)
    expect revise(ann, path, 1, draft).status() == 200

    after = ann.get(path)
    for same in ["pattern", "sizes", "stitch_counts", "competing"] {
      expect after.json_at(same) == before.json_at(same)
    }

    expect verdicts(after) == ["sound", "sound", "disputed"]
    expect ["printed", "merged", "decision"].map(field => after.int_at("folded_in.0.{field}"))
      == [102, 102, 102]
    expect after.int_at("competing.0.merged") == 90
    expect not after.json_at("competing").contains(`"decision"`)
    expect after.json_at("pattern.pieces.1.instructions.1.rows") == "[14,14,20]"
  })
}

test "knitters and corrections stay with their size, which can't be left out" with scenarios {
  with_server(() => {
    TestKnit { ann, bo, cy, path } = corrected_knit()
    draft = casting_on("[82, 98, 106]")
    _ = revise(ann, path, 1, resized(draft, [("XS", 0), ("L", 2), ("M", 1)]))
    master = ann.get(path)
    expect in_body(master, "0.stitches") == "[82,106,102]"
    expect in_body(master, "2.rows") == "[84,96,84]"
    for (knitter, own) in [(bo, "M"), (cy, "L")] {
      expect knitter.get("/assignments").text_at("assignments.0.size") == own
      for size in ["XS", "S", "M", "L"] {
        expect knitter.get("{path}/sizes/{size}").status() == if size == own { 200 } else { 404 }
      }
    }

    medium = bo.get("{path}/sizes/M")
    expect medium.int_at("pieces.0.instructions.0.stitches") == 102
    (withdraws, leaves) = (each(true, false), each(true, false))
    if withdraws {
      _ = bo.delete("{path}/sizes/M/corrections/{medium.text_at("folded_in.0.corrections.0.id")}")
    }

    if leaves {
      _ = bo.delete("{path}/knitters/{bo.get("/assignments").text_at("assignments.0.member")}")
    }

    before = ann.get(path).body
    reply = revise(ann, path, 2, resized(draft, [("XS", 0), ("L", 2)]))
    expect reply.status() == if withdraws and leaves { 200 } else { 409 }
    if reply.status() == 409 {
      expect reply.text_at("field") == "M" and ann.get(path).body == before
    }
  })
}

test "of two revisions that are sent at once, one is saved" with scenarios {
  with_server(() => {
    TestKnit { ann, path, .. } = corrected_knit()
    _ = revise(ann, path, 1, waisted_json())
    statuses = simulate(only: [], () => tasks.map_index(2, i => {
      revise(ann, path, 2, edited(waisted_json(), "Harbour II", "Take {i}")).status()
    }))

    expect statuses.sorted() == [200, 409]
    master = ann.get(path)
    expect master.int_at("revision") == 3
    expect master.text_at("pattern.title") == if statuses[0] == 200 { "Take 0" } else { "Take 1" }
  })
}

test "whatever fails, a revision is saved whole or not at all, and loses no correction"
    with scenarios {
  with_server(() => {
    TestKnit { ann, bo, path, .. } = corrected_knit()
    draft = resized(with_side(""), [("L", 2), ("M", 1)])
    [revised, corrected] = simulate(() => tasks.map_index(2, i => match i {
      0 => revise(ann, path, 1, draft)
      else => bo.post("{path}/sizes/M/corrections", change("side", "rows", 80))
    })) else panic("there are two requests")

    master = ann.get(path)
    is_revised = master.int_at("revision") == 2
    expect is_revised or revised.end is not :status(200)
    expect in_body(master, "0.stitches") == if is_revised { "[106,102]" } else { "[90,102,106]" }
    expect set_aside(master).has("L side rows 90 in 2: [96]") == is_revised
    if corrected.end is :status(201) {
      expect master.json_at(if is_revised { "set_aside" } else { "folded_in" })
        .contains(corrected.text_at("id"))
    }
  })
}

test "a correction to a number that's gone is set aside, until its author withdraws it"
    with scenarios {
  with_server(() => {
    TestKnit { ann, bo, cy, path } = corrected_knit()
    large = "{path}/sizes/L"
    said = cy.get(large)
    expect ann.get(path).json_at("set_aside") == "[]"
    lower = `{"do": "work", "id": "lower", "rows": [40, 40, 44]},`
    upper = `{"do": "work", "id": "upper", "rows": [44, 44, 46]},`
    _ = revise(ann, path, 1, with_side(lower + upper))

    entry = `[{"size":"L","instruction":"side","number":"rows","printed":90,"revision":2,`
      + "\"corrections\":{said.json_at("folded_in.0.corrections")}}]"
    expect verdicts(ann.get(path)) == ["sound", "sound", "sound"]
    expect ann.get(path).json_at("set_aside") == entry
      and cy.get(large).json_at("set_aside") == entry
    expect bo.get("{path}/sizes/M").json_at("set_aside") == "[]"

    _ = revise(ann, path, 2, pullover_json())
    expect cy.get(large).int_at("pieces.0.instructions.2.rows") == 90
    _ = cy.post("{large}/corrections", change("side", "rows", 92))
    kill()
    start([])
    expect cy.get(large).int_at("folded_in.0.merged") == 92
    expect cy.get(large).json_at("set_aside") == entry

    first = said.text_at("folded_in.0.corrections.0.id")
    expect bo.delete("{path}/sizes/M/corrections/{first}").status() == 404
    expect cy.delete("{large}/corrections/{first}").status() == 204
    expect ann.get(path).json_at("set_aside") == "[]"
    expect cy.get(large).int_at("pieces.0.instructions.2.rows") == 92
  })
}

test "a decision on a number that's gone is set aside, and keeps its size in the pattern"
    with scenarios {
  with_server(() => {
    TestKnit { ann, path, .. } = corrected_knit()
    _ = ann.post("{path}/sizes/S/decisions", change("taper", "until", 62))
    expect ann.get(path).text_at("sizes.0.first_failure.instruction") == "set-in"

    draft = edited(pullover_json(), `"until": [60, 70, 80]`, `"times": [10, 13, 16]`)
    _ = revise(ann, path, 1, draft)
    master = ann.get(path)
    expect master.text_at("sizes.0.verdict") == "sound"
    expect master.json_at("set_aside")
      == `[{"size":"S","instruction":"taper","number":"until","printed":60,"revision":2,`
        + `"decision":62,"corrections":[]}]`

    refused = revise(ann, path, 2, edited(draft, `"S"`, `"XS"`))
    expect refused.status() == 409 and refused.text_at("field") == "S"
  })
}

test "a correction follows its instruction as it moves, but not to another `do`" with scenarios {
  with_server(() => {
    TestKnit { ann, bo, path, .. } = corrected_knit()
    underarm = `{"do": "cast_on", "id": "underarm", "stitches": [6, 6, 6]},`
    _ = revise(ann, path, 1, with_side(side_json + underarm))
    _ = bo.post("{path}/sizes/M/corrections", change("underarm", "stitches", 8))
    _ = revise(ann, path, 2, with_side(edited(underarm, "cast_on", "bind_off") + side_json))

    master = ann.get(path)
    expect set_aside(master) == ["M underarm stitches 6 in 3: [8]"]
    expect master.json_at("stitch_counts.2") == `{"instruction":"underarm","leaves":[84,96,100]}`
    expect in_body(master, "3.rows") == "[84,84,96]"
  })
}

test "a row in a group is the same instruction as a `work` with its id" with scenarios {
  with_server(() => {
    TestKnit { ann, path, .. } = corrected_knit()
    once = `{"do": "repeat", "id": "once", "times": [1, 1, 1], "group": [ROW]},`
    _ = revise(ann, path, 1, with_side(edited(once, "ROW", `{"id": "side", "rows": [84, 84, 90]}`)))
    expect in_body(ann.get(path), "2.group.0.rows") == "[84,84,96]"
    _ = revise(ann, path, 2, pullover_json())
    expect in_body(ann.get(path), "2.rows") == "[84,84,96]" and set_aside(ann.get(path)) == []
  })
}

test "what's set aside is listed by size, then by revision, then as the pattern had it"
    with scenarios {
  with_server(() => {
    TestKnit { ann, bo, path, .. } = corrected_knit()
    for (instruction, number) in [
      ("cuff", "plus"),
      ("cuff", "rows"),
      ("side", "rows"),
      ("hem", "rows"),
    ] {
      _ = bo.post("{path}/sizes/M/corrections", change(instruction, number, 1))
    }

    second = edited(with_side(""), `"cuff"`, `"wrist"`)
    _ = revise(ann, path, 1, second)
    _ = revise(ann, path, 2, edited(second, `"hem"`, `"rib"`))
    expect set_aside(ann.get(path)) == [
      "M side rows 84 in 2: [1]",
      "M cuff rows 14 in 2: [1]",
      "M cuff plus 0 in 2: [1]",
      "M hem rows 14 in 3: [1]",
      "L side rows 90 in 2: [96]",
    ]
  })
}

test "an old copy of the master can't undo a decision, and a current one outlasts a restart"
    with scenarios {
  with_server(() => {
    TestKnit { ann, bo, path, .. } = test_knit()
    id = bo.post("{path}/sizes/M/corrections", change("side", "rows", 90)).text_at("id")
    stale = ann.get(path)
    _ = ann.post("{path}/sizes/M/decisions", change("side", "rows", 86, settles: [id]))
    current = ann.get(path)
    refused = send_back(ann, path, stale)
    expect refused.status() == 409 and refused.text_at("field") == "stamp"
    expect ann.get(path).body == current.body
    expect current.int_at("revision") == 1 and in_body(current, "2.rows") == "[84,86,90]"

    kill()
    start([])
    expect send_back(ann, path, current).int_at("revision") == 2
    master = ann.get(path)
    expect in_body(master, "2.rows") == "[84,86,90]"
    expect verdicts(master) == ["sound", "sound", "sound"]
  })
}

test "an old copy of the master can't bring back a withdrawn correction, but a vote leaves it current"
    with scenarios {
  with_server(() => {
    TestKnit { ann, bo, path, .. } = test_knit()
    corrections = "{path}/sizes/M/corrections"
    typo = bo.post(corrections, change("side", "rows", 840)).text_at("id")
    stale = ann.get(path)
    _ = bo.delete("{corrections}/{typo}")
    expect send_back(ann, path, stale).status() == 409

    current = ann.get(path)
    expect in_body(current, "2.rows") == "[84,84,90]"
    _ = bo.post(corrections, change("cuff", "rows", 14))
    expect send_back(ann, path, current).status() == 200
  })
}

test "a decision that races with sending the master back isn't undone" with scenarios {
  with_server(() => {
    TestKnit { ann, bo, path, .. } = test_knit()
    id = bo.post("{path}/sizes/M/corrections", change("side", "rows", 90)).text_at("id")
    master = ann.get(path)
    _ = simulate(only: [], () => tasks.map_index(2, i => match i {
      0 => send_back(ann, path, master)
      else => ann.post("{path}/sizes/M/decisions", change("side", "rows", 86, settles: [id]))
    }))

    expect in_body(ann.get(path), "2.rows") == "[84,86,90]"
  })
}

test "a change to any part of the pattern makes a stamp stale, until it's changed back"
    with scenarios {
  with_server(() => {
    ann = sign_up("ann")
    path = publish(ann)
    stamp = stamp_in(ann.get(path))
    (from, to) = each(
      ("Harbour", "Haven"),
      (`"L"`, `"XL"`),
      ("28", "29"),
      (`"body"`, `"front"`),
      ("a front", "one front"),
      (`"even"`, `"plain"`),
      ("[1, 1, 1]", "1"),
      (`["sleeve-top"]`, `["cuff"]`),
    )

    expect revise(ann, path, 1, edited(pullover_json(), from, to), stamp).status() == 200
    expect revise(ann, path, 2, pullover_json(), stamp).status() == 409
    expect revise(ann, path, 2, pullover_json()).status() == 200
    expect revise(ann, path, 3, pullover_json(), stamp).status() == 200
  })
}

test "a stamp has to be the master's, and stands in for neither the revision nor the designer"
    with scenarios {
  with_server(() => {
    TestKnit { ann, bo, path, .. } = test_knit()
    master = ann.get(path)
    for other in ["x", ""] {
      expect revise(ann, path, 1, waisted_json(), other).status() == 409
    }

    not_text = json.object().put("revision", 1).put("stamp", 5).raw("pattern", waisted_json())
    expect ann.put(path, not_text.finish()).status() == 400
    expect revise(ann, path, 1, casting_on("[90, 98]"), "x").status() == 400
    expect revise(ann, path, 2, waisted_json(), stamp_in(master)).status() == 409
    expect send_back(bo, path, master).status() == 404
    expect ann.get(path).body == master.body
  })
}

test "typing the old number back is a decision, but only with a stamp" with scenarios {
  with_server(() => {
    TestKnit { ann, bo, path, .. } = test_knit()
    _ = bo.post("{path}/sizes/M/corrections", change("body-start", "stitches", 102))
    read = ann.get(path)
    draft = edited(read.json_at("pattern"), "[90,102,106]", "[90,98,106]")
    is_stamped = each(true, false)
    expect revise(ann, path, 1, draft, if is_stamped { stamp_in(read) } else { none }).status()
      == 200

    master = ann.get(path)
    if is_stamped {
      expect in_body(master, "0.stitches") == "[90,98,106]"
      expect verdicts(master) == ["sound", "disputed", "sound"]
      expect master.int_at("competing.0.decision") == 98
      expect master.json_at("competing.0.corrections") == read.json_at("folded_in.0.corrections")
    } else {
      expect in_body(master, "0.stitches") == "[90,102,106]"
      expect verdicts(master) == ["sound", "sound", "sound"]
    }
  })
}

test "typing the old number back replaces a decision, and leaves a dispute elsewhere undecided"
    with scenarios {
  with_server(() => {
    draft = edited(pullover_json(), `end.", "rows": [14, 14, 14]`, `end.", "rows": 14`)
    TestKnit { ann, bo, cy, path } = test_knit(draft)
    _ = ann.post("{path}/sizes/M/decisions", change("hem", "rows", 16))
    for (knitter, rows) in [(bo, 86), (cy, 88)] {
      _ = knitter.post("{path}/sizes/M/corrections", change("side", "rows", rows))
    }

    read = ann.get(path)
    typed = edited(read.json_at("pattern"), "[14,16,14]", "14")
    expect revise(ann, path, 1, typed, stamp_in(read)).status() == 200

    master = ann.get(path)
    expect in_body(master, "1.rows") == "14" and in_body(master, "2.rows") == "[84,84,90]"
    expect listed(master, "folded_in") == [
      Listed {
        size: "M",
        instruction: "hem",
        number: "rows",
        printed: 14,
        merged: 14,
        decision: 14,
        corrections: [],
      },
    ]

    expect master.json_at("competing") == read.json_at("competing")
    expect not master.json_at("competing").contains(`"decision"`)
    expect [0, 1].map(i => master.int_at("competing.0.corrections.{i}.value")) == [86, 88]
    expect verdicts(master) == ["sound", "disputed", "sound"]
  })
}

// `bo` and `cy` are their corrections to the 2 stitches that Ann printed for M.
fn expect_stamped_number_kept(knit: TestKnit, bo: Int?, cy: Int?, decided: Int?, sent: Int) {
  path = publish(knit.ann, band(2))
  for (name, client, value) in [("bo", knit.bo, bo), ("cy", knit.cy, cy)] {
    _ = assign(knit.ann, path, name, "M")
    _ = client.post("{path}/sizes/M/corrections", change("S", "stitches", value else continue))
  }

  if decided is some(value) {
    _ = knit.ann.post("{path}/sizes/M/decisions", change("S", "stitches", value))
  }

  draft = resized(band(sent), [("M", 1), ("S", 0)])
  expect revise(knit.ann, path, 1, draft, stamp_in(knit.ann.get(path))).status() == 200
  expect in_body(knit.ann.get(path), "0.stitches") == "[{sent},1]"
}

test "whatever was said about a number, a revision with a stamp gets the value that it sends"
    with scenarios {
  set_time_limit(120s)
  with_server(() => {
    knit = test_knit()
    (said, sent): (List<Int?>, Int) = ([none, 2, 3, 4], each(2..=5))
    for bo in said {
      for cy in said {
        for decided in said { expect_stamped_number_kept(knit, bo, cy, decided, sent) }
      }
    }
  })
}

// For the tests that try every route, a customer is a designer and their test knitters.
fn set_up_customer(name: Str) -> Customer {
  (designer, knitter, spare) = (sign_up(name), sign_up("{name}-m"), sign_up("{name}-spare"))
  path = publish(designer, swatch_json(name).replace("[1,1]", "1"))  // It has both forms of number.

  // The test repeats any request that has the customer's name in it, which a revision won't allow.
  other = publish(designer, swatch_json(name))
  expect revise(designer, other, 1, swatch_json("Swatch")).status() == 200
  expect revise(designer, other, 2, swatch_json("Swatch"), stamp_in(designer.get(other))).status()
    == 200
  expect assign(designer, path, "{name}-m", "M").status() == 200
  expect assign(designer, path, name, "S").status() == 200
  spare_id = assign(designer, path, "{name}-spare", "M").text_at("member")
  for each_one in [designer, knitter, spare] {
    expect each_one.get("{path}/sizes/M").status() == 200
  }

  for (instruction, number, _, _) in swatch_numbers {
    expect knitter.post("{path}/sizes/M/corrections", change(instruction, number, 2)).status()
      == 201
    expect designer.post("{path}/sizes/M/decisions", change(instruction, number, 4, settles: []))
        .status()
      == 200
  }

  noted = change("hem", "rows", 16, note: name)
  expect knitter.post("{path}/sizes/M/corrections", noted).status() == 201
  second_session = log_in(name)
  Customer {
    people: [designer, knitter],
    refused: [
      (knitter, "POST /patterns/:id/sizes/:size/decisions"),
      (knitter, "PUT /patterns/:id"),
    ],
    leavers: [
      (spare, designer.new_request("DELETE", "{path}/knitters/{spare_id}", "")),
      (second_session, second_session.new_request("POST", "/logout", "")),
    ],
  }
}

test "each route keeps customers apart" with scenarios {
  set_time_limit(5m)

  // Names are public, and a knitter may test for many designers, so a designer may name any member.
  access_test.run(with_server, set_up_customer, [
    :shared_input("POST /patterns/:id/knitters", "name"),
  ])
}

// This sends thousands of generated requests, and fails if one breaks a rule in state.stet, causes
// a panic or gets a 500.
test "no sequence of requests breaks a rule" (seed: request_search.Seed) with scenarios {
  set_time_limit(5m)
  request_search.run(with_server, seed, set_up_customer)
}

// In only one of two worlds, Ann corrects size M and saves another pattern. Then Bo, who knits
// size S, and a guest try every route, and the test fails if they're sent anything different. They
// try each id and word of the scene in each part of a path, so the scene has to stay small.
test "a knitter can't tell what happens to other sizes and patterns" with scenarios {
  set_time_limit(5m)
  two_worlds.run(with_server, worlds => {
    (ann, bo) = (sign_up("ann"), sign_up("bo"))
    path = publish(ann, band(1))
    _ = assign(ann, path, "bo", "S")
    _ = assign(ann, path, "ann", "M")
    _ = worlds.secretly(owner: ann, outsiders: [bo, anonymous()], () => {
      _ = publish(ann, band(1))
      ann.post("{path}/sizes/M/corrections", change("S", "stitches", 2))
    })

    expect revise(bo, path, 1, band(1)).status() == 404
  })
}

test "a knitter can't tell what the designer printed for another size" with scenarios {
  set_time_limit(5m)
  two_worlds.run(with_server, worlds => {
    (ann, bo) = (sign_up("ann"), sign_up("bo"))
    saved = worlds.secretly_either(
      owner: ann,
      outsiders: [bo, anonymous()],
      () => ann.post("/patterns", band(1)),
      () => ann.post("/patterns", band(2)),
    )

    path = "/patterns/{saved.text_at("id")}"
    _ = assign(ann, path, "bo", "S")
    expect bo.post("{path}/sizes/S/corrections", change("S", "stitches", 1)).status() == 201
  })
}

test "a knitter can't tell what a revision does to another size" with scenarios {
  set_time_limit(5m)
  two_worlds.run(with_server, worlds => {
    (ann, bo) = (sign_up("ann"), sign_up("bo"))
    path = publish(ann, band(1))
    _ = assign(ann, path, "bo", "S")
    _ = ann.post("{path}/sizes/M/decisions", change("S", "stitches", 2))
    _ = worlds.secretly_either(
      owner: ann,
      outsiders: [bo, anonymous()],
      () => revise(ann, path, 1, band(1)),
      () => revise(ann, path, 1, resized(band(3), [("M", 1), ("L", 1), ("S", 0)])),
    )

    expect revise(bo, path, 2, band(1)).status() == 404
    expect bo.post("{path}/sizes/S/corrections", change("S", "stitches", 1)).status() == 201
  })
}
