// These tests run the real server on a simulated network, disk and clock.
import json
import tasks
import server/access_test { Customer }
import server/request_search
import server/scenarios { anonymous, kill, start }
import server/two_worlds
import ./samples {
  band, casting_on, edited, pullover_json, resized, swatch_json, swatch_numbers, waisted_json,
}
import ./scenes/replies { Listed, in_body, listed, stamp_in, verdicts }
import ./scenes/requests {
  TestKnit, assign, change, log_in, publish, revise, send_back, sign_up, test_knit,
}

pub fn with_server(scenario: fn()) { scenarios.run(main, scenario) }

test "an old copy of the master can't undo a decision, and a current one outlasts a restart"
    with scenarios {
  with_server(() => {
    TestKnit { ann, bo, path, .. } = test_knit()
    id = bo.post("{path}/sizes/M/corrections", change("side", "rows", 90)).text_at("id")
    stale = ann.get(path)
    _ = ann.post("{path}/sizes/M/decisions", change("side", "rows", 86, settles: [id]))
    current = ann.get(path)
    refused = send_back(ann, path, stale)
    expect refused.status() == 409 and refused.text_at("field") == "stamp"
    expect ann.get(path).body == current.body
    expect current.int_at("revision") == 1 and in_body(current, "2.rows") == "[84,86,90]"

    kill()
    start([])
    expect send_back(ann, path, current).int_at("revision") == 2
    master = ann.get(path)
    expect in_body(master, "2.rows") == "[84,86,90]"
    expect verdicts(master) == ["sound", "sound", "sound"]
  })
}

test "an old copy of the master can't bring back a withdrawn correction, but a vote leaves it current"
    with scenarios {
  with_server(() => {
    TestKnit { ann, bo, path, .. } = test_knit()
    corrections = "{path}/sizes/M/corrections"
    typo = bo.post(corrections, change("side", "rows", 840)).text_at("id")
    stale = ann.get(path)
    _ = bo.delete("{corrections}/{typo}")
    expect send_back(ann, path, stale).status() == 409

    current = ann.get(path)
    expect in_body(current, "2.rows") == "[84,84,90]"
    _ = bo.post(corrections, change("cuff", "rows", 14))
    expect send_back(ann, path, current).status() == 200
  })
}

test "a decision that races with sending the master back isn't undone" with scenarios {
  with_server(() => {
    TestKnit { ann, bo, path, .. } = test_knit()
    id = bo.post("{path}/sizes/M/corrections", change("side", "rows", 90)).text_at("id")
    master = ann.get(path)
    _ = simulate(only: [], () => tasks.map_index(2, i => match i {
      0 => send_back(ann, path, master)
      else => ann.post("{path}/sizes/M/decisions", change("side", "rows", 86, settles: [id]))
    }))

    expect in_body(ann.get(path), "2.rows") == "[84,86,90]"
  })
}

test "a change to any part of the pattern makes a stamp stale, until it's changed back"
    with scenarios {
  with_server(() => {
    ann = sign_up("ann")
    path = publish(ann)
    stamp = stamp_in(ann.get(path))
    (from, to) = each(
      ("Harbour", "Haven"),
      (`"L"`, `"XL"`),
      ("28", "29"),
      (`"body"`, `"front"`),
      ("a front", "one front"),
      (`"even"`, `"plain"`),
      ("[1, 1, 1]", "1"),
      (`["sleeve-top"]`, `["cuff"]`),
    )

    expect revise(ann, path, 1, edited(pullover_json(), from, to), stamp).status() == 200
    expect revise(ann, path, 2, pullover_json(), stamp).status() == 409
    expect revise(ann, path, 2, pullover_json()).status() == 200
    expect revise(ann, path, 3, pullover_json(), stamp).status() == 200
  })
}

test "a stamp has to be the master's, and stands in for neither the revision nor the designer"
    with scenarios {
  with_server(() => {
    TestKnit { ann, bo, path, .. } = test_knit()
    master = ann.get(path)
    for other in ["x", ""] {
      expect revise(ann, path, 1, waisted_json(), other).status() == 409
    }

    not_text = json.object().put("revision", 1).put("stamp", 5).raw("pattern", waisted_json())
    expect ann.put(path, not_text.finish()).status() == 400
    expect revise(ann, path, 1, casting_on("[90, 98]"), "x").status() == 400
    expect revise(ann, path, 2, waisted_json(), stamp_in(master)).status() == 409
    expect send_back(bo, path, master).status() == 404
    expect ann.get(path).body == master.body
  })
}

test "typing the old number back is a decision, but only with a stamp" with scenarios {
  with_server(() => {
    TestKnit { ann, bo, path, .. } = test_knit()
    _ = bo.post("{path}/sizes/M/corrections", change("body-start", "stitches", 102))
    read = ann.get(path)
    draft = edited(read.json_at("pattern"), "[90,102,106]", "[90,98,106]")
    is_stamped = each(true, false)
    expect revise(ann, path, 1, draft, if is_stamped { stamp_in(read) } else { none }).status()
      == 200

    master = ann.get(path)
    if is_stamped {
      expect in_body(master, "0.stitches") == "[90,98,106]"
      expect verdicts(master) == ["sound", "disputed", "sound"]
      expect master.int_at("competing.0.decision") == 98
      expect master.json_at("competing.0.corrections") == read.json_at("folded_in.0.corrections")
    } else {
      expect in_body(master, "0.stitches") == "[90,102,106]"
      expect verdicts(master) == ["sound", "sound", "sound"]
    }
  })
}

test "typing the old number back replaces a decision, and leaves a dispute elsewhere undecided"
    with scenarios {
  with_server(() => {
    draft = edited(pullover_json(), `end.", "rows": [14, 14, 14]`, `end.", "rows": 14`)
    TestKnit { ann, bo, cy, path } = test_knit(draft)
    _ = ann.post("{path}/sizes/M/decisions", change("hem", "rows", 16))
    for (knitter, rows) in [(bo, 86), (cy, 88)] {
      _ = knitter.post("{path}/sizes/M/corrections", change("side", "rows", rows))
    }

    read = ann.get(path)
    typed = edited(read.json_at("pattern"), "[14,16,14]", "14")
    expect revise(ann, path, 1, typed, stamp_in(read)).status() == 200

    master = ann.get(path)
    expect in_body(master, "1.rows") == "14" and in_body(master, "2.rows") == "[84,84,90]"
    expect listed(master, "folded_in") == [
      Listed {
        size: "M",
        instruction: "hem",
        number: "rows",
        printed: 14,
        merged: 14,
        decision: 14,
        corrections: [],
      },
    ]

    expect master.json_at("competing") == read.json_at("competing")
    expect not master.json_at("competing").contains(`"decision"`)
    expect [0, 1].map(i => master.int_at("competing.0.corrections.{i}.value")) == [86, 88]
    expect verdicts(master) == ["sound", "disputed", "sound"]
  })
}

// `bo` and `cy` are their corrections to the 2 stitches that Ann printed for M.
fn expect_stamped_number_kept(knit: TestKnit, bo: Int?, cy: Int?, decided: Int?, sent: Int) {
  path = publish(knit.ann, band(2))
  for (name, client, value) in [("bo", knit.bo, bo), ("cy", knit.cy, cy)] {
    _ = assign(knit.ann, path, name, "M")
    _ = client.post("{path}/sizes/M/corrections", change("S", "stitches", value else continue))
  }

  if decided is some(value) {
    _ = knit.ann.post("{path}/sizes/M/decisions", change("S", "stitches", value))
  }

  draft = resized(band(sent), [("M", 1), ("S", 0)])
  expect revise(knit.ann, path, 1, draft, stamp_in(knit.ann.get(path))).status() == 200
  expect in_body(knit.ann.get(path), "0.stitches") == "[{sent},1]"
}

test "whatever was said about a number, a revision with a stamp gets the value that it sends"
    with scenarios {
  set_time_limit(120s)
  with_server(() => {
    knit = test_knit()
    (said, sent): (List<Int?>, Int) = ([none, 2, 3, 4], each(2..=5))
    for bo in said {
      for cy in said {
        for decided in said { expect_stamped_number_kept(knit, bo, cy, decided, sent) }
      }
    }
  })
}

// For the tests that try every route, a customer is a designer and their test knitters.
fn set_up_customer(name: Str) -> Customer {
  (designer, knitter, spare) = (sign_up(name), sign_up("{name}-m"), sign_up("{name}-spare"))
  path = publish(designer, swatch_json(name).replace("[1,1]", "1"))  // It has both forms of number.

  // The test repeats any request that has the customer's name in it, which a revision won't allow.
  other = publish(designer, swatch_json(name))
  expect revise(designer, other, 1, swatch_json("Swatch")).status() == 200
  expect revise(designer, other, 2, swatch_json("Swatch"), stamp_in(designer.get(other))).status()
    == 200
  expect assign(designer, path, "{name}-m", "M").status() == 200
  expect assign(designer, path, name, "S").status() == 200
  spare_id = assign(designer, path, "{name}-spare", "M").text_at("member")
  for each_one in [designer, knitter, spare] {
    expect each_one.get("{path}/sizes/M").status() == 200
  }

  for (instruction, number, _, _) in swatch_numbers {
    expect knitter.post("{path}/sizes/M/corrections", change(instruction, number, 2)).status()
      == 201
    expect designer.post("{path}/sizes/M/decisions", change(instruction, number, 4, settles: []))
        .status()
      == 200
  }

  noted = change("hem", "rows", 16, note: name)
  expect knitter.post("{path}/sizes/M/corrections", noted).status() == 201
  second_session = log_in(name)
  Customer {
    people: [designer, knitter],
    refused: [
      (knitter, "POST /patterns/:id/sizes/:size/decisions"),
      (knitter, "PUT /patterns/:id"),
    ],
    leavers: [
      (spare, designer.new_request("DELETE", "{path}/knitters/{spare_id}", "")),
      (second_session, second_session.new_request("POST", "/logout", "")),
    ],
  }
}

test "each route keeps customers apart" with scenarios {
  set_time_limit(5m)

  // Names are public, and a knitter may test for many designers, so a designer may name any member.
  access_test.run(with_server, set_up_customer, [
    :shared_input("POST /patterns/:id/knitters", "name"),
  ])
}

// This sends thousands of generated requests, and fails if one breaks a rule in state.stet, causes
// a panic or gets a 500.
test "no sequence of requests breaks a rule" (seed: request_search.Seed) with scenarios {
  set_time_limit(5m)
  request_search.run(with_server, seed, set_up_customer)
}

// In only one of two worlds, Ann corrects size M and saves another pattern. Then Bo, who knits
// size S, and a guest try every route, and the test fails if they're sent anything different. They
// try each id and word of the scene in each part of a path, so the scene has to stay small.
test "a knitter can't tell what happens to other sizes and patterns" with scenarios {
  set_time_limit(5m)
  two_worlds.run(with_server, worlds => {
    (ann, bo) = (sign_up("ann"), sign_up("bo"))
    path = publish(ann, band(1))
    _ = assign(ann, path, "bo", "S")
    _ = assign(ann, path, "ann", "M")
    _ = worlds.secretly(owner: ann, outsiders: [bo, anonymous()], () => {
      _ = publish(ann, band(1))
      ann.post("{path}/sizes/M/corrections", change("S", "stitches", 2))
    })

    expect revise(bo, path, 1, band(1)).status() == 404
  })
}

test "a knitter can't tell what the designer printed for another size" with scenarios {
  set_time_limit(5m)
  two_worlds.run(with_server, worlds => {
    (ann, bo) = (sign_up("ann"), sign_up("bo"))
    saved = worlds.secretly_either(
      owner: ann,
      outsiders: [bo, anonymous()],
      () => ann.post("/patterns", band(1)),
      () => ann.post("/patterns", band(2)),
    )

    path = "/patterns/{saved.text_at("id")}"
    _ = assign(ann, path, "bo", "S")
    expect bo.post("{path}/sizes/S/corrections", change("S", "stitches", 1)).status() == 201
  })
}

test "a knitter can't tell what a revision does to another size" with scenarios {
  set_time_limit(5m)
  two_worlds.run(with_server, worlds => {
    (ann, bo) = (sign_up("ann"), sign_up("bo"))
    path = publish(ann, band(1))
    _ = assign(ann, path, "bo", "S")
    _ = ann.post("{path}/sizes/M/decisions", change("S", "stitches", 2))
    _ = worlds.secretly_either(
      owner: ann,
      outsiders: [bo, anonymous()],
      () => revise(ann, path, 1, band(1)),
      () => revise(ann, path, 1, resized(band(3), [("M", 1), ("L", 1), ("S", 0)])),
    )

    expect revise(bo, path, 2, band(1)).status() == 404
    expect bo.post("{path}/sizes/S/corrections", change("S", "stitches", 1)).status() == 201
  })
}
