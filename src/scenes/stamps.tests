// Editing the master, and sending it back with its stamp.
import json
import tasks
import server/scenarios { kill, start }
import ../main { with_server }
import ../samples { band, casting_on, edited, pullover_json, resized, waisted_json }
import ./replies { Listed, in_body, listed, stamp_in, verdicts }
import ./requests { TestKnit, assign, change, publish, revise, send_back, sign_up, test_knit }

// Designers hold stamps that earlier builds sent, so the way that they're worked out can't change.
test "a master has the stamp that earlier builds gave it" with scenarios {
  with_server(() => {
    TestKnit { ann, bo, path, .. } = test_knit()
    expect stamp_in(ann.get(path)) == "41180c4cb20b703b446d32695c28375a"
    _ = bo.post("{path}/sizes/M/corrections", change("body-start", "stitches", 102))
    expect stamp_in(ann.get(path)) == "2a22403ecd55e8c5c1c1760aebb5848a"
  })
}

test "an old copy of the master can't undo a decision, and a current one outlasts a restart"
    with scenarios {
  with_server(() => {
    TestKnit { ann, bo, path, .. } = test_knit()
    id = bo.post("{path}/sizes/M/corrections", change("side", "rows", 90)).text_at("id")
    stale = ann.get(path)
    _ = ann.post("{path}/sizes/M/decisions", change("side", "rows", 86, settles: [id]))
    current = ann.get(path)
    refused = send_back(ann, path, stale)
    expect refused.status() == 409 and refused.text_at("field") == "stamp"
    expect ann.get(path).body == current.body
    expect current.int_at("revision") == 1 and in_body(current, "2.rows") == "[84,86,90]"

    kill()
    start([])
    expect send_back(ann, path, current).int_at("revision") == 2
    master = ann.get(path)
    expect in_body(master, "2.rows") == "[84,86,90]"
    expect verdicts(master) == ["sound", "sound", "sound"]
  })
}

test "an old copy of the master can't bring back a withdrawn correction, but a vote leaves it current"
    with scenarios {
  with_server(() => {
    TestKnit { ann, bo, path, .. } = test_knit()
    corrections = "{path}/sizes/M/corrections"
    typo = bo.post(corrections, change("side", "rows", 840)).text_at("id")
    stale = ann.get(path)
    _ = bo.delete("{corrections}/{typo}")
    expect send_back(ann, path, stale).status() == 409

    current = ann.get(path)
    expect in_body(current, "2.rows") == "[84,84,90]"
    _ = bo.post(corrections, change("cuff", "rows", 14))
    expect send_back(ann, path, current).status() == 200
  })
}

test "sending the master back makes a correction a decision, which outlasts its withdrawal"
    with scenarios {
  with_server(() => {
    TestKnit { ann, bo, path, .. } = test_knit()
    corrections = "{path}/sizes/M/corrections"
    typo = bo.post(corrections, change("side", "rows", 840)).text_at("id")
    expect send_back(ann, path, ann.get(path)).status() == 200
    expect bo.delete("{corrections}/{typo}").status() == 204

    master = ann.get(path)
    expect in_body(master, "2.rows") == "[84,840,90]"
    expect verdicts(master) == ["sound", "sound", "sound"]
    [entry] = listed(master, "folded_in") else panic("one number is folded in")
    expect entry.decision == 840 and entry.corrections.is_empty()
  })
}

test "a decision that races with sending the master back isn't undone" with scenarios {
  with_server(() => {
    TestKnit { ann, bo, path, .. } = test_knit()
    id = bo.post("{path}/sizes/M/corrections", change("side", "rows", 90)).text_at("id")
    master = ann.get(path)
    _ = simulate(only: [], () => tasks.map_index(2, i => match i {
      0 => send_back(ann, path, master)
      else => ann.post("{path}/sizes/M/decisions", change("side", "rows", 86, settles: [id]))
    }))

    expect in_body(ann.get(path), "2.rows") == "[84,86,90]"
  })
}

test "a change to any part of the pattern makes a stamp stale, until it's changed back"
    with scenarios {
  with_server(() => {
    ann = sign_up("ann")
    path = publish(ann)
    stamp = stamp_in(ann.get(path))
    (from, to) = each(
      ("Harbour", "Haven"),
      (`"L"`, `"XL"`),
      ("28", "29"),
      (`"body"`, `"front"`),
      ("a front", "one front"),
      (`"even"`, `"plain"`),
      ("[1, 1, 1]", "1"),
      (`["sleeve-top"]`, `["cuff"]`),
    )

    expect revise(ann, path, 1, edited(pullover_json(), from, to), stamp).status() == 200
    expect revise(ann, path, 2, pullover_json(), stamp).status() == 409
    expect revise(ann, path, 2, pullover_json()).status() == 200
    expect revise(ann, path, 3, pullover_json(), stamp).status() == 200
  })
}

test "a stamp has to be the master's, and stands in for neither the revision nor the designer"
    with scenarios {
  with_server(() => {
    TestKnit { ann, bo, path, .. } = test_knit()
    master = ann.get(path)
    for other in ["x", ""] {
      expect revise(ann, path, 1, waisted_json(), other).status() == 409
    }

    not_text = json.object().put("revision", 1).put("stamp", 5).raw("pattern", waisted_json())
    expect ann.put(path, not_text.finish()).status() == 400
    expect revise(ann, path, 1, casting_on("[90, 98]"), "x").status() == 400
    expect revise(ann, path, 2, waisted_json(), stamp_in(master)).status() == 409
    expect send_back(bo, path, master).status() == 404
    expect ann.get(path).body == master.body
  })
}

test "typing the old number back is a decision, but only with a stamp" with scenarios {
  with_server(() => {
    TestKnit { ann, bo, path, .. } = test_knit()
    _ = bo.post("{path}/sizes/M/corrections", change("body-start", "stitches", 102))
    read = ann.get(path)
    draft = edited(read.json_at("pattern"), "[90,102,106]", "[90,98,106]")
    is_stamped = each(true, false)
    expect revise(ann, path, 1, draft, if is_stamped { stamp_in(read) } else { none }).status()
      == 200

    master = ann.get(path)
    if is_stamped {
      expect in_body(master, "0.stitches") == "[90,98,106]"
      expect verdicts(master) == ["sound", "disputed", "sound"]
      expect master.int_at("competing.0.decision") == 98
      expect master.json_at("competing.0.corrections") == read.json_at("folded_in.0.corrections")
    } else {
      expect in_body(master, "0.stitches") == "[90,102,106]"
      expect verdicts(master) == ["sound", "sound", "sound"]
    }
  })
}

test "a stamp of null is no stamp" with scenarios {
  with_server(() => {
    TestKnit { ann, bo, path, .. } = test_knit()
    _ = bo.post("{path}/sizes/M/corrections", change("body-start", "stitches", 102))
    draft = edited(ann.get(path).json_at("pattern"), "[90,102,106]", "[90,98,106]")
    body = json.object().put("revision", 1).raw("stamp", "null").raw("pattern", draft)
    expect ann.put(path, body.finish()).status() == 200

    master = ann.get(path)
    expect in_body(master, "0.stitches") == "[90,102,106]"
    expect verdicts(master) == ["sound", "sound", "sound"]
  })
}

test "typing the old number back replaces a decision, and leaves a dispute elsewhere undecided"
    with scenarios {
  with_server(() => {
    draft = edited(pullover_json(), `end.", "rows": [14, 14, 14]`, `end.", "rows": 14`)
    TestKnit { ann, bo, cy, path } = test_knit(draft)
    _ = ann.post("{path}/sizes/M/decisions", change("hem", "rows", 16))
    for (knitter, rows) in [(bo, 86), (cy, 88)] {
      _ = knitter.post("{path}/sizes/M/corrections", change("side", "rows", rows))
    }

    read = ann.get(path)
    typed = edited(read.json_at("pattern"), "[14,16,14]", "14")
    expect revise(ann, path, 1, typed, stamp_in(read)).status() == 200

    master = ann.get(path)
    expect in_body(master, "1.rows") == "14" and in_body(master, "2.rows") == "[84,84,90]"
    expect listed(master, "folded_in") == [
      Listed {
        size: "M",
        instruction: "hem",
        number: "rows",
        printed: 14,
        merged: 14,
        decision: 14,
        corrections: [],
      },
    ]

    expect master.json_at("competing") == read.json_at("competing")
    expect not master.json_at("competing").contains(`"decision"`)
    expect [0, 1].map(i => master.int_at("competing.0.corrections.{i}.value")) == [86, 88]
    expect verdicts(master) == ["sound", "disputed", "sound"]
  })
}

// `bo` and `cy` are their corrections to the 2 stitches that Ann printed for M.
fn expect_stamped_number_kept(knit: TestKnit, bo: Int?, cy: Int?, decided: Int?, sent: Int) {
  path = publish(knit.ann, band(2))
  for (name, client, value) in [("bo", knit.bo, bo), ("cy", knit.cy, cy)] {
    _ = assign(knit.ann, path, name, "M")
    _ = client.post("{path}/sizes/M/corrections", change("S", "stitches", value else continue))
  }

  if decided is some(value) {
    _ = knit.ann.post("{path}/sizes/M/decisions", change("S", "stitches", value))
  }

  draft = resized(band(sent), [("M", 1), ("S", 0)])
  expect revise(knit.ann, path, 1, draft, stamp_in(knit.ann.get(path))).status() == 200
  expect in_body(knit.ann.get(path), "0.stitches") == "[{sent},1]"
}

test "whatever was said about a number, a revision with a stamp gets the value that it sends"
    with scenarios {
  set_time_limit(120s)
  with_server(() => {
    knit = test_knit()
    (said, sent): (List<Int?>, Int) = ([none, 2, 3, 4], each(2..=5))
    for bo in said {
      for cy in said {
        for decided in said { expect_stamped_number_kept(knit, bo, cy, decided, sent) }
      }
    }
  })
}
