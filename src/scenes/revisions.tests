// Revising a pattern while it's being knitted.
import tasks
import server/scenarios { kill, start }
import ../main { with_server }
import ../samples { casting_on, edited, resized, waisted_json, with_side }
import ./replies { in_body, set_aside, verdicts }
import ./requests { TestKnit, assign, change, corrected_knit, revise, sign_up }

test "a revision keeps the knitters and what's folded in, even across a restart" with scenarios {
  with_server(() => {
    TestKnit { ann, bo, path, .. } = corrected_knit()
    first = ann.get(path)
    reply = revise(ann, path, 1, waisted_json())
    expect reply.status() == 200 and reply.int_at("revision") == 2
    expect reply.text_at("id") == first.text_at("id")

    for _ in 0..2 {
      master = ann.get(path)
      expect master.int_at("revision") == 2 and bo.get("{path}/sizes/M").int_at("revision") == 2
      expect in_body(master, "0.stitches") == "[90,102,106]"
      expect in_body(master, "3.rows") == "[84,84,96]"
      expect master.json_at("stitch_counts.2") == `{"instruction":"waist","leaves":[88,100,104]}`
      expect verdicts(master) == ["sound", "sound", "sound"]
      expect master.json_at("folded_in") == first.json_at("folded_in")
      expect not master.body.contains(`"decision"`)
      expect bo.get("/assignments").text_at("assignments.0.title") == "Harbour II"
      kill()
      start([])
    }
  })
}

test "a revision that's stale, malformed or someone else's changes nothing" with scenarios {
  with_server(() => {
    TestKnit { ann, bo, path, .. } = corrected_knit()
    _ = revise(ann, path, 1, waisted_json())
    master = ann.get(path).body
    for other in [0, 1, 3] {
      expect revise(ann, path, other, waisted_json()).status() == 409
    }

    short = edited(waisted_json(), `"rows": [1, 1, 1], "decrease"`, `"rows": [1, 1], "decrease"`)
    refused = revise(ann, path, 2, short)
    expect refused.status() == 400 and refused.text_at("field") == "waist.rows"
    expect ann.put(path, "\{\"pattern\":{waisted_json()}}").status() == 400
    for other in [bo, sign_up("di")] {
      for draft in [waisted_json(), short, "7"] {
        expect revise(other, path, 2, draft).status() == 404
      }
    }

    stale = change("side", "rows", 80, revision: 1)
    expect bo.post("{path}/sizes/M/corrections", stale).status() == 409
    expect ann.post("{path}/sizes/M/decisions", stale).status() == 409
    expect ann.get(path).body == master
    for revision in [some(2), none] {
      body = change("side", "rows", 80, revision: revision)
      expect bo.post("{path}/sizes/M/corrections", body).status() == 201
    }
  })
}

test "printing another value is a decision, but only where something was said" with scenarios {
  with_server(() => {
    TestKnit { ann, path, .. } = corrected_knit()
    _ = revise(ann, path, 1, casting_on("[94, 106, 106]"))
    second = ann.get(path)
    expect in_body(second, "0.stitches") == "[94,106,106]"
    expect verdicts(second) == ["sound", "disputed", "sound"]
    expect ["printed", "decision", "corrections.0.value"].map(
      field => second.int_at("competing.0.{field}")
    ) == [106, 106, 102]

    di = sign_up("di")
    _ = assign(ann, path, "di", "S")
    reply = di.post("{path}/sizes/S/corrections", change("body-start", "stitches", 98))
    expect reply.int_at("merged") == 98 and reply.json_at("is_competing") == "false"

    _ = revise(ann, path, 2, casting_on("[94, 102, 106]"))
    third = ann.get(path)
    expect in_body(third, "0.stitches") == "[98,102,106]"
    expect verdicts(third) == ["sound", "sound", "sound"]
    expect third.text_at("folded_in.1.size") == "M" and third.int_at("folded_in.1.decision") == 102
    expect third.json_at("folded_in.1.corrections") == second.json_at("competing.0.corrections")
  })
}

test "sending back the master's own pattern changes no number and no verdict" with scenarios {
  with_server(() => {
    TestKnit { ann, cy, path, .. } = corrected_knit()
    di = sign_up("di")
    _ = assign(ann, path, "di", "L")
    _ = di.post("{path}/sizes/L/corrections", change("side", "rows", 100))
    draft = ann.get(path).json_at("pattern")
    _ = cy.post("{path}/sizes/L/corrections", change("cuff", "rows", 20))
    before = ann.get(path)
    expect revise(ann, path, 1, draft).status() == 200

    after = ann.get(path)
    for same in ["pattern", "sizes", "stitch_counts", "competing"] {
      expect after.json_at(same) == before.json_at(same)
    }

    expect verdicts(after) == ["sound", "sound", "disputed"]
    expect ["printed", "merged", "decision"].map(field => after.int_at("folded_in.0.{field}"))
      == [102, 102, 102]
    expect after.int_at("competing.0.merged") == 90
    expect not after.json_at("competing").contains(`"decision"`)
    expect after.json_at("pattern.pieces.1.instructions.1.rows") == "[14,14,20]"
  })
}

test "knitters and corrections stay with their size, which can't be left out" with scenarios {
  with_server(() => {
    TestKnit { ann, bo, cy, path } = corrected_knit()
    draft = casting_on("[82, 98, 106]")
    _ = revise(ann, path, 1, resized(draft, [("XS", 0), ("L", 2), ("M", 1)]))
    master = ann.get(path)
    expect in_body(master, "0.stitches") == "[82,106,102]"
    expect in_body(master, "2.rows") == "[84,96,84]"
    for (knitter, own) in [(bo, "M"), (cy, "L")] {
      expect knitter.get("/assignments").text_at("assignments.0.size") == own
      for size in ["XS", "S", "M", "L"] {
        expect knitter.get("{path}/sizes/{size}").status() == if size == own { 200 } else { 404 }
      }
    }

    medium = bo.get("{path}/sizes/M")
    expect medium.int_at("pieces.0.instructions.0.stitches") == 102
    (withdraws, leaves) = (each(true, false), each(true, false))
    if withdraws {
      _ = bo.delete("{path}/sizes/M/corrections/{medium.text_at("folded_in.0.corrections.0.id")}")
    }

    if leaves {
      _ = bo.delete("{path}/knitters/{bo.get("/assignments").text_at("assignments.0.member")}")
    }

    before = ann.get(path).body
    reply = revise(ann, path, 2, resized(draft, [("XS", 0), ("L", 2)]))
    expect reply.status() == if withdraws and leaves { 200 } else { 409 }
    if reply.status() == 409 {
      expect reply.text_at("field") == "M" and ann.get(path).body == before
    }
  })
}

test "of two revisions that are sent at once, one is saved" with scenarios {
  with_server(() => {
    TestKnit { ann, path, .. } = corrected_knit()
    _ = revise(ann, path, 1, waisted_json())
    statuses = simulate(only: [], () => tasks.map_index(2, i => {
      revise(ann, path, 2, edited(waisted_json(), "Harbour II", "Take {i}")).status()
    }))

    expect statuses.sorted() == [200, 409]
    master = ann.get(path)
    expect master.int_at("revision") == 3
    expect master.text_at("pattern.title") == if statuses[0] == 200 { "Take 0" } else { "Take 1" }
  })
}

test "whatever fails, a revision is saved whole or not at all, and loses no correction"
    with scenarios {
  with_server(() => {
    TestKnit { ann, bo, path, .. } = corrected_knit()
    draft = resized(with_side(""), [("L", 2), ("M", 1)])
    [revised, corrected] = simulate(() => tasks.map_index(2, i => match i {
      0 => revise(ann, path, 1, draft)
      else => bo.post("{path}/sizes/M/corrections", change("side", "rows", 80))
    })) else panic("there are two requests")

    master = ann.get(path)
    is_revised = master.int_at("revision") == 2
    expect is_revised or revised.end is not :status(200)
    expect in_body(master, "0.stitches") == if is_revised { "[106,102]" } else { "[90,102,106]" }
    expect set_aside(master).has("L side rows 90 in 2: [96]") == is_revised
    if corrected.end is :status(201) {
      expect master.json_at(if is_revised { "set_aside" } else { "folded_in" })
        .contains(corrected.text_at("id"))
    }
  })
}
