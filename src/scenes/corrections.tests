// Corrections and decisions, and how they're folded into the master.
import tasks
import server/scenarios { Reply, TestClient }
import ../main { with_server }
import ../pattern { Field }
import ../samples { swatch_json, swatch_numbers }
import ./replies { in_body, listed }
import ./requests { TestKnit, assign, change, corrected_knit, publish, sign_up, test_knit }

test "a correction is folded into its own size, and followed through it" with scenarios {
  with_server(() => {
    TestKnit { ann, bo, cy, path } = test_knit()
    corrections = "{path}/sizes/M/corrections"
    expect bo.post(corrections, change("body-start", "stitches", 102)).int_at("merged") == 102
    master = ann.get(path)
    expect master.json_at("pattern.pieces.0.instructions.0.stitches") == "[90,102,106]"
    expect master.json_at("stitch_counts.3.leaves") == "[90,102,106]"
    expect master.text_at("sizes.1.verdict") == "sound"

    id = bo.post(corrections, change("body-start", "stitches", 100)).text_at("id")
    expect cy.get("{path}/sizes/M").text_at("first_failure.instruction") == "hem"
    expect ann.get(path).json_at("stitch_counts.3.leaves") == "[90,null,106]"

    expect cy.delete("{corrections}/{id}").status() == 404
    expect bo.delete("{corrections}/{id}").status() == 204
    expect ann.get(path).json_at("stitch_counts.3.leaves") == "[90,98,106]"
  })
}

test "the master lists what's folded in, in the order of the sizes" with scenarios {
  with_server(() => {
    TestKnit { ann, bo, cy, path } = corrected_knit()
    master = ann.get(path)
    expect master.int_at("folded_in.size") == 2
    expect master.text_at("folded_in.0.corrections.0.note") == "Too snug"
    expect master.json_at("folded_in.0") == bo.get("{path}/sizes/M").json_at("folded_in.0")
    expect master.json_at("folded_in.1") == cy.get("{path}/sizes/L").json_at("folded_in.0")
  })
}

// Corrects or decides each of the swatch's numbers in M, one after another, and reads them all back
// each time. If `is_written_once`, the swatch has a 2 in place of every list.
fn expect_each_number_reached(is_written_once: Bool) {
  var draft = swatch_json("Swatch")
  if is_written_once {
    for (_, _, _, (small, medium)) in swatch_numbers {
      draft = draft.replace("[{small},{medium}]", "2")
    }
  }

  (ann, bo) = (sign_up("ann"), sign_up("bo"))
  path = publish(ann, draft)
  _ = assign(ann, path, "bo", "M")
  (sender, route) = if each(true, false) { (bo, "corrections") } else { (ann, "decisions") }
  small_view = ann.get("{path}/sizes/S").body

  for sent, (instruction, number, _, _) in swatch_numbers {
    reply = sender.post("{path}/sizes/M/{route}", change(instruction, number, 100 + sent))
    expect reply.int_at("merged") == 100 + sent
    expect ann.get("{path}/sizes/S").body == small_view

    (master, view) = (ann.get(path), bo.get("{path}/sizes/M"))
    for i, (_, _, at, values) in swatch_numbers {
      (small, printed) = if is_written_once { (2, 2) } else { values }
      merged = if i <= sent { 100 + i } else { printed }
      is_short = is_written_once and i > sent
      expect in_body(master, at) == if is_short { "2" } else { "[{small},{merged}]" }
      expect view.int_at("pieces.0.instructions.{at}") == merged
      if i == sent {
        expect listed(view, "folded_in").any(entry => {
          entry.instruction == instruction and entry.number == number and entry.printed == printed
        })
      }
    }
  }
}

test "a correction or a decision reaches the number that it names, and no other" with scenarios {
  with_server(() => expect_each_number_reached(is_written_once: false))
}

test "any number may be written once, and is still corrected or decided in one size alone"
    with scenarios {
  with_server(() => expect_each_number_reached(is_written_once: true))
}

test "a number that an instruction doesn't print can't be corrected or decided" with scenarios {
  with_server(() => {
    ann = sign_up("ann")
    path = publish(ann, swatch_json("Swatch"))
    _ = assign(ann, path, "ann", "M")
    route = each("corrections", "decisions")
    for instruction in ["on", "hem", "once", "a", "grow", "b", "off", "sew"] {
      for number in Field.all {
        if swatch_numbers.any(((id, name, _, _)) => id == instruction and name == number.name) {
          continue
        }

        reply = ann.post("{path}/sizes/M/{route}", change(instruction, number.name, 1))
        expect reply.status() == 400 and reply.text_at("field") == "number"
      }
    }
  })
}

test "a knitter corrects only the printed numbers of their own size" with scenarios {
  with_server(() => {
    TestKnit { ann, bo, path, .. } = test_knit()
    before = ann.get(path).body
    expect bo.post("{path}/sizes/L/corrections", change("hem", "rows", 1)).status() == 404
    expect ann.post("{path}/sizes/M/corrections", change("hem", "rows", 1)).status() == 403
    for bad in [change("hem", "times", 1), change("collar", "rows", 1), change("hem", "rows", -1)] {
      expect bo.post("{path}/sizes/M/corrections", bad).status() == 400
    }

    expect ann.get(path).body == before
  })
}

test "a note has at most 500 bytes" with scenarios {
  with_server(() => {
    TestKnit { bo, path, .. } = test_knit()
    for (bytes, status) in [(500, 201), (501, 400)] {
      body = change("side", "rows", 80, note: "n".repeat(bytes))
      expect bo.post("{path}/sizes/M/corrections", body).status() == status
    }
  })
}

test "a new pattern is revision 1, and a correction or a decision may say so" with scenarios {
  with_server(() => {
    TestKnit { ann, bo, path, .. } = test_knit()
    master = ann.get(path)
    expect master.int_at("revision") == 1 and bo.get("{path}/sizes/M").int_at("revision") == 1

    (sender, route, success) = each((bo, "corrections", 201), (ann, "decisions", 200))
    for other in [-1, 0, 2] {
      for instruction in ["side", "collar"] {
        body = change(instruction, "rows", 80, revision: other)
        expect sender.post("{path}/sizes/M/{route}", body).status() == 409
        expect bo.post("{path}/sizes/L/{route}", body).status() == 404
      }
    }

    expect ann.get(path).body == master.body
    body = change("side", "rows", 80, revision: 1)
    expect sender.post("{path}/sizes/M/{route}", body).status() == success
  })
}

test "corrections that are sent at once and disagree are both shown to the designer"
    with scenarios {
  with_server(() => {
    TestKnit { ann, bo, cy, path } = test_knit()
    replies = simulate(only: [], () => tasks.map_index(2, i => {
      [bo, cy][i].post("{path}/sizes/M/corrections", change("side", "rows", 80 + 8 * i))
    }))

    expect replies.count(reply => reply.json_at("is_competing") == "true") == 1
    master = ann.get(path)
    expect master.json_at("pattern.pieces.0.instructions.2.rows") == "[84,84,90]"
    expect [0, 1, 2].map(i => master.text_at("sizes.{i}.verdict")) == ["sound", "disputed", "sound"]
    expect master.int_at("competing.size") == 1 and master.text_at("competing.0.size") == "M"
    rivals = [0, 1].map(i => {
      at = "competing.0.corrections.{i}"
      "{master.text_at("{at}.knitter")} {master.int_at("{at}.value")}"
    })

    expect rivals.sorted() == ["bo 80", "cy 88"]

    _ = cy.post("{path}/sizes/M/corrections", change("side", "rows", 80))
    expect ann.get(path).int_at("competing.size") == 0
    expect bo.get("{path}/sizes/M").int_at("folded_in.0.merged") == 80
  })
}

test "the designer settles competing corrections" with scenarios {
  with_server(() => {
    TestKnit { ann, bo, cy, path } = test_knit()
    (corrections, decisions) = ("{path}/sizes/M/corrections", "{path}/sizes/M/decisions")
    ids = [(bo, 80), (cy, 88)].map(((knitter, value)) => {
      knitter.post(corrections, change("side", "rows", value)).text_at("id")
    })

    expect bo.post(decisions, change("side", "rows", 80, settles: ids)).status() == 403
    expect ann.post(decisions, change("side", "times", 82, settles: ids)).status() == 400
    expect ann.post(decisions, change("side", "rows", 82, settles: ids)).json_at("is_competing")
      == "false"
    master = ann.get(path)
    expect master.json_at("pattern.pieces.0.instructions.2.rows") == "[84,82,90]"
    expect master.text_at("sizes.1.verdict") == "sound" and master.int_at("competing.size") == 0
    expect cy.get("{path}/sizes/M").int_at("folded_in.0.decision") == 82
  })
}

test "a correction that races with a decision isn't lost" with scenarios {
  with_server(() => {
    TestKnit { ann, bo, path, .. } = test_knit()
    seen = bo.post("{path}/sizes/M/corrections", change("side", "rows", 80)).text_at("id")
    _ = simulate(only: [], () => tasks.map_index(2, i => match i {
      0 => ann.post("{path}/sizes/M/decisions", change("side", "rows", 82, settles: [seen]))
      else => bo.post("{path}/sizes/M/corrections", change("side", "rows", 88))
    }))

    master = ann.get(path)
    expect master.int_at("competing.0.merged") == 82
    expect master.int_at("competing.0.corrections.0.value") == 88
  })
}

fn correct_side(knitter: TestClient, path: Str, rows: Int) -> Reply {
  knitter.with_header("idempotency-key", "side")
    .post("{path}/sizes/M/corrections", change("side", "rows", rows))
}

// Each run has a different fault inside `simulate`: a crash, a power loss, a full disk or a failed
// sync, at each write and sync in turn.
test "whatever fails, an acknowledged correction is kept and a retry doesn't save it twice"
    with scenarios {
  with_server(() => {
    TestKnit { ann, bo, cy, path } = test_knit()
    replies = simulate(() => tasks.map_index(2, i => correct_side([bo, cy][i], path, 80 + i)))
    saved = ann.get("{path}/sizes/M")
    for i, reply in replies {
      retry = correct_side([bo, cy][i], path, 80 + i)
      expect retry.status() == 201
      if reply.end is :status(201) {
        expect saved.contains(reply.text_at("id")) and retry.text_at("id") == reply.text_at("id")
      }
    }

    expect ann.get(path).int_at("competing.0.corrections.size") == 2
  })
}
