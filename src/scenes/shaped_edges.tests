// Seams with parts that are measured along their slope.
import server/scenarios { kill, start }
import ../main { with_server }
import ../samples { set_in_json, shaped_json }
import ./replies { sewn }
import ./requests { assign, change, publish, sign_up }

fn shaped_set_in() -> Text {
  set_in_json(shaped_json("cap", "both_ends"), shaped_json("scoop", "both_ends"))
}

test "a sleeve cap is measured by its rows, or along its slope if it's marked as shaped"
    with scenarios {
  with_server(() => {
    ann = sign_up("ann")
    plain = ann.get(publish(ann, set_in_json(`"cap"`, `"scoop"`)))
    expect sewn(plain, "sizes.0.") == "failing: 18 76 361.4 to 0 112 400.0"
    expect plain.text_at("sizes.0.first_failure.instruction") == "set-in"
    expect sewn(plain, "sizes.1.") == "sound: 18 88 404.3 to 0 112 400.0"

    shaped = ann.get(publish(ann, shaped_set_in()))
    expect sewn(shaped, "sizes.0.") == "sound: 18 76 421.3 to 0 112 415.8"
    expect sewn(shaped, "sizes.1.") == "failing: 18 88 473.6 to 0 112 415.8"
    expect shaped.text_at("sizes.1.first_failure.instruction") == "set-in"
    expect shaped.text_at("sizes.1.first_failure.problem") == "edges_differ"
    expect shaped.text_at("sizes.1.first_failure.message")
      == "An edge of 473.6 mm is sewn to one of 415.8 mm, with 25 mm of ease."

    for same in ["stitch_counts", "pattern.pieces"] {
      expect shaped.json_at(same) == plain.json_at(same)
    }
  })
}

test "a slope follows its own size's corrections and decisions" with scenarios {
  with_server(() => {
    (ann, bo) = (sign_up("ann"), sign_up("bo"))
    path = publish(ann, shaped_set_in())
    _ = assign(ann, path, "bo", "M")
    (sender, route) = if each(true, false) { (bo, "corrections") } else { (ann, "decisions") }
    _ = sender.post("{path}/sizes/M/{route}", change("cap", "times", 13))

    (master, medium) = (ann.get(path), bo.get("{path}/sizes/M"))
    expect sewn(master, "sizes.0.") == "sound: 18 76 421.3 to 0 112 415.8"
    expect sewn(master, "sizes.1.") == "sound: 36 52 406.7 to 0 112 415.8"
    expect sewn(medium, "") == "sound: 36 52 406.7 to 0 112 415.8"
    expect medium.json_at("seams.0.edge.0") == shaped_json("cap", "both_ends")

    kill()
    start([])
    expect ann.get(path).body == master.body and bo.get("{path}/sizes/M").body == medium.body
  })
}

test "an edge's entries are shown as they were sent, even after a restart" with scenarios {
  with_server(() => {
    ann = sign_up("ann")
    (cap, scoop) = (shaped_json("cap", "both_ends"), shaped_json("scoop", "this_end"))
    path = publish(ann, set_in_json(cap, scoop))
    kill()
    start([])
    for (reply, seam) in [
      (ann.get(path), "pattern.seams.0"),
      (ann.get("{path}/sizes/M"), "seams.0"),
    ] {
      expect reply.json_at(seam)
        == `{"id":"set-in","text":"","edge":[CAP,"top",CAP],"to":[SCOOP,"armhole","armhole",SCOOP],"ease_mm":25}`
          .replace("CAP", cap)
          .replace("SCOOP", scoop)
    }
  })
}

test "a shaped part has to name rows, and say where they're shaped" with scenarios {
  with_server(() => {
    ann = sign_up("ann")
    (entry, field) = each(
      (`{"instruction":"top","shaped":"this_end"}`, "set-in"),
      (`{"instruction":"arm","shaped":"both_ends"}`, "set-in"),
      (`{"instruction":"cap-dec","shaped":"this_end"}`, "set-in"),
      (`{"instruction":"nowhere","shaped":"this_end"}`, "set-in"),
      (`{"instruction":"cap","shaped":"left"}`, "seams[0].SIDE[0].shaped"),
      (`{"instruction":"cap"}`, "seams[0].SIDE[0].shaped"),
      (`{"shaped":"this_end"}`, "seams[0].SIDE[0].instruction"),
    )

    for (side, draft) in [
      ("edge", set_in_json(entry, `"scoop"`)),
      ("to", set_in_json(`"cap"`, entry)),
    ] {
      reply = ann.post("/patterns", draft)
      expect reply.status() == 400
      expect reply.text_at("field") == field.replace("SIDE", side)
    }

    expect ann.get("/patterns").int_at("patterns.size") == 0
  })
}

test "a shaped part is one of an edge's 50 entries" with scenarios {
  with_server(() => {
    // The edge has `cap` twice, and `top`.
    caps = List.filled(24, shaped_json("cap", "both_ends")).join(",")
    (added, status) = each((`"top","top"`, 201), (`"top","top","top"`, 400))
    draft = set_in_json(caps, `"scoop"`).replace(`,"top",`, ",{added},")
    expect sign_up("ann").post("/patterns", draft).status() == status
  })
}
