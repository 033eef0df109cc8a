// Tests of the server as a whole. Most try every route, including one that's added later. The
// scenes about each subject are in scenes/.
import server/access_test { Customer }
import server/request_search
import server/scenarios { anonymous }
import server/two_worlds
import ./samples { band, resized, swatch_json, swatch_numbers }
import ./scenes/replies { stamp_in }
import ./scenes/requests { assign, change, log_in, publish, revise, sign_up }

// Runs the real server on a simulated network, disk and clock.
pub fn with_server(scenario: fn()) { scenarios.run(main, scenario) }

// A customer is a designer and their test knitters.
fn set_up_customer(name: Str) -> Customer {
  (designer, knitter, spare) = (sign_up(name), sign_up("{name}-m"), sign_up("{name}-spare"))
  path = publish(designer, swatch_json(name).replace("[1,1]", "1"))  // It has both forms of number.

  // The test repeats any request that has the customer's name in it, which a revision won't allow.
  other = publish(designer, swatch_json(name))
  expect revise(designer, other, 1, swatch_json("Swatch")).status() == 200
  expect revise(designer, other, 2, swatch_json("Swatch"), stamp_in(designer.get(other))).status()
    == 200
  expect assign(designer, path, "{name}-m", "M").status() == 200
  expect assign(designer, path, name, "S").status() == 200
  spare_id = assign(designer, path, "{name}-spare", "M").text_at("member")
  for each_one in [designer, knitter, spare] {
    expect each_one.get("{path}/sizes/M").status() == 200
  }

  for (instruction, number, _, _) in swatch_numbers {
    expect knitter.post("{path}/sizes/M/corrections", change(instruction, number, 2)).status()
      == 201
    expect designer.post("{path}/sizes/M/decisions", change(instruction, number, 4, settles: []))
        .status()
      == 200
  }

  noted = change("hem", "rows", 16, note: name)
  expect knitter.post("{path}/sizes/M/corrections", noted).status() == 201
  second_session = log_in(name)
  Customer {
    people: [designer, knitter],
    refused: [
      (knitter, "POST /patterns/:id/sizes/:size/decisions"),
      (knitter, "PUT /patterns/:id"),
    ],
    leavers: [
      (spare, designer.new_request("DELETE", "{path}/knitters/{spare_id}", "")),
      (second_session, second_session.new_request("POST", "/logout", "")),
    ],
  }
}

test "each route keeps customers apart" with scenarios {
  set_time_limit(5m)

  // Names are public, and a knitter may test for many designers, so a designer may name any member.
  access_test.run(with_server, set_up_customer, [
    :shared_input("POST /patterns/:id/knitters", "name"),
  ])
}

// This sends thousands of generated requests, and fails if one breaks a rule in state_rules.stet,
// causes a panic or gets a 500.
test "no sequence of requests breaks a rule" (seed: request_search.Seed) with scenarios {
  set_time_limit(5m)
  request_search.run(with_server, seed, set_up_customer)
}

// In only one of two worlds, Ann corrects size M and saves another pattern. Then Bo, who knits
// size S, and a guest try every route, and the test fails if they're sent anything different. They
// try each id and word of the scene in each part of a path, so the scene has to stay small.
test "a knitter can't tell what happens to other sizes and patterns" with scenarios {
  set_time_limit(5m)
  two_worlds.run(with_server, worlds => {
    (ann, bo) = (sign_up("ann"), sign_up("bo"))
    path = publish(ann, band(1))
    _ = assign(ann, path, "bo", "S")
    _ = assign(ann, path, "ann", "M")
    _ = worlds.secretly(owner: ann, outsiders: [bo, anonymous()], () => {
      _ = publish(ann, band(1))
      ann.post("{path}/sizes/M/corrections", change("S", "stitches", 2))
    })

    expect revise(bo, path, 1, band(1)).status() == 404
  })
}

test "a knitter can't tell what the designer printed for another size" with scenarios {
  set_time_limit(5m)
  two_worlds.run(with_server, worlds => {
    (ann, bo) = (sign_up("ann"), sign_up("bo"))
    saved = worlds.secretly_either(
      owner: ann,
      outsiders: [bo, anonymous()],
      () => ann.post("/patterns", band(1)),
      () => ann.post("/patterns", band(2)),
    )

    path = "/patterns/{saved.text_at("id")}"
    _ = assign(ann, path, "bo", "S")
    expect bo.post("{path}/sizes/S/corrections", change("S", "stitches", 1)).status() == 201
  })
}

test "a knitter can't tell what a revision does to another size" with scenarios {
  set_time_limit(5m)
  two_worlds.run(with_server, worlds => {
    (ann, bo) = (sign_up("ann"), sign_up("bo"))
    path = publish(ann, band(1))
    _ = assign(ann, path, "bo", "S")
    _ = ann.post("{path}/sizes/M/decisions", change("S", "stitches", 2))
    _ = worlds.secretly_either(
      owner: ann,
      outsiders: [bo, anonymous()],
      () => revise(ann, path, 1, band(1)),
      () => revise(ann, path, 1, resized(band(3), [("M", 1), ("L", 1), ("S", 0)])),
    )

    expect revise(bo, path, 2, band(1)).status() == 404
    expect bo.post("{path}/sizes/S/corrections", change("S", "stitches", 1)).status() == 201
  })
}

test "anyone may ask whether the server is up" with scenarios {
  with_server(() => {
    reply = anonymous().get("/healthz")
    expect reply.status() == 200 and reply.body == "ok"
  })
}
