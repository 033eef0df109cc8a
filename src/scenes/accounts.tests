// Joining, the names that a member may have, and deleting an account.
import json
import server/scenarios { TestClient, anonymous, as_user, day, move_clock, wait }
import ../main { with_server }
import ../samples { band, edited, pullover_json }
import ./requests { TestKnit, assign, change, publish, revise, sign_up, test_knit }

fn login_json(name: Str) -> Text {
  json.object().put("name", name).put("password", "a long password").finish()
}

test "a name that's like an email address is refused, and makes no account" with scenarios {
  with_server(() => {
    name = each("bo@example.com", "knit@night", "Bo @ Purl")
    form = "name={name.percent_encode()}&password=a+long+password"
    for refused in [
      anonymous().post("/join", login_json(name)),
      anonymous().post("/join", form, :form),
    ] {
      expect refused.status() == 400 and refused.text_at("field") == "name"
      expect refused.text_at("message") == "name: choose one that isn't like an email address"
    }

    expect anonymous().post("/login", login_json(name)).status() == 401
  })
}

test "joining with no name that can be read is refused as a bad name" with scenarios {
  with_server(() => {
    refused = anonymous().post("/join", each("[", `{}`, `{"name":5}`, `{"name":"a","name":"b@c"}`))
    expect refused.status() == 400 and refused.text_at("error") == "bad_name"
  })
}

test "a member whose name begins with an @ can be given a size" with scenarios {
  with_server(() => {
    (ann, name) = (sign_up("ann"), each("@purl", "@bo@example.com"))
    path = publish(ann)
    joined = anonymous().post("/join", login_json(name))
    expect joined.status() == 200 and assign(ann, path, name, "M").status() == 200
    expect as_user("bo").with_login(joined).get("{path}/sizes/M").status() == 200
  })
}

// Returns false if the name is refused. Otherwise its member can be given a size and open it, and
// then leaves, so that the name is free.
fn joins_and_knits(designer: TestClient, path: Str, name: Str) -> Bool {
  joined = anonymous().post("/join", login_json(name))
  if joined.status() == 400 { return false }
  knitter = as_user("knitter").with_login(joined)
  expect assign(designer, path, name, "M").status() == 200
  expect knitter.get("{path}/sizes/M").status() == 200
  expect knitter.delete("/me").status() == 204
  true
}

test "anyone who joins can be given a size, and can open it" with scenarios {
  set_time_limit(120s)
  with_server(() => {
    ann = sign_up("ann")
    path = publish(ann, band(1))
    (before, after) = (each("", "b", "@"), each("", "o", "o.example"))
    var accepted = 0
    for char in " !\"#$%&'()*+,-./:;<=>?@[\\]^_`\{|}~0Éßİ\u{301}\u{a0}\u{200b}\u{ff20}\u{fffd}🧶".chars {
      if joins_and_knits(ann, path, "{before}{char}{after}") { accepted += 1 }
    }

    expect accepted > 30
  })
}

test "an old session needs the password to delete the account" with scenarios {
  with_server(() => {
    ann = sign_up("ann")
    wait(day)
    expect ann.delete("/me").status() == 403
    expect ann.call("DELETE", "/me", `{"password":"ann password"}`).status() == 204
  })
}

test "a session is old ten minutes after logging in" with scenarios {
  with_server(() => {
    ann = sign_up("ann")
    (age, status) = each((590s, 204), (610s, 403))
    move_clock(age)
    expect ann.delete("/me").status() == status
  })
}

test "a correction stays in the master when its knitter deletes their account" with scenarios {
  with_server(() => {
    TestKnit { ann, bo, path, .. } = test_knit()
    _ = bo.post("{path}/sizes/M/corrections", change("side", "rows", 80))
    expect bo.delete("/me").status() == 204
    wait(1m)
    expect ann.get(path).json_at("pattern.pieces.0.instructions.2.rows") == "[84,80,90]"
    expect not ann.get("{path}/sizes/M").body.contains(`"knitter"`)
    expect ann.get("{path}/knitters").int_at("knitters.size") == 1
  })
}

test "a deleted account doesn't keep its size in the pattern" with scenarios {
  with_server(() => {
    TestKnit { ann, bo, cy, path } = test_knit()
    for knitter in [bo, cy] { expect knitter.delete("/me").status() == 204 }
    expect revise(ann, path, 1, edited(pullover_json(), `"M"`, `"XL"`)).status() == 200
    expect ann.get("{path}/knitters").int_at("knitters.size") == 0
  })
}

test "a deleted account's patterns all go, even if the server fails part of the way"
    with scenarios {
  with_server(() => {
    TestKnit { ann, bo, cy, .. } = test_knit()
    for designer in [ann, ann, cy] { _ = assign(designer, publish(designer), "bo", "S") }
    expect bo.get("/assignments").int_at("assignments.size") == 4
    simulate(() => {
      _ = ann.delete("/me")
      wait(5s)
    })

    _ = ann.delete("/me")  // The first may not have been saved.
    wait(1h)
    expect bo.get("/assignments").int_at("assignments.size") == 1
  })
}
