// A size is reached by its name in a URL, so only a name that works there is stored.
import json
import server/scenarios { TestClient }
import ../main { with_server }
import ../samples { band, edited, pullover_json }
import ./requests { assign, change, publish, revise, sign_up }

fn with_medium_named(name: Str) -> Text { edited(pullover_json(), `"M"`, json.quote(name)) }

test "a size whose name can't go in a path is refused" with scenarios {
  with_server(() => {
    name = each("M\t", "M\n", "M;.")
    reply = sign_up("ann").post("/patterns", pullover_json().replace(`"M"`, json.quote(name)))
    expect reply.status() == 400
    expect reply.text_at("field") == "sizes"
  })
}

test "a size named just U+FFFD is refused, in a new pattern or a revision" with scenarios {
  with_server(() => {
    (ann, draft) = (sign_up("ann"), with_medium_named("\u{fffd}"))
    for refused in [ann.post("/patterns", draft), revise(ann, publish(ann), 1, draft)] {
      expect refused.status() == 400 and refused.text_at("field") == "sizes"
    }
  })
}

test "a size with U+FFFD in a longer name can be opened and corrected" with scenarios {
  with_server(() => {
    (ann, bo, name) = (sign_up("ann"), sign_up("bo"), each("3\u{fffd}", "\u{fffd}\u{fffd}", "½"))
    path = publish(ann, with_medium_named(name))
    expect assign(ann, path, "bo", name).status() == 200
    size = "{path}/sizes/{name.percent_encode()}"
    expect bo.get(size).text_at("size") == name
    expect bo.post("{size}/corrections", change("side", "rows", 80)).status() == 201
  })
}

// The server itself says which paths it can read: any other gets 400, where these would get 404.
fn expect_stored_if_reachable(designer: TestClient, name: Str) {
  size = "sizes/{name.percent_encode()}"
  is_reachable = designer.get("/patterns/none/{size}").status() == 404
  saved = designer.post("/patterns", band(1).replace(`"M"`, json.quote(name)))
  expect saved.status() == if is_reachable { 201 } else { 400 }
  if not is_reachable { return }

  path = "/patterns/{saved.text_at("id")}"
  expect designer.get("{path}/{size}").text_at("size") == name
  expect designer.delete(path).status() == 204
}

test "a size is stored just if its name can go in a path" with scenarios {
  set_time_limit(120s)
  with_server(() => {
    ann = sign_up("ann")
    for code in 0..=160 {
      for dots in ["", ".."] { expect_stored_if_reachable(ann, "{dots}{Char(u8(code))}x") }
    }

    parts = ["", ".", "..", "...", "x", "%2e", ";", "\\"]
    for first in parts[1..] {
      for second in parts {
        for third in parts { expect_stored_if_reachable(ann, "{first}{second}{third}") }
      }
    }
  })
}
