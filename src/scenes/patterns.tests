// Storing, listing and deleting a pattern.
import server/scenarios { kill, start }
import ../main { with_server }
import ../samples { pullover_json }
import ./requests { publish, sign_up }

test "a pattern is saved once for each idempotency key, even across a crash" with scenarios {
  with_server(() => {
    ann = sign_up("ann").with_header("idempotency-key", "k")
    first = ann.post("/patterns", pullover_json())
    expect first.status() == 201

    kill()
    start([])
    expect ann.post("/patterns", pullover_json()).text_at("id") == first.text_at("id")
  })
}

test "only its designer can list, read or delete a pattern" with scenarios {
  with_server(() => {
    (ann, bo) = (sign_up("ann"), sign_up("bo"))
    path = publish(ann)
    expect ann.get("/patterns").text_at("patterns.0.title") == "Harbour Pullover"
    expect bo.get("/patterns").int_at("patterns.size") == 0
    expect bo.get(path).status() == 404 and bo.delete(path).status() == 404
    expect ann.delete(path).status() == 204 and ann.get(path).status() == 404
  })
}

test "a malformed pattern is refused, with the number that's wrong" with scenarios {
  with_server(() => {
    ann = sign_up("ann")
    short = ann.post("/patterns", pullover_json().replace("[90, 98, 106]", "[90, 98]"))
    expect short.status() == 400 and short.text_at("field") == "body-start.stitches"
    for bad in ["-1", "10001", "1.5"] {
      expect ann.post("/patterns", pullover_json().replace("106", bad)).status() == 400
    }

    expect ann.post("/patterns", pullover_json().replace("increase", "increse")).status() == 400
  })
}
