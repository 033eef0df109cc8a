// Storing, listing and deleting a pattern.
import server/scenarios { kill, start }
import ../main { with_server }
import ../samples { edited, pullover_json }
import ./requests { publish, sign_up }

test "a pattern is saved once for each idempotency key, even across a crash" with scenarios {
  with_server(() => {
    ann = sign_up("ann").with_header("idempotency-key", "k")
    first = ann.post("/patterns", pullover_json())
    expect first.status() == 201

    kill()
    start([])
    expect ann.post("/patterns", pullover_json()).text_at("id") == first.text_at("id")
  })
}

test "only its designer can list, read or delete a pattern" with scenarios {
  with_server(() => {
    (ann, bo) = (sign_up("ann"), sign_up("bo"))
    path = publish(ann)
    expect ann.get("/patterns").text_at("patterns.0.title") == "Harbour Pullover"
    expect bo.get("/patterns").int_at("patterns.size") == 0
    expect bo.get(path).status() == 404 and bo.delete(path).status() == 404
    expect ann.delete(path).status() == 204 and ann.get(path).status() == 404
  })
}

test "a malformed pattern is refused, with the number that's wrong" with scenarios {
  with_server(() => {
    ann = sign_up("ann")
    short = ann.post("/patterns", pullover_json().replace("[90, 98, 106]", "[90, 98]"))
    expect short.status() == 400 and short.text_at("field") == "body-start.stitches"
    for bad in ["-1", "10001", "1.5"] {
      expect ann.post("/patterns", pullover_json().replace("106", bad)).status() == 400
    }

    expect ann.post("/patterns", pullover_json().replace("increase", "increse")).status() == 400
  })
}

table Limit | most: Int {
  sizes     | 20
  pieces    | 20
  group     | 50
  seams     | 50
  title     | 200
  text      | 1_000
}

// That many copies of the JSON, with commas between them. Each has its own number in place of N.
fn numbered(count: Int, item: Str) -> Text {
  List.filled_by(count, i => item.replace("N", "{i}")).join(",")
}

// A pattern that has `count` of what this limit is on, and one of everything else.
fn Limit.pattern_with(self, count: Int) -> Text {
  var counts = Map.of(Limit.all, limit => (limit, 1))
  counts[self] = count
  piece = `{"name":"N","instructions":[{"do":"cast_on","id":"on-N","stitches":1}]}`
  draft = `{"title":"TITLE","sizes":[SIZES],"gauge":{"stitches":1,"rows":1},"pieces":[PIECES],`
    + `"seams":[SEAMS]}`
  repeat = `"id":"on-0","stitches":1},`
    + `{"do":"repeat","id":"again","text":"TEXT","times":1,"group":[GROUP]}`
  draft
    .replace(
      "PIECES",
      edited(numbered(counts[:pieces], piece), `"id":"on-0","stitches":1}`, repeat),
    )
    .replace("SIZES", numbered(counts[:sizes], `"N"`))
    .replace("GROUP", numbered(counts[:group], `{"id":"row-N","rows":1}`))
    .replace("SEAMS", numbered(counts[:seams], `{"id":"seam-N","edge":["on-0"],"to":["on-0"]}`))
    .replace("TITLE", "t".repeat(counts[:title]))
    .replace("TEXT", "t".repeat(counts[:text]))
}

test "a pattern may reach each limit, but not pass it" with scenarios {
  with_server(() => {
    (ann, limit) = (sign_up("ann"), each(Limit.all))
    expect ann.post("/patterns", limit.pattern_with(limit.most)).status() == 201
    expect ann.post("/patterns", limit.pattern_with(limit.most + 1)).status() == 400
  })
}
