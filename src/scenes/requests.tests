// The requests that the scenes send, and the test knits that most of them start from.
import json { Json }
import server/scenarios { Reply, TestClient, anonymous, as_user }
import ../samples { pullover_json }
import ./replies { stamp_in }

pub fn sign_up(name: Str) -> TestClient {
  as_user(name).with_login(anonymous().post("/join", "name={name}&password={name}+password", :form))
}

pub fn log_in(name: Str) -> TestClient {
  as_user(name)
    .with_login(anonymous().post("/login", "name={name}&password={name}+password", :form))
}

// Stores a pattern, and returns its path.
pub fn publish(designer: TestClient, draft: Str = pullover_json()) -> Text {
  "/patterns/{designer.post("/patterns", draft).text_at("id")}"
}

pub fn assign(designer: TestClient, path: Str, name: Str, size: Str) -> Reply {
  designer.post("{path}/knitters", json.object().put("name", name).put("size", size).finish())
}

data Change is Json {
  instruction: Text,
  number: Text,
  value: Int,
  note: Text?,
  settles: List<Text>?,
  revision: Int?,
}

// The body of a correction or a decision. It leaves out the fields that aren't given.
pub fn change(
  instruction: Str,
  number: Str,
  value: Int,
  note: Text? = none,
  settles: List<Text>? = none,
  revision: Int? = none,
) -> Text {
  json.encode(Change { instruction, number, value, note, settles, revision })
}

pub fn revise(
  designer: TestClient,
  path: Str,
  revision: Int,
  draft: Str,
  stamp: Text? = none,
) -> Reply {
  var body = json.object().put("revision", revision)
  if stamp is some(seen) { body = body.put("stamp", seen) }
  designer.put(path, body.raw("pattern", draft).finish())
}

// Sends a master's `pattern` with its `revision` and `stamp`.
pub fn send_back(designer: TestClient, path: Str, master: Reply) -> Reply {
  revise(designer, path, master.int_at("revision"), master.json_at("pattern"), stamp_in(master))
}

// Ann's pullover is at `path`. Bo and Cy knit size M.
pub data TestKnit { ann: TestClient, bo: TestClient, cy: TestClient, path: Text }

pub fn test_knit(draft: Str = pullover_json()) -> TestKnit {
  (ann, bo, cy) = (sign_up("ann"), sign_up("bo"), sign_up("cy"))
  path = publish(ann, draft)
  for name in ["bo", "cy"] { _ = assign(ann, path, name, "M") }
  TestKnit { ann, bo, cy, path }
}

// Bo knits M of Ann's pullover, and has cast on 102. Cy knits L, and has worked 96 rows of `side`.
pub fn corrected_knit() -> TestKnit {
  knit = test_knit()
  TestKnit { ann, bo, cy, path } = knit
  _ = assign(ann, path, "cy", "L")
  _ = cy.post("{path}/sizes/L/corrections", change("side", "rows", 96))
  _ = bo.post("{path}/sizes/M/corrections", change("body-start", "stitches", 102, note: "Too snug"))
  knit
}
