// How the scenes read what the server sends.
import json { Json }
import server/scenarios { Reply }

pub fn verdicts(master: Reply) -> List<Text> {
  List.filled_by(master.int_at("sizes.size"), i => master.text_at("sizes.{i}.verdict"))
}

pub fn stamp_in(master: Reply) -> Text { master.text_at("stamp") }

// A number of one of the body's instructions in every size, such as "0.stitches".
pub fn in_body(master: Reply, at: Str) -> Text {
  master.json_at("pattern.pieces.0.instructions.{at}")
}

// The entries of `rows` or `stitch_counts`, each as in "hem 90-90".
pub fn stitches_in(reply: Reply, list: Str) -> List<Text> {
  List.filled_by(reply.int_at("{list}.size"), i => {
    at = "{list}.{i}"
    (starts, leaves) = (reply.int_at("{at}.starts"), reply.int_at("{at}.leaves"))
    "{reply.text_at("{at}.instruction")} {starts}-{leaves}"
  })
}

// A size's verdict, and the stitches, rows and length of both edges of its first seam. `at` leads
// to that size in the reply.
pub fn sewn(reply: Reply, at: Str) -> Text {
  [edge, to] = ["edge", "to"].map(side => {
    ["stitches", "rows", "mm"].map(field => reply.json_at("{at}edges.0.{side}.{field}")).join(" ")
  }) else panic("a seam has two edges")

  "{reply.text_at("{at}verdict")}: {edge} to {to}"
}

// An entry of `competing`, `folded_in` or `set_aside`. The first two have `merged`, and the last
// has `revision`.
pub data Listed {
  size: Text,
  instruction: Text,
  number: Text,
  printed: Int,
  merged: Int? = none,
  revision: Int? = none,
  decision: Int?,
  corrections: List<Quoted>,
}

pub Listed is Json { null_is_none = false }

pub data Quoted { id: Text, knitter: Text, value: Int }

pub fn listed(reply: Reply, list: Str) -> List<Listed> {
  json.decode<List<Listed>>(reply.json_at(list))
}

// The entries under `set_aside`, each in a line, with the values of its corrections.
pub fn set_aside(reply: Reply) -> List<Text> {
  listed(reply, "set_aside").map(entry => {
    Listed { size, instruction, number, printed, .. } = entry
    revision = entry.revision else panic("a revision set it aside")
    values = entry.corrections.map(correction => correction.value)
    "{size} {instruction} {number} {printed} in {revision}: {values}"
  })
}
