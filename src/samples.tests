// The patterns that the tests share. The pullover is the one in README.md.
import json
import ./pattern { Entry, Name, Number, Pattern, Printed, Seam }

const example: [u8] = embed "../example.json"

pub fn pullover_json() -> Text { example.utf8() else panic("example.json is text") }

pub fn pullover() -> Pattern { json.decode<Pattern>(example) }

// The same, with each of the eight numbers that all sizes share written once.
pub fn short_pullover_json() -> Text {
  var draft = pullover_json()
  for number in [14, 4, 2, 0, 1] {
    draft = draft.replace("[{number}, {number}, {number}]", "{number}")
  }

  draft
}

// A pattern with very few rows and every kind of number, for tests that send thousands of requests.
pub fn swatch_json(title: Str) -> Text {
  swatch = `{"title":"TITLE","sizes":["S","M"],"gauge":{"stitches":20,"rows":20,"mm":100},`
    + `"pieces":[{"name":"swatch","instructions":[`
    + `{"do":"cast_on","id":"on","stitches":[2,4]},`
    + `{"do":"work","id":"hem","rows":[1,1],"increase":[1,1],"decrease":[1,1],`
    + `"across":{"multiple":[2,2],"plus":[0,0]}},`
    + `{"do":"repeat","id":"once","times":[1,1],"group":[{"id":"a","rows":[1,1]}]},`
    + `{"do":"repeat","id":"grow","until":[3,5],"group":[{"id":"b","rows":[1,1],"increase":[1,1]}]},`
    + `{"do":"bind_off","id":"off","stitches":[3,5]}]}],`
    + `"seams":[{"id":"sew","text":"","edge":["on","hem"],"to":["off"],"ease_mm":1},`
    + `{"id":"slope","edge":["on",{"instruction":"grow","shaped":"this_end"}],`
    + `"to":["on",{"instruction":"grow","shaped":"both_ends"}],"ease_mm":2}]}`
  swatch.replace("TITLE", title)
}

// Every number that the swatch prints: its instruction, its name, its path in the JSON, and its
// values in S and M.
pub const swatch_numbers: List<(Text, Text, Text, (Int, Int))> = [
  ("on", "stitches", "0.stitches", (2, 4)),
  ("hem", "rows", "1.rows", (1, 1)),
  ("hem", "increase", "1.increase", (1, 1)),
  ("hem", "decrease", "1.decrease", (1, 1)),
  ("hem", "multiple", "1.across.multiple", (2, 2)),
  ("hem", "plus", "1.across.plus", (0, 0)),
  ("once", "times", "2.times", (1, 1)),
  ("a", "rows", "2.group.0.rows", (1, 1)),
  ("grow", "until", "3.until", (3, 5)),
  ("b", "rows", "3.group.0.rows", (1, 1)),
  ("b", "increase", "3.group.0.increase", (1, 1)),
  ("off", "stitches", "4.stitches", (3, 5)),
]

pub fn plain_seam(id: Name, edge: [Name], to: [Name], ease_mm: Number = 0) -> Seam {
  Seam {
    id,
    edge: edge.map(name => Entry.plain(name)),
    to: to.map(name => Entry.plain(name)),
    ease_mm,
  }
}

// A body and a set-in sleeve. `cap` and `scoop` are the JSON for those two entries of its seam.
pub fn set_in_json(cap: Str, scoop: Str) -> Text {
  set_in = `{"title":"Set-in","sizes":["S","M"],"gauge":{"stitches":20,"rows":28},"pieces":[`
    + `{"name":"body","instructions":[`
    + `{"do":"cast_on","id":"chest","stitches":[90,90]},`
    + `{"do":"repeat","id":"scoop","times":[5,5],"group":[`
    + `{"id":"scoop-dec","rows":[1,1],"decrease":[2,2]},{"id":"scoop-plain","rows":[1,1]}]},`
    + `{"do":"work","id":"armhole","rows":[46,46]},`
    + `{"do":"bind_off","id":"shoulders"}]},`
    + `{"name":"sleeve","instructions":[`
    + `{"do":"cast_on","id":"arm","stitches":[56,62]},`
    + `{"do":"repeat","id":"cap","times":[19,22],"group":[`
    + `{"id":"cap-dec","rows":[1,1],"decrease":[2,2]},{"id":"cap-plain","rows":[1,1]}]},`
    + `{"do":"bind_off","id":"top"}]}],`
    + `"seams":[{"id":"set-in","ease_mm":25,`
    + `"edge":[CAP,"top",CAP],"to":[SCOOP,"armhole","armhole",SCOOP]}]}`
  set_in.replace("CAP", cap).replace("SCOOP", scoop)
}

pub fn shaped_json(instruction: Str, shaped: Str) -> Text {
  json.object().put("instruction", instruction).put("shaped", shaped).finish()
}

// The same JSON, with the one place that has `from` changed.
pub fn edited(draft: Str, from: Str, to: Str) -> Text {
  expect draft.count(from) == 1
  draft.replace(from, to)
}

// One of the pullover's instructions, as it's written there.
pub const side_json: Str = `{"do": "work", "id": "side", "rows": [84, 84, 90]},`

// The pullover with a new title, and a decrease after its hem.
pub fn waisted_json() -> Text {
  waist = `{"do": "work", "id": "waist", "rows": [1, 1, 1], "decrease": [2, 2, 2]},`
  edited(edited(pullover_json(), "Harbour Pullover", "Harbour II"), side_json, waist + side_json)
}

// The pullover with these instructions in place of `side`.
pub fn with_side(instructions: Str) -> Text { edited(pullover_json(), side_json, instructions) }

// The same pattern with other sizes. Each has a name, and takes its numbers from an old position.
pub fn resized(draft: Str, sizes: [(Name, Int)]) -> Text {
  was = json.decode<Pattern>(draft)
  pieces = was.pieces.map(piece => piece.map((_, printed) => {
    Printed.graded(sizes.map(size => printed.in_size(size.1)))
  }))

  json.encode(Pattern { ..was, sizes: sizes.map(size => size.0), pieces })
}

// The pullover with this JSON for the stitches that its body casts on.
pub fn casting_on(stitches: Str) -> Text { edited(pullover_json(), "[90, 98, 106]", stitches) }

// The smallest pattern with two sizes. Size M casts on that many stitches.
pub fn band(medium: Int) -> Text {
  draft = `{"title":"S","sizes":["S","M"],"gauge":{"stitches":1,"rows":1},"pieces":[`
    + `{"name":"S","instructions":[{"do":"cast_on","id":"S","stitches":[1,MEDIUM]}]}]}`
  draft.replace("MEDIUM", "{medium}")
}
