import json
import ./pattern { CastOn }
import ./samples { edited, pullover, pullover_json }

// Returns what the designer would be told, or "" if the draft is taken.
fn refusal(draft: Pattern) -> Text {
  check_shape(draft) catch e { return e.public_message() }
  ""
}

fn refusal_after(from: Str, to: Str) -> Text {
  refusal(json.decode<Pattern>(pullover_json().replace(from, to)))
}

expect refusal(pullover()) == ""

test "a name means one thing" {
  expect refusal_after(`"M"`, `"S"`).contains("two sizes")
  expect refusal_after(`"sleeve"`, `"body"`).contains("two pieces")
  expect refusal_after(`"id": "even"`, `"id": "hem"`).contains("two instructions")
}

test "every number is given for every size, even inside a group" {
  expect refusal_after("[9, 7, 5]", each("[]", "[9, 7]", "[9, 7, 5, 3]")).contains("even.rows")
  expect refusal_after("[0, 0, 0]", "[0]").contains("cuff.plus")
}

test "a repeat ends in one way" {
  ending = each("", `"until": [60, 70, 80], "times": [1, 1, 1],`)
  expect refusal_after(`"until": [60, 70, 80],`, ending).contains("either times or until")
}

test "a seam joins whole instructions that exist" {
  edge = each(`["collar"]`, `["widen"]`, `["set-in"]`)
  expect refusal_after(`["sleeve-top"]`, edge).contains("must join instructions")
  expect refusal_after(`"set-in"`, `"hem"`).contains("two instructions")
}

test "a pattern has sizes and pieces, and a piece begins by casting on" {
  expect refusal(Pattern { ..pullover(), sizes: [] }).contains("1 to 20 sizes")
  expect refusal(Pattern { ..pullover(), pieces: [] }).contains("1 to 20 pieces")
  expect refusal_after(`"do": "cast_on"`, `"do": "bind_off"`).contains("begin with cast_on")
}

test "a pattern has at most 500 instructions" {
  count = each(500, 501)
  var draft = pullover()
  edit sleeve = draft.pieces[1]
  for i in 11..count {
    sleeve.instructions.push(:cast_on(CastOn { id: "{i}", stitches: :graded([1, 1, 1]) }))
  }

  expect refusal(draft).is_empty() == (count == 500)
}

// Each is an edit to the pullover that spoils it, with the refusal that it gets. They're in the
// order in which a draft is checked.
const faults: List<(Text, Text, Text)> = [
  (`"L"]`, `"L\t"]`, "control character"),
  (`["S",`, `["\ufffd",`, "U+FFFD"),
  (`"M",`, `"M", "M",`, "two sizes"),
  (`"sleeve"`, `"body"`, "two pieces"),
  (`"cast_on", "id": "sleeve-start"`, `"bind_off", "id": "sleeve-start"`, "begin with cast_on"),
  (`"until"`, `"times": 1, "until"`, "either times or until"),
  (`"id": "even"`, `"id": "hem"`, "two instructions"),
  (`["sleeve-top"]`, `["collar"]`, "must join instructions"),
  ("[9, 7, 5]", "[9]", "one number for each size"),
]

test "a draft with several faults is told of the first" {
  first = each(0..faults.size)
  var draft = pullover_json()
  for (from, to, _) in faults[first..] { draft = edited(draft, from, to) }
  expect refusal(json.decode<Pattern>(draft)).contains(faults[first].2)
}
