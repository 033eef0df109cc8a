import json
import ./pattern { Field, Name, Place }
import ./review { Correction }
import ./samples { plain_seam, pullover, shaped_json }

// The pullover in size M, with these corrections, each by a different knitter.
fn medium(corrections: [(Name, Field, Number)]) -> Sheet {
  var review = Review()
  for at, (instruction, number, value) in corrections {
    correction = Correction { id: "{at}", knitter: "{at}", value, note: "" }
    review.correct(Place { instruction, number }, correction)
  }

  work_out(pullover(), 1, review)
}

expect work_out(pullover(), each(0..3), Review()).verdict == :sound

test "a correction runs through every later instruction" {
  sheet = medium([("body-start", :stitches, 102)])
  expect sheet.verdict == :sound
  expect sheet.knitted[0].counts.map(count => count.starts) == [0, 102, 102, 102, 102]
}

test "a correction that still fits can spoil a seam" {
  sheet = medium([("taper", :until, 72)])
  expect sheet.verdict == :failing
  expect sheet.first_failure
    == Failure { instruction: "set-in", problem: :edges_differ(360.0, 350.0, 0) }
}

test "the first failure is the earliest, and later pieces are still worked out" {
  sheet = medium([("taper", :until, 72), ("hem", :plus, 3)])
  expect sheet.first_failure?.instruction == "hem"
  expect sheet.knitted[1].counts[2].leaves == 72 and sheet.joins.is_empty()
  expect medium([("taper", :until, 71), ("hem", :plus, 3)]).first_failure?.instruction == "hem"
}

test "a size isn't sound while its corrections compete" {
  rivals: List<(Name, Field, Number)> = [("side", :rows, 80), ("side", :rows, 88)]
  expect medium(rivals).verdict == :disputed
  expect medium(rivals + [("hem", :plus, 3)]).verdict == :failing
}

test "of several seams that differ, the first is shown, and only once every piece fits" {
  var draft = pullover()
  for id in ["left", "right"] { draft.seams.push(plain_seam(id, ["hem"], ["side"])) }
  sheet = work_out(draft, 1, Review())
  expect sheet.first_failure?.instruction == "left"
  expect sheet.joins.map(joined => joined.matches) == [true, false, false]

  var review = Review()
  review.decide(Place { instruction: "widen", number: :increase }, 10_000, [])
  expect work_out(draft, 1, review).first_failure
    == Failure { instruction: "widen", problem: :too_many_stitches(10_000) }
}

// The verdict on a pattern of one size with these pieces and this seam, and the seam's two lengths.
fn sewn(pieces: Str, seam: Str) -> Text {
  draft =
    `{"title":"T","sizes":["S"],"gauge":{"stitches":20,"rows":28},"pieces":[PIECES],"seams":[SEAM]}`
  sheet = work_out(
    json.decode<Pattern>(draft.replace("PIECES", pieces).replace("SEAM", seam)),
    0,
    Review(),
  )
  "{sheet.verdict.name} {sheet.joins[0].edge.mm} {sheet.joins[0].to.mm}"
}

// Sews `slant`, which has these numbers, to a band of so many stitches.
fn slant(numbers: Str, shaped: Str, band: Int, ease_mm: Int) -> Text {
  pieces = `{"name":"a","instructions":[{"do":"cast_on","id":"on","stitches":[50]},`
    + `{"do":"work","id":"slant",NUMBERS}]},`
    + `{"name":"b","instructions":[{"do":"cast_on","id":"band","stitches":[BAND]}]}`
  seam = `{"id":"s","edge":[SLANT],"to":["band"],"ease_mm":EASE}`
  sewn(
    pieces.replace("NUMBERS", numbers).replace("BAND", "{band}"),
    seam.replace("SLANT", shaped_json("slant", shaped)).replace("EASE", "{ease_mm}"),
  )
}

test "a slope's width is all the stitches gained or lost at this end, or half if at both" {
  numbers = each(`"rows":[7],"decrease":[1]`, `"rows":[7],"increase":[1]`)
  expect slant(numbers, "this_end", band: 9, ease_mm: 2) == "sound 43.0 45.0"
  expect slant(numbers, "this_end", band: 9, ease_mm: 1) == "failing 43.0 45.0"
  expect slant(numbers, "both_ends", band: 9, ease_mm: 2) == "failing 30.5 45.0"
}

test "a shaped part whose count doesn't change is as long as its rows, and a skipped one adds nothing" {
  shaped = each("this_end", "both_ends")
  expect slant(`"rows":[7]`, shaped, band: 5, ease_mm: 0) == "sound 25.0 25.0"
  expect slant(`"rows":[0],"decrease":[1]`, shaped, band: 0, ease_mm: 0) == "sound 0.0 0.0"
}

fn raglan(id: Str, times: Int) -> Text {
  pairs = `{"do":"repeat","id":"ID","times":[TIMES],"group":[`
    + `{"id":"ID-dec","rows":[1],"decrease":[2]},{"id":"ID-plain","rows":[1]}]}`
  pairs.replace("ID", id).replace("TIMES", "{times}")
}

test "a raglan matches the same slope in two parts, since an edge is added up before it's rounded" {
  var pieces =
    `{"name":"body","instructions":[{"do":"cast_on","id":"chest","stitches":[90]},YOKE]},`
      + `{"name":"sleeve","instructions":[{"do":"cast_on","id":"arm","stitches":[60]},LOWER,UPPER]}`
  var seam = `{"id":"raglan","edge":[YOKE],"to":[LOWER,UPPER]}`
  for (id, times) in [("yoke", 23), ("lower", 10), ("upper", 13)] {
    pieces = pieces.replace(id.upper_ascii(), raglan(id, times))
    seam = seam.replace(id.upper_ascii(), shaped_json(id, "both_ends"))
  }

  expect sewn(pieces, seam) == "sound 200.5 200.5"
}
