import ./pattern { Field, Name, Place }
import ./review { Correction }
import ./samples { plain_seam, pullover }

// The pullover in size M, with these corrections, each by a different knitter.
fn medium(corrections: [(Name, Field, Number)]) -> Sheet {
  var review = Review()
  for at, (instruction, number, value) in corrections {
    correction = Correction { id: "{at}", knitter: "{at}", value, note: "" }
    review.correct(Place { instruction, number }, correction)
  }

  work_out(pullover(), 1, review)
}

expect work_out(pullover(), each(0..3), Review()).verdict == :sound

test "a correction runs through every later instruction" {
  sheet = medium([("body-start", :stitches, 102)])
  expect sheet.verdict == :sound
  expect sheet.knitted[0].counts.map(count => count.starts) == [0, 102, 102, 102, 102]
}

test "a correction that still fits can spoil a seam" {
  sheet = medium([("taper", :until, 72)])
  expect sheet.verdict == :failing
  expect sheet.first_failure
    == Failure { instruction: "set-in", problem: :edges_differ(360.0, 350.0, 0) }
}

test "the first failure is the earliest, and later pieces are still worked out" {
  sheet = medium([("taper", :until, 72), ("hem", :plus, 3)])
  expect sheet.first_failure?.instruction == "hem"
  expect sheet.knitted[1].counts[2].leaves == 72 and sheet.joins.is_empty()
  expect medium([("taper", :until, 71), ("hem", :plus, 3)]).first_failure?.instruction == "hem"
}

test "a size isn't sound while its corrections compete" {
  rivals: List<(Name, Field, Number)> = [("side", :rows, 80), ("side", :rows, 88)]
  expect medium(rivals).verdict == :disputed
  expect medium(rivals + [("hem", :plus, 3)]).verdict == :failing
}

test "of several seams that differ, the first is shown, and only once every piece fits" {
  var draft = pullover()
  for id in ["left", "right"] { draft.seams.push(plain_seam(id, ["hem"], ["side"])) }
  sheet = work_out(draft, 1, Review())
  expect sheet.first_failure?.instruction == "left"
  expect sheet.joins.map(joined => joined.matches) == [true, false, false]

  var review = Review()
  review.decide(Place { instruction: "widen", number: :increase }, 10_000, [])
  expect work_out(draft, 1, review).first_failure
    == Failure { instruction: "widen", problem: :too_many_stitches(10_000) }
}
