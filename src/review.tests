const hem = Place { instruction: "hem", number: :rows }

fn Review.says(edit self, knitter: Str, value: Number) {
  @correct(hem, Correction { id: "{knitter}-{value}", knitter, value, note: "" })
}

// The merged number, which is printed as 14, and whether it's disputed.
fn Review.outcome(self) -> (Int, Bool) { (@number(hem, 14), @is_disputed()) }

test "corrections that agree are folded in, and leave other numbers alone" {
  var review = Review {}
  expect review.outcome() == (14, false)
  review.says("bo", 16)
  review.says("cy", 16)
  expect review.outcome() == (16, false)
  expect review.number(Place { ..hem, number: :plus }, 2) == 2
}

test "corrections that disagree compete, whatever the majority says" {
  var review = Review {}
  for knitter in ["bo", "cy"] { review.says(knitter, 16) }
  review.says("di", each(14, 18))
  expect review.outcome() == (14, true)
}

test "a knitter can change their mind, or withdraw their own correction" {
  var review = Review {}
  review.says("bo", 16)
  review.says("bo", 18)
  expect review.outcome() == (18, false)
  expect not review.withdraw("bo", "bo-16")
  expect not review.withdraw("cy", "bo-18")
  expect review.withdraw("bo", "bo-18")
  expect review.outcome() == (14, false)
}

test "a decision settles the corrections that it names, and the rest compete with it" {
  var review = Review {}
  review.says("bo", 16)
  review.says("cy", 18)
  review.decide(hem, 20, ["bo-16"])
  expect review.outcome() == (20, true)
  review.decide(hem, 20, ["bo-16", "cy-18"])
  expect review.outcome() == (20, false)
  review.says("cy", 18)
  expect review.outcome() == (20, true)
}

test "a decision stands when a knitter corrects its number, or withdraws" {
  var review = Review {}
  review.decide(hem, 20, [])
  review.says("bo", 16)
  expect review.outcome() == (20, true)
  expect review.withdraw("bo", "bo-16")
  expect review.outcome() == (20, false)
}

// Revises a pattern whose only number is the hem's 14 rows.
fn Review.reprint(edit self, revision: Int, rows: Number?) {
  last_printed = Map.of_pairs([(hem, Number(14))])
  var still_printed = Map<Place, Number>()
  if rows is some(value) { still_printed[hem] = value }
  @revise(Reprint { revision, last_printed, still_printed, is_stamped: false })
}

test "printing the same value leaves all as it was" {
  var review = Review {}
  review.says("bo", 16)
  if each(true, false) { review.decide(hem, 20, []) }
  before = copy review
  review.reprint(2, 14)
  expect review == before
}

test "printing another value decides it, and closes no correction" {
  var review = Review {}
  review.says("bo", 16)
  if each(true, false) { review.decide(hem, 20, []) }
  (value, is_disputed) = each((Number(16), false), (Number(18), true))
  review.reprint(2, value)
  expect review.about(hem).decision == value and review.about(hem).corrections.size == 1
  expect review.outcome() == (value, is_disputed)
}

test "a number whose only correction was withdrawn is neither decided nor set aside" {
  var review = Review {}
  review.says("bo", 16)
  expect review.withdraw("bo", "bo-16")
  review.reprint(2, each(some(18), none))
  expect review == Review {}
}

test "what's set aside counts for nothing, and only a withdrawal changes it" {
  var review = Review {}
  review.says("bo", 16)
  review.says("cy", 18)
  said = copy review.about(hem)
  review.reprint(2, none)
  expect review.outcome() == (14, false)

  review.says("bo", 20)
  review.decide(hem, 20, ["bo-16", "cy-18"])
  review.reprint(3, 22)
  review.reprint(4, none)
  (first, second) = (Dropped { revision: 2, place: hem }, Dropped { revision: 4, place: hem })
  expect review.set_aside.keys() == [first, second]
  expect review.set_aside[first] == SetAside { printed: 14, opinions: said }

  expect not review.withdraw("bo", "cy-18")
  expect review.withdraw("bo", "bo-16") and review.withdraw("bo", "bo-20")
  expect review.aside(first).corrections.map(correction => correction.id) == ["cy-18"]
  expect review.withdraw("cy", "cy-18")
  expect review.set_aside.keys() == [second] and review.aside(second) == Opinions { decision: 22 }
}
