const hem = Place { instruction: "hem", number: :rows }

fn Review.says(edit self, knitter: Str, value: Number) {
  @correct(hem, Correction { id: "{knitter}-{value}", knitter, value, note: "" })
}

// The merged number, which is printed as 14, and whether it's disputed.
fn Review.outcome(self) -> (Int, Bool) { (@number(hem, 14), @is_disputed()) }

test "corrections that agree are folded in, and leave other numbers alone" {
  var review = Review {}
  expect review.outcome() == (14, false)
  review.says("bo", 16)
  review.says("cy", 16)
  expect review.outcome() == (16, false)
  expect review.number(Place { ..hem, number: :plus }, 2) == 2
}

test "corrections that disagree compete, whatever the majority says" {
  var review = Review {}
  for knitter in ["bo", "cy"] { review.says(knitter, 16) }
  review.says("di", each(14, 18))
  expect review.outcome() == (14, true)
}

test "a knitter can change their mind, or withdraw their own correction" {
  var review = Review {}
  review.says("bo", 16)
  review.says("bo", 18)
  expect review.outcome() == (18, false)
  expect not review.withdraw("bo", "bo-16")
  expect not review.withdraw("cy", "bo-18")
  expect review.withdraw("bo", "bo-18")
  expect review.outcome() == (14, false)
}

test "a decision settles the corrections that it names, and the rest compete with it" {
  var review = Review {}
  review.says("bo", 16)
  review.says("cy", 18)
  review.decide(hem, 20, ["bo-16"])
  expect review.outcome() == (20, true)
  review.decide(hem, 20, ["bo-16", "cy-18"])
  expect review.outcome() == (20, false)
  review.says("cy", 18)
  expect review.outcome() == (20, true)
}

test "a decision stands when a knitter corrects its number, or withdraws" {
  var review = Review {}
  review.decide(hem, 20, [])
  review.says("bo", 16)
  expect review.outcome() == (20, true)
  expect review.withdraw("bo", "bo-16")
  expect review.outcome() == (20, false)
}
