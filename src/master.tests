import json
import ./review { Correction }
import ./samples { pullover, pullover_json }

fn corrected(place: Place, value: Number) -> Review {
  var review = Review()
  review.correct(place, Correction { id: "c", knitter: "bo", value, note: "" })
  review
}

expect combine(pullover(), List.filled(3, Review())) == pullover()

test "corrections to different sizes land side by side in the master" {
  even = Place { instruction: "even", number: :rows }
  master = combine(pullover(), [corrected(even, 11), Review(), corrected(even, 3)])
  expect master == json.decode<Pattern>(pullover_json().replace("[9, 7, 5]", "[11, 7, 3]"))
}

test "a correction changes one number of one size, wherever it is" {
  before = pullover().numbers()
  (at, size) = (each(0..before.size), each(0..3))
  var reviews = List.filled(3, Review()), expected = copy before
  reviews[size] = corrected(before[at].0, 999)
  var numbers = List.filled_by(3, other => before[at].1.in_size(other))
  numbers[size] = 999
  expected[at].1 = :graded(numbers)
  expect combine(pullover(), reviews).numbers() == expected
}
