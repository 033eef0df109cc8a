import ./review { Reprint }

// Returns a review in which each of these knitters has made that many corrections.
fn review_by(counts: [(Text, Int)]) -> Review {
  var review = Review()
  for (knitter, count) in counts {
    for i in 0..count {
      correction = Correction { id: "{knitter}{i}", knitter, value: 1, note: "" }
      review.correct(Place { instruction: "{i}", number: :rows }, correction)
    }
  }

  review
}

test "a knitter has at most 250 corrections to a size, and a size has at most 1,000" {
  full: List<(Text, Int)> = [("bo", 250), ("cy", 250), ("di", 250), ("ed", 250)]
  check_quotas(review_by(full), "bo")
  expect check_quotas(review_by([("bo", 251)]), "bo") fails error.Error { status: 409, .. }
  expect check_quotas(review_by(full + [("flo", 1)]), "flo") fails error.Error { status: 409, .. }
}

test "corrections that are set aside count toward both limits" {
  var review = review_by([("bo", 250), ("cy", 250), ("di", 250), ("ed", 249)])
  last_printed = Map.of(review.opinions.keys(), place => (place, Number(1)))
  review.revise(Reprint { revision: 2, last_printed, still_printed: Map(), is_stamped: false })
  expect review.opinions.is_empty()

  (knitter, room) = each(("bo", 0), ("flo", 1))
  for i in 0..=room {
    check_quotas(review, knitter)
    correction = Correction { id: "new{i}", knitter, value: 1, note: "" }
    review.correct(Place { instruction: "{i}", number: :rows }, correction)
  }

  expect check_quotas(review, knitter) fails error.Error { status: 409, .. }
}
