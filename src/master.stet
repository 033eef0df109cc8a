// Folds corrections into a pattern. Each size has its own Review, and `reviews` lists them in the
// order of the pattern's sizes.
import ./pattern { Number, Pattern, Piece, Place, Printed }
import ./places
import ./review { Review }

// The pieces as they're knitted in one size, with its corrections.
pub fn pieces_in(stored: Pattern, size: Size, review: Review) -> List<Piece<Number>> {
  claim is_corrected(stored, size, review, result)

  stored.pieces.map(
    piece => piece.map((place, printed) => review.number(place, printed.in_size(size)))
  )
}

// The whole pattern, with every size's corrections.
pub fn combine(stored: Pattern, reviews: [Review]) -> Pattern {
  claim is_combined(stored, reviews, result)

  pieces = stored.pieces.map(piece => piece.map((place, printed) => merge(place, printed, reviews)))
  Pattern { ..stored, pieces }
}

// A number that was written once stays that short, unless the sizes have come to differ.
fn merge(place: Place, printed: Printed, reviews: [Review]) -> Printed {
  claim is_merged(place, printed, reviews, result)

  match printed {
    :graded(numbers) =>
      :graded(List.filled_by(numbers.size, size => reviews[size].number(place, numbers[size])))
    :once(number) => {
      merged = reviews.map(review => review.number(place, number))
      if merged.all(other => other == merged[0]) { :once(merged[0]) } else { :graded(merged) }
    }
  }
}

// Each number is merged from what was said about its own place, and nothing else changes.
pub spec fn is_corrected(
  stored: Pattern,
  size: Size,
  review: Review,
  pieces: [Piece<Number>],
) -> Bool {
  places.line_up(stored.pieces, pieces, (place, printed, number) => {
    printed.get(size) is some(own) and number == review.about(place).merged(own)
  })
}

// The same, for all the sizes at once.
pub spec fn is_combined(stored: Pattern, reviews: [Review], combined: Pattern) -> Bool {
  combined == Pattern { ..stored, pieces: combined.pieces }
    and places.line_up(stored.pieces, combined.pieces, (place, printed, merged) => {
      is_merged(place, printed, reviews, merged)
    })
}

spec fn is_merged(place: Place, printed: Printed, reviews: [Review], merged: Printed) -> Bool {
  has_its_form = match (printed, merged) {
    (:once(_), :once(_)) => true
    (:once(_), :graded(numbers)) => numbers.size == reviews.size
      and any number in numbers { number != numbers[0] }
    (:graded(listed), :graded(numbers)) => numbers.size == listed.size <= reviews.size
    (:graded(_), :once(_)) => false
  }

  has_its_form and every size, review in reviews {
    merged.get(size) == printed.get(size).map(own => review.about(place).merged(own))
  }
}

// The combined pattern has these pieces in that size, number for number.
pub spec fn has_size(combined: Pattern, size: Int, pieces: [Piece<Number>]) -> Bool {
  places.line_up(combined.pieces, pieces, (_, printed, number) => printed.get(size) == number)
}

// The designer and a size's knitters read the same numbers for it.
pub proof fn combined_has_each_size(
  stored: Pattern,
  reviews: [Review],
  combined: Pattern,
  size: Size,
  pieces: [Piece<Number>],
) {
  require size < reviews.size
  require is_combined(stored, reviews, combined), is_corrected(stored, size, reviews[size], pieces)

  claim has_size(combined, size, pieces)
}

// A correction to one size never changes another size's numbers: however the other reviews change,
// a size whose own review is the same keeps every one of its numbers in the combined pattern.
pub proof fn sizes_are_kept_apart(stored: Pattern, before: [Review], after: [Review], size: Size) {
  require size < before.size and size < after.size
  require identical(before[size], after[size])

  claim if combine(stored, before) returns was {
    if combine(stored, after) returns now {
      places.line_up(was.pieces, now.pieces, (_, earlier, later) => {
        earlier.get(size) == later.get(size)
      })
    }
  }
}

// The two are the same, except that `short` may have a number once where `long` repeats it.
pub spec fn is_shortened(long: [Piece<Printed>], short: [Piece<Printed>]) -> Bool {
  places.line_up(long, short, (_, was, now) => match (was, now) {
    (:graded(numbers), :once(number)) => every listed in numbers { listed == number }
    else => was == now
  })
}

pub proof fn shortening_keeps_pieces(
  long: Pattern,
  short: Pattern,
  size: Size,
  review: Review,
  was: [Piece<Number>],
  now: [Piece<Number>],
) {
  require is_shortened(long.pieces, short.pieces)
  require is_corrected(long, size, review, was), is_corrected(short, size, review, now)

  claim now == was

  prove is_corrected(short, size, review, was)
  prove places.line_up(was, now, (_, earlier, later) => earlier == later)
}
