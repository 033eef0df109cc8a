// Folds corrections into a pattern. Each size has its own Review, and `reviews` lists them in the
// order of the pattern's sizes.
import ./pattern { Graded, Number, Pattern, Piece, Place }
import ./places
import ./review { Review }

// The pieces as they're knitted in one size, with its corrections.
pub fn pieces_in(draft: Pattern, size: Size, review: Review) -> List<Piece<Number>> {
  claim is_corrected(draft, size, review, result)

  draft.pieces.map(piece => piece.map((place, printed) => review.number(place, printed[size])))
}

// The whole pattern, with every size's corrections.
pub fn combine(draft: Pattern, reviews: [Review]) -> Pattern {
  claim is_combined(draft, reviews, result)

  pieces = draft.pieces.map(piece => piece.map((place, printed) => merge(place, printed, reviews)))
  Pattern { ..draft, pieces }
}

fn merge(place: Place, printed: Graded, reviews: [Review]) -> Graded {
  claim is_merged(place, printed, reviews, result)

  List.filled_by(printed.size, size => reviews[size].number(place, printed[size]))
}

// Each number is merged from what was said about its own place, and nothing else changes.
pub spec fn is_corrected(
  draft: Pattern,
  size: Size,
  review: Review,
  pieces: [Piece<Number>],
) -> Bool {
  places.line_up(draft.pieces, pieces, (place, printed, number) => {
    size < printed.size and number == review.about(place).merged(printed[size])
  })
}

// The same, for all the sizes at once.
pub spec fn is_combined(draft: Pattern, reviews: [Review], combined: Pattern) -> Bool {
  combined == Pattern { ..draft, pieces: combined.pieces }
    and places.line_up(draft.pieces, combined.pieces, (place, printed, merged) => {
      is_merged(place, printed, reviews, merged)
    })
}

spec fn is_merged(place: Place, printed: Graded, reviews: [Review], merged: Graded) -> Bool {
  merged.size == printed.size <= reviews.size
    and every size, number in merged { number == reviews[size].about(place).merged(printed[size]) }
}

// The combined pattern has these pieces in that size, number for number.
pub spec fn has_size(combined: Pattern, size: Int, pieces: [Piece<Number>]) -> Bool {
  places.line_up(combined.pieces, pieces, (_, graded, number) => graded.get(size) == number)
}

// The designer and a size's knitters read the same numbers for it.
pub proof fn combined_has_each_size(
  draft: Pattern,
  reviews: [Review],
  combined: Pattern,
  size: Size,
  pieces: [Piece<Number>],
) {
  require size < reviews.size
  require is_combined(draft, reviews, combined), is_corrected(draft, size, reviews[size], pieces)

  claim has_size(combined, size, pieces)
}

// A correction to one size never changes another size's numbers: however the other reviews change,
// a size whose own review is the same keeps every one of its numbers in the combined pattern.
pub proof fn sizes_are_kept_apart(draft: Pattern, before: [Review], after: [Review], size: Size) {
  require size < before.size and size < after.size
  require identical(before[size], after[size])

  claim if combine(draft, before) returns was {
    if combine(draft, after) returns now {
      places.line_up(was.pieces, now.pieces, (_, earlier, later) => {
        earlier.get(size) == later.get(size)
      })
    }
  }
}
