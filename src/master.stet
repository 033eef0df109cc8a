// Folds corrections into a pattern. Each size has its own Review, and `reviews` lists them in the
// order of the pattern's sizes.
import ./pattern { Graded, Number, Pattern, Piece, Place }
import ./places
import ./review { Review }

// The pieces as they're knitted in one size, with its corrections.
pub fn pieces_in(draft: Pattern, size: Size, review: Review) -> List<Piece<Number>> {
  // Each number is merged from what was said about its own place, and nothing else changes.
  claim places.line_up(
    draft.pieces,
    result[..],
    (place, printed, number) => size < printed.size
      and number == review.number(place, printed[size]),
  )

  draft.pieces.map(piece => piece.map((place, printed) => review.number(place, printed[size])))
}

// The whole pattern, with every size's corrections.
pub fn combine(draft: Pattern, reviews: [Review]) -> Pattern {
  // Each number is merged from what was said about its own place and size, and nothing else
  // changes.
  claim result == Pattern { ..draft, pieces: result.pieces }
  claim places.line_up(
    draft.pieces,
    result.pieces,
    (place, printed, merged) => is_merged(place, printed, reviews, merged),
  )

  pieces = draft.pieces.map(piece => piece.map((place, printed) => merge(place, printed, reviews)))
  Pattern { ..draft, pieces }
}

fn merge(place: Place, printed: Graded, reviews: [Review]) -> Graded {
  claim result.size == printed.size
  claim every size, number in result { number == reviews[size].number(place, printed[size]) }

  List.filled_by(printed.size, size => reviews[size].number(place, printed[size]))
}

spec fn is_merged(place: Place, printed: Graded, reviews: [Review], merged: Graded) -> Bool {
  merged.size == printed.size <= reviews.size
    and every size, number in merged { number == reviews[size].number(place, printed[size]) }
}

// A correction to one size never changes another size's numbers: however the other reviews change,
// a size whose own review is the same keeps every one of its numbers in the combined pattern.
pub proof fn sizes_are_kept_apart(draft: Pattern, before: [Review], after: [Review], size: Size) {
  require size < before.size and size < after.size
  require identical(before[size], after[size])

  claim if combine(draft, before) returns was {
    if combine(draft, after) returns now {
      places.line_up(
        was.pieces,
        now.pieces,
        (_, earlier, later) => earlier.get(size) == later.get(size),
      )
    }
  }
}
