// Folds corrections into a pattern. Each size has its own Review, and `reviews` lists them in the
// order of the pattern's sizes.
import ./pattern { Graded, Number, Pattern, Piece, Place }
import ./review { Review }

// The pieces as they're knitted in one size, with its corrections.
pub fn pieces_in(draft: Pattern, size: Size, review: Review) -> List<Piece<Number>> {
  draft.pieces.map(piece => piece.map((place, printed) => review.number(place, printed[size])))
}

// The whole pattern, with every size's corrections.
pub fn combine(draft: Pattern, reviews: [Review]) -> Pattern {
  pieces = draft.pieces.map(piece => piece.map((place, printed) => merge(place, printed, reviews)))
  Pattern { ..draft, pieces }
}

fn merge(place: Place, printed: Graded, reviews: [Review]) -> Graded {
  claim result.size == printed.size
  claim every size, number in result { number == reviews[size].number(place, printed[size]) }

  List.filled_by(printed.size, size => reviews[size].number(place, printed[size]))
}

// A correction to one size never changes another size's numbers: however the other reviews change,
// a size whose own review is the same keeps its number.
pub proof fn sizes_are_kept_apart(
  place: Place,
  printed: Graded,
  before: [Review],
  after: [Review],
  size: Size,
) {
  require size < printed.size and before.size == printed.size and after.size == printed.size
  require identical(before[size], after[size])

  claim if merge(place, printed, before) returns was {
    if merge(place, printed, after) returns now { now[size] == was[size] }
  }
}
