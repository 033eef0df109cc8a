// Works through a whole pattern in one size, and says whether that size is sound.
import ./chart { Count, Knitted }
import ./failure { Failure }
import ./fit
import ./master
import ./misfit
import ./pattern { Number, Pattern, Piece, Printed, Seam }
import ./review { Review }
import ./seams { Join }
import ./sewing

pub type Verdict = sound | disputed | failing

// `knitted` has an item for each of `pieces`. `joins` leaves out a seam whose edges weren't
// reached.
pub data Sheet {
  pieces: List<Piece<Number>>,
  knitted: List<Knitted>,
  joins: List<Join>,
  first_failure: Failure?,
  verdict: Verdict,
}

pub fn work_out(stored: Pattern, size: Size, review: Review) -> Sheet {
  claim master.is_corrected(stored, size, review, result.pieces)
  claim result.knitted.size == result.pieces.size
  claim every at, piece in result.pieces { result.knitted[at] == chart.knit(piece) }
  claim result.pieces == master.pieces_in(stored, size, review)
  claim (result.verdict is :sound) == (result.first_failure is none and not review.is_disputed())
  claim (result.first_failure is none)
    == ((every at, piece in result.pieces { fit.all_fits(piece, result.knitted[at].counts) })
      and every seam in stored.seams {
        sewing.is_sewn(seam, stored.gauge, all_counts(result.knitted))
      })

  claim (result.verdict is :failing) == (result.first_failure is not none)

  // The failure is the first: a seam is only blamed if every piece fits.
  claim if result.first_failure is some(failure) {
    if every at, piece in result.pieces { fit.all_fits(piece, result.knitted[at].counts) } {
      misfit.first_in_seams(
        stored.seams,
        stored.gauge,
        all_counts(result.knitted),
        failure.instruction,
      )
    } else {
      misfit.first_in_pieces(result.pieces, result.knitted, failure.instruction)
    }
  }

  pieces = master.pieces_in(stored, size, review)
  knitted = pieces.map(piece => chart.knit(piece))
  counts = all_counts(knitted)

  // The pieces are knitted in order, and then the seams are sewn in order.
  var first_failure = knitted.first_where(piece => piece.failure is not none)?.failure
  var joins = List<Join>()
  for seam in stored.seams {
    joined = seams.join(seam, stored.gauge, counts) else {
      if first_failure is none { panic("drafts.check_shape finds each edge in the pieces") }
      continue
    }

    if first_failure is none and seams.mismatch(seam, joined) is some(problem) {
      first_failure = Failure { instruction: seam.id, problem }
    }

    joins.push(joined)
  }

  verdict: Verdict = if first_failure is not none {
    :failing
  } else if review.is_disputed() {
    :disputed
  } else {
    :sound
  }

  Sheet { pieces, knitted, joins, first_failure, verdict }
}

// Marking a part as shaped, like any other change to the seams, changes no number and no count.
pub proof fn seams_change_no_stitch(
  stored: Pattern,
  other: List<Seam>,
  size: Size,
  review: Review,
) {
  claim if work_out(stored, size, review) returns was {
    if work_out(Pattern { ..stored, seams: other }, size, review) returns now {
      now.pieces == was.pieces and now.knitted == was.knitted
    }
  }
}

// Writing numbers once, in place of lists that repeat them, changes no count and no verdict.
pub proof fn writing_once_changes_nothing(
  stored: Pattern,
  shorter: List<Piece<Printed>>,
  size: Size,
  review: Review,
) {
  require master.is_shortened(stored.pieces, shorter)

  claim if work_out(stored, size, review) returns was {
    if work_out(Pattern { ..stored, pieces: shorter }, size, review) returns now {
      now.pieces == was.pieces and now.knitted == was.knitted and now.verdict == was.verdict
    }
  }

  short = Pattern { ..stored, pieces: shorter }
  if work_out(stored, size, review) returns was {
    if work_out(short, size, review) returns now {
      master.shortening_keeps_pieces(stored, short, size, review, was.pieces, now.pieces)
    }
  }
}

pub fn all_counts(knitted: [Knitted]) -> List<Count> { knitted.flat_map(piece => piece.counts) }
