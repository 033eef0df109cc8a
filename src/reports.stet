// What the designer and the test knitters are sent.
import format
import json { Json }
import server/members { Members }
import ./access { OneSize }
import ./chart { Count, Row }
import ./failure { Explained }
import ./master
import ./pattern { Gauge, Field, Number, Pattern, Piece, Place, Seam }
import ./review { Correction, Opinions, Review }
import ./seams { Join }
import ./sheet { Sheet, Verdict }
import ./stamps

pub data MasterReport is Json {
  id: Text,
  revision: Int,
  stamp: Text,
  pattern: Pattern,
  sizes: List<Outcome>,
  stitch_counts: List<GradedCount>,
  competing: List<Discussion>,
  folded_in: List<Discussion>,
  set_aside: List<PastDiscussion>,
}

pub data Outcome { size: Text, verdict: Verdict, first_failure: Explained?, edges: List<Join> }
pub Outcome is Json { writes_null = true }

// The stitches that an instruction leaves in each size, or null where it wasn't finished.
pub data GradedCount { instruction: Text, leaves: List<Number?> }

// What has been said about one number in one size.
pub data Discussion {
  size: Text,
  instruction: Text,
  number: Field,
  printed: Number,
  merged: Number,
  decision: Number?,
  corrections: List<Signed>,
}

// What had been said about a number when `revision` set it aside.
pub data PastDiscussion {
  size: Text,
  instruction: Text,
  number: Field,
  printed: Number,
  revision: Int,
  decision: Number?,
  corrections: List<Signed>,
}

// `knitter` is their name, which is left out once they've deleted their account.
pub data Signed { id: Text, knitter: Text?, value: Number, note: Text }

pub fn master_report(
  id: Str,
  revision: Int,
  stored: Pattern,
  reviews: [Review],
  members: Members,
) -> MasterReport {
  claim master.is_combined(stored, reviews, result.pattern)
  claim result.stamp == stamps.stamp_of(result.pattern)

  // Each size's verdict was worked out from the very numbers that this pattern shows for it.
  claim result.sizes.size == stored.sizes.size <= reviews.size
  claim every size, shown in result.sizes {
    worked = sheet.work_out(stored, size, reviews[size])
    tells(shown, stored.sizes[size], worked)
      and master.has_size(result.pattern, size, worked.pieces)
  }

  // The designer is shown every correction that competes.
  claim every size, name in stored.sizes {
    shows_rivals(result.competing, name, stored.numbers_in(size), reviews[size])
  }

  // And all that has been set aside.
  claim every size, name in stored.sizes { shows_set_aside(result.set_aside, name, reviews[size]) }

  var sizes = List<Outcome>(), competing = List<Discussion>(), folded_in = List<Discussion>()
  var set_aside = List<PastDiscussion>()
  var stitch_counts = stored.pieces.flat_map(piece => {
    piece.instructions.map(instruction => GradedCount { instruction: instruction.id(), leaves: [] })
  })

  for size, name in stored.sizes {
    invariant sizes.size == size and size <= reviews.size
    invariant every done, shown in sizes {
      sheet.work_out(stored, done, reviews[done]) returns _
        and tells(shown, stored.sizes[done], sheet.work_out(stored, done, reviews[done]))
    }

    worked = sheet.work_out(stored, size, reviews[size])
    sizes.push(outcome(name, worked))
    printed = stored.numbers_in(size)
    competing.append(discussions(name, printed, reviews[size], members, competing: true))
    folded_in.append(discussions(name, printed, reviews[size], members, competing: false))
    set_aside.append(past_discussions(name, reviews[size], members))
    leaves = Map.of(sheet.all_counts(worked.knitted), count => (count.instruction, count.leaves))
    for edit graded in stitch_counts { graded.leaves.push(leaves.get(graded.instruction)) }
  }

  combined = master.combine(stored, reviews)
  prove every size in 0..sizes.size {
    master.has_size(combined, size, sheet.work_out(stored, size, reviews[size]).pieces)
  } by {
    master.combined_has_each_size(
      stored,
      reviews,
      combined,
      size,
      sheet.work_out(stored, size, reviews[size]).pieces,
    )
  }

  MasterReport {
    id,
    revision,
    stamp: stamps.stamp_of(combined),
    pattern: combined,
    sizes,
    stitch_counts,
    competing,
    folded_in,
    set_aside,
  }
}

spec fn tells(shown: Outcome, size: Str, worked: Sheet) -> Bool {
  shown.size == size
    and shown.verdict == worked.verdict
    and shown.first_failure?.instruction == worked.first_failure?.instruction
    and shown.edges == worked.joins
}

pub data SizeReport is Json {
  title: Text,
  revision: Int,
  outcome: format.Flat<Outcome>,
  gauge: Gauge,
  pieces: List<Piece<Number>>,
  seams: List<Seam>,
  stitch_counts: List<Count>,
  rows: List<Row>,
  competing: List<Discussion>,
  folded_in: List<Discussion>,
  set_aside: List<PastDiscussion>,
}

pub fn size_report(one: OneSize, members: Members) -> SizeReport {
  claim result.pieces == one.work_out().pieces
  claim tells(result.outcome.value, one.name(), one.work_out())
  claim shows_set_aside(result.set_aside, one.name(), one.review)

  // Each row of a chart starts with what the last one left, so the charts are sent whole and in
  // order, with the counts that the verdict came from.
  claim result.rows == one.work_out().knitted.flat_map(piece => piece.chart.rows)
  claim result.stitch_counts == sheet.all_counts(one.work_out().knitted)

  (worked, printed) = (one.work_out(), one.printed())
  SizeReport {
    title: one.title(),
    revision: one.revision(),
    outcome: format.Flat(outcome(one.name(), worked)),
    gauge: one.gauge(),
    pieces: worked.pieces,
    seams: one.seams(),
    stitch_counts: sheet.all_counts(worked.knitted),
    rows: worked.knitted.flat_map(piece => piece.chart.rows),
    competing: discussions(one.name(), printed, one.review, members, competing: true),
    folded_in: discussions(one.name(), printed, one.review, members, competing: false),
    set_aside: past_discussions(one.name(), one.review, members),
  }
}

fn outcome(size: Str, worked: Sheet) -> Outcome {
  Outcome {
    size,
    verdict: worked.verdict,
    first_failure: worked.first_failure.map(failure => failure.explained()),
    edges: worked.joins,
  }
}

// The numbers whose corrections compete, or else those that were changed by agreement, in the order
// of the pattern.
fn discussions(
  size: Str,
  printed: Map<Place, Number>,
  review: Review,
  members: Members,
  competing: Bool,
) -> List<Discussion> {
  claim if competing { shows_rivals(result, size, printed, review) }

  printed.filter_map((place, number) => {
    opinions = review.about(place)
    if opinions == Opinions {} or opinions.compete() != competing { return none }
    Discussion {
      size,
      instruction: place.instruction,
      number: place.number,
      printed: number,
      merged: opinions.merged(number),
      decision: opinions.decision,
      corrections: opinions.corrections.map(correction => signed(correction, members)),
    }
  })
}

// Wherever the corrections to a printed number compete, `shown` has them all, with any decision.
spec fn shows_rivals(
  shown: [Discussion],
  size: Str,
  printed: Map<Place, Number>,
  review: Review,
) -> Bool {
  every place, _ in printed {
    if review.about(place).compete() {
      any discussion in shown {
        discussion.size == size and quotes(discussion, place, review.about(place))
      }
    }
  }
}

spec fn quotes(discussion: Discussion, place: Place, opinions: Opinions) -> Bool {
  discussion.instruction == place.instruction
    and discussion.number == place.number
    and discussion.decision == opinions.decision
    and quotes_all(discussion.corrections, opinions.corrections)
}

spec fn quotes_all(quoted: [Signed], corrections: [Correction]) -> Bool {
  quoted.size == corrections.size and every at, made in corrections {
    shown = quoted[at]
    shown.id == made.id and shown.value == made.value and shown.note == made.note
  }
}

fn past_discussions(size: Str, review: Review, members: Members) -> List<PastDiscussion> {
  claim shows_set_aside(result, size, review)

  review.set_aside.map((dropped, entry) => PastDiscussion {
    size,
    instruction: dropped.place.instruction,
    number: dropped.place.number,
    printed: entry.printed,
    revision: dropped.revision,
    decision: entry.opinions.decision,
    corrections: entry.opinions.corrections.map(correction => signed(correction, members)),
  })
}

spec fn shows_set_aside(shown: [PastDiscussion], size: Str, review: Review) -> Bool {
  every dropped, entry in review.set_aside {
    any past in shown {
      past.size == size
        and past.instruction == dropped.place.instruction
        and past.number == dropped.place.number
        and past.revision == dropped.revision
        and past.printed == entry.printed
        and past.decision == entry.opinions.decision
        and quotes_all(past.corrections, entry.opinions.corrections)
    }
  }
}

fn signed(correction: Correction, members: Members) -> Signed {
  Correction { id, knitter, value, note } = correction
  Signed { id, knitter: members.get(knitter)?.name, value, note }
}
