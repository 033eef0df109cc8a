// What the designer and the test knitters are sent.
import format
import json { Json }
import ./access { OneSize }
import ./chart { Count, Row }
import ./failure { Explained }
import ./master
import ./pattern { Gauge, Number, Pattern, Piece, Seam }
import ./review { Review }
import ./seams { Join }
import ./sheet { Sheet, Verdict }

pub data MasterReport is Json {
  id: Text,
  pattern: Pattern,
  sizes: List<Outcome>,
  stitch_counts: List<GradedCount>,
}

pub data Outcome { size: Text, verdict: Verdict, first_failure: Explained?, edges: List<Join> }
pub Outcome is Json { writes_null = true }

// The stitches that an instruction leaves in each size, or null where it wasn't finished.
pub data GradedCount { instruction: Text, leaves: List<Number?> }

pub fn master_report(id: Str, draft: Pattern, reviews: [Review]) -> MasterReport {
  var sizes = List<Outcome>()
  var stitch_counts = draft.pieces.flat_map(piece => {
    piece.instructions.map(instruction => GradedCount { instruction: instruction.id(), leaves: [] })
  })

  for size, name in draft.sizes {
    worked = sheet.work_out(draft, size, reviews[size])
    sizes.push(outcome(name, worked))
    leaves = Map.of(sheet.all_counts(worked.knitted), count => (count.instruction, count.leaves))
    for edit graded in stitch_counts { graded.leaves.push(leaves.get(graded.instruction)) }
  }

  MasterReport { id, pattern: master.combine(draft, reviews), sizes, stitch_counts }
}

pub data SizeReport is Json {
  title: Text,
  outcome: format.Flat<Outcome>,
  gauge: Gauge,
  pieces: List<Piece<Number>>,
  seams: List<Seam>,
  stitch_counts: List<Count>,
  rows: List<Row>,
}

pub fn size_report(one: OneSize) -> SizeReport {
  worked = one.work_out()
  SizeReport {
    title: one.title(),
    outcome: format.Flat(outcome(one.name(), worked)),
    gauge: one.gauge(),
    pieces: worked.pieces,
    seams: one.seams(),
    stitch_counts: sheet.all_counts(worked.knitted),
    rows: worked.knitted.flat_map(piece => piece.chart.rows),
  }
}

fn outcome(size: Str, worked: Sheet) -> Outcome {
  Outcome {
    size,
    verdict: worked.verdict,
    first_failure: worked.first_failure.map(failure => failure.explained()),
    edges: worked.joins,
  }
}
