// What it means for the edges of a seam to match. Only claims use this, and it shares no code with
// seams.stet, which is proved against it.
import ./chart { Count }
import ./failure { Millimetres }
import ./pattern { Entry, Gauge, Name, Seam }

spec fn named_by(entry: Entry) -> Name {
  match entry {
    :plain(id) => id
    :shaped(part) => part.instruction
  }
}

spec fn count_for(entry: Entry, counts: [Count]) -> Count? {
  counts.first_where(count => count.instruction == named_by(entry))
}

pub spec fn is_made(edge: [Entry], counts: [Count]) -> Bool {
  every entry in edge {
    any count in counts { count.instruction == named_by(entry) }
  }
}

pub spec fn stitches_along(edge: [Entry], counts: [Count]) -> Int {
  edge.sum(entry => match count_for(entry, counts) {
    some(count) if count.rows == 0 =>
      max(count.starts, count.leaves) - min(count.starts, count.leaves)
    else => 0
  })
}

pub spec fn rows_along(edge: [Entry], counts: [Count]) -> Int {
  edge.sum(entry => count_for(entry, counts)?.rows else 0)
}

pub spec fn is_plain(edge: [Entry]) -> Bool {
  every entry in edge { entry is :plain(_) }
}

pub spec fn is_shaped(seam: Seam) -> Bool { not (is_plain(seam.edge) and is_plain(seam.to)) }

pub spec fn edges_match(seam: Seam, gauge: Gauge, counts: [Count]) -> Bool {
  if not is_shaped(seam) { return match_exactly(seam, gauge, counts) }
  gap = nearest_tenths(seam.edge, gauge, counts) - nearest_tenths(seam.to, gauge, counts)
  -10 * seam.ease_mm <= gap <= 10 * seam.ease_mm
}

// A stitch is mm / stitches wide and a row is mm / rows high. This is that, without the fractions.
spec fn match_exactly(seam: Seam, gauge: Gauge, counts: [Count]) -> Bool {
  more_stitches = stitches_along(seam.edge, counts) - stitches_along(seam.to, counts)
  more_rows = rows_along(seam.edge, counts) - rows_along(seam.to, counts)
  gap = more_stitches * gauge.mm * gauge.rows + more_rows * gauge.mm * gauge.stitches
  ease = seam.ease_mm * gauge.stitches * gauge.rows
  -ease <= gap <= ease
}

// The true length of an edge with no shaped part is less than 0.1 mm from `shown`.
pub spec fn measures(shown: Millimetres, edge: [Entry], gauge: Gauge, counts: [Count]) -> Bool {
  across = stitches_along(edge, counts) * gauge.rows
  up = rows_along(edge, counts) * gauge.stitches
  denominator = gauge.stitches * gauge.rows
  (shown.units - 1) * denominator < 10 * (across + up) * gauge.mm < (shown.units + 1) * denominator
}

// A slope has no exact length, so it's counted in whole ticks, of which a millimetre has this many.
pub spec fn ticks_per_mm(gauge: Gauge) -> Int { 100_000 * gauge.stitches * gauge.rows }

// The square root, rounded down.
pub spec fn root(square: Int) -> Int {
  opaque

  claim result >= 0
  claim if square >= 0 { result * result <= square < (result + 1) * (result + 1) }

  if square <= 0 { return 0 }
  below = root(square - 1)
  if (below + 1) * (below + 1) <= square { below + 1 } else { below }
}

// The whole ticks in one entry of an edge.
pub spec fn ticks_in(entry: Entry, gauge: Gauge, count: Count) -> Int {
  (half_stitch, row) = (50_000 * gauge.mm * gauge.rows, 100_000 * gauge.mm * gauge.stitches)
  changed = max(count.starts, count.leaves) - min(count.starts, count.leaves)
  height = count.rows * row
  :shaped(part) = entry else return if count.rows == 0 { 2 * changed * half_stitch } else { height }
  width = (if part.shaped is :both_ends { changed } else { 2 * changed }) * half_stitch
  root(width * width + height * height)
}

pub spec fn ticks_along(edge: [Entry], gauge: Gauge, counts: [Count]) -> Int {
  edge.sum(entry => match count_for(entry, counts) {
    some(count) => ticks_in(entry, gauge, count)
    none => 0
  })
}

pub spec fn nearest_tenths(edge: [Entry], gauge: Gauge, counts: [Count]) -> Int {
  (20 * ticks_along(edge, gauge, counts) + ticks_per_mm(gauge)) / (2 * ticks_per_mm(gauge))
}

// The edge's true length is within 0.051 mm of `shown`, which is the nearest tenth except within
// 0.001 mm of a tie. That length is its whole ticks, and less than one more for each entry.
pub spec fn rounds_to(shown: Millimetres, edge: [Entry], gauge: Gauge, counts: [Count]) -> Bool {
  ticks = ticks_along(edge, gauge, counts)
  (100 * shown.units - 51) * ticks_per_mm(gauge) <= 1_000 * ticks
    and 1_000 * (ticks + edge.size) <= (100 * shown.units + 51) * ticks_per_mm(gauge)
}

pub spec fn is_sewn(seam: Seam, gauge: Gauge, counts: [Count]) -> Bool {
  is_made(seam.edge, counts) and is_made(seam.to, counts) and edges_match(seam, gauge, counts)
}
