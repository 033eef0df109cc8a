// Measures the edges that are sewn together, in one size.
import json { Json }
import ./chart { Count }
import ./failure { Millimetres, Problem }
import ./fit
import ./pattern { Edge, Gauge, Name, Seam }

// An edge runs along the stitches that are cast on or bound off, and up the side of other rows.
pub data Span { stitches: Size, rows: Size }

// `mm` is rounded, and is only for showing.
pub data Length { stitches: Int, rows: Int, mm: Millimetres }

pub data Join is Json { seam: Name, edge: Length, to: Length, matches: Bool }

// Returns none if the knitting stopped before it made both edges.
pub fn join(seam: Seam, gauge: Gauge, counts: [Count]) -> Join? {
  claim if result is some(joined) { joined.matches == fit.edges_match(seam, gauge, counts) }
  claim (result is not none) == (fit.is_made(seam.edge, counts) and fit.is_made(seam.to, counts))

  // The lengths that are shown are right, and someone who subtracts them gets the same verdict.
  claim if result is some(joined) {
    fit.measures(joined.edge.mm, seam.edge, gauge, counts)
      and fit.measures(joined.to.mm, seam.to, gauge, counts)
  }

  claim if result is some(joined) {
    joined.matches == ((joined.edge.mm.units - joined.to.mm.units).abs() <= 10 * seam.ease_mm)
  }

  (edge, to) = (try span(seam.edge, counts), try span(seam.to, counts))
  longer_by = edge.scaled_mm(gauge) - to.scaled_mm(gauge)
  matches = longer_by.abs() <= seam.ease_mm * scale(gauge)

  proof rounding_keeps_ease(edge.scaled_mm(gauge), to.scaled_mm(gauge), seam.ease_mm, scale(gauge))
  proof rounding_keeps_ease(to.scaled_mm(gauge), edge.scaled_mm(gauge), seam.ease_mm, scale(gauge))

  // Edges that differ are rounded apart, or they might seem to be within their ease.
  (edge_rounding, to_rounding): (Round, Round) = if matches {
    (:half_up, :half_up)
  } else if longer_by > 0 {
    (:ceiling, :floor)
  } else {
    (:floor, :ceiling)
  }

  Join {
    seam: seam.id,
    edge: edge.length(gauge, edge_rounding),
    to: to.length(gauge, to_rounding),
    matches,
  }
}

// Lengths that are within the ease stay so when they're rounded to the nearest tenth, and lengths
// that are past it stay so when they're rounded apart.
proof fn rounding_keeps_ease(one: Int, other: Int, ease_mm: Int, per_mm: Int) {
  require one >= 0, other >= 0, per_mm >= 1

  claim if one - other <= ease_mm * per_mm
      and one.mul_div(10, per_mm, :half_up) is some(a)
      and other.mul_div(10, per_mm, :half_up) is some(b) {
    a - b <= 10 * ease_mm
  }

  claim if one - other > ease_mm * per_mm
      and one.mul_div(10, per_mm, :ceiling) is some(a)
      and other.mul_div(10, per_mm, :floor) is some(b) {
    a - b > 10 * ease_mm
  }
}

pub fn mismatch(seam: Seam, joined: Join) -> Problem? {
  if joined.matches { none } else { :edges_differ(joined.edge.mm, joined.to.mm, seam.ease_mm) }
}

fn span(edge: Edge, counts: [Count]) -> Span? {
  claim (result is not none) == fit.is_made(edge, counts)
  claim if result is some(total) {
    total.stitches == fit.stitches_along(edge, counts)
      and total.rows == fit.rows_along(edge, counts)
  }

  var total = Span { stitches: 0, rows: 0 }
  for at, entry in edge {
    invariant total.stitches == fit.stitches_along(edge[..at], counts)
    invariant total.rows == fit.rows_along(edge[..at], counts)

    id = entry.instruction()
    count = try counts.first_where(each => each.instruction == id)

    // Without rows, an instruction can only change the count by casting on or binding off.
    if count.rows == 0 { total.stitches += (count.leaves - count.starts).abs() }
    total.rows += count.rows
  }

  total
}

// Lengths are multiplied by this, which makes them whole numbers that compare exactly.
fn scale(gauge: Gauge) -> Int { gauge.stitches * gauge.rows }

fn Span.scaled_mm(self, gauge: Gauge) -> Int {
  (@stitches * gauge.rows + @rows * gauge.stitches) * gauge.mm
}

fn Span.length(self, gauge: Gauge, rounding: Round) -> Length {
  tenths = @scaled_mm(gauge).mul_div(10, scale(gauge), rounding) else panic("an edge is short")
  Length { stitches: @stitches, rows: @rows, mm: Millimetres.units(tenths) }
}
