// Measures the edges that are sewn together, in one size.
import json { Json }
import ./chart { Count }
import ./failure { Millimetres, Problem }
import ./fit
import ./pattern { Edge, Gauge, Name, Seam }

// An edge runs along the stitches that are cast on or bound off, and up the side of other rows.
pub data Span { stitches: Int, rows: Int }

// `mm` is rounded, and is only for showing.
pub data Length { stitches: Int, rows: Int, mm: Millimetres }

pub data Join is Json { seam: Name, edge: Length, to: Length, matches: Bool }

// Returns none if the knitting stopped before it made both edges.
pub fn join(seam: Seam, gauge: Gauge, counts: [Count]) -> Join? {
  claim if result is some(joined) { joined.matches == fit.edges_match(seam, gauge, counts) }
  claim (result is not none) == (fit.is_made(seam.edge, counts) and fit.is_made(seam.to, counts))

  // The lengths that are shown are right, and someone who subtracts them gets the same verdict.
  claim if result is some(joined) {
    fit.measures(joined.edge.mm, seam.edge, gauge, counts)
      and fit.measures(joined.to.mm, seam.to, gauge, counts)
  }

  claim if result is some(joined) {
    joined.matches == ((joined.edge.mm.units - joined.to.mm.units).abs() <= 10 * seam.ease_mm)
  }

  (edge, to) = (try span(seam.edge, counts), try span(seam.to, counts))
  gap = (edge.scaled_mm(gauge) - to.scaled_mm(gauge)).abs()
  Join {
    seam: seam.id,
    edge: edge.length(gauge),
    to: to.length(gauge),
    matches: gap <= seam.ease_mm * scale(gauge),
  }
}

pub fn mismatch(seam: Seam, joined: Join) -> Problem? {
  if joined.matches { none } else { :edges_differ(joined.edge.mm, joined.to.mm, seam.ease_mm) }
}

fn span(edge: Edge, counts: [Count]) -> Span? {
  claim (result is not none) == fit.is_made(edge, counts)
  claim if result is some(total) {
    total.stitches == fit.stitches_along(edge, counts)
      and total.rows == fit.rows_along(edge, counts)
  }

  var total = Span { stitches: 0, rows: 0 }
  for at, id in edge {
    invariant total.stitches == fit.stitches_along(edge[..at], counts)
    invariant total.rows == fit.rows_along(edge[..at], counts)

    count = try counts.first_where(each => each.instruction == id)

    // Without rows, an instruction can only change the count by casting on or binding off.
    if count.rows == 0 { total.stitches += (count.leaves - count.starts).abs() }
    total.rows += count.rows
  }

  total
}

// Lengths are multiplied by this, which makes them whole numbers that compare exactly.
fn scale(gauge: Gauge) -> Int { gauge.stitches * gauge.rows }

fn Span.scaled_mm(self, gauge: Gauge) -> Int {
  (@stitches * gauge.rows + @rows * gauge.stitches) * gauge.mm
}

fn Span.length(self, gauge: Gauge) -> Length {
  tenths = @scaled_mm(gauge).mul_div(10, scale(gauge), :half_up) else panic("an edge is short")
  Length { stitches: @stitches, rows: @rows, mm: Millimetres.units(tenths) }
}
