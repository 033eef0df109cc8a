// Measures the edges that are sewn together, in one size. Lengths are counted in whole ticks, which
// are tiny parts of a millimetre, and are only rounded to tenths at the end.
import json { Json }
import ./chart { Count }
import ./failure { Millimetres, Problem }
import ./pattern { Edge, Gauge, Name, Seam, ShapedPart }
import ./sewing

// An edge runs along the stitches that are cast on or bound off, and up the side of other rows.
// Only `ticks` takes in the slope of a shaped part.
pub data Span { stitches: Size, rows: Size, ticks: Size }

// `mm` is rounded so that the two of a seam differ by more than its ease just when it doesn't
// match.
pub data Length { stitches: Int, rows: Int, mm: Millimetres }

pub data Join is Json { seam: Name, edge: Length, to: Length, matches: Bool }

// Returns none if the knitting stopped before it made both edges.
pub fn join(seam: Seam, gauge: Gauge, counts: [Count]) -> Join? {
  claim if result is some(joined) { joined.matches == sewing.edges_match(seam, gauge, counts) }
  claim (result is not none)
    == (sewing.is_made(seam.edge, counts) and sewing.is_made(seam.to, counts))

  // The lengths that are shown are right, and someone who subtracts them gets the same verdict.
  claim if result is some(joined) {
    if sewing.is_shaped(seam) {
      sewing.rounds_to(joined.edge.mm, seam.edge, gauge, counts)
        and sewing.rounds_to(joined.to.mm, seam.to, gauge, counts)
    } else {
      sewing.measures(joined.edge.mm, seam.edge, gauge, counts)
        and sewing.measures(joined.to.mm, seam.to, gauge, counts)
    }
  }

  claim if result is some(joined) {
    joined.matches == ((joined.edge.mm.units - joined.to.mm.units).abs() <= 10 * seam.ease_mm)
  }

  // Only `mm` takes in a slope.
  claim if result is some(joined) {
    joined.edge.stitches == sewing.stitches_along(seam.edge, counts)
      and joined.edge.rows == sewing.rows_along(seam.edge, counts)
      and joined.to.stitches == sewing.stitches_along(seam.to, counts)
      and joined.to.rows == sewing.rows_along(seam.to, counts)
  }

  (edge, to) = (try span(seam.edge, gauge, counts), try span(seam.to, gauge, counts))
  longer_by = edge.ticks - to.ticks

  proof rounding_keeps_ease(edge.ticks, to.ticks, seam.ease_mm, ticks_per_mm(gauge))
  proof rounding_keeps_ease(to.ticks, edge.ticks, seam.ease_mm, ticks_per_mm(gauge))

  // A slope is seldom exact, so its seam goes by the nearest tenths. Other seams go by their exact
  // lengths, which are rounded apart if they differ, or they might seem to be within their ease.
  (edge_rounding, to_rounding): (Round, Round) = if has_shaped_part(seam)
      or longer_by.abs() <= seam.ease_mm * ticks_per_mm(gauge) {
    (:half_up, :half_up)
  } else if longer_by > 0 {
    (:ceiling, :floor)
  } else {
    (:floor, :ceiling)
  }

  (edge_length, to_length) = (edge.length(gauge, edge_rounding), to.length(gauge, to_rounding))
  matches = (edge_length.mm.units - to_length.mm.units).abs() <= 10 * seam.ease_mm

  // Subtracting the lengths that are shown gives the right verdict on both kinds of seam. A shaped
  // one shows the nearest tenths, which are what it goes by.
  prove if sewing.is_shaped(seam) {
    edge_length.mm.units == sewing.nearest_tenths(seam.edge, gauge, counts)
      and to_length.mm.units == sewing.nearest_tenths(seam.to, gauge, counts)
  } by {
    rounds_half_up(edge.ticks, ticks_per_mm(gauge))
    rounds_half_up(to.ticks, ticks_per_mm(gauge))
  }

  // Any other is rounded so that it gets the verdict of its exact lengths.
  prove if not sewing.is_shaped(seam) {
    matches == (longer_by.abs() <= seam.ease_mm * ticks_per_mm(gauge))
  }

  Join { seam: seam.id, edge: edge_length, to: to_length, matches }
}

fn has_shaped_part(seam: Seam) -> Bool {
  seam.edge.any(entry => entry is :shaped(_)) or seam.to.any(entry => entry is :shaped(_))
}

// Lengths that are within the ease stay so when they're rounded to the nearest tenth, and lengths
// that are past it stay so when they're rounded apart.
proof fn rounding_keeps_ease(one: Int, other: Int, ease_mm: Int, per_mm: Int) {
  require one >= 0, other >= 0, per_mm >= 1

  claim if one - other <= ease_mm * per_mm
      and one.mul_div(10, per_mm, :half_up) is some(a)
      and other.mul_div(10, per_mm, :half_up) is some(b) {
    a - b <= 10 * ease_mm
  }

  claim if one - other > ease_mm * per_mm
      and one.mul_div(10, per_mm, :ceiling) is some(a)
      and other.mul_div(10, per_mm, :floor) is some(b) {
    a - b > 10 * ease_mm
  }
}

proof fn rounds_half_up(ticks: Int, per_mm: Int) {
  require ticks >= 0, per_mm >= 1

  claim if ticks.mul_div(10, per_mm, :half_up) is some(tenths) {
    tenths == (20 * ticks + per_mm) / (2 * per_mm)
  }
}

pub fn mismatch(seam: Seam, joined: Join) -> Problem? {
  if joined.matches { none } else { :edges_differ(joined.edge.mm, joined.to.mm, seam.ease_mm) }
}

fn span(edge: Edge, gauge: Gauge, counts: [Count]) -> Span? {
  claim (result is not none) == sewing.is_made(edge, counts)
  claim if result is some(total) {
    total.stitches == sewing.stitches_along(edge, counts)
      and total.rows == sewing.rows_along(edge, counts)
      and total.ticks == sewing.ticks_along(edge, gauge, counts)
  }

  claim if result is some(total) and sewing.is_plain(edge) {
    total.ticks == total.stitches * ticks_per_stitch(gauge) + total.rows * ticks_per_row(gauge)
  }

  var total = Span { stitches: 0, rows: 0, ticks: 0 }
  for at, entry in edge {
    invariant total.stitches == sewing.stitches_along(edge[..at], counts)
    invariant total.rows == sewing.rows_along(edge[..at], counts)
    invariant total.ticks == sewing.ticks_along(edge[..at], gauge, counts)
    invariant if sewing.is_plain(edge) {
      total.ticks == total.stitches * ticks_per_stitch(gauge) + total.rows * ticks_per_row(gauge)
    }

    id = entry.instruction()
    count = try counts.first_where(each => each.instruction == id)
    changed = (count.leaves - count.starts).abs()

    // Without rows, an instruction can only change the count by casting on or binding off.
    stitches = if count.rows == 0 { changed } else { 0 }
    total.stitches += stitches
    total.rows += count.rows
    total.ticks += match entry {
      :plain(_) => stitches * ticks_per_stitch(gauge) + count.rows * ticks_per_row(gauge)
      :shaped(part) => slope(part, gauge, count)
    }
  }

  total
}

// The ticks in the straight line from where an instruction starts to where it ends.
fn slope(part: ShapedPart, gauge: Gauge, count: Count) -> Int {
  claim result == sewing.ticks_in(:shaped(part), gauge, count)

  // A slope can't hide length: it's no shorter than its rows, and no longer than its rows and its
  // shaping laid end to end.
  claim result >= count.rows * ticks_per_row(gauge)
  claim result
    <= count.rows * ticks_per_row(gauge)
      + (count.leaves - count.starts).abs() * ticks_per_stitch(gauge)

  changed = (count.leaves - count.starts).abs() * ticks_per_stitch(gauge)
  width = match part.shaped {
    :this_end => changed
    :both_ends => changed / 2
  }

  hypotenuse(width, count.rows * ticks_per_row(gauge))
}

// A row and half a stitch are whole numbers of ticks, so only a slope can be inexact, and then an
// edge of 50 slopes is out by less than 0.0005 mm. sewing.stet defines the same tick for the
// claims.
fn ticks_per_mm(gauge: Gauge) -> Int { gauge.stitches * gauge.rows * min_ticks_per_mm }

const min_ticks_per_mm = 100_000

fn ticks_per_stitch(gauge: Gauge) -> Int { gauge.mm * gauge.rows * min_ticks_per_mm }

fn ticks_per_row(gauge: Gauge) -> Int { gauge.mm * gauge.stitches * min_ticks_per_mm }

// Rounds down. The squares can be too large for `Int.isqrt`.
fn hypotenuse(width: Size, height: Size) -> Int {
  claim result == sewing.root(width * width + height * height)
  claim height <= result <= width + height

  square = i128(width) * width + i128(height) * height
  var low = 0, high = width + height + 1
  while high - low > 1 {
    invariant 0 <= low < high and low * low <= square < high * high

    middle = (low + high) / 2
    if i128(middle) * middle <= square { low = middle } else { high = middle }
  }

  low
}

fn Span.length(self, gauge: Gauge, rounding: Round) -> Length {
  tenths = @ticks.mul_div(10, ticks_per_mm(gauge), rounding) else panic("an edge is short")
  Length { stitches: @stitches, rows: @rows, mm: Millimetres.units(tenths) }
}
