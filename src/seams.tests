import ./pattern { Entry, Number, ShapedPart, Shaping }
import ./samples { plain_seam }

const counts: List<Count> = [
  Count { instruction: "cast-on", starts: 0, leaves: 60, rows: 0 },
  Count { instruction: "taper", starts: 60, leaves: 40, rows: 42 },
  Count { instruction: "neck", starts: 40, leaves: 10, rows: 0 },
  Count { instruction: "band", starts: 10, leaves: 10, rows: 43 },
]

fn joined(edge: [Name], to: [Name], ease_mm: Number = 0) -> Join? {
  join(plain_seam("seam", edge, to, ease_mm), Gauge { stitches: 20, rows: 28 }, counts)
}

test "stitches are sewn to rows by the gauge" {
  expect joined(["cast-on"], ["taper", "taper"]) == Join {
    seam: "seam",
    edge: Length { stitches: 60, rows: 0, mm: 300.0 },
    to: Length { stitches: 0, rows: 84, mm: 300.0 },
    matches: true,
  }

  expect joined(["cast-on"], ["neck", "taper"])?.matches == true
  expect joined(["cast-on"], ["neck"])?.matches == false
}

test "edges may differ by the ease and no more, in either direction" {
  (edge, to) = each(("band", "taper"), ("taper", "band"))  // They differ by a row, or 3.57 mm.
  expect joined([edge], [to], 3)?.matches == false
  expect joined([edge], [to], 4)?.matches == true
  expect joined(["cast-on"], ["neck"], 149)?.matches == false
  expect joined(["cast-on"], ["neck"], 150)?.matches == true
}

test "a gauge may be taken over another length than 10 cm" {
  seam = plain_seam("seam", ["cast-on"], ["band"])
  shown = join(seam, Gauge { stitches: 45, rows: 60, mm: 200 }, counts) else panic("it's made")
  expect mismatch(seam, shown) == :edges_differ(266.7, 143.3, 0)
}

expect joined(["cast-on"], ["taper", "not-reached"]) is none

test "edges that are a hair past their ease aren't shown as within it" {
  // At this gauge a row is 3.03 mm, and these edges differ by one.
  seam = plain_seam("seam", ["taper"], ["band"], ease_mm: 3)
  shown = join(seam, Gauge { stitches: 24, rows: 33 }, counts) else panic("it's made")
  expect mismatch(seam, shown) == :edges_differ(127.2, 130.4, 3)
}

fn shaped(instruction: Name, shaping: Shaping = :this_end) -> Entry {
  :shaped(ShapedPart { instruction, shaped: shaping })
}

test "one shaped part, in either edge, has its seam go by the nearest tenths" {
  // These are the same two edges as above, and `band` has no slope.
  (taper, band) = (Entry.plain("taper"), shaped("band"))
  (edge, to) = each((taper, band), (band, taper))
  seam = Seam { id: "seam", edge: [edge], to: [to], ease_mm: 3 }
  shown = join(seam, Gauge { stitches: 24, rows: 33 }, counts) else panic("it's made")
  expect shown.matches and [shown.edge.mm, shown.to.mm].sorted() == [127.3, 130.3]
}

test "rows that land on a tie match themselves, however they're split into shaped parts" {
  // Three rows are 6.25 mm, though one row is 2.0833… mm.
  row = Count { instruction: "row", starts: 9, leaves: 9, rows: 1 }
  seam = Seam {
    id: "seam",
    edge: List.filled(3, shaped("row")),
    to: List.filled(3, Entry.plain("row")),
  }

  expect join(seam, Gauge { stitches: 30, rows: 48 }, [row])?.matches == true
}

// A slow model of an edge's length in floats, written from "Shaped edges" in README.md.
fn modelled_mm(parts: [Part], gauge: Gauge) -> F64 {
  var total = 0.0
  for part in parts {
    changed = F64((part.starts - part.leaves).abs())
    stitches = match part.shaping {
      some(:this_end) => changed
      some(:both_ends) => changed / 2.0
      none => if part.rows == 0 { changed } else { 0.0 }
    }

    width = stitches * F64(gauge.mm) / F64(gauge.stitches)
    height = F64(part.rows) * F64(gauge.mm) / F64(gauge.rows)
    total += (width * width + height * height).sqrt()
  }

  total
}

type Rows = Int where 0 <= it <= 5_000
data Part { starts: Number, leaves: Number, rows: Rows, shaping: Shaping? }
type Parts = List<Part> where 1 <= it.size <= 50

fn expect_as_modelled(parts: Parts, gauge: Gauge) {
  var made = counts, edge = List<Entry>()
  for at, part in parts {
    made.push(Count {
      instruction: "{at}",
      starts: part.starts,
      leaves: part.leaves,
      rows: part.rows,
    })

    edge.push(if part.shaping is some(shaping) { shaped("{at}", shaping) } else { :plain("{at}") })
  }

  shown =
    join(Seam { id: "seam", edge, to: [shaped("taper")] }, gauge, made) else panic("it's made")
  expect (F64(shown.edge.mm.units) / 10.0 - modelled_mm(parts, gauge)).abs() <= 0.051
}

test "an edge of a shaped seam is as long as a model in floats says" (parts: Parts, gauge: Gauge) {
  expect_as_modelled(parts, gauge)
}

test "the longest slopes are measured as finely, at the ends of the gauge's range" {
  gauge = Gauge { stitches: each(1, 1_000), rows: each(1, 1_000), mm: each(1, 1_000) }
  part = Part { starts: 10_000, leaves: 0, rows: 5_000, shaping: each(Shaping.all) }
  expect_as_modelled(List.filled(50, part), gauge)
}
