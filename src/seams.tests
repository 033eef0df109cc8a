import ./pattern { Number }
import ./samples { plain_seam }

const counts: List<Count> = [
  Count { instruction: "cast-on", starts: 0, leaves: 60, rows: 0 },
  Count { instruction: "taper", starts: 60, leaves: 40, rows: 42 },
  Count { instruction: "neck", starts: 40, leaves: 10, rows: 0 },
  Count { instruction: "band", starts: 10, leaves: 10, rows: 43 },
]

fn joined(edge: [Name], to: [Name], ease_mm: Number = 0) -> Join? {
  join(plain_seam("seam", edge, to, ease_mm), Gauge { stitches: 20, rows: 28 }, counts)
}

test "stitches are sewn to rows by the gauge" {
  expect joined(["cast-on"], ["taper", "taper"]) == Join {
    seam: "seam",
    edge: Length { stitches: 60, rows: 0, mm: 300.0 },
    to: Length { stitches: 0, rows: 84, mm: 300.0 },
    matches: true,
  }

  expect joined(["cast-on"], ["neck", "taper"])?.matches == true
  expect joined(["cast-on"], ["neck"])?.matches == false
}

test "edges may differ by the ease and no more, in either direction" {
  (edge, to) = each(("band", "taper"), ("taper", "band"))  // They differ by a row, or 3.57 mm.
  expect joined([edge], [to], 3)?.matches == false
  expect joined([edge], [to], 4)?.matches == true
  expect joined(["cast-on"], ["neck"], 149)?.matches == false
  expect joined(["cast-on"], ["neck"], 150)?.matches == true
}

test "a gauge may be taken over another length than 10 cm" {
  seam = plain_seam("seam", ["cast-on"], ["band"])
  shown = join(seam, Gauge { stitches: 45, rows: 60, mm: 200 }, counts) else panic("it's made")
  expect mismatch(seam, shown) == :edges_differ(266.7, 143.3, 0)
}

expect joined(["cast-on"], ["taper", "not-reached"]) is none

test "edges that are a hair past their ease aren't shown as within it" {
  // At this gauge a row is 3.03 mm, and these edges differ by one.
  seam = plain_seam("seam", ["taper"], ["band"], ease_mm: 3)
  shown = join(seam, Gauge { stitches: 24, rows: 33 }, counts) else panic("it's made")
  expect mismatch(seam, shown) == :edges_differ(127.2, 130.4, 3)
}
