// Compares chart.stet with a model that knits one stitch at a time and never divides. The proofs
// show that what passes fits. This also shows that what fits passes, and that the rows are right.
import ./chart
import ./pattern { BindOff, CastOn, Instruction, Number, Piece, Repeat, StitchRepeat, Work }

// Small numbers, so that repeats often fit.
type Few = Int where 0 <= it <= 3
type Many = Int where 0 <= it <= 24

data Rows { count: Few, increase: Few, decrease: Few, across: (Few, Few)? }

type Step =
  | cast_on(Many)
  | bind_off(Few?)
  | work(Rows)
  | times(Few, Rows, Rows)
  | until(Many, Rows, Rows)

type Steps = List<Step> where it.size <= 5

data Stuck {}

// `left` has the stitches that each row left.
type Needle { stitches: Int = 0, left: List<Int> = [] }

fn Needle.finish_row(edit self, stitches: Int) {
  if stitches > 10_000 or @left.size == 5_000 { fail Stuck {} }
  @stitches = stitches
  @left.push(stitches)
}

fn Needle.work(edit self, rows: Rows) {
  for _ in 0..rows.count {
    (width, plus): (Int, Int) = rows.across else (@stitches, 0)
    if width == 0 or rows.decrease > width { fail Stuck {} }
    var waiting = @stitches - plus, made = plus
    loop {
      if waiting < width { fail Stuck {} }
      waiting -= width
      made += width + rows.increase - rows.decrease
      if waiting == 0 { break }
    }

    @finish_row(made)
  }
}

// Tries those steps on that many stitches, to see whether they all fit and knit nothing.
fn passes_over(steps: [Step], stitches: Int) -> Bool {
  var needle = Needle { stitches }
  for step in steps {
    if step is :cast_on(0) { continue }
    needle.follow(step, rest: []) catch _ { return false }
  }

  needle.left.is_empty()
}

fn Needle.follow(edit self, step: Step, rest: [Step]) {
  match step {
    :cast_on(stitches) => @finish_row(@stitches + stitches)
    :bind_off(stitches) => {
      left = @stitches - (stitches else @stitches)
      if left < 0 or (left > 0 and passes_over(rest, left)) { fail Stuck {} }
      @finish_row(left)
    }
    :work(rows) => @work(rows)
    :times(times, first, second) => for _ in 0..times {
      @work(first)
      @work(second)
    }
    :until(target, first, second) => {
      // It keeps knitting even when the count is going the wrong way.
      patience = @stitches + 100
      for _ in 0..patience {
        if @stitches == target { return }
        @work(first)
        @work(second)
      }

      fail Stuck {}
    }
  }
}

fn Rows.written(self) -> Work<Number> {
  across = @across.map(((multiple, plus)) => StitchRepeat<Number> { multiple, plus })
  Work { id: "rows", rows: @count, increase: @increase, decrease: @decrease, across }
}

fn Step.written(self) -> Instruction<Number> {
  match self {
    :cast_on(stitches) => :cast_on(CastOn { id: "on", stitches })
    :bind_off(stitches) => :bind_off(BindOff { id: "off", stitches })
    :work(rows) => :work(rows.written())
    :times(times, first, second) => :repeat(Repeat {
      id: "times",
      group: [first.written(), second.written()],
      times,
      until: none,
    })
    :until(until, first, second) => :repeat(Repeat {
      id: "until",
      group: [first.written(), second.written()],
      times: none,
      until,
    })
  }
}

fn expect_agreement(steps: [Step]) {
  knitted = chart.knit(Piece { name: "piece", instructions: steps.map(step => step.written()) })
  rows = knitted.chart.rows.map(row => Int(row.leaves))
  var needle = Needle {}
  for at, step in steps {
    rows_before = needle.left.size
    needle.follow(step, rest: steps[at + 1..]) catch _ {
      expect knitted.failure is not none and knitted.counts.size == at
      expect rows[..rows_before] == needle.left[..rows_before]
      return
    }

    expect knitted.counts[at].leaves == needle.stitches
  }

  expect knitted.failure is none and rows == needle.left
}

test "a piece agrees with the model" (start: Many, steps: Steps) {
  expect_agreement([Step.cast_on(start)] + steps)
}

test "every small repeat-until agrees with the model" {
  across: (Few, Few)? = each(none, (1, 0), (2, 1), (3, 0))
  shaping = Rows { count: 1, increase: each(0..=2), decrease: each(0..=2), across }
  narrowing = Rows { count: each(0..=1), increase: 0, decrease: 3, across: none }
  for start in 0..=12 {
    for target in 0..=12 {
      expect_agreement([:cast_on(start), :until(target, shaping, narrowing)])
    }
  }
}

test "every short ending after a bind-off agrees with the model" {
  plain = Rows { count: 1, increase: 0, decrease: 0, across: none }
  var endings: List<Step> = [:bind_off(none)]
  for count in 0..=1 {
    rows = Rows { ..plain, count }
    endings.append([:cast_on(count), :bind_off(count), :work(rows)])
    for first in [Rows { ..plain, count: 0 }, Rows { ..plain, increase: 1 }] {
      for end in 0..=2 {
        endings.append([:times(end, first, rows), :until(end, first, rows)])
      }
    }
  }

  start = each(2..=4)
  for first in endings {
    for second in endings {
      expect_agreement([:cast_on(start), :bind_off(2), first, second])
    }
  }
}
