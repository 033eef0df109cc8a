import ./pattern { BindOff, CastOn, StitchRepeat }

type Step = Instruction<Number>

fn cast_on(stitches: Number) -> Step { :cast_on(CastOn { id: "cast-on", stitches }) }

fn bind_off(stitches: Number?) -> Step { :bind_off(BindOff { id: "bind-off", stitches }) }

fn rows(
  count: Number,
  increase: Number? = none,
  decrease: Number? = none,
  across: (Number, Number)? = none,
) -> Work<Number> {
  repeat = across.map(((multiple, plus)) => StitchRepeat { multiple, plus })
  Work { id: "rows", rows: count, increase, decrease, across: repeat }
}

fn times(count: Number, take group: List<Work<Number>>) -> Step {
  :repeat(Repeat { id: "repeat", group, times: count, until: none })
}

fn until(target: Number, take group: List<Work<Number>>) -> Step {
  :repeat(Repeat { id: "repeat", group, times: none, until: target })
}

fn knitted(take instructions: List<Step>) -> Knitted { knit(Piece { name: "piece", instructions }) }

fn problem(take instructions: List<Step>) -> Problem? { knitted(instructions).failure?.problem }

test "the count runs through every instruction" {
  taper = times(2, [rows(1, increase: 2), rows(2)])
  piece = knitted([cast_on(10), taper, bind_off(3), cast_on(1), bind_off(none)])
  expect piece.failure is none
  expect piece.chart.rows.map(row => row.leaves) == [10, 12, 12, 12, 14, 14, 14, 11, 12, 0]
  expect piece.counts[1] == Count { instruction: "repeat", starts: 10, leaves: 14, rows: 6 }
  expect piece.counts.map(count => count.rows) == [0, 6, 0, 0, 0]
}

test "a decrease in a stitch repeat is made in each repeat" {
  yoke = knitted([cast_on(62), :work(rows(1, decrease: 1, across: (6, 2)))])
  expect yoke.failure is none and yoke.counts[1].leaves == 52
}

test "a stitch repeat has to fit every row, and not just the first" {
  expect problem([cast_on(20), :work(rows(9, across: (4, 2)))]) == :remainder(20, 4, 2)
  piece = knitted([cast_on(8), times(3, [rows(1, across: (4, 0)), rows(1, increase: 2)])])
  expect piece.failure == Failure { instruction: "rows", problem: :remainder(10, 4, 0) }
  expect piece.counts.size == 1 and piece.chart.rows.size == 3
}

test "a repeat that's worked until a count has to land on it" {
  expect knitted([cast_on(40), until(30, [rows(1, decrease: 2), rows(3)])]).counts[1].rows == 20
  expect knitted([cast_on(40), until(40, [rows(1, increase: 2)])]).counts[1].rows == 0
  expect problem([cast_on(40), until(45, [rows(1, increase: 2)])]) == :overshoots(44, 46, 45)
  expect problem([cast_on(40), until(37, [rows(1, decrease: 2)])]) == :overshoots(38, 36, 37)
  expect problem([cast_on(40), until(30, [rows(1, increase: 2)])]) == :never_reaches(40, 42, 30)
  expect problem([cast_on(40), until(30, [rows(each(0, 1))])]) == :never_reaches(40, 40, 30)
}

test "an instruction can't use stitches that aren't there" {
  expect problem([cast_on(4), bind_off(5)]) == :too_few_stitches(4, 5)
  expect problem([cast_on(0), :work(rows(1))]) == :too_few_stitches(0, 1)
  expect problem([cast_on(2), :work(rows(1, across: (4, 2)))]) == :too_few_stitches(2, 6)
  expect problem([cast_on(5), :work(rows(3, decrease: 2))]) == :too_many_decreases(2, 1)
  expect problem([cast_on(4), :work(rows(1, across: (0, 4)))]) == :empty_repeat
}

test "a size skips an instruction that it works 0 times" {
  misfit = rows(1, across: (4, 0))
  expect problem([cast_on(5), :work(Work { ..misfit, rows: 0 }), times(0, [misfit])]) is none
}

test "a piece that ends by binding off leaves nothing on the needle" {
  expect problem([cast_on(10), bind_off(4), bind_off(4)]) == :stitches_left(2)
  expect problem([cast_on(10), bind_off(4), :work(rows(1))]) is none
}

test "a piece has at most 10,000 stitches and 5,000 rows" {
  expect problem([cast_on(10_000), :work(rows(4_999))]) is none
  expect problem([cast_on(10_000), :work(rows(5_000))]) == :too_many_rows(5_000)
  expect problem([cast_on(10_000), cast_on(1)]) == :too_many_stitches(10_000)
  doubling = rows(10_000, increase: 10_000, across: (1, 0))
  expect problem([cast_on(10_000), :work(doubling)]) == :too_many_stitches(10_000)
}

test "a failure is explained in a knitter's words" {
  shown = Failure { instruction: "hem", problem: :remainder(93, 4, 2) }.explained()
  expect shown.problem == "remainder"
  expect shown.message == "A multiple of 4 plus 2 doesn't fit 93 stitches: it leaves 3 over."
}
