// Follows the running stitch count through one piece in one size, a row at a time.
import json { Json }
import ./failure { Failure, Problem }
import ./pattern { Instruction, Name, Number, Piece, Repeat, Work, max_number }

const max_rows = 5_000

// Casting on and binding off each take a row of the chart too.
pub data Row is Json { instruction: Name, starts: Number, leaves: Number }

pub type Chart { pub readonly rows: List<Row> = [] }
  // Each row starts with exactly the stitches that the previous row left.
  claim every at, row in @rows {
    row.starts == if at == 0 { 0 } else { @rows[at - 1].leaves }
  }

// What a whole instruction did. `rows` is the height that it added, so it's 0 for casting on and
// binding off.
pub data Count is Json { instruction: Name, starts: Number, leaves: Number, rows: Int }

// If there's a failure, `counts` ends before its instruction, and `chart` where the knitting
// stopped.
pub data Knitted { chart: Chart, counts: List<Count>, failure: Failure? }

pub fn knit(piece: Piece<Number>) -> Knitted {
  var chart = Chart {}, counts = List<Count>()
  for at, instruction in piece.instructions {
    count = chart.follow(instruction, is_last: at == piece.instructions.size - 1) catch failure {
      return Knitted { chart, counts, failure }
    }

    counts.push(count)
  }

  Knitted { chart, counts, failure: none }
}

// The stitches that are on the needle.
fn Chart.stitches(self) -> Number { @rows.last()?.leaves else 0 }

fn Chart.add_row(edit self, instruction: Name, leaves: Int) {
  if @rows.size >= max_rows {
    fail Failure { instruction, problem: :too_many_rows(max_rows) }
  }

  if leaves > max_number {
    fail Failure { instruction, problem: :too_many_stitches(max_number) }
  }

  @rows.push(Row { instruction, starts: @stitches(), leaves })
}

fn Chart.follow(edit self, instruction: Instruction<Number>, is_last: Bool) -> Count {
  (id, starts, first_row) = (instruction.id(), @stitches(), @rows.size)
  match instruction {
    :cast_on(cast_on) => @add_row(id, starts + cast_on.stitches)
    :bind_off(bind_off) => @bind_off(id, bind_off.stitches else starts, is_last)
    :work(work) => @work(work)
    :repeat(repeat) => @repeat(repeat)
  }

  rows = if instruction is :work(_) | :repeat(_) { @rows.size - first_row } else { 0 }
  Count { instruction: id, starts, leaves: @stitches(), rows }
}

fn Chart.bind_off(edit self, instruction: Name, stitches: Number, is_last: Bool) {
  has = @stitches()
  if stitches > has {
    fail Failure { instruction, problem: :too_few_stitches(has, stitches) }
  }

  if is_last and stitches < has {
    fail Failure { instruction, problem: :stitches_left(has - stitches) }
  }

  @add_row(instruction, has - stitches)
}

fn Chart.work(edit self, work: Work<Number>) {
  for _ in 0..work.rows {
    leaves = work_row(work, @stitches()) catch problem {
      fail Failure { instruction: work.id, problem }
    }

    @add_row(work.id, leaves)
  }
}

// Returns the stitches that one row leaves. A row with no stitch repeat counts as a single repeat
// that's as wide as the row.
fn work_row(work: Work<Number>, has: Number) -> Int {
  (increase, decrease) = (work.increase else 0, work.decrease else 0)
  (width, plus) = match work.across {
    some(across) => (across.multiple, across.plus)
    none => (max(has, 1), 0)
  }

  if width == 0 { fail Problem.empty_repeat }
  if has < width + plus { fail Problem.too_few_stitches(has, width + plus) }
  if (has - plus) % width != 0 { fail Problem.remainder(has, width, plus) }
  if decrease > width { fail Problem.too_many_decreases(decrease, width) }
  has + (has - plus) / width * (increase - decrease)
}

fn Chart.repeat(edit self, repeat: Repeat<Number>) {
  match (repeat.times, repeat.until) {
    (some(times), none) => @repeat_times(repeat.group, times)
    (none, some(target)) => @repeat_until(repeat.id, repeat.group, target)
    else => panic("drafts.check_shape gives a repeat either times or until")
  }
}

fn Chart.work_group(edit self, group: [Work<Number>]) {
  for work in group { @work(work) }
}

fn Chart.repeat_times(edit self, group: [Work<Number>], times: Number) {
  for _ in 0..times { @work_group(group) }
}

// A group always moves the count the same way, so once it's past the target, or no nearer to it,
// more passes wouldn't help.
fn Chart.repeat_until(edit self, instruction: Name, group: [Work<Number>], target: Number) {
  while @stitches() != target {
    from = @stitches()
    @work_group(group)
    to = @stitches()
    if from < target < to or to < target < from {
      fail Failure { instruction, problem: :overshoots(from, to, target) }
    }

    if (target - to).abs() >= (target - from).abs() {
      fail Failure { instruction, problem: :never_reaches(from, to, target) }
    }
  }
}
