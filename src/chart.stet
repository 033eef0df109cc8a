// Follows the running stitch count through one piece in one size, a row at a time.
import json { Json }
import ./failure { Failure, Problem }
import ./fit
import ./misfit
import ./monotony
import ./pattern { Instruction, Name, Number, Piece, Repeat, Work, max_number }
import ./skipping

const max_rows = 5_000

// Casting on and binding off each take a row of the chart too.
pub data Row is Json { instruction: Name, starts: Number, leaves: Number }

pub type Chart { pub readonly rows: List<Row> = [] }
  // Each row starts with exactly the stitches that the previous row left.
  claim every at, row in @rows {
    row.starts == if at == 0 { 0 } else { @rows[at - 1].leaves }
  }

// What a whole instruction did. `rows` is the height that it added, so it's 0 for casting on and
// binding off.
pub data Count is Json { instruction: Name, starts: Number, leaves: Number, rows: Int }

// If there's a failure, `counts` ends before its instruction, and `chart` where the knitting
// stopped.
pub data Knitted { chart: Chart, counts: List<Count>, failure: Failure? }

pub fn knit(piece: Piece<Number>) -> Knitted {
  claim fit.fits_so_far(piece, result.counts)
  claim (result.failure is none) == (result.counts.size == piece.instructions.size)
  claim if result.failure is none { fit.all_fits(piece, result.counts) }

  // A failure names an instruction that can't be worked, and all those before it fit.
  claim if result.failure is some(failure) {
    misfit.stops_at(piece, result.counts, failure.instruction)
  }

  var chart = Chart {}, counts = List<Count>()
  for at, instruction in piece.instructions {
    invariant chart.stitches() == if at == 0 { 0 } else { counts[at - 1].leaves }
    invariant chart.rows.size == misfit.rows_used(piece.instructions[..at], counts)

    // Each bind-off only looked ahead, and the lemma below ties that to what was then knitted.
    invariant skipping.goes_on(piece, counts)

    count = chart.follow(instruction, rest: piece.instructions[at + 1..]) catch failure {
      return Knitted { chart, counts, failure }
    }

    counts.push(count)
  }

  proof skipping.last_bind_off_leaves_nothing(piece, counts)
  Knitted { chart, counts, failure: none }
}

// The stitches that are on the needle.
fn Chart.stitches(self) -> Number { @rows.last()?.leaves else 0 }

fn Chart.add_row(edit self, instruction: Name, leaves: Int) {
  if @rows.size >= max_rows {
    fail Failure { instruction, problem: :too_many_rows(max_rows) }
  }

  if leaves > max_number {
    fail Failure { instruction, problem: :too_many_stitches(max_number) }
  }

  @rows.push(Row { instruction, starts: @stitches(), leaves })
}

// `rest` has the instructions that come after this one in its piece.
fn Chart.follow(edit self, instruction: Instruction<Number>, rest: [Instruction<Number>]) -> Count {
  claim if succeeds {
    result.starts == (old self).stitches()
      and result.leaves == @stitches()
      and result.instruction == instruction.id()
      and fit.fits(instruction, result)
      and @rows.size
        == (old @rows).size
          + result.rows
          + if instruction is :cast_on(_) | :bind_off(_) { 1 } else { 0 }
  }

  claim if succeeds and instruction is :bind_off(_) and result.leaves > 0 {
    any later in rest { not fit.is_skipped(later, result.leaves) }
  }

  claim if fails Failure { instruction: id, .. } {
    misfit.instruction_fails(instruction, (old self).stitches(), (old @rows).size, id, rest)
  }

  (id, starts, first_row) = (instruction.id(), @stitches(), @rows.size)
  match instruction {
    :cast_on(cast_on) => @add_row(id, starts + cast_on.stitches)
    :bind_off(bind_off) => @bind_off(id, bind_off.stitches else starts, rest)
    :work(work) => @work(work)
    :repeat(repeat) => @repeat(repeat)
  }

  rows = if instruction is :work(_) | :repeat(_) { @rows.size - first_row } else { 0 }
  Count { instruction: id, starts, leaves: @stitches(), rows }
}

fn Chart.bind_off(edit self, instruction: Name, stitches: Number, rest: [Instruction<Number>]) {
  has = @stitches()
  if stitches > has {
    fail Failure { instruction, problem: :too_few_stitches(has, stitches) }
  }

  left = has - stitches
  if left > 0 and rest.all(later => is_skipped(later, left)) {
    fail Failure { instruction, problem: :stitches_left(left) }
  }

  @add_row(instruction, left)
}

fn is_skipped(instruction: Instruction<Number>, has: Number) -> Bool {
  claim result == fit.is_skipped(instruction, has)

  match instruction {
    :cast_on(cast_on) => cast_on.stitches == 0
    :bind_off(_) => false
    :work(work) => work.rows == 0
    :repeat(repeat) => match repeat.times {
      some(times) => {
        is_empty = repeat.group.all(work => work.rows == 0)
        if is_empty {
          proof skipping.empty_passes_keep_count(repeat.group, has, times)
        }

        times == 0 or is_empty
      }
      none => repeat.until == has
    }
  }
}

fn Chart.work(edit self, work: Work<Number>) {
  claim if succeeds {
    fit.after_rows(work, (old self).stitches(), work.rows) == @stitches()
      and @rows.size == (old @rows).size + work.rows
  }

  claim if fails Failure { instruction: id, .. } {
    misfit.rows_fail(work, (old self).stitches(), (old @rows).size, id)
  }

  for done in 0..work.rows {
    invariant fit.after_rows(work, (old self).stitches(), done) == @stitches()

    leaves = work_row(work, @stitches()) catch problem {
      fail Failure { instruction: work.id, problem }
    }

    @add_row(work.id, leaves)
  }
}

// Returns the stitches that one row leaves. A row with no stitch repeat counts as a single repeat
// that's as wide as the row.
fn work_row(work: Work<Number>, has: Number) -> Int {
  claim if succeeds { fit.after_row(work, has) == result } else { fit.after_row(work, has) is none }

  // No stitch is left over by a repeat, and none is owed.
  claim if succeeds and work.across is some(across) { (has - across.plus) % across.multiple == 0 }
  claim if succeeds { result >= 0 }

  (increase, decrease) = (work.increase else 0, work.decrease else 0)
  (width, plus) = match work.across {
    some(across) => (across.multiple, across.plus)
    none => (max(has, 1), 0)
  }

  if width == 0 { fail Problem.empty_repeat }
  if has < width + plus { fail Problem.too_few_stitches(has, width + plus) }
  if (has - plus) % width != 0 { fail Problem.remainder(has, width, plus) }
  if decrease > width { fail Problem.too_many_decreases(decrease, width) }
  has + (has - plus) / width * (increase - decrease)
}

fn Chart.repeat(edit self, repeat: Repeat<Number>) {
  match (repeat.times, repeat.until) {
    (some(times), none) => @repeat_times(repeat.group, times)
    (none, some(target)) => @repeat_until(repeat.id, repeat.group, target)
    else => panic("drafts.check_shape gives a repeat either times or until")
  }
}

fn Chart.work_group(edit self, group: [Work<Number>]) {
  claim if succeeds {
    fit.after_group(group, (old self).stitches()) == @stitches()
      and @rows.size == (old @rows).size + group.sum(work => work.rows)
  }

  claim if fails Failure { instruction: id, .. } {
    misfit.group_fails(group, (old self).stitches(), (old @rows).size, id)
  }

  for at, work in group {
    invariant fit.after_group(group[..at], (old self).stitches()) == @stitches()

    @work(work)
  }
}

spec fn Chart.has_repeated(self, before: Chart, group: [Work<Number>], passes: Int) -> Bool {
  fit.repeats_to(group, passes, before.stitches(), @stitches(), @rows.size - before.rows.size)
}

fn Chart.repeat_times(edit self, group: [Work<Number>], times: Number) {
  claim if succeeds { @has_repeated(old self, group, times) }
  claim if fails Failure { instruction: id, .. } {
    any done in 0..times {
      misfit.pass_fails(group, (old self).stitches(), (old @rows).size, id, done)
    }
  }

  for passes in 0..times {
    invariant @has_repeated(old self, group, passes)

    @work_group(group)
  }
}

// A group always moves the count the same way, so once it's past the target, or no nearer to it,
// more passes wouldn't help.
fn Chart.repeat_until(edit self, instruction: Name, group: [Work<Number>], target: Number) {
  claim if succeeds {
    @stitches() == target and any passes: Int { @has_repeated(old self, group, passes) }
  }

  claim if fails Failure { instruction: id, .. } {
    misfit.fails_short(group, (old self).stitches(), (old @rows).size, id, target)
      or (id == instruction and misfit.never_lands(group, (old self).stitches(), target))
  }

  spec starts = @stitches()
  spec var done = 0
  while @stitches() != target {
    invariant @has_repeated(old self, group, done)

    from = @stitches()
    prove misfit.misses(group, starts, target, done)
    @work_group(group)
    to = @stitches()

    // No later pass turns back, which is why the two tests below may give up.
    prove every later: Int {
      if later > done and fit.after_passes(group, starts, later) is some(left) {
        (from > to or left >= to) and (from < to or left <= to)
      }
    } by {
      monotony.never_turns_back(group, starts, done, from, to, later)
    }

    spec done += 1
    if from < target < to or to < target < from {
      fail Failure { instruction, problem: :overshoots(from, to, target) }
    }

    if (target - to).abs() >= (target - from).abs() {
      fail Failure { instruction, problem: :never_reaches(from, to, target) }
    }
  }
}
