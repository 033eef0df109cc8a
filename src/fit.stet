// What it means for instructions to fit their stitch counts. Only claims use this, and it shares no
// code with chart.stet, which is proved against it. Each `after_` function gives the stitches that
// are left, or none if something on the way doesn't fit.
import ./chart { Count }
import ./pattern { Instruction, Number, Piece, Work }

pub spec fn after_row(work: Work<Number>, has: Int) -> Int? {
  (increase, decrease) = (work.increase else 0, work.decrease else 0)
  across = work.across else {
    return if has > 0 and decrease <= has { has + increase - decrease } else { none }
  }

  if across.multiple == 0 or decrease > across.multiple { return none }
  repeats = (has - across.plus) / across.multiple
  if repeats < 1 or repeats * across.multiple + across.plus != has { return none }
  has + repeats * (increase - decrease)
}

pub spec fn after_rows(work: Work<Number>, has: Int, rows: Int) -> Int? {
  if rows <= 0 { return has }
  after_row(work, try after_rows(work, has, rows - 1))
}

pub spec fn after_group(group: [Work<Number>], has: Int) -> Int? {
  last = group.last() else return has
  after_rows(last, try after_group(group[..group.size - 1], has), last.rows)
}

pub spec fn after_passes(group: [Work<Number>], has: Int, passes: Int) -> Int? {
  if passes <= 0 { return has }
  after_group(group, try after_passes(group, has, passes - 1))
}

// Whole passes of the group lead from one count to the other, in that many rows.
pub spec fn repeats_to(
  group: [Work<Number>],
  passes: Int,
  starts: Int,
  leaves: Int,
  rows: Int,
) -> Bool {
  passes >= 0
    and after_passes(group, starts, passes) == leaves
    and rows == passes * group.sum(work => work.rows)
}

// The instruction fits the stitches that `count` starts with, and does what `count` says.
pub spec fn fits(instruction: Instruction<Number>, count: Count) -> Bool {
  Count { starts, leaves, rows, .. } = count
  match instruction {
    :cast_on(cast_on) => leaves == starts + cast_on.stitches and rows == 0
    :bind_off(bind_off) => leaves == starts - (bind_off.stitches else starts) and rows == 0
    :work(work) => after_rows(work, starts, work.rows) == leaves and rows == work.rows
    :repeat(repeat) => match repeat.times {
      some(times) => repeats_to(repeat.group, times, starts, leaves, rows)
      none => repeat.until == leaves
        and any passes: Int { repeats_to(repeat.group, passes, starts, leaves, rows) }
    }
  }
}

// The counts are those of the piece's first instructions, worked in order from an empty needle.
pub spec fn fits_so_far(piece: Piece<Number>, counts: [Count]) -> Bool {
  counts.size <= piece.instructions.size and every at, count in counts {
    count.starts == (if at == 0 { 0 } else { counts[at - 1].leaves })
      and count.instruction == piece.instructions[at].id()
      and fits(piece.instructions[at], count)
  }
}

// A size passes over an instruction that works no row and casts on no stitch.
pub spec fn knits_nothing(instruction: Instruction<Number>, count: Count) -> Bool {
  instruction is not :bind_off(_) and count.rows == 0 and count.leaves == count.starts
}

// With that many stitches on the needle, the instruction fits and knits nothing.
pub spec fn is_skipped(instruction: Instruction<Number>, has: Number) -> Bool {
  count = Count { instruction: instruction.id(), starts: has, leaves: has, rows: 0 }
  fits(instruction, count) and knits_nothing(instruction, count)
}

// A bind-off after which nothing is knitted also has to leave no stitches.
pub spec fn all_fits(piece: Piece<Number>, counts: [Count]) -> Bool {
  counts.size == piece.instructions.size
    and fits_so_far(piece, counts)
    and every at, instruction in piece.instructions {
      is_last = every later in at + 1..counts.size {
        knits_nothing(piece.instructions[later], counts[later])
      }

      if instruction is :bind_off(_) and is_last { counts[at].leaves == 0 }
    }
}
