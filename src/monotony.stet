// Why a repeat-until may give up after one pass that doesn't help: more stitches never leave fewer,
// so each pass of a group moves the count the same way as the one before.
import ./fit { after_group, after_passes, after_row, after_rows }
import ./misfit
import ./pattern { Number, Work }

spec fn in_order(low: Int?, high: Int?) -> Bool {
  match (low, high) {
    (some(a), some(b)) => a <= b
    else => true
  }
}

proof fn row_keeps_order(work: Work<Number>, low: Int, high: Int) {
  require low <= high
  claim in_order(after_row(work, low), after_row(work, high))
}

proof fn rows_keep_order(work: Work<Number>, low: Int, high: Int, rows: Int) {
  require low <= high
  claim in_order(after_rows(work, low, rows), after_rows(work, high, rows))

  if rows > 0 {
    rows_keep_order(work, low, high, rows - 1)
    if after_rows(work, low, rows - 1) is some(a) and after_rows(work, high, rows - 1) is some(b) {
      row_keeps_order(work, a, b)
    }
  }
}

proof fn group_keeps_order(group: [Work<Number>], low: Int, high: Int) {
  require low <= high
  claim in_order(after_group(group, low), after_group(group, high))

  if group.last() is some(last) {
    earlier = group[..group.size - 1]
    group_keeps_order(earlier, low, high)
    if after_group(earlier, low) is some(a) and after_group(earlier, high) is some(b) {
      rows_keep_order(last, a, b, last.rows)
    }
  }
}

// If the pass after `done` goes from `from` to `to`, no later one turns back.
pub proof fn never_turns_back(
  group: [Work<Number>],
  has: Int,
  done: Int,
  from: Int,
  to: Int,
  later: Int,
) {
  require 0 <= done < later
  require after_passes(group, has, done) == from, after_group(group, from) == to

  claim if after_passes(group, has, later) is some(left) {
    (from > to or left >= to) and (from < to or left <= to)
  }

  if later > done + 1 {
    never_turns_back(group, has, done, from, to, later - 1)
    if after_passes(group, has, later - 1) is some(left) {
      if from <= left { group_keeps_order(group, from, left) }
      if left <= from { group_keeps_order(group, left, from) }
    }
  }
}
