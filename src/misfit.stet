// What it means for an instruction to be the one that fails. Only claims use this. `has` is the
// stitches on the needle, `used` the rows that the piece has had, and `id` the instruction that's
// blamed. The limits are those in NOTES.md, and are written out so that a slip in the code's shows.
import ./chart { Count, Knitted }
import ./fit
import ./pattern { Gauge, Instruction, Name, Number, Piece, Seam, Work }
import ./sewing

pub spec fn is_too_large(leaves: Int, used: Int) -> Bool { leaves > 10_000 or used >= 5_000 }

// After `done` of these rows, the next one can't be worked.
pub spec fn row_fails(work: Work<Number>, has: Int, used: Int, done: Int) -> Bool {
  left = fit.after_rows(work, has, done) else return false
  leaves = fit.after_row(work, left) else return true
  is_too_large(leaves, used + done)
}

pub spec fn rows_fail(work: Work<Number>, has: Int, used: Int, id: Name) -> Bool {
  id == work.id and any done in 0..work.rows { row_fails(work, has, used, done) }
}

pub spec fn group_fails(group: [Work<Number>], has: Int, used: Int, id: Name) -> Bool {
  any at, work in group {
    fit.after_group(group[..at], has) is some(left)
      and rows_fail(work, left, used + group[..at].sum(earlier => earlier.rows), id)
  }
}

// After `done` whole passes of the group, a row of the next one can't be worked.
pub spec fn pass_fails(group: [Work<Number>], has: Int, used: Int, id: Name, done: Int) -> Bool {
  fit.after_passes(group, has, done) is some(left)
    and group_fails(group, left, used + done * group.sum(work => work.rows), id)
}

pub spec fn misses(group: [Work<Number>], has: Int, target: Int, passes: Int) -> Bool {
  every done in 0..=passes { fit.after_passes(group, has, done) != target }
}

// A row can't be worked on the way to the target.
pub spec fn fails_short(group: [Work<Number>], has: Int, used: Int, id: Name, target: Int) -> Bool {
  any done: Int {
    done >= 0 and misses(group, has, target, done) and pass_fails(group, has, used, id, done)
  }
}

pub spec fn never_lands(group: [Work<Number>], has: Int, target: Int) -> Bool {
  every passes: Int { fit.after_passes(group, has, passes) != target }
}

pub spec fn instruction_fails(
  instruction: Instruction<Number>,
  has: Int,
  used: Int,
  id: Name,
  rest: [Instruction<Number>],
) -> Bool {
  match instruction {
    :cast_on(cast_on) => id == cast_on.id and is_too_large(has + cast_on.stitches, used)
    :bind_off(bind_off) => {
      leaves = has - (bind_off.stitches else has)
      id == bind_off.id
        and (leaves < 0
          or is_too_large(leaves, used)
          or (leaves > 0 and every later in rest { fit.is_skipped(later, leaves) }))
    }
    :work(work) => rows_fail(work, has, used, id)
    :repeat(repeat) => match repeat.times {
      some(times) => any done in 0..times { pass_fails(repeat.group, has, used, id, done) }
      none => repeat.until is some(target)
        and (fails_short(repeat.group, has, used, id, target)
          or (id == repeat.id and never_lands(repeat.group, has, target)))
    }
  }
}

// Casting on and binding off each take a row, though they add no height.
pub spec fn rows_used(done: [Instruction<Number>], counts: [Count]) -> Int {
  counts.sum(count => count.rows) + done.count(each => each is :cast_on(_) | :bind_off(_))
}

// The piece's first instructions fit and give these counts, and the next one fails.
pub spec fn stops_at(piece: Piece<Number>, counts: [Count], id: Name) -> Bool {
  at = counts.size
  at < piece.instructions.size
    and fit.fits_so_far(piece, counts)
    and instruction_fails(
      piece.instructions[at],
      if at == 0 { 0 } else { counts[at - 1].leaves },
      rows_used(piece.instructions[..at], counts),
      id,
      rest: piece.instructions[at + 1..],
    )
}

// `id` is in the first piece that doesn't fit.
pub spec fn first_in_pieces(pieces: [Piece<Number>], knitted: [Knitted], id: Name) -> Bool {
  pieces.size == knitted.size and any at, piece in pieces {
    stops_at(piece, knitted[at].counts, id)
      and every earlier in 0..at { fit.all_fits(pieces[earlier], knitted[earlier].counts) }
  }
}

// `id` is the first seam whose edges differ.
pub spec fn first_in_seams(seams: [Seam], gauge: Gauge, counts: [Count], id: Name) -> Bool {
  any at, seam in seams {
    seam.id == id
      and sewing.is_made(seam.edge, counts)
      and sewing.is_made(seam.to, counts)
      and not sewing.edges_match(seam, gauge, counts)
      and every earlier in seams[..at] { sewing.is_sewn(earlier, gauge, counts) }
  }
}
