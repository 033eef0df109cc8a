// Why a bind-off can tell that it's last without knitting what follows: the instructions that a
// size skips leave the stitch count as it was.
import ./chart { Count }
import ./fit { after_group, after_passes }
import ./pattern { Number, Piece, Work }

proof fn empty_group_keeps_count(group: [Work<Number>], has: Int) {
  require every work in group { work.rows == 0 }
  claim after_group(group, has) == has

  if not group.is_empty() { empty_group_keeps_count(group[..group.size - 1], has) }
}

pub proof fn empty_passes_keep_count(group: [Work<Number>], has: Int, passes: Int) {
  require every work in group { work.rows == 0 }
  claim after_passes(group, has, passes) == has

  empty_group_keeps_count(group, has)
  if passes > 0 { empty_passes_keep_count(group, has, passes - 1) }
}

// Each bind-off so far that left stitches has a later instruction that isn't skipped with those.
pub spec fn goes_on(piece: Piece<Number>, counts: [Count]) -> Bool {
  counts.size <= piece.instructions.size and every at, count in counts {
    if piece.instructions[at] is :bind_off(_) and count.leaves > 0 {
      any later in at + 1..piece.instructions.size {
        not fit.is_skipped(piece.instructions[later], count.leaves)
      }
    }
  }
}

pub proof fn last_bind_off_leaves_nothing(piece: Piece<Number>, counts: [Count]) {
  require fit.fits_so_far(piece, counts), counts.size == piece.instructions.size
  require goes_on(piece, counts)

  claim fit.all_fits(piece, counts)

  prove every at in 0..counts.size {
    every later in at + 1..counts.size {
      if every next in at + 1..counts.size {
        fit.knits_nothing(piece.instructions[next], counts[next])
      } {
        fit.is_skipped(piece.instructions[later], counts[at].leaves)
      }
    }
  }
}
