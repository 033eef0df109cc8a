// Why a bind-off can tell that it's last without knitting what follows: the instructions that a
// size skips leave the stitch count as it was.
import ./chart { Count }
import ./fit { after_group, after_passes }
import ./pattern { Number, Piece, Work }

proof fn empty_group_keeps_count(group: [Work<Number>], has: Int) {
  require every work in group { work.rows == 0 }
  claim after_group(group, has) == has

  if not group.is_empty() { empty_group_keeps_count(group[..group.size - 1], has) }
}

pub proof fn empty_passes_keep_count(group: [Work<Number>], has: Int, passes: Int) {
  require every work in group { work.rows == 0 }
  claim after_passes(group, has, passes) == has

  empty_group_keeps_count(group, has)
  if passes > 0 { empty_passes_keep_count(group, has, passes - 1) }
}

// If nothing is knitted after the instruction at `at`, each later one is skipped with what it left.
pub proof fn rest_is_skipped(piece: Piece<Number>, counts: [Count], at: Int, later: Int) {
  require fit.fits_so_far(piece, counts), 0 <= at < later < counts.size
  require every next in at + 1..counts.size {
    fit.knits_nothing(piece.instructions[next], counts[next])
  }

  claim counts[later].leaves == counts[at].leaves
  claim fit.is_skipped(piece.instructions[later], counts[at].leaves)

  if later > at + 1 { rest_is_skipped(piece, counts, at, later - 1) }
}

pub proof fn last_bind_off_is_found(piece: Piece<Number>, counts: [Count]) {
  require fit.fits_so_far(piece, counts), counts.size == piece.instructions.size
  require every at, count in counts {
    if piece.instructions[at] is :bind_off(_) and count.leaves > 0 {
      any later in at + 1..counts.size {
        not fit.is_skipped(piece.instructions[later], count.leaves)
      }
    }
  }

  claim fit.all_fits(piece, counts)

  prove every at in 0..counts.size {
    every later in at + 1..counts.size {
      if every next in at + 1..counts.size {
        fit.knits_nothing(piece.instructions[next], counts[next])
      } {
        fit.is_skipped(piece.instructions[later], counts[at].leaves)
      }
    }
  } by {
    rest_is_skipped(piece, counts, at, later)
  }
}
