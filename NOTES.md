# Notes

## Open questions
SPEC.md is a short brief, so these were decided without its owner.

- **Does a correction wait for the designer?** No. It's folded in at once, unless it disagrees with another correction to the same number, or with the designer's decision about it. Then they compete, and the number is the designer's own. There's no majority vote.
- **Which repeats have to fit?** Both kinds: a stitch repeat across a row ("a multiple of 4 plus 2"), and a group of rows that's repeated until a stitch count is reached.
- **Is a size sound while its corrections compete?** No. It's "disputed", even if its numbers work.
- **Can a pattern's instructions be rewritten?** No, only its numbers can change, so a correction never lands on another instruction than its knitter saw. A rewrite is a new pattern.

## Rules that must always hold
1. A correction to one size never changes another size's numbers.
2. Each row starts with exactly the stitches that the previous row left.
3. A size is marked sound only when its repeats fit its stitch counts without a remainder.
4. A size is marked sound only when the edges that I sew together have matching lengths.
5. A test knitter sees and corrects only their own size, and a stranger sees nothing of my pattern.
6. Nobody's correction is lost or silently beaten by another's. If they disagree, the designer sees both.
