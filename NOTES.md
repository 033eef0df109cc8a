# Notes

## Open questions
SPEC.md is a short brief, so these were decided without its owner.

- **Does a correction wait for the designer?** No. It's folded in at once, unless it disagrees with another correction to the same number, or with the designer's decision about it. Then they compete, and the number is the designer's own. There's no majority vote.
- **Which repeats have to fit?** Both kinds: a stitch repeat across a row ("a multiple of 4 plus 2"), and a group of rows that's repeated until a stitch count is reached.
- **Is a size sound while its corrections compete?** No. It's "disputed", even if its numbers work.
- **Can a pattern's instructions be rewritten?** No, only its numbers can change, so a correction never lands on another instruction than its knitter saw. A rewrite is a new pattern.
- **Is a shaped edge measured along its slope?** No, only by its rows, since a pattern doesn't say at which edge its stitches are added or removed. So a size can be sound though a sloped edge is much longer than the straight one that it's sewn to. Measuring slopes would need each instruction to say that.
- **May a `text` hold other sizes' numbers?** It's shown to every size as it's written, so "Cast on 90 (98, 106)" shows each knitter all three. The alternative is a text for each size.
- **Does a member have to agree to knit?** No. Any member can put a pattern, with a title of their choosing, in anyone's assignments, and again after they leave. The alternative is an invitation that they accept.
- **What becomes of a correction when its knitter leaves or changes size?** It still counts, and they can no longer withdraw it. The designer can only close it by a decision on that number, which is never removed. The alternatives are to let them withdraw it, or to let the designer dismiss it without deciding.
- **May anyone join?** Yes, and nothing limits how often a member calls. One account can store some 400 MB, a correction rewrites up to 600 KB, and a pattern of a few KB can have a reply of 28 MB. A public server would need invitations, rate limits or smaller quotas.
- **May a size be called "S/M"?** No, a name has no slash, so it has to be "S-M". Allowing it would have clients send `S%2FM`.

## Rules that must always hold
1. A correction to one size never changes another size's numbers.
2. Each row starts with exactly the stitches that the previous row left.
3. A size is marked sound only when its repeats fit its stitch counts without a remainder.
4. A size is marked sound only when the edges that I sew together have matching lengths.
5. A test knitter sees and corrects only their own size, and a stranger sees nothing of my pattern.
6. Nobody's correction is lost or silently beaten by another's. If they disagree, the designer sees both.
7. Nobody alters a correction that isn't theirs, or makes one in another's name. Only I make or change a decision, and nothing removes one.
8. Deleting an account doesn't hold up other people's writes: no write removes more than one pattern, or more than 1,000 assignments.

## Other rules
- Pieces are checked in order, and then seams. A failure inside a repeat's group names the row's instruction. Later pieces are still counted after one fails.
- A row needs at least one stitch, and at least one whole stitch repeat. A size skips an instruction whose `rows` or `times` is 0.
- A piece whose last instruction is a bind-off must leave no stitches. Any other piece may end with live stitches.
- Casting on and binding off are listed among a size's `rows`, but add no height.
- Edges are compared exactly, and shown to 0.1 mm. If they don't match, the longer is rounded up and the shorter down.
- A seam names whole instructions, and not the rows in a group. Repeats don't nest. The gauge and the ease are the same for all sizes, and can't be corrected.
- Only a number that the designer printed can be corrected. A correction that equals the printed number is a vote for it.
- A decision stands until the designer makes another. A later correction that differs competes with it. An id in `settles` that's no longer there is ignored.
- The knitters of a size see each other's corrections to it, with their names.
- A designer may give any member a size, themselves included. A member has one size in a pattern.
- Corrections and their notes stay when their knitter leaves, changes size or deletes their account, so the master doesn't change. A deleted account's name is no longer shown, and its patterns are deleted within a few seconds.
- A pattern has at most 1 MiB, 20 sizes, 20 pieces, 500 instructions, 50 in a group, 50 seams and 50 ids in an edge. Numbers are 0 to 10,000, and a gauge's 1 to 1,000. A name or an id has at most 40 bytes and no slash, a title 200, a text 1,000 and a note 500.
- A size's name goes in a URL, so it has no control character. Nor can it be "." or "..", or have one of those as a part between backslashes or semicolons.
- A size fails if a piece has over 10,000 stitches on the needle, or over 5,000 rows.
- A designer has at most 100 patterns, a pattern 200 knitters, a size 1,000 corrections, and a knitter 250 of those. More gets 409.
