# Notes

## Open questions
None.

## Rules that must always hold
1. A correction to one size never changes another size's numbers.
2. Each row starts with exactly the stitches that the previous row left.
3. A size is sound only if its repeats fit its stitch counts without a remainder, each piece that it ends with a bind-off has no stitches left, and the edges that are sewn together match, with every shaped part measured along its slope.
4. Someone who subtracts the two lengths that are shown for a seam gets the same verdict as the service.
5. How a pattern is written changes no stitch count. Marking a part as shaped changes no number of the pattern either, and writing a number once, in place of a list that repeats it, changes no verdict.
6. A test knitter sees and corrects only their own size, and no revision gives or shows them another. A stranger sees nothing of a pattern.
7. Nobody's correction is lost or silently beaten by another's. If they disagree, the designer sees both. Through a revision, each keeps its id, author, value and note, and is either on the same number of the same instruction in the same size, or listed as set aside.
8. Nobody alters a correction that isn't theirs, or makes one in another's name. Only its designer revises a pattern, or makes or changes a decision on it, and nothing removes a decision.
9. Sending back the master's own `pattern` changes none of its numbers, and no verdict. After any revision with a current `stamp`, the master has exactly the numbers that were sent.
10. Anyone who joins can be given any size that a designer stores, and can open it.
11. Deleting an account doesn't hold up other people's writes: no write removes more than one pattern, or more than 1,000 assignments.

## Other rules
- Pieces are checked in order, and then seams. A failure inside a repeat's group names the row's instruction. Later pieces are still counted after one fails.
- Both kinds of repeat have to fit: a stitch repeat across a row ("a multiple of 4 plus 2"), and a group of rows that's repeated until a stitch count is reached.
- A row needs at least one stitch, and at least one whole stitch repeat. A size skips an instruction whose `rows` or `times` is 0.
- The end of a piece, and the slope of a shaped part, go by the size's numbers after corrections and decisions.
- A last bind-off that leaves stitches is the instruction that fails, even if it binds off 0. A piece that doesn't end with a bind-off may end with live stitches.
- Casting on and binding off are listed among a size's `rows`, but add no height.
- A shaped part that a size skips adds nothing, but its seam's edges are still rounded before they're compared.
- In a seam with no shaped part, lengths are shown to 0.1 mm. If they don't match, the longer is rounded up and the shorter down.
- A seam names whole instructions, and not the rows in a group. Repeats don't nest. The gauge and the ease are the same for all sizes, and can't be corrected.
- A revision counts as one even if nothing in it changes. Earlier revisions aren't kept.
- A revision is refused with 404 for anyone but the designer, then as a new pattern would be, and then with 409, for its `revision` before its `stamp`. A correction or a decision gets the 409 for a stale `revision` even if its number is no longer printed.
- Any change to the master's `pattern` makes a `stamp` stale, even to the form of a number, and it's current again if the pattern changes back. A `stamp` of null is no stamp, and an empty one gets 409.
- A revision's `pattern` has the same 1 MiB as a new one. The master's `pattern` spells out defaults such as `"text": ""`, and numbers that were written once and now differ by size, so one that's very near the limit may get 413 when it's sent back.
- Renaming a size leaves it out. The 409 for leaving out sizes that are in use names one of them in `field`. A deleted account isn't a knitter.
- To a revision, a row in a group counts as `work`, and a withdrawn correction doesn't count at all.
- What one revision sets aside is listed in the order that `competing` had, where a repeat's group comes before its `times` or `until`.
- A correction that equals the printed number is a vote for it, and competes with one that doesn't.
- An id in `settles` that's no longer there is ignored.
- The knitters of a size see each other's corrections to it, with their names.
- Nothing limits how often a member calls. One account can store some 400 MB, a correction rewrites up to 800 KB, a revision up to 17 MB, and a pattern of a few KB can have a reply of 28 MB.
- A designer may give themselves a size. A member has one size in a pattern, and can be given it again after they leave.
- Corrections and their notes stay when their knitter leaves, changes size or deletes their account, so the master doesn't change. A deleted account's name is no longer shown, and its patterns are deleted within a few seconds.
- A correction still counts after its knitter has left or changed size. The designer can only close it by a decision on that number.
- A pattern has at most 1 MiB, 20 sizes, 20 pieces, 500 instructions, 50 in a group, 50 seams and 50 entries in an edge, shaped or not. Numbers are 0 to 10,000, and a gauge's 1 to 1,000. A name or an id has at most 40 bytes and no slash, a title 200, a text 1,000 and a note 500.
- A size's name goes in a URL, so it has no control character and no slash: "S/M" has to be "S-M". Nor can it be "." or "..", or have one of those as a part between backslashes or semicolons, or be just U+FFFD. A size that was stored with that name can't be opened, and every revision of its pattern gets 400 unless it renames that size or leaves it out.
- A size fails if a piece has over 10,000 stitches on the needle, or over 5,000 rows.
- A knitter has at most 250 corrections to a size, counting any that are set aside. More gets 409, as does passing README.md's limits on patterns, knitters, corrections or decisions set aside.
