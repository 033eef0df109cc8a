# Reviews

## 2027-01-07, at 0edf72c
One small bug. I found no wrong number or verdict, no lost correction and no panic.

### What I tried, on the built server
- A model of my own, over 640 random patterns with both forms of a number: 25,600 assignments, corrections, withdrawals, decisions and revisions, with 51 kills. The master agreed after every step, and so did the sizes' views that I sampled.
- Malformed numbers, misspelled and repeated fields, and some 75,000 names for a size, including every single character from the space to U+FFFF.
- A stranger, a knitter of another size, a deleted account's name taken again, repeats with an idempotency key, and five revisions racing twelve corrections.
- The largest patterns (a master takes 0.3 to 0.4 s), 60 such reads at once, 199 patterns of 1 MiB, and a kill just after deleting an account that had 99 of them.
- Data reached through a link, opened twice, damaged and cut short. A changed byte or an empty journal stops the server from starting. A journal that's cut in half starts without what was cut, and only the log says so, which is the store's way with a torn write.
- The README's commands.

### Bug
**1. A size named just U+FFFD is stored, but can't be opened, corrected or decided.** This is rare. It's the name that a size such as "½" gets if a Latin-1 file is read as UTF-8.
- Input: Ann stores example.json with `"sizes": ["S", "\ufffd", "L"]`, and gives Bo that size. Bo sends `GET /patterns/:id/sizes/%EF%BF%BD`.
- Right answer: 200 with his size, or else 400 when the pattern is stored. README.md says that a stored size's name works in a URL, and this name breaks none of the rules in NOTES.md.
- What it did: the pattern got 201, the assignment got 200, and `/assignments` lists it. But the GET gets 404, "size: it wasn't found", for Bo and for Ann. So do `POST …/corrections` and `POST …/decisions`. Longer names that contain the character work.

### For the owner to decide
Each of these follows README.md or NOTES.md, so none is a bug, but each could hurt someone. I saw them all, and used example.json where it fits.
1. **Typing the old number back doesn't reject a correction.** Bo corrects M's cast-on from 98 to 102. Ann edits the master's `[90, 102, 106]` back to `[90, 98, 106]`, and sends it. She gets 200, but the master still has 102, and M is sound. The same happens if 102 was her own decision, or if she changes `[14, 16, 14]` back to `14`. She has to post a decision, and the reply doesn't tell her that her edit had no effect.
2. **A correction outlives its number's meaning.** A row has `increase` 2, which Bo corrects to 4. A revision gives that row an `across`, so his 4 stitches a row become 4 in every stitch repeat, and M stays sound. Likewise, his rows for `side` apply to a collar that keeps that id.
3. **A correction without `revision` can replace a number that its knitter never saw.** Bo reads 98, and Ann regrades M to 110. Bo's 102 then arrives, and is folded in with no dispute.
4. **A mistyped id ends a dispute for good.** Bo and Cy disagree about `side`. A revision calls it `sdie`, and the next puts `side` back. Both corrections stay under `set_aside`, and M is sound.
5. **A slope that isn't marked is measured by its rows.** 14 rows that lose 56 stitches, sewn to 14 straight rows, are sound at 50.0 mm each. Marked `this_end`, that edge is 284.4 mm, and fails.
6. **A `text` isn't corrected or split by size.** With "Cast on 90 (98, 106)", Bo sees the other sizes, and still reads 98 beside his corrected `stitches` of 102.
7. **A knitter who is moved can't withdraw.** Once Ann gives Bo L, withdrawing his correction to M gets 404, and it's still in the master. M can't be renamed either, though it has no knitter now.
8. **What's set aside can fill a size.** Four knitters make 250 corrections each and leave, and a revision sets those aside. Every new correction to that size gets 409, and the designer's `settles` doesn't close them.
9. **A pattern of exactly 1 MiB can't be sent back** as the master shows it. It gets 413.
