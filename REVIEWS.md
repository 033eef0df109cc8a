# Reviews

## 2027-01-07, at 0edf72c
One small bug. I found no wrong number or verdict, no lost correction and no panic.

### What I tried, on the built server
- A model of my own, over 640 random patterns with both forms of a number: 25,600 assignments, corrections, withdrawals, decisions and revisions, with 51 kills. The master agreed after every step, and so did the sizes' views that I sampled.
- Malformed numbers, misspelled and repeated fields, and some 75,000 names for a size, including every single character from the space to U+FFFF.
- A stranger, a knitter of another size, a deleted account's name taken again, repeats with an idempotency key, and five revisions racing twelve corrections.
- The largest patterns (a master takes 0.3 to 0.4 s), 60 such reads at once, 199 patterns of 1 MiB, and a kill just after deleting an account that had 99 of them.
- Data reached through a link, opened twice, damaged and cut short. A changed byte or an empty journal stops the server from starting. A journal that's cut in half starts without what was cut, and only the log says so, which is the store's way with a torn write.
- The README's commands.

### Bug
**1. A size named just U+FFFD is stored, but can't be opened, corrected or decided.** This is rare. It's the name that a size such as "½" gets if a Latin-1 file is read as UTF-8.
- Input: Ann stores example.json with `"sizes": ["S", "\ufffd", "L"]`, and gives Bo that size. Bo sends `GET /patterns/:id/sizes/%EF%BF%BD`.
- Right answer: 200 with his size, or else 400 when the pattern is stored. README.md says that a stored size's name works in a URL, and this name breaks none of the rules in NOTES.md.
- What it did: the pattern got 201, the assignment got 200, and `/assignments` lists it. But the GET gets 404, "size: it wasn't found", for Bo and for Ann. So do `POST …/corrections` and `POST …/decisions`. Longer names that contain the character work.

### For the owner to decide
Each of these follows README.md or NOTES.md, so none is a bug, but each could hurt someone. I saw them all, and used example.json where it fits.
1. **Typing the old number back doesn't reject a correction.** Bo corrects M's cast-on from 98 to 102. Ann edits the master's `[90, 102, 106]` back to `[90, 98, 106]`, and sends it. She gets 200, but the master still has 102, and M is sound. The same happens if 102 was her own decision, or if she changes `[14, 16, 14]` back to `14`. She has to post a decision, and the reply doesn't tell her that her edit had no effect.
2. **A correction outlives its number's meaning.** A row has `increase` 2, which Bo corrects to 4. A revision gives that row an `across`, so his 4 stitches a row become 4 in every stitch repeat, and M stays sound. Likewise, his rows for `side` apply to a collar that keeps that id.
3. **A correction without `revision` can replace a number that its knitter never saw.** Bo reads 98, and Ann regrades M to 110. Bo's 102 then arrives, and is folded in with no dispute.
4. **A mistyped id ends a dispute for good.** Bo and Cy disagree about `side`. A revision calls it `sdie`, and the next puts `side` back. Both corrections stay under `set_aside`, and M is sound.
5. **A slope that isn't marked is measured by its rows.** 14 rows that lose 56 stitches, sewn to 14 straight rows, are sound at 50.0 mm each. Marked `this_end`, that edge is 284.4 mm, and fails.
6. **A `text` isn't corrected or split by size.** With "Cast on 90 (98, 106)", Bo sees the other sizes, and still reads 98 beside his corrected `stitches` of 102.
7. **A knitter who is moved can't withdraw.** Once Ann gives Bo L, withdrawing his correction to M gets 404, and it's still in the master. M can't be renamed either, though it has no knitter now.
8. **What's set aside can fill a size.** Four knitters make 250 corrections each and leave, and a revision sets those aside. Every new correction to that size gets 409, and the designer's `settles` doesn't close them.
9. **A pattern of exactly 1 MiB can't be sent back** as the master shows it. It gets 413.

## 2027-01-07, second review, at 57ddb50
One new bug, in accounts. I looked where the first review didn't, and found no wrong number or verdict, no lost correction and no panic. Its bug 1 is still there.

### What I tried, on the built server
- Members' names: case, accents, other scripts and email addresses, from joining to being given a size. Also logging out, a 21st session and wrong passwords.
- Data written by the builds of 34e3b31, 5c2afda and a074624, upgraded directly and through each in turn, with kills as the new build started. Over 358 random patterns, all 2,975 replies were as before, apart from fields that have been added since. Sessions and idempotency keys lasted, and sending each master back changed no number or verdict.
- Eight knitters and a revising designer at once, retrying through 40 kills while the journal was being rewritten. After 11,611 corrections and 1,280 revisions, none was lost or saved twice.
- A full memory limit, and a journal that can't grow. Both give 507, and the server recovers. With memory full, reading, withdrawing and deleting still work.
- The data folder removed, overwritten or swapped for a copy while in use. Writes then get 503. After the swap one more was accepted first, and went to the folder that had been moved away.
- Fields on the wrong kind of instruction, nulls, text that JSON escapes, 1 MiB of nesting, keys or digits, paging through `/assignments`, and some 9,500 size names of several characters, such as `%2e` and emoji.

### Bug
**1. A member who joins with an email address as their name can never be given a size.** Many people will type one there. It happens to any name that has an `@` and doesn't begin with one, such as `knit@night` or `Bo @ Purl`.
- Input: Bo sends `POST /join` with `{"name": "bo@example.com", "password": "a long password"}`. Ann stores example.json, and sends `POST /patterns/:id/knitters` with `{"name": "bo@example.com", "size": "M"}`.
- Right answer: 200, and Bo knits M, or else 400 when he joins. NOTES.md says "A designer may give any member a size, themselves included", and no document rules out such a name.
- What it did: joining got 200, and so did logging in. Ann got 400, "name: isn't a member's", also after a restart, and Bo gets 404 for M. Joining again gets 409, "that's already taken". The only hint is `"unconfirmed": true` in his reply, which no document explains and no route changes. A designer with such a name can store patterns, but can't give themselves a size.

### For the owner to decide
These go on from the first review's nine. None breaks a rule in README.md or NOTES.md. I saw 10 to 14, and 15 comes from the list of routes.

10. **Sending the master back makes a knitter's typo yours.** Bo types 840 for the 84 rows of `side`. Ann sends the master's `pattern` back, as she would to change its title, and then Bo withdraws. M keeps 840 as her decision, and is sound. The 84 is no longer shown anywhere. If he withdraws between her reading and her sending, M has 840 and nothing is listed under `folded_in` at all.
11. **A master that was read before a decision undoes it.** Ann reads the master with Bo's 90 rows for `side`, and then decides on 86, settling his correction. She sends back the `pattern` that she read. A decision doesn't change `revision`, so she gets 200 and not 409, and her decision is now 90.
12. **A skipped instruction hides a short bind-off.** With `"stitches": 90` for `shoulders`, M and L fail, as 8 and 16 stitches are left. Put a `work` with 0 rows after it, and both are sound, though they knit just the same.
13. **A knitter can't report a number that was left out.** If `side` should have had a `decrease`, Bo's correction gets 400, and there's no route for a note alone. He has to put it in the note of another number.
14. **Names can look alike.** `аnn`, with a Cyrillic first letter, can join beside `ann`. Names are all that a correction shows of its author.
15. **A password can't be changed or reset.** A designer who forgets hers loses her patterns when her session ends, which is 30 days after logging in, by the library's manual. One whose password leaks can only delete the account, and the patterns with it.
