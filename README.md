# Sweater Sizes Master Pattern

A knitting pattern lists its numbers for many sizes at once, but each person who tests it knits only one size. This HTTP service merges their corrections into one pattern. It then follows the stitch count through every row of every size, measures the edges that are sewn together, and tells the designer which sizes work.

It's for a designer and knitters who trust each other: anyone who can reach it may join, and any member can give another a size without asking. A public server would need invitations and rate limits in front of it.

## The words that it uses
- A **test knit** is the trial of a pattern. Its designer stores the pattern, and gives each test knitter one size. The numbers that the designer wrote are the **printed** ones.
- A **correction** is a knitter's value for one number in their own size.
- A **decision** is the designer's value for one number in one size. It overrides any correction, and can **settle** corrections, which closes them.
- The **master** is the pattern with all the sizes' corrections and decisions merged into it. A correction is **folded in** at once, unless it differs from another correction to that number, or from the decision on it. Then they **compete**, and the master has the decision, or else the printed number. There's no majority vote.
- A **verdict** says whether one size works. The size is `failing` if an instruction doesn't fit its stitches, or if the edges of a seam don't match. Otherwise it's `disputed` while any of its corrections compete, and `sound` once none do.

## Running a test knit
Build the server, and start it:

    stet build
    tmp/main

It listens on 127.0.0.1:8080 and keeps its data in data/. `HOST`, `PORT` and `DATA` change those. It opens the data of every earlier release, but going back to one from before shaped parts, revisions or numbers written once takes a backup.

Run the rest in another shell, in this folder. It needs python3, and curl 7.82 or later. First Ann, Bo and Cy join. Ann stores the Harbour Pullover, which is [example.json](example.json), and gives the other two size M:

    api=127.0.0.1:8080
    pick() { python3 -c "import json, sys; reply = json.load(sys.stdin); print($1)"; }
    sign_up() {
      curl -s $api/join --json '{"name": "'$1'", "password": "a long password"}' | pick 'reply["token"]'
    }
    ann=$(sign_up ann) bo=$(sign_up bo) cy=$(sign_up cy)

    id=$(curl -s $api/patterns --oauth2-bearer $ann --json @example.json | pick 'reply["id"]')
    curl -s $api/patterns/$id/knitters --oauth2-bearer $ann --json '{"name": "bo", "size": "M"}'
    curl -s $api/patterns/$id/knitters --oauth2-bearer $ann --json '{"name": "cy", "size": "M"}'

    master() { curl -s $api/patterns/$id --oauth2-bearer $ann; }
    verdicts() { master | pick '*[size["verdict"] for size in reply["sizes"]]'; }

Bo finds the body's 98 stitches too snug, and corrects them to 100:

    curl -s $api/patterns/$id/sizes/M/corrections --oauth2-bearer $bo \
      --json '{"instruction": "body-start", "number": "stitches", "value": 100, "note": "Too snug"}'
    verdicts
    master | pick 'reply["sizes"][1]["first_failure"]["message"]'

The master now casts on `[90, 100, 106]`, and the verdicts on S, M and L are `sound failing sound`. M fails at the hem: "A multiple of 4 plus 2 doesn't fit 100 stitches: it leaves 2 over." Cy tries 102 instead:

    curl -s $api/patterns/$id/sizes/M/corrections --oauth2-bearer $cy \
      --json '{"instruction": "body-start", "number": "stitches", "value": 102}'
    verdicts

The two corrections compete, so the master goes back to the printed 98, and the verdicts are `sound disputed sound`. Ann finds Bo's correction under `competing`. She decides on 102, and settles his:

    snug=$(master | pick 'reply["competing"][0]["corrections"][0]["id"]')
    curl -s $api/patterns/$id/sizes/M/decisions --oauth2-bearer $ann \
      --json '{"instruction": "body-start", "number": "stitches", "value": 102, "settles": ["'$snug'"]}'
    verdicts

The master casts on `[90, 102, 106]`, and the verdicts are `sound sound sound`.

## Patterns
A pattern has a `title`, `sizes`, a `gauge` (`stitches` and `rows` over `mm`, which is 100 unless given), `pieces` and `seams`. Each instruction has an `id` and may have a `text`, which every size is shown as it's written. Each of its numbers is either a list with one for each size, or one number that all sizes share.

| `do` | Numbers | Meaning |
|-|-|-|
| `cast_on` | `stitches` | Adds stitches. A piece begins with one |
| `bind_off` | `stitches`, or none for all | Removes stitches |
| `work` | `rows`, and optionally `increase`, `decrease` and `across: {multiple, plus}` | Works rows. With `across`, each row is a whole number of stitch repeats `plus` some edge stitches, and the increase or decrease is made in each repeat. Without it, they're made once a row |
| `repeat` | `times` or `until` | Works its `group`, a list of `work` instructions written without `do`, that many times or until that many stitches are on the needle |

If the last thing that a size knits in a piece is a bind-off, it must leave no stitches. That passes over a `work` or a `repeat` that fits and gives the size no rows, and a `cast_on` of 0 stitches.

A seam has an `id`, and sews `edge` to `to`, which are lists of instruction ids and shaped parts. A cast-on or a bind-off adds its stitches to an edge, and any other id adds its rows. The two lengths may differ by `ease_mm`, which is 0 unless given.

### Writing a number once
These two are knitted alike, and one instruction may mix the forms:

    {"do": "work", "id": "hem", "rows": [14, 14, 14], "across": {"multiple": [4, 4, 4], "plus": [2, 2, 2]}}
    {"do": "work", "id": "hem", "rows": 14, "across": {"multiple": 4, "plus": 2}}

The master's `pattern` keeps the form that you wrote, with one exception. A correction or a decision is always about one size, so if Bo corrects those `14` rows to 16 in M, the master shows `[14, 16, 14]`. It's a single number again when all sizes agree, unless you've sent that list back in a revision: a list stays a list.

### Shaped edges
A pattern doesn't say at which edge its stitches are added or removed, so the seam says it. This one sets a sleeve's cap into an armhole:

    {"id": "set-in", "ease_mm": 25,
     "edge": [{"instruction": "cap", "shaped": "both_ends"}, "top",
              {"instruction": "cap", "shaped": "both_ends"}],
     "to": [{"instruction": "scoop", "shaped": "both_ends"}, "armhole",
            "armhole", {"instruction": "scoop", "shaped": "both_ends"}]}

A shaped part names a `work` or a `repeat`, and is the straight line from where that starts to where it ends. Its height is its rows. Its width is the stitches that it gains or loses: all of them for `this_end`, and half for `both_ends`. So at 20 stitches and 28 rows, a cap that loses 38 stitches in 38 rows is 95 mm wide and 135.7 mm high on each side, and 165.7 mm long.

In a seam with a shaped part, each edge is added up and rounded to the nearest 0.1 mm, and those two lengths are compared. In `edges`, only `mm` takes in the slope, and `stitches` and `rows` don't.

There are two limits:
- A plain id is measured by its rows alone, however many stitches those rows gain or lose. Mark each part that slopes.
- A shaped part is straight, so a curve has to be written as several instructions.

## Revising a pattern
A designer can revise a pattern while it's being knitted. Send the `revision` that you last saw, with the whole new pattern. Read the master's `folded_in` first, to see what your knitters have changed. Here Ann gives the pullover a new title, and splits `side` in two:

    python3 - > revision.json <<'END'
    import json
    pattern = json.load(open("example.json"))
    pattern["title"] = "Harbour II"
    pattern["pieces"][0]["instructions"][2:3] = [
        {"do": "work", "id": "lower", "rows": [40, 40, 44]},
        {"do": "work", "id": "upper", "rows": [44, 44, 46]},
    ]
    print(json.dumps({"revision": 1, "pattern": pattern}))
    END
    curl -s -X PUT $api/patterns/$id --oauth2-bearer $ann --json @revision.json

The reply has `revision` 2. Bo and Cy still knit M, which still casts on 102. A correction to `side` would now be under `set_aside`.

Sizes are known by name. You may add or reorder them, but can't leave out one that has a knitter, a correction or a decision. Instructions are known by id, wherever they move, so long as their `do` is the same. `14` and `[14, 14, 14]` print the same value. For each number that has a correction or a decision, in each size:

| If you print | Then |
|-|-|
| The same value as in the last revision | All stays as it was, unless you send a `stamp` and the master shows another value. Then yours is your decision |
| Another value | That's your decision. Corrections that differ compete with it |
| No such number, or the id has another `do` | Its corrections and its decision are set aside for good. They count toward no number and no verdict |

**Give an instruction a new id when its meaning changes.** The service doesn't read your `text`, so if `side` becomes a collar and keeps its id, the corrections to the side's rows apply to the collar.

### Editing the master
The master comes with a `stamp`, which says which copy of it you read. When you edit the master's `pattern`, send that too. Here Ann changes her mind about the 102 stitches, and types 98 back:

    master > master.json
    python3 - > revision.json <<'END'
    import json
    master = json.load(open("master.json"))
    master["pattern"]["pieces"][0]["instructions"][0]["stitches"] = [90, 98, 106]
    print(json.dumps({field: master[field] for field in ["revision", "stamp", "pattern"]}))
    END
    curl -s -X PUT $api/patterns/$id --oauth2-bearer $ann --json @revision.json

The master now has exactly the numbers that she sent. 98 is her decision, and M is `disputed` until Cy withdraws that 102, or Ann settles it.

A `stamp` is current while the master's `pattern` is the one that came with it, across restarts too. If a correction, a withdrawal or a decision has changed that pattern, you get 409 and nothing changes, so read the master again.

Leave `stamp` out to send your own file again. **Without one, an edit can still be lost in two ways:** an old copy of the master can undo a decision that you made after reading it, and typing the last printed number back does nothing.

## Routes
| Route | Who | What |
|-|-|-|
| `GET /healthz` | anyone | 200 with the text `ok` while the server is ready, and 503 while it's stopping or stuck |
| `POST /join`, `POST /login` | anyone | Takes `{name, password}`, and gives a bearer `token` |
| `POST /logout` | any member | Ends that token's session |
| `DELETE /me` | any member | Deletes your account and your patterns. From ten minutes after you joined or logged in for that token, it needs `{password}`, and gets 403 without it |
| `POST /patterns`, `GET /patterns` | any member | Stores a pattern, or lists your own |
| `GET /patterns/:id` | designer | The `revision`, the combined `pattern`, its `stamp` and `stitch_counts`, the corrections that are `competing`, `folded_in` or `set_aside`, and under `sizes` each one's `verdict` (`sound`, `disputed` or `failing`), `first_failure` and `edges` |
| `PUT /patterns/:id` | designer | Takes `{revision, pattern}` and optionally `stamp`, and gives `id` and the next `revision`. It's 409 if `revision` or `stamp` isn't current |
| `DELETE /patterns/:id` | designer | Deletes it, with its corrections |
| `POST /patterns/:id/knitters`, `GET` the same | designer | Gives a member a size, with `{name, size}`, or lists them |
| `DELETE /patterns/:id/knitters/:member` | designer, or that knitter | Ends that |
| `GET /assignments` | any member | The sizes that you knit, 50 at a time unless `?limit=` asks for 1 to 200. Pass its `next` as `?from=` for more, until that's null |
| `GET /patterns/:id/sizes/:size` | designer, or its knitters | That size alone: the `revision`, its numbers, verdict, `rows`, and the corrections that are `competing`, `folded_in` or `set_aside` |
| `POST …/sizes/:size/corrections` | its knitters | `{instruction, number, value, note}`, in place of your last for that number |
| `DELETE …/sizes/:size/corrections/:correction` | its author, while they knit that size | Withdraws it |
| `POST …/sizes/:size/decisions` | designer | `{instruction, number, value, settles}` fixes a number, and closes the corrections whose ids are in `settles` |

A correction or a decision may also carry the `revision` that it's about, and gets 409 if that isn't current.

**A member's name can't be like an email address,** since the service can't tell whose address it is. Joining gets 400 if the name has an `@` and doesn't begin with one. An account that already has such a name still logs in and keeps its patterns, but can't be given a size.

## Known limits
- **A correction can outlive its number's meaning.** If Bo corrects a row's `increase` to 4, and a revision gives that row an `across`, his 4 stitches a row become 4 in every stitch repeat.
- **A correction without `revision` can replace a number that its knitter never saw.** If Bo reads 98 and Ann then prints 110, his 102 is folded in with no dispute.
- **A mistyped id ends a dispute for good.** If one revision calls `side` `sdie`, its corrections stay set aside when the next puts `side` back.
- **What's set aside can fill a size.** It counts toward the size's 1,000 corrections, and `settles` doesn't close it. Once the size is full, a correction that would add to it gets 409. Knitters can make room by withdrawing theirs, but not after they've left.
- **Sending the master back makes a knitter's typo your decision,** even with a `stamp`. If Bo types 840 for 84 and you send that back, M keeps 840 when he withdraws it, and the 84 is no longer shown anywhere.
- **A knitter can't report a number that was left out.** A correction to it gets 400, and there's no route for a note alone, so it has to go in the note of another number.
- **Names can look alike.** `аnn`, with a Cyrillic first letter, can join beside `ann`, and a name is all that a correction shows of its author.
- **A password can't be changed or reset.** A designer who forgets hers loses her patterns when her session ends, 30 days after she logged in. One whose password leaks can only delete the account, and the patterns with it.

## What's proved
A proof covers every input, and a test covers only the ones that it tries. These are the rules that a designer relies on most, and each is proved within the bounds that the next sections give:
1. A correction to one size never changes another size's numbers.
2. Within a piece, each row starts with exactly the stitches that the previous row left.
3. A size is sound only if every instruction fits, no repeat leaves a remainder, every seam matches, and no corrections compete.
4. The master shows you every competing correction to a printed number.
5. A revision loses no correction. Each one stays on its number, or is set aside.
6. Nobody alters another's correction, and only you make decisions on your pattern or revise it.
7. Only you can read your master, and only you and a size's knitters can read that size's view.

### Where all the proofs stop
The proofs trust the library's sign-in and store, and say nothing of a request that panics. Three more things are only tested:
- **The routes.** Except under "Every write", the proofs are about the functions that do the work. They don't show that each route gives those the real caller and the right data, and sends their answer.
- **Looking up what you printed.** The lists of corrections, and every revision, look up which numbers a size prints and their values. The merged numbers and the verdicts don't depend on that lookup.
- **Ids.** The proofs go by instructions' ids, and don't show that no two instructions share one.

### Numbers
These are proved in master.stet, review.stet and reports.stet:
- Each number in the master is merged from what was said about that number in that size, and nothing else in the pattern changes.
- A number that you've decided has your value. Otherwise it has its corrections' value if they all agree, and your printed value if they don't or if there are none.
- A list stays a list. A number that was written once is a single number just when all sizes have the same value.
- A size's numbers in the master are the ones that its verdict came from, and that its knitters are shown.
- The master lists every competing correction to a printed number, and all that's set aside. A size's view lists all that's set aside for it. Each of those corrections has its id, value and note.
- A decision closes just the corrections that it names, and a withdrawal drops only the one that it names.

The `folded_in` lists, and `competing` in a size's view, are only tested. So are the order of each list and the authors' names.

### Verdicts
These are proved in chart.stet, seams.stet, sheet.stet and reports.stet:
- A size's `rows` are its pieces' rows in order, and each piece starts from 0 stitches. The `stitch_counts` in its view are the ones that its verdict came from.
- In a sound size, a bind-off that's the last thing knitted in its piece leaves no stitches.
- A failing size names an instruction or a seam that really fails, and all those before it fit. An instruction fails if it doesn't fit its stitches, passes the limit on rows or stitches, or is a last bind-off that leaves some.
- A repeat with `until` is itself blamed only if no number of passes lands on its target.
- A seam matches just when its two lengths differ by no more than its ease. They're measured as "Shaped edges" says, so a slope counts only where you've marked it.
- A seam with no shaped part is judged by its exact lengths, and the rounded ones are within 0.1 mm of those. Any other seam's lengths are rounded to the nearest 0.1 mm, or either way within 0.001 mm of a tie.
- No change to the seams changes a size's numbers, rows or stitch counts. An edge's `stitches` and `rows` leave out its slopes.
- A number that's written once gives the same numbers, rows, stitch counts and verdict as a list that repeats it.

That no row is missing, and what each row inside an instruction leaves, is only tested, against a model that knits a stitch at a time. A failure's `problem` and `message` are only tested too. So is copying the stitch counts into the master, and the lengths into `edges`.

### Revisions
These are proved in edition.stet, review.stet, revising.stet and stamps.stet:
- A size that's still there by name keeps its knitters, and what was said about it. A size is left out only if it has no correction, no decision, and no knitter who still has an account.
- A number that's still printed keeps its corrections. Changing it makes a decision just when it had a correction or a decision. With a `stamp`, a value that differs from the master's counts as a change too.
- When a number is no longer printed, its corrections and its decision are set aside, with the value that was last printed.
- Printing the value that the master shows changes neither that number nor whether its corrections compete.
- After a revision with a `stamp`, each number of a size that's kept merges to the value that you sent. This assumes that only printed numbers had corrections or decisions.
- The master's `stamp` is worked out from its `pattern` alone, and the check passes just that stamp.

These are only tested:
- Only a printed number can have a correction or a decision.
- A revision can tell which numbers are still printed with the same `do`, and takes `14` and `[14, 14, 14]` as the same value.
- Sending back the master's whole `pattern` keeps every number and every verdict. With a `stamp`, the master's whole `pattern` is the one that you sent.
- Another pattern has another stamp, which rests on SHA-256.

### Every write
These are proved in state_rules.stet and rights.stet for every route, including one that's added later. They're also checked as the server runs.
- A correction is made or altered only by its own knitter, while they knit that size. It's dropped only by them, by the designer on a number that has a decision, or with its whole pattern.
- Only the designer makes or changes a decision. It's never removed while the pattern lasts, though a revision may set it aside.
- A revision leaves each correction on the same instruction id and number in the same size, or else sets it aside. Either way it keeps its id, author, value and note.
- Only a revision sets anything aside, and after that only its author's withdrawal changes it.
- Only its designer adds, revises or deletes a pattern, and each change to one is its next revision.
- Only the designer assigns sizes, though a knitter may leave. No revision gives a knitter another size.
- Deleting a pattern deletes its assignments, corrections and decisions too. The store's files can still hold them all for a day.
- No write lowers the number of patterns by more than one, so a deleted account's patterns go one at a time.

Four limits are checked on every write, but aren't proved. A designer has at most 100 patterns, a pattern 200 knitters, and a size 1,000 decisions set aside. A write removes at most 1,000 assignments.

### Who sees what
Who can read the master and a size's view is proved in access.stet. In privacy.stet it's proved that the three GETs under `/patterns/:id` tell a knitter nothing about another size's corrections or decisions, and tell a stranger nothing about what the pattern says. That covers refusals too, but not how long a reply takes.

The rest is only tested, by comparing two servers that differ in a secret:
- A knitter can't tell which numbers are printed for another size, or what a revision does to them. They do see every `text`, so "Cast on 90 (98, 106)" shows them all three.
- A stranger can't tell that a pattern exists.
- `GET /patterns`, `GET /assignments` and the writes give nothing away.

## What else is only tested
- **The routes** accept what they should, save what was sent and reply with the right values. Generated test knits compare them with a plain model, which also says when a `stamp` is current.
- **Bad requests** are refused. The tests send malformed patterns and shaped parts, stale revisions, and patterns and corrections that are just past a limit.
- **Seams** are shown with their entries as they were sent.
- **Names** work. Anyone who joins can be given a size, and a stored size's name works in a URL. The exception is an old size that's named just U+FFFD, which a revision has to rename.
- **Old data** opens. Patterns from before shaped parts keep their verdicts, and a test knit from before revisions can be revised. Patterns from before numbers could be written once give the same replies, but for `stamp`.
- **Races, crashes and a full disk** lose no change that was acknowledged, in simulations. A revision is saved whole or not at all, one with a `stamp` doesn't undo a decision that races with it, and a deleted account's patterns all go.
- **The largest pattern** goes through the built server, and deleting the largest account holds nobody up.

`stet prove --thorough` checks the proofs, and `stet test --thorough --scripts` runs the tests. slow/largest_revision.py revises the fullest test knit, and is run by hand.
