# Sweater Sizes Master Pattern

An HTTP service for test-knitting a multi-size pattern. A designer stores the pattern and gives each test knitter one size. The service folds their corrections into the master, follows the stitch count through every row, and measures the edges that are sewn together. The designer gets the combined pattern, the competing corrections, and each size's first failing instruction, and can revise the pattern while it's being knitted.

It's for a designer and knitters who trust each other: anyone who can reach it may join, and any member can give another a size without asking. A public server would need invitations and rate limits in front of it.

## Running it
    stet build
    tmp/main

It listens on 127.0.0.1:8080 and keeps its data in data/. `HOST`, `PORT` and `DATA` change those. It opens data from before there were shaped parts, revisions or numbers written once, but going back to such a release takes a backup.

In another shell, Ann stores [example.json](example.json), and Bo corrects size M:

    api=127.0.0.1:8080
    field() { python3 -c "import json, sys; print(json.load(sys.stdin)['$1'])"; }
    ann=$(curl -s $api/join --json '{"name": "ann", "password": "a long password"}' | field token)
    bo=$(curl -s $api/join --json '{"name": "bo", "password": "a long password"}' | field token)

    id=$(curl -s $api/patterns --oauth2-bearer $ann --json @example.json | field id)
    curl -s $api/patterns/$id/knitters --oauth2-bearer $ann --json '{"name": "bo", "size": "M"}'
    curl -s $api/patterns/$id/sizes/M/corrections --oauth2-bearer $bo \
      --json '{"instruction": "body-start", "number": "stitches", "value": 100, "note": "Too snug"}'
    curl -s $api/patterns/$id --oauth2-bearer $ann | field sizes

The master now casts on `[90, 100, 106]`. S and L are still sound, and M fails at `hem`: "A multiple of 4 plus 2 doesn't fit 100 stitches: it leaves 2 over."

## Patterns
A pattern has a `title`, `sizes`, a `gauge` (`stitches` and `rows` over `mm`, which is 100 unless given), `pieces` and `seams`. Each instruction has an `id` and may have a `text`. Each of its numbers is either a list with one for each size, or one number that all sizes share.

| `do` | Numbers | Meaning |
|-|-|-|
| `cast_on` | `stitches` | Adds stitches. A piece begins with one |
| `bind_off` | `stitches`, or none for all | Removes stitches |
| `work` | `rows`, and optionally `increase`, `decrease` and `across: {multiple, plus}` | Works rows. With `across`, each row is a whole number of stitch repeats `plus` some edge stitches, and the increase or decrease is made in each repeat. Without it, they're made once a row |
| `repeat` | `times` or `until` | Works its `group`, a list of `work` instructions written without `do`, that many times or until that many stitches are on the needle |

If the last thing that a size knits in a piece is a bind-off, it must leave no stitches. That passes over a `work` or a `repeat` that fits and gives the size no rows, and a `cast_on` of 0 stitches.

A seam has an `id`, and sews `edge` to `to`, which are lists of instruction ids and shaped parts. A cast-on or a bind-off adds its stitches to an edge, and any other id adds its rows. The two lengths may differ by `ease_mm`, which is 0 unless given.

### Writing a number once
These two are knitted alike, and one instruction may mix the forms:

    {"do": "work", "id": "hem", "rows": [14, 14, 14], "across": {"multiple": [4, 4, 4], "plus": [2, 2, 2]}}
    {"do": "work", "id": "hem", "rows": 14, "across": {"multiple": 4, "plus": 2}}

The master's `pattern` keeps the form that you wrote, with one exception. A correction or a decision is always about one size, so if Bo corrects those `14` rows to 16 in M, the master shows `[14, 16, 14]`. It's a single number again when all sizes agree, unless you've sent that list back in a revision: a list stays a list.

### Shaped edges
A pattern doesn't say at which edge its stitches are added or removed, so the seam says it. This one sets a sleeve's cap into an armhole:

    {"id": "set-in", "ease_mm": 25,
     "edge": [{"instruction": "cap", "shaped": "both_ends"}, "top",
              {"instruction": "cap", "shaped": "both_ends"}],
     "to": [{"instruction": "scoop", "shaped": "both_ends"}, "armhole",
            "armhole", {"instruction": "scoop", "shaped": "both_ends"}]}

A shaped part names a `work` or a `repeat`, and is the straight line from where that starts to where it ends. Its height is its rows. Its width is the stitches that it gains or loses: all of them for `this_end`, and half for `both_ends`. So at 20 stitches and 28 rows, a cap that loses 38 stitches in 38 rows is 95 mm wide and 135.7 mm high on each side, and 165.7 mm long.

In a seam with a shaped part, each edge is added up and rounded to the nearest 0.1 mm, and those two lengths are compared. In `edges`, only `mm` takes in the slope, and `stitches` and `rows` don't.

There are two limits:
- A plain id is measured by its rows alone, however many stitches those rows gain or lose. Mark each part that slopes.
- A shaped part is straight, so a curve has to be written as several instructions.

## Revising a pattern
Send the `revision` that you last saw, with the whole new pattern. Read the master's `folded_in` first, to see what your knitters have changed. Here Ann gives the pullover a new title, and splits `side` in two:

    python3 - > revision.json <<'END'
    import json
    pattern = json.load(open("example.json"))
    pattern["title"] = "Harbour II"
    pattern["pieces"][0]["instructions"][2:3] = [
        {"do": "work", "id": "lower", "rows": [40, 40, 44]},
        {"do": "work", "id": "upper", "rows": [44, 44, 46]},
    ]
    print(json.dumps({"revision": 1, "pattern": pattern}))
    END
    curl -s -X PUT $api/patterns/$id --oauth2-bearer $ann --json @revision.json

The reply has `revision` 2. Bo still knits M, and his 100 stitches are still folded in. A correction to `side` would now be under `set_aside`.

Sizes are known by name. You may add or reorder them, but can't leave out one that has a knitter, a correction or a decision. Instructions are known by id, wherever they move, so long as their `do` is the same. `14` and `[14, 14, 14]` print the same value. For each number that has a correction or a decision, in each size:

| If you print | Then |
|-|-|
| The same value as in the last revision | All stays as it was, unless you send a `stamp` and the master shows another value. Then yours is your decision |
| Another value | That's your decision. Corrections that differ compete with it |
| No such number, or the id has another `do` | Its corrections and its decision are set aside for good. They count toward no number and no verdict |

**Give an instruction a new id when its meaning changes.** The service doesn't read your `text`, so if `side` becomes a collar and keeps its id, the corrections to the side's rows apply to the collar.

### Editing the master
When you edit the master's `pattern`, send its `stamp` too. Here Ann rejects Bo's 100 stitches by typing 98 back:

    curl -s $api/patterns/$id --oauth2-bearer $ann > master.json
    python3 - > revision.json <<'END'
    import json
    master = json.load(open("master.json"))
    master["pattern"]["pieces"][0]["instructions"][0]["stitches"] = [90, 98, 106]
    print(json.dumps({field: master[field] for field in ["revision", "stamp", "pattern"]}))
    END
    curl -s -X PUT $api/patterns/$id --oauth2-bearer $ann --json @revision.json

The master now has exactly the numbers that she sent. 98 is her decision, and M is `disputed`, since Bo's 100 competes with it.

A `stamp` is current while the master's `pattern` is the one that came with it, across restarts too. If a correction, a withdrawal or a decision has changed that pattern, you get 409 and nothing changes, so read the master again.

Leave `stamp` out to send your own file again. **Without one, an edit can still be lost in two ways:** an old copy of the master can undo a decision that you made after reading it, and typing the last printed number back does nothing.

## Routes
| Route | Who | What |
|-|-|-|
| `POST /join`, `POST /login` | anyone | Takes `{name, password}`, and gives a bearer `token`. `POST /logout` and `DELETE /me` undo them |
| `POST /patterns`, `GET /patterns` | any member | Stores a pattern, or lists your own |
| `GET /patterns/:id` | designer | The `revision`, the combined `pattern`, its `stamp` and `stitch_counts`, the corrections that are `competing`, `folded_in` or `set_aside`, and under `sizes` each one's `verdict` (`sound`, `disputed` or `failing`), `first_failure` and `edges` |
| `PUT /patterns/:id` | designer | Takes `{revision, pattern}` and optionally `stamp`, and gives `id` and the next `revision`. It's 409 if `revision` or `stamp` isn't current |
| `DELETE /patterns/:id` | designer | Deletes it, with its corrections |
| `POST /patterns/:id/knitters`, `GET` the same | designer | Gives a member a size, with `{name, size}`, or lists them |
| `DELETE /patterns/:id/knitters/:member` | designer, or that knitter | Ends that |
| `GET /assignments` | any member | The sizes that you knit. Pass its `next` as `?from=` for more |
| `GET /patterns/:id/sizes/:size` | designer, or its knitters | That size alone: the `revision`, its numbers, verdict, `rows`, and the corrections that are `competing`, `folded_in` or `set_aside` |
| `POST …/sizes/:size/corrections` | its knitters | `{instruction, number, value, note}`, in place of your last for that number |
| `DELETE …/sizes/:size/corrections/:correction` | its author, while they knit that size | Withdraws it |
| `POST …/sizes/:size/decisions` | designer | `{instruction, number, value, settles}` fixes a number, and closes the corrections whose ids are in `settles` |

A correction or a decision may also carry the `revision` that it's about, and gets 409 if that isn't current.

**A member's name can't be like an email address,** since the service can't tell whose address it is. Joining gets 400 if the name has an `@` and doesn't begin with one. An account that already has such a name still logs in and keeps its patterns, but can't be given a size.

## What's proved
The proofs trust the library's sign-in and store, and say nothing of a request that panics. Three gaps are shared by several of the rules below, and are only tested:
- **The routes.** Except under "Every write", the proofs are about the functions that do the work. That each route gives them the real caller and the right data, and sends their answer, isn't proved.
- **Looking up what you printed.** The lists of corrections, and every revision, look up which numbers a size prints and their values. The merged numbers and the verdicts are worked out without that lookup.
- **Ids.** The proofs go by instructions' ids, and don't show that no two share one.

**Numbers** (master.stet, reports.stet)
- Each number in the master's `pattern` is merged from the corrections and the decision on that number in that size, and nothing else in the pattern changes. So a correction to one size never changes another size's numbers.
- In that pattern a list stays a list, and a number that was written once is a single number just when all sizes have the same value.
- A size's numbers in that pattern are the ones that its verdict was worked out from, and that its knitters are shown.
- A number that you've decided has your value. Otherwise it has its corrections' value if they all agree, and your printed value if they don't, or if there are none.
- The master lists every competing correction to a printed number, and all that's set aside. A size's view lists all that's set aside for it. Each of those corrections has its id, value and note. The rest is only tested: `folded_in`, `competing` in a size's view, the lists' order and the authors' names.

**Verdicts** (chart.stet, seams.stet, sheet.stet)
- Within a piece, each row starts with exactly the stitches that the previous row left. A size's `rows` are its pieces' rows in order, each piece starting from 0. That no row is missing from a piece, and what the rows inside an instruction leave, is only tested, against a stitch-by-stitch model.
- The `stitch_counts` in a size's view are the ones that its verdict came from. Setting them side by side in the master is only tested.
- A size is sound only if every instruction fits the stitches that reach it, no repeat leaves a remainder, a bind-off after which it knits nothing leaves no stitches, every seam's edges match within its ease, and no corrections compete. Edges are measured as "Shaped edges" says, so a slope counts only where you've marked it.
- A size is failing only if the instruction that it names doesn't fit, or is a bind-off that leaves stitches when the size skips all that follows, or takes its piece past the limit on rows or stitches, or is a seam whose edges differ. Every instruction and seam before that one fits. A repeat with `until` is itself blamed only if no number of passes lands on its target. The failure's `problem` and `message` are only tested.
- A seam matches just when its two lengths differ by no more than its ease. With no shaped part, the verdict is that of the exact lengths, and the rounded ones are within 0.1 mm of them. With one, the lengths are rounded to the nearest 0.1 mm, either way within 0.001 mm of a tie. Copying the lengths into `edges` and the `message` is only tested.
- No change to the seams, such as marking a part as shaped, changes a size's numbers, rows or stitch counts. An edge's `stitches` and `rows` leave out its slopes.
- With the same corrections and decisions, a number that's written once gives the same numbers, rows, stitch counts and verdict as a list that repeats it. That a revision takes the two as the same value is only tested.

**Revisions** (edition.stet, review.stet, revising.stet, stamps.stet)
- A size that's still there by name keeps its knitters and what was said about it. A size is left out only if it has no correction, no decision, and no knitter who still has an account.
- A number that's still printed keeps its corrections. If you print another value for it, or with a `stamp` another than the master shows, that becomes your decision just when the number had a correction or a decision.
- After a revision with a `stamp`, each number of a size that's kept merges to the value that you sent. That assumes that all that had been said was about printed numbers, which is only tested, as is that the master's whole `pattern` is then the one that you sent.
- The master's `stamp` is worked out from its `pattern` alone, and the check passes just that stamp. That another pattern has another stamp rests on SHA-256, and is only tested.
- When a number is no longer printed, its corrections and its decision are set aside, with the value last printed. Telling which numbers are still printed, with the same `do`, is only tested.
- Printing the value that the master shows changes neither that number nor whether its corrections compete. That sending back the whole `pattern` does so for every number, and so keeps every verdict, is only tested.

**Every write,** by any route, including one that's added later (state.stet, rights.stet). These are also checked as the server runs.
- A correction is made or altered only by its own knitter, while they knit that size. It's dropped only by them, by the designer on a number that has a decision, or with its whole pattern.
- Only the designer makes or changes a decision, and it's never removed while the pattern lasts, though a revision may set it aside.
- A revision leaves each correction, with its id, author, value and note, on the same id and number in the same size, or else sets it aside. Nothing else sets anything aside, and after that only its author's withdrawal changes it.
- Only its designer adds, revises or deletes a pattern, and each change to one is its next revision. No revision gives a knitter another size.
- Deleting a pattern deletes its assignments, corrections and decisions too. The store's files can still hold them all for a day.
- Only the designer assigns sizes, though a knitter may leave.
- No write lowers the number of patterns by more than one, so a deleted account's go one at a time.

A decision closes just the corrections that it names, and withdrawing drops only the one that's named. Those two are proved of the functions that do them (review.stet), and not of every route.

**Who sees what** (access.stet, privacy.stet)
- Only its designer can read the master, and only the designer and a size's knitters can read that size's view.
- The three GETs under `/patterns/:id` tell a knitter nothing about another size's corrections or decisions, and a stranger nothing about what the pattern says. That covers refusals too, but not how long a reply takes.
- It isn't proved that a knitter learns nothing of the numbers that you printed for another size. That's only tested, and a `text` is shown to every size as you wrote it.

## What's only tested or checked
- Checked on every write, and not proved: the limits of 100 patterns and 200 knitters, of 1,000 decisions set aside in a size, and of 1,000 assignments removed at once.
- Tested against a plain model: that the routes accept what they should, save what was sent, and reply with the right values, and that a `stamp` is current just while its pattern is.
- Tested by comparing two worlds: that a knitter can't tell what's printed for another size or what a revision does to it, that a stranger can't tell that a pattern exists, and that the two lists and the writes give nothing away.
- Tested by example: that a malformed pattern or shaped part is refused, that a seam's entries are shown as they were sent, that data from before shaped parts opens with the same verdicts, that a test knit from before revisions opens and can be revised, that patterns from before numbers could be written once give the same replies byte for byte but for `stamp`, that a stale revision is refused, that anyone who joins can be given a size, that a stored size's name works in a URL (unless it's an old one that's just U+FFFD, which a revision has to rename), the limits on corrections, the largest pattern, and that deleting the largest account holds nobody up. slow/largest_revision.py revises the fullest test knit, and is run by hand.
- Tested by simulation: that acknowledged changes survive races, crashes and a full disk, that a revision is saved whole or not at all, that one with a `stamp` doesn't undo a decision that races with it, and that a deleted account's patterns all go.
