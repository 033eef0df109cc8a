# Sweater Sizes Master Pattern

An HTTP service for test-knitting a multi-size pattern. A designer stores the pattern and gives each test knitter one size. The service folds their corrections into the master, follows the stitch count through every row, and measures the edges that are sewn together. The designer gets the combined pattern, the competing corrections, and each size's first failing instruction.

## Running it
    stet build
    tmp/main

It listens on 127.0.0.1:8080 and keeps its data in data/. `HOST`, `PORT` and `DATA` change those. In another shell, Ann stores [example.json](example.json), and Bo corrects size M:

    api=127.0.0.1:8080
    field() { python3 -c "import json, sys; print(json.load(sys.stdin)['$1'])"; }
    ann=$(curl -s $api/join --json '{"name": "ann", "password": "a long password"}' | field token)
    bo=$(curl -s $api/join --json '{"name": "bo", "password": "a long password"}' | field token)

    id=$(curl -s $api/patterns --oauth2-bearer $ann --json @example.json | field id)
    curl -s $api/patterns/$id/knitters --oauth2-bearer $ann --json '{"name": "bo", "size": "M"}'
    curl -s $api/patterns/$id/sizes/M/corrections --oauth2-bearer $bo \
      --json '{"instruction": "body-start", "number": "stitches", "value": 100, "note": "Too snug"}'
    curl -s $api/patterns/$id --oauth2-bearer $ann | field sizes

The master now casts on `[90, 100, 106]`. S and L are still sound, and M fails at `hem`: "A multiple of 4 plus 2 doesn't fit 100 stitches: it leaves 2 over."

## Patterns
A pattern has a `title`, `sizes`, a `gauge` (`stitches` and `rows` over `mm`, which is 100 unless given), `pieces` and `seams`. Each instruction has an `id` and may have a `text`. Each of its numbers is a list with one for each size.

| `do` | Numbers | Meaning |
|-|-|-|
| `cast_on` | `stitches` | Adds stitches. A piece begins with one |
| `bind_off` | `stitches`, or none for all | Removes stitches |
| `work` | `rows`, and optionally `increase`, `decrease` and `across: {multiple, plus}` | Works rows. With `across`, each row is a whole number of stitch repeats `plus` some edge stitches, and the increase or decrease is made in each repeat. Without it, they're made once a row |
| `repeat` | `times` or `until` | Works its `group`, a list of `work` instructions written without `do`, that many times or until that many stitches are on the needle |

A seam has an `id`, and sews `edge` to `to`, which are lists of instruction ids. A cast-on or a bind-off adds its stitches to an edge, and any other instruction adds its rows. The two lengths may differ by `ease_mm`, which is 0 unless given.

## Routes
| Route | Who | What |
|-|-|-|
| `POST /join`, `POST /login` | anyone | Takes `{name, password}`, and gives a bearer `token`. `POST /logout` and `DELETE /me` undo them |
| `POST /patterns`, `GET /patterns` | any member | Stores a pattern, or lists your own |
| `GET /patterns/:id` | designer | The combined `pattern`, its `stitch_counts`, the `competing` corrections, and under `sizes` each one's `verdict` (`sound`, `disputed` or `failing`), `first_failure` and `edges` |
| `DELETE /patterns/:id` | designer | Deletes it, with its corrections |
| `POST /patterns/:id/knitters`, `GET` the same | designer | Gives a member a size, with `{name, size}`, or lists them |
| `DELETE /patterns/:id/knitters/:member` | designer, or that knitter | Ends that |
| `GET /assignments` | any member | The sizes that you knit. Pass its `next` as `?from=` for more |
| `GET /patterns/:id/sizes/:size` | designer, or its knitters | That size alone: its numbers, verdict, `rows`, and the corrections that are `competing` or `folded_in` |
| `POST …/sizes/:size/corrections` | its knitters | `{instruction, number, value, note}`, in place of your last for that number |
| `DELETE …/sizes/:size/corrections/:correction` | its author | Withdraws it |
| `POST …/sizes/:size/decisions` | designer | `{instruction, number, value, settles}` fixes a number, and closes the corrections whose ids are in `settles` |

## What's proved
- Each row starts with exactly the stitches that the previous row left.
- A size is sound only if every instruction fits the stitches that reach it, no repeat leaves a remainder, every seam's edges match within its ease, and no corrections compete.
- Each merged number depends only on its own size's corrections, and saving one size's corrections leaves every other size's alone. Putting those numbers back in the right instructions is only tested.
- Unless they compete, all corrections to a number equal the merged number. If they compete, it's the designer's. Correcting, withdrawing or deciding drops no correction but the knitter's own or those that the designer names.
- A whole pattern is opened only for its designer, and a size only for the designer or its knitters. This trusts the library's sign-in and store.

Only tested: that a size whose numbers work is never reported as failing (against a stitch-by-stitch model), that the failure shown is the first, that replies carry the right values and no other size's, and that acknowledged changes survive races, crashes and a full disk. Checked on every write: only a size's knitters and the designer can change it.
