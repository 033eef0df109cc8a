// These tests break each rule in `State.rules` on purpose. The routes never do, so nothing else
// would notice if a rule were weakened or removed.
import ./pattern { Number, Pattern, Place }
import ./review { Correction, Note, Reprint }
import ./samples { pullover }

// Returns whether the rules let `user_id` make this edit to the State from `anns_pattern`.
fn is_allowed(user_id: Str, make_edit: fn(edit State)) -> Bool {
  is_allowed_from(anns_pattern(), user_id, make_edit)
}

fn is_allowed_from(before: State, user_id: Str, make_edit: fn(edit State)) -> Bool {
  var after = copy before, tx = saved_state.fake_tx(user_id, Moment.epoch())
  make_edit(edit after)
  saved_state.run_rules(before, after, edit tx)
  tx.broken_rule is none
}

// Bo knits its first size.
fn anns_pattern() -> State {
  var state = State {}
  put_pattern(edit state, "ann", "p")
  assign(edit state, "bo", 0)
  state.reviews.put(("p", 0), Private("ann", Review()))
  state
}

fn put_pattern(edit state: State, designer: Str, id: Str, title: pattern.Title = "Vest") {
  state.patterns.put(id, Private(designer, Edition.first(Pattern { ..pullover(), title })))
}

fn assign(edit state: State, member: Str, size: Size, id: Str = "p") {
  state.knitters.put((id, member), Assignment { size })
}

test "only its designer adds or removes a pattern, and nobody edits it but by a revision" {
  expect is_allowed("ann", state => state.remove_pattern("p"))
  expect not is_allowed("bo", state => state.remove_pattern("p"))
  expect not is_allowed("bo", state => put_pattern(edit state, "ann", "q"))
  expect not is_allowed("bo", state => put_pattern(edit state, "bo", "p"))
  expect not is_allowed("ann", state => put_pattern(edit state, "ann", "p", "Coat"))
}

test "only the designer assigns sizes, though a knitter may leave" {
  expect is_allowed("ann", state => assign(edit state, "bo", 1))
  expect not is_allowed("bo", state => assign(edit state, each("bo", "cy"), 1))
  expect is_allowed(each("ann", "bo"), state => state.knitters.remove(("p", "bo")))
  expect not is_allowed("cy", state => state.knitters.remove(("p", "bo")))
}

const hem = Place { instruction: "hem", number: :rows }
const side = Place { instruction: "side", number: :rows }

fn correction(knitter: Str, value: Number = 1, note: Note = "") -> Correction {
  Correction { id: "by-{knitter}", knitter, value, note }
}

fn correct(edit state: State, size: Int, owner: Str = "ann") {
  var review = Review()
  review.correct(hem, correction("bo"))
  state.reviews.put(("p", size), Private(owner, review))
}

fn decide(edit state: State, size: Int) {
  var review = Review()
  review.decide(hem, 1, [])
  state.reviews.put(("p", size), Private("ann", review))
}

test "only its knitters and the designer change a size, and its review lasts" {
  expect is_allowed("bo", state => correct(edit state, 0))
  expect is_allowed("ann", state => decide(edit state, each(0, 1)))
  expect not is_allowed("bo", state => correct(edit state, 1))
  expect not is_allowed("cy", state => correct(edit state, 0))
  expect not is_allowed("bo", state => correct(edit state, 0, owner: "bo"))
  expect not is_allowed(each("ann", "bo"), state => state.reviews.remove(("p", 0)))
}

// Bo and Cy have corrected the hem, and Ann has decided the side.
fn discussed() -> Review {
  var review = Review()
  for knitter in ["bo", "cy"] { review.correct(hem, correction(knitter)) }
  review.decide(side, 80, [])
  review
}

// The same review, once that revision has dropped all of its numbers.
fn set_aside(take review: Review, revision: Int = 1, printed: Number = 1) -> Review {
  last_printed = Map.of(review.opinions.keys(), place => (place, printed))
  review.revise(Reprint { revision, last_printed, still_printed: Map(), is_stamped: false })
  review
}

// Bo and Cy knit the first size, whose review starts as `earlier`.
fn may_edit(
  user_id: Str,
  make_edit: fn(edit Review),
  ann_knits: Size = 1,
  earlier: Review = discussed(),
) -> Bool {
  var before = anns_pattern(), review = copy earlier
  assign(edit before, "cy", 0)
  assign(edit before, "ann", ann_knits)
  before.reviews.put(("p", 0), Private("ann", review))
  make_edit(edit review)
  is_allowed_from(before, user_id, state => state.reviews.put(("p", 0), Private("ann", review)))
}

test "a knitter makes, changes and withdraws their own corrections" {
  expect may_edit("bo", review => review.correct(each(hem, side), correction("bo", 2)))
  expect may_edit("bo", review => { _ = review.withdraw("bo", "by-bo") })
  expect may_edit("ann", review => review.correct(hem, correction("ann")), ann_knits: 0)
  expect not may_edit("ann", review => review.correct(hem, correction("ann")))
}

test "nobody drops, alters or makes up another's correction" {
  writer = each("ann", "bo")
  expect not may_edit(writer, review => { _ = review.withdraw("cy", "by-cy") })
  expect not may_edit(writer, review => review.correct(hem, correction("cy", 2)))
  expect not may_edit(writer, review => review.correct(hem, correction("cy", note: "Lovely")))
  expect not may_edit(writer, review => review.correct(side, correction("cy")))
  expect not may_edit(
    writer,
    review => review.correct(Place { ..hem, number: :plus }, correction("cy")),
  )
  expect not may_edit(writer, review => {
    review = Review()
    review.decide(side, 80, [])
  })
}

test "only the designer decides a number or closes corrections, and a decision stays" {
  writer = each("ann", "bo")
  expect may_edit(writer, review => review.decide(side, 82, [])) == (writer == "ann")
  expect may_edit(writer, review => review.decide(hem, 1, [])) == (writer == "ann")
  expect may_edit(writer, review => review.decide(hem, 1, ["by-cy"])) == (writer == "ann")
  expect not may_edit(writer, review => {
    review = Review()
    for knitter in ["bo", "cy"] { review.correct(hem, correction(knitter)) }
  })
}

test "what's set aside changes only when a knitter withdraws their own correction" {
  (writer, earlier) = (each("ann", "bo"), set_aside(discussed()))
  for knitter in ["bo", "cy"] {
    expect may_edit(writer, review => { _ = review.withdraw(knitter, "by-{knitter}") }, 1, earlier)
      == (writer == knitter)
  }

  var altered = discussed(), redecided = discussed(), undecided = Review()
  altered.correct(hem, correction("bo", 2))
  redecided.decide(side, 82, [])
  for knitter in ["bo", "cy"] { undecided.correct(hem, correction(knitter)) }
  for later in [
    discussed(),
    set_aside(discussed(), revision: 2),
    set_aside(discussed(), printed: 2),
    set_aside(altered),
    set_aside(redecided),
    set_aside(undecided),
  ] {
    expect not may_edit(writer, review => { review = later }, 1, earlier)
  }
}

test "nothing is set aside without a revision" {
  var own = Review()
  own.correct(hem, correction("bo"))
  expect not may_edit(each("ann", "bo"), review => { review = set_aside(review) }, earlier: own)
}

// Saves the next revision of Ann's pattern, with these sizes.
fn revise(edit state: State, sizes: List<pattern.Name> = ["S", "M", "L"], owner: Str = "ann") {
  was = opened(state.patterns.get("p") else panic("Ann has a pattern"))
  state.patterns.put("p", Private(owner, was.next(Pattern { ..was.pattern, sizes })))
}

test "only its designer revises a pattern, by one revision at a time" {
  expect is_allowed("ann", state => revise(edit state))
  expect not is_allowed("bo", state => revise(edit state, owner: each("ann", "bo")))
  expect not is_allowed("ann", state => revise(edit state, owner: "bo"))
  expect not is_allowed("ann", state => for _ in 0..2 { revise(edit state) })
}

test "a revision leaves each knitter and each review with their size" {
  expect is_allowed("ann", state => revise(edit state, ["XL", "S"]))
  expect not is_allowed("ann", state => {
    revise(edit state)
    assign(edit state, each("bo", "cy"), 1)
  })

  (has_knitter, has_review) = (each(true, false), each(true, false))
  is_accepted = is_allowed("ann", state => {
    revise(edit state, ["Small", "M", "L"])
    if not has_knitter { state.knitters.remove(("p", "bo")) }
    if not has_review { state.reviews.remove(("p", 0)) }
  })

  expect is_accepted == not (has_knitter or has_review)
}

// Whether Ann may make that change to the first size's review as she saves revision 2.
fn may_revise(earlier: Review, later: Review?) -> Bool {
  var before = anns_pattern()
  before.reviews.put(("p", 0), Private("ann", earlier))
  is_allowed_from(before, "ann", state => {
    revise(edit state)
    match later {
      some(review) => state.reviews.put(("p", 0), Private("ann", review))
      none => state.reviews.remove(("p", 0))
    }
  })
}

test "a revision decides or sets aside what was said, and loses none of it" {
  var decided = discussed(), closed = discussed(), altered = discussed(), unasked = discussed()
  decided.decide(each(hem, side), 5, [])
  expect may_revise(discussed(), decided) and may_revise(discussed(), set_aside(discussed(), 2))

  closed.decide(hem, 5, ["by-bo"])
  altered.correct(hem, correction("bo", note: "Lovely"))
  unasked.decide(Place { ..hem, number: :plus }, 5, [])
  for wrong in [Review(), closed, altered, unasked] {
    expect not may_revise(discussed(), wrong) and not may_revise(discussed(), set_aside(wrong, 2))
  }

  expect not may_revise(discussed(), set_aside(discussed(), 3))
  expect not may_revise(each(discussed(), set_aside(discussed())), none)
  for later in [Review(), discussed(), set_aside(discussed(), 2), set_aside(decided)] {
    expect not may_revise(set_aside(discussed()), later)
  }
}

test "a size has at most 1,000 decisions set aside" {
  count = each(1_000, 1_001)
  var review = set_aside(discussed())
  for i in 1..count {
    review.decide(Place { instruction: "{i}", number: :rows }, 1, [])
  }

  expect may_revise(review, set_aside(review, 2)) == (count == 1_000)
}

test "nothing of a deleted pattern is kept" {
  expect not is_allowed("ann", state => {
    state.patterns.remove("p")
    if each(true, false) { state.knitters.clear() } else { state.reviews.clear() }
  })
}

test "a write removes at most one pattern" {
  var before = anns_pattern()
  put_pattern(edit before, "ann", "q")
  expect is_allowed_from(before, "ann", state => state.remove_pattern("p"))
  expect not is_allowed_from(
    before,
    "ann",
    state => for id in ["p", "q"] { state.remove_pattern(id) },
  )
}

test "a write removes at most 1,000 assignments" {
  count = each(1_000, 1_001)
  var before = State {}
  for i in 0..count { assign(edit before, "bo", 0, "{i}") }
  is_accepted = is_allowed_from(
    before,
    "bo",
    state => for i in 0..count { state.knitters.remove(("{i}", "bo")) },
  )

  expect is_accepted == (count == 1_000)
}

test "a pattern has at most 200 knitters" {
  expect is_allowed("ann", state => for i in 1..200 { assign(edit state, "{i}", 0) })
  expect not is_allowed("ann", state => for i in 0..200 { assign(edit state, "{i}", 0) })
}

test "a designer has at most 100 patterns" {
  expect is_allowed("ann", state => for i in 1..100 { put_pattern(edit state, "ann", "{i}") })
  expect not is_allowed("ann", state => for i in 0..100 { put_pattern(edit state, "ann", "{i}") })
}

test "a removed member's patterns and assignments are deleted, and nobody else's are" {
  var state = anns_pattern(), tx = saved_state.fake_tx("ann", Moment.epoch())
  put_pattern(edit state, "ann", "second")
  put_pattern(edit state, "bo", "q")
  for member in ["ann", "cy"] { assign(edit state, member, 0, "q") }
  for i in 0..each(0, 999, 1_000, 2_500) { assign(edit state, "ann", 0, "other-{i}") }

  var has_more = true
  while has_more {
    expect is_allowed_from(state, "ann", next => { _ = next.remove_some_of_member(edit tx, "ann") })
    has_more = state.remove_some_of_member(edit tx, "ann")
  }

  expect state.patterns.all().keys() == ["q"] and state.knitters.all().keys() == [("q", "cy")]
}
