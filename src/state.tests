// These tests break each rule in `State.rules` on purpose. The routes never do, so nothing else
// would notice if a rule were weakened or removed.
import ./review { Correction }
import ./samples { pullover }

// Returns whether the rules let `user_id` make this edit to the State from `anns_pattern`.
fn is_allowed(user_id: Str, make_edit: fn(edit State)) -> Bool {
  before = anns_pattern()
  var after = copy before, tx = saved_state.fake_tx(user_id, Moment.epoch())
  make_edit(edit after)
  saved_state.run_rules(before, after, edit tx)
  tx.broken_rule is none
}

// Bo knits its first size.
fn anns_pattern() -> State {
  var state = State {}
  put_pattern(edit state, "ann", "p")
  assign(edit state, "bo", 0)
  state.reviews.put(("p", 0), Private("ann", Review()))
  state
}

fn put_pattern(edit state: State, designer: Str, id: Str, title: pattern.Title = "Vest") {
  state.patterns.put(id, Private(designer, Pattern { ..pullover(), title }))
}

fn assign(edit state: State, member: Str, size: Size, id: Str = "p") {
  state.knitters.put((id, member), Assignment { size })
}

test "only its designer adds or removes a pattern, and nobody edits it" {
  expect is_allowed("ann", state => state.remove_pattern("p"))
  expect not is_allowed("bo", state => state.remove_pattern("p"))
  expect not is_allowed("bo", state => put_pattern(edit state, "ann", "q"))
  expect not is_allowed("bo", state => put_pattern(edit state, "bo", "p"))
  expect not is_allowed("ann", state => put_pattern(edit state, "ann", "p", "Coat"))
}

test "only the designer assigns sizes, though a knitter may leave" {
  expect is_allowed("ann", state => assign(edit state, "bo", 1))
  expect not is_allowed("bo", state => assign(edit state, each("bo", "cy"), 1))
  expect is_allowed(each("ann", "bo"), state => state.knitters.remove(("p", "bo")))
  expect not is_allowed("cy", state => state.knitters.remove(("p", "bo")))
}

fn correct(edit state: State, size: Int, owner: Str = "ann") {
  var review = Review()
  hem = pattern.Place { instruction: "hem", number: :rows }
  review.correct(hem, Correction { id: "c", knitter: "bo", value: 1, note: "" })
  state.reviews.put(("p", size), Private(owner, review))
}

test "only its knitters and the designer change a size, and its review lasts" {
  expect is_allowed("bo", state => correct(edit state, 0))
  expect is_allowed("ann", state => correct(edit state, each(0, 1)))
  expect not is_allowed("bo", state => correct(edit state, 1))
  expect not is_allowed("cy", state => correct(edit state, 0))
  expect not is_allowed("bo", state => correct(edit state, 0, owner: "bo"))
  expect not is_allowed(each("ann", "bo"), state => state.reviews.remove(("p", 0)))
}

test "nothing of a deleted pattern is kept" {
  expect not is_allowed("ann", state => {
    state.patterns.remove("p")
    if each(true, false) { state.knitters.clear() } else { state.reviews.clear() }
  })
}

test "a pattern has at most 200 knitters" {
  expect is_allowed("ann", state => for i in 1..200 { assign(edit state, "{i}", 0) })
  expect not is_allowed("ann", state => for i in 0..200 { assign(edit state, "{i}", 0) })
}

test "a designer has at most 100 patterns" {
  expect is_allowed("ann", state => for i in 1..100 { put_pattern(edit state, "ann", "{i}") })
  expect not is_allowed("ann", state => for i in 0..100 { put_pattern(edit state, "ann", "{i}") })
}

test "a removed member's patterns and assignments are deleted, and nobody else's are" {
  var state = anns_pattern(), tx = saved_state.fake_tx("ann", Moment.epoch())
  put_pattern(edit state, "bo", "q")
  for member in ["ann", "cy"] { assign(edit state, member, 0, "q") }
  state.remove_member(edit tx, "ann")
  expect state.patterns.all().keys() == ["q"] and state.knitters.all().keys() == [("q", "cy")]
}
