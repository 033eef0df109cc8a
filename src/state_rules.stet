// The rules that every change to the stored data has to pass.
part of state

pub State is saved_state.Stored {
  keeps_members = true

  fn rules(before: State, after: State, edit tx: Tx) {
    // A new table won't compile until it's listed here.
    State { patterns: _, knitters: _, reviews: _ } = after

    kept_pattern_rights = tx.keeps_rule(
      "only its designer adds, revises or removes a pattern",
      only_designer_changes_pattern(before, after, tx.user_id),
    )
    proved require kept_pattern_rights

    kept_revisions = tx.keeps_rule(
      "a pattern changes only by its next revision, where knitters and reviews keep their size",
      changes_only_by_revision(before, after),
    )
    proved require kept_revisions

    kept_assignment_rights = tx.keeps_rule(
      "only the designer assigns sizes, though a knitter may leave",
      only_designer_assigns_sizes(before, after, tx.user_id),
    )
    proved require kept_assignment_rights

    kept_review_rights = tx.keeps_rule(
      "only its knitters and the designer change a size, and its review lasts",
      only_knitters_and_designer_change_review(before, after, tx.user_id),
    )
    proved require kept_review_rights

    kept_what_others_said = tx.keeps_rule(
      "nobody changes what another has said about a number",
      leaves_what_others_said(before, after, tx.user_id),
    )
    proved require kept_what_others_said

    kept_all_that_was_said =
      tx.keeps_rule("a revision loses nothing that was said", revision_loses_nothing(before, after))
    proved require kept_all_that_was_said

    kept_deletions_whole = tx.keeps_rule(
      "nothing of a deleted pattern is kept",
      deleted_pattern_leaves_nothing(before, after),
    )
    proved require kept_deletions_whole

    // Every other writer waits for a write, so these two keep it short.
    kept_removal_limit = tx.keeps_rule(
      "a write removes at most one pattern",
      before.patterns.size() - after.patterns.size() <= 1,
    )
    proved require kept_removal_limit

    tx.guard_rule(
      "a write removes at most 1,000 assignments",
      before.knitters.size() - after.knitters.size() <= max_assignments_removed,
    )

    tx.guard_rule(
      "a pattern has at most 200 knitters",
      knitters_are_within_limit(before, after),
      message: "This pattern has too many test knitters.",
    )

    tx.guard_rule(
      "a size has at most 1,000 decisions set aside",
      decisions_set_aside_are_within_limit(before, after),
      message: "A size would have too many decisions set aside.",
    )

    tx.guard_rule(
      "a designer has at most 100 patterns",
      after.patterns.count_by(it => it.designer, tx.user_id) <= max_patterns,
      message: "You have too many patterns.",
    )
  }
}

fn only_designer_changes_pattern(before: State, after: State, user_id: Str) -> Bool {
  after.patterns.all_changes(before.patterns, (_, was, now) => match (was, now) {
    (none, some(row)) | (some(row), none) => row.owner == user_id
    (some(earlier), some(later)) =>
      earlier == later or (earlier.owner == user_id and later.owner == user_id)
    (none, none) => true
  })
}

// A pattern's next edition has the next revision, and moves nothing to another size. Without
// `inline`, the proof for a revision doesn't find the call of `keeps_sizes`.
inline fn changes_only_by_revision(before: State, after: State) -> Bool {
  after.patterns.all_changes(before.patterns, (id, was, now) => {
    (earlier, later) = (opened(was else return true), opened(now else return true))
    earlier == later
      or (later.revision - 1 == earlier.revision and keeps_sizes(before, after, id, earlier, later))
  })
}

// A knitter may still remove themselves.
fn only_designer_assigns_sizes(before: State, after: State, user_id: Str) -> Bool {
  after.knitters.all_changes(before.knitters, ((id, member), _, now) => {
    if now is not none { return after.is_designer(id, user_id) }
    member == user_id or before.is_designer(id, user_id)
  })
}

// A review is also owned by the designer, and is removed only with its pattern or by a revision.
fn only_knitters_and_designer_change_review(before: State, after: State, user_id: Str) -> Bool {
  after.reviews.all_changes(before.reviews, ((id, size), _, now) => {
    row = now else return not after.patterns.has(id) or new_revision(before, after, id) is not none
    may_change = before.is_knitter(id, user_id, size) or before.is_designer(id, user_id)
    may_change and after.is_designer(id, row.owner)
  })
}

// A review is read here only to compare it with itself, so this shows it to nobody.
fn leaves_what_others_said(before: State, after: State, user_id: Str) -> Bool {
  after.reviews.all_changes(before.reviews, ((id, size), was, now) => {
    row = now else return true
    if was is some(stored) and stored.owner != row.owner { return false }

    // What a revision may do to a review is up to `revision_loses_nothing`.
    if new_revision(before, after, id) is not none { return true }
    writer = Writer {
      id: user_id,
      knits: before.is_knitter(id, user_id, size),
      designs: before.is_designer(id, user_id),
    }

    writer.may_edit(review_in(was), opened(row))
  })
}

fn revision_loses_nothing(before: State, after: State) -> Bool {
  after.reviews.all_changes(before.reviews, ((id, _), was, now) => {
    revision = new_revision(before, after, id) else return true
    rights.loses_nothing(review_in(was), review_in(now), revision)
  })
}

fn deleted_pattern_leaves_nothing(before: State, after: State) -> Bool {
  after.patterns.all_changes(before.patterns, (id, _, now) => {
    now is not none or (after.knitters.count_under(id) == 0 and after.reviews.count_under(id) == 0)
  })
}

fn knitters_are_within_limit(before: State, after: State) -> Bool {
  after.knitters.all_changes(before.knitters, ((id, _), _, _) => {
    after.knitters.count_under(id) <= max_knitters
  })
}

fn decisions_set_aside_are_within_limit(before: State, after: State) -> Bool {
  after.reviews.all_changes(before.reviews, (_, _, now) => {
    set_aside = opened(now else return true).set_aside
    set_aside.count((_, entry) => entry.opinions.decision is not none) <= max_decisions_set_aside
  })
}

// These three open a row of any owner, so only the rules and claims may call them. A claim in
// main.stet sees to that.
fn opened<T>(row: Private<T>) -> read T {
  row.read(private_rows.read_as(row.owner)) else panic("a row opens for its owner")
}

pub fn review_in(row: Private<Review>?) -> Review { opened(row else return Review()) }

// The revision that a write has given this pattern, if it has revised it.
pub fn new_revision(before: State, after: State, id: Str) -> Int? {
  claim match (before.patterns.row(id), after.patterns.row(id)) {
    (some(first), some(second)) => {
      (earlier, later) = (opened(first).revision, opened(second).revision)
      result == if earlier == later { none } else { some(later) }
    }
    else => result is none
  }

  was = try before.patterns.read(id, row => opened(row).revision)
  now = try after.patterns.read(id, row => opened(row).revision)
  if now == was { none } else { now }
}

// After a revision, each knitter and each review that's left has the size that it had before.
pub fn keeps_sizes(before: State, after: State, id: Str, was: Edition, now: Edition) -> Bool {
  knitters_stay = after.knitters.all().under(id).to_list().all(((key, assigned)) => {
    before.knitters.get(key) == assigned
      and now.size_name(assigned.size) == was.size_name(assigned.size)
  })

  knitters_stay
    and was.size_keys.all(
      key => now.size_name(key) == was.size_name(key) or not after.reviews.has((id, key))
    )
}
