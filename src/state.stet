// The stored data, and the rules that every change to it has to pass.
import server/private_rows { Private }
import server/saved_state { Tx }
import server/store
import ./edition { Edition, SizeKey }
import ./review { Review }
import ./rights { Writer }

const max_patterns = 100
const max_knitters = 200
const max_assignments_removed = 1_000
const max_decisions_set_aside = 1_000

pub data PatternIndexes { designer: store.Index<Text> }

pub PatternIndexes is store.Indexes<Text, Private<Edition>> {
  fn add_keys(edit self, _id: Text, row: Private<Edition>) { @designer.add(row.owner) }
}

pub data Assignment { size: SizeKey }

pub data KnitterIndexes { member: store.Index<Text> }

pub KnitterIndexes is store.Indexes<(Text, Text), Assignment> {
  fn add_keys(edit self, key: (Text, Text), _row: Assignment) { @member.add(key.1) }
}

// A `Private` row is owned by its pattern's designer, and can only be opened in access.stet.
pub type State {
  // Each pattern as its designer last wrote it, by id.
  pub patterns: store.Table<Text, Private<Edition>, store.InMemory, PatternIndexes> = store.Table(),

  // The size that each test knitter has, by pattern and member.
  pub knitters: store.Table<(Text, Text), Assignment, store.InMemory, KnitterIndexes> =
    store.Table(),

  // The corrections and decisions for each size, by pattern and size key.
  // A size that has had none has no row.
  pub reviews: store.Table<(Text, Int), Private<Review>> = store.Table(),
}

pub State is store.Tables

pub const database = saved_state.Database<State>.new()

pub fn State.remove_pattern(edit self, id: Str) {
  // A new table won't compile until it's listed here.
  State { patterns: _, knitters: _, reviews: _ } = self
  @patterns.remove(id)
  _ = @knitters.remove_range(:under(id))
  _ = @reviews.remove_range(:under(id))
}

// Deletes one of a removed member's patterns, or else a batch of their assignments. The library
// calls it as that member, until it returns false. Their corrections to other people's patterns
// stay, so that those masters don't change.
pub fn State.remove_some_of_member(edit self, edit tx: Tx, _member_id: Str) -> Bool {
  designed = @patterns.all_with_key(it => it.designer, tx.user_id).keys()
  if designed.first() is some(id) {
    @remove_pattern(id)
    return true
  }

  assigned =
    @knitters.all_with_key(it => it.member, tx.user_id).limit(max_assignments_removed).keys()
  for key in assigned { @knitters.remove(key) }
  not assigned.is_empty()
}

// The rules and the routes both call these two, so only their claims would notice a slip in them.
pub fn State.is_designer(self, id: Str, member: Str) -> Bool {
  claim result == (@patterns.row(id) is some(stored) and stored.owner == member)

  // The rules ask this for each knitter of a deleted pattern, and `get` would copy the pattern.
  @patterns.read(id, stored => stored.owner == member) else false
}

pub fn State.is_knitter(self, id: Str, member: Str, size: Int) -> Bool {
  claim result == (@knitters.row((id, member)) is some(assigned) and assigned.size == size)

  @knitters.get((id, member))?.size == size
}

// These three open a row of any owner, so only the rules and claims may call them. A claim in
// main.stet sees to that.
fn opened<T>(row: Private<T>) -> read T {
  row.read(private_rows.read_as(row.owner)) else panic("a row opens for its owner")
}

pub fn review_in(row: Private<Review>?) -> Review { opened(row else return Review()) }

// The revision that a write has given this pattern, if it has revised it.
pub fn new_revision(before: State, after: State, id: Str) -> Int? {
  claim match (before.patterns.row(id), after.patterns.row(id)) {
    (some(first), some(second)) => {
      (earlier, later) = (opened(first).revision, opened(second).revision)
      result == if earlier == later { none } else { some(later) }
    }
    else => result is none
  }

  was = try before.patterns.read(id, row => opened(row).revision)
  now = try after.patterns.read(id, row => opened(row).revision)
  if now == was { none } else { now }
}

// After a revision, each knitter and each review that's left has the size that it had before.
pub fn keeps_sizes(before: State, after: State, id: Str, was: Edition, now: Edition) -> Bool {
  knitters_stay = after.knitters.all().under(id).to_list().all(((key, assigned)) => {
    before.knitters.get(key) == assigned
      and now.size_name(assigned.size) == was.size_name(assigned.size)
  })

  knitters_stay
    and was.size_keys.all(
      key => now.size_name(key) == was.size_name(key) or not after.reviews.has((id, key))
    )
}

pub State is saved_state.Stored {
  keeps_members = true

  fn rules(before: State, after: State, edit tx: Tx) {
    // A new table won't compile until it's listed here.
    State { patterns, knitters, reviews } = after

    by_designer = patterns.all_changes(before.patterns, (_, was, now) => match (was, now) {
      (none, some(row)) | (some(row), none) => row.owner == tx.user_id
      (some(earlier), some(later)) =>
        earlier == later or (earlier.owner == tx.user_id and later.owner == tx.user_id)
      (none, none) => true
    })

    kept_by_designer =
      tx.keeps_rule("only its designer adds, revises or removes a pattern", by_designer)
    proved require kept_by_designer

    sizes_last = patterns.all_changes(before.patterns, (id, was, now) => {
      (earlier, later) = (opened(was else return true), opened(now else return true))
      earlier == later
        or (later.revision - 1 == earlier.revision
          and keeps_sizes(before, after, id, earlier, later))
    })

    kept_sizes_last = tx.keeps_rule(
      "a pattern changes only by its next revision, where knitters and reviews keep their size",
      sizes_last,
    )
    proved require kept_sizes_last

    assigned_by_designer = knitters.all_changes(before.knitters, ((id, member), _, now) => {
      if now is not none { return after.is_designer(id, tx.user_id) }
      member == tx.user_id or before.is_designer(id, tx.user_id)
    })

    kept_assigned_by_designer = tx.keeps_rule(
      "only the designer assigns sizes, though a knitter may leave",
      assigned_by_designer,
    )
    proved require kept_assigned_by_designer

    own_size = reviews.all_changes(before.reviews, ((id, size), _, now) => {
      row = now else return not patterns.has(id) or new_revision(before, after, id) is not none
      may_change = before.is_knitter(id, tx.user_id, size) or before.is_designer(id, tx.user_id)
      may_change and after.is_designer(id, row.owner)
    })

    kept_own_size = tx.keeps_rule(
      "only its knitters and the designer change a size, and its review lasts",
      own_size,
    )
    proved require kept_own_size

    // A review is read here only to compare it with itself, so this shows it to nobody.
    rights_kept = reviews.all_changes(before.reviews, ((id, size), was, now) => {
      row = now else return true
      if was is some(stored) and stored.owner != row.owner { return false }
      if new_revision(before, after, id) is not none { return true }  // The next rule covers this.
      writer = Writer {
        id: tx.user_id,
        knits: before.is_knitter(id, tx.user_id, size),
        designs: before.is_designer(id, tx.user_id),
      }

      writer.may_edit(review_in(was), opened(row))
    })

    kept_rights = tx.keeps_rule("nobody changes what another has said about a number", rights_kept)
    proved require kept_rights

    nothing_lost = reviews.all_changes(before.reviews, ((id, _), was, now) => {
      revision = new_revision(before, after, id) else return true
      rights.loses_nothing(review_in(was), review_in(now), revision)
    })

    kept_nothing_lost = tx.keeps_rule("a revision loses nothing that was said", nothing_lost)
    proved require kept_nothing_lost

    nothing_left = patterns.all_changes(before.patterns, (id, _, now) => {
      now is not none or (knitters.count_under(id) == 0 and reviews.count_under(id) == 0)
    })

    kept_nothing_left = tx.keeps_rule("nothing of a deleted pattern is kept", nothing_left)
    proved require kept_nothing_left

    // Every other writer waits for a write, so these two keep it short.
    kept_one_pattern = tx.keeps_rule(
      "a write removes at most one pattern",
      before.patterns.size() - patterns.size() <= 1,
    )
    proved require kept_one_pattern

    tx.guard_rule(
      "a write removes at most 1,000 assignments",
      before.knitters.size() - knitters.size() <= max_assignments_removed,
    )

    tx.guard_rule(
      "a pattern has at most 200 knitters",
      knitters.all_changes(
        before.knitters,
        ((id, _), _, _) => knitters.count_under(id) <= max_knitters,
      ),
      message: "This pattern has too many test knitters.",
    )

    tx.guard_rule(
      "a size has at most 1,000 decisions set aside",
      reviews.all_changes(before.reviews, (_, _, now) => {
        set_aside = opened(now else return true).set_aside
        set_aside.count((_, entry) => entry.opinions.decision is not none)
          <= max_decisions_set_aside
      }),
      message: "A size would have too many decisions set aside.",
    )

    tx.guard_rule(
      "a designer has at most 100 patterns",
      patterns.count_by(it => it.designer, tx.user_id) <= max_patterns,
      message: "You have too many patterns.",
    )
  }
}
