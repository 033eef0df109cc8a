// The stored data. The rules that every change to it has to pass are in state_rules.stet.
part state_rules

import server/private_rows { Private }
import server/saved_state { Tx }
import server/store
import ./edition { Edition, SizeKey }
import ./review { Review }
import ./rights { Writer }

const max_patterns = 100
const max_knitters = 200
const max_assignments_removed = 1_000
const max_decisions_set_aside = 1_000

pub data PatternIndexes { designer: store.Index<Text> }

pub PatternIndexes is store.Indexes<Text, Private<Edition>> {
  fn add_keys(edit self, _id: Text, row: Private<Edition>) { @designer.add(row.owner) }
}

pub data Assignment { size: SizeKey }

pub data KnitterIndexes { member: store.Index<Text> }

pub KnitterIndexes is store.Indexes<(Text, Text), Assignment> {
  fn add_keys(edit self, key: (Text, Text), _row: Assignment) { @member.add(key.1) }
}

// A `Private` row is owned by its pattern's designer. A route can only open one through
// access.stet. The rules open any row, by `opened`, but show it to nobody.
pub type State {
  // Each pattern as its designer last wrote it, by id.
  pub patterns: store.Table<Text, Private<Edition>, store.InMemory, PatternIndexes> = store.Table(),

  // The size that each test knitter has, by pattern and member.
  pub knitters: store.Table<(Text, Text), Assignment, store.InMemory, KnitterIndexes> =
    store.Table(),

  // The corrections and decisions for each size, by pattern and size key.
  // A size that has had none has no row.
  pub reviews: store.Table<(Text, Int), Private<Review>> = store.Table(),
}

pub State is store.Tables

pub const database = saved_state.Database<State>.new()

pub fn State.remove_pattern(edit self, id: Str) {
  // A new table won't compile until it's listed here.
  State { patterns: _, knitters: _, reviews: _ } = self
  @patterns.remove(id)
  _ = @knitters.remove_range(:under(id))
  _ = @reviews.remove_range(:under(id))
}

// Deletes one of a removed member's patterns, or else a batch of their assignments. The library
// calls it as that member, until it returns false. Their corrections to other people's patterns
// stay, so that those masters don't change.
pub fn State.remove_some_of_member(edit self, edit tx: Tx, _member_id: Str) -> Bool {
  designed = @patterns.all_with_key(it => it.designer, tx.user_id).keys()
  if designed.first() is some(id) {
    @remove_pattern(id)
    return true
  }

  assigned =
    @knitters.all_with_key(it => it.member, tx.user_id).limit(max_assignments_removed).keys()
  for key in assigned { @knitters.remove(key) }
  not assigned.is_empty()
}

// The rules and the routes both call these two, so only their claims would notice a slip in them.
pub fn State.is_designer(self, id: Str, member: Str) -> Bool {
  claim result == (@patterns.row(id) is some(stored) and stored.owner == member)

  // The rules ask this for each knitter of a deleted pattern, and `get` would copy the pattern.
  @patterns.read(id, stored => stored.owner == member) else false
}

pub fn State.is_knitter(self, id: Str, member: Str, size: Int) -> Bool {
  claim result == (@knitters.row((id, member)) is some(assigned) and assigned.size == size)

  @knitters.get((id, member))?.size == size
}
