// The stored data, and the rules that every change to it has to pass.
import server/private_rows { Private }
import server/saved_state { Tx }
import server/store
import ./pattern { Pattern }

const max_patterns = 100

pub data PatternIndexes { designer: store.Index<Text> }

pub PatternIndexes is store.Indexes<Text, Private<Pattern>> {
  fn add_keys(edit self, _id: Text, row: Private<Pattern>) { @designer.add(row.owner) }
}

// A `Private` row is owned by its pattern's designer, and can only be opened in access.stet.
pub type State {
  // Each pattern as its designer wrote it, by id.
  pub patterns: store.Table<Text, Private<Pattern>, store.InMemory, PatternIndexes> = store.Table(),
}

pub State is store.Tables

pub const database = saved_state.Database<State>.new()

pub fn State.remove_pattern(edit self, id: Str) {
  State { patterns: _ } = self  // A new table won't compile until it's listed here.
  @patterns.remove(id)
}

// Deletes a removed member's patterns. The library calls it as that member.
pub fn State.remove_member(edit self, edit tx: Tx, _member_id: Str) {
  for id in @patterns.all_with_key(it => it.designer, tx.user_id).keys() { @remove_pattern(id) }
}

pub State is saved_state.Stored {
  keeps_members = true

  fn rules(before: State, after: State, edit tx: Tx) {
    State { patterns } = after  // A new table won't compile until it's listed here.

    by_designer = patterns.all_changes(before.patterns, (_, was, now) => match (was, now) {
      (none, some(row)) | (some(row), none) => row.owner == tx.user_id
      else => was == now
    })

    tx.guard_rule("only its designer adds or removes a pattern, and nobody edits it", by_designer)

    tx.guard_rule(
      "a designer has at most 100 patterns",
      patterns.count_by(it => it.designer, tx.user_id) <= max_patterns,
      message: "You have too many patterns.",
    )
  }
}
