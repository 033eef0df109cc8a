// A stamp says which master a revision was edited from. `revision` can't, since corrections and
// decisions change the master too.
import codec
import error
import json
import sha256
import ./master
import ./pattern { Pattern }
import ./review { Review }

// It's a hash of the master's pattern and nothing else, so it lasts just as long as that does.
pub fn stamp_of(combined: Pattern) -> Text { codec.hex(sha256.sha256(json.encode(combined))[..16]) }

// Fails with 409 unless the stamp that the designer last saw is the one that the master has now.
pub fn check_current(seen: Str, stored: Pattern, reviews: [Review]) {
  claim succeeds == (seen == stamp_of(master.combine(stored, reviews)))

  if seen != stamp_of(master.combine(stored, reviews)) {
    fail error.with_field(
      error.conflict("isn't the current one, so read the master again"),
      "stamp",
    )
  }
}
