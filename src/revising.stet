// The route by which a designer revises a pattern, keeping its knitters and all that they've said.
import error
import json { Json }
import server/http { Later, Request, Response, SignedIn }
import server/private_rows { Private }
import server/saved_state { Tx }
import server/verbs { Verbs }
import ./access
import ./drafts
import ./edition { Edition }
import ./pattern { Pattern, Place }
import ./review { Reprint, Review }
import ./rights
import ./stamps
import ./state { State, database, keeps_sizes, new_revision, review_in }

pub fn add_routes(edit router: http.Router<Text>) {
  // The body has room for the largest pattern, and for what's around it.
  options = http.Options { max_body: drafts.max_bytes + 1_024 }
  router.with(options, group => group.write("PUT /patterns/:id", revise))
}

// `revision` is the one that the designer last saw, and `stamp` is that of the master that they
// edited, if any.
data NewRevision is Json { revision: Int, stamp: Text?, pattern: Pattern }
data Revised is Json { id: Text, revision: Int }

fn revise(
  caller: SignedIn<Text>,
  request: Request,
  id: Str,
  sent: Later<json.Doc>,
  body: Later<NewRevision>,
) -> Response {
  // Anyone else gets 404, whatever they've sent.
  _ = access.designed(database.state(), access.viewer_for(caller), id)
  new = body.read()
  if sent.read().at("pattern").json().size > drafts.max_bytes {
    fail error.new(413, "A pattern has at most 1 MiB.")
  }

  drafts.check_shape(new.pattern)
  database.write(request, caller, (state, tx) => {
    was = access.designed(state, access.writer_for(tx), id)
    edition.check_current(new.revision, was.revision)
    if new.stamp is some(seen) {
      stamps.check_current(seen, was.pattern, access.reviews(state, access.writer_for(tx), id))
    }

    now = was.next(new.pattern)
    revision = Revision { was, now, is_stamped: new.stamp is not none }
    save(edit state, tx, id, revision)
    http.json_of(200, Revised { id, revision: revision.now.revision })
  })
}

// The edition that's stored, and the one that takes its place. If it `is_stamped`, the designer
// edited the current master.
data Revision { was: Edition, now: Edition, is_stamped: Bool }

// The claims are what `State.rules` needs to know about saving a revision.
fn save(edit state: State, tx: Tx, id: Str, revision: Revision) {
  proved require access.is_stored_pattern(state, id, revision.was)
  proved require revision.now.revision == revision.was.revision + 1
  proved require every key in revision.was.size_keys {
    Revision { was, now, .. } = revision
    now.size_keys.has(key) == (now.size_name(key) == was.size_name(key))
  }

  claim state.patterns.differs_only_at((old state).patterns, id)
  claim if succeeds { state.patterns.row(id) == Private(tx.user_id, revision.now) }
  claim every key: (Text, Text) {
    state.knitters.row(key) == (old state).knitters.row(key)
      or (state.knitters.row(key) is none and key.0 == id)
  }

  claim if succeeds {
    keeps_sizes(old state, state, id, revision.was, revision.now)
  }

  claim if succeeds {
    every key: (Text, Int) {
      (earlier, later) = ((old state).reviews.row(key), state.reviews.row(key))
      identical(earlier, later)
        or (key.0 == id
          and (earlier?.owner else tx.user_id) == tx.user_id
          and (later?.owner else tx.user_id) == tx.user_id)
    }
  }

  claim if succeeds {
    every key: (Text, Int) {
      (earlier, later) = ((old state).reviews.row(key), state.reviews.row(key))
      identical(earlier, later)
        or (new_revision(old state, state, key.0) is some(number)
          and rights.loses_nothing(review_in(earlier), review_in(later), number))
    }
  }

  Revision { was, now, .. } = revision
  reviews = access.reviews(state, access.writer_for(tx), id)
  spec before = state
  keep_knitters(edit state, tx, id, revision)
  keep_reviews(edit state, tx, id, revision, reviews)
  prove every size, key in was.size_keys {
    identical(review_in(before.reviews.row((id, key))), reviews[size])
  }

  prove every size, key in was.size_keys {
    identical(before.reviews.row((id, key)), state.reviews.row((id, key)))
      or rights.loses_nothing(reviews[size], review_in(state.reviews.row((id, key))), now.revision)
  }

  state.patterns.put(id, Private(tx.user_id, now))
}

// Fails with 409 if the revision leaves out a size that has a knitter.
fn keep_knitters(edit state: State, tx: Tx, id: Str, revision: Revision) {
  // Nobody is given a size, and only a deleted account loses theirs.
  claim every key: (Text, Text) {
    state.knitters.row(key) == (old state).knitters.row(key)
      or (state.knitters.row(key) is none and key.0 == id and tx.members.get(key.1) is none)
  }

  claim if succeeds {
    every member: Text {
      if state.knitters.row((id, member)) is some(assigned) {
        revision.now.size_name(assigned.size) == revision.was.size_name(assigned.size)
      }
    }
  }

  Revision { was, now, .. } = revision
  knitters = state.knitters.all().under(id).to_list()
  for done, ((_, member), assigned) in knitters {
    invariant every key: (Text, Text) {
      state.knitters.row(key) == (old state).knitters.row(key)
        or (state.knitters.row(key) is none and key.0 == id and tx.members.get(key.1) is none)
    }

    invariant every (key, earlier) in knitters[..done] {
      state.knitters.row(key) is none or now.size_name(earlier.size) == was.size_name(earlier.size)
    }

    name = was.size_name(assigned.size) else panic("a size lasts while it has a knitter")
    if now.size_name(assigned.size) == name { continue }
    if tx.members.get(member) is not none { fail still_in_use(name) }

    // Someone who has just deleted their account is still in the table for a moment.
    state.knitters.remove((id, member))
  }
}

// Fails with 409 if the revision leaves out a size about which anything has been said. `reviews`
// are in the order of the old sizes.
fn keep_reviews(edit state: State, tx: Tx, id: Str, revision: Revision, reviews: [Review]) {
  proved require reviews.size == revision.was.size_keys.size

  claim every other: (Text, Int) {
    (other.0 == id and any key in revision.was.size_keys { key == other.1 })
      or identical(state.reviews.row(other), (old state).reviews.row(other))
  }

  claim if succeeds {
    every size, key in revision.was.size_keys {
      (before, after) = ((old state).reviews.row((id, key)), state.reviews.row((id, key)))
      revision.is_kept(size, reviews[size], before, after, tx.user_id)
    }
  }

  Revision { was, now, .. } = revision
  for size, key in was.size_keys {
    invariant every other: (Text, Int) {
      (other.0 == id and any done in 0..size { was.size_keys[done] == other.1 })
        or identical(state.reviews.row(other), (old state).reviews.row(other))
    }

    invariant every done in 0..size {
      at = (id, was.size_keys[done])
      (before, after) = ((old state).reviews.row(at), state.reviews.row(at))
      revision.is_kept(done, reviews[done], before, after, tx.user_id)
    }

    earlier = reviews[size]
    new_size = now.size_keys.find(key) else {
      if not earlier.is_empty() { fail still_in_use(was.pattern.sizes[size]) }
      state.reviews.remove((id, key))
      continue
    }

    later = revision.carried_over(earlier, size, new_size)
    if later != earlier { state.reviews.put((id, key), Private(tx.user_id, later)) }
  }
}

// What becomes of the row of the size that was at that position, whose review was `earlier`. It
// goes only with its size, and only if it was empty. Otherwise it holds the review as
// `carried_over` leaves it.
spec fn Revision.is_kept(
  self,
  size: Size,
  earlier: Review,
  before: Private<Review>?,
  after: Private<Review>?,
  designer: Str,
) -> Bool {
  key = @was.size_keys.get(size) else return false
  new_size = @now.size_keys.find(key) else return earlier.is_empty() and after is none
  @carried_over(earlier, size, new_size) returns _ and {
    later = @carried_over(earlier, size, new_size)
    identical(after, if later == earlier { before } else { some(Private(designer, later)) })
  }
}

// The review of a size that was at one position, and is now at another.
fn Revision.carried_over(self, earlier: Review, size: Size, new_size: Size) -> Review {
  claim rights.loses_nothing(earlier, result, @now.revision)

  // This says for itself which numbers are compared, so that a slip in the code below would show.
  claim every place: Place {
    compared = Reprint {
      revision: @now.revision,
      last_printed: @was.pattern.numbers_in(size),
      still_printed: @now.pattern.numbers_kept_from(@was.pattern, new_size),
      is_stamped: @is_stamped,
    }

    review.is_revised(earlier, result, compared, place)
  }

  // With a stamp, the master then has each number that was sent. Only a printed number can be
  // corrected or decided, so the `if` leaves none out.
  claim if @is_stamped {
    every place, sent in @now.pattern.numbers_in(new_size) {
      if @was.pattern.numbers_in(size).has(place) or earlier.about(place).is_empty() {
        result.number(place, sent) == sent
      }
    }
  }

  var later = copy earlier
  later.revise(Reprint {
    revision: @now.revision,
    last_printed: @was.pattern.numbers_in(size),
    still_printed: @now.pattern.numbers_kept_from(@was.pattern, new_size),
    is_stamped: @is_stamped,
  })

  later
}

fn still_in_use(size: Str) -> error.Error {
  reason = error.conflict("can't be left out, since it has a knitter, a correction or a decision")
  error.with_field(reason, size)
}
