// The route by which a designer revises a pattern, keeping its knitters and all that they've said.
import error
import json { Json }
import server/http { Later, Request, Response, SignedIn }
import server/private_rows { Private }
import server/saved_state { Tx }
import server/verbs { Verbs }
import ./access
import ./drafts
import ./edition { Edition }
import ./pattern { Pattern }
import ./review { Review }
import ./state { State, database }

pub fn add_routes(edit router: http.Router<Text>) {
  // The body has room for the largest pattern, and for what's around it.
  options = http.Options { max_body: drafts.max_bytes + 1_024 }
  router.with(options, group => group.write("PUT /patterns/:id", revise))
}

// `revision` is the one that the designer last saw.
data NewRevision is Json { revision: Int, pattern: Pattern }
data Revised is Json { id: Text, revision: Int }

fn revise(
  caller: SignedIn<Text>,
  request: Request,
  id: Str,
  sent: Later<json.Doc>,
  body: Later<NewRevision>,
) -> Response {
  // Anyone else gets 404, whatever they've sent.
  _ = access.designed(database.state(), access.viewer_for(caller), id)
  new = body.read()
  if sent.read().at("pattern").json().size > drafts.max_bytes {
    fail error.new(413, "A pattern has at most 1 MiB.")
  }

  drafts.check_shape(new.pattern)
  database.write(request, caller, (state, tx) => {
    viewer = access.writer_for(tx)
    was = access.designed(state, viewer, id)
    edition.check_current(new.revision, was.revision)
    now = was.next(new.pattern)
    reviews = access.reviews(state, viewer, id)

    keep_knitters(edit state, tx, id, was, now)
    keep_reviews(edit state, tx, id, was, now, reviews)
    state.patterns.put(id, Private(tx.user_id, now))
    http.json_of(200, Revised { id, revision: now.revision })
  })
}

// Fails with 409 if the revision leaves out a size that has a knitter.
fn keep_knitters(edit state: State, tx: Tx, id: Str, was: Edition, now: Edition) {
  for ((_, member), assigned) in state.knitters.all().under(id).to_list() {
    name = was.size_name(assigned.size) else panic("a size lasts while it has a knitter")
    if now.size_name(assigned.size) == name { continue }
    if tx.members.get(member) is not none { fail still_in_use(name) }

    // Someone who has just deleted their account is still in the table for a moment.
    state.knitters.remove((id, member))
  }
}

// Fails with 409 if the revision leaves out a size about which anything has been said. `reviews`
// are in the order of the old sizes.
fn keep_reviews(edit state: State, tx: Tx, id: Str, was: Edition, now: Edition, reviews: [Review]) {
  for size, key in was.size_keys {
    earlier = reviews[size]
    new_size = now.size_keys.find(key) else {
      if not earlier.is_empty() { fail still_in_use(was.pattern.sizes[size]) }
      state.reviews.remove((id, key))
      continue
    }

    if earlier.is_empty() { continue }
    var later = copy earlier
    kept = now.pattern.numbers_kept_from(was.pattern, new_size)
    later.revise(now.revision, was.pattern.numbers_in(size), kept)
    if later != earlier { state.reviews.put((id, key), Private(tx.user_id, later)) }
  }
}

fn still_in_use(size: Str) -> error.Error {
  reason = error.conflict("can't be left out, since it has a knitter, a correction or a decision")
  error.with_field(reason, size)
}
