// Who may do what. Handlers look inside rows only through these functions, and don't test the
// caller themselves. What a caller may not see gets 404, as if it didn't exist.
import error
import server/http
import server/private_rows { Private, Reader }
import server/saved_state { Tx }
import ./edition { Edition, SizeKey }
import ./master
import ./pattern { Gauge, Name, Number, Place, Seam }
import ./review { Review }
import ./sheet { Sheet }
import ./state { State }

// Who is asking.
pub check Viewer { pub readonly id: Text }

pub fn viewer_for(caller: http.SignedIn<Text>) -> Viewer {
  claim result.id == caller.id

  Viewer { id: caller.id }
}

pub fn writer_for(tx: Tx) -> Viewer {
  claim result.id == tx.user_id

  Viewer { id: tx.user_id }
}

// The pattern in all its sizes, which only its designer may have.
pub fn designed(state: State, viewer: Viewer, id: Str) -> Edition {
  claim succeeds == (state.patterns.get(id)?.owner == viewer.id)
  claim if succeeds { is_stored_pattern(state, id, result) }

  stored = error.found(state.patterns.get(id))
  error.found(stored.read(private_rows.read_as(viewer.id)))
}

// The designer may remove any of a pattern's knitters, and a knitter may remove themselves.
pub fn permit_removal(state: State, viewer: Viewer, id: Str, member: Str) {
  may_remove = member == viewer.id or state.is_designer(id, viewer.id)
  if not (may_remove and state.knitters.has((id, member))) { fail error.not_found() }
}

// The reviews of that pattern, in the order of its sizes.
pub fn reviews(state: State, viewer: Viewer, id: Str) -> List<Review> {
  claim if succeeds { state.patterns.get(id)?.owner == viewer.id }
  claim if succeeds {
    keys = designed(state, viewer, id).size_keys
    result.size == keys.size
      and every size, review in result { is_stored_review(state, id, keys[size], review) }
  }

  claim if succeeds {
    every key in designed(state, viewer, id).size_keys {
      if state.reviews.row((id, key)) is some(stored) { stored.owner == viewer.id }
    }
  }

  reader = private_rows.read_as(viewer.id)
  designed(state, viewer, id).size_keys.map(key => review_of(state, reader, id, key))
}

fn review_of(state: State, reader: Reader, id: Str, key: SizeKey) -> Review {
  stored = state.reviews.get((id, key)) else return Review()
  stored.read(reader) else panic("State.rules gives a review to its pattern's designer")
}

// One size of a pattern. The edition is private, so that a handler can't show another size's
// numbers. `size` is its position there.
pub check OneSize {
  id: Text,
  designer: Text,
  edition: Edition,
  size: Size,
  pub readonly key: SizeKey,
  pub readonly review: Review,
}

// Returns none unless the viewer is the pattern's designer, or has been given this size.
pub fn size_at(state: State, viewer: Viewer, id: Str, key: SizeKey) -> OneSize? {
  claim if result is some(one) { one.key == key and may_see(state, viewer, id, key) }
  claim if result is some(one) { one.id == id and one.is_stored_in(state) }

  open_size(state, viewer, id, edition => edition.size_keys.find(key))
}

pub fn size_named(state: State, viewer: Viewer, id: Str, name: Name) -> OneSize {
  claim if succeeds { result.id == id and may_see(state, viewer, id, result.key) }
  claim if succeeds {
    result.is_stored_in(state) and result.edition.pattern.sizes.get(result.size) == name
  }

  error.found(open_size(state, viewer, id, edition => edition.pattern.sizes.find(name)))
}

pub fn size_to_correct(state: State, viewer: Viewer, id: Str, name: Name) -> OneSize {
  claim if succeeds {
    result.id == id and state.knitters.get((id, viewer.id))?.size == result.key
  }

  one = size_named(state, viewer, id, name)
  if not state.is_knitter(id, viewer.id, one.key) {
    fail error.forbidden("only this size's test knitters correct it")
  }

  one
}

pub fn size_to_decide(state: State, viewer: Viewer, id: Str, name: Name) -> OneSize {
  claim if succeeds {
    result.id == id and state.patterns.get(id)?.owner == viewer.id
  }

  one = size_named(state, viewer, id, name)
  if not state.is_designer(id, viewer.id) { fail error.forbidden("only the designer decides") }
  one
}

spec fn may_see(state: State, viewer: Viewer, id: Str, key: Int) -> Bool {
  state.patterns.get(id)?.owner == viewer.id or state.knitters.get((id, viewer.id))?.size == key
}

pub spec fn is_stored_pattern(state: State, id: Str, edition: Edition) -> Bool {
  state.patterns.row(id) is some(stored)
    and stored.read(private_rows.read_as(stored.owner)) == edition
}

// The review is this size's own, and is empty if nothing has been said about it.
pub spec fn is_stored_review(state: State, id: Str, key: SizeKey, review: Review) -> Bool {
  stored = state.reviews.row((id, key))
    else return review.opinions.is_empty() and review.set_aside.is_empty()
  stored.read(private_rows.read_as(stored.owner)) is some(row) and identical(row, review)
}

spec fn OneSize.is_stored_in(self, state: State) -> Bool {
  is_stored_pattern(state, @id, @edition)
    and @edition.size_keys.get(@size) == @key
    and is_stored_review(state, @id, @key, @review)
}

fn open_size(state: State, viewer: Viewer, id: Str, pick: fn(Edition) -> Size?) -> OneSize? {
  stored = try state.patterns.get(id)
  reader = private_rows.read_as(stored.owner)
  edition = try stored.read(reader)
  size = try pick(edition)
  key = edition.size_keys[size]
  if stored.owner != viewer.id and not state.is_knitter(id, viewer.id, key) { return none }
  review = review_of(state, reader, id, key)
  OneSize { id, designer: stored.owner, edition, size, key, review }
}

pub fn OneSize.revision(self) -> Int { @edition.revision }

pub fn OneSize.title(self) -> Str { @edition.pattern.title }

pub fn OneSize.name(self) -> Str { @edition.pattern.sizes[@size] }

pub fn OneSize.gauge(self) -> Gauge { @edition.pattern.gauge }

pub fn OneSize.seams(self) -> [Seam] { @edition.pattern.seams }

pub fn OneSize.work_out(self) -> Sheet {
  claim master.is_corrected(@edition.pattern, @size, @review, result.pieces)

  sheet.work_out(@edition.pattern, @size, @review)
}

pub fn OneSize.printed(self) -> Map<Place, Number> { @edition.pattern.numbers_in(@size) }

pub fn OneSize.save(self, edit state: State, review: Review) {
  claim is_stored_review(state, @id, @key, review)

  // No other size's review changes, in this pattern or any other.
  claim every key: (Text, Int) {
    key == (@id, @key) or identical(state.reviews.get(key), (old state).reviews.get(key))
  }

  state.reviews.put((@id, @key), Private(@designer, review))
}
