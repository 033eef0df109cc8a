// Who may do what. Handlers look inside rows only through these functions, and don't test the
// caller themselves. What a caller may not see gets 404, as if it didn't exist.
import error
import server/http
import server/private_rows
import server/saved_state { Tx }
import ./pattern { Gauge, Name, Pattern, Seam }
import ./review { Review }
import ./sheet { Sheet }
import ./state { State }

// Who is asking.
pub check Viewer { pub readonly id: Text }

pub fn viewer_for(caller: http.SignedIn<Text>) -> Viewer { Viewer { id: caller.id } }

pub fn writer_for(tx: Tx) -> Viewer { Viewer { id: tx.user_id } }

// The pattern in all its sizes, which only its designer may have.
pub fn designed(state: State, viewer: Viewer, id: Str) -> Pattern {
  claim if succeeds { state.patterns.get(id)?.owner == viewer.id }

  stored = error.found(state.patterns.get(id))
  error.found(stored.read(private_rows.read_as(viewer.id)))
}

// The designer may remove any of a pattern's knitters, and a knitter may remove themselves.
pub fn permit_removal(state: State, viewer: Viewer, id: Str, member: Str) {
  may_remove = member == viewer.id or state.is_designer(id, viewer.id)
  if not (may_remove and state.knitters.has((id, member))) { fail error.not_found() }
}

// One size of a pattern. The draft is private, so that a handler can't show another size's numbers.
pub check OneSize { draft: Pattern, pub readonly size: Size }

// Returns none unless the viewer is the pattern's designer, or has been given this size.
pub fn size_at(state: State, viewer: Viewer, id: Str, size: Size) -> OneSize? {
  claim if result is some(one) { one.size == size and may_see(state, viewer, id, size) }

  open_size(state, viewer, id, _ => size)
}

pub fn size_named(state: State, viewer: Viewer, id: Str, name: Name) -> OneSize {
  claim if succeeds { may_see(state, viewer, id, result.size) }

  error.found(open_size(state, viewer, id, draft => draft.sizes.find(name)))
}

spec fn may_see(state: State, viewer: Viewer, id: Str, size: Int) -> Bool {
  state.patterns.get(id)?.owner == viewer.id or state.knitters.get((id, viewer.id))?.size == size
}

fn open_size(state: State, viewer: Viewer, id: Str, pick: fn(Pattern) -> Size?) -> OneSize? {
  stored = try state.patterns.get(id)
  draft = try stored.read(private_rows.read_as(stored.owner))
  size = try pick(draft)
  if stored.owner != viewer.id and not state.is_knitter(id, viewer.id, size) { return none }
  OneSize { draft, size }
}

pub fn OneSize.title(self) -> Str { @draft.title }

pub fn OneSize.name(self) -> Str { @draft.sizes[@size] }

pub fn OneSize.gauge(self) -> Gauge { @draft.gauge }

pub fn OneSize.seams(self) -> [Seam] { @draft.seams }

pub fn OneSize.work_out(self) -> Sheet { sheet.work_out(@draft, @size, Review()) }
