// Who may do what. Handlers look inside rows only through these functions, and don't test the
// caller themselves. What a caller may not see gets 404, as if it didn't exist.
import error
import server/http
import server/private_rows
import server/saved_state { Tx }
import ./pattern { Pattern }
import ./state { State }

// Who is asking.
pub check Viewer { pub readonly id: Text }

pub fn viewer_for(caller: http.SignedIn<Text>) -> Viewer { Viewer { id: caller.id } }

pub fn writer_for(tx: Tx) -> Viewer { Viewer { id: tx.user_id } }

// The pattern in all its sizes, which only its designer may have.
pub fn designed(state: State, viewer: Viewer, id: Str) -> Pattern {
  claim if succeeds { state.patterns.get(id)?.owner == viewer.id }

  stored = error.found(state.patterns.get(id))
  error.found(stored.read(private_rows.read_as(viewer.id)))
}

// The designer may remove any of a pattern's knitters, and a knitter may remove themselves.
pub fn permit_removal(state: State, viewer: Viewer, id: Str, member: Str) {
  may_remove = member == viewer.id or state.is_designer(id, viewer.id)
  if not (may_remove and state.knitters.has((id, member))) { fail error.not_found() }
}
