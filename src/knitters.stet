// The routes that give each test knitter a size.
import error
import json { Json }
import server/http { Request, Response, SignedIn }
import server/members { Members }
import server/verbs { Verbs }
import ./access { Viewer }
import ./pattern { Name }
import ./state { Assignment, State, database }

pub fn add_routes(edit router: http.Router<Text>) {
  router.write("POST /patterns/:id/knitters", assign)
  router.read("GET /patterns/:id/knitters", list)
  router.write("DELETE /patterns/:id/knitters/:member", remove)
}

data NewKnitter is Json { name: Text, size: Name }
pub data Knitter is Json { member: Text, name: Text, size: Text }
pub data Knitters is Json { knitters: List<Knitter> }

// A knitter who already has a size is moved to this one.
fn assign(caller: SignedIn<Text>, request: Request, id: Str, new: NewKnitter) -> Response {
  database.write(request, caller, (state, tx) => {
    edition = access.designed(state, access.writer_for(tx), id)
    size = error.check_field("size", edition.size_key(new.size), "isn't one of this pattern's")
    member = error.check_field("name", tx.members.by_name(new.name), "isn't a member's")
    state.knitters.put((id, member.id), Assignment { size })
    http.json_of(200, Knitter { member: member.id, name: member.name, size: new.size })
  })
}

fn list(caller: SignedIn<Text>, request: Request, id: Str) -> Knitters {
  members = database.members()
  database.read(request, state => listing(state, access.viewer_for(caller), id, members))
}

pub fn listing(state: State, viewer: Viewer, id: Str, members: Members) -> Knitters {
  edition = access.designed(state, viewer, id)
  knitters = state.knitters.all().under(id).to_list().filter_map((((_, member), assigned)) => {
    // Someone who has just deleted their account is still in the table for a moment.
    name = (try members.get(member)).name
    size = edition.size_name(assigned.size) else panic("a size lasts while it has a knitter")
    Knitter { member, name, size }
  })

  Knitters { knitters }
}

fn remove(caller: SignedIn<Text>, request: Request, id: Str, member: Str) -> Response {
  database.write(request, caller, (state, tx) => {
    access.permit_removal(state, access.writer_for(tx), id, member)
    state.knitters.remove((id, member))
    http.empty(204)
  })
}
