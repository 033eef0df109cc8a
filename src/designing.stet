// The routes by which a designer keeps patterns.
import json { Json }
import server/http { Created, Reply, Request, Response, SignedIn }
import server/members { Members }
import server/private_rows { Private }
import server/verbs { Verbs }
import ./access { Viewer }
import ./drafts
import ./edition { Edition }
import ./pattern { Pattern }
import ./reports { MasterReport }
import ./state { State, database }

pub fn add_routes(edit router: http.Router<Text>) {
  options = http.Options { max_body: drafts.max_bytes }

  // allow(mass-assignment): a Pattern has only what its designer writes.
  router.with(options, group => group.write("POST /patterns", create))
  router.read("GET /patterns", list)
  router.read("GET /patterns/:id", show)
  router.write("DELETE /patterns/:id", delete)
}

data Listing is Json { id: Text, title: Text }

fn create(caller: SignedIn<Text>, request: Request, draft: Pattern) -> Response {
  drafts.check_shape(draft)
  database.write(request, caller, (state, tx) => {
    id = tx.new_id()
    state.patterns.insert(id, Private(tx.user_id, Edition.first(draft)))
    Created(Listing { id, title: draft.title }).respond()
  })
}

data Listings is Json { patterns: List<Listing> }

fn list(caller: SignedIn<Text>, request: Request) -> Listings {
  database.read(request, state => {
    viewer = access.viewer_for(caller)
    ids = state.patterns.all_with_key(it => it.designer, viewer.id).keys()
    Listings {
      patterns: ids.map(id => Listing {
        id,
        title: access.designed(state, viewer, id).pattern.title,
      }),
    }
  })
}

fn show(caller: SignedIn<Text>, request: Request, id: Str) -> MasterReport {
  members = database.members()
  database.read(request, state => report(state, access.viewer_for(caller), id, members))
}

pub fn report(state: State, viewer: Viewer, id: Str, members: Members) -> MasterReport {
  edition = access.designed(state, viewer, id)
  reviews = access.reviews(state, viewer, id)
  reports.master_report(id, edition.revision, edition.pattern, reviews, members)
}

fn delete(caller: SignedIn<Text>, request: Request, id: Str) -> Response {
  database.write(request, caller, (state, tx) => {
    _ = access.designed(state, access.writer_for(tx), id)
    state.remove_pattern(id)
    http.empty(204)
  })
}
