// The routes by which a designer keeps patterns.
import json { Json }
import server/http { Created, Reply, Request, Response, SignedIn }
import server/private_rows { Private }
import server/verbs { Verbs }
import ./drafts
import ./pattern { Pattern }
import ./state { database }

pub fn add_routes(edit router: http.Router<Text>) {
  // allow(mass-assignment): a Pattern has only what its designer writes.
  router.with(http.Options { max_body: 1 << 20 }, group => group.write("POST /patterns", create))
}

data Listing is Json { id: Text, title: Text }

fn create(caller: SignedIn<Text>, request: Request, draft: Pattern) -> Response {
  drafts.check_shape(draft)
  database.write(request, caller, (state, tx) => {
    id = tx.new_id()
    state.patterns.insert(id, Private(tx.user_id, draft))
    Created(Listing { id, title: draft.title }).respond()
  })
}
