// Proves that no GET under /patterns/:id gives away a secret. Nothing calls this code. Each
// function makes a reply, changes the secret, and makes the reply again, so add one for each new
// route there. GET /patterns and GET /assignments walk an index, which a proof can't compare, so
// those are left to the two-worlds tests in main.tests.
import server/members { Members }
import server/private_rows { Private }
import ./access { Viewer }
import ./designing
import ./edition { Edition, SizeKey }
import ./knitters
import ./pattern { Name }
import ./review { Review }
import ./sizes
import ./state { State }

// What has been said about one size, or what a designer wrote.
pub type Secret = review(id: Text, size: SizeKey, Review) | pattern(id: Text, Edition)

// Stores the secret, unless the viewer may see it. This doesn't call access.stet or `is_knitter`,
// or a slip there would change the rule along with the code.
fn put_if_hidden(edit state: State, viewer: Viewer, secret: Secret) {
  match secret {
    :review(id, size, review) => {
      designer = state.patterns.get(id)?.owner else return
      if designer == viewer.id or state.knitters.get((id, viewer.id))?.size == size { return }
      state.reviews.put((id, size), Private(designer, review))
    }
    :pattern(id, edition) => {
      designer = state.patterns.get(id)?.owner else return
      if designer == viewer.id or state.knitters.has((id, viewer.id)) { return }
      state.patterns.put(id, Private(designer, edition))
    }
  }
}

// A refusal could give a secret away too, so it's compared like any other reply.
type Outcome<T, E> = replied(T) | refused(E)

fn outcome<T, E>(reply: fn() -> T fails E) -> Outcome<T, E> {
  :replied(reply() catch refusal { return :refused(refusal) })
}

pub fn master_keeps_secret(
  edit state: State,
  viewer: Viewer,
  secret: Secret,
  id: Str,
  members: Members,
) -> ProofOnly<Bool> fails nothing {
  claim result

  before = outcome(() => designing.report(state, viewer, id, members))
  put_if_hidden(edit state, viewer, secret)
  after = outcome(() => designing.report(state, viewer, id, members))
  proof_only(identical(before, after))
}

pub fn knitters_keep_secret(
  edit state: State,
  viewer: Viewer,
  secret: Secret,
  id: Str,
  members: Members,
) -> ProofOnly<Bool> fails nothing {
  claim result

  before = outcome(() => knitters.listing(state, viewer, id, members))
  put_if_hidden(edit state, viewer, secret)
  after = outcome(() => knitters.listing(state, viewer, id, members))
  proof_only(identical(before, after))
}

pub fn size_keeps_secret(
  edit state: State,
  viewer: Viewer,
  secret: Secret,
  id: Str,
  name: Name,
  members: Members,
) -> ProofOnly<Bool> fails nothing {
  claim result

  before = outcome(() => sizes.report(state, viewer, id, name, members))
  put_if_hidden(edit state, viewer, secret)
  after = outcome(() => sizes.report(state, viewer, id, name, members))
  proof_only(identical(before, after))
}
