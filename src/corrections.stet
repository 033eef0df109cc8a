// The routes that change one size's numbers.
import error
import json { Json }
import server/http { Created, Reply, Request, Response, SignedIn }
import server/verbs { Verbs }
import ./access { OneSize }
import ./edition
import ./pattern { Field, Name, Number, Place }
import ./review { Correction, Note, Review }
import ./state { database }

const max_for_knitter = 250
const max_for_size = 1_000

pub fn add_routes(edit router: http.Router<Text>) {
  router.write("POST /patterns/:id/sizes/:size/corrections", correct)
  router.write("DELETE /patterns/:id/sizes/:size/corrections/:correction", withdraw)
  router.write("POST /patterns/:id/sizes/:size/decisions", decide)
}

data NewCorrection is Json {
  instruction: Name,
  number: Field,
  value: Number,
  note: Note = "",
  revision: Int?,
}

data Received is Json { id: Text, merged: Number, is_competing: Bool }

fn correct(
  caller: SignedIn<Text>,
  request: Request,
  id: Str,
  size: Name,
  new: NewCorrection,
) -> Response {
  database.write(request, caller, (state, tx) => {
    one = access.size_to_correct(state, access.writer_for(tx), id, size)
    if new.revision is some(seen) { edition.check_current(seen, one.revision()) }
    place = Place { instruction: new.instruction, number: new.number }
    printed = printed_at(one, place)
    correction = Correction {
      id: tx.new_id(),
      knitter: tx.user_id,
      value: new.value,
      note: new.note,
    }

    var review = copy one.review
    review.correct(place, correction)
    check_quotas(review, tx.user_id)
    one.save(edit state, review)

    opinions = review.about(place)
    (merged, is_competing) = (opinions.merged(printed), opinions.compete())
    Created(Received { id: correction.id, merged, is_competing }).respond()
  })
}

fn withdraw(
  caller: SignedIn<Text>,
  request: Request,
  id: Str,
  size: Name,
  correction: Str,
) -> Response {
  database.write(request, caller, (state, tx) => {
    one = access.size_to_correct(state, access.writer_for(tx), id, size)
    var review = copy one.review
    if not review.withdraw(tx.user_id, correction) { fail error.not_found() }
    one.save(edit state, review)
    http.empty(204)
  })
}

// `settles` has the ids of the corrections that the designer has read and is closing.
data Decision is Json {
  instruction: Name,
  number: Field,
  value: Number,
  settles: List<Text> = [],
  revision: Int?,
}

data Decided is Json { merged: Number, is_competing: Bool }

fn decide(
  caller: SignedIn<Text>,
  request: Request,
  id: Str,
  size: Name,
  new: Decision,
) -> Response {
  database.write(request, caller, (state, tx) => {
    one = access.size_to_decide(state, access.writer_for(tx), id, size)
    if new.revision is some(seen) { edition.check_current(seen, one.revision()) }
    place = Place { instruction: new.instruction, number: new.number }
    printed = printed_at(one, place)

    var review = copy one.review
    review.decide(place, new.value, new.settles)
    one.save(edit state, review)

    opinions = review.about(place)
    http.json_of(200, Decided {
      merged: opinions.merged(printed),
      is_competing: opinions.compete(),
    })
  })
}

fn printed_at(one: OneSize, place: Place) -> Number {
  error.check_field("number", one.printed().get(place), "isn't printed in that instruction")
}

fn check_quotas(review: Review, knitter: Str) {
  all = review.all_said().flat_map(opinions => opinions.corrections)
  if all.count(correction => correction.knitter == knitter) > max_for_knitter {
    fail error.conflict("You have too many corrections to this size.")
  }

  if all.size > max_for_size { fail error.conflict("This size has too many corrections.") }
}
