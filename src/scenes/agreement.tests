// Takes generated actions on both the server and the plain model in model.tests, and compares the
// two after each one.
import json
import server/scenarios { TestClient, kill, start }
import ../main { with_server }
import ../pattern { Pattern }
import ./model { Cuff, Fit, Member, Model, Reading, Said, Spot, Value }
import ./replies { Listed, Quoted, in_body, listed, stamp_in }
import ./requests { assign, change, publish, revise, sign_up }

// `correct` is for the member's own size if they have one, and `settles` counts the oldest
// corrections of any number, so that it also names some that the decision isn't about. A revision
// with an `age` has the stamp that Ann read that many steps ago.
type Action =
  | assign(Member, Fit)
  | correct(Member, Spot, Value)
  | trespass(Member, Fit, Spot)
  | withdraw(Member, nth: u8)
  | decide(Fit, Spot, Value, settles: Value?)
  | revise(Revision, age: Age?)
  | crash

type Age = Int where 0 <= it <= 2

type Revision =
  | reprint(Fit, Spot, Value)
  | write_once(Spot, Value)
  | spell_out(Spot)
  | toggle_repeat
  | toggle_small
  | reverse_sizes
  | send_back

type Actions = List<Action> where it.size <= 20

fn act(clients: [TestClient], path: Str, edit model: Model, action: Action) {
  match action {
    :assign(member, size) => {
      status = assign(clients[0], path, member.name, size.name).status()
      expect status == if model.cuff.sizes.has(size) { 200 } else { 400 }
      if status == 200 { model.knits[member] = size }
    }
    :correct(by, spot, value) => {
      size = model.knits.get(by) else :small
      body = change(spot.instruction, spot.name, value)
      reply = clients[Int(by)].post("{path}/sizes/{size.name}/corrections", body)
      success = if model.cuff.printed(size, spot) is none { 400 } else { 201 }
      expect reply.status() == model.status(by, size, model.knits.has(by), success)
      if reply.status() != 201 { return }
      replaced = model.about(size, spot).filter(said => said.by == by)
      model.said.retain(said => not replaced.has(said))
      model.said.push(Said { id: reply.text_at("id"), by, size, spot, value })
      expect reply.int_at("merged") == model.number(size, spot)
      expect reply.json_at("is_competing") == "{model.competes(size, spot)}"
    }
    :trespass(by, size, spot) => {
      route = if model.knits.get(by) == size { "decisions" } else { "corrections" }
      if by == :ann and route == "decisions" { return }
      body = change(spot.instruction, spot.name, 5)
      reply = clients[Int(by)].post("{path}/sizes/{size.name}/{route}", body)
      expect reply.status() == if model.may_see(by, size) { 403 } else { 404 }
    }
    :withdraw(by, nth) => {
      said = copy model.said.get(nth % max(model.said.size, 1)) else return
      reply = clients[Int(by)].delete("{path}/sizes/{said.size.name}/corrections/{said.id}")
      knits_it = model.knits.get(by) == said.size
      expect reply.status()
        == model.status(by, said.size, knits_it, if said.by == by { 204 } else { 404 })
      if reply.status() == 204 { model.said.retain(each => each != said) }
    }
    :decide(size, spot, value, settles) => {
      ids = model.said.first_items(settles else 0).map(said => said.id)
      body = change(spot.instruction, spot.name, value, settles: ids)
      reply = clients[0].post("{path}/sizes/{size.name}/decisions", body)
      success = if model.cuff.printed(size, spot) is none { 400 } else { 200 }
      expect reply.status() == if model.cuff.sizes.has(size) { success } else { 404 }
      if reply.status() != 200 { return }
      model.decided[(size, spot)] = value
      closed = model.about(size, spot).filter(said => ids.has(said.id))
      model.said.retain(said => not closed.has(said))
      expect reply.int_at("merged") == value
      expect reply.json_at("is_competing") == "{model.competes(size, spot)}"
    }
    :revise(revision, age) => {
      before = clients[0].get(path)
      next = revised(model, revision)
      draft = if revision is :send_back { before.json_at("pattern") } else { next.json() }
      stamped = age.map(steps => copy model.readings.last_items(steps + 1)[0])
      reply = revise(clients[0], path, model.revision, draft, stamped?.stamp)
      expect reply.status() == if model.revise(next, stamped) { 200 } else { 409 }
      after = clients[0].get(path)
      if revision is :send_back {
        for same in ["pattern", "sizes"] { expect after.json_at(same) == before.json_at(same) }
      }

      // With a stamp, the master is just what was sent, whatever the model makes of the rules.
      if stamped is not none and reply.status() == 200 {
        expect json.decode<Pattern>(after.json_at("pattern")) == json.decode<Pattern>(draft)
      }
    }
    :crash => {
      kill()
      start([])
    }
  }
}

fn revised(model: Model, revision: Revision) -> Cuff {
  var next = copy model.cuff
  match revision {
    :reprint(size, spot, value) => {
      next.spell_out(spot)
      next.changed[(size, spot)] = value
    }
    :write_once(spot, value) => next.once[spot] = value
    :spell_out(spot) => next.spell_out(spot)
    :toggle_repeat => next.has_repeat = not next.has_repeat
    :toggle_small => next.sizes = if next.sizes.has(:small) { [:medium] } else { [:medium, :small] }
    :reverse_sizes => next.sizes.reverse()
    :send_back => next = model.combined()
  }

  next
}

fn quoted(said: [Said]) -> List<Quoted> {
  said.map(each => Quoted { id: each.id, knitter: each.by.name, value: each.value })
}

fn expected(model: Model, size: Fit, competing: Bool) -> List<Listed> {
  Spot.all.filter_map(spot => {
    (said, decision) = (model.about(size, spot), model.decided.get((size, spot)))
    is_discussed = not said.is_empty() or decision is not none
    if not is_discussed or model.competes(size, spot) != competing { return none }
    Listed {
      size: size.name,
      instruction: spot.instruction,
      number: spot.name,
      printed: model.cuff.printed(size, spot) else panic("it was discussed, and isn't set aside"),
      merged: model.number(size, spot),
      decision,
      corrections: quoted(said),
    }
  })
}

fn expected_aside(model: Model, size: Fit) -> List<Listed> {
  model.gone.filter(gone => gone.size == size).filter_map(gone => {
    said = model.about(size, gone.spot, gone.revision)
    if said.is_empty() and gone.decision is none { return none }
    Listed {
      size: size.name,
      instruction: gone.spot.instruction,
      number: gone.spot.name,
      printed: gone.printed,
      revision: gone.revision,
      decision: gone.decision,
      corrections: quoted(said),
    }
  })
}

fn expect_agreement(clients: [TestClient], path: Str, model: Model) {
  (master, sizes) = (clients[0].get(path), model.cuff.sizes)
  expect master.int_at("revision") == model.revision
  expect listed(master, "competing") == sizes.flat_map(size => expected(model, size, true))
  expect listed(master, "folded_in") == sizes.flat_map(size => expected(model, size, false))
  expect listed(master, "set_aside") == sizes.flat_map(size => expected_aside(model, size))
  expect in_body(master, "0.stitches") == model.combined().number_json(:stitches)
  if model.cuff.has_repeat {
    expect in_body(master, "1.across.multiple") == model.combined().number_json(:multiple)
  }

  for at, size in sizes {
    stitches = model.number(size, :stitches)
    expect master.text_at("sizes.{at}.verdict") == model.verdict(size)
    expect master.json_at("stitch_counts.1.leaves.{at}")
      == if model.verdict(size) == "failing" { "null" } else { "{stitches}" }

    for member in Member.all {
      seen = clients[Int(member)].get("{path}/sizes/{size.name}")
      expect seen.status() == if model.may_see(member, size) { 200 } else { 404 }
      if seen.status() != 200 { continue }
      expect seen.text_at("verdict") == model.verdict(size)
      expect seen.int_at("rows.0.leaves") == stitches
      expect listed(seen, "competing") == expected(model, size, true)
      expect listed(seen, "folded_in") == expected(model, size, false)
      expect listed(seen, "set_aside") == expected_aside(model, size)
    }
  }
}

// Ann reads the master. It has an earlier one's stamp just if it has that one's pattern.
fn read_master(designer: TestClient, path: Str, edit model: Model) {
  stamp = stamp_in(designer.get(path))
  for earlier in model.readings { expect (stamp == earlier.stamp) == model.is_current(earlier) }
  model.readings.push(Reading { stamp, shown: model.combined().json() })
}

test "the server agrees with a plain model of a test knit" (actions: Actions, is_short: Bool)
    with scenarios {
  set_time_limit(5m)
  with_server(() => {
    clients = Member.all.map(member => sign_up(member.name))
    var model = Model {}
    if is_short { model.cuff.once[:multiple] = 2 }
    path = publish(clients[0], model.cuff.json())
    for action in [Action.assign(:bo, :medium), :assign(:cy, :medium)] + actions {
      act(clients, path, edit model, action)
      expect_agreement(clients, path, model)
      read_master(clients[0], path, edit model)
    }
  })
}
