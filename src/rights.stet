// How one write may change a size's review. `State.rules` asks this of every write, so it calls
// none of the functions that edit a review.
import ./pattern { Place }
import ./review { Dropped, Opinions, Review, SetAside }

// Who is writing, and whether they knit this size or designed its pattern. They may do both.
pub data Writer { id: Text, knits: Bool, designs: Bool }

pub fn Writer.may_edit(self, was: Review, now: Review) -> Bool {
  claim result
    == ((every place: Place { @may_change(was.about(place), now.about(place)) })
      and every dropped: Dropped {
        @may_change_set_aside(was.set_aside.get(dropped), now.set_aside.get(dropped))
      })

  was.opinions.all((place, earlier) => @may_change(earlier, now.about(place)))
    and now.opinions.all(
      (place, later) => was.opinions.has(place) or @may_change(Opinions {}, later)
    )
    and was.set_aside.all(
      (dropped, earlier) => @may_change_set_aside(earlier, now.set_aside.get(dropped))
    )
    and now.set_aside.all((dropped, _) => was.set_aside.has(dropped))
}

fn Writer.may_change(self, was: Opinions, now: Opinions) -> Bool {
  if was == now { return true }

  // Only the designer decides, and that's never undone, except by another decision.
  is_deciding = @designs and now.decision is not none
  keeps_decision = is_deciding or now.decision == was.decision

  // A correction is only dropped by its own knitter, or closed by a decision.
  loses_none = is_deciding
    or was.corrections.all(each => (@knits and each.knitter == @id) or now.corrections.has(each))

  // Nobody alters another's correction, or makes one up in their name.
  forges_none =
    now.corrections.all(each => (@knits and each.knitter == @id) or was.corrections.has(each))

  keeps_decision and loses_none and forges_none
}

// Only a revision sets anything aside, and all that can happen to it then is that a knitter
// withdraws their own correction.
fn Writer.may_change_set_aside(self, was: SetAside?, now: SetAside?) -> Bool {
  if was == now { return true }
  SetAside { printed, opinions } = was else return false
  left = now else SetAside { printed, opinions: Opinions {} }

  left.printed == printed
    and left.opinions.decision == opinions.decision
    and left.opinions.corrections.all(each => opinions.corrections.has(each))
    and opinions.corrections.all(
      each => (@knits and each.knitter == @id) or left.opinions.corrections.has(each)
    )
}

// A revision may decide a number that has been discussed, or set aside all that was said about it.
// It may do nothing else. This doesn't say which it does to a number, and `review.is_revised` does.
pub fn loses_nothing(before: Review, after: Review, revision: Int) -> Bool {
  claim result
    == ((every place: Place { is_preserved(before, after, Dropped { revision, place }) })
      and (every dropped, entry in before.set_aside { after.set_aside.get(dropped) == entry })
      and every dropped, _ in after.set_aside {
        before.set_aside.has(dropped) or dropped.revision == revision
      })

  before.opinions.all((place, _) => is_preserved(before, after, Dropped { revision, place }))
    and after.opinions.all((place, _) => is_preserved(before, after, Dropped { revision, place }))
    and before.set_aside.all((dropped, entry) => after.set_aside.get(dropped) == entry)
    and after.set_aside.all((dropped, _) => {
      if dropped.revision != revision { return before.set_aside.has(dropped) }
      is_preserved(before, after, dropped)
    })
}

// What was said about the number is either still on it, or set aside whole as `dropped`.
fn is_preserved(before: Review, after: Review, dropped: Dropped) -> Bool {
  (earlier, later) = (before.about(dropped.place), after.about(dropped.place))
  if after.set_aside.get(dropped) is some(entry) {
    return entry.opinions == earlier and later.is_empty()
  }

  is_decided = later.decision is not none and not earlier.is_empty()
  later.corrections == earlier.corrections and (is_decided or later.decision == earlier.decision)
}
