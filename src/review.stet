// The corrections and decisions for one size of one pattern, and how they merge.
import server/store
import ./pattern { Number, Place }

pub type Note = Text where it.size <= 500

// A knitter who changes their mind makes a new correction, with a new id.
pub data Correction { id: Text, knitter: Text, value: Number, note: Note }

// All that has been said about one number. `decision` is the designer's.
pub data Opinions { decision: Number? = none, corrections: List<Correction> = [] }

pub fn Opinions.is_empty(self) -> Bool { @decision is none and @corrections.is_empty() }

// The number that goes into the master.
pub fn Opinions.merged(self, printed: Number) -> Number {
  claim if not @compete() {
    every correction in @corrections { correction.value == result }
  }

  claim if @decision is some(decided) { result == decided }
  claim if @decision is none and (@compete() or @corrections.is_empty()) { result == printed }

  if @decision is some(decided) { return decided }
  first = @corrections.first() else return printed
  if @compete() { printed } else { first.value }
}

pub fn Opinions.compete(self) -> Bool {
  claim result == any one in @corrections {
    (@decision is some(decided) and one.value != decided)
      or any other in @corrections { one.value != other.value }
  }

  first = @corrections.first() else return false
  agreed = @decision else first.value
  @corrections.any(correction => correction.value != agreed)
}

// Returns false unless this knitter has a correction with that id.
fn Opinions.withdraw(edit self, knitter: Str, id: Str) -> Bool {
  claim result == is_in(old self, knitter, id)
  claim if not result { identical(self, old self) }

  at = @corrections.find_where(each => each.knitter == knitter and each.id == id) else return false
  _ = @corrections.remove(at)
  true
}

// A number that this revision stopped printing. A later one may print it, and drop it again.
pub data Dropped { revision: Int, place: Place }

// What had been said about a dropped number, and the value that was last printed for it.
pub data SetAside { printed: Number, opinions: Opinions }

pub type Review {
  pub readonly opinions: Map<Place, Opinions> = Map(),

  // Oldest revision first, and then as the pattern had them.
  pub readonly set_aside: Map<Dropped, SetAside> = Map(),
}

pub Review is store.Row

pub fn Review.new() -> Review { Review {} }

pub fn Review.about(self, place: Place) -> Opinions {
  // The code and the claims below all call this, so only this claim would notice a slip in it.
  claim match @opinions.get(place) {
    some(opinions) => result == opinions
    none => result.decision is none and result.corrections.is_empty()
  }

  @opinions.get(place) else Opinions {}
}

pub fn Review.aside(self, dropped: Dropped) -> Opinions {
  claim match @set_aside.get(dropped) {
    some(entry) => result == entry.opinions
    none => result.decision is none and result.corrections.is_empty()
  }

  @set_aside.get(dropped)?.opinions else Opinions {}
}

pub fn Review.is_empty(self) -> Bool {
  @opinions.all((_, opinions) => opinions.is_empty()) and @set_aside.is_empty()
}

// All that has been said about this size, including what's set aside.
pub fn Review.all_said(self) -> List<Opinions> {
  @opinions.values() + @set_aside.map((_, entry) => entry.opinions)
}

pub fn Review.number(self, place: Place, printed: Number) -> Number {
  @about(place).merged(printed)
}

pub fn Review.is_disputed(self) -> Bool {
  claim result == any place: Place { @about(place).compete() }

  @opinions.any((_, opinions) => opinions.compete())
}

// Adds a correction, in place of any that its knitter made to the same number.
pub fn Review.correct(edit self, place: Place, correction: Correction) {
  claim @about(place).corrections.has(correction)
  claim @about(place).decision == (old self).about(place).decision
  claim every earlier in (old self).about(place).corrections {
    earlier.knitter == correction.knitter or @about(place).corrections.has(earlier)
  }

  claim every now in @about(place).corrections {
    now == correction
      or (now.knitter != correction.knitter and (old self).about(place).corrections.has(now))
  }

  claim every other: Place { other == place or @about(other) == (old self).about(other) }
  claim identical(@set_aside, old @set_aside)

  edit opinions = @opinions.get_or_insert(place, Opinions {})
  opinions.corrections.retain(earlier => earlier.knitter != correction.knitter)
  opinions.corrections.push(correction)
}

// Returns false unless this knitter has a correction with that id.
pub fn Review.withdraw(edit self, knitter: Str, id: Str) -> Bool {
  // No other correction is dropped, added or altered, and every decision stands.
  claim every place: Place {
    every earlier in (old self).about(place).corrections {
      (earlier.knitter == knitter and earlier.id == id) or @about(place).corrections.has(earlier)
    }
  }

  claim every place: Place { @about(place).decision == (old self).about(place).decision }
  claim every place: Place {
    every now in @about(place).corrections { (old self).about(place).corrections.has(now) }
  }

  // The same goes for what's set aside.
  claim every dropped: Dropped {
    every earlier in (old self).aside(dropped).corrections {
      (earlier.knitter == knitter and earlier.id == id) or @aside(dropped).corrections.has(earlier)
    }
  }

  claim every dropped: Dropped {
    @aside(dropped).decision == (old self).aside(dropped).decision
  }

  claim every dropped, now in @set_aside {
    (old @set_aside).get(dropped) is some(was)
      and now.printed == was.printed
      and every kept in now.opinions.corrections { was.opinions.corrections.has(kept) }
  }

  // A knitter can always withdraw their own.
  claim result
    == ((any place: Place { is_in((old self).about(place), knitter, id) })
      or any dropped: Dropped { is_in((old self).aside(dropped), knitter, id) })

  claim if result {
    (any place: Place {
      @about(place).corrections.size == (old self).about(place).corrections.size - 1
    })
      or any dropped: Dropped {
        @aside(dropped).corrections.size == (old self).aside(dropped).corrections.size - 1
      }
  }

  places = @opinions.keys()
  for done, place in places {
    invariant identical(self, old self)
    invariant every at in 0..done { not is_in((old self).about(places[at]), knitter, id) }

    if @opinions[place].withdraw(knitter, id) { return true }
  }

  for dropped in @set_aside.keys() {
    invariant identical(self, old self)

    if not @set_aside[dropped].opinions.withdraw(knitter, id) { continue }
    @set_aside.retain((_, entry) => not entry.opinions.is_empty())
    prove @aside(dropped).corrections.size == (old self).aside(dropped).corrections.size - 1
    return true
  }

  false
}

spec fn is_in(opinions: Opinions, knitter: Str, id: Str) -> Bool {
  any correction in opinions.corrections { correction.knitter == knitter and correction.id == id }
}

// The designer fixes a number. Only the corrections that they name are closed, so one that arrived
// after they looked goes on to compete with the decision.
pub fn Review.decide(edit self, place: Place, value: Number, settles: [Text]) {
  claim @about(place).decision == value
  claim every earlier in (old self).about(place).corrections {
    @about(place).corrections.has(earlier) == not settles.has(earlier.id)
  }

  claim every now in @about(place).corrections { (old self).about(place).corrections.has(now) }
  claim every other: Place { other == place or @about(other) == (old self).about(other) }
  claim identical(@set_aside, old @set_aside)

  edit opinions = @opinions.get_or_insert(place, Opinions {})
  opinions.decision = value
  opinions.corrections.retain(earlier => not settles.has(earlier.id))
}

// What a revision does to the numbers of one size.
pub data Reprint {
  revision: Int,

  // The numbers that the last revision printed, in its order.
  last_printed: Map<Place, Number>,

  // The new values of those that are still there. The others are dropped.
  still_printed: Map<Place, Number>,

  // With a stamp, the designer edited the master, and so saw the merged numbers.
  is_stamped: Bool,
}

// Carries this review over to a new revision.
pub fn Review.revise(edit self, reprint: Reprint) {
  require @set_aside.all((dropped, _) => dropped.revision < reprint.revision)

  claim every place: Place { is_revised(old self, self, reprint, place) }

  // What was set aside before stays as it is.
  claim every dropped: Dropped {
    dropped.revision == reprint.revision or @set_aside.get(dropped) == (old @set_aside).get(dropped)
  }

  // Printing the number that the master shows doesn't change it, or start or end a dispute.
  claim every place, printed in reprint.last_printed {
    shown = (old self).number(place, printed)
    if reprint.still_printed.get(place) == shown {
      @number(place, shown) == shown
        and @about(place).compete() == (old self).about(place).compete()
    }
  }

  Reprint { revision, last_printed, still_printed, is_stamped } = reprint
  for place, printed in last_printed {
    invariant every other: Place {
      if _rest.has(other) {
        is_untouched(old self, self, revision, other)
      } else {
        is_revised(old self, self, reprint, other)
      }
    }

    invariant every dropped: Dropped {
      dropped.revision == revision or @set_aside.get(dropped) == (old @set_aside).get(dropped)
    }

    edit opinions = @opinions.get(place) else continue
    if opinions.is_empty() { continue }
    match still_printed.get(place) {
      some(value) => if value != printed or (is_stamped and value != opinions.merged(printed)) {
        opinions.decision = value
      }
      none => {
        entry = SetAside { printed, opinions: replace(edit opinions, Opinions {}) }
        @set_aside[Dropped { revision, place }] = entry
      }
    }
  }

  // Or else each id that was ever corrected would stay in the row.
  @opinions.retain((_, opinions) => not opinions.is_empty())
}

// What a revision does to all that was said about the number at that place.
pub spec fn is_revised(before: Review, after: Review, reprint: Reprint, place: Place) -> Bool {
  (earlier, later) = (before.about(place), after.about(place))
  entry = after.set_aside.get(Dropped { revision: reprint.revision, place })
  is_discussed = earlier.decision is not none or earlier.corrections.size > 0
  match (reprint.last_printed.get(place), reprint.still_printed.get(place)) {
    // The number is dropped, so it's all set aside.
    (some(printed), none) if is_discussed => later.decision is none
      and later.corrections.is_empty()
      and entry?.opinions == earlier
      and entry?.printed == printed

    // The number is edited, so its new value is the decision.
    (some(printed), some(value))
      if is_discussed
        and (value != printed or (reprint.is_stamped and value != earlier.merged(printed))) =>
          later.decision == value and later.corrections == earlier.corrections and entry is none

    else => is_untouched(before, after, reprint.revision, place)
  }
}

spec fn is_untouched(before: Review, after: Review, revision: Int, place: Place) -> Bool {
  after.about(place) == before.about(place)
    and after.set_aside.get(Dropped { revision, place }) is none
}
