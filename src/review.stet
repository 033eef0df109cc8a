// The corrections and decisions for one size of one pattern, and how they merge.
import server/store
import ./pattern { Number, Place }

pub type Note = Text where it.size <= 500

// A knitter who changes their mind makes a new correction, with a new id.
pub data Correction { id: Text, knitter: Text, value: Number, note: Note }

// All that has been said about one number. `decision` is the designer's.
pub data Opinions { decision: Number? = none, corrections: List<Correction> = [] }

// The number that goes into the master.
pub fn Opinions.merged(self, printed: Number) -> Number {
  claim if not @compete() {
    every correction in @corrections { correction.value == result }
  }

  claim if @decision is some(decided) { result == decided }
  claim if @decision is none and (@compete() or @corrections.is_empty()) { result == printed }

  if @decision is some(decided) { return decided }
  first = @corrections.first() else return printed
  if @compete() { printed } else { first.value }
}

pub fn Opinions.compete(self) -> Bool {
  claim result == any one in @corrections {
    (@decision is some(decided) and one.value != decided)
      or any other in @corrections { one.value != other.value }
  }

  first = @corrections.first() else return false
  agreed = @decision else first.value
  @corrections.any(correction => correction.value != agreed)
}

pub type Review { pub readonly opinions: Map<Place, Opinions> = Map() }
pub Review is store.Row

pub fn Review.new() -> Review { Review {} }

pub fn Review.about(self, place: Place) -> Opinions {
  // The code and the claims below all call this, so only this claim would notice a slip in it.
  claim match @opinions.get(place) {
    some(opinions) => result == opinions
    none => result.decision is none and result.corrections.is_empty()
  }

  @opinions.get(place) else Opinions {}
}

pub fn Review.number(self, place: Place, printed: Number) -> Number {
  @about(place).merged(printed)
}

pub fn Review.is_disputed(self) -> Bool {
  claim result == any place: Place { @about(place).compete() }

  @opinions.any((_, opinions) => opinions.compete())
}

// Adds a correction, in place of any that its knitter made to the same number.
pub fn Review.correct(edit self, place: Place, correction: Correction) {
  claim @about(place).corrections.has(correction)
  claim @about(place).decision == (old self).about(place).decision
  claim every earlier in (old self).about(place).corrections {
    earlier.knitter == correction.knitter or @about(place).corrections.has(earlier)
  }

  claim every now in @about(place).corrections {
    now == correction
      or (now.knitter != correction.knitter and (old self).about(place).corrections.has(now))
  }

  claim every other: Place { other == place or @about(other) == (old self).about(other) }

  edit opinions = @opinions.get_or_insert(place, Opinions {})
  opinions.corrections.retain(earlier => earlier.knitter != correction.knitter)
  opinions.corrections.push(correction)
}

// Returns false unless this knitter has a correction with that id.
pub fn Review.withdraw(edit self, knitter: Str, id: Str) -> Bool {
  // No other correction is dropped, added or altered, and every decision stands.
  claim every place: Place {
    every earlier in (old self).about(place).corrections {
      (earlier.knitter == knitter and earlier.id == id) or @about(place).corrections.has(earlier)
    }
  }

  claim every place: Place { @about(place).decision == (old self).about(place).decision }
  claim every place: Place {
    every now in @about(place).corrections { (old self).about(place).corrections.has(now) }
  }

  // A knitter can always withdraw their own.
  claim result == any place: Place {
    any earlier in (old self).about(place).corrections {
      earlier.knitter == knitter and earlier.id == id
    }
  }

  claim if result {
    any place: Place {
      @about(place).corrections.size == (old self).about(place).corrections.size - 1
    }
  }

  for place in @opinions.keys() {
    edit opinions = @opinions[place]
    at = opinions.corrections.find_where(each => each.knitter == knitter and each.id == id)
      else continue
    _ = opinions.corrections.remove(at)
    return true
  }

  false
}

// The designer fixes a number. Only the corrections that they name are closed, so one that arrived
// after they looked goes on to compete with the decision.
pub fn Review.decide(edit self, place: Place, value: Number, settles: [Text]) {
  claim @about(place).decision == value
  claim every earlier in (old self).about(place).corrections {
    @about(place).corrections.has(earlier) == not settles.has(earlier.id)
  }

  claim every now in @about(place).corrections { (old self).about(place).corrections.has(now) }
  claim every other: Place { other == place or @about(other) == (old self).about(other) }

  edit opinions = @opinions.get_or_insert(place, Opinions {})
  opinions.decision = value
  opinions.corrections.retain(earlier => not settles.has(earlier.id))
}
