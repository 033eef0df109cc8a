// A plain model of one test knit, written from the rules in README.md and NOTES.md. It shares no
// code with the server, which agreement.tests compares with it.
import json

// Ann is the designer, and may knit too.
pub type Member = ann | bo | cy

pub table Fit | stitches: Int {
  small       | 4
  medium      | 6
}

// The two numbers of the cuff that get corrected.
pub table Spot | instruction: Str {
  stitches     | "on"
  multiple     | "rib"
}

// What Ann prints. Without `has_repeat`, the rib has no `multiple`. `once` has the numbers that
// are written once for all sizes.
pub data Cuff {
  sizes: List<Fit> = [:small, :medium],
  has_repeat: Bool = true,
  changed: Map<(Fit, Spot), Int> = Map(),
  once: Map<Spot, Int> = Map(),
}

pub fn Cuff.printed(self, size: Fit, spot: Spot) -> Int? {
  if not @sizes.has(size) or (spot == :multiple and not @has_repeat) { return none }
  if @once.get(spot) is some(value) { return value }
  @changed.get((size, spot)) else if spot == :stitches { size.stitches } else { 2 }
}

// Writes that number as a list, with the same value in each size.
pub fn Cuff.spell_out(edit self, spot: Spot) {
  value = @once.swap_remove(spot) else return
  for size in Fit.all { @changed[(size, spot)] = value }
}

pub fn Cuff.number_json(self, spot: Spot) -> Text {
  if @once.get(spot) is some(value) { return "{value}" }
  json.encode(@sizes.filter_map(size => @printed(size, spot)))
}

pub fn Cuff.json(self) -> Text {
  across = if @has_repeat { `,"across":{"multiple":MULTIPLE,"plus":PLUS}` } else { "" }
  draft = `{"title":"Cuff","sizes":SIZES,"gauge":{"stitches":1,"rows":1},"pieces":[{"name":"cuff",`
    + `"instructions":[{"do":"cast_on","id":"on","stitches":STITCHES},`
    + `{"do":"work","id":"rib","rows":ROWS`
    + across
    + `}]}]}`
  draft
    .replace("SIZES", json.encode(@sizes.map(size => "{size.name}")))
    .replace("STITCHES", @number_json(:stitches))
    .replace("MULTIPLE", @number_json(:multiple))
    .replace("PLUS", json.encode(@sizes.map(_ => 0)))
    .replace("ROWS", json.encode(@sizes.map(_ => 1)))
}

// With so few, corrections often agree, and the repeat often fits.
pub type Value = Int where 2 <= it <= 4

// `aside` is the revision that set it aside.
pub data Said { id: Text, by: Member, size: Fit, spot: Spot, value: Int, aside: Int? = none }

// A number that a revision stopped printing, whether or not anything had been said about it.
pub data Gone { revision: Int, size: Fit, spot: Spot, printed: Int, decision: Int? }

// A master that Ann has read: the stamp that the server sent, and the cuff that it should have
// shown.
pub data Reading { stamp: Text, shown: Text }

pub data Model {
  revision: Int = 1,
  cuff: Cuff = Cuff {},
  gone: List<Gone> = [],
  knits: Map<Member, Fit> = Map(),
  said: List<Said> = [],
  decided: Map<(Fit, Spot), Int> = Map(),
  readings: List<Reading> = [],
}

pub fn Model.may_see(self, member: Member, size: Fit) -> Bool {
  @cuff.sizes.has(size) and (member == :ann or @knits.get(member) == size)
}

// The status for a request that only some of those who see a size may make.
pub fn Model.status(self, member: Member, size: Fit, is_allowed: Bool, success: Int) -> Int {
  if is_allowed { success } else if @may_see(member, size) { 403 } else { 404 }
}

pub fn Model.about(self, size: Fit, spot: Spot, aside: Int? = none) -> List<Said> {
  @said.filter(said => said.size == size and said.spot == spot and said.aside == aside)
}

fn Model.values(self, size: Fit, spot: Spot) -> Set<Int> {
  var values = Set.of(@about(size, spot).map(said => said.value))
  if @decided.get((size, spot)) is some(value) { values.add(value) }
  values
}

pub fn Model.competes(self, size: Fit, spot: Spot) -> Bool { @values(size, spot).size > 1 }

pub fn Model.number(self, size: Fit, spot: Spot) -> Int {
  if @values(size, spot).keys() is [agreed] { return agreed }
  @decided.get((size, spot)) else @cuff.printed(size, spot) else panic("it isn't printed")
}

pub fn Model.verdict(self, size: Fit) -> Text {
  if @cuff.has_repeat and @number(size, :stitches) % @number(size, :multiple) != 0 {
    return "failing"
  }

  if Spot.all.any(spot => @competes(size, spot)) { "disputed" } else { "sound" }
}

fn Model.is_in_use(self, size: Fit) -> Bool {
  @knits.values().has(size)
    or @said.any(said => said.size == size)
    or @decided.any((number, _) => number.0 == size)
    or @gone.any(gone => gone.size == size and gone.decision is not none)
}

pub fn Model.is_current(self, reading: Reading) -> Bool { reading.shown == @combined().json() }

// Returns false, and changes nothing, if that would leave out a size that's in use, or if it has
// the stamp of a reading that isn't current.
pub fn Model.revise(edit self, next: Cuff, stamped: Reading?) -> Bool {
  if stamped is some(reading) and not @is_current(reading) { return false }
  if Fit.all.any(size => @is_in_use(size) and not next.sizes.has(size)) { return false }
  @revision += 1
  for size in Fit.all {
    for spot in Spot.all {
      @reprint(size, spot, next.printed(size, spot), stamped is not none)
    }
  }

  @cuff = next
  true
}

fn Model.reprint(edit self, size: Fit, spot: Spot, value: Int?, is_stamped: Bool) {
  printed = @cuff.printed(size, spot) else return
  if value is some(other) {
    is_edited = other != printed or (is_stamped and other != @number(size, spot))
    if is_edited and not @values(size, spot).is_empty() { @decided[(size, spot)] = other }
    return
  }

  revision = @revision
  decision = @decided.swap_remove((size, spot))
  @gone.push(Gone { revision, size, spot, printed, decision })
  for edit said in @said {
    if (said.size, said.spot) == (size, spot) and said.aside is none { said.aside = revision }
  }
}

// The cuff as the master shows it.
pub fn Model.combined(self) -> Cuff {
  var cuff = copy @cuff
  for spot in Spot.all {
    sizes = Fit.all.filter(size => @cuff.printed(size, spot) is not none)
    cuff.spell_out(spot)
    for size in sizes { cuff.changed[(size, spot)] = @number(size, spot) }
    values = Set.of(sizes.map(size => @number(size, spot)))
    if @cuff.once.has(spot) and values.keys() is [value] { cuff.once[spot] = value }
  }

  cuff
}
