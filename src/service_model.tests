// A plain model of one test knit, written from NOTES.md. main.tests compares the server with it.

// Ann is the designer, and may knit too.
pub type Member = ann | bo | cy

pub table Fit | stitches: Int {
  small       | 4
  medium      | 6
}

// The two numbers of the cuff that get corrected.
pub table Spot | instruction: Str {
  stitches     | "on"
  multiple     | "rib"
}

pub const cuff: Str = `
  {"title":"Cuff","sizes":["small","medium"],"gauge":{"stitches":1,"rows":1},
  "pieces":[{"name":"cuff","instructions":[{"do":"cast_on","id":"on","stitches":[4,6]},
  {"do":"work","id":"rib","rows":[1,1],"across":{"multiple":[2,2],"plus":[0,0]}}]}]}
  `

// With so few, corrections often agree, and the repeat often fits.
pub type Value = Int where 2 <= it <= 4

pub data Said { id: Text, by: Member, size: Fit, spot: Spot, value: Int }

pub data Model {
  knits: Map<Member, Fit> = Map(),
  said: List<Said> = [],
  decided: Map<(Fit, Spot), Int> = Map(),
}

pub fn Model.may_see(self, member: Member, size: Fit) -> Bool {
  member == :ann or @knits.get(member) == size
}

// The status for a request that only some of those who see a size may make.
pub fn Model.status(self, member: Member, size: Fit, is_allowed: Bool, success: Int) -> Int {
  if is_allowed { success } else if @may_see(member, size) { 403 } else { 404 }
}

pub fn Model.about(self, size: Fit, spot: Spot) -> List<Said> {
  @said.filter(said => said.size == size and said.spot == spot)
}

fn Model.values(self, size: Fit, spot: Spot) -> Set<Int> {
  var values = Set.of(@about(size, spot).map(said => said.value))
  if @decided.get((size, spot)) is some(value) { values.add(value) }
  values
}

pub fn Model.competes(self, size: Fit, spot: Spot) -> Bool { @values(size, spot).size > 1 }

pub fn Model.number(self, size: Fit, spot: Spot) -> Int {
  if @values(size, spot).keys() is [agreed] { return agreed }
  @decided.get((size, spot)) else if spot == :stitches { size.stitches } else { 2 }
}

pub fn Model.verdict(self, size: Fit) -> Text {
  if @number(size, :stitches) % @number(size, :multiple) != 0 { return "failing" }
  if Spot.all.any(spot => @competes(size, spot)) { "disputed" } else { "sound" }
}
