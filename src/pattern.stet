// What a knitting pattern is made of. `N` is the type of its numbers: `Printed` for all the sizes
// in the designer's pattern, or a single `Number` once a size has been picked out.
import json { Json }
import server/store
import ./places

pub const max_number = 10_000
pub const max_sizes = 20

pub type Number = Int where 0 <= it <= max_number
pub type Graded = List<Number> where it.size <= max_sizes

// A number as the designer wrote it: once for all sizes, or in a list with one for each.
pub type Printed = once(Number) | graded(Graded)
pub Printed is Json { tag = :untagged }

pub fn Printed.in_size(self, size: Size) -> Number {
  claim @get(size) == result

  match self {
    :once(number) => number
    :graded(numbers) => numbers[size]
  }
}

// The same for claims, where a list may be too short.
pub spec fn Printed.get(self, size: Int) -> Number? {
  match self {
    :once(number) => number
    :graded(numbers) => numbers.get(size)
  }
}

// The name of a size or a piece, or the id of an instruction. A size's name goes in a URL's path.
pub type Name = Text
  where 1 <= it.size <= 40 and not it.contains("/") and it != "." and it != "..",
    "must have 1 to 40 bytes and no slash, and can't be one or two dots"

pub type Title = Text where 1 <= it.size <= 200

// What the knitter reads. The service keeps it as it is.
pub type Wording = Text where it.size <= 1_000

pub data Pattern is Json {
  title: Title,
  sizes: List<Name>,
  gauge: Gauge,
  pieces: List<Piece<Printed>>,
  seams: List<Seam> = [],
}

pub type Measure = Int where 1 <= it <= 1_000

// The stitches and rows in a square of knitting whose sides are `mm` long.
pub data Gauge { stitches: Measure, rows: Measure, mm: Measure = 100 }

// The instructions that make up an edge. One that's listed twice counts twice.
pub type Edge = List<Entry> where 1 <= it.size <= 50

pub type Entry = plain(Name) | shaped(ShapedPart)
pub Entry is Json { tag = :untagged }

// An instruction doesn't say at which end of its rows it adds or removes stitches, so a seam does.
pub data ShapedPart { instruction: Name, shaped: Shaping }

pub type Shaping = this_end | both_ends

pub fn Entry.instruction(self) -> Name {
  match self {
    :plain(id) => id
    :shaped(part) => part.instruction
  }
}

// `edge` is sewn to `to`. Their lengths may differ by `ease_mm`.
pub data Seam { id: Name, text: Wording = "", edge: Edge, to: Edge, ease_mm: Number = 0 }

pub Seam is store.Row {
  version = 2

  fn upgrade(take old: SeamV1) -> Seam {
    Seam {
      id: old.id,
      text: old.text,
      edge: old.edge.map(id => Entry.plain(id)),
      to: old.to.map(id => Entry.plain(id)),
      ease_mm: old.ease_mm,
    }
  }
}

// A seam as it was stored before an edge could have shaped parts.
data SeamV1 { id: Name, text: Wording = "", edge: EdgeV1, to: EdgeV1, ease_mm: Number = 0 }
pub SeamV1 is store.Row

type EdgeV1 = List<Name> where 1 <= it.size <= 50

// A piece begins with an empty needle.
pub data Piece<N> { name: Name, instructions: List<Instruction<N>> }

pub type Instruction<N> =
  | cast_on(CastOn<N>)
  | bind_off(BindOff<N>)
  | work(Work<N>)
  | repeat(Repeat<N>)

pub Instruction<N: Json> is Json { tag = :member("do") }

pub data CastOn<N> { id: Name, text: Wording = "", stitches: N }

// Without `stitches`, this binds off all that are left.
pub data BindOff<N> { id: Name, text: Wording = "", stitches: N? }

// Some rows that are all worked alike. `increase` and `decrease` count stitches in each stitch
// repeat if the rows have one, and otherwise in each row.
pub data Work<N> {
  id: Name,
  text: Wording = "",
  rows: N,
  increase: N?,
  decrease: N?,
  across: StitchRepeat<N>?,
}

// As in "a multiple of 4 stitches, plus 2".
pub data StitchRepeat<N> { multiple: N, plus: N }

// A group of rows, worked a number of `times` or else `until` so many stitches are on the needle.
pub data Repeat<N> { id: Name, text: Wording = "", group: List<Work<N>>, times: N?, until: N? }

// Which of an instruction's numbers is meant.
pub type Field = stitches | rows | increase | decrease | multiple | plus | times | until

// Where a number stands in the pattern. It's the same place in every size.
pub data Place { instruction: Name, number: Field }

pub fn Instruction.id(self) -> Name {
  match self {
    :cast_on(cast_on) => cast_on.id
    :bind_off(bind_off) => bind_off.id
    :work(work) => work.id
    :repeat(repeat) => repeat.id
  }
}

// Returns the same piece, with each number replaced by what `f` makes of it.
pub fn Piece.map<N, M: Owned>(self, f: fn(Place, N) -> M) -> Piece<M> {
  Piece { name: @name, instructions: @instructions.map(instruction => instruction.map(f)) }
}

fn Instruction.map<N, M: Owned>(self, f: fn(Place, N) -> M) -> Instruction<M> {
  match self {
    :cast_on(CastOn { id, text, stitches }) =>
      :cast_on(CastOn { id, text, stitches: f(at(id, :stitches), stitches) })
    :bind_off(BindOff { id, text, stitches }) =>
      :bind_off(BindOff { id, text, stitches: stitches.map(n => f(at(id, :stitches), n)) })
    :work(work) => :work(work.map(f))
    :repeat(Repeat { id, text, group, times, until }) => :repeat(Repeat {
      id,
      text,
      group: group.map(work => work.map(f)),
      times: times.map(n => f(at(id, :times), n)),
      until: until.map(n => f(at(id, :until), n)),
    })
  }
}

fn Work.map<N, M: Owned>(self, f: fn(Place, N) -> M) -> Work<M> {
  Work {
    id: @id,
    text: @text,
    rows: f(at(@id, :rows), @rows),
    increase: @increase.map(n => f(at(@id, :increase), n)),
    decrease: @decrease.map(n => f(at(@id, :decrease), n)),
    across: @across.map(across => StitchRepeat {
      multiple: f(at(@id, :multiple), across.multiple),
      plus: f(at(@id, :plus), across.plus),
    }),
  }
}

fn at(instruction: Name, number: Field) -> Place { Place { instruction, number } }

// Every number that the designer printed, with its place.
pub fn Pattern.numbers(self) -> List<(Place, Printed)> {
  // A proof can't follow `found` through the loops of `Piece.map`.
  tested claim places.line_up(@pieces, @pieces, (place, printed, _) => result.has((place, printed)))

  var found = List<(Place, Printed)>()
  for piece in @pieces {
    _ = piece.map((place, printed) => {
      found.push((place, printed))
      true
    })
  }

  found
}

// The numbers that the designer printed for one size.
pub fn Pattern.numbers_in(self, size: Size) -> Map<Place, Number> {
  Map.of(@numbers(), ((place, printed)) => (place, printed.in_size(size)))
}

// The same, for just the instructions that `earlier` had too, with the same `do`.
pub fn Pattern.numbers_kept_from(self, earlier: Pattern, size: Size) -> Map<Place, Number> {
  (was, now) = (earlier.kinds(), @kinds())
  @numbers_in(size).filter((place, _) => was.get(place.instruction) == now.get(place.instruction))
}

type Kind = cast_on | bind_off | work | repeat

// Each instruction's `do`, by its id. A row in a group counts as `work`.
fn Pattern.kinds(self) -> Map<Name, Kind> {
  var kinds = Map<Name, Kind>()
  for piece in @pieces {
    for instruction in piece.instructions {
      kinds[instruction.id()] = match instruction {
        :cast_on(_) => :cast_on
        :bind_off(_) => :bind_off
        :work(_) => :work
        :repeat(_) => :repeat
      }

      if instruction is :repeat(repeat) {
        for row in repeat.group { kinds[row.id] = :work }
      }
    }
  }

  kinds
}
