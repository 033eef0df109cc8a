// The current revision of a pattern, as it's stored.
import error
import server/store
import ./pattern { Gauge, Graded, Name, Pattern, Piece, Printed, Seam, Title }

// What a size's knitters and its review are stored under. Unlike its position, this stays the same
// from one revision to the next.
pub type SizeKey = Size

// `size_keys` has a key for each of the pattern's sizes, in their order.
pub type Edition {
  pub readonly revision: Int,
  pub readonly pattern: Pattern,
  pub readonly size_keys: List<SizeKey>,
}
  claim @size_keys.size == @pattern.sizes.size

  // Two sizes with one key would share their knitters and corrections.
  // allow(slow-guard): a pattern has at most 20 sizes.
  claim every at in 0..@size_keys.size {
    every earlier in 0..at { @size_keys[earlier] != @size_keys[at] }
  }

pub Edition is store.Row {
  version = 3

  fn upgrade(take old: EditionV2) -> Edition {
    PatternV1 { title, sizes, gauge, pieces: listed, seams } = old.pattern
    pieces = listed.map(piece => piece.map((_, numbers) => Printed.graded(numbers)))
    pattern = Pattern { title, sizes, gauge, pieces, seams }
    Edition { revision: old.revision, pattern, size_keys: old.size_keys }
  }
}

// An edition as it was stored before a number could be written once.
type EditionV2 { revision: Int, pattern: PatternV1, size_keys: List<SizeKey> }
  claim @size_keys.size == @pattern.sizes.size

  // allow(slow-guard): a pattern has at most 20 sizes.
  claim every at in 0..@size_keys.size {
    every earlier in 0..at { @size_keys[earlier] != @size_keys[at] }
  }

pub EditionV2 is store.Row {
  version = 2

  // Before there were revisions, the row was the pattern alone, and a size's key was its position.
  fn upgrade(take old: PatternV1) -> EditionV2 {
    size_keys = List.filled_by(old.sizes.size, at => SizeKey(at))
    EditionV2 { revision: 1, pattern: old, size_keys }
  }
}

data PatternV1 {
  title: Title,
  sizes: List<Name>,
  gauge: Gauge,
  pieces: List<Piece<Graded>>,
  seams: List<Seam> = [],
}

pub PatternV1 is store.Row

pub fn Edition.first(take pattern: Pattern) -> Edition {
  claim result.revision == 1 and result.pattern == old pattern
  claim every at, key in result.size_keys { key == at }

  size_keys = List.filled_by(pattern.sizes.size, at => SizeKey(at))
  Edition { revision: 1, pattern, size_keys }
}

// A size that's still there keeps its key, and a new one gets a key that no old size has.
pub fn Edition.next(self, take pattern: Pattern) -> Edition {
  require every at in 0..pattern.sizes.size {
    every earlier in 0..at { pattern.sizes[earlier] != pattern.sizes[at] }
  }

  claim result.revision == @revision + 1 and result.pattern == old pattern

  // Knitters and corrections stay with their size, and no size takes over another's.
  claim every at, key in result.size_keys {
    name = result.pattern.sizes[at]
    (if @size_key(name) is some(kept) { key == kept })
      and (if @size_name(key) is some(earlier) { name == earlier })
  }

  unused = (@size_keys.max() else 0) + 1
  size_keys = List.filled_by(pattern.sizes.size, at => {
    @size_key(pattern.sizes[at]) else SizeKey(unused + at)
  })

  Edition { revision: @revision + 1, pattern, size_keys }
}

pub fn Edition.size_key(self, name: Name) -> SizeKey? {
  claim (result is none) == not @pattern.sizes.has(name)
  claim if result is some(key) { @size_name(key) is some(found) and found == name }

  @size_keys[try @pattern.sizes.find(name)]
}

pub fn Edition.size_name(self, key: SizeKey) -> Str? {
  // The rules and the routes both call this, so only its claims would notice a slip in it.
  claim (result is none) == not @size_keys.has(key)
  claim every at, listed in @size_keys {
    if listed == key { result is some(name) and name == @pattern.sizes[at] }
  }

  @pattern.sizes[try @size_keys.find(key)]
}

// Fails with 409 unless the revision that a client last saw is the current one.
pub fn check_current(seen: Int, current: Int) {
  claim succeeds == (seen == current)

  if seen != current {
    fail error.with_field(error.conflict("isn't the current one, which is {current}"), "revision")
  }
}
