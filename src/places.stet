// What it means for two versions of a pattern to differ only in their numbers. Only claims use
// this. It names each number's place by itself, and shares no code with `Piece.map`, which is
// proved against it.
import ./pattern { Field, Instruction, Name, Piece, Place, Work }

// The two have the same instructions, and `holds` is true of the two numbers at each place.
pub spec fn line_up<A: Copy, B: Copy>(
  one: [Piece<A>],
  other: [Piece<B>],
  holds: fn(Place, A, B) -> Bool,
) -> Bool {
  one.size == other.size and every at in 0..one.size { pieces_line_up(one[at], other[at], holds) }
}

spec fn pieces_line_up<A: Copy, B: Copy>(
  one: Piece<A>,
  other: Piece<B>,
  holds: fn(Place, A, B) -> Bool,
) -> Bool {
  one.name == other.name
    and one.instructions.size == other.instructions.size
    and every at in 0..one.instructions.size {
      instructions_line_up(one.instructions[at], other.instructions[at], holds)
    }
}

spec fn instructions_line_up<A: Copy, B: Copy>(
  one: Instruction<A>,
  other: Instruction<B>,
  holds: fn(Place, A, B) -> Bool,
) -> Bool {
  match (one, other) {
    (:cast_on(a), :cast_on(b)) => a.id == b.id
      and a.text == b.text
      and holds(Place { instruction: a.id, number: :stitches }, a.stitches, b.stitches)
    (:bind_off(a), :bind_off(b)) =>
      a.id == b.id and a.text == b.text and both(a.id, :stitches, a.stitches, b.stitches, holds)
    (:work(a), :work(b)) => rows_line_up(a, b, holds)
    (:repeat(a), :repeat(b)) => a.id == b.id
      and a.text == b.text
      and both(a.id, :times, a.times, b.times, holds)
      and both(a.id, :until, a.until, b.until, holds)
      and a.group.size == b.group.size
      and every at in 0..a.group.size { rows_line_up(a.group[at], b.group[at], holds) }
    else => false
  }
}

spec fn rows_line_up<A: Copy, B: Copy>(
  a: Work<A>,
  b: Work<B>,
  holds: fn(Place, A, B) -> Bool,
) -> Bool {
  a.id == b.id
    and a.text == b.text
    and both(a.id, :rows, a.rows, b.rows, holds)
    and both(a.id, :increase, a.increase, b.increase, holds)
    and both(a.id, :decrease, a.decrease, b.decrease, holds)
    and both(a.id, :multiple, a.across?.multiple, b.across?.multiple, holds)
    and both(a.id, :plus, a.across?.plus, b.across?.plus, holds)
}

// A number is printed in both versions or in neither.
spec fn both<A: Copy, B: Copy>(
  instruction: Name,
  number: Field,
  one: A?,
  other: B?,
  holds: fn(Place, A, B) -> Bool,
) -> Bool {
  match (one, other) {
    (some(a), some(b)) => holds(Place { instruction, number }, a, b)
    (none, none) => true
    else => false
  }
}
