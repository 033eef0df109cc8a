// A draft is a pattern that isn't stored yet, and this is what it needs before it is. Its
// arithmetic may still be wrong, since that's what test knitting is for.
import error { Sentence }
import ./pattern { Name, Pattern, Piece, Printed, Repeat, max_sizes }

pub const max_bytes = 1 << 20
const max_pieces = 20
const max_instructions = 500
const max_group = 50
const max_seams = 50

// Fails with 400 unless every name means one thing, and every list has a number for each size.
// Only the first fault is reported, so the order of these shows in the reply.
pub fn check_shape(draft: Pattern) {
  check_size_and_piece_limits(draft)
  check_names(draft)
  for piece in draft.pieces { check_piece(piece) }

  ids = instruction_ids(draft)
  check_instruction_and_seam_limits(ids.size, draft.seams.size)
  check_unique(ids + draft.seams.map(seam => seam.id), "is the id of two instructions")
  check_edges(draft)
  check_lists(draft)
}

fn check_size_and_piece_limits(draft: Pattern) {
  demand(1 <= draft.sizes.size <= max_sizes, "sizes", "must list 1 to {max_sizes} sizes")
  demand(1 <= draft.pieces.size <= max_pieces, "pieces", "must list 1 to {max_pieces} pieces")
}

fn check_names(draft: Pattern) {
  check_fit_in_path(draft.sizes)
  check_unique(draft.sizes, "is the name of two sizes")
  check_unique(draft.pieces.map(piece => piece.name), "is the name of two pieces")
}

// A size is reached by its name in a URL. The server refuses a path that it finds ambiguous, and
// gives 404 for a part that's just U+FFFD. `Name` only rules out a slash, "." and "..", and can't
// say the rest, since patterns that are already stored have to stay readable.
fn check_fit_in_path(sizes: [Name]) {
  demand(
    not sizes.any(name => has_control_character(name) or has_dot_segment(name)),
    "sizes",
    "can't have a control character, or just one or two dots beside a backslash or a semicolon",
  )

  demand(
    not sizes.any(name => name == "\u{fffd}"),
    "sizes",
    "can't have a name that's just U+FFFD, so check your file's encoding",
  )
}

fn has_control_character(name: Name) -> Bool { name.bytes.any(byte => byte < ' ' or byte == 0x7f) }

const separators = ascii_set("\\;")

fn has_dot_segment(name: Name) -> Bool {
  name.split_in(separators).any(part => part == "." or part == "..")
}

fn check_piece(piece: Piece<Printed>) {
  demand(piece.instructions.first() is some(:cast_on(_)), piece.name, "must begin with cast_on")
  for instruction in piece.instructions {
    if instruction is :repeat(repeat) { check_repeat(repeat) }
  }
}

fn check_repeat(repeat: Repeat<Printed>) {
  has_one_end = (repeat.times is none) != (repeat.until is none)
  demand(has_one_end, repeat.id, "must have either times or until")
  demand(1 <= repeat.group.size <= max_group, repeat.id, "must have a group of 1 to {max_group}")
}

// A row in a group counts as an instruction.
fn instruction_ids(draft: Pattern) -> List<Name> {
  var ids = List<Name>()
  for piece in draft.pieces {
    for instruction in piece.instructions {
      ids.push(instruction.id())
      if instruction is :repeat(repeat) { ids.append(repeat.group.map(work => work.id)) }
    }
  }

  ids
}

fn check_instruction_and_seam_limits(instructions: Int, seams: Int) {
  demand(
    instructions <= max_instructions,
    "pieces",
    "must have at most {max_instructions} instructions",
  )

  demand(seams <= max_seams, "seams", "must list at most {max_seams} seams")
}

fn check_edges(draft: Pattern) {
  var has_rows = Map<Text, Bool>()
  for piece in draft.pieces {
    for instruction in piece.instructions {
      has_rows[instruction.id()] = instruction is :work(_) | :repeat(_)
    }
  }

  for seam in draft.seams {
    entries = seam.edge + seam.to
    is_known = entries.all(entry => has_rows.has(entry.instruction()))
    demand(is_known, seam.id, "must join instructions of the pieces, and not rows inside a group")
    can_slope = entries.all(entry => entry is :plain(_) or has_rows[entry.instruction()])
    demand(can_slope, seam.id, "can't have a cast-on or a bind-off as a shaped part")
  }
}

fn check_lists(draft: Pattern) {
  for (place, printed) in draft.numbers() {
    :graded(numbers) = printed else continue
    field = "{place.instruction}.{place.number.name}"
    demand(numbers.size == draft.sizes.size, field, "must have one number for each size")
  }
}

fn check_unique(names: [Name], reason: Sentence) {
  var seen = Set<Text>()
  for name in names {
    demand(not seen.has(name), name, reason)
    seen.add(name)
  }
}

fn demand(holds: Bool, field: Str, reason: Sentence) {
  if not holds { fail error.with_field(error.bad_request(reason), field) }
}
