// Why an instruction doesn't work in some size.
import json { Json }
import ./pattern { Name }

pub type Millimetres = Decimal(1)

pub data Failure { instruction: Name, problem: Problem }

pub type Problem =
  | too_few_stitches(has: Int, needs: Int)
  | too_many_decreases(decrease: Int, width: Int)
  | empty_repeat
  | remainder(has: Int, multiple: Int, plus: Int)
  | overshoots(from: Int, to: Int, target: Int)
  | never_reaches(from: Int, to: Int, target: Int)
  | stitches_left(Int)
  | too_many_stitches(limit: Int)
  | too_many_rows(limit: Int)
  | edges_differ(edge: Millimetres, to: Millimetres, ease_mm: Int)

// A failure as the API shows it, with a code for programs and a message for people.
pub data Explained is Json { instruction: Text, problem: Text, message: Text }

pub fn Failure.explained(self) -> Explained {
  (problem, message) = @problem.code_and_message()
  Explained { instruction: @instruction, problem, message }
}

fn Problem.code_and_message(self) -> (Text, Text) {
  match self {
    :too_few_stitches(has, needs) =>
      ("too_few_stitches", "The needle has {stitches(has)}, and this needs at least {needs}.")
    :too_many_decreases(decrease, width) =>
      ("too_many_decreases", "This takes {stitches(decrease)} out of only {width}.")
    :empty_repeat => ("empty_repeat", "A stitch repeat can't be 0 stitches wide.")
    :remainder(has, multiple, plus) => (
      "remainder",
      "A multiple of {multiple} plus {plus} doesn't fit {stitches(has)}: it leaves {(has - plus) % multiple} over.",
    )
    :overshoots(from, to, target) =>
      ("overshoots", "The group goes from {stitches(from)} to {to}, which skips {target}.")
    :never_reaches(from, to, target) => (
      "never_reaches",
      "The group goes from {stitches(from)} to {to}, so it never gets to {target}.",
    )
    :stitches_left(left) =>
      ("stitches_left", "The last bind-off leaves {stitches(left)} on the needle.")
    :too_many_stitches(limit) =>
      ("too_many_stitches", "This puts more than {stitches(limit)} on the needle.")
    :too_many_rows(limit) => ("too_many_rows", "This takes the piece past {limit} rows.")
    :edges_differ(edge, to, ease_mm) =>
      ("edges_differ", "An edge of {edge} mm is sewn to one of {to} mm, with {ease_mm} mm of ease.")
  }
}

fn stitches(count: Int) -> Text { count.with_noun("stitch", "stitches") }
