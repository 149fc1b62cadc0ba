// The ways in which a file can fail to match its description.

pub type Problem =
  | overrun(start: Size, size: Size, limit: Size)
  | unterminated(start: Size)
  | jump_outside(offset: i128)
  | impossible_amount(i128)
  | no_case(selector: Text)
  | no_answer(symbol: Text)
  | not_a_number
  | not_comparable
  | too_long(size: Size)
  | no_member(Text)
  | no_item(i128)
  | empty_item(start: Size)
  | loops(offset: Size)
  | too_deep
  | because_of(culprit: Text, Problem)
  | bad_range(start: i128, end: i128)
  | unworkable(Problem)  // It's the field's expectation that has the problem.

// Says that a field has this problem only because it follows another or depends on it.
pub fn Problem.blame(self, culprit: Str) -> Problem {
  match self {
    :too_deep => self
    :because_of(_, cause) => :because_of(culprit, cause)
    else => :because_of(culprit, self)
  }
}

pub fn Problem.message(self) -> Text {
  match self {
    :overrun(start, size, limit) =>
      "it needs {size.with_noun("byte")} at {hex(start)}, but the room ends at {hex(limit)}"
    :unterminated(start) => "the value that starts at {hex(start)} doesn't end"
    :jump_outside(offset) => "offset {offset} is outside the file"
    :impossible_amount(amount) => "{amount} can't be a size or a count"
    :no_case(selector) => "the choice has no case for {selector}"
    :no_answer(symbol) => "a {symbol} has no answer"
    :not_a_number => "an expression needs a whole number, and got something else"
    :not_comparable => "an expression needs a whole number, bytes or text, and got something else"
    :too_long(size) => "{size.with_noun("byte")} are too many to compare"
    :no_member(name) => "there's no field named {name}"
    :no_item(index) => "there's no item {index}"
    :empty_item(start) => "the item at {hex(start)} takes no bytes"
    :loops(offset) => "the jump to {hex(offset)} leads back to itself"
    :too_deep => "the fields nest, or depend on each other, too deeply"
    :because_of(culprit, cause) => "it can't be placed because of {culprit}: {cause.message()}"
    :bad_range(start, end) => "the range from {start} to {end} {if start > end { "runs backwards" } else { "leaves the file" }}"
    :unworkable(:because_of(culprit, cause)) =>
      "its expectation can't be worked out because of {culprit}: {cause.message()}"
    :unworkable(cause) => "its expectation can't be worked out: {cause.message()}"
  }
}

fn hex(offset: Size) -> Text { "0x{offset.hex(1)}" }
