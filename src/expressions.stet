// The arithmetic by which a description depends on earlier values. Numbers are exact: one that
// goes beyond an i128 is a problem, and never wraps.
import ./checksums { Checksum }

pub type Value =
  | number(i128)
  | bytes(List<u8>)   // what a `bytes` or a `cstring` holds
  | text(List<u8>)    // what a `text` holds, without its padding
  | quoted(List<u8>)  // a text that's written in the description

// Returns none for a number.
pub fn Value.string(self) -> [u8]? {
  match self {
    :number(_) => none
    :bytes(bytes) | :text(bytes) | :quoted(bytes) => bytes
  }
}

// Whether two values are equal in a comparison, a choice or an `until`.
pub fn Value.matches(self, other: Value) -> Bool {
  match (self, other) {
    (:number(a), :number(b)) => a == b
    (:text(held), :quoted(written)) | (:quoted(written), :text(held)) =>
      written.strip_prefix(held) is some(padding) and padding.all(byte => byte == 0)
    else => @string() == other.string()
  }
}

// Drops the NULs at the end of a quoted text, which don't count beside a `text`.
pub fn Value.without_padding(self) -> Value {
  :quoted(written) = self else return self
  var kept = copy written
  while kept.last() == 0 { _ = kept.pop() }
  :quoted(kept)
}

// An index into a description's list of field names.
pub type Name = distinct Int

// One step down from a record or an array.
pub type Selector = member(Name) | item(Expression)

// The offsets that an expression can ask for: $start, $here and $end.
pub type Landmark = start | here | end

pub type Edge = start | end

// Only an expectation may use an edge or a checksum.
pub type Expression =
  | literal(Value)
  | parameter(Size)
  | field(index: Size, selectors: List<Selector>)
  | landmark(Landmark)
  | binary(Operator, Expression, Expression)
  | edge(Edge, index: Size, selectors: List<Selector>)
  | checksum(Checksum, start: Expression, end: Expression)

// An operator with a higher rank binds tighter. One whose symbol begins with another's comes first.
pub table Operator | symbol: Str | rank: Int {
  either           | "or"        | 1
  both             | "and"       | 2
  shift_left       | "<<"        | 7
  shift_right      | ">>"        | 7
  equal            | "=="        | 3
  unequal          | "!="        | 3
  at_most          | "<="        | 3
  at_least         | ">="        | 3
  less             | "<"         | 3
  greater          | ">"         | 3
  bit_or           | "|"         | 4
  bit_xor          | "^"         | 5
  bit_and          | "&"         | 6
  plus             | "+"         | 8
  minus            | "-"         | 8
  times            | "*"         | 9
  divided          | "/"         | 9
  remainder        | "%"         | 9
}

// Whether the value is settled by the record's arguments alone, wherever the record lies.
pub fn Expression.is_constant(self) -> Bool {
  match self {
    :literal(_) | :parameter(_) => true
    :field(..) | :landmark(_) | :edge(..) | :checksum(..) => false
    :binary(_, left, right) => left.is_constant() and right.is_constant()
  }
}

// Whether `is_wanted` accepts the expression, or any part of it.
pub fn Expression.has(self, is_wanted: fn(Expression) -> Bool) -> Bool {
  is_wanted(self) or match self {
    :literal(_) | :parameter(_) | :landmark(_) => false
    :field(_, selectors) | :edge(_, _, selectors) =>
      selectors.any(selector => selector is :item(index) and index.has(is_wanted))
    :binary(_, left, right) | :checksum(_, left, right) =>
      left.has(is_wanted) or right.has(is_wanted)
  }
}

pub fn Expression.uses_end(self) -> Bool { @has(part => part is :landmark(:end)) }

pub fn Expression.has_checksum(self) -> Bool { @has(part => part is :checksum(..)) }

// Whether it may depend on what's outside its record's bytes, even if that record has no jump.
pub fn Expression.looks_outside(self) -> Bool {
  @uses_end()
    or @has(part => part is :checksum(_, from, to) and not (from.is_inside() and to.is_inside()))
}

fn Expression.is_inside(self) -> Bool { self is :edge(..) | :landmark(:start | :here) }

// Returns none if there's no answer, as for a division by zero. True is 1 and false is 0.
pub fn Operator.apply(self, a: i128, b: i128) -> i128? {
  // Arithmetic has its exact answer, whenever there is one and it's in range.
  claim if self is :plus | :minus | :times | :divided | :remainder | :shift_left | :shift_right {
    is_exact(result, self, a, b)
  }

  match self {
    :either => truth(a != 0 or b != 0)
    :both => truth(a != 0 and b != 0)
    :equal => truth(a == b)
    :unequal => truth(a != b)
    :at_most => truth(a <= b)
    :at_least => truth(a >= b)
    :less => truth(a < b)
    :greater => truth(a > b)
    :bit_or => a | b
    :bit_xor => a ^ b
    :bit_and => a & b
    :shift_left => if b >= 0 { shifted_left(a, b) } else { none }
    :shift_right => if b >= 0 { shifted_right(a, b) } else { none }
    :plus => a.checked_add(b)
    :minus => a.checked_sub(b)
    :times => a.checked_mul(b)
    :divided => if can_divide(a, b) { a.floor_div(b) } else { none }
    :remainder => if b == 0 { none } else if b == -1 { 0 } else { a.floor_mod(b) }
  }
}

spec fn is_exact(found: i128?, operator: Operator, a: Int, b: Int) -> Bool {
  match operator {
    :plus => is_kept(found, a + b)
    :minus => is_kept(found, a - b)
    :times => is_kept(found, a * b)
    :divided if b != 0 => is_kept(found, a.floor_div(b))
    :remainder if b != 0 => is_kept(found, a.floor_mod(b))
    :shift_left if b >= 0 => is_kept(found, a * (1 << b))
    :shift_right if b >= 0 => is_kept(found, a.floor_div(1 << b))
    else => found is none
  }
}

spec fn is_kept(found: i128?, answer: Int) -> Bool {
  if found is some(number) {
    number == answer
  } else {
    not i128.min_value() <= answer <= i128.max_value()
  }
}

pub fn truth(is_true: Bool) -> i128 {
  if is_true { 1 } else { 0 }
}

fn can_divide(a: i128, b: i128) -> Bool { b != 0 and (b != -1 or a > i128.min_value()) }

// 2 to any higher power is out of range itself, though a shift by it may not be.
const max_exponent = 126

proof fn is_huge(count: Int) {
  require count > max_exponent
  claim (1 << count) >= (1 << 127) and (count == 127 or (1 << count) >= (1 << 128))

  shift_of_sum(127, count - 127)
}

fn shifted_left(a: i128, count: i128) -> i128? {
  require count >= 0
  claim is_kept(result, a * (1 << count))

  if count <= max_exponent { return a.checked_mul(i128(1) << Int(count)) }
  proof is_huge(count)
  prove if a < -1 { a * (1 << count) <= -2 * (1 << count) }
  if a == -1 and count == max_exponent + 1 { return i128.min_value() }
  if a == 0 { 0 } else { none }
}

fn shifted_right(a: i128, count: i128) -> i128 {
  require count >= 0
  claim is_exact(result, :shift_right, a, count)

  if count <= max_exponent { return a.floor_div(i128(1) << Int(count)) }
  proof is_huge(count)
  if a < 0 { -1 } else { 0 }
}

test "division rounds down, so a remainder can pad to a boundary" {
  expect Operator.divided.apply(-7, 2) == -4 and Operator.shift_right.apply(-7, 1) == -4
  expect Operator.remainder.apply(-5, 4) == 3 and Operator.bit_and.apply(-5, 3) == 3
}

test "an answer that's in range is given, however large the operands" {
  long = each<i128>(127, 128, i128.max_value())
  expect Operator.shift_right.apply(i128.max_value(), long) == 0
  expect Operator.shift_right.apply(i128.min_value(), long) == -1
  expect Operator.shift_left.apply(0, long) == 0
  expect Operator.shift_left.apply(-1, 127) == i128.min_value()
  expect Operator.remainder.apply(i128.min_value(), -1) == 0
}

test "arithmetic with no answer gives none" {
  expect each(Operator.divided, Operator.remainder).apply(1, 0) is none
  expect Operator.divided.apply(i128.min_value(), -1) is none
  expect Operator.shift_left.apply(2, each(-1, 126, 500)) is none
  expect Operator.shift_left.apply(1, 127) is none and Operator.shift_left.apply(-1, 128) is none
  expect each(Operator.shift_left, Operator.shift_right).apply(0, -1) is none
  expect Operator.times.apply(i128.max_value(), 2) is none
}

test "no operator panics" (operator: Operator, a: i128, b: i128) { _ = operator.apply(a, b) }
