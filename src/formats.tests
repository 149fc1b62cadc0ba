// Formats and files for the model, and each format's description.
import random

// Every record has a parameter p, and starts with a byte n. Its other fields are f0, f1 and so on.
pub type Amount =
  | constant(Int)
  | n
  | p
  | start
  | here
  | end
  | earlier(List<Step>)
  | matches(List<Step>, Operand)

pub type Step = member(Text) | item(Amount)

// What a field is compared with.
pub type Operand = amount(Amount) | text(List<u8>)

// An offset or an earlier field is taken modulo this, so that it makes a sensible size.
pub const modulus = 7

pub type Letter = u | i | f

// With no `is_big_endian`, a number has its format's byte order.
pub data Number { letter: Letter, size: Int, is_big_endian: Bool? }

pub type Kind =
  | byte
  | number(Number)
  | cstring
  | varint
  | rest(is_text: Bool)
  | blob(Amount, is_text: Bool)
  | inner(Amount)
  | counted(Kind, Amount)
  | to_the_end(Kind)
  | until(Kind, members: List<Step>, last: Operand)
  | by_parity(Amount, even: Kind, odd: Kind?)

pub fn Kind.is_text(self) -> Bool { self is :cstring | :rest(true) | :blob(_, true) }
pub fn Kind.is_number(self) -> Bool { self is :byte | :number(_) | :varint }

pub data Member {
  kind: Kind,
  jump: Amount? = none,
  window: Amount? = none,
  condition: Amount? = none,
  expected: Expected? = none,
}

// Its steps and amounts may name any field of the record, and not just an earlier one.
pub type Expected =
  | operand(Operand)
  | value(List<Step>)
  | edge(name: Text, List<Step>)
  | checksum(name: Text, Expected, Expected)

// Each record may contain the next one.
pub data Format { is_big_endian: Bool = false, records: List<List<Member>> }

const record_count = 3

// What a field can refer to: those before it in its record, and the records that come next.
data Scope { earlier: List<Member> = [], inner: List<List<Member>> = [] }

pub fn random_format(edit rng: random.Rng) -> Format {
  var scope = Scope {}
  for _ in 0..record_count {
    for _ in 0..1 + rng.below(3) {
      member = Member {
        kind: random_kind(edit rng, scope),
        jump: sometimes(edit rng, scope),
        window: sometimes(edit rng, scope),
        condition: sometimes(edit rng, scope),
      }

      scope.earlier.push(member)
    }

    finished = replace(edit scope.earlier, [])
    scope.inner.insert(0, finished)
  }

  Format { is_big_endian: rng.below(2) == 0, records: scope.inner }
}

fn random_kind(edit rng: random.Rng, scope: Scope, depth: Int = 0) -> Kind {
  match rng.below(if depth < 2 { 16 } else { 10 }) {
    0 | 1 => :byte
    2 => :number(random_number(edit rng))
    3 => if rng.below(3) == 0 { :varint } else { :cstring }
    4 => if rng.below(3) == 0 {
      :rest(rng.below(2) == 0)
    } else {
      :until(:byte, [], :amount(:constant(0)))
    }
    5 => :blob(random_amount(edit rng, scope), rng.below(2) == 0)
    6..=9 => if scope.inner.is_empty() { :byte } else { :inner(random_amount(edit rng, scope)) }
    10..=12 => :counted(random_kind(edit rng, scope, depth + 1), random_amount(edit rng, scope))
    13 => :to_the_end(random_kind(edit rng, scope, depth + 1))
    14 => {
      item = random_kind(edit rng, scope, depth: 2)
      var steps = List<Step>()
      value = descend(edit rng, item, scope.inner, edit steps)

      // An `until` can't name an item. What's left then leads nowhere, which is damage.
      :until(item, steps.filter(step => step is :member(_)), random_operand(edit rng, scope, value))
    }
    else => :by_parity(
      random_amount(edit rng, scope),
      random_kind(edit rng, scope, depth + 1),
      if rng.below(8) > 0 { random_kind(edit rng, scope, depth + 1) } else { none },
    )
  }
}

fn random_number(edit rng: random.Rng) -> Number {
  letter = Letter.all[rng.below(3)]
  Number {
    letter,
    size: if letter == :f { 4 << rng.below(2) } else { 1 + rng.below(2 + 6 * rng.below(2)) },
    is_big_endian: if rng.below(2) == 0 { rng.below(2) == 0 } else { none },
  }
}

fn sometimes(edit rng: random.Rng, scope: Scope) -> Amount? {
  if rng.below(5) == 0 { random_amount(edit rng, scope) } else { none }
}

fn random_amount(edit rng: random.Rng, scope: Scope) -> Amount {
  match rng.below(if scope.earlier.is_empty() { 12 } else { 16 }) {
    0..=3 => :constant(rng.below(modulus))
    4..=7 => :n
    8 => :p
    9 => :start
    10 => :here
    11 => :end
    else => {
      index = rng.below(scope.earlier.size)
      var steps: List<Step> = [:member("f{index}")]
      value = descend(edit rng, scope.earlier[index].kind, scope.inner, edit steps)

      // Now and then a number is compared, or a text is used as a number, which is damage.
      if value.is_number() == (rng.below(6) > 0) {
        :earlier(steps)
      } else {
        :matches(steps, random_operand(edit rng, scope, value))
      }
    }
  }
}

// Usually returns an operand that a value of this kind could equal.
fn random_operand(edit rng: random.Rng, scope: Scope, kind: Kind) -> Operand {
  if kind.is_number() == (rng.below(8) > 0) {
    :amount(random_amount(edit rng, scope))
  } else {
    :text(List.filled_by(rng.below(2), _ => u8(rng.below(5))))
  }
}

// Adds the steps from a field down to one of its single values, and returns that value's kind.
fn descend(
  edit rng: random.Rng,
  kind: Kind,
  inner: [List<Member>],
  edit steps: List<Step>,
) -> Kind {
  match kind {
    :inner(_) => {
      index = rng.below(inner[0].size + 1)
      member = inner[0].get(index) else {
        steps.push(:member("n"))
        return :byte
      }

      steps.push(:member("f{index}"))
      descend(edit rng, member.kind, inner[1..], edit steps)
    }
    :counted(item, _) | :to_the_end(item) | :until(item, _, _) => {
      steps.push(:item(if rng.below(4) == 0 { :n } else { :constant(rng.below(3)) }))
      descend(edit rng, item, inner, edit steps)
    }
    :by_parity(_, even, _) => descend(edit rng, even, inner, edit steps)
    else => kind
  }
}

// Returns a random format in which most fields that can have an expectation do.
pub fn random_expecting_format(edit rng: random.Rng) -> Format {
  var plain = random_format(edit rng)
  for edit members in plain.records {
    kind = Kind.number(Number { letter: :u, size: 1 << rng.below(3), is_big_endian: none })
    members.push(Member { kind, jump: sometimes(edit rng, Scope {}) })
  }

  var format = plain
  for level, members in plain.records {
    scope = Scope { earlier: members, inner: plain.records[level + 1..] }
    for index, member in members {
      is_integer = member.kind is :byte or (member.kind is :number(number) and number.letter != :f)
      edit expected = format.records[level][index].expected
      if is_integer and rng.below(4) > 0 {
        expected = random_expected(edit rng, scope)
      } else if member.kind is :rest(_) | :blob(..) and rng.below(2) == 0 {
        expected = :operand(random_operand(edit rng, scope, member.kind))
      }
    }
  }

  format
}

fn random_expected(edit rng: random.Rng, scope: Scope, depth: Int = 0) -> Expected {
  index = rng.below(scope.earlier.size)
  var steps: List<Step> = [:member("f{index}")]
  _ = descend(edit rng, scope.earlier[index].kind, scope.inner, edit steps)
  match rng.below([11, 8, 7][depth]) {
    0..=2 => :operand(:amount(random_amount(edit rng, scope)))
    3 => :value(steps)
    4..=6 => :edge(["start", "end"][rng.below(2)], steps[..1 + rng.below(steps.size)])
    else => :checksum(
      ["sum", "sum", "crc32", "adler32"][rng.below(4)],
      random_expected(edit rng, scope, depth + 1),
      random_expected(edit rng, scope, depth + 1),
    )
  }
}

// Returns the format with this as the `else` of every choice. With none, an odd selector is damage.
pub fn Format.with_else(self, odd: Kind?) -> Format {
  records = @records.map(members => members.map(member => Member {
    ..member,
    kind: member.kind.with_else(odd),
  }))

  Format { ..self, records }
}

fn Kind.with_else(self, odd: Kind?) -> Kind {
  match self {
    :by_parity(selector, even, _) => :by_parity(selector, even.with_else(odd), odd)
    :counted(item, count) => :counted(item.with_else(odd), count)
    :to_the_end(item) => :to_the_end(item.with_else(odd))
    else => self
  }
}

// Whether there's a jump anywhere in the type of the field at a path, which ends with a member.
pub fn Format.may_jump_in(self, path: Str) -> Bool {
  index = path.cut_last('f').1?.to_int() else panic("the path ends with a member")
  level = path.count(".") - 1
  @has_jump(level, @records[level][index].kind)
}

fn Format.has_jump(self, level: Int, kind: Kind) -> Bool {
  match kind {
    :inner(_) => @records[level + 1].any(
      member => member.jump is not none or @has_jump(level + 1, member.kind)
    )
    :counted(item, _) | :to_the_end(item) | :until(item, _, _) => @has_jump(level, item)
    :by_parity(_, even, odd) =>
      @has_jump(level, even) or (odd is some(other) and @has_jump(level, other))
    else => false
  }
}

// Small bytes make sensible sizes and offsets.
pub fn random_contents(edit rng: random.Rng) -> List<u8> {
  List.filled_by(1 + rng.below(48), _ => u8(rng.below(5)))
}

// The program's shortcuts are all over arrays, and each depends on what the items read. Random
// formats seldom isolate one such dependence, so these have each in turn, one and two records down.
pub fn small_arrays() -> List<Format> {
  var members = List<Member>(), found = List<Format>()
  for amount in [Amount.n, :p, :start, :here, :end] {
    members.push(Member { kind: :byte, window: amount })
    for window in [none, some(Amount.constant(4))] {
      members.push(Member { kind: :byte, window, jump: amount })
      members.push(Member { kind: :byte, window, condition: amount })
      members.push(Member { kind: :blob(amount, false), window })
      members.push(Member { kind: :counted(:byte, amount), window })
      members.push(Member { kind: :until(:byte, [], :amount(amount)), window })
      members.push(Member { kind: :by_parity(amount, :byte, :cstring), window })
    }
  }

  array = Member { kind: :counted(:inner(:p), :constant(2)) }
  for member in members {
    found.push(Format { records: [[array], [member]] })
    for window in [none, some(Amount.constant(5))] {
      found.push(Format { records: [[array], [Member { kind: :inner(:p), window }], [member]] })
    }
  }

  by_argument = Member { kind: :inner(:end), window: :constant(5) }
  found + [Format { records: [[array], [by_argument], [Member { kind: :blob(:p, false) }]] }]
}

// There's room here for both items of most of those arrays.
pub const small_file: [u8] = [1, 1, 2, 1, 0, 2, 1, 2, 1, 0, 1, 2, 0, 1, 0]

fn Amount.written(self) -> Text {
  match self {
    :constant(number) => "{number}"
    :n => "n"
    :p => "p"
    :start => "$start % {modulus}"
    :here => "$here % {modulus}"
    :end => "$end % {modulus}"
    :earlier(steps) => "{written_steps(steps)} % {modulus}"
    :matches(steps, operand) => "({written_steps(steps)} == {operand.written()})"
  }
}

fn written_steps(steps: [Step]) -> Text {
  parts = steps.map(step => match step {
    :member(name) => ".{name}"
    :item(index) => "[{index.written()}]"
  })

  parts.join("").trim_prefix(".")
}

fn Operand.written(self) -> Text {
  match self {
    :amount(amount) => amount.written()
    :text(bytes) => "\"{bytes.map(byte => "\\x{Int(byte).hex(2)}").join("")}\""
  }
}

fn Expected.written(self) -> Text {
  match self {
    :operand(operand) => operand.written()
    :value(steps) => written_steps(steps)
    :edge(name, steps) => "{name}({written_steps(steps)})"
    :checksum(name, from, to) => "{name}({from.written()}, {to.written()})"
  }
}

fn Kind.written(self, level: Int) -> Text {
  match self {
    :byte => "u8"
    :number(number) => {
      suffix = match number.is_big_endian {
        none => ""
        some(true) => "be"
        some(false) => "le"
      }

      "{number.letter.name}{8 * number.size}{suffix}"
    }
    :cstring => "cstring"
    :varint => "varint"
    :rest(is_text) => if is_text { "text" } else { "bytes" }
    :blob(size, is_text) => "{if is_text { "text" } else { "bytes" }}({size.written()})"
    :inner(argument) => "R{level + 1}({argument.written()})"
    :counted(item, count) => "{item.written(level)}[{count.written()}]"
    :to_the_end(item) => "{item.written(level)}[]"
    :until(item, members, last) =>
      "{item.written(level)}[until {written_steps(members)} == {last.written()}]"
    :by_parity(selector, even, odd) => {
      otherwise = odd.map(kind => ", else => {kind.written(level)}") else ""
      "choice {selector.written()} % 2 \{ 0 => {even.written(level)}{otherwise} }"
    }
  }
}

pub fn Format.written(self) -> Text {
  var text = "{if @is_big_endian { "endian big\n" } else { "" }}top: R0(2)\n"
  for level, members in @records {
    text.add("record R{level}(p) \{ n: u8")
    for index, member in members {
      text.add(", f{index}: {member.kind.written(level)}")
      if member.jump is some(offset) { text.add(" at {offset.written()}") }
      if member.window is some(size) { text.add(" within {size.written()}") }
      if member.condition is some(test) { text.add(" if {test.written()}") }
      if member.expected is some(expected) { text.add(" expect {expected.written()}") }
    }

    text.add(" }\n")
  }

  text
}
