// A plain version of the layout rules, written from README.md, for random formats. It lays out the
// whole file at once, takes no shortcuts, and calls none of the program's code.
import random

// Every record has a parameter p, and starts with a byte n.
type Amount = constant(Int) | n | p | here

pub type Letter = u | i | f

// With no `is_big_endian`, a number has its format's byte order.
pub data Number { letter: Letter, size: Int, is_big_endian: Bool? }

pub type Kind =
  | byte
  | number(Number)
  | cstring
  | varint
  | rest(is_text: Bool)
  | blob(Amount, is_text: Bool)
  | inner(Amount)
  | counted(Kind, Amount)
  | to_the_end(Kind)
  | until_zero
  | by_parity(even: Kind, odd: Kind)

data Member { kind: Kind, jump: Amount?, window: Amount?, condition: Amount? }

// Each record may contain the next one.
pub type Format { is_big_endian: Bool, records: List<List<Member>> }

const record_count = 3

fn random_amount(edit rng: random.Rng) -> Amount {
  match rng.below(8) {
    0..=2 => :constant(rng.below(7))
    3..=5 => :n
    6 => :p
    else => :here
  }
}

fn random_number(edit rng: random.Rng) -> Number {
  letter = Letter.all[rng.below(3)]
  Number {
    letter,
    size: if letter == :f { 4 << rng.below(2) } else { 1 + rng.below(2 + 6 * rng.below(2)) },
    is_big_endian: if rng.below(2) == 0 { rng.below(2) == 0 } else { none },
  }
}

fn random_kind(edit rng: random.Rng, may_nest: Bool, depth: Int = 0) -> Kind {
  match rng.below(if depth < 2 { 15 } else { 10 }) {
    0 | 1 => :byte
    2 => :number(random_number(edit rng))
    3 => if rng.below(3) == 0 { :varint } else { :cstring }
    4 => if rng.below(3) == 0 { :rest(rng.below(2) == 0) } else { :until_zero }
    5 => :blob(random_amount(edit rng), rng.below(2) == 0)
    6..=9 => if may_nest { :inner(random_amount(edit rng)) } else { :byte }
    10..=12 => :counted(random_kind(edit rng, may_nest, depth + 1), random_amount(edit rng))
    13 => :to_the_end(random_kind(edit rng, may_nest, depth + 1))
    else => :by_parity(
      random_kind(edit rng, may_nest, depth + 1),
      random_kind(edit rng, may_nest, depth + 1),
    )
  }
}

fn sometimes(edit rng: random.Rng) -> Amount? {
  if rng.below(5) == 0 { random_amount(edit rng) } else { none }
}

pub fn random_format(edit rng: random.Rng) -> Format {
  Format {
    is_big_endian: rng.below(2) == 0,
    records: List.filled_by(record_count, level => List.filled_by(1 + rng.below(3), _ => Member {
      kind: random_kind(edit rng, may_nest: level + 1 < record_count),
      jump: sometimes(edit rng),
      window: sometimes(edit rng),
      condition: sometimes(edit rng),
    })),
  }
}

// Small bytes make sensible sizes and offsets.
pub fn random_contents(edit rng: random.Rng) -> List<u8> {
  List.filled_by(1 + rng.below(48), _ => u8(rng.below(5)))
}

fn Amount.written(self) -> Text {
  match self {
    :constant(number) => "{number}"
    :n => "n"
    :p => "p"
    :here => "$here % 7"
  }
}

fn Kind.written(self, level: Int) -> Text {
  match self {
    :byte => "u8"
    :number(number) => {
      suffix = match number.is_big_endian {
        none => ""
        some(true) => "be"
        some(false) => "le"
      }

      "{number.letter.name}{8 * number.size}{suffix}"
    }
    :cstring => "cstring"
    :varint => "varint"
    :rest(is_text) => if is_text { "text" } else { "bytes" }
    :blob(size, is_text) => "{if is_text { "text" } else { "bytes" }}({size.written()})"
    :inner(argument) => "R{level + 1}({argument.written()})"
    :counted(item, count) => "{item.written(level)}[{count.written()}]"
    :to_the_end(item) => "{item.written(level)}[]"
    :until_zero => "u8[until == 0]"
    :by_parity(even, odd) =>
      "choice n % 2 \{ 0 => {even.written(level)}, else => {odd.written(level)} }"
  }
}

pub fn Format.written(self) -> Text {
  var text = "{if @is_big_endian { "endian big\n" } else { "" }}top: R0(2)\n"
  for level, members in @records {
    text.add("record R{level}(p) \{ n: u8")
    for index, member in members {
      text.add(", f{index}: {member.kind.written(level)}")
      if member.jump is some(offset) { text.add(" at {offset.written()}") }
      if member.window is some(size) { text.add(" within {size.written()}") }
      if member.condition is some(test) { text.add(" if {test.written()}") }
    }

    text.add(" }\n")
  }

  text
}

// The `within` of the field at `path`. In a damaged file, it may end past its room.
pub data Window { path: Text, start: Int, end: Int }

// `windows` are those that it lies in, and the nearest is last.
pub data Value { path: Text, kind: Kind, start: Int, end: Int, windows: List<Window> }

// `outline` has a line for each field of any kind, and for each piece of damage. `overruns` has the
// paths of the values that run past one of their windows.
pub data Model {
  contents: List<u8>,
  values: List<Value> = [],
  outline: List<Text> = [],
  counts: Map<Text, Int> = Map(),
  is_damaged: Bool = false,
  windows: List<Window> = [],
  open_windows: List<Window> = [],
  overruns: List<Text> = [],
}

data Known { level: Int, n: Int?, p: Int, here: Int? }

fn Known.value(self, amount: Amount) -> Int? {
  match amount {
    :constant(number) => number
    :n => @n
    :p => @p
    :here => (try @here) % 7
  }
}

// Whether all that the kind depends on could be read.
fn Known.settles(self, kind: Kind) -> Bool {
  match kind {
    :byte | :number(_) | :cstring | :varint | :rest(_) | :until_zero => true
    :blob(amount, _) | :inner(amount) => @value(amount) is not none
    :counted(item, count) => @value(count) is not none and @settles(item)
    :to_the_end(item) => @settles(item)
    :by_parity(even, odd) => @n is some(n) and @settles(if n % 2 == 0 { even } else { odd })
  }
}

pub fn Format.lay_over(self, contents: [u8]) -> Model {
  var model = Model { contents }
  _ = model.record(self, 0, 2, "top", 0, contents.size)
  model
}

// These all return where the field ends, or none if damage hides that.

fn Model.damage(edit self, path: Str) -> Int? {
  @is_damaged = true
  @outline.push("{path} is damaged")
  none
}

fn Model.overrun(edit self, path: Str, end: Int) -> Int? {
  if @open_windows.any(window => window.end < end) { @overruns.push(path) }
  @damage(path)
}

pub fn extent(path: Str, start: Int, size: Int) -> Text { "{path} has {size} bytes at {start}" }

fn Model.value(edit self, path: Str, kind: Kind, start: Int, size: Int, limit: Int) -> Int? {
  if start + size > limit { return @overrun(path, start + size) }
  @values.push(Value { path, kind, start, end: start + size, windows: @open_windows })
  @outline.push(extent(path, start, size))
  start + size
}

fn Model.record(
  edit self,
  format: Format,
  level: Int,
  p: Int,
  path: Str,
  start: Int,
  limit: Int,
) -> Int? {
  @outline.push("{path} starts at {start}")
  var here = @value("{path}.n", :byte, start, 1, limit)
  n = here.map(_ => Int(@contents[start]))
  for index, member in format.records[level] {
    if member.jump is none and here is none { continue }
    known = Known { level, n, p, here }
    if member.condition is some(test) and known.value(test) == 0 { continue }
    around = @open_windows
    if member.jump is not none { @open_windows.clear() }
    end = @member(format, known, member, "{path}.f{index}", limit)
    @open_windows = around
    if member.jump is none { here = end }
  }

  here
}

fn Model.member(
  edit self,
  format: Format,
  known: Known,
  member: Member,
  path: Str,
  outer_limit: Int,
) -> Int? {
  is_unknown = [member.jump, member.window, member.condition].any(
    amount => amount is some(it) and known.value(it) is none
  )
  if is_unknown or not known.settles(member.kind) { return @damage(path) }
  start = try (if member.jump is some(offset) { known.value(offset) } else { known.here })
  if start > @contents.size { return @damage(path) }
  limit = if member.jump is none { outer_limit } else { @contents.size }
  window = member.window else return @kind(format, known, member.kind, path, start, limit)

  end = start + (try known.value(window))
  @windows.push(Window { path, start, end })
  @open_windows.push(Window { path, start, end })
  first_line = @outline.size
  _ = @kind(format, known, member.kind, path, start, min(end, limit))
  is_placed = @outline[first_line] != "{path} is damaged"
  if is_placed { @outline.push("{path} has a window up to {end}") }
  if end <= limit { end } else if is_placed { @damage(path) } else { none }
}

fn Model.kind(
  edit self,
  format: Format,
  known: Known,
  kind: Kind,
  path: Str,
  start: Int,
  limit: Int,
) -> Int? {
  match kind {
    :byte => @value(path, kind, start, 1, limit)
    :number(number) => @value(path, kind, start, number.size, limit)
    :cstring => @value(path, kind, start, @contents[start..].find_or_end(0) + 1, limit)
    :varint => match @contents[start..].first_items(10).find_where(byte => byte < 0x80) {
      some(last) => @value(path, kind, start, last + 1, limit)
      none => @overrun(path, limit + 1)
    }
    :rest(_) => @value(path, kind, start, limit - start, limit)
    :blob(size, _) => @value(path, kind, start, try known.value(size), limit)
    :inner(argument) =>
      @record(format, known.level + 1, try known.value(argument), path, start, limit)
    :by_parity(even, odd) =>
      @kind(format, known, if (try known.n) % 2 == 0 { even } else { odd }, path, start, limit)
    :counted(item, amount) => {
      count = try known.value(amount)
      @outline.push("{path} starts at {start}")
      @counts[path] = count
      var at = start
      for index in 0..count {
        at = try @item(format, known, item, "{path}[{index}]", at, limit)
      }

      at
    }
    :to_the_end(_) | :until_zero => {
      @outline.push("{path} starts at {start}")
      item: Kind = if kind is :to_the_end(given) { given } else { :byte }
      var at = start, index = 0
      while (if kind is :until_zero { index == 0 or @contents[at - 1] != 0 } else { at < limit }) {
        at = try @item(format, known, item, "{path}[{index}]", at, limit)
        index += 1
      }

      at
    }
  }
}

fn Model.item(
  edit self,
  format: Format,
  known: Known,
  kind: Kind,
  path: Str,
  start: Int,
  limit: Int,
) -> Int? {
  end = try @kind(format, known, kind, path, start, limit)
  if end == start { @damage(path) } else { end }
}

// Returns the paths of the values that own a byte, sorted.
pub fn Model.owners(self, offset: Int) -> List<Text> {
  @values.filter(value => value.start <= offset < value.end).map(value => value.path).sorted()
}

// An array's count matters even if damage hides its last items.
pub fn Model.has_layout_of(self, other: Model) -> Bool {
  @outline == other.outline
    and @counts.all((path, count) => not other.counts.has(path) or other.counts.get(path) == count)
}

// What the bytes of a value mean

pub table Float | shown: Str | narrow_bits: u64 | wide_bits: u64 {
  zero          | "0"        | 0                | 0
  tenth         | "0.1"      | 0x3dcc_cccd      | 0x3fb9_9999_9999_999a
  negative      | "-1.5"     | 0xbfc0_0000      | 0xbff8_0000_0000_0000
  infinite      | "Infinity" | 0x7f80_0000      | 0x7ff0_0000_0000_0000
}

pub fn Format.float_bytes(self, number: Number, float: Float) -> List<u8> {
  bits = if number.size == 4 { float.narrow_bits } else { float.wide_bits }
  @in_order(number, List.filled_by(number.size, place => u8.wrap(bits >> (8 * place))))
}

// Turns a number's stored bytes into ones that begin with the lowest, or back.
fn Format.in_order(self, number: Number, bytes: [u8]) -> List<u8> {
  if number.is_big_endian else @is_big_endian { bytes.reversed() } else { copy bytes }
}

fn Format.whole_number(self, kind: Kind, bytes: [u8]) -> i128? {
  match kind {
    :byte => i128(bytes[0])
    :varint => from_digits(bytes, 128)
    :number(number) if number.letter != :f => {
      unsigned = from_digits(@in_order(number, bytes), 256)
      count = i128(1) << (8 * number.size)
      if number.letter == :i and 2 * unsigned >= count { unsigned - count } else { unsigned }
    }
    else => none
  }
}

fn from_digits(digits: [u8], base: i128) -> i128 {
  lowest = digits.first() else return 0
  i128(lowest) % base + base * from_digits(digits[1..], base)
}

// Returns a value as `get` prints it, or none for a float that isn't in the table. The random files
// have no printable bytes.
pub fn Format.shown(self, kind: Kind, bytes: [u8]) -> Text? {
  if @whole_number(kind, bytes) is some(whole) { return whole.text() }
  if kind is :number(number) {
    return (try Float.all.first_where(float => @float_bytes(number, float) == bytes)).shown
  }

  prefix = if kind.is_text() { "\\x" } else { "" }
  kind.content(bytes).map(byte => "{prefix}{Int(byte).hex(2)}").join("")
}

fn Kind.is_text(self) -> Bool { self is :cstring | :rest(true) | :blob(_, true) }

fn Kind.content(self, bytes: [u8]) -> List<u8> {
  var kept = copy bytes
  while @is_text() and kept.last() == 0 { _ = kept.pop() }
  kept
}
