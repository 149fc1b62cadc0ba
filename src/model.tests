// A plain version of the layout rules, written from README.md, for random formats. It lays out the
// whole file at once, takes no shortcuts, and calls none of the program's code.
import ./formats { Amount, Expected, Format, Kind, Member, Number, Operand, Step, modulus }

// The `within` of the field at `path`. In a damaged file, it may end past its room.
pub data Window { path: Text, start: Int, end: Int }

// `windows` are those that it lies in, and the nearest is last.
pub data Value { path: Text, kind: Kind, start: Int, end: Int, windows: List<Window> }

// A damaged field whose start is known, and the end of its room.
pub data Stump { path: Text, start: Int, end: Int }

// `outline` has a line for each field of any kind, and for each piece of damage. `overruns` has the
// paths of the values that run past one of their windows.
pub data Model {
  format: Format,
  contents: List<u8>,
  values: List<Value> = [],
  outline: List<Text> = [],
  counts: Map<Text, Int> = Map(),
  is_damaged: Bool = false,
  windows: List<Window> = [],
  open_windows: List<Window> = [],
  overruns: List<Text> = [],
  stumps: List<Stump> = [],
  starts: Map<Text, Int> = Map(),
  ends: Map<Text, Int> = Map(),
  expectations: Map<Text, (Known, Expected)> = Map(),
}

// The record that's being laid out. `here` is none once damage has hidden it.
pub data Known { level: Int, path: Text, p: Int, start: Int, here: Int?, limit: Int }

// These all return none if something that they depend on can't be read.

fn Model.amount(self, known: Known, amount: Amount) -> Int? {
  match amount {
    :constant(number) => number
    :n => if known.start < known.limit { Int(@contents[known.start]) } else { none }
    :p => known.p
    :start => known.start % modulus
    :here => (try known.here) % modulus
    :end => known.limit % modulus
    :earlier(steps) => {
      :number(number) = try @meaning(known, known.path, steps) else return none
      Int(number.floor_mod(modulus))
    }
    :matches(steps, operand) =>
      Int(is_equal(try @meaning(known, known.path, steps), try @operand(known, operand)))
  }
}

// What's `padded` is a `text`, without the NULs that end it.
pub type Meaning = number(i128) | text(List<u8>) | padded(List<u8>)

fn is_equal(field: Meaning, operand: Meaning) -> Bool {
  (:padded(held), :text(quoted)) = (field, operand) else return field == operand
  quoted.starts_with(held) and quoted[held.size..].all(byte => byte == 0)
}

pub fn Model.operand(self, known: Known, operand: Operand) -> Meaning? {
  match operand {
    :amount(amount) => :number(try @amount(known, amount))
    :text(bytes) => :text(bytes)
  }
}

pub fn Model.path_after(self, known: Known, from: Str, steps: [Step]) -> Text? {
  var path = copy from
  for step in steps {
    match step {
      :member(name) => path.add(".{name}")
      :item(index) => path.add("[{try @amount(known, index)}]")
    }
  }

  path
}

// Looks a value up by its path, among those that have been laid out.
pub fn Model.meaning(self, known: Known, from: Str, steps: [Step]) -> Meaning? {
  path = try @path_after(known, from, steps)
  found = try @values.last_where(value => value.path == path)
  bytes = @contents[found.start..found.end]
  if found.kind is :rest(true) | :blob(_, true) { return :padded(content(found.kind, bytes)) }
  if not found.kind.is_number() { return :text(content(found.kind, bytes)) }
  :number(try whole_number(@format, found.kind, bytes))
}

// Whether all that the kind depends on could be read.
fn Model.settles(self, known: Known, kind: Kind) -> Bool {
  match kind {
    :byte | :number(_) | :cstring | :varint | :rest(_) => true
    :blob(amount, _) | :inner(amount) => @amount(known, amount) is not none
    :counted(item, count) => @amount(known, count) is not none and @settles(known, item)
    :to_the_end(item) => @settles(known, item)
    :until(item, _, last) => @operand(known, last) is not none and @settles(known, item)
    :by_parity(selector, even, odd) =>
      @arm(known, selector, even, odd) is some(arm) and @settles(known, arm)
  }
}

fn Model.arm(self, known: Known, selector: Amount, even: Kind, odd: Kind?) -> Kind? {
  if (try @amount(known, selector)) % 2 == 0 { even } else { odd }
}

pub fn lay_over(format: Format, contents: [u8]) -> Model {
  var model = Model { format, contents }
  _ = model.record(0, 2, "top", 0, contents.size)
  model
}

// These all return where the field ends, or none if damage hides that.

fn Model.damage(edit self, path: Str) -> Int? {
  @is_damaged = true
  @outline.push("{path} is damaged")
  none
}

fn Model.overrun(edit self, path: Str, end: Int) -> Int? {
  if @open_windows.any(window => window.end < end) { @overruns.push(path) }
  @damage(path)
}

pub fn extent(path: Str, start: Int, size: Int) -> Text { "{path} has {size} bytes at {start}" }

fn Model.value(edit self, path: Str, kind: Kind, start: Int, size: Int, limit: Int) -> Int? {
  if start + size > limit { return @overrun(path, start + size) }
  @values.push(Value { path, kind, start, end: start + size, windows: @open_windows })
  @outline.push(extent(path, start, size))
  start + size
}

fn Model.record(edit self, level: Int, p: Int, path: Str, start: Int, limit: Int) -> Int? {
  @outline.push("{path} starts at {start}")
  var here = @value("{path}.n", :byte, start, 1, limit)
  @starts["{path}.n"] = start
  if here is some(at) { @ends["{path}.n"] = at }
  for index, member in copy @format.records[level] {
    if member.jump is none and here is none { continue }
    known = Known { level, path, p, start, here, limit }
    if member.condition is some(test) and @amount(known, test) == 0 { continue }
    around = @open_windows
    if member.jump is not none { @open_windows.clear() }
    first_line = @outline.size
    end = @member(known, member, "{path}.f{index}")
    if end is some(at) { @ends["{path}.f{index}"] = at }
    if member.expected is some(expected) { @expectations["{path}.f{index}"] = (known, expected) }
    begins = if member.jump is some(offset) { @amount(known, offset) } else { here }
    window = if member.window is some(size) { @amount(known, size) } else { none }
    @note_if_unplaced(first_line, "{path}.f{index}", [
      begins,
      window,
      @stated_size(known, member.kind),
    ])

    if begins is some(at) {
      room_end = if member.jump is none { limit } else { @contents.size }
      @note_if_damaged(
        first_line,
        "{path}.f{index}",
        at,
        min(room_end, at + (window else room_end)),
      )
    }

    @open_windows = around
    if member.jump is none { here = end }
  }

  here
}

// A field that can't be placed still has as much of a start, a window and a size as can be read.
fn Model.note_if_unplaced(edit self, first_line: Size, path: Str, stated: [Int?]) {
  if @outline[first_line] != "{path} is damaged" { return }
  @outline.push("{path} should have {stated.map(part => part?.text() else "?")}")
}

// A field's own damage is in its first line or its last.
fn Model.note_if_damaged(edit self, first_line: Size, path: Str, start: Int, end: Int) {
  line = "{path} is damaged"
  if @outline[first_line] == line or @outline.last() == line {
    @stumps.push(Stump { path, start, end })
  }
}

fn Model.stated_size(self, known: Known, kind: Kind) -> Int? {
  match kind {
    :byte => 1
    :number(number) => number.size
    :blob(amount, _) | :counted(_, amount) => @amount(known, amount)
    :by_parity(selector, even, odd) => @stated_size(known, try @arm(known, selector, even, odd))
    :cstring | :varint | :rest(_) | :inner(_) | :to_the_end(_) | :until(..) => none
  }
}

fn Model.member(edit self, known: Known, member: Member, path: Str) -> Int? {
  is_unknown = [member.jump, member.window, member.condition].any(
    amount => amount is some(it) and @amount(known, it) is none
  )
  if is_unknown { return @damage(path) }
  start = try (if member.jump is some(offset) { @amount(known, offset) } else { known.here })
  if start > @contents.size { return @damage(path) }
  limit = if member.jump is none { known.limit } else { @contents.size }
  window = member.window else return @kind(known, member.kind, path, start, limit)

  end = start + (try @amount(known, window))
  @windows.push(Window { path, start, end })
  @open_windows.push(Window { path, start, end })
  first_line = @outline.size
  _ = @kind(known, member.kind, path, start, min(end, limit))
  is_placed = @outline[first_line] != "{path} is damaged"
  if is_placed { @outline.push("{path} has a window up to {end}") }
  if end <= limit { end } else if is_placed { @damage(path) } else { none }
}

fn Model.kind(edit self, known: Known, kind: Kind, path: Str, start: Int, limit: Int) -> Int? {
  if not @settles(known, kind) { return @damage(path) }
  @starts[path] = start
  match kind {
    :byte => @value(path, kind, start, 1, limit)
    :number(number) => @value(path, kind, start, number.size, limit)
    :cstring => @value(path, kind, start, @contents[start..].find_or_end(0) + 1, limit)
    :varint => match @contents[start..].first_items(10).find_where(byte => byte < 0x80) {
      some(last) => @value(path, kind, start, last + 1, limit)
      none => @overrun(path, limit + 1)
    }
    :rest(_) => @value(path, kind, start, limit - start, limit)
    :blob(size, _) => @value(path, kind, start, try @amount(known, size), limit)
    :inner(argument) => @record(known.level + 1, try @amount(known, argument), path, start, limit)
    :by_parity(selector, even, odd) =>
      @kind(known, try @arm(known, selector, even, odd), path, start, limit)
    :counted(item, amount) => {
      count = try @amount(known, amount)
      @outline.push("{path} starts at {start}")
      @counts[path] = count
      var at = start
      for index in 0..count { at = try @item(known, item, "{path}[{index}]", at, limit) }
      at
    }
    :to_the_end(item) | :until(item, _, _) => {
      @outline.push("{path} starts at {start}")
      var at = start, index = 0
      while kind is :until(..) or at < limit {
        item_path = "{path}[{index}]"
        item_start = at
        at = try @item(known, item, item_path, at, limit)
        index += 1
        if kind is :until(_, members, last) {
          meaning = @meaning(known, item_path, members) else {
            @stumps.push(Stump { path: item_path, start: item_start, end: limit })
            return @damage(item_path)
          }

          if is_equal(meaning, try @operand(known, last)) { break }
        }
      }

      at
    }
  }
}

fn Model.item(edit self, known: Known, kind: Kind, path: Str, start: Int, limit: Int) -> Int? {
  first_line = @outline.size
  end = @kind(known, kind, path, start, limit)
  if end is some(at) { @ends[path] = at }
  @note_if_unplaced(first_line, path, [start, @stated_size(known, kind)])
  if end == start { _ = @damage(path) }
  @note_if_damaged(first_line, path, start, limit)
  if end == start { none } else { end }
}

// Returns the paths of the values that own a byte, sorted.
pub fn Model.owners(self, offset: Int) -> List<Text> {
  @values.filter(value => value.start <= offset < value.end).map(value => value.path).sorted()
}

// Whether the value at `path` has to leave this byte to a damaged field.
pub fn Model.is_reserved(self, offset: Int, path: Str) -> Bool {
  @stumps.any(stump => {
    has_value = ["{stump.path}.", "{stump.path}["].any(above => "{path}.".starts_with(above))
    stump.start <= offset < stump.end and not has_value
  })
}

// An array's count matters even if damage hides its last items.
pub fn Model.has_layout_of(self, other: Model) -> Bool {
  @outline == other.outline
    and @counts.all((path, count) => not other.counts.has(path) or other.counts.get(path) == count)
}

// What the bytes of a value mean

pub table Float | shown: Str | narrow_bits: u64 | wide_bits: u64 {
  zero          | "0"        | 0                | 0
  tenth         | "0.1"      | 0x3dcc_cccd      | 0x3fb9_9999_9999_999a
  negative      | "-1.5"     | 0xbfc0_0000      | 0xbff8_0000_0000_0000
  infinite      | "Infinity" | 0x7f80_0000      | 0x7ff0_0000_0000_0000
}

pub fn float_bytes(format: Format, number: Number, float: Float) -> List<u8> {
  bits = if number.size == 4 { float.narrow_bits } else { float.wide_bits }
  in_order(format, number, List.filled_by(number.size, place => u8.wrap(bits >> (8 * place))))
}

// Turns a number's stored bytes into ones that begin with the lowest, or back.
fn in_order(format: Format, number: Number, bytes: [u8]) -> List<u8> {
  if number.is_big_endian else format.is_big_endian { bytes.reversed() } else { copy bytes }
}

fn whole_number(format: Format, kind: Kind, bytes: [u8]) -> i128? {
  match kind {
    :byte => i128(bytes[0])
    :varint => from_digits(bytes, 128)
    :number(number) if number.letter != :f => {
      unsigned = from_digits(in_order(format, number, bytes), 256)
      count = i128(1) << (8 * number.size)
      if number.letter == :i and 2 * unsigned >= count { unsigned - count } else { unsigned }
    }
    else => none
  }
}

fn from_digits(digits: [u8], base: i128) -> i128 {
  lowest = digits.first() else return 0
  i128(lowest) % base + base * from_digits(digits[1..], base)
}

// Returns a value as `get` prints it, or none for a float that isn't in the table. The random files
// have no printable bytes.
pub fn shown(format: Format, kind: Kind, bytes: [u8]) -> Text? {
  if whole_number(format, kind, bytes) is some(whole) { return whole.text() }
  if kind is :number(number) {
    return (try Float.all.first_where(float => float_bytes(format, number, float) == bytes)).shown
  }

  prefix = if kind.is_text() { "\\x" } else { "" }
  content(kind, bytes).map(byte => "{prefix}{Int(byte).hex(2)}").join("")
}

fn content(kind: Kind, bytes: [u8]) -> List<u8> {
  var kept = copy bytes
  while kind.is_text() and kept.last() == 0 { _ = kept.pop() }
  kept
}
