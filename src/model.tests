// A plain version of the layout rules, written from README.md, for random formats. It lays out the
// whole file at once, takes no shortcuts, and calls none of the program's code.
import random

// Every record has a parameter p, and starts with a byte n.
type Amount = constant(Int) | n | p | here

pub type Kind =
  | byte
  | word
  | cstring
  | varint
  | rest
  | blob(Amount)
  | inner(Amount)
  | counted(Kind, Amount)
  | to_the_end(Kind)
  | until_zero
  | by_parity(even: Kind, odd: Kind)

data Member { kind: Kind, jump: Amount?, window: Amount?, condition: Amount? }

// Each record may contain the next one.
pub type Format { records: List<List<Member>> }

const record_count = 3

fn random_amount(edit rng: random.Rng) -> Amount {
  match rng.below(8) {
    0..=2 => :constant(rng.below(7))
    3..=5 => :n
    6 => :p
    else => :here
  }
}

fn random_kind(edit rng: random.Rng, may_nest: Bool, depth: Int = 0) -> Kind {
  match rng.below(if depth < 2 { 15 } else { 10 }) {
    0 | 1 => :byte
    2 => :word
    3 => if rng.below(3) == 0 { :varint } else { :cstring }
    4 => if rng.below(3) == 0 { :rest } else { :until_zero }
    5 => :blob(random_amount(edit rng))
    6..=9 => if may_nest { :inner(random_amount(edit rng)) } else { :byte }
    10..=12 => :counted(random_kind(edit rng, may_nest, depth + 1), random_amount(edit rng))
    13 => :to_the_end(random_kind(edit rng, may_nest, depth + 1))
    else => :by_parity(
      random_kind(edit rng, may_nest, depth + 1),
      random_kind(edit rng, may_nest, depth + 1),
    )
  }
}

fn sometimes(edit rng: random.Rng) -> Amount? {
  if rng.below(5) == 0 { random_amount(edit rng) } else { none }
}

pub fn random_format(edit rng: random.Rng) -> Format {
  Format {
    records: List.filled_by(record_count, level => List.filled_by(1 + rng.below(3), _ => Member {
      kind: random_kind(edit rng, may_nest: level + 1 < record_count),
      jump: sometimes(edit rng),
      window: sometimes(edit rng),
      condition: sometimes(edit rng),
    })),
  }
}

// Small bytes make sensible sizes and offsets.
pub fn random_contents(edit rng: random.Rng) -> List<u8> {
  List.filled_by(1 + rng.below(48), _ => u8(rng.below(5)))
}

fn Amount.written(self) -> Text {
  match self {
    :constant(number) => "{number}"
    :n => "n"
    :p => "p"
    :here => "$here % 7"
  }
}

fn Kind.written(self, level: Int) -> Text {
  match self {
    :byte => "u8"
    :word => "u16"
    :cstring => "cstring"
    :varint => "varint"
    :rest => "bytes"
    :blob(size) => "bytes({size.written()})"
    :inner(argument) => "R{level + 1}({argument.written()})"
    :counted(item, count) => "{item.written(level)}[{count.written()}]"
    :to_the_end(item) => "{item.written(level)}[]"
    :until_zero => "u8[until == 0]"
    :by_parity(even, odd) =>
      "choice n % 2 \{ 0 => {even.written(level)}, else => {odd.written(level)} }"
  }
}

pub fn Format.written(self) -> Text {
  var text = "top: R0(2)\n"
  for level, members in @records {
    text.add("record R{level}(p) \{ n: u8")
    for index, member in members {
      text.add(", f{index}: {member.kind.written(level)}")
      if member.jump is some(offset) { text.add(" at {offset.written()}") }
      if member.window is some(size) { text.add(" within {size.written()}") }
      if member.condition is some(test) { text.add(" if {test.written()}") }
    }

    text.add(" }\n")
  }

  text
}

// The `within` of the field at `path`. In a damaged file, it may end past its room.
pub data Window { path: Text, start: Int, end: Int }

// `windows` are those that it lies in, and the nearest is last.
pub data Value { path: Text, kind: Kind, start: Int, end: Int, windows: List<Window> }

// `outline` has a line for each field of any kind, and for each piece of damage. `overruns` has the
// paths of the values that run past one of their windows.
pub data Model {
  contents: List<u8>,
  values: List<Value> = [],
  outline: List<Text> = [],
  counts: Map<Text, Int> = Map(),
  is_damaged: Bool = false,
  windows: List<Window> = [],
  open_windows: List<Window> = [],
  overruns: List<Text> = [],
}

data Known { level: Int, n: Int?, p: Int, here: Int? }

fn Known.value(self, amount: Amount) -> Int? {
  match amount {
    :constant(number) => number
    :n => @n
    :p => @p
    :here => (try @here) % 7
  }
}

// Whether all that the kind depends on could be read.
fn Known.settles(self, kind: Kind) -> Bool {
  match kind {
    :byte | :word | :cstring | :varint | :rest | :until_zero => true
    :blob(amount) | :inner(amount) => @value(amount) is not none
    :counted(item, count) => @value(count) is not none and @settles(item)
    :to_the_end(item) => @settles(item)
    :by_parity(even, odd) => @n is some(n) and @settles(if n % 2 == 0 { even } else { odd })
  }
}

pub fn Format.lay_over(self, contents: [u8]) -> Model {
  var model = Model { contents }
  _ = model.record(self, 0, 2, "top", 0, contents.size)
  model
}

// These all return where the field ends, or none if damage hides that.

fn Model.damage(edit self, path: Str) -> Int? {
  @is_damaged = true
  @outline.push("{path} is damaged")
  none
}

fn Model.overrun(edit self, path: Str, end: Int) -> Int? {
  if @open_windows.any(window => window.end < end) { @overruns.push(path) }
  @damage(path)
}

fn extent(path: Str, start: Int, size: Int) -> Text { "{path} has {size} bytes at {start}" }

fn Model.value(edit self, path: Str, kind: Kind, start: Int, size: Int, limit: Int) -> Int? {
  if start + size > limit { return @overrun(path, start + size) }
  @values.push(Value { path, kind, start, end: start + size, windows: @open_windows })
  @outline.push(extent(path, start, size))
  start + size
}

fn Model.record(
  edit self,
  format: Format,
  level: Int,
  p: Int,
  path: Str,
  start: Int,
  limit: Int,
) -> Int? {
  @outline.push("{path} starts at {start}")
  var here = @value("{path}.n", :byte, start, 1, limit)
  n = here.map(_ => Int(@contents[start]))
  for index, member in format.records[level] {
    if member.jump is none and here is none { continue }
    known = Known { level, n, p, here }
    if member.condition is some(test) and known.value(test) == 0 { continue }
    around = @open_windows
    if member.jump is not none { @open_windows.clear() }
    end = @member(format, known, member, "{path}.f{index}", limit)
    @open_windows = around
    if member.jump is none { here = end }
  }

  here
}

fn Model.member(
  edit self,
  format: Format,
  known: Known,
  member: Member,
  path: Str,
  outer_limit: Int,
) -> Int? {
  is_unknown = [member.jump, member.window, member.condition].any(
    amount => amount is some(it) and known.value(it) is none
  )
  if is_unknown or not known.settles(member.kind) { return @damage(path) }
  start = try (if member.jump is some(offset) { known.value(offset) } else { known.here })
  if start > @contents.size { return @damage(path) }
  limit = if member.jump is none { outer_limit } else { @contents.size }
  window = member.window else return @kind(format, known, member.kind, path, start, limit)

  end = start + (try known.value(window))
  @windows.push(Window { path, start, end })
  @open_windows.push(Window { path, start, end })
  first_line = @outline.size
  _ = @kind(format, known, member.kind, path, start, min(end, limit))
  is_placed = @outline[first_line] != "{path} is damaged"
  if is_placed { @outline.push("{path} has a window up to {end}") }
  if end <= limit { end } else if is_placed { @damage(path) } else { none }
}

fn Model.kind(
  edit self,
  format: Format,
  known: Known,
  kind: Kind,
  path: Str,
  start: Int,
  limit: Int,
) -> Int? {
  match kind {
    :byte => @value(path, kind, start, 1, limit)
    :word => @value(path, kind, start, 2, limit)
    :cstring => @value(path, kind, start, @contents[start..].find_or_end(0) + 1, limit)
    :varint => match @contents[start..].first_items(10).find_where(byte => byte < 0x80) {
      some(last) => @value(path, kind, start, last + 1, limit)
      none => @overrun(path, limit + 1)
    }
    :rest => @value(path, kind, start, limit - start, limit)
    :blob(size) => @value(path, kind, start, try known.value(size), limit)
    :inner(argument) =>
      @record(format, known.level + 1, try known.value(argument), path, start, limit)
    :by_parity(even, odd) =>
      @kind(format, known, if (try known.n) % 2 == 0 { even } else { odd }, path, start, limit)
    :counted(item, amount) => {
      count = try known.value(amount)
      @outline.push("{path} starts at {start}")
      @counts[path] = count
      var at = start
      for index in 0..count {
        at = try @item(format, known, item, "{path}[{index}]", at, limit)
      }

      at
    }
    :to_the_end(_) | :until_zero => {
      @outline.push("{path} starts at {start}")
      item: Kind = if kind is :to_the_end(given) { given } else { :byte }
      var at = start, index = 0
      while (if kind is :until_zero { index == 0 or @contents[at - 1] != 0 } else { at < limit }) {
        at = try @item(format, known, item, "{path}[{index}]", at, limit)
        index += 1
      }

      at
    }
  }
}

fn Model.item(
  edit self,
  format: Format,
  known: Known,
  kind: Kind,
  path: Str,
  start: Int,
  limit: Int,
) -> Int? {
  end = try @kind(format, known, kind, path, start, limit)
  if end == start { @damage(path) } else { end }
}

// Returns the paths of the values that own a byte, sorted.
pub fn Model.owners(self, offset: Int) -> List<Text> {
  @values.filter(value => value.start <= offset < value.end).map(value => value.path).sorted()
}

// An array's count matters even if damage hides its last items.
pub fn Model.has_layout_of(self, other: Model) -> Bool {
  @outline == other.outline
    and @counts.all((path, count) => not other.counts.has(path) or other.counts.get(path) == count)
}

// Edits of a cstring or a varint

// A new value for `target`, as it's typed and as it's stored.
pub data Change { format: Format, before: Model, target: Value, typed: Text, bytes: List<u8> }

// Draws formats and files until one has a cstring or a varint whose change is wanted.
pub fn random_change(edit rng: random.Rng, is_wanted: fn(Change) -> Bool) -> Change {
  loop {
    format = random_format(edit rng)

    // A few high bytes make varints of several bytes.
    contents = random_contents(edit rng).map(byte => if rng.below(8) == 0 { 0x80 } else { byte })
    before = format.lay_over(contents)
    targets = before.values.filter(value => value.kind is :cstring | :varint)
    target = rng.choice(targets) else continue
    (typed, bytes) = random_value(edit rng, target.kind)
    change = Change { format, before, target, typed, bytes }
    if is_wanted(change) { return change }
  }
}

fn random_value(edit rng: random.Rng, kind: Kind) -> (Text, List<u8>) {
  size = 1 + rng.below(5)
  small = u8(1 + rng.below(4))
  if kind is :cstring {
    ("\\x0{small}".repeat(size - 1), List.filled(size - 1, small) + [0])
  } else {
    ("{Int(small) << (7 * (size - 1))}", List.filled(size - 1, u8(0x80)) + [small])
  }
}

pub fn Change.end(self) -> Int { @target.start + @bytes.size }

pub fn Change.has_own_window(self) -> Bool { @target.windows.last()?.path == @target.path }

// A value with its own window can't make the file grow.
pub fn Change.fits(self) -> Bool {
  @target.windows.all(window => @end() <= window.end)
    and not (@has_own_window() and @end() > @before.contents.size)
}

// Returns the file with the new value's bytes written over those that were there.
pub fn Change.in_place(self) -> List<u8> {
  concat([@before.contents[..@target.start], @bytes, @before.contents[@end()..]])
}

// Returns the file with the new value's bytes in place of the old value's.
pub fn Change.shifted(self) -> List<u8> {
  concat([@before.contents[..@target.start], @bytes, @before.contents[@target.end..]])
}

// Whether any further bytes that the new value takes are in the file, and belong to no field.
pub fn Change.takes_free_bytes(self) -> Bool {
  for offset in @target.end..@end() {
    if offset >= @before.contents.size or not @before.owners(offset).is_empty() { return false }
  }

  true
}

// Whether these contents are laid out as the old ones were, but for the value's own size.
pub fn Change.keeps_layout(self, contents: [u8]) -> Bool {
  old_line = extent(@target.path, @target.start, @target.end - @target.start)
  new_line = extent(@target.path, @target.start, @bytes.size)
  outline = @before.outline.map(line => if line == old_line { new_line } else { line })
  @format.lay_over(contents).has_layout_of(Model { ..@before, outline })
}

pub fn Change.is_harmless_in_place(self) -> Bool {
  @takes_free_bytes() and @keeps_layout(@in_place())
}

// Whether a value that fits, once it was forced, would end past a window that it had or then has.
pub fn Change.loses_room(self) -> Bool {
  contents = if @has_own_window() or @is_harmless_in_place() { @in_place() } else { @shifted() }
  after = @format.lay_over(contents)
  var windows = after.windows.filter(
    window => @target.windows.any(was => was.path == window.path and was.start == window.start)
  )
  for value in after.values {
    if value.path == @target.path and value.start == @target.start { windows += value.windows }
  }

  after.overruns.has(@target.path) or windows.any(window => window.end < @end())
}
