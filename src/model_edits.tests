// A plain version of the rules for edits, written from README.md and NOTES.md.
import random
import ./formats { Format, random_contents, random_format }
import ./model { Float, Model, Value, extent }

// A new value for `target`, as it's typed and as it's stored.
pub data Change { format: Format, before: Model, target: Value, typed: Text, bytes: List<u8> }

pub type Targets = varying_sizes | fixed_sizes

// Draws formats and files until one has a value whose change is wanted.
pub fn random_change(
  edit rng: random.Rng,
  among: Targets,
  is_wanted: fn(Change) -> Bool,
  has_expectations: Bool = false,
) -> Change {
  loop {
    format = if has_expectations {
      formats.random_expecting_format(edit rng)
    } else {
      random_format(edit rng)
    }

    // A few high bytes make varints of several bytes.
    contents = random_contents(edit rng).map(byte => if rng.below(8) == 0 { 0x80 } else { byte })
    before = model.lay_over(format, contents)
    targets =
      before.values.filter(value => (value.kind is :cstring | :varint) == (among == :varying_sizes))
    target = rng.choice(targets) else continue
    var bytes = random_bytes(edit rng, format, target)
    while is_padded(before, target) and bytes.size < target.end - target.start {
      bytes[bytes.size - 1] += 0x80
      bytes.push(0)
    }

    typed = model.shown(format, target.kind, bytes) else panic("a new float comes from the table")
    change = Change { format, before, target, typed, bytes }
    if is_wanted(change) { return change }
  }
}

// Whether this is a varint that's stored in more bytes than its value needs.
pub fn is_padded(model: Model, value: Value) -> Bool {
  if value.kind is not :varint { return false }
  stored = model.contents[value.start..value.end]
  stored.size > 1 and stored.last() == 0
}

const telling_bytes: [u8] = [0, 0, 1, 2, 3, 4, 0x7f, 0x80, 0xff]

fn random_bytes(edit rng: random.Rng, format: Format, target: Value) -> List<u8> {
  size = 1 + rng.below(5)
  small = u8(1 + rng.below(4))
  match target.kind {
    :cstring => List.filled(size - 1, small) + [0]
    :varint => List.filled(size - 1, u8(0x80)) + [small]
    :number(number) if number.letter == :f =>
      model.float_bytes(format, number, Float.all[rng.below(Float.all.size)])
    else =>
      List.filled_by(target.end - target.start, _ => telling_bytes[rng.below(telling_bytes.size)])
  }
}

pub fn Change.end(self) -> Int { @target.start + @bytes.size }

pub fn Change.has_own_window(self) -> Bool { @target.windows.last()?.path == @target.path }

// A value with its own window can't make the file grow.
pub fn Change.fits(self) -> Bool {
  @target.windows.all(window => @end() <= window.end)
    and not (@has_own_window() and @end() > @before.contents.size)
}

// Returns the file with the new value's bytes written over those that were there.
pub fn Change.in_place(self) -> List<u8> {
  concat([@before.contents[..@target.start], @bytes, @before.contents[@end()..]])
}

// Returns the file with the new value's bytes in place of the old value's.
pub fn Change.shifted(self) -> List<u8> {
  concat([@before.contents[..@target.start], @bytes, @before.contents[@target.end..]])
}

pub fn Change.takes_free_bytes(self) -> Bool {
  @takes_unowned_bytes() and not @takes_damaged_bytes()
}

// Whether any further bytes that the new value takes are in the file, and belong to no value.
pub fn Change.takes_unowned_bytes(self) -> Bool {
  for offset in @target.end..@end() {
    if offset >= @before.contents.size or not @before.owners(offset).is_empty() { return false }
  }

  true
}

pub fn Change.takes_damaged_bytes(self) -> Bool {
  for offset in @target.end..@end() {
    if @before.is_reserved(offset, @target.path) { return true }
  }

  false
}

// Whether these contents are laid out as the old ones were, but for the value's own size, and
// the value reads back.
pub fn Change.keeps_layout(self, contents: [u8]) -> Bool {
  old_line = extent(@target.path, @target.start, @target.end - @target.start)
  new_line = extent(@target.path, @target.start, @bytes.size)
  outline = @before.outline.map(line => if line == old_line { new_line } else { line })
  after = model.lay_over(@format, contents)
  after.has_layout_of(Model { ..@before, outline })
    and after.values.all(
      value => value.path != @target.path or model.shown(@format, value.kind, @bytes) == @typed
    )
}

pub fn Change.is_harmless_in_place(self) -> Bool {
  @takes_free_bytes() and @keeps_layout(@in_place())
}

// Whether a value that fits, once it was forced, would end past a window that it had or then has.
pub fn Change.loses_room(self) -> Bool { @lacks_room(@forced(), @end()) }

// Whether it would in these mended contents, where a text's padding doesn't count.
pub fn Change.is_cut_in(self, mended: [u8]) -> Bool {
  var end = @end()
  has_padding = @target.kind.is_text() and @target.kind is not :cstring
  while has_padding and end > @target.start and @bytes[end - 1 - @target.start] == 0 { end -= 1 }
  @lacks_room(mended, end)
}

fn Change.lacks_room(self, contents: [u8], end: Int) -> Bool {
  after = model.lay_over(@format, contents)
  var windows = after.windows.filter(
    window => @target.windows.any(was => was.path == window.path and was.start == window.start)
  )
  for value in after.values {
    if value.path == @target.path and value.start == @target.start { windows += value.windows }
  }

  after.overruns.has(@target.path) or windows.any(window => window.end < end)
}

// Whether these contents have the value where it was written, with the type that it had.
pub fn Change.is_same_field(self, contents: [u8]) -> Bool {
  model.lay_over(@format, contents).values
    .any(value => value == Value { ..@target, end: @end(), windows: value.windows })
}

// How `set` ends, and what it leaves in the file.
pub data Outcome { exit_code: Int, contents: List<u8> }

pub fn refusal(change: Change, exit_code: Int) -> Outcome {
  Outcome { exit_code, contents: change.before.contents }
}

pub fn Change.outcome(self, is_forced: Bool) -> Outcome {
  if not @fits() { return refusal(self, 2) }
  contents = @forced()
  shifts = contents.size != @before.contents.size and not @is_loose_end()
  if not is_forced and (shifts or not @keeps_layout(contents)) { return refusal(self, 3) }
  if @loses_room() { return refusal(self, 2) }
  Outcome { exit_code: 0, contents }
}

// Whether the value ends the file, and lies in no window.
fn Change.is_loose_end(self) -> Bool {
  @target.windows.is_empty() and @target.end == @before.contents.size
}

// Returns the file once a value that fits has been forced.
fn Change.forced(self) -> List<u8> {
  may_stay = not @target.windows.is_empty() or (@end() < @target.end and not @is_loose_end())
  if @has_own_window() or (may_stay and @is_harmless_in_place()) { @in_place() } else { @shifted() }
}
