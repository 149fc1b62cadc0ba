import random
import system { FakeDisk }
import ./field_path
import ./formats { Format }
import ./model
import ./stored { with_layout }

with Fs, Disk, FileInfo, FileControl = FakeDisk.new()

// Assesses setting the one-byte field at `path`.
fn verdict(text: Str, contents: [u8], path: Str, byte: u8) -> Verdict {
  with_layout(text, contents, (edit layout) => {
    edited = field_path.parse(path, layout.description)
    start = edited.find(edit layout).start
    assess(edit layout, edited, Patch { span: Span { start, end: start + 1 }, bytes: [byte] })
  })
}

fn outcome(text: Str, contents: [u8], path: Str, byte: u8) -> Text {
  if verdict(text, contents, path, byte) is :disturbs(found) { found.message() } else { "nothing" }
}

const ones = [u8(1); 8]

test "each way of disturbing a field is found" {
  expect outcome("n: u8 a: bytes(n)", ones, "n", 2) == "a would be resized"
  expect outcome("n: u8 a: u8[n]", ones, "n", 2) == "a would be resized"
  expect outcome("n: u8 a: u8 within n", ones, "n", 2) == "a would be resized"
  expect outcome("n: u8 a: u8 at n", ones, "n", 2) == "a would move from 0x1 to 0x2"
  expect outcome("n: u8 a: u8 if n", ones, "n", 0) == "a would disappear"
  expect outcome("n: u8 a: u8 if n == 0", ones, "n", 0) == "a would appear"
  expect outcome("n: u8 a: u8 if n b: u8", ones, "n", 0) == "b would come in place of a"
  expect outcome("r: R a: u8 at 0 record R \{ n: u8 a: u8 at 0 if n }", ones, "r.n", 0)
    == "a would come in place of r.a"
  expect outcome("a: u8[until == 0]", [1, 1, 0], "a[1]", 0) == "a[2] would disappear"
  expect outcome("n: u8 a: u8 at n", ones, "n", 9)
    == "a would be damaged (offset 9 is outside the file)"
}

test "a field that's laid over the edited bytes can be disturbed" {
  expect outcome("n: u8 a: bytes(n) raw: u8 at 0", ones, "raw", 2) == "a would be resized"
  expect outcome("a: u8[3] s: cstring at 0", [1, 1, 0], "a[1]", 0) == "s would be resized"
  expect outcome("n: u8 a: u8 at n - 1", ones, "a", 2) == "a would move from 0x0 to 0x1"
}

test "a value that others depend on may change if they stay where they are" {
  expect outcome("n: u8 a: choice n \{ 1 => u32, 2 => f32 } b: u8", ones, "n", 2) == "nothing"
  expect outcome("n: u8 a: bytes(n & 1)", ones, "n", 3) == "nothing"
  expect outcome("a: u8 b: u16 at 0", ones, "a", 3) == "nothing"
}

test "damage elsewhere doesn't stop an edit, but mending it counts" {
  expect outcome("a: u8 b: u32[9] c: u8", ones, "a", 2) == "nothing"
  hidden = "r: R[2] record R \{ n: u8 a: u32[9] b: u8 if n }"
  expect outcome(hidden, ones, "r[0].n", 0) == "nothing"
  expect outcome("n: u8 a: bytes(n)", [9, 0], "n", 1) == "a would appear"
}

test "a field that's damaged either way is disturbed if its start, within or size changes" {
  expect outcome("n: u8 a: bytes(99) at n", ones, "n", 2) == "a would move from 0x1 to 0x2"
  expect outcome("n: u8 a: u8 at 99 * n", ones, "n", 2) == "a would move from 0x63 to 0xc6"
  expect outcome("n: u8 a: u8 at -n", ones, "n", 2)
    == "a would be damaged (offset -2 is outside the file)"
  expect outcome("n: u8 a: bytes(-n)", ones, "n", 2) == "a would be resized"
  expect outcome("n: u8 a: bytes(99 * n)[1]", ones, "n", 2) == "a[0] would be resized"
  expect outcome("n: u8 a: choice 0 \{ 1 => u8 } within n", ones, "n", 2) == "a would be resized"
  expect outcome("n: u8 a: choice n \{ 0 => u8 } within 2", ones, "n", 2) == "nothing"
}

// Returns the path of the damage that keeps an edit of the field n from being checked.
fn hider(text: Str) -> Text? {
  records = "record Bad \{ k: u8 v: choice k \{ 0 => u8 } } record R(p) \{ x: bytes(p) }"
  :harmless(unchecked) =
    verdict("{text} {records}", ones, "n", 2) else panic("nothing is disturbed")
  unchecked?.path
}

test "each way in which damage hides fields is noticed" {
  expect hider("n: u8 a: bytes(99) b: bytes(n)") == "a"
  expect hider("n: u8 a: Bad far: u8 at 99 b: bytes(n)") == "a"
  expect hider("n: u8 a: u8 within 99 b: bytes(n)") == "a"
  expect hider("n: u8 a: Bad[2] at 0") == "a[0].v"
  expect hider("n: u8 a: R(n) at 99") == "a"
  expect hider("n: u8 a: Bad within 2 b: u8 at a.v + n") == "b"
  expect hider("n: u8 a: u8[2] b: choice a[n] \{ 0 => u8 }") == "b"
  expect hider("n: u8 a: bytes(99) b: R(n + $here) at 0") == "b"
  expect hider("n: u8 a: choice n \{ 0 => u8 } within 2 b: u8") == "a"
  expect hider("n: u8 a: choice n \{ 2 => cstring }") == "a"
  expect hider("n: u8 a: L at 0 record L \{ next: L at 0 }") == "a.next"
}

test "damage that hides nothing from an edit isn't named" {
  expect hider(
    each(
      "n: u8 a: bytes(99)",
      "n: u8 a: u32[9] at 0",
      "n: u8 a: u8 at 99 b: u8",
      "n: u8 a: choice 1 \{ 0 => u8 } within 2 b: u8",
      "n: u8 a: Bad[1] at 1 b: u8",
      "a: Bad[2] within 4 n: u8",
      "n: u8 a: Bad[2] within 4 b: u8",
    )
  ) is none
}

test "an edit in a long, steady array reads only its own page" {
  text = "a: R[] record R \{ k: u8 b: choice k \{ 0 => u8, 1 => i8 } within 1 }"
  expect outcome(text, List.filled(400_000, u8(0)), "a[99999].k", 1) == "nothing"
  expect 1 <= Disk.read_at_yielding.calls.size <= 3
}

// Lists the offsets at which this many bytes are free, for the value at `path`.
fn free_offsets(text: Str, contents: [u8], size: Size, path: Str) -> List<Int> {
  with_layout(text, contents, (edit layout) => {
    edited = field_path.parse(path, layout.description)
    List
      .filled_by(contents.size + 1, start => start)
      .filter(start => is_free(edit layout, edited, Span { start, end: start + size }))
  })
}

test "a jump takes bytes, whether it's from before them or after them" {
  text = "rows: R[2] at 2 record R \{ to: u8, mark: u8 at to }"
  expect free_offsets(text, [9, 9, 5, 0, 9, 9, 9], 1, "rows[0].to") == [1, 4, 6]
}

test "an empty field takes no bytes, and those past the file's end aren't free" {
  expect free_offsets("a: u8 b: bytes(0) at 2", [0, 0, 0, 0], 2, "a") == [1, 2]
}

test "a damaged field has the rest of its room, unless it contains the value" {
  expect free_offsets("a: u8 b: u32 at 2 within 3", ones, 1, "a") == [1, 5, 6, 7]
  expect free_offsets("a: u8 b: bytes(0)[1] at 3", ones, 1, "a") == [1, 2]
  expect free_offsets("a: u8 b: u8 at a - 2", ones, 7, "a") == [1]
  cut = "a: u8 b: u8[1] at 5 within 9"
  expect free_offsets(cut, ones, 1, "a") == [1, 2, 3, 4]
  expect free_offsets(cut, ones, 1, "b[0]") == [1, 2, 3, 4, 6, 7]

  shared = "a: R at 0 b: R at 0 record R \{ cut: u8[1] within 9 }"
  expect free_offsets(shared, ones, 1, "a.cut[0]") == []

  // It's the last item that's damaged, and not the whole array.
  rows = "rows: R[3] z: u8 record R \{ a: u8 within 3 }"
  expect free_offsets(rows, ones, 1, "rows[0].a") == [1, 2, 4, 5]

  // An item that an `until` can't compare is damaged, even if the search doesn't go through it all.
  endless = "a: u8 rows: R[until b == 0] record R \{ a: u8 within 3, b: u8[1] }"
  expect free_offsets(endless, ones, 1, "a") == []
}

test "just the bytes that have no owner in the model are free" (seed: u64) {
  var rng = random.new(seed)
  for _ in 0..5 {
    format = formats.random_format(edit rng)
    contents = formats.random_contents(edit rng)
    expected = model.lay_over(format, contents)
    path = expected.values[rng.below(expected.values.size)].path
    is_owned = List.filled_by(contents.size, at => {
      not expected.owners(at).is_empty() or expected.is_reserved(at, path)
    })

    size = 1 + rng.below(3)
    starts = List.filled_by(max(contents.size - size + 1, 0), start => start)
    expect free_offsets(format.written(), contents, size, path)
      == starts.filter(start => not is_owned[start..start + size].has(true))
  }
}

// Tries another value for each byte, and a few new endings for the file.
fn expect_same_disturbances(format: Format, contents: [u8]) {
  var patches = List.filled_by(contents.size, at => Patch {
    span: Span { start: at, end: at + 1 },
    bytes: [(contents[at] + 1) % 3],
  })

  last_byte = Span { start: contents.size - 1, end: contents.size }
  for size in [0, 2, 3] {
    patches.push(Patch { span: last_byte, bytes: List.filled(size, u8(0)) })
  }

  Log.line("{format.written()}")
  before = model.lay_over(format, contents)
  with_layout(format.written(), contents, (edit layout) => {
    for patch in patches {
      patched = concat([contents[..patch.span.start], patch.bytes, contents[patch.span.end..]])
      expect (assess(edit layout, FieldPath(), patch) is :harmless(_))
        == model.lay_over(format, patched).has_layout_of(before)
    }
  })
}

test "just the patches that change the model's layout disturb a field" (seed: u64) {
  var rng = random.new(seed)
  for _ in 0..3 {
    format = formats.random_format(edit rng)
    expect_same_disturbances(format, formats.random_contents(edit rng))
  }
}

test "no shortcut over an array hides a disturbance" {
  for format in formats.small_arrays() { expect_same_disturbances(format, formats.small_file) }
}

test "several patches together disturb a field just if the model's layout changes" (seed: u64) {
  var rng = random.new(seed)
  format = formats.random_format(edit rng)
  contents = formats.random_contents(edit rng)
  with_layout(format.written(), contents, (edit before) => {
    for _ in 0..20 {
      var patches = List<Patch>(), patched = copy contents
      for _ in 0..rng.below(4) {
        (start, byte) = (rng.below(contents.size), u8(rng.below(5)))
        patches.push(Patch { span: Span { start, end: start + 1 }, bytes: [byte] })
        patched[start] = byte
      }

      expect (assess_all(edit before, patches) is :harmless(_))
        == model.lay_over(format, patched).has_layout_of(model.lay_over(format, contents))
    }
  })
}
