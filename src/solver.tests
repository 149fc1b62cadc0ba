import system { FakeDisk }
import ./stored { with_layout }

with Fs, Disk, FileInfo, FileControl = FakeDisk.new()

// Returns the proposed contents, and how many circles were met.
fn proposed(text: Str, contents: [u8]) -> (List<u8>, Int) {
  with_layout(text, contents, (edit layout) => {
    targets = Targets(edit layout, FieldPath())
    circular = propose(edit layout, targets)
    (layout.source.bytes(Span { start: 0, end: contents.size }), circular.size)
  })
}

test "one pass follows a chain of later fields, however they're read" {
  text = each(
    "a: u8 expect b + 1 b: u8 expect c + 1 c: u8 expect 1",
    "rows: R[3] record R \{ x: u8 expect next + 1, next: u8 at $start + 1 }",
    "rows: R[3] record R \{ x: u8 expect sum(end(x), end(x) + 1) + 1 }",
    "a: u8 expect sum(1, b + 1) b: u8 expect raw[c + 1] + 1 c: u8 expect 1 raw: u8[] at 0",
  )

  expect proposed(text, [255, 255, 255, 0]) == ([3, 2, 1, 0], 0)
}

test "a field is left as it is if its value doesn't fit, or can't be worked out" {
  text = `a: u8 expect 256 b: u8 expect 1 / 0 c: bytes(1) expect "" d: text(2) expect "x\0\0"`
  expect proposed(text, [9, 9, 9, 9, 9]) == ([9, 9, 9, 'x', 0], 0)
}

test "a circle is noticed, and the field that closes it keeps its value" {
  expect proposed("a: u8 expect b b: u8 expect a", [1, 2]) == ([2, 2], 1)
  expect proposed("a: u8 expect a & 1", [3]) == ([1], 1)
  expect proposed("a: u8 expect sum(0, 2)", [3, 4]) == ([4, 4], 0)
}
