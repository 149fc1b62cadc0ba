import system { FakeDisk }
import ./stored { stored_file }

with Fs, Disk, FileInfo, FileControl = FakeDisk.new()

fn numbered(size: Size) -> List<u8> { List.filled_by(size, at => u8(at % 251)) }

test "any span reads as the file's own bytes" (spans: List<(u16, u8)>) {
  contents = numbered(4 * page_size + 255)
  file = stored_file(contents)
  var source = Source(file)
  for (start, size) in spans {
    span = Span { start, end: Int(start) + size }
    expect source.bytes(span) == contents[span.start..span.end]
    expect source.with_bytes(span, bytes => bytes == contents[span.start..span.end])
  }
}

test "a file that's larger than the cache reads correctly, twice over" {
  page_count = (1 << slot_bits) + 9
  var contents = List.filled(page_count * page_size, u8(0))
  for number in 0..page_count { contents[number * page_size] = u8(number % 251) }
  file = stored_file(contents)
  var source = Source(file)
  for turn in 0..2 * page_count {
    number = turn % page_count
    expect source.piece(number * page_size, source.size)[0] == number % 251
  }
}

test "a search crosses pages, and stops at the end of its span" {
  file = stored_file(List.filled(page_size + 5, u8(1)) + [0])
  var source = Source(file)
  expect source.find(Span { start: 3, end: source.size }, byte => byte == 0) == page_size + 5
  expect source.find(Span { start: 3, end: page_size + 5 }, byte => byte == 0) is none
}

test "a file that shrinks while it's read is an error" {
  file = stored_file(numbered(10))
  var source = Source(file)
  io.open_to_write("file").resize(5)
  expect source.bytes(Span { start: 0, end: 2 }) fails io.Error { reason: :changed, .. }
}

test "a patched source has the new bytes between the old ones" {
  contents = numbered(2 * page_size + 9)
  file = stored_file(contents)
  start = each(0, page_size - 1, page_size, contents.size)
  span = Span { start, end: min(start + each(0, 2, page_size + 3), contents.size) }
  bytes = numbered(each(0, 2, page_size + 3)).reversed()
  var original = Source(file)
  var source = original.after(Draft { value: Patch { span, bytes } })
  expect source.bytes(Span { start: 0, end: source.size })
    == concat([contents[..span.start], bytes, contents[span.end..]])
}

test "a patched copy has the new bytes between the old ones" {
  contents = numbered(2 * page_size + each(0, 1))
  file = stored_file(contents)
  start = each(0, page_size - 1, contents.size - 2)
  patch = Patch { span: Span { start, end: start + 2 }, bytes: List.filled(each(1, 3), u8(255)) }
  file_changes.save_by_writer("copy", (edit out) => copy_patched(file, patch, edit out))
  expect io.read("copy") == concat([contents[..start], patch.bytes, contents[start + 2..]])
}

test "pretended bytes are read back, whether or not their page was" (steps: List<(u8, u8, Bool)>) {
  contents = numbered(page_size + 200)
  file = stored_file(contents)
  var source = Source(file), original = Source(file), expected = copy contents
  around = Span { start: page_size - 128, end: contents.size }
  for (offset, byte, is_read) in steps {
    (start, bytes) = (around.start + offset, List.filled(byte % 70, byte))
    source.pretend(start, bytes)
    expected[start..start + bytes.size].copy_from(bytes)
    if is_read { expect source.bytes(around) == expected[around.start..] }
  }

  for start in around.start..around.end - 2 {
    expect source.differs(edit original, Span { start, end: start + 2 })
      == (expected[start..start + 2] != contents[start..start + 2])
  }

  expect io.read("file") == contents
}

test "a draft of a patched source differs from it in just the pretended bytes" {
  contents = numbered(page_size + 9)
  file = stored_file(contents)
  patch = Patch { span: Span { start: 1, end: 3 }, bytes: List.filled(each(1..4), u8(254)) }
  var plain = Source(file)
  var original = plain.after(Draft { value: patch }), draft = original.after(Draft {})
  var expected = concat([contents[..1], patch.bytes, contents[3..]])
  whole = Span { start: 0, end: expected.size }
  if each(false, true) { expect draft.bytes(whole) == expected }

  at = each(0, 1, 4, page_size, expected.size - 1)
  draft.pretend(at, [255])
  expected[at] = 255
  expect draft.bytes(whole) == expected
  expect draft.next_change(original, 0) == at and draft.next_change(original, at + 1) is none
  expect draft.differs(edit original, whole)
}

test "a draft with a value and mends differs from the file in both" {
  file = stored_file([0; 6])
  value = Patch { span: Span { start: 2, end: 3 }, bytes: [7] }
  mends = [0, 4].map(start => Patch { span: Span { start, end: start + 1 }, bytes: [9] })
  var original = Source(file), draft = original.after(Draft { value, mends })
  expect draft.bytes(Span { start: 0, end: 6 }) == [9, 0, 7, 0, 9, 0]
  expect [0, 1, 3, 5].map(start => draft.next_change(original, start)) == [0, 2, 4, none]
}
