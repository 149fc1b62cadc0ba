// The bytes of a file, which are read a page at a time, and only when they're asked for.
import file_changes { Writer }
import io
import ./overlay { Overlay }

const page_size = 1 << 14
const slot_bits = 8

// The bytes from `start` up to, but not including, `end`.
pub data Span { start: Size, end: Size } where start <= end

pub fn Span.size(self) -> Size { @end - @start }

pub fn Span.overlaps(self, other: Span) -> Bool { max(@start, other.start) < min(@end, other.end) }

// Returns at most this many bytes from the span's start.
pub fn Span.first(self, size: Size) -> Span {
  Span { start: @start, end: min(@end, @start + size) }
}

// Returns the parts of the span that are before the other one, in it, and after it.
pub fn Span.split(self, other: Span) -> (Span, Span, Span) {
  (start, end) = (other.start.clamp(@start, @end), other.end.clamp(@start, @end))
  (Span { start: @start, end: start }, Span { start, end }, Span { start: end, end: @end })
}

// New bytes for a span. If there are more or fewer of them, all that follows the span shifts.
pub data Patch { span: Span, bytes: List<u8> }

pub fn Patch.keeps_size(self) -> Bool { @bytes.size == @span.size() }

// Where the new bytes lie afterward.
pub fn Patch.new_span(self) -> Span { Span { start: @span.start, end: @span.start + @bytes.size } }

// What a file holds after the patch: every byte outside the span is kept, in its order.
pub spec fn patched(contents: [u8], patch: Patch) -> [u8] {
  require patch.span.end <= contents.size

  contents[..patch.span.start] + patch.bytes + contents[patch.span.end..]
}

// Changes that haven't been written. The `value` comes first, and may shift what follows it. The
// `mends` keep their sizes, and their offsets are those of the file that has the value.
pub data Draft { value: read Patch? = none, mends: [Patch] = [] }

pub fn Draft.patch_count(self) -> Size { Int(@value is not none) + @mends.size }

// Returns one of its patches, in their order. A value may be too large to copy into a list.
pub fn Draft.patch(self, index: Size) -> read Patch {
  value = @value else return @mends[index]
  if index == 0 { value } else { @mends[index - 1] }
}

type Page { number: Int = -1, bytes: List<u8> = [] }

// A file as it is, or as it would be: with at most one patch of any size, and then the overlay.
pub type Source {
  pub readonly file: read io.File,
  pub readonly size: Size,
  pub readonly patch: Frozen<Patch>? = none,
  overlay: Overlay = Overlay(),
  pages: List<Page> = List.filled(1 << slot_bits, Page {}),
}

pub fn Source.new(file: io.File) -> Source { Source { file, size: file.size() } }

// Returns this file as it would be after the draft, which isn't written anywhere. `self` doesn't
// change, and is only `edit` so that the result doesn't keep it borrowed.
pub fn Source.after(edit self, draft: Draft) -> Source {
  from self
  require draft.value is none or (@patch is none and @overlay.is_empty())

  patch = if draft.value is some(value) { some(Frozen.of(value)) } else { @patch }
  size = if patch is some(made) { patched_size(@file, made.value) } else { @file.size() }
  var after = Source { file: @file, size, patch, overlay: @overlay }
  for mend in draft.mends {
    if mend.span.end > size { fail @file.error(:changed) }
    after.pretend(mend.span.start, mend.bytes)
  }

  after
}

// From now on the file reads as if it had these bytes, which aren't written anywhere.
pub fn Source.pretend(edit self, start: Size, bytes: [u8]) {
  require start + bytes.size <= @size

  @overlay.put(start, bytes)
  for index, byte in bytes {
    number = (start + index) / page_size
    edit page = @pages[slot_of(number)]
    if page.number == number { page.bytes[(start + index) % page_size] = byte }
  }
}

fn patched_size(file: io.File, patch: Patch) -> Size {
  old_size = file.size()
  if old_size < patch.span.end { fail file.error(:changed) }
  old_size - patch.span.size() + patch.bytes.size
}

// Adds the whole file to `out`, as it would be after the patch.
pub fn copy_patched(file: io.File, patch: Patch, edit out: Writer) {
  claim never uses files except [files.read, Writer.add]

  // Unless another program changes the file meanwhile, each piece is the next page of the patched
  // file, and none is left out.
  claim before Writer.add(_, piece) {
    start = Writer.add.calls.size * page_size
    every contents: List<u8> {
      if io.holds(file.name, contents) {
        patch.span.end <= contents.size
          and appears_at(patched(contents, patch), piece, start)
          and piece.size == min(page_size, patched(contents, patch).size - start)
      }
    }
  }

  claim every contents: List<u8> {
    if succeeds and io.holds(file.name, contents) {
      patch.span.end <= contents.size
        and Writer.add.calls.size * page_size >= patched(contents, patch).size
    }
  }

  size = patched_size(file, patch)
  var piece = List.filled(page_size, u8(0)), at = 0
  while at < size {
    invariant at == Writer.add.calls.size * page_size
    invariant at >= size or piece.size == page_size

    piece.truncate(size - at)
    read_patched(file, patch, at, edit piece)
    out.add(piece)
    at += page_size
  }
}

// Page numbers are scrambled, so that two tables that are read side by side don't keep pushing
// each other out of the cache.
fn slot_of(number: Size) -> Size {
  Int((u64(number) *% 0x9e37_79b9_7f4a_7c15) >> (64 - slot_bits))
}

fn Source.load(edit self, number: Size) {
  start = number * page_size
  edit page = @pages[slot_of(number)]
  page.number = -1
  size = min(page_size, @size - start)
  page.bytes.truncate(size)
  page.bytes.grow_to(size, 0)
  if @patch is some(patch) {
    read_patched(@file, patch.value, start, edit page.bytes)
  } else {
    read_fully(@file, start, edit page.bytes)
  }

  @overlay.cover(start, edit page.bytes)
  page.number = number
}

fn read_fully(file: io.File, start: Size, edit into: [u8]) {
  claim every contents: List<u8> {
    if succeeds and into.size > 0 and io.holds(file.name, contents) {
      appears_at(contents, into, start)
    }
  }

  if into.size > 0 and file.read_at(start, edit into) < into.size { fail file.error(:changed) }
}

fn read_patched(file: io.File, patch: Patch, start: Size, edit into: [u8]) {
  claim every contents: List<u8> {
    if succeeds
        and into.size > 0
        and io.holds(file.name, contents)
        and patch.span.end <= contents.size {
      appears_at(patched(contents, patch), into, start)
    }
  }

  // The patch's own bytes go in into[first..last].
  new_end = patch.span.start + patch.bytes.size
  first = (patch.span.start - start).clamp(0, into.size)
  last = (new_end - start).clamp(0, into.size)
  read_fully(file, start, edit into[..first])
  if first < last {
    into[first..last].copy_from(patch.bytes[start + first - patch.span.start..][..last - first])
  }

  if last < into.size {
    read_fully(file, start + last - new_end + patch.span.end, edit into[last..])
  }
}

// Returns an offset up to which the bytes from `start` on are the original's, or none if all are.
// This source has to come from the original, by way of `after`.
pub fn Source.next_change(self, original: Source, start: Size) -> Size? {
  pretended = @overlay.next(start)
  (some(patch), none) = (@patch, original.patch) else return pretended
  if patch.keeps_size() and patch.span.end <= start { return pretended }
  min(patch.span.start, pretended else patch.span.start)
}

// Whether the span has other bytes here than in the original, or is missing from just one.
pub fn Source.differs(edit self, edit original: Source, span: Span) -> Bool {
  if span.end > min(@size, original.size) { return true }
  var at = span.start
  while @next_change(original, at) is some(change) and max(change, at) < span.end {
    at = max(change, at) + 1
    if @piece(at - 1, at)[0] != original.piece(at - 1, at)[0] { return true }
  }

  false
}

// Returns none if the range runs backwards or leaves the file.
pub fn Source.range(self, start: i128, end: i128) -> Span? {
  if 0 <= start <= end <= @size { Span { start: Int(start), end: Int(end) } } else { none }
}

// Returns the bytes from `start` up to `end` or the end of their page, whichever comes first.
pub fn Source.piece(edit self, start: Size, end: Size) -> edit [u8] fails io.Error {
  require start < end <= @size

  number = start / page_size
  slot = slot_of(number)
  if @pages[slot].number != number { @load(number) }
  first = start % page_size
  @pages[slot].bytes[first..min(first + (end - start), page_size)]
}

pub fn Source.each_piece<E>(edit self, span: Span, handle: fn([u8]) fails E) {
  var at = span.start
  while at < span.end {
    piece = @piece(at, span.end)
    at += piece.size
    handle(piece)
  }
}

pub fn Source.bytes(edit self, span: Span) -> List<u8> {
  var bytes = List<u8>()
  @each_piece(span, piece => bytes.extend(piece))
  bytes
}

// Lends the span's bytes in one piece. They're only copied if they cross a page.
pub fn Source.with_bytes<T: Owned>(edit self, span: Span, use: fn([u8]) -> T) -> T {
  is_on_one_page = 0 < span.size() <= page_size - span.start % page_size
  if is_on_one_page { use(@piece(span.start, span.end)) } else { use(@bytes(span)) }
}

// Returns the offset of the first byte in the span that `is_wanted` accepts.
pub fn Source.find(edit self, span: Span, is_wanted: fn(u8) -> Bool) -> Size? {
  claim if succeeds and result is some(found) { span.start <= found < span.end }

  var at = span.start
  while at < span.end {
    piece = @piece(at, span.end)
    if piece.find_where(is_wanted) is some(index) { return at + index }
    at += piece.size
  }

  none
}
