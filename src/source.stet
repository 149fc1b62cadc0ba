// The bytes of a file, which are read a page at a time, and only when they're asked for.
import io

const page_size = 1 << 14
const slot_bits = 8

// The bytes from `start` up to, but not including, `end`.
pub data Span { start: Size, end: Size } where start <= end

pub fn Span.size(self) -> Size { @end - @start }

type Page { number: Int = -1, bytes: List<u8> = [] }

pub type Source {
  file: read io.File,
  pub readonly size: Size,
  pages: List<Page> = List.filled(1 << slot_bits, Page {}),
}

pub fn Source.new(file: io.File) -> Source { Source { file, size: file.size() } }

// Page numbers are scrambled, so that two tables that are read side by side don't keep pushing
// each other out of the cache.
fn slot_of(number: Size) -> Size {
  Int((u64(number) *% 0x9e37_79b9_7f4a_7c15) >> (64 - slot_bits))
}

fn Source.load(edit self, number: Size) {
  start = number * page_size
  edit page = @pages[slot_of(number)]
  page.number = -1
  size = min(page_size, @size - start)
  page.bytes.truncate(size)
  page.bytes.grow_to(size, 0)
  if @file.read_at(start, edit page.bytes) < size { fail @file.error(:changed) }
  page.number = number
}

// Returns the bytes from `start` up to `end` or the end of their page, whichever comes first.
pub fn Source.piece(edit self, start: Size, end: Size) -> edit [u8] fails io.Error {
  require start < end <= @size

  number = start / page_size
  slot = slot_of(number)
  if @pages[slot].number != number { @load(number) }
  first = start % page_size
  @pages[slot].bytes[first..min(first + (end - start), page_size)]
}

pub fn Source.each_piece<E>(edit self, span: Span, handle: fn([u8]) fails E) {
  var at = span.start
  while at < span.end {
    piece = @piece(at, span.end)
    at += piece.size
    handle(piece)
  }
}

pub fn Source.bytes(edit self, span: Span) -> List<u8> {
  var bytes = List<u8>()
  @each_piece(span, piece => bytes.extend(piece))
  bytes
}

// Lends the span's bytes in one piece. They're only copied if they cross a page.
pub fn Source.with_bytes<T: Owned>(edit self, span: Span, use: fn([u8]) -> T) -> T {
  is_on_one_page = 0 < span.size() <= page_size - span.start % page_size
  if is_on_one_page { use(@piece(span.start, span.end)) } else { use(@bytes(span)) }
}

// Returns the offset of the first byte in the span that `is_wanted` accepts.
pub fn Source.find(edit self, span: Span, is_wanted: fn(u8) -> Bool) -> Size? {
  var at = span.start
  while at < span.end {
    piece = @piece(at, span.end)
    if piece.find_where(is_wanted) is some(index) { return at + index }
    at += piece.size
  }

  none
}
