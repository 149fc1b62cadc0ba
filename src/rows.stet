// Annotated bytes: each row has an offset, up to eight bytes in hex and as text, and a label.
import ./expressions { Value }
import ./field_path { FieldPath }
import ./layout { Layout, quote }
import ./output { Output }
import ./source { Source, Span }
import ./values { Encoding, preview_size }
import ./walker { Leaf }

const row_size = 8
const text_column = 3 * row_size + 4
const hex_digits: [u8] = "0123456789abcdef"

// How far a label looks for the end of a text, whose length may be damaged.
const max_searched_size = 1 << 20

// Offsets have as many digits as the file's size needs, and at least eight.
pub fn write_offset(edit out: Text, offset: Size, file_size: Size) {
  for place in reverse 0..max(8, file_size.bit_width().ceil_div(4)) {
    out.push(hex_digits[(offset >> (4 * place)) & 15])
  }
}

// Appends `path = value`.
pub fn write_label(edit out: Text, edit layout: Layout, path: FieldPath, leaf: Leaf) {
  path.write(edit out, layout.description)
  out.add(" = ")
  write_preview(edit out, edit layout.source, leaf)
}

// Appends a value, or the start of a long one.
pub fn write_preview(edit out: Text, edit source: Source, leaf: Leaf) {
  searched = leaf.span.first(max_searched_size)
  content = values.content(edit source, leaf.encoding, searched)
  preview = content.first(preview_size)
  if leaf.encoding.is_text() { out.push('"') }
  source.with_bytes(preview, bytes => values.show(edit out, leaf.encoding, bytes))
  if leaf.encoding.is_text() { out.push('"') }
  if preview != content or searched != leaf.span { out.add("...") }
}

// Returns an expected value, as the label of a field with this encoding would show it.
pub fn expected_preview(encoding: Encoding, expected: Value) -> Text {
  if encoding is :text { return quote(expected.without_padding()) }
  (:bytes, some(bytes)) = (encoding, expected.string()) else return quote(expected)
  var text = ""
  values.show(edit text, encoding, bytes.first_items(preview_size))
  text + if bytes.size > preview_size { "..." } else { "" }
}

// Prints the span's bytes, with the label on the first row. An empty span still gets a row.
pub fn print(edit out: Output, edit source: Source, span: Span, label: Str) {
  var start = span.start
  loop {
    end = min(start + row_size, span.end)
    write_offset(edit out.text, start, source.size)
    source.with_bytes(Span { start, end }, bytes => write_bytes(edit out.text, bytes))
    if start == span.start { out.text.add("  {label}") }
    out.end_line()
    if end == span.end { return }
    start = end
  }
}

fn write_bytes(edit out: Text, bytes: [u8]) {
  require bytes.size <= row_size

  var row: [Ascii; text_column + row_size + 1] = [' '; text_column + row_size + 1]
  row[text_column - 1] = '|'
  row[text_column + row_size] = '|'
  for index, byte in bytes {
    row[2 + 3 * index] = hex_digits[byte >> 4]
    row[3 + 3 * index] = hex_digits[byte & 15]
    row[text_column + index] = if ' ' <= byte <= '~' { byte } else { '.' }
  }

  out.add(row.utf8() else panic("a row is ASCII"))
}
