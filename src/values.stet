// The single values that a field can hold: how each is shown, and how a typed one becomes bytes.
// What's shown can always be typed back.
import codec
import ./expressions { Value }
import ./numbers { ByteOrder, Range }
import ./source { Source, Span }

// How many bytes of a long value a label or a message shows.
pub const preview_size = 32

// A value that's compared or written is held whole, so a damaged length could otherwise use up all
// memory.
pub const max_held_size = 1 << 28

pub type Encoding =
  | integer(order: ByteOrder, is_signed: Bool)
  | float(ByteOrder)
  | varint
  | bytes
  | text     // padded with NULs to a size that's given
  | cstring  // ended by a NUL

pub fn Encoding.is_text(self) -> Bool { self is :text | :cstring }
pub fn Encoding.is_number(self) -> Bool { self is :integer(..) | :float(_) | :varint }
pub fn Encoding.finds_its_end(self) -> Bool { self is :cstring | :varint }

// Returns the part of a field that holds its value, which leaves out the NULs after a text.
pub fn content(edit source: Source, encoding: Encoding, span: Span) -> Span {
  var end = span.end
  while encoding.is_text() and end > span.start and source.piece(end - 1, end)[0] == 0 { end -= 1 }
  Span { start: span.start, end }
}

// Like `content`, for a field's bytes that are in memory.
pub fn content_of(encoding: Encoding, bytes: [u8]) -> [u8] {
  if not encoding.is_text() { return bytes }
  last = bytes.find_last_where(byte => byte != 0) else return []
  bytes[..last + 1]
}

// Returns none unless the encoding is that of a whole number.
pub fn whole_number(encoding: Encoding, bytes: [u8]) -> i128? {
  match encoding {
    :integer(order, is_signed) => numbers.decode(bytes, order, is_signed)
    :varint => numbers.decode_varint(bytes)
    :float(_) | :bytes | :text | :cstring => none
  }
}

// Appends a value to `out`. Bytes and texts may be passed a piece at a time.
pub fn show(edit out: Text, encoding: Encoding, bytes: [u8]) {
  match encoding {
    :integer(order, is_signed) => show_whole(edit out, numbers.decode(bytes, order, is_signed))
    :varint => show_whole(edit out, numbers.decode_varint(bytes))
    :float(order) => {
      bits = numbers.decode(bytes, order, false)
      show_float(
        edit out,
        if bytes.size == 4 {
          F32.from_bits(u32(bits)).shortest_f64()
        } else {
          F64.from_bits(u64(bits))
        },
      )
    }
    :bytes => codec.add_hex(edit out, bytes)
    :text | :cstring => escape(edit out, bytes)
  }
}

// Whether these bytes are shown as the same value in both encodings.
pub fn reads_alike(a: Encoding, b: Encoding, bytes: [u8]) -> Bool {
  a == b or shown(a, bytes) == shown(b, bytes)
}

// Whether `get` prints the same for a field as for the bytes that were written. A field that's
// too long to hold is taken to differ.
pub fn holds_same(
  edit source: Source,
  written_as: Encoding,
  written: [u8],
  encoding: Encoding,
  span: Span,
) -> Bool {
  if span.size() > max_held_size { return false }
  expected = shown(written_as, content_of(written_as, written))
  found = content(edit source, encoding, span)
  (encoding.is_number() or found.size() <= expected.size)
    and shown(encoding, source.bytes(found)) == expected
}

fn shown(encoding: Encoding, bytes: [u8]) -> Text {
  var out = ""
  show(edit out, encoding, bytes)
  out
}

fn show_whole(edit out: Text, number: i128) {
  if Int.of(number) is some(small) { out.add_int(small) } else { out.add(number.text()) }
}

fn show_float(edit out: Text, x: F64) {
  is_negative_zero = x.bits() == 0x8000_0000_0000_0000  // `add_f64` would drop its sign.
  if is_negative_zero { out.add("-0") } else { out.add_f64(x) }
}

// Appends text in a form that's safe on a terminal, and fits on one line between quotes.
pub fn escape(edit out: Text, bytes: [u8]) {
  var at = 0
  while at < bytes.size {
    byte = bytes[at]
    if byte is '"' | '\\' { out.push('\\') }
    if ' ' <= byte <= '~' {
      out.push(byte)
      at += 1
    } else if byte >= 0x80
        and bytes.decode_char(at) is some((char, size))
        and not char.is_unsafe_to_print() {
      out.push_char(char)
      at += size
    } else {
      out.add("\\x")
      codec.add_hex(edit out, [byte])
      at += 1
    }
  }
}

// Undoes `escape`, and also accepts \n, \r, \t and \0. Returns none for any other escape.
pub fn unescape(text: [u8]) -> List<u8>? {
  var bytes = List<u8>(), at = 0
  while at < text.size {
    (byte, size): (u8, Int) = match text[at..] {
      ['\\', 'x', high, low, ..] => ((try codec.from_hex([high, low]))[0], 4)
      ['\\', 'n', ..] => ('\n', 2)
      ['\\', 'r', ..] => ('\r', 2)
      ['\\', 't', ..] => ('\t', 2)
      ['\\', '0', ..] => (0, 2)
      ['\\', '"' | '\\', ..] => (text[at + 1], 2)
      ['\\', ..] => return none
      else => (text[at], 1)
    }

    bytes.push(byte)
    at += size
  }

  bytes
}

// Why a typed or an expected value can't go in a field.
pub type Misfit =
  | not_in_range(Range)
  | not_a_float
  | not_hex(size: Size)
  | bad_escape
  | too_long(room: Size)
  | has_nul
  | not_bytes(size: Size)
  | not_text

pub fn Misfit.message(self) -> Text {
  match self {
    :not_in_range(range) => "it takes a whole number from {range.lowest} to {range.highest}"
    :not_a_float => "it takes a number within its float's range, Infinity, -Infinity or NaN"
    :not_hex(size) => "it takes exactly {size.with_noun("byte")}, as two hex digits each"
    :bad_escape => `the only escapes are \xNN, \n, \r, \t, \0, \" and \\`
    :too_long(room) => "it has room for only {room.with_noun("byte")}"
    :has_nul => "a NUL would end it early"
    :not_bytes(size) => "it takes exactly {size.with_noun("byte")}"
    :not_text => "it takes a text that doesn't end with a NUL"
  }
}

// The bytes hold the typed value, whole, and nothing else. It rests on the readers of what's typed,
// which are only tested.
pub spec fn stores(bytes: [u8], encoding: Encoding, typed: [u8]) -> Bool {
  match encoding {
    :integer(order, is_signed) =>
      1 <= bytes.size <= 8 and numbers.parse(typed) == numbers.decode(bytes, order, is_signed)
    :float(order) =>
      1 <= bytes.size <= 8 and float_bits(bytes.size, typed) == numbers.decode(bytes, order, false)
    :varint => numbers.is_one_varint(bytes)
      and numbers.parse(typed) is some(number)
      and number == numbers.varint_value(bytes)
    :bytes => from_hex(typed) is some(meant) and bytes == meant
    :text => unescape(typed) is some(meant)
      and meant.is_prefix_of(bytes)
      and every byte in bytes[meant.size..] { byte == 0 }
    :cstring => unescape(typed) is some(meant) and not meant.has(0) and bytes == meant + [0]
  }
}

spec fn fits(encoding: Encoding, size: Size, typed: [u8]) -> Bool {
  match encoding {
    :integer(_, is_signed) => 1 <= size <= 8
      and numbers.parse(typed) is some(number)
      and numbers.fits(number, size, is_signed)
    :float(_) => float_bits(size, typed) is not none
    :varint => numbers.parse(typed) is some(number) and 0 <= number < 1 << 64
    :bytes => from_hex(typed)?.size == size
    :text => unescape(typed) is some(meant) and meant.size <= size
    :cstring => unescape(typed) is some(meant) and not meant.has(0)
  }
}

// Whether this is a varint that's stored in more bytes than its value needs.
pub fn is_padded_varint(edit source: Source, encoding: Encoding, span: Span) -> Bool {
  encoding is :varint and span.size() > 1 and source.piece(span.end - 1, span.end)[0] == 0
}

// Returns the bytes for a typed value, in a field that now takes `size` bytes.
pub fn parse(encoding: Encoding, size: Size, typed: [u8], is_padded: Bool = false) -> List<u8> {
  require not is_padded or size <= numbers.max_varint_size
  claim succeeds == fits(encoding, size, typed)
  claim if succeeds { stores(result, encoding, typed) }
  claim if succeeds and not encoding.finds_its_end() { result.size == size }

  match encoding {
    :integer(order, is_signed) => {
      misfit = Misfit.not_in_range(numbers.range_of(size, is_signed))
      number = numbers.parse(typed) else fail misfit
      proof if 1 <= size <= 8 { numbers.reads_back(number, size, order, is_signed) }
      numbers.encode(number, size, order, is_signed) else fail misfit
    }
    :varint => {
      misfit = Misfit.not_in_range(numbers.range_of(8, false))
      number = numbers.parse(typed) else fail misfit
      shortest = numbers.encode_varint(u64.of(number) else fail misfit)
      if is_padded { numbers.pad_varint(shortest, size) } else { shortest }
    }
    :float(order) => {
      bits = float_bits(size, typed) else fail Misfit.not_a_float
      proof if 1 <= size <= 8 { numbers.reads_back(bits, size, order, false) }
      numbers.encode(bits, size, order, false) else panic("a float's bits fit its size")
    }
    :bytes => {
      bytes = from_hex(typed) else fail Misfit.not_hex(size)
      if bytes.size != size { fail Misfit.not_hex(size) }
      bytes
    }
    :text => {
      var bytes = unescape(typed) else fail Misfit.bad_escape
      if bytes.size > size { fail Misfit.too_long(size) }
      bytes.grow_to(size, 0)
      bytes
    }
    :cstring => {
      bytes = unescape(typed) else fail Misfit.bad_escape
      if bytes.has(0) { fail Misfit.has_nul }
      bytes + [0]
    }
  }
}

// Returns the bytes that make a field of this size equal to an expected value.
pub fn encode(encoding: Encoding, size: Size, expected: Value) -> List<u8> {
  claim if succeeds { result.size == size }

  match encoding {
    :integer(order, is_signed) => {
      misfit = Misfit.not_in_range(numbers.range_of(size, is_signed))
      :number(number) = expected else fail misfit
      numbers.encode(number, size, order, is_signed) else fail misfit
    }
    :bytes => {
      bytes = expected.string() else fail Misfit.not_bytes(size)
      if bytes.size != size { fail Misfit.not_bytes(size) }
      copy bytes
    }
    :text => {
      content = expected.without_padding()
      var bytes = copy (content.string() else fail Misfit.not_text)
      if bytes.last() == 0 { fail Misfit.not_text }
      if bytes.size > size { fail Misfit.too_long(size) }
      bytes.grow_to(size, 0)
      bytes
    }
    :float(_) | :varint | :cstring => panic("this type can't have an expectation")
  }
}

fn from_hex(typed: [u8]) -> List<u8>? { codec.from_hex(typed.filter(byte => byte != ' ')) }

fn float_bits(size: Size, typed: [u8]) -> i128? {
  special: F64? = match typed.utf8() else "" {
    "Infinity" => F64.infinity()
    "-Infinity" => -F64.infinity()
    "NaN" => F64.nan()
    else => none
  }

  if special is some(x) {
    return if size == 4 { i128(F32(x).bits()) } else { i128(x.bits()) }
  }

  // An F32 is parsed as one, since going through an F64 would round it twice.
  if size == 4 {
    x = try typed.to_f32()
    if x.is_finite() { i128(x.bits()) } else { none }
  } else {
    x = try typed.to_float()
    if x.is_finite() { i128(x.bits()) } else { none }
  }
}
