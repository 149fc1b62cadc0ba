// Whole numbers, as they're stored in a file and as they're typed. An i128 holds any of them,
// whether it's signed or not.
pub type ByteOrder = little | big
pub type Width = Int where 1 <= it <= 8

// Ten groups of seven bits are enough for any 64-bit number.
pub const max_varint_size = 10

// Returns how many different numbers fit in this many bytes.
table capacity(width: Width) -> i128 {
  1    => 0x100
  2    => 0x1_0000
  3    => 0x100_0000
  4    => 0x1_0000_0000
  5    => 0x100_0000_0000
  6    => 0x1_0000_0000_0000
  7    => 0x100_0000_0000_0000
  else => 0x1_0000_0000_0000_0000
}

pub data Range { lowest: i128, highest: i128 }

pub fn range_of(width: Width, is_signed: Bool) -> Range {
  count = capacity(width)
  if is_signed {
    Range { lowest: -(count / 2), highest: count / 2 - 1 }
  } else {
    Range { lowest: 0, highest: count - 1 }
  }
}

pub fn decode(bytes: [u8], order: ByteOrder, is_signed: Bool) -> i128 {
  require 1 <= bytes.size <= 8

  var bits: u64 = 0
  match order {
    :big => for byte in bytes { bits = (bits <<% 8) | u64(byte) }
    :little => for byte in reverse bytes { bits = (bits <<% 8) | u64(byte) }
  }

  count = capacity(bytes.size)
  if is_signed and i128(bits) >= count / 2 { i128(bits) - count } else { i128(bits) }
}

pub spec fn fits(number: i128, width: Width, is_signed: Bool) -> Bool {
  half = 1 << (8 * width - 1)
  if is_signed { -half <= number < half } else { 0 <= number < 2 * half }
}

// Returns none if the number doesn't fit.
pub fn encode(number: i128, width: Width, order: ByteOrder, is_signed: Bool) -> List<u8>? {
  claim (result is not none) == fits(number, width, is_signed)

  range = range_of(width, is_signed)
  if not range.lowest <= number <= range.highest { return none }
  bits = u64(if number < 0 { number + capacity(width) } else { number })
  match order {
    :big => copy bits.be_bytes()[8 - width..]
    :little => copy bits.le_bytes()[..width]
  }
}

// A number that's accepted reads back as itself.
pub proof fn reads_back(number: i128, width: Width, order: ByteOrder, is_signed: Bool) {
  claim if encode(number, width, order, is_signed) is some(bytes) {
    bytes.size == width and decode(bytes, order, is_signed) == number
  } by {
    cases width
  }
}

// A varint is an unsigned LEB128 number: seven bits to a byte, with the lowest first.
pub spec fn varint_value(bytes: [u8]) -> Int {
  lowest = bytes.first() else return 0
  Int(lowest) % 128 + 128 * varint_value(bytes[1..])
}

// A varint ends at its first byte that's below 0x80.
pub spec fn is_one_varint(bytes: [u8]) -> Bool {
  1 <= bytes.size <= max_varint_size
    and every at, byte in bytes { (byte < 0x80) == (at == bytes.size - 1) }
}

pub fn decode_varint(bytes: [u8]) -> i128 {
  require bytes.size <= max_varint_size
  claim result == varint_value(bytes)

  var number: i128 = 0
  for byte in reverse bytes { number = number * 128 + i128(byte & 0x7f) }

  number
}

pub fn encode_varint(number: u64) -> List<u8> {
  claim is_one_varint(result) and varint_value(result) == number

  var bytes = List<u8>(), rest = number
  while rest >= 0x80 {
    // What's written, followed by what's left, is the whole number's encoding.
    invariant bytes + varint_bytes(rest) == varint_bytes(number)

    bytes.push(u8(rest & 0x7f) | 0x80)
    rest >>= 7
  }

  prove varint_bytes(number).size <= max_varint_size
  bytes + [u8(rest)]
}

spec fn varint_bytes(number: u64) -> [u8] {
  claim result.size >= 1 and varint_value(result) == number
  claim every at, byte in result { (byte < 0x80) == (at == result.size - 1) }

  if number < 128 { [u8(number)] } else { [u8(number % 128 + 128)] + varint_bytes(number / 128) }
}

// Returns the same number as a varint of at least this many bytes.
pub fn pad_varint(bytes: [u8], size: Size) -> List<u8> {
  proved require is_one_varint(bytes) and size <= max_varint_size
  claim is_one_varint(result) and varint_value(result) == varint_value(bytes)
  claim result.size == max(bytes.size, size)
  decreases size

  if bytes.size >= size { return copy bytes }
  higher: [u8] = if bytes.size > 1 { bytes[1..] } else { [0] }
  [bytes[0] % 128 + 128] + pad_varint(higher, size - 1)
}

// Reads a number such as 42, -7, 0xff or 0b101. Returns none if it's malformed or beyond an i128.
pub fn parse(text: [u8]) -> i128? {
  magnitude = text.strip_prefix("-") else text
  radix = if magnitude.starts_with("0x") {
    16
  } else if magnitude.starts_with("0b") {
    2
  } else {
    10
  }

  digits = if radix == 10 { magnitude } else { magnitude[2..] }
  if digits.is_empty() { return none }

  var number: i128 = 0
  for digit in digits {
    number = try (try number.checked_mul(radix)).checked_add(try digit.to_digit(radix))
  }

  if text.starts_with("-") { -number } else { number }
}
