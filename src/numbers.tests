expect decode([0x12, 0x34, 0x56], :big, false) == 0x123456
expect decode([0x12, 0x34, 0x56], :little, false) == 0x563412
expect decode([0xff, 0xfe], :big, true) == -2
expect decode([0xff; 8], :big, false) == 0xffff_ffff_ffff_ffff
expect encode(-2, 3, :little, true) == [0xfe, 0xff, 0xff]
expect encode_varint(624_485) == [0xe5, 0x8e, 0x26]

test "each width takes the ends of its range, and nothing beyond them" {
  width = each(1..=8)
  order = each(ByteOrder.all)
  is_signed = each(false, true)
  count = i128(1) << (8 * width)
  lowest = if is_signed { -count / 2 } else { 0 }
  for number in [lowest, lowest + count - 1] {
    expect decode(try encode(number, width, order, is_signed), order, is_signed) == number
  }

  expect encode(lowest - 1, width, order, is_signed) is none
  expect encode(lowest + count, width, order, is_signed) is none
}

test "any bytes survive being decoded and encoded" (
  bytes: [u8; 8],
  width: Width,
  order: ByteOrder,
  is_signed: Bool,
) {
  number = decode(bytes[..width], order, is_signed)
  expect (try encode(number, width, order, is_signed)) == bytes[..width]
}

test "a varint reads back" (number: u64) { expect decode_varint(encode_varint(number)) == number }

test "a typed number is read exactly, in each radix" (number: u64) {
  for text in [number.text(), "0x{number.to_radix(16, 1)}", "0b{number.to_radix(2, 1)}"] {
    expect parse(text) == i128(number) and parse("-{text}") == -i128(number)
  }
}

test "numbers are typed in decimal, hex or binary" {
  expect parse("42") == 42 and parse("-0xfF") == -255 and parse("0b101") == 5
  expect parse(each("", "-", "0x", "1.5", " 1", "--1", "0b2", "12a")) is none
  expect parse("9".repeat(40)) is none
}
