expect shown(:integer(:big, false), [0xff; 8]) == "18446744073709551615"
expect shown(:float(:big), [0x3d, 0xcc, 0xcc, 0xcd]) == "0.1"
expect shown(:float(:little), [0, 0, 0, 0, 0, 0, 0xf0, 0xff]) == "-Infinity"
expect shown(:float(:big), [0x7f, 0xc0, 0, 0]) == "NaN"
expect shown(:bytes, [0, 0xab]) == "00ab"
expect shown(:text, concat(["é\"\\\n", [0x1b, 0xff]])) == `é\"\\\x0a\x1b\xff`
expect parse(:text, 6, `a\n\x41`) == ['a', '\n', 'A', 0, 0, 0]
expect parse(:text, 3, `\r\0\t`) == ['\r', 0, '\t']
expect parse(:bytes, 2, "0A ff") == [0x0a, 0xff]
expect parse(:cstring, 1, "hi") == ['h', 'i', 0]

test "a value that doesn't fit is refused" {
  expect parse(:integer(:big, false), 1, each("256", "-1", "1.0", "")) fails :not_in_range(_)
  expect parse(:varint, 1, each("-1", "0x10000000000000000", "x")) fails :not_in_range(_)
  expect parse(:float(:big), 4, each("1e39", "x", "inf")) fails :not_a_float
  expect parse(:float(:big), 8, "1e309") fails :not_a_float
  expect parse(:bytes, 2, each("00", "000000", "000", "zzzz")) fails :not_hex(2)
  expect parse(:text, 2, "abc") fails :too_long(2)
  expect parse(:text, 9, each(`\q`, `\x4`, `\xzz`, `a\`)) fails :bad_escape
  expect parse(:cstring, 9, `a\0`) fails :has_nul
}

test "any bytes or text can be typed back as they're shown" (bytes: List<u8>, is_text: Bool) {
  encoding: Encoding = if is_text { :text } else { :bytes }
  text = shown(encoding, bytes)
  expect not text.char_list().any(char => char.is_unsafe_to_print() or char == '\n')
  expect parse(encoding, bytes.size, text) == bytes
}

test "any float but a NaN can be typed back as it's shown" (
  bytes: [u8; 8],
  order: ByteOrder,
  is_wide: Bool,
) {
  size = if is_wide { 8 } else { 4 }
  text = shown(:float(order), bytes[..size])
  if text != "NaN" { expect parse(:float(order), size, text) == bytes[..size] }
}

test "the odd floats can be typed back as they're shown" {
  text = each("-0", "NaN", "Infinity", "-Infinity")
  expect shown(:float(:big), parse(:float(:big), each(4, 8), text)) == text
}
