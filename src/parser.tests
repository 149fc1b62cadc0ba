fn number(n: Int) -> Expression { :literal(:number(n)) }

fn last_field(text: Str) -> Field {
  parse(text).records[top_level].fields.last() else panic("the test declares a field")
}

fn mistake(text: Str) -> Text {
  _ = parse(text) catch e { return "{e.line}:{e.column}: {e.message}" }
  "none"
}

test "a number's name gives its size, its sign and perhaps its byte order" {
  expect last_field("a: u16").type == :value(:integer(:little, false), number(2))
  expect last_field("endian big a: i24").type == :value(:integer(:big, true), number(3))
  expect last_field("endian big a: f64le").type == :value(:float(:little), number(8))
}

test "operators bind by rank, and from the left" {
  expect last_field("a: u8 at 1 - 2 - 3 * 4").jump
    == :binary(:minus, :binary(:minus, number(1), number(2)), :binary(:times, number(3), number(4)))
  expect last_field("a: u8 if 1 & 2 == 3 << 4").condition == :binary(
    :equal,
    :binary(:bit_and, number(1), number(2)),
    :binary(:shift_left, number(3), number(4)),
  )
}

test "a keyword can name a field" {
  expect parse("endian: u8 at: u8 record: u8 at at or: u8").names
    == ["endian", "at", "record", "or"]
}

test "every part of the syntax parses" {
  description = parse("""
    endian big  # a comment
    n: varint
    rows: Row(n, 2)[n][] within $end - $here
    last: Row(1, 1)[until cell.kind == "a\\"\\x00"] at rows[0][-n % 2].cell.kind if n > 0 and n < 9
    record Row(a, b) \{ cell: choice a \{ 1, -2 => Cell, "x" => bytes(b) else => u8[until == 0] } }
    record Cell \{ kind: text(2), name: cstring, rest: bytes }
    """)

  expect description.records.map(record => record.fields.size) == [3, 1, 3]
}

test "a mistake is reported where it is" {
  expect mistake("a: u8\nb: Blob") == "2:4: there's no type named Blob"
  expect mistake("a: bytes(b) b: u8")
    == "1:10: b isn't a parameter or an earlier field of this record"
  expect mistake("a: u8 a: u8") == "1:7: this record already uses the name a"
  expect mistake("a: R record R(n) \{}") == "1:4: R takes 1 argument"
  expect mistake("record R \{} record R \{}") == "1:20: there's already a type named R"
  expect mistake("record u8 \{}") == "1:8: there's already a type named u8"
  expect mistake("a: u8(1)") == "1:4: u8 takes no size"
  expect mistake("a: u8 endian big") == "1:7: endian has to come first, and only once"
  expect mistake("a: choice 1 \{ 1 => u8, 1 => u8 }") == "1:24: this case is already covered"
  expect mistake("a: choice 1 \{ else => u8 1 => u8 }")
    == "1:26: expected }, since else has to come last"
  expect mistake("a: u8 if \"x") == "1:10: this text isn't closed"
  expect mistake("a: u8 at 1z") == "1:10: this number is malformed or too large"
  expect mistake("record R \{ a: u8") == "1:17: expected a field's name"
  expect mistake("a: u8 at " + "(".repeat(999)).ends_with("this nests too deeply")
}

test "however a field is made deep, that's a mistake" {
  row = " + 1".repeat(50)
  field = each(
    "u8 at 0" + " + 1".repeat(2500),
    "u8 at " + "-".repeat(2500) + "n",
    "u8 at " + "(".repeat(50) + "0" + "{row})".repeat(50),
    "u8 at " + "n[".repeat(50) + "0" + "]{row}".repeat(50),
    "u8" + "[1]".repeat(2500),
    "choice n \{ 0 => ".repeat(50) + "u8" + ("}" + "[1]".repeat(50)).repeat(50),
  )

  expect mistake("n: u8 a: {field}").ends_with("this nests too deeply")
}

test "each field may have a thousand operators" {
  sum = "0" + " + 1".repeat(1000)
  expect mistake("a: u8 at {sum} b: u8 at {sum}") == "none"
}

test "an expectation may name any field of its record" {
  description = parse("a: u8 expect c # é\n record R \{ x: u8 expect x } b: R c: text expect a")
  expect description.records[top_level].fields.map(field => field.expected)
    == [some(:field(2, [])), none, some(:field(0, []))]
  expect description.records[1].fields[0].expected == :field(0, [])
  expect mistake("a: u8 expect x record R \{ x: u8 }")
    == "1:14: x isn't a parameter or a field of this record"
  expect mistake("a: u8 expect c b: bytes(c) c: u8")
    == "1:25: c isn't a parameter or an earlier field of this record"
}

test "only some types can have an expectation, and it comes last" {
  type = each("f32", "varint", "cstring", "u8[1]", "R", "choice 1 \{ 1 => u8 }")
  expect mistake("a: {type}\nexpect 1 record R \{}")
    == "2:1: only a fixed-size integer, bytes or text can have an expect"
  expect mistake("a: u8 expect 1 {each("at", "within", "if", "expect")} 1")
    == "1:16: expect has to come last, and only once"
}

test "expect can still name a field or a record" {
  description = parse("a: u8 expect: expect b: u8 at expect record expect \{}")
  expect description.names == ["a", "expect", "b"]
  expect last_field("expect: u8 expect expect").expected == :field(0, [])
}

test "edges and checksums are only allowed in an expectation, and their names aren't reserved" {
  name = each("start", "end", "crc32", "adler32", "sum")
  expect mistake("a: u8 expect 1 b: bytes({name}(a))")
    == "1:25: {name}() is only allowed in an expect"
  expect mistake("{name}: u8 a: bytes({name}) expect {name} + end({name})") == "none"
}

test "an edge takes a field, and a checksum two offsets" {
  argument = each("1", "p", "a + 1", "a, a", "end(a)")
  expect mistake("record R(p) \{ a: u8 expect end({argument}) }") == "1:28: end takes one field"
  expect mistake("a: u8 expect sum({each("1", "1, 2, 3")})") == "1:14: sum takes two offsets"
  expect mistake("a: u8 expect " + "sum(0, ".repeat(999)).ends_with("this nests too deeply")
}
