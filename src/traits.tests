import ./parser

// Returns the traits of a record R(n) with these fields.
fn traits_of(fields: Str) -> Traits {
  others = "record Named \{ name: cstring } record Tail \{ rest: bytes($end - $here) }"
  of_records(parser.parse("r: R(1) record R(n) \{ {fields} } {others}"))[1]
}

test "a size that only depends on arguments doesn't vary" {
  fields = each(
    "a: u8[n * 2] b: bytes(n) if n > 1",
    "a: choice n \{ 1 => u8 else => u16 }",
    "a: u8 b: Named at a if a",
    "a: Named within n",
    "a: R(n - 1) if n > 0",
  )

  expect not traits_of(fields).varies
}

test "a size that depends on the file or on a position varies" {
  fields = each(
    "a: u8 b: u8[a]",
    "a: u8 b: u8 if a",
    "a: u8 b: u8 within a",
    "a: u8 b: R(a) if n",
    "a: u8 b: choice a \{ 1 => u8 }",
    "a: bytes(-$here % 4)",
    "a: Named[2]",
    "a: u8[]",
    "a: u8[until == 0]",
  )

  expect traits_of(fields).varies
}

test "jumps and windows are found through records that contain each other" {
  all = of_records(parser.parse("a: A record A \{ b: B[1] } record B \{ a: A at 1 within 2 }"))
  expect all.all(traits => traits.has_jumps and traits.has_windows)
}

test "$end is found in any expression, unless a window gives it another meaning" {
  fields = each(
    "a: u8[2] b: bytes(a[1 - $end]) within 2",
    "a: bytes($end)[] within 2",
    "a: choice n \{ 1 => bytes($end)[2] } within 2",
    "a: R($end) within 2",
    "a: u8 if $end",
    "a: Tail",
  )

  expect traits_of(fields).uses_end
  expect not traits_of("a: Tail within 2 b: bytes($start + $here)").uses_end
}
