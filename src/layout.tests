import system { FakeDisk }
import ./stored { with_layout }

with Fs, Disk, FileInfo, FileControl = FakeDisk.new()

// Returns the start and end of a field. Its steps are names or indexes, with spaces between.
fn locate(text: Str, contents: [u8], steps: Str) -> (Int, Int) {
  with_layout(text, contents, (edit layout) => {
    var place = layout.whole_file()
    for step in steps.words() {
      place = if step.to_int() is some(index) {
        layout.item(place, index)
      } else {
        name = layout.description.names.find(step) else panic("the test names a field")
        layout.member(place, Name(name))
      }
    }

    (place.start, layout.end_of(place))
  })
}

const zeros = [u8(0); 40]

test "sizes, counts, choices and conditions follow earlier values" {
  expect locate("n: u8 a: bytes(n) b: u16", [2, 0, 0, 0, 0], "b") == (3, 5)
  expect locate("n: u8 a: u16[n][2]", [1, 0, 0, 0, 0], "a 1 0") == (3, 5)
  expect locate("n: u8[2] a: u8[n[1]]", [0, 1, 9], "a") == (2, 3)
  expect locate("k: text(2) a: choice k \{ \"a\" => u8 else => u16 }", "a\0..", "a") == (2, 3)
  expect locate("n: u8 a: u32 if n b: u8", [0, 0], "b") == (1, 2)
  expect locate("n: u8 a: u8 if n b: u8 if n == 0 or a", [0, 0], "b") == (1, 2)
  expect locate("n: u8 a: R(n + 1) record R(m) \{ b: bytes(m) }", [1, 0, 0], "a") == (1, 3)
  expect locate("a: u8 pad: bytes(-$here % 4) b: u8", zeros, "b") == (4, 5)
}

test "some values and arrays find their own end" {
  expect locate("a: cstring b: varint c: bytes", [1, 0, 0x80, 1, 7, 7], "c") == (4, 6)
  expect locate("a: cstring[]", "ab\0\0c\0", "a 2") == (4, 6)
  expect locate("a: u8[until == 0]", [1, 2, 0, 0], "a") == (0, 3)
  expect locate("a: R[until k == 2] record R \{ j: u8 k: u8 }", [2, 1, 0, 2, 0], "a") == (0, 4)
}

// Every string of up to three bytes, each of which is a letter or a NUL.
fn short_strings() -> List<Text> {
  var found: List<Text> = [""]
  for index in 0..7 { found += [found[index] + "a", found[index] + "\0"] }
  found
}

// Whether a field of this type that begins the file equals `other`, in each way of asking.
fn verdicts(type: Str, contents: Str, other: Str, earlier: Str = "") -> List<Bool> {
  conditions = ["x: u8 if k == {other}", "x: u8 if {other} == k", "x: u8 if (k != {other}) == 0"]
  var found = conditions.map(field => size_of_x("{earlier} k: {type} {field}", contents) == 1)
  if other.starts_with("\"") {
    choice = "k: {type} x: choice k \{ {other} => u8, else => u16 }"
    found.push(size_of_x(choice, contents) == 1)
  }

  for array in ["{type}[until == {other}]", "R[until k == {other}] record R \{ k: {type} }"] {
    found.push(size_of_x("{earlier} x: {array}", contents) == contents.size)
  }

  found
}

fn size_of_x(text: Str, contents: Str) -> Int? {
  (start, end) = locate(text, contents + "..", "x") catch Problem(_) { return none }
  end - start
}

test "NULs at the end count in every comparison but that of a text with a quoted text" {
  stored = each(short_strings().filter(it => not it.is_empty()))
  for meant in short_strings() {
    quoted = "\"{meant.replace("\0", `\0`)}\""
    is_same_text = (stored + "\0\0\0").first_bytes(3) == (meant + "\0\0\0").first_bytes(3)
    expect verdicts("text({stored.size})", stored, quoted).all(it => it == is_same_text)
    expect verdicts("bytes({stored.size})", stored, quoted).all(it => it == (stored == meant))
    if not stored.has(0) {
      expect verdicts("cstring", stored + "\0", quoted).all(it => it == (stored == meant))
    }
  }

  // The NULs that end a field of bytes count against a text too.
  size = stored.size
  expect verdicts("text({size})", stored, "raw", earlier: "raw: bytes({size}) at 0")
    .all(it => it == not stored.ends_with("\0"))
}

test "a jump takes no room, and a window takes just its size" {
  expect locate("p: u8 a: u16 at p b: u8", [2, 0, 0, 0], "a") == (2, 4)
  expect locate("p: u8 a: u16 at p b: u8", [99, 0], "b") == (1, 2)
  expect locate("a: u8 within 5 b: u8", zeros, "b") == (5, 6)
  expect locate("a: u16[] within 6", zeros, "a 2") == (4, 6)
  expect locate("a: u16[] within 6", zeros, "a 3") fails :no_item(3)
  expect locate("a: u8 r: R within 4 record R \{ b: u8 at $start + $end }", zeros, "r b") == (6, 7)
}

test "damage is a problem" {
  expect locate("a: u32", [0], "a") fails :overrun(0, 4, 1)
  expect locate("a: u32 within 2", zeros, "a") == (0, 2)
  expect locate("a: u16[21] b: u8", zeros, "b") fails :because_of("a", :overrun(40, 2, 40))
  expect locate("a: u32[99]", zeros, "a 50") fails :because_of("item 10", :overrun(40, 4, 40))
  expect locate("a: cstring", "ab", "a") fails :unterminated(0)
  expect locate("a: varint", List.filled(10, u8(0x80)) + [0], "a") fails :unterminated(0)
  expect locate("p: i8 a: u8 at p", [0xff], "a") fails :jump_outside(-1)
  expect locate("n: u64 a: bytes(n)", [0xff; 8], "a") fails :impossible_amount(_)
  expect locate("k: u8 a: choice k \{ 1 => u8 }", zeros, "a") fails :no_case("0")
  expect locate("k: text a: choice k \{ 1 => u8 }", "x".repeat(99), "a") fails :no_case(
    "\"xxxxxxxxxxxxxxxxxxxxxxxxxxxxxxxx\"..."
  )
  expect locate("n: u8 a: bytes(1 / n)", zeros, "a") fails :no_answer("/")
  expect locate("n: f32 a: bytes(n)", zeros, "a") fails :because_of("n", :not_comparable)
  expect locate("n: text(1) a: bytes(n)", zeros, "a") fails :not_a_number
  expect locate("n: u8 if 0 a: bytes(n)", zeros, "a") fails :because_of("n", :no_member("n"))
  expect locate("a: bytes(0)[]", zeros, "a") fails :empty_item(0)
}

test "endless recursion is a problem, and doesn't overflow the stack" {
  expect locate("a: A record A \{ a: A }", zeros, "a") fails :too_deep
  expect locate("a: A record A \{ a: A at 0 b: bytes(a.b) }", zeros, "a") fails :too_deep
  deepest = "a: A(190) record A(n) \{ a: A(n - 1) if n b: A(190) at 0 c: bytes(b.c) }"
  expect locate(deepest, zeros, "a") fails :too_deep
}

// Each way in which the size of a field x can depend on a value, in a record that starts with n.
fn dependents(value: Str) -> List<Text> {
  [
    "x: bytes({value})",
    "x: u8[{value}]",
    "x: u8[until == {value}]",
    "x: u8 if {value}",
    "x: bytes within {value}",
    "x: Sized({value})",
    "x: choice {value} \{ 0 => u8 }",
    "w: u8 at {value} x: bytes(w)",
    "w: u8[1] x: bytes(w[{value}])",
  ]
}

const sized_record = "record Sized(size) \{ x: bytes(size) }"

// Each way in which a record A can reach the last field of the A at offset 0.
fn ways_back() -> List<Text> {
  var found: List<Text> = ["x: Link[until a.z == 0]", "x: Link[until to_z == 0]"]
  for (link, value) in [("A at 0", "c.z"), ("A[2] at 0", "c[1].n"), ("Link", "c.a.z")] {
    found += dependents(value).map(field => "c: {link} {field}")
  }

  found
}

test "however a record's size depends on itself, that's a problem" {
  fields = each(ways_back())
  link = "record Link \{ n: u8 a: A at 0 to_z: u8 at a.z }"
  text = "a: A record A \{ n: u8 {fields} z: u8 } {link} {sized_record}"
  expect locate(text, zeros, "a") fails :too_deep
}

// Each way in which a record A can hold another, unless its n is 0, and then depend on that one.
fn ways_down() -> List<Text> {
  var found: List<Text> = ["c: A[until z == 0] if n"]
  for (inner, value) in [
    ("A if n", "n and c.z"),
    ("A[n]", "n and c[0].z"),
    ("A[2 * n]", "n and c[1].n"),
  ] {
    found += dependents(value).map(field => "c: {inner} {field}")
  }

  found
}

fn nested_size(fields: Str, depth: Size) -> Int {
  text = "a: A record A \{ n: u8 {fields} z: u8 } {sized_record}"
  locate(text, List.filled(depth, u8(1)) + List.filled(1000, u8(0)), "a").1
}

// These two would never end if each level did the work of the one below it twice.
test "however a record depends on the one inside it, a deep one is measured" {
  fields = each(ways_down())
  shallow = nested_size(fields, 1)
  expect nested_size(fields, 45) == shallow + 44 * (nested_size(fields, 2) - shallow)
}

test "a long chain is followed, though each field names the one before it twice" {
  counting = List.filled_by(50, at => u8(at + 1))
  chain = List.filled_by(45, at => "p{at + 1}: u8 at p{at} if p{at}").join(" ")
  expect locate("p0: u8 {chain}", counting, "p45") == (45, 46)
  linked = "a: A record A \{ n: u8 c: A at n if n < 45 p: u8 at (n == 45 or c.p + c.p) + n }"
  expect locate(linked, counting, "a p") == (2, 3)
}

test "a costly reference that's remembered isn't taken for one that differs in any way" {
  other = each(
    "R(21) at 0 within 50",
    "R(20) at 1 within 49",
    "R(20) at 0 within 51",
    "S(20) at 0 within 50",
  )

  text = """
    both: Both
    sum: u8 at both.v
    record Both \{ a: R(20) at 0 within 50, b: {other}, v: u8 at a.v + b.v }
    record R(k) \{ t: T(k), v: u8 at 0 * t.z + t.v }
    record S(k) \{ t: T(k + 1), v: u8 at 0 * t.z + t.v }
    record T(k) \{ rows: Row[k], z: u8, v: u8 at z + $end }
    record Row \{ n: u8, x: bytes(0 * n) }
    """

  // Each byte holds its own offset, so a.v is 70 and b.v is 71.
  expect locate(text, List.filled_by(200, at => u8(at)), "sum") == (141, 142)
}

test "a long cstring that's remembered isn't taken for one with another start or room" {
  fields = "a: cstring at 0 b: cstring at 301 c: cstring at 0 within 299"
  contents = "x".repeat(300) + "\0" + "y".repeat(400) + "\0"
  expect locate("{fields} z: bytes(a == a) at b == a", contents, "z") == (0, 1)
  expect locate("{fields} z: u8 if a == c", contents, "z") fails :because_of("c", :unterminated(0))
}

test "an item of a steady array is found without reading the file" {
  text = "a: R(3)[] record R(n) \{ k: u8 b: choice k \{ 1 => u8 } within n }"
  expect locate(text, List.filled(400_000, u8(0)), "a 99999 k") == (399_996, 399_997)
  expect Disk.read_at_yielding.calls.size == 0
}
