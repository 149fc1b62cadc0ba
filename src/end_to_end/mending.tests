// What `mend` writes, refuses and warns of.
import server/scenarios { CommandResult, read_file_bytes, run_command }
import ../main { with_files }
import ./expecting { printed, stale, stopped }
import ./samples {
  doubling_nodes, tagged_format, tagged_node_format, totaled, totaled_format, with_stale_crc,
}

// Checks what mend prints and leaves, and that there's then nothing more to mend.
fn expect_mended(description: Str, arguments: Str, before: [u8], after: [u8], lines: Str) {
  with_files(description, before, () => {
    expect run_command("mend d f {arguments}") == printed(lines)
    expect read_file_bytes("f") == after
    expect run_command("check d f {arguments.replace("--force", "")}").exit_code == 0
    expect run_command("mend d f {arguments}") == CommandResult {}
  })
}

fn expect_unmended(description: Str, arguments: Str, contents: [u8], exit_code: Int, reason: Str) {
  advice = if exit_code == 3 { ". To insist, add --force" } else { "" }
  with_files(description, contents, () => {
    expect run_command("mend d f {arguments}")
      == stopped(exit_code, "nothing was mended: {reason}{advice}")
    expect read_file_bytes("f") == contents
  })
}

test "mend corrects a checksum, which set then makes stale" with scenarios {
  with_stale_crc(() => {
    expect run_command("mend d f") == printed("crc = 5 -> 3421780262")
    expect run_command("set d f body 987654321")
      == stale(`body = "123456789" -> "987654321"`, "crc")
  })
}

test "what mending breaks is mended too, unless it's outside the path" with scenarios {
  line = "rows[1].sum = 0 -> 786440"
  rows = concat([totaled[2..10], [8, 0, 12, 0]])
  with_files(totaled_format, totaled, () => {
    expect run_command("mend d f rows.0") == CommandResult {}
    expect run_command("mend d f rows") == stale(line, "total")
  })

  expect_mended(totaled_format, "rows.1.sum --force", totaled, concat([[20, 0], rows]), line)
  expect_mended(totaled_format, "", totaled, concat([[40, 0], rows]), "total = 20 -> 40\n{line}")
}

test "a mend of one record warns that it breaks a sum outside it" with scenarios {
  description =
    "total: u8 expect sum(1, $end) row: Row record Row \{ id: u8, twice: u8 expect 2 * id }"
  with_files(description, [4, 4, 0], () => {
    expect run_command("mend d f row") == stale("row.twice = 0 -> 8", "total")
  })
}

test "mend goes by the final values of the fields that an expectation reads" with scenarios {
  for first in ["a: u8 expect b * 2", "a: u8 expect 2 * sum(b + 1, 3)"] {
    expect_mended("{first} b: u8 expect 1", "", [2, 200, 1], [2, 1, 1], "b = 200 -> 1")
  }

  twice = "size: u8 expect again body: bytes(size) again: u8 expect $here - 1"
  expect_mended(twice, "", [1, 7, 9], [1, 7, 1], "again = 9 -> 1")
}

test "a shared record is mended once, but each field that shares bytes gets its line"
    with scenarios {
  var contents = doubling_nodes()
  contents[12] = 'B'
  expect_mended(tagged_node_format, "", contents, doubling_nodes(), "root.left*4.tag = 66 -> 65")
  both = `a: text(2) expect "A" b: bytes(1) at 0 expect "A"`
  expect_mended(both, "", "xy", "A\0", "a = \"xy\" -> \"A\"\nb = 78 -> 41")
}

test "a refused mend says why, and changes nothing" with scenarios {
  (fields, exit_code, reason) = each(
    ("b: u8 expect 128 * a", 2, "256 doesn't fit b: it takes a whole number from 0 to 255"),
    (`b: bytes(1) expect "ab"`, 2, "6162 doesn't fit b: it takes exactly 1 byte"),
    (`b: text(1) expect "ab"`, 2, `"ab" doesn't fit b: it has room for only 1 byte`),
    ("b: text expect 1", 2, "1 doesn't fit b: it takes a text that doesn't end with a NUL"),
    ("b: u8 at 0 expect 3", 2, "the expectations don't settle, and a is left unmet"),
    ("b: bytes(a)", 3, "b would be resized"),
    ("b: u8 if a == 1", 3, "b would disappear"),
    ("b: u8 at 9", 1, "b: offset 9 is outside the file"),
    ("b: u8 expect 1 / (2 - a)", 1, "b: its expectation can't be worked out: a / has no answer"),
  )

  expect_unmended("a: u8 expect 2 {fields}", "", [1, 1, 1], exit_code, reason)
}

test "mend only warns of damage outside its path" with scenarios {
  with_files("a: u8 expect 2 b: bytes(9) c: u8[a]", [1], () => {
    result = run_command("mend d f a")
    expect result.exit_code == 0 and result.stderr.contains("weren't checked")
  })
}

test "in a forced mend, the new layout decides where the fields lie" with scenarios {
  before = concat([[5], "alice\0OK"])
  after = concat([[7], "alice\0OK"])
  expect_unmended(tagged_format, "", before, 3, "tag would move from 0x5 to 0x7")
  expect_mended(tagged_format, "--force", before, after, "tag_at = 5 -> 7")
  lines = "tag_at = 0 -> 7\ntag = \"no\" -> \"OK\""
  expect_mended(tagged_format, "--force", "\0alice\0no", after, lines)
}

test "in a forced mend, the new layout decides which expectations there are" with scenarios {
  description = "a: u8 expect 2 gone: u16 if a == 1 expect 1 << 20 new: u8 if a == 2 expect 7"
  expect_mended(description, "--force", [1, 1, 1], [2, 7, 1], "a = 1 -> 2\nnew = 1 -> 7")
  expect_unmended("a: u8 expect 9 b: u8 at a", "--force", [0], 1, "b: offset 9 is outside the file")

  late = """
    to: u8 expect 1 r: R at to
    record R \{ size: u8 expect again body: bytes(size) again: u8 expect $here - 2 }
    """
  expect_mended(late, "--force", [9, 1, 7, 0], [1, 1, 7, 1], "to = 9 -> 1\nr.again = 0 -> 1")
}

test "an expectation may depend on another by way of an argument" with scenarios {
  description = "n: u8 expect 1 r: R(n) record R(p) \{ size: u8 expect p, body: bytes(size) }"
  expect_mended(description, "", [0, 1, 7], [1, 1, 7], "n = 0 -> 1")
}

test "a circle is mended if it settles" with scenarios {
  expect_mended("a: u8 expect b b: u8 expect a", "", [1, 2], [2, 2], "a = 1 -> 2")
  expect_mended("a: u8 expect a / 2", "", [255], [0], "a = 255 -> 0")
  sized = "total: u8 expect end(body) size: u8 expect total - 2 body: bytes(size)"
  expect_mended(sized, "", [2, 1, 7], [3, 1, 7], "total = 2 -> 3")
}

test "a circle that doesn't settle is refused, however it's closed" with scenarios {
  fields = each(
    "a: u8 expect (b + 1) % 256 b: u8 expect a",
    "a: u32 expect a + 1",
    "a: u16 expect sum(0, 4) + 1 b: u16 expect a",
    "a: u16 expect r.x + 1 r: R(a) record R(p) \{ x: u16 expect p }",
    "a: u8 expect sum(3, 4) b: u8 at 3 if a expect 0",
    "a: u8 b: u8 at a - 1 expect 3",
  )

  with_files(fields, [1, 1, 1, 1], () => {
    result = run_command("mend d f {if fields.contains(" at ") { "--force" } else { "" }}")
    expect result.exit_code == 2 and result.stdout == "" and result.stderr.contains("don't settle")
    expect read_file_bytes("f") == [1, 1, 1, 1]
  })
}

test "a field that's right isn't rewritten, even for the sake of another" with scenarios {
  reason = "the expectations don't settle without changing a, which is right as it is"
  expect_unmended("a: u8 expect a & 7 b: u8 at 0 expect 2", "", [1], 2, reason)
  for own in ["a & 7", "sum(a + 1, a + 2)"] {
    expect_unmended("a: u8 expect {own} b: u8 at 0 expect 2", "", [1, 0, 1, 2], 2, reason)
  }
}

test "mending a field that would move itself needs --force" with scenarios {
  expect_unmended("a: u8 b: u8 at a expect 1", "", [0, 0], 3, "b would move from 0x0 to 0x1")
}
