// These tests run the real main on a simulated machine.
import codec
import random
import sim
import server/scenarios {
  CommandResult, check_all_or_nothing, check_concurrent, read_file, read_file_bytes, run_command,
  start_command, write_file,
}
import ./formats { Format }
import ./graphs { node_size }
import ./model { Model }
import ./model_edits { Change, Outcome, Targets, refusal }
import ./model_expectations { is_at_or_below, judge_all, random_model }

// A small archive, which has a table of entries that point to their names.
const archive_format = """
  endian big
  magic: text(4)
  count: u8
  entries: Entry[count]
  note: cstring
  check: u16le

  record Entry \{
    kind: u8
    name_at: u8
    name: cstring at name_at
    value: choice kind \{ 1 => i16, 2 => u16, 3 => f32 }
  }
  """

fn archive() -> List<u8> {
  concat([
    "ARC\0",
    [2],
    [1, 22, 0xff, 0xfe],
    [3, 23, 0x3f, 0xc0, 0, 0],
    "hi\0",
    [1, 2],
    "??",
    "abc\0",
  ])
}

// Runs a test's commands on a machine with a description in `d` and a binary file in `f`.
fn with_files(description: Str, contents: [u8], scene: fn()) {
  scenarios.run(main, autostart: false, files: [("d", description.bytes), ("f", contents)], scene)
}

fn with_archive(scene: fn()) { with_files(archive_format, archive(), scene) }

fn printed(lines: Str) -> CommandResult { CommandResult { stdout: "{lines}\n" } }

fn stopped(exit_code: Int, message: Str) -> CommandResult {
  CommandResult { exit_code, stderr: "binfield: {message}\n" }
}

test "get prints a value" with scenarios {
  with_archive(() => {
    expect run_command("get d f magic") == printed("ARC")
    expect run_command("get d f entries[0].value") == printed("-2")
    expect run_command("get d f entries.1.value") == printed("1.5")
    expect run_command("get d f entries[1].name") == printed("bc")
    expect run_command("get d f check") == printed("513")
  })
}

test "get lists the values in a record, an array or the whole file" with scenarios {
  with_archive(() => {
    expect run_command("get d f entries[0]") == printed("""
      entries[0].kind = 1
      entries[0].name_at = 22
      entries[0].name = "abc"
      entries[0].value = -2
      """)

    expect run_command("get d f").stdout.lines().size == 12
  })
}

test "damage is reported, and the fields that can still be placed are listed" with scenarios {
  description = """
    boxed: Pair within 2
    far: u8 at 99
    list: Pair[3]
    lost: u8
    near: u8 at 1
    record Pair \{ kind: u8, value: choice kind \{ 1 => u8 } }
    """

  with_files(description, [7, 8, 1, 5, 9, 0, 0, 0, 0], () => {
    result = run_command("get d f")
    expect result.exit_code == 1
    expect result.stdout.lines()
      == ["boxed.kind = 7", "list[0].kind = 1", "list[0].value = 5", "list[1].kind = 9", "near = 8"]
    expect result.stderr.lines() == [
      "binfield: boxed.value: the choice has no case for 7",
      "binfield: far: offset 99 is outside the file",
      "binfield: list[1].value: the choice has no case for 9",
    ]
  })
}

test "what's left of a window that was cut short is listed" with scenarios {
  with_files("size: u8 body: u8[] within size tail: u8", [9, 1, 2], () => {
    expect run_command("get d f") == CommandResult {
      exit_code: 1,
      stdout: "size = 9\nbody[0] = 1\nbody[1] = 2\n",
      stderr: "binfield: body: it needs 9 bytes at 0x1, but the room ends at 0x3\n",
    }
  })
}

test "a linked list is followed until it ends or loops" with scenarios {
  description = "list: Node at 0 record Node \{ to: u8 next: Node at to if to != 99 }"
  with_files(description, [1, 2, 3, 4, 99], () => {
    expect run_command("get d f").stdout
      .ends_with("list.next.next.next.to = 4\nlist.next*4.to = 99\n")
    expect run_command("get d f list.next*4.to") == printed("99")
    write_file("f", [1, 0])
    expect run_command("get d f") == CommandResult {
      exit_code: 1,
      stdout: "list.to = 1\nlist.next.to = 0\n",
      stderr: "binfield: list.next.next: the jump to 0x0 leads back to itself\n",
    }
  })
}

const tree_format = """
  root: Node at $end - 4
  record Node \{ id: u8, n: u8, first: u8, kids: Node[n] at first, total: u8 expect id + n }
  """

test "a leaf's empty array may have the offset of the one that it's in" with scenarios {
  with_files(tree_format, [2, 0, 0, 2, 3, 0, 0, 3, 1, 2, 0, 3], () => {
    expect run_command("set d f root.kids.0.id 9 --mend")
      == printed("root.kids[0].id = 2 -> 9\nroot.kids[0].total = 2 -> 9")
    expect run_command("check d f") == printed("3 checked, 0 unmet")
  })
}

test "a child may have its elder sibling as its own child, but not itself" with scenarios {
  with_files(tree_format, [2, 0, 1, 2, 3, 1, 0, 4, 1, 2, 0, 3], () => {
    expect run_command("get d f") == printed("""
      root.id = 1
      root.n = 2
      root.first = 0
      root.kids[0].id = 2
      root.kids[0].n = 0
      root.kids[0].first = 1
      root.kids[0].total = 2
      root.kids[1].id = 3
      root.kids[1].n = 1
      root.kids[1].first = 0
      root.kids[1].kids[0].id = 2
      root.kids[1].kids[0].n = 0
      root.kids[1].kids[0].first = 1
      root.kids[1].kids[0].total = 2
      root.kids[1].total = 4
      root.total = 3
      """)

    write_file("f", [2, 0, 1, 2, 3, 2, 0, 5, 1, 2, 0, 3])
    result = run_command("{each("get", "check", "map", "dump")} d f")
    expect result.exit_code == 1
    expect result.stderr == "binfield: root.kids[1].kids: the jump to 0x0 leads back to itself\n"
  })
}

test "an until that jumps back to its own array is damage" with scenarios {
  description = """
    root: Folder
    record Folder \{ entries: Entry[until folder.last == 1], last: u8 }
    record Entry \{ to: u8, folder: Folder at to }
    """

  with_files(description, [0, 0], () => {
    expect run_command("get d f root.last")
      == stopped(1, "root.last: the fields nest, or depend on each other, too deeply")
  })
}

test "what follows 40 nested blocks is found at once" with scenarios {
  description = """
    block: Block
    check: u8
    record Block \{ is_parent: u8, children: Block[until is_last == 1] if is_parent, is_last: u8 }
    """

  contents = concat([List.filled(40, u8(1)), [0], List.filled(41, u8(1)), [7]])
  with_files(description, contents, () => { expect run_command("get d f check") == printed("7") })
}

test "a text equals a quoted text that ends with NULs" with scenarios {
  description = """
    magic: text(4)
    body: choice magic \{ "PE\\0\\0" => u8, else => bytes }
    first: u8 at 0 if magic == "PE\\0"
    """

  with_files(description, "PE\0\0\u{7}", () => {
    expect run_command("get d f") == printed("""
      magic = "PE"
      body = 7
      first = 80
      """)
  })
}

test "a long shift has its exact answer" with scenarios {
  with_files("n: u8 v: bytes(1 >> n) w: text((-1 >> n) + (0 << 200) + 3)", "\u{7f}OK", () => {
    expect run_command("get d f") == printed("n = 127\nv = \nw = \"OK\"")
  })
}

test "get prints a long value whole" with scenarios {
  long = "a" + "é".repeat(20_000)
  with_files("a: text", long, () => { expect run_command("get d f a") == printed(long) })
}

test "show prints the bytes of each value" with scenarios {
  with_archive(() => {
    expect run_command("show d f entries[1]") == printed("""
      00000009  03                       |.       |  entries[1].kind = 3
      0000000a  17                       |.       |  entries[1].name_at = 23
      00000017  62 63 00                 |bc.     |  entries[1].name = "bc"
      0000000b  3f c0 00 00              |?...    |  entries[1].value = 1.5
      """)
  })
}

test "show gives an empty value one row, and a long one several" with scenarios {
  with_files("a: bytes(0) b: text", "0123456789".repeat(4), () => {
    expect run_command("show d f") == printed("""
      00000000                           |        |  a =\u{20}
      00000000  30 31 32 33 34 35 36 37  |01234567|  b = "01234567890123456789012345678901"...
      00000008  38 39 30 31 32 33 34 35  |89012345|
      00000010  36 37 38 39 30 31 32 33  |67890123|
      00000018  34 35 36 37 38 39 30 31  |45678901|
      00000020  32 33 34 35 36 37 38 39  |23456789|
      """)
  })
}

test "dump names the fields behind every byte" with scenarios {
  with_archive(() => {
    expect run_command("dump d f") == printed("""
      00000000  41 52 43 00              |ARC.    |  magic = "ARC"
      00000004  02                       |.       |  count = 2
      00000005  01                       |.       |  entries[0].kind = 1
      00000006  16                       |.       |  entries[0].name_at = 22
      00000007  ff fe                    |..      |  entries[0].value = -2
      00000009  03                       |.       |  entries[1].kind = 3
      0000000a  17                       |.       |  entries[1].name_at = 23
      0000000b  3f c0 00 00              |?...    |  entries[1].value = 1.5
      0000000f  68 69 00                 |hi.     |  note = "hi"
      00000012  01 02                    |..      |  check = 513
      00000014  3f 3f                    |??      |  (no field)
      00000016  61                       |a       |  entries[0].name = "abc"
      00000017  62 63 00                 |bc.     |  (2 fields) entries[0].name = "abc"; entries[1].name = "bc"
      """)
  })
}

test "dump can keep to a range" with scenarios {
  with_archive(() => {
    expect run_command("dump d f --from 0xc --size 4") == printed("""
      0000000c  c0 00 00                 |...     |  entries[1].value = 1.5
      0000000f  68                       |h       |  note = "hi"
      """)

    expect run_command("dump d f --from 26") == CommandResult {}
    expect run_command("dump d f --from 27")
      == stopped(2, "--from is past the end of the file, which has 26 bytes")
    expect run_command("dump d f --size x")
      == stopped(2, "--size takes a number of bytes, such as 31 or 0x1f")
  })
}

const packet_format = """
  size: u8
  packets: Packet[] within size
  trailer: text(2)
  record Packet \{ n: u8, data: bytes(n) }
  """

test "dump doesn't look into an earlier within, unless that has jumps" with scenarios {
  row = `00000005  4f 4b                    |OK      |  trailer = "OK"`
  with_files(packet_format, "\u{4}\u{1}A\u{5}BOK", () => {
    expect run_command("dump d f --from 5") == printed(row)
    expect run_command("dump d f --from 4").exit_code == 1

    write_file("d", packet_format.replace("n: u8,", "n: u8, last: u8 at 6 if n == 1,"))
    result = run_command("dump d f --from 6")
    expect result.stdout.contains("packets[0].last = 75") and result.stderr.contains("[1].data:")
  })
}

test "dump reports a record that's missing from the end of the file, once" with scenarios {
  with_files("a: u8 b: R record R \{ c: u8 d: u8 at 0 }", "x", () => {
    expect run_command("dump d f") == CommandResult {
      exit_code: 1,
      stdout: "00000000  78                       |x       |  (2 fields) a = 120; b.d = 120\n",
      stderr: "binfield: b.c: it needs 1 byte at 0x1, but the room ends at 0x1\n",
    }
  })
}

test "gaps and map account for the file in stretches" with scenarios {
  with_archive(() => {
    expect run_command("gaps d f") == printed("00000014..00000016  2 bytes")
    expect run_command("map d f") == printed("""
      one      00000000..00000014  20 bytes
      none     00000014..00000016  2 bytes
      one      00000016..00000017  1 byte
      several  00000017..0000001a  3 bytes
      26 bytes: 21 in one field, 3 in several, 2 in none
      """)

    write_file("d", "")
    expect run_command("gaps d f") == printed("00000000..0000001a  26 bytes")
    write_file("f", "")
    expect run_command("map d f") == printed("0 bytes: 0 in one field, 0 in several, 0 in none")
  })
}

test "the slack in a window and the stump of an array are unexplained" with scenarios {
  with_files("a: u8 within 3 b: u16[9]", "........", () => {
    expect run_command("gaps d f") == CommandResult {
      exit_code: 1,
      stdout: "00000001..00000003  2 bytes\n00000007..00000008  1 byte\n",
      stderr: "binfield: b[2]: it needs 2 bytes at 0x7, but the room ends at 0x8\n",
    }
  })
}

test "a field that isn't in this file exits with 1" with scenarios {
  with_archive(() => {
    expect run_command("get d f entries[2].kind") == stopped(1, "entries[2]: there's no item 2")
    expect run_command("get d f kind") == stopped(1, "kind: there's no field named kind")
    write_file("f", "AR")
    expect run_command("get d f magic")
      == stopped(1, "magic: it needs 4 bytes at 0x0, but the room ends at 0x2")
  })
}

test "a mistake in the command or the description exits with 2" with scenarios {
  with_archive(() => {
    expect run_command("get d f size") == stopped(2, "the description has no field named size")
    expect run_command("get d f count..") == stopped(2, "a path looks like table.rows[2].size")
    expect run_command("get d x count") == stopped(2, "x: no such file or folder")
    expect run_command("get d . count").exit_code == 2
    write_file("d", "a: u9")
    expect run_command("get d f a") == stopped(2, "d:1:4: there's no type named u9")
  })
}

test "a reader that goes away ends the tool with 141" with scenarios {
  with_archive(() => {
    process = start_command("get d f magic")
    process.close_output()
    expect process.wait_for_exit(1m) == 141
  })
}

// The archive, with `bytes` in place of those from `start` to `end`.
fn archive_with(start: Size, end: Size, bytes: [u8]) -> List<u8> {
  concat([archive()[..start], bytes, archive()[end..]])
}

fn refused(path: Str, reason: Str) -> CommandResult {
  stopped(3, "{path} wasn't set: {reason}. To insist, add --force")
}

test "set changes a value where it lies" with scenarios {
  with_archive(() => {
    expect run_command("set d f entries[0].value -0x100")
      == printed("entries[0].value = -2 -> -256")
    expect read_file_bytes("f") == archive_with(7, 9, [0xff, 0])
    write_file("f", archive())
    expect run_command("set d f magic Z") == printed(`magic = "ARC" -> "Z"`)
    expect read_file_bytes("f") == archive_with(0, 4, "Z\0\0\0")
    write_file("f", archive())
    expect run_command("set d f entries[0].kind 2") == printed("entries[0].kind = 1 -> 2")
    expect read_file_bytes("f") == archive_with(5, 6, [2])
  })
}

test "an edit that would disturb other fields is refused, unless it's forced" with scenarios {
  with_archive(() => {
    expect run_command("set d f count 1") == refused("count", "entries would be resized")
    expect run_command("set d f entries[1].name_at 24")
      == refused("entries[1].name_at", "entries[1].name would move from 0x17 to 0x18")
    expect run_command("set d f note hello")
      == refused("note", "it would take 6 bytes in place of 3, so all that follows would move")
    expect run_command("set d f note h")
      == refused("note", "it would take 2 bytes in place of 3, so all that follows would move")
    expect run_command("set d f entries[1].name bcd")
      == refused("entries[1].name", "entries[0].name would be resized")
    expect read_file_bytes("f") == archive()

    expect run_command("set d f count 1 --force") == printed("count = 2 -> 1")
    expect read_file_bytes("f") == archive_with(4, 5, [1])
    write_file("f", archive())
    expect run_command("set d f note hello --force") == printed(`note = "hi" -> "hello"`)
    expect read_file_bytes("f") == archive_with(15, 18, "hello\0")
    write_file("f", archive())
    expect run_command("set d f note h --force").exit_code == 0
    expect read_file_bytes("f") == archive_with(15, 18, "h\0")
  })
}

test "a value may change its length if nothing has to move" with scenarios {
  with_files("a: cstring at 0 b: varint at 4", "abc\0\u{1}", () => {
    expect run_command("set d f a x").exit_code == 0
    expect run_command("set d f b 300") == printed("b = 1 -> 300")
    expect read_file_bytes("f") == concat(["x\0c\0", [0xac, 2]])
  })
}

test "a last value can't change the file's size if a field depends on that" with scenarios {
  description = "rows: R[1] name: cstring record R \{ x: bytes($end % 4) within 4 }"
  with_files(description, "abcda\0", () => {
    expect run_command("set d f name ab") == refused("name", "rows[0].x would be resized")
    expect read_file_bytes("f") == concat(["abcda\0"])
  })
}

test "force doesn't make a value fit, or create a file" with scenarios {
  with_archive(() => {
    expect run_command("set d f count 256 --force")
      == stopped(2, "count wasn't set: it takes a whole number from 0 to 255")
    expect run_command("set d f magic LARGE --force")
      == stopped(2, "magic wasn't set: it has room for only 4 bytes")
    expect run_command("set d f entries 1 --force")
      == stopped(2, "entries wasn't set: it's a record or an array, and not a single value")
    expect run_command("set d f entries[2].kind 1 --force")
      == stopped(1, "entries[2]: there's no item 2")
    expect read_file_bytes("f") == archive()
    expect run_command("set d x count 1").exit_code == 2 and read_file_bytes("x") is none
  })
}

const person_format = "name: cstring within 8 age: u16"
const note_format = """
  size: u8
  body: Note within size
  end: u8
  record Note \{ keyword: cstring, text: text }
  """

// Expects that `f` is left as it is, with or without --force.
fn expect_no_room(path: Str, value: Str, room: Str, size: Int) {
  before = read_file_bytes("f")
  for option in ["", " --force"] {
    expect run_command("set d f {path} {value}{option}")
      == stopped(2, "{path} wasn't set: it has room for only {room}, and would take {size}")
    expect read_file_bytes("f") == before
  }
}

test "a value that would end past its within is refused, even if it's forced" with scenarios {
  with_files(person_format, "bob\0\0\0\0\0*\0", () => {
    expect_no_room("name", "alexandr", "8 bytes", 9)
    expect_no_room("name", "alexandrina", "8 bytes", 12)
    write_file("d", "count: varint within 1")
    expect_no_room("count", "128", "1 byte", 2)
    write_file("d", note_format)
    write_file("f", "\u{b}Title\0A dot\u{7}")
    expect_no_room("body.keyword", "Description", "11 bytes", 12)
  })
}

test "the nearest within counts, and a jump leaves those around it behind" with scenarios {
  description = """
    r: R within 12
    record R \{ own: cstring within 3, items: cstring[2] within 5, far: cstring at 12 }
    """

  with_files(description, "a\0.b\0c\0.....d\0", () => {
    expect_no_room("r.own", "abc", "3 bytes", 4)
    expect_no_room("r.items[1]", "abc", "3 bytes", 4)
    expect run_command("set d f r.far unconfined").exit_code == 0
    expect read_file_bytes("f") == concat(["a\0.b\0c\0.....unconfined\0"])
  })
}

test "a within that's cut short has only the room that's left of it" with scenarios {
  with_files("name: cstring within 8", "bob\0.", () => {
    expect_no_room("name", "alice", "5 bytes", 6)
    write_file("d", "r: R within 4 record R \{ names: cstring[1] within 8 }")
    expect_no_room("r.names[0]", "eric", "4 bytes", 5)
  })
}

// Expects that `f` changes from `before` to `after`, with or without --force.
fn expect_set(description: Str, arguments: Str, before: [u8], after: [u8], line: Str) {
  for option in ["", " --force"] {
    with_files(description, before, () => {
      expect run_command("set d f {arguments}{option}") == printed(line)
      expect read_file_bytes("f") == copy after
    })
  }
}

test "a value grows in place in its own within" with scenarios {
  (bob, alice) = ("bob\0\0\0\0\0*\0", "alice\0\0\0*\0")
  expect_set(person_format, "name alice", bob, alice, `name = "bob" -> "alice"`)
  with_files(person_format, alice, () => {
    expect_no_room("name", "alexandr", "8 bytes", 9)
    expect run_command("dump d f") == printed("""
      00000000  61 6c 69 63 65 00        |alice.  |  name = "alice"
      00000006  00 00                    |..      |  (no field)
      00000008  2a 00                    |*.      |  age = 42
      """)
  })

  counted = "count: varint within 2 next: u8"
  expect_set(counted, "count 300", [5, 0, 42], [0xac, 2, 42], "count = 5 -> 300")
}

test "a padded varint keeps its length if the new value fits in it" with scenarios {
  description = "n: varint end: u8"
  padded: [u8] = [0xc2, 0x80, 0, 7]
  expect_set(description, "n 66", padded, padded, "n = 66 -> 66")
  expect_set(description, "n 300", padded, [0xac, 0x82, 0, 7], "n = 66 -> 300")
  expect_set(description, "n 0", padded, [0x80, 0x80, 0, 7], "n = 66 -> 0")
  expect_set(description, "n 0x1fffff", padded, [0xff, 0xff, 0x7f, 7], "n = 66 -> 2097151")
  expect_shift(description, "n 0x200000", padded, [0x80, 0x80, 0x80, 1, 7])
  expect_shift(description, "n 66", [0xac, 2, 7], [66, 7])
}

test "the file keeps its size if a value with its own within ends it" with scenarios {
  (description, after) = ("id: u8 name: cstring within 8", "\u{1}al\0rlie\0")
  expect_set(description, "name al", "\u{1}charlie\0", after, `name = "charlie" -> "al"`)
  with_files(description, after, () => {
    expect run_command("dump d f") == printed("""
      00000000  01                       |.       |  id = 1
      00000001  61 6c 00                 |al.     |  name = "al"
      00000004  72 6c 69 65 00           |rlie.   |  (no field)
      """)
  })
}

test "a value may take shared bytes in its own within, and is forced in place" with scenarios {
  overlaid = "name: cstring within 4 shared: u8 at 2"
  expect_set(overlaid, "name abc", "a\0..", "abc\0", `name = "a" -> "abc"`)
  with_files("name: cstring within 4 alias: cstring at 0", "abc\0", () => {
    expect run_command("set d f name x") == refused("name", "alias would be resized")
    expect read_file_bytes("f") == concat(["abc\0"])
    expect run_command("set d f name x --force").exit_code == 0
    expect read_file_bytes("f") == concat(["x\0c\0"])
  })
}

test "a value changes its length in place in the within of a record or an array" with scenarios {
  description = """
    rows: Slot[]
    record Slot \{ row: Row within 8 }
    record Row \{ id: u8, name: cstring }
    """

  (before, after) = ("\u{1}bob\0\0\0\0\u{2}eve\0\0\0\0", "\u{1}alexis\0\u{2}eve\0\0\0\0")
  line = `rows[0].row.name = "bob" -> "alexis"`
  expect_set(description, "rows.0.row.name alexis", before, after, line)
  with_files(description, after, () => {
    expect run_command("get d f") == printed("""
      rows[0].row.id = 1
      rows[0].row.name = "alexis"
      rows[1].row.id = 2
      rows[1].row.name = "eve"
      """)
  })

  pair = "names: cstring[2] within 6"
  expect_set(pair, "names.1 x", "a\0bcd\0", "a\0x\0d\0", `names[1] = "bcd" -> "x"`)
}

// Expects that the edit needs --force, which shifts the later bytes.
fn expect_shift(description: Str, arguments: Str, before: [u8], after: [u8]) {
  with_files(description, before, () => {
    expect run_command("set d f {arguments}").exit_code == 3 and read_file_bytes("f") == copy before
    expect run_command("set d f {arguments} --force").exit_code == 0
    expect read_file_bytes("f") == copy after
  })
}

test "a value that can't stay in place in a within around it has to be forced" with scenarios {
  // A field would move.
  expect_shift(note_format, "body.keyword Ti", "\u{7}Title\0A.", "\u{7}Ti\0A.")

  // One would appear.
  expect_shift("names: cstring[] within 4", "names.0 a", "abc\0", "a\0")

  // One has a byte that the value would take.
  marked = "names: cstring[1] within 6 mark: u8 at 3"
  expect_set(marked, "names.0 ab", "a\0.!..", "ab\0!..", `names[0] = "a" -> "ab"`)
  expect_shift(marked, "names.0 abc", "a\0.!..", "abc\0.!..")

  // The file ends too soon.
  expect_shift("names: cstring[1] within 6", "names.0 abc", "a\0", "abc\0")
}

test "force doesn't write a value whose within it would shrink too far" with scenarios {
  description = "size: u8 at 5 r: R within size record R \{ id: u8, name: cstring, age: u8 }"
  contents: List<u8> = [7, 'a', 0, 2, 0, 5]
  with_files(description, contents, () => {
    // The shift would put the age where the size is read, or else a 0, which leaves out the id too.
    expect run_command("set d f r.name abc --force")
      == stopped(2, "r.name wasn't set: it has room for only 1 byte, and would take 4")
    expect run_command("set d f r.name ab --force")
      == stopped(2, "r.name wasn't set: it has room for only 0 bytes, and would take 3")
    expect read_file_bytes("f") == contents

    write_file("d", "size: u8 at 0 count: varint within size")
    expect run_command("set d f count 0 --force")
      == stopped(2, "count wasn't set: it has room for only 0 bytes, and would take 1")
    expect read_file_bytes("f") == contents
  })
}

// Expects that the edit is refused with and without --force, where the file's first byte is `n`.
fn expect_lost_room(fields: Str, path: Str, value: Str, reason: Str) {
  contents: List<u8> = [2, 0, 0, 0]
  with_files("n: u8 at 0 {fields}", contents, () => {
    expect run_command("set d f {path} {value}").exit_code == 3
    expect run_command("set d f {path} {value} --force")
      == stopped(2, "{path} wasn't set: {reason}")
    expect read_file_bytes("f") == contents
  })
}

const one_byte_short = "it has room for only 1 byte, and would take 2"

test "force doesn't write a value of a fixed size past a within that it shrinks" with scenarios {
  expect_lost_room("v: u16 within n", "v", "1", one_byte_short)
  expect_lost_room("v: text(2) within n", "v", `'\x01'`, one_byte_short)
  expect_lost_room("v: bytes within n", "v", "0100", one_byte_short)
  expect_lost_room(
    "v: f32 within 2 * n",
    "v",
    "0",
    "it has room for only 0 bytes, and would take 4",
  )
  expect_lost_room("v: choice n \{ 2 => u16 } within n", "v", "1", one_byte_short)
  expect_lost_room("v: i16[1] within n", "v[0]", "1", one_byte_short)

  // One that still fits is written.
  with_files("n: u8 at 0 v: i16[1] within n", [2, 0, 0, 0], () => {
    expect run_command("set d f v[0] 3 --force") == printed("v[0] = 2 -> 3")
  })
}

test "force doesn't write a value that wouldn't fit its new within, type or place" with scenarios {
  records = "record A \{ v: u16 } record B \{ v: bytes within 1 }"
  expect_lost_room("r: choice n \{ 2 => A, 1 => B } {records}", "r.v", "1", one_byte_short)
  expect_lost_room(
    "v: choice n \{ 2 => u16, 1 => u32 } within 2",
    "v",
    "1",
    "it would then run past its within (it needs 4 bytes at 0x0, but the room ends at 0x2)",
  )

  expect_lost_room(
    "v: u16 at 2 - n within n",
    "v",
    "1",
    "it would then run past its within (it needs 2 bytes at 0x1, but the room ends at 0x2)",
  )
}

test "a within can shrink with the file, where there's no jump" with scenarios {
  with_files("names: cstring[2] within $end * 2 - 7", "abcd\0\0.", () => {
    expect run_command("set d f names.0 a --force")
      == stopped(2, "names[0] wasn't set: it has room for only 1 byte, and would take 2")
  })
}

test "a value that would give itself another size has to be forced" with scenarios {
  description = "n: u8 v: choice n % 2 \{ 0 => cstring, 1 => varint } at 0 within 4"
  with_files(description, [3, 3, 2, 0], () => {
    expect run_command("set d f v 384") == refused("v", "v would be resized")
    write_file("d", "n: u8 v: bytes(n) at 0")
    expect run_command("set d f v 020000") == refused("v", "v would be resized")
    expect read_file_bytes("f") == concat([[3, 3, 2, 0]])
  })
}

test "a value that would give itself another type, and not read back, has to be forced"
    with scenarios {
  description = "n: u8 at 0 v: choice n \{ 0 => u8, else => i8 }"
  with_files(description, [0], () => {
    expect run_command("set d f v 200")
      == refused("v", "v would change its own type, and read back as another value")
    expect read_file_bytes("f") == concat([[0]])
    expect run_command("set d f v 200 --force").exit_code == 0
  })

  expect_set(description, "v 100", [0], [100], "v = 0 -> 100")
}

fn warned(line: Str, warning: Str) -> CommandResult {
  CommandResult { stdout: "{line}\n", stderr: "binfield: warning: {warning}\n" }
}

test "a forced value that won't read back is set, with a warning" with scenarios {
  with_files("n: u8 x: u8 at n", [0, 7, 7], () => {
    expect run_command("set d f x 1 --force")
      == warned("x = 0 -> 1", "x won't read back: its path then holds 7")
    expect run_command("get d f x") == printed("7")
    write_file("f", [0, 7, 7])
    expect run_command("set d f x 9 --force") == warned(
      "x = 0 -> 9",
      "x won't read back: its path is then lost (x: offset 9 is outside the file)",
    )

    // It may move, so long as it finds the same value there.
    write_file("f", [0, 7, 2])
    expect run_command("set d f x 2 --force") == printed("x = 0 -> 2")

    write_file("d", "n: u8 x: choice n \{ 2 => u8, else => u8[1] } at 0")
    expect run_command("set d f x 3 --force")
      == warned("x = 2 -> 3", "x won't read back: its path then holds a record or an array")
  })
}

// A walk stops at a loop, but a path can go round one.
test "a value beyond a loop that wouldn't read back has to be forced" with scenarios {
  description = "a: R(0) at 0 record R(d) \{ n: u8, next: R(d + 1) at 0, x: u8 at d * n }"
  with_files(description, [0, 7], () => {
    expect run_command("set d f a.next.x 1")
      == refused("a.next.x", "it wouldn't read back, as its path then holds 7")
    expect read_file_bytes("f") == concat([[0, 7]])
  })
}

test "a damaged field isn't moved or resized without --force" with scenarios {
  contents = concat(["\u{7}alice\0DATA"])
  with_files("kind: u8 name: cstring body: choice kind \{ 1 => u32 }", contents, () => {
    expect run_command("set d f name al").exit_code == 3
    write_file("d", "size: u8 body: u8 within 5 data: bytes(size)")
    expect run_command("set d f size 200") == refused("size", "data would be resized")
    write_file("d", "r: R within 11 record R \{ id: u8, name: cstring, data: bytes(100) }")
    expect run_command("set d f r.name alexis").exit_code == 3
    expect read_file_bytes("f") == contents
  })
}

test "set warns if damage hides fields that it might disturb" with scenarios {
  description = "count: u8 kind: u8 body: choice kind \{ 1 => u8 } items: u8[count]"
  with_files(description, [2, 7, 1, 2, 3], () => {
    expect run_command("set d f count 9") == warned(
      "count = 2 -> 9",
      "fields that damage hides weren't checked (body: the choice has no case for 7)",
    )

    expect read_file_bytes("f") == concat([[9, 7, 1, 2, 3]])
    expect run_command("set d f count 2 --force") == printed("count = 9 -> 2")
  })
}

test "a value doesn't grow over a damaged field without --force" with scenarios {
  description = "row: Row within 8 blob: bytes(20) at 4 record Row \{ name: cstring }"
  expect_shift(description, "row.name alice", "bob\0DATA", "alice\0DATA")

  // It may grow up to that field, which still explains no bytes.
  expect_set(description, "row.name bob", "b\0..DATA", "bob\0DATA", `row.name = "b" -> "bob"`)
  with_files(description, "bob\0DATA", () => {
    expect run_command("gaps d f").stdout == "00000004..00000008  4 bytes\n"
  })
}

const node_format = """
  root: Node
  record Node \{ tag: u8, a: u8, b: u8, left: Node at a if a != 0, right: Node at b if b != 0 }
  """

// Forty nodes that each point twice to the next, and two stray bytes.
fn doubling_nodes() -> List<u8> {
  var contents = List<u8>()
  for node in 1..=40 {
    contents.extend(['A', u8(3 * node % 120), u8(3 * node % 120)])
  }

  concat([contents, "xy"])
}

test "gaps and map don't take every way to a shared node" with scenarios {
  with_files(node_format, doubling_nodes(), () => {
    expect run_command("gaps d f") == printed("00000078..0000007a  2 bytes")
    expect run_command("map d f") == printed("""
      one      00000000..00000003  3 bytes
      several  00000003..00000078  117 bytes
      none     00000078..0000007a  2 bytes
      122 bytes: 3 in one field, 117 in several, 2 in none
      """)
  })
}

test "dump doesn't take every way to a shared node, and names only eight owners" with scenarios {
  labels = [
    "root.left*4.tag = 65",
    "root.left.left.left.right.tag = 65",
    "root.left.left.right.left.tag = 65",
    "root.left.left.right.right.tag = 65",
    "root.left.right.left.left.tag = 65",
    "root.left.right.left.right.tag = 65",
    "root.left.right.right.left.tag = 65",
    "root.left.right.right.right.tag = 65",
  ]

  with_files(node_format, doubling_nodes(), () => {
    expect run_command("dump d f --from 12 --size 1") == printed(
      "0000000c  41                       |A       |  (more than 8 fields) {labels.join("; ")}"
    )

    expect run_command("dump d f --from 9 --size 1").stdout.contains("|  (8 fields) root.left.")
    expect run_command("dump d f --size 3").stdout.lines().size == 3
  })
}

test "damage that many ways lead to is reported once" with scenarios {
  cut_byte = "it needs 1 byte at 0x77, but the room ends at 0x77"
  with_files(node_format, doubling_nodes()[..119], () => {
    expect run_command("{each("gaps", "map", "dump")} d f").stderr.lines() == [
      "binfield: root.left*39.b: {cut_byte}",
      "binfield: root.left*39.right: it can't be placed because of b: {cut_byte}",
    ]
  })
}

test "each loop is reported once, but of the deep ones only the first" with scenarios {
  description = """
    list: Node at 0
    record Node \{ to: u8, next: Node at to if to, up: Node at 0 if to }
    """

  contents = List.filled_by(250, at => u8((at + 1) % 250))
  with_files(description, contents, () => {
    expect run_command("get d f").stderr.lines().size == 249
    lines = run_command("{each("gaps", "map", "dump")} d f").stderr.lines()
    expect lines.size == 200 and lines[0].contains("next*248.up:")
    expect lines[1].contains("next*198.up:") and lines[199].contains("list.up:")
  })
}

test "a loop is reported, though only the last of many ways makes one" with scenarios {
  description = """
    ways: Way[20]
    last: Twin(1) at 1
    record Way \{ byte: u8, shared: Shared at 0 }
    record Shared \{ inner: Twin(0) at 1 }
    record Twin(goes_on) \{ shared: Shared at 0 if goes_on }
    """

  with_files(description, [0; 20], () => {
    result = run_command("{each("get", "gaps", "map", "dump")} d f")
    expect result.exit_code == 1
    expect result.stderr == "binfield: last.shared.inner: the jump to 0x1 leads back to itself\n"
  })
}

test "set doesn't take every way to a shared node, but refuses to disturb a field" with scenarios {
  with_files(node_format, doubling_nodes(), () => {
    expect run_command("set d f root.right*4.tag 66") == printed("root.right*4.tag = 65 -> 66")
    expect read_file_bytes("f") == concat([doubling_nodes()[..12], "B", doubling_nodes()[13..]])
    expect run_command("set d f root.right*38.b 119")
      == refused("root.right*38.b", "root.left*38.right would move from 0x75 to 0x77")
  })
}

test "a value isn't resized if another way leads to it" with scenarios {
  shared = "a: R at 0 b: R at 0 record R \{ name: cstring within 4 }"
  with_files(shared, "ab\0.", () => {
    expect run_command("set d f a.name x") == refused("a.name", "b.name would be resized")
    expect run_command("set d f b.name x") == refused("b.name", "a.name would be resized")
    expect run_command("set d f b.name xy") == printed(`b.name = "ab" -> "xy"`)

    // Nor if that way is a loop when it's first met.
    records = "record R \{ name: cstring within 4, up: S at 0 } record S \{ down: R at 0 }"
    write_file("d", "a: R at 0 b: S at 0 {records}")
    expect run_command("set d f a.name x") == refused("a.name", "b.down.name would be resized")
  })
}

test "a field that a loop hides on the first ways is compared on a later one" with scenarios {
  description = """
    n: u8
    first: Twin(1) at 1
    last: Shared at 0
    record Twin(goes_on) \{ ways: Way[20] if goes_on, rest: Sized at 0 if goes_on == 0 }
    record Way \{ byte: u8, shared: Shared at 0 }
    record Shared \{ inner: Twin(0) at 1 }
    record Sized \{ n: u8, body: bytes(n) }
    """

  with_files(description, [0; 21], () => {
    expect run_command("set d f n 1") == refused("n", "last.inner.rest.body would be resized")
  })
}

test "an edit is refused if it changes a record's type, so that a shared field loops"
    with scenarios {
  description = """
    n: u8
    first: Shared at 0
    last: choice n \{ 0 => A(1), else => B(1) } at 1
    record Shared \{ inner: B(0) at 1 }
    record A(goes_on) \{ shared: Shared at 0 if goes_on }
    record B(goes_on) \{ shared: Shared at 0 if goes_on }
    """

  with_files(description, [0, 0], () => {
    expect run_command("set d f n 1")
      == refused("n", "last.shared.inner would be damaged (the jump to 0x1 leads back to itself)")
  })
}

test "an edit is refused if a field would appear, though the first way there would loop"
    with scenarios {
  description = """
    first: Outer at 0
    last: Shared at 0
    record Outer \{ shared: Shared at 0 }
    record Shared \{ n: u8, outer: choice n \{ 1 => Outer } at 0 }
    """

  with_files(description, [0], () => {
    expect run_command("set d f first.shared.n 1")
      == refused("first.shared.n", "last.outer would appear")
  })
}

test "a few loops that change their arguments don't stop a harmless edit" with scenarios {
  links = List.filled_by(6, to => "to{to}: Node(p + 1) at {to}").join(" ")
  with_files("root: Node(0) at 0 record Node(p) \{ tag: u8 {links} }", [0; 6], () => {
    expect run_command("set d f root.to5.tag 1").exit_code == 0
  })
}

// Twelve nodes that each have a tag, and point to all twelve.
test "among many loops, an edit only has to be forced if they change their arguments"
    with scenarios {
  links = List.filled_by(12, to => "to{to}: Node(ARGUMENT) at {to}").join(" ")
  description = "root: Node(0) at 0 record Node(p) \{ tag: u8 {links} }"
  with_files(description.replace("ARGUMENT", "p"), [0; 12], () => {
    expect run_command("set d f root.to5.to3.tag 1") == warned(
      "root.to5.to3.tag = 0 -> 1",
      "fields that damage hides weren't checked (root.to0: the jump to 0x0 leads back to itself)",
    )

    write_file("d", description.replace("ARGUMENT", "p + 1"))
    result = run_command("set d f root.tag 1")
    expect result.exit_code == 3 and result.stderr.contains("too many ways to check")
    expect run_command("set d f root.tag 1 --force") == printed("root.tag = 0 -> 1")
  })
}

table Concurrent | arguments: Str {
  in_place       | "set d f check 7"
  harmless_kind  | "set d f entries[0].kind 2"
  only_if_signed | "set d f entries[0].value -1"
  longer         | "set d f note hello --force"
  shorter        | "set d f note h --force"
}

test "two edits at once act as if one ran after the other" with scenarios {
  first = each(Concurrent.all)
  second = each(Concurrent.all)
  with_archive(() => check_concurrent(first.arguments, second.arguments))
}

test "whatever fails, an edit that shifts bytes is made wholly or not at all" with scenarios {
  with_archive(() => check_all_or_nothing("set d f note hello --force"))
}

test "whatever fails, an edit in place is made wholly or not at all" with scenarios {
  with_archive(() => check_all_or_nothing("set d f check 0x0707", except: [:cut_short]))
}

// This fault is tried alone, since a second one could stop the undoing (see NOTES.md).
test "a write in place that stops partway is undone" with scenarios {
  with_archive(
    () => check_all_or_nothing("set d f check 0x0707", replay: "cut_short(file_write, 1)")
  )
}

// The file is long, so that copying it takes many file operations.
fn with_long_file(scene: fn()) {
  description = "name: cstring size: u8 expect end(name) rest: bytes"
  with_files(description, concat(["bob\0", List.filled(100_000, u8(0))]), scene)
}

// Runs a command. Just before one of its file operations, another program puts a new file in place
// of `f`, or with none, removes it. Returns none if there aren't that many operations.
fn run_disturbed(command: Str, operation: Int, replacement: Text?) -> CommandResult? {
  (result, disturbed) = sim.pause_at_file_operation(
    operation,
    1m,
    () => run_command(command),
    _ => if replacement is some(text) { io.save("f", text) } else { io.remove("f") },
  )

  if disturbed is none { none } else { result }
}

const replaced = stopped(2, "f: it was replaced or removed meanwhile, so the edit wasn't made")

test "a file that's replaced or removed while it's copied stays so" with scenarios {
  replacement = each<Text?>("new", none)
  with_long_file(() => {
    expect run_disturbed("set d f name alice --force", 18, replacement) == replaced
    expect read_file("f") == replacement
  })
}

test "whenever a file is replaced or removed, no edit undoes that, but in its last instant"
    with scenarios {
  command = each(
    "set d f name alice --force",
    "set d f name alice --force --mend",
    "set d f name eve",
    "set d f name eve --mend",
    "mend d f",
  )

  replacement = each<Text?>("new\0\0", none)
  var operation = 0, undone = 0, has_ended = false
  while not has_ended {
    operation += 1
    with_long_file(() => {
      others = io.list_names(".").filter(name => name != "f")
      result = run_disturbed(command, operation, replacement) else {
        has_ended = true
        return
      }

      // Early on, it's the new file that's edited.
      if read_file_bytes("f") is some(left) and left.size > 100_000 { undone += 1 }
      if result.exit_code != 0 {
        expect result.exit_code == 2 and result.stdout == "" and read_file("f") == replacement
      }

      expect io.list_names(".").filter(name => name != "f") == others
    })
  }

  // The library syncs the copy, which has nothing left to write, and then renames it.
  expect undone <= 2
}

// Runs a check on a few random formats and files, which it finds in `d` and `f`.
fn with_random_files(seed: u64, check: fn(edit random.Rng, Format, Model)) {
  var rng = random.new(seed)
  for _ in 0..5 {
    format = formats.random_format(edit rng)
    contents = formats.random_contents(edit rng)
    with_files(format.written(), contents, () => {
      check(edit rng, format, model.lay_over(format, contents))
    })
  }
}

data Row { offset: Int, bytes: List<u8>, label: Text }

fn read_row(line: Str) -> Row {
  Row {
    offset: line[..8].parse_digits(16) else panic("a row starts with an offset"),
    bytes: codec.from_hex(line[8..35].replace(" ", "")) else panic("a row has bytes in hex"),
    label: line[45..].trim(),
  }
}

fn paths_in(label: Str) -> List<Text> {
  label.words().filter(word => word.starts_with("top")).map(word => copy word)
}

fn check_show(edit rng: random.Rng, expected: Model) {
  result = run_command("show d f")
  expect result.exit_code == Int(expected.is_damaged)
  expect extents(result)
    == expected.values.map(value => Extent { path: value.path, start: value.start, end: value.end })
  value = expected.values[rng.below(expected.values.size)]
  alone = run_command("show d f {value.path}").stdout
  expect not alone.is_empty() and result.stdout.contains(alone)
}

test "show agrees with the model, on the whole file and on each value" (seed: u64) with scenarios {
  with_random_files(seed, (edit rng, _, expected) => check_show(edit rng, expected))
}

fn check_dump(edit rng: random.Rng, expected: Model) {
  size = expected.contents.size
  from = rng.below(size + 1)
  for (start, end) in [(0, size), (from, from + rng.below(size - from + 1))] {
    result = run_command("dump d f --from {start} --size {end - start}")
    if end - start == size { expect result.exit_code == Int(expected.is_damaged) }
    dumped = dumped_bytes(result)
    expect dumped.size == end - start
    for index, byte in dumped {
      (at, all) = (start + index, expected.owners(start + index))
      expect byte.offset == at and byte.value == expected.contents[at]
      expect byte.count == count_for(all) and byte.paths.size == min(all.size, 8)
      expect byte.paths.sorted() == all.filter(path => byte.paths.has(path))
    }
  }
}

test "dump gives each byte in its range the model's owners" (seed: u64) with scenarios {
  with_random_files(seed, (edit rng, _, expected) => check_dump(edit rng, expected))
}

// Damage shows where dump has looked, since a random file has some nearly everywhere.
test "dump reports no damage in an earlier within that has no jumps, and all from there on" (
  seed: u64,
) with scenarios {
  with_random_files(seed, (edit rng, format, expected) => {
    ends =
      expected.windows.map(window => window.end).filter(end => 0 < end <= expected.contents.size)
    if ends.is_empty() { return }
    from = ends[rng.below(ends.size)]
    reported = run_command("dump d f --from {from}").stderr
      .lines()
      .map(line => copy line.split(':').list()[1].trim())
    earlier = expected.windows.filter(window => window.end <= from)
    for window in earlier.filter(window => not format.may_jump_in(window.path)) {
      // A within that's cut short is itself damage to what's around it.
      is_whole = expected.ends.has(window.path)
      expect not reported.any(
        path => is_at_or_below(path, window.path) and (is_whole or path != window.path)
      )
    }

    has_later_damage = expected.stumps.any(stump => {
      stump.start >= from and not earlier.any(window => is_at_or_below(stump.path, window.path))
    })

    if has_later_damage { expect not reported.is_empty() }
  })
}

fn check_map(expected: Model) {
  result = run_command("map d f")
  expect result.exit_code == Int(expected.is_damaged)
  expect mapped_words(result)
    == List.filled_by(expected.contents.size, at => word_for(expected.owners(at)))
}

test "map gives each byte the model's count of owners" (seed: u64) with scenarios {
  with_random_files(seed, (edit _, _, expected) => check_map(expected))
}

test "show, dump and map agree with the model on each small array" with scenarios {
  var rng = random.new(1)
  for format in formats.small_arrays() {
    expected = model.lay_over(format, formats.small_file)
    with_files(format.written(), formats.small_file, () => {
      check_show(edit rng, expected)
      check_dump(edit rng, expected)
      check_map(expected)
    })
  }
}

test "set refuses just the edits that change the model's layout" (seed: u64) with scenarios {
  with_random_files(seed, (edit rng, format, before) => {
    targets = before.values.filter(value => value.kind is :byte)
    for _ in 0..3 {
      target = targets[rng.below(targets.size)]
      var edited = before.contents
      edited[target.start] = u8(rng.below(6))
      typed = "{edited[target.start]}"
      command = "set d f {target.path} {typed}"
      change = Change { format, before, target, typed, bytes: [edited[target.start]] }
      if change.keeps_layout(edited) {
        expect run_command(command).exit_code == 0
      } else {
        expect run_command(command).exit_code == 3 and read_file_bytes("f") == before.contents
        expect run_command("{command} --force").exit_code == if change.loses_room() { 2 } else { 0 }
        if change.loses_room() { edited = before.contents }
      }

      expect read_file_bytes("f") == edited
      write_file("f", before.contents)
    }
  })
}

fn with_files_of(change: Change, scene: fn()) {
  with_files(change.format.written(), change.before.contents, scene)
}

// Runs a check on a few random changes. `check` is told how `set` ended, and what it left in the
// file, both with and without --force.
fn with_random_changes(
  seed: u64,
  is_wanted: fn(Change) -> Bool,
  check: fn(Change, Bool, Outcome),
  count: Int = 10,
  among: Targets = :varying_sizes,
) {
  var rng = random.new(seed)
  for _ in 0..count {
    change = model_edits.random_change(edit rng, among, is_wanted)
    for is_forced in [false, true] {
      with_files_of(change, () => {
        option = if is_forced { " --force" } else { "" }
        exit_code = run_command("set d f {change.target.path} '{change.typed}'{option}").exit_code
        contents = read_file_bytes("f") else panic("an edit leaves the file there")
        check(change, is_forced, Outcome { exit_code, contents })
      })
    }
  }
}

test "just the values that would end past a within don't fit" (seed: u64) with scenarios {
  with_random_changes(
    seed,
    change => not change.target.windows.is_empty(),
    (change, is_forced, outcome) => {
      fits = change.fits() and not (is_forced and change.loses_room())
      expect (outcome.exit_code == 2) == not fits
      if not fits { expect outcome.contents == change.before.contents }
    },
  )
}

// Few changes would shrink their own room, so this draws only those, which takes many tries.
test "a value is never written past a within that it shrinks" (seed: u64) with scenarios {
  with_random_changes(
    seed,
    change => not change.target.windows.is_empty() and change.fits() and change.loses_room(),
    (change, is_forced, outcome) => {
      expect outcome == refusal(change, if is_forced { 2 } else { 3 })
    },
    count: 1,
  )
}

test "a value with its own within is only ever written in place" (seed: u64) with scenarios {
  with_random_changes(
    seed,
    change => change.has_own_window() and change.fits(),
    (change, is_forced, outcome) => {
      expected = if is_forced and change.loses_room() {
        refusal(change, 2)
      } else if is_forced or change.keeps_layout(change.in_place()) {
        Outcome { exit_code: 0, contents: change.in_place() }
      } else {
        refusal(change, 3)
      }

      expect outcome == expected
    },
  )
}

test "in a within around it, a value stays in place just if that's harmless" (seed: u64)
    with scenarios {
  with_random_changes(
    seed,
    change => not change.target.windows.is_empty()
      and not change.has_own_window()
      and change.fits(),
    (change, is_forced, outcome) => {
      expected = if change.is_harmless_in_place() {
        Outcome { exit_code: 0, contents: change.in_place() }
      } else if is_forced and change.loses_room() {
        refusal(change, 2)
      } else if is_forced {
        Outcome { exit_code: 0, contents: change.shifted() }
      } else {
        refusal(change, 3)
      }

      expect outcome == expected
    },
  )
}

// Few changes would take a field's bytes without disturbing it, so this draws only those.
test "an unforced value takes no field's bytes outside its own within" (seed: u64) with scenarios {
  with_random_changes(
    seed,
    change => not change.has_own_window()
      and change.fits()
      and change.end() <= change.before.contents.size
      and not change.takes_free_bytes()
      and change.keeps_layout(change.in_place()),
    (change, is_forced, outcome) => if not is_forced { expect outcome == refusal(change, 3) },
  )
}

test "outside any within, only a shorter value stays in place" (seed: u64) with scenarios {
  with_random_changes(
    seed,
    change => change.target.windows.is_empty(),
    (change, is_forced, outcome) => {
      shifts = change.end() != change.target.end and change.target.end < change.before.contents.size
      expected = if shifts
          and change.end() < change.target.end
          and change.keeps_layout(change.in_place()) {
        Outcome { exit_code: 0, contents: change.in_place() }
      } else if is_forced or (not shifts and change.keeps_layout(change.shifted())) {
        Outcome { exit_code: 0, contents: change.shifted() }
      } else {
        refusal(change, 3)
      }

      expect outcome == expected
    },
  )
}

test "any kind of value that's set reads back as it was typed" (seed: u64) with scenarios {
  with_random_changes(
    seed,
    change => change.target.kind is not :byte,
    (change, is_forced, outcome) => {
      if outcome.exit_code == 0 and (not is_forced or change.is_same_field(outcome.contents)) {
        expect run_command("get d f {change.target.path}").stdout == "{change.typed}\n"
      }
    },
    among: each(Targets.all),
  )
}

// Few changes would move or retype their own field, so half of these are drawn from those.
test "set warns just if get won't give the value back" (seed: u64) with scenarios {
  var rng = random.new(seed)
  for turn in 0..6 {
    change = model_edits.random_change(edit rng, Targets.all[rng.below(2)], drawn => {
      turn % 2 == 0 or not drawn.is_same_field(drawn.shifted())
    })

    with_files_of(change, () => {
      result = run_command("set d f {change.target.path} '{change.typed}' --force")
      if result.exit_code == 0 {
        reads_back = run_command("get d f {change.target.path}").stdout == "{change.typed}\n"
        expect result.stderr.contains("won't read back") == not reads_back
        expect result.stderr.is_empty() == reads_back
      }
    })
  }
}

// Draws a change that only disturbs fields which a choice with no `else` hides.
fn hidden_disturbance(edit rng: random.Rng) -> Change {
  loop {
    format = formats.random_format(edit rng).with_else(none)
    mended = format.with_else(:byte)
    if mended == format { continue }
    contents = formats.random_contents(edit rng)
    (before, unhidden) = (model.lay_over(format, contents), model.lay_over(mended, contents))
    if before.has_layout_of(unhidden) { continue }
    for target in before.values.filter(value => value.kind is :byte) {
      byte = u8(rng.below(6))
      change = Change { format, before, target, typed: "{byte}", bytes: [byte] }
      if change.keeps_layout(change.in_place())
          and not model.lay_over(mended, change.in_place()).has_layout_of(unhidden) {
        return change
      }
    }
  }
}

test "an edit that would disturb a field once damage is mended gets a warning" (seed: u64)
    with scenarios {
  var rng = random.new(seed)
  change = hidden_disturbance(edit rng)
  with_files_of(change, () => {
    result = run_command("set d f {change.target.path} {change.typed}")
    expect result.exit_code == 0 and result.stderr.contains("weren't checked")
  })
}

test "an unforced edit of a sound file gets no warning" (seed: u64) with scenarios {
  var rng = random.new(seed)
  change = model_edits.random_change(edit rng, each(Targets.all), drawn => {
    not drawn.before.is_damaged and drawn.outcome(false).exit_code == 0
  })

  with_files_of(change, () => {
    result = run_command("set d f {change.target.path} '{change.typed}'")
    expect result.exit_code == 0 and result.stderr.is_empty()
  })
}

// Runs a check on a random graph, which it finds in `d` and `f`. If that may have loops, it then
// runs it on a random tree too.
fn with_random_graph(seed: u64, has_loops: Bool, check: fn(edit random.Rng, [u8])) {
  var rng = random.new(seed)
  graph = graphs.random_graph(edit rng, has_loops)
  with_files(graph.description, graph.contents, () => check(edit rng, graph.contents))
  if has_loops {
    tree = graphs.random_tree(edit rng)
    with_files(tree.description, tree.contents, () => check(edit rng, tree.contents))
  }
}

data Extent { path: Text, start: Int, end: Int }

// Returns each value that `show` printed, once for each way there.
fn extents(shown: CommandResult) -> List<Extent> {
  var found = List<Extent>()
  for row in shown.stdout.lines().map(line => read_row(line)) {
    if not row.label.is_empty() {
      found.push(Extent { path: paths_in(row.label)[0], start: row.offset, end: row.offset })
    }

    found[found.size - 1].end = row.offset + row.bytes.size
  }

  found
}

// Returns a byte's owners in the order of a label: by where their jumps land, and then as listed.
fn owners_of(listed: [Extent], at: Int) -> List<Text> {
  listed
    .filter(value => value.start <= at < value.end)
    .sorted_by(value => {
      if value.path.ends_with("name") { value.start } else { value.start / node_size * node_size }
    })
    .map(value => value.path)
}

// What `dump` says of one byte: how many fields own it, and the paths that it names.
data DumpedByte { offset: Int, value: u8, count: Text, paths: List<Text> }

fn dumped_bytes(dumped: CommandResult) -> List<DumpedByte> {
  var found = List<DumpedByte>(), label = ""
  for row in dumped.stdout.lines().map(line => read_row(line)) {
    expect not row.bytes.is_empty()
    if not row.label.is_empty() { label = row.label }
    count = if label.starts_with("(") { label.cut(')').0 + ")" } else { "" }
    for index, value in row.bytes {
      found.push(DumpedByte { offset: row.offset + index, value, count, paths: paths_in(label) })
    }
  }

  found
}

// Returns the count that `dump` should give a byte with these owners.
fn count_for(owners: [Text]) -> Text {
  match owners.size {
    0 => "(no field)"
    1 => ""
    2..=8 => "({owners.size} fields)"
    else => "(more than 8 fields)"
  }
}

// Returns the word that `map` gives each byte.
fn mapped_words(mapped: CommandResult) -> List<Text> {
  var words = List<Text>()
  for line in mapped.stdout.lines().filter(line => line.contains("..")) {
    expect line[9..17].parse_digits(16) == words.size
    words.grow_to(
      line[19..27].parse_digits(16) else panic("a stretch has an end"),
      line[..9].trim(),
    )
  }

  words
}

fn word_for(owners: [Text]) -> Text { ["none", "one", "several"][min(owners.size, 2)] }

fn problems(result: CommandResult) -> Set<Text> {
  Set.of(result.stderr.lines().map(line => copy (line.cut_last(':').1 else "")))
}

test "map and dump give a shared byte the owners that show lists" (seed: u64) with scenarios {
  with_random_graph(seed, has_loops: false, (edit _, contents) => {
    (shown, mapped, dumped) =
      (run_command("show d f"), run_command("map d f"), run_command("dump d f"))
    listed = extents(shown)
    owners = List.filled_by(contents.size, at => owners_of(listed, at))
    expect mapped_words(mapped) == owners.map(paths => word_for(paths))
    expect dumped_bytes(dumped).map(byte => (byte.count, byte.paths))
      == owners.map(paths => (count_for(paths), copy paths.first_items(8)))

    for result in [mapped, dumped] {
      expect result.exit_code == shown.exit_code and problems(result) == problems(shown)
    }
  })
}

test "where show meets a loop, map and dump report one, and agree with each other" (seed: u64)
    with scenarios {
  with_random_graph(seed, has_loops: true, (edit _, _) => {
    (shown, mapped, dumped) =
      (run_command("show d f"), run_command("map d f"), run_command("dump d f"))
    expect mapped_words(mapped) == dumped_bytes(dumped).map(byte => word_for(byte.paths))
    for result in [mapped, dumped] {
      expect result.exit_code == shown.exit_code
      expect result.stderr.contains("leads back") == shown.stderr.contains("leads back")
    }
  })
}

test "every command reports a loop just if a way reaches a node that it's inside" (seed: u64)
    with scenarios {
  var rng = random.new(seed)
  tree = graphs.random_tree(edit rng)
  ways = graphs.ways_in_tree(tree.contents, tree.contents.size - node_size)
  with_files(tree.description, tree.contents, () => {
    for command in ["get", "show", "dump", "gaps", "map", "check", "mend"] {
      result = run_command("{command} d f")
      expect result.exit_code == Int(ways is none)
      expect result.stderr.contains("leads back") == (ways is none)
    }

    if ways is some(starts) {
      tags = extents(run_command("show d f")).filter(value => value.path.ends_with(".tag"))
      expect tags.map(tag => tag.start) == starts
      set = run_command("set d f top.tag 9")
      expect set.exit_code == 0 and set.stderr == ""
    }
  })
}

test "no way to a field is disturbed without --force" (seed: u64, has_loops: Bool) with scenarios {
  with_random_graph(seed, has_loops, (edit rng, contents) => {
    before = run_command("show d f")
    listed = extents(before)
    description = read_file("d") else panic("the graph has a description")
    for _ in 0..3 {
      // A name is emptied, and any other value gets another byte.
      target = listed[rng.below(listed.size)]
      is_name = target.path.ends_with("name")
      if is_name and not description.contains("cstring") { continue }
      var edited = copy contents
      edited[target.start] = if is_name { 0 } else { u8(rng.below(4) * (1 + 3 * rng.below(2))) }
      write_file("f", edited)
      after = run_command("show d f")
      keeps_layout = extents(after) == listed.map(value => if value == target {
        Extent { ..value, end: value.start + 1 }
      } else {
        value
      })

      write_file("f", contents)
      typed = if is_name { "''" } else { "{edited[target.start]}" }
      is_accepted = run_command("set d f {target.path} {typed}").exit_code == 0
      if is_accepted { expect keeps_layout }

      // A tag may also give the size of a `within`, which `show` doesn't print.
      sizes_window = description.contains("within") and target.start % node_size == 0
      is_sound = before.exit_code == 0 and after.exit_code == 0
      if keeps_layout and is_sound and not sizes_window { expect is_accepted }
      write_file("f", contents)
    }
  })
}

// Expectations

fn unmet(lines: Str) -> CommandResult { CommandResult { ..printed(lines), exit_code: 1 } }

test "check lists the unmet expectations at or below a path" with scenarios {
  description = """
    first: u8 expect rows[1].b
    rows: Row(7)[2]
    absent: u8 if 0 expect 1
    record Row(p) \{ a: u8 expect b + $here, name: cstring, b: u8 expect p }
    """

  with_files(description, [1, 8, 0, 7, 0, 'x', 0, 5], () => {
    in_row = "rows[1].a = 0, expected 9\nrows[1].b = 5, expected 7"
    expect run_command("check d f") == unmet("first = 1, expected 5\n{in_row}\n5 checked, 3 unmet")
    expect run_command("check d f rows") == unmet("{in_row}\n4 checked, 2 unmet")
    expect run_command("check d f rows.0") == printed("2 checked, 0 unmet")
    expect run_command("check d f rows.1.a")
      == unmet("rows[1].a = 0, expected 9\n1 checked, 1 unmet")
    expect run_command("check d f rows.1.name") == printed("0 checked, 0 unmet")
    expect run_command("check d f absent") == stopped(1, "absent: there's no field named absent")
  })
}

test "check compares as == does, and shows values as labels do" with scenarios {
  description = """
    a: text(3) at 0 expect "AB\\0\\0"
    b: text(3) at 0 expect "A\\n\\0"
    c: bytes(3) at 0 expect "AB"
    d: u8 at 0 expect "A"
    e: text at 0 expect c
    f: bytes at 0 expect "{"x".repeat(33)}"
    """

  with_files(description, "AB\0", () => {
    expect run_command("check d f") == unmet("""
      b = "AB", expected "A\\x0a"
      c = 414200, expected 4142
      d = 65, expected "A"
      e = "AB", expected "AB\\x00"
      f = 414200, expected {"78".repeat(32)}...
      6 checked, 5 unmet
      """)
  })
}

test "check reports damage and what can't be worked out, and goes on" with scenarios {
  description = "a: u8 expect 1 / b b: u8 expect far far: u8 at 9 c: u8 expect 3 d: u16[2]"
  with_files(description, [1, 0, 3, 0, 0, 0], () => {
    result = run_command("check d f")
    expect result.exit_code == 1 and result.stdout == "1 checked, 0 unmet\n"
    expect result.stderr.lines() == [
      "binfield: a: its expectation can't be worked out: a / has no answer",
      "binfield: b: its expectation can't be worked out because of far: offset 9 is outside the file",
      "binfield: far: offset 9 is outside the file",
      "binfield: d[1]: it needs 2 bytes at 0x5, but the room ends at 0x6",
    ]
  })
}

const tagged_node_format = node_format.replace("tag: u8", "tag: u8 expect 65")

test "what several jumps lead to is checked once, under its first path" with scenarios {
  var contents = doubling_nodes()
  contents[12] = 'B'
  with_files(tagged_node_format, contents, () => {
    expect run_command("check d f")
      == unmet("root.left*4.tag = 66, expected 65\n40 checked, 1 unmet")

    row = "record R(p) \{ x: u8 expect p }"
    write_file("d", "a: R(1)[1] at 0 b: R(1)[1] at 0 c: R(65) at 0 d: R(65) at 0 within 1 {row}")
    expect run_command("check d f") == unmet("a[0].x = 65, expected 1\n3 checked, 1 unmet")
  })
}

test "check goes round a loop once, even if the path ends in it" with scenarios {
  description = "list: Node at 0 record Node \{ to: u8 expect 1 - $start, next: Node at to }"
  with_files(
    description,
    [1, 0],
    () => for path in ["", " list"] {
      expect run_command("check d f{path}") == CommandResult {
        ..stopped(1, "list.next.next: the jump to 0x0 leads back to itself"),
        stdout: "2 checked, 0 unmet\n",
      }
    },
  )
}

const summed_format = """
  endian big
  magic: text(2) expect "BF"
  size: u8
  body: text within size
  crc: u32 expect crc32(start(body), end(body))
  end: u8 if size == 0 expect 7
  """

fn with_stale_crc(scene: fn()) {
  with_files(summed_format, concat(["BF\t123456789", [0, 0, 0, 5]]), scene)
}

test "check finds a stale checksum" with scenarios {
  with_stale_crc(() => {
    expect run_command("check d f") == unmet("crc = 5, expected 3421780262\n2 checked, 1 unmet")
  })
}

test "edges include a within, and a checksum leaves out its own value" with scenarios {
  (expression, verdict) = each(
    ("end(x)", "2"),
    ("start(rows[1])", "6"),
    ("end(rows[0].name)", "6"),
    ("end(rows)", "10"),
    ("10 * start(far) + end(far)", "14"),
    ("sum(0, $end)", "15"),
    ("adler32($end, $end)", "1"),
    ("rows[sum(0, 2)].id", "3"),
    ("start(gone)", " because of gone: there's no field named gone"),
    ("sum(2, 1)", ": the range from 2 to 1 runs backwards"),
    ("crc32(0, 11)", ": the range from 0 to 11 leaves the file"),
    ("sum(-1, 0)", ": the range from -1 to 0 leaves the file"),
  )

  description = """
    x: u8 within 2 expect {expression}
    rows: Row[2] gone: u8 if 0 far: cstring at 1
    record Row \{ id: u8, name: cstring within 3 }
    """

  with_files(description, [99, 1, 2, 0, 0, 0, 3, 4, 0, 5], () => {
    result = run_command("check d f x")
    said = (result.stderr + result.stdout).lines()[0]
      .trim_prefix("x = 99, expected ")
      .trim_prefix("binfield: x: its expectation can't be worked out")
    expect said == verdict
  })
}

// Runs a check on a few wanted formats with expectations, and their files.
fn with_random_models(seed: u64, is_wanted: fn(Model) -> Bool, check: fn(edit random.Rng, Model)) {
  var rng = random.new(seed)
  for _ in 0..5 {
    drawn = random_model(edit rng, is_wanted)
    Log.line("{drawn.format.written()} over {codec.hex(drawn.contents)}")
    with_files(drawn.format.written(), drawn.contents, () => check(edit rng, drawn))
  }
}

test "check judges each expectation as the model does" (seed: u64) with scenarios {
  with_random_models(
    seed,
    drawn => judge_all(drawn).size > 1,
    (edit _rng, drawn) => {
      judged = judge_all(drawn)
      checked = judged.filter(one => one.expected is not none)
      failed = checked.filter(one => not one.is_met)
      result = run_command("check d f")
      lines = result.stdout.lines()
      expect lines.size == failed.size + 1
      expect lines.last() == "{checked.size} checked, {failed.size} unmet"
      for index, one in failed {
        expect lines[index].starts_with("{one.value.path} = ")
        if one.expected is some(:number(number)) {
          expect lines[index].ends_with("expected {number}")
        }
      }

      expect result.stderr.count("can't be worked out") == judged.size - checked.size
      expect result.exit_code == Int(drawn.is_damaged or judged.any(one => not one.is_met))
    },
  )
}

test "expectations change no other command's answer" (seed: u64) with scenarios {
  with_random_models(
    seed,
    drawn => judge_all(drawn).size > 1,
    (edit rng, drawn) => {
      command = ["get", "show", "dump", "gaps", "map"][rng.below(5)] + " d f"
      expecting = run_command(command)
      var plain = copy drawn.format
      for edit members in plain.records {
        for edit member in members { member.expected = none }
      }

      write_file("d", plain.written())
      expect run_command(command) == expecting
    },
  )
}

fn stale(line: Str, path: Str) -> CommandResult {
  warned(line, "{path}'s expectation no longer holds")
}

test "set warns of the first expectation that it breaks, unless it's forced" with scenarios {
  (arguments, expected) = each(
    ("x 2", stale("x = 3 -> 2", "first")),
    ("x 2 --force", printed("x = 3 -> 2")),
    ("x 3", printed("x = 3 -> 3")),
    ("second 1", stale("second = 2 -> 1", "second")),
    ("was_unmet 1", printed("was_unmet = 0 -> 1")),
  )

  description = "was_unmet: u8 expect x first: u8 expect sum(3, 4) second: u8 expect 6 / x x: u8"
  with_files(description, [0, 3, 2, 3], () => {
    expect run_command("set d f {arguments}") == expected
  })
}

test "set notices each way of breaking an expectation" with scenarios {
  records = "record R(p) \{ y: u8 expect p } record S \{ y: u8 expect sum(0, 1) }"
  for (fields, path) in [
    ("y: u8 expect 1 / x", "y"),
    ("y: u8 at 0 expect 1", "y"),
    ("r: R(x)[2]", "r[0].y"),
    ("r: S[2]", "r[0].y"),
    ("r: choice x \{ 1 => R(1), else => S }", "r.y"),
    ("a: R(1) at 1 b: R(x) at 1", "b.y"),
  ] {
    with_files("x: u8 {fields} {records}", [1, 1, 1], () => {
      expect run_command("set d f x 0") == stale("x = 1 -> 0", path)
    })
  }

  for expected in ["$end", "end(x)", "sum(0, 3) - 94"] {
    with_files("size: u8 expect {expected} x: cstring", [3, 'a', 0], () => {
      expect run_command("set d f x ''") == stale(`x = "a" -> ""`, "size")
    })
  }
}

// Checks what mend prints and leaves, and that there's then nothing more to mend.
fn expect_mended(description: Str, arguments: Str, before: [u8], after: [u8], lines: Str) {
  with_files(description, before, () => {
    expect run_command("mend d f {arguments}") == printed(lines)
    expect read_file_bytes("f") == after
    expect run_command("check d f {arguments.replace("--force", "")}").exit_code == 0
    expect run_command("mend d f {arguments}") == CommandResult {}
  })
}

fn expect_unmended(description: Str, arguments: Str, contents: [u8], exit_code: Int, reason: Str) {
  advice = if exit_code == 3 { ". To insist, add --force" } else { "" }
  with_files(description, contents, () => {
    expect run_command("mend d f {arguments}")
      == stopped(exit_code, "nothing was mended: {reason}{advice}")
    expect read_file_bytes("f") == contents
  })
}

test "mend corrects a checksum, which set then makes stale" with scenarios {
  with_stale_crc(() => {
    expect run_command("mend d f") == printed("crc = 5 -> 3421780262")
    expect run_command("set d f body 987654321")
      == stale(`body = "123456789" -> "987654321"`, "crc")
  })
}

const totaled_format = """
  total: u16 expect sum(0, $end)
  rows: Row[2]
  record Row \{ data: bytes(2), sum: u32 expect adler32(start(data), end(data)) }
  """

const totaled: [u8] = [20, 0, 1, 2, 4, 0, 6, 0, 3, 4, 0, 0, 0, 0]

test "what mending breaks is mended too, unless it's outside the path" with scenarios {
  line = "rows[1].sum = 0 -> 786440"
  rows = concat([totaled[2..10], [8, 0, 12, 0]])
  with_files(totaled_format, totaled, () => {
    expect run_command("mend d f rows.0") == CommandResult {}
    expect run_command("mend d f rows") == stale(line, "total")
  })

  expect_mended(totaled_format, "rows.1.sum --force", totaled, concat([[20, 0], rows]), line)
  expect_mended(totaled_format, "", totaled, concat([[40, 0], rows]), "total = 20 -> 40\n{line}")
}

test "mend goes by the final values of the fields that an expectation reads" with scenarios {
  for first in ["a: u8 expect b * 2", "a: u8 expect 2 * sum(b + 1, 3)"] {
    expect_mended("{first} b: u8 expect 1", "", [2, 200, 1], [2, 1, 1], "b = 200 -> 1")
  }

  twice = "size: u8 expect again body: bytes(size) again: u8 expect $here - 1"
  expect_mended(twice, "", [1, 7, 9], [1, 7, 1], "again = 9 -> 1")
}

test "a shared record is mended once, but each field that shares bytes gets its line"
    with scenarios {
  var contents = doubling_nodes()
  contents[12] = 'B'
  expect_mended(tagged_node_format, "", contents, doubling_nodes(), "root.left*4.tag = 66 -> 65")
  both = `a: text(2) expect "A" b: bytes(1) at 0 expect "A"`
  expect_mended(both, "", "xy", "A\0", "a = \"xy\" -> \"A\"\nb = 78 -> 41")
}

test "a refused mend says why, and changes nothing" with scenarios {
  (fields, exit_code, reason) = each(
    ("b: u8 expect 128 * a", 2, "256 doesn't fit b: it takes a whole number from 0 to 255"),
    (`b: bytes(1) expect "ab"`, 2, "6162 doesn't fit b: it takes exactly 1 byte"),
    (`b: text(1) expect "ab"`, 2, `"ab" doesn't fit b: it has room for only 1 byte`),
    ("b: text expect 1", 2, "1 doesn't fit b: it takes a text that doesn't end with a NUL"),
    ("b: u8 at 0 expect 3", 2, "the expectations don't settle, and a is left unmet"),
    ("b: bytes(a)", 3, "b would be resized"),
    ("b: u8 if a == 1", 3, "b would disappear"),
    ("b: u8 at 9", 1, "b: offset 9 is outside the file"),
    ("b: u8 expect 1 / (2 - a)", 1, "b: its expectation can't be worked out: a / has no answer"),
  )

  expect_unmended("a: u8 expect 2 {fields}", "", [1, 1, 1], exit_code, reason)
}

test "mend only warns of damage outside its path" with scenarios {
  with_files("a: u8 expect 2 b: bytes(9) c: u8[a]", [1], () => {
    result = run_command("mend d f a")
    expect result.exit_code == 0 and result.stderr.contains("weren't checked")
  })
}

test "a mend takes turns with other edits" with scenarios {
  (first, second) = each(
    ("mend d f", "set d f rows.1.data 0506"),
    ("set d f rows.1.data 0506", "mend d f"),
    ("mend d f", "mend d f rows"),
  )

  with_files(totaled_format, totaled, () => check_concurrent(first, second))
}

test "if a write stops partway, mend undoes those that it made" with scenarios {
  replay = "cut_short(file_write, {each(1, 2)})"
  with_files(totaled_format, totaled, () => check_all_or_nothing("mend d f", replay: replay))
}

const tagged_format = `tag_at: u8 expect end(name) name: cstring tag: text(2) at tag_at expect "OK"`

test "in a forced mend, the new layout decides where the fields lie" with scenarios {
  before = concat([[5], "alice\0OK"])
  after = concat([[7], "alice\0OK"])
  expect_unmended(tagged_format, "", before, 3, "tag would move from 0x5 to 0x7")
  expect_mended(tagged_format, "--force", before, after, "tag_at = 5 -> 7")
  lines = "tag_at = 0 -> 7\ntag = \"no\" -> \"OK\""
  expect_mended(tagged_format, "--force", "\0alice\0no", after, lines)
}

test "in a forced mend, the new layout decides which expectations there are" with scenarios {
  description = "a: u8 expect 2 gone: u16 if a == 1 expect 1 << 20 new: u8 if a == 2 expect 7"
  expect_mended(description, "--force", [1, 1, 1], [2, 7, 1], "a = 1 -> 2\nnew = 1 -> 7")
  expect_unmended("a: u8 expect 9 b: u8 at a", "--force", [0], 1, "b: offset 9 is outside the file")

  late = """
    to: u8 expect 1 r: R at to
    record R \{ size: u8 expect again body: bytes(size) again: u8 expect $here - 2 }
    """
  expect_mended(late, "--force", [9, 1, 7, 0], [1, 1, 7, 1], "to = 9 -> 1\nr.again = 0 -> 1")
}

test "an expectation may depend on another by way of an argument" with scenarios {
  description = "n: u8 expect 1 r: R(n) record R(p) \{ size: u8 expect p, body: bytes(size) }"
  expect_mended(description, "", [0, 1, 7], [1, 1, 7], "n = 0 -> 1")
}

test "a circle is mended if it settles" with scenarios {
  expect_mended("a: u8 expect b b: u8 expect a", "", [1, 2], [2, 2], "a = 1 -> 2")
  expect_mended("a: u8 expect a / 2", "", [255], [0], "a = 255 -> 0")
  sized = "total: u8 expect end(body) size: u8 expect total - 2 body: bytes(size)"
  expect_mended(sized, "", [2, 1, 7], [3, 1, 7], "total = 2 -> 3")
}

test "a circle that doesn't settle is refused, however it's closed" with scenarios {
  fields = each(
    "a: u8 expect (b + 1) % 256 b: u8 expect a",
    "a: u32 expect a + 1",
    "a: u16 expect sum(0, 4) + 1 b: u16 expect a",
    "a: u16 expect r.x + 1 r: R(a) record R(p) \{ x: u16 expect p }",
    "a: u8 expect sum(3, 4) b: u8 at 3 if a expect 0",
    "a: u8 b: u8 at a - 1 expect 3",
  )

  with_files(fields, [1, 1, 1, 1], () => {
    result = run_command("mend d f {if fields.contains(" at ") { "--force" } else { "" }}")
    expect result.exit_code == 2 and result.stdout == "" and result.stderr.contains("don't settle")
    expect read_file_bytes("f") == [1, 1, 1, 1]
  })
}

test "a field that's right isn't rewritten, even for the sake of another" with scenarios {
  reason = "the expectations don't settle without changing a, which is right as it is"
  expect_unmended("a: u8 expect a & 7 b: u8 at 0 expect 2", "", [1], 2, reason)
  for own in ["a & 7", "sum(a + 1, a + 2)"] {
    expect_unmended("a: u8 expect {own} b: u8 at 0 expect 2", "", [1, 0, 1, 2], 2, reason)
  }
}

test "mending a field that would move itself needs --force" with scenarios {
  expect_unmended("a: u8 b: u8 at a expect 1", "", [0, 0], 3, "b would move from 0x0 to 0x1")
}

// Lists every way to an unmet tag. In the description `marked`, an empty field follows each.
fn unmet_tags() -> List<Text> {
  run_command("get marked f").stdout
    .lines()
    .filter_map(line => line.strip_suffix(".mark = ").map(node => "{node}.tag"))
}

test "leaving out ways hides no expectation from check or set" (seed: u64, has_loops: Bool)
    with scenarios {
  with_random_graph(seed, has_loops, (edit rng, _) => {
    plain = read_file("d") else panic("the graph has a description")
    expected = "(c + p) % 2 + 1"
    write_file("d", plain.replace("tag: u8,", "tag: u8 expect {expected},"))
    write_file("marked", plain.replace("c: u8", "c: u8, mark: bytes(0) if tag != {expected}"))
    before = unmet_tags()
    listed = run_command("check d f").stdout
      .lines()
      .filter(line => line.contains(" = "))
      .map(line => copy line.cut(' ').0)
    expect listed.first() == before.first() and listed.all(path => before.has(path))

    fields = extents(run_command("show d f"))
    starts = Map.of(fields, field => (field.path, field.start))
    expect Set.of(listed.map(path => starts[path])) == Set.of(before.map(path => starts[path]))

    tags = fields.filter(field => field.path.ends_with(".tag"))
    result = run_command("set d f '{tags[rng.below(tags.size)].path}' {1 + rng.below(3)}")
    broken = unmet_tags().filter(path => not before.has(path))
    expect result.stderr.lines()
        .filter(line => line.contains("no longer holds"))
        .map(line => copy line)
      == broken.first_items(1)
        .map(path => "binfield: warning: {path}'s expectation no longer holds")
  })
}

test "a record that a loop hides on the first way is checked on a later one" with scenarios {
  description = """
    first: Node(0) at 0 second: Link at 0
    record Node(p) \{ tag: u8 expect p, link: Link at 0 if p == 0 }
    record Link \{ node: Node(1) at 0 }
    """

  with_files(description, [0], () => {
    expect run_command("check d f").stdout
      == "second.node.tag = 0, expected 1\n2 checked, 1 unmet\n"
  })
}

// Runs set --mend, and checks what it prints, and that check then passes.
fn expect_set_and_mended(arguments: Str, expected: CommandResult) {
  expect run_command("set d f {arguments} --mend") == expected
  expect run_command("check d f").exit_code == 0
}

test "set --mend prints set's line, and then mend's" with scenarios {
  with_stale_crc(() => {
    expect run_command("set d f body 987654321 --mend")
      == printed("body = \"123456789\" -> \"987654321\"\ncrc = 5 -> 23003649")
    expect run_command("check d f") == printed("2 checked, 0 unmet")
  })
}

test "set --mend mends what it breaks, with no warning, and what was unmet" with scenarios {
  with_files(totaled_format, totaled, () => {
    expect_set_and_mended("rows.0.data 0506", printed("""
      rows[0].data = 0102 -> 0506
      total = 20 -> 68
      rows[0].sum = 393220 -> 1179660
      rows[1].sum = 0 -> 786440
      """))
  })
}

test "with nothing to mend, set --mend prints only set's line" with scenarios {
  with_files("note: u8 a: u8 copy: u8 expect a", [1, 2, 2], () => {
    expect_set_and_mended("note 9", printed("note = 1 -> 9"))
    expect read_file_bytes("f") == [9, 2, 2]
  })
}

const tagged_bob = "\u{5}bob\0OK"

test "--force counts for both parts of set --mend, in any order" with scenarios {
  command = each(
    "set d f name alice --force --mend",
    "set d f name alice --mend --force",
    "set --mend d f --force name alice",
  )

  with_files(tagged_format, tagged_bob, () => {
    expect run_command(command) == printed("name = \"bob\" -> \"alice\"\ntag_at = 5 -> 7")
    expect run_command("get d f") == printed("tag_at = 7\nname = \"alice\"\ntag = \"OK\"")
  })
}

test "set --mend refuses what set does, even if mending would put it right" with scenarios {
  (arguments, exit_code) = each(("name alice", 3), ("tag_at 4", 3), ("tag long", 2), ("x 1", 2))
  with_files(tagged_format, tagged_bob, () => {
    result = run_command("set d f {arguments} --mend")
    expect result.exit_code == exit_code and result == run_command("set d f {arguments}")
    expect result.stderr.contains("--force") == (exit_code == 3)
    expect read_file("f") == tagged_bob
  })
}

test "set --mend refuses what mend would, and leaves the value unset" with scenarios {
  (fields, exit_code, reason) = each(
    ("a: u8 expect 256", 2, "256 doesn't fit a: it takes a whole number from 0 to 255"),
    ("a: u8 expect 2 b: u8 at 0 expect 3", 2, "the expectations don't settle, and a is left unmet"),
    ("a: u8 expect 2 b: bytes(a) at 0", 3, "b would be resized. To insist, add --force"),
    ("a: u8 b: u8 at 9", 1, "b: offset 9 is outside the file"),
  )

  value = each("y", "long")
  with_files("{fields} name: cstring", [1, 'x', 0], () => {
    expect run_command("set d f name {value} --mend")
      == stopped(exit_code, "name wasn't set, and nothing was mended: {reason}")
    expect read_file_bytes("f") == [1, 'x', 0]
  })
}

test "only set takes --mend, as the help shows" with scenarios {
  with_stale_crc(() => {
    expect run_command("--help").stdout.contains("--mend")
    expect run_command("set --help").stdout.contains("\n  --mend ")
    for command in ["get", "show", "dump", "gaps", "map", "check", "mend"] {
      result = run_command("{command} d f --mend")
      expect result.exit_code == 2 and result.stderr.contains("--mend")
    }
  })
}

test "set --mend takes one turn among other edits" with scenarios {
  first = each("set d f name eve --mend", "set d f name alice --mend --force")
  second = each("set d f name al --mend --force", "set d f tag no --force", "mend d f --force")
  with_files(tagged_format, "\u{5}bob\0??", () => check_concurrent(first, second))
}

test "whatever fails, a set --mend that shifts bytes is made wholly or not at all" with scenarios {
  with_files(tagged_format, tagged_bob, () => {
    check_all_or_nothing("set d f name alice --mend --force")
  })
}

test "if a write in place stops partway, set --mend undoes the value too" with scenarios {
  replay = "cut_short(file_write, {each(1..=4)})"
  with_files(totaled_format, totaled, () => {
    check_all_or_nothing("set d f rows.0.data 0506 --mend", replay: replay)
  })
}

test "a value that wouldn't read back after mending has to be forced" with scenarios {
  (fields, line, reason) = each(
    ("a: u8 x: u8 expect 2", "x = 200 -> 2", "holds 2"),
    ("a: u8 x: u8 over: u8 at 1 expect 9", "over = 200 -> 9", "holds 9"),
    ("a: u8 expect 0 x: choice a \{ 0 => i8, 1 => u8 }", "a = 1 -> 0", "holds -56"),
  )

  with_files(fields, [1, 2, 3], () => {
    expect run_command("set d f x 200 --mend")
      == refused("x", "after mending, it wouldn't read back, as its path then {reason}")
    expect read_file_bytes("f") == [1, 2, 3]
    expect_set_and_mended(
      "x 200 --force",
      warned("x = 2 -> 200\n{line}", "x won't read back: its path then {reason}"),
    )
  })
}

test "a field can be set to the value that it has after mending" with scenarios {
  with_files("x: u8 expect a a: u8 expect 7", [1, 1], () => {
    expect_set_and_mended("x 7", printed("x = 1 -> 7\na = 1 -> 7"))
  })
}

test "the mended file decides whether a forced value reads back" with scenarios {
  with_files("a: u8 expect 2 x: u8 at a", [1, 2, 3], () => {
    expect_set_and_mended(
      "x 9 --force",
      warned("x = 2 -> 9\na = 1 -> 2", "x won't read back: its path then holds 3"),
    )

    write_file("d", "a: u8 expect 0 x: u8 if a")
    expect run_command("set d f x 4 --force --mend").stderr.contains("its path is then lost")

    // Here set alone would warn, since the longer name shifts another byte to where `to` is.
    write_file("d", "to: u8 at 3 expect 0 name: cstring at to")
    write_file("f", ['a', 0, 1, 0])
    expect_set_and_mended("name bc --force", printed("name = \"a\" -> \"bc\"\nto = 1 -> 0"))
  })
}

test "a value isn't set if mending its within would cut more than its padding" with scenarios {
  with_files("size: u8 expect 2 x: text within size", "\u{4}abcd", () => {
    expect run_command("set d f x xyz --mend --force")
      == stopped(2, "x wasn't set: after mending, it has room for only 2 bytes, and would take 3")
    expect read_file("f") == "\u{4}abcd"
    expect_set_and_mended("x xy --force", printed("x = \"abcd\" -> \"xy\"\nsize = 4 -> 2"))
  })
}

// Random files hardly ever get here.
test "a value isn't set if mending would leave it past a within around it" with scenarios {
  record = "record R \{ items: u8[] }"
  with_files("size: u8 expect 2 r: R within size {record}", [3, 0, 0, 0], () => {
    expect run_command("set d f r.items.2 9 --mend --force") == stopped(
      2,
      "r.items[2] wasn't set: after mending, it has room for only 0 bytes, and would take 1",
    )

    expect read_file_bytes("f") == [3, 0, 0, 0]
    expect_set_and_mended("r.items.1 9 --force", printed("r.items[1] = 0 -> 9\nsize = 3 -> 2"))
  })
}

// Runs set and then mend on the change's file, and then set --mend on a fresh one.
fn expect_same_as_two_commands(change: Change, force: Str) {
  path = change.target.path
  command = "set d f {path} '{change.typed}' {force}"
  Log.line("{command} in {change.format.written()} over {codec.hex(change.before.contents)}")
  first = run_command(command)
  second = run_command("mend d f {force}")
  mended = read_file_bytes("f") else panic("the file is still there")
  reads_back = run_command("get d f {path}").stdout == "{change.typed}\n"

  write_file("f", change.before.contents)
  result = run_command("{command} --mend")
  if first.exit_code != 0 {
    expect result == first
  } else if second.exit_code != 0 {
    stderr = second.stderr.replace("binfield:", "binfield: {path} wasn't set, and")
    expect result == CommandResult { ..second, stderr }
  } else if change.is_cut_in(mended) {
    expect result.exit_code == 2 and result.stderr.contains("after mending, it has room for only")
  } else if not reads_back and force.is_empty() {
    expect result.exit_code == 3 and result.stderr.contains("after mending, it wouldn't read back")
  } else {
    expect result.exit_code == 0 and result.stdout == first.stdout + second.stdout
    expect result.stderr.lines().size == Int(not reads_back)
    expect reads_back or result.stderr.contains("{path} won't read back")
    expect run_command("check d f").exit_code == 0
  }

  expect read_file_bytes("f") == if result.exit_code == 0 { mended } else { change.before.contents }
}

test "set --mend ends as set and then mend do, unless that loses the value" (seed: u64)
    with scenarios {
  var rng = random.new(seed)
  for turn in 0..4 {
    // Most random files are damaged, so all but one of these are drawn from the others.
    change = model_edits.random_change(edit rng, Targets.all[turn % 2], drawn => {
      edited = model.lay_over(drawn.format, drawn.outcome(true).contents)
      turn == 0
        or (not edited.is_damaged
          and judge_all(edited).any(one => not one.is_met)
          and judge_all(edited).all(one => one.expected is not none))
    }, has_expectations: true)

    for force in ["", "--force"] {
      with_files_of(change, () => expect_same_as_two_commands(change, force))
    }
  }
}

const sized_list_format = """
  head: Node
  record Node \{
    n: u8 expect end(data) - start(data)
    data: text(n)
    name: cstring
    to: u16 expect $start + size
    size: u16 expect end(size) - $start
    next: Node at to if to < $end
  }
  """

test "a forced mend leaves alone the lengths in nodes that have only shifted" with scenarios {
  later = "\u{6}ABCDEFann\0\u{1e}\0\u{f}\0\u{5}ABCDEeve\0,\0\u{e}\0"
  with_files(sized_list_format, "\u{6}ABCDEFbob\0\u{f}\0\u{f}\0{later}", () => {
    expect_set_and_mended("head.name christop --force", printed("""
      head.name = "bob" -> "christop"
      head.to = 15 -> 20
      head.size = 15 -> 20
      head.next.to = 30 -> 35
      head.next.next.to = 44 -> 49
      """))

    expect run_command("get d f head.next") == printed("""
      head.next.n = 6
      head.next.data = "ABCDEF"
      head.next.name = "ann"
      head.next.to = 35
      head.next.size = 15
      head.next.next.n = 5
      head.next.next.data = "ABCDE"
      head.next.next.name = "eve"
      head.next.next.to = 49
      head.next.next.size = 14
      """)
  })
}

test "an offset is mended after the size that it needs, which isn't a circle" with scenarios {
  description = """
    a_at: u8 expect end(b_at)
    b_at: u8 expect a_at + a.size
    a: Entry at a_at
    b: Entry at b_at
    record Entry \{ name: cstring, size: u8 expect end(size) - $start }
    """

  with_files(description, "\u{2}\u{7}bob\0\u{5}ann\0\u{5}", () => {
    expect_set_and_mended("a.name alice --force", printed("""
      a.name = "bob" -> "alice"
      b_at = 7 -> 9
      a.size = 5 -> 7
      """))
  })
}

test "each link of a list is mended after the size that it needs" with scenarios {
  description = """
    head: Node
    record Node \{
      name: cstring
      to: u8 expect $start + size
      size: u8 expect end(size) - $start
      next: Node at to if to < $end
    }
    """

  with_files(description, "bob\0\u{6}\u{6}ann\0\u{c}\u{6}eve\0\u{12}\u{6}", () => {
    expect_set_and_mended("head.name alexis --force", printed("""
      head.name = "bob" -> "alexis"
      head.to = 6 -> 9
      head.size = 6 -> 9
      head.next.to = 12 -> 15
      head.next.next.to = 18 -> 21
      """))
  })
}

test "show prints signed numbers and floats, in the file's byte order or their own" with scenarios {
  description = "endian big kind: i16 scale: f32 size: u16le ids: u8[until == 0]"
  with_files(description, "é?@\0\0\u{5}\0\u{7}\0", () => {
    expect run_command("show d f") == printed("""
      00000000  c3 a9                    |..      |  kind = -15447
      00000002  3f 40 00 00              |?@..    |  scale = 0.75
      00000006  05 00                    |..      |  size = 5
      00000008  07                       |.       |  ids[0] = 7
      00000009  00                       |.       |  ids[1] = 0
      """)
  })
}

test "gaps lists what's unexplained on both sides of a jump's target" with scenarios {
  with_files("to: u8 name: cstring within 4 tail: u8 at to", "\u{7}a\0..xyZw", () => {
    expect run_command("gaps d f")
      == printed("00000003..00000007  4 bytes\n00000008..00000009  1 byte")
  })
}

test "get lists what follows a within whose choice has no case" with scenarios {
  with_files("kind: u8 body: choice kind \{ 1 => u16 } within 2 last: u8", [2, 0, 0, 9], () => {
    expect run_command("get d f") == CommandResult {
      ..stopped(1, "body: the choice has no case for 2"),
      stdout: "kind = 2\nlast = 9\n",
    }
  })
}

test "check counts the expectations in a tree that has a loop" with scenarios {
  with_files(tree_format, [2, 0, 1, 2, 3, 2, 0, 5, 1, 2, 0, 3], () => {
    expect run_command("check d f") == CommandResult {
      ..stopped(1, "root.kids[1].kids: the jump to 0x0 leads back to itself"),
      stdout: "3 checked, 0 unmet\n",
    }
  })
}

test "a total that's set to a wrong number is mended back, if that's forced" with scenarios {
  with_files("a: u8 b: u8 total: u8 expect a + b", [1, 2, 3], () => {
    expect run_command("set d f total 9 --mend")
      == refused("total", "after mending, it wouldn't read back, as its path then holds 3")
    expect_set_and_mended(
      "total 9 --force",
      warned("total = 3 -> 9\ntotal = 9 -> 3", "total won't read back: its path then holds 3"),
    )
  })
}

test "a mend of one record warns that it breaks a sum outside it" with scenarios {
  description =
    "total: u8 expect sum(1, $end) row: Row record Row \{ id: u8, twice: u8 expect 2 * id }"
  with_files(description, [4, 4, 0], () => {
    expect run_command("mend d f row") == stale("row.twice = 0 -> 8", "total")
  })
}
