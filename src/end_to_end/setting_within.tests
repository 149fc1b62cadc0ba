// How `set` treats a value that lies in a `within`.
import server/scenarios { read_file_bytes, run_command, write_file }
import ../main { with_files }
import ../model_edits { Outcome, refusal }
import ./expecting { expect_set, expect_shift, printed, refused, stopped }
import ./random_files { with_random_changes }

const person_format = "name: cstring within 8 age: u16"

const note_format = """
  size: u8
  body: Note within size
  end: u8
  record Note \{ keyword: cstring, text: text }
  """

// Expects that `f` is left as it is, with or without --force.
fn expect_no_room(path: Str, value: Str, room: Str, size: Int) {
  before = read_file_bytes("f")
  for option in ["", " --force"] {
    expect run_command("set d f {path} {value}{option}")
      == stopped(2, "{path} wasn't set: it has room for only {room}, and would take {size}")
    expect read_file_bytes("f") == before
  }
}

test "a value that would end past its within is refused, even if it's forced" with scenarios {
  with_files(person_format, "bob\0\0\0\0\0*\0", () => {
    expect_no_room("name", "alexandr", "8 bytes", 9)
    expect_no_room("name", "alexandrina", "8 bytes", 12)
    write_file("d", "count: varint within 1")
    expect_no_room("count", "128", "1 byte", 2)
    write_file("d", note_format)
    write_file("f", "\u{b}Title\0A dot\u{7}")
    expect_no_room("body.keyword", "Description", "11 bytes", 12)
  })
}

test "the nearest within counts, and a jump leaves those around it behind" with scenarios {
  description = """
    r: R within 12
    record R \{ own: cstring within 3, items: cstring[2] within 5, far: cstring at 12 }
    """

  with_files(description, "a\0.b\0c\0.....d\0", () => {
    expect_no_room("r.own", "abc", "3 bytes", 4)
    expect_no_room("r.items[1]", "abc", "3 bytes", 4)
    expect run_command("set d f r.far unconfined").exit_code == 0
    expect read_file_bytes("f") == concat(["a\0.b\0c\0.....unconfined\0"])
  })
}

test "a within that's cut short has only the room that's left of it" with scenarios {
  with_files("name: cstring within 8", "bob\0.", () => {
    expect_no_room("name", "alice", "5 bytes", 6)
    write_file("d", "r: R within 4 record R \{ names: cstring[1] within 8 }")
    expect_no_room("r.names[0]", "eric", "4 bytes", 5)
  })
}

test "a value grows in place in its own within" with scenarios {
  (bob, alice) = ("bob\0\0\0\0\0*\0", "alice\0\0\0*\0")
  expect_set(person_format, "name alice", bob, alice, `name = "bob" -> "alice"`)
  with_files(person_format, alice, () => {
    expect_no_room("name", "alexandr", "8 bytes", 9)
    expect run_command("dump d f") == printed("""
      00000000  61 6c 69 63 65 00        |alice.  |  name = "alice"
      00000006  00 00                    |..      |  (no field)
      00000008  2a 00                    |*.      |  age = 42
      """)
  })

  counted = "count: varint within 2 next: u8"
  expect_set(counted, "count 300", [5, 0, 42], [0xac, 2, 42], "count = 5 -> 300")
}

test "the file keeps its size if a value with its own within ends it" with scenarios {
  (description, after) = ("id: u8 name: cstring within 8", "\u{1}al\0rlie\0")
  expect_set(description, "name al", "\u{1}charlie\0", after, `name = "charlie" -> "al"`)
  with_files(description, after, () => {
    expect run_command("dump d f") == printed("""
      00000000  01                       |.       |  id = 1
      00000001  61 6c 00                 |al.     |  name = "al"
      00000004  72 6c 69 65 00           |rlie.   |  (no field)
      """)
  })
}

test "a value may take shared bytes in its own within, and is forced in place" with scenarios {
  overlaid = "name: cstring within 4 shared: u8 at 2"
  expect_set(overlaid, "name abc", "a\0..", "abc\0", `name = "a" -> "abc"`)
  with_files("name: cstring within 4 alias: cstring at 0", "abc\0", () => {
    expect run_command("set d f name x") == refused("name", "alias would be resized")
    expect read_file_bytes("f") == concat(["abc\0"])
    expect run_command("set d f name x --force").exit_code == 0
    expect read_file_bytes("f") == concat(["x\0c\0"])
  })
}

test "a value changes its length in place in the within of a record or an array" with scenarios {
  description = """
    rows: Slot[]
    record Slot \{ row: Row within 8 }
    record Row \{ id: u8, name: cstring }
    """

  (before, after) = ("\u{1}bob\0\0\0\0\u{2}eve\0\0\0\0", "\u{1}alexis\0\u{2}eve\0\0\0\0")
  line = `rows[0].row.name = "bob" -> "alexis"`
  expect_set(description, "rows.0.row.name alexis", before, after, line)
  with_files(description, after, () => {
    expect run_command("get d f") == printed("""
      rows[0].row.id = 1
      rows[0].row.name = "alexis"
      rows[1].row.id = 2
      rows[1].row.name = "eve"
      """)
  })

  pair = "names: cstring[2] within 6"
  expect_set(pair, "names.1 x", "a\0bcd\0", "a\0x\0d\0", `names[1] = "bcd" -> "x"`)
}

test "a value that can't stay in place in a within around it has to be forced" with scenarios {
  // A field would move.
  expect_shift(note_format, "body.keyword Ti", "\u{7}Title\0A.", "\u{7}Ti\0A.")

  // One would appear.
  expect_shift("names: cstring[] within 4", "names.0 a", "abc\0", "a\0")

  // One has a byte that the value would take.
  marked = "names: cstring[1] within 6 mark: u8 at 3"
  expect_set(marked, "names.0 ab", "a\0.!..", "ab\0!..", `names[0] = "a" -> "ab"`)
  expect_shift(marked, "names.0 abc", "a\0.!..", "abc\0.!..")

  // The file ends too soon.
  expect_shift("names: cstring[1] within 6", "names.0 abc", "a\0", "abc\0")
}

test "force doesn't write a value whose within it would shrink too far" with scenarios {
  description = "size: u8 at 5 r: R within size record R \{ id: u8, name: cstring, age: u8 }"
  contents: List<u8> = [7, 'a', 0, 2, 0, 5]
  with_files(description, contents, () => {
    // The shift would put the age where the size is read, or else a 0, which leaves out the id too.
    expect run_command("set d f r.name abc --force")
      == stopped(2, "r.name wasn't set: it has room for only 1 byte, and would take 4")
    expect run_command("set d f r.name ab --force")
      == stopped(2, "r.name wasn't set: it has room for only 0 bytes, and would take 3")
    expect read_file_bytes("f") == contents

    write_file("d", "size: u8 at 0 count: varint within size")
    expect run_command("set d f count 0 --force")
      == stopped(2, "count wasn't set: it has room for only 0 bytes, and would take 1")
    expect read_file_bytes("f") == contents
  })
}

// Expects that the edit is refused with and without --force, where the file's first byte is `n`.
fn expect_lost_room(fields: Str, path: Str, value: Str, reason: Str) {
  contents: List<u8> = [2, 0, 0, 0]
  with_files("n: u8 at 0 {fields}", contents, () => {
    expect run_command("set d f {path} {value}").exit_code == 3
    expect run_command("set d f {path} {value} --force")
      == stopped(2, "{path} wasn't set: {reason}")
    expect read_file_bytes("f") == contents
  })
}

const one_byte_short = "it has room for only 1 byte, and would take 2"

test "force doesn't write a value of a fixed size past a within that it shrinks" with scenarios {
  expect_lost_room("v: u16 within n", "v", "1", one_byte_short)
  expect_lost_room("v: text(2) within n", "v", `'\x01'`, one_byte_short)
  expect_lost_room("v: bytes within n", "v", "0100", one_byte_short)
  expect_lost_room(
    "v: f32 within 2 * n",
    "v",
    "0",
    "it has room for only 0 bytes, and would take 4",
  )
  expect_lost_room("v: choice n \{ 2 => u16 } within n", "v", "1", one_byte_short)
  expect_lost_room("v: i16[1] within n", "v[0]", "1", one_byte_short)

  // One that still fits is written.
  with_files("n: u8 at 0 v: i16[1] within n", [2, 0, 0, 0], () => {
    expect run_command("set d f v[0] 3 --force") == printed("v[0] = 2 -> 3")
  })
}

test "force doesn't write a value that wouldn't fit its new within, type or place" with scenarios {
  records = "record A \{ v: u16 } record B \{ v: bytes within 1 }"
  expect_lost_room("r: choice n \{ 2 => A, 1 => B } {records}", "r.v", "1", one_byte_short)
  expect_lost_room(
    "v: choice n \{ 2 => u16, 1 => u32 } within 2",
    "v",
    "1",
    "it would then run past its within (it needs 4 bytes at 0x0, but the room ends at 0x2)",
  )

  expect_lost_room(
    "v: u16 at 2 - n within n",
    "v",
    "1",
    "it would then run past its within (it needs 2 bytes at 0x1, but the room ends at 0x2)",
  )
}

test "a within can shrink with the file, where there's no jump" with scenarios {
  with_files("names: cstring[2] within $end * 2 - 7", "abcd\0\0.", () => {
    expect run_command("set d f names.0 a --force")
      == stopped(2, "names[0] wasn't set: it has room for only 1 byte, and would take 2")
  })
}

test "a value doesn't grow over a damaged field without --force" with scenarios {
  description = "row: Row within 8 blob: bytes(20) at 4 record Row \{ name: cstring }"
  expect_shift(description, "row.name alice", "bob\0DATA", "alice\0DATA")

  // It may grow up to that field, which still explains no bytes.
  expect_set(description, "row.name bob", "b\0..DATA", "bob\0DATA", `row.name = "b" -> "bob"`)
  with_files(description, "bob\0DATA", () => {
    expect run_command("gaps d f").stdout == "00000004..00000008  4 bytes\n"
  })
}

test "just the values that would end past a within don't fit" (seed: u64) with scenarios {
  with_random_changes(
    seed,
    change => not change.target.windows.is_empty(),
    (change, is_forced, outcome) => {
      fits = change.fits() and not (is_forced and change.loses_room())
      expect (outcome.exit_code == 2) == not fits
      if not fits { expect outcome.contents == change.before.contents }
    },
  )
}

// Few changes would shrink their own room, so this draws only those, which takes many tries.
test "a value is never written past a within that it shrinks" (seed: u64) with scenarios {
  with_random_changes(
    seed,
    change => not change.target.windows.is_empty() and change.fits() and change.loses_room(),
    (change, is_forced, outcome) => {
      expect outcome == refusal(change, if is_forced { 2 } else { 3 })
    },
    count: 1,
  )
}

test "a value with its own within is only ever written in place" (seed: u64) with scenarios {
  with_random_changes(
    seed,
    change => change.has_own_window() and change.fits(),
    (change, is_forced, outcome) => {
      expected = if is_forced and change.loses_room() {
        refusal(change, 2)
      } else if is_forced or change.keeps_layout(change.in_place()) {
        Outcome { exit_code: 0, contents: change.in_place() }
      } else {
        refusal(change, 3)
      }

      expect outcome == expected
    },
  )
}

test "in a within around it, a value stays in place just if that's harmless" (seed: u64)
    with scenarios {
  with_random_changes(
    seed,
    change => not change.target.windows.is_empty()
      and not change.has_own_window()
      and change.fits(),
    (change, is_forced, outcome) => {
      expected = if change.is_harmless_in_place() {
        Outcome { exit_code: 0, contents: change.in_place() }
      } else if is_forced and change.loses_room() {
        refusal(change, 2)
      } else if is_forced {
        Outcome { exit_code: 0, contents: change.shifted() }
      } else {
        refusal(change, 3)
      }

      expect outcome == expected
    },
  )
}

// Few changes would take a field's bytes without disturbing it, so this draws only those.
test "an unforced value takes no field's bytes outside its own within" (seed: u64) with scenarios {
  with_random_changes(
    seed,
    change => not change.has_own_window()
      and change.fits()
      and change.end() <= change.before.contents.size
      and not change.takes_free_bytes()
      and change.keeps_layout(change.in_place()),
    (change, is_forced, outcome) => if not is_forced { expect outcome == refusal(change, 3) },
  )
}
