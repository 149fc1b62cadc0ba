// What `set --mend` writes, refuses and warns of.
import codec
import random
import server/scenarios { CommandResult, read_file, read_file_bytes, run_command, write_file }
import ../main { with_files }
import ../model
import ../model_edits { Change, Targets }
import ../model_expectations { judge_all }
import ./expecting { expect_set_and_mended, printed, refused, stopped, warned }
import ./random_files { with_files_of }
import ./samples { tagged_bob, tagged_format, totaled, totaled_format, with_stale_crc }

test "set --mend prints set's line, and then mend's" with scenarios {
  with_stale_crc(() => {
    expect run_command("set d f body 987654321 --mend")
      == printed("body = \"123456789\" -> \"987654321\"\ncrc = 5 -> 23003649")
    expect run_command("check d f") == printed("2 checked, 0 unmet")
  })
}

test "set --mend mends what it breaks, with no warning, and what was unmet" with scenarios {
  with_files(totaled_format, totaled, () => {
    expect_set_and_mended("rows.0.data 0506", printed("""
      rows[0].data = 0102 -> 0506
      total = 20 -> 68
      rows[0].sum = 393220 -> 1179660
      rows[1].sum = 0 -> 786440
      """))
  })
}

test "with nothing to mend, set --mend prints only set's line" with scenarios {
  with_files("note: u8 a: u8 copy: u8 expect a", [1, 2, 2], () => {
    expect_set_and_mended("note 9", printed("note = 1 -> 9"))
    expect read_file_bytes("f") == [9, 2, 2]
  })
}

test "--force counts for both parts of set --mend, in any order" with scenarios {
  command = each(
    "set d f name alice --force --mend",
    "set d f name alice --mend --force",
    "set --mend d f --force name alice",
  )

  with_files(tagged_format, tagged_bob, () => {
    expect run_command(command) == printed("name = \"bob\" -> \"alice\"\ntag_at = 5 -> 7")
    expect run_command("get d f") == printed("tag_at = 7\nname = \"alice\"\ntag = \"OK\"")
  })
}

test "set --mend refuses what set does, even if mending would put it right" with scenarios {
  (arguments, exit_code) = each(("name alice", 3), ("tag_at 4", 3), ("tag long", 2), ("x 1", 2))
  with_files(tagged_format, tagged_bob, () => {
    result = run_command("set d f {arguments} --mend")
    expect result.exit_code == exit_code and result == run_command("set d f {arguments}")
    expect result.stderr.contains("--force") == (exit_code == 3)
    expect read_file("f") == tagged_bob
  })
}

test "set --mend refuses what mend would, and leaves the value unset" with scenarios {
  (fields, exit_code, reason) = each(
    ("a: u8 expect 256", 2, "256 doesn't fit a: it takes a whole number from 0 to 255"),
    ("a: u8 expect 2 b: u8 at 0 expect 3", 2, "the expectations don't settle, and a is left unmet"),
    ("a: u8 expect 2 b: bytes(a) at 0", 3, "b would be resized. To insist, add --force"),
    ("a: u8 b: u8 at 9", 1, "b: offset 9 is outside the file"),
  )

  value = each("y", "long")
  with_files("{fields} name: cstring", [1, 'x', 0], () => {
    expect run_command("set d f name {value} --mend")
      == stopped(exit_code, "name wasn't set, and nothing was mended: {reason}")
    expect read_file_bytes("f") == [1, 'x', 0]
  })
}

test "a value that wouldn't read back after mending has to be forced" with scenarios {
  (fields, line, reason) = each(
    ("a: u8 x: u8 expect 2", "x = 200 -> 2", "holds 2"),
    ("a: u8 x: u8 over: u8 at 1 expect 9", "over = 200 -> 9", "holds 9"),
    ("a: u8 expect 0 x: choice a \{ 0 => i8, 1 => u8 }", "a = 1 -> 0", "holds -56"),
  )

  with_files(fields, [1, 2, 3], () => {
    expect run_command("set d f x 200 --mend")
      == refused("x", "after mending, it wouldn't read back, as its path then {reason}")
    expect read_file_bytes("f") == [1, 2, 3]
    expect_set_and_mended(
      "x 200 --force",
      warned("x = 2 -> 200\n{line}", "x won't read back: its path then {reason}"),
    )
  })
}

test "a total that's set to a wrong number is mended back, if that's forced" with scenarios {
  with_files("a: u8 b: u8 total: u8 expect a + b", [1, 2, 3], () => {
    expect run_command("set d f total 9 --mend")
      == refused("total", "after mending, it wouldn't read back, as its path then holds 3")
    expect_set_and_mended(
      "total 9 --force",
      warned("total = 3 -> 9\ntotal = 9 -> 3", "total won't read back: its path then holds 3"),
    )
  })
}

test "a field can be set to the value that it has after mending" with scenarios {
  with_files("x: u8 expect a a: u8 expect 7", [1, 1], () => {
    expect_set_and_mended("x 7", printed("x = 1 -> 7\na = 1 -> 7"))
  })
}

test "the mended file decides whether a forced value reads back" with scenarios {
  with_files("a: u8 expect 2 x: u8 at a", [1, 2, 3], () => {
    expect_set_and_mended(
      "x 9 --force",
      warned("x = 2 -> 9\na = 1 -> 2", "x won't read back: its path then holds 3"),
    )

    write_file("d", "a: u8 expect 0 x: u8 if a")
    expect run_command("set d f x 4 --force --mend").stderr.contains("its path is then lost")

    // Here set alone would warn, since the longer name shifts another byte to where `to` is.
    write_file("d", "to: u8 at 3 expect 0 name: cstring at to")
    write_file("f", ['a', 0, 1, 0])
    expect_set_and_mended("name bc --force", printed("name = \"a\" -> \"bc\"\nto = 1 -> 0"))
  })
}

test "a value isn't set if mending its within would cut more than its padding" with scenarios {
  with_files("size: u8 expect 2 x: text within size", "\u{4}abcd", () => {
    expect run_command("set d f x xyz --mend --force")
      == stopped(2, "x wasn't set: after mending, it has room for only 2 bytes, and would take 3")
    expect read_file("f") == "\u{4}abcd"
    expect_set_and_mended("x xy --force", printed("x = \"abcd\" -> \"xy\"\nsize = 4 -> 2"))
  })
}

// Random files hardly ever get here.
test "a value isn't set if mending would leave it past a within around it" with scenarios {
  record = "record R \{ items: u8[] }"
  with_files("size: u8 expect 2 r: R within size {record}", [3, 0, 0, 0], () => {
    expect run_command("set d f r.items.2 9 --mend --force") == stopped(
      2,
      "r.items[2] wasn't set: after mending, it has room for only 0 bytes, and would take 1",
    )

    expect read_file_bytes("f") == [3, 0, 0, 0]
    expect_set_and_mended("r.items.1 9 --force", printed("r.items[1] = 0 -> 9\nsize = 3 -> 2"))
  })
}

const sized_list_format = """
  head: Node
  record Node \{
    n: u8 expect end(data) - start(data)
    data: text(n)
    name: cstring
    to: u16 expect $start + size
    size: u16 expect end(size) - $start
    next: Node at to if to < $end
  }
  """

test "a forced mend leaves alone the lengths in nodes that have only shifted" with scenarios {
  later = "\u{6}ABCDEFann\0\u{1e}\0\u{f}\0\u{5}ABCDEeve\0,\0\u{e}\0"
  with_files(sized_list_format, "\u{6}ABCDEFbob\0\u{f}\0\u{f}\0{later}", () => {
    expect_set_and_mended("head.name christop --force", printed("""
      head.name = "bob" -> "christop"
      head.to = 15 -> 20
      head.size = 15 -> 20
      head.next.to = 30 -> 35
      head.next.next.to = 44 -> 49
      """))

    expect run_command("get d f head.next") == printed("""
      head.next.n = 6
      head.next.data = "ABCDEF"
      head.next.name = "ann"
      head.next.to = 35
      head.next.size = 15
      head.next.next.n = 5
      head.next.next.data = "ABCDE"
      head.next.next.name = "eve"
      head.next.next.to = 49
      head.next.next.size = 14
      """)
  })
}

test "an offset is mended after the size that it needs, which isn't a circle" with scenarios {
  description = """
    a_at: u8 expect end(b_at)
    b_at: u8 expect a_at + a.size
    a: Entry at a_at
    b: Entry at b_at
    record Entry \{ name: cstring, size: u8 expect end(size) - $start }
    """

  with_files(description, "\u{2}\u{7}bob\0\u{5}ann\0\u{5}", () => {
    expect_set_and_mended("a.name alice --force", printed("""
      a.name = "bob" -> "alice"
      b_at = 7 -> 9
      a.size = 5 -> 7
      """))
  })
}

test "each link of a list is mended after the size that it needs" with scenarios {
  description = """
    head: Node
    record Node \{
      name: cstring
      to: u8 expect $start + size
      size: u8 expect end(size) - $start
      next: Node at to if to < $end
    }
    """

  with_files(description, "bob\0\u{6}\u{6}ann\0\u{c}\u{6}eve\0\u{12}\u{6}", () => {
    expect_set_and_mended("head.name alexis --force", printed("""
      head.name = "bob" -> "alexis"
      head.to = 6 -> 9
      head.size = 6 -> 9
      head.next.to = 12 -> 15
      head.next.next.to = 18 -> 21
      """))
  })
}

// Runs set and then mend on the change's file, and then set --mend on a fresh one.
fn expect_same_as_two_commands(change: Change, force: Str) {
  path = change.target.path
  command = "set d f {path} '{change.typed}' {force}"
  Log.line("{command} in {change.format.written()} over {codec.hex(change.before.contents)}")
  first = run_command(command)
  second = run_command("mend d f {force}")
  mended = read_file_bytes("f") else panic("the file is still there")
  reads_back = run_command("get d f {path}").stdout == "{change.typed}\n"

  write_file("f", change.before.contents)
  result = run_command("{command} --mend")
  if first.exit_code != 0 {
    expect result == first
  } else if second.exit_code != 0 {
    stderr = second.stderr.replace("binfield:", "binfield: {path} wasn't set, and")
    expect result == CommandResult { ..second, stderr }
  } else if change.is_cut_in(mended) {
    expect result.exit_code == 2 and result.stderr.contains("after mending, it has room for only")
  } else if not reads_back and force.is_empty() {
    expect result.exit_code == 3 and result.stderr.contains("after mending, it wouldn't read back")
  } else {
    expect result.exit_code == 0 and result.stdout == first.stdout + second.stdout
    expect result.stderr.lines().size == Int(not reads_back)
    expect reads_back or result.stderr.contains("{path} won't read back")
    expect run_command("check d f").exit_code == 0
  }

  expect read_file_bytes("f") == if result.exit_code == 0 { mended } else { change.before.contents }
}

test "set --mend ends as set and then mend do, unless that loses the value" (seed: u64)
    with scenarios {
  var rng = random.new(seed)
  for turn in 0..4 {
    // Most random files are damaged, so all but one of these are drawn from the others.
    change = model_edits.random_change(edit rng, Targets.all[turn % 2], drawn => {
      edited = model.lay_over(drawn.format, drawn.outcome(true).contents)
      turn == 0
        or (not edited.is_damaged
          and judge_all(edited).any(one => not one.is_met)
          and judge_all(edited).all(one => one.expected is not none))
    }, has_expectations: true)

    for force in ["", "--force"] {
      with_files_of(change, () => expect_same_as_two_commands(change, force))
    }
  }
}
