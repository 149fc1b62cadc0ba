// The commands that say what lies where: `get`, `show`, `dump`, `gaps` and `map`.
import random
import server/scenarios { CommandResult, run_command, write_file }
import ../formats
import ../main { with_files }
import ../model { Model }
import ../model_expectations { is_at_or_below }
import ./expecting { printed, stopped }
import ./printed_rows { Extent, count_for, dumped_bytes, extents, mapped_words, word_for }
import ./random_files { with_random_files }
import ./samples { with_archive }

test "get prints a value" with scenarios {
  with_archive(() => {
    expect run_command("get d f magic") == printed("ARC")
    expect run_command("get d f entries[0].value") == printed("-2")
    expect run_command("get d f entries.1.value") == printed("1.5")
    expect run_command("get d f entries[1].name") == printed("bc")
    expect run_command("get d f check") == printed("513")
  })
}

test "get lists the values in a record, an array or the whole file" with scenarios {
  with_archive(() => {
    expect run_command("get d f entries[0]") == printed("""
      entries[0].kind = 1
      entries[0].name_at = 22
      entries[0].name = "abc"
      entries[0].value = -2
      """)

    expect run_command("get d f").stdout.lines().size == 12
  })
}

test "damage is reported, and the fields that can still be placed are listed" with scenarios {
  description = """
    boxed: Pair within 2
    far: u8 at 99
    list: Pair[3]
    lost: u8
    near: u8 at 1
    record Pair \{ kind: u8, value: choice kind \{ 1 => u8 } }
    """

  with_files(description, [7, 8, 1, 5, 9, 0, 0, 0, 0], () => {
    result = run_command("get d f")
    expect result.exit_code == 1
    expect result.stdout.lines()
      == ["boxed.kind = 7", "list[0].kind = 1", "list[0].value = 5", "list[1].kind = 9", "near = 8"]
    expect result.stderr.lines() == [
      "binfield: boxed.value: the choice has no case for 7",
      "binfield: far: offset 99 is outside the file",
      "binfield: list[1].value: the choice has no case for 9",
    ]
  })
}

test "what's left of a window that was cut short is listed" with scenarios {
  with_files("size: u8 body: u8[] within size tail: u8", [9, 1, 2], () => {
    expect run_command("get d f") == CommandResult {
      exit_code: 1,
      stdout: "size = 9\nbody[0] = 1\nbody[1] = 2\n",
      stderr: "binfield: body: it needs 9 bytes at 0x1, but the room ends at 0x3\n",
    }
  })
}

test "get lists what follows a within whose choice has no case" with scenarios {
  with_files("kind: u8 body: choice kind \{ 1 => u16 } within 2 last: u8", [2, 0, 0, 9], () => {
    expect run_command("get d f") == CommandResult {
      ..stopped(1, "body: the choice has no case for 2"),
      stdout: "kind = 2\nlast = 9\n",
    }
  })
}

test "what follows 40 nested blocks is found at once" with scenarios {
  description = """
    block: Block
    check: u8
    record Block \{ is_parent: u8, children: Block[until is_last == 1] if is_parent, is_last: u8 }
    """

  contents = concat([List.filled(40, u8(1)), [0], List.filled(41, u8(1)), [7]])
  with_files(description, contents, () => { expect run_command("get d f check") == printed("7") })
}

test "a text equals a quoted text that ends with NULs" with scenarios {
  description = """
    magic: text(4)
    body: choice magic \{ "PE\\0\\0" => u8, else => bytes }
    first: u8 at 0 if magic == "PE\\0"
    """

  with_files(description, "PE\0\0\u{7}", () => {
    expect run_command("get d f") == printed("""
      magic = "PE"
      body = 7
      first = 80
      """)
  })
}

test "a long shift has its exact answer" with scenarios {
  with_files("n: u8 v: bytes(1 >> n) w: text((-1 >> n) + (0 << 200) + 3)", "\u{7f}OK", () => {
    expect run_command("get d f") == printed("n = 127\nv = \nw = \"OK\"")
  })
}

test "get prints a long value whole" with scenarios {
  long = "a" + "é".repeat(20_000)
  with_files("a: text", long, () => { expect run_command("get d f a") == printed(long) })
}

test "show prints the bytes of each value" with scenarios {
  with_archive(() => {
    expect run_command("show d f entries[1]") == printed("""
      00000009  03                       |.       |  entries[1].kind = 3
      0000000a  17                       |.       |  entries[1].name_at = 23
      00000017  62 63 00                 |bc.     |  entries[1].name = "bc"
      0000000b  3f c0 00 00              |?...    |  entries[1].value = 1.5
      """)
  })
}

test "show prints signed numbers and floats, in the file's byte order or their own" with scenarios {
  description = "endian big kind: i16 scale: f32 size: u16le ids: u8[until == 0]"
  with_files(description, "é?@\0\0\u{5}\0\u{7}\0", () => {
    expect run_command("show d f") == printed("""
      00000000  c3 a9                    |..      |  kind = -15447
      00000002  3f 40 00 00              |?@..    |  scale = 0.75
      00000006  05 00                    |..      |  size = 5
      00000008  07                       |.       |  ids[0] = 7
      00000009  00                       |.       |  ids[1] = 0
      """)
  })
}

test "show gives an empty value one row, and a long one several" with scenarios {
  with_files("a: bytes(0) b: text", "0123456789".repeat(4), () => {
    expect run_command("show d f") == printed("""
      00000000                           |        |  a =\u{20}
      00000000  30 31 32 33 34 35 36 37  |01234567|  b = "01234567890123456789012345678901"...
      00000008  38 39 30 31 32 33 34 35  |89012345|
      00000010  36 37 38 39 30 31 32 33  |67890123|
      00000018  34 35 36 37 38 39 30 31  |45678901|
      00000020  32 33 34 35 36 37 38 39  |23456789|
      """)
  })
}

test "dump names the fields behind every byte" with scenarios {
  with_archive(() => {
    expect run_command("dump d f") == printed("""
      00000000  41 52 43 00              |ARC.    |  magic = "ARC"
      00000004  02                       |.       |  count = 2
      00000005  01                       |.       |  entries[0].kind = 1
      00000006  16                       |.       |  entries[0].name_at = 22
      00000007  ff fe                    |..      |  entries[0].value = -2
      00000009  03                       |.       |  entries[1].kind = 3
      0000000a  17                       |.       |  entries[1].name_at = 23
      0000000b  3f c0 00 00              |?...    |  entries[1].value = 1.5
      0000000f  68 69 00                 |hi.     |  note = "hi"
      00000012  01 02                    |..      |  check = 513
      00000014  3f 3f                    |??      |  (no field)
      00000016  61                       |a       |  entries[0].name = "abc"
      00000017  62 63 00                 |bc.     |  (2 fields) entries[0].name = "abc"; entries[1].name = "bc"
      """)
  })
}

test "dump can keep to a range" with scenarios {
  with_archive(() => {
    expect run_command("dump d f --from 0xc --size 4") == printed("""
      0000000c  c0 00 00                 |...     |  entries[1].value = 1.5
      0000000f  68                       |h       |  note = "hi"
      """)

    expect run_command("dump d f --from 26") == CommandResult {}
    expect run_command("dump d f --from 27")
      == stopped(2, "--from is past the end of the file, which has 26 bytes")
    expect run_command("dump d f --size x")
      == stopped(2, "--size takes a number of bytes, such as 31 or 0x1f")
  })
}

const packet_format = """
  size: u8
  packets: Packet[] within size
  trailer: text(2)
  record Packet \{ n: u8, data: bytes(n) }
  """

test "dump doesn't look into an earlier within, unless that has jumps" with scenarios {
  row = `00000005  4f 4b                    |OK      |  trailer = "OK"`
  with_files(packet_format, "\u{4}\u{1}A\u{5}BOK", () => {
    expect run_command("dump d f --from 5") == printed(row)
    expect run_command("dump d f --from 4").exit_code == 1

    write_file("d", packet_format.replace("n: u8,", "n: u8, last: u8 at 6 if n == 1,"))
    result = run_command("dump d f --from 6")
    expect result.stdout.contains("packets[0].last = 75") and result.stderr.contains("[1].data:")
  })
}

test "dump reports a record that's missing from the end of the file, once" with scenarios {
  with_files("a: u8 b: R record R \{ c: u8 d: u8 at 0 }", "x", () => {
    expect run_command("dump d f") == CommandResult {
      exit_code: 1,
      stdout: "00000000  78                       |x       |  (2 fields) a = 120; b.d = 120\n",
      stderr: "binfield: b.c: it needs 1 byte at 0x1, but the room ends at 0x1\n",
    }
  })
}

test "gaps and map account for the file in stretches" with scenarios {
  with_archive(() => {
    expect run_command("gaps d f") == printed("00000014..00000016  2 bytes")
    expect run_command("map d f") == printed("""
      one      00000000..00000014  20 bytes
      none     00000014..00000016  2 bytes
      one      00000016..00000017  1 byte
      several  00000017..0000001a  3 bytes
      26 bytes: 21 in one field, 3 in several, 2 in none
      """)

    write_file("d", "")
    expect run_command("gaps d f") == printed("00000000..0000001a  26 bytes")
    write_file("f", "")
    expect run_command("map d f") == printed("0 bytes: 0 in one field, 0 in several, 0 in none")
  })
}

test "gaps lists what's unexplained on both sides of a jump's target" with scenarios {
  with_files("to: u8 name: cstring within 4 tail: u8 at to", "\u{7}a\0..xyZw", () => {
    expect run_command("gaps d f")
      == printed("00000003..00000007  4 bytes\n00000008..00000009  1 byte")
  })
}

test "the slack in a window and the stump of an array are unexplained" with scenarios {
  with_files("a: u8 within 3 b: u16[9]", "........", () => {
    expect run_command("gaps d f") == CommandResult {
      exit_code: 1,
      stdout: "00000001..00000003  2 bytes\n00000007..00000008  1 byte\n",
      stderr: "binfield: b[2]: it needs 2 bytes at 0x7, but the room ends at 0x8\n",
    }
  })
}

fn check_show(edit rng: random.Rng, expected: Model) {
  result = run_command("show d f")
  expect result.exit_code == Int(expected.is_damaged)
  expect extents(result)
    == expected.values.map(value => Extent { path: value.path, start: value.start, end: value.end })
  value = expected.values[rng.below(expected.values.size)]
  alone = run_command("show d f {value.path}").stdout
  expect not alone.is_empty() and result.stdout.contains(alone)
}

test "show agrees with the model, on the whole file and on each value" (seed: u64) with scenarios {
  with_random_files(seed, (edit rng, _, expected) => check_show(edit rng, expected))
}

fn check_dump(edit rng: random.Rng, expected: Model) {
  size = expected.contents.size
  from = rng.below(size + 1)
  for (start, end) in [(0, size), (from, from + rng.below(size - from + 1))] {
    result = run_command("dump d f --from {start} --size {end - start}")
    if end - start == size { expect result.exit_code == Int(expected.is_damaged) }
    dumped = dumped_bytes(result)
    expect dumped.size == end - start
    for index, byte in dumped {
      (at, all) = (start + index, expected.owners(start + index))
      expect byte.offset == at and byte.value == expected.contents[at]
      expect byte.count == count_for(all) and byte.paths.size == min(all.size, 8)
      expect byte.paths.sorted() == all.filter(path => byte.paths.has(path))
    }
  }
}

test "dump gives each byte in its range the model's owners" (seed: u64) with scenarios {
  with_random_files(seed, (edit rng, _, expected) => check_dump(edit rng, expected))
}

// Damage shows where dump has looked, since a random file has some nearly everywhere.
test "dump reports no damage in an earlier within that has no jumps, and all from there on" (
  seed: u64,
) with scenarios {
  with_random_files(seed, (edit rng, format, expected) => {
    ends =
      expected.windows.map(window => window.end).filter(end => 0 < end <= expected.contents.size)
    if ends.is_empty() { return }
    from = ends[rng.below(ends.size)]
    reported = run_command("dump d f --from {from}").stderr
      .lines()
      .map(line => copy line.split(':').list()[1].trim())
    earlier = expected.windows.filter(window => window.end <= from)
    for window in earlier.filter(window => not format.may_jump_in(window.path)) {
      // A within that's cut short is itself damage to what's around it.
      is_whole = expected.ends.has(window.path)
      expect not reported.any(
        path => is_at_or_below(path, window.path) and (is_whole or path != window.path)
      )
    }

    has_later_damage = expected.stumps.any(stump => {
      stump.start >= from and not earlier.any(window => is_at_or_below(stump.path, window.path))
    })

    if has_later_damage { expect not reported.is_empty() }
  })
}

fn check_map(expected: Model) {
  result = run_command("map d f")
  expect result.exit_code == Int(expected.is_damaged)
  expect mapped_words(result)
    == List.filled_by(expected.contents.size, at => word_for(expected.owners(at)))
}

test "map gives each byte the model's count of owners" (seed: u64) with scenarios {
  with_random_files(seed, (edit _, _, expected) => check_map(expected))
}

test "show, dump and map agree with the model on each small array" with scenarios {
  var rng = random.new(1)
  for format in formats.small_arrays() {
    expected = model.lay_over(format, formats.small_file)
    with_files(format.written(), formats.small_file, () => {
      check_show(edit rng, expected)
      check_dump(edit rng, expected)
      check_map(expected)
    })
  }
}
