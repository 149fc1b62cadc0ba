// What `set` writes, refuses and warns of. setting_within.tests has the rules for a `within`.
import random
import server/scenarios { read_file_bytes, run_command, write_file }
import ../formats
import ../main { with_files }
import ../model
import ../model_edits { Change, Outcome, Targets, refusal }
import ./expecting { expect_set, expect_shift, printed, refused, stopped, warned }
import ./random_files { with_files_of, with_random_changes, with_random_files }
import ./samples { archive, with_archive }

// The archive, with `bytes` in place of those from `start` to `end`.
fn archive_with(start: Size, end: Size, bytes: [u8]) -> List<u8> {
  concat([archive()[..start], bytes, archive()[end..]])
}

test "set changes a value where it lies" with scenarios {
  with_archive(() => {
    expect run_command("set d f entries[0].value -0x100")
      == printed("entries[0].value = -2 -> -256")
    expect read_file_bytes("f") == archive_with(7, 9, [0xff, 0])
    write_file("f", archive())
    expect run_command("set d f magic Z") == printed(`magic = "ARC" -> "Z"`)
    expect read_file_bytes("f") == archive_with(0, 4, "Z\0\0\0")
    write_file("f", archive())
    expect run_command("set d f entries[0].kind 2") == printed("entries[0].kind = 1 -> 2")
    expect read_file_bytes("f") == archive_with(5, 6, [2])
  })
}

test "an edit that would disturb other fields is refused, unless it's forced" with scenarios {
  with_archive(() => {
    expect run_command("set d f count 1") == refused("count", "entries would be resized")
    expect run_command("set d f entries[1].name_at 24")
      == refused("entries[1].name_at", "entries[1].name would move from 0x17 to 0x18")
    expect run_command("set d f note hello")
      == refused("note", "it would take 6 bytes in place of 3, so all that follows would move")
    expect run_command("set d f note h")
      == refused("note", "it would take 2 bytes in place of 3, so all that follows would move")
    expect run_command("set d f entries[1].name bcd")
      == refused("entries[1].name", "entries[0].name would be resized")
    expect read_file_bytes("f") == archive()

    expect run_command("set d f count 1 --force") == printed("count = 2 -> 1")
    expect read_file_bytes("f") == archive_with(4, 5, [1])
    write_file("f", archive())
    expect run_command("set d f note hello --force") == printed(`note = "hi" -> "hello"`)
    expect read_file_bytes("f") == archive_with(15, 18, "hello\0")
    write_file("f", archive())
    expect run_command("set d f note h --force").exit_code == 0
    expect read_file_bytes("f") == archive_with(15, 18, "h\0")
  })
}

test "a value may change its length if nothing has to move" with scenarios {
  with_files("a: cstring at 0 b: varint at 4", "abc\0\u{1}", () => {
    expect run_command("set d f a x").exit_code == 0
    expect run_command("set d f b 300") == printed("b = 1 -> 300")
    expect read_file_bytes("f") == concat(["x\0c\0", [0xac, 2]])
  })
}

test "a last value can't change the file's size if a field depends on that" with scenarios {
  description = "rows: R[1] name: cstring record R \{ x: bytes($end % 4) within 4 }"
  with_files(description, "abcda\0", () => {
    expect run_command("set d f name ab") == refused("name", "rows[0].x would be resized")
    expect read_file_bytes("f") == concat(["abcda\0"])
  })
}

test "force doesn't make a value fit, or create a file" with scenarios {
  with_archive(() => {
    expect run_command("set d f count 256 --force")
      == stopped(2, "count wasn't set: it takes a whole number from 0 to 255")
    expect run_command("set d f magic LARGE --force")
      == stopped(2, "magic wasn't set: it has room for only 4 bytes")
    expect run_command("set d f entries 1 --force")
      == stopped(2, "entries wasn't set: it's a record or an array, and not a single value")
    expect run_command("set d f entries[2].kind 1 --force")
      == stopped(1, "entries[2]: there's no item 2")
    expect read_file_bytes("f") == archive()
    expect run_command("set d x count 1").exit_code == 2 and read_file_bytes("x") is none
  })
}

test "a padded varint keeps its length if the new value fits in it" with scenarios {
  description = "n: varint end: u8"
  padded: [u8] = [0xc2, 0x80, 0, 7]
  expect_set(description, "n 66", padded, padded, "n = 66 -> 66")
  expect_set(description, "n 300", padded, [0xac, 0x82, 0, 7], "n = 66 -> 300")
  expect_set(description, "n 0", padded, [0x80, 0x80, 0, 7], "n = 66 -> 0")
  expect_set(description, "n 0x1fffff", padded, [0xff, 0xff, 0x7f, 7], "n = 66 -> 2097151")
  expect_shift(description, "n 0x200000", padded, [0x80, 0x80, 0x80, 1, 7])
  expect_shift(description, "n 66", [0xac, 2, 7], [66, 7])
}

test "a value that would give itself another size has to be forced" with scenarios {
  description = "n: u8 v: choice n % 2 \{ 0 => cstring, 1 => varint } at 0 within 4"
  with_files(description, [3, 3, 2, 0], () => {
    expect run_command("set d f v 384") == refused("v", "v would be resized")
    write_file("d", "n: u8 v: bytes(n) at 0")
    expect run_command("set d f v 020000") == refused("v", "v would be resized")
    expect read_file_bytes("f") == concat([[3, 3, 2, 0]])
  })
}

test "a value that would give itself another type, and not read back, has to be forced"
    with scenarios {
  description = "n: u8 at 0 v: choice n \{ 0 => u8, else => i8 }"
  with_files(description, [0], () => {
    expect run_command("set d f v 200")
      == refused("v", "v would change its own type, and read back as another value")
    expect read_file_bytes("f") == concat([[0]])
    expect run_command("set d f v 200 --force").exit_code == 0
  })

  expect_set(description, "v 100", [0], [100], "v = 0 -> 100")
}

test "a forced value that won't read back is set, with a warning" with scenarios {
  with_files("n: u8 x: u8 at n", [0, 7, 7], () => {
    expect run_command("set d f x 1 --force")
      == warned("x = 0 -> 1", "x won't read back: its path then holds 7")
    expect run_command("get d f x") == printed("7")
    write_file("f", [0, 7, 7])
    expect run_command("set d f x 9 --force") == warned(
      "x = 0 -> 9",
      "x won't read back: its path is then lost (x: offset 9 is outside the file)",
    )

    // It may move, so long as it finds the same value there.
    write_file("f", [0, 7, 2])
    expect run_command("set d f x 2 --force") == printed("x = 0 -> 2")

    write_file("d", "n: u8 x: choice n \{ 2 => u8, else => u8[1] } at 0")
    expect run_command("set d f x 3 --force")
      == warned("x = 2 -> 3", "x won't read back: its path then holds a record or an array")
  })
}

test "a damaged field isn't moved or resized without --force" with scenarios {
  contents = concat(["\u{7}alice\0DATA"])
  with_files("kind: u8 name: cstring body: choice kind \{ 1 => u32 }", contents, () => {
    expect run_command("set d f name al").exit_code == 3
    write_file("d", "size: u8 body: u8 within 5 data: bytes(size)")
    expect run_command("set d f size 200") == refused("size", "data would be resized")
    write_file("d", "r: R within 11 record R \{ id: u8, name: cstring, data: bytes(100) }")
    expect run_command("set d f r.name alexis").exit_code == 3
    expect read_file_bytes("f") == contents
  })
}

test "set warns if damage hides fields that it might disturb" with scenarios {
  description = "count: u8 kind: u8 body: choice kind \{ 1 => u8 } items: u8[count]"
  with_files(description, [2, 7, 1, 2, 3], () => {
    expect run_command("set d f count 9") == warned(
      "count = 2 -> 9",
      "fields that damage hides weren't checked (body: the choice has no case for 7)",
    )

    expect read_file_bytes("f") == concat([[9, 7, 1, 2, 3]])
    expect run_command("set d f count 2 --force") == printed("count = 9 -> 2")
  })
}

test "set refuses just the edits that change the model's layout" (seed: u64) with scenarios {
  with_random_files(seed, (edit rng, format, before) => {
    targets = before.values.filter(value => value.kind is :byte)
    for _ in 0..3 {
      target = targets[rng.below(targets.size)]
      var edited = before.contents
      edited[target.start] = u8(rng.below(6))
      typed = "{edited[target.start]}"
      command = "set d f {target.path} {typed}"
      change = Change { format, before, target, typed, bytes: [edited[target.start]] }
      if change.keeps_layout(edited) {
        expect run_command(command).exit_code == 0
      } else {
        expect run_command(command).exit_code == 3 and read_file_bytes("f") == before.contents
        expect run_command("{command} --force").exit_code == if change.loses_room() { 2 } else { 0 }
        if change.loses_room() { edited = before.contents }
      }

      expect read_file_bytes("f") == edited
      write_file("f", before.contents)
    }
  })
}

test "outside any within, only a shorter value stays in place" (seed: u64) with scenarios {
  with_random_changes(
    seed,
    change => change.target.windows.is_empty(),
    (change, is_forced, outcome) => {
      shifts = change.end() != change.target.end and change.target.end < change.before.contents.size
      expected = if shifts
          and change.end() < change.target.end
          and change.keeps_layout(change.in_place()) {
        Outcome { exit_code: 0, contents: change.in_place() }
      } else if is_forced or (not shifts and change.keeps_layout(change.shifted())) {
        Outcome { exit_code: 0, contents: change.shifted() }
      } else {
        refusal(change, 3)
      }

      expect outcome == expected
    },
  )
}

test "any kind of value that's set reads back as it was typed" (seed: u64) with scenarios {
  with_random_changes(
    seed,
    change => change.target.kind is not :byte,
    (change, is_forced, outcome) => {
      if outcome.exit_code == 0 and (not is_forced or change.is_same_field(outcome.contents)) {
        expect run_command("get d f {change.target.path}").stdout == "{change.typed}\n"
      }
    },
    among: each(Targets.all),
  )
}

// Few changes would move or retype their own field, so half of these are drawn from those.
test "set warns just if get won't give the value back" (seed: u64) with scenarios {
  var rng = random.new(seed)
  for turn in 0..6 {
    change = model_edits.random_change(edit rng, Targets.all[rng.below(2)], drawn => {
      turn % 2 == 0 or not drawn.is_same_field(drawn.shifted())
    })

    with_files_of(change, () => {
      result = run_command("set d f {change.target.path} '{change.typed}' --force")
      if result.exit_code == 0 {
        reads_back = run_command("get d f {change.target.path}").stdout == "{change.typed}\n"
        expect result.stderr.contains("won't read back") == not reads_back
        expect result.stderr.is_empty() == reads_back
      }
    })
  }
}

// Draws a change that only disturbs fields which a choice with no `else` hides.
fn hidden_disturbance(edit rng: random.Rng) -> Change {
  loop {
    format = formats.random_format(edit rng).with_else(none)
    mended = format.with_else(:byte)
    if mended == format { continue }
    contents = formats.random_contents(edit rng)
    (before, unhidden) = (model.lay_over(format, contents), model.lay_over(mended, contents))
    if before.has_layout_of(unhidden) { continue }
    for target in before.values.filter(value => value.kind is :byte) {
      byte = u8(rng.below(6))
      change = Change { format, before, target, typed: "{byte}", bytes: [byte] }
      if change.keeps_layout(change.in_place())
          and not model.lay_over(mended, change.in_place()).has_layout_of(unhidden) {
        return change
      }
    }
  }
}

test "an edit that would disturb a field once damage is mended gets a warning" (seed: u64)
    with scenarios {
  var rng = random.new(seed)
  change = hidden_disturbance(edit rng)
  with_files_of(change, () => {
    result = run_command("set d f {change.target.path} {change.typed}")
    expect result.exit_code == 0 and result.stderr.contains("weren't checked")
  })
}

test "an unforced edit of a sound file gets no warning" (seed: u64) with scenarios {
  var rng = random.new(seed)
  change = model_edits.random_change(edit rng, each(Targets.all), drawn => {
    not drawn.before.is_damaged and drawn.outcome(false).exit_code == 0
  })

  with_files_of(change, () => {
    result = run_command("set d f {change.target.path} '{change.typed}'")
    expect result.exit_code == 0 and result.stderr.is_empty()
  })
}
