// These tests run the real main on a simulated machine.
import server/scenarios { CommandResult, run_command, start_command, write_file }

// A small archive, which has a table of entries that point to their names.
const archive_format = """
  endian big
  magic: text(4)
  count: u8
  entries: Entry[count]
  note: cstring
  check: u16le

  record Entry \{
    kind: u8
    name_at: u8
    name: cstring at name_at
    value: choice kind \{ 1 => i16, 2 => u16, 3 => f32 }
  }
  """

fn archive() -> List<u8> {
  concat([
    "ARC\0",
    [2],
    [1, 22, 0xff, 0xfe],
    [3, 23, 0x3f, 0xc0, 0, 0],
    "hi\0",
    [1, 2],
    "??",
    "abc\0",
  ])
}

// Runs a test's commands on a machine with a description in `d` and a binary file in `f`.
fn with_files(description: Str, contents: [u8], scene: fn()) {
  scenarios.run(main, autostart: false, files: [("d", description.bytes), ("f", contents)], scene)
}

fn with_archive(scene: fn()) { with_files(archive_format, archive(), scene) }

fn printed(lines: Str) -> CommandResult { CommandResult { stdout: "{lines}\n" } }

fn stopped(exit_code: Int, message: Str) -> CommandResult {
  CommandResult { exit_code, stderr: "binfield: {message}\n" }
}

test "get prints a value" with scenarios {
  with_archive(() => {
    expect run_command("get d f magic") == printed("ARC")
    expect run_command("get d f entries[0].value") == printed("-2")
    expect run_command("get d f entries.1.value") == printed("1.5")
    expect run_command("get d f entries[1].name") == printed("bc")
    expect run_command("get d f check") == printed("513")
  })
}

test "get prints a long value whole" with scenarios {
  long = "a" + "é".repeat(20_000)
  with_files("a: text", long, () => { expect run_command("get d f a") == printed(long) })
}

test "a field that isn't in this file exits with 1" with scenarios {
  with_archive(() => {
    expect run_command("get d f entries[2].kind") == stopped(1, "entries[2]: there's no item 2")
    expect run_command("get d f kind") == stopped(1, "kind: there's no field named kind")
    write_file("f", "AR")
    expect run_command("get d f magic")
      == stopped(1, "magic: it needs 4 bytes at 0x0, but the room ends at 0x2")
  })
}

test "a mistake in the command or the description exits with 2" with scenarios {
  with_archive(() => {
    expect run_command("get d f size") == stopped(2, "the description has no field named size")
    expect run_command("get d f count..") == stopped(2, "a path looks like table.rows[2].size")
    expect run_command("get d x count") == stopped(2, "x: no such file or folder")
    expect run_command("get d . count").exit_code == 2
    write_file("d", "a: u9")
    expect run_command("get d f a") == stopped(2, "d:1:4: there's no type named u9")
  })
}

test "a reader that goes away ends the tool with 141" with scenarios {
  with_archive(() => {
    process = start_command("get d f magic")
    process.close_output()
    expect process.wait_for_exit(1m) == 141
  })
}
