// Runs the real main on a simulated machine. The tests here are of its command line and exit codes,
// and those of each command are in end_to_end/.
import server/scenarios { run_command, start_command, write_file }
import ./end_to_end/expecting { stopped }
import ./end_to_end/samples { with_archive, with_stale_crc }

// Runs a test's commands on a machine with a description in `d` and a binary file in `f`.
pub fn with_files(description: Str, contents: [u8], scene: fn()) {
  scenarios.run(main, autostart: false, files: [("d", description.bytes), ("f", contents)], scene)
}

test "a field that isn't in this file exits with 1" with scenarios {
  with_archive(() => {
    expect run_command("get d f entries[2].kind") == stopped(1, "entries[2]: there's no item 2")
    expect run_command("get d f kind") == stopped(1, "kind: there's no field named kind")
    write_file("f", "AR")
    expect run_command("get d f magic")
      == stopped(1, "magic: it needs 4 bytes at 0x0, but the room ends at 0x2")
  })
}

test "a mistake in the command or the description exits with 2" with scenarios {
  with_archive(() => {
    expect run_command("get d f size") == stopped(2, "the description has no field named size")
    expect run_command("get d f count..") == stopped(2, "a path looks like table.rows[2].size")
    expect run_command("get d x count") == stopped(2, "x: no such file or folder")
    expect run_command("get d . count").exit_code == 2
    write_file("d", "a: u9")
    expect run_command("get d f a") == stopped(2, "d:1:4: there's no type named u9")
  })
}

test "a reader that goes away ends the tool with 141" with scenarios {
  with_archive(() => {
    process = start_command("get d f magic")
    process.close_output()
    expect process.wait_for_exit(1m) == 141
  })
}

test "only set takes --mend, as the help shows" with scenarios {
  with_stale_crc(() => {
    expect run_command("--help").stdout.contains("--mend")
    expect run_command("set --help").stdout.contains("\n  --mend ")
    for command in ["get", "show", "dump", "gaps", "map", "check", "mend"] {
      result = run_command("{command} d f --mend")
      expect result.exit_code == 2 and result.stderr.contains("--mend")
    }
  })
}
