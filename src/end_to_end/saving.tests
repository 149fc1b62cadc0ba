// Edits and mends that take turns, or meet a crash, a failing disk or a replaced file.
import io
import sim
import server/scenarios {
  CommandResult, check_all_or_nothing, check_concurrent, read_file, read_file_bytes, run_command,
}
import ../main { with_files }
import ./expecting { stopped }
import ./samples { tagged_bob, tagged_format, totaled, totaled_format, with_archive }

table Concurrent | arguments: Str {
  in_place       | "set d f check 7"
  harmless_kind  | "set d f entries[0].kind 2"
  only_if_signed | "set d f entries[0].value -1"
  longer         | "set d f note hello --force"
  shorter        | "set d f note h --force"
}

test "two edits at once act as if one ran after the other" with scenarios {
  first = each(Concurrent.all)
  second = each(Concurrent.all)
  with_archive(() => check_concurrent(first.arguments, second.arguments))
}

test "a mend takes turns with other edits" with scenarios {
  (first, second) = each(
    ("mend d f", "set d f rows.1.data 0506"),
    ("set d f rows.1.data 0506", "mend d f"),
    ("mend d f", "mend d f rows"),
  )

  with_files(totaled_format, totaled, () => check_concurrent(first, second))
}

test "set --mend takes one turn among other edits" with scenarios {
  first = each("set d f name eve --mend", "set d f name alice --mend --force")
  second = each("set d f name al --mend --force", "set d f tag no --force", "mend d f --force")
  with_files(tagged_format, "\u{5}bob\0??", () => check_concurrent(first, second))
}

test "whatever fails, an edit that shifts bytes is made wholly or not at all" with scenarios {
  with_archive(() => check_all_or_nothing("set d f note hello --force"))
}

test "whatever fails, an edit in place is made wholly or not at all" with scenarios {
  with_archive(() => check_all_or_nothing("set d f check 0x0707", except: [:cut_short]))
}

test "whatever fails, a set --mend that shifts bytes is made wholly or not at all" with scenarios {
  with_files(tagged_format, tagged_bob, () => {
    check_all_or_nothing("set d f name alice --mend --force")
  })
}

// This fault is tried alone, since a second one could stop the undoing (see NOTES.md).
test "a write in place that stops partway is undone" with scenarios {
  with_archive(
    () => check_all_or_nothing("set d f check 0x0707", replay: "cut_short(file_write, 1)")
  )
}

test "if a write stops partway, mend undoes those that it made" with scenarios {
  replay = "cut_short(file_write, {each(1, 2)})"
  with_files(totaled_format, totaled, () => check_all_or_nothing("mend d f", replay: replay))
}

test "if a write in place stops partway, set --mend undoes the value too" with scenarios {
  replay = "cut_short(file_write, {each(1..=4)})"
  with_files(totaled_format, totaled, () => {
    check_all_or_nothing("set d f rows.0.data 0506 --mend", replay: replay)
  })
}

// The file is long, so that copying it takes many file operations.
fn with_long_file(scene: fn()) {
  description = "name: cstring size: u8 expect end(name) rest: bytes"
  with_files(description, concat(["bob\0", List.filled(100_000, u8(0))]), scene)
}

// Runs a command. Just before one of its file operations, another program puts a new file in place
// of `f`, or with none, removes it. Returns none if there aren't that many operations.
fn run_disturbed(command: Str, operation: Int, replacement: Text?) -> CommandResult? {
  (result, disturbed) = sim.pause_at_file_operation(
    operation,
    1m,
    () => run_command(command),
    _ => if replacement is some(text) { io.save("f", text) } else { io.remove("f") },
  )

  if disturbed is none { none } else { result }
}

const replaced = stopped(2, "f: it was replaced or removed meanwhile, so the edit wasn't made")

test "a file that's replaced or removed while it's copied stays so" with scenarios {
  replacement = each<Text?>("new", none)
  with_long_file(() => {
    expect run_disturbed("set d f name alice --force", 18, replacement) == replaced
    expect read_file("f") == replacement
  })
}

test "whenever a file is replaced or removed, no edit undoes that, but in its last instant"
    with scenarios {
  command = each(
    "set d f name alice --force",
    "set d f name alice --force --mend",
    "set d f name eve",
    "set d f name eve --mend",
    "mend d f",
  )

  replacement = each<Text?>("new\0\0", none)
  var operation = 0, undone = 0, has_ended = false
  while not has_ended {
    operation += 1
    with_long_file(() => {
      others = io.list_names(".").filter(name => name != "f")
      result = run_disturbed(command, operation, replacement) else {
        has_ended = true
        return
      }

      // Early on, it's the new file that's edited.
      if read_file_bytes("f") is some(left) and left.size > 100_000 { undone += 1 }
      if result.exit_code != 0 {
        expect result.exit_code == 2 and result.stdout == "" and read_file("f") == replacement
      }

      expect io.list_names(".").filter(name => name != "f") == others
    })
  }

  // The library syncs the copy, which has nothing left to write, and then renames it.
  expect undone <= 2
}
