// What a command is expected to print, and the checks that several files of tests share.
import server/scenarios { CommandResult, read_file_bytes, run_command }
import ../main { with_files }

pub fn printed(lines: Str) -> CommandResult { CommandResult { stdout: "{lines}\n" } }

pub fn stopped(exit_code: Int, message: Str) -> CommandResult {
  CommandResult { exit_code, stderr: "binfield: {message}\n" }
}

pub fn unmet(lines: Str) -> CommandResult { CommandResult { ..printed(lines), exit_code: 1 } }

pub fn refused(path: Str, reason: Str) -> CommandResult {
  stopped(3, "{path} wasn't set: {reason}. To insist, add --force")
}

pub fn warned(line: Str, warning: Str) -> CommandResult {
  CommandResult { stdout: "{line}\n", stderr: "binfield: warning: {warning}\n" }
}

pub fn stale(line: Str, path: Str) -> CommandResult {
  warned(line, "{path}'s expectation no longer holds")
}

// Expects that `f` changes from `before` to `after`, with or without --force.
pub fn expect_set(description: Str, arguments: Str, before: [u8], after: [u8], line: Str) {
  for option in ["", " --force"] {
    with_files(description, before, () => {
      expect run_command("set d f {arguments}{option}") == printed(line)
      expect read_file_bytes("f") == copy after
    })
  }
}

// Expects that the edit needs --force, which shifts the later bytes.
pub fn expect_shift(description: Str, arguments: Str, before: [u8], after: [u8]) {
  with_files(description, before, () => {
    expect run_command("set d f {arguments}").exit_code == 3 and read_file_bytes("f") == copy before
    expect run_command("set d f {arguments} --force").exit_code == 0
    expect read_file_bytes("f") == copy after
  })
}

// Runs set --mend, and checks what it prints, and that check then passes.
pub fn expect_set_and_mended(arguments: Str, expected: CommandResult) {
  expect run_command("set d f {arguments} --mend") == expected
  expect run_command("check d f").exit_code == 0
}
