// These tests call the mender directly, so they can try far more files than those that run main.
import system { FakeDisk }
import ./editor
import ./field_path
import ./parser

with Fs, Disk, FileInfo, FileControl = FakeDisk.new()

// With an empty path, it mends the whole file.
fn mend(text: Str, path: Str = "", is_forced: Bool = false) -> Mend {
  description = parser.parse(text)
  file = editor.open("file")
  var layout = Layout(description, Source(file))
  parsed = if path.is_empty() { FieldPath() } else { field_path.parse(path, description) }
  planned = plan(edit layout, parsed, is_forced)
  planned.apply(file, "file")
  planned
}

// The changes are the folder's sync, three writes, and the file's sync.
test "a failed write is undone with those before it, and a failed sync leaves them all" {
  Fs.files["file"] = [0, 0, 0, 0]
  failing = each(0..5)
  Fs.failing_changes = [failing]
  expect mend("a: u16 expect 0x201 b: u8 at 1 expect 2 c: u16 expect 0x403") fails io.Error { .. }
  expect io.read("file") == if failing < 4 { [0, 0, 0, 0] } else { [1, 2, 3, 4] }
}

test "with nothing to mend, nothing is written" {
  Fs.files["file"] = [1]
  expect mend("a: u8 expect 1").audit.lines.is_empty()
  expect Fs.changes_tried == 0
}
