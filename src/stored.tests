// The set-up that the modules' tests share. Each of them provides a fake disk, and the file that
// it tries is named "file".
import io
import system { FakeDisk }
import ./layout { Layout }
import ./parser
import ./saving
import ./source { Source }

with Fs, Disk, FileInfo, FileControl = FakeDisk.new()

// Stores the file, and opens it as an edit would.
pub fn stored_file(contents: [u8]) -> io.File {
  Fs.files["file"] = contents
  saving.open("file")
}

// Stores the file, and lays a description over it.
pub fn with_layout<T: Owned, E>(text: Str, contents: [u8], use: fn(edit Layout) -> T fails E) -> T {
  description = parser.parse(text)
  file = stored_file(contents)
  var layout = Layout(description, Source(file))
  use(edit layout)
}
