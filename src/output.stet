// What the command prints: lines on standard output, and damage on standard error.
import io
import ./field_path { Damage }

const flush_size = 1 << 16

pub type Output { pub text: Text = "", pub has_seen_mismatch: Bool = false }

pub fn Output.new() -> Output { Output {} }

pub fn Output.end_line(edit self) {
  @text.push('\n')
  @flush_if_full()
}

pub fn Output.flush_if_full(edit self) {
  if @text.size >= flush_size { @flush() }
}

pub fn Output.flush(edit self) {
  if @text.is_empty() { return }
  io.write_stdout(replace(edit @text, ""))
}

// The lines so far go first, so that on a terminal the damage appears where it was met.
pub fn Output.report(edit self, damage: Damage) {
  @flush()
  @has_seen_mismatch = true
  io.print_error("binfield: {damage.message()}")
}
