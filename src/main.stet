// Reads the command line and the two files, runs a command, and turns its failure into an exit
// code.
import cli
import io
import scan
import system
import ./audit { Fault }
import ./check
import ./description { Description }
import ./dump
import ./editor { Edit, Refusal }
import ./field_path { BadPath, Damage, FieldPath }
import ./impact { Disturbance }
import ./layout { Layout }
import ./listing
import ./mended_edit
import ./mender
import ./numbers
import ./output { Output }
import ./parser
import ./rows
import ./saving { Replaced }
import ./source { Draft, Source, Span }
import ./staleness
import ./survey
import ./walker { Leaf }

// No file is changed but by an Edit, a Mend or the two together.
claim never uses files except [
  files.read,
  saving.open,
  editor.Edit.apply,
  mender.Mend.apply,
  mended_edit.MendedEdit.apply,
]

// Lays a description over a binary file, to show and change its fields.
type Command =
  // print a value, or all those below a path
  | get(description: cli.File, file: cli.File, path: Text?)
  // print the bytes of each value below a path
  | show(description: cli.File, file: cli.File, path: Text?)
  // print every byte in the file's order, with the fields that own it
  | dump(description: cli.File, file: cli.File, Range)
  // list the stretches that no field explains
  | gaps(description: cli.File, file: cli.File)
  // list every stretch, as belonging to one field, to several or to none
  | map(description: cli.File, file: cli.File)
  // list the unmet expectations at or below a path
  | check(description: cli.File, file: cli.File, path: Text?)
  // change one value, and with --mend, mend the whole file too
  | set(description: cli.File, file: cli.File, path: Text, value: Text, SetOptions)
  // give the unmet fields at or below a path their expected values
  | mend(description: cli.File, file: cli.File, path: Text?, Insistence)

data Range {
  from: Text?,  // the first byte's offset, in decimal or as in 0x1f
  size: Text?,  // print at most this many bytes
}

data Insistence {
  force: Bool,  // go ahead even if other fields would move or be resized
}

data SetOptions {
  force: Bool,  // go ahead even if other fields would move or be resized
  mend: Bool,   // then give every unmet field its expected value
}

Command is cli.Cli
Insistence is cli.Cli
SetOptions is cli.Cli
Range is cli.Cli { from as "--from OFFSET", size as "--size BYTES" }

table Exit | code: u8 {
  mismatch | 1
  trouble  | 2
  refused  | 3
}

data Stop { exit: Exit, message: Text }

fn read_description(file: cli.File) -> Description {
  parser.parse(io.read_text(file.path())) catch scan.ParseError(e) {
    fail Stop { exit: :trouble, message: "{file}:{e.line}:{e.column}: {e.message}" }
  }
}

// With no path, a command is about the whole file.
fn read_path(given: Text?, description: Description) -> FieldPath {
  text = given else return FieldPath()
  field_path.parse(text, description) catch e {
    fail match e {
      :malformed => Stop { exit: :trouble, message: "a path looks like table.rows[2].size" }
      :unknown_name(name) => Stop {
        exit: :trouble,
        message: "the description has no field named {name}",
      }
    }
  }
}

fn read_range(range: Range, file_size: Size) -> Span {
  start = if range.from is some(text) { read_size("--from", text) } else { 0 }
  if start > file_size {
    fail Stop {
      exit: :trouble,
      message: "--from is past the end of the file, which has {file_size.with_noun("byte")}",
    }
  }

  size = if range.size is some(text) { read_size("--size", text) } else { file_size }
  Span { start, end: min(start + size, file_size) }
}

fn read_size(option: Str, text: Str) -> Size {
  if numbers.parse(text) is some(number) and Size.of(number) is some(size) { return size }
  fail Stop { exit: :trouble, message: "{option} takes a number of bytes, such as 31 or 0x1f" }
}

// A pipe or a device claims to be empty, which would be reported as if it were true.
fn check_is_plain(file: io.File) {
  if file.stat().kind != :file { fail file.error(:not_file) }
}

fn inspect<E>(description_file: cli.File, binary_file: cli.File, command: fn(edit Layout) fails E) {
  description = read_description(description_file)
  file = io.open(binary_file.path())
  check_is_plain(file)
  var layout = Layout(description, Source(file))
  command(edit layout)
}

fn open_to_edit(path: Path) -> io.File {
  file = saving.open(path)
  check_is_plain(file)
  file
}

fn set(
  edit out: Output,
  description: Description,
  file_path: Path,
  path_text: Str,
  value: Str,
  options: SetOptions,
) {
  // The only edit that's applied is the one that was planned for what the user asked, with its
  // mend if one was asked for.
  claim before editor.Edit.apply(applied, _, saved_path) {
    not options.mend
      and saved_path == file_path
      and was_planned(applied, path_text, value, options.force)
  }

  claim before mended_edit.MendedEdit.apply(applied, _, saved_path) {
    options.mend
      and saved_path == file_path
      and was_planned(applied.change, path_text, value, options.force)
      and last read_path(path_text, _) returned named
      and last mended_edit.plan(_, reread, _, options.force) returned planned
      and reread == named
      and applied == planned
  }

  claim if succeeds {
    if options.mend {
      mended_edit.MendedEdit.apply returned _
    } else {
      editor.Edit.apply returned _
    }
  }

  // Without a mend, the user is told just if the value won't read back, some fields weren't
  // checked, or an expectation no longer holds. That's searched for unless the user insists.
  claim if succeeds and not options.mend {
    last editor.plan returned planned
      and if options.force {
        warn.calls.size == warning_count(planned)
      } else {
        last staleness.first_broken(_, tried) returned broken
          and tried == Draft { value: planned.patch }
          and warn.calls.size == warning_count(planned) + Int(broken is not none)
      }
  }

  // With one, the user is told if the value won't read back from the mended file.
  claim if succeeds and options.mend {
    last mended_edit.plan returned planned
      and last warn_of_misreading(_, told) returned _
      and told == planned.misreading
  }

  // So if the edit or its mend is refused, nothing is written.
  claim never uses files except [
    files.read,
    saving.open,
    editor.Edit.apply,
    mended_edit.MendedEdit.apply,
  ]

  path = read_path(path_text, description)
  file = open_to_edit(file_path)
  var layout = Layout(description, Source(file))
  typed = system.raw_name_bytes(value)
  change = editor.plan(edit layout, path, typed, options.force) catch Refusal(refusal) {
    fail explain(refusal, path.text(description))
  }

  if options.mend {
    finish_with_mend(edit out, edit layout, file_path, path, change, options.force)
  } else {
    finish_alone(edit out, edit layout, file_path, path, change, options.force)
  }
}

spec fn was_planned(change: Edit, path_text: Str, value: Str, is_forced: Bool) -> Bool {
  last read_path(path_text, _) returned named
    and last editor.plan(_, edited, typed, is_forced) returned planned
    and edited == named
    and typed == system.raw_name_bytes(value)
    and planned == change
}

spec fn warning_count(change: Edit) -> Int {
  Int(change.misreading is not none) + Int(change.unchecked is not none)
}

fn finish_alone(
  edit out: Output,
  edit layout: Layout,
  file_path: Path,
  path: FieldPath,
  change: Edit,
  is_forced: Bool,
) {
  draft = Draft { value: change.patch }
  broken = if is_forced { none } else { staleness.first_broken(edit layout, draft) }
  write_change(edit out, edit layout, path, change)
  change.apply(layout.source.file, file_path)
  warn_of_misreading(path.text(layout.description), change.misreading)
  warn_of_others(change.unchecked, broken)
  out.end_line()
}

fn finish_with_mend(
  edit out: Output,
  edit layout: Layout,
  file_path: Path,
  path: FieldPath,
  take change: Edit,
  is_forced: Bool,
) {
  name = path.text(layout.description)
  both = mended_edit.plan(edit layout, path, change, is_forced) catch e {
    outcome = "{name} wasn't set, and nothing was mended"
    match e {
      Disturbance(found) => fail explain_disturbance(found, outcome)
      Fault(fault) => fail explain_fault(fault, outcome)
      Refusal(refusal) => fail explain(refusal, name, "after mending, ")
      io.Error(error) => fail error
    }
  }

  write_change(edit out, edit layout, path, both.change)
  both.apply(layout.source.file, file_path)
  warn_of_misreading(name, both.misreading)
  warn_of_others(copy (both.change.unchecked else both.mend.unchecked), broken: none)
  out.end_line()
  print_lines(edit out, both.mend.audit.lines)
}

// The old value is printed, so that the edit can be undone.
fn write_change(edit out: Output, edit layout: Layout, path: FieldPath, change: Edit) {
  rows.write_label(edit out.text, edit layout, path, change.field)
  out.text.add(" -> ")
  var patched = layout.source.after(Draft { value: change.patch })
  span = change.patch.new_span()
  rows.write_preview(edit out.text, edit patched, Leaf { encoding: change.field.encoding, span })
}

fn mend(
  edit out: Output,
  description: Description,
  file_path: Path,
  path: FieldPath,
  is_forced: Bool,
) {
  // The only mend that's applied is the one that was planned for what the user asked.
  claim before mender.Mend.apply(applied, _, saved_path) {
    saved_path == file_path
      and last mender.plan(_, mended, is_forced) returned planned
      and mended == path
      and applied == planned
  }

  claim if succeeds { mender.Mend.apply returned _ }

  file = open_to_edit(file_path)
  var layout = Layout(description, Source(file))
  change = mender.plan(edit layout, path, is_forced) catch e {
    match e {
      Disturbance(found) => fail explain_disturbance(found, "nothing was mended")
      Fault(fault) => fail explain_fault(fault, "nothing was mended")
      io.Error(error) => fail error
    }
  }

  change.apply(file, file_path)
  warn_of_others(change.unchecked, change.broken)
  print_lines(edit out, change.audit.lines)
}

fn print_lines(edit out: Output, lines: [Text]) {
  for line in lines {
    out.text.add(line)
    out.end_line()
  }
}

fn warn_of_misreading(path: Str, misreading: editor.Misreading?) {
  if misreading is some(found) { warn("{path} won't read back: {found.message()}") }
}

// Warns of what an unforced edit may have done to other fields.
fn warn_of_others(unchecked: Damage?, broken: Text?) {
  if unchecked is some(damage) {
    warn("fields that damage hides weren't checked ({damage.message()})")
  }

  if broken is some(path) { warn("{path}'s expectation no longer holds") }
}

fn warn(message: Str) { io.print_error("binfield: warning: {message}") }

fn explain(refusal: Refusal, path: Str, lead_in: Str = "") -> Stop {
  (exit, reason): (Exit, Text) = match refusal {
    :not_a_value => (:trouble, "it's a record or an array, and not a single value")
    :too_long(size) => (:trouble, "it has {size.with_noun("byte")}, which are too many to write")
    :misfit(misfit) => (:trouble, misfit.message())
    :outgrows(room, new_size) =>
      (:trouble, "it has room for only {room.with_noun("byte")}, and would take {new_size}")
    :overruns(problem) => (:trouble, "it would then run past its within ({problem.message()})")
    :disturbs(disturbance) => (:refused, disturbance.message())
    :misreads(misreading) => (:refused, "it wouldn't read back, as {misreading.message()}")
    :shifts(old_size, new_size) => (
      :refused,
      "it would take {new_size.with_noun("byte")} in place of {old_size}, so all that follows would move",
    )
  }

  advice = if exit == :refused { ". To insist, add --force" } else { "" }
  Stop { exit, message: "{path} wasn't set: {lead_in}{reason}{advice}" }
}

fn explain_disturbance(found: Disturbance, outcome: Str) -> Stop {
  Stop { exit: :refused, message: "{outcome}: {found.message()}. To insist, add --force" }
}

fn explain_fault(fault: Fault, outcome: Str) -> Stop {
  exit: Exit = if fault is :damage(_) { :mismatch } else { :trouble }
  Stop { exit, message: "{outcome}: {fault.message()}" }
}

fn run(command: Command, edit out: Output) {
  match command {
    :get(description, file, path) => inspect(description, file, (edit layout) => {
      listing.get(edit out, edit layout, read_path(path, layout.description))
    })
    :show(description, file, path) => inspect(description, file, (edit layout) => {
      listing.show(edit out, edit layout, read_path(path, layout.description))
    })
    :dump(description, file, range) => inspect(description, file, (edit layout) => {
      span = read_range(range, layout.source.size)
      dump.print(edit out, edit layout, span)
    })
    :gaps(description, file) =>
      inspect(description, file, (edit layout) => { survey.gaps(edit out, edit layout) })
    :map(description, file) =>
      inspect(description, file, (edit layout) => { survey.map(edit out, edit layout) })
    :check(description, file, path) => inspect(description, file, (edit layout) => {
      check.print(edit out, edit layout, read_path(path, layout.description))
    })
    :set(description, file, path, value, options) =>
      set(edit out, read_description(description), file.path(), path, value, options)
    :mend(description, file, path, insistence) => {
      parsed = read_description(description)
      mend(edit out, parsed, file.path(), read_path(path, parsed), insistence.force)
    }
  }

  out.flush()
}

fn stop(exit: Exit, message: Str) -> u8 {
  io.report(exit.code, "binfield: {system.unquoted_line(message)}")
}

fn main() -> u8 {
  command = cli.read<Command>("binfield") catch e { return cli.report(e) }
  var out = Output()
  run(command, edit out) catch failure {
    return match failure {
      Stop(e) => stop(e.exit, e.message)
      Damage(e) => stop(:mismatch, e.message())
      Replaced(e) =>
        stop(:trouble, "{e.name}: it was replaced or removed meanwhile, so the edit wasn't made")
      io.Error(e) if e.reason is :closed => 141  // as a shell reports a closed pipe
      io.Error(e) => stop(:trouble, e.unquoted())
    }
  }

  if out.has_seen_mismatch { Exit.mismatch.code } else { 0 }
}
