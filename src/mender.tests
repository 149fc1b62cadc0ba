// These tests call the mender directly, so they can try far more files than those that run main.
import random
import system { FakeDisk }
import ./containers
import ./expectations { Search, judge }
import ./field_path
import ./model { Model }
import ./model_expectations { is_at_or_below, judge_all }
import ./source { Patch, Span }
import ./stored { with_layout }

with Fs, Disk, FileInfo, FileControl = FakeDisk.new()

// With an empty path, it mends the whole file.
fn mend(text: Str, contents: [u8], path: Str = "", is_forced: Bool = false) -> Mend {
  with_layout(text, contents, (edit layout) => {
    parsed = if path.is_empty() { FieldPath() } else { field_path.parse(path, layout.description) }
    planned = plan(edit layout, parsed, is_forced)
    planned.apply(layout.source.file, "file")
    planned
  })
}

// The changes are the folder's sync, three writes, and the file's sync.
test "a failed write is undone with those before it, and a failed sync leaves them all" {
  failing = each(0..5)
  Fs.failing_changes = [failing]
  text = "a: u16 expect 0x201 b: u8 at 1 expect 2 c: u16 expect 0x403"
  expect mend(text, [0, 0, 0, 0]) fails io.Error { .. }
  expect io.read("file") == if failing < 4 { [0, 0, 0, 0] } else { [1, 2, 3, 4] }
}

test "with nothing to mend, nothing is written" {
  expect mend("a: u8 expect 1", [1]).audit.lines.is_empty()
  expect Fs.changes_tried == 0
}

fn is_sound(model: Model, path: Str) -> Bool {
  judge_all(model).all(one => one.is_met or not is_at_or_below(one.value.path, path))
    and not model.outline.any(
      line => line.strip_suffix(" is damaged") is some(at) and is_at_or_below(at, path)
    )
}

fn expect_fair_mend(before: Model, path: Str, is_forced: Bool) {
  Log.line("{path} in {before.format.written()} over {before.contents.map(byte => Int(byte))}")
  made = mend(before.format.written(), before.contents, path, is_forced) catch _ {
    expect io.read("file") == before.contents and not is_sound(before, path)
    return
  }

  after = model.lay_over(before.format, io.read("file"))
  expect is_sound(after, path)
  printed = made.audit.lines.map(line => copy line.cut(' ').0)
  expect printed.all(field => after.expectations.has(field) and is_at_or_below(field, path))
  expect after.contents.size == before.contents.size
  for at, byte in after.contents {
    expect byte == before.contents[at] or after.owners(at).any(owner => printed.has(owner))
  }

  // No printed field would be met with its original bytes, in a record that's placed as before.
  for one in judge_all(after).filter(one => printed.has(one.value.path)) {
    (field, start, end) = (one.value.path, one.value.start, one.value.end)
    undone = model.lay_over(before.format, concat([
      after.contents[..start],
      before.contents[start..end],
      after.contents[end..],
    ]))
    if undone.expectations.get(field) == after.expectations.get(field) {
      expect not judge_all(undone).any(other => other.value == one.value and other.is_met)
    }
  }

  expect is_forced or after.has_layout_of(before)
  expect made.broken
    == if is_forced { none } else { model_expectations.first_broken(before, after) }
}

test "in the model, a mend meets every expectation, and changes only printed fields" (seed: u64) {
  var rng = random.new(seed)
  for turn in 0..10 {
    before = model_expectations.random_model(
      edit rng,
      drawn => (turn % 2 == 0 or not drawn.is_damaged)
        and judge_all(drawn).count(one => not one.is_met) > 1,
    )

    judged = judge_all(before)
    field = judged[rng.below(judged.size)].value.path
    for path in ["top", field.cut_last('.').0, field[..]] {
      for is_forced in [false, true] { expect_fair_mend(before, path, is_forced) }
    }
  }
}

// Each byte depends on some that come before it in a random order, so there's one right answer.
test "expectations with no circle always settle, however they read each other" (seed: u64) {
  var rng = random.new(seed)
  count = 2 + rng.below(30)
  var order = List.filled_by(count, at => at), helpers = ""
  var wanted = List.filled(count, u8(0)), fields: List<Text> = List.filled(count, "")
  rng.shuffle(edit order)
  for rank, at in order {
    var total = rng.below(256), terms = "{total}"
    for back in 1..=min(rank, 2) {
      other = order[rank - back]
      total += wanted[other]
      terms.add(
        " + "
          + ["f{other}", "raw[{other}]", "sum({other}, {other + 1})", "r{other}.x"][rng.below(4)]
      )
    }

    wanted[at] = u8(total % 256)
    fields[at] = "f{at}: u8 expect ({terms}) % 256"
    helpers.add(" r{at}: R(f{at}) at {count + at}")
  }

  text = "{fields.join(" ")} raw: u8[] at 0 {helpers} record R(p) \{ x: u8 expect p }"
  Log.line("{text}")
  _ = mend(text, List.filled_by(2 * count, _ => u8(rng.below(256))))
  expect io.read("file") == wanted + wanted
}

// A table of offsets, and the tagged parts that they lead to. Each part follows the one before.
test "stale offsets and lengths are mended, wherever they pointed" (seed: u64) {
  var rng = random.new(seed)
  count = 1 + rng.below(4)
  var table = "", parts = "", wanted = List.filled(count, u8(0)), derived = List<Size>()
  for part in 0..count {
    table.add("to{part}: u8 expect end({if part == 0 { "to{count - 1}" } else { "p{part - 1}" }}) ")
    wanted[part] = u8(wanted.size)
    derived.extend([part, wanted.size])
    size = u8(rng.below(3))
    name = concat([List.filled(size, u8(1)), [0]])
    (type, body) = match rng.below(3) {
      0 => ("Named", name)
      1 => ("Sized", concat([[size + 1], name]))
      else => ("Counted", concat([[size + 1, size], name]))
    }

    if type == "Counted" { derived.push(wanted.size + 2) }
    parts.add("p{part}: {type} at to{part} ")
    wanted.extend(concat(["OK", body]))
  }

  text = """
    {table}{parts}
    record Named \{ tag: text(2) expect "OK", name: cstring }
    record Sized \{ tag: text(2) expect "OK", size: u8, name: bytes(size) }
    record Counted \{ tag: text(2) expect "OK", size: u8 expect n + 1, n: u8, name: bytes(size) }
    """

  var stale = copy wanted
  for at in derived {
    if rng.below(2) == 0 { stale[at] = u8(rng.below(wanted.size + 2)) }
  }

  Log.line("{table} {parts} over {stale.map(byte => Int(byte))}")
  _ = mend(text, stale, is_forced: true)
  expect io.read("file") == wanted
}

// Whether the field that has this span of the file meets its expectation.
fn is_met(text: Str, contents: [u8], span: Span) -> Bool {
  with_layout(text, contents, (edit layout) => {
    var search = Search(edit layout, FieldPath())
    while search.next(edit layout) is some(finding) {
      if finding is :field(leaf) and leaf.span == span {
        return judge(edit layout, edit search.walker, leaf) is :met
      }
    }

    false
  })
}

test "however far entries have shifted, no field is rewritten that was right" (seed: u64) {
  var rng = random.new(seed)
  container = containers.random_container(edit rng)
  text = container.written()
  for renamed in container.renamed(edit rng) {
    Log.line("{text} over {renamed.stale.map(byte => Int(byte))}")
    made = mend(text, renamed.stale, is_forced: true) catch Fault(_) { continue }
    mended = io.read("file")
    for patch in made.audit.patches {
      var undone = copy mended
      undone[patch.span.start..patch.span.end].copy_from(
        renamed.stale[patch.span.start..patch.span.end]
      )
      expect not is_met(text, undone, patch.span)
    }
  }
}

test "after a name gets any other length, a mend leaves just the file that it should" (seed: u64) {
  var rng = random.new(seed)
  container = containers.random_container(edit rng)
  for renamed in container.renamed(edit rng) {
    Log.line("{container.written()} over {renamed.stale.map(byte => Int(byte))}")
    _ = mend(container.written(), renamed.stale, is_forced: true)
    expect io.read("file") == renamed.mended
  }
}

test "an offset is mended though its stale tag lies over what it's worked out from" {
  contents = concat([[1, 12, 1, 7, 7], "OK"])
  fields = "to: u8 expect end(body) size: u8 expect n + 1 n: u8 body: bytes(size)"
  planned = mend("{fields} tag: text(2) at to expect \"OK\"", contents, is_forced: true)
  expect planned.audit.lines == ["to = 1 -> 5", "size = 12 -> 2"]
}

test "an offset may need a chain of later fields, of any length" {
  count = each(1..=10)
  chain = List.filled_by(count, at => "f{at}: u8 expect f{at + 1} + 1").join(" ")
  _ = mend(
    "to: u8 expect f0 + 2 tag: text(2) at to expect \"OK\" {chain} f{count}: u8",
    List.filled(count + 4, u8(0)),
    is_forced: true,
  )
  expect io.read("file")
    == concat([[u8(count + 2)], List.filled_by(count + 1, at => u8(count - at)), "OK"])
}

test "a field outside the path isn't taken to be mended, though one inside names it" {
  text = "n: u8 expect (n + later + 1) / 2 later: u8 expect 1"
  expect mend(text, [0, 8], "n").audit.lines == ["n = 0 -> 8"]
}

test "a mend can be planned for a file with an unwritten edit" {
  text = `to: u8 expect end(name) name: cstring tag: text(2) expect "OK"`
  longer = Patch { span: Span { start: 1, end: 4 }, bytes: concat(["alice"]) }
  with_layout(text, concat([[5], "bob\0no"]), (edit layout) => {
    var edited = layout.after(Draft { value: longer })
    expect plan(edit edited, FieldPath(), is_forced: false).audit.lines
      == ["to = 5 -> 7", `tag = "no" -> "OK"`]
  })
}
