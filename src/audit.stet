// Decides whether some patches mend a file. Whatever found them, `mend` only writes those that
// pass.
import io
import ./expectations { Search, judge, was_right }
import ./expressions { Value }
import ./field_path { Damage, FieldPath }
import ./layout { Layout }
import ./problem { Problem }
import ./rows
import ./source { Draft, Patch, Span }
import ./values { Misfit }
import ./walker { Leaf, Walker }

pub type Fault =
  | misfit(path: Text, expected: Text, Misfit)
  | unsettled(path: Text?)
  | spoils(path: Text)
  | damage(Damage)

pub fn Fault.message(self) -> Text {
  match self {
    :misfit(path, expected, misfit) => "{expected} doesn't fit {path}: {misfit.message()}"
    :unsettled(some(path)) => "the expectations don't settle, and {path} is left unmet"
    :unsettled(none) => "the expectations don't settle"
    :spoils(path) =>
      "the expectations don't settle without changing {path}, which is right as it is"
    :damage(damage) => damage.message()
  }
}

// An Audit can only come from `run`. `lines` has one for each changed field, in the description's
// order. `spoiled` has those whose original values would have been met too.
pub type Audit {
  pub readonly path: FieldPath,
  pub readonly patches: List<Patch>,
  pub readonly lines: List<Text> = [],
  pub readonly spoiled: List<Span> = [],
  pub readonly fault: Fault?,
}
  claim if @fault is none {
    @lines.size == @patches.size and @patches.all(patch => patch.keeps_size())
  }

spec fn was_met(span: Span) -> Bool {
  any Search.next returned some(:field(leaf)) { leaf.span == span }
}

spec fn were_all_wrong(count: Int) -> Bool {
  was_right.calls.size == count and every was_right returned answer { not answer }
}

// `original` is the file as it is. In the patched one, each expectation at or below the path has to
// be met, and the patches have to be just the changed fields that have those, and that needed
// changing. If the search for them `has_given_up`, a value that doesn't fit isn't a final one.
pub fn run(
  edit original: Layout,
  path: FieldPath,
  take patches: List<Patch>,
  has_given_up: Bool = false,
) -> Audit fails io.Error {
  require patches.all(patch => patch.keeps_size())
  claim if succeeds { result.path == path and result.patches == old patches }

  // It only passes if the search that `check` makes ran to its end, and found nothing wrong.
  claim if succeeds and result.fault is none {
    last Search.next returned none
      and Search.next.calls.size == judge.calls.size + 1
      and every judge returned judgment { judgment is :met }
  }

  // And each patch is of just the bytes of a field that it met.
  claim if succeeds and result.fault is none {
    every index in 0..result.patches.size { was_met(result.patches[index].span) }
  }

  // None of those was found to be right with its original value.
  claim if succeeds and result.fault is none { were_all_wrong(result.patches.size) }

  var mended = original.after(Draft { mends: patches })
  var search = Search(edit mended, path) catch Damage(damage) {
    return Audit { path, patches, fault: :damage(damage) }
  }

  var lines = List<Text>(), spoiled = List<Span>(), faults = Faults {}
  while search.next(edit mended) is some(finding) {
    invariant if faults.is_empty() {
      Search.next.calls.size == judge.calls.size
        and every judge returned judgment { judgment is :met }
    }

    invariant if faults.is_empty() { were_all_wrong(lines.size) }

    invariant if not faults.has_stray_patch {
      lines.size <= patches.size and every index in 0..lines.size { was_met(patches[index].span) }
    }

    if finding is :damage(problem) { faults.note_damage(mended, search.walker, problem) }
    :field(leaf) = finding else continue
    judgment = judge(edit mended, edit search.walker, leaf)
    match judgment {
      :met => {}
      :unworkable(problem) => faults.note_damage(mended, search.walker, problem)
      :unmet(expected) =>
        faults.note_field(mended, search.walker, field => unmet_fault(field, leaf, expected))
    }

    if not mended.source.differs(edit original.source, leaf.span) { continue }
    if patches.get(lines.size)?.span != leaf.span { faults.has_stray_patch = true }
    if judgment is :met and was_right(edit mended, edit original.source, search.walker, leaf) {
      spoiled.push(leaf.span)
      faults.note_field(mended, search.walker, field => :spoils(field))
    }

    lines.push(line_for(edit original, edit mended, search.walker.path, leaf))
  }

  if lines.size != patches.size { faults.has_stray_patch = true }
  Audit { path, patches, lines, spoiled, fault: faults.worst(has_given_up) }
}

// The first fault of each kind. Later ones aren't even worded, since a path may be very long.
type Faults {
  of_field: Fault? = none,        // a field that's left unmet, or that was right as it was
  damage: Damage? = none,         // damage, or an expectation that can't be worked out
  has_stray_patch: Bool = false,  // the patches aren't just the changed fields
}

spec fn Faults.is_empty(self) -> Bool { @of_field is none and @damage is none }

// Returns the one to report. A field's comes first, since the damage may be gone once that's right.
fn Faults.worst(self, has_given_up: Bool) -> Fault? {
  if has_given_up and @of_field is some(:misfit(..)) { return :unsettled(none) }
  if @of_field is some(fault) { return fault }
  if @damage is some(damage) { return :damage(damage) }
  if @has_stray_patch { :unsettled(none) } else { none }
}

fn Faults.note_damage(edit self, layout: Layout, walker: Walker, problem: Problem) {
  if @damage is none { @damage = walker.damage(layout, problem) }
}

fn Faults.note_field(edit self, layout: Layout, walker: Walker, fault_at: fn(Str) -> Fault) {
  if @of_field is none { @of_field = fault_at(walker.path.text(layout.description)) }
}

fn unmet_fault(path: Str, leaf: Leaf, expected: Value) -> Fault {
  _ = values.encode(leaf.encoding, leaf.span.size(), expected) catch misfit {
    return :misfit(path, rows.expected_preview(leaf.encoding, expected), misfit)
  }

  :unsettled(path)
}

fn line_for(edit original: Layout, edit mended: Layout, path: FieldPath, leaf: Leaf) -> Text {
  var line = ""
  rows.write_label(edit line, edit original, path, leaf)
  line.add(" -> ")
  rows.write_preview(edit line, edit mended.source, leaf)
  line
}
