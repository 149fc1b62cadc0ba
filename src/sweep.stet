// Goes through a file in the description's order, and mends each field where the others have put
// it.
//
// No expression reads a field by name until that has been mended, even if it comes later. So a
// stale offset or length isn't followed, and nothing is written where no field will be.
import io
import ./expectations { Search, expected_value }
import ./field_path { Damage, FieldPath }
import ./layout { Frame, Layout, Place }
import ./problem { Problem }
import ./solver
import ./source { Span }
import ./walker { Leaf }

// How many fields may be mended inside each other's expressions, which have to fit the stack. Past
// that, they're all put off, and then begun again from the innermost.
const max_nested = 4

// A field that's being mended. It's number `index` in its record.
data Task { frame: Frame, index: Size, leaf: Leaf, closes_circle: Bool = false }

// A field may have read the bytes of a later one without naming it, as a checksum does. So it's
// mended once more before the walk goes by it. One in a circle isn't, which would be a further
// turn.
type Stage = begun | circling | mended | final

pub type Sweep {
  stages: Map<Span, Stage> = Map(),
  tasks: List<Task> = [],         // each of which waits for the next
  is_of_one_field: Bool = false,  // so those that it names are outside the path
}

// Leaves the layout pretending that the file has the new values, and returns their fields' spans.
pub fn run(edit layout: Layout, path: FieldPath) -> List<Span> fails io.Error {
  var search = Search(edit layout, path) catch Damage(_) { return [] }
  var spans = List<Span>()
  layout.observe(:sweep(Sweep {}))
  while search.next(edit layout) is some(finding) {
    :field(leaf) = finding else continue
    spans.push(leaf.span)
    layout.sweep().is_of_one_field = search.walker.path == path
    (frame, index) = search.walker.member()
    mend(edit layout, Task { frame, index, leaf })
  }

  layout.observe(:nobody)
  spans
}

// Called before an expression reads field `index` of this record, which lies at `place`.
pub fn prepare(edit layout: Layout, frame: Frame, index: Size, place: Place)
    fails Problem | io.Error {
  if layout.description.expectation(frame.record, index) is none { return }
  :value(encoding, _) = place.shape else panic("only a single value has an expectation")
  leaf = Leaf { encoding, span: layout.span_of(place) }
  edit sweep = layout.sweep()
  if sweep.is_of_one_field { return }
  match sweep.stages.get(leaf.span) {
    none | some(:mended) if sweep.tasks.is_empty() => {
      mend(edit layout, Task { frame, index, leaf })
      layout.sweep().stages[leaf.span] = :final
    }
    none => {
      sweep.begin(Task { frame, index, leaf })
      finish_last(edit layout) catch TooDeep(_) { fail Problem.too_deep }
    }
    some(:begun | :circling) => {
      sweep.stages[leaf.span] = :circling
      edit reader = sweep.tasks[sweep.tasks.size - 1]
      if reader.leaf.span != leaf.span { reader.closes_circle = true }
    }
    some(:mended | :final) => {}
  }
}

// Mends a field, after all those that it turns out to need.
fn mend(edit layout: Layout, take task: Task) fails io.Error {
  layout.sweep().begin(task)
  while not layout.sweep().tasks.is_empty() {
    count = layout.sweep().tasks.size
    finish_last(edit layout) catch e {
      if e is io.Error(error) { fail error }

      // Unless it now waits for another, its expectation is too deep by itself.
      if layout.sweep().tasks.size == count { _ = layout.sweep().end() }
    }
  }
}

// Mends the latest task's field. If that goes too deep, this fails, and the task remains.
fn finish_last(edit layout: Layout) {
  max_depth max_nested

  var task = copy layout.sweep().tasks.last() else panic("a task was begun")
  expected = some(expected_value(edit layout, edit task.frame, task.index)) catch Problem(problem) {
    if problem is :too_deep { fail problem }
    none
  }

  // As in a proposal, the field that closes a circle keeps its value, and the others go by that.
  if not layout.sweep().end().closes_circle and expected is some(value) {
    solver.try_value(edit layout, task.leaf, value)
  }
}

fn Sweep.begin(edit self, take task: Task) {
  @stages[task.leaf.span] = :begun
  @tasks.push(task)
}

fn Sweep.end(edit self) -> Task {
  task = @tasks.pop() else panic("a task was begun")
  edit stage = @stages[task.leaf.span]
  stage = if stage == :circling { :final } else { :mended }
  task
}
