// Proposes a value for each field that has an expectation, supposing that they all stay where they
// are. Each is worked out after those that it reads, so a chain of any length takes one pass.
import io
import ./expectations { Search, expected_value }
import ./expressions { Value }
import ./field_path { Damage, FieldPath }
import ./layout { Frame, Layout }
import ./problem { Problem }
import ./source { Span }
import ./values
import ./walker { Leaf }
import ./watch { Watch }

// A field that has an expectation. It's number `index` in the record that `frame` numbers.
data Target { frame: Size, index: Size, leaf: Leaf }

pub type Targets { frames: List<Frame> = [], all: List<Target> = [] }

// Finds those at or below a path, in the description's order. If the path is lost, there are none.
pub fn Targets.new(edit layout: Layout, path: FieldPath) -> Targets fails io.Error {
  var search = Search(edit layout, path) catch Damage(_) { return Targets {} }
  var frames = Map<Frame, ()>(), all = List<Target>()
  while search.next(edit layout) is some(finding) {
    :field(leaf) = finding else continue
    (frame, index) = search.walker.member()
    all.push(Target { frame: frames.position_or_insert(frame.up_to(0), ()), index, leaf })
  }

  Targets { frames: frames.keys(), all }
}

pub fn Targets.spans(self) -> List<Span> { @all.map(target => target.leaf.span) }

// Has the layout pretend that a field holds the value, if that fits. If not, it's no fault yet,
// since the value may not be final.
pub fn try_value(edit layout: Layout, leaf: Leaf, value: Value) {
  if leaf.span.size() > values.max_held_size { return }
  bytes = values.encode(leaf.encoding, leaf.span.size(), value) catch _ { return }
  if layout.source.with_bytes(leaf.span, held => held != bytes) {
    layout.pretend(leaf.span.start, bytes)
  }
}

// A target, and the spans that it waits for. The last of those comes first.
data Task { target: Size, awaited: List<Span> = [] }

// Leaves the layout pretending that the file has the proposed values. Returns a field from each
// circle of expectations.
pub fn propose(edit layout: Layout, take targets: Targets) -> Set<Span> fails io.Error {
  var circular = Set<Span>(), is_done = List.filled(targets.all.size, false), tasks = List<Task>()
  layout.observe(:watch(Watch(targets.spans())))
  for first in 0..targets.all.size {
    if not is_done[first] { tasks.push(Task { target: first }) }
    while tasks.pop() is some(taken) {
      var task = taken
      if next_awaited(layout.watch(), edit task) is some(other) {
        tasks.push(task)
        tasks.push(Task { target: other })
        continue
      }

      target = targets.all[task.target]
      layout.watch().begin(task.target)
      edit frame = targets.frames[target.frame]
      expected = some(expected_value(edit layout, edit frame, target.index)) catch Problem(_) {
        none
      }

      reads = copy layout.watch().reads
      if not reads.awaited.is_empty() {
        layout.watch().pause()
        tasks.push(Task { target: task.target, awaited: reads.awaited.reversed() })
        continue
      }

      is_done[task.target] = true
      if reads.has_own_bytes or reads.has_paused_field { circular.add(target.leaf.span) }

      // The field that closes a circle keeps its value, and the others go by that.
      if not reads.has_paused_field and expected is some(value) {
        try_value(edit layout, target.leaf, value)
      }
    }
  }

  layout.observe(:nobody)
  circular
}

fn next_awaited(watch: Watch, edit task: Task) -> Size? {
  loop {
    if watch.first_waiting(try task.awaited.last()) is some(other) { return other }
    _ = task.awaited.pop()
  }
}
