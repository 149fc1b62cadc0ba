// Looks for patches that mend a file.
//
// The solver's proposal is usually enough. But new values may move fields, or change the arguments
// of records. Then a *sweep* goes through the file in the description's order, and mends each field
// where those before it have put it. A proposal and a sweep make a round.
import io
import ./audit { Audit }
import ./description { Record }
import ./expectations { Search }
import ./field_path { Damage, FieldPath }
import ./layout { Assumptions, Layout }
import ./solver { Targets }
import ./source { Patch, Source, Span }
import ./values

// How many rounds a circle gets to settle in.
const patience = 8

pub fn settle(edit original: Layout, path: FieldPath) -> Audit fails io.Error {
  claim if succeeds { result.path == path }

  settled = settle_from(edit original, path, [])
  has_jumps = original.traits(original.whole_file().shape).has_jumps
  if settled.fault is none or not has_jumps { return settled }

  // A stale jump can lay a field over the very bytes that its offset is worked out from. Mending it
  // there can keep the offset from ever being put right, so there's a second way to start.
  start = clean_start(edit original, path)
  if start.is_empty() or start == settled.patches { return settled }
  retried = settle_from(edit original, path, start)
  if retried.fault is none { retried } else { settled }
}

// Sweeps the original bytes a few times, and only carries the values over. So no field sees what a
// later one has put over other fields.
fn clean_start(edit original: Layout, path: FieldPath) -> List<Patch> {
  description = original.description
  file = original.source.file
  var assumed: Assumptions = Map(), patches = List<Patch>()
  for _ in 0..patience {
    var layout = Layout.patched(description, file, original.source.patch, [])
    swept = sweep(edit layout, path, assumed)
    patches = changes(edit original.source, edit layout.source, swept.spans)
    if swept.values == assumed { break }
    assumed = swept.values
  }

  patches
}

fn settle_from(edit original: Layout, path: FieldPath, take start: List<Patch>) -> Audit {
  claim if succeeds { result.path == path }

  description = original.description
  file = original.source.file
  var patches = start, progress = Progress {}, last_spans = List<Span>()
  loop {
    var solved = Layout.patched(description, file, original.source.patch, patches)
    targets = Targets(edit solved, path)
    spans = targets.spans()
    proposal = solver.propose(edit solved, targets)
    tried = audit.run(edit original, path, changes(edit original.source, edit solved.source, spans))
    if tried.fault is none { return tried }

    // A field that's about to move may have been proposed over another's bytes. So unless the last
    // round moved none, the sweep only gets the proposed values, and not the bytes.
    var layout = if spans == last_spans {
      solved
    } else {
      Layout.patched(description, file, original.source.patch, patches)
    }

    // Such a field may agree with any value, so the sweep would keep one that it got by accident.
    for span in tried.spoiled { layout.pretend(span.start, original.source.bytes(span)) }
    swept = sweep(edit layout, path, proposal.values)

    // What was changed where no field lies any more is dropped here.
    next = changes(edit original.source, edit layout.source, swept.spans)
    if next == patches { return audit.run(edit original, path, next) }
    if progress.gives_up(patches, next, proposal.circular, swept.spans.size) {
      return audit.run(edit original, path, progress.first, has_given_up: true)
    }

    (patches, last_spans) = (next, spans)
  }
}

// The fields that a sweep met, and what it gave them.
data Swept { spans: List<Span> = [], values: Assumptions = Map() }

// Until it gets to a field, it takes that to have its `assumed` value.
fn sweep(edit layout: Layout, path: FieldPath, take assumed: Assumptions) -> Swept fails io.Error {
  layout.assumed = assumed
  description = layout.description
  var search = Search(edit layout, path) catch Damage(_) { return Swept {} }
  var swept = Swept {}
  while search.next(edit layout) is some(finding) {
    :field(leaf) = finding else continue
    swept.spans.push(leaf.span)
    (fresh, index) = search.walker.member()
    record = description.records[fresh.record]
    key = (record.fields[index].name, leaf.span.start)
    is_new = layout.assumed.swap_remove(key) is none
    swept.values[key] = none

    // Nothing has been proposed for the later field either, so its value can't be trusted.
    if is_new and needs_later_field(record, index) { continue }

    var frame = fresh
    if solver.expected_value(edit layout, edit frame, index) is some(value)
        and solver.try_value(edit layout, leaf, value) {
      swept.values[key] = value
    }
  }

  swept
}

// Whether a field's expectation names a later one that has its own.
fn needs_later_field(record: Record, index: Size) -> Bool {
  record.fields[index].expected is some(expected)
    and expected.has(
      part => part is :field(named, _)
        and named > index
        and record.fields[named].expected is not none
    )
}

type Progress {
  rounds: Int = 0,
  most_fields: Size = 0,
  first: List<Patch> = [],        // of the first round
  landmark: List<Patch> = [],     // of the latest round whose number is a power of two
  turns: Map<Span, Int> = Map(),  // how many rounds have changed each field in a circle
}

// Notes a round that changed something. Without a circle, each round settles at least one more
// field for good, so none of these three reasons can arise.
fn Progress.gives_up(
  edit self,
  before: [Patch],
  after: [Patch],
  circular: Set<Span>,
  field_count: Size,
) -> Bool {
  @rounds += 1
  @most_fields = max(@most_fields, field_count)
  if @rounds == 1 { @first = after }
  if after == @landmark or @rounds > @most_fields + patience { return true }
  if (@rounds & (@rounds - 1)) == 0 { @landmark = after }

  unchanged = Set.of(before.filter(patch => circular.has(patch.span)))
  for patch in after {
    if circular.has(patch.span) and not unchanged.has(patch) { @turns.increment(patch.span) }
  }

  @turns.any((_, count) => count > patience)
}

// Returns a patch for each of these spans that has changed. One that's too long to hold is left
// out, since its expectation can't be worked out anyway.
fn changes(edit original: Source, edit changed: Source, spans: [Span]) -> List<Patch> {
  var patches = List<Patch>()
  for span in spans {
    if span.size() <= values.max_held_size and changed.differs(edit original, span) {
      patches.push(Patch { span, bytes: changed.bytes(span) })
    }
  }

  patches
}
