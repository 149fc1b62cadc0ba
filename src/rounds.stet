// Looks for patches that mend a file.
//
// The solver's proposal is usually enough. But new values may move fields, or change the arguments
// of records. Then a *sweep* mends each field where the others have put it. A proposal and a sweep
// make a round.
import io
import ./audit { Audit }
import ./field_path { FieldPath }
import ./layout { Layout }
import ./solver { Targets }
import ./source { Draft, Patch, Source, Span }
import ./sweep
import ./values

// How many rounds a circle gets to settle in.
const patience = 8

pub fn settle(edit original: Layout, path: FieldPath) -> Audit fails io.Error {
  claim if succeeds { result.path == path }

  var patches = List<Patch>(), progress = Progress {}, last_spans = List<Span>()
  loop {
    var solved = original.after(Draft { mends: patches })
    targets = Targets(edit solved, path)
    spans = targets.spans()
    circular = solver.propose(edit solved, targets)
    tried = audit.run(edit original, path, changes(edit original.source, edit solved.source, spans))
    if tried.fault is none { return tried }

    // A field that's about to move may have been proposed over another's bytes. So unless the last
    // round moved none, the sweep starts without the proposal.
    var layout = if spans == last_spans { solved } else { original.after(Draft { mends: patches }) }

    // Such a field may agree with any value, so the sweep would keep one that it got by accident.
    for span in tried.spoiled { layout.pretend(span.start, original.source.bytes(span)) }
    swept = sweep.run(edit layout, path)

    // What was changed where no field lies any more is dropped here.
    next = changes(edit original.source, edit layout.source, swept)
    if next == patches { return audit.run(edit original, path, next) }
    if progress.gives_up(patches, next, circular, swept.size) {
      return audit.run(edit original, path, progress.first, has_given_up: true)
    }

    (patches, last_spans) = (next, spans)
  }
}

type Progress {
  rounds: Int = 0,
  most_fields: Size = 0,
  first: List<Patch> = [],        // of the first round
  landmark: List<Patch> = [],     // of the latest round whose number is a power of two
  turns: Map<Span, Int> = Map(),  // how many rounds have changed each field in a circle
}

// Notes a round that changed something. Without a circle, each round settles at least one more
// field for good, so none of these three reasons can arise.
fn Progress.gives_up(
  edit self,
  before: [Patch],
  after: [Patch],
  circular: Set<Span>,
  field_count: Size,
) -> Bool {
  @rounds += 1
  @most_fields = max(@most_fields, field_count)
  if @rounds == 1 { @first = after }
  if after == @landmark or @rounds > @most_fields + patience { return true }
  if (@rounds & (@rounds - 1)) == 0 { @landmark = after }

  unchanged = Set.of(before.filter(patch => circular.has(patch.span)))
  for patch in after {
    if circular.has(patch.span) and not unchanged.has(patch) { @turns.increment(patch.span) }
  }

  @turns.any((_, count) => count > patience)
}

// Returns a patch for each of these spans that has changed. One that's too long to hold is left
// out, since its expectation can't be worked out anyway.
fn changes(edit original: Source, edit changed: Source, spans: [Span]) -> List<Patch> {
  var patches = List<Patch>()
  for span in spans {
    if span.size() <= values.max_held_size and changed.differs(edit original, span) {
      patches.push(Patch { span, bytes: changed.bytes(span) })
    }
  }

  patches
}
