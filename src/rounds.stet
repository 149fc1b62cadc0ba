// Looks for patches that mend a file.
import io
import ./audit { Audit }
import ./field_path { FieldPath }
import ./layout { Layout }
import ./solver { Targets }
import ./source { Patch, Source, Span }

pub fn settle(edit original: Layout, path: FieldPath) -> Audit fails io.Error {
  description = original.description
  file = original.source.file
  var layout = Layout.patched(description, file, [])
  targets = Targets(edit layout, path)
  spans = targets.spans()
  _ = solver.propose(edit layout, targets)
  proposed = changes(edit original.source, edit layout.source, spans)
  audit.run(edit original, path, proposed)
}

// Returns a patch for each of these spans that has changed.
fn changes(edit original: Source, edit changed: Source, spans: [Span]) -> List<Patch> {
  var patches = List<Patch>()
  for span in spans {
    if changed.differs(edit original, span) {
      patches.push(Patch { span, bytes: changed.bytes(span) })
    }
  }

  patches
}
