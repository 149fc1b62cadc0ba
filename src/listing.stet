// The commands that list fields in the description's order.
import ./field_path { Damage, FieldPath }
import ./layout { Layout }
import ./output { Output }
import ./problem { Problem }
import ./source { Source, Span }
import ./values { Encoding }

// Prints a whole value, however long it is.
fn print_value(edit out: Output, edit source: Source, encoding: Encoding, span: Span) {
  content = values.content(edit source, encoding, span)
  if encoding.is_number() {
    return source.with_bytes(content, bytes => values.show(edit out.text, encoding, bytes))
  }

  var at = content.start
  while at < content.end {
    end = min(at + (1 << 12), content.end)
    at += source.with_bytes(Span { start: at, end }, bytes => {
      whole = if end < content.end and encoding.is_text() {
        bytes.trim_partial_char()
      } else {
        bytes
      }

      values.show(edit out.text, encoding, whole)
      whole.size
    })

    out.flush_if_full()
  }
}

pub fn get(edit out: Output, edit layout: Layout, path: FieldPath) {
  place = path.find(edit layout)
  if place.shape is :value(encoding, _) {
    span = layout.span_of(place) catch Problem(problem) {
      fail Damage { path: path.text(layout.description), problem }
    }

    print_value(edit out, edit layout.source, encoding, span)
    out.end_line()
  }
}
