// The commands that list fields in the description's order.
import io
import ./field_path { FieldPath }
import ./layout { Layout }
import ./output { Output }
import ./rows
import ./source { Source, Span }
import ./values { Encoding }
import ./walker { Leaf, Walker }

// Prints a whole value, however long it is.
fn print_value(edit out: Output, edit source: Source, encoding: Encoding, span: Span) {
  content = values.content(edit source, encoding, span)
  if encoding.is_number() {
    return source.with_bytes(content, bytes => values.show(edit out.text, encoding, bytes))
  }

  var at = content.start
  while at < content.end {
    end = min(at + (1 << 12), content.end)
    at += source.with_bytes(Span { start: at, end }, bytes => {
      whole = if end < content.end and encoding.is_text() {
        bytes.trim_partial_char()
      } else {
        bytes
      }

      values.show(edit out.text, encoding, whole)
      whole.size
    })

    out.flush_if_full()
  }
}

// Calls `print` for each single value at or below the path, and reports any damage on the way.
fn each_leaf(
  edit out: Output,
  edit layout: Layout,
  path: FieldPath,
  print: fn(edit Output, edit Layout, FieldPath, Leaf) fails io.Error,
) {
  var walker = Walker(path, path.find(edit layout))
  while walker.next(edit layout) is some(event) {
    match event {
      :damage(problem, ..) => out.report(walker.damage(layout, problem))
      :field(visit) => if visit.leaf is some(leaf) {
        print(edit out, edit layout, walker.path, leaf)
      } else {
        walker.enter(edit layout, visit)
      }
    }
  }
}

// Prints a single value by itself, and each of those in a record or an array as `path = value`.
pub fn get(edit output: Output, edit whole: Layout, wanted: FieldPath) {
  each_leaf(edit output, edit whole, wanted, (edit out, edit layout, path, leaf) => {
    is_named = path != wanted
    if is_named {
      path.write(edit out.text, layout.description)
      out.text.add(" = ")
    }

    if is_named and leaf.encoding.is_text() { out.text.push('"') }
    print_value(edit out, edit layout.source, leaf.encoding, leaf.span)
    if is_named and leaf.encoding.is_text() { out.text.push('"') }
    out.end_line()
  })
}

// Prints the bytes of each value at or below the path.
pub fn show(edit output: Output, edit whole: Layout, wanted: FieldPath) {
  var label = ""
  each_leaf(edit output, edit whole, wanted, (edit out, edit layout, path, leaf) => {
    label.clear()
    rows.write_label(edit label, edit layout, path, leaf)
    rows.print(edit out, edit layout.source, leaf.span, label)
  })
}
