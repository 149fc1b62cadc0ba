// The command that lists unmet expectations.
import ./expectations { Search, judge }
import ./field_path { FieldPath }
import ./layout { Layout }
import ./output { Output }
import ./rows

pub fn print(edit out: Output, edit layout: Layout, path: FieldPath) {
  var search = Search(edit layout, path), checked = 0, unmet = 0
  while search.next(edit layout) is some(finding) {
    match finding {
      :damage(problem) => out.report(search.walker.damage(layout, problem))
      :field(leaf) => match judge(edit layout, edit search.walker, leaf) {
        :met => checked += 1
        :unworkable(problem) => out.report(search.walker.damage(layout, problem))
        :unmet(expected) => {
          checked += 1
          unmet += 1
          rows.write_label(edit out.text, edit layout, search.walker.path, leaf)
          out.text.add(", expected {rows.expected_preview(leaf.encoding, expected)}")
          out.end_line()
        }
      }
    }
  }

  if unmet > 0 { out.has_seen_mismatch = true }
  out.text.add("{checked} checked, {unmet} unmet")
  out.end_line()
}
