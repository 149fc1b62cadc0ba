// The commands that account for the whole file in stretches.
import ./coverage { Owners, Stretch, owner_count }
import ./field_path { FieldPath }
import ./layout { Layout }
import ./output { Output }
import ./rows
import ./source { Span }
import ./walker { Walker, owns }
import ./ways { Ways, counted_ways }

spec fn covers_the_walk(spans: [Span]) -> Bool {
  every Walker.next returned event {
    every at: Int {
      if owns(event, at) { owner_count(spans, at) >= 1 }
    }
  }
}

fn owned_spans(edit out: Output, edit layout: Layout) -> List<Span> {
  // No byte of a value that the walk meets is left out. What it may skip is only tested.
  claim if succeeds { last Walker.next returned none and covers_the_walk(result) }

  var spans = List<Span>(), walker = Walker(FieldPath(), layout.whole_file())
  var ways = Ways(counted_ways)
  while walker.next(edit layout) is some(event) {
    match event {
      :damage(problem, ..) => if ways.meet(walker, problem) {
        out.report(walker.damage(layout, problem))
      }
      :field(visit) => if visit.leaf is some(leaf) {
        coverage.add(edit spans, leaf.span)
      } else if not ways.follow(layout, walker, visit) {
        continue
      } else if visit.place.shape is :array(item, _) and layout.traits(item).is_solid() {
        // Solid items needn't be visited: all that can be skipped is one span.
        end = walker.enter(edit layout, visit, skip_items_before: layout.source.size)
        coverage.add(edit spans, Span { start: visit.place.start, end })
      } else {
        walker.enter(edit layout, visit)
      }
    }
  }

  spans
}

fn survey(edit out: Output, edit layout: Layout) -> List<Stretch> {
  claim if succeeds {
    coverage.tiles(result, layout.source.size)
      and last owned_spans returned spans
      and every stretch in result { coverage.is_true_of(stretch, spans) }
  }

  coverage.stretches(owned_spans(edit out, edit layout), layout.source.size)
}

fn write_span(edit out: Text, span: Span, file_size: Size) {
  rows.write_offset(edit out, span.start, file_size)
  out.add("..")
  rows.write_offset(edit out, span.end, file_size)
  out.add("  {span.size().with_noun("byte")}")
}

// Lists the stretches that no field explains.
pub fn gaps(edit out: Output, edit layout: Layout) {
  for stretch in survey(edit out, edit layout) {
    if stretch.owners != :no_field { continue }
    write_span(edit out.text, stretch.span, layout.source.size)
    out.end_line()
  }
}

// Lists every stretch, and then the totals.
pub fn map(edit out: Output, edit layout: Layout) {
  stretches = survey(edit out, edit layout)
  for stretch in stretches {
    out.text.add(stretch.owners.word.pad_end(9))
    write_span(edit out.text, stretch.span, layout.source.size)
    out.end_line()
  }

  out.text.add(
    "{layout.source.size.with_noun("byte")}: {total(stretches, :one_field)} in one field, "
  )
  out.text.add("{total(stretches, :many_fields)} in several, {total(stretches, :no_field)} in none")
  out.end_line()
}

fn total(stretches: [Stretch], owners: Owners) -> Text {
  stretches
    .sum(stretch => if stretch.owners == owners { stretch.span.size() } else { 0 })
    .with_commas()
}
