// Prints bytes in the file's order, each with the fields that own it.
//
// Jumps aside, a record's values come in the file's order already. So the top level and each jump
// make one strand, and the strands are merged. Memory grows with the things that jumps lead
// to, and not with the values.
import ./field_path { Damage, FieldPath }
import ./layout { Layout, Place }
import ./output { Output }
import ./rows
import ./source { Span }
import ./walker { Event, Leaf, Walker }
import ./ways { Ways, counted_ways, max_named }

// A repeat is a later way to the same thing, so its damage is reported by another strand.
data Strand { path: FieldPath, place: Place, is_repeat: Bool }

// A strand that has been begun, and its next value in the range.
data Cursor { walker: Walker, leaf: Leaf, is_repeat: Bool }

type Dump {
  range: Span,
  waiting: List<Strand> = [],  // once they're sorted, the last starts first
  cursors: List<Cursor> = [],
  reported: Set<Text> = Set(),
}

pub fn print(edit out: Output, edit layout: Layout, range: Span) {
  var dump = Dump { range }
  dump.find_strands(edit out, edit layout)
  dump.waiting.reverse()  // Strands that start together stay in the description's order.
  dump.waiting.sort_by_int(strand => -strand.place.start)

  var at = range.start, label = ""
  loop {
    dump.move_to(edit out, edit layout, at)
    if at == range.end { return }
    span = Span { start: at, end: dump.next_change(at) }
    label.clear()
    dump.write_owners(edit label, edit layout, at)
    rows.print(edit out, edit layout.source, span, label)
    at = span.end
  }
}

// Nothing is past a range that reaches the end of the file, since a field there may be cut off.
fn Dump.is_past(self, layout: Layout, place: Place) -> Bool {
  @range.end <= place.start and @range.end < layout.source.size
}

// Finding the jumps and walking the strands can both meet the same damage.
fn Dump.report(edit self, edit out: Output, damage: Damage) {
  message = damage.message()
  if @reported.has(message) { return }
  @reported.add(message)
  out.report(damage)
}

fn Dump.find_strands(edit self, edit out: Output, edit layout: Layout) {
  @begin(edit out, edit layout, FieldPath(), layout.whole_file(), is_repeat: false)
  var walker = Walker(FieldPath(), layout.whole_file()), ways = Ways(counted_ways)
  while walker.next(edit layout) is some(event) {
    match event {
      :damage(problem, ..) => if ways.meet(walker, problem) {
        @report(edit out, walker.damage(layout, problem))
      }
      :field(visit) => {
        is_behind = visit.leaf is some(leaf) and leaf.span.end < @range.start
        is_strand = visit.jump is not none and not is_behind and not @is_past(layout, visit.place)
        has_jumps = layout.traits(visit.place.shape).has_jumps
        if not (is_strand or has_jumps) or not ways.follow(layout, walker, visit) { continue }

        if is_strand {
          // Most strands that start before the range also end before it, and needn't be kept.
          is_repeat = ways.is_repeating()
          if visit.place.start < @range.start {
            @begin(edit out, edit layout, walker.path, visit.place, is_repeat)
          } else {
            @waiting.push(Strand { path: walker.path, place: visit.place, is_repeat })
          }
        }

        if has_jumps { walker.enter(edit layout, visit) }
      }
    }
  }
}

fn Dump.begin(
  edit self,
  edit out: Output,
  edit layout: Layout,
  path: FieldPath,
  place: Place,
  is_repeat: Bool,
) {
  // A path may be as long as a linked list, so it's only copied if it will be printed.
  var walker = Walker(FieldPath(), place, follows_jumps: false)
  first = @next_event(edit layout, edit walker, is_repeat) else return
  walker.put_below(path)
  if @leaf_from(edit out, edit layout, edit walker, first) is some(leaf) {
    @cursors.push(Cursor { walker, leaf, is_repeat })
  }
}

// Returns a strand's next damage to report, or its next value that has bytes in the range.
fn Dump.next_event(self, edit layout: Layout, edit walker: Walker, is_repeat: Bool) -> Event? {
  loop {
    event = try walker.next(edit layout)
    :field(visit) = event else {
      if is_repeat { continue }
      return event
    }

    if @is_past(layout, visit.place) { return none }
    if visit.leaf is some(leaf) {
      if leaf.span.end > max(leaf.span.start, @range.start) { return event }
    } else {
      walker.enter(edit layout, visit, from_offset: @range.start)
    }
  }
}

// Returns a strand's first value in the range from this event on, and reports any damage before it.
fn Dump.leaf_from(
  edit self,
  edit out: Output,
  edit layout: Layout,
  edit walker: Walker,
  take first: Event,
) -> Leaf? {
  var event = first
  loop {
    match event {
      :field(visit) => return visit.leaf
      :damage(problem, ..) => @report(edit out, walker.damage(layout, problem))
    }

    event = try @next_event(edit layout, edit walker, is_repeat: false)
  }
}

// Leaves behind the values that end at `at`, and begins the strands that start there.
fn Dump.move_to(edit self, edit out: Output, edit layout: Layout, at: Size) {
  var cursors = replace(edit @cursors, [])
  for edit cursor in cursors {
    if cursor.leaf.span.end <= at
        and @next_event(edit layout, edit cursor.walker, cursor.is_repeat) is some(event)
        and @leaf_from(edit out, edit layout, edit cursor.walker, event) is some(leaf) {
      cursor.leaf = leaf
    }
  }

  cursors.retain(cursor => cursor.leaf.span.end > at)
  @cursors = cursors
  while @waiting.last()?.place.start == at {
    strand = @waiting.pop() else panic("a strand is waiting")
    @begin(edit out, edit layout, strand.path, strand.place, strand.is_repeat)
  }
}

// Returns the next offset at which the owners may differ from those at `at`.
fn Dump.next_change(self, at: Size) -> Size {
  var next = min(@range.end, @waiting.last()?.place.start else @range.end)
  for cursor in @cursors {
    span = cursor.leaf.span
    next = min(next, if span.start > at { span.start } else { span.end })
  }

  next
}

fn Dump.write_owners(self, edit label: Text, edit layout: Layout, at: Size) {
  count = @cursors.count(cursor => cursor.leaf.span.start <= at)
  if count == 0 {
    label.add("(no field)")
  } else if count > max_named {
    label.add("(more than {max_named} fields) ")
  } else if count > 1 {
    label.add("({count} fields) ")
  }

  var named = 0
  for cursor in @cursors {
    if cursor.leaf.span.start > at { continue }
    if named == max_named { return }
    if named > 0 { label.add("; ") }
    rows.write_label(edit label, edit layout, cursor.walker.path, cursor.leaf)
    named += 1
  }
}
