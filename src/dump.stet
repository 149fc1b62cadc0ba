// Prints bytes in the file's order, each with the fields that own it.
//
// Jumps aside, a record's values come in the file's order already. So the top level and each jump
// make one strand, and the strands are merged. Memory grows with the things that jumps lead
// to, and not with the values.
import sorted { SortedSet }
import ./field_path { Damage, FieldPath }
import ./layout { Layout, Place }
import ./output { Output }
import ./rows
import ./source { Span }
import ./walker { Event, Leaf, Walker }
import ./ways { Ways, counted_ways, max_named }

// A repeat is a later way to the same thing, so its damage is reported by another strand.
data Strand { path: FieldPath, place: Place, is_repeat: Bool }

// A strand that has been begun, and its next value in the range.
data Cursor { walker: Walker, leaf: Leaf, is_repeat: Bool }

// The next offset at which a cursor's value starts or ends.
data Change { at: Size, cursor: Int }

fn is_sooner(a: Change, b: Change) -> Bool { (a.at, a.cursor) < (b.at, b.cursor) }

type Dump {
  range: Span,
  waiting: List<Strand> = [],         // once they're sorted, the last starts first
  cursors: Map<Int, Cursor> = Map(),  // numbered in the order that they were begun
  begun: Int = 0,
  owners: SortedSet<Int> = SortedSet(),  // the cursors whose values have the current byte
  changes: Heap<Change> = Heap(),        // one for each cursor
  reported: Set<Text> = Set(),
}

pub fn print(edit out: Output, edit layout: Layout, range: Span) {
  var dump = Dump { range }
  dump.find_strands(edit out, edit layout)
  dump.waiting.reverse()  // Strands that start together stay in the description's order.
  dump.waiting.sort_by_int(strand => -strand.place.start)

  var at = range.start, label = ""
  loop {
    dump.move_to(edit out, edit layout, at)
    if at == range.end { return }
    span = Span { start: at, end: dump.next_change() }
    label.clear()
    dump.write_owners(edit label, edit layout)
    rows.print(edit out, edit layout.source, span, label)
    at = span.end
  }
}

// Nothing is past a range that reaches the end of the file, since a field there may be cut off.
fn Dump.is_past(self, layout: Layout, place: Place) -> Bool {
  @range.end <= place.start and @range.end < layout.source.size
}

// Finding the jumps and walking the strands can both meet the same damage.
fn Dump.report(edit self, edit out: Output, damage: Damage) {
  message = damage.message()
  if @reported.has(message) { return }
  @reported.add(message)
  out.report(damage)
}

fn Dump.find_strands(edit self, edit out: Output, edit layout: Layout) {
  @begin(edit out, edit layout, FieldPath(), layout.whole_file(), is_repeat: false)
  var walker = Walker(FieldPath(), layout.whole_file(), skip_windows_before: @range.start)
  var ways = Ways(counted_ways)
  while walker.next(edit layout) is some(event) {
    match event {
      :damage(problem, ..) => if ways.meet(walker, problem) {
        @report(edit out, walker.damage(layout, problem))
      }
      :field(visit) => {
        is_behind = visit.leaf is some(leaf) and leaf.span.end < @range.start
        is_strand = visit.jump is not none and not is_behind and not @is_past(layout, visit.place)
        has_jumps = layout.traits(visit.place.shape).has_jumps
        if not (is_strand or has_jumps) or not ways.follow(layout, walker, visit) { continue }

        if is_strand {
          // Most strands that start before the range also end before it, and needn't be kept.
          is_repeat = ways.is_repeating()
          if visit.place.start < @range.start {
            @begin(edit out, edit layout, walker.path, visit.place, is_repeat)
          } else {
            @waiting.push(Strand { path: walker.path, place: visit.place, is_repeat })
          }
        }

        if has_jumps { walker.enter(edit layout, visit) }
      }
    }
  }
}

fn Dump.begin(
  edit self,
  edit out: Output,
  edit layout: Layout,
  path: FieldPath,
  place: Place,
  is_repeat: Bool,
) {
  // A path may be as long as a linked list, so it's only copied if it will be printed.
  var walker = Walker(FieldPath(), place, follows_jumps: false, skip_windows_before: @range.start)
  first = @next_event(edit layout, edit walker, is_repeat) else return
  walker.put_below(path)
  if @leaf_from(edit out, edit layout, edit walker, first) is some(leaf) {
    @cursors[@begun] = Cursor { walker, leaf, is_repeat }
    @changes.push(Change { at: leaf.span.start, cursor: @begun }, is_sooner)
    @begun += 1
  }
}

// Returns a strand's next damage to report, or its next value that has bytes in the range.
fn Dump.next_event(self, edit layout: Layout, edit walker: Walker, is_repeat: Bool) -> Event? {
  loop {
    event = try walker.next(edit layout)
    :field(visit) = event else {
      if is_repeat { continue }
      return event
    }

    if @is_past(layout, visit.place) { return none }
    if visit.leaf is some(leaf) {
      if leaf.span.end > max(leaf.span.start, @range.start) { return event }
    } else {
      walker.enter(edit layout, visit, skip_items_before: @range.start)
    }
  }
}

// Returns a strand's first value in the range from this event on, and reports any damage before it.
fn Dump.leaf_from(
  edit self,
  edit out: Output,
  edit layout: Layout,
  edit walker: Walker,
  take first: Event,
) -> Leaf? {
  var event = first
  loop {
    match event {
      :field(visit) => return visit.leaf
      :damage(problem, ..) => @report(edit out, walker.damage(layout, problem))
    }

    event = try @next_event(edit layout, edit walker, is_repeat: false)
  }
}

// Leaves behind the values that end at `at`, and begins the strands that start there.
fn Dump.move_to(edit self, edit out: Output, edit layout: Layout, at: Size) {
  @make_changes(edit out, edit layout, at)
  while @waiting.last()?.place.start == at {
    strand = @waiting.pop() else panic("a strand is waiting")
    @begin(edit out, edit layout, strand.path, strand.place, strand.is_repeat)
  }

  @make_changes(edit out, edit layout, at)
}

fn Dump.make_changes(edit self, edit out: Output, edit layout: Layout, at: Size) {
  var cursors = replace(edit @cursors, Map())
  while @changes.peek() is some(change) and change.at <= at {
    number = change.cursor
    edit cursor = cursors[number]
    was_owner = cursor.leaf.span.end <= at
    if was_owner
        and @next_event(edit layout, edit cursor.walker, cursor.is_repeat) is some(event)
        and @leaf_from(edit out, edit layout, edit cursor.walker, event) is some(leaf) {
      cursor.leaf = leaf
    }

    span = copy cursor.leaf.span
    is_owner = span.start <= at < span.end
    if not was_owner { _ = @owners.add(number) } else if not is_owner { _ = @owners.remove(number) }
    if span.end <= at {
      @changes.pop(is_sooner)
      cursors.swap_remove(number)
    } else {
      next = Change { at: if is_owner { span.end } else { span.start }, cursor: number }
      @changes.replace_first(next, is_sooner)
    }
  }

  @cursors = cursors
}

// Returns the next offset at which the owners may change.
fn Dump.next_change(self) -> Size {
  next = min(@range.end, @waiting.last()?.place.start else @range.end)
  min(next, @changes.peek()?.at else next)
}

fn Dump.write_owners(self, edit label: Text, edit layout: Layout) {
  count = @owners.size()
  if count == 0 {
    label.add("(no field)")
  } else if count > max_named {
    label.add("(more than {max_named} fields) ")
  } else if count > 1 {
    label.add("({count} fields) ")
  }

  var named = 0
  for number in @owners.iter() {
    cursor = @cursors[number]
    if named == max_named { return }
    if named > 0 { label.add("; ") }
    rows.write_label(edit label, edit layout, cursor.walker.path, cursor.leaf)
    named += 1
  }
}
