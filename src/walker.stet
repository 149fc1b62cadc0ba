// Visits fields one at a time, in the description's order. The caller chooses which records and
// arrays to enter, and what isn't entered is only measured if something later depends on it.
// The walker keeps its own stack, so a linked list can be of any length.
import io
import ./description { Description, RecordId }
import ./expressions { Expression }
import ./field_path { Damage, FieldPath }
import ./layout { Frame, Items, Layout, Place, Shape, Stated }
import ./problem { Problem }
import ./source { Span }
import ./values { Encoding }

// A single value, and the bytes that it takes.
pub data Leaf { encoding: Encoding, span: Span }

// `leaf` is none for a record or an array.
pub type Visit { pub readonly place: Place, pub readonly leaf: Leaf?, pub readonly jump: Jump? }
  // A value's bytes begin at its place, and lie in its room.
  claim if @leaf is some(leaf) {
    leaf.span.start == @place.start and leaf.span.end <= @place.limit
  }

// Nothing is stated with damage to a field that has a visit of its own. `room` runs from the
// damaged field's start, if that's known, to the end of its room. It's none for damage that's only
// met by measuring a record or an array, since it's some part of that which is damaged.
pub type Event = field(Visit) | damage(Problem, Stated, room: Span?)

// Whether this is a visit to a single value that has the byte at `offset`.
pub spec fn owns(event: Event?, offset: Int) -> Bool {
  event is some(:field(visit))
    and visit.leaf is some(leaf)
    and leaf.span.start <= offset < leaf.span.end
}

// Where a jump leads. Only one that's met again inside itself can be a loop. An array of records
// `holds` those.
pub type Jump =
  | to_record(RecordId, start: Size)
  | from_field(RecordId, index: Size, start: Size, holds: RecordId?)

// All that decides what lies at the end of a jump.
pub data Thing { jump: Jump, shape: Shape, limit: Size }

// Returns none unless a jump led here.
pub fn Visit.thing(self) -> Thing? {
  Thing { jump: try @jump, shape: @place.shape, limit: @place.limit }
}

// Where the field that was last visited ends.
type Ending = at(Size) | not_measured | lost

type Contents = record(frame: Frame, next_index: Size) | array(Items)

// A record or an array that has been entered. Once damage has hidden where its next field starts,
// it's lost, and only its jumps can still be visited.
data Level { contents: Contents, jump: Jump?, is_lost: Bool = false }

// An array that a jump has led into, by its position among the levels. `rivals` are those that the
// same jump has led to inside it, and how far each has been searched. So many ways to one of them
// only go through it once.
data OpenArray { level: Size, rivals: Map<Place, Items> = Map() }

pub type Walker {
  pub readonly path: FieldPath,  // of the last event
  first: Place?,
  first_jump: Jump? = none,
  follows_jumps: Bool,
  skip_windows_before: Size,
  levels: List<Level> = [],
  outer_levels: Size = 0,  // those around the first field, which aren't walked
  open_records: Set<Jump> = Set(),
  open_arrays: Map<Jump, List<OpenArray>> = Map(),
  ending: Ending? = none,  // none at the start of a level
  queued: Event? = none,
  loop_target: Thing? = none,  // of the latest loop
}

// The first event is for `place` itself, whose path is given. A `within` that lies wholly before
// `skip_windows_before` gets no event, and isn't read. With 0, nothing is left out.
pub fn Walker.new(
  take path: FieldPath,
  take place: Place,
  follows_jumps: Bool = true,
  skip_windows_before: Size = 0,
) -> Walker {
  Walker { path, first: place, follows_jumps, skip_windows_before }
}

// Walks what's at or below a path. Unlike `new`, this knows the record that the path ends in, and
// so the first field's expectation and jump.
pub fn Walker.at(edit layout: Layout, path: FieldPath) -> Walker {
  place = path.find(edit layout)
  var walker = Walker(path, place)
  some(:member(name)) = path.last() else return walker

  var above = copy path
  above.pop()
  frame = above.find(edit layout).frame() else panic("a member is in a record")
  record = layout.description.records[frame.record]
  index = record.find(name) else panic("the member was found")
  if record.fields[index].jump is not none {
    walker.first_jump = jump_to(place, frame.record, index)
  }

  walker.levels.push(Level { contents: :record(frame, index + 1), jump: none })
  walker.outer_levels = 1
  walker
}

// Gives a walker that began with an empty path the real one.
pub fn Walker.put_below(edit self, take first_path: FieldPath) {
  below = replace(edit @path, first_path)
  @path.append(below)
}

// Whether two walkers have the same path, given that they had at the event before. Each event adds
// at most one step, so there's no need to compare paths that may be as long as a linked list.
pub fn Walker.is_still_beside(self, other: Walker) -> Bool {
  @levels.size == other.levels.size and @path.last() == other.path.last()
}

// How many records and arrays the last event is in.
pub fn Walker.depth(self) -> Size { @levels.size }

// Returns where the jump would have led, if the damage that was just met is a loop.
pub fn Walker.looped_to(self, problem: Problem) -> Thing? {
  if problem is :loops(_) { @loop_target } else { none }
}

pub fn Walker.damage(self, layout: Layout, problem: Problem) -> Damage {
  Damage { path: @path.text(layout.description), problem }
}

// Whether the damage that was just met keeps the walk from any field, or from what's stated of one.
pub fn Walker.hides_fields(edit self, edit layout: Layout, problem: Problem) -> Bool
    fails io.Error {
  if problem is not :overrun(..) | :unterminated(_) | :no_case(_) | :jump_outside(_) { return true }

  // A jump that uses `$here` may only have the problem of a field before it.
  if @levels.last() is some(inner)
      and inner.contents is :record(around, visited)
      and around.starts.size < visited {
    return true
  }

  // What follows it is lost, up to the end of the nearest jump or window.
  description = layout.description
  for edit level in reverse @levels {
    match edit level.contents {
      :array(items) => {
        is_last = items.count is :exactly(count) and items.index + 1 == count
        is_out_of_room = items.item is :value(..) and problem is :overrun(..)
        if not is_last and not is_out_of_room { return true }
      }
      :record(frame, next_index) => {
        fields = description.records[frame.record].fields
        field = fields[next_index - 1]
        if field.jump is not none {
          return problem is :jump_outside(_) and field.type is not :value(..)
        }

        if field.window is not none {
          end = some(layout.start_of(edit frame, next_index)) catch Problem(_) { none }
          if end is not none { return false }
        }

        if fields[next_index..].any(later => later.jump is none) { return true }
      }
    }
  }

  false
}

pub fn Walker.next(edit self, edit layout: Layout) -> Event? fails io.Error {
  if @queued is not none { return @queued.take() }
  @advance(edit layout) catch Problem(problem) {
    // If its end is known, this is an item that can't be passed.
    room = if @ending is some(:at(_)) {
      @room(layout, Stated { start: @items()?.at })
    } else {
      none
    }

    @lose(problem, Stated {}, room)
  }
}

fn Walker.lose(edit self, take problem: Problem, stated: Stated, room: Span?) -> Event {
  @ending = :lost
  :damage(problem, stated, room)
}

fn Walker.advance(edit self, edit layout: Layout) -> Event? {
  if @first is not none { return @visit(edit layout, try @first.take(), @first_jump) }
  while @levels.size > @outer_levels {
    if @ending is some(ending) {
      @move_past(edit layout, ending)
      @path.pop()
      @ending = none
    }

    event = @visit_next_child(edit layout) catch Problem(problem) {
      stated = @stated(edit layout)
      return @lose(problem, stated, @room(layout, stated))
    }

    if event is not none { return event }
    @leave()
  }

  none
}

fn Walker.visit_next_child(edit self, edit layout: Layout) -> Event? {
  (place, jump) = try @next_child(edit layout)
  @visit(edit layout, place, jump)
}

// Returns what's stated of the innermost level's latest field or item.
fn Walker.stated(edit self, edit layout: Layout) -> Stated {
  edit level = @levels[@levels.size - 1]
  match edit level.contents {
    :array(items) => items.stated()
    :record(frame, next_index) => layout.stated(edit frame, next_index - 1)
  }
}

// Returns the room of the innermost level's latest field or item, from its stated start.
fn Walker.room(self, layout: Layout, stated: Stated) -> Span? {
  limit = match (try @levels.last()).contents {
    :array(items) => items.limit
    :record(frame, next_index) => {
      field = layout.description.records[frame.record].fields[next_index - 1]
      if field.jump is none { frame.limit } else { layout.source.size }
    }
  }

  start = try Size.of(try stated.start)
  if start > limit { return none }
  size = if stated.window is some(given) and 0 <= given < limit { Int(given) } else { limit }
  Span { start, end: limit }.first(size)
}

fn Walker.move_past(edit self, edit layout: Layout, ending: Ending) {
  edit level = @levels[@levels.size - 1]
  match edit level.contents {
    :array(items) => match ending {
      :at(end) => layout.pass_item(edit items, end)
      :not_measured => {
        end = layout.end_of(items.place())
        @ending = :at(end)  // Any damage from here on is the item's own.
        layout.pass_item(edit items, end)
      }
      :lost => level.is_lost = true
    }
    :record(frame, next_index) => {
      fields = layout.description.records[frame.record].fields
      field = fields[next_index - 1]
      if field.jump is not none { return }
      if field.window is not none {
        // Any damage here was reported when the field was visited.
        _ = layout.start_of(edit frame, next_index) catch Problem(_) { level.is_lost = true }
      } else if ending is :at(end) {
        frame.pass(next_index - 1, end)
      } else if ending is :lost {
        level.is_lost = true
      } else if fields[next_index..].any(later => later.jump is none) {
        // It's measured now, so that any damage is reported at its own path.
        _ = layout.start_of(edit frame, next_index)
      }
    }
  }
}

// Finds the next field or item of the innermost level, and adds it to the path.
fn Walker.next_child(edit self, edit layout: Layout) -> (Place, Jump?)? {
  description = layout.description
  edit level = @levels[@levels.size - 1]
  match edit level.contents {
    :array(items) => if not level.is_lost and items.has_item() {
      @path.push(:item(items.index))
      return (items.place(), none)
    }
    :record(frame, next_index) => {
      fields = description.records[frame.record].fields
      while next_index < fields.size {
        index = next_index
        next_index += 1
        is_jump = fields[index].jump is not none
        if is_jump { frame.pass_empty(index) }
        if (if is_jump { not @follows_jumps } else { level.is_lost }) { continue }

        @path.push(:member(fields[index].name))
        match layout.site_of(edit frame, index) {
          none => frame.pass_empty(index)
          some(site) => if @skip_windows_before == 0
              or not layout.is_wholly_before(edit frame, index, site, @skip_windows_before) {
            place = layout.place_at(edit frame, index, site)
            jump = if is_jump { jump_to(place, frame.record, index) } else { none }
            return (place, jump)
          }
        }

        @path.pop()
      }
    }
  }

  none
}

fn jump_to(place: Place, record: RecordId, index: Size) -> Jump {
  if place.shape is :record(id, _) {
    :to_record(id, place.start)
  } else {
    :from_field(record, index, place.start, place.shape.record_id())
  }
}

fn Walker.visit(edit self, edit layout: Layout, take place: Place, jump: Jump?) -> Event {
  var leaf: Leaf? = none
  @ending = :not_measured
  if place.shape is :value(encoding, _) {
    span = layout.span_of(place)
    leaf = Leaf { encoding, span }
    @ending = :at(span.end)
  } else if jump is some(target) and @is_loop(edit layout, target, place) {
    @loop_target = Thing { jump: target, shape: place.shape, limit: place.limit }
    fail Problem.loops(place.start)
  }

  // A window that's cut short is damage, but what's left of it is still worth seeing.
  if place.window is some(size) and size > place.limit - place.start {
    cut = Problem.overrun(place.start, size, place.limit)
    @queued = :field(Visit { place, leaf, jump })
    return :damage(cut, Stated {}, Span { start: place.start, end: place.limit })
  }

  :field(Visit { place, leaf, jump })
}

// Whether the walk has already gone through this jump, to get where it is.
pub fn Walker.is_inside(self, jump: Jump) -> Bool {
  @open_records.has(jump) or @open_arrays.has(jump)
}

// Whether a jump leads to a record that the walk is inside, or to an array that holds one. It isn't
// enough for two arrays to start together, since the inner one may end before that record.
fn Walker.is_loop(edit self, edit layout: Layout, jump: Jump, place: Place) -> Bool {
  if jump is :to_record(..) { return @open_records.has(jump) }
  edit arrays = @open_arrays.get(jump) else return false
  for edit array in arrays {
    edit items = array.rivals.get_or_insert(place, place.items() else panic("it's an array too"))
    if layout.has_item_at(edit items, record_start(@levels[array.level..])) { return true }
  }

  false
}

// Returns where the first record among these levels starts.
fn record_start(levels: [Level]) -> Size {
  if levels[0].contents is :record(frame, _) { frame.starts[0] } else { record_start(levels[1..]) }
}

// Goes into the record or array that was just visited. An array starts at its first item that
// ends after `skip_items_before`, or that's damaged. Returns the offset that it starts at.
pub fn Walker.enter(
  edit self,
  edit layout: Layout,
  visit: Visit,
  skip_items_before: Size = 0,
) -> ignorable Size fails io.Error {
  var start = visit.place.start
  contents: Contents = if visit.place.frame() is some(frame) {
    :record(frame, 0)
  } else {
    var items = visit.place.items() else panic("a single value can't be entered")

    // The damaged item is visited next, and reported then.
    if skip_items_before > start {
      layout.skip_items(edit items, to_offset: skip_items_before) catch Problem(_) {}
    }

    start = items.at
    :array(items)
  }

  if visit.jump is some(jump) {
    match jump {
      :to_record(..) => @open_records.add(jump)
      :from_field(..) =>
        @open_arrays.get_or_insert(jump, []).push(OpenArray { level: @levels.size })
    }
  }

  @levels.push(Level { contents, jump: visit.jump })
  @ending = none
  start
}

// Returns the position in its array of the item that was just visited, or none if it isn't an item.
pub fn Walker.items(self) -> read Items? {
  :array(items) = (try @levels.last()).contents else return none
  items
}

// Returns the expectation of the field that was just visited, if it has one.
pub fn Walker.expectation(self, description: Description) -> read Expression? {
  from description

  :record(frame, next_index) = (try @levels.last()).contents else return none
  description.expectation(frame.record, next_index - 1)
}

// The record of the field that was just visited, which keeps whatever more of it is laid out.
pub fn Walker.frame(edit self) -> edit Frame {
  match edit @levels[@levels.size - 1].contents {
    :record(frame, _) => frame
    :array(_) => panic("an item isn't a member")
  }
}

// Returns the index in its record of the field that was just visited.
pub fn Walker.index(self) -> Size {
  :record(_, next_index) = @levels[@levels.size - 1].contents else panic("an item isn't a member")
  next_index - 1
}

// Returns a copy of `frame` that's laid out no further than the field, and the field's index.
pub fn Walker.member(self) -> (Frame, Size) {
  :record(frame, next_index) =
    @levels[@levels.size - 1].contents else panic("an item isn't a member")
  (frame.up_to(next_index - 1), next_index - 1)
}

// Passes over the rest of the array whose item was just visited.
pub fn Walker.leave_array(edit self) {
  require @items() is not none

  @path.pop()
  @leave()
  @ending = :not_measured
}

fn Walker.leave(edit self) {
  level = @levels.pop() else panic("a level is only left once")
  if level.jump is some(jump) {
    match jump {
      :to_record(..) => _ = @open_records.swap_remove(jump)
      :from_field(..) => {
        _ = @open_arrays[jump].pop()
        if @open_arrays[jump].is_empty() { _ = @open_arrays.swap_remove(jump) }
      }
    }
  }

  @ending = match level.contents {
    _ if level.is_lost => :lost
    :array(items) => :at(items.at)
    :record(frame, field_count) => if frame.starts.size > field_count {
      :at(frame.starts[field_count])
    } else {
      :not_measured
    }
  }
}
