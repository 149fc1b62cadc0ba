// Works out where fields lie, reading no more of the file than the question needs.
part evaluation, observer

import io
import ./checksums { Checksum }
import ./description { Arm, Description, Field, RecordId, Type, top_level }
import ./expressions { Edge, Expression, Name, Operator, Selector, Value, truth }
import ./memo { Memo }
import ./numbers
import ./problem { Problem }
import ./source { Draft, Source, Span }
import ./traits { Traits }
import ./values { Encoding }

// How deep records and arrays may nest between one jump and the next, and how long a chain of
// fields may be in which each is placed by the one before. Together they have to fit the stack.
const max_nesting = 200
const max_references = 50

// A shorter cstring is quicker to read again than to remember.
const long_string_size = 256

// A type whose expressions have been worked out, and whose choice has been made.
pub type Shape =
  | value(Encoding, size: Size?)
  | record(RecordId, arguments: List<i128>)
  | array(item: Shape, count: Count)

pub type Count = exactly(Size) | to_the_end | until(members: List<Name>, last: Value)

// A field or an item whose start is known. Its end is only worked out if someone asks.
pub data Place {
  shape: Shape,
  start: Size,
  limit: Size,           // where its room ends: at the end of the file, or of a window
  window: Size? = none,  // its own `within`, which in a damaged file may not fit before the limit
  depth: Size = 0,       // how many records and arrays it's in, since the last jump
}

// A field's place without its shape, so it may be known even where damage hides the field's type.
pub data Site { start: Size, limit: Size, window: Size?, depth: Size }

pub fn Site.is_jumped_to(self) -> Bool { @depth == 0 }

// What's stated of a field that can't be placed, as far as that can be worked out. An array's
// `size` is its count.
pub data Stated { start: i128? = none, window: i128? = none, size: i128? = none }

// A record that's being laid out. `starts` has the offset that it had reached before each field,
// as far as that's known, and at last its end.
pub data Frame {
  record: RecordId,
  arguments: List<i128>,
  limit: Size,
  depth: Size,
  starts: List<Size>,
}

// A position in an array: item number `index` starts at `at`, unless the array has ended there.
pub data Items {
  item: Shape,
  count: Count,
  at: Size,
  limit: Size,
  depth: Size,
  index: Size = 0,
  has_met_last: Bool = false,
}

pub type Layout {
  pub readonly description: read Description,
  pub source: Source,
  record_traits: List<Traits>,

  // Finding a field may take other references, so without this each level of nesting could double
  // the work.
  referenced: Memo<Reference, Place> = Memo(),
  string_ends: StringEnds = StringEnds {},
  observer: Observer = :nobody,
}

pub fn Layout.new(description: Description, take source: Source) -> Layout {
  Layout { description, source, record_traits: traits.of_records(description) }
}

// Lays out this file as it would be after the draft, as `Source.after` reads it.
pub fn Layout.after(edit self, draft: Draft) -> Layout {
  from self

  Layout { description: @description, source: @source.after(draft), record_traits: @record_traits }
}

// From now on the file is laid out as if it had these bytes.
pub fn Layout.pretend(edit self, start: Size, bytes: [u8]) {
  @source.pretend(start, bytes)
  @string_ends = StringEnds {}
}

pub fn Layout.whole_file(self) -> Place {
  Place { shape: :record(top_level, []), start: 0, limit: @source.size }
}

pub fn Layout.traits(self, shape: Shape) -> Traits {
  match shape {
    :value(_, size) => Traits { varies: size is none }
    :record(id, _) => @record_traits[id]
    :array(item, :exactly(_)) => @traits(item)
    :array(item, _) => @traits(item).join(traits.varying)
  }
}

// Returns which record this is, or which its innermost items are.
pub fn Shape.record_id(self) -> RecordId? {
  match self {
    :value(..) => none
    :record(id, _) => id
    :array(item, _) => item.record_id()
  }
}

// Returns none unless this is a record.
pub fn Place.frame(self) -> Frame? {
  :record(record, arguments) = @shape else return none
  Frame { record, arguments: copy arguments, limit: @limit, depth: @depth + 1, starts: [@start] }
}

// Returns none unless this is an array.
pub fn Place.items(self) -> Items? {
  :array(item, count) = @shape else return none
  Items { item: copy item, count: copy count, at: @start, limit: @limit, depth: @depth + 1 }
}

fn end_after(start: Size, size: Size, limit: Size) -> Size {
  if size > limit - start { fail Problem.overrun(start, size, limit) }
  start + size
}

pub fn Layout.end_of(edit self, place: Place) -> Size fails Problem | io.Error {
  if place.window is some(size) { return end_after(place.start, size, place.limit) }
  if place.shape is :value(..) { return @span_of(place).end }
  if place.frame() is some(found) {
    var frame = found
    return @start_of(edit frame, @description.records[frame.record].fields.size)
  }

  var items = place.items() else panic("what isn't a value or a record is an array")
  @skip_items(edit items)
  items.at
}

// Returns the bytes of a single value, which needn't fill its window.
pub fn Layout.span_of(edit self, place: Place) -> Span {
  claim if succeeds { result.start == place.start and result.end <= place.limit }
  claim if succeeds and place.shape is :value(_, some(given)) { result.size() == given }

  :value(encoding, size) = place.shape else panic("only a value has bytes of its own")
  start = place.start
  if size is some(given) {
    return Span { start, end: end_after(start, given, place.limit) }
  }

  room = Span { start, end: place.limit }
  last = match encoding {
    :cstring if place.depth == 0 => @string_ends.find(edit @source, room)
    :cstring => @source.find(room, byte => byte == 0)
    :varint => @source.find(
      Span { start, end: min(room.end, start + numbers.max_varint_size) },
      byte => byte < 0x80,
    )
    else => return room
  }

  Span { start, end: (last else fail Problem.unterminated(start)) + 1 }
}

// The NUL in the room of each long cstring that a jump led to, since many more may lead there.
type StringEnds { known: Map<Span, Size?> = Map() }
  claim every room, end in @known {
    if end is some(at) { room.start <= at < room.end }
  }

fn StringEnds.find(edit self, edit source: Source, room: Span) -> Size? {
  if source.find(room.first(long_string_size), byte => byte == 0) is some(at) { return at }
  if @known.get(room) is some(end) { return end }
  found = source.find(room, byte => byte == 0)
  @known[room] = found
  found
}

// Records

// Returns the same record, with none of it laid out from field `index` on.
pub fn Frame.up_to(self, index: Size) -> Frame {
  Frame {
    record: @record,
    arguments: @arguments,
    limit: @limit,
    depth: @depth,
    starts: copy @starts.first_items(index + 1),
  }
}

// Notes that a field takes no room, if the record has been laid out up to it.
pub fn Frame.pass_empty(edit self, index: Size) {
  if @starts.size == index + 1 { @starts.push(@starts[index]) }
}

// Notes where a field ends, unless an expectation has already looked past it.
pub fn Frame.pass(edit self, index: Size, end: Size) {
  if @starts.size == index + 1 { @starts.push(end) }
}

// Returns the offset that a record has reached before its field `index`.
pub fn Layout.start_of(edit self, edit frame: Frame, index: Size) -> Size fails Problem | io.Error {
  while frame.starts.size <= index {
    end = @offset_after(edit frame, frame.starts.size - 1)
    frame.starts.push(end)
  }

  frame.starts[index]
}

fn Layout.offset_after(edit self, edit frame: Frame, index: Size) -> Size {
  description = @description
  field = description.records[frame.record].fields[index]
  start = frame.starts[index]
  if field.jump is not none or not @is_present(edit frame, index, field) { return start }

  // Nothing inside a window is looked at, so damage there doesn't hide what follows it.
  if field.window is some(size) {
    return end_after(start, @amount(edit frame, index, size), frame.limit)
  }

  if frame.depth > max_nesting { fail Problem.too_deep }
  shape = @shape_of(edit frame, index, field.type)
  @end_of(Place { shape, start, limit: frame.limit, depth: frame.depth })
}

fn Layout.field_name(self, frame: Frame, index: Size) -> Str {
  @description.name_text(@description.records[frame.record].fields[index].name)
}

fn Layout.is_present(edit self, edit frame: Frame, index: Size, field: Field) -> Bool {
  condition = field.condition else return true
  @number(edit frame, index, condition) != 0
}

// Returns where a record's field lies, or none if its `if` leaves it out.
pub fn Layout.field(edit self, edit frame: Frame, index: Size) -> Place? fails Problem | io.Error {
  site = try @site_of(edit frame, index)
  @place_at(edit frame, index, site)
}

pub fn Layout.site_of(edit self, edit frame: Frame, index: Size) -> Site? {
  description = @description
  field = description.records[frame.record].fields[index]
  if not @is_present(edit frame, index, field) { return none }

  var start = 0, limit = frame.limit, depth = frame.depth
  if field.jump is some(target) {
    offset = @number(edit frame, index, target)
    if not 0 <= offset <= @source.size { fail Problem.jump_outside(offset) }
    (start, limit, depth) = (Int(offset), @source.size, 0)
  } else {
    start = @start_of(edit frame, index) catch Problem(cause) {
      fail cause.blame(@field_name(frame, frame.starts.size - 1))
    }
  }

  var window: Size? = none
  if field.window is some(expression) {
    size = @amount(edit frame, index, expression)
    (window, limit) = (size, min(limit, start + size))
  }

  if depth > max_nesting { fail Problem.too_deep }
  Site { start, limit, window, depth }
}

pub fn Layout.place_at(edit self, edit frame: Frame, index: Size, site: Site) -> Place {
  description = @description
  shape = @shape_of(edit frame, index, description.records[frame.record].fields[index].type)
  Place { shape, start: site.start, limit: site.limit, window: site.window, depth: site.depth }
}

// Whether all of a field lies before `offset`, as its `within` ends by then and it has no jumps.
// This looks at nothing inside it, and fails if the `within` itself is cut short.
pub fn Layout.is_wholly_before(
  edit self,
  edit frame: Frame,
  index: Size,
  site: Site,
  offset: Size,
) -> Bool fails Problem | io.Error {
  size = site.window else return false
  if site.start + size > offset { return false }
  description = @description
  type = description.records[frame.record].fields[index].type
  inside = @traits(@shape_of(edit frame, index, type)) catch Problem(_) {
    traits.of_type(type, @record_traits)
  }

  if inside.has_jumps { return false }
  _ = end_after(site.start, size, site.limit)
  true
}

pub fn Layout.stated(edit self, edit frame: Frame, index: Size) -> Stated fails io.Error {
  description = @description
  field = description.records[frame.record].fields[index]
  var stated = Stated {}
  start = field.jump else Expression.landmark(:here)
  stated.start = some(@number(edit frame, index, start)) catch Problem(_) { none }
  if field.window is some(size) {
    stated.window = some(@number(edit frame, index, size)) catch Problem(_) { none }
  }

  stated.size = @stated_size(edit frame, index, field.type) catch Problem(_) { none }
  stated
}

fn Layout.stated_size(edit self, edit frame: Frame, index: Size, type: Type) -> i128?
    fails Problem | io.Error {
  match type {
    :value(_, some(size)) | :array(_, :counted(size)) => @number(edit frame, index, size)
    :choice(selector, arms) => {
      arm = choose(arms, @evaluate(edit frame, index, selector))
      @stated_size(edit frame, index, arms[arm].type)
    }
    :value(_, none) | :array(..) | :record(..) => none
  }
}

pub fn Layout.member(edit self, place: Place, name: Name) -> Place fails Problem | io.Error {
  @follow_member(place, name, _ => {})
}

// Like `member`, but first passes on the member's site.
pub fn Layout.follow_member(edit self, place: Place, name: Name, reach: fn(Site)) -> Place
    fails Problem | io.Error {
  var frame = place.frame() else fail @no_member(name)
  index = @description.records[frame.record].find(name) else fail @no_member(name)
  site = @site_of(edit frame, index) else fail @no_member(name)
  reach(site)
  @place_at(edit frame, index, site)
}

fn Layout.no_member(self, name: Name) -> Problem { :no_member(@description.name_text(name)) }

// Arrays

pub fn Items.has_item(self) -> Bool {
  match @count {
    :exactly(count) => @index < count
    :to_the_end => @at < @limit
    :until(..) => not @has_met_last
  }
}

pub fn Items.place(self) -> Place {
  Place { shape: @item, start: @at, limit: @limit, depth: @depth }
}

// An item that can't be placed is a single value, since an array or a record needs no bytes yet.
pub fn Items.stated(self) -> Stated {
  Stated { start: @at, size: if @item is :value(_, some(size)) { i128(size) } else { none } }
}

// Moves past the current item, which ends at `end`.
pub fn Layout.pass_item(edit self, edit items: Items, end: Size) fails Problem | io.Error {
  // Otherwise an array might never end, or a damaged count might ask for years of empty items.
  if end == items.at { fail Problem.empty_item(end) }
  if items.count is :until(members, last) {
    items.has_met_last = @read_members(items.place(), members).matches(last)
  }

  items.at = end
  items.index += 1
}

// Moves on until the array ends, item `to_index` is reached, or the next item would end after
// `to_offset`. If an item is damaged, this fails and `items` is left at that one.
pub fn Layout.skip_items(
  edit self,
  edit items: Items,
  to_index: Int = Int.max_value(),
  to_offset: Int = Int.max_value(),
) fails Problem | io.Error {
  is_evenly_spaced = not @traits(items.item).varies and items.count is not :until(..)
  var place = items.place()
  while items.has_item() and items.index < to_index {
    place.start = items.at
    end = @end_of(place)
    if end > to_offset { return }
    @pass_item(edit items, end)
    if is_evenly_spaced {
      stride = end - place.start
      last_index = if items.count is :exactly(count) { min(count, to_index) } else { to_index }
      skipped = min(last_index - items.index, (min(items.limit, to_offset) - end) / stride)
      items.index += skipped
      items.at += skipped * stride
    }
  }
}

// Moves on as far as `start`, and returns whether one of the innermost items begins there.
pub fn Layout.has_item_at(edit self, edit items: Items, start: Size) -> Bool fails io.Error {
  // A damaged item is the last that can be placed.
  @skip_items(edit items, to_offset: start) catch Problem(_) {}
  if not items.has_item() { return false }
  var inner = items.place().items() else return items.at == start
  @has_item_at(edit inner, start)
}

pub fn Layout.item(edit self, place: Place, index: i128) -> Place fails Problem | io.Error {
  var items = place.items() else fail Problem.no_item(index)
  to_index = Size.of(index) else fail Problem.no_item(index)
  @skip_items(edit items, to_index) catch Problem(cause) { fail cause.blame("item {items.index}") }
  if not items.has_item() { fail Problem.no_item(index) }
  items.place()
}

// Shapes. Each is worked out for field `index` of a frame.

fn Layout.shape_of(edit self, edit frame: Frame, index: Size, type: Type) -> Shape
    fails Problem | io.Error {
  match type {
    :value(encoding, none) => :value(encoding, none)
    :value(encoding, some(size)) => :value(encoding, @amount(edit frame, index, size))
    :record(id, arguments) =>
      :record(id, arguments.map(argument => @number(edit frame, index, argument)))
    :array(item, length) => {
      count: Count = match length {
        :counted(count) => :exactly(@amount(edit frame, index, count))
        :to_the_end => :to_the_end
        :until(members, last) => :until(members, @evaluate(edit frame, index, last))
      }

      :array(@shape_of(edit frame, index, item), count)
    }
    :choice(selector, arms) => {
      arm = choose(arms, @evaluate(edit frame, index, selector))
      @shape_of(edit frame, index, arms[arm].type)
    }
  }
}

fn choose(arms: [Arm], value: Value) -> Size {
  arms.find_where(arm => arm.labels.is_empty() or arm.labels.any(label => label.matches(value)))
    else fail Problem.no_case(quote(value))
}

// Returns a value as a message shows it.
pub fn quote(value: Value) -> Text {
  match value {
    :number(number) => number.text()
    :bytes(bytes) | :text(bytes) | :quoted(bytes) => {
      var text = "\""
      values.escape(edit text, bytes.first_items(values.preview_size))
      text + if bytes.size > values.preview_size { "\"..." } else { "\"" }
    }
  }
}
