// Plans the change of one value. An Edit can only come from `plan`.
import io
import ./field_path { Damage, FieldPath }
import ./impact { Disturbance }
import ./layout { Layout, Place }
import ./problem { Problem }
import ./rows
import ./saving
import ./source { Draft, Patch, Span }
import ./values { Encoding, Misfit }
import ./walker { Leaf }

// The `within` of the field that's this many steps along a path.
data Window { steps: Int, start: Size, end: Int }

// The `within`s that a value lies in, and how far they let it reach.
data Room { windows: List<Window>, end: Int, is_own: Bool }

// What a path leads to after an edit, if that isn't the value that was set.
pub type Misreading = other_value(preview: Text) | not_a_value | lost(Damage)

pub fn Misreading.message(self) -> Text {
  match self {
    :other_value(preview) => "its path then holds {preview}"
    :not_a_value => "its path then holds a record or an array"
    :lost(damage) => "its path is then lost ({damage.message()})"
  }
}

// `field` is the named field, as it is before the edit. It has a `room` if it lies in a `within`.
pub type Edit {
  pub readonly field: Leaf,
  room: Room?,
  pub readonly patch: Patch,
  pub readonly misreading: Misreading?,
  pub readonly unchecked: Damage?,  // what hides fields that an unforced edit might disturb
}
  // A new value never ends past its `within`.
  claim if @room is some(room) { @patch.span.start + @patch.bytes.size <= room.end }

  // An edit replaces none but the old value's bytes, unless it grows in place in its `within`.
  claim @patch.span.start == @field.span.start
  claim @patch.span.end <= @field.span.end or (@room is not none and @patch.keeps_size())

  // Only a cstring or a varint changes its length.
  claim @field.encoding.finds_its_end() or (@patch.span == @field.span and @patch.keeps_size())

  // If the `within` is the value's own, the file keeps its size.
  claim if @room?.is_own == true { @patch.span.size() == @patch.bytes.size }

pub type Refusal =
  | not_a_value
  | too_long(size: Size)
  | misfit(Misfit)
  | outgrows(room: Int, new_size: Size)
  | overruns(Problem)
  | disturbs(Disturbance)
  | shifts(old_size: Size, new_size: Size)
  | misreads(Misreading)

pub fn plan(edit layout: Layout, path: FieldPath, typed: [u8], is_forced: Bool) -> Edit {
  claim if succeeds {
    last find_value(_, named) returned found
      and named == path
      and found == (result.field, result.room)
  }

  claim if succeeds {
    values.stores(result.patch.bytes, result.field.encoding, typed)
  }

  // Unless the user insists, this very patch was found to disturb nothing, and any damage that got
  // in the way of that is kept.
  claim if succeeds and not is_forced {
    last impact.assess(_, edited, tried, is_resized) returned :harmless(hiding)
      and is_resized == (result.patch.bytes.size != result.field.span.size())
      and hiding == result.unchecked
      and edited == path
      and tried == result.patch
  }

  // Outside its own `within`, any further bytes that it takes were found to be free.
  claim if succeeds
      and result.room?.is_own != true
      and result.patch.span.end > result.field.span.end {
    last impact.is_free(_, grown, taken) returned true
      and grown == path
      and taken.start == result.field.span.end
      and taken.end == result.patch.span.end
  }

  // Unless the user insists, it shifts no bytes, even those that no field explains, and only a last
  // value that's in no `within` changes the file's size.
  claim if succeeds and not is_forced {
    result.patch.bytes.size == result.patch.span.end - result.patch.span.start
      or (result.patch.span.end == layout.source.size and result.room is none)
  }

  // A patch that may change the value's room, type or place was tried out, whether or not the user
  // insists, and what that found is kept.
  claim if succeeds {
    (may_change_value(_, result.patch) returned false and result.misreading is none)
      or (last try_out(_, tried_path, _, tried_room, tried_patch) returned found
        and tried_path == path
        and tried_room == result.room
        and tried_patch == result.patch
        and found == result.misreading)
  }

  // Unless the user insists, it reads back.
  claim if succeeds and not is_forced { result.misreading is none }

  claim never uses files except [files.read]

  (field, room) = find_value(edit layout, path)
  in_place = encode(edit layout, field, typed)
  if room is some(given) { check_fits(in_place.span, given.end) }

  placement = choose_placement(edit layout, path, field, room, in_place)
  patch = match placement {
    :in_place | :in_place_after_trial(_) => in_place
    :resizing_file | :shifting => Patch { span: field.span, bytes: in_place.bytes }
  }

  unchecked = if is_forced {
    none
  } else {
    check_others(edit layout, path, field, patch, placement)
  }

  // The comparison stops at a loop, but a path may go round one. So this is needed even after it.
  misreading = if may_change_value(layout, patch) {
    try_out(edit layout, path, field.encoding, room, patch)
  } else {
    none
  }

  if not is_forced and misreading is some(found) { fail Refusal.misreads(found) }
  Edit { field, room, patch, misreading, unchecked }
}

// Returns the patch that would write a typed value in place, over as many bytes as it takes.
fn encode(edit layout: Layout, field: Leaf, typed: [u8]) -> Patch {
  if field.encoding is :text and field.span.size() > values.max_held_size {
    fail Refusal.too_long(field.span.size())
  }

  is_padded = values.is_padded_varint(edit layout.source, field.encoding, field.span)
  bytes = values.parse(field.encoding, field.span.size(), typed, is_padded) catch misfit {
    fail Refusal.misfit(misfit)
  }

  Patch { span: Span { start: field.span.start, end: field.span.start + bytes.size }, bytes }
}

// Where a new value's bytes go, which doesn't depend on whether the user insists.
type Placement =
  | in_place                                  // It keeps its length, or has its own `within`.
  | in_place_after_trial(unchecked: Damage?)  // It has another length, but that disturbs nothing.
  | resizing_file                             // It ends the file, and lies in no `within`.
  | shifting                                  // It replaces the old value, and what follows moves.

fn choose_placement(
  edit layout: Layout,
  path: FieldPath,
  field: Leaf,
  room: Room?,
  in_place: Patch,
) -> Placement {
  if in_place.span == field.span or room?.is_own == true { return :in_place }
  if field.span.end == layout.source.size and room is none { return :resizing_file }

  // A shorter value can leave the rest of its bytes behind, as in a table of strings, and a longer
  // one can take what's left over in a `within`.
  if in_place.span.end > field.span.end {
    further = Span { start: field.span.end, end: in_place.span.end }
    if room is none or not impact.is_free(edit layout, path, further) { return :shifting }
  }

  match impact.assess(edit layout, path, in_place, resizes: true) {
    :harmless(unchecked) => :in_place_after_trial(unchecked)
    :disturbs(_) => :shifting
  }
}

// Refuses a patch that would disturb another field or shift bytes. Returns any damage that hides
// fields which it might disturb.
fn check_others(
  edit layout: Layout,
  path: FieldPath,
  field: Leaf,
  patch: Patch,
  placement: Placement,
) -> Damage? {
  match placement {
    :in_place | :resizing_file => check_is_harmless(edit layout, path, field, patch)
    :in_place_after_trial(unchecked) => unchecked
    :shifting => {
      // If no bytes follow it, a disturbed field is the better reason to give.
      if field.span.end == layout.source.size {
        _ = check_is_harmless(edit layout, path, field, patch)
      }

      fail Refusal.shifts(field.span.size(), patch.bytes.size)
    }
  }
}

fn check_is_harmless(edit layout: Layout, path: FieldPath, field: Leaf, patch: Patch) -> Damage? {
  match impact.assess(edit layout, path, patch, resizes: patch.bytes.size != field.span.size()) {
    :harmless(unchecked) => unchecked
    :disturbs(disturbance) => fail Refusal.disturbs(disturbance)
  }
}

fn check_fits(span: Span, room_end: Int) {
  if span.end > room_end {
    fail Refusal.outgrows(max(room_end - span.start, 0), span.size())
  }
}

// Without a jump, a value is placed only by the bytes before it, and by the file's size.
fn may_change_value(layout: Layout, patch: Patch) -> Bool {
  layout.traits(layout.whole_file().shape).has_jumps or not patch.keeps_size()
}

// The patch may change or shift the bytes that decide the value's `within`s, its type or its place.
// So this looks for the value again, in the file as it would be, and fails if it no longer fits.
fn try_out(
  edit layout: Layout,
  path: FieldPath,
  written_as: Encoding,
  room: Room?,
  patch: Patch,
) -> Misreading? {
  var after = layout.after(Draft { value: patch })
  found = find_again(edit after, path, room, patch.new_span()) catch Misreading(misreading) {
    return misreading
  }

  if found == (Leaf { encoding: written_as, span: patch.new_span() }) { return none }
  read_back(edit after, found, written_as, patch.bytes)
}

// Like `try_out`, for the file as it would be after this edit and then a mend. That may have
// written over the value, and it's free to cut off a text's padding.
pub fn Edit.try_mended(self, edit mended: Layout, path: FieldPath) -> Misreading? {
  kept = if @field.encoding is :text {
    values.content_of(:text, @patch.bytes)
  } else {
    @patch.bytes
  }

  needed = @patch.new_span().first(kept.size)
  found = find_again(edit mended, path, @room, needed) catch Misreading(misreading) {
    return misreading
  }

  read_back(edit mended, found, @field.encoding, @patch.bytes)
}

// Returns the value that the path leads to after an edit, or fails with a Misreading if there's
// none. It's a Refusal if the `needed` bytes of the new value no longer fit.
fn find_again(edit after: Layout, path: FieldPath, room: Room?, needed: Span) -> Leaf {
  var windows = List<Window>()
  place = follow(edit after, path, edit windows) catch Damage(damage) {
    check_still_fits(needed, room, windows, is_in_place: false)
    fail Misreading.lost(damage)
  }

  check_still_fits(needed, room, windows, is_in_place: place.start == needed.start)
  :value(encoding, size) = place.shape else fail Misreading.not_a_value
  span = after.span_of(place) catch Problem(problem) {
    least_end = if size is some(given) { place.start + given } else { place.limit + 1 }
    if windows.any(window => window.end < least_end) { fail Refusal.overruns(problem) }
    fail Misreading.lost(Damage { path: path.text(after.description), problem })
  }

  Leaf { encoding, span }
}

fn read_back(edit after: Layout, found: Leaf, written_as: Encoding, written: [u8]) -> Misreading? {
  if values.holds_same(edit after.source, written_as, written, found.encoding, found.span) {
    return none
  }

  var preview = ""
  rows.write_preview(edit preview, edit after.source, found)
  :other_value(preview)
}

// `windows` are those on the value's path after the patch.
fn check_still_fits(span: Span, room: Room?, windows: [Window], is_in_place: Bool) {
  for window in windows {
    is_unmoved = room is some(given)
      and given.windows.any(was => was.steps == window.steps and was.start == window.start)
    if is_unmoved or is_in_place { check_fits(span, window.end) }
  }
}

// Finds the path's field, and the `within`s that it lies in. After damage, it has those so far.
fn follow(edit layout: Layout, path: FieldPath, edit windows: List<Window>) -> Place {
  path.follow(edit layout, (steps, reached) => {
    if reached.is_jumped_to() { windows.clear() }
    if reached.window is some(size) {
      windows.push(Window { steps, start: reached.start, end: reached.start + size })
    }
  })
}

fn find_value(edit layout: Layout, path: FieldPath) -> (Leaf, Room?) {
  var windows = List<Window>()
  place = follow(edit layout, path, edit windows)
  :value(encoding, _) = place.shape else fail Refusal.not_a_value
  span = layout.span_of(place) catch Problem(problem) {
    fail Damage { path: path.text(layout.description), problem }
  }

  field = Leaf { encoding, span }

  // In a damaged file, the nearest window may be cut short by another, or by the end of the file.
  // Only a value that has its own is held to the second, since it can't make the file grow.
  end = windows.map(window => window.end).min() else return (field, none)
  is_own = place.window is not none
  (field, Room { windows, end: if is_own { place.limit } else { end }, is_own })
}

// `file` is the one that `saving.open` returned for `path`.
pub fn Edit.apply(self, file: io.File, path: Path) {
  claim before io.File.write_at(_, at, bytes) {
    at == @field.span.start
      and (at + bytes.size <= @field.span.end
        or (@room is some(room) and at + bytes.size <= room.end))
  }

  claim before saving.save(_, saved_path, saved) {
    saved_path == path and saved == Draft { value: @patch }
  }

  claim if succeeds { saving.was_saved(file, path, Draft { value: @patch }) }
  claim never uses files except [saving.save]

  saving.save(file, path, Draft { value: @patch })
}
