// Walks a file as it is and as it would be, a step of each at a time. The caller compares what they
// meet. This keeps the two together, and knows what they can leave out.
import io
import ./field_path { FieldPath }
import ./layout { Layout, Place }
import ./problem { Problem }
import ./walker { Event, Thing, Visit, Walker }
import ./ways { Ways, max_retries }

// Each method is given both layouts, or what was last met in each: `was` before, and `now` after.
pub type Walks {
  pub before: Walker,
  pub after: Walker,
  ways: Ways = Ways(1, max_retries),
  variants: Map<(Thing?, Bool), ()> = Map(),
}

pub fn Walks.new(before: Layout, after: Layout) -> Walks {
  Walks {
    before: Walker(FieldPath(), before.whole_file()),
    after: Walker(FieldPath(), after.whole_file()),
  }
}

// This is inline, since copying both events out of a call slows an unforced `set` by about 4%.
pub inline fn Walks.next(edit self, edit before: Layout, edit after: Layout) -> (Event?, Event?)
    fails io.Error {
  was = @before.next(edit before)
  now = @after.next(edit after)
  if was is some(:damage(problem, ..)) and now is some(:damage(new_problem, ..)) {
    @meet(problem, new_problem)
  }

  (was, now)
}

// Notes damage that both layouts have, which may be a loop in either.
fn Walks.meet(edit self, was: Problem, now: Problem) {
  variant = @variant(@before.looped_to(was), @after.looped_to(now), holds_resized: false)
  if was is :loops(_) {
    @ways.meet(@before, was, variant)
  } else {
    @ways.meet(@after, now, variant)
  }
}

// Numbers the comparisons that one thing may need. Two ways to it can lead to different things
// after the change, and only the way to the edited field may resize that.
fn Walks.variant(edit self, was: Thing?, take now: Thing?, holds_resized: Bool) -> Size {
  if was == now and not holds_resized { return 0 }
  1 + @variants.position_or_insert((now, holds_resized), ())
}

// Passes over a field that's *clear*: it's laid out from the same bytes in both files, since it
// reads none outside its room. Returns false for any other.
pub fn Walks.pass_clear(edit self, before: Layout, after: Layout, was: Place, now: Place) -> Bool {
  is_clear = was.limit <= (after.source.next_change(before.source, was.start) else was.limit)
    and was == now
    and not after.traits(was.shape).has_jumps

  // The items after a clear one are clear too.
  if is_clear and @before.items() is not none and @before.items() == @after.items() {
    @before.leave_array()
    @after.leave_array()
  }

  is_clear
}

// Whether to enter a record or an array, as `Ways.follow` decides. A way that `holds_edited` is
// always followed. `resizes` says whether the edited value changes its size.
pub fn Walks.follow(
  edit self,
  before: Layout,
  was: Visit,
  now: Visit,
  holds_edited: Bool = false,
  resizes: Bool = false,
) -> Bool {
  variant = @variant(was.thing(), now.thing(), resizes and holds_edited)
  if not @ways.follow(before, @before, was, variant, is_needed: holds_edited) { return false }

  // A record that changes its type also changes which jumps below it are loops.
  if was.jump is some(jump) and now.jump != jump { @ways.doubt(jump) }
  true
}

pub fn Walks.is_complete(self) -> Bool { @ways.is_complete() }

// Goes into a record or an array in both files. Unless it's told to visit `every_item`, it leaves
// out those at the start that are laid out alike.
pub fn Walks.enter(
  edit self,
  edit before: Layout,
  edit after: Layout,
  was: Visit,
  now: Visit,
  every_item: Bool = false,
) fails io.Error {
  skip_items_before = if every_item {
    0
  } else {
    same_items_end(before, after, was.place, now.place)
  }

  @before.enter(edit before, was, skip_items_before)
  @after.enter(edit after, now, skip_items_before)
}

// Returns the offset up to which an array's items are laid out alike in both files, or else 0.
fn same_items_end(before: Layout, after: Layout, was: Place, now: Place) -> Size {
  :array(item, _) = was.shape else return 0
  traits = after.traits(item)
  is_alike = was.shape == now.shape
    and not traits.has_jumps
    and (was.limit == now.limit or not (traits.varies or traits.uses_end))
  if is_alike { after.source.next_change(before.source, was.start) else 0 } else { 0 }
}
