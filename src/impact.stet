// Finds out whether a patch would disturb other fields, by laying out the file with and without
// it, side by side. It isn't enough to ask whether the description mentions the edited field,
// since a jump can lay any other field over the same bytes. For that reason too, it takes a walk to
// learn that some bytes are free.
import io
import ./description { Description }
import ./field_path { Damage, FieldPath }
import ./layout { Layout, Stated }
import ./problem { Problem }
import ./side_by_side { Walks }
import ./source { Draft, Patch, Span }
import ./values
import ./walker { Event, Visit, Walker, owns }
import ./ways { Ways, max_retries }

pub type Change =
  | moves(from: Size, to: Size)
  | resizes
  | appears
  | disappears
  | gives_way(to: Text)
  | breaks(Problem)
  | is_misread
  | is_unknown

pub data Disturbance { path: Text, change: Change }

pub fn Disturbance.message(self) -> Text {
  match @change {
    :moves(from, to) => "{@path} would move from 0x{from.hex(1)} to 0x{to.hex(1)}"
    :resizes => "{@path} would be resized"
    :appears => "{@path} would appear"
    :disappears => "{@path} would disappear"
    :gives_way(to) => "{to} would come in place of {@path}"
    :breaks(problem) => "{@path} would be damaged ({problem.message()})"
    :is_misread => "{@path} would change its own type, and read back as another value"
    :is_unknown => "{@path} might be disturbed, and loops lead there in too many ways to check"
  }
}

// `unchecked` is the first damage that hides fields which the patch might disturb.
pub type Verdict = disturbs(Disturbance) | harmless(unchecked: Damage?)

// Looks for the first field that the patch disturbs. Only the edited one may change its size, and
// only to that of its new value, which it has to read back as. `resizes` says whether it does.
pub fn assess(
  edit before: Layout,
  edited: FieldPath,
  patch: Patch,
  resizes: Bool = false,
) -> Verdict fails io.Error {
  claim if succeeds and result is :harmless(_) { has_compared_every_step() }

  var after = before.after(Draft { value: patch })
  compare_layouts(edit before, edit after, edited, patch.bytes, resizes)
}

// Like `assess`, for any number of patches that keep their sizes.
pub fn assess_all(edit before: Layout, mends: [Patch]) -> Verdict fails io.Error {
  claim if succeeds and result is :harmless(_) { has_compared_every_step() }

  var after = before.after(Draft { mends })

  // No value has the empty path.
  compare_layouts(edit before, edit after, FieldPath(), [], resizes: false)
}

// Both walks ended together, and each step before that was compared. What the walks may skip is
// only tested.
spec fn has_compared_every_step() -> Bool {
  last Walker.next returned none
    and Walker.next.calls.size == 2 * (compare.calls.size + 1)
    and every compare returned change { change is none }
}

fn compare_layouts(
  edit before: Layout,
  edit after: Layout,
  edited: FieldPath,
  edited_bytes: [u8],
  resizes: Bool,
) -> Verdict fails io.Error {
  claim if succeeds and result is :harmless(_) { has_compared_every_step() }

  description = before.description
  var walks = Walks(before, after), unchecked: Damage? = none
  loop {
    (old_next, new_next) = walks.next(edit before, edit after)
    old_event = old_next else {
      if new_next is none { return :harmless(unchecked) }
      return disturbs(description, walks.after, :appears)
    }

    new_event = new_next else return disturbs(description, walks.before, :disappears)
    if not walks.after.is_still_beside(walks.before) {
      return disturbs(description, walks.before, :gives_way(walks.after.path.text(description)))
    }

    new_bytes: [u8]? = if walks.before.path == edited { edited_bytes } else { none }
    if compare(old_event, new_event, new_bytes) is some(change) {
      return disturbs(description, walks.before, change)
    }

    // If the patch changes the problem, it has changed something that isn't stated.
    if unchecked is none
        and old_event is :damage(problem, ..)
        and new_event is :damage(new_problem, ..)
        and (problem != new_problem or walks.before.hides_fields(edit before, problem)) {
      unchecked = walks.before.damage(before, problem)
    }

    :field(was) = old_event else continue
    :field(now) = new_event else continue
    if walks.pass_clear(before, after, was.place, now.place) or was.leaf is not none { continue }

    holds_edited = was.jump is not none and edited.starts_with(walks.before.path)
    if walks.follow(before, was, now, holds_edited, resizes) {
      walks.enter(edit before, edit after, was, now)
    } else if not walks.is_complete() {
      return disturbs(description, walks.before, :is_unknown)
    }
  }
}

fn disturbs(description: Description, walker: Walker, take change: Change) -> Verdict {
  :disturbs(Disturbance { path: walker.path.text(description), change })
}

// `new_bytes` are given for the edited field, which has to take just that many.
spec fn stays_put(a: Visit, b: Visit, new_bytes: [u8]?) -> Bool {
  keeps_count = if (a.place.shape, b.place.shape)
      is (:array(_, :exactly(m)), :array(_, :exactly(n))) {
    m == n
  } else {
    true
  }

  keeps_size = if a.leaf is some(leaf) {
    b.leaf?.span.size() == (new_bytes?.size else leaf.span.size())
  } else {
    b.leaf is none
  }

  a.place.start == b.place.start and a.place.window == b.place.window and keeps_count and keeps_size
}

// Compares what the two layouts have at one path. What's damaged in both can still be disturbed.
fn compare(before: Event, after: Event, new_bytes: [u8]?) -> Change? {
  claim if result is none {
    (before is :damage(_, was, _) and after is :damage(_, now, _) and was == now)
      or (before is :field(a) and after is :field(b) and stays_put(a, b, new_bytes))
  }

  claim if before == after and new_bytes is none { result is none }

  match (before, after) {
    (:damage(_, a, _), :damage(problem, b, _)) => compare_damaged(a, b, problem)
    (:damage(..), :field(_)) => :appears
    (:field(_), :damage(problem, ..)) => :breaks(problem)
    (:field(a), :field(b)) => if a.place.start != b.place.start {
      :moves(a.place.start, b.place.start)
    } else if is_resized(a, b, new_bytes?.size) {
      :resizes
    } else if (a.leaf, b.leaf, new_bytes) is (some(x), some(y), some(bytes))
        and not values.reads_alike(x.encoding, y.encoding, bytes) {
      :is_misread
    } else {
      none
    }
  }
}

fn compare_damaged(a: Stated, b: Stated, new_problem: Problem) -> Change? {
  if a == b { return none }
  if a.start == b.start { return :resizes }
  if (a.start, b.start) is (some(x), some(y))
      and (Size.of(x), Size.of(y)) is (some(from), some(to)) {
    return :moves(from, to)
  }

  :breaks(new_problem)
}

// A record or an array that's resized in any other way has a part that's disturbed.
fn is_resized(a: Visit, b: Visit, new_size: Size?) -> Bool {
  if a.place.window != b.place.window { return true }
  if a.place.shape is :array(_, :exactly(m))
      and b.place.shape is :array(_, :exactly(n))
      and m != n {
    return true
  }

  if a.leaf is some(x) and b.leaf is some(y) {
    return y.span.size() != (new_size else x.span.size())
  }

  a.leaf != b.leaf
}

// Whether the value at `edited` may grow over these bytes, as they're in the file and belong to no
// field. A damaged field has all its room, unless it contains that value.
pub fn is_free(edit layout: Layout, edited: FieldPath, span: Span) -> Bool fails io.Error {
  // They're only free if the walk meets no value that has one of them. What it may skip is only
  // tested.
  claim if succeeds and result {
    span.end <= old layout.source.size
      and last Walker.next returned none
      and every Walker.next returned event {
        every at in span.start..span.end { not owns(event, at) }
      }
  }

  claim if succeeds and not result and span.end <= old layout.source.size {
    last Walker.next returned some(event) and match event {
      :field(visit) => if visit.leaf is some(leaf) {
        leaf.span.overlaps(span)
      } else {
        last Ways.is_complete returned false
      }
      :damage(_, _, room) => room is some(had) and had.overlaps(span)
    }
  }

  if span.end > layout.source.size { return false }

  // Damage may contain the value on one way, but not on two.
  var walker = Walker(FieldPath(), layout.whole_file()), ways = Ways(2, max_retries)
  while walker.next(edit layout) is some(event) {
    if event is :damage(problem, ..) { ways.meet(walker, problem) }
    if event is :damage(_, _, some(room))
        and room.overlaps(span)
        and not edited.starts_with(walker.path) {
      return false
    }

    :field(visit) = event else continue
    has_jumps = layout.traits(visit.place.shape).has_jumps
    if not has_jumps and visit.place.start >= span.end {
      // The items after it are past the span too.
      if walker.items() is not none { walker.leave_array() }
    } else if visit.leaf is some(leaf) {
      if leaf.span.overlaps(span) { return false }
    } else if ways.follow(layout, walker, visit) {
      walker.enter(edit layout, visit, skip_items_before: if has_jumps { 0 } else { span.start })
    } else if not ways.is_complete() {
      return false
    }
  }

  true
}
