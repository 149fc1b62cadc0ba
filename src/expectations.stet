// Finds the fields that have expectations, and judges them.
import io
import ./expressions { Expression, Value }
import ./field_path { FieldPath }
import ./layout { Frame, Layout }
import ./problem { Problem }
import ./source { Source }
import ./walker { Leaf, Visit, Walker }
import ./ways { Ways, max_retries }

pub type Finding = field(Leaf) | damage(Problem)

// Meets each field with an expectation, and all damage, in the description's order. What several
// jumps lead to is only met on the first way there.
pub type Search { pub walker: Walker, ways: Ways = Ways(1, max_retries) }

pub fn Search.new(edit layout: Layout, path: FieldPath) -> Search {
  Search { walker: Walker.at(edit layout, path) }
}

pub fn Search.next(edit self, edit layout: Layout) -> Finding? fails io.Error {
  loop {
    match try @walker.next(edit layout) {
      :damage(problem, ..) => if @ways.meet(@walker, problem) { return :damage(problem) }
      :field(visit) => if visit.leaf is some(leaf) {
        if @walker.expectation(layout.description) is not none and not @ways.is_met_again(@walker) {
          return :field(leaf)
        }
      } else if @ways.follow(layout, @walker, visit) {
        @enter(edit layout, visit)
      }
    }
  }
}

fn Search.enter(edit self, edit layout: Layout, visit: Visit) {
  place = visit.place
  if visit.jump is not none and place.shape is :array(..) { @ways.share_array(place) }

  // Measuring solid items is enough to find their damage.
  traits = layout.traits(place.shape)
  can_skip = traits.is_solid() and not traits.has_expectations
  @walker.enter(
    edit layout,
    visit,
    skip_items_before: if can_skip { layout.source.size } else { 0 },
  )
}

// Works out what a field should hold. It has to have an expectation.
pub fn expected_value(edit layout: Layout, edit frame: Frame, index: Size) -> Value
    fails Problem | io.Error {
  description = layout.description
  expression =
    description.expectation(frame.record, index) else panic("the field has an expectation")
  layout.evaluate(edit frame, index, expression)
}

pub type Judgment = met | unmet(expected: Value) | unworkable(Problem)

// Judges the field that was just visited, which has an expectation.
pub fn judge(edit layout: Layout, edit walker: Walker, leaf: Leaf) -> Judgment fails io.Error {
  {
    held = layout.value_in(leaf.encoding, leaf.span)
    expected = expected_value(edit layout, edit walker.frame(), walker.index())
    if held.matches(expected) { Judgment.met } else { Judgment.unmet(expected) }
  } catch Problem(problem) {
    :unworkable(:unworkable(problem))
  }
}

// Whether the field that was just visited would meet its expectation with its original bytes back
// in its place. It has to meet it with the bytes that it has now.
pub fn was_right(edit mended: Layout, edit original: Source, walker: Walker, leaf: Leaf) -> Bool
    fails io.Error {
  description = mended.description
  expression = walker.expectation(description) else panic("the field has an expectation")
  if expression.is_constant() { return false }

  // A checksum leaves out its own field, so it only needs redoing if that decides its range.
  (frame, index) = walker.member()
  var before = copy frame, after = frame
  operands = if expression.has_checksum() {
    some(operands_of(edit mended, edit before, index, expression))
  } else {
    none
  }

  held = mended.source.bytes(leaf.span)
  mended.pretend(leaf.span.start, original.bytes(leaf.span))
  is_met = (operands is none or operands != operands_of(edit mended, edit after, index, expression))
    and work_out(edit mended, edit after, index, expression) is some(expected)
    and (mended.value_in(leaf.encoding, leaf.span).matches(expected) catch Problem(_) { false })
  mended.pretend(leaf.span.start, held)
  is_met
}

// Works out the largest parts of an expression that have no checksum in them.
fn operands_of(
  edit layout: Layout,
  edit frame: Frame,
  index: Size,
  expression: Expression,
) -> List<Value?> fails io.Error {
  if expression.has_checksum()
      and expression is :binary(_, first, second) | :checksum(_, first, second) {
    return operands_of(edit layout, edit frame, index, first)
      + operands_of(edit layout, edit frame, index, second)
  }

  [work_out(edit layout, edit frame, index, expression)]
}

// Returns none if it can't be worked out.
pub fn work_out(
  edit layout: Layout,
  edit frame: Frame,
  index: Size,
  expression: Expression,
) -> Value? {
  some(layout.evaluate(edit frame, index, expression)) catch Problem(_) { none }
}
