// Finds the expectations that an edit would break, without working out a checksum that it can't
// affect.
import io
import ./expectations { judge, work_out }
import ./expressions { Expression }
import ./layout { Layout }
import ./side_by_side { Walks }
import ./source { Draft, Span }
import ./walker { Leaf }

// Returns the path of the first field whose expectation is met before a draft, and not after it.
// The draft mustn't disturb any field, so that both walks meet the same ones.
pub fn first_broken(edit before: Layout, draft: Draft) -> Text? fails io.Error {
  var after = before.after(draft), walks = Walks(before, after)
  loop {
    (old_next, new_next) = walks.next(edit before, edit after)
    :field(was) = try old_next else continue
    :field(now) = try new_next else continue
    if was.leaf is some(old_leaf) and now.leaf is some(new_leaf) {
      if is_broken(edit before, edit after, edit walks, old_leaf, new_leaf) {
        return walks.before.path.text(before.description)
      }

      continue
    }

    traits = before.traits(was.place.shape)
    if not traits.has_expectations or not after.traits(now.place.shape).has_expectations {
      continue
    }

    // An expectation that looks outside its record may break though the record's bytes stay.
    if not traits.looks_outside and walks.pass_clear(before, after, was.place, now.place) {
      continue
    }

    if walks.follow(before, was, now) {
      walks.enter(edit before, edit after, was, now, every_item: traits.looks_outside)
    }
  }
}

fn is_broken(
  edit before: Layout,
  edit after: Layout,
  edit walks: Walks,
  was: Leaf,
  now: Leaf,
) -> Bool {
  description = before.description
  expression = walks.before.expectation(description) else return false
  new_expression = walks.after.expectation(description) else return false
  is_affected = was != now
    or expression != new_expression
    or after.source.differs(edit before.source, was.span)
    or may_differ(edit before, edit after, edit walks, expression, was.span)

  is_affected
    and judge(edit before, edit walks.before, was) is :met
    and judge(edit after, edit walks.after, now) is not :met
}

// Whether the edit may change the value of an expression, for the field that has the bytes `own`.
fn may_differ(
  edit before: Layout,
  edit after: Layout,
  edit walks: Walks,
  expression: Expression,
  own: Span,
) -> Bool fails io.Error {
  if not expression.has_checksum() {
    return work_out(edit before, edit walks.before.frame(), walks.before.index(), expression)
      != work_out(edit after, edit walks.after.frame(), walks.after.index(), expression)
  }

  // A checksum that picks an item has to be worked out, to learn which.
  :binary(_, first, second) | :checksum(_, first, second) = expression else return true
  if may_differ(edit before, edit after, edit walks, first, own)
      or may_differ(edit before, edit after, edit walks, second, own) {
    return true
  }

  if expression is :binary(..) { return false }
  index = walks.before.index()
  edit frame = walks.before.frame()
  some(:number(start)) = work_out(edit before, edit frame, index, first) else return false
  some(:number(end)) = work_out(edit before, edit frame, index, second) else return false
  range = before.source.range(start, end) else return false
  (head, _, tail) = range.split(own)
  after.source.differs(edit before.source, head) or after.source.differs(edit before.source, tail)
}
