// Finds the expectations that an edit would break, without working out a checksum that it can't
// affect.
import io
import ./expectations { judge, work_out }
import ./expressions { Expression }
import ./field_path { FieldPath }
import ./impact { Variants }
import ./layout { Layout }
import ./source { Draft, Span }
import ./walker { Leaf, Walker }
import ./ways { Ways }

// One walk of the file as it is, and one of it as it would be.
type Walks { before: Walker, after: Walker }

// Returns the path of the first field whose expectation is met before a draft, and not after it.
// The draft mustn't disturb any field, so that both walks meet the same ones.
pub fn first_broken(edit before: Layout, draft: Draft) -> Text? fails io.Error {
  var after = before.after(draft)
  var walks = Walks {
    before: Walker(FieldPath(), before.whole_file()),
    after: Walker(FieldPath(), after.whole_file()),
  }

  var ways = Ways(1, impact.retries), variants = Variants {}
  loop {
    events = (try walks.before.next(edit before), try walks.after.next(edit after))
    if events is (:damage(problem, ..), :damage(new_problem, ..)) {
      variants.meet(edit ways, walks.before, problem, walks.after, new_problem)
    }

    (:field(was), :field(now)) = events else continue
    traits = before.traits(was.place.shape)
    if was.leaf is some(old_leaf) and now.leaf is some(new_leaf) {
      if walks.is_broken(edit before, edit after, old_leaf, new_leaf) {
        return walks.before.path.text(before.description)
      }
    } else if not traits.has_expectations or not after.traits(now.place.shape).has_expectations {
      continue
    } else if not traits.looks_outside and impact.is_clear(before, after, was.place, now.place) {
      impact.leave_clear_items(edit walks.before, edit walks.after)
    } else if ways.follow(before, walks.before, was, variants.of(was.thing(), now.thing(), false)) {
      if was.jump is some(jump) and now.jump != jump { ways.doubt(jump) }
      from_offset = if traits.looks_outside {
        0
      } else {
        impact.same_items_end(before, after, was.place, now.place)
      }

      walks.before.enter(edit before, was, from_offset)
      walks.after.enter(edit after, now, from_offset)
    }
  }
}

fn Walks.is_broken(
  edit self,
  edit before: Layout,
  edit after: Layout,
  was: Leaf,
  now: Leaf,
) -> Bool {
  description = before.description
  expression = @before.expectation(description) else return false
  new_expression = @after.expectation(description) else return false
  is_affected = was != now
    or expression != new_expression
    or after.source.differs(edit before.source, was.span)
    or @may_differ(edit before, edit after, expression, was.span)

  is_affected
    and judge(edit before, edit @before, was) is :met
    and judge(edit after, edit @after, now) is not :met
}

// Whether the edit may change the value of an expression, for the field that has the bytes `own`.
fn Walks.may_differ(
  edit self,
  edit before: Layout,
  edit after: Layout,
  expression: Expression,
  own: Span,
) -> Bool fails io.Error {
  if not expression.has_checksum() {
    return work_out(edit before, edit @before.frame(), @before.index(), expression)
      != work_out(edit after, edit @after.frame(), @after.index(), expression)
  }

  // A checksum that picks an item has to be worked out, to learn which.
  :binary(_, first, second) | :checksum(_, first, second) = expression else return true
  if @may_differ(edit before, edit after, first, own)
      or @may_differ(edit before, edit after, second, own) {
    return true
  }

  if expression is :binary(..) { return false }
  index = @before.index()
  edit frame = @before.frame()
  some(:number(start)) = work_out(edit before, edit frame, index, first) else return false
  some(:number(end)) = work_out(edit before, edit frame, index, second) else return false
  range = before.source.range(start, end) else return false
  (head, _, tail) = range.split(own)
  after.source.differs(edit before.source, head) or after.source.differs(edit before.source, tail)
}
