// Works out expressions, each for field `index` of a frame. Finding a field that one names takes
// the layout, and placing a field takes its expressions, so the two are one module.
part of layout

// All that decides which field an expression names: its record, the field that it's worked out for,
// and its steps.
data Reference {
  record: RecordId,
  arguments: List<i128>,
  start: Size,
  limit: Size,
  depth: Size,
  index: Size,
  earlier: Size,
  selectors: List<Selector>,
}

fn Layout.amount(edit self, edit frame: Frame, index: Size, expression: Expression) -> Size {
  number = @number(edit frame, index, expression)
  Size.of(number) else fail Problem.impossible_amount(number)
}

fn Layout.number(edit self, edit frame: Frame, index: Size, expression: Expression) -> i128
    fails Problem | io.Error {
  if expression is :literal(:number(number)) { return number }
  :number(number) = @evaluate(edit frame, index, expression) else fail Problem.not_a_number
  number
}

pub fn Layout.evaluate(edit self, edit frame: Frame, index: Size, expression: Expression) -> Value
    fails Problem | io.Error {
  match expression {
    :literal(value) => value
    :parameter(position) => :number(frame.arguments[position])
    :landmark(:start) => :number(frame.starts[0])
    :landmark(:here) => :number(@start_of(edit frame, index))
    :landmark(:end) => :number(frame.limit)
    :field(earlier, selectors) => @read_reference(
      edit frame,
      index,
      earlier,
      selectors,
    ) catch Problem(cause) {
      fail cause.blame(@field_name(frame, earlier))
    }
    :edge(edge, named, selectors) => :number(@edge_of(edit frame, index, edge, named, selectors))
    :checksum(checksum, from, to) => :number(@checksum_of(edit frame, index, checksum, from, to))
    :binary(operator, left, right) if operator is :equal | :unequal => {
      a = @evaluate(edit frame, index, left)
      b = @evaluate(edit frame, index, right)
      :number(truth(a.matches(b) == (operator is :equal)))
    }
    :binary(operator, left, right) => {
      a = @number(edit frame, index, left)
      if (operator is :both and a == 0) or (operator is :either and a != 0) {
        return :number(truth(a != 0))
      }

      b = @number(edit frame, index, right)
      :number(operator.apply(a, b) else fail Problem.no_answer(operator.symbol))
    }
  }
}

fn Layout.edge_of(
  edit self,
  edit frame: Frame,
  index: Size,
  edge: Edge,
  named: Size,
  selectors: [Selector],
) -> Size {
  {
    place = @referenced_place(edit frame, index, named, selectors)
    if edge == :start { place.start } else { @end_of(place) }
  } catch Problem(cause) {
    fail cause.blame(@field_name(frame, named))
  }
}

fn Layout.checksum_of(
  edit self,
  edit frame: Frame,
  index: Size,
  checksum: Checksum,
  from: Expression,
  to: Expression,
) -> i128 {
  start = @number(edit frame, index, from)
  end = @number(edit frame, index, to)
  range = @source.range(start, end) else fail Problem.bad_range(start, end)
  own = @field(edit frame, index) else fail Problem.no_member(@field_name(frame, index))
  @observe_checksum(checksum, range, blank: @span_of(own))
}

// Returns the value that an `until` compares. Its members may be jumps, so this is a reference too.
fn Layout.read_members(edit self, item: Place, members: [Name]) -> Value {
  [name, ..] = members else return @value_of(item)
  var frame = item.frame() else fail @no_member(name)
  index = @description.records[frame.record].find(name) else fail @no_member(name)
  @read_reference(edit frame, index, index, members[1..].map(below => Selector.member(below)))
}

fn Layout.read_reference(
  edit self,
  edit frame: Frame,
  index: Size,
  earlier: Size,
  selectors: [Selector],
) -> Value {
  place = @referenced_place(edit frame, index, earlier, selectors)
  @observe_field(edit frame, index, earlier, selectors, place)
  @value_of(place)
}

fn Layout.referenced_place(
  edit self,
  edit frame: Frame,
  index: Size,
  earlier: Size,
  selectors: [Selector],
) -> Place {
  if not @referenced.is_empty()
      and @referenced.get(frame.reference(index, earlier, selectors)) is some(known) {
    return known
  }

  mark = @referenced.begin()
  place = @find_referenced(edit frame, index, earlier, selectors) catch e {
    @referenced.end()
    fail match e {
      TooDeep(_) => Problem.too_deep
      Problem(problem) => problem
      io.Error(error) => fail error
    }
  }

  if @referenced.is_costly(mark) {
    @referenced.add(mark, frame.reference(index, earlier, selectors), place)
  }

  @referenced.end()
  place
}

fn Frame.reference(self, index: Size, earlier: Size, selectors: [Selector]) -> Reference {
  Reference {
    record: @record,
    arguments: @arguments,
    start: @starts[0],
    limit: @limit,
    depth: @depth,
    index,
    earlier,
    selectors,
  }
}

// A jump starts the count of nesting afresh, so a layout may only follow one by way of this.
fn Layout.find_referenced(
  edit self,
  edit frame: Frame,
  index: Size,
  earlier: Size,
  selectors: [Selector],
) -> Place {
  max_depth max_references

  var place = @field(edit frame, earlier) else fail Problem.no_member(@field_name(frame, earlier))
  for selector in selectors {
    place = match selector {
      :member(name) => @member(place, name)
      :item(position) => @item(place, @number(edit frame, index, position))
    }
  }

  place
}

fn Layout.value_of(edit self, place: Place) -> Value {
  :value(encoding, _) = place.shape else fail Problem.not_comparable
  @value_in(encoding, @span_of(place))
}

pub fn Layout.value_in(edit self, encoding: Encoding, whole: Span) -> Value
    fails Problem | io.Error {
  if whole.size() > values.max_held_size { fail Problem.too_long(whole.size()) }
  @observe_value(whole)
  span = values.content(edit @source, encoding, whole)
  if encoding is :text { return :text(@source.bytes(span)) }
  if not encoding.is_number() { return :bytes(@source.bytes(span)) }
  number = @source.with_bytes(span, bytes => values.whole_number(encoding, bytes))
  :number(number else fail Problem.not_comparable)
}
