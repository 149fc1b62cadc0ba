// Reads the text of a description. README.md has the syntax.
import scan
import ./checksums { Checksum }
import ./description { Arm, Description, Field, Length, Record, RecordId, Type, top_level }
import ./expressions { Edge, Expression, Landmark, Name, Operator, Selector, Value }
import ./numbers { ByteOrder }
import ./values { Encoding }

pub const name_bytes = ascii_set_where(c => c is 'a'..='z' | 'A'..='Z' | '0'..='9' | '_')

// Each operator or array adds a level to a field, and its levels have to fit the stack.
const max_levels = 1000

// A record may be used before it's defined, so its uses are checked at the end.
data RecordUse { record: RecordId, argument_count: Size, offset: Size }

type Parser {
  input: scan.Scanner,
  order: ByteOrder = :little,
  description: Description,
  defined: Set<RecordId> = Set(),
  record_uses: List<RecordUse> = [],
  levels: Size = 0,  // in the field that's being read
}

// The record that's being read, as far as it has been read.
data Scope {
  parameters: List<Text> = [],
  fields: List<Field> = [],
  reading: Reading = :layout,
  expectations: List<(Size, Size)> = [],  // each one's field, and its offset in the text
}

// An expectation may name later fields. So it's skimmed, and read again once its record has ended.
type Reading = layout | skimmed_expectation | expectation

pub fn parse(text: Str) -> Description fails scan.ParseError {
  var parser = Parser {
    input: scan.new(text.trim_prefix("\u{feff}"), scan.Comments { line: "#" }),
    description: Description { records: [Record { name: "" }], names: [] },
  }

  parser.whole_file() catch TooDeep(_) { fail parser.input.error("this nests too deeply") }
  parser.description
}

fn Parser.whole_file(edit self) {
  if @eat_keyword("endian") {
    start = @next_offset()
    @order = ByteOrder.from_name(@input.eat_word(name_bytes))
      else fail @input.error_at(start, "expected big or little")
  }

  var scope = Scope {}
  beginning = @input
  while @input.skip_to_token() is not none {
    start = @next_offset()
    if @eat_keyword("endian") {
      fail @input.error_at(start, "endian has to come first, and only once")
    }

    if @eat_keyword("record") { @record() } else { @field(edit scope) }
  }

  @read_expectations(edit scope, beginning)
  @description.records[top_level].fields = scope.fields
  for record_use in @record_uses { @check_use(record_use) }
}

fn Parser.check_use(self, record_use: RecordUse) {
  record = @description.records[record_use.record]
  if not @defined.has(record_use.record) {
    fail @input.error_at(record_use.offset, "there's no type named {record.name}")
  }

  if record_use.argument_count != record.parameter_count {
    expected = record.parameter_count.with_noun("argument")
    fail @input.error_at(record_use.offset, "{record.name} takes {expected}")
  }
}

fn Parser.record(edit self) {
  start = @next_offset()
  name = @word("a record's name")
  id = @record_id(name)
  if @defined.has(id) or built_in(name, @order) is not none or name == "choice" {
    fail @input.error_at(start, "there's already a type named {name}")
  }

  @defined.add(id)
  var scope = Scope {}
  if @input.eat_token("(") {
    loop {
      scope.parameters.push(@new_name(scope, "a parameter's name"))
      if not @input.eat_token(",") { break }
    }

    @input.expect_token(")")
  }

  @input.expect_token("\{")
  beginning = @input
  while not @input.eat_token("}") { @field(edit scope) }
  @read_expectations(edit scope, beginning)
  @description.records[id] = Record {
    name,
    parameter_count: scope.parameters.size,
    fields: scope.fields,
  }
}

fn Parser.field(edit self, edit scope: Scope) {
  name = @intern(@new_name(scope, "a field's name"))
  @input.expect_token(":")
  @levels = 0
  var field = Field { name, type: @type(scope) }
  loop {
    if field.jump is none and @eat_keyword("at") {
      field.jump = @expression(scope)
    } else if field.window is none and @eat_keyword("within") {
      field.window = @expression(scope)
    } else if field.condition is none and @eat_keyword("if") {
      field.condition = @expression(scope)
    } else {
      break
    }
  }

  @skim_expectation(edit scope, field.type)
  _ = @input.eat_token(",")
  scope.fields.push(field)
}

fn Parser.skim_expectation(edit self, edit scope: Scope, type: Type) {
  start = @next_offset()
  if not @eat_keyword("expect") { return }
  if type is not :value(:integer(..) | :bytes | :text, _) {
    fail @input.error_at(start, "only a fixed-size integer, bytes or text can have an expect")
  }

  scope.expectations.push((scope.fields.size, @input.offset()))
  scope.reading = :skimmed_expectation
  _ = @expression(scope)
  scope.reading = :layout

  end = @next_offset()
  if ["at", "within", "if", "expect"].any(keyword => @eat_keyword(keyword)) {
    fail @input.error_at(end, "expect has to come last, and only once")
  }
}

// Goes over the record that has just been read, from its beginning.
fn Parser.read_expectations(edit self, edit scope: Scope, take beginning: scan.Scanner) {
  ending = replace(edit @input, beginning)
  scope.reading = :expectation
  for (index, offset) in copy scope.expectations {
    while @input.offset() < offset { _ = @input.next() }
    @levels = 0
    scope.fields[index].expected = @expression(scope)
  }

  @input = ending
}

fn Parser.type(edit self, scope: Scope) -> Type {
  max_depth 100

  var type = @named_type(scope)
  while @input.eat_token("[") {
    @add_level()
    type = :array(type, @length(scope))
  }

  type
}

fn Parser.add_level(edit self) {
  if @levels == max_levels { fail TooDeep {} }
  @levels += 1
}

fn Parser.named_type(edit self, scope: Scope) -> Type {
  start = @next_offset()
  name = @word("a type")
  if name == "choice" { return @choice(scope) }

  arguments = @arguments(scope)
  if built_in(name, @order) is some((encoding, size)) {
    takes_size = encoding is :bytes | :text
    return match arguments {
      [] => :value(encoding, size.map(n => Expression.literal(:number(n))))
      [given] if takes_size => :value(encoding, given)
      else => fail @input.error_at(
        start,
        "{name} takes {if takes_size { "one size" } else { "no size" }}",
      )
    }
  }

  record = @record_id(name)
  @record_uses.push(RecordUse { record, argument_count: arguments.size, offset: start })
  :record(record, arguments)
}

// Returns the encoding of a built-in type such as u16be, and its size if the name gives one.
fn built_in(name: Str, usual_order: ByteOrder) -> (Encoding, Int?)? {
  match name {
    "varint" => return (:varint, none)
    "bytes" => return (:bytes, none)
    "text" => return (:text, none)
    "cstring" => return (:cstring, none)
    else => {}
  }

  order: ByteOrder = if name.ends_with("be") {
    :big
  } else if name.ends_with("le") {
    :little
  } else {
    usual_order
  }

  stem = name.strip_suffix("be") else name.strip_suffix("le") else name
  for size in 1..=8 {
    if stem == "u{8 * size}" { return (:integer(order, false), size) }
    if stem == "i{8 * size}" { return (:integer(order, true), size) }
    if stem == "f{8 * size}" and size is 4 | 8 { return (:float(order), size) }
  }

  none
}

// Reads what follows an array's opening bracket.
fn Parser.length(edit self, scope: Scope) -> Length {
  if @input.eat_token("]") { return :to_the_end }
  length: Length = if @eat_keyword("until") {
    var members = List<Name>()
    if not @input.eat_token("==") {
      loop {
        members.push(@intern(@word("a field's name or ==")))
        if not @input.eat_token(".") { break }
      }

      @input.expect_token("==")
    }

    :until(members, @expression(scope))
  } else {
    :counted(@expression(scope))
  }

  @input.expect_token("]")
  length
}

fn Parser.choice(edit self, scope: Scope) -> Type {
  selector = @expression(scope)
  @input.expect_token("\{")
  var arms = List<Arm>(), seen = List<Value>()
  loop {
    var labels = List<Value>()
    is_else = @eat_keyword("else")
    while not is_else and (labels.is_empty() or @input.eat_token(",")) {
      start = @next_offset()
      label = @literal() else fail @input.error("expected a number, a quoted text or else")
      if seen.has(label) { fail @input.error_at(start, "this case is already covered") }
      seen.push(label)
      labels.push(label)
    }

    @input.expect_token("=>")
    arms.push(Arm { labels, type: @type(scope) })
    _ = @input.eat_token(",")
    if @input.eat_token("}") { return :choice(selector, arms) }
    if is_else { fail @input.error("expected }, since else has to come last") }
  }
}

// Reads operands that are joined by operators above the given rank.
fn Parser.expression(edit self, scope: Scope, above: Int = 0) -> Expression {
  max_depth 200

  var left = @operand(scope)
  while @eat_operator(above) is some(operator) {
    @add_level()
    left = :binary(operator, left, @expression(scope, operator.rank))
  }

  left
}

fn Parser.eat_operator(edit self, above: Int) -> Operator? {
  before = @input
  for operator in Operator.all {
    is_word = operator.symbol[0].is_letter()
    if (if is_word { @eat_keyword(operator.symbol) } else { @input.eat_token(operator.symbol) }) {
      if operator.rank > above { return operator }
      break
    }
  }

  @input = before
  none
}

fn Parser.operand(edit self, scope: Scope) -> Expression {
  if @literal() is some(value) { return :literal(value) }
  if @input.eat_token("-") {
    return :binary(:minus, :literal(:number(0)), @expression(scope, Operator.times.rank))
  }

  if @input.eat_token("(") {
    inner = @expression(scope)
    @input.expect_token(")")
    return inner
  }

  start = @next_offset()
  if @input.eat("$") {
    landmark = Landmark.from_name(@input.eat_while(name_bytes))
      else fail @input.error_at(start, "expected $start, $here or $end")
    return :landmark(landmark)
  }

  name = @word("an expression")
  if @call(scope, name, start) is some(call) { return call }
  if scope.parameters.find(name) is some(index) { return :parameter(index) }
  index = @find_field(scope, name) else match scope.reading {
    :layout =>
      fail @input.error_at(start, "{name} isn't a parameter or an earlier field of this record")
    :skimmed_expectation => scope.fields.size
    :expectation =>
      fail @input.error_at(start, "{name} isn't a parameter or a field of this record")
  }

  :field(index, @selectors(scope))
}

// Reads the rest of a call, if this name begins one. With no parenthesis, it may be a field's name.
fn Parser.call(edit self, scope: Scope, name: Str, start: Size) -> Expression? {
  if @input.skip_to_token() != '(' { return none }
  if Checksum.from_name(name) is some(checksum) {
    [from, to] = @call_arguments(scope, name, start)
      else fail @input.error_at(start, "{name} takes two offsets")
    return :checksum(checksum, from, to)
  }

  edge = try Edge.from_name(name)
  [:field(index, selectors)] =
    @call_arguments(scope, name, start) else fail @input.error_at(start, "{name} takes one field")
  :edge(edge, index, selectors)
}

fn Parser.call_arguments(edit self, scope: Scope, name: Str, start: Size) -> List<Expression> {
  if scope.reading == :layout {
    fail @input.error_at(start, "{name}() is only allowed in an expect")
  }

  @add_level()
  @arguments(scope)
}

fn Parser.arguments(edit self, scope: Scope) -> List<Expression> {
  var arguments = List<Expression>()
  if @input.eat_token("(") {
    loop {
      arguments.push(@expression(scope))
      if not @input.eat_token(",") { break }
    }

    @input.expect_token(")")
  }

  arguments
}

fn Parser.selectors(edit self, scope: Scope) -> List<Selector> {
  var selectors = List<Selector>()
  loop {
    if @input.eat_token(".") {
      selectors.push(:member(@intern(@word("a field's name"))))
    } else if @input.eat_token("[") {
      selectors.push(:item(@expression(scope)))
      @input.expect_token("]")
    } else {
      return selectors
    }
  }
}

// Reads a number or a quoted text, if one comes next.
fn Parser.literal(edit self) -> Value? {
  start = @next_offset()
  if @input.eat("\"") {
    while not @input.eat("\"") {
      _ = @input.eat("\\")
      if @input.next() is none | some('\n') {
        fail @input.error_at(start, "this text isn't closed")
      }
    }

    quoted = @input.text_since(start).bytes
    return :quoted(
      values.unescape(quoted[1..quoted.size - 1])
        else fail @input.error_at(start, values.Misfit.bad_escape.message())
    )
  }

  if not (try @input.rest.trim_prefix("-").get(0)).is_digit() { return none }
  _ = @input.eat("-")
  @input.skip_while(name_bytes)
  :number(
    numbers.parse(@input.text_since(start))
      else fail @input.error_at(start, "this number is malformed or too large")
  )
}

// Keywords aren't reserved: one that's followed by a colon is a field's name.
fn Parser.eat_keyword(edit self, keyword: Str) -> Bool {
  var ahead = @input
  if not ahead.eat_keyword(keyword, name_bytes) or ahead.skip_to_token() == ':' { return false }
  @input = ahead
  true
}

fn Parser.next_offset(edit self) -> Size {
  _ = @input.skip_to_token()
  @input.offset()
}

fn Parser.word(edit self, expected: Str) -> Text {
  start = @next_offset()
  word = @input.eat_while(name_bytes)
  if word.is_empty() or word[0].is_digit() { fail @input.error_at(start, "expected {expected}") }
  word
}

fn Parser.new_name(edit self, scope: Scope, expected: Str) -> Text {
  start = @next_offset()
  name = @word(expected)
  if scope.parameters.has(name) or @find_field(scope, name) is not none {
    fail @input.error_at(start, "this record already uses the name {name}")
  }

  name
}

fn Parser.find_field(self, scope: Scope, name: Str) -> Size? {
  scope.fields.find_where(field => @description.name_text(field.name) == name)
}

fn Parser.intern(edit self, name: Str) -> Name {
  if @description.names.find(name) is some(index) { return Name(index) }
  @description.names.push(name)
  Name(@description.names.size - 1)
}

fn Parser.record_id(edit self, name: Str) -> RecordId {
  if @description.records.find_where(record => record.name == name) is some(id) { return id }
  @description.records.push(Record { name })
  @description.records.size - 1
}
