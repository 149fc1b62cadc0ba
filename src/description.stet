// A description of a file format, once it has been parsed. An expression only sees its record's
// parameters and fields, so a record can be laid out without knowing what encloses it.
import ./expressions { Expression, Name, Value }
import ./values { Encoding }

// An index into a description's records.
pub type RecordId = Size

// The fields that are outside any record make up this one.
pub const top_level: RecordId = 0

pub data Description { records: List<Record>, names: List<Text> }
pub data Record { name: Text, parameter_count: Size = 0, fields: List<Field> = [] }

pub data Field {
  name: Name,
  type: Type,
  condition: Expression? = none,  // `if`: the field is absent when this is 0
  jump: Expression? = none,       // `at`: it lies at this offset, and takes no room in its record
  window: Expression? = none,     // `within`: it takes this many bytes, whatever it holds
  expected: Expression? = none,   // `expect`: what it should equal, which the layout never asks
}

pub type Type =
  | value(Encoding, size: Expression?)
  | record(RecordId, arguments: List<Expression>)
  | array(item: Type, length: Length)
  | choice(selector: Expression, arms: List<Arm>)

// An arm with no labels is the `else`.
pub data Arm { labels: List<Value>, type: Type }

pub type Length = counted(Expression) | to_the_end | until(members: List<Name>, last: Expression)

pub fn Description.name_text(self, name: Name) -> Str { @names[Int(name)] }

pub fn Description.expectation(self, record: RecordId, index: Size) -> read Expression? {
  try @records[record].fields[index].expected
}

// A record's index for a field.
pub fn Record.find(self, name: Name) -> Size? { @fields.find_where(field => field.name == name) }
