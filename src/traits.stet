// What can be told about a type from the description alone. Every shortcut rests on these.
import ./description { Description, Field, Type }

pub data Traits {
  // Its size may depend on the file's bytes, or on where it lies. If not, an array of it can be
  // crossed by multiplying.
  varies: Bool = false,
  // It may reach outside its own bytes. If not, nothing outside them affects its layout.
  has_jumps: Bool = false,
  // It may have a `within`, whose bytes needn't all belong to a value.
  has_windows: Bool = false,
}

pub const varying = Traits { varies: true }

pub fn Traits.join(self, other: Traits) -> Traits {
  Traits {
    varies: @varies or other.varies,
    has_jumps: @has_jumps or other.has_jumps,
    has_windows: @has_windows or other.has_windows,
  }
}

// Whether each of its bytes belongs to exactly one of its values, and no others do.
pub fn Traits.is_solid(self) -> Bool { not @has_jumps and not @has_windows }

// Returns the traits of each record. Records may contain each other, so this repeats until it
// learns nothing new.
pub fn of_records(description: Description) -> List<Traits> {
  var known = List.filled(description.records.size, Traits {})
  loop {
    next = description.records.map(record => {
      var traits = Traits {}
      for field in record.fields { traits = traits.join(of_field(field, known)) }
      traits
    })

    if next == known { return known }
    known = next
  }
}

fn of_field(field: Field, records: [Traits]) -> Traits {
  var traits = of_type(field.type, records)
  if field.window is some(size) {
    traits.has_windows = true
    traits.varies = not size.is_constant()
  }

  if field.condition is some(condition) and not condition.is_constant() { traits.varies = true }
  if field.jump is not none {
    traits.has_jumps = true
    traits.varies = false  // It takes no room in its record.
  }

  traits
}

fn of_type(type: Type, records: [Traits]) -> Traits {
  match type {
    :value(_, some(size)) => Traits { varies: not size.is_constant() }
    :value(_, none) => varying
    :record(id, arguments) =>
      records[id].join(Traits { varies: not arguments.all(argument => argument.is_constant()) })
    :array(item, :counted(count)) if count.is_constant() => of_type(item, records)
    :array(item, _) => of_type(item, records).join(varying)
    :choice(selector, arms) => {
      var traits = Traits { varies: not selector.is_constant() }
      for arm in arms { traits = traits.join(of_type(arm.type, records)) }
      traits
    }
  }
}
