// What can be told about a type from the description alone. Every shortcut rests on these.
import ./description { Description, Field, Type }

pub data Traits {
  // Its size may depend on the file's bytes, or on where it lies. If not, an array of it can be
  // crossed by multiplying.
  varies: Bool = false,
  // It may reach outside its own bytes. If not, nothing outside them affects its layout.
  has_jumps: Bool = false,
  // It may have a `within`, whose bytes needn't all belong to a value.
  has_windows: Bool = false,
  // What's inside it may depend on where its room ends, by `$end`, even if its size doesn't.
  uses_end: Bool = false,
  // Some field in it, or behind its jumps, may have an `expect`.
  has_expectations: Bool = false,
  // One of those may depend on what's outside its record's bytes, even without a jump.
  looks_outside: Bool = false,
}

pub const varying = Traits { varies: true }

pub fn Traits.join(self, other: Traits) -> Traits {
  Traits {
    varies: @varies or other.varies,
    has_jumps: @has_jumps or other.has_jumps,
    has_windows: @has_windows or other.has_windows,
    uses_end: @uses_end or other.uses_end,
    has_expectations: @has_expectations or other.has_expectations,
    looks_outside: @looks_outside or other.looks_outside,
  }
}

// Whether each of its bytes belongs to exactly one of its values, and no others do.
pub fn Traits.is_solid(self) -> Bool { not @has_jumps and not @has_windows }

// Returns the traits of each record. Records may contain each other, so this repeats until it
// learns nothing new.
pub fn of_records(description: Description) -> List<Traits> {
  var known = List.filled(description.records.size, Traits {})
  loop {
    next = description.records.map(record => {
      var traits = Traits {}
      for field in record.fields { traits = traits.join(of_field(field, known)) }
      traits
    })

    if next == known { return known }
    known = next
  }
}

fn of_field(field: Field, records: [Traits]) -> Traits {
  var traits = of_type(field.type, records)
  if field.window is some(size) {
    traits.has_windows = true
    traits.varies = not size.is_constant()
    traits.uses_end = false  // To the records inside it, `$end` is the window's.
  }

  traits.uses_end = traits.uses_end
    or uses_end(field.type)
    or [field.condition, field.jump, field.window].any(given => given?.uses_end() == true)

  if field.condition is some(condition) and not condition.is_constant() { traits.varies = true }
  if field.expected is some(expected) {
    traits = traits.join(Traits { has_expectations: true, looks_outside: expected.looks_outside() })
  }

  if field.jump is not none {
    traits.has_jumps = true
    traits.varies = false  // It takes no room in its record.
  }

  traits
}

// Whether the type's own expressions use `$end`, apart from those in the records that it names.
fn uses_end(type: Type) -> Bool {
  match type {
    :value(_, size) => size?.uses_end() == true
    :record(_, arguments) => arguments.any(argument => argument.uses_end())
    :array(item, :counted(given) | :until(_, given)) => given.uses_end() or uses_end(item)
    :array(item, :to_the_end) => uses_end(item)
    :choice(selector, arms) => selector.uses_end() or arms.any(arm => uses_end(arm.type))
  }
}

pub fn of_type(type: Type, records: [Traits]) -> Traits {
  match type {
    :value(_, some(size)) => Traits { varies: not size.is_constant() }
    :value(_, none) => varying
    :record(id, arguments) =>
      records[id].join(Traits { varies: not arguments.all(argument => argument.is_constant()) })
    :array(item, :counted(count)) if count.is_constant() => of_type(item, records)
    :array(item, _) => of_type(item, records).join(varying)
    :choice(selector, arms) => {
      var traits = Traits { varies: not selector.is_constant() }
      for arm in arms { traits = traits.join(of_type(arm.type, records)) }
      traits
    }
  }
}
