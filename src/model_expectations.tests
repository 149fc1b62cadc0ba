// A plain version of the rules for expectations, written from README.md.
import random
import ./formats { Expected }
import ./model { Known, Meaning, Model, Value }

pub fn checksum(name: Str, bytes: [u8]) -> Int {
  var low = 1, high = 0, register: u32 = 0xffff_ffff
  for byte in bytes {
    low = (low + byte) % 65521
    high = (high + low) % 65521
    register ^= u32(byte)
    for _ in 0..8 { register = (register >> 1) ^ (0xedb8_8320 * (register & 1)) }
  }

  match name {
    "crc32" => Int(~register)
    "adler32" => 65536 * high + low
    else => bytes.sum(byte => Int(byte))
  }
}

// `expected` is none if it can't be worked out.
pub data Judged { value: Value, expected: Meaning?, is_met: Bool }

// Returns each value that has an expectation, in the description's order.
pub fn judge_all(model: Model) -> List<Judged> {
  model.values.filter_map(value => {
    (known, written) = try model.expectations.get(value.path)
    expected = work_out(model, known, value, written)
    held =
      model.meaning(known, value.path, []) else panic("a value that was laid out has a meaning")
    some(Judged { value, expected, is_met: expected == held })
  })
}

// Returns what the value `own` has to mean, to meet its expectation.
fn work_out(model: Model, known: Known, own: Value, expected: Expected) -> Meaning? {
  match expected {
    :operand(:text(quoted)) if own.kind.is_text() => {
      var kept = copy quoted
      while kept.last() == 0 { _ = kept.pop() }
      :padded(kept)
    }
    :operand(operand) => model.operand(known, operand)
    :value(steps) => match try model.meaning(known, known.path, steps) {
      :number(number) => :number(number)
      :text(bytes) | :padded(bytes) => if own.kind.is_text() {
        :padded(bytes)
      } else {
        :text(bytes)
      }
    }
    :edge(name, steps) => {
      path = try model.path_after(known, known.path, steps)
      start = try model.starts.get(path)
      :number(if name == "start" { start } else { try model.ends.get(path) })
    }
    :checksum(name, from, to) => {
      :number(start) = try work_out(model, known, own, from) else return none
      :number(end) = try work_out(model, known, own, to) else return none
      if not 0 <= start <= end <= model.contents.size { return none }
      var blanked = copy model.contents
      for at in own.start..own.end { blanked[at] = 0 }
      :number(checksum(name, blanked[Int(start)..Int(end)]))
    }
  }
}

// Whether `path` is `above`, or lies below it.
pub fn is_at_or_below(path: Str, above: Str) -> Bool {
  path == above or path.starts_with("{above}.") or path.starts_with("{above}[")
}

// Draws formats with expectations, and files, until one is wanted. The model takes every way, so it
// leaves out those in which two ways lead to one record's expectation.
pub fn random_model(edit rng: random.Rng, is_wanted: fn(Model) -> Bool) -> Model {
  loop {
    format = formats.random_expecting_format(edit rng)
    drawn = model.lay_over(format, formats.random_contents(edit rng))
    records = drawn.expectations.map((path, pair) => {
      (pair.0.level, pair.0.p, pair.0.start, pair.0.limit, copy path.trim_prefix(pair.0.path))
    })

    if Set.of(records).size == records.size and is_wanted(drawn) { return drawn }
  }
}

// Returns the path of the first expectation that's met before an edit, and not after it.
pub fn first_broken(before: Model, after: Model) -> Text? {
  met = judge_all(before).filter(one => one.is_met).map(one => one.value.path)
  judge_all(after).first_where(one => not one.is_met and met.has(one.value.path))?.value.path
}
