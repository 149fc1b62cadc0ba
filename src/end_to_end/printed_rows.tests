// Reads back what `show`, `dump` and `map` print.
import codec
import server/scenarios { CommandResult }

data Row { offset: Int, bytes: List<u8>, label: Text }

fn read_row(line: Str) -> Row {
  Row {
    offset: line[..8].parse_digits(16) else panic("a row starts with an offset"),
    bytes: codec.from_hex(line[8..35].replace(" ", "")) else panic("a row has bytes in hex"),
    label: line[45..].trim(),
  }
}

fn paths_in(label: Str) -> List<Text> {
  label.words().filter(word => word.starts_with("top")).map(word => copy word)
}

pub data Extent { path: Text, start: Int, end: Int }

// Returns each value that `show` printed, once for each way there.
pub fn extents(shown: CommandResult) -> List<Extent> {
  var found = List<Extent>()
  for row in shown.stdout.lines().map(line => read_row(line)) {
    if not row.label.is_empty() {
      found.push(Extent { path: paths_in(row.label)[0], start: row.offset, end: row.offset })
    }

    found[found.size - 1].end = row.offset + row.bytes.size
  }

  found
}

// What `dump` says of one byte: how many fields own it, and the paths that it names.
pub data DumpedByte { offset: Int, value: u8, count: Text, paths: List<Text> }

pub fn dumped_bytes(dumped: CommandResult) -> List<DumpedByte> {
  var found = List<DumpedByte>(), label = ""
  for row in dumped.stdout.lines().map(line => read_row(line)) {
    expect not row.bytes.is_empty()
    if not row.label.is_empty() { label = row.label }
    count = if label.starts_with("(") { label.cut(')').0 + ")" } else { "" }
    for index, value in row.bytes {
      found.push(DumpedByte { offset: row.offset + index, value, count, paths: paths_in(label) })
    }
  }

  found
}

// Returns the count that `dump` should give a byte with these owners.
pub fn count_for(owners: [Text]) -> Text {
  match owners.size {
    0 => "(no field)"
    1 => ""
    2..=8 => "({owners.size} fields)"
    else => "(more than 8 fields)"
  }
}

// Returns the word that `map` gives each byte.
pub fn mapped_words(mapped: CommandResult) -> List<Text> {
  var words = List<Text>()
  for line in mapped.stdout.lines().filter(line => line.contains("..")) {
    expect line[9..17].parse_digits(16) == words.size
    words.grow_to(
      line[19..27].parse_digits(16) else panic("a stretch has an end"),
      line[..9].trim(),
    )
  }

  words
}

pub fn word_for(owners: [Text]) -> Text { ["none", "one", "several"][min(owners.size, 2)] }
