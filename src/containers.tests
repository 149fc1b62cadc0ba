// Files of named entries that lie one after another, with offsets and lengths that follow from the
// names. They're built without the program, so they say what a mend should leave.
import random

// A `length` or a `pair` of them agrees with any value that it's given.
type Part = name | to | size | length | pair | tag | sum

// With no `table`, each entry links to the next. Otherwise a table of offsets comes first, and the
// entries are described in this order.
pub data Container {
  parts: List<Part>,
  fillers: List<Text>,
  table: List<Int>?,
  is_size_summed: Bool,
}

pub fn random_container(edit rng: random.Rng) -> Container {
  is_list = rng.below(2) == 0
  var parts: List<Part> = [:name, :size]
  if is_list { parts.push(:to) }
  for part in [Part.length, :pair, :tag, :sum] {
    if rng.below(2) == 0 { parts.push(part) }
  }

  var order = List.filled_by(2 + rng.below(3), entry => entry)
  rng.shuffle(edit parts)
  rng.shuffle(edit order)
  Container {
    parts,
    fillers: order.map(_ => "ABCDEF"[..4 + rng.below(3)].text()),
    table: if is_list { none } else { order },
    is_size_summed: is_list and rng.below(4) == 0,
  }
}

pub fn Container.written(self) -> Text {
  size = if @is_size_summed { "sum(start(size), end(size))" } else { "size" }
  fields = @parts.map(part => match part {
    :name => "name: cstring"
    :to => "to: u8 expect $start + {size}"
    :size => "size: u8 expect end(last) - $start"
    :length => "n: u8 expect end(data) - start(data), data: text(n)"
    :pair =>
      "ahead: u8 expect behind, blob: bytes(ahead), behind: u8 expect end(blob) - start(blob)"
    :tag => `tag: text(2) expect "OK"`
    :sum => "total: u8 expect sum(start(name), end(name)) % 256"
  })

  entry = "record Entry \{ {fields.join(", ")}, last: bytes(0)"
  order = @table else return "e0: Entry {entry}, next: Entry at to if to < $end }"
  offsets = List.filled_by(order.size, at => if at == 0 {
    "to0: u8 expect end(to{order.size - 1})"
  } else {
    "to{at}: u8 expect to{at - 1} + e{at - 1}.size"
  })

  "{offsets.join(" ")} {order.map(at => "e{at}: Entry at to{at}").join(" ")} {entry} }"
}

fn Container.entry(self, at: Int, name: Str, stated_name: Str, size: Int, to: Int) -> List<u8> {
  filler = @fillers[at]
  @parts.flat_map(part => match part {
    :name => concat([name, [0]])
    :to => concat([[u8(to)]])
    :size => concat([[u8(size)]])
    :length => concat([[u8(filler.size)], filler])
    :pair => concat([[u8(filler.size)], filler, [u8(filler.size)]])
    :tag => concat(["OK"])
    :sum => concat([[u8(stated_name.bytes.sum(byte => Int(byte)) % 256)]])
  })
}

// Returns the file that has these names, and the offsets, sizes and sums of the `stated` ones.
pub fn Container.contents(self, names: [Text], stated: [Text]) -> List<u8> {
  var table = List<u8>(), entries = List<u8>(), start = @table?.size else 0
  for at, name in names {
    if @table is not none { table.push(u8(start)) }
    size = @entry(at, stated[at], stated[at], 0, 0).size
    start += size
    entries.append(@entry(at, name, stated[at], size, start))
  }

  table + entries
}

// A file in which a name has got another length, and the same file once it's mended.
pub data Renamed { stale: List<u8>, mended: List<u8> }

// Gives one entry a name of each length in turn.
pub fn Container.renamed(self, edit rng: random.Rng) -> List<Renamed> {
  before: List<Text> = List.filled(@fillers.size, "bob")
  at = rng.below(before.size)
  List.filled_by(20, size => {
    var names = copy before
    names[at] = "x".repeat(size)
    Renamed { stale: @contents(names, before), mended: @contents(names, names) }
  })
}
