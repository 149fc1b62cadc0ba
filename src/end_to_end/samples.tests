// Descriptions and files that the tests of several commands share.
import ../main { with_files }

// A small archive, which has a table of entries that point to their names.
const archive_format = """
  endian big
  magic: text(4)
  count: u8
  entries: Entry[count]
  note: cstring
  check: u16le

  record Entry \{
    kind: u8
    name_at: u8
    name: cstring at name_at
    value: choice kind \{ 1 => i16, 2 => u16, 3 => f32 }
  }
  """

pub fn archive() -> List<u8> {
  concat([
    "ARC\0",
    [2],
    [1, 22, 0xff, 0xfe],
    [3, 23, 0x3f, 0xc0, 0, 0],
    "hi\0",
    [1, 2],
    "??",
    "abc\0",
  ])
}

pub fn with_archive(scene: fn()) { with_files(archive_format, archive(), scene) }

pub const tree_format = """
  root: Node at $end - 4
  record Node \{ id: u8, n: u8, first: u8, kids: Node[n] at first, total: u8 expect id + n }
  """

pub const node_format = """
  root: Node
  record Node \{ tag: u8, a: u8, b: u8, left: Node at a if a != 0, right: Node at b if b != 0 }
  """

// Forty nodes that each point twice to the next, and two stray bytes.
pub fn doubling_nodes() -> List<u8> {
  var contents = List<u8>()
  for node in 1..=40 {
    contents.extend(['A', u8(3 * node % 120), u8(3 * node % 120)])
  }

  concat([contents, "xy"])
}

pub const tagged_node_format = node_format.replace("tag: u8", "tag: u8 expect 65")

const summed_format = """
  endian big
  magic: text(2) expect "BF"
  size: u8
  body: text within size
  crc: u32 expect crc32(start(body), end(body))
  end: u8 if size == 0 expect 7
  """

pub fn with_stale_crc(scene: fn()) {
  with_files(summed_format, concat(["BF\t123456789", [0, 0, 0, 5]]), scene)
}

pub const totaled_format = """
  total: u16 expect sum(0, $end)
  rows: Row[2]
  record Row \{ data: bytes(2), sum: u32 expect adler32(start(data), end(data)) }
  """

pub const totaled: [u8] = [20, 0, 1, 2, 4, 0, 6, 0, 3, 4, 0, 0, 0, 0]

pub const tagged_format =
  `tag_at: u8 expect end(name) name: cstring tag: text(2) at tag_at expect "OK"`

pub const tagged_bob = "\u{5}bob\0OK"
