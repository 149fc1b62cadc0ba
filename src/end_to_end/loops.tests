// How every command treats jumps that share their targets, or that loop.
import random
import server/scenarios { CommandResult, read_file, read_file_bytes, run_command, write_file }
import ../graphs { node_size }
import ../main { with_files }
import ./expecting { printed, refused, stopped, unmet, warned }
import ./printed_rows { Extent, count_for, dumped_bytes, extents, mapped_words, word_for }
import ./random_files { with_random_graph }
import ./samples { doubling_nodes, node_format, tagged_node_format, tree_format }

test "a linked list is followed until it ends or loops" with scenarios {
  description = "list: Node at 0 record Node \{ to: u8 next: Node at to if to != 99 }"
  with_files(description, [1, 2, 3, 4, 99], () => {
    expect run_command("get d f").stdout
      .ends_with("list.next.next.next.to = 4\nlist.next*4.to = 99\n")
    expect run_command("get d f list.next*4.to") == printed("99")
    write_file("f", [1, 0])
    expect run_command("get d f") == CommandResult {
      exit_code: 1,
      stdout: "list.to = 1\nlist.next.to = 0\n",
      stderr: "binfield: list.next.next: the jump to 0x0 leads back to itself\n",
    }
  })
}

test "a leaf's empty array may have the offset of the one that it's in" with scenarios {
  with_files(tree_format, [2, 0, 0, 2, 3, 0, 0, 3, 1, 2, 0, 3], () => {
    expect run_command("set d f root.kids.0.id 9 --mend")
      == printed("root.kids[0].id = 2 -> 9\nroot.kids[0].total = 2 -> 9")
    expect run_command("check d f") == printed("3 checked, 0 unmet")
  })
}

test "a child may have its elder sibling as its own child, but not itself" with scenarios {
  with_files(tree_format, [2, 0, 1, 2, 3, 1, 0, 4, 1, 2, 0, 3], () => {
    expect run_command("get d f") == printed("""
      root.id = 1
      root.n = 2
      root.first = 0
      root.kids[0].id = 2
      root.kids[0].n = 0
      root.kids[0].first = 1
      root.kids[0].total = 2
      root.kids[1].id = 3
      root.kids[1].n = 1
      root.kids[1].first = 0
      root.kids[1].kids[0].id = 2
      root.kids[1].kids[0].n = 0
      root.kids[1].kids[0].first = 1
      root.kids[1].kids[0].total = 2
      root.kids[1].total = 4
      root.total = 3
      """)

    write_file("f", [2, 0, 1, 2, 3, 2, 0, 5, 1, 2, 0, 3])
    result = run_command("{each("get", "check", "map", "dump")} d f")
    expect result.exit_code == 1
    expect result.stderr == "binfield: root.kids[1].kids: the jump to 0x0 leads back to itself\n"
  })
}

test "an until that jumps back to its own array is damage" with scenarios {
  description = """
    root: Folder
    record Folder \{ entries: Entry[until folder.last == 1], last: u8 }
    record Entry \{ to: u8, folder: Folder at to }
    """

  with_files(description, [0, 0], () => {
    expect run_command("get d f root.last")
      == stopped(1, "root.last: the fields nest, or depend on each other, too deeply")
  })
}

test "gaps and map don't take every way to a shared node" with scenarios {
  with_files(node_format, doubling_nodes(), () => {
    expect run_command("gaps d f") == printed("00000078..0000007a  2 bytes")
    expect run_command("map d f") == printed("""
      one      00000000..00000003  3 bytes
      several  00000003..00000078  117 bytes
      none     00000078..0000007a  2 bytes
      122 bytes: 3 in one field, 117 in several, 2 in none
      """)
  })
}

test "dump doesn't take every way to a shared node, and names only eight owners" with scenarios {
  labels = [
    "root.left*4.tag = 65",
    "root.left.left.left.right.tag = 65",
    "root.left.left.right.left.tag = 65",
    "root.left.left.right.right.tag = 65",
    "root.left.right.left.left.tag = 65",
    "root.left.right.left.right.tag = 65",
    "root.left.right.right.left.tag = 65",
    "root.left.right.right.right.tag = 65",
  ]

  with_files(node_format, doubling_nodes(), () => {
    expect run_command("dump d f --from 12 --size 1") == printed(
      "0000000c  41                       |A       |  (more than 8 fields) {labels.join("; ")}"
    )

    expect run_command("dump d f --from 9 --size 1").stdout.contains("|  (8 fields) root.left.")
    expect run_command("dump d f --size 3").stdout.lines().size == 3
  })
}

test "damage that many ways lead to is reported once" with scenarios {
  cut_byte = "it needs 1 byte at 0x77, but the room ends at 0x77"
  with_files(node_format, doubling_nodes()[..119], () => {
    expect run_command("{each("gaps", "map", "dump")} d f").stderr.lines() == [
      "binfield: root.left*39.b: {cut_byte}",
      "binfield: root.left*39.right: it can't be placed because of b: {cut_byte}",
    ]
  })
}

test "each loop is reported once, but of the deep ones only the first" with scenarios {
  description = """
    list: Node at 0
    record Node \{ to: u8, next: Node at to if to, up: Node at 0 if to }
    """

  contents = List.filled_by(250, at => u8((at + 1) % 250))
  with_files(description, contents, () => {
    expect run_command("get d f").stderr.lines().size == 249
    lines = run_command("{each("gaps", "map", "dump")} d f").stderr.lines()
    expect lines.size == 200 and lines[0].contains("next*248.up:")
    expect lines[1].contains("next*198.up:") and lines[199].contains("list.up:")
  })
}

test "a loop is reported, though only the last of many ways makes one" with scenarios {
  description = """
    ways: Way[20]
    last: Twin(1) at 1
    record Way \{ byte: u8, shared: Shared at 0 }
    record Shared \{ inner: Twin(0) at 1 }
    record Twin(goes_on) \{ shared: Shared at 0 if goes_on }
    """

  with_files(description, [0; 20], () => {
    result = run_command("{each("get", "gaps", "map", "dump")} d f")
    expect result.exit_code == 1
    expect result.stderr == "binfield: last.shared.inner: the jump to 0x1 leads back to itself\n"
  })
}

test "what several jumps lead to is checked once, under its first path" with scenarios {
  var contents = doubling_nodes()
  contents[12] = 'B'
  with_files(tagged_node_format, contents, () => {
    expect run_command("check d f")
      == unmet("root.left*4.tag = 66, expected 65\n40 checked, 1 unmet")

    row = "record R(p) \{ x: u8 expect p }"
    write_file("d", "a: R(1)[1] at 0 b: R(1)[1] at 0 c: R(65) at 0 d: R(65) at 0 within 1 {row}")
    expect run_command("check d f") == unmet("a[0].x = 65, expected 1\n3 checked, 1 unmet")
  })
}

test "check goes round a loop once, even if the path ends in it" with scenarios {
  description = "list: Node at 0 record Node \{ to: u8 expect 1 - $start, next: Node at to }"
  with_files(
    description,
    [1, 0],
    () => for path in ["", " list"] {
      expect run_command("check d f{path}") == CommandResult {
        ..stopped(1, "list.next.next: the jump to 0x0 leads back to itself"),
        stdout: "2 checked, 0 unmet\n",
      }
    },
  )
}

test "check counts the expectations in a tree that has a loop" with scenarios {
  with_files(tree_format, [2, 0, 1, 2, 3, 2, 0, 5, 1, 2, 0, 3], () => {
    expect run_command("check d f") == CommandResult {
      ..stopped(1, "root.kids[1].kids: the jump to 0x0 leads back to itself"),
      stdout: "3 checked, 0 unmet\n",
    }
  })
}

test "a record that a loop hides on the first way is checked on a later one" with scenarios {
  description = """
    first: Node(0) at 0 second: Link at 0
    record Node(p) \{ tag: u8 expect p, link: Link at 0 if p == 0 }
    record Link \{ node: Node(1) at 0 }
    """

  with_files(description, [0], () => {
    expect run_command("check d f").stdout
      == "second.node.tag = 0, expected 1\n2 checked, 1 unmet\n"
  })
}

test "set doesn't take every way to a shared node, but refuses to disturb a field" with scenarios {
  with_files(node_format, doubling_nodes(), () => {
    expect run_command("set d f root.right*4.tag 66") == printed("root.right*4.tag = 65 -> 66")
    expect read_file_bytes("f") == concat([doubling_nodes()[..12], "B", doubling_nodes()[13..]])
    expect run_command("set d f root.right*38.b 119")
      == refused("root.right*38.b", "root.left*38.right would move from 0x75 to 0x77")
  })
}

test "a value isn't resized if another way leads to it" with scenarios {
  shared = "a: R at 0 b: R at 0 record R \{ name: cstring within 4 }"
  with_files(shared, "ab\0.", () => {
    expect run_command("set d f a.name x") == refused("a.name", "b.name would be resized")
    expect run_command("set d f b.name x") == refused("b.name", "a.name would be resized")
    expect run_command("set d f b.name xy") == printed(`b.name = "ab" -> "xy"`)

    // Nor if that way is a loop when it's first met.
    records = "record R \{ name: cstring within 4, up: S at 0 } record S \{ down: R at 0 }"
    write_file("d", "a: R at 0 b: S at 0 {records}")
    expect run_command("set d f a.name x") == refused("a.name", "b.down.name would be resized")
  })
}

test "a field that a loop hides on the first ways is compared on a later one" with scenarios {
  description = """
    n: u8
    first: Twin(1) at 1
    last: Shared at 0
    record Twin(goes_on) \{ ways: Way[20] if goes_on, rest: Sized at 0 if goes_on == 0 }
    record Way \{ byte: u8, shared: Shared at 0 }
    record Shared \{ inner: Twin(0) at 1 }
    record Sized \{ n: u8, body: bytes(n) }
    """

  with_files(description, [0; 21], () => {
    expect run_command("set d f n 1") == refused("n", "last.inner.rest.body would be resized")
  })
}

test "an edit is refused if it changes a record's type, so that a shared field loops"
    with scenarios {
  description = """
    n: u8
    first: Shared at 0
    last: choice n \{ 0 => A(1), else => B(1) } at 1
    record Shared \{ inner: B(0) at 1 }
    record A(goes_on) \{ shared: Shared at 0 if goes_on }
    record B(goes_on) \{ shared: Shared at 0 if goes_on }
    """

  with_files(description, [0, 0], () => {
    expect run_command("set d f n 1")
      == refused("n", "last.shared.inner would be damaged (the jump to 0x1 leads back to itself)")
  })
}

test "an edit is refused if a field would appear, though the first way there would loop"
    with scenarios {
  description = """
    first: Outer at 0
    last: Shared at 0
    record Outer \{ shared: Shared at 0 }
    record Shared \{ n: u8, outer: choice n \{ 1 => Outer } at 0 }
    """

  with_files(description, [0], () => {
    expect run_command("set d f first.shared.n 1")
      == refused("first.shared.n", "last.outer would appear")
  })
}

test "a few loops that change their arguments don't stop a harmless edit" with scenarios {
  links = List.filled_by(6, to => "to{to}: Node(p + 1) at {to}").join(" ")
  with_files("root: Node(0) at 0 record Node(p) \{ tag: u8 {links} }", [0; 6], () => {
    expect run_command("set d f root.to5.tag 1").exit_code == 0
  })
}

// Twelve nodes that each have a tag, and point to all twelve.
test "among many loops, an edit only has to be forced if they change their arguments"
    with scenarios {
  links = List.filled_by(12, to => "to{to}: Node(ARGUMENT) at {to}").join(" ")
  description = "root: Node(0) at 0 record Node(p) \{ tag: u8 {links} }"
  with_files(description.replace("ARGUMENT", "p"), [0; 12], () => {
    expect run_command("set d f root.to5.to3.tag 1") == warned(
      "root.to5.to3.tag = 0 -> 1",
      "fields that damage hides weren't checked (root.to0: the jump to 0x0 leads back to itself)",
    )

    write_file("d", description.replace("ARGUMENT", "p + 1"))
    result = run_command("set d f root.tag 1")
    expect result.exit_code == 3 and result.stderr.contains("too many ways to check")
    expect run_command("set d f root.tag 1 --force") == printed("root.tag = 0 -> 1")
  })
}

// A walk stops at a loop, but a path can go round one.
test "a value beyond a loop that wouldn't read back has to be forced" with scenarios {
  description = "a: R(0) at 0 record R(d) \{ n: u8, next: R(d + 1) at 0, x: u8 at d * n }"
  with_files(description, [0, 7], () => {
    expect run_command("set d f a.next.x 1")
      == refused("a.next.x", "it wouldn't read back, as its path then holds 7")
    expect read_file_bytes("f") == concat([[0, 7]])
  })
}

// Returns a byte's owners in the order of a label: by where their jumps land, and then as listed.
fn owners_of(listed: [Extent], at: Int) -> List<Text> {
  listed
    .filter(value => value.start <= at < value.end)
    .sorted_by(value => {
      if value.path.ends_with("name") { value.start } else { value.start / node_size * node_size }
    })
    .map(value => value.path)
}

fn problems(result: CommandResult) -> Set<Text> {
  Set.of(result.stderr.lines().map(line => copy (line.cut_last(':').1 else "")))
}

test "map and dump give a shared byte the owners that show lists" (seed: u64) with scenarios {
  with_random_graph(seed, has_loops: false, (edit _, contents) => {
    (shown, mapped, dumped) =
      (run_command("show d f"), run_command("map d f"), run_command("dump d f"))
    listed = extents(shown)
    owners = List.filled_by(contents.size, at => owners_of(listed, at))
    expect mapped_words(mapped) == owners.map(paths => word_for(paths))
    expect dumped_bytes(dumped).map(byte => (byte.count, byte.paths))
      == owners.map(paths => (count_for(paths), copy paths.first_items(8)))

    for result in [mapped, dumped] {
      expect result.exit_code == shown.exit_code and problems(result) == problems(shown)
    }
  })
}

test "where show meets a loop, map and dump report one, and agree with each other" (seed: u64)
    with scenarios {
  with_random_graph(seed, has_loops: true, (edit _, _) => {
    (shown, mapped, dumped) =
      (run_command("show d f"), run_command("map d f"), run_command("dump d f"))
    expect mapped_words(mapped) == dumped_bytes(dumped).map(byte => word_for(byte.paths))
    for result in [mapped, dumped] {
      expect result.exit_code == shown.exit_code
      expect result.stderr.contains("leads back") == shown.stderr.contains("leads back")
    }
  })
}

test "every command reports a loop just if a way reaches a node that it's inside" (seed: u64)
    with scenarios {
  var rng = random.new(seed)
  tree = graphs.random_tree(edit rng)
  ways = graphs.ways_in_tree(tree.contents, tree.contents.size - node_size)
  with_files(tree.description, tree.contents, () => {
    for command in ["get", "show", "dump", "gaps", "map", "check", "mend"] {
      result = run_command("{command} d f")
      expect result.exit_code == Int(ways is none)
      expect result.stderr.contains("leads back") == (ways is none)
    }

    if ways is some(starts) {
      tags = extents(run_command("show d f")).filter(value => value.path.ends_with(".tag"))
      expect tags.map(tag => tag.start) == starts
      set = run_command("set d f top.tag 9")
      expect set.exit_code == 0 and set.stderr == ""
    }
  })
}

test "no way to a field is disturbed without --force" (seed: u64, has_loops: Bool) with scenarios {
  with_random_graph(seed, has_loops, (edit rng, contents) => {
    before = run_command("show d f")
    listed = extents(before)
    description = read_file("d") else panic("the graph has a description")
    for _ in 0..3 {
      // A name is emptied, and any other value gets another byte.
      target = listed[rng.below(listed.size)]
      is_name = target.path.ends_with("name")
      if is_name and not description.contains("cstring") { continue }
      var edited = copy contents
      edited[target.start] = if is_name { 0 } else { u8(rng.below(4) * (1 + 3 * rng.below(2))) }
      write_file("f", edited)
      after = run_command("show d f")
      keeps_layout = extents(after) == listed.map(value => if value == target {
        Extent { ..value, end: value.start + 1 }
      } else {
        value
      })

      write_file("f", contents)
      typed = if is_name { "''" } else { "{edited[target.start]}" }
      is_accepted = run_command("set d f {target.path} {typed}").exit_code == 0
      if is_accepted { expect keeps_layout }

      // A tag may also give the size of a `within`, which `show` doesn't print.
      sizes_window = description.contains("within") and target.start % node_size == 0
      is_sound = before.exit_code == 0 and after.exit_code == 0
      if keeps_layout and is_sound and not sizes_window { expect is_accepted }
      write_file("f", contents)
    }
  })
}

// Lists every way to an unmet tag. In the description `marked`, an empty field follows each.
fn unmet_tags() -> List<Text> {
  run_command("get marked f").stdout
    .lines()
    .filter_map(line => line.strip_suffix(".mark = ").map(node => "{node}.tag"))
}

test "leaving out ways hides no expectation from check or set" (seed: u64, has_loops: Bool)
    with scenarios {
  with_random_graph(seed, has_loops, (edit rng, _) => {
    plain = read_file("d") else panic("the graph has a description")
    expected = "(c + p) % 2 + 1"
    write_file("d", plain.replace("tag: u8,", "tag: u8 expect {expected},"))
    write_file("marked", plain.replace("c: u8", "c: u8, mark: bytes(0) if tag != {expected}"))
    before = unmet_tags()
    listed = run_command("check d f").stdout
      .lines()
      .filter(line => line.contains(" = "))
      .map(line => copy line.cut(' ').0)
    expect listed.first() == before.first() and listed.all(path => before.has(path))

    fields = extents(run_command("show d f"))
    starts = Map.of(fields, field => (field.path, field.start))
    expect Set.of(listed.map(path => starts[path])) == Set.of(before.map(path => starts[path]))

    tags = fields.filter(field => field.path.ends_with(".tag"))
    result = run_command("set d f '{tags[rng.below(tags.size)].path}' {1 + rng.below(3)}")
    broken = unmet_tags().filter(path => not before.has(path))
    expect result.stderr.lines()
        .filter(line => line.contains("no longer holds"))
        .map(line => copy line)
      == broken.first_items(1)
        .map(path => "binfield: warning: {path}'s expectation no longer holds")
  })
}
