// Files of nodes that point to each other, for tests of jumps that share their targets. `show`
// takes every way to a node, so it says what the other commands should find.
import random

// A node has a tag, two links, and the offset of its name.
pub const node_size = 4

pub data Graph { description: Text, contents: List<u8> }

// Each way of linking, with OFFSET for the link's own byte.
const links: List<Text> = [
  "Node(0) at OFFSET",
  "Node(tag) at OFFSET",
  "Node(p + 1) at OFFSET",
  "choice p < 4 \{ 1 => Node(p + 1), else => u8 } at OFFSET",
  "Node(p) at OFFSET within 3 + tag",
  "Node(0)[1] at OFFSET",
  "Link(OFFSET)",
]

const payloads: List<Text> = [
  "",
  "name: cstring at c if c",
  "name: bytes(p % 3) at c",
  "name: choice tag \{ 1, 2 => bytes(tag) } at c",
]

// Most links lead just one node on, so that there are many ways to the last ones.
pub fn random_graph(edit rng: random.Rng, has_loops: Bool) -> Graph {
  count = 5 + rng.below(4)
  var contents = List<u8>()
  for node in 0..count {
    contents.push(u8(1 + rng.below(3)))
    for _ in 0..2 {
      target = match rng.below(8) {
        0 if has_loops => rng.below(count)
        0 | 1 => node + 2
        else => node + 1
      }

      contents.push(u8(if target < count { node_size * target } else { 0 }))
    }

    contents.push(u8(rng.below(node_size * count + 3)))
  }

  left = links[rng.below(links.size)]
  right = if rng.below(2) == 0 { left } else { links[rng.below(links.size)] }
  description = """
    top: Node(0) at 0
    record Link(to) \{ next: Node(0) at to }
    record Node(p) \{
      tag: u8, a: u8, b: u8, c: u8
      {payloads[rng.below(payloads.size)]}
      left: {left.replace("OFFSET", "a")} if a
      right: {right.replace("OFFSET", "b")} if b
    }
    """

  Graph { description, contents: contents + [1, 1, 0, 1] }
}

// Each way of holding a node's children, which lie side by side from the offset `a` on.
const broods: List<Text> = [
  "Node(0)[c] at a",
  "Node(p + 1)[c] at a",
  "Node(tag)[c] at a",
  "Node(0)[] at a within 4 * c",
  "Node(0)[1][c] at a",
  "choice c \{ 0 => u8[0], else => Node(0)[c] } at a",
  "Brood(a, c)",
]

// Each node has `c` children, and may also link to one more at `b`. The last node is the root. Most
// arrays start at the first node, and hold only nodes before their parent.
pub fn random_tree(edit rng: random.Rng) -> Graph {
  count = 3 + rng.below(3)
  var contents = List<u8>()
  for node in 0..count {
    reach = if rng.below(8) == 0 { count } else { node }
    first = if rng.below(3) == 0 { rng.below(reach + 1) } else { 0 }
    link = if rng.below(3) == 0 { rng.below(max(reach, 1)) } else { 0 }
    children = if node == count - 1 { reach - first } else { rng.below(reach - first + 1) }
    contents.extend(
      [1 + rng.below(3), node_size * first, node_size * link, children].map(number => u8(number))
    )
  }

  description = """
    top: Node(0) at {node_size * (count - 1)}
    record Brood(to, count) \{ nodes: Node(0)[count] at to }
    record Node(p) \{
      tag: u8, a: u8, b: u8, c: u8
      name: bytes(0) at a  # so that `show` gives the place of an empty array too
      kids: {broods[rng.below(broods.size)]}
      link: Node(0) at b if b
    }
    """

  Graph { description, contents }
}

// Lists the offset of the node that each way in a random tree ends at, in the description's order.
// Returns none if a way reaches a node that it's already inside.
pub fn ways_in_tree(contents: [u8], at: Int, inside: [Int] = []) -> List<Int>? {
  if inside.has(at) { return none }
  var below = List.filled_by(contents[at + 3], child => contents[at + 1] + node_size * child)
  if contents[at + 2] != 0 { below.push(contents[at + 2]) }
  var found: List<Int> = [at]
  for next in below {
    found.append(try ways_in_tree(contents, next, inside + [at]))
  }

  found
}
