#!/usr/bin/env python3
# Runs the built program, $PROGRAM, on large files. It runs in an empty folder.
import os
import random
import struct

from program import attempt, run, save

# A sparse file of 256 GiB. Reading it all would take longer than the time limit.
save(b"", 1 << 38)
steady = "rows: Row[] record Row { id: u32, size: u32 }"
last = (1 << 35) - 1
run("set", steady, f"rows.{last}.size", "0x41")
assert run("get", steady, f"rows.{last}.size") == "65\n"
assert run("gaps", steady) == ""
assert run("dump", steady, "--from", "0x3ffffffffc") == (
    f"3ffffffffc  41 00 00 00              |A...    |  rows[{last}].size = 65\n"
)

# So would looking at every row, to learn that a name can grow.
slots = "slots: Slot[] record Slot { row: Row within 8 } record Row { id: u8, name: cstring }"
for slot in (0, last // 2, last - 1):
    run("set", slots, f"slots.{slot}.row.name", "alexis")
    assert run("get", slots, f"slots.{slot}.row.name") == "alexis\n"
assert os.path.getsize("file") == 1 << 38

# So would stepping through a within, to dump what follows it.
save(struct.pack("<Q", (1 << 38) - 12), 1 << 38)
for jump in ("", "first: u8 at 0"):
    packets = f"""
        size: u64 packets: Packet[] within size trailer: u32 {jump}
        record Packet {{ n: u8, data: bytes(n) }}"""
    assert attempt("dump", packets, "--from", "0x3ffffffffc").stdout.endswith("  trailer = 0\n")

# A damaged length is reported, where reading that many bytes would use up all memory.
tagged = 'size: u64 tag: bytes(size) body: choice tag { "a" => u8, else => u16 }'
run("set", tagged, "size", str(1 << 37), "--force")
damaged = attempt("get", tagged, "body")
assert damaged.returncode == 1 and damaged.stderr.endswith("bytes are too many to compare\n")

# Nor is a text of that length built in memory, or searched to its end for a label.
save(struct.pack("<Q", 1 << 37), 1 << 38)
named = "size: u64 name: text(size)"
refused = attempt("set", named, "name", "x")
assert refused.returncode == 2 and refused.stderr.endswith("bytes, which are too many to write\n")
assert attempt("dump", named, "--size", "16").stdout.endswith('name = ""...\n')

# Whatever has that length, each command that prints little ends at once, and doesn't crash.
for field, path, value, exit_code in [
    ("text(size)", "x", "0", 2),
    ("text within size", "x", "0", 2),
    ("text(size)[1]", "x.0", "0", 2),
    ("bytes(size)", "x", "00", 2),
    ("bytes within size", "x", "00", 2),
    ("cstring within size", "x", "", 0),
    ("varint within size", "x", "0", 0),
    ("u64 within size", "x", "0", 0),
    ("u8[size]", "x.0", "0", 0),
    ("text(1)[size]", "x.0", "", 0),
]:
    description = f"size: u64 x: {field} after: u8"
    for command, *arguments in [
        ("get", "after"),
        ("set", "after", "0"),
        ("gaps",),
        ("map",),
        ("dump", "--size", "16"),
        ("dump", "--from", str(1 << 37), "--size", "16"),
    ]:
        assert attempt(command, description, *arguments).returncode == 0, (field, command)
    for option in [(), ("--force",)]:
        assert attempt("set", description, path, value, *option).returncode == exit_code, field
os.remove("file")

# A million rows of different sizes.
count = 1_000_000
save(b"".join(struct.pack("<IB", row, row % 7) + b"x" * (row % 7) for row in range(count)) + b"?")
varying = f"rows: Row[{count}] record Row {{ id: u32, size: u8, name: text(size) }}"
run("set", varying, "rows.500000.id", "7")
assert run("get", varying, f"rows.{count - 1}.id") == f"{count - 1}\n"
assert run("get", varying).count("\n") == 3 * count
assert run("gaps", varying).endswith("  1 byte\n")

# A table of half a million offsets, which point backward through the file.
count = 500_000
save(b"".join(struct.pack("<I", 6 * count - 2 - 2 * row) for row in range(count)) + b"a\0" * count)
pointing = f"rows: Row[{count}] record Row {{ to: u32, name: cstring at to }}"
run("set", pointing, "rows.0.name", "z")
rows = run("dump", pointing).splitlines()
assert len(rows) == 2 * count and rows[-1].endswith('rows[0].name = "z"')
assert run("map", pointing).endswith("3,000,000 in one field, 0 in several, 0 in none\n")

# A linked list that's far deeper than the stack.
count = 200_000
save(b"".join(struct.pack("<I", 4 * (node + 1) % (4 * count)) for node in range(count)))
linked = "list: Node at 0 record Node { to: u32, next: Node at to if to != 0 }"
assert run("dump", linked).endswith(f"list.next*{count - 1}.to = 0\n")
assert run("get", linked, f"list.next*{count - 2}.to") == f"{4 * (count - 1)}\n"

# The same list, where the link is a record of its own, so that its paths can't be shortened.
wrapped = "list: Node at 0 record Node { link: Link } record Link { to: u32, next: Node at to if to }"
assert attempt("set", wrapped, "list.link.to", "4", timeout=20).returncode == 0

# However a list is linked, a command that prints little doesn't pay for each node's long path.
for description, first in [
    (linked, "list.to"),
    (wrapped, "list.link.to"),
    ("list: Node at 0 record Node { to: u32, next: Node[1] at to if to }", "list.to"),
    (
        "list: A at 0 record A { to: u32, b: B at to if to } record B { to: u32, a: A at to if to }",
        "list.to",
    ),
]:
    for command, *arguments in [
        ("get", first),
        ("set", first, "4"),
        ("gaps",),
        ("map",),
        ("dump", "--size", "4"),
        ("dump", "--from", str(4 * count - 4)),
    ]:
        result = attempt(command, description, *arguments, timeout=20)
        assert result.returncode == 0, (description, command)


def expect_quick(description, path, value, exit_code, last):
    for command, *arguments in [("gaps",), ("map",), ("dump", "--size", "1"), ("dump", "--from", last)]:
        result = attempt(command, description, *arguments, timeout=20)
        assert result.returncode == exit_code, (description, command, result.stderr[:200])
        assert ("leads back" in result.stderr) == (exit_code == 1), (description, command)
    result = attempt("set", description, path, value, timeout=20)
    assert result.returncode == 0, (description, result.stderr[:200])


def save_nodes(count, links):
    save(b"".join(struct.pack("<BII", 1, *(9 * to for to in links(node))) for node in range(count)))


# However nodes share their targets, the time goes by the different things that jumps lead to.
shuffled = random.Random(1)
for count, link in [
    (20_000, "Node(0) at {}"),
    (20_000, "Node(0)[1] at {}"),
    (20_000, "Node(tag) at {} within 9"),
    (20_000, "Link({})"),
    (100, "Node(p + 1) at {}"),
]:
    description = f"""
        root: Node(0)
        record Link(to) {{ next: Node(0) at to }}
        record Node(p) {{
          tag: u8, a: u32, b: u32, left: {link.format("a")} if a, right: {link.format("b")} if b
        }}"""
    for exit_code, links in [
        (0, lambda node: [(node + 1) % count] * 2),
        (0, lambda node: [to if to < count else 0 for to in (node + 1, node + 2)]),
        (1, lambda node: [(node + 1) % count or 1] * 2),
    ]:
        save_nodes(count, links)
        expect_quick(description, "root.tag", "1", exit_code, str(9 * count - 1))

# So it does where they're full of loops.
count = 20_000
save_nodes(count, lambda node: [shuffled.randrange(1, count) for _ in "ab"])
nodes = "root: Node record Node { tag: u8, a: u32, b: u32, left: Node at a, right: Node at b }"
expect_quick(nodes, "root.left.right.tag", "2", 1, str(9 * count))

# Nor is an array searched again for each child that points back to its start, soundly or in a loop.
count = 100_000
for link in ["Node(0)", "Node(p + 1)"]:
    tree = f"""
        root: Node(0)
        record Node(p) {{ tag: u8, n: u32, name: cstring, kids: {link}[n] at 6 }}"""
    for exit_code, children in [
        (0, lambda node: 0),
        (0, lambda node: 0 if node < count // 2 else count // 2),
        (1, lambda node: count),
    ]:
        save(b"".join(struct.pack("<BIx", 1, n) for n in [count, *map(children, range(count))]))
        expect_quick(tree, "root.tag", "1", exit_code, str(6 * count))

# Nor is something long read again for each of many rows that point to it.
count = 100_000
save(struct.pack("<I", 4 * count) * count + b"\1" * 1_000_000 + b"\0?")
for target in ["cstring", "u8[until == 0]", "Text", "varint[1000000]"]:
    description = f"""
        rows: Row[{count}] mark: u8 at $end - 1
        record Row {{ to: u32, target: {target} at to }} record Text {{ text: cstring }}"""
    expect_quick(description, "mark", "7", 0, str(4 * count + 1_000_000))

# Nor does dump look at every owner of a byte for each row.
save(b"".join(struct.pack("<I", 4 * row) for row in range(count)))
overlaid = "rows: Row[] record Row { to: u32, rest: bytes at to }"
assert attempt("dump", overlaid, timeout=20).stdout.count("(more than 8 fields)") == count - 7

# A description can't overflow the stack either.
assert attempt("get", "a: u8 at " + "0 + " * 300_000 + "0").stderr.endswith("nests too deeply\n")
