#!/usr/bin/env python3
# Runs check, set and mend of the built program, $PROGRAM, on large files. It runs in an empty folder.
import os
import random
import resource
import struct
import zlib

from program import attempt, run, save


def expect_mended(description, before, after, *arguments):
    save(before)
    run("mend", description, *arguments)
    with open("file", "rb") as file:
        assert file.read() == after, description


def words(numbers):
    return b"".join(struct.pack("<I", number) for number in numbers)


# A long range takes little memory. This comes first, since the peak is that of any run so far.
crc, adler = 0, 1
for _ in range(512):
    crc, adler = zlib.crc32(bytes(1 << 20), crc), zlib.adler32(bytes(1 << 20), adler)
for name, value in [("crc32", crc), ("adler32", adler), ("sum", 0)]:
    save(b"\1", 1 << 29)
    assert run("mend", f"x: u32 expect {name}(0, $end)") == f"x = 1 -> {value}\n"
peak = resource.getrusage(resource.RUSAGE_CHILDREN).ru_maxrss
assert peak * (1 if os.uname().sysname == "Darwin" else 1024) < 1 << 27

# In a sparse file of 256 GiB, set neither works out a checksum that it can't affect, nor visits
# rows whose expectations keep to their own bytes. Nor does a mend of one row.
save(b"", 1 << 38)
huge = """
    note: u16 copy: u16 expect note crc: u32 expect crc32(8, $end - 8) ^ 1 rows: Row[]
    record Row { id: u32, total: u32 expect sum($start, start(total)) }"""
last = f"rows[{(1 << 35) - 2}]"
assert "copy's expectation no longer holds" in attempt("set", huge, "note", "1").stderr
assert f"{last}.total's" in attempt("set", huge, f"{last}.id", "7").stderr
assert run("mend", huge, last) == f"{last}.total = 0 -> 7\n"
assert run("check", huge, last) == "1 checked, 0 unmet\n"
assert run("gaps", huge) == ""
assert run("mend", "magic: u64 expect 2 rows: u64[]") == "magic = 1 -> 2\n"
both = run("set", "copy: u64 expect note note: u64 rows: u64[]", "note", "4", "--mend")
assert both == "note = 0 -> 4\ncopy = 2 -> 4\n"

# A huge field over a mended one is reported, and not read into memory.
covered = attempt("mend", 'magic: u64 expect 3 all: bytes at 0 expect "x"')
assert covered.returncode == 1 and covered.stderr.endswith("bytes are too many to compare\n")

# Many stale checksums, under one that covers them all.
count = 200_000
rows = "all: u32 expect crc32(4, $end) rows: Row[] record Row { id: u32, crc: u32 expect crc32($start, $here) }"
mended = b"".join(words([row, zlib.crc32(words([row]))]) for row in range(count))
stale = b"".join(words([row, 0]) for row in range(count))
expect_mended(rows, words([0]) + stale, words([zlib.crc32(mended)]) + mended)
assert run("check", rows) == f"{count + 1} checked, 0 unmet\n"
assert "all's expectation" in attempt("set", rows, "rows.7.id", "0", timeout=60).stderr

# Among as many, a circle is given up after a few rounds.
circle = attempt("mend", rows.replace("crc32(4, $end)", "all ^ 1 ^ all % 1000 * 2"), timeout=60)
assert circle.returncode == 2 and "don't settle" in circle.stderr

# As many are mended along with a value, whether it stays in place or shifts them all.
for name in ("eve", "alice"):
    save(b"bob\0" + words([0]) + stale)
    run("set", "name: cstring " + rows.replace("(4,", "(end(all),"), "name", name, "--mend", "--force")
    with open("file", "rb") as file:
        assert file.read() == name.encode() + b"\0" + words([zlib.crc32(mended)]) + mended

# Long chains, in which each step needs a later field, an argument, or the layout so far.
count = 50_000
for row in [
    "x: u32 expect next + 1, next: u32 at $start + 4",
    "x: u32 expect sum(end(x), end(x) + 1) + 256 * sum(end(x) + 1, end(x) + 2) + 1",
]:
    chain = f"rows: Row[{count}] record Row {{ {row} }}"
    expect_mended(chain, bytes(4 * count + 4), words(range(count, -1, -1)))
    save(bytes(4 * count + 4))
    assert attempt("mend", chain + " cut: u64", timeout=60).returncode == 1

links = [8 * (node + 1) % (8 * count) for node in range(count)]
expect_mended(
    "list: Node(0) record Node(p) { depth: u32 expect p, to: u32, next: Node(depth + 1) at to if to }",
    b"".join(words([0, to]) for to in links),
    b"".join(words([node, to]) for node, to in enumerate(links)),
)
expect_mended(
    "list: Node record Node { depth: u32, to: u32 expect end(to) % $end, next: Node at to if to }",
    bytes(8 * count),
    b"".join(words([0, to]) for to in links),
    "--force",
)
sized = "rows: Row[] record Row { size: u8 expect 2 * n, n: u8, body: bytes(size) }"
expect_mended(sized, b"\0\1ab" * count, b"\2\1ab" * count, "--force")

# A longer name shifts a whole list, whose links need later sizes, and whose flags need later nodes.
listed = """
    head: Node
    record Node {
      name: cstring, more: u32 expect to < $end and next.more + 1
      to: u32 expect $start + size, size: u32 expect end(size) - $start
      next: Node at to if to < $end
    }"""
later = [b"bob\0" + words([0, 16 * (node + 1), 16]) for node in range(1, count)]
shifted = [b"bob\0" + words([int(node < count - 1), 16 * (node + 1) + 3, 16]) for node in range(1, count)]
expect_mended(
    listed,
    b"".join([b"alexis\0" + words([0, 16, 16]), *later]),
    b"".join([b"alexis\0" + words([1, 19, 19]), *shifted]),
    "--force",
)

count = 3000
wide = " ".join(f"f{at}: u32 expect f{at + 1} + 1" for at in range(count)) + f" f{count}: u32"
expect_mended(wide, bytes(4 * count + 4), words(range(count, -1, -1)))

# The time goes by the things that jumps lead to, and not by the ways there.
count = 20_000
nodes = """
    root: Node
    record Node { tag: u32 expect 1, a: u32, b: u32, left: Node at a if a, right: Node at b if b }"""
links = [[12 * (node + 1) % (12 * count)] * 2 for node in range(count)]
expect_mended(nodes, *(b"".join(words([tag, *pair]) for pair in links) for tag in (0, 1)))
assert run("check", nodes) == f"{count} checked, 0 unmet\n"
broken = attempt("set", nodes, f"root.right*{count - 1}.tag", "2", timeout=60)
assert f"root.left*{count - 1}.tag's" in broken.stderr

# So it does where they're full of loops.
shuffled = random.Random(1)
save(b"".join(words([0, *(12 * shuffled.randrange(1, count) for _ in "ab")]) for _ in range(count)))
for command in ("check", "mend"):
    looped = attempt(command, nodes, timeout=60)
    assert looped.returncode == 1 and "leads back" in looped.stderr, command
