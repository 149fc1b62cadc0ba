# binfield

binfield is a command for finding out what's in a binary file, and for correcting it. You write a short
description of the file's format, and binfield lays it over the file. It names the field behind every byte, lists
the bytes that no field explains, and changes single values where they lie. It can also check and mend checksums,
lengths and magic numbers.

## A first run

Run these commands from the project's top. They build the program, and then try it on a copy of a tiny picture,
whose format is described in [examples/png.fields](examples/png.fields).

```sh
stet build -o tmp/binfield
cp examples/dot.png tmp/dot.png
```

`get` prints the values at a path, `dump` names the field behind each byte, and `gaps` finds the bytes that have
none.

```console
$ tmp/binfield get examples/png.fields tmp/dot.png 'chunks[1].body'
chunks[1].body.keyword = "Title"
chunks[1].body.text = "A dot"
$ tmp/binfield dump examples/png.fields tmp/dot.png --from 0x52
00000052  49 45 4e 44              |IEND    |  chunks[3].kind = "IEND"
00000056  ae 42 60 82              |.B`.    |  chunks[3].crc = 2923585666
0000005a  73 74 72 61 79           |stray   |  (no field)
$ tmp/binfield gaps examples/png.fields tmp/dot.png
0000005a..0000005f  5 bytes
```

`set` changes one value, and `--mend` corrects the checksum that this makes stale. An edit that would move or
resize another field is refused.

```console
$ tmp/binfield set examples/png.fields tmp/dot.png chunks.0.body.width 640 --mend
chunks[0].body.width = 1 -> 640
chunks[0].crc = 981375829 -> 1809137835
$ tmp/binfield check examples/png.fields tmp/dot.png
5 checked, 0 unmet
$ tmp/binfield set examples/png.fields tmp/dot.png chunks.0.size 12
binfield: chunks[0].size wasn't set: chunks[0].body would be resized. To insist, add --force
```

To make a build that you can ship, run `stet release -o out/binfield`.

## Commands

| Command | What it does |
|-|-|
| `get DESCRIPTION FILE [PATH]` | Prints a value, or all those below a path |
| `show DESCRIPTION FILE [PATH]` | Prints those values beside their bytes, in the description's order |
| `dump DESCRIPTION FILE [--from OFFSET] [--size BYTES]` | Prints every byte in the file's order, with the fields that own it |
| `gaps DESCRIPTION FILE` | Lists the stretches that no field explains |
| `map DESCRIPTION FILE` | Lists every stretch, as belonging to one field, to several or to none |
| `set DESCRIPTION FILE PATH VALUE [--mend] [--force]` | Changes one value, and with `--mend`, mends the whole file too |
| `check DESCRIPTION FILE [PATH]` | Lists the unmet expectations at or below a path |
| `mend DESCRIPTION FILE [PATH] [--force]` | Gives those fields their expected values |

In a path, `rows[2]` and `rows.2` are the same, and `next*4` is short for `next.next.next.next`.

If the file doesn't match the description, that's called *damage*. It's reported on standard error, and the
fields that can still be placed are listed. The exit code is 1 for damage, a missing field or an unmet
expectation. It's 2 for a mistake in the command or the description, or a failed read or write, and 3 for an edit
that needs `--force`. A warning goes to standard error, and leaves the exit code at 0.

This page gives the main rules, and [NOTES.md](NOTES.md) has the fine points.

## Descriptions

A description lists the file's fields in order, and defines records anywhere among them. It's little
endian unless it begins with `endian big`. examples/ has descriptions of PNG and ELF.

```
count: u16  # A comment.
entries: Entry(count)[count]

record Entry(total) {
  kind: u8
  size: u8
  name_at: u32
  name: cstring at name_at if name_at != 0
  body: choice kind { 1, 2 => f32, 3 => u8[total], else => bytes } within size
  padding: bytes(-$here % 4)
}
```

| Type | What it is |
|-|-|
| `u8`, `u16`, `u24` … `u64`, `i8` … `i64`, `f32`, `f64` | A number. Add `le` or `be` to choose its byte order, as in `u32be` |
| `varint` | An unsigned LEB128 number |
| `bytes(n)`, `text(n)` | n bytes. A text is padded with NULs. With no `(n)`, it takes the rest of the room |
| `cstring` | Text that ends with a NUL |
| `Name`, `Name(a, b)` | A record, whose arguments are whole numbers |
| `T[n]`, `T[]` | n items, or as many as fill the room. `u8[width][height]` is `height` rows |
| `T[until == v]`, `T[until a.b == v]` | Items up to and including the first that is `v`, or whose field is |
| `choice e { 1, 2 => T, "x" => U, else => V }` | The type that `e` selects |

| After a type | What it does |
|-|-|
| `at e` | Jumps: the field lies at this offset in the file, and takes no room in its record |
| `within e` | The field takes exactly this many bytes, which are the room for what it holds. Otherwise the room ends with the file |
| `if e` | The field is absent when this is 0 |
| `expect e` | The field should equal this. It comes last, and never affects the layout, or the answers and speed of `get`, `show`, `dump`, `gaps` and `map` |

An expression can use its record's parameters and earlier fields, as in `header.sizes[2]`, numbers
(`12`, `0xc`, `0b1100`) and `"text"`. `$start` is the record's offset, `$here` is how far it has got,
and `$end` is where its room ends. From the loosest, the operators are `or`, `and`, the comparisons,
`|`, `^`, `&`, the shifts, `+ -` and `* / %`. Arithmetic is exact, and division and `>>` round down.

### Expectations

A fixed-size integer, a `bytes` or a `text` may end with `expect e`, which is met when `field == e`. Here
`e` may also use the later fields of its record, and these:

| In an `expect` | What it gives |
|-|-|
| `start(f)`, `end(f)` | The offsets at which a field, member or item begins and ends, including its `within` |
| `crc32(a, b)`, `adler32(a, b)`, `sum(a, b)` | A checksum, or the plain total, of the bytes from offset `a` up to, but without, `b`. The field's own bytes count as zeros |

## Editing and mending

Type a value as `get` prints it: a number, hex digits for bytes, or text with escapes such as `\x1b` and `\\`. Put
`--` before a value such as `-Infinity` that looks like an option.

`set` refuses an edit if another field would move, be resized, appear or disappear, or if a `cstring` or a `varint`
would shift the bytes after it. `--force` goes ahead, and leaves any stale offset, length or checksum for you to
mend. A value that doesn't fit its field or its `within` is refused even with `--force`. If an unforced edit breaks
an expectation, it's still made, and you get a warning.

`mend` gives each unmet field its expected value, and prints a line for each field that it changes. Expectations
may depend on each other's fields, in any order and through any number of steps. Like `set`, it needs `--force` to
disturb another field. `set --mend` does the work of both commands, and changes nothing if either would be refused.

Edits take turns by locking the file. `mend` holds the lock while it prints, so another edit waits until a long
list has been read.

Most edits are written in place. One that changes the file's size writes a copy, which then replaces the file.
That drops the set-user-ID and set-group-ID bits, fills the holes of a sparse file, and leaves other hard links
with the old bytes.

## Speed and its limits

As a rule, only what a question needs is read. If an array's items have one size, any of them is found at once, even
in a file of a terabyte. Items whose sizes vary are stepped over, at about ten million a second, and giving the part
that varies a constant `within` makes them one size. `check` gets through about a million expectations a second, and
a checksum takes one or two seconds a gigabyte. `mend` usually takes at most ten times as long as `check`.

These are the exceptions, and they're limits that will stay:
- An unforced `mend` of fields on both sides of a huge array can step through it, as when the array lies over both
  fields. So can an unforced `set` of a value that the array takes as an argument.
- An unforced `mend` of one row visits them all if its checksum's range uses arithmetic. So does an unforced `set`.
  Give the range by plain `start`, `end`, `$start` or `$here` to avoid that.
- Many jumps into a long padded `text` make `dump` slow, and mending a long `text` is slow too.
- A jump may land anywhere, so `dump`, `gaps`, `map` and an unforced `set` follow every jump in the file, at one or
  two million a second.
- `get` and `show` take every way to a field, which can double the work at each level. So describe back pointers as
  plain numbers.

## What's proved, and what's only tested

Most of the proofs are about what's written once a field has been found. Finding it and its `within` is only tested.
Before a command writes, it tries its change out in memory, and it's proved to obey what that *trial* finds.

### What's proved

These are proved of `set`, for the value that you name:
- Only `set` and `mend` write files, and `set` writes the edit that it planned for its path and value.
- The new bytes hold the whole value, in the field's type. A number reads back from them, a text is padded
  only with NULs, and a `cstring` or a `varint` ends at its last byte. A value that doesn't fit the type and
  size is refused. That the byte order is the one you described is only tested.
- An edit in place writes only in the field, or from there up to the end of its `within`. Without `--mend`,
  one that succeeds is a single write of the new bytes.
- An edit that changes the file's size keeps every byte before and after the old value, and adds only the
  new bytes, if no other program changes the file meanwhile. That a forced one leaves none of the old value
  behind is only tested.
- Such an edit, with or without `--mend`, only succeeds if it compared the name with the open file after
  syncing the copy, and got a yes. That the comparison notices a replaced or removed file is only tested.
- Only a `cstring` or a `varint` changes its length. No new value ends past the `within` that it had before
  the edit, even with `--force`. If that `within` is its own, the file keeps its size.
- Outside its own `within`, a value only grows in place over bytes that are in the file, and for which a
  search found no owner.
- Without `--force`, no later byte shifts. Each field that the trial compared also keeps its start, `within`,
  stated count and size, apart from the edited value's size. For a damaged field, that goes for as much as
  could be worked out. Fields that damage hides aren't compared.
- A value that the trial finds not to read back needs `--force`. That plain `set` tries this whenever it
  matters is only tested.

These are proved of `mend`:
- On every run, it checks its trial as `check` would, and writes nothing unless that passes.
- It only writes over fields that were checked there, even to undo a write. If it succeeds, it has written
  every value that it planned, and nothing else.
- On every run, it also asks of each changed field whether its original value would be met, and writes nothing
  if one would. That it gets the right answer is only tested.
- Without `--force`, it only writes if its trial found no field that would move or be resized.

These are proved of `set --mend`:
- It writes nothing unless both the edit and a mend of the whole file were accepted, by the rules above.
- If it succeeds, it has written the value and the mended fields, and changed nothing else. If the file's
  size changes, they all go into one new copy.
- It always tries reading the value back, and needs `--force` if that fails.

The stretches of `gaps` and `map` are proved to cover each byte exactly once. Each says correctly whether its bytes
have one owner, several or none, among the owners that were collected. No value that the search met is left out of
those.

`+ - * / %` and the shifts are proved to give their exact answer for any two numbers, whenever there is one and it's
in range, and otherwise to give none.

### What's only tested

No proof covers reading the command line, or anything that's printed, including warnings. Nor is it proved that a
good edit or mend is accepted, or that a trial sees the file as it will be and looks at every field that matters.

Tests compare the program with a plain model, on random descriptions and files that include damaged ones. The model
has every type, `at`, `within` and `if`, and its expressions read offsets, a parameter and earlier fields.
- It says where the fields and their `within`s lie, which fields own each byte, and what `show` and `dump` print.
  That also tests that a path leads to the right field, and that a search skips nothing that matters.
- It says which edits are accepted, where their bytes go, and whether they fit and read back. It also says which
  damage gets a warning.
- It says which expectations there are, what they and their checksums come to, and which one an edit breaks. After
  a `mend`, it checks that they're met, and that only the printed fields have changed.

The rest is tested without the model.
- Random graphs and trees test that leaving out ways to a shared thing changes no answer and hides no disturbed
  field, and that a loop is reported just if there is one. NOTES.md says where this has a limit.
- Files with a known answer test that `mend` finds the values when there's no circle, and gives up on one that
  doesn't settle. On random files, `set --mend` is compared with `set` and then `mend`.
- A simulated machine tests that edits take turns, and that a failed write is undone. It also tests that an edit
  which changes the file's size survives a kill, a power loss or a failing disk whole or not at all. NOTES.md says
  what can tear an edit in place.
- Large files test that an element of a huge file is found without reading the rest, and that deep records, long
  linked lists, shared jumps and damaged lengths take no undue time or memory.
- Other tests cover the parser, the remaining operators and which numbers each is given, records that contain
  themselves, the reading of typed values, and the caches.
- That damage causes no crash is only tested too. Indexes and arithmetic that aren't proved safe are checked at
  run time.
