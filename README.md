# binfield

Lays a written description over a binary file, names the field behind every byte, and changes
single values where they lie. It also checks and mends checksums, lengths and magic numbers.
Build it with `stet release -o out/binfield`.

| Command | What it does |
|-|-|
| `get DESCRIPTION FILE [PATH]` | Prints a value, or all those below a path |
| `show DESCRIPTION FILE [PATH]` | Prints those values beside their bytes, in the description's order |
| `dump DESCRIPTION FILE [--from OFFSET] [--size BYTES]` | Prints every byte in the file's order, with the fields that own it |
| `gaps DESCRIPTION FILE` | Lists the stretches that no field explains |
| `map DESCRIPTION FILE` | Lists every stretch, as belonging to one field, to several or to none |
| `set DESCRIPTION FILE PATH VALUE [--mend] [--force]` | Changes one value, and with `--mend`, mends the whole file too |
| `check DESCRIPTION FILE [PATH]` | Lists the unmet expectations at or below a path |
| `mend DESCRIPTION FILE [PATH] [--force]` | Gives those fields their expected values |

```console
$ cp examples/dot.png /tmp/dot.png
$ out/binfield get examples/png.fields /tmp/dot.png 'chunks[1].body'
chunks[1].body.keyword = "Title"
chunks[1].body.text = "A dot"
$ out/binfield dump examples/png.fields /tmp/dot.png --from 0x52
00000052  49 45 4e 44              |IEND    |  chunks[3].kind = "IEND"
00000056  ae 42 60 82              |.B`.    |  chunks[3].crc = 2923585666
0000005a  73 74 72 61 79           |stray   |  (no field)
$ out/binfield gaps examples/png.fields /tmp/dot.png
0000005a..0000005f  5 bytes
$ out/binfield set examples/png.fields /tmp/dot.png chunks.0.body.width 640
binfield: warning: chunks[0].crc's expectation no longer holds
chunks[0].body.width = 1 -> 640
$ out/binfield check examples/png.fields /tmp/dot.png
chunks[0].crc = 981375829, expected 1809137835
5 checked, 1 unmet
$ out/binfield mend examples/png.fields /tmp/dot.png
chunks[0].crc = 981375829 -> 1809137835
$ out/binfield set examples/png.fields /tmp/dot.png chunks.0.body.width 1 --mend
chunks[0].body.width = 640 -> 1
chunks[0].crc = 1809137835 -> 981375829
$ out/binfield set examples/png.fields /tmp/dot.png chunks.0.size 12
binfield: chunks[0].size wasn't set: chunks[0].body would be resized. To insist, add --force
```

In a path, `rows[2]` and `rows.2` are the same, and `next*4` is short for `next.next.next.next`.
The exit code is 1 if the file doesn't match the description or lacks the field, 2 for a mistake in
the command or the description or a failed read or write, and 3 for an edit that needs `--force`.
Damage is reported on standard error, and the fields that can still be placed are listed.

## Descriptions

A description lists the file's fields in order, and defines records anywhere among them. It's little
endian unless it begins with `endian big`. examples/ has descriptions of PNG and ELF.

```
count: u16  # A comment.
entries: Entry(count)[count]

record Entry(total) {
  kind: u8
  size: u8
  name_at: u32
  name: cstring at name_at if name_at != 0
  body: choice kind { 1, 2 => f32, 3 => u8[total], else => bytes } within size
  padding: bytes(-$here % 4)
}
```

| Type | What it is |
|-|-|
| `u8`, `u16`, `u24` … `u64`, `i8` … `i64`, `f32`, `f64` | A number. Add `le` or `be` to choose its byte order, as in `u32be` |
| `varint` | An unsigned LEB128 number |
| `bytes(n)`, `text(n)` | n bytes. A text is padded with NULs. With no `(n)`, it takes the rest of the room |
| `cstring` | Text that ends with a NUL |
| `Name`, `Name(a, b)` | A record, whose arguments are whole numbers |
| `T[n]`, `T[]` | n items, or as many as fill the room. `u8[width][height]` is `height` rows |
| `T[until == v]`, `T[until a.b == v]` | Items up to and including the first that is `v`, or whose field is |
| `choice e { 1, 2 => T, "x" => U, else => V }` | The type that `e` selects |

| After a type | What it does |
|-|-|
| `at e` | Jumps: the field lies at this offset in the file, and takes no room in its record |
| `within e` | The field takes exactly this many bytes, which are the room for what it holds. Otherwise the room ends with the file |
| `if e` | The field is absent when this is 0 |
| `expect e` | The field should equal this. It comes last, and never affects the layout |

An expression can use its record's parameters and earlier fields, as in `header.sizes[2]`, numbers
(`12`, `0xc`, `0b1100`) and `"text"`. `$start` is the record's offset, `$here` is how far it has got,
and `$end` is where its room ends. From the loosest, the operators are `or`, `and`, the comparisons,
`|`, `^`, `&`, the shifts, `+ -` and `* / %`. Arithmetic is exact, and division and `>>` round down.
A shift may have any count from 0 up. A negative count is damage, and so is a division by 0, or any result
outside the range from -2^127 to 2^127 - 1.

When a `text` is compared with a quoted text, in a comparison, a choice or an `until`, NULs at the end
of either don't count. A `bytes` or a `cstring` has to match exactly.

### Expectations

A fixed-size integer, a `bytes` or a `text` may end with `expect e`, which is met when `field == e`. Here
`e` may also use the later fields of its record, and these:

| In an `expect` | What it gives |
|-|-|
| `start(f)`, `end(f)` | The offsets at which a field, member or item begins and ends, including its `within` |
| `crc32(a, b)`, `adler32(a, b)`, `sum(a, b)` | A checksum, or the plain total, of the bytes from offset `a` up to, but without, `b`. The field's own bytes count as zeros |

`check` exits with 1 if an expectation is unmet or can't be worked out, or if there's damage. The last two
are reported on standard error, and aren't counted. A thing that several jumps lead to is checked once,
under its first path.

### Shared jumps and loops

Bytes that are reached in two ways belong to several fields. `get` and `show` list every way. The other
commands go by the different things that jumps lead to, where a thing differs if its type, offset,
arguments or room does. They report the damage inside a thing once. Where more than eight fields own a
byte, `dump` prints `(more than 8 fields) ` and the first eight labels.

It's only a loop if a way reaches a record that it's already inside, so arrays may overlap or start together.
A way stops where it would loop, which is damage. Owners are counted over the first nine ways to each
thing, in the description's order, and later ways are left out. Without loops that changes no answer.
With them, a byte may get fewer owners than `show` lists, or even none. After the first loop, `gaps`,
`map`, `dump` and `check` only report those that are at most 200 levels down.

## Edits

Type a value as `get` prints it: a number, hex digits for bytes, or text with escapes such as `\x1b`
and `\\`. Put `--` before a value such as `-Infinity` that looks like an option.

`set` lays the file out with and without the new value, and refuses if another field would move, be
resized, appear or disappear. It also refuses a `cstring` or a `varint` whose new length would shift
the bytes after it. `--force` goes ahead. It leaves any stale offset, length or checksum for `mend` or
`--mend` to correct. A value that doesn't fit its field is refused even with `--force`. So is one of
any kind that would then run past its `within`, as when it lies over the bytes that give that size.

If an unforced edit leaves an expectation unmet or unworkable that was met, it's still made, and `set` warns
that the first such field's expectation "no longer holds".

Fields that damage hides can't be compared. If an unforced edit might disturb some, it's still made, and
`set` names the damage and warns that they "weren't checked".

A jump can lay a value over the bytes that decide its own type or place. If its path will then hold
another value or none, it needs `--force`, and `set` warns that it "won't read back", and says what the
path holds or why it's lost. A warning goes to standard error, and the exit code is still 0.

A `varint` that's stored in more bytes than its value needs keeps that length, if the new value fits in
it. Any other is written in its shortest form.

A `cstring` or a `varint` may lie in a `within`. The nearest one counts, whether it's the value's own
or that of a record or an array around it, and a jump leaves those around it behind.
- A new value that would end past the `within`, with its NUL, doesn't fit.
- If the `within` is the value's own, the value is always written in place, even over bytes that
  another field shares. It needs `--force` only if a field would be disturbed.
- If the `within` is around it, it's written in place when that disturbs no other field, and any
  further bytes that it takes belong to no field. Otherwise it needs `--force`, which shifts the later
  bytes. Here a damaged field that doesn't contain the value has every byte from its start, if that's
  known, to the end of its room. `gaps`, `map` and `dump` don't count it so.

Writing in place changes only the bytes of the new value. The rest of a longer old value stays, and
the file keeps its size, even if the value ends the file.

An edit that changes the file's size writes a copy, which then replaces the file. Just before that, with or
without `--mend`, the name has to lead to the file that was read. Otherwise `set` says that the file was replaced
or removed, leaves no copy behind, and exits with 2. A replacement in the last instant can still go unseen, and
be lost. So can another program's write into the file itself, if it doesn't wait for the lock.

## Mending

`mend` prints a line for each field that it changes. Expectations may depend on each other's fields, in
any order and through any number of steps, and only the final values count. Those that mending breaks are
mended too if they're at or below the path. Any others get `set`'s warning, unless `--force` is given.
A field is never rewritten if its original value would meet its own expectation in the mended file.

It writes in place once everything is worked out, and undoes its writes if one fails. It changes nothing,
and exits with:
- 3 if a field would move, be resized, appear or disappear. `--force` goes ahead, and the new layout then
  decides which expectations there are, and where their fields lie.
- 2 if a final value doesn't fit, or if expectations depend on each other in a circle and "don't settle".
  Two that want different values in one byte count as a circle, and so does one that moves its own field,
  or that could only be met by rewriting a field that's right.
- 1 if damage, or an expectation that can't be worked out, would remain at or below the path.

A field that an expression names is mended before it's read, wherever it lies. So a forced `mend` doesn't
go by stale offsets and lengths. It still can if an offset only gets at a mended field by its bytes, through a
checksum or a field that's laid over it. Such a file may be refused though it has no circle, or have two
lengths changed that agreed with each other. Name the field to avoid that.

It works in rounds, each of which goes over all the expectations. It gives up on a circle once a field in
it has changed in more than 8 rounds, once it sees the rounds repeat, or after 8 more rounds than there are
expectations.

### Setting and mending at once

`set --mend` leaves the same bytes as `set` and then `mend` with no path, and prints the lines of both.
`--force` counts for both parts, and there's no warning that an expectation "no longer holds". If either part
would be refused, so is the command, with that part's reason and exit code, and nothing is changed.

Mending may affect the value itself, as when you set a checksum to a wrong number. A value that wouldn't read
back from the mended file needs `--force`, and gets the warning. One that would run past a mended `within` is
always refused, though a `text` may lose its padding.

## Speed

Only what a question needs is read. If an array's items have one size, any of them is found at once,
even in a file of a terabyte. Items whose sizes vary are stepped over, at about ten million a second.
Giving the part that varies a constant `within` makes them one size.

`dump --from` doesn't read a `within` that ends at or before that offset, unless its type has jumps. So it
reports no damage in there, just as for earlier items of one size.

A jump may land anywhere, so `dump`, `gaps`, `map` and an unforced `set` follow every jump in the file,
at one or two million a second. So does any `set` that has to learn whether a value of another length can
stay in place. They keep about 200 bytes for each record or array that jumps lead to, and `dump` about 300
for each jump in its range. What several jumps lead to is walked only a few times, however many ways lead
there. But an expression that reads through a jump is worked out for each field that uses it.

`get` and `show` take every way, which can double the work at each level. So describe back pointers as
plain numbers.

If the description has a jump or the file's size changes, `set` follows its path a second time, to see
that the value still fits and reads back.

A checksum takes little memory, and one or two seconds a gigabyte. An unforced `set` only works out those
of the expectations that it may affect. To find them it visits each one that uses `$end`, has a range that
isn't given by plain `start`, `end`, `$start` or `$here`, or is in a record with jumps.

`check` gets through about a million expectations a second. `mend` takes up to ten times as long, and keeps
about 300 bytes for each. Even a long chain usually takes one or two rounds. But it can take a round a step if
each step needs both a new layout or argument and a later field that it doesn't name. `set --mend` does the
work of both commands, and then reads the value back.

## What's proved, and what's tested

Most proofs are about what's written once a field has been found. They have these gaps in common, which only
tests cover:
- Reading the command line, finding a field and its `within`, and all that's printed, including warnings.
- Before it writes, a command tries its change out in memory. It's proved to obey what that trial finds. It
  isn't proved that the trial sees the file as it will be, or looks at every field that matters.
- It isn't proved that a good edit or mend is accepted.

Proved of `set`, for the value that you name:
- Only `set` and `mend` write files, and `set` writes the edit that it planned for its path and value.
- The new bytes hold the whole value, in the field's type. A number reads back from them, a text is padded
  only with NULs, and a `cstring` or a `varint` ends at its last byte. A value that doesn't fit the type and
  size is refused. That the byte order is the one you described is only tested.
- An edit in place writes only in the field, or from there up to the end of its `within`. Without `--mend`,
  one that succeeds is a single write of the new bytes.
- An edit that changes the file's size keeps every byte before and after the old value, and adds only the
  new bytes, if no other program changes the file meanwhile. That a forced one leaves none of the old value
  behind is only tested.
- Such an edit, with or without `--mend`, only succeeds if it compared the name with the open file after
  syncing the copy, and got a yes. That the comparison notices a replaced or removed file is only tested.
- Only a `cstring` or a `varint` changes its length. No new value ends past the `within` that it had before
  the edit, even with `--force`. If that `within` is its own, the file keeps its size.
- Outside its own `within`, a value only grows in place over bytes that are in the file, and for which a
  search found no owner.
- Without `--force`, no later byte shifts. Each field that the trial compared also keeps its start, `within`,
  stated count and size, apart from the edited value's size. For a damaged field, that goes for as much as
  could be worked out. Fields that damage hides aren't compared.
- A value that the trial finds not to read back needs `--force`. That plain `set` tries this whenever it
  matters is only tested.

Proved of `mend`:
- On every run, it checks its trial as `check` would, and writes nothing unless that passes.
- It only writes over fields that were checked there, even to undo a write. If it succeeds, it has written
  every value that it planned, and nothing else.
- On every run, it also asks of each changed field whether its original value would be met, and writes nothing
  if one would. That it gets the right answer is only tested.
- Without `--force`, it only writes if its trial found no field that would move or be resized.

Proved of `set --mend`:
- It writes nothing unless both the edit and a mend of the whole file were accepted, by the rules above.
- If it succeeds, it has written the value and the mended fields, and changed nothing else. If the file's
  size changes, they all go into one new copy.
- It always tries reading the value back, and needs `--force` if that fails.

Proved of `gaps` and `map`:
- The stretches cover each byte exactly once. Each says correctly whether its bytes have one owner, several
  or none, among the owners that were collected. No value that the search met is left out of those.

Proved of expressions:
- `+ - * / %` and the shifts give their exact answer for any two numbers, whenever there is one and it's in
  range, and otherwise give none.

Only tested, against a plain model:
- Where the fields and their `within`s lie, and that a path leads to the field that a listing shows.
- That a search skips nothing that matters, that the trial pairs the right fields and knows the edited
  one, and that no owner is collected twice or without a field.
- That a padded `varint` keeps its length, that a growing value keeps off a damaged field, and which
  damage gets a warning.
- Which edits are accepted, and that a value still fits and reads back if the edit changes its own
  `within`, type or place, or else gets the warning.
- `dump`, and the printing of each kind of value.
- Which expectations there are, what they and their checksums come to, and which one an edit breaks.
- That the file which `mend` tries out is the one that its writes leave, and that its lines name the right
  fields.

The model gets random descriptions and files, including damaged ones, and small arrays whose items
depend on one thing at a time. It has every type, `at`, `within` and `if`. Its expressions read `$start`,
`$here`, `$end`, a parameter, and the members and items of earlier fields.

Only tested, without the model:
- The parser, the other operators, which numbers an operator is given, and records that contain themselves.
- That leaving out ways to a shared thing changes no answer, and hides no loop or disturbed field. Random
  graphs of nodes are compared with `show`, which takes every way. NOTES.md says where this has a limit.
- That each command reports a loop just if there is one, which is compared with a plain search of random trees.
- That `mend` finds the values when there's no circle, and leaves just the right file after a name in a list or a
  table gets another length. Also that it gives up on a circle, undoes a failed write, and takes
  turns with other edits.
- That `set --mend` leaves the bytes and prints the lines of `set` and then `mend`, and that `check` then passes,
  which are compared on random files. Also its warnings, the order and undoing of its writes, that it takes
  one turn, and that it notices a value which mending loses or cuts.
- Reading what's typed: digits, escapes, and the rounding of a float.
- The caches of pages, of references and of long cstrings, and that an element of a huge file is found
  without reading the rest.
- That deep records, long linked lists, shared jumps and damaged lengths take no undue time or memory.
- That an edit which changes the file's size survives a kill, a power loss or a failing disk whole or
  not at all, and that two edits at once take turns. NOTES.md says what can tear an edit in place.
- That damage causes no crash. Indexes and arithmetic that aren't proved safe are checked at run time.
