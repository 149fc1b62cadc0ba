# Reviews

## 2027-01-07, at 3b481e9

Four bugs, all seen in the built program. Each description below is the file `d`.

### What I tried
- About 130,000 small containers built from a known answer, with stale offsets, lengths and checksums, or
  with a longer name. These found bugs 1 and 2.
- 18,000 random descriptions, comparing `show`, `map` and `dump`, `set --mend` with `set` and then `mend`,
  and the warnings with `get` and `check`. Also 6,000 chains of expectations. These found nothing.
- Odd values, options and file names, the deepest expressions, the PNG and ELF examples, links and pipes,
  40 edits at once, a kill, and a file that's cut short or replaced while in use.
- Files of up to a terabyte, which found bugs 3 and 4.

### Bug 1: a forced mend spoils lengths that were right, and exits with 0
```
head: Node
record Node {
  n: u8 expect end(data) - start(data)
  data: text(n)
  name: cstring
  to: u16 expect $start + size
  size: u16 expect end(size) - $start
  next: Node at to if to < $end
}
```
```bash
printf '\x06ABCDEFbob\0\x0f\0\x0f\0\x06ABCDEFann\0\x1e\0\x0f\0\x05ABCDEeve\0\x2c\0\x0e\0' > f
binfield check d f   # 9 checked, 0 unmet
binfield set d f head.name christop --force --mend
```
**Right:** mend `head.size` and the three `to`s, and nothing else. The later nodes have only shifted, and each
`n` is met there. That's what happens without the `expect` on `n`, and the result passes `check` with it.

**Seen:** it also writes `head.next.n = 6 -> 7` and `head.next.next.n = 5 -> 7`. The last node's `data` goes
from "ABCDE" to "ABCDEev", and its `name` from "eve" to "e". There's no warning, and `check` passes.
`set --force` and then `mend --force` do the same.

### Bug 2: a forced mend says "don't settle" where there's no circle
```
a_at: u8 expect end(b_at)
b_at: u8 expect a_at + a.size
a: Entry at a_at
b: Entry at b_at
record Entry { name: cstring, size: u8 expect end(size) - $start }
```
```bash
printf '\2\7bob\0\5ann\0\5' > f
binfield check d f   # 4 checked, 0 unmet
binfield set d f a.name alice --force --mend
```
**Right:** `b_at = 7 -> 9` and `a.size = 5 -> 7`, with exit code 0. `b_at` needs `a.size`, which only needs the
name. README.md allows dependencies "in any order", and a longer `cstring` with stale offsets is the ticket's
own example.

**Seen:** exit code 2, and "the expectations don't settle, and b_at is left unmet". So with `alexis` and
`christopher`, though `alic` works. After a plain `set --force`, `mend --force` fails too, but
`mend d f a --force` and then `mend --force` succeed. A linked list with `to: u8 expect $start + size` before
its name and size fails in the same way.

### Bug 3: an unforced mend of two checksums in a disk image takes minutes
```
sectors: bytes(512)[]
primary: Header at 512
backup: Header at $end - 512
record Header { id: u32, crc: u32 expect crc32($start, $here) }
```
```bash
rm -f f; truncate -s 1T f
binfield mend d f
```
**Right:** an answer at once, since the sectors have one size and "only what a question needs is read".
`check`, `mend --force`, `mend d f primary` and `mend d f backup` each take 0.01 s.

**Seen:** the right two lines, after 130 s. With a `u8[]` over both mended fields, 128 MiB takes 9 s.

### Bug 4: `dump --from` reads all of an earlier `within`
```
size: u64
packets: Packet[] within size
trailer: u32
record Packet { n: u8, data: bytes(n) }
```
```bash
printf '\0\0\0\x10\0\0\0\0' > f; truncate -s $((0x1000000c)) f
binfield dump d f --from 0x10000008
```
**Right:** the trailer's one row at once, by rule 5 in NOTES.md, since `size` says where it lies.
`get d f trailer` takes under 0.01 s.

**Seen:** that row after 24 s. It takes 23 s for 2 GiB of 8-byte packets, and grows with their number.

### For the owner to decide
README.md or NOTES.md names or allows each of these, but they could hurt a user.
- **A file that's replaced during an edit is lost.** I moved a new file over one of 1 GiB while
  `set --force --mend` was changing its size. The edited old file then replaced the new one, with exit code 0
  and no warning. A `mend` in place noticed, and exited with 2.
- **A stale offset with no `expect` makes `--force --mend` write over other data.** With
  `to: u8 name: cstring note: text(4) tag: text(2) at to expect "OK"` over `\x09bob\0keepOK`, setting `name` to
  `alice` turns `note` into "keOK". It prints only `name` and `tag`, and exits with 0.
- **"A round a step" is met by a plain linked list.** Give each node `to: u32 expect $start + size` before a
  `size` that has an `expect`. A longer first name with `--force --mend` takes 9 s for 2,000 nodes, and 38 s for
  4,000, which is a file of 56 KB.
- **An edit that changes the file's size replaces the file,** even without `--force`. Other hard links keep
  the old bytes. It also drops the set-user-ID and set-group-ID bits (6755 became 755), which no page says.

## 2027-01-07, second review, at 946d0f5

Four more bugs, all seen in the built program: one wrong answer, and three that are only slow. None of them
loses data. The code hasn't changed since the review above, so its bugs still stand.

### What I tried
- About 73,000 random descriptions against a model of my own, written from README.md. Unlike the project's
  model, it has records that contain themselves, every operator, and keywords as names. It judged `show`, `map`,
  `check`, 230,000 `set`s and 17,000 `mend`s, all unforced. Only bug 5 came up.
- Trees, string tables and long padded texts, and header edits in front of huge arrays. These found the four bugs.
- Edge cases of floats, negative numbers, raw bytes as values, `#` in quoted text, CRLF, and arrays nested to
  the limit. Closed and full standard streams, swapped arguments, a 255-byte file name, extended attributes,
  and `dump` appended to its own file. These found nothing.

### Bug 5: a sound tree is reported as a loop, so `check` fails and `mend` refuses
```
root: Node at $end - 4
record Node { id: u8, n: u8, first: u8, kids: Node[n] at first, total: u8 expect id + n }
```
```bash
printf '\2\0\0\2\3\0\0\3\1\2\0\3' > f   # two leaves, and then the root
binfield check d f
binfield set d f root.kids.0.id 9 --mend
```
**Right:** "3 checked, 0 unmet" with exit code 0, and then the edit, with `total` mended to 9. A leaf has no
children, so its jump leads to no record. By NOTES.md, a loop is a jump "to a record that it's already inside".
A writer that puts children before their parent can easily give a leaf the offset of the array that it's in.

**Seen:** "root.kids[0].kids: the jump to 0x0 leads back to itself", and the same for `kids[1]`. `get`, `map`
and `check` exit with 1. So do `mend` and `set --mend`, which change nothing, even with `--force`. Plain `set`
warns that fields "weren't checked". With the leaves' unused `first` at 1 in place of 0, all of them work.

It also happens when the array isn't empty. In `\2\0\1\2\3\1\0\4\1\2\0\3`, the second child shares the first as
its own child. That's no loop either, but `get` reports one, and leaves out `root.kids[1].kids[0]`.

### Bug 6: `dump` of a 1.2 MB file with a padded string table takes 82 s
```
count: u32
entries: Entry[count]
strings: text(0x100000)
record Entry { name_at: u32, name: cstring at name_at }
```
```bash
python3 -c "
import struct, sys
n = 40000
names = b''.join(b'%05d\0' % i for i in range(n)).ljust(1 << 20, b'\0')
sys.stdout.buffer.write(struct.pack(f'<{n + 1}I', n, *(4 + 4 * n + 6 * i for i in range(n))) + names)" > f
binfield dump d f > /dev/null
```
**Right:** well under a second. With `bytes` in place of `text` it takes 0.08 s, and `show` takes 0.03 s as it is.

**Seen:** it finishes after 82 s.

### Bug 7: setting a header's version takes minutes, if a huge array has it as an argument
```
version: u32
rows: Row(version)[]
record Row(version) { id: u32, flags: u32 if version >= 1 }
```
```bash
printf '\2' > f; truncate -s $((2**31 + 4)) f
binfield set d f version 3
```
**Right:** an answer at once. There's no jump and no expectation, the rows have one size, and nothing moves.
README.md says that "only what a question needs is read". `check`, `map` and `set --force` take under 0.01 s.

**Seen:** the right line, after 125 s for these 2 GiB, and 20 s for 256 MiB. Setting `kind` to 1 in
`kind: u32 samples: choice kind { 0 => i16[], 1 => u16[] }` is slow too, at 11 s for 256 MiB.

### Bug 8: mending one byte of a long padding takes a minute and 1.2 GiB
```
id: u32
reserved: text expect ""
```
```bash
rm -f f; truncate -s 200M f; printf x >> f
binfield mend d f
```
**Right:** a second or two. `check` takes 0.12 s, and README.md says that `mend` "takes up to ten times as long".
Clearing a 200 MiB `text` with `set` takes 2 s.

**Seen:** it finishes after 57 s, and uses 1.2 GiB of memory. With 64 MiB it takes 17 s.

### For the owner to decide
README.md or NOTES.md names or allows each of these, but they could hurt a user.
- **An unforced `set` changes another field's value without a word,** if they share bytes. In an object file
  from `gcc -c`, with examples/elf64.fields, setting the name `.rela.text` to `.rela.code` also renamed `.text`
  to `.code`. It printed only the first, and exited with 0.
- **A shorter value leaves its old tail in front of data that isn't described yet.** With just `n: varint` over
  `\xac\x02REST`, an unforced `set d f n 5` leaves `\x05\x02REST`, with no warning. The format's real reader then
  finds a stray byte.
- **Forcing a value inside a fixed-size slot shifts every later slot,** though it fits its own. Take
  `rows: Slot[] record Slot { row: Row within 8 } record Row { name: cstring, age: u8 }` over
  `bob\0\x2a\0\0\0eve\0\x1e\0\0\0`. Forcing the first name to `al` turns "eve" into "ve" and cuts the last slot
  short, with exit code 0 and no warning.
- **Growing a last `cstring` by one byte fills a sparse file,** without `--force`. One of 2 GiB went from 4 KiB
  on disk to 2 GiB, so a larger image could fill the disk.
- **`mend` holds the lock while it prints a long list.** With 20,000 mended fields,
  `binfield mend d f | { read line; binfield set d f …; cat; }` hung until I ended it.
- **`mend` of one sector can visit them all.** With `c: u32 expect crc32($start, $start + 508)` in each sector
  of 1 TiB, I ended `mend d f rows.1000000` after 20 s. With `$here` as the range's end, it's done at once.
  README.md only gives this limit for `set`.
