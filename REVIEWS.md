# Reviews

## 2027-01-07, at 3b481e9

Four bugs, all seen in the built program. Each description below is the file `d`.

### What I tried
- About 130,000 small containers built from a known answer, with stale offsets, lengths and checksums, or
  with a longer name. These found bugs 1 and 2.
- 18,000 random descriptions, comparing `show`, `map` and `dump`, `set --mend` with `set` and then `mend`,
  and the warnings with `get` and `check`. Also 6,000 chains of expectations. These found nothing.
- Odd values, options and file names, the deepest expressions, the PNG and ELF examples, links and pipes,
  40 edits at once, a kill, and a file that's cut short or replaced while in use.
- Files of up to a terabyte, which found bugs 3 and 4.

### Bug 1: a forced mend spoils lengths that were right, and exits with 0
```
head: Node
record Node {
  n: u8 expect end(data) - start(data)
  data: text(n)
  name: cstring
  to: u16 expect $start + size
  size: u16 expect end(size) - $start
  next: Node at to if to < $end
}
```
```bash
printf '\x06ABCDEFbob\0\x0f\0\x0f\0\x06ABCDEFann\0\x1e\0\x0f\0\x05ABCDEeve\0\x2c\0\x0e\0' > f
binfield check d f   # 9 checked, 0 unmet
binfield set d f head.name christop --force --mend
```
**Right:** mend `head.size` and the three `to`s, and nothing else. The later nodes have only shifted, and each
`n` is met there. That's what happens without the `expect` on `n`, and the result passes `check` with it.

**Seen:** it also writes `head.next.n = 6 -> 7` and `head.next.next.n = 5 -> 7`. The last node's `data` goes
from "ABCDE" to "ABCDEev", and its `name` from "eve" to "e". There's no warning, and `check` passes.
`set --force` and then `mend --force` do the same.

### Bug 2: a forced mend says "don't settle" where there's no circle
```
a_at: u8 expect end(b_at)
b_at: u8 expect a_at + a.size
a: Entry at a_at
b: Entry at b_at
record Entry { name: cstring, size: u8 expect end(size) - $start }
```
```bash
printf '\2\7bob\0\5ann\0\5' > f
binfield check d f   # 4 checked, 0 unmet
binfield set d f a.name alice --force --mend
```
**Right:** `b_at = 7 -> 9` and `a.size = 5 -> 7`, with exit code 0. `b_at` needs `a.size`, which only needs the
name. README.md allows dependencies "in any order", and a longer `cstring` with stale offsets is the ticket's
own example.

**Seen:** exit code 2, and "the expectations don't settle, and b_at is left unmet". So with `alexis` and
`christopher`, though `alic` works. After a plain `set --force`, `mend --force` fails too, but
`mend d f a --force` and then `mend --force` succeed. A linked list with `to: u8 expect $start + size` before
its name and size fails in the same way.

### Bug 3: an unforced mend of two checksums in a disk image takes minutes
```
sectors: bytes(512)[]
primary: Header at 512
backup: Header at $end - 512
record Header { id: u32, crc: u32 expect crc32($start, $here) }
```
```bash
rm -f f; truncate -s 1T f
binfield mend d f
```
**Right:** an answer at once, since the sectors have one size and "only what a question needs is read".
`check`, `mend --force`, `mend d f primary` and `mend d f backup` each take 0.01 s.

**Seen:** the right two lines, after 130 s. With a `u8[]` over both mended fields, 128 MiB takes 9 s.

### Bug 4: `dump --from` reads all of an earlier `within`
```
size: u64
packets: Packet[] within size
trailer: u32
record Packet { n: u8, data: bytes(n) }
```
```bash
printf '\0\0\0\x10\0\0\0\0' > f; truncate -s $((0x1000000c)) f
binfield dump d f --from 0x10000008
```
**Right:** the trailer's one row at once, by rule 5 in NOTES.md, since `size` says where it lies.
`get d f trailer` takes under 0.01 s.

**Seen:** that row after 24 s. It takes 23 s for 2 GiB of 8-byte packets, and grows with their number.

### For the owner to decide
README.md or NOTES.md names or allows each of these, but they could hurt a user.
- **A file that's replaced during an edit is lost.** I moved a new file over one of 1 GiB while
  `set --force --mend` was changing its size. The edited old file then replaced the new one, with exit code 0
  and no warning. A `mend` in place noticed, and exited with 2.
- **A stale offset with no `expect` makes `--force --mend` write over other data.** With
  `to: u8 name: cstring note: text(4) tag: text(2) at to expect "OK"` over `\x09bob\0keepOK`, setting `name` to
  `alice` turns `note` into "keOK". It prints only `name` and `tag`, and exits with 0.
- **"A round a step" is met by a plain linked list.** Give each node `to: u32 expect $start + size` before a
  `size` that has an `expect`. A longer first name with `--force --mend` takes 9 s for 2,000 nodes, and 38 s for
  4,000, which is a file of 56 KB.
- **An edit that changes the file's size replaces the file,** even without `--force`. Other hard links keep
  the old bytes. It also drops the set-user-ID and set-group-ID bits (6755 became 755), which no page says.
