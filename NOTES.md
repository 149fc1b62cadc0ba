# Notes

## Rules that must always hold
1. An edit changes only the bytes of the field that I named, and any further ones that its new value takes in a
   `within`. A value that has its own `within` changes no byte outside it, and never the file's size. Any other
   value only takes bytes from another field if I insist. Mending never changes the file's size, and each byte
   that it changes belongs, in the mended file, to a field that it printed.
2. An edit that would move or resize another field is refused unless I insist. A refused edit or mend changes
   nothing.
3. Every byte is reported exactly once, as belonging to one field, to several or to none.
4. A value that I set reads back as that value, unless I insisted and was told that it won't. One that doesn't
   fit its field, or would run past its `within`, is refused even if I insist, and is never cut.
5. One element of a huge file appears without the rest being read, and it's the same element that a full listing
   shows.
6. A damaged file never crashes the command. I'm told what's wrong, and see the fields that can still be placed.
   A file without a loop is never reported as having one.
7. Many ways to the same bytes never keep `gaps`, `map`, `dump` or `set` busy, and never let an edit through
   that would disturb a field.
8. After `mend` or `set --mend` succeeds, `check` of what was mended exits with 0. `set --mend` leaves the same
   bytes as `set` and then `mend`, each with the same `--force`.
9. Mending never rewrites a field whose original value would meet its own expectation in the mended file. That
   holds even if another field that shares its bytes needs the change, so such a mend is refused.

## Other rules that a user would notice

### Descriptions and values
- The binary file has to be a plain file, and not a pipe or a device. One that gives its size as 0, as those in
  /proc do, counts as empty.
- A field may have at most 1,000 operators and arrays. More is a mistake in the description.
- A shift may have any count from 0 up. A negative count is damage, and so is a division by 0, or any result
  outside the range from -2^127 to 2^127 - 1.
- When a `text` is compared with a quoted text, in a comparison, a choice or an `until`, NULs at the end of either
  don't count. A `bytes` or a `cstring` has to match exactly, and a number never equals a text.
- NULs at the end of a `text` are padding, so ones that were typed there aren't shown again.
- A float is rounded to the nearest that its field can hold. Every NaN is shown as `NaN`.
- A `varint` of ten bytes may hold more than 64 bits. That's shown, but can't be set.
- A label shows a value's first 32 bytes, and `...` if there are more. So does the line that `set` prints. A `text`
  of more than 1 MiB always gets the `...`, even if the rest is padding.
- Only single values own bytes. What a `within` leaves over belongs to no field.

### Damage
- These count as damage: an array item that takes no bytes, a loop, nesting more than 200 deep between jumps, and a
  chain of more than 50 fields that are each placed by the one before, through an expression or an `until`.
- It's also damage if an expression or an `until` has to compare a field of more than 256 MiB. Nor can a `text` of
  more than that be set, which exits with 2.
- After damage, the fields that follow it can't be placed, up to the end of the nearest `within` or jump. Jumps
  that don't depend on it are still followed.
- A `dump` from offset 0 reports all damage. From a later one, it doesn't read earlier items of one size, or a
  `within` that ends by then and has no jumps, so it reports no damage in those. It still reports such a `within`
  if it's cut short. It reads one that holds a choice if the chosen type has jumps, or if no choice can be made
  and any of the types has.

### Shared jumps and loops
- Bytes that are reached in two ways belong to several fields. `get` and `show` list every way. The other commands
  go by the different things that jumps lead to, where a thing differs if its type, offset, arguments or room does.
  They report the damage inside a thing once, and `check` checks it once, under its first path. A record that's
  reached both in line and by a jump is checked once for each.
- Where more than eight fields own a byte, `dump` prints `(more than 8 fields) ` and the first eight labels.
- A way stops where it would loop. A jump to a record is a loop if the way is already inside that record by way of
  a jump, whatever its arguments and room. A field's jump to an array is one if that field has already jumped to
  the same offset on the way, and the new array holds the item that the way went into. That's reported at the
  array, which isn't entered. So arrays may overlap or start together.
- Owners are counted over the first nine ways to each thing, in the description's order. Without loops that changes
  no answer. With them, a byte may get fewer owners than `show` lists, or even none.
- After the first loop, `gaps`, `map`, `dump` and `check` only report those that are at most 200 levels down.
- What's a loop can depend on the way there. An edit that may be harmless needs `--force` if over 100 such ways
  would have to be tried to one thing. `gaps`, `map` and `dump` can miss a loop that only appears after 16 ways to
  one thing, and `check` and `mend` one that only appears after 8. `check` can also miss a record that loops hide
  on the first 100 ways, but it then reports a loop.

### Where a new value goes
- Writing in place changes only the bytes of the new value, even if another field shares them. The rest of a longer
  old value stays. A forced value that can't be written in place replaces the old value's bytes, and all later
  bytes shift, unchanged.
- A `varint` that's stored in more bytes than its value needs keeps that length, if the new value fits in it. Any
  other is written in its shortest form.
- Outside any `within`, a shorter `cstring` or `varint` is written in place if that disturbs no field. One at the
  very end of the file shrinks or grows the file, even without `--force`.
- The nearest `within` counts, whether it's the value's own or that of a record or an array around it. A jump
  leaves those around it behind. A `cstring` has to fit there with its NUL.
- In its own `within`, a value is always written in place, and needs `--force` only if a field would be disturbed.
- In a `within` around it, a value is written in place if that disturbs no other field, and any further bytes that
  it takes belong to no field. Otherwise it needs `--force`. Here, though not in `gaps`, `map` and `dump`, a
  damaged field has every byte from its start, if that's known, to the end of its room. That leaves out the records
  and arrays on the value's path.
- A `within` that's cut short by another has only the room that's left of it. So does a value's own `within` that's
  cut short by the end of the file. If that cuts one around the value, a new value that ends past the file but
  inside the `within` exits with 3, and `--force` makes the file grow.
- If a forced edit changes or shifts the bytes that give a `within`'s size, the value has to fit both its old size
  and its new one. If the edit gives the value another `within`, type or place, it mustn't run past any `within`
  that it then lies in. That goes for every kind of value, and exits with 2.

### What an edit refuses, and warns of
- A field that only changes its type, and keeps its path, place and size, isn't disturbed.
- A field that's damaged both before and after an edit only stops it if its start, its `within`, or its stated size
  or count would change. Repairing damage needs `--force`, since fields appear.
- If an unforced edit might disturb fields that damage hides, it's still made, and `set` warns that they "weren't
  checked". It names the first such damage, which may be a loop. It also warns if the edit changes what's wrong
  with a damaged field. It doesn't if the damage hides no field, or only ones in a part that has no jumps and lies
  clear of the edit.
- An edit needs `--force` if the value itself would move, disappear, resize its own `within`, or be read with
  another size than it was written with, or as another value.
- A value reads back if `get` then prints the same for its path, wherever that leads. Another field of more than
  256 MiB is taken to hold another value. If a forced value "won't read back", `set` says so, and says what the
  path holds or why it's lost.
- The warning that an expectation "no longer holds" names the first that was met, and is now unmet or can't be
  worked out. It goes by the field's path, even if the edit gives its record another type.

### Expectations
- A `bytes` or a `text` with no size may have an `expect`, but not a choice. It may name its own field, and its
  `$here` is how far the record had got before that field.
- `start` and `end` of a field that's absent, or that can't be placed, can't be worked out.
- `check` reports all damage at or below its path, even where nothing is expected. It treats an expectation that
  can't be worked out as damage, and doesn't count it. It shows an expected text in hex if the field is `bytes`,
  and otherwise in quotes. Its counts have no commas.

### Mending
- Only final values count. Expectations that mending breaks are mended too, if they're at or below the path. Any
  others get `set`'s warning, and so does damage outside the path that hides fields, unless `--force` is given.
- `mend` is refused for the first of these reasons that applies:
  - With exit code 3, a field would be disturbed. `--force` goes ahead, and the new layout then decides which
    expectations there are, and where their fields lie.
  - With 2, a final value doesn't fit, or expectations depend on each other in a circle and "don't settle". Two
    that want different values in one byte count as a circle, and so does one that moves its own field, or that
    could only be met by breaking rule 9.
  - With 1, damage, or an expectation that can't be worked out, would remain at or below the path.
- An expected value doesn't fit unless the field could equal it. So a `bytes` needs just its own size, and a number
  never fits a `text`.
- `mend` works in rounds, each of which goes over all the expectations. It gives up on a circle once a field in it
  has changed in more than 8 rounds, once the rounds repeat, or after 8 more rounds than there are expectations.
- A field that an expression names is mended before it's read, so a forced `mend` doesn't go by stale offsets and
  lengths. It still can if an offset only gets at a mended field by its bytes, through a checksum or a field that's
  laid over it. Such a file may be refused though it has no circle, or have two lengths changed that agreed with
  each other. Name the field to avoid that.
- For rule 9, one field at a time gets its original bytes back, and its record keeps its place and arguments. If a
  forced `mend` moves a field, those are the bytes that the file held at its new place.
- `set --mend` prints the lines of both commands, and no warning that an expectation "no longer holds". A refusal
  has the reason and the exit code of the part that's refused. `set`'s come first. `mend`'s come next, and say
  both that the value wasn't set and that nothing was mended. Last come those for what mending does to the value.
- For `set --mend`, the mended file decides whether the value reads back. The value has to fit its `within`s there
  too, as if the edit had changed them, except that mending may cut off a `text`'s padding.

### Writing
- The commands that only read take no lock. `set --mend` holds it throughout.
- In place, there's one write for the value, and then one for each mended field. They go to the file that was read,
  and never to one that has taken its name since. A power cut can tear a write that spans disk sectors, and that or
  a kill can leave just some of the writes made.
- If a write fails, all are undone, unless the command is stopped first or that fails too. If only the sync at the
  end fails, the writes stay, and the exit code is 2.
- A copy replaces the file once, already mended. Just before that, the name has to lead to the file that was read.
  Otherwise `set` says that the file was replaced or removed, leaves no copy behind, and exits with 2. A
  replacement in the last instant can still go unseen, and be lost. So can another program's write into the file
  itself, if it doesn't wait for the lock.
- `set` prints its line once the edit is made. If that can't be printed, the edit stays, though the exit code
  isn't 0.

### Time and memory
- Any `set` follows every jump if it has to learn whether a value of another length can stay in place. If the
  description has a jump or the file's size changes, it also follows its path a second time.
- Following jumps keeps about 200 bytes for each record or array that they lead to, and `dump` keeps about 300 for
  each jump in its range. An expression that reads through a jump is worked out for each field that uses it.
- A checksum takes little memory. An unforced `set` only works out those that it may affect. To find them it also
  visits each expectation that uses `$end`, or is in a record with jumps.
- `mend` keeps about 300 bytes for each expectation. Even a long chain usually takes one or two rounds. But it can
  take a round a step if each step needs both a new layout or argument and a later field that it doesn't name.
