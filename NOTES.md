# Notes

## Rules that must always hold
1. An edit changes only the bytes of the field that I named, and any further ones that its new value takes in a
   `within`. A value that has its own `within` changes no byte outside it, and never the file's size. Any other
   value only takes bytes from another field if I insist. Mending never changes the file's size, and each byte
   that it changes belongs, in the mended file, to a field that it printed.
2. An edit that would move or resize another field is refused unless I insist. A refused edit or mend changes
   nothing.
3. Every byte is reported exactly once, as belonging to one field, to several or to none.
4. A value that I set reads back as that value, unless I insisted and was told that it won't. One that doesn't
   fit its field, or would run past its `within`, is refused even if I insist, and is never cut.
5. One element of a huge file appears without the rest being read, and it's the same element that a full listing
   shows.
6. A damaged file never crashes the command. I'm told what's wrong, and see the fields that can still be placed.
   A file without a loop is never reported as having one.
7. Many ways to the same bytes never keep `gaps`, `map`, `dump` or `set` busy, and never let an edit through
   that would disturb a field.
8. After `mend` or `set --mend` succeeds, `check` of what was mended exits with 0. `set --mend` leaves the same
   bytes as `set` and then `mend`, each with the same `--force`.
9. Mending never rewrites a field whose original value would meet its own expectation in the mended file. That
   holds even if another field that shares its bytes needs the change, so such a mend is refused.

## Other rules that a user would notice
- A forced value of another length that can't be written in place replaces the old value's bytes, and
  all later bytes shift, unchanged. Stored offsets and lengths aren't corrected without `--mend`.
- An edit may change bytes that another field shares, since they're the named field's too.
- A field that appears or disappears counts as moved. One that only changes its type, and keeps its
  path, place and size, doesn't.
- Only single values own bytes. What a `within` leaves over belongs to no field.
- These count as damage: an array item that takes no bytes, a jump to a record that it's already
  inside by way of a jump, whatever its arguments and room, nesting more than 200 deep between jumps,
  and a chain of more than 50 fields that are each placed by the one before, through an expression or
  an `until`. The stack sets the last two.
- A field's jump to an array is a loop if that field has already jumped to the same offset on the way, and
  the new array holds the item that the way went into. It's reported at the array, which isn't entered.
- So what's a loop can depend on the way there. An edit that may be harmless needs `--force` if over 100
  such ways would have to be tried to one thing. `gaps`, `map` and `dump` can miss a loop that only appears
  after 16 ways to one thing, and `check` and `mend` one that only appears after 8. `check` can also miss a
  record that loops hide on the first 100 ways, but it then reports a loop.
- It's also damage if an expression or an `until` has to compare a field of more than 256 MiB, since
  that's read into memory. Nor can a `text` of more than that be set, which exits with 2.
- A label shows a value's first 32 bytes, and `...` if there are more. So does the line that `set`
  prints. A `text` of more than 1 MiB always gets the `...`, even if the rest is padding.
- A field may have at most 1,000 operators and arrays. More is a mistake in the description.
- After damage, the fields that follow it can't be placed, up to the end of the nearest `within` or
  jump. Jumps that don't depend on it are still followed.
- A `dump` from offset 0 reports all damage, even in an empty `within` that lies there. From a later one, it
  still reports an earlier `within` that's cut short. It reads one that holds a choice if the chosen type has
  jumps, or if no choice can be made and any of the types has.
- The warning that fields "weren't checked" names only the first such damage, which may be a loop. It's
  also given if the edit changes what's wrong with a damaged field. It's left out if the damage hides no
  field, or only ones in a part that has no jumps and lies clear of the edit.
- A field that's damaged both before and after an edit only stops it if its start, its `within`, or its
  stated size or count would change. Mending damage needs `--force`, since fields appear.
- A damaged field that only lies over a growing value's bytes doesn't contain it. Only the records and
  arrays on the value's path do.
- Outside any `within`, a shorter `cstring` or `varint` is written in place if that disturbs no field,
  and the rest of its old bytes stay. One at the very end of the file shrinks or grows the file.
- A `within` that's cut short by another one has only the room that's left of it. So does a value's
  own `within` that's cut short by the end of the file.
- If a `within` around a value is cut short by the end of the file, a new value that ends past the file
  but inside the `within` fits, but can't be written in place. So it exits with 3, and `--force` makes the
  file grow. With the value's own `within`, it doesn't fit.
- If a `within`'s size is read from bytes that a forced edit changes or shifts, the value has to fit
  both its old size and its new one. If the edit gives the value another `within`, type or place, it
  mustn't run past any `within` that it then lies in. That goes for every kind of value, and exits with 2.
- An edit also needs `--force` if the value itself would move, disappear, resize its own `within`, or be
  read with another size than it was written with, or as another value.
- A value reads back if `get` then prints the same for its path, wherever that leads. If it leads to
  another field of more than 256 MiB, that's taken to hold another value.
- An edit that changes the file's size replaces the file with a new one, even at its very end and without
  `--force`. That copies every byte and fills the holes of a sparse file, and other hard links keep the
  old bytes. Any other edit is one write in place, which a power cut can tear if it spans disk sectors.
  A write that stops partway is undone, unless the command is stopped first or that fails too.
- An edit in place goes to the file that was read, and never to one that has taken its name since.
- Edits take turns by locking the file. The commands that only read take no lock.
- NULs at the end of a `text` are padding, so ones that were typed there aren't shown again.
- A float is rounded to the nearest that its field can hold. Every NaN is shown as `NaN`.
- A number never equals a text, in a comparison or a choice.
- A `varint` of ten bytes may hold more than 64 bits. That's shown, but can't be set.
- `set` prints its line once the edit is made. If that can't be printed, the edit stays, though the exit
  code isn't 0.
- The binary file has to be a plain file, and not a pipe or a device. One that gives its size as 0, as
  those in /proc do, counts as empty.
- `expect` comes after any `at`, `within` and `if`. A `bytes` or a `text` with no size may have one, but not
  a choice. It may name its own field, and its `$here` is how far the record had got before that field.
- `start` and `end` of a field that's absent, or that can't be placed, can't be worked out.
- `check` reports all damage at or below its path, even where nothing is expected. It shows an expected
  text in hex if the field is `bytes`, and otherwise in quotes. Its counts have no commas.
- A record that's reached both in line and by a jump is checked once for each.
- The warning that an expectation "no longer holds" goes by the field's path, even if the edit gives its
  record another type.
- An expected value doesn't fit unless the field could equal it. So a `bytes` needs just its own size, and
  a number never fits a `text`.
- Without `--force`, `mend` reports a disturbed field before any other cause, and warns as `set` does if
  damage outside its path hides fields. A circle or a value that doesn't fit comes before damage.
- If a forced `mend` moves a field, its original value is what the file held at its new place.
- For rule 9, one field at a time gets its original bytes back, where it lies in the mended file. Its record
  keeps its place and arguments.
- `mend` makes one write for each field, so a kill or a power cut can leave just some of them mended.
  If only the sync at the end fails, the writes stay and it exits with 2, as `set` does.
- If the mending is refused, `set --mend` doesn't set the value either, and says both before `mend`'s
  reason. `set`'s refusals come first, then `mend`'s, and then those for what mending does to the value.
- For `set --mend`, the mended file decides whether the value reads back. The value has to fit its `within`s
  there too, as if the edit had changed them, except that mending may cut off a `text`'s padding.
- `set --mend` holds the lock throughout. If the file's size changes, it's replaced once, already mended.
  Otherwise the value is one more write before `mend`'s, and is undone with them.
