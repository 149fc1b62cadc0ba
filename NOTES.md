# Notes

## Open questions about the spec
- **What does an insisted edit do when the new value has another length?** Writing over the next
  field would change bytes that aren't the named field's. So the field's bytes are replaced, and
  all later bytes shift, unchanged. Stored offsets and lengths aren't corrected.
- **May an edit change bytes that another field shares?** Yes, since they're the named field's
  bytes. It's refused only if a field would move or be resized as a result.
- **Does a field that appears or disappears count as moved or resized?** Yes. One that only changes
  its type, and keeps its path, place and size, doesn't.

## Rules that must always hold
1. An edit changes only the bytes of the field that I named.
2. An edit that would move or resize another field is refused unless I insist, and a refused edit
   changes nothing.
3. Every byte is reported exactly once, as belonging to one field, to several or to none.
4. A value that I set reads back as that value. One that doesn't fit is refused, and never cut.
5. One element of a huge file appears without the rest being read, and it's the same element that
   a full listing shows.
6. A damaged file never crashes the command. I'm told what's wrong, and see the fields that can
   still be placed.
