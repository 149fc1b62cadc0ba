// Lets `mend` follow what a layout's expressions read. This is all that a layout knows of mending,
// and in any other command its observer is `nobody`.
part of layout

import ./sweep { Sweep }
import ./watch { Watch }

// A watch learns which expectations depend on which. A sweep mends a field before it's read.
pub type Observer = nobody | watch(Watch) | sweep(Sweep)

pub fn Layout.observe(edit self, take observer: Observer) { @observer = observer }

pub fn Layout.watch(edit self) -> edit Watch {
  match edit @observer {
    :watch(watch) => watch
    :nobody | :sweep(_) => panic("the layout is being watched")
  }
}

pub fn Layout.sweep(edit self) -> edit Sweep {
  match edit @observer {
    :sweep(sweep) => sweep
    :nobody | :watch(_) => panic("a sweep is under way")
  }
}

// An expression is about to read the field at `place`, which it names.
fn Layout.observe_field(
  edit self,
  edit frame: Frame,
  index: Size,
  earlier: Size,
  selectors: [Selector],
  place: Place,
) {
  if @observer is not :sweep(_) { return }
  match selectors.last() {
    none => sweep.prepare(edit self, frame, earlier, place)
    some(:member(name)) => {
      above = @referenced_place(edit frame, index, earlier, selectors[..selectors.size - 1])
      record = above.frame() else panic("a member is in a record")
      named = @description.records[record.record].find(name) else panic("the member was found")
      sweep.prepare(edit self, record, named, place)
    }
    some(:item(_)) => {}  // An item has no expectation.
  }
}

// An expression is about to read the value that has these bytes.
fn Layout.observe_value(edit self, span: Span) {
  if edit @observer is :watch(watch) { watch.note(span) }
}

// An expression needs a checksum. That's costly, so a watch decides when it's worked out.
fn Layout.observe_checksum(edit self, checksum: Checksum, range: Span, blank: Span) -> i128 {
  match edit @observer {
    :watch(watch) => watch.checksum(edit @source, checksum, range, blank)
    :nobody | :sweep(_) => checksum.of_range(edit @source, range, blank)
  }
}
