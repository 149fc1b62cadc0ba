// Tells when a thing that has been walked may hold something else on another way there.
//
// That only happens by loops. A jump also counts as one if it leads to a *twin* of a thing that
// it's inside: the same record at the same offset, with other arguments or room. A jump to the twin
// of an array is a loop from just those items that the twin holds too. So a walk is divided into
// *eras*, and each method here is one moment at which what was found so far may stop being true.
import ./walker { Jump }

// A *cutter* is an open jump that may stop ways below it, which would go on if it weren't open.
pub type Eras {
  pub readonly current: Int = 0,
  met_jumps: Set<Jump> = Set(),
  cutters: Set<Jump> = Set(),
}

pub fn Eras.new() -> Eras { Eras {} }

// The walk enters a thing for the first time. If it has been in a twin, then what was walked before
// may lead to that twin, and would loop from here.
pub fn Eras.enter_new(edit self, jump: Jump) {
  if not @met_jumps.has(jump) {
    @met_jumps.add(jump)
  } else if jump is :to_record(..) {
    @current += 1
  } else {
    @doubt(jump)  // In an array, that depends on the item too.
  }
}

// Below the jump that was just followed, any thing may loop where it otherwise doesn't.
pub fn Eras.doubt(edit self, jump: Jump) {
  @current += 1
  @add_cutter(jump)
}

// A way has stopped at a loop, only because a twin of its target is open. Nothing changes until the
// walk moves on from there.
pub fn Eras.add_cutter(edit self, jump: Jump) { @cutters.add(jump) }

// The walk goes on to an item, below the innermost open jump. If that's a cutter to an array, other
// ways loop from this item than from the last.
pub fn Eras.enter_item(edit self, jump: Jump) {
  if not @cutters.is_empty() and jump is :from_field(..) and @cutters.has(jump) { @current += 1 }
}

// The walk leaves a thing. If its jump is a cutter, the ways that it stopped may now go on. It
// stays one while a twin is still open.
pub fn Eras.leave(edit self, jump: Jump, is_in_twin: Bool) {
  if @cutters.is_empty() or not @cutters.has(jump) { return }
  @current += 1
  if not is_in_twin { _ = @cutters.swap_remove(jump) }
}
