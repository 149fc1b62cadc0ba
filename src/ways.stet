// Keeps a walk from taking every way to the things that jumps lead to, since those ways can double
// at each level.
//
// What's in a thing doesn't depend on the way there, so it's only walked on the first few. Those
// pass through the first few ways to each thing before it, so none of them is missed.
//
// Loops are the exception, since they do depend on the way. So a thing that was last walked in an
// earlier era (see eras.stet) is walked again. No quick method is exact here, so that has a limit.
import ./eras { Eras }
import ./layout { Layout, Place, Shape }
import ./problem { Problem }
import ./walker { Jump, Thing, Visit, Walker }

// `dump` names this many of a byte's owners.
pub const max_named = 8

// One more way shows that there are more. `map` takes as many, so they agree even where jumps loop.
pub const counted_ways = max_named + 1

// How often a thing is walked again where loops may hide its fields. Past that, an edit isn't known
// to be harmless.
pub const max_retries = 100

// How many more times a thing that has no loop so far may be walked, to look for one.
const loop_searches = 7

// After the first, a deeper loop isn't reported. There may be one for each jump, and their paths
// would take the square of the file's size.
const max_loop_depth = 200

data Tally { era: Int = 0, walks: u32 = 0, is_open: Bool = false, has_met_loop: Bool = false }

// A thing that the walk is inside, by its position among the tallies.
data Open {
  position: Size,
  jump: Jump,
  depth: Size,
  loops_before: Int,
  is_in_twin: Bool,
  is_repeat: Bool,  // its fields have been met before
}

pub type Ways {
  wanted: u32,
  retries: u32,  // how many more times a thing may be walked, to look for what a loop hid
  tallies: Map<(Thing, Size), Tally> = Map(),
  open: List<Open> = [],
  shared_arrays: Set<(Shape, Size, Size)> = Set(),
  eras: Eras = Eras(),
  loops_met: Int = 0,
  has_given_up: Bool = false,
}

pub fn Ways.new(wanted: u32, retries: u32 = 0) -> Ways { Ways { wanted, retries } }

// Whether to walk the field that was just visited. This has to be asked before any is entered. Each
// `variant` of a thing counts as one of its own, and a way that's `is_needed` is always followed.
pub fn Ways.follow(
  edit self,
  layout: Layout,
  walker: Walker,
  visit: Visit,
  variant: Size = 0,
  is_needed: Bool = false,
) -> Bool {
  claim if is_needed or visit.jump is none { result }

  @catch_up(walker)
  thing = visit.thing() else {
    if @open.last() is some(inner) and walker.items() is not none { @eras.enter_item(inner.jump) }
    return true
  }

  // Twins are only looked for to find a first loop, and a thing without jumps can't have one.
  (jump, has_jumps) = (thing.jump, layout.traits(thing.shape).has_jumps)
  position = @tallies.position_or_insert((thing, variant), Tally {})
  if has_jumps and @tallies.value_at(position).walks == 0 and @loops_met == 0 {
    @eras.enter_new(jump)
  }

  edit tally = @tallies.value_at(position)
  is_stale = has_jumps and tally.era != @eras.current
  extra = if not is_stale { 0 } else if tally.has_met_loop { @retries } else { loop_searches }
  if not is_needed and tally.walks >= @wanted + extra {
    if tally.has_met_loop { @loops_met += 1 }
    if tally.has_met_loop and is_stale { @has_given_up = true }
    return false
  }

  tally.walks += 1
  tally.is_open = true
  @open.push(Open {
    position,
    jump,
    depth: walker.depth(),
    loops_before: @loops_met,
    is_in_twin: walker.is_inside(jump),
    is_repeat: tally.walks > 1,
  })

  true
}

// An array is another thing for each field that jumps to it, since its loops differ. This says that
// all else in the one that was just followed is a repeat, if any field has led there before.
pub fn Ways.share_array(edit self, place: Place) {
  array = (copy place.shape, place.start, place.limit)
  if @shared_arrays.has(array) { @open[@open.size - 1].is_repeat = true }
  @shared_arrays.add(array)
}

// Notes that below the jump that was just followed, any thing may loop where it otherwise doesn't.
pub fn Ways.doubt(edit self, jump: Jump) { @eras.doubt(jump) }

// Closes the things that the walker has left.
fn Ways.catch_up(edit self, walker: Walker) {
  while @open.last() is some(left) and left.depth >= walker.depth() {
    @eras.leave(left.jump, left.is_in_twin)
    edit tally = @tallies.value_at(left.position)
    tally.era = @eras.current
    tally.is_open = false
    if @loops_met > left.loops_before { tally.has_met_loop = true }
    _ = @open.pop()
  }
}

// False once a way is left out that may lead to fields which a loop hid on the others.
pub fn Ways.is_complete(self) -> Bool { not @has_given_up }

// Whether the innermost thing that was followed has been walked before.
pub fn Ways.is_repeating(self) -> Bool { @open.last()?.is_repeat == true }

// Whether the value or the damage that was just met has been met on another way.
pub fn Ways.is_met_again(edit self, walker: Walker) -> Bool {
  @catch_up(walker)
  @is_repeating()
}

// Notes the damage that was just met, and returns whether to report it.
pub fn Ways.meet(edit self, walker: Walker, problem: Problem, variant: Size = 0) -> ignorable Bool {
  target = walker.looped_to(problem) else return not @is_met_again(walker)
  @catch_up(walker)
  @loops_met += 1

  // Unless this very thing is open, it's a twin that's in the way.
  jump = copy target.jump
  if @tallies.get((target, variant))?.is_open != true { @eras.add_cutter(jump) }

  // A shared array's loops are new for each field, so this goes by the tally.
  was_walked = @open.last() is some(inner) and @tallies.value_at(inner.position).walks > 1
  @loops_met == 1 or (not was_walked and walker.depth() <= max_loop_depth)
}
