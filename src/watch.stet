// Notices when an expression reads bytes whose mended value isn't known yet. That's how `mend`
// learns which expectations depend on which, even through a checksum or a field that's laid over
// another.
import ./checksums { Checksum }
import ./source { Source, Span }

// Some of a fixed list of spans, which are sorted by their starts. It's a binary tree, in which
// each node has the furthest end below it.
type Subset { ends: List<Size> }

fn Subset.new(count: Size) -> Subset { Subset { ends: List.filled(2 << count.bit_width(), 0) } }

fn Subset.leaf(self, rank: Size) -> Size { @ends.size / 2 + rank }

// An end of 0 takes the span out.
fn Subset.set(edit self, rank: Size, end: Size) {
  var node = @leaf(rank)
  @ends[node] = end
  while node > 1 {
    node /= 2
    @ends[node] = max(@ends[2 * node], @ends[2 * node + 1])
  }
}

fn Subset.first_ending_after(self, offset: Size) -> Size? {
  if @ends[1] <= offset { return none }
  var node = 1
  while node < @leaf(0) { node = 2 * node + Int(@ends[2 * node] <= offset) }
  node - @leaf(0)
}

// What one field's expectation has read.
pub data Reads {
  awaited: List<Span> = [],  // those that have bytes of a field that hasn't been begun
  has_own_bytes: Bool = false,
  has_paused_field: Bool = false,  // which waits for this one, so they're in a circle
}

pub type Watch {
  spans: List<Span>,
  by_start: List<Size>,
  ranks: List<Size>,  // each field's position in `by_start`
  waiting: Subset,
  paused: Subset,
  current: Size = 0,
  pub readonly reads: Reads = Reads {},
}

// Fields are known by their positions among these spans.
pub fn Watch.new(take spans: List<Span>) -> Watch {
  count = spans.size
  var by_start: List<Size> = List.filled_by(count, field => field)
  by_start.sort_by_int(field => spans[field].start)
  var ranks: List<Size> = List.filled(count, 0), waiting = Subset(count)
  for rank, field in by_start {
    ranks[field] = rank
    if spans[field].size() > 0 { waiting.set(rank, spans[field].end) }
  }

  Watch { spans, by_start, ranks, waiting, paused: Subset(count) }
}

// Begins to work out a field's expectation, for the first time or after a pause.
pub fn Watch.begin(edit self, field: Size) {
  @waiting.set(@ranks[field], 0)
  @paused.set(@ranks[field], 0)
  (@current, @reads) = (field, Reads {})
}

pub fn Watch.pause(edit self) {
  span = @spans[@current]
  if span.size() > 0 { @paused.set(@ranks[@current], span.end) }
}

pub fn Watch.note(edit self, span: Span) {
  if @first_waiting(span) is not none { @reads.awaited.push(span) }
  if @first_in(@paused, span) is not none { @reads.has_paused_field = true }
  if span.overlaps(@spans[@current]) { @reads.has_own_bytes = true }
}

// Notes a checksum's bytes, and works it out. But once an expectation awaits another field, its
// value is thrown away, and it's begun again later. Then any number will do, so nothing is read.
pub fn Watch.checksum(
  edit self,
  edit source: Source,
  checksum: Checksum,
  range: Span,
  blank: Span,
) -> i128 {
  if @reads.awaited.is_empty() {
    (head, _, tail) = range.split(blank)
    @note(head)
    @note(tail)
  }

  if not @reads.awaited.is_empty() { return checksum.of_nothing }
  checksum.of_range(edit source, range, blank)
}

// Returns the first field that has a byte of the span, and hasn't been begun.
pub fn Watch.first_waiting(self, span: Span) -> Size? { @first_in(@waiting, span) }

fn Watch.first_in(self, subset: Subset, span: Span) -> Size? {
  field = @by_start[try subset.first_ending_after(span.start)]
  if @spans[field].overlaps(span) { field } else { none }
}

fn small_span(pair: (u8, u8)) -> Span { Span { start: pair.0 % 16, end: pair.0 % 16 + pair.1 % 8 } }

test "the waiting fields in a span are found, however they overlap" (
  pairs: List<(u8, u8)>,
  wanted: (u8, u8),
) {
  spans = pairs.map(pair => small_span(pair))
  var watch = Watch(spans), found = List<Span>()
  while watch.first_waiting(small_span(wanted)) is some(field) {
    found.push(spans[field])
    watch.begin(field)
  }

  expect found
    == spans.filter(span => span.overlaps(small_span(wanted))).sorted_by(span => span.start)
}
