// Divides a file into stretches, by how many fields own their bytes.
import ./source { Span }

pub table Owners | word: Str {
  no_field       | "none"
  one_field      | "one"
  many_fields    | "several"
}

pub data Stretch { span: Span, owners: Owners }

pub spec fn owner_count(spans: [Span], at: Int) -> Int {
  spans.count(span => span.start <= at < span.end)
}

spec fn is_right_word(owners: Owners, count: Int) -> Bool {
  match owners {
    :no_field => count == 0
    :one_field => count == 1
    :many_fields => count >= 2
  }
}

// The stretches follow each other from 0 to `end`, so each byte before that is in exactly one.
pub spec fn tiles(stretches: [Stretch], end: Int) -> Bool {
  if stretches.size == 0 { return end == 0 }
  stretches[0].span.start == 0
    and stretches[stretches.size - 1].span.end == end
    and every i in 1..stretches.size { stretches[i - 1].span.end == stretches[i].span.start }
}

pub spec fn is_true_of(stretch: Stretch, spans: [Span]) -> Bool {
  every at in stretch.span.start..stretch.span.end {
    is_right_word(stretch.owners, owner_count(spans, at))
  }
}

// How many of the latest spans a new one may be joined to. A table and the things that it points
// to are visited in turns, so they grow side by side.
const joinable = 8

// Adds a span, joining it to one that ends where it starts. That keeps the list short, and gives
// each byte the same number of owners.
pub fn add(edit spans: List<Span>, span: Span) {
  claim every at: Int {
    owner_count(spans, at) == owner_count(old spans, at) + Int(span.start <= at < span.end)
  }

  for index in reverse max(spans.size - joinable, 0)..spans.size {
    if spans[index].end == span.start {
      spans[index] = Span { start: spans[index].start, end: span.end }
      return
    }
  }

  spans.push(span)
}

pub fn stretches(spans: [Span], file_size: Size) -> List<Stretch> {
  claim tiles(result, file_size)
  claim every stretch in result { is_true_of(stretch, spans) }

  starts = spans.map(span => span.start).sorted()
  ends = spans.map(span => span.end).sorted()

  // A byte's owners are the spans that have started by then, less those that have ended.
  var found = List<Stretch>(), at = 0, started = 0, ended = 0
  while at < file_size {
    invariant 0 <= at <= file_size and tiles(found, at)
    invariant every stretch in found { is_true_of(stretch, spans) }
    invariant 0 <= started <= starts.size and every i in 0..started { starts[i] <= at }
    invariant 0 <= ended <= ends.size and every i in 0..ended { ends[i] <= at }

    started = count_up_to(starts, at, known: started)
    ended = count_up_to(ends, at, known: ended)
    end = min(file_size, min(starts.get(started) else file_size, ends.get(ended) else file_size))
    owners: Owners = match started - ended {
      0 => :no_field
      1 => :one_field
      else => :many_fields
    }

    prove every byte in at..end { owner_count(spans, byte) == started - ended } by {
      started_less_ended(spans, byte)
      count_of_prefix(starts, started, byte)
      count_of_prefix(ends, ended, byte)
    }

    extend(edit found, Stretch { span: Span { start: at, end }, owners })
    at = end
  }

  found
}

// Returns how many of the offsets are at most `at`, given that the first `known` are.
fn count_up_to(offsets: [Size], at: Size, known: Size) -> Size {
  proved require known <= offsets.size and every i in 0..known { offsets[i] <= at }
  claim result <= offsets.size and every i in 0..result { offsets[i] <= at }
  claim result == offsets.size or offsets[result] > at

  var count = known
  while count < offsets.size and offsets[count] <= at { count += 1 }
  count
}

// Adds the stretch that comes next, as part of the last one if they're alike.
fn extend(edit found: List<Stretch>, next: Stretch) {
  if found.last() is some(last) and last.owners == next.owners {
    found[found.size - 1] = Stretch {
      span: Span { start: last.span.start, end: next.span.end },
      owners: next.owners,
    }
  } else {
    found.push(next)
  }
}

proof fn started_less_ended(spans: [Span], at: Int) {
  claim owner_count(spans, at)
    == spans.map(span => span.start).count(offset => offset <= at)
      - spans.map(span => span.end).count(offset => offset <= at)

  if spans.size > 0 { started_less_ended(spans[..spans.size - 1], at) }
}

proof fn count_of_prefix(offsets: [Size], count: Int, at: Int) {
  require 0 <= count <= offsets.size
  require every i in 0..offsets.size { (offsets[i] <= at) == (i < count) }
  claim offsets.count(offset => offset <= at) == count

  if offsets.size > 0 {
    count_of_prefix(offsets[..offsets.size - 1], min(count, offsets.size - 1), at)
  }
}

test "each byte is reported once, with its own count of owners" (pairs: List<(u8, u8)>) {
  given = pairs.map(((start, size)) => Span { start: start % 20, end: start % 20 + size % 6 })
  var spans = List<Span>(), reported = List<Str>()
  for span in given { add(edit spans, span) }
  found = stretches(spans, 26)
  for index, stretch in found {
    expect stretch.span.start == reported.size and stretch.span.size() > 0
    expect index == 0 or found[index - 1].owners != stretch.owners
    reported.grow_to(stretch.span.end, stretch.owners.word)
  }

  expect reported == List.filled_by(26, at => {
    ["none", "one", "several"][min(given.count(span => span.start <= at < span.end), 2)]
  })
}
