// Divides a file into stretches, by how many fields own their bytes.
import ./source { Span }

pub table Owners | word: Str {
  no_field       | "none"
  one_field      | "one"
  many_fields    | "several"
}

pub data Stretch { span: Span, owners: Owners }

// How many of the latest spans a new one may be joined to. A table and the things that it points
// to are visited in turns, so they grow side by side.
const joinable = 8

// Adds a span, joining it to one that ends where it starts. That keeps the list short, and gives
// each byte the same number of owners.
pub fn add(edit spans: List<Span>, span: Span) {
  for index in reverse max(spans.size - joinable, 0)..spans.size {
    if spans[index].end == span.start {
      spans[index] = Span { start: spans[index].start, end: span.end }
      return
    }
  }

  spans.push(span)
}

pub fn stretches(spans: [Span], file_size: Size) -> List<Stretch> {
  var starts = spans.map(span => span.start), ends = spans.map(span => span.end)
  starts.sort()
  ends.sort()

  // A byte's owners are the spans that have started by then, less those that have ended.
  var found = List<Stretch>(), at = 0, started = 0, ended = 0
  while at < file_size {
    while started < starts.size and starts[started] <= at { started += 1 }
    while ended < ends.size and ends[ended] <= at { ended += 1 }
    end = min(file_size, min(starts.get(started) else file_size, ends.get(ended) else file_size))
    owners: Owners = match started - ended {
      0 => :no_field
      1 => :one_field
      else => :many_fields
    }

    if found.last() is some(last) and last.owners == owners {
      found[found.size - 1] = Stretch { span: Span { start: last.span.start, end }, owners }
    } else {
      found.push(Stretch { span: Span { start: at, end }, owners })
    }

    at = end
  }

  found
}

test "each byte is reported once, with its own count of owners" (pairs: List<(u8, u8)>) {
  given = pairs.map(((start, size)) => Span { start: start % 20, end: start % 20 + size % 6 })
  var spans = List<Span>(), reported = List<Str>()
  for span in given { add(edit spans, span) }
  found = stretches(spans, 26)
  for index, stretch in found {
    expect stretch.span.start == reported.size and stretch.span.size() > 0
    expect index == 0 or found[index - 1].owners != stretch.owners
    reported.grow_to(stretch.span.end, stretch.owners.word)
  }

  expect reported == List.filled_by(26, at => {
    ["none", "one", "several"][min(given.count(span => span.start <= at < span.end), 2)]
  })
}
