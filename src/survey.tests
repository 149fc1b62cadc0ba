import random
import system { FakeDisk }
import ./field_path
import ./formats { Format }
import ./model
import ./stored { with_layout }

with Fs, Disk, FileInfo, FileControl = FakeDisk.new()

// `map` only tells one owner from several, so it could hide a span that's missed or added twice.
fn expect_same_spans(format: Format, contents: [u8]) {
  Log.line("{format.written()}")
  expected = model.lay_over(format, contents)
  with_layout(format.written(), contents, (edit layout) => {
    var out = Output()
    spans = owned_spans(edit out, edit layout)
    expect out.has_seen_mismatch == expected.is_damaged
    for at in 0..contents.size {
      // Past the ninth way to a thing, its bytes get no more spans.
      owners = expected.owners(at).size
      expect min(owners, 9) <= spans.count(span => span.start <= at < span.end) <= owners
    }

    // Each value that's counted is also found by its path alone, in the same place.
    for value in expected.values {
      place = field_path.parse(value.path, layout.description).find(edit layout)
      expect layout.span_of(place) == Span { start: value.start, end: value.end }
    }
  })
}

test "the spans are those of the model's values" (seed: u64) {
  var rng = random.new(seed)
  for _ in 0..20 {
    format = formats.random_format(edit rng)
    expect_same_spans(format, formats.random_contents(edit rng))
  }
}

test "no shortcut over an array changes the spans" {
  for format in formats.small_arrays() { expect_same_spans(format, formats.small_file) }
}
