import system { FakeDisk }
import ./model_expectations
import ./stored { stored_file }

with Fs, Disk, FileInfo, FileControl = FakeDisk.new()

fn checksum_of(checksum: Checksum, contents: [u8], range: Span, blank: Span) -> i128 {
  file = stored_file(contents)
  var source = Source(file)
  checksum.of_range(edit source, range, blank)
}

test "each checksum has its published value" {
  (all, nothing) = (Span { start: 0, end: 9 }, Span { start: 0, end: 0 })
  expect checksum_of(:crc32, "123456789", all, nothing) == 0xcbf4_3926
  expect checksum_of(:adler32, "Wikipedia", all, nothing) == 0x11e6_0398
  expect checksum_of(:sum, "123456789", all, nothing) == 477
}

test "a checksum agrees with a plain one across pages, wherever its own bytes lie" {
  contents = List.filled_by(20_000, at => u8(255 - at % 7))
  checksum = each(Checksum.all)
  range = Span { start: 5, end: each(5, 6, 19_000) }
  (start, end) = each((0, 2), (3, 7), (9000, 17_000), (18_999, 19_003), (0, 20_000))
  blanked =
    List.filled_by(contents.size, at => if start <= at < end { u8(0) } else { contents[at] })
  expect checksum_of(checksum, contents, range, Span { start, end })
    == model_expectations.checksum(checksum.name, blanked[range.start..range.end])
}
