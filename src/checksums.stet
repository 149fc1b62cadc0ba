// The checksums that an expectation can use, which are worked out a piece at a time.
import crc
import ./source { Source, Span }

pub table Checksum | of_nothing: i128 {
  crc32            | 0
  adler32          | 1
  sum              | 0
}

const adler_modulus = 65521
const zeros = [u8(0); 4096]

// Returns the checksum of a range of the file, in which the bytes of `blank` count as zeros.
pub fn Checksum.of_range(self, edit source: Source, range: Span, blank: Span) -> i128 {
  (head, hole, tail) = range.split(blank)
  var total = @of_nothing
  source.each_piece(head, piece => { total = @extend(total, piece) })
  for at in hole.start..hole.end by zeros.size {
    total = @extend(total, zeros.first_items(hole.end - at))
  }

  source.each_piece(tail, piece => { total = @extend(total, piece) })
  total
}

// A piece is at most a page, so its sums can't overflow.
fn Checksum.extend(self, so_far: i128, piece: [u8]) -> i128 {
  match self {
    :crc32 => crc.crc32(u32(so_far), piece)
    :sum => so_far + piece.sum(byte => Int(byte))
    :adler32 => {
      var low = Int(so_far) & 0xffff, high = Int(so_far) >> 16
      for byte in piece {
        low += byte
        high += low
      }

      (high % adler_modulus) * 0x1_0000 + low % adler_modulus
    }
  }
}
