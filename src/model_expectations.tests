// A plain version of the rules for expectations, written from README.md.

pub fn checksum(name: Str, bytes: [u8]) -> Int {
  var low = 1, high = 0, register: u32 = 0xffff_ffff
  for byte in bytes {
    low = (low + byte) % 65521
    high = (high + low) % 65521
    register ^= u32(byte)
    for _ in 0..8 { register = (register >> 1) ^ (0xedb8_8320 * (register & 1)) }
  }

  match name {
    "crc32" => Int(~register)
    "adler32" => 65536 * high + low
    else => bytes.sum(byte => Int(byte))
  }
}
