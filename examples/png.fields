# A PNG picture: a signature, and then chunks up to the one named IEND.
endian big

signature: bytes(8) expect "\x89PNG\r\n\x1a\n"
chunks: Chunk[until kind == "IEND"]

record Chunk {
  size: u32
  kind: text(4)
  body: choice kind {
    "IHDR" => Header
    "tEXt" => Note
    else => bytes
  } within size
  crc: u32 expect crc32(start(kind), end(body))
}

record Header {
  width: u32
  height: u32
  bit_depth: u8
  color_type: u8
  compression: u8
  filter: u8
  interlace: u8
}

record Note { keyword: cstring, text: text }
