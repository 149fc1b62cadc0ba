# A 64-bit, little-endian ELF program or library, by its sections.
header: Header
segments: Segment[header.segment_count] at header.segments_at

# One section holds the names of them all. Its header is 64 bytes, and its offset is 24 bytes in.
names_at: u64 at header.sections_at + 64 * header.names_section + 24 if header.section_count > 0
sections: Section(names_at)[header.section_count] at header.sections_at if header.section_count > 0

record Header {
  magic: text(4)
  class: u8
  byte_order: u8
  ident_version: u8
  abi: u8
  padding: bytes(8)
  kind: u16
  machine: u16
  version: u32
  entry: u64
  segments_at: u64
  sections_at: u64
  flags: u32
  size: u16
  segment_size: u16
  segment_count: u16
  section_size: u16
  section_count: u16
  names_section: u16
}

record Segment {
  kind: u32
  flags: u32
  offset: u64
  address: u64
  physical_address: u64
  file_size: u64
  memory_size: u64
  alignment: u64
}

record Section(names_at) {
  name_offset: u32
  name: cstring at names_at + name_offset
  kind: u32
  flags: u64
  address: u64
  offset: u64
  size: u64
  link: u32
  info: u32
  alignment: u64
  entry_size: u64
  contents: bytes(size) at offset if kind != 8  # Kind 8 takes no room in the file.
}
