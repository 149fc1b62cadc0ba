// Bytes that lie over a file's own, in memory. Where they overlap, the latest count.
import sorted { SortedMap }

const block_size = 32

pub type Overlay { blocks: SortedMap<Int, [u8?; block_size]> = SortedMap() }

pub fn Overlay.new() -> Overlay { Overlay {} }

pub fn Overlay.is_empty(self) -> Bool { @blocks.is_empty() }

pub fn Overlay.put(edit self, start: Size, bytes: [u8]) {
  var done = 0
  while done < bytes.size {
    first = (start + done) % block_size
    part = bytes[done..].first_items(block_size - first)
    edit block = @blocks.get_or_insert(start + done - first, [none; block_size])
    for index, byte in part { block[first + index] = byte }
    done += part.size
  }
}

// Lays it over a page of the file, which starts where a block would.
pub fn Overlay.cover(self, start: Size, edit page: [u8]) {
  require start % block_size == 0

  for block in @blocks.iter().at_least(start).less_than(start + page.size) {
    for index, held in block.value {
      if held is some(byte) { page[block.key - start + index] = byte }
    }
  }
}

// Returns the first offset from `start` on at which it has a byte.
pub fn Overlay.next(self, start: Size) -> Size? {
  if @is_empty() { return none }
  for block in @blocks.iter().at_least(start - start % block_size) {
    for index, held in block.value {
      if held is not none and block.key + index >= start { return block.key + index }
    }
  }

  none
}
