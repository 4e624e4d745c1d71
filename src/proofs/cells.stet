// How moving bytes moves the cells that they hold.
part of cells

spec fn byte_at(bytes: [u8], at: Int) -> Int { bytes.get(at) else 0 }

spec fn stored_at(bytes: [u8], at: Int, width: Int) -> Int {
  low = byte_at(bytes, at) + if width >= 2 { 0x100 * byte_at(bytes, at + 1) } else { 0 }
  low
    + if width >= 4 {
      0x1_0000 * byte_at(bytes, at + 2) + 0x100_0000 * byte_at(bytes, at + 3)
    } else {
      0
    }
}

proof fn loaded_cell(bytes: [u8], at: Int, width: u8, mask: u32) {
  require (width, mask) is (1, 0xff) | (2, 0xffff) | (4, 0xffff_ffff)
  claim if 0 <= at <= bytes.size - 4 { bytes.load_le32(at) & mask == stored_at(bytes, at, width) }
}

pub spec fn Cells.has_run(self, before: Cells, source: Int, to: Int, size: Int) -> Bool {
  @length() == before.length() and every at in 0..@length() {
    @version(at) == before.version(if to <= at < to + size { source + at - to } else { at })
  }
}

proof fn block_moved(
  first: Cells,
  before: Cells,
  after: Cells,
  block: Int,
  count: Int,
  size: Int,
  new_size: Int,
) {
  require 0 <= block < count, 0 <= size <= new_size, before.length() == count * new_size
  require after.has_run(before, block * size, block * new_size, size)
  require every at in 0..(block + 1) * size { before.version(at) == first.version(at) }
  require every done in block + 1..count { before.has_block(done, new_size, first, size) }
  claim every at in 0..block * size { after.version(at) == first.version(at) }
  claim every done in block..count { after.has_block(done, new_size, first, size) }
}

proof fn block_cleared(
  first: Cells,
  before: Cells,
  after: Cells,
  block: Int,
  count: Int,
  block_size: Int,
  to: Size,
  size: Size,
) {
  spec start = block * block_size + to

  require 0 <= block < count, to + size <= block_size, after.length() == count * block_size
  require every done in 0..block { before.is_cleared(first, done, block_size, to, size) }
  require every at in block * block_size..after.length() { before.version(at) == first.version(at) }
  require every at in 0..after.length() {
    after.version(at) == if start <= at < start + size { -1 } else { before.version(at) }
  }

  claim every done in 0..block + 1 { after.is_cleared(first, done, block_size, to, size) }
}

spec fn Run.is_copied_at(self, bytes: [u8], first: [u8], start: Int) -> Bool {
  every at in start..start + @step {
    bytes.get(at)
      == first.get(if @to <= at - start < @to + @size { at + @source - @to } else { at })
  }
}

// The run has been copied in the first `count` blocks, and the rest are as they were.
spec fn Run.is_copied(self, bytes: [u8], first: [u8], count: Int) -> Bool {
  opaque

  bytes.size == first.size
    and (every block in 0..count { @is_copied_at(bytes, first, block * @step) })
    and every at in count * @step..bytes.size { bytes.get(at) == first.get(at) }
}
