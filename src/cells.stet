// A table's cells. Each holds a version's number or none, in as few bytes as the versions allow.

// Every read takes four bytes, whatever the width, so the last cell needs some after it.
const padding = 3

// A cell holds 0 for none, or else 1 more than the version's number.
pub type Cells { bytes: List<u8>, width: u8, mask: u32 }

pub fn Cells.new(size: Size, version_count: Size) -> Cells {
  width = width_for(version_count)
  bytes = List.filled(size * width + padding, u8(0))
  Cells { bytes, width, mask: u32((1 << (8 * width)) - 1) }
}

fn width_for(version_count: Size) -> u8 {
  if version_count <= 0xff { 1 } else if version_count <= 0xffff { 2 } else { 4 }
}

pub fn Cells.size(self) -> Size { (@bytes.size - padding) / @width }

pub inline fn Cells.get(self, at: Int) -> u32? {
  stored = @bytes.load_le32(at * @width) & @mask
  if stored == 0 { none } else { stored - 1 }
}

pub inline fn Cells.prefetch(self) { @bytes.prefetch(0) }

pub inline fn Cells.set(edit self, at: Int, version: u32?) {
  stored = version.map(number => number + 1) else 0
  match @width {
    1 => @bytes[at] = u8(stored)
    2 => @bytes.store_le16(2 * at, u16(stored))
    else => @bytes.store_le32(4 * at, stored)
  }
}

// Widens the cells, if they're too narrow for this many versions.
pub fn Cells.make_room(edit self, version_count: Size) {
  if width_for(version_count) <= @width { return }

  var wider = Cells(@size(), version_count)
  for at in 0..@size() { wider.set(at, @get(at)) }
  self = wider
}

// Takes the cells as `count` blocks of `size`, and lengthens each. The new cells may hold anything.
pub fn Cells.lengthen_blocks(edit self, count: Size, size: Size, new_size: Size) {
  total = count * new_size * @width + padding
  @bytes.reserve_exact(total - @bytes.size)
  @bytes.grow_to(total, 0)
  for block in reverse 1..count { @copy_run(block * size, block * new_size, size) }
}

// Copies one run of cells to another place in the same block, in every block.
pub fn Cells.copy_in_blocks(edit self, block_size: Size, source: Size, to: Size, size: Size) {
  if size == 0 { return }

  count = @size() / block_size
  edit bytes = @bytes[..]
  match size * @width {
    // These are the last axis's, and miss the cache in each block. A short loop overlaps more
    // misses.
    1 => for block in 0..count {
      bytes[block * block_size + to] = bytes[block * block_size + source]
    }
    2 => {
      step = block_size * @width
      var read_at = source * @width, write_at = to * @width
      for _ in 0..count {
        bytes.store_le16(write_at, bytes.load_le16(read_at))
        (read_at, write_at) = (read_at + step, write_at + step)
      }
    }
    else => for block in 0..count {
      @copy_run(block * block_size + source, block * block_size + to, size)
    }
  }
}

fn Cells.copy_run(edit self, source: Int, to: Int, size: Size) {
  @bytes.copy_items(source * @width, to * @width, size * @width)
}
