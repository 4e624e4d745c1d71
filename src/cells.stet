// A table's cells. Each holds a version's number or none, in as few bytes as the versions allow.
part proofs/cells

// Every read takes four bytes, whatever the width, so the last cell needs some after it.
const padding = 3

// A cell holds 0 for none, or else 1 more than the version's number.
pub type Cells { bytes: List<u8>, width: u8, mask: u32 }
  claim (@width, @mask) is (1, 0xff) | (2, 0xffff) | (4, 0xffff_ffff)
  claim @bytes.size >= padding and (@bytes.size - padding) % @width == 0

pub spec fn Cells.length(self) -> Int {
  opaque

  claim result >= 0

  (@bytes.size - padding) / @width
}

// The number of the version in a cell, or -1 for none.
pub spec fn Cells.version(self, at: Int) -> Int {
  opaque

  claim result >= -1

  stored_at(@bytes, at * @width, @width) - 1
}

pub spec fn Cells.in_block(self, block: Int, block_size: Int, at: Int) -> Int {
  opaque

  @version(block * block_size + at)
}

pub spec fn number_of(version: u32?) -> Int {
  if version is some(number) { number } else { -1 }
}

pub fn Cells.new(size: Size, version_count: Size) -> Cells {
  claim result.length() == size
  claim every at in 0..size { result.version(at) == -1 }

  width = width_for(version_count)
  bytes = List.filled(size * width + padding, u8(0))
  Cells { bytes, width, mask: u32((1 << (8 * width)) - 1) }
}

fn width_for(version_count: Size) -> u8 {
  if version_count <= 0xff { 1 } else if version_count <= 0xffff { 2 } else { 4 }
}

pub fn Cells.size(self) -> Size {
  claim result == @length()

  (@bytes.size - padding) / @width
}

pub inline fn Cells.get(self, at: Int) -> u32? {
  claim number_of(result) == @version(at)

  prove if 0 <= at < @length() { 0 <= at * @width <= @bytes.size - 4 }
  proof loaded_cell(@bytes, at * @width, @width, @mask)

  stored = @bytes.load_le32(at * @width) & @mask
  if stored == 0 { none } else { stored - 1 }
}

pub inline fn Cells.prefetch(self) { @bytes.prefetch(0) }

pub inline fn Cells.set(edit self, at: Int, version: u32?) {
  claim @length() == (old self).length()
  claim every other in 0..@length() {
    @version(other) == if other == at { number_of(version) } else { (old self).version(other) }
  }

  stored = version.map(number => number + 1) else 0
  match @width {
    1 => @bytes[at] = u8(stored)
    2 => @bytes.store_le16(2 * at, u16(stored))
    else => @bytes.store_le32(4 * at, stored)
  }
}

// Widens the cells, if they're too narrow for this many versions.
pub fn Cells.make_room(edit self, version_count: Size) {
  claim @length() == (old self).length()
  claim every at in 0..@length() { @version(at) == (old self).version(at) }

  if width_for(version_count) <= @width { return }

  var wider = Cells(@size(), version_count)
  for at in 0..@size() { wider.set(at, @get(at)) }

  self = wider
}

// Takes the cells as `count` blocks of `size`, and lengthens each. The new cells may hold anything.
pub fn Cells.lengthen_blocks(edit self, count: Size, size: Size, new_size: Size) {
  proved require @length() == count * size and size <= new_size

  claim @length() == count * new_size
  claim every block in 0..count { @has_block(block, new_size, old self, size) }

  @grow_to(count * new_size)
  for block in reverse 1..count {
    invariant every done in block..count { @has_block(done, new_size, old self, size) }

    spec before = self
    @copy_run(block * size, block * new_size, size)
    proof block_moved(old self, before, self, block, count, size, new_size)
  }
}

// The block starts with the cells that it had when blocks were shorter.
pub spec fn Cells.has_block(self, block: Int, new_size: Int, before: Cells, size: Int) -> Bool {
  every at in 0..size {
    @in_block(block, new_size, at) == before.in_block(block, size, at)
  }
}

fn Cells.grow_to(edit self, size: Size) {
  proved require size >= @length()

  claim @length() == size
  claim every at in 0..(old self).length() { @version(at) == (old self).version(at) }

  total = size * @width + padding
  @bytes.reserve_exact(total - @bytes.size)
  @bytes.grow_to(total, 0)
}

// Copies one run of cells to another place in the same block, in every block.
pub fn Cells.copy_in_blocks(edit self, block_size: Size, source: Size, to: Size, size: Size) {
  proved require source + size <= block_size and to + size <= block_size

  claim @length() == (old self).length()
  claim @has_copies(old self, block_size, source, to, size)

  if size == 0 { return }

  count = @size() / block_size
  run = Run {
    step: block_size * @width,
    source: source * @width,
    to: to * @width,
    size: size * @width,
  }

  run.copy_in_blocks(edit @bytes, count)
}

pub spec fn Cells.has_copies(
  self,
  before: Cells,
  block_size: Int,
  source: Int,
  to: Int,
  size: Int,
) -> Bool {
  every block in 0..@length() / max(block_size, 1) {
    every at in 0..block_size {
      original = if to <= at < to + size { source + at - to } else { at }
      @in_block(block, block_size, at) == before.in_block(block, block_size, original)
    }
  }
}

// Some bytes to copy within each block of `step` bytes.
type Run { step: Size, source: Size, to: Size, size: Size }

inline fn Run.copy_in_blocks(self, edit bytes: [u8], count: Size) {
  proved require @source + @size <= @step and @to + @size <= @step

  claim @is_copied(bytes, old bytes, count)

  match @size {
    // These are the last axis's, and miss the cache in each block. A short loop overlaps more
    // misses.
    1 => for block in 0..count { bytes[block * @step + @to] = bytes[block * @step + @source] }
    2 => {
      var read_at: Int = @source, write_at: Int = @to
      for _block in 0..count {
        invariant read_at == _block * @step + @source and write_at == _block * @step + @to

        bytes.store_le16(write_at, bytes.load_le16(read_at))
        (read_at, write_at) = (read_at + @step, write_at + @step)
      }
    }
    else => for block in 0..count {
      bytes.copy_items(block * @step + @source, block * @step + @to, @size)
    }
  }
}

// Empties one run of cells in each of `count` blocks.
pub fn Cells.clear_in_blocks(edit self, count: Size, block_size: Size, to: Size, size: Size) {
  proved require @length() == count * block_size and to + size <= block_size

  claim @length() == (old self).length()
  claim every block in 0..count { @is_cleared(old self, block, block_size, to, size) }

  for block in 0..count {
    spec before = self
    @clear_run(block * block_size + to, size)
    proof block_cleared(old self, before, self, block, count, block_size, to, size)
  }
}

pub spec fn Cells.is_cleared(
  self,
  before: Cells,
  block: Int,
  block_size: Int,
  to: Int,
  size: Int,
) -> Bool {
  every at in 0..block_size {
    @in_block(block, block_size, at)
      == if to <= at < to + size { -1 } else { before.in_block(block, block_size, at) }
  }
}

fn Cells.clear_run(edit self, start: Int, size: Size) {
  claim @length() == (old self).length()
  claim every at in 0..@length() {
    @version(at) == if start <= at < start + size { -1 } else { (old self).version(at) }
  }

  for next in start..start + size { @set(next, none) }
}

pub fn Cells.copy_run(edit self, source: Int, to: Int, size: Size) {
  claim @has_run(old self, source, to, size)

  @bytes.copy_items(source * @width, to * @width, size * @width)
}
