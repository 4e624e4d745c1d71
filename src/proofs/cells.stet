// How moving bytes moves the cells that they hold.
part of cells

spec fn byte_at(bytes: [u8], at: Int) -> Int { bytes.get(at) else 0 }

spec fn stored_at(bytes: [u8], at: Int, width: Int) -> Int {
  low = byte_at(bytes, at) + if width >= 2 { 0x100 * byte_at(bytes, at + 1) } else { 0 }
  low
    + if width >= 4 {
      0x1_0000 * byte_at(bytes, at + 2) + 0x100_0000 * byte_at(bytes, at + 3)
    } else {
      0
    }
}

proof fn same_stored(a: [u8], a_at: Int, b: [u8], b_at: Int, width: Int) {
  require width >= 1, every k in 0..width { a.get(a_at + k) == b.get(b_at + k) }
  claim stored_at(a, a_at, width) == stored_at(b, b_at, width)
}

proof fn loaded_cell(bytes: [u8], at: Int, width: u8, mask: u32) {
  require (width, mask) is (1, 0xff) | (2, 0xffff) | (4, 0xffff_ffff)
  claim if 0 <= at <= bytes.size - 4 { bytes.load_le32(at) & mask == stored_at(bytes, at, width) }
}

spec fn Cells.has_run(self, before: Cells, source: Int, to: Int, size: Int) -> Bool {
  @length() == before.length() and every at in 0..@length() {
    @version(at) == before.version(if to <= at < to + size { source + at - to } else { at })
  }
}

proof fn block_moved(
  first: Cells,
  before: Cells,
  after: Cells,
  block: Int,
  count: Int,
  size: Int,
  new_size: Int,
) {
  require 0 <= block < count, 0 <= size <= new_size, before.length() == count * new_size
  require after.has_run(before, block * size, block * new_size, size)
  require every at in 0..(block + 1) * size { before.version(at) == first.version(at) }
  require every done in block + 1..count { before.has_block(done, new_size, first, size) }
  claim every at in 0..block * size { after.version(at) == first.version(at) }
  claim every done in block..count { after.has_block(done, new_size, first, size) }

  mul_monotonic(size, new_size, block)
  rows_apart(block, count, new_size)
  prove every done in block..count {
    every at in 0..size {
      after.in_block(done, new_size, at) == first.in_block(done, size, at)
    }
  } by {
    rows_apart(block, done, new_size)
    rows_apart(done, count, new_size)
    unfold after.in_block(done, new_size, at)
    unfold before.in_block(done, new_size, at)
    unfold first.in_block(done, size, at)
  }
}

proof fn block_cleared(
  first: Cells,
  before: Cells,
  after: Cells,
  block: Int,
  count: Int,
  block_size: Int,
  to: Size,
  size: Size,
) {
  spec start = block * block_size + to

  require 0 <= block < count, to + size <= block_size, after.length() == count * block_size
  require every done in 0..block { before.is_cleared(first, done, block_size, to, size) }
  require every at in block * block_size..after.length() { before.version(at) == first.version(at) }
  require every at in 0..after.length() {
    after.version(at) == if start <= at < start + size { -1 } else { before.version(at) }
  }

  claim every done in 0..block + 1 { after.is_cleared(first, done, block_size, to, size) }

  prove every done in 0..block + 1 {
    every at in 0..block_size {
      after.in_block(done, block_size, at)
        == if to <= at < to + size { -1 } else { first.in_block(done, block_size, at) }
    }
  } by {
    rows_apart(done, block, block_size)
    rows_apart(done, count, block_size)
    unfold after.in_block(done, block_size, at)
    unfold before.in_block(done, block_size, at)
    unfold first.in_block(done, block_size, at)
  }
}

spec fn Run.is_copied_at(self, bytes: [u8], first: [u8], start: Int) -> Bool {
  every at in start..start + @step {
    bytes.get(at)
      == first.get(if @to <= at - start < @to + @size { at + @source - @to } else { at })
  }
}

// The run has been copied in the first `count` blocks, and the rest are as they were.
spec fn Run.is_copied(self, bytes: [u8], first: [u8], count: Int) -> Bool {
  opaque

  bytes.size == first.size
    and (every block in 0..count { @is_copied_at(bytes, first, block * @step) })
    and every at in count * @step..bytes.size { bytes.get(at) == first.get(at) }
}

proof fn run_copied(run: Run, first: [u8], before: [u8], after: [u8], block: Size, start: Int) {
  require run.source + run.size <= run.step,
    run.to + run.size <= run.step,
    start == block * run.step
  require run.is_copied(before, first, block), after.size == before.size
  require start + max(run.source, run.to) + run.size <= before.size
  require every at in 0..after.size {
    after[at]
      == before[
        if run.to <= at - start < run.to + run.size { at + run.source - run.to } else { at }
      ]
  }

  claim run.is_copied(after, first, block + 1)

  unfold run.is_copied(before, first, block)
  prove run.is_copied_at(after, first, start)
  prove every done in 0..block { run.is_copied_at(after, first, done * run.step) } by {
    rows_apart(done, block, run.step)
    prove run.is_copied_at(before, first, done * run.step)
  }
}

proof fn cells_copied(
  before: Cells,
  after: Cells,
  run: Run,
  block_size: Size,
  source: Size,
  to: Size,
  size: Size,
) {
  spec (width, count) = (before.width, before.length() / max(block_size, 1))

  require after.width == width, run.is_copied(after.bytes, before.bytes, count)
  require run.step == block_size * width, run.size == size * width
  require run.source == source * width, run.to == to * width

  claim after.length() == before.length()
  claim every block in 0..count {
    every at in 0..block_size {
      original = if to <= at < to + size { source + at - to } else { at }
      after.in_block(block, block_size, at) == before.in_block(block, block_size, original)
    }
  } by {
    prove run.is_copied_at(after.bytes, before.bytes, block * run.step)
    prove block * run.step == block * block_size * width
    cell_copied(before, after, run, block * block_size, block_size, source, to, size, at)
  }
}

proof fn cell_copied(
  before: Cells,
  after: Cells,
  run: Run,
  start: Int,
  block_size: Int,
  source: Int,
  to: Int,
  size: Int,
  at: Int,
) {
  spec width = before.width

  require after.width == width, run.is_copied_at(after.bytes, before.bytes, start * width)
  require run.step == block_size * width, run.size == size * width, 0 <= at < block_size
  require run.source == source * width, run.to == to * width

  claim after.version(start + at)
    == before.version(start + if to <= at < to + size { source + at - to } else { at })

  original = if to <= at < to + size { source + at - to } else { at }
  rows_apart(at, to, width)
  rows_apart(at, to + size, width)
  rows_apart(at, block_size, width)
  prove every k in 0..width {
    after.bytes.get((start + at) * width + k) == before.bytes.get((start + original) * width + k)
  } by {
    byte_copied(
      run,
      after.bytes,
      before.bytes,
      start * width,
      (start + at) * width + k,
      (start + original) * width + k,
    )
  }

  same_stored(after.bytes, (start + at) * width, before.bytes, (start + original) * width, width)
}

proof fn byte_copied(run: Run, after: [u8], before: [u8], start: Int, at: Int, original: Int) {
  require run.is_copied_at(after, before, start), start <= at < start + run.step
  require original
    == if run.to <= at - start < run.to + run.size { at + run.source - run.to } else { at }
  claim after.get(at) == before.get(original)
}
