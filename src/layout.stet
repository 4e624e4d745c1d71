// Where a table keeps each cell, for proofs. A `cell` has a group for each position.
import ./packing { rows_apart }

pub spec data Layout { strides: List<Size>, capacities: List<Size> }
  where strides.size == capacities.size

// How many cells the positions from this one on have room for.
pub spec fn Layout.span(self, position: Int) -> Int {
  if 0 <= position < @strides.size { @capacities[position] * @strides[position] } else { 1 }
}

pub spec fn Layout.is_dense(self) -> Bool {
  opaque

  every position, stride in @strides { stride == @span(position + 1) }
}

pub spec fn Layout.has(self, cell: [Int]) -> Bool {
  cell.size == @capacities.size
    and every position, group in cell { 0 <= group < @capacities[position] }
}

// What the positions before `end` add to the cell's index.
pub spec fn Layout.offset(self, cell: [Int], end: Int) -> Int {
  opaque

  decreases max(end, 0)
  claim if end == 0 { result == 0 }

  if not 0 < end <= min(cell.size, @strides.size) { return 0 }
  @offset(cell, end - 1) + cell[end - 1] * @strides[end - 1]
}

// The number of the cell's combination of groups in the positions before `end`.
pub spec fn Layout.block(self, cell: [Int], end: Int) -> Int {
  opaque

  decreases max(end, 0)

  if not 0 < end <= min(cell.size, @strides.size) { return 0 }
  @block(cell, end - 1) * @capacities[end - 1] + cell[end - 1]
}

pub spec fn Layout.rest(self, cell: [Int], start: Int) -> Int {
  @offset(cell, cell.size) - @offset(cell, start)
}

pub spec fn product_of(counts: [Int]) -> Int {
  decreases counts.size

  if counts.size == 0 {
    1
  } else {
    product_of(counts[..counts.size - 1]) * counts[counts.size - 1]
  }
}

pub proof fn product_by_first(counts: [Int]) {
  require counts.size > 0
  decreases counts.size
  claim product_of(counts) == counts[0] * product_of(counts[1..])

  if counts.size > 1 { product_by_first(counts[..counts.size - 1]) }
}

pub proof fn tight_is_dense(layout: Layout) {
  require every position, stride in layout.strides {
    stride == product_of(layout.capacities[position + 1..])
  }

  claim layout.is_dense() and layout.span(0) == product_of(layout.capacities)

  prove every position in 0..layout.strides.size + 1 {
    layout.span(position) == product_of(layout.capacities[position..])
  } by {
    if position < layout.strides.size { product_by_first(layout.capacities[position..]) }
  }
}

pub proof fn blocks_fill(layout: Layout, end: Int) {
  require layout.is_dense(), 0 <= end <= layout.strides.size
  decreases end
  claim layout.span(0) == product_of(layout.capacities[..end]) * layout.span(end)

  if end > 0 { blocks_fill(layout, end - 1) }
}

pub proof fn stride_is_span(layout: Layout, position: Int) {
  require layout.is_dense(), 0 <= position < layout.strides.size
  claim layout.strides[position] == layout.span(position + 1)
}

pub proof fn rest_is_in_span(layout: Layout, cell: [Int], start: Int) {
  require layout.is_dense(), layout.has(cell), 0 <= start <= cell.size
  decreases cell.size - start
  claim 0 <= layout.rest(cell, start) < layout.span(start)

  if start < cell.size { rest_is_in_span(layout, cell, start + 1) }
}

// Seen from one position, an index is a block, a group's run in that, and a place in the run.
pub proof fn index_parts(layout: Layout, cell: [Int], position: Int) {
  spec block = layout.block(cell, position)
  spec rest = layout.rest(cell, position + 1)
  spec in_block = cell[position] * layout.strides[position] + rest

  require layout.is_dense(), layout.has(cell), 0 <= position < cell.size

  claim layout.offset(cell, cell.size) == block * layout.span(position) + in_block
  claim 0 <= rest < layout.strides[position] and 0 <= in_block < layout.span(position)
  claim 0 <= block < product_of(layout.capacities[..position])

  rest_is_in_span(layout, cell, position)
}

pub proof fn same_block(a: Layout, a_cell: [Int], b: Layout, b_cell: [Int], end: Int) {
  require a.has(a_cell), b.has(b_cell), 0 <= end <= min(a_cell.size, b_cell.size)
  require every at in 0..end {
    a_cell[at] == b_cell[at] and a.capacities[at] == b.capacities[at]
  }

  decreases end
  claim a.block(a_cell, end) == b.block(b_cell, end)

  if end > 0 { same_block(a, a_cell, b, b_cell, end - 1) }
}

pub proof fn same_offsets(
  a: Layout,
  a_cell: [Int],
  b: Layout,
  b_cell: [Int],
  start: Int,
  end: Int,
) {
  require 0
    <= start
    <= end
    <= min(min(a_cell.size, b_cell.size), min(a.strides.size, b.strides.size))
  require every at in start..end { a_cell[at] == b_cell[at] and a.strides[at] == b.strides[at] }
  decreases end
  claim a.offset(a_cell, end) - a.offset(a_cell, start)
    == b.offset(b_cell, end) - b.offset(b_cell, start)

  if end > start { same_offsets(a, a_cell, b, b_cell, start, end - 1) }
}

pub proof fn index_is_unique(layout: Layout, a: [Int], b: [Int], end: Int) {
  require layout.is_dense(), layout.has(a), layout.has(b), 0 <= end <= a.size
  require layout.offset(a, a.size) == layout.offset(b, b.size)
  decreases end
  claim every position in 0..end { a[position] == b[position] }

  if end > 0 {
    index_is_unique(layout, a, b, end - 1)
    index_parts(layout, a, end - 1)
    index_parts(layout, b, end - 1)
  }
}

pub proof fn offset_moved(layout: Layout, cell: [Int], position: Size, group: Int, end: Int) {
  require position < cell.size, 0 <= end <= cell.size, cell.size == layout.strides.size
  decreases end
  claim layout.offset(cell.with_item_at(position, group), end)
    == layout.offset(cell, end)
      + if position < end { (group - cell[position]) * layout.strides[position] } else { 0 }

  if end > 0 { offset_moved(layout, cell, position, group, end - 1) }
}

pub proof fn lone_offset(layout: Layout, cell: [Int], position: Size, end: Int) {
  require position < cell.size, 0 <= end <= cell.size, cell.size == layout.strides.size
  require every at, group in cell { at == position or group == 0 }
  decreases end
  claim layout.offset(cell, end)
    == if position < end { cell[position] * layout.strides[position] } else { 0 }

  if end > 0 { lone_offset(layout, cell, position, end - 1) }
}

// The cells that start with a path are just those in one run.
pub proof fn run_has_path(layout: Layout, path: [Int], cell: [Int], end: Int) {
  spec start = layout.offset(path, end)

  require layout.is_dense(), layout.has(cell), 0 <= end <= path.size <= cell.size
  require every at, group in path { 0 <= group < layout.capacities[at] }
  decreases end

  claim (start <= layout.offset(cell, cell.size) < start + layout.span(end))
    == every at in 0..end { cell[at] == path[at] }

  rest_is_in_span(layout, cell, end)
  if end == 0 { return }

  last = end - 1
  run_has_path(layout, path, cell, last)
  stride_is_span(layout, last)
  rows_apart(cell[last], path[last], layout.strides[last])
  rows_apart(path[last], layout.capacities[last], layout.strides[last])
  if every at in 0..last { cell[at] == path[at] } {
    same_offsets(layout, cell, layout, path, 0, last)
  }
}
