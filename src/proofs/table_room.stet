// Why each combination of groups keeps its choice while the cells move.
part of dispatch_table

// The choice in the cell that has `source` in this position instead.
spec fn DispatchTable.choice_with(self, cell: [Int], position: Size, source: Size?) -> Int {
  if source is some(group) and position < cell.size {
    @choice(cell.with_item_at(position, group))
  } else {
    no_version
  }
}

proof fn choice_in_block(choices: DispatchTable, cell: [Int], position: Size) {
  spec layout = layout_of(choices.axes)
  spec block = layout.block(cell, position)
  spec rest = layout.rest(cell, position + 1)
  spec at = cell[position] * layout.strides[position] + rest

  require layout.is_dense(), layout.has(cell), position < cell.size

  claim choices.choice(cell) == choices.cells.in_block(block, layout.span(position), at)
  claim 0 <= rest < layout.strides[position] and 0 <= at < layout.span(position)
  claim 0 <= block < product_of(layout.capacities[..position])

  index_parts(layout, cell, position)
}

proof fn slab_copied(
  before: DispatchTable,
  after: DispatchTable,
  position: Size,
  source: Size?,
  group: Size,
  cell: [Int],
) {
  spec layout = layout_of(before.axes)
  spec stride = layout.strides[position]
  spec count = product_of(layout.capacities[..position])

  require before.is_laid_out(),
    after.has_only_new_cells(before),
    layout.has(cell),
    position < cell.size
  require if source is some(original) {
    original < layout.capacities[position]
      and after.cells.has_copies(
        before.cells,
        layout.span(position),
        original * stride,
        group * stride,
        stride,
      )
  } else {
    every block in 0..count {
      after.cells.is_cleared(before.cells, block, layout.span(position), group * stride, stride)
    }
  }

  claim after.choice(cell)
    == if cell[position] == group {
      before.choice_with(cell, position, source)
    } else {
      before.choice(cell)
    }

  choice_in_block(before, cell, position)
  choice_in_block(after, cell, position)
  rows_apart(cell[position], group, stride)
  prove after.cells.length() / layout.span(position) == count by { blocks_fill(layout, position) }

  if source is some(original) {
    other = cell.with_item_at(position, original)
    choice_in_block(before, other, position)
    same_offsets(layout, cell, layout, other, position + 1, cell.size)
  }
}

// One axis has a new capacity, and the strides from `start` on allow for that.
spec fn is_lengthened(
  axes: [Axis],
  before: [Axis],
  position: Int,
  capacity: Int,
  start: Int,
) -> Bool {
  axes.size == before.size and position < axes.size and every at, axis in axes {
    axis.column == before[at].column
      and identical(axis.groups, before[at].groups)
      and axis.capacity == (if at == position { capacity } else { before[at].capacity })
      and axis.stride
        == if start <= at < position {
          axes[at + 1].capacity * axes[at + 1].stride
        } else {
          before[at].stride
        }
  }
}

proof fn lengthened_is_dense(before: [Axis], axes: [Axis], position: Size, capacity: Int) {
  spec layout = layout_of(axes)

  require layout_of(before).is_dense(), is_lengthened(axes, before, position, capacity, 0)

  claim layout.is_dense()
  claim layout.span(0)
    == product_of(layout_of(before).capacities[..position]) * (capacity * before[position].stride)

  blocks_fill(layout, position)
  prove layout.capacities[..position] == layout_of(before).capacities[..position]
}

proof fn cell_moved(
  before: DispatchTable,
  after: DispatchTable,
  position: Size,
  capacity: Int,
  cell: [Int],
) {
  spec layout = layout_of(before.axes)
  spec axis = before.axes[position]

  require before.is_laid_out(), is_lengthened(after.axes, before.axes, position, capacity, 0)
  require is_cell(before.axes, cell), capacity >= axis.capacity, layout_of(after.axes).is_dense()
  require every block in 0..product_of(layout.capacities[..position]) {
    after.cells.has_block(block, capacity * axis.stride, before.cells, axis.capacity * axis.stride)
  }

  claim after.choice(cell) == before.choice(cell)

  choice_in_block(before, cell, position)
  choice_in_block(after, cell, position)
  same_block(layout, cell, layout_of(after.axes), cell, position)
  same_offsets(layout, cell, layout_of(after.axes), cell, position + 1, cell.size)
}
