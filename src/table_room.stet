// Makes room in a table's cells for more groups.
part of dispatch_table

// A group's slab is all of the cells that it's in. With no source, the slab gets no choices.
fn DispatchTable.copy_slab(edit self, position: Size, source: Size?, group: Size) {
  proved require @is_laid_out() and position < @arity() and group < @axes[position].capacity
  proved require source is not some(original) or original < group

  claim @has_only_new_cells(old self)
  claim every cell: List<Int> {
    if layout_of(@axes).has(cell) {
      @choice(cell)
        == if cell[position] == group {
          (old self).choice_with(cell, position, source)
        } else {
          (old self).choice(cell)
        }
    }
  } by {
    slab_copied(old self, self, position, source, group, cell)
  }

  stride = @axes[position].stride
  block_size = @axes[position].capacity * stride
  proof blocks_fill(layout_of(@axes), position)
  if source is some(original) {
    @cells.copy_in_blocks(block_size, original * stride, group * stride, stride)
  } else {
    @cells.clear_in_blocks(@block_count(position), block_size, group * stride, stride)
  }
}

// How many combinations the earlier positions have room for.
fn DispatchTable.block_count(self, position: Size) -> Size {
  spec capacities = layout_of(@axes).capacities

  claim position <= @arity() and result == product_of(capacities[..position])

  var total = 1
  for axis in @axes[..position] { total *= axis.capacity }

  total
}

// Lengthening an axis moves most of the cells, so it leaves room for an eighth more groups.
fn DispatchTable.reserve_groups(edit self, position: Size, count: Size) {
  proved require @is_laid_out() and position < @arity()

  claim @is_laid_out() and @has_groups_of(old self) and @has_versions_of(old self)
  claim count <= @axes[position].capacity
  claim every cell: List<Int> {
    if is_cell(old @axes, cell) { @choice(cell) == (old self).choice(cell) }
  }

  (stride, before) = (@axes[position].stride, @axes[position].capacity)
  if count <= before { return }

  capacity = count + count / 8
  proof blocks_fill(layout_of(@axes), position)
  @cells.lengthen_blocks(@block_count(position), before * stride, capacity * stride)
  lengthen(edit @axes, position, capacity)

  proof lengthened_is_dense(old @axes, @axes, position, capacity)
  prove every cell: List<Int> {
    if is_cell(old @axes, cell) { @choice(cell) == (old self).choice(cell) }
  } by {
    cell_moved(old self, self, position, capacity, cell)
  }
}

fn lengthen(edit axes: [Axis], position: Size, capacity: Size) {
  claim is_lengthened(axes, old axes, position, capacity, 0)

  axes[position].capacity = capacity
  for earlier in reverse 0..position {
    axes[earlier].stride = axes[earlier + 1].capacity * axes[earlier + 1].stride
  }
}
