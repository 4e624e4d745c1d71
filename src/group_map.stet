// Every type's group, in every argument position of every function.
//
// A type has a row, and a position has a column that's a few bits wide. A new type mostly has its
// parent's groups, so it starts as a copy of one row, however many functions there are.
part proofs/group_map

import ./hierarchy { TypeId }
import ./packing { bit_of_byte, bit_outside_field, field_reads_back, rows_apart, with_field }

// Every read takes eight bytes, so the last row needs some after it. There are too few for another
// read, so an unknown type still panics.
const padding = 7

// Widening a column takes a pass over all the types, so it gains this many bits at a time.
const width_step = 4

pub type Column { byte: u32, shift: u8 where it < 8, width: u8 where 1 <= it <= 32, mask: u32 }
  claim @mask == (1 << @width) - 1

pub type GroupMap {
  bytes: List<u8>,
  row_size: u32,
  pub readonly type_count: Size,
  // How many bits of each row have been given to columns.
  used_bits: Size,
}
  claim @bytes.size == @type_count * @row_size + padding and @used_bits <= 8 * @row_size
  claim is_clean(@bytes, @type_count, @row_size, @used_bits)

// Only the bits of columns are ever set.
spec fn is_clean(bytes: [u8], type_count: Int, row_size: Int, used_bits: Int) -> Bool {
  opaque

  (every id in 0..type_count { is_blank(bytes, id * row_size, used_bits, row_size) })
    and every at in max(0, bytes.size - padding)..bytes.size { bytes[at] == 0 }
}

pub spec fn Column.is_apart(self, other: Column) -> Bool {
  @end() <= other.start() or other.end() <= @start()
}

spec fn Column.start(self) -> Int { 8 * @byte + @shift }

spec fn Column.end(self) -> Int { @start() + @width }

pub spec fn GroupMap.has(self, column: Column) -> Bool { column.end() <= @used_bits }

pub spec fn GroupMap.group(self, id: Int, column: Column) -> Int {
  opaque

  claim 0 <= result < 1 << 32

  Int(field(@bytes, id * @row_size, column))
}

// Each type's group, by its id.
pub spec fn GroupMap.groups(self, column: Column) -> [Int] {
  opaque

  claim result.size == @type_count
  claim every id in 0..@type_count { result[id] == @group(id, column) }

  range_list(0, @type_count).map(id => @group(id, column))
}

// The column is still there, and the types of `before` have the same groups in it.
pub spec fn GroupMap.keeps(self, before: GroupMap, column: Column) -> Bool {
  @has(column)
    and every id in 0..before.type_count { @group(id, column) == before.group(id, column) }
}

// One column has changed, and may have moved. Every other is as it was.
pub spec fn GroupMap.has_rewritten(
  self,
  before: GroupMap,
  old_column: Column,
  column: Column,
) -> Bool {
  @type_count == before.type_count and @has(column) and every other: Column {
    if before.has(other) and other.is_apart(old_column) {
      @keeps(before, other) and other.is_apart(column)
    }
  }
}

pub fn GroupMap.new() -> GroupMap {
  claim result.type_count == 0

  GroupMap { bytes: List.filled(padding, u8(0)), row_size: 0, type_count: 0, used_bits: 0 }
}

pub inline fn GroupMap.get(self, id: TypeId, column: Column) -> u32 {
  claim result == @group(Int(id), column)
  claim if @has(column) { Int(id) < @type_count }

  proof rows_apart(Int(id), @type_count, @row_size)
  prove if @has(column) and Int(id) < @type_count {
    0 <= Int(id) * @row_size <= @bytes.size - 8 - column.byte
  }

  u32((@bytes.load_le64(@place(id, column)) >> column.shift) & column.mask)
}

pub fn GroupMap.set(edit self, id: TypeId, column: Column, group: Size) {
  require group <= column.mask
  proved require @has(column)

  claim @has_rewritten(old self, column, column)
  claim every other in 0..@type_count {
    @group(other, column) == if other == Int(id) { group } else { (old self).group(other, column) }
  }

  at = @place(id, column)
  others = @bytes.load_le64(at) & ~(u64(column.mask) << column.shift)
  @bytes.store_le64(at, others | (u64(group) << column.shift))

  proof stored(@bytes, old self, Int(id), column, u32(group))
  prove every row in 0..@type_count {
    is_blank(@bytes, row * @row_size, @used_bits, @row_size)
  } by {
    stored_row(@bytes, old self, Int(id), column, u32(group), row)
  }

  prove is_clean(@bytes, @type_count, @row_size, @used_bits)
  prove every row in 0..@type_count {
    every other: Column {
      if @has(other) and (row != Int(id) or other.is_apart(column)) {
        @group(row, other) == (old self).group(row, other)
      }
    }
  } by {
    stored_row(@bytes, old self, Int(id), column, u32(group), row)
  }
}

inline fn GroupMap.place(self, id: TypeId, column: Column) -> Int {
  Int(id) * @row_size + column.byte
}

// The new type starts with its template's groups, or with 0s if it has no template.
pub fn GroupMap.add_type(edit self, template: TypeId?) {
  proved require template is not some(id) or Int(id) < @type_count

  claim @type_count == old @type_count + 1
  claim every column: Column {
    if (old self).has(column) { @keeps(old self, column) }
  }

  claim every column: Column {
    if (old self).has(column) and template is some(id) {
      @group(old @type_count, column) == (old self).group(Int(id), column)
    }
  }

  @bytes.grow_by(@row_size, 0)
  if template is some(id) {
    @bytes.copy_items(Int(id) * @row_size, @type_count * @row_size, @row_size)
  }

  spec row = @type_count * @row_size
  prove every id in 0..@type_count { has_row(@bytes, id * @row_size, @row_size, old self, id) }

  proof if template is some(id) { copied_row(@bytes, row, @row_size, old self, Int(id)) }

  @type_count += 1
}

// Every type starts in group 0.
pub fn GroupMap.add_column(edit self, group_count: Size = 1) -> Column {
  claim @type_count == old @type_count and @has(result)
  claim every id in 0..@type_count { @group(id, result) == 0 }
  claim every other: Column {
    if (old self).has(other) { @keeps(old self, other) and other.is_apart(result) }
  }

  width = Int(u32(max(group_count - 1, 1)).bit_width()).round_up(width_step)
  column = Column {
    byte: u32(@used_bits / 8),
    shift: u8(@used_bits % 8),
    width: u8(width),
    mask: u32((1 << width) - 1),
  }

  needed = (@used_bits + width).ceil_div(8)
  if needed > @row_size { @widen_rows(u32(needed + needed / 16)) }

  prove every id in 0..@type_count {
    field(@bytes, id * @row_size, column) == 0
      and is_blank(@bytes, id * @row_size, @used_bits + width, @row_size)
  } by {
    blank_field(@bytes, id * @row_size, @used_bits, @row_size, column)
  }

  @used_bits += width
  column
}

// Moves the column to a wider one, if it's too narrow for this many groups.
pub fn GroupMap.make_room(edit self, edit column: Column, group_count: Size) {
  proved require @has(column)

  claim @has_rewritten(old self, old column, column)
  claim every id in 0..@type_count { @group(id, column) == (old self).group(id, old column) }

  if group_count - 1 <= column.mask { return }

  wider = @add_column(group_count)
  for id in 0..@type_count {
    invariant every other: Column {
      if (old self).has(other) { @keeps(old self, other) }
    }

    @set(TypeId(id), wider, @get(TypeId(id), column))
  }

  column = wider
}

fn GroupMap.widen_rows(edit self, row_size: u32) {
  proved require row_size > @row_size

  claim @row_size == row_size and @type_count == old @type_count and @used_bits == old @used_bits
  claim every column: Column {
    if (old self).has(column) { @keeps(old self, column) }
  }

  @bytes.grow_to(@type_count * row_size + padding, 0)
  proof mul_monotonic(@row_size, row_size, @type_count)
  for row in reverse 0..@type_count {
    invariant @bytes.size == @type_count * row_size + padding
    invariant same_bytes(@bytes, 0, old @bytes, 0, row * @row_size)
    invariant every done in row..@type_count {
      is_widened(@bytes, done * row_size, row_size, old @bytes, done * @row_size, @row_size)
    }

    invariant every at in @bytes.size - padding..@bytes.size { @bytes[at] == 0 }

    proof rows_apart(row, @type_count, row_size)
    @bytes.copy_items(row * @row_size, row * row_size, @row_size)
    @bytes[row * row_size + @row_size..row * row_size + row_size].fill(0)
    prove is_widened(@bytes, row * row_size, row_size, old @bytes, row * @row_size, @row_size)
    prove every done in row + 1..@type_count {
      is_widened(@bytes, done * row_size, row_size, old @bytes, done * @row_size, @row_size)
    } by {
      rows_apart(row, done, row_size)
    }
  }

  prove every id in 0..@type_count { has_row(@bytes, id * row_size, row_size, old self, id) } by {
    rows_apart(id, @type_count, row_size)
    copied_row(@bytes, id * row_size, row_size, old self, id)
  }

  @row_size = row_size
}
