// Every type's group, in every argument position of every function.
//
// A type has a row, and a position has a column that's a few bits wide. A new type mostly has its
// parent's groups, so it starts as a copy of one row, however many functions there are.
import ./hierarchy { TypeId }

// Every read takes eight bytes, so the last row needs some after it. There are too few for another
// read, so an unknown type still panics.
const padding = 7

// Widening a column takes a pass over all the types, so it gains this many bits at a time.
const width_step = 4

pub type Column { byte: u32, shift: u8 where it < 8, mask: u32 }

pub type GroupMap {
  bytes: List<u8>,
  row_size: u32,
  type_count: Size,
  // How many bits of each row have been given to columns.
  used_bits: Size,
}

pub fn GroupMap.new() -> GroupMap {
  GroupMap { bytes: List.filled(padding, u8(0)), row_size: 0, type_count: 0, used_bits: 0 }
}

pub inline fn GroupMap.get(self, id: TypeId, column: Column) -> u32 {
  u32((@bytes.load_le64(@place(id, column)) >> column.shift) & column.mask)
}

pub fn GroupMap.set(edit self, id: TypeId, column: Column, group: Size) {
  require group <= column.mask

  at = @place(id, column)
  others = @bytes.load_le64(at) & ~(u64(column.mask) << column.shift)
  @bytes.store_le64(at, others | (u64(group) << column.shift))
}

inline fn GroupMap.place(self, id: TypeId, column: Column) -> Int {
  Int(id) * @row_size + column.byte
}

// The new type starts with its parent's groups, or with 0s if it has no parent.
pub fn GroupMap.add_type(edit self, parent: TypeId?) {
  @bytes.grow_by(@row_size, 0)
  if parent is some(id) {
    @bytes.copy_items(Int(id) * @row_size, @type_count * @row_size, @row_size)
  }

  @type_count += 1
}

// Every type starts in group 0.
pub fn GroupMap.add_column(edit self, group_count: Size = 1) -> Column {
  width = Int(u32(max(group_count - 1, 1)).bit_width()).round_up(width_step)
  column = Column {
    byte: u32(@used_bits / 8),
    shift: u8(@used_bits % 8),
    mask: u32((1 << width) - 1),
  }

  @used_bits += width

  needed = @used_bits.ceil_div(8)
  if needed > @row_size { @widen_rows(u32(needed + needed / 16)) }
  column
}

// Moves the column to a wider one, if it's too narrow for this many groups.
pub fn GroupMap.make_room(edit self, edit column: Column, group_count: Size) {
  if group_count - 1 <= column.mask { return }

  wider = @add_column(group_count)
  for id in 0..@type_count { @set(TypeId(id), wider, @get(TypeId(id), column)) }
  column = wider
}

fn GroupMap.widen_rows(edit self, row_size: u32) {
  @bytes.grow_to(@type_count * row_size + padding, 0)
  for row in reverse 0..@type_count {
    @bytes.copy_items(row * @row_size, row * row_size, @row_size)
    @bytes.chunk(row, row_size)[@row_size..].fill(0)
  }

  @row_size = row_size
}
