// How the map's bytes hold its groups. `row` is always where a row starts, in bytes.
part of group_map

spec fn bit(bytes: [u8], row: Int, k: Int) -> Bool {
  bytes.get(row + k / 8) is some(byte) and has_bit(byte, k % 8)
}

spec fn field(bytes: [u8], row: Int, column: Column) -> u64 {
  opaque

  at = row + column.byte
  if 0 <= at <= bytes.size - 8 { (bytes.load_le64(at) >> column.shift) & column.mask } else { 0 }
}

// No bit of the row is set from `start` on.
spec fn is_blank(bytes: [u8], row: Int, start: Int, row_size: Int) -> Bool {
  opaque

  every k in start..8 * row_size { not bit(bytes, row, k) }
}

spec fn same_bytes(a: [u8], a_row: Int, b: [u8], b_row: Int, size: Int) -> Bool {
  every at in a_row..a_row + size { a.get(at) == b.get(b_row + at - a_row) }
}

proof fn loaded_bit(bytes: [u8], at: Int, k: Int) {
  require 0 <= at <= bytes.size - 8, 0 <= k < 64
  claim has_bit(bytes.load_le64(at), k) == bit(bytes, at, k)

  bit_of_byte(bytes.load_le64(at), k)
}

proof fn field_bit(bytes: [u8], row: Int, column: Column, k: Int) {
  require 0 <= row + column.byte <= bytes.size - 8, 0 <= k < 64
  claim has_bit(field(bytes, row, column), k)
    == (k < column.width and bit(bytes, row, column.start() + k))

  if k < column.width { loaded_bit(bytes, row + column.byte, column.shift + k) }
}

proof fn same_field(a: [u8], a_row: Int, b: [u8], b_row: Int, column: Column) {
  require 0 <= a_row + column.byte <= a.size - 8, 0 <= b_row + column.byte <= b.size - 8
  require every k in column.start()..column.end() { bit(a, a_row, k) == bit(b, b_row, k) }
  claim field(a, a_row, column) == field(b, b_row, column)

  prove every k in 0..64 {
    has_bit(field(a, a_row, column), k) == has_bit(field(b, b_row, column), k)
  } by {
    field_bit(a, a_row, column, k)
  }
}

proof fn blank_field(bytes: [u8], row: Int, start: Int, row_size: Int, column: Column) {
  require is_blank(bytes, row, start, row_size),
    start <= column.start(),
    column.end() <= 8 * row_size
  claim field(bytes, row, column) == 0
  claim is_blank(bytes, row, column.end(), row_size)

  if 0 <= row + column.byte <= bytes.size - 8 {
    prove every k in 0..64 { not has_bit(field(bytes, row, column), k) } by {
      field_bit(bytes, row, column, k)
    }
  }
}

// `after` is `before` with one field stored, as `GroupMap.set` does it.
spec fn is_stored(after: [u8], before: [u8], row: Int, column: Column, group: u32) -> Bool {
  at = row + column.byte
  after.size == before.size
    and 0 <= at <= before.size - 8
    and group <= column.mask
    and after.load_le64(at) == with_field(before.load_le64(at), column.shift, column.mask, group)
    and every other in 0..before.size { at <= other < at + 8 or after[other] == before[other] }
}

proof fn stored_bit(
  after: [u8],
  before: [u8],
  row: Int,
  column: Column,
  group: u32,
  other_row: Int,
  k: Int,
) {
  require is_stored(after, before, row, column, group), 0 <= k
  require not column.start() <= 8 * (other_row - row) + k < column.end()
  claim bit(after, other_row, k) == bit(before, other_row, k)

  at = row + column.byte
  in_word = 8 * (other_row - at) + k
  if 0 <= in_word < 64 {
    loaded_bit(after, at, in_word)
    loaded_bit(before, at, in_word)
    bit_outside_field(before.load_le64(at), column.shift, column.width, column.mask, group, in_word)
  }
}

// The store leaves this row alone, apart from its own field.
proof fn stored_row(
  after: [u8],
  before: GroupMap,
  id: Int,
  column: Column,
  group: u32,
  other_id: Int,
) {
  spec (size, row) = (before.row_size, other_id * before.row_size)

  require is_stored(after, before.bytes, id * size, column, group), before.has(column)
  require 0 <= other_id < before.type_count

  claim is_blank(after, row, before.used_bits, size)
  claim every other: Column {
    if before.has(other) and (other_id != id or other.is_apart(column)) {
      field(after, row, other) == field(before.bytes, row, other)
    }
  }

  prove every k in 0..8 * size {
    if other_id != id or not column.start() <= k < column.end() {
      bit(after, row, k) == bit(before.bytes, row, k)
    }
  } by {
    stored_bit(after, before.bytes, id * size, column, group, row, k)
  }

  prove every other: Column {
    if before.has(other) and (other_id != id or other.is_apart(column)) {
      field(after, row, other) == field(before.bytes, row, other)
    }
  } by {
    same_field(after, row, before.bytes, row, other)
  }
}

proof fn stored(after: [u8], before: GroupMap, id: Int, column: Column, group: u32) {
  spec size = before.row_size

  require is_stored(after, before.bytes, id * size, column, group), before.has(column)

  claim id < before.type_count and field(after, id * size, column) == group
  claim every at in after.size - padding..after.size { after[at] == 0 }

  field_reads_back(
    before.bytes.load_le64(id * size + column.byte),
    column.shift,
    column.width,
    column.mask,
    group,
  )
  prove every at in after.size - padding..after.size { after[at] == 0 } by {
    prove every k in 0..8 { not has_bit(after[at], k) } by {
      stored_bit(after, before.bytes, id * size, column, group, at, k)
    }
  }
}

// A row that's copied, and perhaps lengthened with zeros, has the same groups.
proof fn copied_row(after: [u8], row: Int, size: Int, before: GroupMap, id: Int) {
  spec source = id * before.row_size

  require 0 <= id < before.type_count,
    before.row_size <= size,
    0 <= row <= after.size - padding - size
  require same_bytes(after, row, before.bytes, source, before.row_size)
  require every at in row + before.row_size..row + size { after[at] == 0 }

  claim has_row(after, row, size, before, id)

  prove every column: Column {
    if before.has(column) {
      field(after, row, column) == field(before.bytes, source, column)
    }
  } by {
    same_field(after, row, before.bytes, source, column)
  }
}

// The row has the groups that this type had before.
spec fn has_row(bytes: [u8], row: Int, size: Int, before: GroupMap, id: Int) -> Bool {
  is_blank(bytes, row, before.used_bits, size) and every column: Column {
    if before.has(column) {
      field(bytes, row, column) == field(before.bytes, id * before.row_size, column)
    }
  }
}

// The row is a copy of a shorter one, followed by zeros.
spec fn is_widened(
  after: [u8],
  row: Int,
  size: Int,
  before: [u8],
  old_row: Int,
  old_size: Int,
) -> Bool {
  same_bytes(after, row, before, old_row, old_size)
    and every at in row + old_size..row + size { after.get(at) == 0 }
}
