// Facts about words and rows, for the proofs about all that's packed into them.

pub proof fn same_bits(a: u64, b: u64) {
  require every k in 0..64 { has_bit(a, k) == has_bit(b, k) }
  claim a == b
}

pub proof fn fewer_bits(a: u64, b: u64) {
  require a & ~b == 0
  claim a.count_ones() <= b.count_ones()
  claim if a.count_ones() == b.count_ones() { a == b }
}

pub proof fn end_bits(word: u64) {
  require word != 0
  claim has_bit(word, word.trailing_zeros()) and has_bit(word, word.bit_width() - 1)
  claim every k in 0..64 {
    if has_bit(word, k) { word.trailing_zeros() <= k < word.bit_width() }
  }

  claim every k in 0..64 {
    has_bit(word & (word - 1), k) == (has_bit(word, k) and k > word.trailing_zeros())
  }
}

pub proof fn bit_of_byte(word: u64, k: Int) {
  require 0 <= k < 64
  claim has_bit(word, k) == has_bit(byte_of(word, k / 8), k % 8) by bits
}

pub spec fn with_field(word: u64, shift: u8, mask: u32, value: u32) -> u64 {
  require shift < 8

  (word & ~(u64(mask) <<% shift)) | (u64(value) <<% shift)
}

pub proof fn field_reads_back(word: u64, shift: u8, width: u8, mask: u32, value: u32) {
  require shift < 8, width <= 32, mask == (1 << width) - 1, value <= mask
  claim (with_field(word, shift, mask, value) >> shift) & mask == value by bits
}

pub proof fn bit_outside_field(word: u64, shift: u8, width: u8, mask: u32, value: u32, k: Int) {
  require shift < 8, width <= 32, mask == (1 << width) - 1, value <= mask
  require 0 <= k < 64, not shift <= k < shift + width
  claim has_bit(with_field(word, shift, mask, value), k) == has_bit(word, k) by bits
}

// Rows of one size, laid end to end, don't overlap.
pub proof fn rows_apart(a: Int, b: Int, size: Int) {
  require size >= 0
  claim if a < b { a * size + size <= b * size }
  claim if b < a { b * size + size <= a * size }
  claim if a == b { a * size == b * size }
  claim if a >= 0 { a * size >= 0 }
}

pub spec fn row<T: Exact>(items: [T], start: Int, width: Int) -> [T] {
  if 0 <= start <= start + width <= items.size { items[start..start + width] } else { [] }
}

pub spec fn has_rows<T: Exact>(items: [T], rows: [[T]], width: Int) -> Bool {
  opaque

  items.size == rows.size * width
    and every at in 0..rows.size { identical(row(items, at * width, width), rows[at]) }
}
