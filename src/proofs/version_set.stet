// How the words of a set stand for its members.
part of version_set

pub proof fn member_added(before: [u64], after: [u64], version: Size) {
  require version / 64 < before.size
  require after
    == before.with_item_at(version / 64, before[version / 64] | (u64(1) <<% (version % 64)))
  claim every other: Size {
    is_member(after, other) == (other == version or is_member(before, other))
  }
}

pub proof fn same_members(a: [u64], b: [u64]) {
  require a.size == b.size,
    every version in 0..64 * a.size { is_member(a, version) == is_member(b, version) }
  claim a == b

  prove every at in 0..a.size { a[at] == b[at] } by { same_bits(a[at], b[at]) }
}

spec fn lists_up_to(found: [Size], set: [u64], end: Int) -> Bool {
  opaque

  is_increasing(found) and every version: Size {
    found.has(version) == (version < end and is_member(set, version))
  }
}

proof fn none_to_list(found: [Size], set: [u64], at: Int, start: Int, end: Int) {
  require 0 <= at < set.size, 0 <= start <= end <= 64, lists_up_to(found, set, 64 * at + start)
  require every k in start..end { not has_bit(set[at], k) }
  claim lists_up_to(found, set, 64 * at + end)
}

spec fn are_in_order(words: [Word]) -> Bool {
  opaque

  every later, word in words {
    word.bits != 0 and every earlier in 0..later { words[earlier].at < word.at }
  }
}

spec fn is_in_words(words: [Word], version: Int) -> Bool {
  version >= 0
    and any word in words { word.at == version / 64 and has_bit(word.bits, version % 64) }
}

spec fn bit_count(words: [Word]) -> Int { words.sum(word => Int(word.bits.count_ones())) }

// `shared` has what the first `count` words of `a` share with `b`.
spec fn are_shared(shared: [Word], a: [Word], count: Int, b: [u64]) -> Bool {
  opaque

  0 <= count <= a.size
    and are_in_order(shared)
    and (every word in shared { count > 0 and word.at <= a[count - 1].at })
    and every version: Size {
      is_in_words(shared, version) == (is_in_words(a[..count], version) and is_member(b, version))
    }
}

proof fn word_shared(before: [Word], after: [Word], a: [Word], at: Int, b: [u64]) {
  spec bits = a[at].bits & b[a[at].at]

  require are_in_order(a), are_shared(before, a, at, b), 0 <= at < a.size, a[at].at < b.size
  require after == if bits == 0 { before } else { before + [Word { at: a[at].at, bits }] }

  claim are_shared(after, a, at + 1, b)

  prove are_in_order(after) and every word in after { word.at <= a[at].at }
}

// A subset has as many members only if it has them all.
pub proof fn counted_subset(set: SparseSet, subset: [u64]) {
  require subset.size <= 1 << 50,
    every version: Size {
      if is_member(subset, version) { set.has(version) }
    }

  claim (member_count(subset) == set.size()) == every version: Size {
    if set.has(version) { is_member(subset, version) }
  }

  words = set.words

  counted_words(words, subset)
  if every version: Size {
    if set.has(version) { is_member(subset, version) }
  } {
    prove every at, word in words { word_at(subset, word.at) == word.bits } by {
      word_compared(set, subset, at)
    }
  }
}

spec fn word_at(set: [u64], at: Int) -> u64 { set.get(at) else 0 }

proof fn word_compared(set: SparseSet, subset: [u64], at: Int) {
  spec word = set.words[at]

  require 0 <= at < set.words.size,
    every version: Size {
      if is_member(subset, version) { set.has(version) }
    }

  claim word_at(subset, word.at) & ~word.bits == 0
  claim if every version: Size {
    if set.has(version) { is_member(subset, version) }
  } {
    word_at(subset, word.at) == word.bits
  }

  prove every k in 0..64 {
    has_bit(word_at(subset, word.at), k) == is_member(subset, 64 * word.at + k)
  }
}

proof fn counted_words(words: [Word], subset: [u64]) {
  require are_in_order(words), every word in words { word_at(subset, word.at) & ~word.bits == 0 }
  require every at in 0..subset.size {
    subset[at] == 0 or any word in words { word.at == at }
  }

  decreases words.size
  claim member_count(subset) <= bit_count(words)
  claim (member_count(subset) == bit_count(words))
    == every word in words { word_at(subset, word.at) == word.bits }

  unfold are_in_order(words)
  if words.last() is some(last) {
    earlier = words[..words.size - 1]
    rest = if last.at < subset.size { subset.with_item_at(last.at, 0) } else { subset }
    counted_words(earlier, rest)
    fewer_bits(word_at(subset, last.at), last.bits)
  }
}

proof fn gap_is_empty(set: [u64], blocks: u32, start: Size, at: Int) {
  spec shift = block_shift(set.size)
  spec block = start >> shift

  require set.size <= 1 << 56, are_blocks_of(blocks, set), block < 32
  require start <= at < (block + (blocks >> block).trailing_zeros()) << shift

  claim word_at(set, at) == 0
}

proof fn words_skipped(shared: [Word], a: [Word], start: Int, end: Int, b: [u64]) {
  require are_in_order(a), are_shared(shared, a, start, b), 0 <= start <= end <= a.size
  require every skipped in start..end { word_at(b, a[skipped].at) == 0 }
  claim are_shared(shared, a, end, b)
}

pub proof fn block_added(before: [u64], after: [u64], blocks: u32, at: Size) {
  spec block = at >> block_shift(before.size)

  require at < before.size <= 1 << 56, after.size == before.size, are_blocks_of(blocks, before)
  require every other in 0..before.size { other == at or after[other] == before[other] }

  claim are_blocks_of(blocks | (u32(1) << block), after)
}

pub proof fn blocks_united(a: [u64], b: [u64], united: [u64], of_a: u32, of_b: u32) {
  require a.size == united.size, b.size == united.size, united.size <= 1 << 56
  require are_blocks_of(of_a, a),
    are_blocks_of(of_b, b),
    every at, word in united { word == a[at] | b[at] }
  claim are_blocks_of(of_a | of_b, united)
  claim every version: Size {
    is_member(united, version) == (is_member(a, version) or is_member(b, version))
  }
}

pub proof fn none_counted(set: [u64]) {
  require set.size <= 1 << 50
  claim (member_count(set) == 0) == every version: Size { not is_member(set, version) }

  prove (member_count(set) == 0) == every word in set { word == 0 }
  prove every at, word in set {
    if word != 0 { is_member(set, 64 * at + word.trailing_zeros()) }
  } by {
    end_bits(word)
  }
}

pub proof fn summary_stays(summary: Summary, set: [u64]) {
  require summary.is_of(set), set.size < 1 << 56
  claim if block_shift(set.size + 1) == block_shift(set.size) { summary.is_of(set + [0]) }
}
