// A set of one function's versions, with a bit for each. Unlike a BitSet it has a fixed width and
// can be a Map's key, so the sets of one function can be combined word by word and looked up.
part set_summary, proofs/version_set

import ./packing { end_bits, fewer_bits, same_bits }

pub data VersionSet { words: List<u64> }

// The words of a set that's stored elsewhere.
pub type Versions = [u64]

pub spec fn is_member(set: [u64], version: Int) -> Bool {
  opaque

  claim if result { 0 <= version < 64 * set.size }

  0 <= version < 64 * set.size and has_bit(set[version / 64], version % 64)
}

pub spec fn is_subset(set: [u64], other: [u64]) -> Bool {
  every version: Size {
    if is_member(set, version) { is_member(other, version) }
  }
}

pub spec fn is_increasing(numbers: [Size]) -> Bool {
  every later in 0..numbers.size {
    every earlier in 0..later { numbers[earlier] < numbers[later] }
  }
}

pub inline fn has_version(set: Versions, version: Size) -> Bool {
  claim result == is_member(set, version)

  ((set[version / 64] >> (version % 64)) & 1) == 1
}

pub fn count_of(set: Versions) -> Int {
  claim result == member_count(set)

  set.sum(word => Int(word.count_ones()))
}

pub spec fn member_count(set: [u64]) -> Int { set.sum(word => Int(word.count_ones())) }

pub fn hash_of(set: Versions) -> u64 {
  var hash: u64 = 0
  for at, word in set {
    if word == 0 { continue }
    for part in [u64(at + 1), word] {
      hash = (hash ^ part) *% 0x9e37_79b9_7f4a_7c15
      hash ^= hash >> 32
    }
  }

  hash
}

pub inline fn has_all(set: Versions, other: Versions) -> Bool {
  claim if result { is_subset(other, set) }

  for at, word in other {
    if (word & ~set[at]) != 0 { return false }
  }

  true
}

pub fn VersionSet.empty(version_count: Size) -> VersionSet {
  claim result.words.size == (version_count + 63) / 64
  claim every version: Size { not is_member(result.words, version) }

  VersionSet { words: List.filled(version_count.ceil_div(64), u64(0)) }
}

pub fn VersionSet.full(version_count: Size) -> VersionSet {
  claim result.words.size == (version_count + 63) / 64
  claim every version: Size {
    is_member(result.words, version) == (version < version_count)
  }

  var words = List.filled(version_count.ceil_div(64), u64.max_value())
  if version_count % 64 != 0 { words[version_count / 64] >>= 64 - version_count % 64 }
  VersionSet { words }
}

pub fn VersionSet.add(edit self, version: Size) {
  claim @words.size == old @words.size
  claim every other: Size {
    is_member(@words, other) == (other == version or is_member(old @words, other))
  }

  @words[version / 64] |= u64(1) << (version % 64)
}

pub fn VersionSet.remove(edit self, version: Size) {
  require version / 64 < @words.size

  claim never panics
  claim every other: Size {
    is_member(@words, other) == (other != version and is_member(old @words, other))
  }

  @words[version / 64] &= ~(u64(1) << (version % 64))
}

pub fn VersionSet.add_all(edit self, other: Versions) {
  claim @words.size == old @words.size
  claim every version: Size {
    is_member(@words, version) == (is_member(old @words, version) or is_member(other, version))
  }

  for at, word in other { @words[at] |= word }
}

pub fn VersionSet.retain_all(edit self, other: Versions) {
  require other.size == @words.size

  claim @words.size == old @words.size
  claim every version: Size {
    is_member(@words, version) == (is_member(old @words, version) and is_member(other, version))
  }

  for at, word in other { @words[at] &= word }
}

pub fn VersionSet.remove_all(edit self, other: Versions) {
  claim @words.size == old @words.size
  claim every version: Size {
    is_member(@words, version) == (is_member(old @words, version) and not is_member(other, version))
  }

  for at, word in other { @words[at] &= ~word }
}

pub fn VersionSet.last(self) -> Size? {
  claim never panics
  claim if result is some(last) {
    is_member(@words, last)
  } else {
    every version: Size { not is_member(@words, version) }
  }

  at = try @words.find_last_where(word => word != 0)
  at * 64 + @words[at].bit_width() - 1
}

pub fn VersionSet.members(self) -> List<Size> {
  claim is_increasing(result)
  claim every version: Size { result.has(version) == is_member(@words, version) }

  var found = List<Size>()
  for at, word in @words {
    var left = word
    spec var done = 0
    while left != 0 {
      invariant 0 <= done <= 64 and lists_up_to(found, @words, 64 * at + done)
      invariant every k in 0..64 { has_bit(left, k) == (k >= done and has_bit(word, k)) }

      proof none_to_list(found, @words, at, done, left.trailing_zeros())
      spec done = left.trailing_zeros() + 1
      found.push(at * 64 + left.trailing_zeros())
      left &= left - 1
    }
  }

  found
}

// One of a VersionSet's words, which isn't zero.
type Word { at: Size where it < 1 << 50, bits: u64 }

// A set that only stores the words that have members. Few versions accept a given argument, so
// narrowing by the later arguments takes a word or two, however many versions there are.
pub type SparseSet { words: List<Word> }
  claim are_in_order(@words)

pub spec fn SparseSet.has(self, version: Int) -> Bool {
  opaque

  claim if result { 0 <= version < 1 << 56 }

  version < 1 << 56 and is_in_words(@words, version)
}

pub fn SparseSet.empty() -> SparseSet { SparseSet { words: [] } }

pub fn SparseSet.full(version_count: Size) -> SparseSet {
  claim every version: Size { result.has(version) == (version < version_count) }

  all = VersionSet.full(version_count).words
  words = List.filled_by(all.size, at => Word { at, bits: all[at] })
  SparseSet { words }
}

pub fn SparseSet.of(set: VersionSet) -> SparseSet {
  claim every version: Size { result.has(version) == is_member(set.words, version) }

  var words = List.filled_by(set.words.size, at => Word { at, bits: set.words[at] })
  words.retain(word => word.bits != 0)
  SparseSet { words }
}

pub fn SparseSet.count(self) -> Int {
  claim result == @size()

  @words.sum(word => Int(word.bits.count_ones()))
}

pub spec fn SparseSet.size(self) -> Int { bit_count(@words) }

// Whether every member that's also in `other` is in `allowed`.
pub inline fn SparseSet.shares_only(self, other: Versions, allowed: Versions) -> Bool {
  claim result == every version: Size {
    if @has(version) and is_member(other, version) { is_member(allowed, version) }
  }

  for word in @words {
    strays = word.bits & other[word.at] & ~allowed[word.at]
    if strays != 0 { return false }
  }

  true
}

pub inline fn SparseSet.shares_any(self, other: Versions) -> Bool {
  claim result == @meets(other)

  @words.any(word => (word.bits & other[word.at]) != 0)
}

pub spec fn SparseSet.meets(self, other: [u64]) -> Bool {
  any version: Size { @has(version) and is_member(other, version) }
}

pub fn SparseSet.last(self) -> Int? {
  claim result is not some(last) or @has(last)
  claim every version: Size {
    if @has(version) { result is some(last) and version <= last }
  }

  word = try @words.last()
  word.at * 64 + word.bits.bit_width() - 1
}

// Replaces the members with those that `a` and `b` share. It reuses this set's memory.
pub fn SparseSet.set_to_shared(edit self, a: SparseSet, b: Versions) {
  claim every version: Size { @has(version) == (a.has(version) and is_member(b, version)) }

  @words.clear()
  for at, word in a.words {
    invariant are_shared(@words, a.words, at, b)

    spec before = @words
    bits = word.bits & b[word.at]
    if bits != 0 { @words.push(Word { at: word.at, bits }) }
    proof word_shared(before, @words, a.words, at, b)
  }
}
