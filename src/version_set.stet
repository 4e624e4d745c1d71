// A set of one function's versions, with a bit for each. Unlike a BitSet it has a fixed width and
// can be a Map's key, so the sets of one function can be combined word by word and looked up.

pub data VersionSet { words: List<u64> }

// The words of a set that's stored elsewhere.
pub type Versions = [u64]

pub inline fn has_version(set: Versions, version: Size) -> Bool {
  ((set[version / 64] >> (version % 64)) & 1) == 1
}

pub fn count_of(set: Versions) -> Int { set.sum(word => Int(word.count_ones())) }

pub inline fn has_all(set: Versions, other: Versions) -> Bool {
  for at, word in other {
    if (word & ~set[at]) != 0 { return false }
  }

  true
}

pub fn VersionSet.empty(version_count: Size) -> VersionSet {
  VersionSet { words: List.filled(version_count.ceil_div(64), u64(0)) }
}

pub fn VersionSet.full(version_count: Size) -> VersionSet {
  var words = List.filled(version_count.ceil_div(64), u64.max_value())
  if version_count % 64 != 0 { words[version_count / 64] >>= 64 - version_count % 64 }
  VersionSet { words }
}

pub fn VersionSet.add(edit self, version: Size) { @words[version / 64] |= u64(1) << (version % 64) }

pub fn VersionSet.add_all(edit self, other: Versions) {
  for at, word in other { @words[at] |= word }
}

pub fn VersionSet.retain_all(edit self, other: Versions) {
  for at, word in other { @words[at] &= word }
}

pub fn VersionSet.remove_all(edit self, other: Versions) {
  for at, word in other { @words[at] &= ~word }
}

pub fn VersionSet.members(self) -> List<Size> {
  var found = List<Size>()
  for at, word in @words {
    var left = word
    while left != 0 {
      found.push(at * 64 + left.trailing_zeros())
      left &= left - 1
    }
  }

  found
}

// One of a VersionSet's words, which isn't zero.
type Word { at: Size, bits: u64 }

// A set that only stores the words that have members. Few versions accept a given argument, so
// narrowing by the later arguments takes a word or two, however many versions there are.
pub type SparseSet { words: List<Word> }

pub fn SparseSet.empty() -> SparseSet { SparseSet { words: [] } }

pub fn SparseSet.full(version_count: Size) -> SparseSet {
  all = VersionSet.full(version_count).words
  SparseSet { words: List.filled_by(all.size, at => Word { at, bits: all[at] }) }
}

pub fn SparseSet.count(self) -> Int { @words.sum(word => Int(word.bits.count_ones())) }

// Whether every member that's also in `other` is in `allowed`.
pub inline fn SparseSet.shares_only(self, other: Versions, allowed: Versions) -> Bool {
  @words.all(word => (word.bits & other[word.at] & ~allowed[word.at]) == 0)
}

pub fn SparseSet.last(self) -> Int? {
  word = try @words.last()
  word.at * 64 + word.bits.bit_width() - 1
}

// Replaces the members with those that `a` and `b` share. It reuses this set's memory.
pub fn SparseSet.set_to_shared(edit self, a: SparseSet, b: Versions) {
  @words.clear()
  for word in a.words {
    bits = word.bits & b[word.at]
    if bits != 0 { @words.push(Word { at: word.at, bits }) }
  }
}
