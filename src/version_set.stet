// A set of one function's versions, with a bit for each. Unlike a BitSet it has a fixed width and
// can be a Map's key, so the sets of one function can be combined word by word and looked up.

pub data VersionSet { words: List<u64> }

// The words of a set that's stored elsewhere.
pub type Versions = [u64]

pub inline fn has_version(set: Versions, version: Size) -> Bool {
  ((set[version / 64] >> (version % 64)) & 1) == 1
}

pub fn VersionSet.empty(version_count: Size) -> VersionSet {
  VersionSet { words: List.filled(version_count.ceil_div(64), u64(0)) }
}

pub fn VersionSet.add(edit self, version: Size) { @words[version / 64] |= u64(1) << (version % 64) }

pub fn VersionSet.add_all(edit self, other: Versions) {
  for at, word in other { @words[at] |= word }
}

// One of a VersionSet's words, which isn't zero.
type Word { at: Size, bits: u64 }

// A set that only stores the words that have members. Few versions accept a given argument, so
// narrowing by the later arguments takes a word or two, however many versions there are.
pub type SparseSet { words: List<Word> }

pub fn SparseSet.empty() -> SparseSet { SparseSet { words: [] } }

pub fn SparseSet.full(version_count: Size) -> SparseSet {
  words = List.filled_by(version_count.ceil_div(64), at => {
    members = min(version_count - at * 64, 64)
    Word { at, bits: u64.max_value() >> (64 - members) }
  })

  SparseSet { words }
}

pub fn SparseSet.count(self) -> Int { @words.sum(word => Int(word.bits.count_ones())) }

pub fn SparseSet.last(self) -> Int? {
  word = try @words.last()
  word.at * 64 + word.bits.bit_width() - 1
}

// Replaces the members with those that `a` and `b` share. It reuses this set's memory.
pub fn SparseSet.set_to_shared(edit self, a: SparseSet, b: Versions) {
  @words.clear()
  for word in a.words {
    bits = word.bits & b[word.at]
    if bits != 0 { @words.push(Word { at: word.at, bits }) }
  }
}

pub fn SparseSet.remove_all(edit self, other: SparseSet) {
  for removed in other.words {
    place = @words.partition_point(word => word.at < removed.at)
    if edit @words.get(place) is some(word) and word.at == removed.at { word.bits &= ~removed.bits }
  }

  @words.retain(word => word.bits != 0)
}
