// A set of one function's versions, with a bit for each. Unlike a BitSet it has a fixed width and
// can be a Map's key, so the sets of one function can be combined word by word and looked up.

pub data VersionSet { words: List<u64> }

pub fn VersionSet.empty(version_count: Size) -> VersionSet {
  VersionSet { words: List.filled(version_count.ceil_div(64), u64(0)) }
}

pub fn VersionSet.add(edit self, version: Size) { @words[version / 64] |= u64(1) << (version % 64) }

pub fn VersionSet.add_all(edit self, other: VersionSet) {
  for at, word in other.words { @words[at] |= word }
}
