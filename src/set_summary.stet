// Says roughly where a wide set's members are, so that a search can skip the rest of its words.
part of version_set

// The set's words are cut into at most 32 blocks, and `blocks` has a bit for each that has members.
pub data Summary { count: u32 = 0, blocks: u32 = 0 }

pub spec fn Summary.is_of(self, set: [u64]) -> Bool {
  @count == member_count(set) and are_blocks_of(@blocks, set)
}

pub spec fn are_blocks_of(blocks: u32, set: [u64]) -> Bool {
  opaque

  every at, word in set { word == 0 or has_bit(blocks, at >> block_shift(set.size)) }
}

// A block has 2 to this power words.
pub fn block_shift(word_count: Int) -> Int {
  claim 0 <= result < 60 and word_count <= 32 << result

  (max(word_count, 0) / 32).bit_width()
}

pub fn Summary.of(set: Versions) -> Summary {
  claim result.is_of(set)

  var blocks: u32 = 0, start = 0
  shift = block_shift(set.size)
  while start < set.size {
    invariant every done in 0..start { set[done] == 0 or has_bit(blocks, done >> shift) }

    block = start >> shift
    end = min(set.size, (block + 1) << shift)
    prove every at in start..end { at >> shift == block }
    if has_any(set[start..end]) { blocks |= u32(1) << block }
    start = end
  }

  Summary { count: u32(count_of(set)), blocks }
}

// It doesn't stop early, so that it can read several words at once.
inline fn has_any(words: [u64]) -> Bool {
  claim result or every word in words { word == 0 }

  var all: u64 = 0
  for word in words { all |= word }

  all != 0
}

// Whether it has so many words that it's worth skipping some.
pub fn SparseSet.is_wide(self) -> Bool { @words.size > 16 }

// Returns the first of the words from `start` on that's in one of the blocks, or else their count.
inline fn seek(words: [Word], start: Size, blocks: u32, set: Versions) -> Size {
  proved require start <= words.size and are_in_order(words) and are_blocks_of(blocks, set)

  claim start <= result <= words.size
  claim every skipped in start..result { word_at(set, words[skipped].at) == 0 }

  shift = block_shift(set.size)
  var next = start
  while next < words.size {
    invariant start <= next <= words.size
    invariant every skipped in start..next { word_at(set, words[skipped].at) == 0 }

    block = words[next].at >> shift
    gap = (blocks >> block).trailing_zeros()
    if gap == 0 { break }

    end = (block + gap) << shift
    prove every at in words[next].at..end { word_at(set, at) == 0 } by {
      gap_is_empty(set, blocks, words[next].at, at)
    }

    if words[words.size - 1].at < end { return words.size }

    // If the set has every word up to there, it needs no search.
    guess = next + (end - words[next].at)
    next = if words.get(guess)?.at == end {
      guess
    } else {
      next + words[next..].partition_point(word => word.at < end)
    }
  }

  next
}

// Like `shares_any`, given the blocks of `other`.
pub fn SparseSet.shares_any_in(self, other: Versions, blocks: u32) -> Bool {
  proved require are_blocks_of(blocks, other)

  claim result == @meets(other)

  var next = seek(@words, 0, blocks, other)
  while next < @words.size {
    invariant every done in 0..next { @words[done].bits & word_at(other, @words[done].at) == 0 }

    if (@words[next].bits & other[@words[next].at]) != 0 { return true }
    next = seek(@words, next + 1, blocks, other)
  }

  false
}

// Like `set_to_shared`, given the blocks of `b`.
pub fn SparseSet.set_to_shared_in(edit self, a: SparseSet, b: Versions, blocks: u32) {
  proved require are_blocks_of(blocks, b)

  claim every version: Size { @has(version) == (a.has(version) and is_member(b, version)) }

  @words.clear()
  var next = seek(a.words, 0, blocks, b)
  proof words_skipped(@words, a.words, 0, next, b)
  while next < a.words.size {
    spec (before, at) = (@words, next)
    word = a.words[next]
    bits = word.bits & b[word.at]
    if bits != 0 { @words.push(Word { at: word.at, bits }) }
    proof word_shared(before, @words, a.words, at, b)
    next = seek(a.words, next + 1, blocks, b)
  }
}
