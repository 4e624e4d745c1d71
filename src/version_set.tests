import random

const version_count = 256

// The members use the same two bits of every word, so mixing up two words shows.
type Pick = Int where 0 <= it < 8

fn member(pick: Pick) -> Size { pick * 32 }

fn dense(picks: [Pick]) -> VersionSet {
  var made = VersionSet.empty(version_count)
  for pick in picks { made.add(member(pick)) }
  made
}

fn sparse(picks: [Pick]) -> SparseSet {
  var made = SparseSet.empty()
  made.set_to_shared(SparseSet.full(version_count), dense(picks).words)
  made
}

test "a set has just the members that were added" (present: [Pick]) {
  members = Set.of(present.map(member)).keys().sorted()
  expect dense(present).members() == members and count_of(dense(present).words) == members.size
  expect sparse(present).count() == members.size and sparse(present).last() == members.max()
  expect dense(present).last() == members.max()
}

test "sets whose words don't line up are compared" (a: [Pick], b: [Pick], allowed: [Pick]) {
  expect sparse(a).shares_only(dense(b).words, dense(allowed).words)
    == a.all(pick => not b.has(pick) or allowed.has(pick))
}

test "skipping a wide set's empty blocks misses none of its members" (seed: u32) {
  var rng = random.new(seed)
  size = 64 * [1, 31, 32, 33, 63, 64, 65, 200][rng.below(8)]
  var a = VersionSet.empty(size), b = VersionSet.empty(size)
  for _ in 0..rng.below(300) { a.add(rng.below(size)) }
  for _ in 0..rng.below(4) { b.add(rng.below(size)) }
  for version in a.members() {
    if rng.chance(0.01) { b.add(version) }
  }

  expected = a.members().filter(version => has_version(b.words, version))
  blocks = Summary.of(b.words).blocks
  var both = SparseSet.empty()
  both.set_to_shared_in(SparseSet.of(a), b.words, blocks)
  expect both.count() == expected.size and both.last() == expected.max()
  expect SparseSet.of(a).shares_any_in(b.words, blocks) == not expected.is_empty()
}
