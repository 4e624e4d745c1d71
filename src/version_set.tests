const version_count = 256

// The members use the same two bits of every word, so mixing up two words shows.
type Pick = Int where 0 <= it < 8

fn member(pick: Pick) -> Size { pick * 32 }

fn dense(picks: [Pick]) -> VersionSet {
  var made = VersionSet.empty(version_count)
  for pick in picks { made.add(member(pick)) }
  made
}

fn sparse(picks: [Pick]) -> SparseSet {
  var made = SparseSet.empty()
  made.set_to_shared(SparseSet.full(version_count), dense(picks).words)
  made
}

test "a set has just the members that were added" (present: [Pick]) {
  members = Set.of(present.map(member)).keys().sorted()
  expect dense(present).members() == members and count_of(dense(present).words) == members.size
  expect sparse(present).count() == members.size and sparse(present).last() == members.max()
  expect dense(present).last() == members.max()
}

test "sets whose words don't line up are compared" (a: [Pick], b: [Pick], allowed: [Pick]) {
  expect sparse(a).shares_only(dense(b).words, dense(allowed).words)
    == a.all(pick => not b.has(pick) or allowed.has(pick))
}
