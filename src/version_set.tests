const version_count = 256

fn sparse(members: [Size]) -> SparseSet {
  var dense = VersionSet.empty(version_count), made = SparseSet.empty()
  for member in members { dense.add(member) }
  made.set_to_shared(SparseSet.full(version_count), dense.words)
  made
}

// The members use the same two bits of every word, so mixing up two words shows.
type Pick = Int where 0 <= it < 8

fn member(pick: Pick) -> Size { pick * 32 }

test "remove_all leaves just the other members" (present: [Pick], removed: [Pick]) {
  var set = sparse(present.map(member))
  set.remove_all(sparse(removed.map(member)))
  left = present.filter(pick => not removed.has(pick)).map(member)
  expect set == sparse(left)
  expect set.count() == Set.of(left).size and set.last() == left.max()
}
