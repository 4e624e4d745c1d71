// Why a batch that's taken one by one fits, from its first version to its last.
part of dispatch_table

// Each of the first signatures has the splits that it would make by itself.
spec fn DispatchTable.are_planned(
  self,
  hierarchy: Hierarchy,
  map: GroupMap,
  signatures: [[TypeId]],
  planned: [List<Split>],
) -> Bool {
  planned.size <= signatures.size
    and every at, splits in planned { @are_splits(hierarchy, map, signatures[at], splits) }
}

spec fn DispatchTable.are_splits(
  self,
  hierarchy: Hierarchy,
  map: GroupMap,
  signature: [TypeId],
  splits: [Split],
) -> Bool {
  opaque

  claim if result { signature.size == @axes.size and splits.size == @axes.size }

  signature.size == @axes.size and splits.size == @axes.size and every position, axis in @axes {
    splits[position].is_right(axis.groups, Cut {
      hierarchy,
      group_of: map.groups(axis.column),
      top: Int(signature[position]),
    })
  }
}

spec fn are_bounds(bounds: [Size], counts: [Int]) -> Bool {
  bounds.size == counts.size and every at, count in counts { 0 <= count <= bounds[at] }
}
