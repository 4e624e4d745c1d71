// Why a batch that's taken one by one fits, from its first version to its last.
part of dispatch_table

spec fn DispatchTable.are_planned(
  self,
  hierarchy: Hierarchy,
  map: GroupMap,
  planned: [Map<TypeId, Split>],
) -> Bool {
  planned.size == @axes.size
    and every position, axis in @axes { axis.has_splits(hierarchy, map, planned[position]) }
}

spec fn Axis.has_splits(
  self,
  hierarchy: Hierarchy,
  map: GroupMap,
  splits: Map<TypeId, Split>,
) -> Bool {
  opaque

  every top, split in splits {
    split.is_right(@groups, Cut { hierarchy, group_of: map.groups(@column), top: Int(top) })
  }
}

spec fn has_splits(planned: [Map<TypeId, Split>], signature: [TypeId]) -> Bool {
  planned.size == signature.size and every position, top in signature { planned[position].has(top) }
}

spec fn keeps_splits(planned: [Map<TypeId, Split>], before: [Map<TypeId, Split>]) -> Bool {
  planned.size == before.size and every position, splits in before {
    every top: TypeId { planned[position].has(top) or not splits.has(top) }
  }
}

spec fn are_bounds(bounds: [Size], counts: [Int]) -> Bool {
  bounds.size == counts.size and every at, count in counts { 0 <= count <= bounds[at] }
}
