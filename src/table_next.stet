// Finds the versions that are just above some types. One of those is the next version, and several
// are a tie.
part of dispatch_table

// A more general version still applies when one of the types is swapped for the right parent. So
// the table's answers for those calls are the only versions to compare.
pub fn DispatchTable.nearest_above(
  self,
  hierarchy: Hierarchy,
  map: GroupMap,
  types: [TypeId],
) -> List<Size> {
  spec overloads = @overloads(hierarchy)

  proved require @is_right(hierarchy, map) and is_call(types, @arity(), map.type_count)

  claim never panics
  claim are_nearest(overloads, result, types)

  var nearest = List<Size>(), widened = copy types
  for position, id in types {
    for parent in hierarchy.types[id].parents {
      widened[position] = parent
      if @choose(map, @arity(), widened, each => each) is some(version) {
        @offer(hierarchy, map, version, edit nearest)
      } else {
        for rival in @most_specific(hierarchy, map, widened) {
          @offer(hierarchy, map, rival, edit nearest)
        }
      }
    }

    widened[position] = id
  }

  nearest
}

// Adds the version in place of those that it beats, unless it's beaten itself.
pub fn DispatchTable.offer(
  self,
  hierarchy: Hierarchy,
  map: GroupMap,
  version: Size,
  edit nearest: List<Size>,
) {
  if nearest.any(other => @beats(hierarchy, map, other, version)) { return }

  nearest.retain(other => not @beats(hierarchy, map, version, other))
  nearest.push(version)
}

// Whether the version is at least as specific as the other.
pub fn DispatchTable.beats(
  self,
  _hierarchy: Hierarchy,
  map: GroupMap,
  version: Size,
  other: Size,
) -> Bool {
  proved require @is_right(_hierarchy, map) and max(version, other) < @version_count

  claim never panics
  claim result == @overloads(_hierarchy).beats(version, other)

  for position, id in @signature(version) {
    if not has_version(@axes[position].candidates(map, id), other) { return false }
  }

  true
}
