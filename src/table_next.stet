// Finds the versions that are just above some types. One of those is the next version, and several
// are a tie.
part of dispatch_table

// A more general version still applies when one of the types is swapped for the right parent. So
// the table's answers for those calls are the only versions to compare.
pub fn DispatchTable.nearest_above(
  self,
  hierarchy: Hierarchy,
  map: GroupMap,
  types: [TypeId],
) -> List<Size> {
  spec overloads = @overloads(hierarchy)

  proved require @is_right(hierarchy, map) and is_call(types, @arity(), map.type_count)

  claim never panics
  claim are_nearest(overloads, result, types)

  var nearest = List<Size>(), widened = copy types
  for position, id in types {
    invariant widened == types and are_gathered(overloads, nearest, types, position, 0)

    for at, parent in hierarchy.types[id].parents {
      // It's up to date with the earlier positions, and with the earlier parents in this one.
      invariant are_gathered(overloads, nearest, types, position, at)

      spec before = nearest
      widened[position] = parent
      @offer_best(hierarchy, map, widened, edit nearest)
      proof parent_gathered(overloads, types, position, at, widened, before, nearest)
    }

    widened[position] = id
    proof position_gathered(overloads, nearest, types, position)
  }

  proof all_gathered(overloads, nearest, types)
  nearest
}

// Offers the call's choice, or else its rivals.
fn DispatchTable.offer_best(
  self,
  hierarchy: Hierarchy,
  map: GroupMap,
  call: [TypeId],
  edit nearest: List<Size>,
) {
  spec overloads = @overloads(hierarchy)

  proved require @is_right(hierarchy, map) and is_call(call, @arity(), map.type_count)
  proved require are_unrelated(overloads, nearest)

  claim never panics
  claim has_taken_from(overloads, call, old nearest, nearest)
    and beat_all(overloads, nearest, call, is_next: false)

  prove call.map(id => id) == call
  proof call_is_accepted(self, hierarchy, map, call)
  proof answer_is_right(self, hierarchy, map, call)
  if @choose(map, @arity(), call, id => id) is some(version) {
    return @offer(hierarchy, map, version, edit nearest)
  }

  rivals = @most_specific(hierarchy, map, call)
  for at, rival in rivals {
    invariant has_taken_from(overloads, call, old nearest, nearest)
    invariant every other in 0..@version_count {
      every done in 0..at {
        if overloads.beats(rivals[done], other) { any_beats(overloads, nearest, other) }
      }
    }

    @offer(hierarchy, map, rival, edit nearest)
  }
}

// Adds the version in place of those that it beats, unless it's beaten itself.
pub fn DispatchTable.offer(
  self,
  hierarchy: Hierarchy,
  map: GroupMap,
  version: Size,
  edit nearest: List<Size>,
) {
  spec overloads = @overloads(hierarchy)

  proved require @is_right(hierarchy, map) and version < @version_count
  proved require are_unrelated(overloads, nearest)

  claim never panics
  claim was_offered(overloads, version, old nearest, nearest)

  if nearest.any(other => @beats(hierarchy, map, other, version)) { return }

  var kept = List<Size>()
  for other in nearest {
    if not @beats(hierarchy, map, version, other) { kept.push(other) }
  }

  proof beaten_replaced(overloads, version, nearest, kept)
  nearest = kept + [version]
}

// Whether the version is at least as specific as the other.
pub fn DispatchTable.beats(
  self,
  _hierarchy: Hierarchy,
  map: GroupMap,
  version: Size,
  other: Size,
) -> Bool {
  proved require @is_right(_hierarchy, map) and max(version, other) < @version_count

  claim never panics
  claim result == @overloads(_hierarchy).beats(version, other)

  spec types = @all_signatures()[version]
  proof call_is_accepted(self, _hierarchy, map, types)
  prove every axis in @axes { axis.groups.version_count == @version_count } by {
    unfold @is_right(_hierarchy, map)
  }

  for position, id in @signature(version) {
    invariant every done in 0..position {
      @axes[done].groups.has(cell_of(@axes, map, types)[done], other)
    }

    prove cell_of(@axes, map, types)[position] < @axes[position].groups.count()
    if not has_version(@axes[position].candidates(map, id), other) { return false }
  }

  true
}
