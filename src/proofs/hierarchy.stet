// Facts about subtypes, and why the search for a family finds each member once.
part of hierarchy

pub proof fn under_is_transitive(hierarchy: Hierarchy, id: Int, middle: Int, top: Int) {
  require hierarchy.is_under(id, middle), hierarchy.is_under(middle, top)
  decreases max(id, 0)
  claim hierarchy.is_under(id, top)

  if id != middle {
    prove every parent in hierarchy.types[id].parents {
      if hierarchy.is_under(Int(parent), middle) { hierarchy.is_under(Int(parent), top) }
    } by {
      under_is_transitive(hierarchy, Int(parent), middle, top)
    }
  }
}

pub proof fn under_by_parents(hierarchy: Hierarchy, id: Int, top: Int) {
  require 0 <= id < hierarchy.types.size
  claim hierarchy.is_under(id, top)
    == (id == top
      or any parent in hierarchy.types[id].parents { hierarchy.is_under(Int(parent), top) })
}

// A new type changes nothing among the older ones.
pub proof fn under_stays(before: [TypeInfo], after: [TypeInfo], id: Int, top: Int) {
  require before.is_prefix_of(after), 0 <= id < before.size
  decreases id
  claim descends(after, id, top) == descends(before, id, top)

  prove every parent in before[id].parents {
    if Int(parent) < id {
      descends(after, Int(parent), top) == descends(before, Int(parent), top)
    }
  } by {
    under_stays(before, after, Int(parent), top)
  }
}

spec fn Hierarchy.are_between(self, ids: [TypeId], start: TypeId, top: TypeId) -> Bool {
  every id in ids {
    Int(top) < Int(id) < @types.size and @is_under(Int(start), Int(id))
  }
}

// The parents of `reached[..next]` have all been reached, apart from those older than `top`.
spec fn Hierarchy.has_parents(self, top: TypeId, reached: [TypeId], next: Int) -> Bool {
  every at, id in reached {
    Int(top) < Int(id) < @types.size
      and (at >= next or every parent in @types[id].parents { parent < top or reached.has(parent) })
  }
}

spec fn Hierarchy.has_climbed(
  self,
  start: TypeId,
  top: TypeId,
  reached: [TypeId],
  next: Int,
) -> Bool {
  reached.first() == start
    and @are_between(reached, start, top)
    and @has_parents(top, reached, next)
}

proof fn climb_misses(hierarchy: Hierarchy, top: TypeId, reached: [TypeId], id: TypeId) {
  require hierarchy.has_parents(top, reached, reached.size), reached.has(id)
  decreases Int(id)
  claim not hierarchy.is_under(Int(id), Int(top))

  prove every parent in hierarchy.types[id].parents {
    not hierarchy.is_under(Int(parent), Int(top))
  } by {
    if parent >= top { climb_misses(hierarchy, top, reached, parent) }
  }
}

spec fn has_roots(types: [TypeInfo]) -> Bool {
  opaque

  every id, info in types { descends(types, id, Int(info.root)) }
}

proof fn roots_stay(before: [TypeInfo], after: [TypeInfo]) {
  spec added = after[before.size]

  require has_roots(before), before.is_prefix_of(after), after.size == before.size + 1
  require Int(added.root) == before.size
    or (added.parents.first() is some(parent)
      and Int(parent) < before.size
      and added.root == before[Int(parent)].root)

  claim has_roots(after)

  prove every id in 0..before.size { descends(after, id, Int(after[id].root)) } by {
    under_stays(before, after, id, Int(before[id].root))
  }
}

// Each type lists just its children. One that has a single parent is listed once.
spec fn has_children(types: [TypeInfo], children: [List<TypeId>]) -> Bool {
  opaque

  children.size == types.size
    and every parent in 0..types.size { are_children(types, parent, children[parent]) }
}

spec fn are_children(types: [TypeInfo], parent: Int, listed: [TypeId]) -> Bool {
  (every child in listed {
    Int(child) < types.size and has_id(types[Int(child)].parents, parent)
  })
    and (every child, info in types {
      if has_id(info.parents, parent) { has_id(listed, child) }
    })
    and every at, child in listed {
      every earlier in 0..at {
        listed[earlier] != child or types[Int(child)].parents.size != 1
      }
    }
}

spec fn gains_child(after: [TypeId], before: [TypeId], child: TypeId, times: Int) -> Bool {
  after.size == before.size + times and every at, id in after { id == (before.get(at) else child) }
}

proof fn children_stay(
  before: [TypeInfo],
  listed: [List<TypeId>],
  types: [TypeInfo],
  children: [List<TypeId>],
  id: TypeId,
) {
  require has_children(before, listed), before.is_prefix_of(types), Int(id) == before.size
  require types.size == before.size + 1, children.size == types.size
  require every child, info in types {
    every parent in info.parents { Int(parent) < child }
  }

  require every other in 0..types.size {
    gains_child(
      children[other],
      listed.get(other) else [],
      id,
      types[Int(id)].parents.count(each => Int(each) == other),
    )
  }

  claim has_children(types, children)

  unfold has_children(before, listed)
}

// The search has been through the children of `found[..next]`, and `at` of the next one's.
spec fn Hierarchy.is_searched(
  self,
  top: TypeId,
  found: [TypeId],
  seen: Set<TypeId>,
  next: Int,
  at: Int,
) -> Bool {
  opaque

  found.first() == top
    and 0 <= next <= found.size
    and found.all_distinct(id => id)
    and (every id in found {
      @is_under(Int(id), Int(top)) and (id == top or @was_reached(id, found, seen, next, at))
    })
    and (every id: TypeId {
      if seen.has(id) { found.has(id) }
    })
    and every place, parent in found {
      every index, child in @children_of(parent) {
        if place < next or (place == next and index < at) { found.has(child) }
      }
    }
}

spec fn Hierarchy.children_of(self, id: TypeId) -> [TypeId] { @children.get(Int(id)) else [] }

spec fn Hierarchy.was_reached(
  self,
  id: TypeId,
  found: [TypeId],
  seen: Set<TypeId>,
  next: Int,
  at: Int,
) -> Bool {
  Int(id) < @types.size
    and if @types[id].parents.size != 1 {
      seen.has(id)
    } else {
      any place, parent in found {
        parent == @types[id].parents[0]
          and (place < next
            or (place == next
              and any index, child in @children_of(parent) { index < at and child == id }))
      }
    }
}

proof fn child_searched(
  hierarchy: Hierarchy,
  top: TypeId,
  found: [TypeId],
  seen: Set<TypeId>,
  found_after: [TypeId],
  seen_after: Set<TypeId>,
  next: Int,
  at: Int,
) {
  spec child = hierarchy.children_of(found[next])[at]
  spec is_single = hierarchy.types[child].parents.size == 1

  require hierarchy.is_searched(top, found, seen, next, at), 0 <= next < found.size
  require 0 <= at < hierarchy.children_of(found[next]).size, Int(child) < hierarchy.types.size
  require found_after == if is_single or not seen.has(child) { found + [child] } else { found }
  require every id: TypeId {
    seen_after.has(id) == (seen.has(id) or (id == child and not is_single))
  }

  claim hierarchy.is_searched(top, found_after, seen_after, next, at + 1)
}

proof fn search_finds(
  hierarchy: Hierarchy,
  top: TypeId,
  found: [TypeId],
  seen: Set<TypeId>,
  id: Int,
) {
  require hierarchy.is_searched(top, found, seen, found.size, 0)
  require 0 <= id < hierarchy.types.size, hierarchy.is_under(id, Int(top))
  decreases id
  claim has_id(found, id)

  prove every parent in hierarchy.types[id].parents {
    if hierarchy.is_under(Int(parent), Int(top)) { has_id(found, id) }
  } by {
    search_finds(hierarchy, top, found, seen, Int(parent))
  }
}

proof fn search_ends(
  hierarchy: Hierarchy,
  top: TypeId,
  found: [TypeId],
  seen: Set<TypeId>,
  sorted: [TypeId],
) {
  require hierarchy.is_searched(top, found, seen, found.size, 0), Int(top) < hierarchy.types.size
  require is_permutation(sorted, found), every at in 1..sorted.size { sorted[at - 1] <= sorted[at] }
  claim hierarchy.is_family(sorted, Int(top))

  prove every id in 0..hierarchy.types.size {
    if hierarchy.is_under(id, Int(top)) { has_id(found, id) }
  } by {
    search_finds(hierarchy, top, found, seen, id)
  }
}
