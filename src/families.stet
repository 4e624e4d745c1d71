// Which types are under each of the types that bytecode checks arguments against, so that a check
// reads one bit. Other types aren't tracked, and cost nothing.
import bitset { BitSet }
import ./hierarchy { Hierarchy, TypeId, has_id, under_by_parents, under_stays }

pub type Families {
  tops: List<TypeId>,
  // By the top's id. No member is older than its top, so each is counted from there.
  members: List<BitSet?>,
}

pub spec fn Families.are_right(self, hierarchy: Hierarchy) -> Bool {
  opaque

  every top, family in @members {
    if family is some(set) {
      has_id(@tops, top) and is_family(set, hierarchy, top, hierarchy.types.size)
    }
  }
}

// The set has just those of the first `count` types that are under `top`.
spec fn is_family(set: BitSet, hierarchy: Hierarchy, top: Int, count: Int) -> Bool {
  top < count and every offset: Size {
    set.has(offset) == (top + offset < count and hierarchy.is_under(top + offset, top))
  }
}

pub fn Families.new() -> Families {
  claim every hierarchy: Hierarchy { result.are_right(hierarchy) }

  Families { tops: [], members: [] }
}

// Returns none if `top` isn't tracked.
pub inline fn Families.is_subtype(self, _hierarchy: Hierarchy, id: TypeId, top: TypeId) -> Bool? {
  proved require @are_right(_hierarchy) and _hierarchy.has(id)

  claim never panics
  claim result is not some(answer) or answer == _hierarchy.is_under(Int(id), Int(top))

  if Int(top) >= @members.size { return none }
  (try @members[Int(top)]).has(Int(id) - Int(top))
}

pub fn Families.track(edit self, hierarchy: Hierarchy, top: TypeId) {
  proved require @are_right(hierarchy)

  claim @are_right(hierarchy)

  @members.grow_to(Int(top) + 1, none)
  if @members[Int(top)] is not none { return }

  var set = BitSet()
  for id in hierarchy.family(top) { set.add(Int(id) - Int(top)) }

  @members[Int(top)] = set
  @tops.push(top)
}

// Takes in the hierarchy's newest type.
pub fn Families.add_type(
  edit self,
  hierarchy: Hierarchy,
  _before: ProofOnly<Hierarchy>,
  parents: [TypeId],
) {
  proved require @are_right(_before) and hierarchy.extends(_before, parents)

  claim @are_right(hierarchy)

  for top in @tops {
    edit set = @members[Int(top)] else panic("each top has its members")
    if parents.any(parent => set.has(Int(parent) - Int(top))) {
      set.add(hierarchy.types.size - 1 - Int(top))
    }
  }
}
