// Which types are under each of the types that bytecode checks arguments against, so that a check
// reads one bit. Other types aren't tracked, and cost nothing.
import bitset { BitSet }
import ./hierarchy { Hierarchy, TypeId, has_id }

pub type Families {
  tops: List<TypeId>,
  // By the top's id. No member is older than its top, so each is counted from there.
  members: List<BitSet?>,
}

pub spec fn Families.are_right(self, hierarchy: Hierarchy) -> Bool {
  opaque

  every top, family in @members {
    if family is some(set) {
      has_id(@tops, top) and is_family(set, hierarchy, top, hierarchy.types.size)
    }
  }
}

// The set has just those of the first `count` types that are under `top`.
spec fn is_family(set: BitSet, hierarchy: Hierarchy, top: Int, count: Int) -> Bool {
  opaque

  top < count and every offset: Size {
    set.has(offset) == (top + offset < count and hierarchy.is_under(top + offset, top))
  }
}

pub fn Families.new() -> Families {
  claim every hierarchy: Hierarchy { result.are_right(hierarchy) }

  Families { tops: [], members: [] }
}

// Returns none if `top` isn't tracked.
pub inline fn Families.is_subtype(self, _hierarchy: Hierarchy, id: TypeId, top: TypeId) -> Bool? {
  proved require @are_right(_hierarchy) and _hierarchy.has(id)

  claim never panics
  claim result is not some(answer) or answer == _hierarchy.is_under(Int(id), Int(top))

  if Int(top) >= @members.size { return none }
  (try @members[Int(top)]).has(Int(id) - Int(top))
}

pub fn Families.track(edit self, hierarchy: Hierarchy, top: TypeId) {
  require hierarchy.has(top)
  proved require @are_right(hierarchy)

  claim @are_right(hierarchy)

  @members.grow_to(Int(top) + 1, none)
  if @members[Int(top)] is not none { return }

  var set = BitSet()
  family = hierarchy.family(top)
  for at, id in family {
    invariant every offset: Size { set.has(offset) == has_id(family[..at], Int(top) + offset) }

    set.add(Int(id) - Int(top))
  }

  @members[Int(top)] = set
  @tops.push(top)
}

// Takes in the hierarchy's newest type.
pub fn Families.add_type(
  edit self,
  hierarchy: Hierarchy,
  _before: ProofOnly<Hierarchy>,
  parents: [TypeId],
) {
  proved require @are_right(_before) and hierarchy.extends(_before, parents)

  claim @are_right(hierarchy)

  spec count = hierarchy.types.size
  prove every top, family in @members {
    family is not some(set) or is_family(set, hierarchy, top, count - 1)
  } by {
    if family is some(set) { family_stays(set, _before, hierarchy, top) }
  }

  for at, top in @tops {
    invariant every id, family in @members {
      if family is some(set) {
        has_id(@tops, id)
          and (is_family(set, hierarchy, id, count)
            or (not has_id(@tops[..at], id) and is_family(set, hierarchy, id, count - 1)))
      }
    }

    edit set = @members[Int(top)] else panic("each top has its members")
    adopt_newest(edit set, hierarchy, top)
  }
}

fn adopt_newest(edit set: BitSet, hierarchy: Hierarchy, top: TypeId) {
  spec count = hierarchy.types.size

  proved require is_family(set, hierarchy, Int(top), count - 1)
    or is_family(set, hierarchy, Int(top), count)

  claim is_family(set, hierarchy, Int(top), count)

  newest = hierarchy.types.size - 1
  if hierarchy.types[newest].parents.any(parent => set.has(Int(parent) - Int(top))) {
    set.add(newest - Int(top))
  }
}

proof fn family_stays(set: BitSet, before: Hierarchy, after: Hierarchy, top: Size) {
  require is_family(set, before, top, before.types.size), before.types.is_prefix_of(after.types)
  claim is_family(set, after, top, before.types.size)
}
