// Why the nearest versions above some types tell which is next.
part of dispatch_table

// They're above the types, none beats another, and one of them beats each version that's above.
pub spec fn are_nearest(overloads: Overloads, nearest: [Size], types: [TypeId]) -> Bool {
  opaque

  claim if result { are_unrelated(overloads, nearest) }

  are_unrelated(overloads, nearest)
    and are_above(overloads, nearest, types)
    and beat_all(overloads, nearest, types, is_next: true)
}

spec fn are_unrelated(overloads: Overloads, versions: [Size]) -> Bool {
  versions.all_distinct(version => version) and every version in versions {
    version < overloads.signatures.size
      and every other in versions { other == version or not overloads.beats(version, other) }
  }
}

spec fn are_above(overloads: Overloads, versions: [Size], types: [TypeId]) -> Bool {
  every version in versions { overloads.is_eligible(version, types, is_next: true) }
}

spec fn any_beats(overloads: Overloads, versions: [Size], other: Int) -> Bool {
  opaque

  any version in versions { overloads.beats(version, other) }
}

spec fn beat_all(overloads: Overloads, versions: [Size], call: [TypeId], is_next: Bool) -> Bool {
  every other in 0..overloads.signatures.size {
    if overloads.is_eligible(other, call, is_next) { any_beats(overloads, versions, other) }
  }
}

pub proof fn nearest_tell_next(overloads: Overloads, nearest: [Size], types: [TypeId]) {
  require are_distinct(overloads.signatures), are_nearest(overloads, nearest, types)

  claim (nearest.size > 0) == overloads.any_applies(types, is_next: true)
  claim if nearest.size == 1 { overloads.is_choice(nearest[0], types, is_next: true) }
  claim every version, signature in overloads.signatures {
    if overloads.is_choice(version, types, is_next: true) {
      nearest.size == 1 and nearest[0] == version
    }
  } by {
    prove every other in nearest { other == version or not overloads.beats(other, version) } by {
      specific_sorts_later(overloads.hierarchy, signature, overloads.signatures[other])
    }
  }
}

// Offering versions

spec fn was_offered(overloads: Overloads, version: Int, before: [Size], after: [Size]) -> Bool {
  are_unrelated(overloads, after)
    and (every kept in after { kept == version or before.has(kept) })
    and every other in 0..overloads.signatures.size {
      if overloads.beats(version, other) or any_beats(overloads, before, other) {
        any_beats(overloads, after, other)
      }
    }
}

proof fn beaten_replaced(overloads: Overloads, version: Size, before: [Size], kept: [Size]) {
  require are_unrelated(overloads, before), version < overloads.signatures.size
  require every other in before { not overloads.beats(other, version) }
  require kept == before.filter(other => not overloads.beats(version, other))

  claim was_offered(overloads, version, before, kept + [version])

  prove every other in 0..overloads.signatures.size {
    every earlier in before {
      if overloads.beats(earlier, other) { any_beats(overloads, kept + [version], other) }
    }
  } by {
    beats_is_transitive(overloads, version, earlier, other)
  }
}

// Only versions that apply to the call were offered.
spec fn has_taken_from(
  overloads: Overloads,
  call: [TypeId],
  before: [Size],
  after: [Size],
) -> Bool {
  are_unrelated(overloads, after)
    and (every kept in after { overloads.applies(kept, call) or before.has(kept) })
    and every other in 0..overloads.signatures.size {
      if any_beats(overloads, before, other) { any_beats(overloads, after, other) }
    }
}

// Going through the parents

spec fn parents_at(hierarchy: Hierarchy, types: [TypeId], position: Int) -> [TypeId] {
  id = types.get(position) else return []
  if hierarchy.types.get(Int(id)) is some(info) { info.parents } else { [] }
}

// The versions that are left to beat have the same types before `position`, and there they're above
// none of the first `count` parents.
spec fn are_gathered(
  overloads: Overloads,
  nearest: [Size],
  types: [TypeId],
  position: Int,
  count: Int,
) -> Bool {
  opaque

  claim if result { are_unrelated(overloads, nearest) }

  are_unrelated(overloads, nearest)
    and are_above(overloads, nearest, types)
    and every other, signature in overloads.signatures {
      if overloads.applies(other, types) and not any_beats(overloads, nearest, other) {
        is_left(overloads.hierarchy, signature, types, position, count)
      }
    }
}

spec fn is_left(
  hierarchy: Hierarchy,
  signature: [TypeId],
  types: [TypeId],
  position: Int,
  count: Int,
) -> Bool {
  opaque

  (every done in 0..position { signature.get(done) == types.get(done) })
    and every at, parent in parents_at(hierarchy, types, position) {
      if at < count and signature.get(position) is some(top) {
        not hierarchy.is_under(Int(parent), Int(top))
      }
    }
}

proof fn parent_gathered(
  overloads: Overloads,
  types: [TypeId],
  position: Size,
  at: Size,
  widened: [TypeId],
  before: [Size],
  after: [Size],
) {
  spec hierarchy = overloads.hierarchy
  spec parents = parents_at(hierarchy, types, position)

  require at < parents.size, widened == types.with_item_at(position, parents[at])
  require are_gathered(overloads, before, types, position, at)
  require has_taken_from(overloads, widened, before, after),
    beat_all(overloads, after, widened, is_next: false)

  claim are_gathered(overloads, after, types, position, at + 1)
}

proof fn position_gathered(overloads: Overloads, nearest: [Size], types: [TypeId], position: Size) {
  spec hierarchy = overloads.hierarchy
  spec count = parents_at(hierarchy, types, position).size

  require position < types.size, are_gathered(overloads, nearest, types, position, count)

  claim are_gathered(overloads, nearest, types, position + 1, 0)
}

proof fn all_gathered(overloads: Overloads, nearest: [Size], types: [TypeId]) {
  require are_gathered(overloads, nearest, types, types.size, 0)
  claim are_nearest(overloads, nearest, types)
}

// Later definitions

pub proof fn newest_offered(overloads: Overloads, version: Size, before: [Size], after: [Size]) {
  spec newest = overloads.signatures.size - 1

  require are_distinct(overloads.signatures), version < newest
  require are_nearest(overloads.without_newest(), before, overloads.signatures[version])
  require if overloads.beats(version, newest) {
    was_offered(overloads, newest, before, after)
  } else {
    after == before
  }

  claim are_nearest(overloads, after, overloads.signatures[version])
}

pub proof fn nearest_stay(overloads: Overloads, grown: Hierarchy, version: Size, nearest: [Size]) {
  spec later = Overloads { ..overloads, hierarchy: grown }

  require overloads.can_grow_to(grown), version < overloads.signatures.size
  require are_nearest(overloads, nearest, overloads.signatures[version])

  claim are_nearest(later, nearest, overloads.signatures[version])

  prove every a in overloads.signatures {
    every b in overloads.signatures {
      is_as_specific(grown, a, b) == is_as_specific(overloads.hierarchy, a, b)
    }
  } by {
    specific_stays(overloads.hierarchy, grown, a, b)
  }
}
