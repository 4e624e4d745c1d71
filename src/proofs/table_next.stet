// Why the choices just above some types tell which version is next.
part of dispatch_table

// It's right, going by just the first `count` versions.
pub spec fn Next.is_among(self, overloads: Overloads, types: [TypeId], count: Int) -> Bool {
  opaque

  match self {
    :missing => every other in 0..count { not overloads.is_eligible(other, types, is_next: true) }
    :version(next) => is_nearest(overloads, types, count, next)
    :tied(above) => above < count
      and overloads.is_eligible(above, types, is_next: true)
      and every other in 0..count { not is_nearest(overloads, types, count, other) }
  }
}

spec fn is_nearest(overloads: Overloads, types: [TypeId], count: Int, version: Int) -> Bool {
  opaque

  version < count
    and overloads.is_eligible(version, types, is_next: true)
    and every other in 0..count {
      if overloads.is_eligible(other, types, is_next: true) { overloads.beats(version, other) }
    }
}

pub proof fn next_follows_rules(overloads: Overloads, types: [TypeId], next: Next) {
  require are_distinct(overloads.signatures),
    next.is_among(overloads, types, overloads.signatures.size)
  claim next.is_after(overloads, types)
}

// Going through the parents

spec fn is_answer(overloads: Overloads, call: [TypeId], chosen: Size?) -> Bool {
  if chosen is some(version) {
    overloads.is_choice(version, call, is_next: false)
  } else {
    not overloads.has_choice(call, is_next: false)
  }
}

spec fn parents_at(hierarchy: Hierarchy, types: [TypeId], position: Int) -> [TypeId] {
  id = types.get(position) else return []
  if hierarchy.types.get(Int(id)) is some(info) { info.parents } else { [] }
}

// One of the choices beats the version, or else it was lost in a gap, and isn't next.
spec fn Above.covers(self, overloads: Overloads, types: [TypeId], other: Int) -> Bool {
  opaque

  (any version in @choices { overloads.beats(version, other) })
    or (@has_gaps and not overloads.is_choice(other, types, is_next: true))
}

// The versions that are left to cover have the same types before `position`, and there they're
// above none of the first `count` parents.
spec fn Above.is_gathered(
  self,
  overloads: Overloads,
  types: [TypeId],
  position: Int,
  count: Int,
) -> Bool {
  opaque

  claim if result {
    every version in @choices { version < overloads.signatures.size }
  }

  (every version in @choices { overloads.is_eligible(version, types, is_next: true) })
    and every other, signature in overloads.signatures {
      if overloads.applies(other, types) and not @covers(overloads, types, other) {
        is_left(overloads.hierarchy, signature, types, position, count)
      }
    }
}

spec fn is_left(
  hierarchy: Hierarchy,
  signature: [TypeId],
  types: [TypeId],
  position: Int,
  count: Int,
) -> Bool {
  opaque

  (every done in 0..position { signature.get(done) == types.get(done) })
    and every at, parent in parents_at(hierarchy, types, position) {
      if at < count and signature.get(position) is some(top) {
        not hierarchy.is_under(Int(parent), Int(top))
      }
    }
}

proof fn parent_gathered(
  overloads: Overloads,
  types: [TypeId],
  position: Size,
  at: Size,
  widened: [TypeId],
  chosen: Size?,
  before: Above,
  after: Above,
) {
  spec hierarchy = overloads.hierarchy
  spec parents = parents_at(hierarchy, types, position)

  require at < parents.size, widened == types.with_item_at(position, parents[at])
  require before.is_gathered(overloads, types, position, at), is_answer(overloads, widened, chosen)
  require after.has_gaps == (before.has_gaps or chosen is none)
  require if chosen is some(version) {
    after.choices == before.choices + [version]
  } else {
    after.choices == before.choices
  }

  claim after.is_gathered(overloads, types, position, at + 1)
}

proof fn position_gathered(overloads: Overloads, above: Above, types: [TypeId], position: Size) {
  spec hierarchy = overloads.hierarchy
  spec count = parents_at(hierarchy, types, position).size

  require position < types.size, above.is_gathered(overloads, types, position, count)

  claim above.is_gathered(overloads, types, position + 1, 0)
}

// Comparing the choices

spec fn beats_each(overloads: Overloads, version: Int, others: [Size]) -> Bool {
  every other in others { overloads.beats(version, other) }
}

spec fn is_likeliest(overloads: Overloads, versions: [Size], likeliest: Size?) -> Bool {
  best = likeliest else return versions.is_empty()
  versions.has(best) and every version in versions {
    if beats_each(overloads, version, versions) { overloads.beats(best, version) }
  }
}

spec fn is_unbeaten(overloads: Overloads, types: [TypeId], best: Size?, other: Int) -> Bool {
  overloads.is_eligible(other, types, is_next: true)
    and not (best is some(version) and overloads.beats(version, other))
}

proof fn only_best_can_be_next(overloads: Overloads, types: [TypeId], above: Above, best: Size?) {
  spec count = overloads.signatures.size

  require above.is_gathered(overloads, types, types.size, 0),
    is_likeliest(overloads, above.choices, best)

  claim every version in above.choices { overloads.is_eligible(version, types, is_next: true) }
  claim every other: Size {
    if is_unbeaten(overloads, types, best, other) {
      every version in 0..count { not is_nearest(overloads, types, count, version) }
    }
  } by {
    prove every version in 0..count { not is_nearest(overloads, types, count, version) } by {
      if best is some(own) { beats_is_transitive(overloads, own, version, other) }
    }
  }

  claim every other in 0..count {
    if not above.has_gaps and (best is not some(own) or beats_each(overloads, own, above.choices)) {
      not is_unbeaten(overloads, types, best, other)
    }
  }

  prove every other in 0..count {
    if overloads.is_eligible(other, types, is_next: true) { above.covers(overloads, types, other) }
  }
}

// Later definitions

// What becomes of the next version when the newest is counted too.
pub proof fn newest_joins(overloads: Overloads, version: Size, next: Next) {
  spec newest = overloads.signatures.size - 1
  spec types = overloads.signatures[version]
  spec stays = next.is_among(overloads, types, newest + 1)
  spec is_taken = Next.version(newest).is_among(overloads, types, newest + 1)

  require are_distinct(overloads.signatures), version < newest < 1 << 56
  require next.is_among(overloads, types, newest)

  claim overloads.beats(version, newest) or stays
  claim if overloads.beats(version, newest) {
    match next {
      :missing => is_taken
      :version(best) => best < newest
        and if overloads.beats(best, newest) {
          stays
        } else if overloads.beats(newest, best) {
          is_taken
        } else {
          Next.tied(best).is_among(overloads, types, newest + 1)
        }
      :tied(other) => other < newest and (overloads.beats(newest, other) or stays)
    }
  }

  prove overloads.is_eligible(newest, types, is_next: true) == overloads.beats(version, newest)
  if next is :version(best) {
    prove every other in 0..newest {
      (if overloads.beats(newest, best) and overloads.beats(best, other) {
        overloads.beats(newest, other)
      } else {
        true
      })
        and if overloads.beats(best, other) and overloads.beats(other, newest) {
          overloads.beats(best, newest)
        } else {
          true
        }
    } by {
      beats_is_transitive(overloads, newest, best, other)
    }
  }
}

// Neither new types nor new versions change anything among the older versions.
pub proof fn next_stays(overloads: Overloads, later: Overloads, version: Size, next: Next) {
  spec count = overloads.signatures.size
  spec types = overloads.signatures[version]

  require overloads.can_grow_to(later.hierarchy),
    overloads.signatures.is_prefix_of(later.signatures)
  require version < count, next.is_among(overloads, types, count)

  claim next.is_among(later, types, count)

  prove every a in overloads.signatures {
    every b in overloads.signatures {
      is_as_specific(later.hierarchy, a, b) == is_as_specific(overloads.hierarchy, a, b)
    }
  } by {
    specific_stays(overloads.hierarchy, later.hierarchy, a, b)
  }

  prove every other in 0..count {
    is_nearest(later, types, count, other) == is_nearest(overloads, types, count, other)
  }
}
