// Being at least as specific is a partial order, and sorting signatures respects it.
part of rules

pub proof fn specific_is_reflexive(hierarchy: Hierarchy, types: [TypeId]) {
  claim is_as_specific(hierarchy, types, types)
}

pub proof fn specific_is_transitive(hierarchy: Hierarchy, a: [TypeId], b: [TypeId], c: [TypeId]) {
  claim if is_as_specific(hierarchy, a, b) and is_as_specific(hierarchy, b, c) {
    is_as_specific(hierarchy, a, c)
  } by {
    unfold is_as_specific(hierarchy, a, b)
    unfold is_as_specific(hierarchy, b, c)
    prove every at, id in a { hierarchy.is_under(Int(id), Int(c[at])) } by {
      under_is_transitive(hierarchy, Int(id), Int(b[at]), Int(c[at]))
    }
  }
}

pub proof fn specific_sorts_later(hierarchy: Hierarchy, a: [TypeId], b: [TypeId]) {
  claim if is_as_specific(hierarchy, a, b) { not a < b }
  claim if is_as_specific(hierarchy, a, b) and is_as_specific(hierarchy, b, a) { a == b }

  unfold is_as_specific(hierarchy, a, b)
  unfold is_as_specific(hierarchy, b, a)
}

pub proof fn beats_is_transitive(overloads: Overloads, a: Int, b: Int, c: Int) {
  claim if overloads.beats(a, b) and overloads.beats(b, c) { overloads.beats(a, c) } by {
    specific_is_transitive(
      overloads.hierarchy,
      overloads.signatures[a],
      overloads.signatures[b],
      overloads.signatures[c],
    )
  }
}

pub proof fn specific_stays(before: Hierarchy, after: Hierarchy, a: [TypeId], b: [TypeId]) {
  require before.types.is_prefix_of(after.types), every id in a { Int(id) < before.types.size }
  claim is_as_specific(after, a, b) == is_as_specific(before, a, b)

  prove every at in 0..min(a.size, b.size) {
    after.is_under(Int(a[at]), Int(b[at])) == before.is_under(Int(a[at]), Int(b[at]))
  } by {
    under_stays(before.types, after.types, Int(a[at]), Int(b[at]))
  }
}
