// Why the nearest versions above some types tell which is next.
part of dispatch_table

// They're above the types, none beats another, and one of them beats each version that's above.
pub spec fn are_nearest(overloads: Overloads, nearest: [Size], types: [TypeId]) -> Bool {
  are_unrelated_above(overloads, nearest, types) and every other: Size {
    if overloads.is_eligible(other, types, is_next: true) { any_beats(overloads, nearest, other) }
  }
}

spec fn are_unrelated_above(overloads: Overloads, versions: [Size], types: [TypeId]) -> Bool {
  every at, version in versions {
    overloads.is_eligible(version, types, is_next: true)
      and every place, other in versions { place == at or not overloads.beats(version, other) }
  }
}

spec fn any_beats(overloads: Overloads, versions: [Size], other: Int) -> Bool {
  any version in versions { overloads.beats(version, other) }
}
