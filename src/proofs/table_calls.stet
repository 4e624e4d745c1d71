// Why a right table gives each call the answer that the rules do.
part of dispatch_table

// Every read that the call needs is in bounds.
pub spec fn DispatchTable.can_look_up(self, map: GroupMap, call: [TypeId]) -> Bool {
  @has_columns(map)
    and @is_laid_out()
    and is_call(call, @axes.size, map.type_count)
    and is_cell(@axes, cell_of(@axes, map, call))
}

proof fn offset_is_stored(choices: DispatchTable, cell: [Int], end: Int) {
  require choices.is_laid_out(), is_cell(choices.axes, cell), 0 <= end <= cell.size
  claim 0 <= layout_of(choices.axes).offset(cell, end) < choices.cells.length() <= 1 << 56

  cell_is_stored(choices, cell)
}

pub proof fn call_is_accepted(
  choices: DispatchTable,
  hierarchy: Hierarchy,
  map: GroupMap,
  call: [TypeId],
) {
  spec cell = cell_of(choices.axes, map, call)

  require choices.is_right(hierarchy, map), is_call(call, choices.arity(), map.type_count)

  claim choices.can_look_up(map, call)
  claim every version in 0..choices.version_count {
    accepts(choices.axes, cell, version) == choices.overloads(hierarchy).applies(version, call)
  }

  cell_of_call(choices.axes, choices.overloads(hierarchy), map, call)
}

pub proof fn answer_is_right(
  choices: DispatchTable,
  hierarchy: Hierarchy,
  map: GroupMap,
  call: [TypeId],
) {
  spec overloads = choices.overloads(hierarchy)
  spec answer = choices.answer(map, call)

  require choices.is_right(hierarchy, map), is_call(call, choices.arity(), map.type_count)

  claim if answer == no_version {
    not overloads.has_choice(call, is_next: false)
  } else {
    overloads.is_choice(answer, call, is_next: false)
  }

  cell = cell_of(choices.axes, map, call)
  call_is_accepted(choices, hierarchy, map, call)
  prove every version: Size {
    wins(choices.axes, overloads, cell, no_version, version)
      == overloads.is_choice(version, call, is_next: false)
  }
}

proof fn own_signature_is_chosen(
  choices: DispatchTable,
  hierarchy: Hierarchy,
  map: GroupMap,
  call: [TypeId],
) {
  spec answer = choices.answer(map, call)

  require choices.is_right(hierarchy, map), is_call(call, choices.arity(), map.type_count)

  claim answer < choices.version_count
  claim every version, signature in choices.all_signatures() {
    if signature == call { answer >= 0 and choices.all_signatures()[answer] == call }
  } by {
    prove choices.overloads(hierarchy).is_choice(version, call, is_next: false)
  }

  answer_is_right(choices, hierarchy, map, call)
}

// Finding the rivals

spec fn comes_before(overloads: Overloads, a: Size, b: Size) -> Bool {
  max(a, b) < overloads.signatures.size and overloads.signatures[a] < overloads.signatures[b]
}

spec fn are_in_order(overloads: Overloads, versions: [Size]) -> Bool {
  every later in 0..versions.size {
    every earlier in 0..later { comes_before(overloads, versions[earlier], versions[later]) }
  }
}

spec fn are_eligible(
  overloads: Overloads,
  versions: [Size],
  call: [TypeId],
  is_next: Bool,
) -> Bool {
  are_in_order(overloads, versions)
    and (every version in versions { overloads.is_eligible(version, call, is_next) })
    and every version: Size {
      if overloads.is_eligible(version, call, is_next) { versions.has(version) }
    }
}

proof fn eligible_are_sorted(
  overloads: Overloads,
  call: [TypeId],
  is_next: Bool,
  versions: [Size],
  signatures: [[TypeId]],
  order: [Int],
  sorted: [Size],
) {
  require are_distinct(overloads.signatures), is_increasing(versions), is_order(order, signatures)
  require every version: Size {
    versions.has(version) == overloads.is_eligible(version, call, is_next)
  }

  require signatures.size == versions.size,
    every at, version in versions { overloads.signatures.get(version) == signatures[at] }
  require sorted.size == order.size, every at, source in order { sorted[at] == versions[source] }
  claim are_eligible(overloads, sorted, call, is_next)
}

// `found` has the rivals among the versions from `start` on, last first, and `beaten` has all that
// they beat.
spec fn are_sifted(
  overloads: Overloads,
  call: [TypeId],
  is_next: Bool,
  versions: [Size],
  start: Int,
  found: [Size],
  beaten: [u64],
) -> Bool {
  opaque

  0 <= start <= versions.size
    and (every version: Size {
      is_member(beaten, version) == any rival in found { overloads.beats(rival, version) }
    })
    and (every at in start..versions.size { is_member(beaten, versions[at]) })
    and every place, rival in found {
      overloads.is_rival(rival, call, is_next)
        and (every at in 0..start { comes_before(overloads, versions[at], rival) })
        and every earlier in 0..place { comes_before(overloads, rival, found[earlier]) }
    }
}

proof fn version_sifted(
  overloads: Overloads,
  call: [TypeId],
  is_next: Bool,
  versions: [Size],
  at: Size,
  found: [Size],
  beaten: [u64],
  new_found: [Size],
  new_beaten: [u64],
) {
  spec version = versions[at]

  require are_eligible(overloads, versions, call, is_next),
    at < versions.size,
    overloads.signatures.size <= 1 << 56
  require are_sifted(overloads, call, is_next, versions, at + 1, found, beaten)
  require if is_member(beaten, version) {
    new_found == found and new_beaten == beaten
  } else {
    new_found == found + [version] and every other: Size {
      is_member(new_beaten, other) == (is_member(beaten, other) or overloads.beats(version, other))
    }
  }

  claim are_sifted(overloads, call, is_next, versions, at, new_found, new_beaten)

  if not is_member(beaten, version) {
    prove every place, other in versions {
      if place != at { not overloads.beats(other, version) }
    } by {
      prove every rival in found {
        not (overloads.beats(rival, other) and overloads.beats(other, version))
      } by {
        beats_is_transitive(overloads, rival, other, version)
      }
    }
  }
}

// They're rivals, in order, and one of them beats each version that applies.
pub spec fn are_most_specific(
  overloads: Overloads,
  versions: [Size],
  call: [TypeId],
  is_next: Bool,
) -> Bool {
  are_in_order(overloads, versions)
    and (every version in versions { overloads.is_rival(version, call, is_next) })
    and every other: Size {
      if overloads.is_eligible(other, call, is_next) {
        any version in versions { overloads.beats(version, other) }
      }
    }
}

proof fn all_sifted(
  overloads: Overloads,
  call: [TypeId],
  is_next: Bool,
  versions: [Size],
  found: [Size],
  beaten: [u64],
) {
  require are_eligible(overloads, versions, call, is_next),
    are_sifted(overloads, call, is_next, versions, 0, found, beaten)
  claim are_most_specific(overloads, found.reversed(), call, is_next)
}

pub proof fn most_specific_are_rivals(
  overloads: Overloads,
  versions: [Size],
  listed: [[TypeId]],
  call: [TypeId],
  is_next: Bool,
) {
  require are_most_specific(overloads, versions, call, is_next),
    overloads.signatures.size <= 1 << 56
  require listed.size == versions.size,
    every at, version in versions { listed[at] == overloads.signatures[version] }
  claim overloads.are_rivals(listed, call, is_next)
  claim (listed.size > 0) == overloads.any_eligible(call, is_next)
  claim if listed.size == 1 { overloads.has_choice(call, is_next) }
}
