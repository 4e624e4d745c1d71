// Why a definition keeps every function's table right, and each body with its signature.
part of dispatcher

spec fn share_no_columns<Body: Owned>(functions: [Function<Body>]) -> Bool {
  opaque

  every a in 0..functions.size {
    every b in 0..functions.size {
      a == b or functions[a].choices.is_apart(functions[b].choices)
    }
  }
}

proof fn others_are_spared<Body: Owned>(
  before: [Function<Body>],
  map_before: GroupMap,
  after: [Function<Body>],
  map: GroupMap,
  hierarchy: Hierarchy,
  changed: Int,
) {
  require share_no_columns(before), after.size == before.size, 0 <= changed < after.size
  require after[changed].choices.spares_others(map, before[changed].choices, map_before)
  require every at, other in before {
    at == changed or (identical(after[at], other) and other.choices.has_columns(map_before))
  }

  claim share_no_columns(after)
  claim every at, other in before {
    at == changed or is_kept(other.choices, hierarchy, map_before, map)
  }

  unfold share_no_columns(before)
  prove every at, other in before {
    if at != changed {
      is_kept(other.choices, hierarchy, map_before, map)
        and after[changed].choices.is_apart(other.choices)
        and other.choices.is_apart(after[changed].choices)
    }
  } by {
    other_is_spared(before[changed].choices, map_before, after[changed].choices, map, other.choices)
    right_is_kept(other.choices, hierarchy, map_before, map)
  }
}

spec fn is_kept(
  choices: DispatchTable,
  hierarchy: Hierarchy,
  before: GroupMap,
  map: GroupMap,
) -> Bool {
  choices.has_same_groups(map, before)
    and (choices.is_right(hierarchy, map) or not choices.is_right(hierarchy, before))
    and (choices.awaits_type(hierarchy, map) or not choices.awaits_type(hierarchy, before))
}

// Adding a type

spec fn Function.has_versions_of(self, other: Function<Body>) -> Bool {
  @name == other.name
    and @choices.arity() == other.choices.arity()
    and @choices.all_signatures() == other.choices.all_signatures()
    and identical(@bodies, other.bodies)
}

spec fn is_listed(placements: [(Int, Placement)], start: Int, function: Int) -> Bool {
  any at, entry in placements { at >= start and entry.0 == function }
}

spec fn are_in_order(placements: [(Int, Placement)], end: Int) -> Bool {
  every at, entry in placements {
    0 <= entry.0 < end and every earlier in 0..at { placements[earlier].0 < entry.0 }
  }
}

// Each of the functions before `end` has a placement, or needs none.
spec fn are_placed<Body: Owned>(
  functions: [Function<Body>],
  map: GroupMap,
  parents: [TypeId],
  placements: [(Int, Placement)],
  end: Int,
) -> Bool {
  end <= functions.size
    and are_in_order(placements, end)
    and (every entry in placements { functions[entry.0].choices.is_placed(map, parents, entry.1) })
    and every at in 0..end {
      functions[at].choices.follows_first(map, parents) or is_listed(placements, 0, at)
    }
}

proof fn placement_added<Body: Owned>(
  functions: [Function<Body>],
  map: GroupMap,
  parents: [TypeId],
  placements: [(Int, Placement)],
  at: Size,
  placement: Placement,
) {
  require are_placed(functions, map, parents, placements, at),
    at < functions.size,
    functions[at].choices.is_placed(map, parents, placement)
  claim are_placed(functions, map, parents, placements + [(at, placement)], at + 1)

  longer = placements + [(at, placement)]
  prove longer[placements.size].0 == at
    and every earlier, entry in placements { longer[earlier].0 == entry.0 }
}

// The functions of the placements from `start` on have yet to take in the newest type.
spec fn await_type<Body: Owned>(
  functions: [Function<Body>],
  hierarchy: Hierarchy,
  map: GroupMap,
  placements: [(Int, Placement)],
  start: Int,
) -> Bool {
  opaque

  are_in_order(placements, functions.size)
    and (every at, entry in placements {
      choices = functions[entry.0].choices
      at < start
        or (choices.awaits_type(hierarchy, map)
          and choices.is_placed(map, newest_parents(hierarchy), entry.1))
    })
    and every at, function in functions {
      function.choices.is_right(hierarchy, map) or is_listed(placements, start, at)
    }
}

proof fn placed_await_type<Body: Owned>(
  before: Dispatcher<Body>,
  hierarchy: Hierarchy,
  map: GroupMap,
  parents: [TypeId],
  placements: [(Int, Placement)],
) {
  require are_placed(before.functions, before.map, parents, placements, before.functions.size)
  require hierarchy.extends(before.hierarchy, parents), map.type_count == hierarchy.types.size
  require every column: Column {
    if before.map.has(column) { map.keeps(before.map, column) }
  }

  require every column: Column {
    if before.map.has(column) and parents.size > 0 {
      map.group(before.map.type_count, column) == before.map.group(Int(parents[0]), column)
    }
  }

  claim await_type(before.functions, hierarchy, map, placements, 0)

  prove newest_parents(hierarchy) == parents
  prove every function in before.functions { function.choices.has_same_groups(map, before.map) }
  prove every function in before.functions { function.choices.awaits_type(hierarchy, map) } by {
    type_is_awaited(function.choices, before.hierarchy, before.map, hierarchy, map)
  }

  prove every entry in placements {
    before.functions[entry.0].choices.is_placed(map, parents, entry.1)
  } by {
    placement_is_kept(before.functions[entry.0].choices, before.map, map, parents, entry.1)
  }

  prove every function in before.functions {
    if function.choices.follows_first(before.map, parents) {
      function.choices.is_right(hierarchy, map)
    }
  } by {
    type_follows_first(function.choices, before.map, hierarchy, map)
  }
}

proof fn type_taken_in<Body: Owned>(
  before: [Function<Body>],
  map_before: GroupMap,
  after: [Function<Body>],
  map: GroupMap,
  hierarchy: Hierarchy,
  placements: [(Int, Placement)],
  done: Size,
) {
  spec changed = placements[done].0

  require await_type(before, hierarchy, map_before, placements, done), share_no_columns(before)
  require done < placements.size, after.size == before.size, 0 <= changed < after.size
  require after[changed].choices.spares_others(map, before[changed].choices, map_before),
    after[changed].choices.is_right(hierarchy, map)
  require every at, other in before { at == changed or identical(after[at], other) }

  claim await_type(after, hierarchy, map, placements, done + 1) and share_no_columns(after)

  unfold await_type(before, hierarchy, map_before, placements, done)
  others_are_spared(before, map_before, after, map, hierarchy, changed)
  prove every at, entry in placements {
    if at > done {
      after[entry.0].choices.is_placed(map, newest_parents(hierarchy), entry.1)
    }
  } by {
    placement_is_kept(before[entry.0].choices, map_before, map, newest_parents(hierarchy), entry.1)
  }

  unfold await_type(after, hierarchy, map, placements, done + 1)
}

// Adding versions

spec fn signatures_of<Body: Owned>(versions: [Version<Body>]) -> [[TypeId]] {
  versions.map(version => version.signature)
}

spec fn bodies_of<Body: Owned>(versions: [Version<Body>]) -> [Body] {
  versions.map(version => version.body)
}

spec fn has_pair<Body: Owned>(
  signatures: [[TypeId]],
  bodies: [Body],
  signature: [TypeId],
  body: Body,
) -> Bool {
  opaque

  any at in 0..min(signatures.size, bodies.size) {
    signatures[at] == signature and identical(bodies[at], body)
  }
}

spec fn Function.can_take(self, versions: [Version<Body>], type_count: Int) -> Bool {
  are_signatures(signatures_of(versions), @choices.arity(), type_count)
    and every signature in signatures_of(versions) { not @has_signature(signature) }
}

spec fn Function.has_taken(
  self,
  versions: [Version<Body>],
  hierarchy: Hierarchy,
  map: GroupMap,
  before: Function<Body>,
  map_before: GroupMap,
) -> Bool {
  @name == before.name
    and @is_right(hierarchy, map)
    and @has_gained(before, versions)
    and @choices.spares_others(map, before.choices, map_before)
}

spec fn is_order(order: [Int], signatures: [[TypeId]]) -> Bool {
  order.size == signatures.size
    and order.all_distinct(at => at)
    and (every at in order { 0 <= at < signatures.size })
    and (every at in 0..signatures.size { order.has(at) })
    and every later in 0..order.size {
      every earlier in 0..later { not signatures[order[later]] < signatures[order[earlier]] }
    }
}

proof fn neighbors_differ(order: [Int], signatures: [[TypeId]]) {
  require is_order(order, signatures),
    every at in 1..order.size { signatures[order[at - 1]] != signatures[order[at]] }
  claim are_distinct(signatures)

  prove every later in 0..order.size {
    every earlier in 0..later { signatures[order[earlier]] != signatures[order[later]] }
  } by {
    prove signatures[order[later - 1]] < signatures[order[later]]
  }

  prove every a in 0..signatures.size {
    every b in 0..a { signatures[a] != signatures[b] }
  } by {
    prove order.has(a) and order.has(b)
  }
}

proof fn signatures_joined<Body: Owned>(
  function: Function<Body>,
  added: [Version<Body>],
  type_count: Int,
) {
  require function.choices.has_signatures(type_count), function.can_take(added, type_count)
  claim are_signatures(
    function.choices.all_signatures() + signatures_of(added),
    function.choices.arity(),
    type_count,
  )

  unfold are_distinct(function.choices.all_signatures())
  unfold are_distinct(signatures_of(added))
}

proof fn signatures_sorted(
  signatures: [[TypeId]],
  order: [Int],
  sorted: [[TypeId]],
  arity: Int,
  type_count: Int,
) {
  require are_signatures(signatures, arity, type_count), is_order(order, signatures)
  require sorted.size == order.size, every at, source in order { sorted[at] == signatures[source] }
  claim are_signatures(sorted, arity, type_count) and are_sorted(sorted)

  unfold are_distinct(signatures)
}

proof fn versions_appended<Body: Owned>(before: Function<Body>, added: [Version<Body>]) {
  spec signatures = before.choices.all_signatures() + signatures_of(added)
  spec bodies = before.bodies + bodies_of(added)

  require before.bodies.size == before.choices.version_count

  claim every version: Version<Body> {
    has_pair(signatures, bodies, version.signature, version.body)
      == (before.has_version(version.signature, version.body)
        or any other in added { identical(other, version) })
  } by {
    unfold has_pair(signatures, bodies, version.signature, version.body)
    unfold has_pair(before.choices.all_signatures(), before.bodies, version.signature, version.body)
  }

  prove every at, version in added {
    signatures[before.bodies.size + at] == version.signature
      and identical(bodies[before.bodies.size + at], version.body)
  }
}

proof fn pairs_reordered<Body: Owned>(
  signatures: [[TypeId]],
  bodies: [Body],
  order: [Int],
  new_signatures: [[TypeId]],
  new_bodies: [Body],
) {
  require is_order(order, signatures),
    bodies.size == order.size,
    new_bodies.size == order.size,
    new_signatures.size == order.size
  require every at, source in order {
    new_signatures[at] == signatures[source] and identical(new_bodies[at], bodies[source])
  }

  claim every version: Version<Body> {
    has_pair(new_signatures, new_bodies, version.signature, version.body)
      == has_pair(signatures, bodies, version.signature, version.body)
  } by {
    unfold has_pair(signatures, bodies, version.signature, version.body)
    unfold has_pair(new_signatures, new_bodies, version.signature, version.body)
  }
}
