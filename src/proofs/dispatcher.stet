// Why a definition keeps every function's table right, and each body with its signature.
part of dispatcher

spec fn share_no_columns<Body: Owned>(functions: [Function<Body>]) -> Bool {
  opaque

  every a in 0..functions.size {
    every b in 0..functions.size {
      a == b or functions[a].choices.is_apart(functions[b].choices)
    }
  }
}

proof fn others_are_spared<Body: Owned>(
  before: [Function<Body>],
  map_before: GroupMap,
  after: [Function<Body>],
  map: GroupMap,
  hierarchy: Hierarchy,
  changed: Int,
) {
  require share_no_columns(before), after.size == before.size, 0 <= changed < after.size
  require after[changed].choices.spares_others(map, before[changed].choices, map_before)
  require every at, other in before {
    at == changed or (identical(after[at], other) and other.choices.has_columns(map_before))
  }

  claim share_no_columns(after)
  claim every at, other in before {
    at == changed or is_kept(other.choices, hierarchy, map_before, map)
  }

  prove every at, other in before {
    if at != changed {
      is_kept(other.choices, hierarchy, map_before, map)
        and after[changed].choices.is_apart(other.choices)
        and other.choices.is_apart(after[changed].choices)
    }
  } by {
    right_is_kept(other.choices, hierarchy, map_before, map)
  }
}

spec fn is_kept(
  choices: DispatchTable,
  hierarchy: Hierarchy,
  before: GroupMap,
  map: GroupMap,
) -> Bool {
  choices.has_same_groups(map, before)
    and (choices.is_right(hierarchy, map) or not choices.is_right(hierarchy, before))
    and (choices.awaits_type(hierarchy, map) or not choices.awaits_type(hierarchy, before))
}

// Adding a type

spec fn Function.has_versions_of(self, other: Function<Body>) -> Bool {
  @name == other.name
    and @choices.arity() == other.choices.arity()
    and @choices.all_signatures() == other.choices.all_signatures()
    and identical(@bodies, other.bodies)
}

spec fn is_listed(placements: [(Int, Placement)], start: Int, function: Int) -> Bool {
  any at, entry in placements { at >= start and entry.0 == function }
}

spec fn are_in_order(placements: [(Int, Placement)], end: Int) -> Bool {
  every at, entry in placements {
    0 <= entry.0 < end and every earlier in 0..at { placements[earlier].0 < entry.0 }
  }
}

// Each of the functions before `end` has a placement, or needs none.
spec fn are_placed<Body: Owned>(
  functions: [Function<Body>],
  map: GroupMap,
  parents: [TypeId],
  template: TypeId?,
  placements: [(Int, Placement)],
  end: Int,
) -> Bool {
  end <= functions.size
    and are_in_order(placements, end)
    and (every entry in placements { functions[entry.0].choices.is_placed(map, parents, entry.1) })
    and every at in 0..end {
      (template is some(id) and functions[at].choices.follows(map, parents, id))
        or is_listed(placements, 0, at)
    }
}

// The functions of the placements from `start` on have yet to take in the newest type.
spec fn await_type<Body: Owned>(
  functions: [Function<Body>],
  hierarchy: Hierarchy,
  map: GroupMap,
  placements: [(Int, Placement)],
  start: Int,
) -> Bool {
  opaque

  are_in_order(placements, functions.size)
    and (every at, entry in placements {
      choices = functions[entry.0].choices
      at < start
        or (choices.awaits_type(hierarchy, map)
          and choices.is_placed(map, newest_parents(hierarchy), entry.1))
    })
    and every at, function in functions {
      function.choices.is_right(hierarchy, map) or is_listed(placements, start, at)
    }
}

proof fn placed_await_type<Body: Owned>(
  before: Dispatcher<Body>,
  hierarchy: Hierarchy,
  map: GroupMap,
  parents: [TypeId],
  template: TypeId?,
  placements: [(Int, Placement)],
) {
  require are_placed(
    before.functions, before.map, parents, template, placements, before.functions.size,
  )
  require hierarchy.extends(before.hierarchy, parents), map.type_count == hierarchy.types.size
  require every column: Column {
    if before.map.has(column) { map.keeps(before.map, column) }
  }

  require every column: Column {
    if before.map.has(column) and template is some(id) {
      map.group(before.map.type_count, column) == before.map.group(Int(id), column)
    }
  }

  claim await_type(before.functions, hierarchy, map, placements, 0)

  prove every function in before.functions { function.choices.awaits_type(hierarchy, map) } by {
    type_is_awaited(function.choices, before.hierarchy, before.map, hierarchy, map)
  }

  prove every entry in placements {
    before.functions[entry.0].choices.is_placed(map, parents, entry.1)
  } by {
    placement_is_kept(before.functions[entry.0].choices, before.map, map, parents, entry.1)
  }

  id = template else return
  prove every function in before.functions {
    if function.choices.follows(before.map, parents, id) {
      function.choices.is_right(hierarchy, map)
    }
  } by {
    type_follows(function.choices, before.map, hierarchy, map, id)
  }
}

proof fn type_taken_in<Body: Owned>(
  before: [Function<Body>],
  map_before: GroupMap,
  after: [Function<Body>],
  map: GroupMap,
  hierarchy: Hierarchy,
  placements: [(Int, Placement)],
  done: Size,
) {
  spec changed = placements[done].0

  require await_type(before, hierarchy, map_before, placements, done), share_no_columns(before)
  require done < placements.size, after.size == before.size, 0 <= changed < after.size
  require after[changed].choices.spares_others(map, before[changed].choices, map_before),
    after[changed].choices.is_right(hierarchy, map)
  require every at, other in before { at == changed or identical(after[at], other) }

  claim await_type(after, hierarchy, map, placements, done + 1) and share_no_columns(after)

  others_are_spared(before, map_before, after, map, hierarchy, changed)
  prove every at, entry in placements {
    if at > done {
      after[entry.0].choices.is_placed(map, newest_parents(hierarchy), entry.1)
    }
  } by {
    placement_is_kept(before[entry.0].choices, map_before, map, newest_parents(hierarchy), entry.1)
  }
}

// Adding versions

internal spec fn signatures_of<Body: Owned>(versions: [Version<Body>]) -> [[TypeId]] {
  versions.map(version => version.signature)
}

// The bodies are the older ones, and then those of the first `count` versions.
spec fn are_appended<Body: Owned>(
  bodies: [Body],
  older: [Body],
  added: [Version<Body>],
  count: Int,
) -> Bool {
  0 <= count <= added.size and bodies.size == older.size + count and every at, body in bodies {
    if at < older.size {
      identical(body, older[at])
    } else {
      identical(body, added[at - older.size].body)
    }
  }
}

// For a Body that holds a function, the prover only sees that equal positions have the same body
// if this is opaque.
spec fn is_from<Body: Owned>(bodies: [Body], at: Int, before: [Body], source: Int) -> Bool {
  opaque

  0 <= at < bodies.size and 0 <= source < before.size and identical(bodies[at], before[source])
}

proof fn moved_twice<Body: Owned>(first: [Body], second: [Body], third: [Body]) {
  claim every at: Int {
    every via: Int {
      every source: Int {
        if is_from(third, at, second, via) and is_from(second, via, first, source) {
          is_from(third, at, first, source)
        }
      }
    }
  }
}

spec fn has_pair<Body: Owned>(
  signatures: [[TypeId]],
  bodies: [Body],
  signature: [TypeId],
  body: Body,
) -> Bool {
  opaque

  any at in 0..min(signatures.size, bodies.size) {
    signatures[at] == signature and identical(bodies[at], body)
  }
}

spec fn Function.can_take(self, versions: [Version<Body>], type_count: Int) -> Bool {
  are_signatures(signatures_of(versions), @choices.arity(), type_count)
    and every signature in signatures_of(versions) { not @has_signature(signature) }
}

spec fn Function.has_taken(
  self,
  versions: [Version<Body>],
  hierarchy: Hierarchy,
  map: GroupMap,
  before: Function<Body>,
  map_before: GroupMap,
) -> Bool {
  @name == before.name
    and @is_right(hierarchy, map)
    and @has_gained(before, versions)
    and names_no_more(
      @choices.all_signatures(),
      before.choices.all_signatures(),
      signatures_of(versions),
    )
    and @choices.cell_count(hierarchy) == before.cell_count_with(signatures_of(versions), hierarchy)
    and @choices.spares_others(map, before.choices, map_before)
}

spec fn names_no_more(
  signatures: [List<TypeId>],
  older: [List<TypeId>],
  added: [List<TypeId>],
) -> Bool {
  every id: TypeId {
    if any_names(signatures, id) { any_names(older, id) or any_names(added, id) }
  }
}

spec fn without(signatures: [[TypeId]], removed: Size?) -> [[TypeId]] {
  if removed is some(at) and at < signatures.size {
    signatures[..at] + signatures[at + 1..]
  } else {
    signatures
  }
}

spec fn is_reordered(sorted: [[TypeId]], signatures: [[TypeId]], order: [Int]) -> Bool {
  is_order(order, signatures)
    and sorted.size == order.size
    and every at, source in order { sorted[at] == signatures[source] }
}

proof fn sorting_keeps_counts(
  hierarchy: Hierarchy,
  signatures: [[TypeId]],
  order: [Int],
  sorted: [[TypeId]],
  arity: Size,
) {
  require is_reordered(sorted, signatures, order)
  claim Overloads { hierarchy, signatures }.group_counts(arity)
    == Overloads { hierarchy, signatures: sorted }.group_counts(arity)

  same_group_counts(
    Overloads { hierarchy, signatures },
    Overloads { hierarchy, signatures: sorted },
    arity,
  )
}

proof fn versions_appended<Body: Owned>(
  before: Function<Body>,
  added: [Version<Body>],
  bodies: [Body],
) {
  spec signatures = before.choices.all_signatures() + signatures_of(added)

  require before.bodies.size == before.choices.version_count,
    are_appended(bodies, before.bodies, added, added.size)

  claim every version: Version<Body> {
    has_pair(signatures, bodies, version.signature, version.body)
      == (before.has_version(version.signature, version.body)
        or any other in added { identical(other, version) })
  }
}

proof fn pairs_reordered<Body: Owned>(
  signatures: [[TypeId]],
  bodies: [Body],
  order: [Int],
  places: [Int],
  new_signatures: [[TypeId]],
  new_bodies: [Body],
) {
  require are_places(places, order),
    signatures.size == order.size,
    bodies.size == order.size,
    new_bodies.size == order.size,
    new_signatures.size == order.size
  require every at, source in order {
    new_signatures[at] == signatures[source] and is_from(new_bodies, at, bodies, source)
  }

  claim every version: Version<Body> {
    has_pair(new_signatures, new_bodies, version.signature, version.body)
      == has_pair(signatures, bodies, version.signature, version.body)
  } by {
    unfold has_pair(signatures, bodies, version.signature, version.body)
    unfold has_pair(new_signatures, new_bodies, version.signature, version.body)
  }

  prove every source, place in places {
    new_signatures[place] == signatures[source] and is_from(new_bodies, place, bodies, source)
  }
}

proof fn pair_removed<Body: Owned>(
  signatures: [[TypeId]],
  bodies: [Body],
  removed: Size,
  new_signatures: [[TypeId]],
  new_bodies: [Body],
) {
  require are_distinct(signatures), removed < signatures.size, bodies.size == signatures.size
  require new_signatures == signatures[..removed] + signatures[removed + 1..],
    new_bodies.size == new_signatures.size
  require every at in 0..new_bodies.size {
    is_from(new_bodies, at, bodies, at + Int(at >= removed))
  }

  claim every version: Version<Body> {
    has_pair(new_signatures, new_bodies, version.signature, version.body)
      == (has_pair(signatures, bodies, version.signature, version.body)
        and version.signature != signatures[removed])
  } by {
    unfold has_pair(signatures, bodies, version.signature, version.body)
    unfold has_pair(new_signatures, new_bodies, version.signature, version.body)
  }

  prove every place, signature in new_signatures {
    source = place + Int(place >= removed)
    signatures[source] == signature
      and signature != signatures[removed]
      and is_from(new_bodies, place, bodies, source)
  }

  prove every source, signature in signatures {
    place = source - Int(source > removed)
    source == removed
      or (new_signatures[place] == signature and is_from(new_bodies, place, bodies, source))
  }
}

proof fn signatures_are_shared(a: Function<Int>, b: Function<Int>) {
  require a.has_same_versions(b),
    a.bodies.size == a.choices.version_count,
    b.bodies.size == b.choices.version_count
  require every signature in a.choices.all_signatures() { signature.size == a.choices.arity() }
  claim every in_a, signature in a.choices.all_signatures() {
    any in_b, own in b.choices.all_signatures() {
      own == signature and b.bodies[in_b] == a.bodies[in_a]
    }
  } by {
    version = Version<Int> { signature, body: a.bodies[in_a] }
    prove a.has_version(version.signature, version.body)
    prove b.has_version(version.signature, version.body)
  }
}

proof fn others_remain(was: Function<Int>, now: Function<Int>, removed: Version<Int>) {
  spec (older, newer) = (was.choices.all_signatures(), now.choices.all_signatures())

  require now.has_lost(was, removed.signature, removed.body),
    was.bodies.size == older.size,
    now.bodies.size == newer.size
  require every signature in older { signature.size == was.choices.arity() },
    every signature in newer { signature.size == now.choices.arity() }

  claim every at, signature in older {
    signature == removed.signature
      or any place, own in newer { own == signature and now.bodies[place] == was.bodies[at] }
  } by {
    version = Version<Int> { signature, body: was.bodies[at] }
    prove was.has_version(version.signature, version.body)
    prove signature == removed.signature or now.has_version(version.signature, version.body)
  }

  claim every place, signature in newer {
    signature != removed.signature
      and any at, own in older { own == signature and now.bodies[place] == was.bodies[at] }
  } by {
    version = Version<Int> { signature, body: now.bodies[place] }
    prove now.has_version(version.signature, version.body)
    prove was.has_version(version.signature, version.body)
  }
}

spec fn is_right_reply(
  tables: Dispatcher<Int>,
  function: FunctionId,
  call: [TypeId],
  is_next: Bool,
  reply: Reply,
) -> Bool {
  overloads = tables.overloads(function)
  has_arity =
    tables.functions.get(Int(function)) is some(called) and called.choices.arity() == call.size
  match reply {
    :chosen(body) => has_arity and tables.is_chosen(function, call, body, is_next)
    :rivals(listed) => has_arity
      and overloads.any_eligible(call, is_next)
      and not overloads.has_choice(call, is_next)
      and overloads.are_rivals(listed, call, is_next)
    :no_version => has_arity and not overloads.any_eligible(call, is_next)
    :wrong_arity => not has_arity
  }
}

proof fn one_right_reply(
  a: Dispatcher<Int>,
  b: Dispatcher<Int>,
  function: FunctionId,
  call: [TypeId],
  is_next: Bool,
  from_a: Reply,
  from_b: Reply,
) {
  require a.has_same_versions(b, function),
    is_right_reply(a, function, call, is_next, from_a),
    is_right_reply(b, function, call, is_next, from_b)
  claim from_a == from_b

  (in_a, in_b) = (a.overloads(function), b.overloads(function))
  signatures_are_shared(a.function(function), b.function(function))
  signatures_are_shared(b.function(function), a.function(function))
  prove in_a.any_eligible(call, is_next) == in_b.any_eligible(call, is_next)
  prove in_a.has_choice(call, is_next) == in_b.has_choice(call, is_next) by {
    same_answers(in_a, in_b, call, is_next)
    same_answers(in_b, in_a, call, is_next)
  }

  if from_a is :chosen(x) and from_b is :chosen(y) {
    same_answers(in_a, in_b, call, is_next)
    unfold are_distinct(in_b.signatures)
    prove x == y
  }

  if from_a is :rivals(x) and from_b is :rivals(y) { same_rivals(in_a, in_b, call, is_next, x, y) }
}

internal proof fn bodies_are_gained<Body: Owned>(
  before: Dispatcher<Body>,
  after: Dispatcher<Body>,
  changed: FunctionId,
  added: [Version<Body>],
  function: FunctionId,
  body: Body,
) {
  require after.has_gained(changed, before, added), after.differs_only_in(changed, before)
  claim after.has_body(function, body)
    == (before.has_body(function, body)
      or (function == changed and any version in added { identical(version.body, body) }))

  if function != changed { return }
  (was, now) = (before.functions[Int(changed)], after.functions[Int(changed)])
  body_has_version(was, before.map.type_count, body)
  body_has_version(now, after.map.type_count, body)
}

internal proof fn new_bodies_are_distinct<Body: Owned>(
  before: Dispatcher<Body>,
  after: Dispatcher<Body>,
  changed: FunctionId,
  added: [Version<Body>],
) {
  require after.has_gained(changed, before, added), before.has_distinct_bodies(changed)
  require every at, version in added {
    not before.has_body(changed, version.body)
      and every earlier in 0..at { not identical(added[earlier].body, version.body) }
  }

  claim after.has_distinct_bodies(changed)
}

internal proof fn body_is_lost<Body: Owned>(
  before: Dispatcher<Body>,
  after: Dispatcher<Body>,
  changed: FunctionId,
  removed: Version<Body>,
  function: FunctionId,
  body: Body,
) {
  require after.has_lost(changed, before, removed.signature, removed.body),
    after.differs_only_in(changed, before),
    before.has_distinct_bodies(changed)

  claim before.has_body(changed, removed.body) and after.has_distinct_bodies(changed)
  claim after.has_body(function, body)
    == (before.has_body(function, body)
      and not (function == changed and identical(body, removed.body)))

  (was, now) = (before.functions[Int(changed)], after.functions[Int(changed)])
  body_has_version(was, before.map.type_count, body)
  body_has_version(now, after.map.type_count, body)
}

proof fn body_has_version<Body: Owned>(function: Function<Body>, type_count: Int, body: Body) {
  require function.choices.has_signatures(type_count),
    function.bodies.size == function.choices.version_count
  claim (any own in function.bodies { identical(own, body) }) == any version: Version<Body> {
    identical(version.body, body) and function.has_version(version.signature, version.body)
  }

  prove every at, own in function.bodies {
    if identical(own, body) {
      any version: Version<Body> {
        identical(version.body, body) and function.has_version(version.signature, version.body)
      }
    }
  } by {
    found = Version<Body> { signature: function.choices.all_signatures()[at], body }
    prove function.has_version(found.signature, found.body)
  }
}

// Only one version can be the most specific.
internal proof fn choice_is_looked_up<Body: Owned>(
  tables: Dispatcher<Body>,
  function: FunctionId,
  call: [TypeId],
  body: Body,
) {
  require tables.can_call(function, call), tables.is_chosen(function, call, body, is_next: false)
  claim tables.lookup(function, call) is some(found) and identical(found, body)

  overloads = tables.overloads(function)
  same_answers(overloads, overloads, call, is_next: false)
}

internal proof fn chosen_applies_below<Body: Owned>(
  tables: Dispatcher<Body>,
  function: FunctionId,
  types: [TypeId],
  tops: [TypeId],
) {
  spec overloads = tables.overloads(function)

  claim every version, signature in overloads.signatures {
    if tables.are_under(types, tops) and overloads.applies(version, tops) {
      overloads.applies(version, types)
    }
  } by {
    specific_is_transitive(tables.hierarchy, types, tops, signature)
  }
}
