// Adds and removes one function's versions, and keeps its bodies in the order that its table has.
part of dispatcher

// A body's position is its version's number in the table.
type Function<Body: Owned> { name: Text, choices: DispatchTable, bodies: List<Body> }

spec fn Function.is_right(self, hierarchy: Hierarchy, map: GroupMap) -> Bool {
  @choices.is_right(hierarchy, map) and @bodies.size == @choices.version_count
}

fn Function.add_versions(
  edit self,
  hierarchy: Hierarchy,
  edit map: GroupMap,
  edit successors: Successors,
  take versions: List<Version<Body>>,
  max_cells: CellLimit,
) {
  proved require @is_right(hierarchy, map) and @can_take(versions, map.type_count)
  proved require successors.are_right(@choices.overloads(hierarchy))

  claim if fails {
    identical(self, old self) and identical(map, old map) and identical(successors, old successors)
  }

  claim if succeeds { @has_taken(versions, hierarchy, map, old self, old map) }
  claim successors.are_right(@choices.overloads(hierarchy))
  claim fails == ((old self).cell_count_with(signatures_of(versions), hierarchy) > max_cells)
    or (old @choices).cell_count(hierarchy) > max_cells

  spec added = versions
  signatures = versions.map(version => version.signature[..])
  if @prefers_singles(hierarchy, map, successors, signatures, max_cells) {
    add_singly(edit @choices, edit successors, hierarchy, edit map, signatures, max_cells)
    append_bodies(edit @bodies, versions)
    proof versions_appended(old self, added, @bodies)
    return
  }

  spec all = @choices.all_signatures() + signatures_of(added)
  order = rebuild(edit @choices, edit successors, hierarchy, edit map, none, signatures, max_cells)
  append_bodies(edit @bodies, versions)
  spec unsorted = @bodies
  reorder(edit @bodies, order)
  proof versions_appended(old self, added, unsorted)
  proof pairs_reordered(all, unsorted, order, places_in(order), @choices.all_signatures(), @bodies)
}

fn Function.remove_version(
  edit self,
  hierarchy: Hierarchy,
  edit map: GroupMap,
  edit successors: Successors,
  removed: Size,
) -> Body {
  proved require @is_right(hierarchy, map) and removed < @bodies.size
  proved require @choices.cell_count(hierarchy) <= most_cells

  claim @is_right(hierarchy, map) and @choices.spares_others(map, old @choices, old map)
  claim successors.are_right(@choices.overloads(hierarchy))
  claim @has_lost(old self, (old @choices).all_signatures()[removed], result)
  claim names_no_more(@choices.all_signatures(), (old @choices).all_signatures(), [])
  claim @choices.cell_count(hierarchy) <= (old @choices).cell_count(hierarchy)

  spec all = @choices.all_signatures()
  spec kept = without(all, removed)
  proof fewer_versions_fit(
    Overloads { hierarchy, signatures: kept },
    @choices.overloads(hierarchy),
    @choices.arity(),
  )
  order = rebuild(edit @choices, edit successors, hierarchy, edit map, removed, []) catch _ {
    prove false  // So this never panics.
    panic("fewer versions never need more cells")
  }

  body = @bodies.remove(removed)
  spec unsorted = @bodies
  reorder(edit @bodies, order)
  proof pair_removed(all, old @bodies, removed, kept, unsorted)
  proof pairs_reordered(kept, unsorted, order, places_in(order), @choices.all_signatures(), @bodies)
  body
}

inline fn Function.prefers_singles(
  self,
  hierarchy: Hierarchy,
  map: GroupMap,
  successors: Successors,
  signatures: [[TypeId]],
  max_cells: CellLimit,
) -> Bool {
  // A first version often names the root, and then a rebuild is quicker.
  if @bodies.is_empty() { return signatures.is_empty() }

  signatures.size <= 1
    or @choices.prefers_singles(hierarchy, map, signatures, successors.tracked_count(), max_cells)
}

// Nothing could be taken back, so several versions have to be known to fit.
fn add_singly(
  edit choices: DispatchTable,
  edit successors: Successors,
  hierarchy: Hierarchy,
  edit map: GroupMap,
  signatures: [[TypeId]],
  max_cells: CellLimit,
) {
  spec all = Overloads { hierarchy, signatures: (old choices).all_signatures() + signatures }
  spec will_fit = all.cell_count((old choices).arity()) <= max_cells

  proved require choices.is_right(hierarchy, map)
    and successors.are_right(choices.overloads(hierarchy))
  proved require are_signatures(all.signatures, choices.arity(), map.type_count)
  proved require signatures.size <= 1 or will_fit

  claim succeeds == (will_fit or signatures.is_empty())
  claim if fails {
    identical(choices, old choices)
      and identical(map, old map)
      and identical(successors, old successors)
  }

  claim if succeeds {
    choices.is_right(hierarchy, map)
      and choices.all_signatures() == all.signatures
      and choices.spares_others(map, old choices, old map)
      and successors.are_right(choices.overloads(hierarchy))
  }

  for at, signature in signatures {
    invariant choices.all_signatures() == (old choices).all_signatures() + signatures[..at]
    invariant successors.are_right(choices.overloads(hierarchy))
    invariant at > 0
      or (identical(choices, old choices)
        and identical(map, old map)
        and identical(successors, old successors))

    proof fewer_versions_fit(
      Overloads { hierarchy, signatures: choices.all_signatures() + [signature] },
      all,
      choices.arity(),
    )
    choices.add_version(hierarchy, edit map, signature, max_cells)
    successors.add_version(choices, hierarchy, map)
  }
}

// Rebuilds the table and its successors, without the `removed` version and with the `added` ones.
// That numbers the versions in the order of their signatures. It returns the position that each had
// before, among those that stay and then the added ones, so that the bodies can follow.
fn rebuild(
  edit choices: DispatchTable,
  edit successors: Successors,
  hierarchy: Hierarchy,
  edit map: GroupMap,
  removed: Size?,
  take added: List<[TypeId]>,
  max_cells: CellLimit = most_cells,
) -> List<Int> {
  spec all = without((old choices).all_signatures(), removed) + (old added)
  spec cell_count = Overloads { hierarchy, signatures: all }.cell_count((old choices).arity())

  proved require choices.is_right(hierarchy, map)
    and are_signatures(all, choices.arity(), map.type_count)
  proved require removed is not some(version) or version < choices.version_count

  claim fails == (cell_count > max_cells)
  claim if fails {
    identical(choices, old choices)
      and identical(map, old map)
      and identical(successors, old successors)
  }

  claim if succeeds {
    choices.is_right(hierarchy, map)
      and is_reordered(choices.all_signatures(), all, result)
      and choices.cell_count(hierarchy) == cell_count
      and choices.spares_others(map, old choices, old map)
      and successors.are_right(choices.overloads(hierarchy))
  }

  var signatures = List.filled_by(choices.version_count, version => choices.signature(version))
  if removed is some(version) { signatures.remove(version) }
  signatures.append(added)
  order = sorted_order(signatures)
  sorted = order.map(at => copy signatures[at])
  proof signatures_sorted(all, order, sorted, choices.arity(), map.type_count)
  proof sorting_keeps_counts(hierarchy, all, order, sorted, choices.arity())
  choices.rebuild(hierarchy, edit map, sorted, max_cells)
  successors.rebuild(choices, hierarchy, map, removed)
  order
}

// For a Body that holds a function, a proof can follow `remove` and `swap`, but not `pop` or
// `for … in take`.
fn append_bodies<Body: Owned>(edit bodies: List<Body>, take versions: List<Version<Body>>) {
  claim are_appended(bodies, old bodies, versions, versions.size)

  versions.reverse()
  while not versions.is_empty() {
    version = versions.remove(versions.size - 1)
    bodies.push(take version.body)
  }
}

// Each swap puts one body in its place.
fn reorder<Body: Owned>(edit bodies: [Body], order: [Int]) {
  proved require order.size == bodies.size and has_each_position(order)

  claim every at, source in order { is_from(bodies, at, old bodies, source) }

  prove every now in 0..bodies.size { is_from(bodies, now, bodies, now) }
  var places = places_in(order), at = 0
  while at < places.size {
    invariant places.size == order.size
      and 0 <= at <= places.size
      and every done in 0..at { places[done] == done }
    invariant every now, place in places {
      0 <= place < order.size and is_from(bodies, now, old bodies, order[place])
    }

    place = places[at]
    if place == at {
      at += 1
    } else {
      spec before = bodies
      swap_bodies(edit bodies, at, place)
      proof moved_twice(old bodies, before, bodies)
      places.swap(at, place)
    }
  }
}

fn swap_bodies<Body: Owned>(edit bodies: [Body], a: Int, b: Int) {
  proved require a != b

  claim is_from(bodies, a, old bodies, b) and is_from(bodies, b, old bodies, a)
  claim every at in 0..bodies.size { at == a or at == b or is_from(bodies, at, old bodies, at) }

  bodies.swap(a, b)
}
