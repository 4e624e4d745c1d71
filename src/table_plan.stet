// Decides whether a batch's versions go into a table one by one, or by a rebuild.
//
// The costs here are rough nanoseconds, and only their ratios matter. A poor estimate only costs
// time, which test/batch_costs.stet checks.
part of dispatch_table

// Whether adding these one by one would be quicker, and certain to fit. `tracked_count` is how many
// of the table's versions have their next one kept ready.
pub fn DispatchTable.prefers_singles(
  self,
  hierarchy: Hierarchy,
  map: GroupMap,
  signatures: [[TypeId]],
  tracked_count: Size,
  max_cells: CellLimit,
) -> Bool {
  spec overloads = Overloads { hierarchy, signatures: @all_signatures() + signatures }

  proved require @is_right(hierarchy, map)
  proved require every signature in signatures { is_call(signature, @arity(), map.type_count) }

  claim if result { overloads.cell_count(@arity()) <= max_cells }

  // In a close call, a rebuild leaves the smaller table.
  budget = 0.65 * @rebuild_cost(hierarchy, signatures.size, tracked_count)
    - F64(signatures.size) * @single_cost(hierarchy, signatures.size / 2, tracked_count)
  if budget < 0.0 { return false }

  // In each position, it has the split that each named type would make by itself.
  var planned = List.filled(@arity(), Map<TypeId, Split>()), spent = 0.0, largest = 0.0
  for at, signature in signatures {
    invariant @are_planned(hierarchy, map, planned)
      and every done in 0..at { has_splits(planned, signatures[done]) }

    cost = @plan_version(hierarchy, map, signature, edit planned)
    (spent, largest) = (spent + cost, max(largest, cost))

    // Planning takes time too, so it stops once the usual version is plainly too costly.
    likely_total = (spent - largest) * F64(signatures.size) / F64(max(at, 8))
    if spent > budget or likely_total > 2.0 * budget { return false }
  }

  // No position can have more groups than there are types, which saves counting them.
  var counts = List.filled(@arity(), map.type_count)
  proof types_bound_groups(overloads, @arity())
  if not fits(counts, max_cells) {
    for position in 0..@arity() {
      invariant are_bounds(counts, overloads.group_counts(@arity()))

      counts[position] =
        @forecast(hierarchy, map, position, planned[position], proof_only(overloads))
    }
  }

  proof smaller_product(overloads.group_counts(@arity()), counts)
  map.type_count > 0 and fits(counts, max_cells)
}

// Returns what the version costs for the types and cells that it applies to.
fn DispatchTable.plan_version(
  self,
  hierarchy: Hierarchy,
  map: GroupMap,
  signature: [TypeId],
  edit planned: [Map<TypeId, Split>],
) -> F64 {
  proved require @is_right(hierarchy, map) and signature.size == @arity()
  proved require @are_planned(hierarchy, map, planned)

  claim @are_planned(hierarchy, map, planned) and has_splits(planned, signature)
  claim keeps_splits(planned, old planned)

  var cost = 0.0, cells = 1.0
  for position, top in signature {
    invariant @are_planned(hierarchy, map, planned) and keeps_splits(planned, old planned)

    if not planned[position].has(top) {
      split = @split(hierarchy, map, position, top)
      cost += 50.0 * F64(split.visited_count)
      planned[position][top] = split
    }

    // Each accepting group in the first position narrows all of the versions.
    if position == 1 { cost += cells * (20.0 + F64(@version_count) / 50.0) }
    cells *= F64(planned[position][top].accepting.size)
    cost += 8.0 * cells
  }

  cost
}

// Returns at least as many groups as the position would have with all of these splits.
fn DispatchTable.forecast(
  self,
  hierarchy: Hierarchy,
  map: GroupMap,
  position: Size,
  splits: Map<TypeId, Split>,
  overloads: ProofOnly<Overloads>,
) -> Size {
  proved require @is_right(hierarchy, map)
    and position < @arity()
    and overloads.hierarchy == hierarchy
  proved require @axes[position].has_splits(hierarchy, map, splits)
  proved require every top in overloads.named(position) {
    @overloads(hierarchy).named(position).has(top) or splits.has(top)
  }

  claim overloads.group_counts(@arity())[position] <= result

  axis = @axes[position]
  spec group_of = map.groups(axis.column)
  proof groups_are_kinds(axis.groups, hierarchy, @overloads(hierarchy).named(position), group_of)
  var forecast = Forecast(axis.groups.count())
  for top, split in splits {
    invariant forecast.is_right(hierarchy, group_of)
    invariant every other, _ in splits { _rest.has(other) or forecast.has_top(other) }

    proof moves_tell(split, axis.groups, Cut { hierarchy, group_of, top: Int(top) })
    forecast.add(hierarchy, map, axis.column, proof_only(top), split.moves)
  }

  proof forecast_is_enough(
    forecast,
    hierarchy,
    group_of,
    @overloads(hierarchy).named(position),
    overloads.named(position),
  )
  forecast.count
}

fn DispatchTable.rebuild_cost(self, hierarchy: Hierarchy, added: Size, tracked_count: Size) -> F64 {
  versions = F64(@version_count + added)
  words = versions / 64.0
  var cost = 1000.0 + versions * (200.0 + 0.4 * words) + 150.0 * F64(tracked_count)
  var cells = 1.0, growth = 1.0
  for axis in @axes {
    count = @likely_count(axis, hierarchy, added)
    cells *= F64(axis.groups.count())
    growth = min(2.0, growth * count / F64(axis.groups.count()))
    cost += 5.0 * F64(hierarchy.types.size) + F64(hierarchy.mixin_count) * (100.0 + 1.5 * words)
    cost += count * (100.0 + 6.0 * words)
    cost += versions * (100.0 + 0.4 * words) + 8.0 * cells * growth
  }

  // Each group in the second position narrows the candidates of each in the first.
  if @axes is [first, second, ..] {
    cost += F64(first.groups.total_candidates()) * F64(second.groups.count()) / 25.0
  }

  cost
}

// What any one version costs, wherever it applies.
fn DispatchTable.single_cost(self, hierarchy: Hierarchy, added: Size, tracked_count: Size) -> F64 {
  words = F64(@version_count + added) / 64.0
  var cost = 300.0 + 12.0 * F64(tracked_count)
  for axis in @axes {
    cost += 400.0 + 8.0 * words + @likely_count(axis, hierarchy, added) * (1.2 + words / 70.0)
  }

  cost
}

// It supposes that new versions add groups at the same rate as the older ones, up to one each.
fn DispatchTable.likely_count(self, axis: Axis, hierarchy: Hierarchy, added: Size) -> F64 {
  count = axis.groups.count()
  F64(min(count + added * count / max(@version_count, count), hierarchy.types.size))
}
