// Decides whether a batch's versions go into a table one by one, or by a rebuild.
//
// The costs here are rough nanoseconds, fitted to the loads in test/batch_costs.stet and bench/. A
// poor estimate only costs time.
part of dispatch_table

// Whether adding these one by one would be quicker, and certain to fit. `tracked_count` is how many
// of the table's versions have their next one kept ready.
pub fn DispatchTable.prefers_singles(
  self,
  hierarchy: Hierarchy,
  map: GroupMap,
  signatures: [[TypeId]],
  tracked_count: Size,
  max_cells: CellLimit,
) -> Bool {
  spec overloads = Overloads { hierarchy, signatures: @all_signatures() + signatures }

  proved require @is_right(hierarchy, map)
  proved require every signature in signatures { is_call(signature, @arity(), map.type_count) }

  claim if result { overloads.cell_count(@arity()) <= max_cells }

  // In a close call, a rebuild leaves the smaller table.
  var budget = 0.65 * @rebuild_cost(hierarchy, signatures.size, tracked_count)
    - F64(signatures.size) * @single_cost(hierarchy, signatures.size / 2, tracked_count)
  if budget < 0.0 { return false }

  var planned = List<List<Split>>()
  for at, signature in signatures {
    invariant planned.size == at and @are_planned(hierarchy, map, signatures, planned)

    splits = @splits(hierarchy, map, signature)
    budget -= @update_cost(splits)
    if budget < 0.0 { return false }
    planned.push(splits)
  }

  // No position can have more groups than there are types, which saves counting them.
  var counts = List.filled(@arity(), map.type_count)
  proof types_bound_groups(overloads, @arity())
  if not fits(counts, max_cells) {
    for position in 0..@arity() {
      invariant are_bounds(counts, overloads.group_counts(@arity()))

      counts[position] = @forecast(hierarchy, map, position, signatures, planned)
    }
  }

  proof smaller_product(overloads.group_counts(@arity()), counts)
  map.type_count > 0 and fits(counts, max_cells)
}

// Returns at least as many groups as the position would have with these versions.
fn DispatchTable.forecast(
  self,
  hierarchy: Hierarchy,
  map: GroupMap,
  position: Size,
  signatures: [[TypeId]],
  planned: [List<Split>],
) -> Size {
  spec overloads = Overloads { hierarchy, signatures: @all_signatures() + signatures }

  proved require @is_right(hierarchy, map) and position < @arity()
  proved require planned.size == signatures.size
    and @are_planned(hierarchy, map, signatures, planned)

  claim overloads.group_counts(@arity())[position] <= result

  axis = @axes[position]
  spec group_of = map.groups(axis.column)
  proof groups_are_kinds(axis.groups, hierarchy, @overloads(hierarchy).named(position), group_of)
  var forecast = Forecast(axis.groups.count())
  for at, signature in signatures {
    invariant forecast.is_right(hierarchy, group_of)
    invariant every done in 0..at { forecast.has_top(signatures[done][position]) }

    proof moves_tell(planned[at][position], axis.groups, Cut {
      hierarchy,
      group_of,
      top: Int(signature[position]),
    })

    forecast.add(hierarchy, map, axis.column, signature[position], planned[at][position].moves)
  }

  proof forecast_is_enough(
    forecast,
    hierarchy,
    group_of,
    @overloads(hierarchy).named(position),
    overloads.named(position),
  )
  forecast.count
}

fn DispatchTable.rebuild_cost(self, hierarchy: Hierarchy, added: Size, tracked_count: Size) -> F64 {
  versions = F64(@version_count + added)
  words = versions / 64.0
  var cost = 1000.0 + versions * (200.0 + 0.4 * words) + 150.0 * F64(tracked_count), cells = 1.0
  for axis in @axes {
    count = @likely_count(axis, hierarchy, added)
    cells *= count
    cost += 5.0 * F64(hierarchy.types.size) + F64(hierarchy.mixin_count) * (100.0 + 1.5 * words)
    cost += count * (100.0 + 6.0 * words)
    cost += versions * (100.0 + 0.4 * words) + 8.0 * cells
  }

  // Each group in the second position narrows the candidates of each in the first.
  if @axes is [first, second, ..] {
    cost += F64(first.groups.total_candidates()) * F64(second.groups.count()) / 25.0
  }

  cost
}

// What any one version costs, wherever it applies.
fn DispatchTable.single_cost(self, hierarchy: Hierarchy, added: Size, tracked_count: Size) -> F64 {
  words = F64(@version_count + added) / 64.0
  var cost = 300.0 + 12.0 * F64(tracked_count)
  for axis in @axes {
    cost += 400.0 + 2.0 * words + @likely_count(axis, hierarchy, added) * (1.2 + words / 70.0)
  }

  cost
}

// What a version costs for the types and cells that it applies to.
fn DispatchTable.update_cost(self, splits: [Split]) -> F64 {
  var cost = 0.0, cells = 1.0
  for split in splits {
    cells *= F64(split.accepting.size)
    cost += 50.0 * F64(split.visited_count) + 8.0 * cells
  }

  if splits is [first, _, ..] {
    cost += F64(first.accepting.size) * F64(@version_count) / 64.0
  }

  cost
}

// It supposes that new versions add groups at the same rate as the older ones, up to one each.
fn DispatchTable.likely_count(self, axis: Axis, hierarchy: Hierarchy, added: Size) -> F64 {
  count = axis.groups.count()
  F64(min(count + added * count / max(@version_count, count), hierarchy.types.size))
}
