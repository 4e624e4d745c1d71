// Decides whether a batch's versions go into a table one by one, or by a rebuild.
//
// The costs here are rough nanoseconds, and only their ratios matter. A poor estimate only costs
// time, and never changes an answer.
//
// Each weight names the code that it pays for. To measure one again, write a program that does
// little else, and run `stet profile` on it. Divide that code's time by how often it ran. For a
// Cost, do so with a few hundred versions and with tens of thousands, to tell its two parts apart.
// Then run `stet build test/batch_costs.stet -o tmp/costs && tmp/costs`, which times batches of
// every size against single versions, and fails if a plan was poor.
part of dispatch_table

// What one step costs, where part of that is for each word in a set of the function's versions.
type Cost { fixed: F64, per_word: F64 }

fn Cost.at(self, words: F64) -> F64 { @fixed + @per_word * words }

// What a rebuild pays

// Allocating its lists and maps, however small they are.
const rebuild_setup = 1000.0

// For each version: sorting and copying its signature, and counting what it beats in `fill_all`.
const rebuild_version = Cost { fixed: 200.0, per_word: 0.4 }

// For each version that asks for its next one: finding that again, in `Successors.rebuild`.
const rebuild_tracked = 150.0

// In each position, for each type: copying its parent's group in `group_types`, and storing that.
const rebuild_type = 5.0

// In each position, for each parent after a type's first: uniting the candidates in `place`, and
// looking them up.
const rebuild_mixin = Cost { fixed: 100.0, per_word: 1.5 }

// In each position, for each group: keeping its candidates, and copying them in `Groups.of`.
const rebuild_group = Cost { fixed: 100.0, per_word: 6.0 }

// In each position, for each version: placing the type that it names, and narrowing what it beats.
const rebuild_named = Cost { fixed: 100.0, per_word: 0.4 }

// For each combination of groups that `fill` reaches, in the positions so far.
const rebuild_cell = 8.0

// How many candidates `fill` narrows in a nanosecond, as it goes on to the second position.
const rebuild_narrowing_rate = 25.0

// What a single version pays

// Allocating the lists of `DispatchTable.add_version`.
const single_setup = 300.0

// For each version that asks for its next one: comparing the two, in `Successors.add_version`.
const single_tracked = 12.0

// In each position: making the split, and copying a group's candidates.
const single_position = Cost { fixed: 400.0, per_word: 8.0 }

// In each position, for each group: the searches of `DispatchTable.split` and `Groups.accepting`.
const single_group = 1.2

// How many words of candidates `add_blank_version` copies for each nanosecond that a version pays.
// It copies them all, but only for one version in 64.
const single_widening_rate = 70.0

// For each type under one that it's the first to name: visiting that in `Groups.split_by`.
const single_visit = 50.0

// For each accepting group in the first position: a call of `admit_under`, and how many versions
// that narrows in a nanosecond.
const single_row = 20.0
const single_narrowing_rate = 50.0

// For each combination of groups that `admit_under` reaches, in the positions so far.
const single_cell = 8.0

// How the plan leans. These aren't times, so judge a change by test/batch_costs.stet.

// Single versions have to cost at most this share of a rebuild. In a close call the rebuild wins,
// since it leaves the smaller table.
const singles_share = 0.65

// Planning stops once the batch is heading for this many times its budget. The margin is there
// because the versions so far may not be typical.
const hopeless_factor = 2.0

// The usual version's cost is an average over at least this many, so the first few can't stop it.
const least_sample = 8

// A batch is expected to multiply the cells by this at most. Expecting more would make a rebuild
// seem so costly that planning never stopped.
const most_growth = 2.0

// Whether adding these one by one would be quicker, and certain to fit. `tracked_count` is how many
// of the table's versions have their next one kept ready.
pub fn DispatchTable.prefers_singles(
  self,
  hierarchy: Hierarchy,
  map: GroupMap,
  signatures: [[TypeId]],
  tracked_count: Size,
  max_cells: CellLimit,
) -> Bool {
  spec overloads = Overloads { hierarchy, signatures: @all_signatures() + signatures }

  proved require @is_right(hierarchy, map)
  proved require every signature in signatures { is_call(signature, @arity(), map.type_count) }

  claim if result { overloads.cell_count(@arity()) <= max_cells }

  // The average version finds half of the batch there already.
  budget = singles_share * @rebuild_cost(hierarchy, signatures.size, tracked_count)
    - F64(signatures.size) * @single_cost(hierarchy, signatures.size / 2, tracked_count)
  if budget < 0.0 { return false }

  // In each position, it has the split that each named type would make by itself.
  var planned = List.filled(@arity(), Map<TypeId, Split>()), spent = 0.0, largest = 0.0
  for at, signature in signatures {
    invariant @are_planned(hierarchy, map, planned)
      and every done in 0..at { has_splits(planned, signatures[done]) }

    cost = @plan_version(hierarchy, map, signature, edit planned)
    (spent, largest) = (spent + cost, max(largest, cost))

    // Planning takes time too, so it stops once the usual version is plainly too costly.
    likely_total = (spent - largest) * F64(signatures.size) / F64(max(at, least_sample))
    if spent > budget or likely_total > hopeless_factor * budget { return false }
  }

  // No position can have more groups than there are types, which saves counting them.
  var counts = List.filled(@arity(), map.type_count)
  proof types_bound_groups(overloads, @arity())
  if not fits(counts, max_cells) {
    for position in 0..@arity() {
      invariant are_bounds(counts, overloads.group_counts(@arity()))

      counts[position] =
        @forecast(hierarchy, map, position, planned[position], proof_only(overloads))
    }
  }

  proof smaller_product(overloads.group_counts(@arity()), counts)
  map.type_count > 0 and fits(counts, max_cells)
}

// Returns what the version costs for the types and cells that it applies to.
fn DispatchTable.plan_version(
  self,
  hierarchy: Hierarchy,
  map: GroupMap,
  signature: [TypeId],
  edit planned: [Map<TypeId, Split>],
) -> F64 {
  proved require @is_right(hierarchy, map) and signature.size == @arity()
  proved require @are_planned(hierarchy, map, planned)

  claim @are_planned(hierarchy, map, planned) and has_splits(planned, signature)
  claim keeps_splits(planned, old planned)

  var cost = 0.0, cells = 1.0
  for position, top in signature {
    invariant @are_planned(hierarchy, map, planned) and keeps_splits(planned, old planned)

    if not planned[position].has(top) {
      split = @split(hierarchy, map, position, top)
      cost += single_visit * F64(split.visited_count)
      planned[position][top] = split
    }

    // Each accepting group in the first position narrows all of the versions.
    if position == 1 {
      cost += cells * (single_row + F64(@version_count) / single_narrowing_rate)
    }

    cells *= F64(planned[position][top].accepting.size)
    cost += single_cell * cells
  }

  cost
}

// Returns at least as many groups as the position would have with all of these splits.
fn DispatchTable.forecast(
  self,
  hierarchy: Hierarchy,
  map: GroupMap,
  position: Size,
  splits: Map<TypeId, Split>,
  overloads: ProofOnly<Overloads>,
) -> Size {
  proved require @is_right(hierarchy, map)
    and position < @arity()
    and overloads.hierarchy == hierarchy
  proved require @axes[position].has_splits(hierarchy, map, splits)
  proved require every top in overloads.named(position) {
    @overloads(hierarchy).named(position).has(top) or splits.has(top)
  }

  claim overloads.group_counts(@arity())[position] <= result

  axis = @axes[position]
  spec group_of = map.groups(axis.column)
  proof groups_are_kinds(axis.groups, hierarchy, @overloads(hierarchy).named(position), group_of)
  var forecast = Forecast(axis.groups.count())
  for top, split in splits {
    invariant forecast.is_right(hierarchy, group_of)
    invariant every other, _ in splits { _rest.has(other) or forecast.has_top(other) }

    proof moves_tell(split, axis.groups, Cut { hierarchy, group_of, top: Int(top) })
    forecast.add(hierarchy, map, axis.column, proof_only(top), split.moves)
  }

  proof forecast_is_enough(
    forecast,
    hierarchy,
    group_of,
    @overloads(hierarchy).named(position),
    overloads.named(position),
  )
  forecast.count
}

fn DispatchTable.rebuild_cost(self, hierarchy: Hierarchy, added: Size, tracked_count: Size) -> F64 {
  versions = F64(@version_count + added)
  words = versions / 64.0
  var cost =
    rebuild_setup + versions * rebuild_version.at(words) + rebuild_tracked * F64(tracked_count)
  var cells = 1.0, growth = 1.0
  for axis in @axes {
    count = @likely_count(axis, hierarchy, added)
    cells *= F64(axis.groups.count())
    growth = min(most_growth, growth * count / F64(axis.groups.count()))
    cost += rebuild_type * F64(hierarchy.types.size)
      + F64(hierarchy.mixin_count) * rebuild_mixin.at(words)
    cost += count * rebuild_group.at(words)
    cost += versions * rebuild_named.at(words) + rebuild_cell * cells * growth
  }

  // Each group in the second position narrows the candidates of each in the first.
  if @axes is [first, second, ..] {
    cost += F64(first.groups.total_candidates()) * F64(second.groups.count())
      / rebuild_narrowing_rate
  }

  cost
}

// What any one version costs, wherever it applies.
fn DispatchTable.single_cost(self, hierarchy: Hierarchy, added: Size, tracked_count: Size) -> F64 {
  words = F64(@version_count + added) / 64.0
  var cost = single_setup + single_tracked * F64(tracked_count)
  for axis in @axes {
    count = @likely_count(axis, hierarchy, added)
    cost += single_position.at(words) + count * (single_group + words / single_widening_rate)
  }

  cost
}

// It supposes that new versions add groups at the same rate as the older ones, up to one each.
fn DispatchTable.likely_count(self, axis: Axis, hierarchy: Hierarchy, added: Size) -> F64 {
  count = axis.groups.count()
  F64(min(count + added * count / max(@version_count, count), hierarchy.types.size))
}
