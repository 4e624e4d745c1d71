// One function's compressed table. It has an axis for each argument position, and a cell for each
// combination of groups.
//
// One new version only changes the cells that it applies to, and a new type only adds cells. A
// large batch of versions, or a removal, rebuilds the whole table.
part table_batch, table_merge, table_next, table_plan, table_room, table_type, table_version
part proofs/table
part proofs/table_batch
part proofs/table_calls, proofs/table_next
part proofs/table_plan, proofs/table_room, proofs/table_size
part proofs/table_merge, proofs/table_type
part proofs/table_version

import ./signature_order { is_order, sorted_order }
import ./cells { Cells, number_of }
import ./forecast { Forecast, forecast_is_enough }
import ./group_map { Column, GroupMap }
import ./groups {
  Cut, Grouping, Groups, Split, are_candidates, are_groups_of, are_moves, candidates_are_right,
  group_types, grouping_stays, groups_are_kinds, late_type_counts_kinds, late_type_joins,
  like_is_right, moves_tell, only_versions, split_counts_kinds, split_is_right,
}
import ./hierarchy { Hierarchy, TypeId, under_is_transitive }
import ./layout {
  Layout, blocks_fill, index_is_unique, index_parts, lone_offset, offset_moved, product_of,
  rest_is_in_span, run_has_path, same_block, same_offsets, stride_is_span, tight_is_dense,
}
import ./packing { has_rows, row, rows_apart }
import ./rules {
  Overloads, any_names, are_alike, are_distinct, are_signatures, are_sorted, beats_is_transitive,
  is_as_specific, is_call, specific_stays, smaller_product, types_bound_groups,
}
import ./version_set {
  SparseSet, VersionSet, Versions, count_of, counted_subset, has_all, has_version, is_increasing,
  is_member, member_count,
}

// The default limit on a table's size, and the largest.
pub const most_cells = 1 << 32

pub type CellLimit = Int where 1 <= it <= most_cells
pub data TooManyCells {}

// A new type's group in each position, or none where it needs a group of its own.
pub type Placement { groups: List<Size?> }

type Axis {
  column: Column,
  // How many cells apart two neighboring groups are.
  stride: Size,
  // How many groups the cells have room for.
  capacity: Size,
  groups: Groups,
}

pub type DispatchTable {
  axes: List<Axis>,
  cells: Cells,
  pub readonly version_count: Size,
  // The first version's types, then the second's, and so on.
  signatures: List<TypeId>,
}

// Every type has the right group in each position, and every cell has the right choice. It's what
// each definition has to keep, and what the claims about calls rest on.
pub spec fn DispatchTable.is_right(self, hierarchy: Hierarchy, map: GroupMap) -> Bool {
  opaque

  claim if result {
    map.type_count == hierarchy.types.size and @has_columns(map) and @has_signatures(map.type_count)
  }

  overloads = @overloads(hierarchy)
  map.type_count == hierarchy.types.size
    and @has_columns(map)
    and @has_signatures(map.type_count)
    and @is_laid_out()
    and (every position, axis in @axes { axis.is_right(overloads, position, map) })
    and @has_choices(overloads, no_version)
}

pub spec fn DispatchTable.overloads(self, hierarchy: Hierarchy) -> Overloads {
  Overloads { hierarchy, signatures: @all_signatures() }
}

pub spec fn DispatchTable.all_signatures(self) -> [[TypeId]] {
  rows_of(@signatures, @version_count, @axes.size)
}

// Each type that `before` has is in the same group in `map`, in every position.
pub spec fn DispatchTable.has_same_groups(self, map: GroupMap, before: GroupMap) -> Bool {
  every axis in @axes { map.keeps(before, axis.column) }
}

// Makes a table that has no versions.
pub fn DispatchTable.new(hierarchy: Hierarchy, edit map: GroupMap, arity: u8) -> DispatchTable {
  proved require map.type_count == hierarchy.types.size

  claim result.is_right(hierarchy, map) and result.arity() == arity and result.version_count == 0
  claim every other: Column {
    if (old map).has(other) { map.keeps(old map, other) and result.avoids(other) }
  }

  Grouping { groups, group_of_type } = group_types(hierarchy, [])

  // With no types there are no groups, and only the last axis has cells to step over.
  count = groups.count()
  var axes = List<Axis>()
  for position in 0..Int(arity) {
    invariant axes.size == position
      and map.type_count == old map.type_count
      and are_apart(axes, map)

    invariant every at, axis in axes { axis.is_blank(groups, map, at == arity - 1) }

    stride = if position == arity - 1 { 1 } else { count }
    axes.push(Axis { column: map.add_column(), stride, capacity: count, groups })
  }

  cells = Cells(if arity == 0 { 1 } else { count }, 0)
  made = DispatchTable { axes, cells, version_count: 0, signatures: [] }
  proof blank_is_right(made, hierarchy, map, groups, group_of_type)
  made
}

pub fn DispatchTable.arity(self) -> Size { @axes.size }

pub fn DispatchTable.signature(self, version: Size) -> [TypeId] {
  require version < @version_count and @signatures.size == @version_count * @axes.size

  claim never panics
  claim result == @all_signatures()[version]

  @signatures.chunk(version, @arity())
}

// Returns the version that has exactly these types. A version is always the choice for its own.
pub fn DispatchTable.find_version(self, map: GroupMap, signature: [TypeId]) -> Size? {
  require signature.size == @arity()

  claim every hierarchy: Hierarchy {
    if @is_right(hierarchy, map) {
      if result is some(version) {
        @all_signatures().get(version) == signature
      } else {
        not any other in @all_signatures() { other == signature }
      }
    }
  } by {
    own_signature_is_chosen(self, hierarchy, map, signature)
  }

  version = try @choose(map, @arity(), signature, id => id)
  if @signature(version) == signature { version } else { none }
}

inline fn Axis.candidates(self, map: GroupMap, id: TypeId) -> [u64] {
  from self

  @groups.candidates(map.get(id, @column))
}

// Returns the number of the version to run. Given a constant `arity`, it has no loop.
pub inline fn DispatchTable.choose<Argument>(
  self,
  map: GroupMap,
  arity: Size,
  arguments: [Argument],
  type_of: fn(Argument) -> TypeId,
) -> u32? {
  proved require arity == @arity() and arity == arguments.size

  claim number_of(result) == @answer(map, arguments.map(type_of))
  claim if @has_columns(map) { is_call(arguments.map(type_of), arity, map.type_count) }
  claim never allocates

  var at = 0
  axes = @axes[..arity]
  for position in 0..arity {
    invariant at == layout_of(@axes).offset(cell_of(@axes, map, arguments.map(type_of)), position)
    invariant if @has_columns(map) {
      every done in 0..position { Int(type_of(arguments[done])) < map.type_count }
    }

    proof unfold layout_of(@axes).offset(cell_of(@axes, map, arguments.map(type_of)), position + 1)
    proof if @can_look_up(map, arguments.map(type_of)) {
      offset_is_stored(self, cell_of(@axes, map, arguments.map(type_of)), position)
      offset_is_stored(self, cell_of(@axes, map, arguments.map(type_of)), position + 1)
    }

    group = map.get(type_of(arguments[position]), axes[position].column)
    prove group == cell_of(@axes, map, arguments.map(type_of))[position]
    prove if @can_look_up(map, arguments.map(type_of)) {
      0 <= at <= at + group * axes[position].stride < 1 << 56
    }

    at += group * axes[position].stride
  }

  proof if @can_look_up(map, arguments.map(type_of)) {
    offset_is_stored(self, cell_of(@axes, map, arguments.map(type_of)), arity)
  }

  @cells.get(at)
}

// The version in the call's cell, or -1.
pub spec fn DispatchTable.answer(self, map: GroupMap, call: [TypeId]) -> Int {
  opaque

  @choice(cell_of(@axes, map, call))
}

pub inline fn DispatchTable.prefetch(self) { @cells.prefetch() }

// Returns the eligible versions that no other eligible one is more specific than, in order.
// Only a failed call needs them, so they aren't stored.
pub fn DispatchTable.most_specific(
  self,
  hierarchy: Hierarchy,
  map: GroupMap,
  types: [TypeId],
  is_next: Bool = false,
) -> List<Size> {
  spec overloads = @overloads(hierarchy)

  proved require @is_right(hierarchy, map) and is_call(types, @arity(), map.type_count)

  claim never panics
  claim are_most_specific(overloads, result, types, is_next)

  versions = @sorted_eligible(hierarchy, map, types, is_next)

  // A version comes after all those that it's more specific than.
  var beaten = VersionSet.empty(@version_count), found = List<Size>()
  for at, version in reverse versions {
    // `found` has the rivals among the later versions, and `beaten` has all that those beat.
    invariant are_sifted(overloads, types, is_next, versions, at, found, beaten.words)

    spec (found_before, beaten_before) = (found, beaten.words)
    if not has_version(beaten.words, version) {
      found.push(version)
      beaten.add_all(@applicable_to(hierarchy, map, @signature(version)).words)
    }

    proof version_sifted(
      overloads, types, is_next, versions, at, found_before, beaten_before, found, beaten.words,
    )
  }

  proof all_sifted(overloads, types, is_next, versions, found, beaten.words)
  found.reverse()
  found
}

fn DispatchTable.sorted_eligible(
  self,
  hierarchy: Hierarchy,
  map: GroupMap,
  types: [TypeId],
  is_next: Bool,
) -> List<Size> {
  proved require @is_right(hierarchy, map) and is_call(types, @arity(), map.type_count)

  claim never panics
  claim are_eligible(@overloads(hierarchy), result, types, is_next)

  var versions = @applicable_to(hierarchy, map, types).members()
  if is_next { versions.retain(version => @signature(version) != types) }

  signatures = versions.map(version => @signature(version))
  order = sorted_order(signatures)
  sorted = order.map(at => versions[at])
  proof eligible_are_sorted(
    @overloads(hierarchy),
    types,
    is_next,
    versions,
    signatures,
    order,
    sorted,
  )
  sorted
}

// This is `applicable`, for a table that isn't partway through a change.
fn DispatchTable.applicable_to(
  self,
  _hierarchy: Hierarchy,
  map: GroupMap,
  types: [TypeId],
) -> VersionSet {
  proved require @is_right(_hierarchy, map) and is_call(types, @arity(), map.type_count)

  claim never panics
  claim result.words.size == (@version_count + 63) / 64
  claim every version: Size {
    is_member(result.words, version) == @overloads(_hierarchy).applies(version, types)
  }

  proof call_is_accepted(self, _hierarchy, map, types)
  prove every axis in @axes { axis.groups.version_count == @version_count } by {
    unfold @is_right(_hierarchy, map)
  }

  @applicable(map, types)
}

pub fn DispatchTable.group_counts(self) -> List<Size> {
  claim @has_group_counts(result)

  @axes.map(axis => axis.groups.count())
}

pub spec fn DispatchTable.has_group_counts(self, counts: [Int]) -> Bool {
  counts.size == @axes.size
    and every position, axis in @axes { counts[position] == axis.groups.count() }
}

pub spec fn DispatchTable.share_group(self, map: GroupMap, position: Int, a: Int, b: Int) -> Bool {
  @axes.get(position) is some(axis) and map.group(a, axis.column) == map.group(b, axis.column)
}

// How many cells the rules give its versions, in this hierarchy.
pub spec fn DispatchTable.cell_count(self, hierarchy: Hierarchy) -> Int {
  @overloads(hierarchy).cell_count(@axes.size)
}

inline fn DispatchTable.applicable(self, map: GroupMap, types: [TypeId]) -> VersionSet {
  spec cell = cell_of(@axes, map, types)

  claim result.words.size == (@version_count + 63) / 64
  claim every version: Size {
    is_member(result.words, version) == (version < @version_count and accepts(@axes, cell, version))
  }

  var versions = VersionSet.full(@version_count)
  for position, axis in @axes {
    invariant versions.words.size == (@version_count + 63) / 64
    invariant every version: Size {
      is_member(versions.words, version)
        == (version < @version_count
          and every done in 0..position { @axes[done].groups.has(cell[done], version) })
    }

    prove if @can_look_up(map, types) { cell[position] < axis.groups.count() }
    versions.retain_all(axis.candidates(map, types[position]))
  }

  versions
}

// Whether this one version is among those that `applicable` returns.
inline fn DispatchTable.applies(self, map: GroupMap, version: Size, types: [TypeId]) -> Bool {
  spec cell = cell_of(@axes, map, types)

  claim result == accepts(@axes, cell, version)

  for position, axis in @axes {
    invariant every done in 0..position { @axes[done].groups.has(cell[done], version) }

    prove if @can_look_up(map, types) { cell[position] < axis.groups.count() }
    if not has_version(axis.candidates(map, types[position]), version) { return false }
  }

  true
}

// `target` is the combination of groups whose index is `at`.
inline fn DispatchTable.put(edit self, at: Int, version: u32?, target: ProofOnly<List<Int>>) {
  proved require @is_laid_out()
    and is_cell(@axes, target)
    and at == layout_of(@axes).offset(target, target.size)

  claim @has_only_new_cells(old self)
  claim every cell: List<Int> {
    if is_cell(@axes, cell) {
      @choice(cell) == if cell == target { number_of(version) } else { (old self).choice(cell) }
    }
  } by {
    cells_are_apart(old self, cell, target)
  }

  @cells.set(at, version)
}

// It stops early, since the whole product could overflow.
fn fits(group_counts: [Size], max_cells: CellLimit) -> Bool {
  // Every position has a group, unless there are no types yet.
  spec has_types = every count in group_counts { count > 0 }

  claim if has_types or every count in group_counts { count == 0 } {
    result == (product_of(group_counts) <= max_cells)
  }

  var cells: i128 = 1
  for at, count in group_counts {
    invariant cells == product_of(group_counts[..at]) and cells <= max_cells

    cells *= count
    proof if has_types { product_only_grows(group_counts, at + 1) }
    if cells > max_cells { return false }
  }

  true
}

fn product(counts: [Size]) -> Size {
  claim result == product_of(counts)

  var total = 1
  for count in counts { total *= count }

  total
}
