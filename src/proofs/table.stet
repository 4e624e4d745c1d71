// What it means for a table to be right. A `cell` has a group for each position, and a `path` has
// one for each of the first few.
part of dispatch_table

const no_version = -1

// Its signatures

spec fn rows_of(types: [TypeId], count: Size, arity: Int) -> [[TypeId]] {
  opaque

  claim result.size == count

  range_list(0, count).map(version => row(types, version * arity, arity))
}

pub spec fn DispatchTable.has_signatures(self, type_count: Int) -> Bool {
  @signatures.size == @version_count * @axes.size
    and are_signatures(@all_signatures(), @axes.size, type_count)
}

// Its columns in the shared map

spec fn are_apart(axes: [Axis], map: GroupMap) -> Bool {
  every position, axis in axes {
    map.has(axis.column) and every other in 0..position { axes[other].column.is_apart(axis.column) }
  }
}

spec fn all_avoid(axes: [Axis], column: Column) -> Bool {
  every axis in axes { column.is_apart(axis.column) }
}

pub spec fn DispatchTable.has_columns(self, map: GroupMap) -> Bool {
  opaque

  claim if result {
    every axis in @axes { map.has(axis.column) }
  }

  are_apart(@axes, map)
}

pub spec fn DispatchTable.avoids(self, column: Column) -> Bool { all_avoid(@axes, column) }

// Each column that wasn't the table's still isn't, and has the groups that it had.
pub spec fn DispatchTable.spares_others(
  self,
  map: GroupMap,
  before: DispatchTable,
  map_before: GroupMap,
) -> Bool {
  opaque

  claim if result {
    @has_columns(map) and @axes.size == before.axes.size and map.type_count == map_before.type_count
  }

  @has_columns(map)
    and @axes.size == before.axes.size
    and map.type_count == map_before.type_count
    and every other: Column {
      if map_before.has(other) and before.avoids(other) {
        map.keeps(map_before, other) and @avoids(other)
      }
    }
}

spec fn DispatchTable.has_groups_of(self, other: DispatchTable) -> Bool {
  @differs_only_at(other, -1)
}

spec fn DispatchTable.differs_only_at(self, other: DispatchTable, position: Int) -> Bool {
  @axes.size == other.axes.size and every at, axis in @axes {
    at == position
      or (axis.column == other.axes[at].column and identical(axis.groups, other.axes[at].groups))
  }
}

proof fn same_columns(
  a: DispatchTable,
  b: DispatchTable,
  map: GroupMap,
  first: DispatchTable,
  first_map: GroupMap,
) {
  require a.spares_others(map, first, first_map), b.has_groups_of(a)
  claim b.spares_others(map, first, first_map)
}

proof fn column_rewritten(
  first: DispatchTable,
  first_map: GroupMap,
  before: DispatchTable,
  map_before: GroupMap,
  after: DispatchTable,
  map: GroupMap,
  position: Int,
) {
  require before.spares_others(map_before, first, first_map),
    after.differs_only_at(before, position)
  require 0 <= position < before.axes.size,
    map.has_rewritten(map_before, before.axes[position].column, after.axes[position].column)
  claim after.spares_others(map, first, first_map)
  claim every at, axis in after.axes {
    at == position or map.groups(axis.column) == map_before.groups(axis.column)
  }
}

// Its groups

spec fn Axis.is_right(self, overloads: Overloads, position: Int, map: GroupMap) -> Bool {
  @groups.are_right(overloads.hierarchy, overloads.named(position), map.groups(@column))
}

// It's right for all but the newest type.
spec fn Axis.lacks_last(self, overloads: Overloads, position: Int, map: GroupMap) -> Bool {
  map.type_count > 0
    and @groups.are_right(
      overloads.hierarchy,
      overloads.named(position),
      map.groups(@column)[..map.type_count - 1],
    )
}

spec fn Axis.knows(self, overloads: Overloads, position: Int, map: GroupMap, id: Int) -> Bool {
  (@is_right(overloads, position, map) and 0 <= id < map.type_count)
    or (@lacks_last(overloads, position, map) and 0 <= id < map.type_count - 1)
}

proof fn group_of_known(axis: Axis, overloads: Overloads, position: Int, map: GroupMap, id: Int) {
  spec group = map.group(id, axis.column)

  require axis.knows(overloads, position, map, id)

  claim group < axis.groups.count()
    and are_candidates(overloads.hierarchy, overloads.named(position), axis.groups.set(group), id)
}

spec fn Axis.has_every_group(self, map: GroupMap) -> Bool {
  every group in map.groups(@column) { group < @groups.count() }
}

proof fn groups_exist(choices: DispatchTable, hierarchy: Hierarchy, map: GroupMap) {
  require choices.is_right(hierarchy, map)
  claim every position, axis in choices.axes { axis.has_every_group(map) } by {
    candidates_are_right(
      axis.groups,
      hierarchy,
      choices.overloads(hierarchy).named(position),
      map.groups(axis.column),
    )
  }
}

// Its layout

spec fn layout_of(axes: [Axis]) -> Layout {
  opaque

  claim result.strides.size == axes.size and result.capacities.size == axes.size
  claim every position, axis in axes {
    result.strides[position] == axis.stride and result.capacities[position] == axis.capacity
  }

  Layout { strides: axes.map(axis => axis.stride), capacities: axes.map(axis => axis.capacity) }
}

spec fn DispatchTable.is_laid_out(self) -> Bool {
  layout_of(@axes).is_dense()
    and @cells.length() == layout_of(@axes).span(0)
    and every axis in @axes { axis.groups.count() <= axis.capacity }
}

spec fn is_path(axes: [Axis], path: [Int]) -> Bool {
  path.size <= axes.size
    and every position, group in path { 0 <= group < axes[position].groups.count() }
}

spec fn is_cell(axes: [Axis], cell: [Int]) -> Bool {
  opaque

  claim if result { cell.size == axes.size }

  cell.size == axes.size and is_path(axes, cell)
}

spec fn starts(cell: [Int], path: [Int]) -> Bool {
  opaque

  claim if path.size == 0 { result }

  path.size <= cell.size and every position, group in path { cell[position] == group }
}

spec fn DispatchTable.choice(self, cell: [Int]) -> Int {
  @cells.version(layout_of(@axes).offset(cell, cell.size))
}

spec fn DispatchTable.has_only_new_cells(self, before: DispatchTable) -> Bool {
  identical(@axes, before.axes)
    and @has_versions_of(before)
    and @cells.length() == before.cells.length()
}

spec fn DispatchTable.has_versions_of(self, before: DispatchTable) -> Bool {
  @version_count == before.version_count and @signatures == before.signatures
}

proof fn cell_is_stored(choices: DispatchTable, cell: [Int]) {
  require choices.is_laid_out(), is_cell(choices.axes, cell)
  claim layout_of(choices.axes).has(cell)
  claim 0 <= layout_of(choices.axes).offset(cell, cell.size) < choices.cells.length()

  rest_is_in_span(layout_of(choices.axes), cell, 0)
}

proof fn cells_are_apart(choices: DispatchTable, a: [Int], b: [Int]) {
  spec index = layout_of(choices.axes).offset(a, a.size)

  require choices.is_laid_out(), is_cell(choices.axes, a), is_cell(choices.axes, b)

  claim 0 <= index < choices.cells.length()
  claim (index == layout_of(choices.axes).offset(b, b.size)) == (a == b)

  cell_is_stored(choices, a)
  if index == layout_of(choices.axes).offset(b, b.size) {
    index_is_unique(layout_of(choices.axes), a, b, a.size)
  }
}

// Its choices

spec fn accepts(axes: [Axis], path: [Int], version: Int) -> Bool {
  opaque

  every position in 0..min(path.size, axes.size) {
    axes[position].groups.has(path[position], version)
  }
}

// While a version is being added, the cells are right as if it were `absent`.
spec fn competes(
  axes: [Axis],
  overloads: Overloads,
  cell: [Int],
  absent: Int,
  version: Int,
) -> Bool {
  0 <= version < overloads.signatures.size and version != absent and accepts(axes, cell, version)
}

spec fn wins(axes: [Axis], overloads: Overloads, cell: [Int], absent: Int, version: Int) -> Bool {
  competes(axes, overloads, cell, absent, version) and every other: Size {
    if competes(axes, overloads, cell, absent, other) { overloads.beats(version, other) }
  }
}

spec fn is_best(axes: [Axis], overloads: Overloads, cell: [Int], absent: Int, chosen: Int) -> Bool {
  opaque

  if chosen == no_version {
    every version: Size { not wins(axes, overloads, cell, absent, version) }
  } else {
    wins(axes, overloads, cell, absent, chosen)
  }
}

spec fn DispatchTable.has_choices(self, overloads: Overloads, absent: Int) -> Bool {
  opaque

  every cell: List<Int> {
    if is_cell(@axes, cell) { is_best(@axes, overloads, cell, absent, @choice(cell)) }
  }
}

proof fn choice_is_best(choices: DispatchTable, overloads: Overloads, absent: Int, cell: [Int]) {
  require choices.has_choices(overloads, absent), is_cell(choices.axes, cell)
  claim is_best(choices.axes, overloads, cell, absent, choices.choice(cell))
}

spec fn cell_of(axes: [Axis], map: GroupMap, types: [TypeId]) -> [Int] {
  opaque

  claim result.size == axes.size
  claim every position, axis in axes {
    result[position] == map.group(Int(types.get(position) else TypeId(0)), axis.column)
  }

  range_list(0, axes.size)
    .map(position => map.group(Int(types.get(position) else TypeId(0)), axes[position].column))
}

// A call's cell accepts just the versions that apply to the call.
proof fn cell_of_call(axes: [Axis], overloads: Overloads, map: GroupMap, call: [TypeId]) {
  spec cell = cell_of(axes, map, call)

  require call.size == axes.size, overloads.signatures.size <= 1 << 56
  require every signature in overloads.signatures { signature.size == axes.size }
  require every position, axis in axes { axis.knows(overloads, position, map, Int(call[position])) }

  claim is_cell(axes, cell)
  claim every version, signature in overloads.signatures {
    accepts(axes, cell, version) == overloads.applies(version, call)
  } by {
    prove every position, axis in axes {
      axis.groups.has(cell[position], version)
        == overloads.hierarchy.is_under(Int(call[position]), Int(signature[position]))
    } by {
      group_of_known(axis, overloads, position, map, Int(call[position]))
    }
  }
}

// A walk over its cells

spec fn DispatchTable.is_reached(
  self,
  path: [Int],
  position: Int,
  start: Int,
  applicable: SparseSet,
) -> Bool {
  @is_laid_out()
    and is_path(@axes, path)
    and position == path.size
    and start == layout_of(@axes).offset(path, path.size)
    and are_accepted(@axes, @version_count, path, applicable)
}

spec fn are_accepted(axes: [Axis], version_count: Int, path: [Int], applicable: SparseSet) -> Bool {
  opaque

  every version: Size {
    applicable.has(version) == (version < version_count and accepts(axes, path, version))
  }
}

proof fn group_reached(
  choices: DispatchTable,
  path: [Int],
  start: Int,
  applicable: SparseSet,
  group: Int,
  narrowed: SparseSet,
) {
  spec axis = choices.axes[path.size]

  require choices.is_reached(path, path.size, start, applicable),
    path.size < choices.axes.size,
    0 <= group < axis.groups.count()
  require every version: Size {
    narrowed.has(version) == (applicable.has(version) and axis.groups.has(group, version))
  }

  claim choices.is_reached(path + [group], path.size + 1, start + group * axis.stride, narrowed)
  claim every cell: List<Int> {
    if is_cell(choices.axes, cell) {
      starts(cell, path + [group]) == (starts(cell, path) and cell[path.size] == group)
    }
  }
}
