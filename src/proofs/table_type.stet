// Why a table stays right when a type is added, and while other tables change the map.
part of dispatch_table

pub spec fn DispatchTable.is_apart(self, other: DispatchTable) -> Bool {
  opaque

  every axis in other.axes { @avoids(axis.column) }
}

pub proof fn other_is_avoided(
  added: DispatchTable,
  map_before: GroupMap,
  map: GroupMap,
  other: DispatchTable,
) {
  require every column: Column {
    if map_before.has(column) { map.keeps(map_before, column) and added.avoids(column) }
  }

  require other.has_columns(map_before)
  claim other.has_same_groups(map, map_before) and added.is_apart(other) and other.is_apart(added)
}

proof fn groups_are_kept(choices: DispatchTable, before: GroupMap, map: GroupMap) {
  require choices.has_same_groups(map, before),
    choices.has_columns(before),
    before.type_count <= map.type_count
  claim choices.has_columns(map)
  claim every axis in choices.axes {
    map.groups(axis.column)[..before.type_count] == before.groups(axis.column)
  }

  claim if before.type_count == map.type_count {
    every axis in choices.axes { map.groups(axis.column) == before.groups(axis.column) }
  }
}

pub proof fn right_is_kept(
  choices: DispatchTable,
  hierarchy: Hierarchy,
  before: GroupMap,
  map: GroupMap,
) {
  require choices.has_same_groups(map, before),
    choices.has_columns(before),
    map.type_count == before.type_count
  claim if choices.is_right(hierarchy, before) { choices.is_right(hierarchy, map) }
  claim if choices.awaits_type(hierarchy, before) { choices.awaits_type(hierarchy, map) }

  groups_are_kept(choices, before, map)
}

// The table is right for all but the newest type.
pub spec fn DispatchTable.awaits_type(self, hierarchy: Hierarchy, map: GroupMap) -> Bool {
  opaque

  claim if result {
    @has_columns(map) and map.type_count == hierarchy.types.size and map.type_count > 0
  }

  overloads = @overloads(hierarchy)
  map.type_count == hierarchy.types.size
    and map.type_count > 0
    and @has_columns(map)
    and @has_signatures(map.type_count - 1)
    and @is_laid_out()
    and (every position, axis in @axes { axis.lacks_last(overloads, position, map) })
    and @has_choices(overloads, no_version)
}

pub spec fn newest_parents(hierarchy: Hierarchy) -> [TypeId] {
  if hierarchy.types.last() is some(info) { info.parents } else { [] }
}

pub proof fn type_is_awaited(
  choices: DispatchTable,
  before: Hierarchy,
  map_before: GroupMap,
  hierarchy: Hierarchy,
  map: GroupMap,
) {
  require choices.is_right(before, map_before), hierarchy.extends(before, newest_parents(hierarchy))
  require choices.has_same_groups(map, map_before), map.type_count == hierarchy.types.size
  claim choices.awaits_type(hierarchy, map)

  (axes, older, overloads) = (choices.axes, choices.overloads(before), choices.overloads(hierarchy))
  groups_are_kept(choices, map_before, map)
  unfold choices.is_right(before, map_before)
  prove every position, axis in axes { axis.lacks_last(overloads, position, map) } by {
    grouping_stays(
      axis.groups,
      before,
      hierarchy,
      older.named(position),
      map_before.groups(axis.column),
    )
  }

  prove every a in 0..choices.version_count {
    every b in 0..choices.version_count { overloads.beats(a, b) == older.beats(a, b) }
  } by {
    specific_stays(before, hierarchy, older.signatures[a], older.signatures[b])
  }

  prove every cell: List<Int> {
    if is_cell(axes, cell) {
      is_best(axes, overloads, cell, no_version, choices.choice(cell))
    }
  }
}

// Placing the type

spec fn groups_at(group_of: [Int], types: [TypeId]) -> [Size] {
  opaque

  claim result.size == types.size
  claim every at, id in types {
    if group_of.get(Int(id)) is some(group) and 0 <= group < 1 << 32 { result[at] == group }
  }

  types.map(id => if group_of.get(Int(id)) is some(group) and 0 <= group < 1 << 32 {
    Size(group)
  } else {
    Size(0)
  })
}

spec fn Axis.is_placed(self, map: GroupMap, parents: [TypeId], found: Size?) -> Bool {
  @groups.is_found(found, groups_at(map.groups(@column), parents))
}

pub spec fn DispatchTable.is_placed(
  self,
  map: GroupMap,
  parents: [TypeId],
  placement: Placement,
) -> Bool {
  opaque

  claim if result { placement.groups.size == @axes.size }

  placement.groups.size == @axes.size
    and every at, axis in @axes { axis.is_placed(map, parents, placement.groups[at]) }
}

pub proof fn placement_is_kept(
  choices: DispatchTable,
  before: GroupMap,
  map: GroupMap,
  parents: [TypeId],
  placement: Placement,
) {
  require choices.has_same_groups(map, before), choices.is_placed(before, parents, placement)
  require before.type_count <= map.type_count,
    every parent in parents { Int(parent) < before.type_count }
  claim choices.is_placed(map, parents, placement)

  prove every axis in choices.axes {
    groups_at(map.groups(axis.column), parents) == groups_at(before.groups(axis.column), parents)
  }
}

// In every position, the template is a parent whose group has all of the others' candidates. With
// no parents, its group has no candidates.
pub spec fn DispatchTable.follows(
  self,
  map: GroupMap,
  parents: [TypeId],
  template: TypeId,
) -> Bool {
  opaque

  claim if parents.size == 1 and parents[0] == template { result }

  if parents.is_empty() {
    return Int(template) < map.type_count
      and every axis in @axes { axis.groups.is_bare(map.group(Int(template), axis.column)) }
  }

  parents.has(template) and every axis in @axes {
    every parent in parents { axis.covers(map, template, parent) }
  }
}

spec fn adds_nothing(axes: [Axis], map: GroupMap, root: TypeId, parent: TypeId) -> Bool {
  every axis in axes {
    group = map.group(Int(parent), axis.column)
    group == map.group(Int(root), axis.column) or axis.groups.is_bare(group)
  }
}

spec fn Axis.covers(self, map: GroupMap, id: TypeId, other: TypeId) -> Bool {
  every version: Size {
    if @groups.has(map.group(Int(other), @column), version) {
      @groups.has(map.group(Int(id), @column), version)
    }
  }
}

proof fn root_adds_nothing(
  choices: DispatchTable,
  hierarchy: Hierarchy,
  map: GroupMap,
  parents: [TypeId],
  template: TypeId,
) {
  spec root = hierarchy.types[template].root

  require choices.is_right(hierarchy, map), parents.has(template), hierarchy.has(template)
  require every parent in parents {
    parent == template or adds_nothing(choices.axes, map, root, parent)
  }

  claim choices.follows(map, parents, template)

  overloads = choices.overloads(hierarchy)
  prove every position, axis in choices.axes { axis.covers(map, template, root) } by {
    group_of_known(axis, overloads, position, map, Int(template))
    group_of_known(axis, overloads, position, map, Int(root))
    prove every top in overloads.named(position) {
      if hierarchy.is_under(Int(root), Int(top)) { hierarchy.is_under(Int(template), Int(top)) }
    } by {
      under_is_transitive(hierarchy, Int(template), Int(root), Int(top))
    }
  }
}

pub proof fn root_follows_unnamed(
  choices: DispatchTable,
  hierarchy: Hierarchy,
  map: GroupMap,
  root: TypeId,
) {
  require choices.is_right(hierarchy, map), hierarchy.has(root)
  require hierarchy.types[root].parents.is_empty(), not any_names(choices.all_signatures(), root)

  claim choices.follows(map, [], root)

  prove every position, axis in choices.axes {
    axis.groups.is_bare(map.group(Int(root), axis.column))
  } by {
    group_of_known(axis, choices.overloads(hierarchy), position, map, Int(root))
  }
}

pub proof fn type_follows(
  choices: DispatchTable,
  map_before: GroupMap,
  hierarchy: Hierarchy,
  map: GroupMap,
  template: TypeId,
) {
  spec parents = newest_parents(hierarchy)
  spec id = map_before.type_count

  require choices.awaits_type(hierarchy, map), choices.follows(map_before, parents, template)
  require choices.has_same_groups(map, map_before),
    choices.has_columns(map_before),
    map.type_count == id + 1
  require every column: Column {
    if map_before.has(column) {
      map.group(id, column) == map_before.group(Int(template), column)
    }
  }

  claim choices.is_right(hierarchy, map)

  overloads = choices.overloads(hierarchy)
  unfold choices.awaits_type(hierarchy, map)
  prove every position, axis in choices.axes { axis.is_right(overloads, position, map) } by {
    axis_follows(axis, overloads, position, map, choices.axes.size, template)
  }
}

proof fn axis_follows(
  axis: Axis,
  overloads: Overloads,
  position: Size,
  map: GroupMap,
  arity: Int,
  template: TypeId,
) {
  spec parents = newest_parents(overloads.hierarchy)
  spec id = map.type_count - 1

  require axis.lacks_last(overloads, position, map),
    map.type_count == overloads.hierarchy.types.size
  require position < arity, are_signatures(overloads.signatures, arity, id)
  require Int(template) < id, every parent in parents { axis.covers(map, template, parent) }
  require parents.has(template)
    or (parents.is_empty() and axis.groups.is_bare(map.group(Int(template), axis.column)))
  require map.group(id, axis.column) == map.group(Int(template), axis.column)

  claim axis.is_right(overloads, position, map)

  all = map.groups(axis.column)
  parent_groups = groups_at(all, parents)
  late_type_joins(
    axis.groups,
    axis.groups,
    axis.groups,
    overloads.hierarchy,
    overloads.named(position),
    all[..id],
    parent_groups,
    Size(map.group(Int(template), axis.column)),
  )
}

spec fn Axis.is_closed(self, overloads: Overloads) -> Bool {
  every group in 0..@groups.count() { is_closed(@groups, overloads, group) }
}

spec fn DispatchTable.has_cells(self) -> Bool {
  every axis in @axes { axis.groups.count() > 0 }
}

proof fn types_need_cells(choices: DispatchTable, overloads: Overloads, map: GroupMap) {
  require every at, axis in choices.axes {
    axis.is_right(overloads, at, map) or axis.lacks_last(overloads, at, map)
  }

  claim if map.type_count > 1 { choices.has_cells() }
}

proof fn older_types_have_groups(
  axis: Axis,
  overloads: Overloads,
  position: Size,
  map: GroupMap,
  arity: Int,
) {
  spec id = map.type_count - 1
  spec parents = newest_parents(overloads.hierarchy)
  spec known = map.groups(axis.column)[..id]
  spec parent_groups = groups_at(map.groups(axis.column), parents)

  require axis.lacks_last(overloads, position, map),
    map.type_count == overloads.hierarchy.types.size
  require position < arity, are_signatures(overloads.signatures, arity, id)

  claim every top in overloads.named(position) { Int(top) < id }
  claim are_groups_of(parent_groups, parents, known)
    and every group in parent_groups { group < axis.groups.count() }
  claim axis.is_closed(overloads)

  only_versions(axis.groups, overloads.hierarchy, overloads.named(position), known)
  prove every version: Size {
    every other: Size {
      if overloads.beats(version, other) {
        every group in 0..axis.groups.count() {
          if axis.groups.has(group, version) { axis.groups.has(group, other) }
        }
      }
    }
  } by {
    beaten_is_brought(axis.groups, overloads, position, known, version, other)
  }
}

// Adding its group

// Neither a column nor a count of founders has any say in a choice.
proof fn choices_stay(before: DispatchTable, after: DispatchTable, overloads: Overloads) {
  require before.is_laid_out(),
    before.has_choices(overloads, no_version),
    overloads.signatures.size <= 1 << 56
  require identical(after.cells, before.cells), after.axes.size == before.axes.size
  require every at, axis in after.axes {
    axis.stride == before.axes[at].stride
      and axis.capacity == before.axes[at].capacity
      and axis.groups.count() == before.axes[at].groups.count()
      and axis.groups.keeps_sets(before.axes[at].groups)
  }

  claim after.is_laid_out() and after.has_choices(overloads, no_version)

  prove layout_of(after.axes) == layout_of(before.axes)
  prove every cell: List<Int> {
    if is_cell(after.axes, cell) {
      is_best(after.axes, overloads, cell, no_version, after.choice(cell))
    }
  } by {
    choice_is_best(before, overloads, no_version, cell)
    same_sets(before.axes, after.axes, cell)
  }
}

proof fn same_sets(before: [Axis], after: [Axis], cell: [Int]) {
  require before.size == cell.size, after.size == cell.size
  require every at, group in cell { after[at].groups.set(group) == before[at].groups.set(group) }
  claim every version: Size {
    accepts(after, cell, version) == accepts(before, cell, version)
  }
}

spec fn DispatchTable.can_add_group(self, overloads: Overloads, position: Size) -> Bool {
  position < @axes.size
    and @is_laid_out()
    and @has_choices(overloads, no_version)
    and overloads.signatures == @all_signatures()
    and @axes[position].is_closed(overloads)
}

spec fn DispatchTable.has_new_group(
  self,
  first: DispatchTable,
  overloads: Overloads,
  position: Size,
) -> Bool {
  position < @axes.size
    and @is_laid_out()
    and @has_versions_of(first)
    and @has_choices(overloads, no_version)
    and @differs_only_at(first, position)
    and @axes[position].column == first.axes[position].column
    and @axes[position].groups.has_new_group(first.axes[position].groups)
}

proof fn cell_was_copied(
  first: DispatchTable,
  roomy: DispatchTable,
  after: DispatchTable,
  overloads: Overloads,
  position: Size,
  source: Size?,
  cell: [Int],
) {
  spec groups = first.axes[position].groups

  require position < first.axes.size,
    after.differs_only_at(first, position),
    is_cell(after.axes, cell)
  require first.has_choices(overloads, no_version), overloads.signatures.size <= 1 << 56
  require after.axes[position].groups.has_new_group(groups),
    source is not some(group) or group < groups.count()
  require every version: Size {
    after.axes[position].groups.has(groups.count(), version)
      == (source is some(group) and groups.has(group, version))
  }

  require every other: List<Int> {
    if is_cell(first.axes, other) { roomy.choice(other) == first.choice(other) }
  }

  require after.choice(cell)
    == if cell[position] == groups.count() {
      roomy.choice_with(cell, position, source)
    } else {
      roomy.choice(cell)
    }

  claim is_best(after.axes, overloads, cell, no_version, after.choice(cell))

  if cell[position] < groups.count() {
    prove cell.with_item_at(position, cell[position]) == cell and is_cell(first.axes, cell)
    choice_inherited(first, after, overloads, no_version, cell, position, cell[position])
  } else {
    if source is some(group) {
      prove is_cell(first.axes, cell.with_item_at(position, group))
      choice_inherited(first, after, overloads, no_version, cell, position, group)
    }
  }
}
