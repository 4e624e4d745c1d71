// Why a table is right when it's new, and when it's rebuilt.
part of dispatch_table

spec fn Axis.is_blank(self, groups: Groups, map: GroupMap, is_last: Bool) -> Bool {
  identical(@groups, groups)
    and @capacity == groups.count()
    and @stride == (if is_last { 1 } else { groups.count() })
    and every id in 0..map.type_count { map.group(id, @column) == 0 }
}

proof fn one_group(groups: Groups, hierarchy: Hierarchy, group_of: [Int]) {
  require groups.are_right(hierarchy, [], group_of)
  claim groups.count() <= 1 and every group in group_of { group == 0 }
}

proof fn blank_is_right(
  choices: DispatchTable,
  hierarchy: Hierarchy,
  map: GroupMap,
  groups: Groups,
  group_of: [Int],
) {
  spec axes = choices.axes

  require groups.are_right(hierarchy, [], group_of),
    group_of.size == map.type_count,
    map.type_count == hierarchy.types.size
  require choices.version_count == 0, choices.signatures.is_empty(), are_apart(axes, map)
  require every at, axis in axes { axis.is_blank(groups, map, at == axes.size - 1) }
  require choices.cells.length() == if axes.size == 0 { 1 } else { groups.count() }
  require every at in 0..choices.cells.length() { choices.cells.version(at) == no_version }

  claim choices.is_right(hierarchy, map)

  overloads = choices.overloads(hierarchy)
  one_group(groups, hierarchy, group_of)

  prove choices.is_laid_out()

  prove every cell: List<Int> {
    if is_cell(axes, cell) {
      is_best(axes, overloads, cell, no_version, choices.choice(cell))
    }
  } by {
    cell_is_stored(choices, cell)
  }
}

spec fn are_groupings(groupings: [Grouping], overloads: Overloads) -> Bool {
  every position, grouping in groupings {
    grouping.group_of_type.size == overloads.hierarchy.types.size
      and grouping.groups.are_right(
        overloads.hierarchy,
        overloads.named(position),
        grouping.group_of_type,
      )
  }
}

spec fn are_beaten(overloads: Overloads, version: Int, set: [u64]) -> Bool {
  every other: Size { is_member(set, other) == overloads.beats(version, other) }
}

spec fn is_beaten_count(overloads: Overloads, version: Int, count: Int) -> Bool {
  any set: List<u64> {
    are_beaten(overloads, version, set) and count == member_count(set)
  }
}

// A version only beats earlier ones, and a group that has it has those too.
spec fn can_fill(axes: [Axis], overloads: Overloads, beaten_counts: [Int]) -> Bool {
  opaque

  beaten_counts.size == overloads.signatures.size
    and (every version, count in beaten_counts { is_beaten_count(overloads, version, count) })
    and every version: Size {
      every other: Size {
        if overloads.beats(version, other) { other <= version and brings(axes, version, other) }
      }
    }
}

spec fn brings(axes: [Axis], version: Int, other: Int) -> Bool {
  every axis in axes {
    every group in 0..axis.groups.count() {
      if axis.groups.has(group, version) { axis.groups.has(group, other) }
    }
  }
}

proof fn beaten_is_brought(
  groups: Groups,
  overloads: Overloads,
  position: Int,
  group_of: [Int],
  version: Size,
  other: Size,
) {
  require groups.are_right(overloads.hierarchy, overloads.named(position), group_of),
    overloads.beats(version, other),
    0 <= position < overloads.signatures[version].size
  claim every group in 0..groups.count() {
    if groups.has(group, version) { groups.has(group, other) }
  }

  named = overloads.named(position)
  candidates_are_right(groups, overloads.hierarchy, named, group_of)
  prove every id, group in group_of {
    if groups.has(group, version) { groups.has(group, other) }
  } by {
    under_is_transitive(overloads.hierarchy, id, Int(named[version]), Int(named[other]))
  }
}

proof fn ready_to_fill(
  choices: DispatchTable,
  overloads: Overloads,
  map: GroupMap,
  beaten_counts: [Int],
) {
  spec axes = choices.axes

  require choices.is_laid_out(),
    every at in 0..choices.cells.length() { choices.cells.version(at) == no_version }
  require are_sorted(overloads.signatures),
    every signature in overloads.signatures { signature.size == axes.size }
  require every position, axis in axes { axis.is_right(overloads, position, map) }
  require beaten_counts.size == overloads.signatures.size
  require every version, count in beaten_counts { is_beaten_count(overloads, version, count) }

  claim can_fill(axes, overloads, beaten_counts)
  claim every cell: List<Int> {
    if is_cell(axes, cell) { choices.choice(cell) == no_version }
  } by {
    cell_is_stored(choices, cell)
  }

  prove every version: Size {
    every other: Size {
      if overloads.beats(version, other) { other <= version and brings(axes, version, other) }
    }
  } by {
    prove every position, axis in axes {
      every group in 0..axis.groups.count() {
        if axis.groups.has(group, version) { axis.groups.has(group, other) }
      }
    } by {
      beaten_is_brought(axis.groups, overloads, position, map.groups(axis.column), version, other)
    }
  }
}

proof fn nothing_applies(
  choices: DispatchTable,
  overloads: Overloads,
  path: [Int],
  applicable: SparseSet,
) {
  spec axes = choices.axes

  require are_accepted(axes, overloads.signatures.size, path, applicable),
    every version: Size { not applicable.has(version) }

  claim every cell: List<Int> {
    if starts(cell, path) { is_best(axes, overloads, cell, no_version, no_version) }
  }
}

proof fn last_may_win(
  choices: DispatchTable,
  overloads: Overloads,
  cell: [Int],
  applicable: SparseSet,
  beaten_counts: [Int],
  last: Int,
) {
  spec axes = choices.axes

  require are_accepted(axes, overloads.signatures.size, cell, applicable),
    can_fill(axes, overloads, beaten_counts),
    is_path(axes, cell)
  require applicable.has(last),
    every version: Size {
      if applicable.has(version) { version <= last }
    }

  claim is_best(
    axes,
    overloads,
    cell,
    no_version,
    if beaten_counts.get(last) == applicable.size() { last } else { no_version },
  )

  unfold are_accepted(axes, overloads.signatures.size, cell, applicable)

  prove every set: List<u64> {
    if are_beaten(overloads, last, set) {
      (member_count(set) == applicable.size()) == wins(axes, overloads, cell, no_version, last)
    }
  } by {
    counted_subset(applicable, set)
  }
}

proof fn cell_repeated(
  before: DispatchTable,
  after: DispatchTable,
  overloads: Overloads,
  path: [Int],
  source: Int,
  group: Int,
  start: Int,
  applicable: SparseSet,
  cell: [Int],
) {
  spec axes = before.axes
  spec (older, newer) = (path + [source], path + [group])
  spec stride = axes[path.size].stride

  require before.is_reached(newer, path.size + 1, start, applicable),
    0 <= source < group,
    is_cell(axes, cell)
  require are_accepted(axes, before.version_count, older, applicable),
    overloads.signatures.size == before.version_count
  require before.is_filled_under(older, overloads, before)
  require after.has_only_new_cells(before),
    after.cells.has_run(before.cells, start - (group - source) * stride, start, stride)

  claim after.is_updated(before, overloads, cell, starts(cell, newer))

  cell_is_stored(before, cell)
  run_has_path(layout_of(axes), newer, cell, newer.size)
  if not starts(cell, newer) { return }

  original = cell.with_item_at(path.size, source)
  offset_moved(layout_of(axes), cell, path.size, source, cell.size)
  prove is_cell(axes, original)
    and starts(original, older)
    and after.choice(cell) == before.choice(original)
  prove every version in 0..before.version_count {
    accepts(axes, cell, version) == accepts(axes, original, version)
  } by {
    prove accepts(axes, newer, version) == accepts(axes, older, version)
  }

  same_best(
    axes,
    overloads,
    original,
    no_version,
    axes,
    overloads,
    cell,
    no_version,
    after.choice(cell),
  )
}
