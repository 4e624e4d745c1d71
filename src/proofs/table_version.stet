// Why a table stays right when it takes one version.
part of dispatch_table

// A choice depends only on which versions compete, and which of those beat which.
proof fn same_best(
  axes: [Axis],
  overloads: Overloads,
  cell: [Int],
  absent: Int,
  new_axes: [Axis],
  new_overloads: Overloads,
  new_cell: [Int],
  new_absent: Int,
  chosen: Int,
) {
  require is_best(axes, overloads, cell, absent, chosen), overloads.signatures.size <= 1 << 56
  require every version: Size {
    competes(new_axes, new_overloads, new_cell, new_absent, version)
      == competes(axes, overloads, cell, absent, version)
  }

  require every a in 0..overloads.signatures.size {
    every b in 0..overloads.signatures.size { new_overloads.beats(a, b) == overloads.beats(a, b) }
  }

  claim is_best(new_axes, new_overloads, new_cell, new_absent, chosen)
}

proof fn signature_added(
  before: DispatchTable,
  after: DispatchTable,
  hierarchy: Hierarchy,
  map: GroupMap,
  signature: [TypeId],
) {
  spec overloads = Overloads { hierarchy, signatures: before.all_signatures() + [signature] }
  spec axes = before.axes

  require before.is_right(hierarchy, map), is_call(signature, axes.size, map.type_count)
  require every other in before.all_signatures() { other != signature }
  require identical(after.axes, axes), after.version_count == before.version_count + 1
  require after.signatures == before.signatures + signature,
    after.cells.length() == before.cells.length()
  require every at in 0..after.cells.length() {
    after.cells.version(at) == before.cells.version(at)
  }

  claim after.all_signatures() == overloads.signatures and after.has_signatures(map.type_count)
  claim after.is_laid_out()
    and after.has_columns(map)
    and after.has_choices(overloads, before.version_count)

  prove after.all_signatures() == overloads.signatures
    and after.signatures.size == after.version_count * axes.size

  prove every cell: List<Int> {
    if is_cell(axes, cell) {
      is_best(axes, overloads, cell, before.version_count, after.choice(cell))
    }
  } by {
    cell_is_stored(before, cell)
    same_best(
      axes,
      before.overloads(hierarchy),
      cell,
      no_version,
      axes,
      overloads,
      cell,
      before.version_count,
      before.choice(cell),
    )
  }
}

// Splitting the groups

spec fn last_cut(overloads: Overloads, position: Int, group_of: [Int]) -> Cut {
  Cut {
    hierarchy: overloads.hierarchy,
    group_of,
    top: Int(overloads.named(position).last() else TypeId(0)),
  }
}

inline spec fn Axis.can_split(
  self,
  overloads: Overloads,
  position: Int,
  group_of: [Int],
  split: Split,
) -> Bool {
  awaits_split(@groups, overloads, position, group_of, split)
}

// The groups are right without the last version, and the split is what that does to them.
spec fn awaits_split(
  groups: Groups,
  overloads: Overloads,
  position: Int,
  group_of: [Int],
  split: Split,
) -> Bool {
  opaque

  claim if result {
    split.fits(groups) and groups.version_count == overloads.signatures.size - 1
  }

  named = overloads.named(position)
  named.size > 0
    and groups.are_right(overloads.hierarchy, named[..named.size - 1], group_of)
    and split.is_right(groups, last_cut(overloads, position, group_of))
}

proof fn split_is_ready(
  choices: DispatchTable,
  hierarchy: Hierarchy,
  map: GroupMap,
  signature: [TypeId],
  position: Size,
  split: Split,
) {
  spec overloads = Overloads { hierarchy, signatures: choices.all_signatures() + [signature] }
  spec axis = choices.axes[position]

  require choices.is_right(hierarchy, map), position < choices.axes.size, position < signature.size
  require split.is_right(axis.groups, Cut {
    hierarchy,
    group_of: map.groups(axis.column),
    top: Int(signature[position]),
  })

  claim axis.can_split(overloads, position, map.groups(axis.column), split)

  prove axis.is_right(choices.overloads(hierarchy), position, map)
}

spec fn are_accepting(groups: Groups, listed: [Size], version: Int) -> Bool {
  opaque

  every group: Size {
    listed.has(group) == (group < groups.count() and groups.has(group, version))
  }
}

proof fn groups_were_split(
  before: Groups,
  after: Groups,
  overloads: Overloads,
  position: Int,
  group_of: [Int],
  split: Split,
) {
  spec cut = last_cut(overloads, position, group_of)
  spec regrouped = cut.regrouped(before.count(), split.sources)
  spec named = overloads.named(position)

  require awaits_split(before, overloads, position, group_of, split), after.is_split(before, split)

  claim after.are_right(overloads.hierarchy, named, regrouped)
    and are_moves(split.moves, group_of, regrouped)
  claim are_accepting(after, split.accepting, named.size - 1)

  split_is_right(before, after, split, cut, named[..named.size - 1], named[named.size - 1])
  only_versions(before, overloads.hierarchy, named[..named.size - 1], group_of)
}

// It would be a cell, if this position had `count` groups.
spec fn will_be_cell(axes: [Axis], cell: [Int], position: Int, count: Int) -> Bool {
  cell.size == axes.size and every at, group in cell {
    0 <= group < if at == position { count } else { axes[at].groups.count() }
  }
}

// The first `done` of the split's new groups have the choices of their sources.
spec fn DispatchTable.has_slabs(
  self,
  first: DispatchTable,
  position: Size,
  split: Split,
  done: Int,
) -> Bool {
  opaque

  require position < first.axes.size

  count = first.axes[position].groups.count()
  every cell: List<Int> {
    if will_be_cell(first.axes, cell, position, count + done) {
      @choice(cell)
        == first.choice(cell.with_item_at(position, split.origin(count, cell[position])))
    }
  }
}

// A cell can take its choice from an older one that has the same versions, apart from `absent`.
proof fn choice_inherited(
  before: DispatchTable,
  after: DispatchTable,
  overloads: Overloads,
  absent: Int,
  cell: [Int],
  position: Size,
  group: Int,
) {
  spec original = cell.with_item_at(position, group)

  require after.differs_only_at(before, position), is_cell(after.axes, cell), position < cell.size
  require before.has_choices(overloads, absent),
    0 <= group < before.axes[position].groups.count(),
    overloads.signatures.size <= 1 << 56
  require every version: Size {
    version == absent
      or after.axes[position].groups.has(cell[position], version)
        == before.axes[position].groups.has(group, version)
  }

  claim is_best(after.axes, overloads, cell, absent, before.choice(original))

  choice_is_best(before, overloads, absent, original)
  prove every version: Size {
    if version != absent {
      accepts(after.axes, cell, version) == accepts(before.axes, original, version)
    }
  }
}

proof fn cell_was_split(
  first: DispatchTable,
  copied: DispatchTable,
  after: DispatchTable,
  overloads: Overloads,
  position: Size,
  split: Split,
  cell: [Int],
) {
  spec groups = first.axes[position].groups

  require position < first.axes.size, after.differs_only_at(first, position), split.fits(groups)
  require after.axes[position].groups.is_split(groups, split),
    groups.version_count == overloads.signatures.size - 1
  require first.has_choices(overloads, groups.version_count),
    copied.has_slabs(first, position, split, split.sources.size)
  require is_cell(after.axes, cell)

  claim is_best(after.axes, overloads, cell, groups.version_count, copied.choice(cell))

  choice_inherited(
    first,
    after,
    overloads,
    groups.version_count,
    cell,
    position,
    split.origin(groups.count(), cell[position]),
  )
}

// Admitting the version to its cells

// The cell of a version's own signature accepts just the versions that it beats.
inline spec fn DispatchTable.knows_order(self, overloads: Overloads, map: GroupMap) -> Bool {
  overloads.signatures == @all_signatures() and show_order(@axes, overloads, map)
}

spec fn show_order(axes: [Axis], overloads: Overloads, map: GroupMap) -> Bool {
  opaque

  every version, signature in overloads.signatures {
    every other in 0..overloads.signatures.size {
      accepts(axes, cell_of(axes, map, signature), other) == overloads.beats(version, other)
    }
  }
}

proof fn order_is_shown(axes: [Axis], overloads: Overloads, map: GroupMap) {
  require are_signatures(overloads.signatures, axes.size, map.type_count),
    overloads.signatures.size <= 1 << 56
  require every position, axis in axes { axis.is_right(overloads, position, map) }

  claim show_order(axes, overloads, map)

  prove every version, signature in overloads.signatures {
    every other in 0..overloads.signatures.size {
      accepts(axes, cell_of(axes, map, signature), other) == overloads.beats(version, other)
    }
  } by {
    cell_of_call(axes, overloads, map, signature)
  }
}

spec fn is_region(axes: [Axis], region: [List<Size>]) -> Bool {
  region.size == axes.size and every position, groups in region {
    every group in groups { group < axes[position].groups.count() }
  }
}

spec fn is_among(groups: [Size], count: Int, group: Int) -> Bool {
  any at, other in groups { at < count and other == group }
}

spec fn is_in_region(region: [List<Size>], cell: [Int], start: Int) -> Bool {
  opaque

  claim if start >= region.size { result }

  every position, groups in region {
    position < start or is_among(groups, groups.size, cell.get(position) else -1)
  }
}

spec fn awaits(axes: [Axis], overloads: Overloads, cell: [Int], version: Int, chosen: Int) -> Bool {
  accepts(axes, cell, version)
    and (is_best(axes, overloads, cell, version, chosen)
      or is_best(axes, overloads, cell, no_version, chosen))
}

// The region's cells accept the version. Each is right without it, or has been updated.
spec fn DispatchTable.awaits_version(
  self,
  overloads: Overloads,
  version: Int,
  region: [List<Size>],
) -> Bool {
  opaque

  every cell: List<Int> {
    if is_cell(@axes, cell) and is_in_region(region, cell, 0) {
      awaits(@axes, overloads, cell, version, @choice(cell))
    }
  }
}

spec fn Admission.is_for(self, overloads: Overloads) -> Bool {
  @version < overloads.signatures.size and are_beaten(overloads, @version, @beaten)
}

spec fn DispatchTable.can_admit(
  self,
  map: GroupMap,
  admission: Admission,
  overloads: Overloads,
) -> Bool {
  @knows_order(overloads, map)
    and admission.is_for(overloads)
    and is_region(@axes, admission.region)
    and @awaits_version(overloads, admission.version, admission.region)
}

spec fn follows(path: [Int], region: [List<Size>]) -> Bool {
  path.size <= region.size
    and every position, group in path { is_among(region[position], region[position].size, group) }
}

spec fn DispatchTable.is_updated(
  self,
  before: DispatchTable,
  overloads: Overloads,
  cell: [Int],
  is_visited: Bool,
) -> Bool {
  if is_visited {
    is_best(@axes, overloads, cell, no_version, @choice(cell))
  } else {
    @choice(cell) == before.choice(cell)
  }
}

// The region's cells that start with the path are right, and the others are as they were.
spec fn DispatchTable.has_admitted(
  self,
  before: DispatchTable,
  overloads: Overloads,
  region: [List<Size>],
  path: [Int],
) -> Bool {
  opaque

  every cell: List<Int> {
    if is_cell(@axes, cell) {
      @is_updated(
        before,
        overloads,
        cell,
        starts(cell, path) and is_in_region(region, cell, path.size),
      )
    }
  }
}

// The same, for just the first `done` of the groups that can come next.
spec fn DispatchTable.is_admitting(
  self,
  before: DispatchTable,
  overloads: Overloads,
  region: [List<Size>],
  path: [Int],
  done: Int,
) -> Bool {
  opaque

  every cell: List<Int> {
    if is_cell(@axes, cell) {
      @is_updated(before, overloads, cell, is_visited(region, path, done, cell))
    }
  }
}

spec fn is_visited(region: [List<Size>], path: [Int], done: Int, cell: [Int]) -> Bool {
  path.size < min(region.size, cell.size)
    and starts(cell, path)
    and is_among(region[path.size], done, cell[path.size])
    and is_in_region(region, cell, path.size + 1)
}

proof fn groups_admitted(
  first: DispatchTable,
  after: DispatchTable,
  overloads: Overloads,
  region: [List<Size>],
  path: [Int],
) {
  require region.size == after.axes.size,
    path.size < region.size,
    after.is_admitting(first, overloads, region, path, region[path.size].size)
  claim after.has_admitted(first, overloads, region, path)
}

// What a cell's choice becomes when the version joins in.
spec fn admitted(
  axes: [Axis],
  overloads: Overloads,
  cell: [Int],
  version: Int,
  chosen: Int,
) -> Int {
  if chosen == no_version {
    return if wins(axes, overloads, cell, no_version, version) { version } else { no_version }
  }

  if overloads.beats(version, chosen) {
    version
  } else if overloads.beats(chosen, version) {
    chosen
  } else {
    no_version
  }
}

proof fn admitted_is_best(
  axes: [Axis],
  overloads: Overloads,
  cell: [Int],
  version: Size,
  chosen: Int,
) {
  require awaits(axes, overloads, cell, version, chosen),
    version < overloads.signatures.size <= 1 << 56
  claim is_best(axes, overloads, cell, no_version, admitted(axes, overloads, cell, version, chosen))
  claim chosen < overloads.signatures.size

  prove every other: Size {
    if overloads.beats(version, chosen) and overloads.beats(chosen, other) {
      overloads.beats(version, other)
    }
  } by {
    beats_is_transitive(overloads, version, chosen, other)
  }
}

// Ties what `admit_row` reads about one cell to the rule for its new choice.
proof fn cell_awaits(
  choices: DispatchTable,
  map: GroupMap,
  admission: Admission,
  overloads: Overloads,
  path: [Int],
  start: Int,
  applicable: SparseSet,
  at: Size,
) {
  spec axes = choices.axes
  spec version = admission.version
  spec group = Int(admission.region[path.size][at])
  spec cell = path + [group]
  spec chosen = choices.choice(cell)

  require choices.is_reached(path, axes.size - 1, start, applicable),
    choices.can_admit(map, admission, overloads)
  require follows(path, admission.region), at < admission.region[path.size].size

  claim is_cell(axes, cell) and layout_of(axes).offset(cell, cell.size) == start + group
  claim is_best(axes, overloads, cell, no_version, admitted(axes, overloads, cell, version, chosen))
  claim chosen < choices.version_count
  claim if chosen != no_version {
    accepts(axes, cell_of(axes, map, overloads.signatures[chosen]), version)
      == overloads.beats(chosen, version)
  }

  claim wins(axes, overloads, cell, no_version, version) == every other: Size {
    if applicable.has(other) and axes[path.size].groups.has(group, other) {
      is_member(admission.beaten, other)
    }
  }

  stride_is_span(layout_of(axes), path.size)

  admitted_is_best(axes, overloads, cell, version, chosen)
}

proof fn region_accepts(axes: [Axis], region: [List<Size>], version: Int, cell: [Int]) {
  require region.size == axes.size,
    is_cell(axes, cell),
    every at, axis in axes { are_accepting(axis.groups, region[at], version) }
  claim is_in_region(region, cell, 0) == accepts(axes, cell, version)
}

proof fn ready_to_admit(
  choices: DispatchTable,
  overloads: Overloads,
  map: GroupMap,
  region: [List<Size>],
) {
  spec axes = choices.axes
  spec version = choices.version_count - 1

  require overloads.signatures == choices.all_signatures(), choices.has_signatures(map.type_count)
  require choices.has_choices(overloads, version), region.size == axes.size
  require every at, axis in axes {
    axis.is_right(overloads, at, map) and are_accepting(axis.groups, region[at], version)
  }

  claim choices.knows_order(overloads, map)
    and is_region(axes, region)
    and choices.awaits_version(overloads, version, region)

  order_is_shown(axes, overloads, map)
}

proof fn all_admitted(
  before: DispatchTable,
  after: DispatchTable,
  overloads: Overloads,
  version: Int,
  region: [List<Size>],
) {
  spec axes = before.axes

  require before.has_choices(overloads, version),
    identical(after.axes, axes),
    after.has_admitted(before, overloads, region, [])
  require region.size == axes.size,
    every at, axis in axes { are_accepting(axis.groups, region[at], version) }
  require overloads.signatures.size <= 1 << 56

  claim after.has_choices(overloads, no_version)

  prove every cell: List<Int> {
    if is_cell(axes, cell) {
      is_best(axes, overloads, cell, no_version, after.choice(cell))
    }
  } by {
    region_accepts(axes, region, version, cell)
  }
}
