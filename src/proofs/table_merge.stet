// Why the cells are right once a group has taken in another's candidates.
part of dispatch_table

// The group has every version that its candidates beat.
spec fn is_closed(groups: Groups, overloads: Overloads, group: Int) -> Bool {
  opaque

  every version: Size {
    if groups.has(group, version) {
      version < overloads.signatures.size and every other: Size {
        if overloads.beats(version, other) { groups.has(group, other) }
      }
    }
  }
}

spec fn DispatchTable.can_merge(self, overloads: Overloads, position: Size, source: Size) -> Bool {
  position < @axes.size
    and source < @axes[position].groups.count() - 1
    and overloads.signatures.size <= 1 << 56
    and @is_laid_out()
    and @has_choices(overloads, no_version)
    and is_closed(@axes[position].groups, overloads, source)
    and is_closed(@axes[position].groups, overloads, @axes[position].groups.count() - 1)
}

spec fn DispatchTable.has_united(self, first: DispatchTable, position: Size, source: Size) -> Bool {
  position < @axes.size
    and @differs_only_at(first, position)
    and @axes[position].column == first.axes[position].column
    and @axes[position].groups.has_united(
      first.axes[position].groups,
      first.axes[position].groups.count() - 1,
      source,
    )
}

// The groups have been united, whatever the cells hold.
spec fn DispatchTable.is_merging(
  self,
  first: DispatchTable,
  overloads: Overloads,
  merge: Merge,
) -> Bool {
  first.can_merge(overloads, merge.position, merge.source)
    and @has_united(first, merge.position, merge.source)
    and @is_laid_out()
    and layout_of(@axes) == layout_of(first.axes)
    and merge.is_of(first.axes[merge.position].groups)
}

spec fn Merge.is_of(self, groups: Groups) -> Bool {
  opaque

  last = groups.count() - 1
  every version: Size {
    is_member(@gained.words, version)
        == (groups.has(@source, version) and not groups.has(last, version))
      and is_member(@own.words, version)
        == (groups.has(last, version) and not groups.has(@source, version))
  }
}

// The walk over the cells

spec fn is_merge_region(
  axes: [Axis],
  position: Int,
  gained: SparseSet,
  region: [List<Size>],
) -> Bool {
  region.size <= axes.size and every at, listed in region {
    if at == position {
      listed.size == 1 and listed[0] == axes[at].groups.count() - 1
    } else {
      axes[at].groups.lists_accepting(listed, gained)
    }
  }
}

spec fn Merge.has_region(self, axes: [Axis]) -> Bool {
  opaque

  claim if result { @region.size == axes.size }

  @region.size == axes.size and every at, listed in @region {
    groups = axes[at].groups
    if at == @position {
      listed.size == 1 and listed[0] == groups.count() - 1
    } else {
      is_increasing(listed)
        and (every group in listed { group < groups.count() })
        and every group in 0..groups.count() {
          listed.has(group) or every version: Size {
            not (is_member(@gained.words, version) and groups.has(group, version))
          }
        }
    }
  }
}

spec fn end_of(groups: [Size], count: Int) -> Int {
  if groups.get(count - 1) is some(group) { group + 1 } else { 0 }
}

spec fn is_in_slab(axes: [Axis], merge: Merge, cell: [Int]) -> Bool {
  is_cell(axes, cell)
    and merge.position < axes.size
    and cell[merge.position] == axes[merge.position].groups.count() - 1
}

spec fn agree(a: [Int], b: [Int], end: Int) -> Bool {
  opaque

  claim if end == 0 { result }

  every position in 0..end { a.get(position) == b.get(position) }
}

spec fn passes(axes: [Axis], cell: [Int], end: Int, version: Int) -> Bool {
  opaque

  claim if end == 0 { result }

  every position in 0..min(end, min(cell.size, axes.size)) {
    axes[position].groups.has(cell[position], version)
  }
}

spec fn Contenders.are_for(self, axes: [Axis], merge: Merge, cell: [Int], end: Int) -> Bool {
  opaque

  every version: Size {
    @gained.has(version)
        == (is_member(merge.gained.words, version) and passes(axes, cell, end, version))
      and @own.has(version)
        == (is_member(merge.own.words, version) and passes(axes, cell, end, version))
  }
}

spec fn is_corner(
  axes: [Axis],
  merge: Merge,
  corner: [Int],
  position: Size,
  contenders: Contenders,
  start: Int,
) -> Bool {
  is_in_slab(axes, merge, corner)
    and (every later in position..corner.size { later == merge.position or corner[later] == 0 })
    and start == layout_of(axes).offset(corner, corner.size)
    and contenders.are_for(axes, merge, corner, position)
}

spec fn first_corner(axes: [Axis], position: Int) -> [Int] {
  opaque

  claim result.size == axes.size
  claim every at, axis in axes {
    result[at] == if at == position { axis.groups.count() - 1 } else { 0 }
  }

  range_list(0, axes.size).map(at => if at == position { axes[at].groups.count() - 1 } else { 0 })
}

// The other groups' cells are as they were at first. So are those at the corner, from group `done`
// on.
spec fn DispatchTable.is_unmerged(
  self,
  first: DispatchTable,
  merge: Merge,
  corner: [Int],
  position: Size,
  done: Int,
) -> Bool {
  opaque

  position < @axes.size and every cell: List<Int> {
    if is_cell(@axes, cell)
        and (not is_in_slab(@axes, merge, cell)
          or (agree(cell, corner, position) and cell[position] >= done)) {
      @choice(cell) == first.choice(cell)
    }
  }
}

// The cells at the corner are right up to group `done`, and the others are as they were before.
spec fn DispatchTable.has_merged(
  self,
  before: DispatchTable,
  overloads: Overloads,
  merge: Merge,
  corner: [Int],
  position: Size,
  done: Int,
) -> Bool {
  opaque

  position < @axes.size and every cell: List<Int> {
    if is_cell(@axes, cell) {
      @is_updated(
        before,
        overloads,
        cell,
        is_in_slab(@axes, merge, cell) and agree(cell, corner, position) and cell[position] < done,
      )
    }
  }
}

proof fn ready_to_merge(
  first: DispatchTable,
  united: DispatchTable,
  overloads: Overloads,
  merge: Merge,
  contenders: Contenders,
) {
  spec axes = united.axes
  spec corner = first_corner(axes, merge.position)
  spec axis = axes[merge.position]

  require united.is_merging(first, overloads, merge), identical(united.cells, first.cells)
  require every other in axes { other.groups.count() > 0 }
  require every version: Size {
    contenders.gained.has(version) == is_member(merge.gained.words, version)
      and contenders.own.has(version) == is_member(merge.own.words, version)
  }

  claim is_corner(axes, merge, corner, 0, contenders, (axis.groups.count() - 1) * axis.stride)
  claim united.is_unmerged(first, merge, corner, 0, 0)

  lone_offset(layout_of(axes), corner, merge.position, corner.size)
}

proof fn group_is_unmerged(
  first: DispatchTable,
  entered: DispatchTable,
  now: DispatchTable,
  overloads: Overloads,
  merge: Merge,
  corner: [Int],
  position: Size,
  contenders: Contenders,
  start: Int,
  group: Size,
) {
  spec axes = now.axes
  spec inner = corner.with_item_at(position, group)
  spec at = start + (group - corner[position]) * axes[position].stride
  spec merged = axes[merge.position]

  require identical(axes, entered.axes),
    position < axes.size,
    is_corner(axes, merge, corner, position, contenders, start)
  require corner[position] <= group < axes[position].groups.count()
  require entered.is_unmerged(first, merge, corner, position, 0)
  require now.has_merged(entered, overloads, merge, corner, position, group)
  require merge.source < merged.groups.count() - 1

  claim is_in_slab(axes, merge, inner) and contenders.are_for(axes, merge, inner, position)
  claim at == layout_of(axes).offset(inner, inner.size)
  claim now.is_unmerged(first, merge, corner, position, group)
  claim now.cells.version(at) == first.choice(inner)
  claim now.cells.version(at - (merged.groups.count() - 1 - merge.source) * merged.stride)
    == first.choice(inner.with_item_at(merge.position, merge.source))
  claim if position + 1 < axes.size { now.is_unmerged(first, merge, inner, position + 1, 0) }

  other = inner.with_item_at(merge.position, merge.source)
  offset_moved(layout_of(axes), corner, position, group, corner.size)
  agreement_extends(corner, position, group)
  prove is_cell(axes, inner) and is_cell(axes, other) and agree(inner, corner, position)
  prove now.is_unmerged(first, merge, corner, position, group)
  prove now.choice(inner) == first.choice(inner) and now.choice(other) == first.choice(other)
}

proof fn agreement_extends(corner: [Int], position: Size, group: Int) {
  require position < corner.size
  claim every cell: List<Int> {
    if cell.size == corner.size {
      agree(cell, corner.with_item_at(position, group), position + 1)
        == (agree(cell, corner, position) and cell[position] == group)
    }
  }
}

proof fn corner_reached(
  axes: [Axis],
  merge: Merge,
  corner: [Int],
  position: Size,
  contenders: Contenders,
  start: Int,
  group: Size,
  narrowed: Contenders,
) {
  spec inner = corner.with_item_at(position, group)

  require position < axes.size, is_corner(axes, merge, corner, position, contenders, start)
  require every version: Size {
    narrowed.gained.has(version)
        == (contenders.gained.has(version) and axes[position].groups.has(group, version))
      and narrowed.own.has(version)
        == (contenders.own.has(version) and axes[position].groups.has(group, version))
  }

  claim narrowed.are_for(axes, merge, inner, position + 1)
}

proof fn part_merged(
  entered: DispatchTable,
  before: DispatchTable,
  after: DispatchTable,
  overloads: Overloads,
  merge: Merge,
  corner: [Int],
  position: Size,
  group: Size,
) {
  spec axes = after.axes

  require identical(axes, before.axes), position + 1 < axes.size, corner.size == axes.size
  require before.has_merged(entered, overloads, merge, corner, position, group)
  require after.has_merged(
    before,
    overloads,
    merge,
    corner.with_item_at(position, group),
    position + 1,
    axes[position + 1].groups.count(),
  )

  claim after.has_merged(entered, overloads, merge, corner, position, group + 1)
}

proof fn cell_merged(
  entered: DispatchTable,
  before: DispatchTable,
  after: DispatchTable,
  overloads: Overloads,
  merge: Merge,
  corner: [Int],
  position: Size,
  group: Size,
) {
  spec axes = after.axes
  spec inner = corner.with_item_at(position, group)

  require identical(axes, before.axes),
    position == merge.row_position(axes.size),
    corner.size == axes.size
  require before.has_merged(entered, overloads, merge, corner, position, group)
  require is_in_slab(axes, merge, inner),
    is_best(axes, overloads, inner, no_version, after.choice(inner))
  require every cell: List<Int> {
    if is_cell(axes, cell) and cell != inner { after.choice(cell) == before.choice(cell) }
  }

  claim after.has_merged(entered, overloads, merge, corner, position, group + 1)
}

proof fn nothing_gained(
  first: DispatchTable,
  entered: DispatchTable,
  now: DispatchTable,
  overloads: Overloads,
  merge: Merge,
  corner: [Int],
  position: Size,
  contenders: Contenders,
  group: Size,
) {
  spec axes = now.axes

  require now.is_merging(first, overloads, merge), position < axes.size, corner.size == axes.size
  require now.has_merged(entered, overloads, merge, corner, position, group)
  require now.is_unmerged(first, merge, corner, position, group)
  require contenders.are_for(axes, merge, corner, position)
  require every version: Size {
    not (contenders.gained.has(version) and axes[position].groups.has(group, version))
  }

  claim now.has_merged(entered, overloads, merge, corner, position, group + 1)

  prove every cell: List<Int> {
    if is_in_slab(axes, merge, cell) and agree(cell, corner, position) and cell[position] == group {
      is_best(axes, overloads, cell, no_version, now.choice(cell))
    }
  } by {
    prove every version: Size {
      if accepts(axes, cell, version) {
        passes(axes, corner, position, version) and axes[position].groups.has(group, version)
      }
    }

    prove not any_eligible(axes, cell, merge.gained)
    merged_choice(first, now, overloads, merge, cell)
  }
}

proof fn groups_skipped(
  first: DispatchTable,
  entered: DispatchTable,
  now: DispatchTable,
  overloads: Overloads,
  merge: Merge,
  corner: [Int],
  position: Size,
  done: Size,
) {
  spec axes = now.axes
  spec listed = merge.region[position]
  spec end = listed.get(done) else axes[position].groups.count()

  require now.is_merging(first, overloads, merge),
    merge.has_region(axes),
    identical(entered.axes, axes)
  require position < axes.size, is_in_slab(axes, merge, corner), done <= listed.size
  require entered.is_unmerged(first, merge, corner, position, 0)
  require now.has_merged(entered, overloads, merge, corner, position, end_of(listed, done))

  claim now.has_merged(entered, overloads, merge, corner, position, end)
  claim if done < listed.size {
    end < axes[position].groups.count() and (position != merge.position or end == corner[position])
  }

  unfold merge.has_region(axes)
  prove every cell: List<Int> {
    if is_in_slab(axes, merge, cell)
        and agree(cell, corner, position)
        and end_of(listed, done) <= cell[position] < end {
      is_best(axes, overloads, cell, no_version, now.choice(cell))
    }
  } by {
    merged_choice(first, now, overloads, merge, cell)
  }
}

proof fn all_merged(
  first: DispatchTable,
  united: DispatchTable,
  after: DispatchTable,
  overloads: Overloads,
  merge: Merge,
) {
  spec axes = united.axes

  require united.is_merging(first, overloads, merge),
    identical(united.cells, first.cells),
    identical(after.axes, axes)
  require after.has_merged(
    united,
    overloads,
    merge,
    first_corner(axes, merge.position),
    0,
    axes[0].groups.count(),
  )

  claim after.has_choices(overloads, no_version)

  prove every cell: List<Int> {
    if is_cell(axes, cell) {
      is_best(axes, overloads, cell, no_version, after.choice(cell))
    }
  } by {
    if not is_in_slab(axes, merge, cell) {
      choice_is_best(first, overloads, no_version, cell)
      same_sets(first.axes, axes, cell)
    }
  }
}

// One cell's choice

spec fn is_brought(
  choice: Int,
  versions: VersionSet,
  contenders: SparseSet,
  candidates: [u64],
) -> Bool {
  if choice == no_version {
    contenders.meets(candidates)
  } else {
    is_member(versions.words, choice)
  }
}

spec fn Merge.outcome(
  self,
  own: Int,
  other: Int,
  contenders: Contenders,
  candidates: [u64],
) -> Int {
  if own == other or not is_brought(other, @gained, contenders.gained, candidates) { return own }
  if is_brought(own, @own, contenders.own, candidates) { no_version } else { other }
}

spec fn any_eligible(axes: [Axis], cell: [Int], versions: VersionSet) -> Bool {
  opaque

  any version: Size {
    is_member(versions.words, version) and accepts(axes, cell, version)
  }
}

proof fn merged_choice(
  first: DispatchTable,
  now: DispatchTable,
  overloads: Overloads,
  merge: Merge,
  cell: [Int],
) {
  spec axes = now.axes
  spec source = cell.with_item_at(merge.position, merge.source)
  spec (own, other) = (first.choice(cell), first.choice(source))
  spec gains = any_eligible(axes, cell, merge.gained)
  spec keeps = any_eligible(axes, cell, merge.own)

  require now.is_merging(first, overloads, merge), is_in_slab(axes, merge, cell)

  claim other == no_version or gains == is_member(merge.gained.words, other)
  claim own == no_version or keeps == is_member(merge.own.words, own)
  claim own != other or not is_member(merge.gained.words, other)
  claim gains or is_best(axes, overloads, cell, no_version, own)
  claim keeps or is_best(axes, overloads, cell, no_version, other)
  claim if gains and keeps { is_best(axes, overloads, cell, no_version, no_version) }

  groups = first.axes[merge.position].groups
  last = groups.count() - 1
  choice_is_best(first, overloads, no_version, cell)
  choice_is_best(first, overloads, no_version, source)
  prove every version: Size {
    accepts(first.axes, cell, version)
      == (accepts(axes, cell, version) and groups.has(last, version))
  }

  prove every version: Size {
    accepts(first.axes, source, version)
      == (accepts(axes, cell, version) and groups.has(merge.source, version))
  }

  prove every version: Size {
    if accepts(axes, cell, version) {
      groups.has(last, version) or groups.has(merge.source, version)
    }
  }
}

proof fn choice_is_merged(
  first: DispatchTable,
  now: DispatchTable,
  overloads: Overloads,
  merge: Merge,
  cell: [Int],
  position: Size,
  contenders: Contenders,
  choice: u32?,
) {
  spec axes = now.axes
  spec candidates = axes[position].groups.set(cell[position])

  require now.is_merging(first, overloads, merge), is_in_slab(axes, merge, cell)
  require position == merge.row_position(axes.size), contenders.are_for(axes, merge, cell, position)
  require number_of(choice) == merge.outcome(
    first.choice(cell),
    first.choice(cell.with_item_at(merge.position, merge.source)),
    contenders,
    candidates,
  )

  claim is_best(axes, overloads, cell, no_version, number_of(choice))

  merged_choice(first, now, overloads, merge, cell)
  prove every version: Size {
    if is_member(merge.gained.words, version) or is_member(merge.own.words, version) {
      accepts(axes, cell, version)
        == (passes(axes, cell, position, version) and is_member(candidates, version))
    }
  }
}
