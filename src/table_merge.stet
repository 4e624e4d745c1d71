// Gives a new type's group the candidates of another of its parents, in one pass over its cells.
//
// A group has every version that its candidates beat. So no version that only one of two groups has
// can be beaten by a candidate of the other, and where each brings such a version, they tie.
//
// The walks for a version or a rebuild follow a `path`, which has a group for each position so far.
// This one stays in the new group's cells, so one position's group is fixed from the start, and the
// walk may end before it reaches that position. A path couldn't name those cells, so it follows a
// `corner`. That's a whole cell: the path, with the new group in its own position and group 0 in
// the other later ones.
part of dispatch_table

// The last group in `position` is taking in the candidates of `source`.
type Merge {
  position: Size,
  source: Size,
  // The candidates that only the source has, and those that only the last group had.
  gained: VersionSet,
  own: VersionSet,
  // The groups whose cells may change, in each position.
  region: List<List<Size>>,
}

// Those of a merge's versions that the groups in the earlier positions accept.
type Contenders { gained: SparseSet, own: SparseSet }

fn DispatchTable.merge_group(
  edit self,
  position: Size,
  source: Size,
  overloads: ProofOnly<Overloads>,
) {
  proved require @can_merge(overloads, position, source) and @has_cells()

  claim @is_laid_out() and @has_versions_of(old self) and @has_choices(overloads, no_version)
  claim @has_united(old self, position, source)

  groups = @axes[position].groups
  last = groups.count() - 1
  if has_all(groups.candidates(last), groups.candidates(source)) { return }

  (gained, own) = (groups.difference(source, last), groups.difference(last, source))
  contenders = Contenders { gained: SparseSet.of(gained), own: SparseSet.of(own) }
  @axes[position].groups.add_candidates(last, source)
  region = merge_region(@axes, position, contenders.gained)
  merge = Merge { position, source, gained, own, region }

  spec united = self
  spec corner = first_corner(@axes, position)
  start = last * @axes[position].stride
  proof ready_to_merge(old self, self, overloads, merge, contenders)
  @merge_under(merge, 0, contenders, start, proof_only(corner), proof_only(old self), overloads)
  proof all_merged(old self, united, self, overloads, merge)
}

fn merge_region(axes: [Axis], position: Size, gained: SparseSet) -> List<List<Size>> {
  claim result.size == axes.size and is_merge_region(axes, position, gained, result)

  var region = List<List<Size>>()
  for at, axis in axes {
    region.push(
      if at == position {
        [Size(axis.groups.count() - 1)].list()
      } else {
        axis.groups.may_accept(gained)
      }
    )
  }

  region
}

// Updates the last group's cells that have the groups of `corner` in the earlier positions.
// `start` is the index of `corner`, which is the first of them. `first` is the table as it was.
fn DispatchTable.merge_under(
  edit self,
  merge: Merge,
  position: Size,
  contenders: Contenders,
  start: Int,
  corner: ProofOnly<List<Int>>,
  first: ProofOnly<DispatchTable>,
  overloads: ProofOnly<Overloads>,
) {
  proved require @is_merging(first, overloads, merge) and position <= merge.row_position(@arity())
  proved require merge.has_region(@axes)
  proved require is_corner(@axes, merge, corner, position, contenders, start)
  proved require @is_unmerged(first, merge, corner, position, 0)

  decreases @arity() - position

  claim terminates
  claim @has_only_new_cells(old self)
    and @has_merged(old self, overloads, merge, corner, position, @axes[position].groups.count())

  if position == merge.row_position(@arity()) {
    return @merge_row(merge, position, contenders, start, corner, first, overloads)
  }

  (count, stride) = (@axes[position].groups.count(), @axes[position].stride)
  lowest = if position == merge.position { count - 1 } else { 0 }
  var narrowed = Contenders { gained: SparseSet.empty(), own: SparseSet.empty() }
  for done, group in merge.region[position] {
    invariant @has_only_new_cells(old self)
      and @has_merged(
        old self,
        overloads,
        merge,
        corner,
        position,
        end_of(merge.region[position], done),
      )

    proof groups_skipped(first, old self, self, overloads, merge, corner, position, done)
    spec (before, inner) = (self, corner.with_item_at(position, group))
    at = start + (group - lowest) * stride
    proof group_is_unmerged(
      first,
      old self,
      self,
      overloads,
      merge,
      corner,
      position,
      contenders,
      start,
      group,
    )
    groups = @axes[position].groups
    (candidates, blocks) = (groups.candidates(group), groups.blocks(group))
    narrowed.gained.set_to_shared_in(contenders.gained, candidates, blocks)
    if narrowed.gained.last() is none {
      proof nothing_gained(
        first,
        old self,
        self,
        overloads,
        merge,
        corner,
        position,
        contenders,
        group,
      )
      continue
    }

    narrowed.own.set_to_shared_in(contenders.own, candidates, blocks)
    proof corner_reached(@axes, merge, corner, position, contenders, start, group, narrowed)

    // allow(deep-input): there's one level for each argument, and a function has at most 255.
    @merge_under(merge, position + 1, narrowed, at, proof_only(inner), first, overloads)
    proof part_merged(old self, before, self, overloads, merge, corner, position, group)
  }

  proof groups_skipped(
    first,
    old self,
    self,
    overloads,
    merge,
    corner,
    position,
    merge.region[position].size,
  )
}

// The same for a single row of cells.
fn DispatchTable.merge_row(
  edit self,
  merge: Merge,
  position: Size,
  contenders: Contenders,
  start: Int,
  corner: ProofOnly<List<Int>>,
  first: ProofOnly<DispatchTable>,
  overloads: ProofOnly<Overloads>,
) {
  proved require @is_merging(first, overloads, merge) and position == merge.row_position(@arity())
  proved require merge.has_region(@axes)
  proved require is_corner(@axes, merge, corner, position, contenders, start)
  proved require @is_unmerged(first, merge, corner, position, 0)

  claim terminates
  claim @has_only_new_cells(old self)
    and @has_merged(old self, overloads, merge, corner, position, @axes[position].groups.count())

  (count, stride) = (@axes[position].groups.count(), @axes[position].stride)
  merged = @axes[merge.position]
  distance = (merged.groups.count() - 1 - merge.source) * merged.stride
  lowest = if position == merge.position { count - 1 } else { 0 }
  for done, group in merge.region[position] {
    // The row's cells are right up to the last group that was visited, and no others have changed.
    invariant @has_only_new_cells(old self)
      and @has_merged(
        old self,
        overloads,
        merge,
        corner,
        position,
        end_of(merge.region[position], done),
      )

    proof groups_skipped(first, old self, self, overloads, merge, corner, position, done)
    spec (before, inner) = (self, corner.with_item_at(position, group))
    at = start + (group - lowest) * stride
    proof group_is_unmerged(
      first,
      old self,
      self,
      overloads,
      merge,
      corner,
      position,
      contenders,
      start,
      group,
    )
    groups = @axes[position].groups
    (own, other) = (@cells.get(at), @cells.get(at - distance))
    choice = merge.choice(own, other, contenders, groups, group)
    proof choice_is_merged(first, self, overloads, merge, inner, position, contenders, choice)
    if choice != own { @put(at, choice, proof_only(inner)) }
    proof cell_merged(old self, before, self, overloads, merge, corner, position, group)
  }

  proof groups_skipped(
    first,
    old self,
    self,
    overloads,
    merge,
    corner,
    position,
    merge.region[position].size,
  )
}

// The last position in which the merged cells differ.
fn Merge.row_position(self, arity: Size) -> Int {
  if @position == arity - 1 and arity > 1 { arity - 2 } else { arity - 1 }
}

// Returns a cell's choice, given the one that it had and the source's. The sets are only read where
// just one of those is none.
inline fn Merge.choice(
  self,
  own: u32?,
  other: u32?,
  contenders: Contenders,
  groups: Groups,
  group: Size,
) -> u32? {
  claim number_of(result)
    == @outcome(number_of(own), number_of(other), contenders, groups.set(group))

  if own == other or not brings_any(other, @gained, contenders.gained, groups, group) { return own }
  if brings_any(own, @own, contenders.own, groups, group) { none } else { other }
}

// Whether any of the versions that only one side has applies in a cell where it has this choice.
inline fn brings_any(
  choice: u32?,
  versions: VersionSet,
  contenders: SparseSet,
  groups: Groups,
  group: Size,
) -> Bool {
  claim result == is_brought(number_of(choice), versions, contenders, groups.set(group))

  if choice is some(version) {
    has_version(versions.words, version)
  } else if contenders.is_wide() {
    contenders.shares_any_in(groups.candidates(group), groups.blocks(group))
  } else {
    contenders.shares_any(groups.candidates(group))
  }
}
