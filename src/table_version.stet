// Updates a table in place for one new version.
part of dispatch_table

// Adds a version that the table doesn't have, with the next number, or fails and changes nothing.
pub fn DispatchTable.add_version(
  edit self,
  hierarchy: Hierarchy,
  edit map: GroupMap,
  signature: [TypeId],
  max_cells: CellLimit = most_cells,
) {
  proved require @is_right(hierarchy, map) and is_call(signature, @arity(), map.type_count)
  proved require every other in @all_signatures() { other != signature }

  claim fails
    == (Overloads { hierarchy, signatures: (old self).all_signatures() + [signature] }.cell_count(
      signature.size
    ) > max_cells)
  claim if fails { identical(self, old self) and identical(map, old map) }
  claim if succeeds {
    @is_right(hierarchy, map) and @all_signatures() == (old self).all_signatures() + [signature]
  }

  claim if succeeds { @spares_others(map, old self, old map) }

  spec overloads = Overloads { hierarchy, signatures: @all_signatures() + [signature] }
  splits = @splits(hierarchy, map, signature)
  counts = List.filled_by(@arity(), at => Size(@axes[at].groups.count() + splits[at].sources.size))
  proof splits_are_counted(self, overloads, map, splits, counts)
  if not fits(counts, max_cells) { fail TooManyCells {} }

  version = @version_count
  @version_count += 1
  @signatures.extend(signature)
  @cells.make_room(@version_count)
  proof signature_added(old self, self, hierarchy, map, signature)

  spec counted = self
  @split_axes(edit map, splits, proof_only(overloads))
  spec split = self
  region = splits.map(each => copy each.accepting)
  proof ready_to_admit(self, overloads, map, region)
  @admit(map, version, region, proof_only(overloads))
  proof all_admitted(split, self, overloads, version, region)
  proof same_columns(split, self, map, counted, old map)
}

fn DispatchTable.splits(
  self,
  hierarchy: Hierarchy,
  map: GroupMap,
  signature: [TypeId],
) -> List<Split> {
  spec overloads = Overloads { hierarchy, signatures: @all_signatures() + [signature] }

  proved require @is_right(hierarchy, map) and signature.size == @arity()

  claim result.size == @arity()
  claim every position, split in result {
    @axes[position].can_split(overloads, position, map.groups(@axes[position].column), split)
  }

  var splits = List<Split>()
  for position, named in signature {
    split = @split(hierarchy, map, position, named)
    proof split_is_ready(self, hierarchy, map, signature, position, split)
    splits.push(split)
  }

  splits
}

fn DispatchTable.split(
  self,
  hierarchy: Hierarchy,
  map: GroupMap,
  position: Size,
  named: TypeId,
) -> Split {
  spec cut = Cut { hierarchy, group_of: map.groups(@axes[position].column), top: Int(named) }

  proved require @is_right(hierarchy, map) and position < @arity()

  claim result.is_right(@axes[position].groups, cut)

  axis = @axes[position]
  spec all_named = @overloads(hierarchy).named(position)

  // This saves visiting every type each time that a version names the root.
  for other in 0..@version_count {
    if @signatures[other * @arity() + position] == named {
      like = axis.groups.split_like(hierarchy, other)
      proof like_is_right(like, axis.groups, cut, all_named, other)
      return like
    }
  }

  axis.groups.split_by(hierarchy, named, map, axis.column)
}

// Splits the groups for the last version. Each new cell gets the choice of the one that it's from.
fn DispatchTable.split_axes(
  edit self,
  edit map: GroupMap,
  splits: [Split],
  overloads: ProofOnly<Overloads>,
) {
  spec version = overloads.signatures.size - 1

  proved require @is_laid_out()
    and @has_columns(map)
    and @has_choices(overloads, version)
    and splits.size == @arity()
  proved require every at, axis in @axes {
    axis.can_split(overloads, at, map.groups(axis.column), splits[at])
  }

  claim @is_laid_out() and @has_versions_of(old self) and @has_choices(overloads, version)
  claim @spares_others(map, old self, old map)
  claim every at, axis in @axes {
    axis.is_right(overloads, at, map) and are_accepting(axis.groups, splits[at].accepting, version)
  }

  for position, split in splits {
    invariant every at, axis in @axes {
      if at < position {
        axis.is_right(overloads, at, map)
          and are_accepting(axis.groups, splits[at].accepting, version)
      } else {
        axis.can_split(overloads, at, map.groups(axis.column), splits[at])
      }
    }

    spec (before, map_before) = (self, map)
    @split_axis(edit map, position, split, overloads)
    proof column_rewritten(old self, old map, before, map_before, self, map, position)
  }
}

fn DispatchTable.split_axis(
  edit self,
  edit map: GroupMap,
  position: Size,
  split: Split,
  overloads: ProofOnly<Overloads>,
) {
  spec version = overloads.signatures.size - 1
  spec first = (old @axes)[position]

  proved require @is_laid_out() and @has_choices(overloads, version) and position < @arity()
  proved require map.has(first.column)
    and first.can_split(overloads, position, map.groups(first.column), split)

  claim @is_laid_out() and @has_versions_of(old self) and @has_choices(overloads, version)
  claim @differs_only_at(old self, position)
    and map.has_rewritten(old map, first.column, @axes[position].column)
  claim @axes[position].is_right(overloads, position, map)
    and are_accepting(@axes[position].groups, split.accepting, version)

  @copy_sources(position, split)
  spec copied = self
  @axes[position].split(edit map, split, overloads, proof_only(position))
  prove layout_of(@axes) == layout_of(copied.axes)
  prove every cell: List<Int> {
    if is_cell(@axes, cell) { is_best(@axes, overloads, cell, version, @choice(cell)) }
  } by {
    cell_was_split(old self, copied, self, overloads, position, split, cell)
  }
}

fn DispatchTable.copy_sources(edit self, position: Size, split: Split) {
  proved require @is_laid_out() and position < @arity() and split.fits(@axes[position].groups)

  claim @is_laid_out() and @has_groups_of(old self) and @has_versions_of(old self)
  claim @axes[position].groups.count() + split.sources.size <= @axes[position].capacity
  claim @has_slabs(old self, position, split, split.sources.size)

  count = @axes[position].groups.count()
  @reserve_groups(position, count + split.sources.size)
  spec roomy = self
  for at, source in split.sources {
    invariant @has_only_new_cells(roomy) and @has_slabs(old self, position, split, at)

    @copy_slab(position, source, count + at)
  }
}

fn Axis.split(
  edit self,
  edit map: GroupMap,
  split: Split,
  overloads: ProofOnly<Overloads>,
  position: ProofOnly<Size>,
) {
  proved require map.has(@column) and @can_split(overloads, position, map.groups(@column), split)

  claim @stride == old @stride
    and @capacity == old @capacity
    and @groups.is_split(old @groups, split)
  claim map.has_rewritten(old map, old @column, @column)
  claim @is_right(overloads, position, map)
    and are_accepting(@groups, split.accepting, overloads.signatures.size - 1)

  spec before = map.groups(@column)
  spec after = last_cut(overloads, position, before).regrouped(@groups.count(), split.sources)
  @groups.add_version(split)
  proof groups_were_split(old @groups, @groups, overloads, position, before, split)

  map.make_room(edit @column, @groups.count())
  for at, (id, group) in split.moves {
    invariant every other in 0..map.type_count {
      map.group(other, @column) == after[other]
        or any later in at..split.moves.size { Int(split.moves[later].0) == other }
    }

    map.set(id, @column, group)
  }

  prove map.groups(@column) == after
}

// A version that has just begun to apply to some cells.
type Admission {
  version: Size,
  // The versions that it's at least as specific as.
  beaten: Versions,
  // Those cells' groups, in each position.
  region: [List<Size>],
}

// Updates the cells that a version has just begun to apply to, given their groups in each position.
fn DispatchTable.admit(
  edit self,
  map: GroupMap,
  version: Size,
  region: [List<Size>],
  overloads: ProofOnly<Overloads>,
) {
  proved require @is_laid_out() and @knows_order(overloads, map) and version < @version_count
  proved require is_region(@axes, region) and @awaits_version(overloads, version, region)

  claim @has_only_new_cells(old self)
  claim @has_admitted(old self, overloads, region, [])

  beaten = @applicable(map, @signature(version)).words
  admission = Admission { version, beaten, region }
  if @arity() == 0 {
    @put(0, u32(version), proof_only([]))
    return
  }

  @admit_under(map, admission, 0, SparseSet.full(@version_count), 0, proof_only([]), overloads)
}

// Updates the region's cells that have the groups of `path` in the earlier positions. They begin at
// `start`, and `applicable` has the versions that those groups accept.
fn DispatchTable.admit_under(
  edit self,
  map: GroupMap,
  admission: Admission,
  position: Size,
  applicable: SparseSet,
  start: Int,
  path: ProofOnly<List<Int>>,
  overloads: ProofOnly<Overloads>,
) {
  proved require @is_reached(path, position, start, applicable) and position < @arity()
  proved require @can_admit(map, admission, overloads) and follows(path, admission.region)
  decreases @arity() - position

  claim terminates
  claim @has_only_new_cells(old self) and @has_admitted(old self, overloads, admission.region, path)

  if position == @arity() - 1 {
    return @admit_row(map, admission, applicable, start, path, overloads)
  }

  var narrowed = SparseSet.empty()
  for at, group in admission.region[position] {
    // The cells under the earlier groups have admitted the version, and no others have changed.
    invariant @has_only_new_cells(old self)
      and @is_admitting(old self, overloads, admission.region, path, at)
    invariant @awaits_version(overloads, admission.version, admission.region)

    narrowed.set_to_shared(applicable, @axes[position].groups.candidates(group))
    proof group_reached(self, path, start, applicable, group, narrowed)
    next = start + group * @axes[position].stride

    // allow(deep-input): there's one level for each argument, and a function has at most 255.
    @admit_under(
      map,
      admission,
      position + 1,
      narrowed,
      next,
      proof_only(path + [Int(group)]),
      overloads,
    )
  }

  proof groups_admitted(old self, self, overloads, admission.region, path)
}

// The same for the last position. The version may win a cell or leave it with no choice, but it
// can't make another version win.
fn DispatchTable.admit_row(
  edit self,
  map: GroupMap,
  admission: Admission,
  applicable: SparseSet,
  start: Int,
  path: ProofOnly<List<Int>>,
  overloads: ProofOnly<Overloads>,
) {
  proved require @is_reached(path, @arity() - 1, start, applicable)
    and @can_admit(map, admission, overloads)
    and follows(path, admission.region)

  claim @has_only_new_cells(old self) and @has_admitted(old self, overloads, admission.region, path)

  (last, version) = (@arity() - 1, u32(admission.version))
  for at, group in admission.region[last] {
    invariant @has_only_new_cells(old self)
      and @is_admitting(old self, overloads, admission.region, path, at)

    spec (before, cell) = (self, path + [Int(group)])
    proof cell_awaits(self, map, admission, overloads, path, start, applicable, at)
    match @cells.get(start + group) {
      none => if applicable.shares_only(@axes[last].groups.candidates(group), admission.beaten) {
        @put(start + group, version, proof_only(cell))
      }
      some(chosen) => if has_version(admission.beaten, chosen) {
        @put(start + group, version, proof_only(cell))
      } else if not @applies(map, version, @signature(chosen)) {
        @put(start + group, none, proof_only(cell))
      }
    }

    // Those cases come to the rule in `admitted`.
    prove @choice(cell) == admitted(@axes, overloads, cell, admission.version, before.choice(cell))
  }
}
