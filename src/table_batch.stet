// Rebuilds a table for a batch of versions.
part of dispatch_table

// Replaces all of the versions, or fails and changes nothing. A subtype has a greater id than its
// ancestors, so in this order a version comes after all those that it's more specific than.
pub fn DispatchTable.rebuild(
  edit self,
  hierarchy: Hierarchy,
  edit map: GroupMap,
  signatures: [List<TypeId>],
  max_cells: CellLimit = most_cells,
) {
  proved require @is_right(hierarchy, map) and are_signatures(signatures, @arity(), map.type_count)
  proved require are_sorted(signatures)

  claim fails == (Overloads { hierarchy, signatures }.cell_count(old @arity()) > max_cells)
  claim if fails { identical(self, old self) and identical(map, old map) }
  claim if succeeds {
    @is_right(hierarchy, map) and @all_signatures() == signatures
  }

  claim if succeeds { @spares_others(map, old self, old map) }

  spec overloads = Overloads { hierarchy, signatures }
  groupings = group_positions(hierarchy, signatures, @arity())
  group_counts = groupings.map(grouping => grouping.groups.count())
  prove every position, count in group_counts {
    overloads.group_counts(@arity())[position] == count
  } by {
    groups_are_kinds(
      groupings[position].groups,
      hierarchy,
      overloads.named(position),
      groupings[position].group_of_type,
    )
  }

  if not fits(group_counts, max_cells) { fail TooManyCells {} }

  proof groups_exist(self, hierarchy, map)
  @regroup(edit map, groupings, proof_only(overloads))
  @lay_out(signatures.size)
  @set_signatures(signatures)
  @fill_all(map, proof_only(overloads))
}

fn group_positions(
  hierarchy: Hierarchy,
  signatures: [List<TypeId>],
  arity: Size,
) -> List<Grouping> {
  spec overloads = Overloads { hierarchy, signatures }

  proved require every signature in signatures { signature.size == arity }

  claim result.size == arity and are_groupings(result, overloads)

  var groupings = List<Grouping>()
  for position in 0..arity {
    named = signatures.map(signature => signature[position])
    groupings.push(group_types(hierarchy, named))
  }

  groupings
}

fn DispatchTable.regroup(
  edit self,
  edit map: GroupMap,
  take groupings: List<Grouping>,
  overloads: ProofOnly<Overloads>,
) {
  proved require @has_columns(map) and map.type_count == overloads.hierarchy.types.size
  proved require groupings.size == @arity() and are_groupings(groupings, overloads)
  proved require every axis in @axes { axis.has_every_group(map) }

  claim @spares_others(map, old self, old map)
  claim every position, axis in @axes { axis.is_right(overloads, position, map) }

  for position, grouping in take groupings {
    invariant every at, axis in @axes {
      if at < position { axis.is_right(overloads, at, map) } else { axis.has_every_group(map) }
    }

    spec (before, map_before) = (self, map)
    @axes[position].regroup(edit map, grouping)
    proof column_rewritten(old self, old map, before, map_before, self, map, position)
  }
}

fn Axis.regroup(edit self, edit map: GroupMap, take grouping: Grouping) {
  proved require map.has(@column)
    and @has_every_group(map)
    and grouping.group_of_type.size == map.type_count

  claim map.has_rewritten(old map, old @column, @column)
  claim identical(@groups, grouping.groups) and map.groups(@column) == grouping.group_of_type

  Grouping { groups, group_of_type } = take grouping
  map.make_room(edit @column, groups.count())

  // Where there was only one group, every type is in group 0 already.
  was_blank = @groups.count() == 1
  for id, group in group_of_type {
    invariant every done in 0..id { map.group(done, @column) == group_of_type[done] }
    invariant every later in id..map.type_count { not was_blank or map.group(later, @column) == 0 }

    if group != 0 or not was_blank { map.set(TypeId(id), @column, group) }
  }

  @groups = groups
}

// Makes just enough cells for the groups, with no choice in any.
fn DispatchTable.lay_out(edit self, version_count: Size) {
  claim @has_groups_of(old self) and @is_laid_out()
  claim every at in 0..@cells.length() { @cells.version(at) == no_version }

  counts = @group_counts()
  for position, count in counts {
    @axes[position].stride = product(counts[position + 1..])
    @axes[position].capacity = count
  }

  @cells = Cells(product(counts), version_count)
  prove layout_of(@axes).capacities == counts
  proof tight_is_dense(layout_of(@axes))
}

fn DispatchTable.set_signatures(edit self, signatures: [List<TypeId>]) {
  proved require every signature in signatures { signature.size == @arity() }

  claim @all_signatures() == signatures and @signatures.size == @version_count * @arity()
  claim identical(@axes, old @axes) and identical(@cells, old @cells)

  @version_count = signatures.size
  @signatures.clear()
  @signatures.reserve(signatures.size * @arity())
  for at, signature in signatures {
    invariant has_rows(@signatures, signatures[..at], @arity())

    @signatures.extend(signature)
  }
}

fn DispatchTable.fill_all(edit self, map: GroupMap, overloads: ProofOnly<Overloads>) {
  proved require @is_laid_out()
    and every at in 0..@cells.length() { @cells.version(at) == no_version }
  proved require @has_signatures(map.type_count)
    and overloads.signatures == @all_signatures()
    and are_sorted(overloads.signatures)
  proved require every position, axis in @axes { axis.is_right(overloads, position, map) }

  claim @has_only_new_cells(old self) and @has_choices(overloads, no_version)

  // A version is at least as specific as exactly the ones that apply to its own signature.
  var beaten_counts = List<Int>()
  for version in 0..@version_count {
    beaten = @applicable(map, @signature(version))
    proof cell_of_call(@axes, overloads, map, overloads.signatures[version])
    beaten_counts.push(count_of(beaten.words))
  }

  proof ready_to_fill(self, overloads, map, beaten_counts)
  @fill(0, SparseSet.full(@version_count), beaten_counts, 0, proof_only([]), overloads)
}

// Fills the cells that have the groups of `path` in the earlier positions. They begin at `start`,
// and `applicable` has the versions that those groups accept.
fn DispatchTable.fill(
  edit self,
  position: Size,
  applicable: SparseSet,
  beaten_counts: [Int],
  start: Int,
  path: ProofOnly<List<Int>>,
  overloads: ProofOnly<Overloads>,
) {
  proved require @is_reached(path, position, start, applicable)
  proved require can_fill(@axes, overloads, beaten_counts)
    and overloads.signatures.size == @version_count
  proved require @is_blank_under(path)

  decreases @arity() - position

  claim terminates
  claim @has_only_new_cells(old self) and @is_filled_under(path, overloads, old self)

  if position == @arity() {
    return @fill_cell(applicable, beaten_counts, start, path, overloads)
  }

  if applicable.last() is none {
    proof nothing_applies(self, overloads, path, applicable)
    return
  }

  if position + 1 == @arity() {
    return @fill_row(applicable, beaten_counts, start, path, overloads)
  }

  // After the first position, most groups accept the same versions as an earlier one. Their cells
  // are copied, unless there are too few to pay for the lookup.
  stride = @axes[position].stride
  var narrowed = SparseSet.empty(), seen = Map<SparseSet, Size>()
  for group in 0..@axes[position].groups.count() {
    invariant @has_only_new_cells(old self) and @is_filled_before(path, group, overloads, old self)
    invariant every set, source in seen {
      source < group and are_accepted(@axes, @version_count, path + [Int(source)], set)
    }

    narrowed.set_to_shared(applicable, @axes[position].groups.candidates(group))
    proof group_reached(self, path, start, applicable, group, narrowed)

    source = if position > 0 and stride >= 24 { seen.get_or_insert(narrowed, group) } else { group }
    if source < group {
      @repeat_run(position, start, source, group, proof_only(narrowed), path, overloads)
    } else {
      // allow(deep-input): there's one level for each argument, and a function has at most 255.
      @fill(
        position + 1,
        narrowed,
        beaten_counts,
        start + group * stride,
        proof_only(path + [group]),
        overloads,
      )
    }
  }
}

// The same for the last position.
fn DispatchTable.fill_row(
  edit self,
  applicable: SparseSet,
  beaten_counts: [Int],
  start: Int,
  path: ProofOnly<List<Int>>,
  overloads: ProofOnly<Overloads>,
) {
  proved require @is_reached(path, @arity() - 1, start, applicable)
  proved require can_fill(@axes, overloads, beaten_counts)
    and overloads.signatures.size == @version_count
  proved require @is_blank_under(path)

  claim terminates
  claim @has_only_new_cells(old self) and @is_filled_under(path, overloads, old self)

  last = @arity() - 1
  proof stride_is_span(layout_of(@axes), last)
  var narrowed = SparseSet.empty()
  for group in 0..@axes[last].groups.count() {
    invariant @has_only_new_cells(old self) and @is_filled_before(path, group, overloads, old self)

    narrowed.set_to_shared(applicable, @axes[last].groups.candidates(group))
    proof group_reached(self, path, start, applicable, group, narrowed)
    @fill_cell(narrowed, beaten_counts, start + group, proof_only(path + [group]), overloads)
  }
}

// Gives a group the choices of an earlier one that accepts the same versions after `path`.
fn DispatchTable.repeat_run(
  edit self,
  position: Size,
  start: Int,
  source: Int,
  group: Int,
  applicable: ProofOnly<SparseSet>,
  path: ProofOnly<List<Int>>,
  overloads: ProofOnly<Overloads>,
) {
  spec older = path + [source]
  spec newer = path + [group]

  proved require position < @arity() and 0 <= source < group
  proved require @is_reached(
    newer,
    position + 1,
    start + group * @axes[position].stride,
    applicable,
  )
  proved require are_accepted(@axes, @version_count, older, applicable)
    and overloads.signatures.size == @version_count
  proved require @is_filled_under(older, overloads, self)

  claim @has_only_new_cells(old self) and @is_filled_under(newer, overloads, old self)

  stride = @axes[position].stride
  @cells.copy_run(start + source * stride, start + group * stride, stride)
  prove every cell: List<Int> {
    if is_cell(@axes, cell) { @is_updated(old self, overloads, cell, starts(cell, newer)) }
  } by {
    cell_repeated(
      old self,
      self,
      overloads,
      path,
      source,
      group,
      start + group * stride,
      applicable,
      cell,
    )
  }
}

// It's inline, so that a cell doesn't cost a call.
inline fn DispatchTable.fill_cell(
  edit self,
  applicable: SparseSet,
  beaten_counts: [Int],
  at: Int,
  path: ProofOnly<List<Int>>,
  overloads: ProofOnly<Overloads>,
) {
  proved require @is_reached(path, @arity(), at, applicable)
  proved require can_fill(@axes, overloads, beaten_counts)
    and overloads.signatures.size == @version_count
  proved require @is_blank_under(path)

  claim @has_only_new_cells(old self) and @is_filled_under(path, overloads, old self)

  last = applicable.last() else return

  // Only the last version can be the most specific. All those that it beats apply here too, so
  // counting them shows whether it beats every one that does.
  proof last_may_win(self, overloads, path, applicable, beaten_counts, last)
  if beaten_counts[last] == applicable.count() { @put(at, u32(last), path) }
}

spec fn DispatchTable.is_blank_under(self, path: [Int]) -> Bool {
  every cell: List<Int> {
    if is_cell(@axes, cell) and starts(cell, path) { @choice(cell) == no_version }
  }
}

// The cells that start with `path` are right, and the others are as they were.
spec fn DispatchTable.is_filled_under(
  self,
  path: [Int],
  overloads: Overloads,
  before: DispatchTable,
) -> Bool {
  every cell: List<Int> {
    if is_cell(@axes, cell) {
      if starts(cell, path) {
        is_best(@axes, overloads, cell, no_version, @choice(cell))
      } else {
        @choice(cell) == before.choice(cell)
      }
    }
  }
}

// The same, for just the first `count` of the groups that can come next.
spec fn DispatchTable.is_filled_before(
  self,
  path: [Int],
  count: Int,
  overloads: Overloads,
  before: DispatchTable,
) -> Bool {
  path.size < @axes.size and every cell: List<Int> {
    if is_cell(@axes, cell) {
      @is_updated(before, overloads, cell, starts(cell, path) and cell[path.size] < count)
    }
  }
}
