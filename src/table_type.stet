// Updates a table in place for a type that's added after its versions.
part of dispatch_table

// A quick test of whether a new type can just have the groups of its template, which is a parent.
// That's so if each other parent has no candidates, or just those of the template's root, as a
// mixin does in every function that doesn't name it.
pub inline fn DispatchTable.only_needs(
  self,
  hierarchy: Hierarchy,
  map: GroupMap,
  parents: [TypeId],
  template: TypeId,
) -> Bool {
  proved require @is_right(hierarchy, map) and every parent in parents { hierarchy.has(parent) }
  proved require parents.has(template)

  claim if result { @follows(map, parents, template) }

  root = hierarchy.types[template].root
  for parent in parents {
    if parent == template { continue }
    for position, axis in @axes {
      invariant adds_nothing(@axes[..position], map, root, parent)

      group = map.get(parent, axis.column)
      if group != map.get(root, axis.column) and axis.groups.candidate_count(group) > 0 {
        return false
      }
    }
  }

  proof root_adds_nothing(self, hierarchy, map, parents, template)
  true
}

// In how many positions some version accepts the type.
pub fn DispatchTable.positions_accepting(self, map: GroupMap, id: TypeId) -> Int {
  @axes.count(axis => axis.groups.candidate_count(map.get(id, axis.column)) > 0)
}

// Works out a new type's group in each position, or fails if the table has no room for it.
pub fn DispatchTable.place_type(
  self,
  _hierarchy: Hierarchy,
  map: GroupMap,
  parents: [TypeId],
  max_cells: CellLimit = most_cells,
) -> Placement {
  proved require @is_right(_hierarchy, map) and every parent in parents { _hierarchy.has(parent) }

  claim if succeeds { @is_placed(map, parents, result) }
  claim every grown: Hierarchy {
    if grown.extends(_hierarchy, parents) { fails == (@cell_count(grown) > max_cells) }
  }

  var groups = List<Size?>()
  for axis in @axes {
    groups.push(axis.groups.group_under(axis.groups_of(map, parents)))
  }

  counts = List.filled_by(@arity(), at => Size(@axes[at].groups.count() + Int(groups[at] is none)))
  prove every grown: Hierarchy {
    if grown.extends(_hierarchy, parents) {
      @cell_count(grown) == product_of(counts) and every count in counts { count > 0 }
    }
  } by {
    placement_is_counted(self, _hierarchy, map, grown, parents, groups, counts)
  }

  if not fits(counts, max_cells) { fail TooManyCells {} }
  Placement { groups }
}

// Takes in the type that's just been added to the hierarchy and the map.
pub fn DispatchTable.add_type(
  edit self,
  hierarchy: Hierarchy,
  edit map: GroupMap,
  placement: Placement,
) {
  proved require @awaits_type(hierarchy, map)
  proved require @is_placed(map, newest_parents(hierarchy), placement)

  claim @is_right(hierarchy, map) and @all_signatures() == (old self).all_signatures()
  claim @spares_others(map, old self, old map)

  spec overloads = @overloads(hierarchy)
  for position, found in placement.groups {
    invariant @is_laid_out() and @has_versions_of(old self) and @has_choices(overloads, no_version)
    invariant @spares_others(map, old self, old map)
    invariant every at, axis in @axes {
      if at < position {
        axis.is_right(overloads, at, map)
      } else {
        axis.lacks_last(overloads, at, map)
          and axis.is_placed(map, newest_parents(hierarchy), placement.groups[at])
      }
    }

    spec (before, map_before) = (self, map)
    proof types_need_cells(self, overloads, map)
    @add_type_at(hierarchy, edit map, position, found)
    proof column_rewritten(old self, old map, before, map_before, self, map, position)
  }
}

fn DispatchTable.add_type_at(
  edit self,
  hierarchy: Hierarchy,
  edit map: GroupMap,
  position: Size,
  found: Size?,
) {
  spec overloads = (old self).overloads(hierarchy)
  spec first = (old @axes)[position]

  proved require @is_laid_out() and @has_choices(overloads, no_version)
  proved require map.type_count == 1 or @has_cells()
  proved require position < @arity()
    and map.type_count == hierarchy.types.size
    and @has_signatures(map.type_count - 1)
  proved require map.has(first.column)
    and first.lacks_last(overloads, position, map)
    and first.is_placed(map, newest_parents(hierarchy), found)

  claim @is_laid_out() and @has_versions_of(old self) and @has_choices(overloads, no_version)
  claim @differs_only_at(old self, position)
    and map.has_rewritten(old map, first.column, @axes[position].column)
  claim @axes[position].is_right(overloads, position, map)

  id = TypeId(map.type_count - 1)
  spec known = map.groups(first.column)[..Int(id)]
  parents = hierarchy.types[id].parents[..]
  spec parent_groups = groups_at(map.groups(first.column), parents)
  proof older_types_have_groups(first, overloads, position, map, @arity())
  prove @axes[position].is_closed(overloads)
  group =
    found else @add_group(position, @axes[position].groups_of(map, parents), proof_only(overloads))

  spec grown = self
  if found is none or parents.all(parent => map.get(parent, @axes[position].column) != group) {
    @axes[position].groups.add_founder(
      group,
      found is none,
      parents.is_empty(),
      hierarchy.root_count,
    )
  }

  proof choices_stay(grown, self, overloads)
  proof late_type_joins(
    first.groups,
    grown.axes[position].groups,
    @axes[position].groups,
    hierarchy,
    overloads.named(position),
    known,
    parent_groups,
    found,
  )

  spec grouped = self
  @axes[position].groups.hash_more()
  @axes[position].set_last(edit map, id, group)
  proof choices_stay(grouped, self, overloads)
}

fn Axis.set_last(edit self, edit map: GroupMap, id: TypeId, group: Size) {
  proved require map.has(@column) and Int(id) == map.type_count - 1

  claim identical(self, Axis { ..old self, column: @column })
    and map.has_rewritten(old map, old @column, @column)
  claim map.groups(@column) == (old map).groups(old @column)[..Int(id)] + [Int(group)]

  map.make_room(edit @column, group + 1)
  map.set(id, @column, group)
}

// The new group starts as a copy of one parent's, and then takes in the others.
fn DispatchTable.add_group(
  edit self,
  position: Size,
  parent_groups: [Size],
  overloads: ProofOnly<Overloads>,
) -> Size {
  spec first = (old @axes)[position].groups

  proved require position < @arity() and @can_add_group(overloads, position)
  proved require every group in parent_groups { group < first.count() }
  proved require parent_groups.is_empty() or @has_cells()

  claim result == first.count() and @has_new_group(old self, overloads, position)
  claim every version: Size {
    @axes[position].groups.has(result, version) == first.any_has(parent_groups, version)
  }

  group = @axes[position].groups.count()
  source: Size? = parent_groups.max_by(parent => @axes[position].groups.candidate_count(parent))
  @copy_group(position, source, overloads)

  spec copied = @axes[position].groups
  for at, parent in parent_groups {
    invariant @has_new_group(old self, overloads, position)
    invariant is_closed(@axes[position].groups, overloads, group)
    invariant every version: Size {
      @axes[position].groups.has(group, version)
        == (copied.has(group, version) or first.any_has(parent_groups[..at], version))
    }

    prove is_closed(first, overloads, parent)
      and is_closed(@axes[position].groups, overloads, parent)
    @merge_group(position, parent, overloads)
  }

  group
}

fn DispatchTable.copy_group(
  edit self,
  position: Size,
  source: Size?,
  overloads: ProofOnly<Overloads>,
) {
  spec first = (old @axes)[position].groups

  proved require position < @arity() and @is_laid_out() and @has_choices(overloads, no_version)
  proved require overloads.signatures == @all_signatures()
  proved require source is not some(group) or group < first.count()

  claim @has_new_group(old self, overloads, position)
  claim every version: Size {
    @axes[position].groups.has(first.count(), version)
      == (source is some(group) and first.has(group, version))
  }

  group = @axes[position].groups.count()
  @reserve_groups(position, group + 1)
  spec roomy = self
  @copy_slab(position, source, group)
  @axes[position].groups.add_group(source)

  prove layout_of(@axes) == layout_of(roomy.axes) and @is_laid_out()
  prove every cell: List<Int> {
    if is_cell(@axes, cell) { is_best(@axes, overloads, cell, no_version, @choice(cell)) }
  } by {
    cell_was_copied(old self, roomy, self, overloads, position, source, cell)
  }
}

fn Axis.groups_of(self, map: GroupMap, types: [TypeId]) -> List<Size> {
  proved require map.has(@column)

  claim result == groups_at(map.groups(@column), types)

  types.map(id => Size(map.get(id, @column)))
}
