// Why the size that's tested against `max_cells` is the one that the rules give.
part of dispatch_table

pub proof fn groups_follow_rules(choices: DispatchTable, hierarchy: Hierarchy, map: GroupMap) {
  spec overloads = choices.overloads(hierarchy)

  require choices.is_right(hierarchy, map)

  claim choices.has_group_counts(overloads.group_counts(choices.arity()))
  claim every position in 0..choices.arity() {
    every a in 0..map.type_count {
      every b in 0..map.type_count {
        choices.share_group(map, position, a, b)
          == are_alike(hierarchy, overloads.named(position), a, b)
      }
    }
  } by {
    groups_are_kinds(
      choices.axes[position].groups,
      hierarchy,
      overloads.named(position),
      map.groups(choices.axes[position].column),
    )
  }

  prove every position, axis in choices.axes {
    axis.groups.count() == overloads.group_counts(choices.arity())[position]
  } by {
    groups_are_kinds(axis.groups, hierarchy, overloads.named(position), map.groups(axis.column))
  }
}

proof fn splits_are_counted(
  choices: DispatchTable,
  overloads: Overloads,
  map: GroupMap,
  splits: [Split],
  counts: [Size],
) {
  require splits.size == choices.arity(),
    counts.size == splits.size,
    map.type_count == overloads.hierarchy.types.size
  require every at, axis in choices.axes {
    axis.can_split(overloads, at, map.groups(axis.column), splits[at])
      and counts[at] == axis.groups.count() + splits[at].sources.size
  }

  claim overloads.group_counts(counts.size) == counts

  prove every at, axis in choices.axes {
    overloads.group_counts(counts.size)[at] == counts[at]
  } by {
    (named, group_of) = (overloads.named(at), map.groups(axis.column))
    split_counts_kinds(
      axis.groups,
      splits[at],
      last_cut(overloads, at, group_of),
      named[..named.size - 1],
      named[named.size - 1],
    )
  }
}

proof fn placed_axis_is_counted(
  choices: DispatchTable,
  hierarchy: Hierarchy,
  map: GroupMap,
  grown: Hierarchy,
  parents: [TypeId],
  position: Size,
  found: Size?,
) {
  spec axis = choices.axes[position]

  require choices.is_right(hierarchy, map),
    grown.extends(hierarchy, parents),
    position < choices.arity(),
    axis.is_placed(map, parents, found)

  claim choices.overloads(grown).group_counts(choices.arity())[position]
    == axis.groups.count() + Int(found is none)

  (named, group_of) = (choices.overloads(hierarchy).named(position), map.groups(axis.column))

  grouping_stays(axis.groups, hierarchy, grown, named, group_of)
  late_type_counts_kinds(axis.groups, grown, named, group_of, groups_at(group_of, parents), found)
}

proof fn placement_is_counted(
  choices: DispatchTable,
  hierarchy: Hierarchy,
  map: GroupMap,
  grown: Hierarchy,
  parents: [TypeId],
  found: [Size?],
  counts: [Size],
) {
  require choices.is_right(hierarchy, map),
    grown.extends(hierarchy, parents),
    found.size == choices.arity(),
    counts.size == found.size
  require every at, axis in choices.axes {
    axis.is_placed(map, parents, found[at])
      and counts[at] == axis.groups.count() + Int(found[at] is none)
  }

  claim choices.overloads(grown).group_counts(counts.size) == counts

  prove every at, count in counts {
    choices.overloads(grown).group_counts(counts.size)[at] == count
  } by {
    placed_axis_is_counted(choices, hierarchy, map, grown, parents, at, found[at])
  }
}

pub proof fn follower_adds_no_cells(
  choices: DispatchTable,
  hierarchy: Hierarchy,
  map: GroupMap,
  grown: Hierarchy,
  parents: [TypeId],
  template: TypeId,
) {
  spec arity = choices.arity()

  require choices.is_right(hierarchy, map),
    grown.extends(hierarchy, parents),
    choices.follows(map, parents, template)

  claim choices.overloads(grown).group_counts(arity)
    == choices.overloads(hierarchy).group_counts(arity)

  prove choices.has_group_counts(choices.overloads(hierarchy).group_counts(arity)) by {
    groups_follow_rules(choices, hierarchy, map)
  }

  prove every position, axis in choices.axes {
    choices.overloads(grown).group_counts(arity)[position] == axis.groups.count()
  } by {
    parent_groups = groups_at(map.groups(axis.column), parents)
    group_of_known(axis, choices.overloads(hierarchy), position, map, Int(template))
    prove every at, parent in parents { parent_groups[at] == map.group(Int(parent), axis.column) }
    placed_axis_is_counted(
      choices,
      hierarchy,
      map,
      grown,
      parents,
      position,
      Size(map.group(Int(template), axis.column)),
    )
  }
}

proof fn product_only_grows(counts: [Int], end: Int) {
  require 0 <= end <= counts.size, every count in counts { count > 0 }
  decreases counts.size
  claim 1 <= product_of(counts[..end]) <= product_of(counts)

  if counts.size > 0 {
    shorter = counts[..counts.size - 1]
    product_only_grows(shorter, min(end, shorter.size))
  }
}
