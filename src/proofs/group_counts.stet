// Why there's one group for each kind of type, and will be if a definition goes ahead.
part of groups

// Types share a group just when they're alike, and each of the `count` groups has members.
pub spec fn is_partition(
  hierarchy: Hierarchy,
  named: [TypeId],
  group_of: [Int],
  count: Int,
) -> Bool {
  count >= 0
    and (every group in group_of { 0 <= group < count })
    and (every group in 0..count { group_of.has(group) })
    and every a in 0..group_of.size {
      every b in 0..group_of.size {
        (group_of[a] == group_of[b]) == are_alike(hierarchy, named, a, b)
      }
    }
}

spec fn is_used(group_of: [Int], end: Int, group: Int) -> Bool {
  any id, own in group_of { id < end and own == group }
}

spec fn used_count(group_of: [Int], end: Int, count: Int) -> Int {
  decreases max(count, 0)
  claim 0 <= result <= max(count, 0)

  if count <= 0 {
    0
  } else {
    used_count(group_of, end, count - 1) + Int(is_used(group_of, end, count - 1))
  }
}

proof fn one_more_used(group_of: [Int], id: Int, count: Int) {
  require 0 <= id < group_of.size
  decreases max(count, 0)
  claim used_count(group_of, id + 1, count)
    == used_count(group_of, id, count)
      + Int(0 <= group_of[id] < count and not is_used(group_of, id, group_of[id]))

  if count > 0 { one_more_used(group_of, id, count - 1) }
}

proof fn kinds_are_used_groups(
  hierarchy: Hierarchy,
  named: [TypeId],
  group_of: [Int],
  count: Int,
  end: Int,
) {
  require is_partition(hierarchy, named, group_of, count), 0 <= end <= group_of.size
  decreases end
  claim kind_count(hierarchy, named, end) == used_count(group_of, end, count)
  claim used_count(group_of, group_of.size, count) == count

  if end > 0 {
    kinds_are_used_groups(hierarchy, named, group_of, count, end - 1)
    one_more_used(group_of, end - 1, count)
  }
}

// If only alike types share a label, there are no more kinds than labels.
pub proof fn labels_bound_kinds(
  hierarchy: Hierarchy,
  named: [TypeId],
  labels: [Int],
  count: Size,
  end: Int,
) {
  require 0 <= end <= labels.size, every label in labels { 0 <= label < count }
  require every a in 0..labels.size {
    every b in 0..labels.size {
      if labels[a] == labels[b] { are_alike(hierarchy, named, a, b) }
    }
  }

  decreases end
  claim kind_count(hierarchy, named, end) <= used_count(labels, end, count) <= count

  if end > 0 {
    labels_bound_kinds(hierarchy, named, labels, count, end - 1)
    one_more_used(labels, end - 1, count)
  }
}

pub proof fn groups_are_kinds(
  groups: Groups,
  hierarchy: Hierarchy,
  named: [TypeId],
  group_of: [Int],
) {
  require groups.are_right(hierarchy, named, group_of)
  claim is_partition(hierarchy, named, group_of, groups.count())
  claim kind_count(hierarchy, named, group_of.size) == groups.count()

  candidates_are_right(groups, hierarchy, named, group_of)
  prove every a in 0..group_of.size {
    every b in 0..group_of.size {
      (group_of[a] == group_of[b]) == are_alike(hierarchy, named, a, b)
    }
  }

  kinds_are_used_groups(hierarchy, named, group_of, groups.count(), group_of.size)
}

pub proof fn split_counts_kinds(
  groups: Groups,
  split: Split,
  cut: Cut,
  named: [TypeId],
  top: TypeId,
) {
  require groups.are_right(cut.hierarchy, named, cut.group_of),
    split.is_right(groups, cut),
    Int(top) == cut.top
  claim kind_count(cut.hierarchy, named + [top], cut.group_of.size)
    == groups.count() + split.sources.size

  (hierarchy, count) = (cut.hierarchy, groups.count() + split.sources.size)
  after = cut.regrouped(groups.count(), split.sources)
  founders_are_counted(groups, hierarchy, named, cut.group_of)
  prove every group in 0..count { after.has(group) } by {
    founders_regrouped(split, groups, cut, group, after.size)
  }

  prove every a in 0..after.size {
    every b in 0..after.size {
      (after[a] == after[b]) == are_alike(hierarchy, named + [top], a, b)
    }
  } by {
    prove (cut.group_of[a] == cut.group_of[b]) == are_alike(hierarchy, named, a, b) by {
      groups_are_kinds(groups, hierarchy, named, cut.group_of)
    }
  }

  kinds_are_used_groups(hierarchy, named + [top], after, count, after.size)
}

pub proof fn late_type_counts_kinds(
  groups: Groups,
  hierarchy: Hierarchy,
  named: [TypeId],
  group_of: [Int],
  parent_groups: [Size],
  found: Size?,
) {
  spec id = group_of.size

  require groups.are_right(hierarchy, named, group_of),
    id < hierarchy.types.size,
    every top in named { Int(top) < id }
  require are_groups_of(parent_groups, hierarchy.types[id].parents, group_of),
    groups.is_found(found, parent_groups)

  claim kind_count(hierarchy, named, id + 1) == groups.count() + Int(found is none)

  parents_have_candidates(groups, hierarchy, named, group_of, parent_groups)
  prove every older, group in group_of {
    are_alike(hierarchy, named, older, id) == groups.unites(group, parent_groups)
  }

  groups_are_kinds(groups, hierarchy, named, group_of)
}
