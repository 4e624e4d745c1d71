// Why there's one group for each kind of type, and will be if a definition goes ahead.
part of groups

// Types share a group just when they're alike, and each of the `count` groups has members.
pub spec fn is_partition(
  hierarchy: Hierarchy,
  named: [TypeId],
  group_of: [Int],
  count: Int,
) -> Bool {
  count >= 0
    and (every group in group_of { 0 <= group < count })
    and (every group in 0..count { group_of.has(group) })
    and every a in 0..group_of.size {
      every b in 0..group_of.size {
        (group_of[a] == group_of[b]) == are_alike(hierarchy, named, a, b)
      }
    }
}

spec fn is_used(group_of: [Int], end: Int, group: Int) -> Bool {
  any id, own in group_of { id < end and own == group }
}

spec fn used_count(group_of: [Int], end: Int, count: Int) -> Int {
  decreases max(count, 0)

  if count <= 0 {
    0
  } else {
    used_count(group_of, end, count - 1) + Int(is_used(group_of, end, count - 1))
  }
}

proof fn one_more_used(group_of: [Int], id: Int, count: Int) {
  require 0 <= id < group_of.size
  decreases max(count, 0)
  claim used_count(group_of, id + 1, count)
    == used_count(group_of, id, count)
      + Int(0 <= group_of[id] < count and not is_used(group_of, id, group_of[id]))

  if count > 0 { one_more_used(group_of, id, count - 1) }
}

proof fn none_or_all_used(group_of: [Int], count: Int) {
  require count >= 0, every group in 0..count { group_of.has(group) }
  decreases count
  claim used_count(group_of, 0, count) == 0 and used_count(group_of, group_of.size, count) == count

  if count > 0 { none_or_all_used(group_of, count - 1) }
}

proof fn kinds_are_used_groups(
  hierarchy: Hierarchy,
  named: [TypeId],
  group_of: [Int],
  count: Int,
  end: Int,
) {
  require is_partition(hierarchy, named, group_of, count), 0 <= end <= group_of.size
  decreases end
  claim kind_count(hierarchy, named, end) == used_count(group_of, end, count)
  claim used_count(group_of, group_of.size, count) == count

  none_or_all_used(group_of, count)
  if end > 0 {
    kinds_are_used_groups(hierarchy, named, group_of, count, end - 1)
    one_more_used(group_of, end - 1, count)
    prove is_first_of_kind(hierarchy, named, end - 1)
      == not is_used(group_of, end - 1, group_of[end - 1])
  }
}

pub proof fn groups_are_kinds(
  groups: Groups,
  hierarchy: Hierarchy,
  named: [TypeId],
  group_of: [Int],
) {
  require groups.are_right(hierarchy, named, group_of)
  claim is_partition(hierarchy, named, group_of, groups.count())
  claim kind_count(hierarchy, named, group_of.size) == groups.count()

  candidates_are_right(groups, hierarchy, named, group_of)
  prove every a in 0..group_of.size {
    every b in 0..group_of.size {
      (group_of[a] == group_of[b]) == are_alike(hierarchy, named, a, b)
    }
  } by {
    alike_by_candidates(hierarchy, named, a, groups.set(group_of[a]), b, groups.set(group_of[b]))
  }

  kinds_are_used_groups(hierarchy, named, group_of, groups.count(), group_of.size)
}

proof fn alike_by_candidates(
  hierarchy: Hierarchy,
  named: [TypeId],
  a: Int,
  of_a: [u64],
  b: Int,
  of_b: [u64],
) {
  require are_candidates(hierarchy, named, of_a, a),
    are_candidates(hierarchy, named, of_b, b),
    named.size <= 1 << 56
  claim are_alike(hierarchy, named, a, b) == not differ(of_a, of_b)

  prove every version, top in named {
    is_member(of_a, version) == hierarchy.is_under(a, Int(top))
      and is_member(of_b, version) == hierarchy.is_under(b, Int(top))
  }
}

pub proof fn split_counts_kinds(
  groups: Groups,
  split: Split,
  cut: Cut,
  named: [TypeId],
  top: TypeId,
) {
  require groups.are_right(cut.hierarchy, named, cut.group_of),
    split.is_right(groups, cut),
    Int(top) == cut.top
  claim kind_count(cut.hierarchy, named + [top], cut.group_of.size)
    == groups.count() + split.sources.size

  (hierarchy, count) = (cut.hierarchy, groups.count() + split.sources.size)
  after = cut.regrouped(groups.count(), split.sources)
  founders_are_counted(groups, hierarchy, named, cut.group_of)
  prove every group in 0..count { after.has(group) } by {
    founders_regrouped(split, groups, cut, group, after.size)
    unfold count_founders_of(hierarchy, groups.founder_counts, cut.group_of)
    unfold cut.has_founders(groups, split.sources, split.founders)
    if not after.has(group) { founders_are_members(hierarchy, after, group, after.size) }
  }

  prove every a in 0..after.size {
    every b in 0..after.size {
      (after[a] == after[b]) == are_alike(hierarchy, named + [top], a, b)
    }
  } by {
    prove (cut.group_of[a] == cut.group_of[b]) == are_alike(hierarchy, named, a, b) by {
      groups_are_kinds(groups, hierarchy, named, cut.group_of)
    }

    still_alike(hierarchy, named, top, a, b)
    unfold cut.is_accepted_by(split.accepting, after)
  }

  kinds_are_used_groups(hierarchy, named + [top], after, count, after.size)
}

proof fn still_alike(hierarchy: Hierarchy, named: [TypeId], top: TypeId, a: Int, b: Int) {
  claim are_alike(hierarchy, named + [top], a, b)
    == (are_alike(hierarchy, named, a, b)
      and hierarchy.is_under(a, Int(top)) == hierarchy.is_under(b, Int(top)))

  prove (named + [top])[named.size] == top
    and every at, other in named { (named + [top])[at] == other }
}

pub proof fn late_type_counts_kinds(
  groups: Groups,
  hierarchy: Hierarchy,
  named: [TypeId],
  group_of: [Int],
  parent_groups: [Size],
  found: Size?,
) {
  spec id = group_of.size

  require groups.are_right(hierarchy, named, group_of),
    id < hierarchy.types.size,
    every top in named { Int(top) < id }
  require are_groups_of(parent_groups, hierarchy.types[id].parents, group_of),
    groups.is_found(found, parent_groups)

  claim kind_count(hierarchy, named, id + 1) == groups.count() + Int(found is none)

  parents_have_candidates(groups, hierarchy, named, group_of, parent_groups)
  prove every older, group in group_of {
    are_alike(hierarchy, named, older, id) == groups.unites(group, parent_groups)
  } by {
    prove are_candidates(hierarchy, named, groups.set(group), older) by {
      candidates_are_right(groups, hierarchy, named, group_of)
    }

    prove every version, top in named {
      groups.has(group, version) == hierarchy.is_under(older, Int(top))
        and groups.any_has(parent_groups, version) == hierarchy.is_under(id, Int(top))
    }

    unfold are_alike(hierarchy, named, older, id)
  }

  groups_are_kinds(groups, hierarchy, named, group_of)
  prove is_first_of_kind(hierarchy, named, id) == (found is none)
}
