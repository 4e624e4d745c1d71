// What makes a grouping right, and why it stays so as types join it.
part of groups

spec fn Groups.sets(self) -> [[u64]] {
  opaque

  claim result.size == @founder_tallies.size
  claim every group in 0..result.size { result[group] == @set(group) }

  range_list(0, @founder_tallies.size).map(group => @set(group))
}

spec fn sets_in(founder_counts: Map<VersionSet, u32>) -> [[u64]] {
  founder_counts.entry_list().map(entry => entry.key.words)
}

spec fn counts_in(founder_counts: Map<VersionSet, u32>) -> [u32] {
  founder_counts.entry_list().map(entry => entry.value)
}

spec fn is_counted(
  hierarchy: Hierarchy,
  named: [TypeId],
  founder_counts: Map<VersionSet, u32>,
  group_of: [Int],
) -> Bool {
  is_grouping(hierarchy, named, sets_in(founder_counts), counts_in(founder_counts), group_of)
}

spec fn is_grouping(
  hierarchy: Hierarchy,
  named: [TypeId],
  sets: [[u64]],
  counts: [Int],
  group_of: [Int],
) -> Bool {
  opaque

  claim if result {
    sets.size == counts.size and group_of.size <= hierarchy.types.size
  }

  sets.size == counts.size
    and group_of.size <= hierarchy.types.size
    and (every set in sets { set.size == word_count(named.size) })
    and have_candidates(hierarchy, named, sets, group_of)
    and all_differ(sets)
    and count_founders_of(hierarchy, counts, group_of)
}

spec fn have_candidates(
  hierarchy: Hierarchy,
  named: [TypeId],
  sets: [[u64]],
  group_of: [Int],
) -> Bool {
  opaque

  every id, group in group_of {
    0 <= group < sets.size and are_candidates(hierarchy, named, sets[group], id)
  }
}

pub spec fn are_candidates(hierarchy: Hierarchy, named: [TypeId], set: [u64], id: Int) -> Bool {
  every version: Size {
    is_member(set, version)
      == (version < named.size and hierarchy.is_under(id, Int(named[version])))
  }
}

pub spec fn differ(a: [u64], b: [u64]) -> Bool {
  opaque

  any version: Size { is_member(a, version) != is_member(b, version) }
}

spec fn all_differ(sets: [[u64]]) -> Bool {
  opaque

  every a in 0..sets.size {
    every b in 0..sets.size { a == b or differ(sets[a], sets[b]) }
  }
}

spec fn count_founders_of(hierarchy: Hierarchy, counts: [Int], group_of: [Int]) -> Bool {
  opaque

  every group, count in counts {
    count > 0 and count == founder_count(hierarchy, group_of, group, group_of.size)
  }
}

spec fn has_parent_in(hierarchy: Hierarchy, group_of: [Int], id: Int, group: Int) -> Bool {
  0 <= id < hierarchy.types.size
    and any parent in hierarchy.types[id].parents { group_of.get(Int(parent)) == group }
}

// How many of the types before `end` are founders of the group.
spec fn founder_count(hierarchy: Hierarchy, group_of: [Int], group: Int, end: Int) -> Int {
  decreases max(end, 0)
  claim result >= 0

  if end <= 0 { return 0 }
  is_founder =
    group_of.get(end - 1) == group and not has_parent_in(hierarchy, group_of, end - 1, group)
  founder_count(hierarchy, group_of, group, end - 1) + Int(is_founder)
}

proof fn founders_are_members(hierarchy: Hierarchy, group_of: [Int], group: Int, end: Int) {
  require not group_of.has(group)
  decreases max(end, 0)
  claim founder_count(hierarchy, group_of, group, end) == 0

  if end > 0 { founders_are_members(hierarchy, group_of, group, end - 1) }
}

spec fn are_naming(versions: [Int], named: [TypeId], id: Int) -> Bool {
  every version: Size {
    versions.has(version) == (version < named.size and Int(named[version]) == id)
  }
}

// One of the first `count` parents has the version as a candidate.
spec fn is_inherited(
  sets: [[u64]],
  group_of: [Int],
  parents: [TypeId],
  count: Int,
  version: Int,
) -> Bool {
  any at, parent in parents {
    at < count
      and Int(parent) < group_of.size
      and 0 <= group_of[Int(parent)] < sets.size
      and is_member(sets[group_of[Int(parent)]], version)
  }
}

proof fn candidates_by_parents(
  hierarchy: Hierarchy,
  named: [TypeId],
  sets: [[u64]],
  counts: [Int],
  group_of: [Int],
) {
  spec id = group_of.size
  spec parents = hierarchy.types[id].parents

  require is_grouping(hierarchy, named, sets, counts, group_of), id < hierarchy.types.size

  claim every version: Size {
    (version < named.size and hierarchy.is_under(id, Int(named[version])))
      == ((version < named.size and Int(named[version]) == id)
        or is_inherited(sets, group_of, parents, parents.size, version))
  }
}

// The next type joins the group that has its candidates, which may be a new one.
proof fn type_joins(
  hierarchy: Hierarchy,
  named: [TypeId],
  sets: [[u64]],
  counts: [Int],
  group_of: [Int],
  new_sets: [[u64]],
  new_counts: [Int],
  joined: Int,
) {
  spec id = group_of.size

  require is_grouping(hierarchy, named, sets, counts, group_of),
    id < hierarchy.types.size,
    named.size <= 1 << 56
  require 0 <= joined <= sets.size,
    new_sets.size == max(sets.size, joined + 1),
    sets.is_prefix_of(new_sets)
  require are_candidates(hierarchy, named, new_sets[joined], id),
    new_sets[joined].size == word_count(named.size)
  require joined < sets.size or every other in sets { other != new_sets[joined] }
  require new_counts.size == new_sets.size
  require every group, count in new_counts {
    count
      == (counts.get(group) else 0)
        + Int(group == joined and not has_parent_in(hierarchy, group_of, id, group))
  }

  claim is_grouping(hierarchy, named, new_sets, new_counts, group_of + [joined])

  prove all_differ(new_sets) by {
    if joined == sets.size {
      prove every other in sets {
        differ(other, new_sets[joined]) and differ(new_sets[joined], other)
      } by {
        unequal_sets_differ(other, new_sets[joined])
      }
    }
  }
}

proof fn unequal_sets_differ(a: [u64], b: [u64]) {
  require a.size == b.size, a.size <= 1 << 50
  claim a == b or (differ(a, b) and differ(b, a))

  if every version: Size { is_member(a, version) == is_member(b, version) } { same_members(a, b) }
}

proof fn type_inherits(
  hierarchy: Hierarchy,
  named: [TypeId],
  sets: [[u64]],
  counts: [Int],
  group_of: [Int],
) {
  spec id = group_of.size
  spec joined = group_of[Int(hierarchy.types[id].parents[0])]

  require is_grouping(hierarchy, named, sets, counts, group_of),
    id < hierarchy.types.size,
    named.size <= 1 << 56
  require hierarchy.types[id].parents.size == 1, are_naming([], named, id)

  claim is_grouping(hierarchy, named, sets, counts, group_of + [joined])
}

spec fn is_bare(sets: [[u64]], group: Int) -> Bool {
  0 <= group < sets.size and every version: Size { not is_member(sets[group], version) }
}

proof fn unnamed_root_is_bare(
  hierarchy: Hierarchy,
  named: [TypeId],
  sets: [[u64]],
  counts: [Int],
  group_of: [Int],
  id: Size,
) {
  require is_grouping(hierarchy, named, sets, counts, group_of), id < group_of.size
  require hierarchy.types[id].parents.is_empty(), are_naming([], named, id)

  claim is_bare(sets, group_of[id])
}

proof fn member_of(
  groups: Groups,
  hierarchy: Hierarchy,
  named: [TypeId],
  group_of: [Int],
  group: Int,
) {
  require groups.are_right(hierarchy, named, group_of), 0 <= group < groups.count()
  claim group_of.has(group)

  if not group_of.has(group) {
    founders_are_members(hierarchy, group_of, group, group_of.size)
  }
}

// What a table needs to know of a right grouping.
pub proof fn candidates_are_right(
  groups: Groups,
  hierarchy: Hierarchy,
  named: [TypeId],
  group_of: [Int],
) {
  require groups.are_right(hierarchy, named, group_of)
  claim every id, group in group_of {
    0 <= group < groups.count() and are_candidates(hierarchy, named, groups.set(group), id)
  }

  claim every group in 0..groups.count() { group_of.has(group) }

  claim every a in 0..groups.count() {
    every b in 0..groups.count() { a == b or differ(groups.set(a), groups.set(b)) }
  }
}

// A grouping stays right for the types that it has, when the hierarchy gains another.
pub proof fn grouping_stays(
  groups: Groups,
  before: Hierarchy,
  after: Hierarchy,
  named: [TypeId],
  group_of: [Int],
) {
  require groups.are_right(before, named, group_of), before.types.is_prefix_of(after.types)
  claim groups.are_right(after, named, group_of)

  prove have_candidates(after, named, groups.sets(), group_of) by {
    prove every id in 0..group_of.size {
      every top in named {
        after.is_under(id, Int(top)) == before.is_under(id, Int(top))
      }
    }
  }
}

pub spec fn are_groups_of(parent_groups: [Size], parents: [TypeId], group_of: [Int]) -> Bool {
  parent_groups.size == parents.size
    and every at, parent in parents { group_of.get(Int(parent)) == Int(parent_groups[at]) }
}

proof fn parents_have_candidates(
  groups: Groups,
  hierarchy: Hierarchy,
  named: [TypeId],
  group_of: [Int],
  parent_groups: [Size],
) {
  spec id = group_of.size
  spec parents = hierarchy.types[id].parents

  require groups.are_right(hierarchy, named, group_of),
    id < hierarchy.types.size,
    every top in named { Int(top) < id }
  require are_groups_of(parent_groups, parents, group_of)

  claim every version: Size {
    groups.any_has(parent_groups, version)
      == (version < named.size and hierarchy.is_under(id, Int(named[version])))
  }
}

// A late type belongs in the group that unites its parents' candidates. `grown` has that group, and
// `after` has counted the type too. A root that joins the bare group needn't be counted.
pub proof fn late_type_joins(
  before: Groups,
  grown: Groups,
  after: Groups,
  hierarchy: Hierarchy,
  named: [TypeId],
  group_of: [Int],
  parent_groups: [Size],
  found: Size?,
) {
  spec id = group_of.size
  spec joined = found else before.count()
  spec (is_root, root_count) = (parent_groups.is_empty(), roots_before(hierarchy.types, id + 1))

  require before.are_right(hierarchy, named, group_of), id < hierarchy.types.size
  require every top in named { Int(top) < id }
  require are_groups_of(parent_groups, hierarchy.types[id].parents, group_of)
  require before.is_found(found, parent_groups)
  require if found is none {
    grown.has_new_group(before) and every version: Size {
      grown.has(joined, version) == before.any_has(parent_groups, version)
    }
  } else {
    identical(grown, before)
  }

  require if parent_groups.has(joined) {
    identical(after, before)
  } else {
    after.has_new_founder(grown, joined, found is none, is_root, root_count)
      or (is_root and found is not none and identical(after, before))
  }

  claim after.are_right(hierarchy, named, group_of + [joined])

  prove every version: Size {
    after.has(joined, version) == before.any_has(parent_groups, version)
  }

  prove are_candidates(hierarchy, named, after.set(joined), id)
  prove every group, summary in before.summaries {
    summary.count == after.summaries[group].count
      and (not parent_groups.is_empty() or (summary.count == 0) == (group == joined))
  } by {
    none_counted(before.set(group))
    candidates_are_right(before, hierarchy, named, group_of)
  }

  type_joins(
    hierarchy,
    named,
    before.sets(),
    before.all_founders(roots_before(hierarchy.types, id)),
    group_of,
    after.sets(),
    after.all_founders(root_count),
    joined,
  )
}

proof fn candidate_added(
  before: [u64],
  after: [u64],
  width: Size,
  count: Size,
  group: Size,
  version: Size,
  was: Summary,
  summary: Summary,
) {
  spec at = group * width + version / 64
  spec (old_set, set) = (row(before, group * width, width), row(after, group * width, width))

  require before.size == count * width, group < count, version / 64 < width, was.is_of(old_set)
  require after == before.with_item_at(at, before[at] | (u64(1) << (version % 64)))
  require summary.count == was.count + Int(not is_member(old_set, version))
  require summary.blocks == was.blocks | (u32(1) << ((version / 64) >> block_shift(width)))

  claim summary.is_of(set)
  claim every other in 0..count {
    other == group or row(after, other * width, width) == row(before, other * width, width)
  } by {
    rows_apart(other, group, width)
    rows_apart(other, count, width)
  }

  claim every other: Size {
    is_member(set, other) == (other == version or is_member(old_set, other))
  }

  rows_apart(group, count, width)
  member_added(old_set, set, version)
  prove set[version / 64].count_ones()
    == old_set[version / 64].count_ones() + Int(not is_member(old_set, version))
  block_added(old_set, set, was.blocks, version / 64)
}
