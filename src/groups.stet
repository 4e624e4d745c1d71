// Groups the types that behave alike in one argument position of one function.
//
// A type's candidates are the versions that accept it there, because they name it or one of its
// ancestors. Two types share a group exactly when they have the same candidates.
//
// A group's founders are the members that have no parent in it. Every other member is under one of
// them, so counting founders is enough to tell whether a type is above the whole group. Unlike a
// count of members, that doesn't change when a type with one parent is added.
//
// A group is bare if it has no candidates. A new root, which has no parent, is a founder of the
// bare group in every function. So that it needn't visit them all, they count their new roots
// later.
part groups_fresh, groups_type, groups_version
part proofs/group_counts, proofs/groups, proofs/splits

import ./rules { are_alike, kind_count }
import ./group_map { Column, GroupMap }
import ./hierarchy { Hierarchy, TypeId, has_id, is_ascending, roots_before, under_by_parents }
import ./packing { has_rows, row, rows_apart }
import ./version_set {
  SparseSet, Summary, VersionSet, Versions, are_blocks_of, block_added, block_shift, blocks_united,
  count_of, has_all, has_version, hash_of, is_increasing, is_member, member_added, none_counted,
  same_members, summary_stays,
}

pub type Groups {
  pub readonly version_count: Size,
  // The first group's candidates, then the second's, and so on.
  words: List<u64>,
  founder_counts: List<u32>,
  summaries: List<Summary>,
  // How many roots there were when `founder_counts` was last up to date.
  root_count: Size,
  // Hashes of the first groups' candidates, in order. Late types add them, and a version drops
  // them.
  hashes: Box<Set<u64>>? = none,
}
  claim @hashes is not some(hashes)
    or (hashes.size <= @founder_counts.size
      and every group in 0..hashes.size { hashes.keys()[group] == hash_of(@set(group)) })
  claim @words.size == @founder_counts.size * word_count(@version_count)
  claim @summaries.size == @founder_counts.size
  claim every group, summary in @summaries { summary.is_of(@set(group)) }

// Each type's group has just the type's candidates, no two groups have the same ones, and each has
// members. `named` has each version's type, and `group_of` has the groups of the oldest types.
pub spec fn Groups.are_right(self, hierarchy: Hierarchy, named: [TypeId], group_of: [Int]) -> Bool {
  @version_count == named.size
    and is_grouping(hierarchy, named, @sets(), @founders_among(hierarchy, group_of.size), group_of)
}

pub inline spec fn Groups.has(self, group: Int, version: Int) -> Bool {
  is_member(@set(group), version)
}

pub spec fn Groups.set(self, group: Int) -> [u64] {
  opaque

  claim if 0 <= group < @founder_counts.size { result.size == word_count(@version_count) } by {
    rows_apart(group, @founder_counts.size, word_count(@version_count))
  }

  row(@words, group * word_count(@version_count), word_count(@version_count))
}

pub spec fn word_count(version_count: Int) -> Int { (version_count + 63) / 64 }

pub fn Groups.count(self) -> Size { @founder_counts.size }

pub inline fn Groups.candidates(self, group: Size) -> Versions {
  require group < @count()

  claim never panics
  claim result == @set(group)

  @words.chunk(group, @width())
}

pub inline fn Groups.blocks(self, group: Size) -> u32 {
  claim are_blocks_of(result, @set(group))

  @summaries[group].blocks
}

pub inline fn Groups.candidate_count(self, group: Size) -> Size {
  claim (result == 0) == @is_bare(group)

  proof none_counted(@set(group))
  @summaries[group].count
}

pub fn Groups.total_candidates(self) -> Int { @summaries.sum(summary => Int(summary.count)) }

pub spec fn Groups.is_bare(self, group: Int) -> Bool {
  every version: Size { not @has(group, version) }
}

fn Groups.width(self) -> Size {
  claim result == word_count(@version_count)

  @version_count.ceil_div(64)
}

// How many founders the group has, now that there are this many roots.
inline fn Groups.founders_now(self, group: Size, root_count: Size) -> Int {
  claim group < @count() and result == @founders(root_count)[group]

  Int(@founder_counts[group])
    + if @summaries[group].count == 0 { root_count - @root_count } else { 0 }
}

pub fn Groups.count_roots(edit self, root_count: Size) {
  claim @has_counted_roots(old self, root_count)

  if root_count == @root_count { return }
  @founder_counts = List.filled_by(@count(), group => u32(@founders_now(group, root_count)))
  @root_count = root_count
}

pub spec fn Groups.has_counted_roots(self, before: Groups, root_count: Int) -> Bool {
  @keeps_sets(before)
    and @root_count == root_count
    and @count() == before.count()
    and every group, count in @founder_counts { count == before.founders(root_count)[group] }
}

pub spec fn Groups.has_new_group(self, before: Groups) -> Bool {
  @keeps_sets(before)
    and @founder_counts == before.founder_counts + [1]
    and @root_count == before.root_count
}

pub spec fn Groups.has_founders_of(self, before: Groups) -> Bool {
  @founder_counts == before.founder_counts and @root_count == before.root_count
}

pub spec fn Groups.keeps_sets(self, before: Groups) -> Bool {
  @version_count == before.version_count
    and every group in 0..before.count() { @set(group) == before.set(group) }
}

// Adds a group for one new type. It starts with the candidates of `source`.
pub fn Groups.add_group(edit self, source: Size?) {
  proved require source is not some(group) or group < @count()

  claim @has_new_group(old self)
  claim every version: Size {
    @has(old @count(), version) == (source is some(group) and (old self).has(group, version))
  }

  (count, width) = (@count(), @width())
  @words.grow_by(width, 0)
  if source is some(group) { @words.copy_items(group * width, count * width, width) }

  @founder_counts.push(1)
  @summaries.push(if source is some(group) { @summaries[group] } else { Summary {} })
}
