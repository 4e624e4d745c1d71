// Groups the types that behave alike in one argument position of one function.
//
// A type's candidates are the versions that accept it there, because they name it or one of its
// ancestors. Two types share a group exactly when they have the same candidates. A group that has
// no candidates is bare.
//
// Each of three parts has one job: grouping afresh, splitting for a version, and placing a late
// type. They all keep count of the groups' founders through the fourth.
part groups_fresh, groups_version, groups_type, groups_founders
part proofs/group_counts, proofs/groups, proofs/splits

import ./rules { are_alike, kind_count }
import ./group_map { Column, GroupMap }
import ./hierarchy { Hierarchy, TypeId, has_id, is_ascending, roots_before, under_by_parents }
import ./packing { has_rows, row, rows_apart }
import ./version_set {
  SparseSet, Summary, VersionSet, Versions, are_blocks_of, block_added, block_shift, blocks_united,
  count_of, has_all, has_version, hash_of, is_increasing, is_member, member_added, none_counted,
  same_members, summary_stays,
}

pub type Groups {
  pub readonly version_count: Size,
  // The first group's candidates, then the second's, and so on.
  words: List<u64>,
  // These aren't plain counts, so use `founders` and `set_founders`.
  founder_tallies: List<u32>,
  summaries: List<Summary>,
  // Hashes of the first groups' candidates, in order. Late types add them, and a version drops
  // them.
  hashes: Box<Set<u64>>? = none,
}
  claim @hashes is not some(hashes)
    or (hashes.size <= @founder_tallies.size
      and every group in 0..hashes.size { hashes.keys()[group] == hash_of(@set(group)) })
  claim @words.size == @founder_tallies.size * word_count(@version_count)
  claim @summaries.size == @founder_tallies.size
  claim every group, summary in @summaries { summary.is_of(@set(group)) }

// Each type's group has just the type's candidates, no two groups have the same ones, and each has
// members. `named` has each version's type, and `group_of` has the groups of the oldest types.
pub spec fn Groups.are_right(self, hierarchy: Hierarchy, named: [TypeId], group_of: [Int]) -> Bool {
  founders = @all_founders(roots_before(hierarchy.types, group_of.size))
  @version_count == named.size and is_grouping(hierarchy, named, @sets(), founders, group_of)
}

pub inline spec fn Groups.has(self, group: Int, version: Int) -> Bool {
  is_member(@set(group), version)
}

pub spec fn Groups.set(self, group: Int) -> [u64] {
  opaque

  claim if 0 <= group < @founder_tallies.size { result.size == word_count(@version_count) } by {
    rows_apart(group, @founder_tallies.size, word_count(@version_count))
  }

  row(@words, group * word_count(@version_count), word_count(@version_count))
}

pub spec fn word_count(version_count: Int) -> Int { (version_count + 63) / 64 }

pub fn Groups.count(self) -> Size { @founder_tallies.size }

pub inline fn Groups.candidates(self, group: Size) -> Versions {
  require group < @count()

  claim never panics
  claim result == @set(group)

  @words.chunk(group, @width())
}

pub inline fn Groups.blocks(self, group: Size) -> u32 {
  claim are_blocks_of(result, @set(group))

  @summaries[group].blocks
}

pub inline fn Groups.candidate_count(self, group: Size) -> Size {
  claim (result == 0) == @is_bare(group)

  proof none_counted(@set(group))
  @summaries[group].count
}

pub fn Groups.total_candidates(self) -> Int { @summaries.sum(summary => Int(summary.count)) }

pub spec fn Groups.is_bare(self, group: Int) -> Bool {
  every version: Size { not @has(group, version) }
}

fn Groups.width(self) -> Size {
  claim result == word_count(@version_count)

  @version_count.ceil_div(64)
}

pub spec fn Groups.has_new_group(self, before: Groups) -> Bool {
  @keeps_sets(before) and @founder_tallies == before.founder_tallies + [0]
}

pub spec fn Groups.keeps_sets(self, before: Groups) -> Bool {
  @version_count == before.version_count
    and every group in 0..before.count() { @set(group) == before.set(group) }
}

// Adds a group that starts with the candidates of `source`. Its founders are left to be counted.
pub fn Groups.add_group(edit self, source: Size?) {
  proved require source is not some(group) or group < @count()

  claim @has_new_group(old self)
  claim every version: Size {
    @has(old @count(), version) == (source is some(group) and (old self).has(group, version))
  }

  (count, width) = (@count(), @width())
  @words.grow_by(width, 0)
  if source is some(group) { @words.copy_items(group * width, count * width, width) }

  @founder_tallies.push(0)
  @summaries.push(if source is some(group) { @summaries[group] } else { Summary {} })
}
