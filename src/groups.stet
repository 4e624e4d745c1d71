// Groups the types that behave alike in one argument position of one function.
//
// A type's candidates are the versions that accept it there, because they name it or one of its
// ancestors. Two types share a group exactly when they have the same candidates.
//
// A group's founders are the members that have no parent in it. Every other member is under one of
// them, so counting founders is enough to tell whether a type is above the whole group. Unlike a
// count of members, that doesn't change when a type with one parent is added.
//
// A group is bare if it has no candidates. A new root, which has no parent, is a founder of the
// bare group in every function. So that it needn't visit them all, they count their new roots
// later.
part groups_fresh, groups_version
part proofs/group_counts, proofs/groups, proofs/splits

import ./rules { are_alike, kind_count }
import ./group_map { Column, GroupMap }
import ./hierarchy { Hierarchy, TypeId, has_id, is_ascending, roots_before, under_by_parents }
import ./packing { has_rows, row, rows_apart }
import ./version_set {
  SparseSet, Summary, VersionSet, Versions, are_blocks_of, block_added, block_shift, blocks_united,
  count_of, has_all, has_version, hash_of, is_increasing, is_member, member_added, none_counted,
  same_members, summary_stays,
}

pub type Groups {
  pub readonly version_count: Size,
  // The first group's candidates, then the second's, and so on.
  words: List<u64>,
  founder_counts: List<u32>,
  summaries: List<Summary>,
  // How many roots there were when `founder_counts` was last up to date.
  root_count: Size,
  // Hashes of the first groups' candidates, in order. Late types add them, and a version drops
  // them.
  hashes: Box<Set<u64>>? = none,
}
  claim @hashes is not some(hashes)
    or (hashes.size <= @founder_counts.size
      and every group in 0..hashes.size { hashes.keys()[group] == hash_of(@set(group)) })
  claim @words.size == @founder_counts.size * word_count(@version_count)
  claim @summaries.size == @founder_counts.size
  claim every group, summary in @summaries { summary.is_of(@set(group)) }

// Each type's group has just the type's candidates, no two groups have the same ones, and each has
// members. `named` has each version's type, and `group_of` has the groups of the oldest types.
pub spec fn Groups.are_right(self, hierarchy: Hierarchy, named: [TypeId], group_of: [Int]) -> Bool {
  @version_count == named.size
    and is_grouping(hierarchy, named, @sets(), @founders_among(hierarchy, group_of.size), group_of)
}

pub inline spec fn Groups.has(self, group: Int, version: Int) -> Bool {
  is_member(@set(group), version)
}

pub spec fn Groups.set(self, group: Int) -> [u64] {
  opaque

  claim if 0 <= group < @founder_counts.size { result.size == word_count(@version_count) } by {
    rows_apart(group, @founder_counts.size, word_count(@version_count))
  }

  row(@words, group * word_count(@version_count), word_count(@version_count))
}

pub spec fn word_count(version_count: Int) -> Int { (version_count + 63) / 64 }

pub fn Groups.count(self) -> Size { @founder_counts.size }

pub inline fn Groups.candidates(self, group: Size) -> Versions {
  require group < @count()

  claim never panics
  claim result == @set(group)

  @words.chunk(group, @width())
}

pub inline fn Groups.blocks(self, group: Size) -> u32 {
  claim are_blocks_of(result, @set(group))

  @summaries[group].blocks
}

pub inline fn Groups.candidate_count(self, group: Size) -> Size {
  claim (result == 0) == @is_bare(group)

  proof none_counted(@set(group))
  @summaries[group].count
}

pub fn Groups.total_candidates(self) -> Int { @summaries.sum(summary => Int(summary.count)) }

pub spec fn Groups.is_bare(self, group: Int) -> Bool {
  every version: Size { not @has(group, version) }
}

fn Groups.width(self) -> Size {
  claim result == word_count(@version_count)

  @version_count.ceil_div(64)
}

// Returns the groups that have any of these candidates. If that would be slow, it returns them all.
pub fn Groups.may_accept(self, versions: SparseSet) -> List<Size> {
  claim @lists_accepting(result, versions)

  if versions.is_wide() { return List.filled_by(@count(), group => Size(group)) }

  var found = List<Size>()
  for group in 0..@count() {
    invariant is_increasing(found) and every earlier in found { earlier < group }

    if versions.shares_any(@candidates(group)) { found.push(group) }
  }

  found
}

pub spec fn Groups.lists_accepting(self, listed: [Size], versions: SparseSet) -> Bool {
  is_increasing(listed)
    and (every group in listed { group < @count() })
    and every group in 0..@count() { listed.has(group) or not versions.meets(@set(group)) }
}

// How many founders the group has, now that there are this many roots.
inline fn Groups.founders_now(self, group: Size, root_count: Size) -> Int {
  claim group < @count() and result == @founders(root_count)[group]

  Int(@founder_counts[group])
    + if @summaries[group].count == 0 { root_count - @root_count } else { 0 }
}

pub fn Groups.count_roots(edit self, root_count: Size) {
  claim @has_counted_roots(old self, root_count)

  if root_count == @root_count { return }
  @founder_counts = List.filled_by(@count(), group => u32(@founders_now(group, root_count)))
  @root_count = root_count
}

pub spec fn Groups.has_counted_roots(self, before: Groups, root_count: Int) -> Bool {
  @keeps_sets(before)
    and @root_count == root_count
    and @count() == before.count()
    and every group, count in @founder_counts { count == before.founders(root_count)[group] }
}

// Returns the group of a new type, or none if its parents' candidates make a new combination.
pub fn Groups.group_under(self, parent_groups: [Size]) -> Size? {
  proved require every group in parent_groups { group < @count() }

  claim @is_found(result, parent_groups)

  if parent_groups is [a, b] {
    if has_all(@candidates(a), @candidates(b)) { return a }
    if has_all(@candidates(b), @candidates(a)) { return b }
  }

  candidates = @gather(parent_groups)
  words = candidates.words[..]
  if @hashes is some(hashes)
      and hashes.position(hash_of(words)) is some(group)
      and @candidates(group) == words {
    return group
  }

  // Only the right group has as many candidates and agrees in these words, so no other is read in
  // full.
  count = count_of(words)
  var telling = List<Size>()
  for at, word in words {
    if word != 0 { telling.push(at) }
  }

  for group in @hashed_count()..@count() {
    invariant every done in 0..group { @set(done) != words }

    if @summaries[group].count != count { continue }
    own = @candidates(group)
    if telling.all(at => own[at] == words[at]) and own == words { return group }
  }

  prove every group in 0..@count() { not @unites(group, parent_groups) } by {
    if @unites(group, parent_groups) { same_members(@set(group), words) }
  }

  none
}

fn Groups.hashed_count(self) -> Size { @hashes.map(hashes => hashes.size) else 0 }

// Hashes a few more groups, in much less time than a search of the others takes.
pub fn Groups.hash_more(edit self) {
  claim @keeps_sets(old self) and @count() == (old self).count() and @has_groups_of(old self)

  start = @hashed_count()
  if @count() - start < 64 { return }

  var hashes = @hashes.take() else Box.of(Set<u64>())
  for group in start..start + 2 + (@count() - start) / (4 * @width() + 100) {
    invariant hashes.size == group
      and every done in 0..group { hashes.key_at(done) == hash_of(@set(done)) }

    if not hashes.add(hash_of(@candidates(group))) { break }
  }

  @hashes = hashes
}

pub spec fn Groups.has_groups_of(self, before: Groups) -> Bool {
  @sets() == before.sets()
    and every root_count: Int { @founders(root_count) == before.founders(root_count) }
}

// `found` is the group that has just these groups' candidates, or none if no group does.
pub spec fn Groups.is_found(self, found: Size?, parent_groups: [Size]) -> Bool {
  match found {
    some(group) => group < @count() and @unites(group, parent_groups)
    none => every group in 0..@count() { not @unites(group, parent_groups) }
  }
}

pub spec fn Groups.unites(self, group: Int, others: [Size]) -> Bool {
  every version: Size { @has(group, version) == @any_has(others, version) }
}

pub spec fn Groups.any_has(self, groups: [Size], version: Int) -> Bool {
  any group in groups { @has(group, version) }
}

fn Groups.gather(self, groups: [Size]) -> VersionSet {
  proved require every group in groups { group < @count() }

  claim result.words.size == word_count(@version_count)
  claim every version: Size {
    is_member(result.words, version) == @any_has(groups, version)
  }

  var versions = VersionSet.empty(@version_count)
  for group in groups { versions.add_all(@candidates(group)) }

  versions
}

pub fn Groups.add_founder(edit self, group: Size) {
  claim @has_new_founder(old self, group)

  @founder_counts[group] += 1
}

pub spec fn Groups.has_new_founder(self, before: Groups, group: Size) -> Bool {
  @keeps_sets(before)
    and group < before.count()
    and @count() == before.count()
    and @root_count == before.root_count
    and every other, count in @founder_counts {
      count == before.founder_counts[other] + Int(other == group)
    }
}

pub spec fn Groups.has_new_group(self, before: Groups) -> Bool {
  @keeps_sets(before)
    and @founder_counts == before.founder_counts + [1]
    and @root_count == before.root_count
}

pub spec fn Groups.has_founders_of(self, before: Groups) -> Bool {
  @founder_counts == before.founder_counts and @root_count == before.root_count
}

pub spec fn Groups.keeps_sets(self, before: Groups) -> Bool {
  @version_count == before.version_count
    and every group in 0..before.count() { @set(group) == before.set(group) }
}

// Adds a group for one new type. It starts with the candidates of `source`.
pub fn Groups.add_group(edit self, source: Size?) {
  proved require source is not some(group) or group < @count()

  claim @has_new_group(old self)
  claim every version: Size {
    @has(old @count(), version) == (source is some(group) and (old self).has(group, version))
  }

  (count, width) = (@count(), @width())
  @words.grow_by(width, 0)
  if source is some(group) { @words.copy_items(group * width, count * width, width) }

  @founder_counts.push(1)
  @summaries.push(if source is some(group) { @summaries[group] } else { Summary {} })
}

// Gives the group the candidates of `source` too.
pub fn Groups.add_candidates(edit self, group: Size, source: Size) {
  proved require source < group < @count()

  claim @has_united(old self, group, source)

  if group < @hashed_count() { @hashes = none }
  (width, start) = (@width(), group * @width())
  var united = copy @candidates(group)
  for at, word in @candidates(source) { united[at] |= word }
  proof blocks_united(@set(group), @set(source), united, @blocks(group), @blocks(source))
  @summaries[group] = Summary {
    count: u32(count_of(united)),
    blocks: @blocks(group) | @blocks(source),
  }

  @words[start..start + width].copy_from(united)
  prove @set(group) == united
  prove every other in 0..@founder_counts.size {
    other == group or @set(other) == (old self).set(other)
  } by {
    rows_apart(other, group, word_count(@version_count))
  }
}

pub spec fn Groups.has_united(self, before: Groups, group: Int, source: Int) -> Bool {
  @version_count == before.version_count
    and @has_founders_of(before)
    and (every other in 0..@count() { other == group or @set(other) == before.set(other) })
    and every version: Size {
      @has(group, version) == (before.has(group, version) or before.has(source, version))
    }
}

// Returns the group's candidates that the other doesn't have.
pub fn Groups.difference(self, group: Size, other: Size) -> VersionSet {
  proved require group < @count() and other < @count()

  claim every version: Size {
    is_member(result.words, version) == (@has(group, version) and not @has(other, version))
  }

  var versions = VersionSet { words: @candidates(group) }
  versions.remove_all(@candidates(other))
  versions
}
