// Groups the types that behave alike in one argument position of one function.
//
// A type's candidates are the versions that accept it there, because they name it or one of its
// ancestors. Two types share a group exactly when they have the same candidates.
//
// A group's founders are the members that have no parent in it. Every other member is under one of
// them, so counting founders is enough to tell whether a type is above the whole group. Unlike a
// count of members, that doesn't change when a type with one parent is added.
//
// A group is bare if it has no candidates. A new root, which has no parent, is a founder of the
// bare group in every function. So that it needn't visit them all, they count their new roots
// later.
part proofs/group_counts, proofs/groups, proofs/splits

import ./rules { are_alike, kind_count }
import ./group_map { Column, GroupMap }
import ./hierarchy { Hierarchy, TypeId, has_id, is_ascending, roots_before, under_by_parents }
import ./packing { has_rows, row, rows_apart }
import ./version_set {
  SparseSet, Summary, VersionSet, Versions, are_blocks_of, block_added, block_shift, blocks_united,
  count_of, has_all, has_version, hash_of, is_increasing, is_member, member_added, none_counted,
  same_members, summary_stays,
}

pub type Groups {
  pub readonly version_count: Size,
  // The first group's candidates, then the second's, and so on.
  words: List<u64>,
  founder_counts: List<u32>,
  summaries: List<Summary>,
  // How many roots there were when `founder_counts` was last up to date.
  root_count: Size,
  // Hashes of the first groups' candidates, in order. Late types add them, and a version drops
  // them.
  hashes: Box<Set<u64>>? = none,
}
  claim @hashes is not some(hashes)
    or (hashes.size <= @founder_counts.size
      and every group in 0..hashes.size { hashes.keys()[group] == hash_of(@set(group)) })
  claim @words.size == @founder_counts.size * word_count(@version_count)
  claim @summaries.size == @founder_counts.size
  claim every group, summary in @summaries { summary.is_of(@set(group)) }

// Each type's group has just the type's candidates, no two groups have the same ones, and each has
// members. `named` has each version's type, and `group_of` has the groups of the oldest types.
pub spec fn Groups.are_right(self, hierarchy: Hierarchy, named: [TypeId], group_of: [Int]) -> Bool {
  @version_count == named.size
    and is_grouping(hierarchy, named, @sets(), @founders_among(hierarchy, group_of.size), group_of)
}

pub inline spec fn Groups.has(self, group: Int, version: Int) -> Bool {
  is_member(@set(group), version)
}

pub spec fn Groups.set(self, group: Int) -> [u64] {
  opaque

  claim if 0 <= group < @founder_counts.size { result.size == word_count(@version_count) } by {
    rows_apart(group, @founder_counts.size, word_count(@version_count))
  }

  row(@words, group * word_count(@version_count), word_count(@version_count))
}

pub spec fn word_count(version_count: Int) -> Int { (version_count + 63) / 64 }

pub data Grouping { groups: Groups, group_of_type: List<u32> }

// What a new version does to the groups. It's worked out first, since the version may be refused.
pub type Split {
  // The groups that will have the version as a candidate, including the new ones.
  pub readonly accepting: List<Size>,
  // For each new group, the one that it splits from.
  pub readonly sources: List<Size> = [],
  // The types that move to a new group.
  pub readonly moves: List<(TypeId, Size)> = [],
  // How many types it took a look at.
  pub readonly visited_count: Size = 0,
  founders: List<Founders> = [],
  root_count: Size,
}

// How many of a new group's members are founders, before they leave their old group and after.
type Founders { before: u32 = 0, after: u32 = 0 }

pub fn Groups.count(self) -> Size { @founder_counts.size }

pub inline fn Groups.candidates(self, group: Size) -> Versions {
  require group < @count()

  claim never panics
  claim result == @set(group)

  @words.chunk(group, @width())
}

pub inline fn Groups.blocks(self, group: Size) -> u32 {
  claim are_blocks_of(result, @set(group))

  @summaries[group].blocks
}

pub inline fn Groups.candidate_count(self, group: Size) -> Size {
  claim (result == 0) == @is_bare(group)

  proof none_counted(@set(group))
  @summaries[group].count
}

pub fn Groups.total_candidates(self) -> Int { @summaries.sum(summary => Int(summary.count)) }

pub spec fn Groups.is_bare(self, group: Int) -> Bool {
  every version: Size { not @has(group, version) }
}

fn Groups.width(self) -> Size {
  claim result == word_count(@version_count)

  @version_count.ceil_div(64)
}

// Returns the groups that have this version as a candidate.
fn Groups.accepting(self, version: Size) -> List<Size> {
  claim is_increasing(result)
  claim every group: Size {
    result.has(group) == (group < @count() and @has(group, version))
  }

  var found = List<Size>()
  for group in 0..@count() {
    invariant is_increasing(found) and every earlier in found { earlier < group }

    if has_version(@candidates(group), version) { found.push(group) }
  }

  found
}

// Returns the groups that have any of these candidates. If that would be slow, it returns them all.
pub fn Groups.may_accept(self, versions: SparseSet) -> List<Size> {
  claim @lists_accepting(result, versions)

  if versions.is_wide() { return List.filled_by(@count(), group => Size(group)) }

  var found = List<Size>()
  for group in 0..@count() {
    invariant is_increasing(found) and every earlier in found { earlier < group }

    if versions.shares_any(@candidates(group)) { found.push(group) }
  }

  found
}

pub spec fn Groups.lists_accepting(self, listed: [Size], versions: SparseSet) -> Bool {
  is_increasing(listed)
    and (every group in listed { group < @count() })
    and every group in 0..@count() { listed.has(group) or not versions.meets(@set(group)) }
}

// `named` has the type that each version names in this position. One pass is enough, and needs no
// subtype tests, since a type's candidates are its parents' plus the versions that name it.
pub fn group_types(hierarchy: Hierarchy, named: [TypeId]) -> Grouping {
  claim result.group_of_type.size == hierarchy.types.size
  claim result.groups.are_right(hierarchy, named, result.group_of_type)

  versions = versions_by_type(named)
  var founder_counts = Map<VersionSet, u32>()
  var group_of_type = List<u32>(), next = 0, bare: u32? = none
  for id: TypeId, info in hierarchy.types {
    invariant bare is not some(group) or is_bare(sets_in(founder_counts), group)
    invariant group_of_type.size == Int(id) and 0 <= next <= versions.size
    invariant every at, version in versions { (at < next) == (Int(named[version]) < Int(id)) }

    first = next
    while next < versions.size and named[versions[next]] == id {
      invariant first <= next <= versions.size
        and every at in first..next { named[versions[at]] == id }

      next += 1
    }

    // Most types only inherit, from one parent or from none.
    if first == next and info.parents is [parent] {
      proof type_inherits(
        hierarchy,
        named,
        sets_in(founder_counts),
        counts_in(founder_counts),
        group_of_type,
      )
      group_of_type.push(group_of_type[Int(parent)])
    } else if first == next and info.parents.is_empty() and bare is some(group) {
      spec (sets, counts) = (sets_in(founder_counts), counts_in(founder_counts))
      founder_counts.value_at(group) += 1
      prove sets_in(founder_counts) == sets
      proof candidates_by_parents(hierarchy, named, sets, counts, group_of_type)
      proof type_joins(
        hierarchy,
        named,
        sets,
        counts,
        group_of_type,
        sets,
        counts_in(founder_counts),
        group,
      )
      group_of_type.push(group)
    } else {
      place(hierarchy, named, versions[first..next], edit founder_counts, edit group_of_type)
      if first == next and info.parents.is_empty() {
        bare = group_of_type[Int(id)]
        proof unnamed_root_is_bare(
          hierarchy,
          named,
          sets_in(founder_counts),
          counts_in(founder_counts),
          group_of_type,
          Int(id),
        )
      }
    }
  }

  Grouping { groups: Groups.of(founder_counts, named.size, hierarchy.root_count), group_of_type }
}

fn versions_by_type(named: [TypeId]) -> List<Int> {
  claim every version in result { 0 <= version < named.size }
  claim every version in 0..named.size { result.has(version) }
  claim every later in 0..result.size {
    every earlier in 0..later { named[result[earlier]] <= named[result[later]] }
  }

  var versions = List.filled_by(named.size, version => version)
  versions.sort_by_int(version => Int(named[version]))
  versions
}

// Finds or makes the next type's group, given the versions that name it.
inline fn place(
  hierarchy: Hierarchy,
  named: [TypeId],
  own: [Int],
  edit founder_counts: Map<VersionSet, u32>,
  edit group_of_type: List<u32>,
) {
  proved require is_counted(hierarchy, named, founder_counts, group_of_type)
  proved require group_of_type.size < hierarchy.types.size
    and are_naming(own, named, group_of_type.size)

  claim group_of_type.size == old group_of_type.size + 1
  claim is_counted(hierarchy, named, founder_counts, group_of_type)
  claim sets_in(old founder_counts).is_prefix_of(sets_in(founder_counts))

  spec (sets, counts) = (sets_in(founder_counts), counts_in(founder_counts))
  parents = hierarchy.types[group_of_type.size].parents[..]
  var candidates = VersionSet.empty(named.size)
  for at, parent in parents {
    invariant candidates.words.size == word_count(named.size)
    invariant every version: Size {
      is_member(candidates.words, version)
        == is_inherited(sets, group_of_type, parents, at, version)
    }

    candidates.add_all(founder_counts.key_at(group_of_type[Int(parent)]).words)
  }

  spec inherited = candidates.words
  for at, added in own {
    invariant candidates.words.size == word_count(named.size)
    invariant every version: Size {
      is_member(candidates.words, version)
        == (is_member(inherited, version) or own[..at].has(version))
    }

    candidates.add(added)
  }

  spec set = candidates.words
  proof candidates_by_parents(hierarchy, named, sets, counts, group_of_type)
  prove are_candidates(hierarchy, named, set, group_of_type.size)
  group = founder_counts.position_or_insert(candidates, 0)
  prove sets_in(founder_counts)[group] == set
  prove is_counted(hierarchy, named, old founder_counts, group_of_type)

  spec (new_sets, new_counts) = (sets_in(founder_counts), counts_in(founder_counts))
  if parents.all(parent => group_of_type[Int(parent)] != group) {
    founder_counts.value_at(group) += 1
  }

  prove sets_in(founder_counts) == new_sets
  proof type_joins(
    hierarchy,
    named,
    sets,
    counts,
    group_of_type,
    new_sets,
    counts_in(founder_counts),
    group,
  )
  group_of_type.push(u32(group))
}

fn Groups.of(
  founder_counts: Map<VersionSet, u32>,
  version_count: Size,
  root_count: Size,
) -> Groups {
  spec sets = sets_in(founder_counts)
  spec width = word_count(version_count)

  proved require every set in sets { set.size == width }

  claim result.version_count == version_count
  claim result.sets() == sets and result.founder_counts == counts_in(founder_counts)
  claim result.root_count == root_count

  var words = List<u64>(), summaries = List.filled(founder_counts.size, Summary {})
  for group in 0..founder_counts.size {
    invariant has_rows(words, sets[..group], width) and summaries.size == sets.size
    invariant every done in 0..group { summaries[done].is_of(sets[done]) }

    words.extend(founder_counts.key_at(group).words)
    summaries[group] = Summary.of(founder_counts.key_at(group).words)
  }

  Groups { version_count, words, founder_counts: founder_counts.values(), summaries, root_count }
}

// A version that names the same type as `other` splits nothing.
pub fn Groups.split_like(self, hierarchy: Hierarchy, other: Size) -> Split {
  claim result.is_like(self, other) and result.is_for(hierarchy)

  Split { accepting: @accepting(other), root_count: hierarchy.root_count }
}

// A version that names this type splits each group that's only partly under it.
pub fn Groups.split_by(
  self,
  hierarchy: Hierarchy,
  named: TypeId,
  map: GroupMap,
  column: Column,
) -> Split {
  spec group_of = map.groups(column)

  proved require map.type_count == hierarchy.types.size and @counts_founders(hierarchy, group_of)

  claim result.is_right(self, Cut { hierarchy, group_of, top: Int(named) })

  spec cut = Cut { hierarchy, group_of, top: Int(named) }
  family = hierarchy.family(named)
  groups = family.map(id => Size(map.get(id, column)))
  touched = count_founders(hierarchy, named, family, groups, map, column)
  var split = @split_partial(touched, hierarchy.root_count)
  split.visited_count = family.size
  proof partial_groups_split(split, self, cut, touched)
  if split.sources.is_empty() { return split }

  spec after = cut.regrouped(@count(), split.sources)
  var moves = List<(TypeId, Size)>()
  for at, id in family {
    invariant every (moved, group) in moves { after.get(Int(moved)) == Int(group) }
    invariant every done in 0..at {
      after[Int(family[done])] == groups[done] or has_move(moves, Int(family[done]))
    }

    entry = touched.position(groups[at]) else panic("each part of a group has a founder")
    proof member_moves(split, self, cut, touched, Int(id), entry)
    if split.accepting[entry] != groups[at] { moves.push((id, split.accepting[entry])) }
  }

  prove are_moves(moves, group_of, after)
  split.moves = moves
  split
}

// Counts the founders that each group has in the family.
inline fn count_founders(
  hierarchy: Hierarchy,
  named: TypeId,
  family: [TypeId],
  groups: [Size],
  map: GroupMap,
  column: Column,
) -> Map<Size, Founders> {
  spec cut = Cut { hierarchy, group_of: map.groups(column), top: Int(named) }

  proved require map.type_count == hierarchy.types.size
  proved require hierarchy.is_family(family, Int(named))
    and are_groups_of(groups, family, cut.group_of)

  claim cut.is_tallied(result, hierarchy.types.size)

  var touched = Map<Size, Founders>()
  for at, id in family {
    invariant cut.is_tallied(touched, end_of(family, at))

    proof strangers_skipped(cut, touched, family, at, Int(id))
    var is_founder = true, will_be_founder = true
    parents = hierarchy.types[id].parents[..]
    proof under_by_parents(hierarchy, Int(id), Int(named))
    for done, parent in parents {
      invariant is_founder
        == every other in 0..done { cut.group_of[Int(parents[other])] != groups[at] }
      invariant will_be_founder
        == every other in 0..done { not cut.takes(Int(parents[other]), groups[at]) }

      if map.get(parent, column) != groups[at] { continue }
      is_founder = false
      if id != named and (parents.size == 1 or has_sorted(family, parent)) {
        will_be_founder = false
      }
    }

    if will_be_founder {
      edit founders = touched.get_or_insert(groups[at], Founders {})
      founders.before += u32(is_founder)
      founders.after += 1
    }
  }

  touched
}

// Gives each touched group an accepting one, in order. That's a new group if some founders stay.
inline fn Groups.split_partial(self, touched: Map<Size, Founders>, root_count: Size) -> Split {
  claim result.answers(self, touched.entry_list(), touched.size) and result.moves.is_empty()
  claim result.root_count == root_count

  var split = Split { accepting: [], root_count }
  for at in 0..touched.size {
    (group, founders) = (touched.key_at(at), touched.value_at(at))
    if founders.before == @founders_now(group, root_count) {
      split.accepting.push(group)
    } else {
      split.accepting.push(@count() + split.sources.size)
      split.sources.push(group)
      split.founders.push(founders)
    }
  }

  split
}

// How many founders the group has, now that there are this many roots.
inline fn Groups.founders_now(self, group: Size, root_count: Size) -> Int {
  claim group < @count() and result == @founders(root_count)[group]

  Int(@founder_counts[group])
    + if @summaries[group].count == 0 { root_count - @root_count } else { 0 }
}

pub fn Groups.count_roots(edit self, root_count: Size) {
  claim @has_counted_roots(old self, root_count)

  if root_count == @root_count { return }
  @founder_counts = List.filled_by(@count(), group => u32(@founders_now(group, root_count)))
  @root_count = root_count
}

pub spec fn Groups.has_counted_roots(self, before: Groups, root_count: Int) -> Bool {
  @keeps_sets(before)
    and @root_count == root_count
    and @count() == before.count()
    and every group, count in @founder_counts { count == before.founders(root_count)[group] }
}

fn has_sorted(ids: [TypeId], id: TypeId) -> Bool {
  proved require is_ascending(ids)

  claim result == has_id(ids, Int(id))

  ids.get(ids.partition_point(other => other < id)) == id
}

pub fn Groups.add_version(edit self, split: Split) {
  proved require split.fits(self)

  claim @is_split(old self, split)

  version = @version_count
  @count_roots(split.root_count)
  @add_blank_version()
  @add_copies(split)

  spec copied = self
  for at, group in split.accepting {
    invariant every other in 0..@count() {
      every member: Size {
        @has(other, member)
          == (copied.has(other, member) or (member == version and split.accepting[..at].has(other)))
      }
    }

    @add_candidate(group, version)
  }
}

// Adds the new groups, each with the candidates of its source.
inline fn Groups.add_copies(edit self, split: Split) {
  proved require split.fits(self)

  claim @has_copies(old self, split, split.sources.size)

  for at, source in split.sources {
    invariant @has_copies(old self, split, at)

    @add_group(source)
    spec added = self
    @founder_counts[source] -= split.founders[at].before
    @founder_counts[@count() - 1] = split.founders[at].after
    prove every group in 0..@count() { @set(group) == added.set(group) }
  }
}

// Counts one more version, which isn't anyone's candidate yet. It drops the hashes, since the sets
// are about to change.
fn Groups.add_blank_version(edit self) {
  claim @version_count == old @version_count + 1 and @has_founders_of(old self) and @hashes is none
  claim every group in 0..@count() {
    every version: Size { @has(group, version) == (old self).has(group, version) }
  }

  @hashes = none
  if @version_count % 64 == 0 {
    spec sets = @sets().map(set => set + [0])
    var wider = List<u64>()

    // A power of two lets the next widening reuse the memory that this one frees.
    wider.reserve(1 << (@count() * (@width() + 1)).bit_width())
    for group in 0..@count() {
      invariant has_rows(wider, sets[..group], @width() + 1)

      wider.extend(@candidates(group))
      wider.push(0)
    }

    if block_shift(@width() + 1) != block_shift(@width()) {
      @summaries = List.filled_by(@count(), group => Summary.of(wider.chunk(group, @width() + 1)))
    }

    prove every group, summary in @summaries { summary.is_of(sets[group]) } by {
      summary_stays((old @summaries)[group], (old self).set(group))
    }

    @words = wider
  }

  @version_count += 1
}

// Returns the group of a new type, or none if its parents' candidates make a new combination.
pub fn Groups.group_under(self, parent_groups: [Size]) -> Size? {
  proved require every group in parent_groups { group < @count() }

  claim @is_found(result, parent_groups)

  if parent_groups is [a, b] {
    if has_all(@candidates(a), @candidates(b)) { return a }
    if has_all(@candidates(b), @candidates(a)) { return b }
  }

  candidates = @gather(parent_groups)
  words = candidates.words[..]
  if @hashes is some(hashes)
      and hashes.position(hash_of(words)) is some(group)
      and @candidates(group) == words {
    return group
  }

  // Only the right group has as many candidates and agrees in these words, so no other is read in
  // full.
  count = count_of(words)
  var telling = List<Size>()
  for at, word in words {
    if word != 0 { telling.push(at) }
  }

  for group in @hashed_count()..@count() {
    invariant every done in 0..group { @set(done) != words }

    if @summaries[group].count != count { continue }
    own = @candidates(group)
    if telling.all(at => own[at] == words[at]) and own == words { return group }
  }

  prove every group in 0..@count() { not @unites(group, parent_groups) } by {
    if @unites(group, parent_groups) { same_members(@set(group), words) }
  }

  none
}

fn Groups.hashed_count(self) -> Size { @hashes.map(hashes => hashes.size) else 0 }

// Hashes a few more groups, in much less time than a search of the others takes.
pub fn Groups.hash_more(edit self) {
  claim @keeps_sets(old self) and @count() == (old self).count() and @has_groups_of(old self)

  start = @hashed_count()
  if @count() - start < 64 { return }

  var hashes = @hashes.take() else Box.of(Set<u64>())
  for group in start..start + 2 + (@count() - start) / (4 * @width() + 100) {
    invariant hashes.size == group
      and every done in 0..group { hashes.key_at(done) == hash_of(@set(done)) }

    if not hashes.add(hash_of(@candidates(group))) { break }
  }

  @hashes = hashes
}

pub spec fn Groups.has_groups_of(self, before: Groups) -> Bool {
  @sets() == before.sets()
    and every root_count: Int { @founders(root_count) == before.founders(root_count) }
}

// `found` is the group that has just these groups' candidates, or none if no group does.
pub spec fn Groups.is_found(self, found: Size?, parent_groups: [Size]) -> Bool {
  match found {
    some(group) => group < @count() and @unites(group, parent_groups)
    none => every group in 0..@count() { not @unites(group, parent_groups) }
  }
}

pub spec fn Groups.unites(self, group: Int, others: [Size]) -> Bool {
  every version: Size { @has(group, version) == @any_has(others, version) }
}

pub spec fn Groups.any_has(self, groups: [Size], version: Int) -> Bool {
  any group in groups { @has(group, version) }
}

fn Groups.gather(self, groups: [Size]) -> VersionSet {
  proved require every group in groups { group < @count() }

  claim result.words.size == word_count(@version_count)
  claim every version: Size {
    is_member(result.words, version) == @any_has(groups, version)
  }

  var versions = VersionSet.empty(@version_count)
  for group in groups { versions.add_all(@candidates(group)) }

  versions
}

pub fn Groups.add_founder(edit self, group: Size) {
  claim @has_new_founder(old self, group)

  @founder_counts[group] += 1
}

pub spec fn Groups.has_new_founder(self, before: Groups, group: Size) -> Bool {
  @keeps_sets(before)
    and group < before.count()
    and @count() == before.count()
    and @root_count == before.root_count
    and every other, count in @founder_counts {
      count == before.founder_counts[other] + Int(other == group)
    }
}

pub spec fn Groups.has_new_group(self, before: Groups) -> Bool {
  @keeps_sets(before)
    and @founder_counts == before.founder_counts + [1]
    and @root_count == before.root_count
}

pub spec fn Groups.has_founders_of(self, before: Groups) -> Bool {
  @founder_counts == before.founder_counts and @root_count == before.root_count
}

pub spec fn Groups.keeps_sets(self, before: Groups) -> Bool {
  @version_count == before.version_count
    and every group in 0..before.count() { @set(group) == before.set(group) }
}

// Adds a group for one new type. It starts with the candidates of `source`.
pub fn Groups.add_group(edit self, source: Size?) {
  proved require source is not some(group) or group < @count()

  claim @has_new_group(old self)
  claim every version: Size {
    @has(old @count(), version) == (source is some(group) and (old self).has(group, version))
  }

  (count, width) = (@count(), @width())
  @words.grow_by(width, 0)
  if source is some(group) { @words.copy_items(group * width, count * width, width) }

  @founder_counts.push(1)
  @summaries.push(if source is some(group) { @summaries[group] } else { Summary {} })
}

fn Groups.add_candidate(edit self, group: Size, version: Size) {
  proved require group < @count() and version < @version_count and @hashes is none

  claim @version_count == old @version_count and @has_founders_of(old self)
  claim every other in 0..@count() { other == group or @set(other) == (old self).set(other) }

  claim every other: Size {
    @has(group, other) == (other == version or (old self).has(group, other))
  }

  block = (version / 64) >> block_shift(@width())
  is_new = not has_version(@candidates(group), version)
  @words[group * @width() + version / 64] |= u64(1) << (version % 64)
  @summaries[group].count += u32(is_new)
  @summaries[group].blocks |= u32(1) << block

  proof candidate_added(
    old @words,
    @words,
    word_count(@version_count),
    @founder_counts.size,
    group,
    version,
    (old @summaries)[group],
    @summaries[group],
  )
}

// Gives the group the candidates of `source` too.
pub fn Groups.add_candidates(edit self, group: Size, source: Size) {
  proved require source < group < @count()

  claim @has_united(old self, group, source)

  if group < @hashed_count() { @hashes = none }
  (width, start) = (@width(), group * @width())
  var united = copy @candidates(group)
  for at, word in @candidates(source) { united[at] |= word }
  proof blocks_united(@set(group), @set(source), united, @blocks(group), @blocks(source))
  @summaries[group] = Summary {
    count: u32(count_of(united)),
    blocks: @blocks(group) | @blocks(source),
  }

  @words[start..start + width].copy_from(united)
  prove @set(group) == united
  prove every other in 0..@founder_counts.size {
    other == group or @set(other) == (old self).set(other)
  } by {
    rows_apart(other, group, word_count(@version_count))
  }
}

pub spec fn Groups.has_united(self, before: Groups, group: Int, source: Int) -> Bool {
  @version_count == before.version_count
    and @has_founders_of(before)
    and (every other in 0..@count() { other == group or @set(other) == before.set(other) })
    and every version: Size {
      @has(group, version) == (before.has(group, version) or before.has(source, version))
    }
}

// Returns the group's candidates that the other doesn't have.
pub fn Groups.difference(self, group: Size, other: Size) -> VersionSet {
  proved require group < @count() and other < @count()

  claim every version: Size {
    is_member(result.words, version) == (@has(group, version) and not @has(other, version))
  }

  var versions = VersionSet { words: @candidates(group) }
  versions.remove_all(@candidates(other))
  versions
}
