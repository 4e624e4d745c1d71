// Finds or makes the group of a type that's added after its versions.
part of groups

// Returns the group of a new type, or none if its parents' candidates make a new combination.
pub fn Groups.group_under(self, parent_groups: [Size]) -> Size? {
  proved require every group in parent_groups { group < @count() }

  claim @is_found(result, parent_groups)

  if parent_groups is [a, b] {
    if has_all(@candidates(a), @candidates(b)) { return a }
    if has_all(@candidates(b), @candidates(a)) { return b }
  }

  candidates = @gather(parent_groups)
  words = candidates.words[..]
  if @hashes is some(hashes)
      and hashes.position(hash_of(words)) is some(group)
      and @candidates(group) == words {
    return group
  }

  // Only the right group has as many candidates and agrees in these words, so no other is read in
  // full.
  count = count_of(words)
  var telling = List<Size>()
  for at, word in words {
    if word != 0 { telling.push(at) }
  }

  for group in @hashed_count()..@count() {
    invariant every done in 0..group { @set(done) != words }

    if @summaries[group].count != count { continue }
    own = @candidates(group)
    if telling.all(at => own[at] == words[at]) and own == words { return group }
  }

  prove every group in 0..@count() { not @unites(group, parent_groups) } by {
    if @unites(group, parent_groups) { same_members(@set(group), words) }
  }

  none
}

// `found` is the group that has just these groups' candidates, or none if no group does.
pub spec fn Groups.is_found(self, found: Size?, parent_groups: [Size]) -> Bool {
  match found {
    some(group) => group < @count() and @unites(group, parent_groups)
    none => every group in 0..@count() { not @unites(group, parent_groups) }
  }
}

pub spec fn Groups.unites(self, group: Int, others: [Size]) -> Bool {
  every version: Size { @has(group, version) == @any_has(others, version) }
}

pub spec fn Groups.any_has(self, groups: [Size], version: Int) -> Bool {
  any group in groups { @has(group, version) }
}

fn Groups.gather(self, groups: [Size]) -> VersionSet {
  proved require every group in groups { group < @count() }

  claim result.words.size == word_count(@version_count)
  claim every version: Size {
    is_member(result.words, version) == @any_has(groups, version)
  }

  var versions = VersionSet.empty(@version_count)
  for group in groups { versions.add_all(@candidates(group)) }

  versions
}

fn Groups.hashed_count(self) -> Size { @hashes.map(hashes => hashes.size) else 0 }

// A search of fewer groups than this is too short for hashes to pay for their time and memory.
const least_unhashed = 64

// A late type adds at most one group, so hashing two is the least that catches up.
const least_pace = 2

// What hashing a group may cost, for each of its words and for storing the hash. The unit is one
// group of the search in `group_under`, which usually compares just a count. To measure the two
// again, run `stet profile` on just `many_combinations`, from test/late_vs_early_types.stet.
const hash_word_cost = 4
const hash_store_cost = 100

// Hashes a few more groups, in less time than a search of the others takes. So one late type pays
// little for hashes that it may never need, and a long run of them soon stops searching.
pub fn Groups.hash_more(edit self) {
  claim @keeps_sets(old self) and @count() == (old self).count() and @has_groups_of(old self)

  start = @hashed_count()
  if @count() - start < least_unhashed { return }

  var hashes = @hashes.take() else Box.of(Set<u64>())
  pace = least_pace + (@count() - start) / (hash_word_cost * @width() + hash_store_cost)
  for group in start..start + pace {
    invariant hashes.size == group
      and every done in 0..group { hashes.key_at(done) == hash_of(@set(done)) }

    if not hashes.add(hash_of(@candidates(group))) { break }
  }

  @hashes = hashes
}

pub spec fn Groups.has_groups_of(self, before: Groups) -> Bool {
  @sets() == before.sets()
    and every root_count: Int { @all_founders(root_count) == before.all_founders(root_count) }
}

// Counts the newest type as one of its group's founders. `root_count` includes it, if it's a root.
pub fn Groups.add_founder(edit self, group: Size, is_first: Bool, is_root: Bool, root_count: Size) {
  claim @has_new_founder(old self, group, is_first, is_root, root_count)

  older = if is_first { 0 } else { @founders(group, root_count - Int(is_root)) }
  @set_founders(group, older + 1, root_count)
}

pub spec fn Groups.has_new_founder(
  self,
  before: Groups,
  group: Size,
  is_first: Bool,
  is_root: Bool,
  root_count: Int,
) -> Bool {
  older = if is_first {
    0
  } else {
    before.all_founders(root_count - Int(is_root)).get(group) else 0
  }

  @has_set_founders(before, group, older + 1, root_count)
}

// Gives the group the candidates of `source` too.
pub fn Groups.add_candidates(edit self, group: Size, source: Size) {
  proved require source < group < @count()

  claim @has_united(old self, group, source)

  if group < @hashed_count() { @hashes = none }
  (width, start) = (@width(), group * @width())
  var united = copy @candidates(group)
  for at, word in @candidates(source) { united[at] |= word }
  proof blocks_united(@set(group), @set(source), united, @blocks(group), @blocks(source))
  @summaries[group] = Summary {
    count: u32(count_of(united)),
    blocks: @blocks(group) | @blocks(source),
  }

  @words[start..start + width].copy_from(united)
  prove @set(group) == united
  prove every other in 0..@founder_tallies.size {
    other == group or @set(other) == (old self).set(other)
  } by {
    rows_apart(other, group, word_count(@version_count))
  }
}

pub spec fn Groups.has_united(self, before: Groups, group: Int, source: Int) -> Bool {
  @version_count == before.version_count
    and @founder_tallies == before.founder_tallies
    and (every other in 0..@count() { other == group or @set(other) == before.set(other) })
    and every version: Size {
      @has(group, version) == (before.has(group, version) or before.has(source, version))
    }
}

// Returns the group's candidates that the other doesn't have.
pub fn Groups.difference(self, group: Size, other: Size) -> VersionSet {
  proved require group < @count() and other < @count()

  claim every version: Size {
    is_member(result.words, version) == (@has(group, version) and not @has(other, version))
  }

  var versions = VersionSet { words: @candidates(group) }
  versions.remove_all(@candidates(other))
  versions
}

// Returns the groups that have any of these candidates. If that would be slow, it returns them all.
pub fn Groups.may_accept(self, versions: SparseSet) -> List<Size> {
  claim @lists_accepting(result, versions)

  if versions.is_wide() { return List.filled_by(@count(), group => Size(group)) }

  var found = List<Size>()
  for group in 0..@count() {
    invariant is_increasing(found) and every earlier in found { earlier < group }

    if versions.shares_any(@candidates(group)) { found.push(group) }
  }

  found
}

pub spec fn Groups.lists_accepting(self, listed: [Size], versions: SparseSet) -> Bool {
  is_increasing(listed)
    and (every group in listed { group < @count() })
    and every group in 0..@count() { listed.has(group) or not versions.meets(@set(group)) }
}
