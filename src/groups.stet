// Groups the types that behave alike in one argument position of one function.
//
// A type's candidates are the versions that accept it there, because they name it or one of its
// ancestors. Two types share a group exactly when they have the same candidates.
//
// A group's founders are the members that have no parent in it. Every other member is under one of
// them, so counting founders is enough to tell whether a type is above the whole group. Unlike a
// count of members, that doesn't change when a type with one parent is added.
import ./hierarchy { Hierarchy, TypeId }
import ./version_set { VersionSet, Versions, has_all, has_version }

pub type Groups {
  version_count: Size,
  // The first group's candidates, then the second's, and so on.
  words: List<u64>,
  founder_counts: List<u32>,
}

pub data Grouping { groups: Groups, group_of_type: List<u32> }

// What a new version does to the groups. It's worked out first, since the version may be refused.
pub type Split {
  // The groups that will have the version as a candidate, including the new ones.
  pub readonly accepting: List<Size>,
  // For each new group, the one that it splits from.
  pub readonly sources: List<Size> = [],
  // The types that move to a new group.
  pub readonly moves: List<(TypeId, Size)> = [],
  founders: List<Founders> = [],
}

// How many of a new group's members are founders, before they leave their old group and after.
type Founders { before: u32 = 0, after: u32 = 0 }

pub fn Groups.count(self) -> Size { @founder_counts.size }

pub inline fn Groups.candidates(self, group: Size) -> Versions { @words.chunk(group, @width()) }

fn Groups.width(self) -> Size { @version_count.ceil_div(64) }

// Returns the groups that have this version as a candidate.
pub fn Groups.accepting(self, version: Size) -> List<Size> {
  var found = List<Size>()
  for group in 0..@count() {
    if has_version(@candidates(group), version) { found.push(group) }
  }

  found
}

// `named` has the type that each version names in this position. One pass is enough, and needs no
// subtype tests, since a type's candidates are its parents' plus the versions that name it.
pub fn group_types(hierarchy: Hierarchy, named: [TypeId]) -> Grouping {
  var versions = List.filled_by(named.size, version => version)
  versions.sort_by_int(version => Int(named[version]))

  var founder_counts = Map<VersionSet, u32>()
  var group_of_type = List<u32>(), next = 0
  for id: TypeId, info in hierarchy.types {
    first = next
    while next < versions.size and named[versions[next]] == id { next += 1 }

    // Most types only inherit, from one parent.
    if first == next and info.parents is [parent] {
      group_of_type.push(group_of_type[Int(parent)])
      continue
    }

    var candidates = VersionSet.empty(named.size)
    for parent in info.parents {
      candidates.add_all(founder_counts.key_at(group_of_type[Int(parent)]).words)
    }

    for version in versions[first..next] { candidates.add(version) }
    group = founder_counts.position_or_insert(candidates, 0)
    if info.parents.all(parent => group_of_type[Int(parent)] != group) {
      founder_counts.value_at(group) += 1
    }

    group_of_type.push(u32(group))
  }

  var words = List<u64>()
  for candidates, _ in founder_counts { words.extend(candidates.words) }
  groups = Groups { version_count: named.size, words, founder_counts: founder_counts.values() }
  Grouping { groups, group_of_type }
}

// A version that names the same type as `other` splits nothing.
pub fn Groups.split_like(self, other: Size) -> Split { Split { accepting: @accepting(other) } }

// A version that names this type splits each group that's only partly under it.
pub fn Groups.split_by(
  self,
  hierarchy: Hierarchy,
  named: TypeId,
  group_of: fn(TypeId) -> Size,
) -> Split {
  family = hierarchy.family(named)
  groups = family.map(group_of)
  var touched = Map<Size, Founders>()
  for at, id in family {
    var is_founder = true, will_be_founder = true
    parents = hierarchy.types[id].parents[..]
    for parent in parents {
      if group_of(parent) != groups[at] { continue }
      is_founder = false
      if id != named and (parents.size == 1 or has_sorted(family, parent)) {
        will_be_founder = false
      }
    }

    if will_be_founder {
      edit founders = touched.get_or_insert(groups[at], Founders {})
      founders.before += u32(is_founder)
      founders.after += 1
    }
  }

  var split = Split { accepting: [] }
  for group, founders in touched {
    if founders.before == @founder_counts[group] {
      split.accepting.push(group)
    } else {
      split.accepting.push(@count() + split.sources.size)
      split.sources.push(group)
      split.founders.push(founders)
    }
  }

  if split.sources.is_empty() { return split }

  for at, id in family {
    place = touched.position(groups[at]) else panic("each part of a group has a founder")
    if split.accepting[place] != groups[at] { split.moves.push((id, split.accepting[place])) }
  }

  split
}

fn has_sorted(ids: [TypeId], id: TypeId) -> Bool {
  ids.get(ids.partition_point(other => other < id)) == id
}

pub fn Groups.add_version(edit self, split: Split) {
  version = @version_count
  if version % 64 == 0 { @add_word() }
  @version_count += 1

  for at, source in split.sources {
    @add_group(source)
    @founder_counts[source] -= split.founders[at].before
    @founder_counts[@count() - 1] = split.founders[at].after
  }

  for group in split.accepting { @add_candidate(group, version) }
}

// Gives each set room for 64 more versions.
fn Groups.add_word(edit self) {
  var wider = List<u64>()
  for group in 0..@count() {
    wider.extend(@candidates(group))
    wider.push(0)
  }

  @words = wider
}

// Returns the group of a new type, or none if its parents' candidates make a new combination.
pub fn Groups.group_under(self, parent_groups: [Size]) -> Size? {
  if parent_groups is [a, b] {
    if has_all(@candidates(a), @candidates(b)) { return a }
    if has_all(@candidates(b), @candidates(a)) { return b }
  }

  var candidates = VersionSet.empty(@version_count)
  for group in parent_groups { candidates.add_all(@candidates(group)) }

  // Few groups have the newest of the candidates, so its word rules out most of them.
  (words, width) = (candidates.words[..], @width())
  telling = words.find_last_where(word => word != 0)
  for group in 0..@count() {
    if telling is some(at) and @words[group * width + at] != words[at] { continue }
    if @candidates(group) == words { return group }
  }

  none
}

pub fn Groups.add_founder(edit self, group: Size) { @founder_counts[group] += 1 }

// Adds a group for one new type. It starts with the candidates of `source`.
pub fn Groups.add_group(edit self, source: Size?) {
  @words.grow_by(@width(), 0)
  if source is some(group) {
    @words.copy_items(group * @width(), @count() * @width(), @width())
  }

  @founder_counts.push(1)
}

pub fn Groups.add_candidate(edit self, group: Size, version: Size) {
  @words[group * @width() + version / 64] |= u64(1) << (version % 64)
}

// Returns the versions that some of `others` have as candidates, and `group` doesn't.
pub fn Groups.missing(self, group: Size, others: [Size]) -> List<Size> {
  var versions = VersionSet.empty(@version_count)
  for other in others { versions.add_all(@candidates(other)) }
  versions.remove_all(@candidates(group))
  versions.members()
}
