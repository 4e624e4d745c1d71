// Splits the groups for one new version.
part of groups

// What a new version does to the groups. It's worked out first, since the version may be refused.
pub type Split {
  // The groups that will have the version as a candidate, including the new ones.
  pub readonly accepting: List<Size>,
  // For each new group, the one that it splits from.
  pub readonly sources: List<Size> = [],
  // The types that move to a new group.
  pub readonly moves: List<(TypeId, Size)> = [],
  // How many types it took a look at.
  pub readonly visited_count: Size = 0,
  // How many founders each group will have, if it's new or the version cuts or takes it.
  recounts: List<(Size, Int)> = [],
  root_count: Size,
}

// How many of a new group's members are founders, before they leave their old group and after.
type Founders { before: u32 = 0, after: u32 = 0 }

// A version that names the same type as `other` splits nothing.
pub fn Groups.split_like(self, hierarchy: Hierarchy, other: Size) -> Split {
  claim result.is_like(self, other) and result.is_for(hierarchy)

  Split { accepting: @accepting(other), root_count: hierarchy.root_count }
}

// Returns the groups that have this version as a candidate.
fn Groups.accepting(self, version: Size) -> List<Size> {
  claim is_increasing(result)
  claim every group: Size {
    result.has(group) == (group < @count() and @has(group, version))
  }

  var found = List<Size>()
  for group in 0..@count() {
    invariant is_increasing(found) and every earlier in found { earlier < group }

    if has_version(@candidates(group), version) { found.push(group) }
  }

  found
}

// A version that names this type splits each group that's only partly under it.
pub fn Groups.split_by(
  self,
  hierarchy: Hierarchy,
  named: TypeId,
  map: GroupMap,
  column: Column,
) -> Split {
  spec group_of = map.groups(column)

  proved require map.type_count == hierarchy.types.size and @counts_founders(hierarchy, group_of)

  claim result.is_right(self, Cut { hierarchy, group_of, top: Int(named) })

  spec cut = Cut { hierarchy, group_of, top: Int(named) }
  family = hierarchy.family(named)
  groups = family.map(id => Size(map.get(id, column)))
  touched = count_founders(hierarchy, named, family, groups, map, column)
  var split = @split_partial(touched, hierarchy.root_count)
  split.visited_count = family.size
  proof partial_groups_split(split, self, cut, touched)
  if split.sources.is_empty() { return split }

  spec after = cut.regrouped(@count(), split.sources)
  var moves = List<(TypeId, Size)>()
  for at, id in family {
    invariant every (moved, group) in moves { after.get(Int(moved)) == Int(group) }
    invariant every done in 0..at {
      after[Int(family[done])] == groups[done] or has_move(moves, Int(family[done]))
    }

    entry = touched.position(groups[at]) else panic("each part of a group has a founder")
    proof member_moves(split, self, cut, touched, Int(id), entry)
    if split.accepting[entry] != groups[at] { moves.push((id, split.accepting[entry])) }
  }

  prove are_moves(moves, group_of, after)
  split.moves = moves
  split
}

// Counts the founders that each group has in the family.
inline fn count_founders(
  hierarchy: Hierarchy,
  named: TypeId,
  family: [TypeId],
  groups: [Size],
  map: GroupMap,
  column: Column,
) -> Map<Size, Founders> {
  spec cut = Cut { hierarchy, group_of: map.groups(column), top: Int(named) }

  proved require map.type_count == hierarchy.types.size
  proved require hierarchy.is_family(family, Int(named))
    and are_groups_of(groups, family, cut.group_of)

  claim cut.is_tallied(result, hierarchy.types.size)

  var touched = Map<Size, Founders>()
  for at, id in family {
    invariant cut.is_tallied(touched, end_of(family, at))

    proof strangers_skipped(cut, touched, family, at, Int(id))
    var is_founder = true, will_be_founder = true
    parents = hierarchy.types[id].parents[..]
    proof under_by_parents(hierarchy, Int(id), Int(named))
    for done, parent in parents {
      invariant is_founder
        == every other in 0..done { cut.group_of[Int(parents[other])] != groups[at] }
      invariant will_be_founder
        == every other in 0..done { not cut.takes(Int(parents[other]), groups[at]) }

      if map.get(parent, column) != groups[at] { continue }
      is_founder = false
      if id != named and (parents.size == 1 or has_sorted(family, parent)) {
        will_be_founder = false
      }
    }

    if will_be_founder {
      edit founders = touched.get_or_insert(groups[at], Founders {})
      founders.before += u32(is_founder)
      founders.after += 1
    }
  }

  touched
}

fn has_sorted(ids: [TypeId], id: TypeId) -> Bool {
  proved require is_ascending(ids)

  claim result == has_id(ids, Int(id))

  ids.get(ids.partition_point(other => other < id)) == id
}

// Gives each touched group an accepting one, in order. That's a new group if some founders stay.
inline fn Groups.split_partial(self, touched: Map<Size, Founders>, root_count: Size) -> Split {
  claim result.answers(self, touched.entry_list(), touched.size) and result.moves.is_empty()
  claim result.root_count == root_count and result.recounts_touched(self, touched)

  var split = Split { accepting: [], root_count }
  for at in 0..touched.size {
    // Each earlier group has an accepting one, and both have their recounts.
    invariant split.answers(self, touched.entry_list(), at)
      and split.recounts_touched(self, touched)

    (group, taken) = (touched.key_at(at), touched.value_at(at))
    total = @founders(group, root_count)
    if taken.before == total {
      split.accepting.push(group)
      split.recounts.push((group, total))
    } else {
      new_group = @count() + split.sources.size
      split.accepting.push(new_group)
      split.sources.push(group)
      split.recounts.push((group, total - taken.before))
      split.recounts.push((new_group, taken.after))
    }
  }

  split
}

pub fn Groups.add_version(edit self, split: Split) {
  proved require split.fits(self)

  claim @is_split(old self, split)

  version = @version_count
  @add_blank_version()
  @add_copies(split)

  spec copied = self
  for at, group in split.accepting {
    invariant every other in 0..@count() {
      every member: Size {
        @has(other, member)
          == (copied.has(other, member) or (member == version and split.accepting[..at].has(other)))
      }
    }

    @add_candidate(group, version)
  }

  // This comes last, since a group may have stopped being bare.
  @recount(split)
}

inline fn Groups.recount(edit self, split: Split) {
  claim @keeps_sets(old self) and @is_recounted(old self, split.recounts, split.root_count)
  claim @count() == (old self).count()

  for (group, count) in split.recounts { @set_founders(group, count, split.root_count) }
}

// Counts one more version, which isn't anyone's candidate yet. It drops the hashes, since the sets
// are about to change.
fn Groups.add_blank_version(edit self) {
  claim @version_count == old @version_count + 1
    and @founder_tallies == old @founder_tallies
    and @hashes is none
  claim every group in 0..@count() {
    every version: Size { @has(group, version) == (old self).has(group, version) }
  }

  @hashes = none
  if @version_count % 64 == 0 {
    spec sets = @sets().map(set => set + [0])
    var wider = List<u64>()

    // A power of two lets the next widening reuse the memory that this one frees.
    wider.reserve(1 << (@count() * (@width() + 1)).bit_width())
    for group in 0..@count() {
      invariant has_rows(wider, sets[..group], @width() + 1)

      wider.extend(@candidates(group))
      wider.push(0)
    }

    if block_shift(@width() + 1) != block_shift(@width()) {
      @summaries = List.filled_by(@count(), group => Summary.of(wider.chunk(group, @width() + 1)))
    }

    prove every group, summary in @summaries { summary.is_of(sets[group]) } by {
      summary_stays((old @summaries)[group], (old self).set(group))
    }

    @words = wider
  }

  @version_count += 1
}

// Adds the new groups, each with the candidates of its source.
inline fn Groups.add_copies(edit self, split: Split) {
  proved require split.fits(self)

  claim @has_copies(old self, split, split.sources.size)

  for at, source in split.sources {
    invariant @has_copies(old self, split, at)

    @add_group(source)
  }
}

fn Groups.add_candidate(edit self, group: Size, version: Size) {
  proved require group < @count() and version < @version_count and @hashes is none

  claim @version_count == old @version_count and @founder_tallies == old @founder_tallies
  claim every other in 0..@count() { other == group or @set(other) == (old self).set(other) }

  claim every other: Size {
    @has(group, other) == (other == version or (old self).has(group, other))
  }

  block = (version / 64) >> block_shift(@width())
  is_new = not has_version(@candidates(group), version)
  @words[group * @width() + version / 64] |= u64(1) << (version % 64)
  @summaries[group].count += u32(is_new)
  @summaries[group].blocks |= u32(1) << block

  proof candidate_added(
    old @words,
    @words,
    word_count(@version_count),
    @founder_tallies.size,
    group,
    version,
    (old @summaries)[group],
    @summaries[group],
  )
}
