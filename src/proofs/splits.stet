// Why a grouping stays right when one new version splits its groups.
part of groups

// A new version that names `top` cuts each group into the members that are under it, and the rest.
pub spec data Cut { hierarchy: Hierarchy, group_of: List<Int>, top: Int }

spec fn Cut.takes(self, id: Int, group: Int) -> Bool {
  @group_of.get(id) == group and @hierarchy.is_under(id, @top)
}

spec fn Cut.takes_a_parent(self, id: Int, group: Int) -> Bool {
  0 <= id < @hierarchy.types.size
    and any parent in @hierarchy.types[id].parents { @takes(Int(parent), group) }
}

// How many of the group's founders it takes, among the types before `end`.
spec fn Cut.founders_before(self, group: Int, end: Int) -> Int {
  decreases max(end, 0)
  claim result >= 0

  if end <= 0 { return 0 }
  is_founder = @takes(end - 1, group) and not has_parent_in(@hierarchy, @group_of, end - 1, group)
  @founders_before(group, end - 1) + Int(is_founder)
}

// How many founders the part that it takes would have by itself.
spec fn Cut.founders_after(self, group: Int, end: Int) -> Int {
  decreases max(end, 0)
  claim result >= 0

  if end <= 0 { return 0 }
  @founders_after(group, end - 1)
    + Int(@takes(end - 1, group) and not @takes_a_parent(end - 1, group))
}

// Each type's group once `sources` have split, if there were `count` groups before.
pub spec fn Cut.regrouped(self, count: Int, sources: [Size]) -> [Int] {
  opaque

  claim result.size == @group_of.size
  claim every id, group in result {
    if @hierarchy.is_under(id, @top) and any source in sources { source == @group_of[id] } {
      count <= group < count + sources.size and sources[group - count] == @group_of[id]
    } else {
      group == @group_of[id]
    }
  }

  range_list(0, @group_of.size).map(id => {
    group = @group_of[id]
    if @hierarchy.is_under(id, @top) and sources.find_where(source => source == group) is some(at) {
      count + at
    } else {
      group
    }
  })
}

pub spec fn has_move(moves: [(TypeId, Size)], id: Int) -> Bool {
  any entry in moves { Int(entry.0) == id }
}

pub spec fn are_moves(moves: [(TypeId, Size)], before: [Int], after: [Int]) -> Bool {
  (every (id, group) in moves { after.get(Int(id)) == Int(group) })
    and every id, group in after { before.get(id) == group or has_move(moves, id) }
}

// Two types that move to one group, or stay in one, are on the same side of `top`.
pub spec fn tell_top(
  moves: [(TypeId, Size)],
  hierarchy: Hierarchy,
  group_of: [Int],
  top: Int,
) -> Bool {
  opaque

  (every (a, group) in moves {
    Int(a) < group_of.size and every (b, other) in moves {
      if group == other {
        hierarchy.is_under(Int(a), top) == hierarchy.is_under(Int(b), top)
      }
    }
  })
    and every a in 0..group_of.size {
      every b in 0..group_of.size {
        if group_of[a] == group_of[b] and not has_move(moves, a) and not has_move(moves, b) {
          hierarchy.is_under(a, top) == hierarchy.is_under(b, top)
        }
      }
    }
}

pub proof fn moves_tell(split: Split, groups: Groups, cut: Cut) {
  require split.is_right(groups, cut)
  claim tell_top(split.moves, cut.hierarchy, cut.group_of, cut.top)
}

pub spec fn Split.fits(self, groups: Groups) -> Bool {
  are_parts(@accepting, @sources, groups.count())
}

spec fn are_parts(accepting: [Size], sources: [Size], count: Int) -> Bool {
  sources.all_distinct(group => group)
    and accepting.all_distinct(group => group)
    and (every source in sources { source < count and not accepting.has(source) })
    and (every group in accepting { group < count + sources.size })
    and every group in count..count + sources.size {
      any other in accepting { other == group }
    }
}

pub spec fn Split.is_right(self, groups: Groups, cut: Cut) -> Bool {
  after = cut.regrouped(groups.count(), @sources)
  @fits(groups)
    and @root_count == roots_before(cut.hierarchy.types, cut.group_of.size)
    and cut.is_accepted_by(@accepting, after)
    and cut.has_founders(groups, @accepting, @sources, @recounts)
    and are_moves(@moves, cut.group_of, after)
}

spec fn Cut.is_accepted_by(self, accepting: [Size], after: [Int]) -> Bool {
  opaque

  every id, group in after {
    (any other in accepting { other == group }) == @hierarchy.is_under(id, @top)
  }
}

// Both parts of each source have founders, and the recounts are right. Any other group keeps its
// founders, and is only bare if it stays so.
spec fn Cut.has_founders(
  self,
  groups: Groups,
  accepting: [Size],
  sources: [Size],
  recounts: [(Size, Int)],
) -> Bool {
  opaque

  (count, end) = (groups.count(), @group_of.size)
  (every source in sources {
    source < count
      and @founders_before(source, end) < founder_count(@hierarchy, @group_of, source, end)
      and @founders_after(source, end) > 0
  })
    and (every (group, founders) in recounts {
      founders == @founders_left(count, sources, group, end)
    })
    and every group in 0..count + sources.size {
      has_recount(recounts, group)
        or (group < count
          and not lists(sources, group)
          and not (lists(accepting, group) and groups.is_bare(group)))
    }
}

// How many founders a group has among the types before `end`, once `sources` have split.
spec fn Cut.founders_left(self, count: Int, sources: [Size], group: Int, end: Int) -> Int {
  if sources.get(group - count) is some(source) { return @founders_after(source, end) }
  founder_count(@hierarchy, @group_of, group, end)
    - if lists(sources, group) { @founders_before(group, end) } else { 0 }
}

spec fn has_recount(recounts: [(Size, Int)], group: Int) -> Bool {
  any entry in recounts { entry.0 == group }
}

pub spec fn Groups.counts_founders(self, hierarchy: Hierarchy, group_of: [Int]) -> Bool {
  count_founders_of(
    hierarchy,
    @all_founders(roots_before(hierarchy.types, group_of.size)),
    group_of,
  ) and every group in group_of { 0 <= group < @count() }
}

pub proof fn founders_are_counted(
  groups: Groups,
  hierarchy: Hierarchy,
  named: [TypeId],
  group_of: [Int],
) {
  require groups.are_right(hierarchy, named, group_of)
  claim groups.counts_founders(hierarchy, group_of)
}

pub spec fn Split.is_like(self, groups: Groups, other: Size) -> Bool {
  @sources.is_empty()
    and @moves.is_empty()
    and @recounts.is_empty()
    and is_increasing(@accepting)
    and every group: Size {
      @accepting.has(group) == (group < groups.count() and groups.has(group, other))
    }
}

pub spec fn Split.is_for(self, hierarchy: Hierarchy) -> Bool { @root_count == hierarchy.root_count }

pub proof fn like_is_right(split: Split, groups: Groups, cut: Cut, named: [TypeId], other: Size) {
  require groups.are_right(cut.hierarchy, named, cut.group_of), split.is_like(groups, other)
  require split.is_for(cut.hierarchy), cut.group_of.size == cut.hierarchy.types.size
  require other < named.size, Int(named[other]) == cut.top
  claim split.is_right(groups, cut)

  candidates_are_right(groups, cut.hierarchy, named, cut.group_of)
}

spec fn Cut.is_tallied(self, touched: Map<Size, Founders>, end: Int) -> Bool {
  opaque

  every group: Size { @is_tally(touched.get(group), group, end) }
}

spec fn Cut.is_tally(self, tally: Founders?, group: Int, end: Int) -> Bool {
  founders = tally else Founders {}
  founders.before == @founders_before(group, end)
    and founders.after == @founders_after(group, end)
    and (tally is none or founders.after > 0)
}

spec fn end_of(family: [TypeId], count: Int) -> Int {
  if family.get(count - 1) is some(id) { Int(id) + 1 } else { 0 }
}

proof fn strangers_skipped(
  cut: Cut,
  touched: Map<Size, Founders>,
  family: [TypeId],
  at: Int,
  end: Int,
) {
  require cut.hierarchy.is_family(family, cut.top),
    0 <= at <= family.size,
    cut.is_tallied(touched, end_of(family, at))
  require end == if at < family.size { Int(family[at]) } else { cut.hierarchy.types.size }
  claim cut.is_tallied(touched, end)

  prove every id in end_of(family, at)..end { not has_id(family, id) }

  unfold cut.is_tallied(touched, end_of(family, at))
}

// It takes all of a group if it takes all of the founders, and any part that it takes has one.
proof fn founders_tell(cut: Cut, group: Int, end: Int) {
  spec total = founder_count(cut.hierarchy, cut.group_of, group, end)

  require 0 <= end <= cut.hierarchy.types.size
  decreases end

  claim cut.founders_before(group, end) <= total
  claim if cut.founders_before(group, end) == total {
    every id in 0..end {
      if cut.group_of.get(id) == group { cut.takes(id, group) }
    }
  }

  claim if cut.founders_after(group, end) == 0 {
    every id in 0..end { not cut.takes(id, group) }
  }

  if end > 0 { founders_tell(cut, group, end - 1) }
}

// The split has dealt with the first `done` of the touched groups.
spec fn Split.answers(
  self,
  groups: Groups,
  entries: [MapEntry<Size, Founders>],
  done: Int,
) -> Bool {
  opaque

  count = groups.count()
  @accepting.size == done
    and done <= entries.size
    and (every at, group in @accepting {
      entry = entries[at]
      entry.key < count
        and has_recount(@recounts, entry.key)
        and has_recount(@recounts, group)
        and if entry.value.before == groups.all_founders(@root_count)[entry.key] {
          group == entry.key
        } else {
          count <= group < count + @sources.size and @sources[group - count] == entry.key
        }
    })
    and every at in 0..@sources.size { lists(@accepting, count + at) }
}

// Each recount is what the touched groups' founders come to.
spec fn Split.recounts_touched(self, groups: Groups, touched: Map<Size, Founders>) -> Bool {
  opaque

  every (group, founders) in @recounts {
    group < groups.count() + @sources.size
      and touched.get(Size(@origin(groups.count(), group))) is some(taken)
      and if groups.all_founders(@root_count).get(group) is some(total) {
        founders == if taken.before == total { total } else { total - taken.before }
      } else {
        founders == taken.after
      }
  }
}

spec fn lists(groups: [Size], group: Int) -> Bool {
  any other in groups { other == group }
}

proof fn source_is_partial(split: Split, groups: Groups, touched: Map<Size, Founders>, at: Int) {
  spec source = split.sources[at]

  require split.answers(groups, touched.entry_list(), touched.size), 0 <= at < split.sources.size

  claim source < groups.count()
    and touched.position(source) is some(entry)
    and split.accepting.get(entry) is some(group)
    and group == groups.count() + at
  claim touched.get(source) is some(founders)
    and groups.all_founders(split.root_count).get(source) != Int(founders.before)
}

proof fn member_moves(
  split: Split,
  groups: Groups,
  cut: Cut,
  touched: Map<Size, Founders>,
  id: Int,
  entry: Int,
) {
  spec after = cut.regrouped(groups.count(), split.sources)

  require split.answers(groups, touched.entry_list(), touched.size), 0 <= entry < touched.size
  require cut.takes(id, touched.entry_list()[entry].key)

  claim entry < split.accepting.size and after[id] == split.accepting[entry]

  unfold split.answers(groups, touched.entry_list(), touched.size)
  if after[id] >= groups.count() {
    source_is_partial(split, groups, touched, after[id] - groups.count())
  }
}

proof fn member_is_accepted(
  split: Split,
  groups: Groups,
  cut: Cut,
  touched: Map<Size, Founders>,
  id: Int,
) {
  spec end = cut.group_of.size

  require split.answers(groups, touched.entry_list(), touched.size), cut.is_tallied(touched, end)
  require groups.counts_founders(cut.hierarchy, cut.group_of),
    split.is_for(cut.hierarchy),
    0 <= id < end,
    end == cut.hierarchy.types.size

  claim lists(split.accepting, cut.regrouped(groups.count(), split.sources)[id])
    == cut.hierarchy.is_under(id, cut.top)

  group = Size(cut.group_of[id])
  founders_tell(cut, group, end)
}

proof fn partial_groups_split(
  split: Split,
  groups: Groups,
  cut: Cut,
  touched: Map<Size, Founders>,
) {
  spec end = cut.group_of.size
  spec after = cut.regrouped(groups.count(), split.sources)

  require split.answers(groups, touched.entry_list(), touched.size), cut.is_tallied(touched, end)
  require split.recounts_touched(groups, touched)
  require groups.counts_founders(cut.hierarchy, cut.group_of),
    split.is_for(cut.hierarchy),
    end == cut.hierarchy.types.size

  claim split.fits(groups) and cut.is_accepted_by(split.accepting, after)
  claim cut.has_founders(groups, split.accepting, split.sources, split.recounts)

  answers_fit(split, groups, touched)
  prove every at, source in split.sources {
    touched.get(source) is some(taken)
      and cut.is_tally(taken, source, end)
      and taken.before < groups.all_founders(split.root_count)[source]
  } by {
    source_is_partial(split, groups, touched, at)
  }

  prove every id, group in after {
    lists(split.accepting, group) == cut.hierarchy.is_under(id, cut.top)
  } by {
    member_is_accepted(split, groups, cut, touched, id)
  }
}

proof fn answers_fit(split: Split, groups: Groups, touched: Map<Size, Founders>) {
  require split.answers(groups, touched.entry_list(), touched.size)
  claim split.fits(groups)

  prove every group in groups.count()..groups.count() + split.sources.size {
    lists(split.accepting, group)
  }
}

// The group that one came from, if there were `count` before the split.
pub spec fn Split.origin(self, count: Int, group: Int) -> Int {
  @sources.get(group - count) else group
}

// Each group has the founders of one of its recounts, or else the tally that it had.
spec fn Groups.is_recounted(
  self,
  before: Groups,
  recounts: [(Size, Int)],
  root_count: Int,
) -> Bool {
  opaque

  every group, founders in @all_founders(root_count) {
    if has_recount(recounts, group) {
      any entry in recounts { entry.0 == group and entry.1 == founders }
    } else {
      group >= before.count() or @founder_tallies[group] == before.founder_tallies[group]
    }
  }
}

spec fn Groups.has_copies(self, before: Groups, split: Split, done: Int) -> Bool {
  @version_count == before.version_count
    and @count() == before.count() + done
    and before.founder_tallies.is_prefix_of(@founder_tallies)
    and every group in 0..@count() {
      every version: Size {
        @has(group, version) == before.has(split.origin(before.count(), group), version)
      }
    }
}

pub spec fn Groups.is_split(self, before: Groups, split: Split) -> Bool {
  @version_count == before.version_count + 1
    and @count() == before.count() + split.sources.size
    and @is_recounted(before, split.recounts, split.root_count)
    and every group in 0..@count() {
      every version: Size {
        @has(group, version)
          == (before.has(split.origin(before.count(), group), version)
            or (version == before.version_count and split.accepting.has(group)))
      }
    }
}

proof fn founders_regrouped(split: Split, groups: Groups, cut: Cut, group: Int, end: Int) {
  spec count = groups.count()
  spec after = cut.regrouped(count, split.sources)

  require split.sources.all_distinct(source => source), 0 <= group < count + split.sources.size
  require 0 <= end <= cut.group_of.size <= cut.hierarchy.types.size,
    every other in cut.group_of { other < count }
  decreases end

  claim founder_count(cut.hierarchy, after, group, end)
    == cut.founders_left(count, split.sources, group, end)

  if end == 0 { return }
  id = end - 1
  founders_regrouped(split, groups, cut, group, id)
}

proof fn split_groups_differ(before: Groups, after: Groups, split: Split, a: Int, b: Int) {
  require split.fits(before), after.is_split(before, split), all_differ(before.sets())
  require every group in 0..before.count() { not before.has(group, before.version_count) }
  require 0 <= a < after.count(), 0 <= b < after.count(), a != b
  claim differ(after.set(a), after.set(b))

  (from_a, from_b) = (split.origin(before.count(), a), split.origin(before.count(), b))
  prove not before.has(from_a, before.version_count)
    and not before.has(from_b, before.version_count)
  if from_a == from_b {} else { prove differ(before.sets()[from_a], before.sets()[from_b]) }
}

pub proof fn split_is_right(
  before: Groups,
  after: Groups,
  split: Split,
  cut: Cut,
  named: [TypeId],
  top: TypeId,
) {
  spec group_of = cut.regrouped(before.count(), split.sources)

  require before.are_right(cut.hierarchy, named, cut.group_of), split.is_right(before, cut)
  require after.is_split(before, split), Int(top) == cut.top

  claim after.are_right(cut.hierarchy, named + [top], group_of)

  hierarchy = cut.hierarchy
  unfold is_grouping(
    hierarchy,
    named,
    before.sets(),
    before.all_founders(split.root_count),
    cut.group_of,
  )
  prove every id, group in group_of {
    0 <= group < after.count() and are_candidates(hierarchy, named + [top], after.set(group), id)
  }

  only_versions(before, hierarchy, named, cut.group_of)
  prove every a in 0..after.count() {
    every b in 0..after.count() {
      if a != b { differ(after.set(a), after.set(b)) }
    }
  } by {
    split_groups_differ(before, after, split, a, b)
  }

  prove every group, count in after.all_founders(split.root_count) {
    count > 0 and count == founder_count(hierarchy, group_of, group, group_of.size)
  } by {
    founders_regrouped(split, before, cut, group, group_of.size)
    none_counted(before.set(group))
    none_counted(after.set(group))
  }
}

pub proof fn only_versions(groups: Groups, hierarchy: Hierarchy, named: [TypeId], group_of: [Int]) {
  require groups.are_right(hierarchy, named, group_of)
  claim every group in 0..groups.count() {
    every version: Size {
      if groups.has(group, version) { version < named.size }
    }
  } by {
    member_of(groups, hierarchy, named, group_of, group)
  }
}
