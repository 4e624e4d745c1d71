// Why a grouping stays right when one new version splits its groups.
part of groups

// A new version that names `top` cuts each group into the members that are under it, and the rest.
pub spec data Cut { hierarchy: Hierarchy, group_of: List<Int>, top: Int }

spec fn Cut.takes(self, id: Int, group: Int) -> Bool {
  @group_of.get(id) == group and @hierarchy.is_under(id, @top)
}

spec fn Cut.takes_a_parent(self, id: Int, group: Int) -> Bool {
  0 <= id < @hierarchy.types.size
    and any parent in @hierarchy.types[id].parents { @takes(Int(parent), group) }
}

// How many of the group's founders it takes, among the types before `end`.
spec fn Cut.founders_before(self, group: Int, end: Int) -> Int {
  decreases max(end, 0)
  claim result >= 0

  if end <= 0 { return 0 }
  is_founder = @takes(end - 1, group) and not has_parent_in(@hierarchy, @group_of, end - 1, group)
  @founders_before(group, end - 1) + Int(is_founder)
}

// How many founders the part that it takes would have by itself.
spec fn Cut.founders_after(self, group: Int, end: Int) -> Int {
  decreases max(end, 0)
  claim result >= 0

  if end <= 0 { return 0 }
  @founders_after(group, end - 1)
    + Int(@takes(end - 1, group) and not @takes_a_parent(end - 1, group))
}

// Each type's group once `sources` have split, if there were `count` groups before.
pub spec fn Cut.regrouped(self, count: Int, sources: [Size]) -> [Int] {
  opaque

  claim result.size == @group_of.size
  claim every id, group in result {
    if @hierarchy.is_under(id, @top) and any source in sources { source == @group_of[id] } {
      count <= group < count + sources.size and sources[group - count] == @group_of[id]
    } else {
      group == @group_of[id]
    }
  }

  range_list(0, @group_of.size).map(id => {
    group = @group_of[id]
    if @hierarchy.is_under(id, @top) and sources.find_where(source => source == group) is some(at) {
      count + at
    } else {
      group
    }
  })
}

pub spec fn has_move(moves: [(TypeId, Size)], id: Int) -> Bool {
  any entry in moves { Int(entry.0) == id }
}

pub spec fn are_moves(moves: [(TypeId, Size)], before: [Int], after: [Int]) -> Bool {
  (every (id, group) in moves { after.get(Int(id)) == Int(group) })
    and every id, group in after { before.get(id) == group or has_move(moves, id) }
}

pub spec fn Split.fits(self, groups: Groups) -> Bool {
  are_parts(@accepting, @sources, @founders, groups.count())
}

spec fn are_parts(accepting: [Size], sources: [Size], founders: [Founders], count: Int) -> Bool {
  founders.size == sources.size
    and sources.all_distinct(group => group)
    and accepting.all_distinct(group => group)
    and (every source in sources { source < count and not accepting.has(source) })
    and (every group in accepting { group < count + sources.size })
    and every group in count..count + sources.size {
      any other in accepting { other == group }
    }
}

pub spec fn Split.is_right(self, groups: Groups, cut: Cut) -> Bool {
  after = cut.regrouped(groups.count(), @sources)
  @fits(groups)
    and cut.is_accepted_by(@accepting, after)
    and cut.has_founders(groups, @sources, @founders)
    and are_moves(@moves, cut.group_of, after)
}

spec fn Cut.is_accepted_by(self, accepting: [Size], after: [Int]) -> Bool {
  opaque

  every id, group in after {
    (any other in accepting { other == group }) == @hierarchy.is_under(id, @top)
  }
}

spec fn Cut.has_founders(self, groups: Groups, sources: [Size], founders: [Founders]) -> Bool {
  opaque

  every at, source in sources {
    founders.get(at) is some(taken)
      and source < groups.count()
      and @founders_before(source, @group_of.size) == taken.before
      and taken.before < groups.founder_counts[source]
      and @founders_after(source, @group_of.size) == taken.after
      and taken.after > 0
  }
}

pub spec fn Groups.counts_founders(self, hierarchy: Hierarchy, group_of: [Int]) -> Bool {
  count_founders_of(hierarchy, @founder_counts, group_of)
    and every group in group_of { 0 <= group < @count() }
}

pub proof fn founders_are_counted(
  groups: Groups,
  hierarchy: Hierarchy,
  named: [TypeId],
  group_of: [Int],
) {
  require groups.are_right(hierarchy, named, group_of)
  claim groups.counts_founders(hierarchy, group_of)

  unfold is_grouping(hierarchy, named, groups.sets(), groups.founder_counts, group_of)
  unfold have_candidates(hierarchy, named, groups.sets(), group_of)
}

pub spec fn Split.is_like(self, groups: Groups, other: Size) -> Bool {
  @sources.is_empty()
    and @moves.is_empty()
    and @founders.is_empty()
    and is_increasing(@accepting)
    and every group: Size {
      @accepting.has(group) == (group < groups.count() and groups.has(group, other))
    }
}

pub proof fn like_is_right(split: Split, groups: Groups, cut: Cut, named: [TypeId], other: Size) {
  require groups.are_right(cut.hierarchy, named, cut.group_of), split.is_like(groups, other)
  require other < named.size, Int(named[other]) == cut.top
  claim split.is_right(groups, cut)

  candidates_are_right(groups, cut.hierarchy, named, cut.group_of)
  prove every group in split.accepting { split.accepting.has(group) }
  prove cut.regrouped(groups.count(), split.sources) == cut.group_of
  prove every id, group in cut.group_of {
    split.accepting.has(Size(group)) == cut.hierarchy.is_under(id, cut.top)
  }

  prove cut.is_accepted_by(split.accepting, cut.group_of)
}

spec fn Cut.is_tallied(self, touched: Map<Size, Founders>, end: Int) -> Bool {
  opaque

  every group: Size { @is_tally(touched.get(group), group, end) }
}

spec fn Cut.is_tally(self, tally: Founders?, group: Int, end: Int) -> Bool {
  founders = tally else Founders {}
  founders.before == @founders_before(group, end)
    and founders.after == @founders_after(group, end)
    and (tally is none or founders.after > 0)
}

spec fn end_of(family: [TypeId], count: Int) -> Int {
  if family.get(count - 1) is some(id) { Int(id) + 1 } else { 0 }
}

proof fn none_taken(cut: Cut, group: Int, start: Int, end: Int) {
  require 0 <= start <= end, every id in start..end { not cut.hierarchy.is_under(id, cut.top) }
  decreases end
  claim cut.founders_before(group, end) == cut.founders_before(group, start)
  claim cut.founders_after(group, end) == cut.founders_after(group, start)

  if end > start { none_taken(cut, group, start, end - 1) }
}

proof fn strangers_skipped(
  cut: Cut,
  touched: Map<Size, Founders>,
  family: [TypeId],
  at: Int,
  end: Int,
) {
  require cut.hierarchy.is_family(family, cut.top),
    0 <= at <= family.size,
    cut.is_tallied(touched, end_of(family, at))
  require end == if at < family.size { Int(family[at]) } else { cut.hierarchy.types.size }
  claim cut.is_tallied(touched, end)

  prove every id in end_of(family, at)..end { not has_id(family, id) }

  unfold cut.is_tallied(touched, end_of(family, at))
  prove every group: Size { cut.is_tally(touched.get(group), group, end) } by {
    none_taken(cut, group, end_of(family, at), end)
  }
}

proof fn member_tallied(
  cut: Cut,
  before: Map<Size, Founders>,
  after: Map<Size, Founders>,
  id: Int,
  group: Size,
) {
  spec tally = before.get(group) else Founders {}

  require cut.is_tallied(before, id), cut.takes(id, group)
  require every other: Size {
    (other == group and not cut.takes_a_parent(id, group)) or after.get(other) == before.get(other)
  }

  require cut.takes_a_parent(id, group)
    or (after.get(group) is some(founders)
      and founders.after == tally.after + 1
      and founders.before
        == tally.before + Int(not has_parent_in(cut.hierarchy, cut.group_of, id, group)))

  claim cut.is_tallied(after, id + 1)

  unfold cut.is_tallied(before, id)
  prove every other: Size { cut.is_tally(after.get(other), other, id + 1) } by {
    prove cut.is_tally(before.get(other), other, id)
    unfold cut.founders_before(other, id + 1)
    unfold cut.founders_after(other, id + 1)
  }
}

// It takes all of a group if it takes all of the founders, and any part that it takes has one.
proof fn founders_tell(cut: Cut, group: Int, end: Int) {
  spec total = founder_count(cut.hierarchy, cut.group_of, group, end)

  require 0 <= end <= cut.hierarchy.types.size
  decreases end

  claim cut.founders_before(group, end) <= total
  claim if cut.founders_before(group, end) == total {
    every id in 0..end {
      if cut.group_of.get(id) == group { cut.takes(id, group) }
    }
  }

  claim if cut.founders_after(group, end) == 0 {
    every id in 0..end { not cut.takes(id, group) }
  }

  if end > 0 {
    founders_tell(cut, group, end - 1)
    under_by_parents(cut.hierarchy, end - 1, cut.top)
  }
}

// The split has dealt with the first `done` of the touched groups.
spec fn Split.answers(
  self,
  groups: Groups,
  entries: [MapEntry<Size, Founders>],
  done: Int,
) -> Bool {
  opaque

  count = groups.count()
  @accepting.size == done
    and done <= entries.size
    and @founders.size == @sources.size
    and (every at, group in @accepting {
      entry = entries[at]
      entry.key < count
        and if entry.value.before == groups.founder_counts[entry.key] {
          group == entry.key
        } else {
          count <= group < count + @sources.size
            and @sources[group - count] == entry.key
            and @founders[group - count] == entry.value
        }
    })
    and every at in 0..@sources.size { lists(@accepting, count + at) }
}

spec fn lists(groups: [Size], group: Int) -> Bool {
  any other in groups { other == group }
}

proof fn entry_answered(
  before: Split,
  after: Split,
  groups: Groups,
  entries: [MapEntry<Size, Founders>],
  at: Int,
) {
  spec entry = entries[at]

  require 0 <= at < entries.size, before.answers(groups, entries, at), entry.key < groups.count()
  require if entry.value.before == groups.founder_counts[entry.key] {
    after.accepting == before.accepting + [entry.key]
      and after.sources == before.sources
      and after.founders == before.founders
  } else {
    groups.count() + before.sources.size <= 1 << 56
      and after.accepting == before.accepting + [Size(groups.count() + before.sources.size)]
      and after.sources == before.sources + [entry.key]
      and after.founders == before.founders + [entry.value]
  }

  claim after.answers(groups, entries, at + 1)

  unfold before.answers(groups, entries, at)
  prove every earlier, group in before.accepting { after.accepting[earlier] == group }
  prove every source in 0..after.sources.size {
    lists(after.accepting, groups.count() + source)
  } by {
    prove lists(before.accepting, groups.count() + source)
      or after.accepting[at] == groups.count() + source
  }

  unfold after.answers(groups, entries, at + 1)
}

proof fn source_is_partial(split: Split, groups: Groups, touched: Map<Size, Founders>, at: Int) {
  spec source = split.sources[at]

  require split.answers(groups, touched.entry_list(), touched.size), 0 <= at < split.sources.size

  claim source < groups.count()
    and touched.position(source) is some(entry)
    and split.accepting.get(entry) is some(group)
    and group == groups.count() + at
  claim touched.get(source) is some(founders)
    and split.founders.get(at) == founders
    and groups.founder_counts.get(source) != founders.before

  unfold split.answers(groups, touched.entry_list(), touched.size)
  prove lists(split.accepting, groups.count() + at)
}

proof fn member_moves(
  split: Split,
  groups: Groups,
  cut: Cut,
  touched: Map<Size, Founders>,
  id: Int,
  entry: Int,
) {
  spec after = cut.regrouped(groups.count(), split.sources)

  require split.answers(groups, touched.entry_list(), touched.size), 0 <= entry < touched.size
  require cut.takes(id, touched.entry_list()[entry].key)

  claim entry < split.accepting.size and after[id] == split.accepting[entry]

  unfold split.answers(groups, touched.entry_list(), touched.size)
  if after[id] >= groups.count() {
    source_is_partial(split, groups, touched, after[id] - groups.count())
  }
}

proof fn move_added(moves: [(TypeId, Size)], id: TypeId, group: Size) {
  claim every other: Int {
    has_move(moves + [(id, group)], other) == (other == Int(id) or has_move(moves, other))
  }
}

proof fn member_is_accepted(
  split: Split,
  groups: Groups,
  cut: Cut,
  touched: Map<Size, Founders>,
  id: Int,
) {
  spec end = cut.group_of.size

  require split.answers(groups, touched.entry_list(), touched.size), cut.is_tallied(touched, end)
  require groups.counts_founders(cut.hierarchy, cut.group_of),
    0 <= id < end,
    end == cut.hierarchy.types.size

  claim lists(split.accepting, cut.regrouped(groups.count(), split.sources)[id])
    == cut.hierarchy.is_under(id, cut.top)

  group = Size(cut.group_of[id])
  founders_tell(cut, group, end)
  prove cut.is_tally(touched.get(group), group, end) by { unfold cut.is_tallied(touched, end) }
  if cut.takes(id, group) {
    if touched.position(group) is some(entry) {
      member_moves(split, groups, cut, touched, id, entry)
    }
  } else {
    unfold count_founders_of(cut.hierarchy, groups.founder_counts, cut.group_of)
    prove touched.get(group) is not some(founders)
      or founders.before != groups.founder_counts[group]
    unfold split.answers(groups, touched.entry_list(), touched.size)
    prove every at, other in split.accepting { other != group } by {
      prove touched.get(touched.entry_list()[at].key) == touched.entry_list()[at].value
    }
  }
}

proof fn partial_groups_split(
  split: Split,
  groups: Groups,
  cut: Cut,
  touched: Map<Size, Founders>,
) {
  spec end = cut.group_of.size
  spec after = cut.regrouped(groups.count(), split.sources)

  require split.answers(groups, touched.entry_list(), touched.size), cut.is_tallied(touched, end)
  require groups.counts_founders(cut.hierarchy, cut.group_of), end == cut.hierarchy.types.size

  claim split.fits(groups) and cut.is_accepted_by(split.accepting, after)
  claim cut.has_founders(groups, split.sources, split.founders)

  answers_fit(split, groups, touched)
  prove every id, group in after {
    lists(split.accepting, group) == cut.hierarchy.is_under(id, cut.top)
  } by {
    member_is_accepted(split, groups, cut, touched, id)
  }

  prove every at, source in split.sources {
    cut.is_tally(split.founders[at], source, end)
      and split.founders[at].before < groups.founder_counts[source]
  } by {
    source_is_partial(split, groups, touched, at)
    founders_tell(cut, source, end)
    unfold cut.is_tallied(touched, end)
    unfold count_founders_of(cut.hierarchy, groups.founder_counts, cut.group_of)
  }
}

proof fn answers_fit(split: Split, groups: Groups, touched: Map<Size, Founders>) {
  require split.answers(groups, touched.entry_list(), touched.size)
  claim split.fits(groups)

  prove every at, source in split.sources {
    source < groups.count() and not split.accepting.has(source)
  } by {
    source_is_partial(split, groups, touched, at)
    unfold split.answers(groups, touched.entry_list(), touched.size)
  }

  prove every a in 0..split.sources.size {
    every b in 0..a { split.sources[a] != split.sources[b] }
  } by {
    source_is_partial(split, groups, touched, a)
    source_is_partial(split, groups, touched, b)
  }

  unfold split.answers(groups, touched.entry_list(), touched.size)
  prove split.accepting.all_distinct(group => group)
  prove every group in groups.count()..groups.count() + split.sources.size {
    lists(split.accepting, group)
  } by {
    source_is_partial(split, groups, touched, group - groups.count())
  }
}

// The group that one came from, if there were `count` before the split.
pub spec fn Split.origin(self, count: Int, group: Int) -> Int {
  @sources.get(group - count) else group
}

// The first `done` of the new groups have their founders, which their sources have lost.
spec fn Split.has_moved_founders(self, before: [u32], after: [u32], done: Int) -> Bool {
  opaque

  claim if result { after.size == before.size + done }

  after.size == before.size + done
    and 0 <= done <= @sources.size
    and @founders.size == @sources.size
    and (every at in 0..done {
      source = @sources[at]
      source < before.size
        and after[source] == before[source] - @founders[at].before
        and after[before.size + at] == @founders[at].after
    })
    and every group in 0..before.size {
      after[group] == before[group] or any at in 0..done { @sources[at] == group }
    }
}

spec fn Groups.has_copies(self, before: Groups, split: Split, done: Int) -> Bool {
  @version_count == before.version_count
    and split.has_moved_founders(before.founder_counts, @founder_counts, done)
    and every group in 0..@count() {
      every version: Size {
        @has(group, version) == before.has(split.origin(before.count(), group), version)
      }
    }
}

proof fn copy_added(first: Groups, before: Groups, after: Groups, split: Split, at: Int) {
  spec source = split.sources[at]

  require split.fits(first), 0 <= at < split.sources.size, before.has_copies(first, split, at)
  require after.keeps_sets(before), after.count() == before.count() + 1
  require every version: Size {
    after.has(before.count(), version) == before.has(source, version)
  }

  require after.founder_counts[before.count()] == split.founders[at].after
  require every group, count in before.founder_counts {
    after.founder_counts[group]
      == count - if group == source { split.founders[at].before } else { 0 }
  }

  claim after.has_copies(first, split, at + 1)

  unfold split.has_moved_founders(first.founder_counts, before.founder_counts, at)
  prove before.founder_counts[source] == first.founder_counts[source]
  prove split.has_moved_founders(first.founder_counts, after.founder_counts, at + 1)
}

pub spec fn Groups.is_split(self, before: Groups, split: Split) -> Bool {
  @version_count == before.version_count + 1
    and @count() == before.count() + split.sources.size
    and split.has_moved_founders(before.founder_counts, @founder_counts, split.sources.size)
    and every group in 0..@count() {
      every version: Size {
        @has(group, version)
          == (before.has(split.origin(before.count(), group), version)
            or (version == before.version_count and split.accepting.has(group)))
      }
    }
}

proof fn founders_regrouped(split: Split, groups: Groups, cut: Cut, group: Int, end: Int) {
  spec count = groups.count()
  spec after = cut.regrouped(count, split.sources)

  require split.sources.all_distinct(source => source), 0 <= group < count + split.sources.size
  require 0 <= end <= cut.group_of.size <= cut.hierarchy.types.size,
    every other in cut.group_of { other < count }
  decreases end

  claim founder_count(cut.hierarchy, after, group, end)
    == if group >= count {
      cut.founders_after(split.sources[group - count], end)
    } else {
      founder_count(cut.hierarchy, cut.group_of, group, end)
        - if lists(split.sources, group) { cut.founders_before(group, end) } else { 0 }
    }

  if end == 0 { return }
  id = end - 1
  founders_regrouped(split, groups, cut, group, id)
  under_by_parents(cut.hierarchy, id, cut.top)
  if group >= count {
    source = split.sources[group - count]
    prove every other in 0..end { (after[other] == group) == cut.takes(other, source) }
    prove has_parent_in(cut.hierarchy, after, id, group) == cut.takes_a_parent(id, source)
  } else {
    prove every other in 0..end {
      (after[other] == group)
        == (cut.group_of[other] == group
          and not (lists(split.sources, group) and cut.takes(other, group)))
    }

    prove if after[id] == group {
      has_parent_in(cut.hierarchy, after, id, group)
        == has_parent_in(cut.hierarchy, cut.group_of, id, group)
    }
  }
}

proof fn split_groups_differ(before: Groups, after: Groups, split: Split, a: Int, b: Int) {
  require split.fits(before), after.is_split(before, split), all_differ(before.sets())
  require every group in 0..before.count() { not before.has(group, before.version_count) }
  require 0 <= a < after.count(), 0 <= b < after.count(), a != b
  claim differ(after.set(a), after.set(b))

  (from_a, from_b) = (split.origin(before.count(), a), split.origin(before.count(), b))
  prove not before.has(from_a, before.version_count)
    and not before.has(from_b, before.version_count)
  if from_a == from_b {
    prove after.has(a, before.version_count) != after.has(b, before.version_count)
  } else {
    unfold all_differ(before.sets())
    prove differ(before.sets()[from_a], before.sets()[from_b])
    unfold differ(before.set(from_a), before.set(from_b))
    prove every version: Size {
      if before.has(from_a, version) != before.has(from_b, version) {
        after.has(a, version) != after.has(b, version)
      }
    }
  }
}

pub proof fn split_is_right(
  before: Groups,
  after: Groups,
  split: Split,
  cut: Cut,
  named: [TypeId],
  top: TypeId,
) {
  spec group_of = cut.regrouped(before.count(), split.sources)

  require before.are_right(cut.hierarchy, named, cut.group_of), split.is_right(before, cut)
  require after.is_split(before, split), Int(top) == cut.top

  claim after.are_right(cut.hierarchy, named + [top], group_of)

  hierarchy = cut.hierarchy
  unfold is_grouping(hierarchy, named, before.sets(), before.founder_counts, cut.group_of)
  founders_are_counted(before, hierarchy, named, cut.group_of)
  prove every id, group in group_of {
    0 <= group < after.count() and are_candidates(hierarchy, named + [top], after.set(group), id)
  } by {
    unfold have_candidates(hierarchy, named, before.sets(), cut.group_of)
    unfold cut.is_accepted_by(split.accepting, group_of)
    prove are_candidates(hierarchy, named, before.set(cut.group_of[id]), id)
    prove split.origin(before.count(), group) == cut.group_of[id]
    prove 0 <= group < after.count()
      and split.accepting.has(Size(group)) == hierarchy.is_under(id, cut.top)
  }

  prove have_candidates(hierarchy, named + [top], after.sets(), group_of)
  only_versions(before, hierarchy, named, cut.group_of)
  prove every a in 0..after.count() {
    every b in 0..after.count() {
      if a != b { differ(after.set(a), after.set(b)) }
    }
  } by {
    split_groups_differ(before, after, split, a, b)
  }

  prove all_differ(after.sets())
  prove every group, count in after.founder_counts {
    count > 0 and count == founder_count(hierarchy, group_of, group, group_of.size)
  } by {
    founders_regrouped(split, before, cut, group, group_of.size)
    unfold count_founders_of(hierarchy, before.founder_counts, cut.group_of)
    unfold cut.has_founders(before, split.sources, split.founders)
    unfold split.has_moved_founders(before.founder_counts, after.founder_counts, split.sources.size)
  }

  prove count_founders_of(hierarchy, after.founder_counts, group_of)
}

pub proof fn only_versions(groups: Groups, hierarchy: Hierarchy, named: [TypeId], group_of: [Int]) {
  require groups.are_right(hierarchy, named, group_of)
  claim every group in 0..groups.count() {
    every version: Size {
      if groups.has(group, version) { version < named.size }
    }
  } by {
    member_of(groups, hierarchy, named, group_of, group)
    candidates_are_right(groups, hierarchy, named, group_of)
  }
}
