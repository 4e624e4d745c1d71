// Keeps count of each group's founders, which are the members that have no parent in it.
//
// Every other member is under a founder, so counting founders is enough to tell whether a type is
// above the whole group. Unlike a count of members, that doesn't change when a type with one parent
// is added.
//
// A new root has no parent, so it's a founder of the bare group in every function. So that it
// needn't visit them all, a bare group's tally is of the roots that it doesn't have, which are the
// ones that versions name. Only the two functions here know that, and their counts are never out of
// date. A bare group that gains a candidate has to have its count set again.
part of groups

// How many founders the group has, in a hierarchy with this many roots.
inline fn Groups.founders(self, group: Size, root_count: Int) -> Int {
  claim group < @count() and result == @all_founders(root_count)[group]

  tally = Int(@founder_tallies[group])
  if @summaries[group].count == 0 { root_count - tally } else { tally }
}

inline fn Groups.set_founders(edit self, group: Size, count: Int, root_count: Int) {
  claim @has_set_founders(old self, group, count, root_count)

  @founder_tallies[group] =
    u32(if @summaries[group].count == 0 { root_count - count } else { count })
}

// What `founders` gives for each group. `Groups.are_right` says that these are the true counts.
pub spec fn Groups.all_founders(self, root_count: Int) -> [Int] {
  opaque

  claim result.size == @founder_tallies.size
  claim every group in 0..result.size {
    result[group]
      == if @summaries[group].count == 0 {
        root_count - @founder_tallies[group]
      } else {
        Int(@founder_tallies[group])
      }
  }

  range_list(0, @founder_tallies.size).map(group => {
    if @summaries[group].count == 0 {
      root_count - @founder_tallies[group]
    } else {
      Int(@founder_tallies[group])
    }
  })
}

pub spec fn Groups.has_set_founders(
  self,
  before: Groups,
  group: Int,
  count: Int,
  root_count: Int,
) -> Bool {
  @keeps_sets(before)
    and @summaries == before.summaries
    and 0 <= group < @count()
    and @all_founders(root_count)[group] == count
    and every other in 0..@count() {
      other == group or @founder_tallies[other] == before.founder_tallies[other]
    }
}
