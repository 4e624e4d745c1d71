// Groups all of the types afresh, for a new table or a rebuild.
part of groups

pub data Grouping { groups: Groups, group_of_type: List<u32> }

// `named` has the type that each version names in this position. One pass is enough, and needs no
// subtype tests, since a type's candidates are its parents' plus the versions that name it.
pub fn group_types(hierarchy: Hierarchy, named: [TypeId]) -> Grouping {
  claim result.group_of_type.size == hierarchy.types.size
  claim result.groups.are_right(hierarchy, named, result.group_of_type)

  versions = versions_by_type(named)
  var founder_counts = Map<VersionSet, u32>()
  var group_of_type = List<u32>(), next = 0, bare: u32? = none
  for id: TypeId, info in hierarchy.types {
    invariant bare is not some(group) or is_bare(sets_in(founder_counts), group)
    invariant group_of_type.size == Int(id) and 0 <= next <= versions.size
    invariant every at, version in versions { (at < next) == (Int(named[version]) < Int(id)) }

    first = next
    while next < versions.size and named[versions[next]] == id {
      invariant first <= next <= versions.size
        and every at in first..next { named[versions[at]] == id }

      next += 1
    }

    // Most types have no version of their own, and then their group may need no lookup. It's that
    // of their only parent, or for a root, the bare one.
    if first == next and info.parents is [parent] {
      proof type_inherits(
        hierarchy,
        named,
        sets_in(founder_counts),
        counts_in(founder_counts),
        group_of_type,
      )
      group_of_type.push(group_of_type[Int(parent)])
    } else if first == next and info.parents.is_empty() and bare is some(group) {
      spec (sets, counts) = (sets_in(founder_counts), counts_in(founder_counts))
      founder_counts.value_at(group) += 1
      prove sets_in(founder_counts) == sets
      proof candidates_by_parents(hierarchy, named, sets, counts, group_of_type)
      proof type_joins(
        hierarchy,
        named,
        sets,
        counts,
        group_of_type,
        sets,
        counts_in(founder_counts),
        group,
      )
      group_of_type.push(group)
    } else {
      place(hierarchy, named, versions[first..next], edit founder_counts, edit group_of_type)
      if first == next and info.parents.is_empty() {
        bare = group_of_type[Int(id)]
        proof unnamed_root_is_bare(
          hierarchy,
          named,
          sets_in(founder_counts),
          counts_in(founder_counts),
          group_of_type,
          Int(id),
        )
      }
    }
  }

  Grouping { groups: Groups.of(founder_counts, named.size, hierarchy.root_count), group_of_type }
}

fn versions_by_type(named: [TypeId]) -> List<Int> {
  claim every version in result { 0 <= version < named.size }
  claim every version in 0..named.size { result.has(version) }
  claim every later in 0..result.size {
    every earlier in 0..later { named[result[earlier]] <= named[result[later]] }
  }

  var versions = List.filled_by(named.size, version => version)
  versions.sort_by_int(version => Int(named[version]))
  versions
}

// Finds or makes the next type's group, given the versions that name it.
inline fn place(
  hierarchy: Hierarchy,
  named: [TypeId],
  own: [Int],
  edit founder_counts: Map<VersionSet, u32>,
  edit group_of_type: List<u32>,
) {
  proved require is_counted(hierarchy, named, founder_counts, group_of_type)
  proved require group_of_type.size < hierarchy.types.size
    and are_naming(own, named, group_of_type.size)

  claim group_of_type.size == old group_of_type.size + 1
  claim is_counted(hierarchy, named, founder_counts, group_of_type)
  claim sets_in(old founder_counts).is_prefix_of(sets_in(founder_counts))

  spec (sets, counts) = (sets_in(founder_counts), counts_in(founder_counts))
  parents = hierarchy.types[group_of_type.size].parents[..]
  var candidates = VersionSet.empty(named.size)
  for at, parent in parents {
    invariant candidates.words.size == word_count(named.size)
    invariant every version: Size {
      is_member(candidates.words, version)
        == is_inherited(sets, group_of_type, parents, at, version)
    }

    candidates.add_all(founder_counts.key_at(group_of_type[Int(parent)]).words)
  }

  spec inherited = candidates.words
  for at, added in own {
    invariant candidates.words.size == word_count(named.size)
    invariant every version: Size {
      is_member(candidates.words, version)
        == (is_member(inherited, version) or own[..at].has(version))
    }

    candidates.add(added)
  }

  spec set = candidates.words
  proof candidates_by_parents(hierarchy, named, sets, counts, group_of_type)
  prove are_candidates(hierarchy, named, set, group_of_type.size)
  group = founder_counts.position_or_insert(candidates, 0)
  prove sets_in(founder_counts)[group] == set
  prove is_counted(hierarchy, named, old founder_counts, group_of_type)

  spec (new_sets, new_counts) = (sets_in(founder_counts), counts_in(founder_counts))
  if parents.all(parent => group_of_type[Int(parent)] != group) {
    founder_counts.value_at(group) += 1
  }

  prove sets_in(founder_counts) == new_sets
  proof type_joins(
    hierarchy,
    named,
    sets,
    counts,
    group_of_type,
    new_sets,
    counts_in(founder_counts),
    group,
  )
  group_of_type.push(u32(group))
}

fn Groups.of(
  founder_counts: Map<VersionSet, u32>,
  version_count: Size,
  root_count: Size,
) -> Groups {
  spec sets = sets_in(founder_counts)
  spec width = word_count(version_count)

  proved require every set in sets { set.size == width }

  claim result.version_count == version_count
  claim result.sets() == sets and result.all_founders(root_count) == counts_in(founder_counts)

  var words = List<u64>(), summaries = List.filled(founder_counts.size, Summary {})
  for group in 0..founder_counts.size {
    invariant has_rows(words, sets[..group], width) and summaries.size == sets.size
    invariant every done in 0..group { summaries[done].is_of(sets[done]) }

    words.extend(founder_counts.key_at(group).words)
    summaries[group] = Summary.of(founder_counts.key_at(group).words)
  }

  var groups = Groups { version_count, words, founder_tallies: founder_counts.values(), summaries }
  for group in 0..founder_counts.size {
    invariant groups.version_count == version_count and groups.sets() == sets
    invariant every done in 0..group {
      groups.all_founders(root_count)[done] == counts_in(founder_counts)[done]
    }

    groups.set_founders(group, founder_counts.value_at(group), root_count)
  }

  groups
}
