// Groups the types that behave alike in one argument position of one function.
//
// A type's candidates are the versions that accept it there, because they name it or one of its
// ancestors. Two types share a group exactly when they have the same candidates.
import ./hierarchy { Hierarchy, TypeId }
import ./version_set { VersionSet }

// A group's number is the position of its candidates in the map.
pub type Groups { version_count: Size, by_candidates: Map<VersionSet, ()> }

pub data Grouping { groups: Groups, group_of_type: List<u32> }

pub fn Groups.count(self) -> Size { @by_candidates.size }

pub fn Groups.candidates(self, group: Int) -> read VersionSet { @by_candidates.key_at(group) }

// `named` has the type that each version names in this position. One pass is enough, and needs no
// subtype tests, since a type's candidates are its parents' plus the versions that name it.
pub fn group_types(hierarchy: Hierarchy, named: [TypeId]) -> Grouping {
  var versions = List.filled_by(named.size, version => version)
  versions.sort_by_int(version => Int(named[version]))

  var groups = Groups { version_count: named.size, by_candidates: Map() }
  var group_of_type = List<u32>(), next = 0
  for id: TypeId, info in hierarchy.types {
    first = next
    while next < versions.size and named[versions[next]] == id { next += 1 }

    // Most types only inherit, from one parent.
    if first == next and info.parents is [parent] {
      group_of_type.push(group_of_type[Int(parent)])
      continue
    }

    var candidates = groups.inherited(info.parents, parent => group_of_type[Int(parent)])
    for version in versions[first..next] { candidates.add(version) }
    group_of_type.push(u32(groups.by_candidates.position_or_insert(candidates, ())))
  }

  Grouping { groups, group_of_type }
}

// Returns the group of a new type, or none if its parents' candidates make a new combination.
pub fn Groups.group_under(self, parents: [TypeId], group_of: fn(TypeId) -> Int) -> Int? {
  @by_candidates.position(@inherited(parents, group_of))
}

fn Groups.inherited(self, parents: [TypeId], group_of: fn(TypeId) -> Int) -> VersionSet {
  var candidates = VersionSet.empty(@version_count)
  for parent in parents { candidates.add_all(@candidates(group_of(parent))) }
  candidates
}
