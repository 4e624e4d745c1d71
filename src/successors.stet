// What comes next after those of a function's versions whose code asks, so that it needs no search.
// Other versions aren't tracked, and cost nothing.
import ./dispatch_table { DispatchTable, Next, call_is_accepted, newest_joins, next_stays }
import ./group_map { GroupMap }
import ./hierarchy { Hierarchy, TypeId }
import ./rules { Overloads, is_call }

type Tracked { signature: List<TypeId>, next: Next }

pub type Successors { by_version: List<Tracked?> }

pub spec fn Successors.are_right(self, overloads: Overloads) -> Bool {
  opaque

  every version, entry in @by_version { is_right(entry, overloads, version) }
}

spec fn is_right(entry: Tracked?, overloads: Overloads, version: Int) -> Bool {
  tracked = entry else return true
  overloads.signatures.get(version) == tracked.signature
    and tracked.next.is_among(overloads, tracked.signature, overloads.signatures.size)
}

pub fn Successors.new() -> Successors {
  claim every overloads: Overloads { result.are_right(overloads) }

  Successors { by_version: [] }
}

pub fn Successors.tracked_count(self) -> Size { @by_version.count(entry => entry is not none) }

// Returns what comes after these types, if those are a tracked version's.
pub inline fn Successors.next_after<Argument>(
  self,
  choices: DispatchTable,
  _hierarchy: Hierarchy,
  map: GroupMap,
  arguments: [Argument],
  type_of: pure fn(Argument) -> TypeId,
) -> Next? {
  spec overloads = choices.overloads(_hierarchy)
  spec types = arguments.map(type_of)

  proved require choices.is_right(_hierarchy, map) and @are_right(overloads)
  proved require is_call(types, choices.arity(), map.type_count)

  claim never panics
  claim if result is some(next) { next.is_among(overloads, types, choices.version_count) }

  proof call_is_accepted(choices, _hierarchy, map, types)
  version = try choices.choose(map, arguments.size, arguments, type_of)
  if version >= @by_version.size { return none }

  tracked = try @by_version[version]
  for position, id in tracked.signature {
    if type_of(arguments[position]) != id { return none }
  }

  prove tracked.signature == types
  tracked.next
}

pub fn Successors.track(
  edit self,
  choices: DispatchTable,
  hierarchy: Hierarchy,
  map: GroupMap,
  signature: [TypeId],
) {
  proved require choices.is_right(hierarchy, map) and @are_right(choices.overloads(hierarchy))
  require signature.size == choices.arity()

  claim @are_right(choices.overloads(hierarchy))

  version = choices.choose(map, signature.size, signature, id => id)
    else panic("a version is the choice for its own signature")
  @by_version.grow_to(Int(version) + 1, none)
  if @by_version[version] is not none { return }

  own = choices.signature(version)
  @by_version[version] = Tracked { signature: own, next: choices.next_after(hierarchy, map, own) }
}

// Takes in the table's newest version.
pub fn Successors.add_version(
  edit self,
  choices: DispatchTable,
  hierarchy: Hierarchy,
  map: GroupMap,
) {
  spec overloads = choices.overloads(hierarchy)

  proved require choices.is_right(hierarchy, map)
    and choices.version_count > 0
    and @are_right(overloads.without_newest())

  claim @are_right(overloads)

  newest = choices.version_count - 1
  for version in 0..@by_version.size {
    invariant @by_version.size == old @by_version.size and every at, entry in @by_version {
      if at < version {
        is_right(entry, overloads, at)
      } else {
        is_right(entry, overloads.without_newest(), at)
      }
    }

    edit tracked = @by_version[version] else continue
    proof next_stays(overloads.without_newest(), overloads, version, tracked.next)
    proof newest_joins(overloads, version, tracked.next)
    if choices.beats(hierarchy, map, version, newest) {
      tracked.next = choices.next_with_newest(hierarchy, map, version, tracked.next)
    }
  }
}

// Tracks the same versions in a table that has numbered them anew. If it has lost one, `removed` is
// the number that it had.
pub fn Successors.rebuild(
  edit self,
  choices: DispatchTable,
  hierarchy: Hierarchy,
  map: GroupMap,
  removed: Size?,
) {
  proved require choices.is_right(hierarchy, map)

  claim @are_right(choices.overloads(hierarchy))

  if removed is some(version) and version < @by_version.size { @by_version[version] = none }
  stale = replace(edit self, Successors())
  for entry in stale.by_version {
    if entry is some(tracked) { @track(choices, hierarchy, map, tracked.signature) }
  }
}

// A new type changes nothing among the versions.
pub proof fn successors_stay(successors: Successors, overloads: Overloads, grown: Hierarchy) {
  require successors.are_right(overloads), overloads.can_grow_to(grown)
  claim successors.are_right(Overloads { ..overloads, hierarchy: grown })

  prove every version, entry in successors.by_version {
    is_right(entry, Overloads { ..overloads, hierarchy: grown }, version)
  } by {
    if entry is some(tracked) {
      next_stays(overloads, Overloads { ..overloads, hierarchy: grown }, version, tracked.next)
    }
  }
}
