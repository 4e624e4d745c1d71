// What comes next after those of a function's versions whose code asks, so that it needs no search.
// Other versions aren't tracked, and cost nothing.
import ./dispatch_table { DispatchTable, are_nearest }
import ./group_map { GroupMap }
import ./hierarchy { Hierarchy, TypeId }
import ./rules { Overloads }

// A version's types, and the versions that are just above it.
type Tracked { signature: List<TypeId>, nearest: List<Size> }

pub type Successors { by_version: List<Tracked?> }

pub spec fn Successors.are_right(self, overloads: Overloads) -> Bool {
  opaque

  every version, entry in @by_version {
    if entry is some(tracked) {
      overloads.signatures.get(version) == tracked.signature
        and are_nearest(overloads, tracked.nearest, tracked.signature)
    }
  }
}

pub fn Successors.new() -> Successors {
  claim every overloads: Overloads { result.are_right(overloads) }

  Successors { by_version: [] }
}

// Returns the versions that are just above these types, if those are a tracked version's.
pub inline fn Successors.nearest_above<Argument>(
  self,
  choices: DispatchTable,
  map: GroupMap,
  arguments: [Argument],
  type_of: pure fn(Argument) -> TypeId,
) -> [Size]? {
  from self

  version = try choices.choose(map, arguments.size, arguments, type_of)
  if version >= @by_version.size { return none }

  tracked = try @by_version[version]
  for position, id in tracked.signature {
    if type_of(arguments[position]) != id { return none }
  }

  tracked.nearest
}

pub fn Successors.track(
  edit self,
  choices: DispatchTable,
  hierarchy: Hierarchy,
  map: GroupMap,
  signature: [TypeId],
) {
  proved require choices.is_right(hierarchy, map) and @are_right(choices.overloads(hierarchy))
  require signature.size == choices.arity()

  claim @are_right(choices.overloads(hierarchy))

  version = choices.choose(map, signature.size, signature, id => id)
    else panic("a version is the choice for its own signature")
  @by_version.grow_to(Int(version) + 1, none)
  if @by_version[version] is not none { return }

  own = choices.signature(version)
  @by_version[version] = Tracked {
    signature: own,
    nearest: choices.nearest_above(hierarchy, map, own),
  }
}

// Takes in the table's newest version.
pub fn Successors.add_version(
  edit self,
  choices: DispatchTable,
  hierarchy: Hierarchy,
  map: GroupMap,
) {
  claim @are_right(choices.overloads(hierarchy))

  newest = choices.version_count - 1
  for version, edit entry in @by_version {
    if edit entry is some(tracked) and choices.beats(hierarchy, map, version, newest) {
      choices.offer(hierarchy, map, newest, edit tracked.nearest)
    }
  }
}

// Tracks the same versions in a table that has numbered them anew.
pub fn Successors.rebuild(edit self, choices: DispatchTable, hierarchy: Hierarchy, map: GroupMap) {
  proved require choices.is_right(hierarchy, map)

  claim @are_right(choices.overloads(hierarchy))

  stale = replace(edit self, Successors())
  for entry in stale.by_version {
    if entry is some(tracked) { @track(choices, hierarchy, map, tracked.signature) }
  }
}
