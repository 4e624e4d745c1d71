// A type hierarchy and its functions, each of which has its own table.
//
// An id only has a meaning in the dispatcher that it came from. Another one panics if the id is out
// of its range, and otherwise takes it for one of its own.
import ./dispatch_table { CellLimit, DispatchTable, addressable_cells }
import ./failures { Ambiguous, DuplicateVersion, NoVersion, Signature, TableTooLarge, WrongArity }
import ./group_map { GroupMap }
import ./hierarchy { Hierarchy, TypeId }

pub type FunctionId = distinct u32

// The body is whatever the host runs when the version is chosen.
pub data Version<Body: Owned> { signature: List<TypeId>, body: Body }

// The bodies are in the order of the table's signatures.
type Function<Body: Owned> { name: Text, choices: DispatchTable, bodies: List<Body> }

pub type Dispatcher<Body: Owned> {
  hierarchy: Hierarchy,
  map: GroupMap,
  functions: List<Function<Body>>,
  max_cells: CellLimit,
}

// A table has a cell of four bytes for each combination of groups, so a few versions with many
// arguments can need a huge one. A definition is refused if any table would exceed `max_cells`.
pub fn Dispatcher.new(max_cells: CellLimit = addressable_cells) -> Dispatcher<Body> {
  Dispatcher { hierarchy: Hierarchy(), map: GroupMap(), functions: [], max_cells }
}

// Adds a subtype of each of `parents`. Existing versions apply to it at once.
pub fn Dispatcher.add_type(edit self, name: Str, parents: [TypeId] = []) -> TypeId
    fails TableTooLarge {
  require parents.all(parent => @has_type(parent))

  tested claim if fails { identical(self, old self) }

  // With one parent, it has that parent's groups everywhere.
  if parents is [parent] {
    @map.add_type(parent)
    return @hierarchy.add(name, parents)
  }

  for function in @functions {
    if not function.choices.has_room_for_type(@map, parents, @max_cells) {
      fail TableTooLarge { function: function.name, max_cells: @max_cells }
    }
  }

  id = @hierarchy.add(name, parents)
  @map.add_type(none)
  for edit function in @functions { function.choices.add_type(@hierarchy, edit @map, id) }
  id
}

// Adds a function that has no versions yet.
pub fn Dispatcher.add_function(edit self, name: Str, arity: u8) -> FunctionId {
  id = FunctionId(@functions.size)
  choices = DispatchTable(@hierarchy, edit @map, arity)
  @functions.push(Function { name, choices, bodies: [] })
  id
}

// Adds a version, and rebuilds its function's table.
pub fn Dispatcher.add_version(edit self, function: FunctionId, signature: [TypeId], take body: Body)
    fails DuplicateVersion | TableTooLarge | WrongArity {
  tested claim if fails { identical(self, old self) }

  @add_versions(function, [Version { signature, body }])
}

// Adds all of the versions with one rebuild, or fails and adds none.
pub fn Dispatcher.add_versions(edit self, function: FunctionId, take versions: List<Version<Body>>)
    fails DuplicateVersion | TableTooLarge | WrongArity {
  require versions.all(version => version.signature.all(id => @has_type(id)))

  tested claim if fails { identical(self, old self) }
  tested claim identical(@hierarchy, old @hierarchy) and @functions.size == old @functions.size
  tested claim every other in 0..@functions.size {
    other == Int(function) or identical(@functions[other], (old @functions)[other])
  }

  for version in versions { @check_arity(function, version.signature.size) }
  versions.sort_with((a, b) => a.signature < b.signature)
  signatures = (
    @function(function).choices.signatures + versions.map(version => copy version.signature)
  ).sorted()
  for at in 1..signatures.size {
    if signatures[at - 1] == signatures[at] {
      fail DuplicateVersion { signature: @describe(function, signatures[at]) }
    }
  }

  edit changed = @functions[Int(function)]
  changed.choices.rebuild(@hierarchy, edit @map, signatures, @max_cells) catch _ {
    fail TableTooLarge { function: changed.name, max_cells: @max_cells }
  }

  for version in take versions {
    place = changed.choices.signatures.partition_point(other => other < version.signature)
    changed.bodies.insert(place, version.body)
  }
}

// Returns the body of the most specific version that accepts these types, or fails and says why
// there's none.
pub fn Dispatcher.select(self, function: FunctionId, types: [TypeId]) -> read Body
    fails Ambiguous | NoVersion | WrongArity {
  from self

  @select_by(function, types, id => id)
}

// Like `select`, for the host's own values. It doesn't allocate unless it fails.
pub inline fn Dispatcher.select_by<Body: Owned, Argument>(
  self,
  function: FunctionId,
  arguments: [Argument],
  type_of: fn(Argument) -> TypeId,
) -> read Body fails Ambiguous | NoVersion | WrongArity {
  from self

  @check_arity(function, arguments.size)
  called = @function(function)
  if called.choices.choose(@map, position => type_of(arguments[position])) is some(version) {
    return called.bodies[version]
  }

  call = @describe(function, arguments.map(type_of))
  rivals = @rivals(function, call.types)
  if rivals.is_empty() { fail NoVersion { call } }
  fail Ambiguous { call, rivals }
}

pub fn Dispatcher.has_type(self, id: TypeId) -> Bool { @hierarchy.has(id) }

pub fn Dispatcher.has_function(self, id: FunctionId) -> Bool { Int(id) < @functions.size }

pub fn Dispatcher.arity(self, function: FunctionId) -> u8 {
  u8(@function(function).choices.arity())
}

pub fn Dispatcher.type_name(self, id: TypeId) -> Str { @hierarchy.types[id].name }

pub fn Dispatcher.describe(self, function: FunctionId, types: [TypeId]) -> Signature {
  names = types.map(id => @type_name(id)).join(", ")
  Signature { types, text: "{@function(function).name}({names})" }
}

// Returns how many groups each argument position has. Their product is the table's size in cells.
pub fn Dispatcher.group_counts(self, function: FunctionId) -> List<Size> {
  @function(function).choices.group_counts()
}

fn Dispatcher.function(self, id: FunctionId) -> read Function<Body> { @functions[Int(id)] }

fn Dispatcher.check_arity(self, function: FunctionId, given: Size) {
  expected = @arity(function)
  if given != expected {
    fail WrongArity { function: @function(function).name, expected, given }
  }
}

fn Dispatcher.rivals(self, function: FunctionId, types: [TypeId]) -> List<Signature> {
  choices = @function(function).choices
  choices.most_specific(@map, types)
    .map(version => @describe(function, choices.signatures[version]))
}
