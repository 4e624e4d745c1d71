// A type hierarchy and its functions, each of which has its own table.
//
// An id only has a meaning in the dispatcher that it came from. Another one panics if the id is out
// of its range, and otherwise takes it for one of its own.
import ./dispatch_table { CellLimit, DispatchTable, Placement, most_cells }
import ./failures { Ambiguous, DuplicateVersion, NoVersion, Signature, TableTooLarge, WrongArity }
import ./group_map { GroupMap }
import ./hierarchy { Hierarchy, TypeId }

pub type FunctionId = distinct u32

// The body is whatever the host runs when the version is chosen.
pub data Version<Body: Owned> { signature: List<TypeId>, body: Body }

// A body's position is its version's number in the table.
type Function<Body: Owned> { name: Text, choices: DispatchTable, bodies: List<Body> }

pub type Dispatcher<Body: Owned> {
  hierarchy: Hierarchy,
  map: GroupMap,
  functions: List<Function<Body>>,
  max_cells: CellLimit,
}

// A table has a cell of up to four bytes for each combination of groups, so a few versions with
// many arguments can need a huge one. A definition is refused if any table would exceed
// `max_cells`.
pub fn Dispatcher.new(max_cells: CellLimit = most_cells) -> Dispatcher<Body> {
  Dispatcher { hierarchy: Hierarchy(), map: GroupMap(), functions: [], max_cells }
}

// Adds a subtype of each of `parents`. Existing versions apply to it at once.
pub fn Dispatcher.add_type(edit self, name: Str, parents: [TypeId] = []) -> TypeId
    fails TableTooLarge {
  require parents.all(parent => @has_type(parent))

  claim if fails { identical(self, old self) }

  // With one parent, it has that parent's groups everywhere.
  placements = if parents.size == 1 { [] } else { @place_type(parents) }
  id = @hierarchy.add(name, parents)
  @map.add_type(parents.first())
  for (function, placement) in placements {
    @functions[function].choices.add_type(@hierarchy, edit @map, placement)
  }

  id
}

// Places a new type in each function where it might not have the groups of its first parent.
fn Dispatcher.place_type(self, parents: [TypeId]) -> List<(Int, Placement)> {
  root = parents.first().map(parent => @hierarchy.types[parent].root)
  var placements = List<(Int, Placement)>()
  for at, function in @functions {
    if root is some(top)
        and parents[1..].all(other => function.choices.treats_alike(@map, top, other)) {
      continue
    }

    placement = function.choices.place_type(@map, parents, @max_cells) catch _ {
      fail TableTooLarge { function: function.name, max_cells: @max_cells }
    }

    placements.push((at, placement))
  }

  placements
}

// Adds a function that has no versions yet.
pub fn Dispatcher.add_function(edit self, name: Str, arity: u8) -> FunctionId {
  id = FunctionId(@functions.size)
  choices = DispatchTable(@hierarchy, edit @map, arity)
  @functions.push(Function { name, choices, bodies: [] })
  id
}

// Adds a version, and updates the part of its function's table that it applies to.
pub fn Dispatcher.add_version(edit self, function: FunctionId, signature: [TypeId], take body: Body)
    fails DuplicateVersion | TableTooLarge | WrongArity {
  claim if fails { identical(self, old self) }

  @add_versions(function, [Version { signature, body }])
}

// Adds all of the versions with one rebuild, or fails and adds none.
pub fn Dispatcher.add_versions(edit self, function: FunctionId, take versions: List<Version<Body>>)
    fails DuplicateVersion | TableTooLarge | WrongArity {
  require versions.all(version => version.signature.all(id => @has_type(id)))

  claim if fails { identical(self, old self) }
  claim identical(@hierarchy, old @hierarchy) and @functions.size == old @functions.size
  claim every other in 0..@functions.size {
    other == Int(function) or identical(@functions[other], (old @functions)[other])
  }

  for version in versions { @check_arity(function, version.signature.size) }
  versions.sort_with((a, b) => a.signature < b.signature)
  for at, version in versions {
    is_repeated = at > 0 and versions[at - 1].signature == version.signature
    if is_repeated or @function(function).choices.has_signature(@map, version.signature) {
      fail DuplicateVersion { signature: @describe(function, version.signature) }
    }
  }

  edit changed = @functions[Int(function)]
  changed.add_versions(@hierarchy, edit @map, versions, @max_cells) catch _ {
    fail TableTooLarge { function: changed.name, max_cells: @max_cells }
  }
}

fn Function.add_versions(
  edit self,
  hierarchy: Hierarchy,
  edit map: GroupMap,
  take versions: List<Version<Body>>,
  max_cells: CellLimit,
) {
  // A first version often names the root, and then a rebuild is quicker.
  if versions.size <= 1 and not @bodies.is_empty() {
    version = versions.pop() else return
    @choices.add_version(hierarchy, edit map, version.signature, max_cells)
    @bodies.push(take version.body)
    return
  }

  signatures = List.filled_by(@bodies.size, version => copy @choices.signature(version))
    + versions.map(version => copy version.signature)
  @choices.rebuild(hierarchy, edit map, signatures.sorted(), max_cells)

  // That has numbered the versions in the order of their signatures.
  for version in take versions { @bodies.push(version.body) }
  var numbered = List<(Int, Body)>()
  bodies = @bodies.take()
  for at, body in take bodies { numbered.push((at, body)) }
  numbered.sort_with((a, b) => signatures[a.0] < signatures[b.0])
  for (_, body) in take numbered { @bodies.push(body) }
}

// Returns the body of the most specific version that accepts these types, or fails and says why
// there's none.
pub fn Dispatcher.select(self, function: FunctionId, types: [TypeId]) -> read Body
    fails Ambiguous | NoVersion | WrongArity {
  from self

  @select_by(function, types, id => id)
}

// Like `select`, for the host's own values. It doesn't allocate unless it fails.
pub inline fn Dispatcher.select_by<Body: Owned, Argument>(
  self,
  function: FunctionId,
  arguments: [Argument],
  type_of: fn(Argument) -> TypeId,
) -> read Body fails Ambiguous | NoVersion | WrongArity {
  from self

  called = @function(function)
  if arguments.size != called.choices.arity() { fail @wrong_arity(function, arguments.size) }

  // The usual arities get lookups with no loop.
  chosen = match arguments.size {
    1 => called.choices.choose(@map, 1, position => type_of(arguments[position]))
    2 => called.choices.choose(@map, 2, position => type_of(arguments[position]))
    else => called.choices.choose(@map, arguments.size, position => type_of(arguments[position]))
  }

  if chosen is some(version) { return called.bodies[version] }

  call = @describe(function, arguments.map(type_of))
  rivals = @rivals(function, call.types)
  if rivals.is_empty() { fail NoVersion { call } }
  fail Ambiguous { call, rivals }
}

// For a caller that knows the function's arity. Given a constant, the lookup has no loop.
internal inline fn Dispatcher.find(
  self,
  function: FunctionId,
  arity: Size,
  type_at: fn(Int) -> TypeId,
) -> read Body? {
  from self

  called = @function(function)
  called.bodies[try called.choices.choose(@map, arity, type_at)]
}

// Most functions' cells and bodies are small, so they can be on their way while the groups are
// read.
internal inline fn Dispatcher.prefetch(self, function: FunctionId) {
  @function(function).choices.prefetch()
  @function(function).bodies.prefetch(0)
}

internal fn Dispatcher.describe_version(
  self,
  function: FunctionId,
  is_wanted: fn(Body) -> Bool,
) -> Signature {
  called = @function(function)
  version = called.bodies.find_where(is_wanted) else panic("the function has that version")
  @describe(function, called.choices.signature(version))
}

pub fn Dispatcher.has_type(self, id: TypeId) -> Bool { @hierarchy.has(id) }

pub fn Dispatcher.has_function(self, id: FunctionId) -> Bool { Int(id) < @functions.size }

pub fn Dispatcher.arity(self, function: FunctionId) -> u8 {
  u8(@function(function).choices.arity())
}

pub fn Dispatcher.type_name(self, id: TypeId) -> Str { @hierarchy.types[id].name }

pub fn Dispatcher.describe(self, function: FunctionId, types: [TypeId]) -> Signature {
  names = types.map(id => @type_name(id)).join(", ")
  Signature { types, text: "{@function(function).name}({names})" }
}

// Returns how many groups each argument position has. Their product is the table's size in cells.
pub fn Dispatcher.group_counts(self, function: FunctionId) -> List<Size> {
  @function(function).choices.group_counts()
}

fn Dispatcher.function(self, id: FunctionId) -> read Function<Body> { @functions[Int(id)] }

internal fn Dispatcher.check_arity(self, function: FunctionId, given: Size) {
  if given != @arity(function) { fail @wrong_arity(function, given) }
}

fn Dispatcher.wrong_arity(self, function: FunctionId, given: Size) -> WrongArity {
  WrongArity { function: @function(function).name, expected: @arity(function), given }
}

fn Dispatcher.rivals(self, function: FunctionId, types: [TypeId]) -> List<Signature> {
  choices = @function(function).choices
  choices.most_specific(@map, types).map(version => @describe(function, choices.signature(version)))
}
