// The terms that a dispatcher's claims are written in. None of this runs.
part of dispatcher

// What always holds

spec fn all_fit<Body: Owned>(
  functions: [Function<Body>],
  hierarchy: Hierarchy,
  max_cells: Int,
) -> Bool {
  every function in functions { function.choices.cell_count(hierarchy) <= max_cells }
}

spec fn have_successors<Body: Owned>(
  functions: [Function<Body>],
  hierarchy: Hierarchy,
  successors: [Successors],
) -> Bool {
  successors.size == functions.size and every at, function in functions {
    successors[at].are_right(function.choices.overloads(hierarchy))
  }
}

spec fn are_namers<Body: Owned>(
  functions: [Function<Body>],
  hierarchy: Hierarchy,
  root: TypeId,
  namers: BitSet,
) -> Bool {
  hierarchy.has(root)
    and hierarchy.types[root].parents.is_empty()
    and (every at: Size { at < functions.size or not namers.has(at) })
    and every at, function in functions {
      namers.has(at) or not any_names(function.choices.all_signatures(), root)
    }
}

// What a dispatcher has

internal spec fn Dispatcher.overloads(self, function: FunctionId) -> Overloads {
  signatures = if @functions.get(Int(function)) is some(called) {
    called.choices.all_signatures()
  } else {
    []
  }

  Overloads { hierarchy: @hierarchy, signatures }
}

// It's -1 if there's no such function.
internal spec fn Dispatcher.arity_of(self, function: FunctionId) -> Int {
  if @functions.get(Int(function)) is some(called) { called.choices.arity() } else { -1 }
}

internal spec fn Dispatcher.has_signature(self, function: FunctionId, signature: [TypeId]) -> Bool {
  @functions.get(Int(function)) is some(called) and called.has_signature(signature)
}

internal spec fn Dispatcher.has_body(self, function: FunctionId, body: Body) -> Bool {
  @functions.get(Int(function)) is some(called)
    and any own in called.bodies { identical(own, body) }
}

internal spec fn Dispatcher.has_distinct_bodies(self, function: FunctionId) -> Bool {
  called = @functions.get(Int(function)) else return true
  called.has_distinct_bodies()
}

internal spec fn Dispatcher.is_under(self, id: TypeId, top: TypeId) -> Bool {
  @hierarchy.is_under(Int(id), Int(top))
}

internal spec fn Dispatcher.are_under(self, types: [TypeId], tops: [TypeId]) -> Bool {
  is_as_specific(@hierarchy, types, tops)
}

spec fn Function.has_signature(self, signature: [TypeId]) -> Bool {
  any other in @choices.all_signatures() { other == signature }
}

spec fn Function.has_version(self, signature: [TypeId], body: Body) -> Bool {
  has_pair(@choices.all_signatures(), @bodies, signature, body)
}

spec fn Function.has_distinct_bodies(self) -> Bool {
  opaque

  every a: Version<Body> {
    every b: Version<Body> {
      if @has_version(a.signature, a.body)
          and @has_version(b.signature, b.body)
          and identical(a.body, b.body) {
        a.signature == b.signature
      }
    }
  }
}

// Which definitions are accepted

// A type is accepted just when every table would fit, in the hierarchy that has it.
internal spec fn Dispatcher.is_verdict_on_type(self, parents: [TypeId], is_accepted: Bool) -> Bool {
  every grown: Hierarchy {
    if grown.extends(@hierarchy, parents) { is_accepted == all_fit(@functions, grown, @max_cells) }
  }
}

// The signatures are the right length and new, and with them the function's table would still fit.
internal spec fn Dispatcher.accepts(
  self,
  function: FunctionId,
  signatures: [List<TypeId>],
) -> Bool {
  @have_arity(function, signatures)
    and @are_new(function, signatures)
    and @functions.get(Int(function)) is some(called)
    and called.cell_count_with(signatures, @hierarchy) <= @max_cells
}

internal spec fn Dispatcher.have_arity(
  self,
  function: FunctionId,
  signatures: [List<TypeId>],
) -> Bool {
  every signature in signatures { signature.size == @arity_of(function) }
}

// No two of the versions have the same signature, and the function has none of those yet.
internal spec fn Dispatcher.are_new(
  self,
  function: FunctionId,
  signatures: [List<TypeId>],
) -> Bool {
  are_distinct(signatures)
    and @functions.get(Int(function)) is some(called)
    and every signature in signatures { not called.has_signature(signature) }
}

spec fn Function.cell_count_with(self, added: [List<TypeId>], hierarchy: Hierarchy) -> Int {
  Overloads { hierarchy, signatures: @choices.all_signatures() + added }.cell_count(
    @choices.arity()
  )
}

// What a definition or a removal changes

internal spec fn Dispatcher.is_new(self, max_cells: CellLimit) -> Bool {
  @hierarchy.types.is_empty() and @functions.is_empty() and @max_cells == max_cells
}

internal spec fn Dispatcher.has_new_type(
  self,
  before: Dispatcher<Body>,
  id: TypeId,
  parents: [TypeId],
) -> Bool {
  Int(id) == before.hierarchy.types.size
    and @hierarchy.extends(before.hierarchy, parents)
    and @functions.size == before.functions.size
    and @keeps_versions(before)
    and @max_cells == before.max_cells
}

internal spec fn Dispatcher.has_new_function(
  self,
  before: Dispatcher<Body>,
  id: FunctionId,
  arity: u8,
) -> Bool {
  Int(id) == before.functions.size
    and @functions.size == Int(id) + 1
    and @arity_of(id) == arity
    and @functions[Int(id)].bodies.is_empty()
    and identical(@hierarchy, before.hierarchy)
    and @keeps_versions(before)
    and @max_cells == before.max_cells
}

// The types are the same. So is every other function's table: its versions, its cells, and the
// group that each type has in each position.
internal spec fn Dispatcher.differs_only_in(
  self,
  function: FunctionId,
  before: Dispatcher<Body>,
) -> Bool {
  identical(@hierarchy, before.hierarchy)
    and @max_cells == before.max_cells
    and @functions.size == before.functions.size
    and every at, other in @functions {
      at == Int(function)
        or (identical(other, before.functions[at])
          and other.choices.has_same_groups(@map, before.map))
    }
}

// The function has the versions that it had, and the added ones, and no others.
internal spec fn Dispatcher.has_gained(
  self,
  function: FunctionId,
  before: Dispatcher<Body>,
  added: [Version<Body>],
) -> Bool {
  @functions.get(Int(function)) is some(now)
    and before.functions.get(Int(function)) is some(was)
    and now.choices.arity() == was.choices.arity()
    and now.has_gained(was, added)
}

// The function had this version. Now it has just the ones with other signatures.
internal spec fn Dispatcher.has_lost(
  self,
  function: FunctionId,
  before: Dispatcher<Body>,
  signature: [TypeId],
  body: Body,
) -> Bool {
  @functions.get(Int(function)) is some(now)
    and before.functions.get(Int(function)) is some(was)
    and now.choices.arity() == was.choices.arity()
    and now.has_lost(was, signature, body)
}

internal spec fn Dispatcher.keeps_versions(self, before: Dispatcher<Body>) -> Bool {
  @functions.size >= before.functions.size
    and every at, function in before.functions { @functions[at].has_versions_of(function) }
}

// It has all of the types and functions that `before` has.
internal spec fn Dispatcher.has_ids_of(self, before: Dispatcher<Body>) -> Bool {
  @hierarchy.types.size >= before.hierarchy.types.size
    and @functions.size >= before.functions.size
    and every at, function in before.functions {
      @functions[at].choices.arity() == function.choices.arity()
    }
}

internal spec fn Dispatcher.has_definitions_of(self, other: Dispatcher<Body>) -> Bool {
  identical(@hierarchy, other.hierarchy)
    and identical(@map, other.map)
    and identical(@functions, other.functions)
    and @max_cells == other.max_cells
}

spec fn Function.has_gained(self, before: Function<Body>, added: [Version<Body>]) -> Bool {
  opaque

  every version: Version<Body> {
    @has_version(version.signature, version.body)
      == (before.has_version(version.signature, version.body)
        or any other in added { identical(other, version) })
  }
}

spec fn Function.has_lost(self, before: Function<Body>, signature: [TypeId], body: Body) -> Bool {
  opaque

  before.has_version(signature, body) and every version: Version<Body> {
    @has_version(version.signature, version.body)
      == (before.has_version(version.signature, version.body) and version.signature != signature)
  }
}

// What a call gets

internal spec fn Dispatcher.can_call(self, function: FunctionId, types: [TypeId]) -> Bool {
  types.size == @arity_of(function) and every id in types { @has_type(id) }
}

// The body's version is eligible for the call, and at least as specific as every other that is.
internal spec fn Dispatcher.is_chosen(
  self,
  function: FunctionId,
  call: [TypeId],
  body: Body,
  is_next: Bool,
) -> Bool {
  @functions.get(Int(function)) is some(called) and any version, own in called.bodies {
    identical(own, body) and @overloads(function).is_choice(version, call, is_next)
  }
}

// The body's version accepts these types.
internal spec fn Dispatcher.applies(
  self,
  function: FunctionId,
  types: [TypeId],
  body: Body,
) -> Bool {
  @functions.get(Int(function)) is some(called) and any version, own in called.bodies {
    identical(own, body) and @overloads(function).applies(version, types)
  }
}

// It lists just the rivals for its call, and there are several.
internal spec fn Dispatcher.is_tie(
  self,
  function: FunctionId,
  tie: Ambiguous,
  is_next: Bool,
) -> Bool {
  tie.is_next == is_next
    and tie.rivals.size >= 2
    and @overloads(function).are_rivals(types_of(tie.rivals), tie.call.types, is_next)
}

internal spec fn types_of(signatures: [Signature]) -> [[TypeId]] {
  signatures.map(signature => signature.types)
}

// The body of the version that the rules choose, if there is one.
internal spec fn Dispatcher.lookup(self, function: FunctionId, types: [TypeId]) -> Body? {
  opaque

  claim if @can_call(function, types) {
    if result is some(body) {
      @is_chosen(function, types, body, is_next: false)
    } else {
      not @overloads(function).has_choice(types, is_next: false)
    }
  } by {
    answer_is_right(@functions[Int(function)].choices, @hierarchy, @map, types)
  }

  called = try @functions.get(Int(function))
  called.bodies.get(called.choices.answer(@map, types))
}

// The body of the version that the rules put next, if there is one.
internal spec fn Dispatcher.lookup_next(self, function: FunctionId, types: [TypeId]) -> Body? {
  opaque

  claim if result is some(body) {
    @is_chosen(function, types, body, is_next: true)
  } else {
    not @overloads(function).has_choice(types, is_next: true)
  }

  called = try @functions.get(Int(function))
  next = try range_list(0, called.bodies.size)
    .find_where(version => @overloads(function).is_choice(version, types, is_next: true))
  called.bodies.get(next)
}
