// What the bytecode machine asks of a dispatcher. It has checked its ids and arities already, so
// these are quicker than the public calls, and never fail.
part of dispatcher

// For a caller that knows the function's arity. Given a constant, the lookup has no loop.
internal inline fn Dispatcher.find<Body: Owned, Argument>(
  self,
  function: FunctionId,
  arguments: [Argument],
  type_of: pure fn(Argument) -> TypeId,
) -> read Body? {
  from self

  spec types = arguments.map(type_of)

  proved require @can_call(function, types)

  claim never panics
  claim if result is some(body) {
    @lookup(function, types) is some(own) and identical(own, body)
  } else {
    @lookup(function, types) is none
  }

  called = @function(function)
  proof call_is_accepted(called.choices, @hierarchy, @map, types)
  proof answer_is_right(called.choices, @hierarchy, @map, types)
  called.bodies[try called.choices.choose(@map, arguments.size, arguments, type_of)]
}

// Like `find`, for the next version.
internal inline fn Dispatcher.find_next<Body: Owned, Argument>(
  self,
  function: FunctionId,
  arguments: [Argument],
  type_of: pure fn(Argument) -> TypeId,
) -> read Body? {
  from self

  spec types = arguments.map(type_of)

  proved require @can_call(function, types)

  claim never panics
  claim if result is some(body) {
    @lookup_next(function, types) is some(own) and identical(own, body)
  } else {
    @lookup_next(function, types) is none
  }

  called = @function(function)
  :version(next) = @next_after(function, arguments, type_of) else return none
  called.bodies[next]
}

// Whether any version is more general than these types.
internal inline fn Dispatcher.has_more_general<Body: Owned, Argument>(
  self,
  function: FunctionId,
  arguments: [Argument],
  type_of: pure fn(Argument) -> TypeId,
) -> Bool {
  spec types = arguments.map(type_of)

  proved require @can_call(function, types)

  claim never panics
  claim result == @overloads(function).any_eligible(types, is_next: true)

  @next_after(function, arguments, type_of) is not :missing
}

inline fn Dispatcher.next_after<Body: Owned, Argument>(
  self,
  function: FunctionId,
  arguments: [Argument],
  type_of: pure fn(Argument) -> TypeId,
) -> Next {
  proved require @can_call(function, arguments.map(type_of))

  claim never panics
  claim result.is_after(@overloads(function), arguments.map(type_of))

  choices = @function(function).choices
  next = @successors[Int(function)].next_after(choices, @hierarchy, @map, arguments, type_of)
    else choices.next_after(@hierarchy, @map, arguments.map(type_of))
  proof next_follows_rules(@overloads(function), arguments.map(type_of), next)
  next
}

// Most functions' cells and bodies are small, so they can be on their way while the groups are
// read.
internal inline fn Dispatcher.prefetch(self, function: FunctionId) {
  @function(function).choices.prefetch()
  @function(function).bodies.prefetch(0)
}

// From now on, finding what comes after this version takes no search.
internal fn Dispatcher.track_next(edit self, function: FunctionId, signature: [TypeId]) {
  claim @has_definitions_of(old self)

  @successors[Int(function)].track(@functions[Int(function)].choices, @hierarchy, @map, signature)
}

// From now on, `is_subtype` reads one bit for any of these tops.
internal fn Dispatcher.track_subtypes(edit self, tops: [TypeId]) {
  claim @has_definitions_of(old self)

  for top in tops { @families.track(@hierarchy, top) }
}
