// Finds what's wrong with a definition or a call, and builds the failure that says so.
part of dispatcher

fn Dispatcher.check_versions(self, function: FunctionId, versions: [Version<Body>])
    fails DuplicateVersion | WrongArity {
  require @has_function(function)
  require versions.all(version => version.signature.all(id => @has_type(id)))

  claim (fails WrongArity) == not @have_arity(function, signatures_of(versions))
  claim succeeds
    == (@have_arity(function, signatures_of(versions))
      and @are_new(function, signatures_of(versions)))

  @check_arities(function, versions)

  spec signatures = signatures_of(versions)
  order = sorted_order(versions.map(version => version.signature[..]))
  for at, next in order {
    invariant every done in 1..at { signatures[order[done - 1]] != signatures[order[done]] }
    invariant every done in 0..at {
      not @function(function).has_signature(signatures[order[done]])
    }

    signature = versions[next].signature[..]
    is_repeated = at > 0 and versions[order[at - 1]].signature == signature
    if is_repeated or @function(function).choices.find_version(@map, signature) is not none {
      fail DuplicateVersion { signature: @describe(function, signature) }
    }
  }

  proof neighbors_differ(order, signatures)
}

internal fn Dispatcher.check_arities<Body: Owned, Source: Owned>(
  self,
  function: FunctionId,
  versions: [Version<Source>],
) fails WrongArity {
  require @has_function(function)

  claim succeeds == @have_arity(function, signatures_of(versions))

  for version in versions {
    given = version.signature.size
    if given != @arity(function) { fail @wrong_arity(function, given) }
  }
}

fn Dispatcher.wrong_arity(self, function: FunctionId, given: Size) -> WrongArity {
  require @has_function(function)

  called = @function(function)
  WrongArity { function: called.name, expected: called.choices.arity(), given }
}

// Fails with the reason why a call has no choice.
internal fn Dispatcher.explain(self, function: FunctionId, types: [TypeId], is_next: Bool) -> never
    fails Ambiguous | NoVersion {
  spec overloads = @overloads(function)

  require @has_function(function) and types.size == @function(function).choices.arity()
  require types.all(id => @has_type(id))

  claim never panics
  claim (fails NoVersion) == not overloads.any_eligible(types, is_next)
  claim if fails Ambiguous(tie) and not overloads.has_choice(types, is_next) {
    tie.call.types == types and @is_tie(function, tie, is_next)
  }

  choices = @function(function).choices
  versions = choices.most_specific(@hierarchy, @map, types, is_next)
  var rivals = List<Signature>()
  for version in versions {
    rivals.push(@describe_known(function, choices.signature(version)))
  }

  proof most_specific_are_rivals(overloads, versions, types_of(rivals), types, is_next)
  call = @describe_known(function, types)
  if rivals.is_empty() { fail NoVersion { call, is_next } }
  fail Ambiguous { call, rivals, is_next }
}

internal fn Dispatcher.describe_version<Body: Owned + Equal>(
  self,
  function: FunctionId,
  body: Body,
) -> Signature {
  proved require @has_body(function, body)

  claim never panics

  called = @function(function)
  version = called.bodies.find(body) else panic("the function has that version")
  @describe_known(function, called.choices.signature(version))
}

fn Dispatcher.describe_known(self, function: FunctionId, types: [TypeId]) -> Signature {
  proved require @can_call(function, types)

  claim never panics
  claim result.types == types

  @describe(function, types)
}
