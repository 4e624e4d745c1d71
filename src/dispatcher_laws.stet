// The rules that compare several calls or types. They're only here to be proved.
part of dispatcher

// In each position of each function, two types share a group just when they have the same
// candidates.
pub proof fn alike_types_share_a_group(
  tables: Dispatcher<Int>,
  function: FunctionId,
  position: Size,
  a: TypeId,
  b: TypeId,
) {
  require position < tables.arity_of(function), tables.has_type(a), tables.has_type(b)

  claim tables.functions[Int(function)].choices.share_group(tables.map, position, Int(a), Int(b))
    == are_alike(tables.hierarchy, tables.overloads(function).named(position), Int(a), Int(b))

  groups_follow_rules(tables.functions[Int(function)].choices, tables.hierarchy, tables.map)
}

// Going to the next version only ever goes up, so a chain of them can't come back to a version.
pub proof fn next_is_more_general(overloads: Overloads, types: [TypeId], next: Size) {
  require overloads.is_choice(next, types, is_next: true)

  claim is_as_specific(overloads.hierarchy, types, overloads.signatures[next])
    and not is_as_specific(overloads.hierarchy, overloads.signatures[next], types)
}

// If two dispatchers have the same types and versions, each call has the same answer in both,
// however they came by those. So does each request for a next version.
pub fn answer_alike(
  a: Dispatcher<Int>,
  b: Dispatcher<Int>,
  function: FunctionId,
  call: [TypeId],
  is_next: Bool,
) -> Bool {
  claim if a.has_same_versions(b, function) { result }

  (from_a, from_b) = (reply(a, function, call, is_next), reply(b, function, call, is_next))
  proof if a.has_same_versions(b, function) {
    one_right_reply(a, b, function, call, is_next, from_a, from_b)
  }

  from_a == from_b
}

type Reply = chosen(Int) | rivals(List<List<TypeId>>) | no_version | wrong_arity

fn reply(tables: Dispatcher<Int>, function: FunctionId, call: [TypeId], is_next: Bool) -> Reply {
  claim is_right_reply(tables, function, call, is_next, result)

  body = (if is_next {
    tables.select_next(function, call)
  } else {
    tables.select(function, call)
  }) catch e {
    return match e {
      Ambiguous(tie) => :rivals(tie.rivals.map(rival => copy rival.types))
      NoVersion(_) => :no_version
      WrongArity(_) => :wrong_arity
    }
  }

  :chosen(body)
}

spec fn Dispatcher.has_same_versions(self, other: Dispatcher<Body>, function: FunctionId) -> Bool {
  @hierarchy == other.hierarchy
    and @functions.get(Int(function)) is some(mine)
    and other.functions.get(Int(function)) is some(theirs)
    and mine.has_same_versions(theirs)
}

spec fn Function.has_same_versions(self, other: Function<Body>) -> Bool {
  @choices.arity() == other.choices.arity() and every version: Version<Body> {
    @has_version(version.signature, version.body)
      == other.has_version(version.signature, version.body)
  }
}

// Adding the same versions in another order, or in other batches, gives such a pair.
pub fn add_in_two_ways(
  edit a: Dispatcher<Int>,
  edit b: Dispatcher<Int>,
  function: FunctionId,
  one_way: [List<Version<Int>>],
  other_way: [List<Version<Int>>],
) {
  claim if succeeds and (old a).has_same_versions(old b, function) and every version: Version<Int> {
    is_batched(one_way, one_way.size, version) == is_batched(other_way, other_way.size, version)
  } {
    a.has_same_versions(b, function)
  }

  add_batches(edit a, function, one_way)
  add_batches(edit b, function, other_way)
}

fn add_batches(edit tables: Dispatcher<Int>, function: FunctionId, batches: [List<Version<Int>>]) {
  require tables.has_function(function)

  claim if succeeds {
    has_batches(tables, old tables, function, batches, batches.size)
  }

  for batch in batches { tables.add_versions(function, batch) }
}

spec fn is_batched(batches: [List<Version<Int>>], count: Int, version: Version<Int>) -> Bool {
  any at, batch in batches {
    at < count and any other in batch { identical(other, version) }
  }
}

spec fn has_batches(
  after: Dispatcher<Int>,
  before: Dispatcher<Int>,
  function: FunctionId,
  batches: [List<Version<Int>>],
  count: Int,
) -> Bool {
  after.hierarchy == before.hierarchy
    and after.functions.get(Int(function)) is some(now)
    and before.functions.get(Int(function)) is some(was)
    and now.choices.arity() == was.choices.arity()
    and every version: Version<Int> {
      now.has_version(version.signature, version.body)
        == (was.has_version(version.signature, version.body) or is_batched(batches, count, version))
    }
}

// After a removal, a call that had that version gets what came next after it, if anything did. A
// call that had another version still gets that one. It's the same for a call of a next version.
pub proof fn calls_move_on(
  before: Dispatcher<Int>,
  after: Dispatcher<Int>,
  function: FunctionId,
  removed: Version<Int>,
  call: [TypeId],
  is_next: Bool,
  had: Size,
) {
  spec overloads = before.overloads(function)

  require after.has_lost(function, before, removed.signature, removed.body),
    after.differs_only_in(function, before)
  require overloads.is_choice(had, call, is_next)

  claim if overloads.signatures[had] == removed.signature {
    every body: Int {
      after.is_chosen(function, call, body, is_next)
        == before.is_chosen(function, removed.signature, body, is_next: true)
    }
  } else {
    after.is_chosen(function, call, before.function(function).bodies[had], is_next)
  }

  others_remain(before.function(function), after.function(function), removed)
  choices_move_on(overloads, after.overloads(function), removed.signature, call, is_next, had)
}
