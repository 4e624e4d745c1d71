// A type hierarchy and its functions, each of which has its own table. This file has all that a
// host can call, and the parts have how it's done.
//
// An id only has a meaning in the dispatcher that it came from. Another one panics if the id is out
// of its range, and otherwise takes it for one of its own.
part dispatcher_function, dispatcher_lookups, dispatcher_refusals, dispatcher_types
part dispatcher_laws, dispatcher_specs, proofs/dispatcher

import bitset { BitSet }
import ./signature_order {
  are_places, has_each_position, is_order, neighbors_differ, places_in, signatures_sorted,
  sorted_order,
}
import ./rules {
  Overloads, are_alike, are_distinct, are_signatures, choices_move_on, is_as_specific,
  fewer_versions_fit, any_names, no_versions_need_one_cell, same_answers, same_group_counts,
  same_rivals, specific_is_transitive,
}
import ./dispatch_table {
  CellLimit, DispatchTable, Next, Placement, answer_is_right, call_is_accepted,
  follower_adds_no_cells, groups_follow_rules, most_cells, most_specific_are_rivals, newest_parents,
  next_follows_rules, other_is_avoided, placement_is_kept, right_is_kept, root_follows_unnamed,
  type_follows, type_is_awaited,
}
import ./failures {
  Ambiguous, DuplicateVersion, NoVersion, Signature, TableTooLarge, UndefinedVersion, WrongArity,
}
import ./families { Families }
import ./group_map { Column, GroupMap }
import ./hierarchy { Hierarchy, TypeId }
import ./successors { Successors, successors_stay }

pub type FunctionId = distinct u32

// The body is whatever the host runs when the version is chosen.
pub data Version<Body: Owned> { signature: List<TypeId>, body: Body }

pub type Dispatcher<Body: Owned> {
  hierarchy: Hierarchy,
  map: GroupMap,
  functions: List<Function<Body>>,
  max_cells: CellLimit,
  // Answers that are kept ready for bytecode. Each function has its own successors.
  families: Families,
  successors: List<Successors>,
  // The newest type that has no parent, and the functions that have named it in a signature. In all
  // the others, the next such type has the same groups.
  newest_root: TypeId?,
  root_namers: BitSet,
}
  // Every table has the right groups and choices, however its types and versions were added.
  claim @map.type_count == @hierarchy.types.size
  claim every function in @functions { function.is_right(@hierarchy, @map) }
  claim share_no_columns(@functions)
  claim all_fit(@functions, @hierarchy, @max_cells)
  claim @families.are_right(@hierarchy) and have_successors(@functions, @hierarchy, @successors)
  claim @newest_root is not some(root) or are_namers(@functions, @hierarchy, root, @root_namers)

// A table has a cell of up to four bytes for each combination of groups, so a few versions with
// many arguments can need a huge one. A definition is refused if any table would exceed
// `max_cells`.
pub fn Dispatcher.new(max_cells: CellLimit = most_cells) -> Dispatcher<Body> {
  claim result.is_new(max_cells)

  Dispatcher {
    hierarchy: Hierarchy(),
    map: GroupMap(),
    functions: [],
    max_cells,
    families: Families(),
    successors: [],
    newest_root: none,
    root_namers: BitSet(),
  }
}

// Adds a subtype of each of `parents`. Existing versions apply to it at once.
pub fn Dispatcher.add_type(edit self, name: Str, parents: [TypeId] = []) -> TypeId
    fails TableTooLarge {
  claim if fails { identical(self, old self) }
  claim if succeeds { @has_new_type(old self, result, parents) }
  claim (old self).is_verdict_on_type(parents, succeeds)

  if not parents.all(parent => @has_type(parent)) {
    panic("a parent isn't one of this dispatcher's types")
  }

  // It starts with its template's groups. With one parent, those are right everywhere.
  template = @template_for(parents)
  placements = if parents.size == 1 { [] } else { @place_type(parents, template) }
  prove every grown: Hierarchy {
    every function in @functions {
      if parents.size == 1 and grown.extends(@hierarchy, parents) {
        function.choices.cell_count(grown) <= @max_cells
      }
    }
  } by {
    follower_adds_no_cells(function.choices, @hierarchy, @map, grown, parents, parents[0])
  }

  id = @hierarchy.add(name, parents)
  @map.add_type(template)
  proof placed_await_type(old self, @hierarchy, @map, parents, template, placements)
  take_in_type(edit @functions, @hierarchy, edit @map, placements)
  @families.add_type(@hierarchy, proof_only(old @hierarchy), parents)
  prove every at, function in @functions {
    @successors[at].are_right(function.choices.overloads(@hierarchy))
  } by {
    successors_stay(
      @successors[at],
      (old @functions)[at].choices.overloads(old @hierarchy),
      @hierarchy,
    )
  }

  if parents.is_empty() {
    @newest_root = id
    @root_namers.clear()
    prove every at, function in @functions {
      not any_names(function.choices.all_signatures(), id)
    } by {
      prove (old @functions)[at].choices.has_signatures(Int(id))
    }
  }

  id
}

// Adds a function that has no versions yet.
pub fn Dispatcher.add_function(edit self, name: Str, arity: u8) -> FunctionId {
  claim @has_new_function(old self, result, arity)

  id = FunctionId(@functions.size)
  choices = DispatchTable(@hierarchy, edit @map, arity)
  prove every other in @functions {
    other.is_right(@hierarchy, @map)
      and choices.is_apart(other.choices)
      and other.choices.is_apart(choices)
  } by {
    other_is_avoided(choices, old @map, @map, other.choices)
    right_is_kept(other.choices, @hierarchy, old @map, @map)
  }

  proof no_versions_need_one_cell(choices.overloads(@hierarchy), arity)
  @functions.push(Function { name, choices, bodies: [] })
  @successors.push(Successors())
  id
}

// Adds a version, and updates the part of its function's table that it applies to.
pub fn Dispatcher.add_version(edit self, function: FunctionId, signature: [TypeId], take body: Body)
    fails DuplicateVersion | TableTooLarge | WrongArity {
  claim if fails { identical(self, old self) }
  claim @differs_only_in(function, old self)
  claim if succeeds {
    @has_gained(function, old self, [Version { signature, body }])
  }

  claim succeeds == (old self).accepts(function, [signature])

  @add_versions(function, [Version { signature, body }])
}

// Adds all of the versions, or fails and adds none.
pub fn Dispatcher.add_versions(edit self, function: FunctionId, take versions: List<Version<Body>>)
    fails DuplicateVersion | TableTooLarge | WrongArity {
  claim if fails { identical(self, old self) }
  claim @differs_only_in(function, old self)
  claim if succeeds { @has_gained(function, old self, versions) }
  claim (fails WrongArity) == not (old self).have_arity(function, signatures_of(versions))
  claim (fails DuplicateVersion)
    == (not (fails WrongArity) and not (old self).are_new(function, signatures_of(versions)))
  claim succeeds == (old self).accepts(function, signatures_of(versions))

  // allow(slow-guard): it looks at each type once, as the other checks do.
  @check_versions(function, versions)
  names_root = @newest_root is some(root) and versions.any(version => version.signature.has(root))
  prove @newest_root is not some(root) or names_root or not any_names(signatures_of(versions), root)
  @functions[Int(function)].add_versions(
    @hierarchy,
    edit @map,
    edit @successors[Int(function)],
    versions,
    @max_cells,
  ) catch _ {
    fail TableTooLarge { function: @functions[Int(function)].name, max_cells: @max_cells }
  }

  proof others_are_spared(old @functions, old @map, @functions, @map, @hierarchy, Int(function))
  if names_root { @root_namers.add(Int(function)) }
}

// Removes the version that has exactly this signature, rebuilds its function's table, and returns
// the body. The calls that it had go to its next version.
pub fn Dispatcher.remove_version(edit self, function: FunctionId, signature: [TypeId]) -> Body
    fails UndefinedVersion | WrongArity {
  claim if fails { identical(self, old self) }
  claim @differs_only_in(function, old self)
  claim if succeeds { @has_lost(function, old self, signature, result) }
  claim (fails WrongArity) == (signature.size != (old self).arity_of(function))
  claim succeeds == (old self).has_signature(function, signature)

  if signature.size != @arity(function) { fail @wrong_arity(function, signature.size) }

  version = @function(function).choices.find_version(@map, signature)
    else fail UndefinedVersion { signature: @describe(function, signature) }
  body = @functions[Int(function)].remove_version(
    @hierarchy,
    edit @map,
    edit @successors[Int(function)],
    version,
  )
  proof others_are_spared(old @functions, old @map, @functions, @map, @hierarchy, Int(function))
  body
}

// Returns the body of the most specific version that accepts these types, or fails and says why
// there's none.
pub fn Dispatcher.select(self, function: FunctionId, types: [TypeId]) -> read Body
    fails Ambiguous | NoVersion | WrongArity {
  from self

  spec overloads = @overloads(function)
  spec has_arity = types.size == @arity_of(function)

  // The call gets the most specific version if there is one.
  claim succeeds == (has_arity and overloads.has_choice(types, is_next: false))
  claim if succeeds { @is_chosen(function, types, result, is_next: false) }

  // Otherwise it fails, and lists just the rivals.
  claim (fails WrongArity) == not has_arity
  claim (fails NoVersion) == (has_arity and not overloads.any_eligible(types, is_next: false))
  claim if fails Ambiguous(tie) {
    tie.call.types == types and @is_tie(function, tie, is_next: false)
  }

  @select_by(function, types, id => id)
}

// Like `select`, for the host's own values. It doesn't allocate unless it fails. Then it calls
// `type_of` again, which has to give the same types.
pub inline fn Dispatcher.select_by<Body: Owned, Argument>(
  self,
  function: FunctionId,
  arguments: [Argument],
  type_of: fn(Argument) -> TypeId,
) -> read Body fails Ambiguous | NoVersion | WrongArity {
  from self

  spec overloads = @overloads(function)
  spec has_arity = arguments.size == @arity_of(function)

  claim succeeds == (has_arity and overloads.has_choice(arguments.map(type_of), is_next: false))
  claim if succeeds {
    @is_chosen(function, arguments.map(type_of), result, is_next: false)
  }

  claim (fails WrongArity) == not has_arity
  claim (fails NoVersion)
    == (has_arity and not overloads.any_eligible(arguments.map(type_of), is_next: false))
  claim if fails Ambiguous(tie) {
    tie.call.types == arguments.map(type_of) and @is_tie(function, tie, is_next: false)
  }

  called = @function(function)
  if arguments.size != called.choices.arity() { fail @wrong_arity(function, arguments.size) }

  proof if @can_call(function, arguments.map(type_of)) {
    call_is_accepted(called.choices, @hierarchy, @map, arguments.map(type_of))
  }

  // The usual arities get lookups with no loop.
  chosen = match arguments.size {
    1 => called.choices.choose(@map, 1, arguments, type_of)
    2 => called.choices.choose(@map, 2, arguments, type_of)
    else => called.choices.choose(@map, arguments.size, arguments, type_of)
  }

  proof answer_is_right(called.choices, @hierarchy, @map, arguments.map(type_of))
  prove if @can_call(function, arguments.map(type_of)) and chosen is some(version) {
    version < called.bodies.size
  }

  if chosen is some(version) { return called.bodies[version] }

  // allow(slow-guard): only a call that fails gets here.
  @explain(function, arguments.map(type_of), is_next: false)
}

// Returns the next body after these types. That's the one that `select` would give if the version
// that has exactly these types, if any, were left out.
pub fn Dispatcher.select_next(self, function: FunctionId, types: [TypeId]) -> read Body
    fails Ambiguous | NoVersion | WrongArity {
  from self

  spec overloads = @overloads(function)
  spec has_arity = types.size == @arity_of(function)

  require @has_function(function) and types.all(id => @has_type(id))

  claim never panics
  claim succeeds == (has_arity and overloads.has_choice(types, is_next: true))
  claim if succeeds { @is_chosen(function, types, result, is_next: true) }
  claim (fails WrongArity) == not has_arity
  claim (fails NoVersion) == (has_arity and not overloads.any_eligible(types, is_next: true))
  claim if fails Ambiguous(tie) {
    tie.call.types == types and @is_tie(function, tie, is_next: true)
  }

  called = @function(function)
  if types.size != called.choices.arity() { fail @wrong_arity(function, types.size) }

  if @next_after(function, types, id => id) is :version(next) { return called.bodies[next] }

  @explain(function, types, is_next: true)
}

pub fn Dispatcher.has_type(self, id: TypeId) -> Bool { @hierarchy.has(id) }

// Whether the type is `top`, or is under it.
pub inline fn Dispatcher.is_subtype(self, id: TypeId, top: TypeId) -> Bool {
  require @has_type(id) and @has_type(top)

  claim never panics
  claim result == @is_under(id, top)

  @families.is_subtype(@hierarchy, id, top) else @hierarchy.is_subtype(id, top)
}

pub fn Dispatcher.has_function(self, id: FunctionId) -> Bool { Int(id) < @functions.size }

pub fn Dispatcher.arity(self, function: FunctionId) -> u8 {
  u8(@function(function).choices.arity())
}

pub fn Dispatcher.type_name(self, id: TypeId) -> Str {
  require @has_type(id)

  @hierarchy.types[id].name
}

pub inline fn Dispatcher.describe(self, function: FunctionId, types: [TypeId]) -> Signature {
  claim result.types == types

  names = types.map(id => @type_name(id)).join(", ")
  Signature { types, text: "{@function(function).name}({names})" }
}

// Returns how many groups each argument position has. Their product is the table's size in cells.
pub fn Dispatcher.group_counts(self, function: FunctionId) -> List<Size> {
  claim @overloads(function).group_counts(result.size) == result
    and result.size == @arity_of(function)

  choices = @function(function).choices
  proof groups_follow_rules(choices, @hierarchy, @map)
  choices.group_counts()
}

fn Dispatcher.function(self, id: FunctionId) -> read Function<Body> {
  require @has_function(id)

  @functions[Int(id)]
}
