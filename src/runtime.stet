// A Dispatcher whose versions are bytecode, and the calls that run them.
part runtime_laws, proofs/runtime

import ./op_check {
  ends_are_cuts, joined_is_sound, joined_keeps_cuts, retired_is_sound, stays_sound,
}
import ./bytecode { Instruction, Value }
import ./dispatch_table { CellLimit, most_cells }
import ./dispatcher {
  Dispatcher, FunctionId, Version, bodies_are_gained, body_is_lost, new_bodies_are_distinct,
  signatures_of,
}
import ./failures {
  Ambiguous, DuplicateVersion, NoVersion, TableTooLarge, UndefinedVersion, WrongArity,
}
import ./hierarchy { TypeId }
import ./interpreter { Image, Limits, Owner, Trap, are_stretches, foreign_id }
import ./program { Entry, Program, compile, is_runnable }
import ./verifier { BadCode, Routine, verify }

pub type Code = List<Instruction>

pub type Runtime { image: Image }
  claim @image.is_sound()
  // A removed version's code stays retired, even if its signature is added again.
  claim every method { @image.revives_nothing(old @image) }

// A definition is refused if any function's table would have more than `max_cells` cells.
pub fn Runtime.new(max_cells: CellLimit = most_cells) -> Runtime {
  claim result.image.routines.is_new(max_cells)

  Runtime { image: Image { routines: Dispatcher.new(max_cells) } }
}

// Adds a subtype of each of `parents`. Existing versions apply to it at once.
pub fn Runtime.add_type(edit self, name: Str, parents: [TypeId] = []) -> TypeId
    fails TableTooLarge {
  claim if fails { identical(self, old self) }
  claim if succeeds {
    @image.routines.has_new_type(old @image.routines, result, parents)
  }

  claim (old @image.routines).is_verdict_on_type(parents, succeeds)

  id = @image.routines.add_type(name, parents)
  id
}

// Adds a function that has no versions yet. Code can call it from now on.
pub fn Runtime.add_function(edit self, name: Str, arity: u8) -> FunctionId {
  claim @image.routines.has_new_function(old @image.routines, result, arity)

  id = @image.routines.add_function(name, arity)
  id
}

// Verifies and compiles the code, adds it as a version, and updates its function's table.
pub fn Runtime.add_version(
  edit self,
  function: FunctionId,
  signature: [TypeId],
  code: [Instruction],
) fails BadCode | DuplicateVersion | TableTooLarge | WrongArity {
  claim if fails { identical(self, old self) }
  claim @image.routines.differs_only_in(function, old @image.routines)
  claim if succeeds { @has_gained(function, old self, [signature]) }
  claim (fails WrongArity) == not (old @image.routines).have_arity(function, [signature])
  claim (fails BadCode) or succeeds == (old @image.routines).accepts(function, [signature])

  @add_versions(function, [Version { signature, body: code }])
}

// Adds all of the versions, or fails and adds none.
pub fn Runtime.add_versions(edit self, function: FunctionId, versions: [Version<Code>])
    fails BadCode | DuplicateVersion | TableTooLarge | WrongArity {
  claim if fails { identical(self, old self) }
  claim @image.routines.differs_only_in(function, old @image.routines)
  claim if succeeds { @has_gained(function, old self, signatures_of(versions)) }
  claim (fails WrongArity)
    == not (old @image.routines).have_arity(function, signatures_of(versions))
  claim (fails BadCode)
    or succeeds == (old @image.routines).accepts(function, signatures_of(versions))

  // This comes first, since a signature's length tells the verifier which registers start out set.
  @image.routines.check_arities(function, versions)

  verified = verify_all(@image.routines, function, versions)
  (added, compiled) = @compile_all(verified)
  owners = compiled.map(version => Owner { entry: version.body, function })
  spec entries = compiled

  @image.routines.add_versions(function, compiled)
  if added.ops.any(op => op.opcode.has_signature()) { track_needs(edit @image.routines, verified) }
  @image.program.append(added)
  @image.owners.append(owners)
  proof code_added(old @image, @image, function, added, entries)
}

fn verify_all(
  routines: Dispatcher<Entry>,
  function: FunctionId,
  versions: [Version<Code>],
) -> List<Routine> fails BadCode {
  from versions

  claim if succeeds {
    result.map(routine => routine.signature.types) == signatures_of(versions)
  }

  var verified = List<Routine>()
  for at, version in versions {
    invariant verified.size == at
      and every done, routine in verified { routine.signature.types == versions[done].signature }

    signature = routines.describe(function, version.signature)
    verified.push(verify(routines, function, signature, version.body))
  }

  verified
}

// Has the dispatcher keep ready the answers that this code will ask for.
fn track_needs(edit routines: Dispatcher<Entry>, verified: [Routine]) {
  claim routines.has_definitions_of(old routines)

  for routine in verified {
    for instruction in routine.code {
      match instruction {
        :call_as(_, _, _, types) => routines.track_subtypes(types)
        :call_next(_, _, _) => {
          routines.track_subtypes(routine.signature.types)
          routines.track_next(routine.function, routine.signature.types)
        }
        :jump_if_no_next(_) => routines.track_next(routine.function, routine.signature.types)
        else => {}
      }
    }
  }
}

// The function has the versions that it had, one for each of these signatures, and no others.
spec fn Runtime.has_gained(
  self,
  function: FunctionId,
  before: Runtime,
  signatures: [List<TypeId>],
) -> Bool {
  any added: List<Version<Entry>> {
    signatures_of(added) == signatures
      and @image.routines.has_gained(function, before.image.routines, added)
  }
}

// Returns the code to append to the program, and where each version will then start.
fn Runtime.compile_all(self, verified: [Routine]) -> (Program, List<Version<Entry>>) {
  spec signatures = verified.map(routine => routine.signature.types)

  claim can_append(@image, result.0, result.1) and signatures_of(result.1) == signatures

  var added = Program(), compiled = List<Version<Entry>>()
  for at, routine in verified {
    invariant compiled.size == at and can_append(@image, added, compiled)

    signature = routine.signature.types[..]
    body = Entry {
      start: @image.program.ops.size + added.ops.size,
      register_count: u16(routine.register_count),
    }

    var code = compile(routine)
    code.check(@image.routines, u8(signature.size), body.register_count)

    proof joined_is_sound(added.listing(), code.listing(), @image.routines)
    proof ends_are_cuts(code.listing(), @image.routines)
    proof joined_keeps_cuts(added.listing(), code.listing(), @image.routines)
    compiled.push(Version { signature, body })
    added.append(code)
  }

  (added, compiled)
}

// Removes the version that has exactly this signature, and rebuilds its function's table. The calls
// that it had go to its next version. Its code stays in memory, where nothing leads to it.
pub fn Runtime.remove_version(edit self, function: FunctionId, signature: [TypeId])
    fails UndefinedVersion | WrongArity {
  claim if fails { identical(self, old self) }
  claim @image.routines.differs_only_in(function, old @image.routines)
  claim if succeeds { @has_lost(function, old self, signature) }
  claim (fails WrongArity) == (signature.size != (old @image.routines).arity_of(function))
  claim succeeds == (old @image.routines).has_signature(function, signature)

  _entry = @image.routines.remove_version(function, signature)
  spec owner = @image.owners.find(Owner { entry: _entry, function }) else 0
  @image.program.retire(proof_only(_entry.start), proof_only(@image.end_of(owner)))
  proof code_retired(old @image, @image, function, Version { signature, body: _entry }, owner)
}

// The function has lost just the version with this signature, and that one's code can't be run.
spec fn Runtime.has_lost(self, function: FunctionId, before: Runtime, signature: [TypeId]) -> Bool {
  any entry: Entry {
    @image.routines.has_lost(function, before.image.routines, signature, entry)
      and @image.has_retired(Owner { entry, function })
  }
}

// Runs the version that the arguments' types select. A failure at any depth ends the whole call.
pub fn Runtime.call(
  self,
  function: FunctionId,
  arguments: [Value],
  limits: Limits = Limits {},
) -> Value fails Ambiguous | NoVersion | Trap | WrongArity {
  // No bytecode can make a call panic.
  claim never panics except [foreign_id]

  // The result is the model's, in which no call can see another's registers.
  claim if succeeds {
    @image.start(function, arguments, has_host: false).can_give(result)
  }

  // A call that's ambiguous at any depth lists just the rivals.
  claim if fails Ambiguous(tie) { @image.can_tie(function, arguments, tie) }

  @image.run(function, arguments, limits, has_host: false, host: (_, _) => none)
}

// Like `call`, with `host` to answer each `call_host` instruction. It gets the operation's number
// and the arguments, and returns none if it has no such operation. It may call this runtime again,
// and that call has limits of its own.
pub fn Runtime.call_with_host<E>(
  self,
  function: FunctionId,
  arguments: [Value],
  limits: Limits = Limits {},
  host: fn(u32, [Value]) -> Value? fails E,
) -> Value fails Ambiguous | NoVersion | Trap | WrongArity | E {
  claim if succeeds {
    @image.start(function, arguments, has_host: true).can_give(result)
  }

  @image.run(function, arguments, limits, has_host: true, host: host)
}

// Whether the type is `top`, or is under it.
pub fn Runtime.is_subtype(self, id: TypeId, top: TypeId) -> Bool {
  claim result == @image.routines.is_under(id, top)

  @image.routines.is_subtype(id, top)
}

pub fn Runtime.type_name(self, id: TypeId) -> Str { @image.routines.type_name(id) }

// Returns how many groups each argument position has. Their product is the table's size in cells.
pub fn Runtime.group_counts(self, function: FunctionId) -> List<Size> {
  @image.routines.group_counts(function)
}
