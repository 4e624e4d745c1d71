// A Dispatcher whose versions are bytecode, and the calls that run them.
import ./bytecode { Instruction, Value }
import ./dispatch_table { CellLimit, most_cells }
import ./dispatcher { Dispatcher, FunctionId, Version }
import ./failures { Ambiguous, DuplicateVersion, NoVersion, TableTooLarge, WrongArity }
import ./hierarchy { TypeId }
import ./interpreter { Image, Limits, Owner, Trap }
import ./program { Entry, Program, compile }
import ./verifier { BadCode, verify }

pub type Code = List<Instruction>

pub type Runtime { image: Image }

// A definition is refused if any function's table would have more than `max_cells` cells.
pub fn Runtime.new(max_cells: CellLimit = most_cells) -> Runtime {
  Runtime { image: Image { routines: Dispatcher.new(max_cells) } }
}

// Adds a subtype of each of `parents`. Existing versions apply to it at once.
pub fn Runtime.add_type(edit self, name: Str, parents: [TypeId] = []) -> TypeId
    fails TableTooLarge {
  claim if fails { identical(self, old self) }

  @image.routines.add_type(name, parents)
}

// Adds a function that has no versions yet. Code can call it from now on.
pub fn Runtime.add_function(edit self, name: Str, arity: u8) -> FunctionId {
  @image.routines.add_function(name, arity)
}

// Verifies and compiles the code, adds it as a version, and updates its function's table.
pub fn Runtime.add_version(
  edit self,
  function: FunctionId,
  signature: [TypeId],
  code: [Instruction],
) fails BadCode | DuplicateVersion | TableTooLarge | WrongArity {
  claim if fails { identical(self, old self) }

  @add_versions(function, [Version { signature, body: code }])
}

// Adds all of the versions with one rebuild, or fails and adds none.
pub fn Runtime.add_versions(edit self, function: FunctionId, versions: [Version<Code>])
    fails BadCode | DuplicateVersion | TableTooLarge | WrongArity {
  claim if fails { identical(self, old self) }

  verified = versions.map(version => {
    verify(@image.routines, @image.routines.describe(function, version.signature), version.body)
  })

  var added = Program(), compiled = List<Version<Entry>>()
  for routine in verified {
    @image.routines.check_arity(function, routine.signature.types.size)
    start = @image.program.ops.size + added.ops.size
    body = Entry { start, register_count: u16(routine.register_count) }
    compiled.push(Version { signature: routine.signature.types, body })
    added.append(compile(routine))
  }

  owners = compiled.map(version => Owner { start: version.body.start, function })
  @image.routines.add_versions(function, compiled)
  @image.program.append(added)
  @image.owners.append(owners)
}

// Runs the version that the arguments' types select. A failure at any depth ends the whole call.
pub fn Runtime.call(
  self,
  function: FunctionId,
  arguments: [Value],
  limits: Limits = Limits {},
) -> Value fails Ambiguous | NoVersion | Trap | WrongArity {
  @image.run(function, arguments, limits, (_, _) => none)
}

// Like `call`, with `host` to answer each `call_host` instruction. It gets the operation's number
// and the arguments, and returns none if it has no such operation. It may call this runtime again,
// and that call has limits of its own.
pub fn Runtime.call_with_host<E>(
  self,
  function: FunctionId,
  arguments: [Value],
  limits: Limits = Limits {},
  host: fn(u32, [Value]) -> Value? fails E,
) -> Value fails Ambiguous | NoVersion | Trap | WrongArity | E {
  @image.run(function, arguments, limits, host)
}

pub fn Runtime.type_name(self, id: TypeId) -> Str { @image.routines.type_name(id) }

// Returns how many groups each argument position has. Their product is the table's size in cells.
pub fn Runtime.group_counts(self, function: FunctionId) -> List<Size> {
  @image.routines.group_counts(function)
}
