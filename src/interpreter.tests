// Runs random programs, and compares them with a plain recursive interpreter. That one dispatches
// by the model, starts every call with empty registers, and panics if it reads one.
import random { Rng }
import ./bytecode { Instruction }
import ./dispatcher { Version }
import ./failures { Ambiguous, NoVersion }
import ./model { Model, ids, random_model }
import ./runtime { Code, Runtime }
import ./verifier { BadCode }

// `no_choice` has the call's types, the rivals', and whether it was for the next version.
type Stop =
  | no_choice(List<TypeId>, List<List<TypeId>>, Bool)
  | trapped(List<TypeId>, Int, TrapReason)

// Function n takes n arguments.
type Plain {
  world: Model,
  functions: List<Map<List<TypeId>, Code>>,
  max_frames: Size = 4,
  max_steps: Size = 60,
}

fn Plain.choose(
  self,
  function: FunctionId,
  types: [TypeId],
  is_next: Bool = false,
) -> List<TypeId> {
  signatures =
    @functions[Int(function)].keys().filter(signature => not is_next or signature != types)
  @world.choice(signatures, types)
    else fail Stop.no_choice(types, @world.unbeaten(signatures, types), is_next)
}

fn Plain.plain_call(
  self,
  function: FunctionId,
  signature: List<TypeId>,
  arguments: [Value],
  depth: Int,
  edit steps: Int,
  edit host: Host,
) -> Value fails Stop {
  versions = @functions[Int(function)]
  var registers = Map<Int, Value>(), next = 0
  for at, value in arguments { registers[at] = value }

  loop {
    at = next
    next += 1
    steps += 1
    if steps > @max_steps { fail Stop.trapped(signature, at, :too_many_steps) }

    instruction = versions[signature][at]
    match instruction {
      :load(to, value) => registers[to] = value
      :move(to, source) => registers[to] = registers[source]
      :retype(to, source, type_id) => registers[to] = Value { ..registers[source], type_id }
      :add(to, a, b) | :subtract(to, a, b) | :multiply(to, a, b) | :divide(to, a, b) => {
        exact = exact_result(instruction, registers[a].payload, registers[b].payload)
          else fail Stop.trapped(signature, at, :division_by_zero)
        payload = Int.of(exact) else fail Stop.trapped(signature, at, :overflow)
        registers[to] = Value { ..registers[a], payload }
      }
      :jump(target) => next = target
      :jump_if_no_next(target) => if versions.all(
        (other, _) => other == signature or not @world.is_as_specific(signature, other)
      ) {
        next = target
      }
      :jump_if_less(a, b, target) => if registers[a].payload < registers[b].payload {
        next = target
      }
      :jump_if_equal(a, b, target) => if registers[a].payload == registers[b].payload {
        next = target
      }
      :call(to, called, first, count) => {
        if depth == @max_frames { fail Stop.trapped(signature, at, :too_many_frames) }
        passed = List.filled_by(count, offset => registers[Int(first) + offset])
        chosen = @choose(called, types_in(passed))
        registers[to] = @plain_call(called, chosen, passed, depth + 1, edit steps, edit host)
      }
      :call_as(to, called, first, types) => {
        if depth == @max_frames { fail Stop.trapped(signature, at, :too_many_frames) }
        passed = List.filled_by(types.size, offset => registers[Int(first) + offset])
        if not @world.is_as_specific(types_in(passed), types) {
          fail Stop.trapped(signature, at, :wrong_argument)
        }

        chosen = @choose(called, types)
        registers[to] = @plain_call(called, chosen, passed, depth + 1, edit steps, edit host)
      }
      :call_next(to, first, count) => {
        if depth == @max_frames { fail Stop.trapped(signature, at, :too_many_frames) }
        passed = List.filled_by(count, offset => registers[Int(first) + offset])
        if not @world.is_as_specific(types_in(passed), signature) {
          fail Stop.trapped(signature, at, :wrong_argument)
        }

        chosen = @choose(function, signature, is_next: true)
        registers[to] = @plain_call(function, chosen, passed, depth + 1, edit steps, edit host)
      }
      :call_host(to, operation, first, count) => {
        passed = List.filled_by(count, offset => registers[Int(first) + offset])
        registers[to] =
          host.answer(operation, passed) else fail Stop.trapped(signature, at, :unknown_operation)
      }
      :return_value(source) => return registers[source]
    }
  }
}

fn types_in(values: [Value]) -> List<TypeId> { values.map(value => value.type_id) }

// It records what it's asked, and no two of its answers are the same.
type Host { asked: List<(u32, List<Value>)> = [] }

const missing_operation: u32 = 1

fn Host.answer(edit self, operation: u32, passed: [Value]) -> Value? {
  @asked.push((operation, copy passed))
  if operation == missing_operation { return none }
  Value { type_id: passed.last()?.type_id else TypeId(1), payload: @asked.size }
}

fn known_operation(edit rng: Rng) -> u32 { u32(rng.between(2, u32.max_value())) }

fn exact_result(instruction: Instruction, a: i128, b: i128) -> i128? {
  match instruction {
    :add(_, _, _) => a + b
    :subtract(_, _, _) => a - b
    :multiply(_, _, _) => a * b
    else => if b == 0 { none } else { a / b }
  }
}

fn random_value(edit rng: Rng, type_id: TypeId) -> Value {
  Value { type_id, payload: [-1, 0, 1, 2, 3, 7, Int.min_value(), Int.max_value()][rng.below(8)] }
}

// Its ids, target and count of arguments are sometimes wrong, for the verifier to refuse.
fn Plain.random_instruction(self, edit rng: Rng, arity: Int, code_size: Int) -> Instruction {
  (to, a, b) = (u8(rng.below(4)), u8(rng.below(4)), u8(rng.below(3)))
  type_id = TypeId(rng.below(@world.parents.size + 1))
  target = u32(rng.below(code_size + 1))
  function = rng.below(@functions.size + 1)
  match rng.below(21) {
    0 | 1 => :load(to, random_value(edit rng, type_id))
    2 => :move(to, a)
    3 => :retype(to, a, type_id)
    4 => :add(to, a, b)
    5 => :subtract(to, a, b)
    6 => :multiply(to, a, b)
    7 => :divide(to, a, b)
    8 => :jump(target)
    9 => :jump_if_less(a, b, target)
    10 => :jump_if_equal(a, b, target)
    11 => :return_value(a)
    12 => :call(to, FunctionId(function), a, b)
    13 => :call_host(to, if rng.chance(0.1) { missing_operation } else { 0 }, a, b)
    14 => :call_as(to, FunctionId(function), b, @world.random_types(edit rng, function))
    15 | 16 => :call_next(to, b / 2, u8(arity))
    17 => :jump_if_no_next(target)
    else => :call(to, FunctionId(function), b, u8(function))
  }
}

test "whatever the verifier accepts runs as it does in a plain interpreter" (seed: u32) {
  var rng = random.new(seed), machine = Runtime()
  var plain = Plain { world: random_model(edit rng, 4), functions: List.filled(4, Map()) }
  for parents in plain.world.parents { _ = machine.add_type("T", parents) }
  functions = List.filled_by(4, arity => machine.add_function("f", u8(arity)))

  for _ in 0..200 {
    arity = rng.below(4)
    signature = plain.world.random_types(edit rng, arity)
    if plain.functions[arity].has(signature) { continue }

    size = rng.between(2, 7)
    var code = List.filled_by(size, _ => plain.random_instruction(edit rng, arity, size))
    if rng.chance(0.9) { code[size - 1] = :return_value(u8(rng.below(4))) }
    machine.add_version(functions[arity], signature, code) catch BadCode(_) { continue }
    plain.functions[arity][signature] = code
  }

  for arity, function in functions {
    for types in plain.world.every_call(arity) {
      arguments = types.map(id => random_value(edit rng, id))
      plain.expect_same(machine, function, arguments)
    }
  }
}

fn Plain.expect_same(self, runtime: Runtime, function: FunctionId, arguments: [Value]) {
  var steps = 0, host = Host {}
  ending = {
    chosen = @choose(function, types_in(arguments))
    "{@plain_call(function, chosen, arguments, 1, edit steps, edit host)}"
  } catch stop {
    "{stop}"
  }

  expected = (ending, host)
  limits = Limits { max_frames: @max_frames, max_steps: @max_steps }
  expect outcome(runtime, function, arguments, limits) == expected

  // A call that has no limit on its steps runs in other modes.
  if steps <= @max_steps {
    expect outcome(runtime, function, arguments, Limits { ..limits, max_steps: none }) == expected
    expect outcome(runtime, function, arguments, Limits { ..limits, max_steps: steps }) == expected
  }
}

// Returns how the call ended, and all that its host saw until then.
fn outcome(
  runtime: Runtime,
  function: FunctionId,
  arguments: [Value],
  limits: Limits,
) -> (Text, Host) {
  var host = Host {}
  value = runtime.call_with_host(
    function,
    arguments,
    limits,
    (operation, passed) => host.answer(operation, passed),
  ) catch e {
    ending = match e {
      Trap(trap) => "{Stop.trapped(trap.version.types, trap.at, trap.reason)}"
      NoVersion { call, is_next } => "{Stop.no_choice(call.types, [], is_next)}"
      Ambiguous { call, rivals, is_next } =>
        "{Stop.no_choice(call.types, rivals.map(rival => copy rival.types), is_next)}"
      else => "{e}"
    }

    return (ending, host)
  }

  ("{value}", host)
}

// Mostly small, so that a program gets far, and sometimes at the edge of what an op can hold.
fn tame_value(edit rng: Rng) -> Value {
  edges = [-(1 << 31) - 1, -(1 << 31), (1 << 31) - 1, 1 << 31, Int.min_value(), Int.max_value()]
  payload = if rng.chance(0.05) { edges[rng.below(6)] } else { rng.between(-4, 20) }
  Value { type_id: TypeId(rng.below(4)), payload }
}

// Returns valid code, which starts by setting the six registers that it uses.
fn tame_code(edit rng: Rng, arity: Int) -> Code {
  low = [0, 0, 0, 2, 24, 250][rng.below(6)]
  size = rng.between(7, 36)
  var code = Code()
  for register in max(low, arity)..low + 6 {
    is_copy = arity > 0 and rng.chance(0.6)
    code.push(
      if is_copy {
        :move(u8(register), u8(rng.below(arity)))
      } else {
        :load(u8(register), tame_value(edit rng))
      }
    )
  }

  while code.size < size {
    (to, a, b) = (u8(low + rng.below(6)), u8(low + rng.below(6)), u8(low + rng.below(6)))
    target = u32(
      if rng.chance(0.15) { rng.between(6, size) } else { rng.between(max(6, code.size + 1), size) }
    )
    count = rng.below(6)
    first = u8(low + rng.below(6 - count))
    code.push(match rng.below(20) {
      0 | 1 => :load(to, tame_value(edit rng))
      2 | 3 => :move(to, a)
      4 => :retype(to, a, TypeId(rng.below(4)))
      5..=7 => :add(to, a, b)
      8..=10 => :subtract(to, a, b)
      11 | 12 => :multiply(to, a, b)
      13 => :divide(to, a, b)
      14 => if rng.chance(0.5) { :jump(target) } else { :return_value(a) }
      15 | 16 => :jump_if_less(a, b, target)
      17 => if rng.chance(0.3) { :jump_if_no_next(target) } else { :jump_if_equal(a, b, target) }
      else => if count == 5 or rng.chance(0.2) {
        :call_host(to, known_operation(edit rng), first, u8(count))
      } else if rng.chance(0.1) {
        :call_next(to, if rng.chance(0.8) { 0 } else { u8(low) }, u8(arity))
      } else if rng.chance(0.2) {
        // Most of the types are the root, so that the arguments often fit.
        types = List.filled_by(count, _ => TypeId(if rng.chance(0.8) { 0 } else { rng.below(4) }))
        :call_as(to, FunctionId(count), first, types)
      } else {
        :call(to, FunctionId(count), first, u8(count))
      }
    })
  }

  code + [:return_value(u8(low + rng.below(6)))]
}

test "longer programs run as they do in a plain interpreter, under any limits" (seed: u32) {
  var rng = random.new(seed), runtime = Runtime()
  world = Model { parents: [[], ids([0]), ids([0]), ids([1])] }
  var plain = Plain { world, functions: List.filled(5, Map()) }
  for parents in world.parents { _ = runtime.add_type("T", parents) }
  functions = List.filled_by(5, arity => runtime.add_function("f", u8(arity)))
  for arity, function in functions {
    fallback = List.filled(arity, TypeId(0))
    for signature in Set.of(
      [fallback] + List.filled_by(2, _ => world.random_types(edit rng, arity))
    ) {
      code = tame_code(edit rng, arity)
      runtime.add_version(function, signature, code)
      plain.functions[arity][signature] = code
    }
  }

  // These first make about as many calls as it takes to leave the brief mode.
  idle = plain.define(edit runtime, 1, [:return_value(0)])
  warmed = List.filled_by(5, arity => {
    warm_up = List<Instruction>.filled(rng.between(95, 100), :call(4, idle, 0, 1))
    plain.define(
      edit runtime,
      4,
      warm_up + [:call(0, functions[arity], 0, u8(arity)), :return_value(0)],
    )
  })

  for _ in 0..30 {
    plain.max_frames = rng.between(1, 30)
    plain.max_steps = rng.below(if rng.chance(0.3) { 60 } else { 1000 })
    arity = rng.below(5)
    arguments = List.filled_by(4, _ => tame_value(edit rng))
    plain.expect_same(runtime, functions[arity], arguments[..arity])
    plain.expect_same(runtime, warmed[arity], arguments)
  }
}

// It shows the host its number and its arguments, may change one, and then hands over.
fn Model.layered_code(self, edit rng: Rng, signature: [TypeId], number: Int) -> Code {
  arity = u8(signature.size)
  var code: Code = [:call_host(4, u32(number + 2), 0, arity)]
  if rng.chance(0.2) {
    code.push(:retype(u8(rng.below(3)), 4, @random_types(edit rng, 1)[0]))
  }

  if rng.chance(0.5) { code.push(:jump_if_no_next(u32(code.size + 2))) }

  named = signature.map(id => {
    allowed = @types().filter(top => @is_subtype(id, top) or rng.chance(0.1))
    allowed[rng.below(allowed.size)]
  })

  code.push(match rng.below(6) {
    0 => :add(4, 4, 4)
    1 | 2 => :call_as(4, FunctionId(arity), 0, named)
    else => :call_next(4, 0, arity)
  })

  code + [:return_value(4)]
}

test "versions hand over as they do in a plain interpreter, as definitions come and go" (
  seed: u32,
) {
  removal_chance = each(0.0, 0.2)
  var rng = random.new(seed), runtime = Runtime()
  var plain = Plain { world: Model {}, functions: List.filled(4, Map()), max_frames: 8 }
  functions = List.filled_by(4, arity => runtime.add_function("f", u8(arity)))
  for round in 0..40 {
    // The host's answers need two types from the start.
    while plain.world.parents.size < 2 + round / 6 {
      parents = plain.world.random_parents(edit rng)
      _ = runtime.add_type("T", parents)
      plain.world.parents.push(parents)
    }

    arity = [0, 1, 1, 2, 2, 2, 2, 3][rng.below(8)]
    var batch = List<Version<Code>>()
    for at in 0..[1, 1, 1, 4][rng.below(4)] {
      signature = plain.world.random_types(edit rng, arity)
      if plain.functions[arity].has(signature) { continue }

      body = plain.world.layered_code(edit rng, signature, 4 * round + at)
      plain.functions[arity][signature] = body
      batch.push(Version { signature, body })
    }

    runtime.add_versions(functions[arity], batch)
    signatures = plain.functions[arity].keys()
    for signature in signatures {
      if rng.chance(removal_chance) {
        runtime.remove_version(functions[arity], signature)
        _ = plain.functions[arity].swap_remove(signature)
      }
    }

    others = List.filled_by(4, _ => plain.world.random_types(edit rng, arity))
    for types in signatures + others {
      plain.expect_same(runtime, functions[arity], types.map(id => random_value(edit rng, id)))
    }
  }

  for pair in plain.world.every_call(2) {
    expect runtime.is_subtype(pair[0], pair[1]) == plain.world.is_subtype(pair[0], pair[1])
  }
}

fn Plain.define(edit self, edit runtime: Runtime, arity: u8, code: Code) -> FunctionId {
  function = runtime.add_function("f", arity)
  signature = List.filled(arity, TypeId(0))
  runtime.add_version(function, signature, code)
  @functions.push(Map.of_pairs([(signature, copy code)]))
  function
}

// Mostly at the edge of a register's range, of the first stack or of a word of a RegisterSet.
fn edgy_count(edit rng: Rng) -> Int {
  if rng.chance(0.2) {
    rng.below(256)
  } else {
    [0, 1, 2, 3, 4, 23, 24, 25, 64, 254, 255][rng.below(11)]
  }
}

// Fills a frame, makes its calls, and returns a sum that shows a change to any register.
fn wide_code(edit rng: Rng, arity: Int, calls: [(FunctionId, Int)]) -> Code {
  size = max(edgy_count(edit rng) + 1, (calls.map(call => call.1) + [arity]).max() else 0)
  var code = Code()
  for register in arity..size {
    code.push(:load(u8(register), Value {
      type_id: TypeId(rng.below(4)),
      payload: rng.below(1000),
    }))
  }

  for (function, count) in calls {
    (to, first) = (u8(rng.below(size)), u8(min(255, size - count)))
    if rng.chance(0.02) {
      code.push(:call_host(to, known_operation(edit rng), first, u8(count)))
    }

    code.push(
      if rng.chance(0.3) {
        :call_as(to, function, first, List.filled(count, TypeId(0)))
      } else {
        :call(to, function, first, u8(count))
      }
    )
  }

  total = u8(rng.below(size))
  for register in 0..size { code.push(:add(total, total, u8(register))) }
  code + [:return_value(total)]
}

test "frames of any width keep their registers apart, early in a call and late" (seed: u32) {
  var rng = random.new(seed), runtime = Runtime()
  world = Model { parents: [[], ids([0]), ids([0]), ids([1])] }
  var plain = Plain { world, functions: [], max_frames: 10, max_steps: 10_000 }
  for parents in world.parents { _ = runtime.add_type("T", parents) }
  idle = plain.define(edit runtime, 1, [:return_value(0)])

  // Each function calls the one before it.
  var inner = (idle, 1)
  for _ in 0..6 {
    arity = edgy_count(edit rng)
    warm_up = List.filled([0, 0, 30, 120][rng.below(4)], (idle, 1))
    function = plain.define(edit runtime, u8(arity), wide_code(edit rng, arity, warm_up + [inner]))
    arguments = List.filled_by(arity, at => Value { type_id: TypeId(at % 4), payload: at })
    plain.expect_same(runtime, function, arguments)
    inner = (function, arity)
  }
}

// Returns valid code for three arguments, with loops that overlap and many jumps to the same place.
// It often shows its registers to the host, so even a run that never ends can tell what's wrong.
fn tangled_code(edit rng: Rng) -> Code {
  size = rng.between(4, 20)
  targets = List.filled_by(rng.between(1, 6), _ => u32(rng.below(size + 1)))
  code = List<Instruction>.filled_by(size, _ => {
    (to, a, b) = (u8(rng.below(3)), u8(rng.below(3)), u8(rng.below(3)))
    target = targets[rng.below(targets.size)]
    match rng.below(16) {
      0 => :load(to, tame_value(edit rng))
      1 => :move(to, a)
      2 | 3 => :retype(to, a, TypeId(rng.below(4)))
      4 | 5 => :add(to, a, b)
      6..=8 => :subtract(to, a, b)
      9 => :jump(target)
      10..=12 => :jump_if_less(a, b, target)
      13 => :jump_if_equal(a, b, target)
      else => :call_host(to, 0, a, u8(rng.between(1, 3 - a)))
    }
  })

  code + [:return_value(u8(rng.below(3)))]
}

test "tangled jumps run as they do in a plain interpreter" (seed: u32) {
  var rng = random.new(seed), runtime = Runtime()
  world = Model { parents: [[], ids([0]), ids([0]), ids([1])] }
  var plain = Plain { world, functions: [] }
  for parents in world.parents { _ = runtime.add_type("T", parents) }
  for _ in 0..40 {
    function = plain.define(edit runtime, 3, tangled_code(edit rng))
    for _ in 0..3 {
      plain.expect_same(runtime, function, List.filled_by(3, _ => tame_value(edit rng)))
    }
  }
}

test "arithmetic on edge values is the same whether each is an argument or a constant" {
  var runtime = Runtime(), plain = Plain { world: Model { parents: [[]] }, functions: [] }
  type_id = runtime.add_type("T")
  instruction =
    each(Instruction.add(2, 0, 1), :subtract(2, 0, 1), :multiply(2, 0, 1), :divide(2, 0, 1))
  sizes = [1, 2, 3, (1 << 31) - 1, 1 << 31, (1 << 31) + 1, 1 << 32, Int.max_value()]
  edges = (sizes.flat_map(size => [size, -size].list()) + [0, Int.min_value()]).map(
    payload => Value { type_id, payload }
  )
  for left in edges {
    for right in edges {
      loads: Code = [:load(0, left), :load(1, right)]
      for constants in [loads[..0], loads[..1], loads[1..], loads[..]] {
        function = plain.define(edit runtime, 2, constants + [instruction, :return_value(2)])
        plain.expect_same(runtime, function, [left, right])
      }
    }
  }
}
