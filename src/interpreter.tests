// Runs random programs, and compares them with a plain recursive interpreter. That one dispatches
// by the model, starts every call with empty registers, and panics if it reads one.
import random { Rng }
import ./bytecode { Instruction }
import ./failures { Ambiguous, NoVersion }
import ./model { Model, random_model }
import ./runtime { Code, Runtime }
import ./verifier { BadCode }

const max_frames = 4
const max_steps = 60
const limits = Limits { max_frames, max_steps }

type Stop = no_choice(List<TypeId>) | trapped(List<TypeId>, Int, TrapReason)

// Function n takes n arguments.
type Plain { world: Model, functions: List<Map<List<TypeId>, Code>> }

fn Plain.plain_call(
  self,
  function: FunctionId,
  arguments: [Value],
  depth: Int,
  edit steps: Int,
) -> Value fails Stop {
  versions = @functions[Int(function)]
  types = arguments.map(value => value.type_id)
  signature = @world.choice(versions.keys(), types) else fail Stop.no_choice(types)
  var registers = Map<Int, Value>(), next = 0
  for at, value in arguments { registers[at] = value }

  loop {
    at = next
    next += 1
    steps += 1
    if steps > max_steps { fail Stop.trapped(signature, at, :too_many_steps) }

    instruction = versions[signature][at]
    match instruction {
      :load(to, value) => registers[to] = value
      :move(to, source) => registers[to] = registers[source]
      :retype(to, source, type_id) => registers[to] = Value { ..registers[source], type_id }
      :add(to, a, b) | :subtract(to, a, b) | :multiply(to, a, b) | :divide(to, a, b) => {
        exact = exact_result(instruction, registers[a].payload, registers[b].payload)
          else fail Stop.trapped(signature, at, :division_by_zero)
        payload = Int.of(exact) else fail Stop.trapped(signature, at, :overflow)
        registers[to] = Value { ..registers[a], payload }
      }
      :jump(target) => next = target
      :jump_if_less(a, b, target) => if registers[a].payload < registers[b].payload {
        next = target
      }
      :jump_if_equal(a, b, target) => if registers[a].payload == registers[b].payload {
        next = target
      }
      :call(to, called, first, count) => {
        if depth == max_frames { fail Stop.trapped(signature, at, :too_many_frames) }
        passed = List.filled_by(count, offset => registers[Int(first) + offset])
        registers[to] = @plain_call(called, passed, depth + 1, edit steps)
      }
      :call_host(to, operation, first, count) => {
        passed = List.filled_by(count, offset => registers[Int(first) + offset])
        registers[to] =
          last_argument(operation, passed) else fail Stop.trapped(signature, at, :unknown_operation)
      }
      :return_value(source) => return registers[source]
    }
  }
}

// This is the host, whose only operation is 0.
fn last_argument(operation: u32, passed: [Value]) -> Value? {
  if operation == 0 { passed.last() else Value { type_id: TypeId(1), payload: 5 } } else { none }
}

fn exact_result(instruction: Instruction, a: i128, b: i128) -> i128? {
  match instruction {
    :add(_, _, _) => a + b
    :subtract(_, _, _) => a - b
    :multiply(_, _, _) => a * b
    else => if b == 0 { none } else { a / b }
  }
}

fn random_value(edit rng: Rng, type_id: TypeId) -> Value {
  Value { type_id, payload: [-1, 0, 1, 2, 3, 7, Int.min_value(), Int.max_value()][rng.below(8)] }
}

// Its ids, target and count of arguments are sometimes wrong, for the verifier to refuse.
fn Plain.random_instruction(self, edit rng: Rng, code_size: Int) -> Instruction {
  (to, a, b) = (u8(rng.below(4)), u8(rng.below(4)), u8(rng.below(3)))
  type_id = TypeId(rng.below(@world.parents.size + 1))
  target = u32(rng.below(code_size + 1))
  function = rng.below(@functions.size + 1)
  match rng.below(17) {
    0 | 1 => :load(to, random_value(edit rng, type_id))
    2 => :move(to, a)
    3 => :retype(to, a, type_id)
    4 => :add(to, a, b)
    5 => :subtract(to, a, b)
    6 => :multiply(to, a, b)
    7 => :divide(to, a, b)
    8 => :jump(target)
    9 => :jump_if_less(a, b, target)
    10 => :jump_if_equal(a, b, target)
    11 => :return_value(a)
    12 => :call(to, FunctionId(function), a, b)
    13 => :call_host(to, u32(rng.chance(0.1)), a, b)
    else => :call(to, FunctionId(function), b, u8(function))
  }
}

test "whatever the verifier accepts runs as it does in a plain interpreter" (seed: u32) {
  var rng = random.new(seed), machine = Runtime()
  var plain = Plain { world: random_model(edit rng, 4), functions: List.filled(4, Map()) }
  for parents in plain.world.parents { _ = machine.add_type("T", parents) }
  functions = List.filled_by(4, arity => machine.add_function("f", u8(arity)))

  for _ in 0..200 {
    arity = rng.below(4)
    signature = plain.world.random_types(edit rng, arity)
    if plain.functions[arity].has(signature) { continue }

    size = rng.between(2, 7)
    var code = List.filled_by(size, _ => plain.random_instruction(edit rng, size))
    if rng.chance(0.9) { code[size - 1] = :return_value(u8(rng.below(4))) }
    machine.add_version(functions[arity], signature, code) catch BadCode(_) { continue }
    plain.functions[arity][signature] = code
  }

  for arity, function in functions {
    for types in plain.world.every_call(arity) {
      arguments = types.map(id => random_value(edit rng, id))
      var steps = 0
      expected = ("{plain.plain_call(function, arguments, 1, edit steps)}") catch stop { "{stop}" }

      actual = ("{machine.call_with_host(function, arguments, limits, last_argument)}") catch e {
        match e {
          Trap(trap) => "{Stop.trapped(trap.version.types, trap.at, trap.reason)}"
          NoVersion { call } | Ambiguous { call, .. } => "{Stop.no_choice(call.types)}"
          else => "{e}"
        }
      }

      expect actual == expected
    }
  }
}
