import random { Rng }
import ./bytecode { Value }
import ./dispatcher { FunctionId }
import ./hierarchy { TypeId }
import ./runtime { Runtime }
import ./samples { routine }

// The code's function takes one argument.
fn flaw_in(code: [Instruction]) -> (Int, Flaw)? {
  _ = routine(code, arity: 1) catch BadCode(bad) { return (bad.at, bad.flaw) }
  none
}

const done: Instruction = :return_value(0)

test "a routine has room for its arguments and all that it writes" {
  expect routine([done], arity: 1).register_count == 1
  expect routine([:move(255, 0), :return_value(255)], arity: 1).register_count == 256
}

test "control can't leave the code" {
  expect flaw_in([]) == (0, :no_return)
  expect flaw_in([done, :jump_if_less(0, 0, 0)]) == (1, :no_return)
  expect flaw_in([:jump(2), done]) == (0, :bad_jump)
  expect flaw_in([:jump_if_less(0, 0, 2), done]) == (0, :bad_jump)
  expect flaw_in([:jump_if_equal(0, 0, 2), done]) == (0, :bad_jump)
  expect flaw_in([:jump(1), done]) is none
}

test "code may only name what exists" {
  expect flaw_in([:load(0, Value { type_id: TypeId(1), payload: 0 }), done]) == (0, :unknown_type)
  expect flaw_in([:retype(0, 0, TypeId(1)), done]) == (0, :unknown_type)
  expect flaw_in([:call(0, FunctionId(1), 0, 1), done]) == (0, :unknown_function)
  expect flaw_in([:call(0, FunctionId(0), 0, 0), done]) == (0, :wrong_arity)
  expect flaw_in([:call(0, FunctionId(0), 0, 1), done]) is none
  expect flaw_in([:call_as(0, FunctionId(0), 0, List.filled(257, TypeId(0))), done])
    == (0, :wrong_arity)
}

test "a register has to be set on every path to where it's read" {
  expect flaw_in([:add(1, 0, 1), done]) == (0, :unset_register)
  expect flaw_in([:call(0, FunctionId(0), 1, 1), done]) == (0, :unset_register)
  expect flaw_in([:jump_if_less(0, 0, 2), :move(1, 0), :return_value(1)]) == (2, :unset_register)
  expect flaw_in([:move(2, 1), :move(1, 0), :jump(0)]) == (0, :unset_register)
  expect flaw_in([done, :return_value(9)]) is none

  // Each branch sets one register, and then they meet.
  (left, right) = (each(u8(1), 2), each(u8(1), 2))
  flaw =
    flaw_in([:jump_if_less(0, 0, 3), :move(left, 0), :jump(4), :move(right, 0), :return_value(1)])
  expect flaw == if left == 1 and right == 1 { none } else { (4, :unset_register) }
}

test "a call's arguments can't run past the last register" {
  expect flaw_in([:move(255, 0), :call_host(0, 0, 255, 1), done]) is none
  expect flaw_in([:move(255, 0), :call_host(0, 0, 255, 2), done]) == (1, :unset_register)
}

expect routine([:jump(2), done, done], arity: 1).is_reached == [true, false, true]

test "the message says where the flaw is" {
  var message = ""
  _ = routine([:jump(7)], arity: 1) catch e { message = "{e}" }
  expect message == "f(Number), instruction 0: the jump leaves the code"
}

// What an instruction does, for a model that shares nothing with the verifier.
type Effect { reads: List<Int> = [], writes: Int? = none, next: List<Int> = [] }

fn effect_of(instruction: Instruction, at: Int) -> Effect {
  next: List<Int> = [at + 1]
  match instruction {
    :load(to, _) => Effect { writes: to, next }
    :move(to, a) | :retype(to, a, _) => Effect { reads: [a], writes: to, next }
    :add(to, a, b) | :subtract(to, a, b) | :multiply(to, a, b) | :divide(to, a, b) => Effect {
      reads: [a, b],
      writes: to,
      next,
    }
    :jump(target) => Effect { next: [target] }
    :jump_if_no_next(target) => Effect { next: [at + 1, target] }
    :jump_if_less(a, b, target) | :jump_if_equal(a, b, target) => Effect {
      reads: [a, b],
      next: [at + 1, target],
    }
    :call(to, _, first, count)
      | :call_next(to, first, count)
      | :call_host(to, _, first, count) => Effect {
        reads: List.filled_by(count, offset => Int(first) + offset),
        writes: to,
        next,
      }
    :call_as(to, _, first, types) => Effect {
      reads: List.filled_by(types.size, offset => Int(first) + offset),
      writes: to,
      next,
    }
    :return_value(a) => Effect { reads: [a] }
  }
}

// Returns the instructions that read the register at the end of a path that never writes it.
fn early_readers(effects: [Effect], register: Int) -> List<Int> {
  var reached = Set<Int>(), waiting: List<Int> = [0]
  while waiting.pop() is some(at) {
    if at < effects.size and reached.add(at) and effects[at].writes != register {
      waiting.extend(effects[at].next)
    }
  }

  reached.keys().filter(at => effects[at].reads.has(register))
}

// There's one type, and functions 0 to 2, of which function n takes n arguments.
fn all_flaws(code: [Instruction], arity: Int) -> List<(Int, Flaw)> {
  effects = List.filled_by(code.size, at => effect_of(code[at], at))
  var flaws = List<(Int, Flaw)>()
  if code.last() is not some(:jump(_) | :return_value(_)) {
    flaws.push((code.size - 1, :no_return))
  }

  for at, instruction in code {
    flaw: Flaw = match instruction {
      :jump(target) | :jump_if_less(_, _, target) | :jump_if_equal(_, _, target)
        if target >= code.size => :bad_jump
      :jump_if_no_next(target) if target >= code.size => :bad_jump
      :load(_, Value { type_id, .. }) | :retype(_, _, type_id) if Int(type_id) > 0 => :unknown_type
      :call(_, function, _, _) if Int(function) > 2 => :unknown_function
      :call(_, function, _, count) if Int(function) != count => :wrong_arity
      :call_as(_, function, _, _) if Int(function) > 2 => :unknown_function
      :call_as(_, function, _, types) if Int(function) != types.size => :wrong_arity
      :call_as(_, _, _, types) if types.any(id => Int(id) > 0) => :unknown_type
      :call_next(_, _, count) if count != arity => :wrong_arity
      else => continue
    }

    flaws.push((at, flaw))
  }

  for register in Set.of(effects.flat_map(effect => copy effect.reads)) {
    if register < arity { continue }
    for at in early_readers(effects, register) { flaws.push((at, :unset_register)) }
  }

  flaws
}

fn random_instruction(edit rng: Rng, registers: [u8], code_size: Int) -> Instruction {
  picked = List.filled_by(3, _ => registers[rng.below(registers.size)])
  (to, a, b) = (picked[0], picked[1], picked[2])
  slip = Int(rng.chance(0.1))
  (target, function) = (u32(rng.below(code_size) + slip), rng.below(3) + slip)
  match rng.below(19) {
    0..=3 => :load(to, Value { type_id: TypeId(slip), payload: rng.below(3) })
    4 => :move(to, a)
    5 => :retype(to, a, TypeId(slip))
    6 => :add(to, a, b)
    7 => :subtract(to, a, b)
    8 => :multiply(to, a, b)
    9 => :divide(to, a, b)
    10 => :jump(target)
    11 => :jump_if_less(a, b, target)
    12 => :jump_if_equal(a, b, target)
    13 => :call(to, FunctionId(function), a, u8(function - slip))
    14 => :call_host(to, u32(rng.below(1 << 32)), a, u8(rng.below(3)))
    15 => :call_as(
      to,
      FunctionId(function),
      a,
      List.filled_by(function - slip, _ => TypeId(Int(rng.chance(0.1)))),
    )
    16 => :call_next(to, a, u8(function))
    17 => :jump_if_no_next(target)
    else => :return_value(a)
  }
}

test "code is refused just when it has a flaw, and all other code compiles" (seed: u32) {
  var rng = random.new(seed)
  for _ in 0..100 {
    var runtime = Runtime()
    number = runtime.add_type("Number")
    functions = List.filled_by(3, arity => runtime.add_function("f", u8(arity)))
    (arity, size) = (rng.below(3), rng.between(1, 10))
    registers =
      List.filled_by(rng.between(1, 3), _ => [u8(0), 1, 2, 63, 64, 128, 254, 255][rng.below(8)])
    var code = List.filled_by(size, _ => random_instruction(edit rng, registers, size))
    if rng.chance(0.8) { code[size - 1] = :return_value(registers[0]) }

    flaws = all_flaws(code, arity)
    runtime.add_version(functions[arity], List.filled(arity, number), code) catch BadCode(bad) {
      expect flaws.has((bad.at, bad.flaw))
      continue
    }

    expect flaws.is_empty()
  }
}
