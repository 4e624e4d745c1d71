// The values and instructions of a register machine.
import ./dispatcher { FunctionId }
import ./hierarchy { TypeId }

// The host decides what each type's payload means, such as a number or a handle to its own object.
pub data Value { type_id: TypeId, payload: Int }

// Each call has its own registers. Its arguments arrive in the first ones, and the rest are unset.
pub type Register = u8

// A position in the version's list of instructions.
pub type Target = u32

// An instruction that has a result names the result's register first.
pub type Instruction =
  | load(Register, Value)
  | move(Register, Register)
  // Copies a payload, and gives it another type.
  | retype(Register, Register, TypeId)
  // Arithmetic works on payloads, and its result has the left operand's type.
  | add(Register, Register, Register)
  | subtract(Register, Register, Register)
  | multiply(Register, Register, Register)
  // Rounds toward zero.
  | divide(Register, Register, Register)
  | jump(Target)
  // These compare payloads, and ignore types.
  | jump_if_less(Register, Register, Target)
  | jump_if_equal(Register, Register, Target)
  // Jumps if no version is more general than the running one.
  | jump_if_no_next(Target)
  // The arguments are in consecutive registers, which are given as the first and a count.
  | call(Register, FunctionId, Register, u8)
  // Like `call`, but it chooses by these types, one for each argument from the register on. Each
  // argument has to be at or under its type.
  | call_as(Register, FunctionId, Register, List<TypeId>)
  // Calls the next version after the running one. Each argument has to be at or under the running
  // version's type.
  | call_next(Register, Register, u8)
  // Like `call`, but it passes an operation's number and the arguments to the host.
  | call_host(Register, u32, Register, u8)
  | return_value(Register)

// A call's arguments can run past the last register, so these aren't Registers.
internal fn Instruction.only_reads(self, is_set: fn(Size) -> Bool) -> Bool {
  match self {
    :load(_, _) | :jump(_) | :jump_if_no_next(_) => true
    :move(_, source) | :retype(_, source, _) | :return_value(source) => is_set(source)
    :add(_, a, b) | :subtract(_, a, b) | :multiply(_, a, b) | :divide(_, a, b) =>
      is_set(a) and is_set(b)
    :jump_if_less(a, b, _) | :jump_if_equal(a, b, _) => is_set(a) and is_set(b)
    :call(_, _, first, count) | :call_next(_, first, count) | :call_host(_, _, first, count) =>
      are_set(first, count, is_set)
    :call_as(_, _, first, types) => are_set(first, types.size, is_set)
  }
}

fn are_set(first: Register, count: Size, is_set: fn(Size) -> Bool) -> Bool {
  for at in 0..count {
    if not is_set(first + at) { return false }
  }

  true
}

internal fn Instruction.writes(self) -> Register? {
  match self {
    :load(to, _) | :move(to, _) | :retype(to, _, _) => to
    :add(to, _, _) | :subtract(to, _, _) | :multiply(to, _, _) | :divide(to, _, _) => to
    :call(to, _, _, _) | :call_as(to, _, _, _) | :call_next(to, _, _) | :call_host(to, _, _, _) =>
      to
    :jump(_) | :jump_if_less(_, _, _) | :jump_if_equal(_, _, _) | :jump_if_no_next(_) => none
    :return_value(_) => none
  }
}

// What's read needs no room of its own, since it has to be an argument or written first.
internal fn Instruction.registers_needed(self) -> Size {
  if @writes() is some(to) { Int(to) + 1 } else { 0 }
}

internal fn Instruction.target(self) -> Target? {
  match self {
    :jump(target) | :jump_if_less(_, _, target) | :jump_if_equal(_, _, target) => target
    :jump_if_no_next(target) => target
    else => none
  }
}

internal fn Instruction.falls_through(self) -> Bool { self is not :jump(_) | :return_value(_) }
