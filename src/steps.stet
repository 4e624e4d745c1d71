// Bytecode with its payloads and types handled apart, on its way to being compiled.
//
// Most instructions only pass a type along, and many only move a payload. Once those are steps of
// their own, later steps can read the original, and most of them can be dropped.
import ./bytecode { Register, Target }
import ./dispatcher { FunctionId }
import ./hierarchy { TypeId }

// Where to find a payload, or a type's id.
pub type Operand = register(Register) | constant(Int)

// Where to find the two halves of a value.
pub data Source { payload: Register, type_id: Operand }

// The registers that have an argument's halves, and the type that it has to be at or under.
pub data Bounded { payload: Register, type_id: Register, top: TypeId }

pub type Operator = add | subtract | multiply | divide
pub type Comparison = less | greater | equal

// A constant in `compute` or `branch` fits an i32, and so does its negation.
pub type Action =
  | set_payload(Register, Operand)
  | set_type(Register, Operand)
  // This leaves the register's type as it was.
  | compute(Register, Operator, Register, Operand)
  | jump(Target)
  | branch(Comparison, Register, Operand, Target)
  // It has the running version's function and types.
  | jump_if_no_next(FunctionId, List<TypeId>, Target)
  | call(Register, FunctionId, List<Source>)
  | call_as(Register, FunctionId, List<Bounded>)
  // The bounds are the running version's types.
  | call_next(Register, FunctionId, List<Bounded>)
  | call_host(Register, u32, List<Source>)
  | return_value(Source)
  // Jumps to the step's instruction arrive here. Only a loop is reached from later code.
  | join
  | loop_start

// `at` is the position of the instruction that it came from.
pub data Step { at: Target, action: Action }
