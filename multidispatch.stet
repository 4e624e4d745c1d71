// Chooses a function's version by the types of all its arguments.

pub module

import ./src/bytecode
import ./src/dispatch_table
import ./src/dispatcher
import ./src/failures
import ./src/hierarchy
import ./src/interpreter
import ./src/runtime
import ./src/verifier

// Holds types, functions and versions that are written in bytecode, and runs them.
pub type Runtime = runtime.Runtime
pub type Code = runtime.Code
pub type Instruction = bytecode.Instruction
pub type Limits = interpreter.Limits
pub type Register = bytecode.Register
pub type Target = bytecode.Target
pub type Value = bytecode.Value

// The tables alone, for a host that runs the versions itself. A body can be of any type.
pub type Dispatcher<Body: Owned> = dispatcher.Dispatcher<Body>
pub type Version<Body: Owned> = dispatcher.Version<Body>
pub type FunctionId = dispatcher.FunctionId
pub type TypeId = hierarchy.TypeId
pub type CellLimit = dispatch_table.CellLimit

// Why a call, a definition or a removal was refused.
pub type Ambiguous = failures.Ambiguous
pub type BadCode = verifier.BadCode
pub type DuplicateVersion = failures.DuplicateVersion
pub type Flaw = verifier.Flaw
pub type NoVersion = failures.NoVersion
pub type Signature = failures.Signature
pub type TableTooLarge = failures.TableTooLarge
pub type Trap = interpreter.Trap
pub type TrapReason = interpreter.TrapReason
pub type UndefinedVersion = failures.UndefinedVersion
pub type WrongArity = failures.WrongArity
