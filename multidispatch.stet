// Chooses a function's version by the types of all its arguments.

pub module

import ./src/dispatch_table
import ./src/dispatcher
import ./src/failures
import ./src/hierarchy

// Holds types, functions and versions, and chooses among the versions. A body can be of any type.
pub type Dispatcher<Body: Owned> = dispatcher.Dispatcher<Body>
pub type Version<Body: Owned> = dispatcher.Version<Body>
pub type FunctionId = dispatcher.FunctionId
pub type TypeId = hierarchy.TypeId
pub type CellLimit = dispatch_table.CellLimit

// Why a call or a definition was refused.
pub type Ambiguous = failures.Ambiguous
pub type DuplicateVersion = failures.DuplicateVersion
pub type NoVersion = failures.NoVersion
pub type Signature = failures.Signature
pub type TableTooLarge = failures.TableTooLarge
pub type WrongArity = failures.WrongArity
