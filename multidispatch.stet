// Chooses a function's version by the types of all its arguments.

pub module

import ./src/hierarchy

pub type TypeId = hierarchy.TypeId
