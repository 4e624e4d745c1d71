// The types that a host has declared, and their parents.

// A type's parents exist before it does, so its id is greater than that of any ancestor. The tables
// rely on that, and it also rules out cycles.
pub type TypeId = index of Hierarchy.types

pub data TypeInfo { name: Text, parents: List<TypeId> }

pub type Hierarchy { pub readonly types: List<TypeInfo> }
  claim every id, info in @types {
    every parent in info.parents { Int(parent) < id }
  }

pub fn Hierarchy.new() -> Hierarchy { Hierarchy { types: [] } }

pub fn Hierarchy.has(self, id: TypeId) -> Bool { Int(id) < @types.size }

pub fn Hierarchy.add(edit self, name: Str, parents: [TypeId]) -> TypeId {
  require parents.all(parent => @has(parent))

  id = TypeId(@types.size)
  @types.push(TypeInfo { name, parents })
  id
}
