// The types that a host has declared, and their parents.

// A type's parents exist before it does, so its id is greater than that of any ancestor. The tables
// rely on that, and it also rules out cycles.
pub type TypeId = index of Hierarchy.types

// `root` is where the type's line of first parents ends, which may be the type itself.
pub data TypeInfo { name: Text, parents: List<TypeId>, root: TypeId }

pub type Hierarchy { pub readonly types: List<TypeInfo>, children: List<List<TypeId>> }
  claim every id, info in @types {
    every parent in info.parents { Int(parent) < id }
  }

pub fn Hierarchy.new() -> Hierarchy { Hierarchy { types: [], children: [] } }

pub fn Hierarchy.has(self, id: TypeId) -> Bool { Int(id) < @types.size }

pub fn Hierarchy.add(edit self, name: Str, parents: [TypeId]) -> TypeId {
  require parents.all(parent => @has(parent))

  id = TypeId(@types.size)
  root = parents.first().map(parent => @types[parent].root) else id
  @types.push(TypeInfo { name, parents, root })
  @children.push([])
  for parent in parents { @children[Int(parent)].push(id) }
  id
}

// Returns the type and all that are under it, once each and in order.
pub fn Hierarchy.family(self, top: TypeId) -> List<TypeId> {
  var found: List<TypeId> = [top], seen = Set<TypeId>(), next = 0
  while next < found.size {
    for child in @children[Int(found[next])] {
      // Only a type with several parents can be reached twice.
      if @types[child].parents.size == 1 or seen.add(child) { found.push(child) }
    }

    next += 1
  }

  if not found.is_sorted() { found.sort_by_int(id => Int(id)) }
  found
}
