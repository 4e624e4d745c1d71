// The types that a host has declared, and their parents.
part proofs/hierarchy

// A type's parents exist before it does, so its id is greater than that of any ancestor. The tables
// rely on that, and it also rules out cycles.
pub type TypeId = index of Hierarchy.types

// `root` is where the type's line of first parents ends, which may be the type itself.
pub data TypeInfo { name: Text, parents: List<TypeId>, root: TypeId }

pub type Hierarchy {
  pub readonly types: List<TypeInfo>,
  children: List<List<TypeId>>,
  // How many of the types have no parent.
  pub readonly root_count: Size,
  // How many parents they have in all, beyond each one's first.
  pub readonly mixin_count: Size,
}
  claim every id, info in @types {
    every parent in info.parents { Int(parent) < id }
  }
  claim has_roots(@types)
  claim has_children(@types, @children)
  claim @root_count == roots_before(@types, @types.size)

// How many of the types before `end` have no parent.
pub spec fn roots_before(types: [TypeInfo], end: Int) -> Int {
  decreases max(end, 0)
  claim 0 <= result <= max(end, 0)

  if end <= 0 { return 0 }
  roots_before(types, end - 1) + Int(types.get(end - 1) is some(info) and info.parents.is_empty())
}

// The type is `top`, or a line of parents leads from it to `top`.
pub inline spec fn Hierarchy.is_under(self, id: Int, top: Int) -> Bool { descends(@types, id, top) }

pub spec fn descends(types: [TypeInfo], id: Int, top: Int) -> Bool {
  opaque

  decreases max(id, 0)
  claim if result { top <= id }
  claim if id == top { result }

  id == top
    or (0 <= id < types.size and any parent in types[id].parents {
      Int(parent) < id and descends(types, Int(parent), top)
    })
}

pub fn Hierarchy.new() -> Hierarchy {
  Hierarchy { types: [], children: [], root_count: 0, mixin_count: 0 }
}

pub fn Hierarchy.has(self, id: TypeId) -> Bool { Int(id) < @types.size }

pub fn Hierarchy.add(edit self, name: Str, parents: [TypeId]) -> TypeId {
  require parents.all(parent => @has(parent))

  claim Int(result) == old @types.size and @extends(old self, parents)

  id = TypeId(@types.size)
  root = parents.first().map(parent => @types[parent].root) else id
  @types.push(TypeInfo { name, parents, root })
  @children.push([])
  if parents.is_empty() { @root_count += 1 } else { @mixin_count += parents.size - 1 }
  for at, parent in parents {
    invariant every other in 0..@types.size {
      gains_child(
        @children[other],
        (old @children).get(other) else [],
        id,
        parents[..at].count(each => Int(each) == other),
      )
    }

    @children[Int(parent)].push(id)
  }

  proof roots_stay(old @types, @types)
  proof children_stay(old @types, old @children, @types, @children, id)
  id
}

// It's `before` with one more type, which has these parents.
pub spec fn Hierarchy.extends(self, before: Hierarchy, parents: [TypeId]) -> Bool {
  @types.size == before.types.size + 1
    and before.types.is_prefix_of(@types)
    and @types[before.types.size].parents == parents
}

// It searches upward, and visits each ancestor at most once.
pub fn Hierarchy.is_subtype(self, id: TypeId, top: TypeId) -> Bool {
  proved require @has(id)

  claim never panics
  claim result == @is_under(Int(id), Int(top))

  // A line of single parents needs no set.
  var start = id
  while start > top and @types[start].parents is [parent] {
    invariant @has(start) and @is_under(Int(start), Int(top)) == @is_under(Int(id), Int(top))

    start = parent
  }

  if start <= top { return start == top }

  var reached = Set.of([start]), next = 0
  while next < reached.size {
    invariant @has_climbed(start, top, reached.keys(), next)

    spec before = reached.keys()
    parents = @types[reached.key_at(next)].parents[..]
    for at, parent in parents {
      invariant before.is_prefix_of(reached.keys()) and @are_between(reached.keys(), start, top)
      invariant every done in 0..at { parents[done] < top or reached.keys().has(parents[done]) }

      proof under_is_transitive(self, Int(start), Int(before[next]), Int(parent))
      if parent == top { return true }
      if parent > top { reached.add(parent) }
    }

    next += 1
  }

  proof climb_misses(self, top, reached.keys(), start)
  false
}

// Returns the type and all that are under it, once each and in order.
pub fn Hierarchy.family(self, top: TypeId) -> List<TypeId> {
  claim @is_family(result, Int(top))

  var found: List<TypeId> = [top], seen = Set<TypeId>(), next = 0
  while next < found.size {
    for at, child in @children[Int(found[next])] {
      spec (found_before, seen_before) = (found, seen)

      // Only a type with several parents can be reached twice.
      if @types[child].parents.size == 1 or seen.add(child) { found.push(child) }
      proof child_searched(self, top, found_before, seen_before, found, seen, next, at)
    }

    next += 1
  }

  spec unsorted = found
  if not found.is_sorted() { found.sort_by_int(id => Int(id)) }
  proof search_ends(self, top, unsorted, seen, found)
  found
}

pub spec fn Hierarchy.is_family(self, ids: [TypeId], top: Int) -> Bool {
  is_ascending(ids)
    and (every id in ids { Int(id) < @types.size and @is_under(Int(id), top) })
    and every id in 0..@types.size {
      if @is_under(id, top) { has_id(ids, id) }
    }
}

pub spec fn is_ascending(ids: [TypeId]) -> Bool {
  every later in 0..ids.size {
    every earlier in 0..later { ids[earlier] < ids[later] }
  }
}

pub spec fn has_id(ids: [TypeId], id: Int) -> Bool {
  any other in ids { Int(other) == id }
}
