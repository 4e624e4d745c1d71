// SPEC.md's rules, in terms of the hierarchy and the signatures alone. The claims are about these.
part proofs/rules

import ./layout { product_of }
import ./hierarchy { Hierarchy, TypeId, under_is_transitive }

// One function's versions, each of which is known by its position.
pub spec data Overloads { hierarchy: Hierarchy, signatures: List<List<TypeId>> }

pub spec fn is_as_specific(hierarchy: Hierarchy, types: [TypeId], other: [TypeId]) -> Bool {
  opaque

  types.size == other.size
    and every position, id in types { hierarchy.is_under(Int(id), Int(other[position])) }
}

pub spec fn Overloads.applies(self, version: Int, call: [TypeId]) -> Bool {
  0 <= version < @signatures.size and is_as_specific(@hierarchy, call, @signatures[version])
}

// The version is at least as specific as the other, in every position.
pub spec fn Overloads.beats(self, version: Int, other: Int) -> Bool {
  0 <= version < @signatures.size and @applies(other, @signatures[version])
}

// The version applies, and isn't left out. Here and below, `is_next` asks for the next version
// after the call's types, which leaves out one that has exactly those.
pub spec fn Overloads.is_eligible(self, version: Int, call: [TypeId], is_next: Bool) -> Bool {
  @applies(version, call) and not (is_next and @signatures[version] == call)
}

pub spec fn Overloads.is_choice(self, version: Int, call: [TypeId], is_next: Bool) -> Bool {
  @is_eligible(version, call, is_next) and every other in 0..@signatures.size {
    if @is_eligible(other, call, is_next) { @beats(version, other) }
  }
}

pub spec fn Overloads.has_choice(self, call: [TypeId], is_next: Bool) -> Bool {
  any version in 0..@signatures.size { @is_choice(version, call, is_next) }
}

// The version is eligible, and no other eligible one is more specific.
pub spec fn Overloads.is_rival(self, version: Int, call: [TypeId], is_next: Bool) -> Bool {
  @is_eligible(version, call, is_next) and every other in 0..@signatures.size {
    if other != version and @is_eligible(other, call, is_next) { not @beats(other, version) }
  }
}

// The list has each rival's signature and no others, in order.
pub spec fn Overloads.are_rivals(
  self,
  listed: [List<TypeId>],
  call: [TypeId],
  is_next: Bool,
) -> Bool {
  are_sorted(listed)
    and (every signature in listed {
      any version, own in @signatures { own == signature and @is_rival(version, call, is_next) }
    })
    and every version, own in @signatures {
      if @is_rival(version, call, is_next) {
        any signature in listed { signature == own }
      }
    }
}

pub spec fn Overloads.any_eligible(self, call: [TypeId], is_next: Bool) -> Bool {
  any version in 0..@signatures.size { @is_eligible(version, call, is_next) }
}

// The type that each version names in this position.
pub spec fn Overloads.named(self, position: Int) -> [TypeId] {
  opaque

  claim result.size == @signatures.size
  claim every version, signature in @signatures {
    result[version] == (signature.get(position) else TypeId(0))
  }

  @signatures.map(signature => signature.get(position) else TypeId(0))
}

// The two types have the same candidates, among the versions that name these types.
pub spec fn are_alike(hierarchy: Hierarchy, named: [TypeId], a: Int, b: Int) -> Bool {
  opaque

  every top in named {
    hierarchy.is_under(a, Int(top)) == hierarchy.is_under(b, Int(top))
  }
}

// How many of the types before `end` are like no older one.
pub spec fn kind_count(hierarchy: Hierarchy, named: [TypeId], end: Int) -> Int {
  opaque

  decreases max(end, 0)
  claim if end > 0 { result > 0 } else { result == 0 }

  if end <= 0 { return 0 }
  kind_count(hierarchy, named, end - 1) + Int(is_first_of_kind(hierarchy, named, end - 1))
}

pub spec fn is_first_of_kind(hierarchy: Hierarchy, named: [TypeId], id: Int) -> Bool {
  every older in 0..id { not are_alike(hierarchy, named, older, id) }
}

pub spec fn Overloads.group_counts(self, arity: Size) -> [Int] {
  opaque

  claim result.size == arity
  claim every position, count in result {
    count == kind_count(@hierarchy, @named(position), @hierarchy.types.size)
  }

  range_list(0, arity)
    .map(position => kind_count(@hierarchy, @named(position), @hierarchy.types.size))
}

// How large a table these versions need.
pub spec fn Overloads.cell_count(self, arity: Size) -> Int { product_of(@group_counts(arity)) }

// The signatures differ, and each has `arity` of the first `type_count` types.
pub spec fn are_signatures(signatures: [List<TypeId>], arity: Int, type_count: Int) -> Bool {
  (every signature in signatures { is_call(signature, arity, type_count) })
    and are_distinct(signatures)
}

pub spec fn are_distinct(signatures: [List<TypeId>]) -> Bool {
  opaque

  signatures.all_distinct(signature => signature)
}

pub spec fn is_call(types: [TypeId], arity: Int, type_count: Int) -> Bool {
  types.size == arity and every id in types { Int(id) < type_count }
}

pub spec fn are_sorted(signatures: [List<TypeId>]) -> Bool {
  opaque

  every later in 0..signatures.size {
    every earlier in 0..later { signatures[earlier] < signatures[later] }
  }
}
