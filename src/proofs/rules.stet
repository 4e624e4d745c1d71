// Being at least as specific is a partial order, and sorting signatures respects it.
part of rules

pub proof fn specific_is_transitive(hierarchy: Hierarchy, a: [TypeId], b: [TypeId], c: [TypeId]) {
  claim if is_as_specific(hierarchy, a, b) and is_as_specific(hierarchy, b, c) {
    is_as_specific(hierarchy, a, c)
  } by {
    prove every at, id in a { hierarchy.is_under(Int(id), Int(c[at])) } by {
      under_is_transitive(hierarchy, Int(id), Int(b[at]), Int(c[at]))
    }
  }
}

pub proof fn specific_sorts_later(hierarchy: Hierarchy, a: [TypeId], b: [TypeId]) {
  claim if is_as_specific(hierarchy, a, b) { not a < b }
  claim if is_as_specific(hierarchy, a, b) and is_as_specific(hierarchy, b, a) { a == b }
}

pub proof fn beats_is_transitive(overloads: Overloads, a: Int, b: Int, c: Int) {
  claim if overloads.beats(a, b) and overloads.beats(b, c) { overloads.beats(a, c) } by {
    specific_is_transitive(
      overloads.hierarchy,
      overloads.signatures[a],
      overloads.signatures[b],
      overloads.signatures[c],
    )
  }
}

pub proof fn specific_stays(before: Hierarchy, after: Hierarchy, a: [TypeId], b: [TypeId]) {
  require before.types.is_prefix_of(after.types), every id in a { Int(id) < before.types.size }
  claim is_as_specific(after, a, b) == is_as_specific(before, a, b)
}

pub spec fn Overloads.is_among(self, other: Overloads) -> Bool {
  @hierarchy == other.hierarchy and every signature in @signatures {
    any own in other.signatures { own == signature }
  }
}

// The rules take no notice of the versions' order.
pub proof fn same_answers(a: Overloads, b: Overloads, call: [TypeId], is_next: Bool) {
  require a.is_among(b), b.is_among(a), are_distinct(b.signatures)
  claim every in_a, signature in a.signatures {
    every in_b, own in b.signatures {
      if own == signature {
        (b.is_choice(in_b, call, is_next) or not a.is_choice(in_a, call, is_next))
          and (b.is_rival(in_b, call, is_next) or not a.is_rival(in_a, call, is_next))
      }
    }
  }

  claim every in_a, signature in a.signatures {
    every in_b, own in b.signatures {
      if a.is_choice(in_a, call, is_next) and b.is_choice(in_b, call, is_next) { own == signature }
    }
  } by {
    specific_sorts_later(a.hierarchy, signature, own)
  }
}

// All that applies to a call is at or above its choice, so without that it has the next version.
pub proof fn choices_move_on(
  before: Overloads,
  after: Overloads,
  removed: [TypeId],
  call: [TypeId],
  is_next: Bool,
  had: Size,
) {
  require after.is_among(before), before.is_choice(had, call, is_next)
  require every signature in after.signatures { signature != removed }
  require every signature in before.signatures {
    signature == removed or any own in after.signatures { own == signature }
  }

  claim every at, signature in before.signatures {
    every place, own in after.signatures {
      if own == signature {
        if before.signatures[had] == removed {
          after.is_choice(place, call, is_next) == before.is_choice(at, removed, is_next: true)
        } else {
          at != had or after.is_choice(place, call, is_next)
        }
      }
    }
  }

  prove every at, signature in before.signatures {
    if before.signatures[had] == removed and signature != removed {
      before.is_eligible(at, call, is_next) == before.is_eligible(at, removed, is_next: true)
    }
  } by {
    specific_is_transitive(before.hierarchy, call, removed, signature)
  }
}

pub proof fn same_rivals(
  a: Overloads,
  b: Overloads,
  call: [TypeId],
  is_next: Bool,
  in_a: [List<TypeId>],
  in_b: [List<TypeId>],
) {
  require a.is_among(b), b.is_among(a), are_distinct(a.signatures), are_distinct(b.signatures)
  require a.are_rivals(in_a, call, is_next), b.are_rivals(in_b, call, is_next)
  claim in_a == in_b

  one_sorted_order(in_a, in_b)
}

proof fn one_sorted_order(a: [List<TypeId>], b: [List<TypeId>]) {
  require are_sorted(a),
    every signature in a {
      any other in b { other == signature }
    }

  require are_sorted(b),
    every signature in b {
      any other in a { other == signature }
    }

  claim a == b
}

proof fn same_kinds(hierarchy: Hierarchy, a: [TypeId], b: [TypeId], end: Int) {
  require every top in a { b.has(top) }, every top in b { a.has(top) }
  decreases max(end, 0)
  claim kind_count(hierarchy, a, end) == kind_count(hierarchy, b, end)

  if end > 0 {
    same_kinds(hierarchy, a, b, end - 1)
    prove every older in 0..end {
      are_alike(hierarchy, a, older, end - 1) == are_alike(hierarchy, b, older, end - 1)
    }
  }
}

pub proof fn same_group_counts(a: Overloads, b: Overloads, arity: Size) {
  require a.is_among(b), b.is_among(a)
  claim a.group_counts(arity) == b.group_counts(arity)

  prove every position in 0..arity {
    a.group_counts(arity)[position] == b.group_counts(arity)[position]
  } by {
    same_kinds(a.hierarchy, a.named(position), b.named(position), a.hierarchy.types.size)
  }
}

// Types that all of the versions treat alike are alike to some of them too.
pub proof fn fewer_versions_fit(fewer: Overloads, all: Overloads, arity: Size) {
  require fewer.is_among(all)
  claim fewer.cell_count(arity) <= all.cell_count(arity)

  prove every position, count in fewer.group_counts(arity) {
    0 <= count <= all.group_counts(arity)[position]
  } by {
    fewer_kinds(all.hierarchy, fewer.named(position), all.named(position), all.hierarchy.types.size)
  }

  smaller_product(fewer.group_counts(arity), all.group_counts(arity))
}

proof fn fewer_kinds(hierarchy: Hierarchy, fewer: [TypeId], all: [TypeId], end: Int) {
  require every top in fewer { all.has(top) }
  decreases max(end, 0)
  claim kind_count(hierarchy, fewer, end) <= kind_count(hierarchy, all, end)

  if end > 0 {
    fewer_kinds(hierarchy, fewer, all, end - 1)
    prove every older in 0..end {
      are_alike(hierarchy, fewer, older, end - 1) or not are_alike(hierarchy, all, older, end - 1)
    }
  }
}

pub proof fn types_bound_groups(overloads: Overloads, arity: Size) {
  claim every position, count in overloads.group_counts(arity) {
    count <= overloads.hierarchy.types.size
  } by {
    fewer_kinds_than_types(
      overloads.hierarchy,
      overloads.named(position),
      overloads.hierarchy.types.size,
    )
  }
}

proof fn fewer_kinds_than_types(hierarchy: Hierarchy, named: [TypeId], end: Size) {
  decreases end
  claim kind_count(hierarchy, named, end) <= end

  if end > 0 { fewer_kinds_than_types(hierarchy, named, end - 1) }
}

pub proof fn smaller_product(a: [Int], b: [Int]) {
  require a.size == b.size, every at, count in a { 0 <= count <= b[at] }
  decreases a.size
  claim 0 <= product_of(a) <= product_of(b)

  if a.size > 0 { smaller_product(a[..a.size - 1], b[..b.size - 1]) }
}

pub proof fn no_versions_need_one_cell(overloads: Overloads, arity: Size) {
  require overloads.signatures.is_empty()
  claim overloads.cell_count(arity) <= 1

  prove every position, count in overloads.group_counts(arity) { 0 <= count <= 1 } by {
    one_kind(overloads.hierarchy, overloads.named(position), overloads.hierarchy.types.size)
  }

  product_of_ones(overloads.group_counts(arity))
}

proof fn one_kind(hierarchy: Hierarchy, named: [TypeId], end: Int) {
  require named.is_empty()
  decreases max(end, 0)
  claim kind_count(hierarchy, named, end) <= 1

  if end > 0 { one_kind(hierarchy, named, end - 1) }
}

proof fn product_of_ones(counts: [Int]) {
  require every count in counts { 0 <= count <= 1 }
  claim 0 <= product_of(counts) <= 1
}

pub spec fn Overloads.without_newest(self) -> Overloads {
  Overloads { ..self, signatures: @signatures[..max(0, @signatures.size - 1)] }
}

pub spec fn Overloads.can_grow_to(self, grown: Hierarchy) -> Bool {
  @hierarchy.types.is_prefix_of(grown.types) and every signature in @signatures {
    every id in signature { Int(id) < @hierarchy.types.size }
  }
}

pub spec fn any_names(signatures: [List<TypeId>], id: TypeId) -> Bool {
  opaque

  any signature in signatures { signature.has(id) }
}
