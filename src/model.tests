// SPEC.md's rules written the slow and obvious way, and random hierarchies to try them on. The
// rules share no code with the package.
import random { Rng }
import ./hierarchy { Hierarchy, TypeId }

pub data Model { parents: List<List<TypeId>> = [] }

pub fn Model.is_subtype(self, id: TypeId, ancestor: TypeId) -> Bool {
  id == ancestor or @parents[Int(id)].any(parent => @is_subtype(parent, ancestor))
}

// With a call's types first, this also says whether a version applies to the call.
pub fn Model.is_as_specific(self, types: [TypeId], other: [TypeId]) -> Bool {
  for position, id in types {
    if not @is_subtype(id, other[position]) { return false }
  }

  true
}

pub fn Model.choice(self, signatures: [List<TypeId>], call: [TypeId]) -> List<TypeId>? {
  applicable = signatures.filter(signature => @is_as_specific(call, signature))
  applicable.first_where(signature => applicable.all(other => @is_as_specific(signature, other)))
}

pub fn Model.unbeaten(self, signatures: [List<TypeId>], call: [TypeId]) -> List<List<TypeId>> {
  applicable = signatures.filter(signature => @is_as_specific(call, signature))
  applicable.sorted().filter(signature => {
    not applicable.any(other => other != signature and @is_as_specific(other, signature))
  })
}

// In each position, how many different sets of candidates the types have.
pub fn Model.group_counts(self, signatures: [List<TypeId>], arity: Int) -> List<Size> {
  List.filled_by(arity, position => {
    Set.of(@types().map(id => signatures.map(named => @is_subtype(id, named[position])))).size
  })
}

pub fn Model.cell_count(self, signatures: [List<TypeId>], arity: Int) -> Int {
  var total = 1
  for count in @group_counts(signatures, arity) { total *= count }
  total
}

pub fn ids(numbers: [Int]) -> List<TypeId> { numbers.map(number => TypeId(number)) }

pub fn Model.types(self) -> List<TypeId> { List.filled_by(@parents.size, id => TypeId(id)) }

pub fn Model.random_types(self, edit rng: Rng, count: Int) -> List<TypeId> {
  List.filled_by(count, _ => TypeId(rng.below(@parents.size)))
}

pub fn Model.every_call(self, arity: Int) -> List<List<TypeId>> {
  var calls: List<List<TypeId>> = [[]]
  for _ in 0..arity {
    calls = calls.flat_map(call => @types().map(id => call + [id]))
  }

  calls
}

// They're distinct, and in no order. Sometimes there are too many for one word of a VersionSet.
pub fn Model.random_signatures(self, edit rng: Rng, arity: Int) -> List<List<TypeId>> {
  count = rng.below(if rng.chance(0.2) { 200 } else { 12 })
  Set.of(List.filled_by(count, _ => @random_types(edit rng, arity))).keys()
}

// There may be none, and they may repeat or be each other's ancestors.
pub fn Model.random_parents(self, edit rng: Rng) -> List<TypeId> {
  count = if @parents.is_empty() { 0 } else { [0, 1, 1, 1, 1, 2, 2, 3][rng.below(8)] }
  @random_types(edit rng, count)
}

pub fn random_model(edit rng: Rng, type_count: Int) -> Model {
  var model = Model {}
  for _ in 0..type_count { model.parents.push(model.random_parents(edit rng)) }
  model
}

pub fn Model.hierarchy(self) -> Hierarchy {
  var types = Hierarchy.new()
  for id, parents in @parents { _ = types.add("T{id}", parents) }
  types
}
