// SPEC.md's rules written the slow and obvious way, and random hierarchies to try them on. The
// rules share no code with the package.
import random { Rng }
import ./hierarchy { Hierarchy, TypeId }

pub data Model { parents: List<List<TypeId>> = [] }

pub fn Model.is_subtype(self, id: TypeId, ancestor: TypeId) -> Bool {
  id == ancestor or @parents[Int(id)].any(parent => @is_subtype(parent, ancestor))
}

pub fn ids(numbers: [Int]) -> List<TypeId> { numbers.map(number => TypeId(number)) }

pub fn Model.types(self) -> List<TypeId> { List.filled_by(@parents.size, id => TypeId(id)) }

pub fn Model.random_types(self, edit rng: Rng, count: Int) -> List<TypeId> {
  List.filled_by(count, _ => TypeId(rng.below(@parents.size)))
}

// There may be none, and they may repeat or be each other's ancestors.
pub fn Model.random_parents(self, edit rng: Rng) -> List<TypeId> {
  count = if @parents.is_empty() { 0 } else { [0, 1, 1, 1, 1, 2, 2, 3][rng.below(8)] }
  @random_types(edit rng, count)
}

pub fn random_model(edit rng: Rng, type_count: Int) -> Model {
  var model = Model {}
  for _ in 0..type_count { model.parents.push(model.random_parents(edit rng)) }
  model
}

pub fn Model.hierarchy(self) -> Hierarchy {
  var types = Hierarchy.new()
  for id, parents in @parents { _ = types.add("T{id}", parents) }
  types
}
