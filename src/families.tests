import random
import ./model { Model }

test "a tracked type knows its older and newer subtypes, and no other type does" (seed: u32) {
  var rng = random.new(seed), world = Model {}, hierarchy = Hierarchy(), families = Families()
  var tracked = Set<TypeId>()
  for _ in 0..rng.between(1, 80) {
    parents = world.random_parents(edit rng)
    before = copy hierarchy
    _ = hierarchy.add("T", parents)
    families.add_type(hierarchy, proof_only(before), parents)
    world.parents.push(parents)
    for top in world.random_types(edit rng, rng.below(2)) {
      families.track(hierarchy, top)
      tracked.add(top)
    }
  }

  for top in world.types() {
    for id in world.types() {
      expected = if tracked.has(top) { world.is_subtype(id, top) } else { none }
      expect families.is_subtype(hierarchy, id, top) == expected
    }
  }
}
