import random
import ./model { Model, ids, random_model }

test "a type with two parents can need a group that no version names" {
  // 1 and 2 are under 0, and both 3 and 4 are under both of those.
  diamond = Model { parents: [[], ids([0]), ids([0]), ids([1, 2]), ids([2, 1])] }
  expect group_types(diamond.hierarchy(), ids([1, 2])).group_of_type == [0, 1, 2, 3, 3]
  expect group_types(diamond.hierarchy(), ids([1])).group_of_type == [0, 1, 0, 1, 1]
  expect group_types(diamond.hierarchy(), []).group_of_type == [0, 0, 0, 0, 0]
}

test "types share a group exactly when they have the same candidates" (seed: u32, count: u8) {
  var rng = random.new(seed)
  world = random_model(edit rng, rng.between(1, 20))
  named = world.random_types(edit rng, count)
  Grouping { groups, group_of_type } = group_types(world.hierarchy(), named)

  expected = world.types().map(id => named.map(name => world.is_subtype(id, name)))
  expect groups.count() == Set.of(expected).size
  for id, group in group_of_type {
    words = groups.candidates(group)
    expect List.filled_by(count, at => ((words[at / 64] >> (at % 64)) & 1) == 1) == expected[id]
  }
}

test "splitting for one version at a time makes the same groups as starting afresh" (seed: u32) {
  var rng = random.new(seed)
  world = random_model(edit rng, rng.between(1, 30))
  hierarchy = world.hierarchy()
  named = world.random_types(edit rng, rng.below(if rng.chance(0.2) { 140 } else { 12 }))
  var grown = group_types(hierarchy, []).groups, map = GroupMap()
  for _ in world.parents { map.add_type(none) }
  column = map.add_column(world.parents.size)
  for version, name in named {
    split = grown.split_by(hierarchy, name, map, column)
    if named[..version].find(name) is some(other) {
      expect split.accepting.sorted() == grown.split_like(hierarchy, other).accepting
    }

    grown.add_version(split)
    for (id, group) in split.moves { map.set(id, column, group) }
  }

  fresh = group_types(hierarchy, named)
  expect grown.count() == fresh.groups.count()
  for id, expected in fresh.group_of_type {
    group = map.get(TypeId(id), column)
    expect grown.candidates(group) == fresh.groups.candidates(expected)
    expect grown.founders(group, hierarchy.root_count)
      == fresh.groups.founders(expected, hierarchy.root_count)
  }
}
