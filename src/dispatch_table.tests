import random
import ./model { Model, ids, random_model }

type Built { choices: DispatchTable, map: GroupMap }

fn build(world: Model, arity: u8, signatures: [List<TypeId>]) -> Built {
  require signatures.all(signature => signature.size == arity)
  require signatures.all(signature => signature.all(id => Int(id) < world.parents.size))
  require signatures.is_sorted() and Set.of(signatures).size == signatures.size

  var map = GroupMap()
  for _ in world.parents { map.add_type(none) }
  var choices = DispatchTable(world.hierarchy(), edit map, arity)
  choices.rebuild(world.hierarchy(), edit map, signatures)
  Built { choices, map }
}

fn Built.add_last_type(edit self, world: Model) {
  id = world.parents.size - 1
  older = Model { parents: world.parents[..id] }
  placement = @choices.place_type(older.hierarchy(), @map, world.parents[id])
  @map.add_type(none)
  @choices.add_type(world.hierarchy(), edit @map, placement)
}

fn Built.cells(self) -> List<u32> {
  List.filled_by(@choices.cells.size(), at => @choices.cells.get(at) else panic("no choice"))
}

fn Built.choice(self, call: [TypeId]) -> List<TypeId>? {
  @choices.signature(try @choices.choose(@map, call.size, call, id => id))
}

fn Built.rivals(self, hierarchy: Hierarchy, call: [TypeId]) -> List<List<TypeId>> {
  @choices.most_specific(hierarchy, @map, call).map(version => copy @choices.signature(version))
}

fn expect_same(grown: Built, fresh: Built, world: Model) {
  expect grown.choices.group_counts() == fresh.choices.group_counts()
  hierarchy = world.hierarchy()
  for call in world.every_call(fresh.choices.arity()) {
    expect grown.choice(call) == fresh.choice(call)
      and grown.rivals(hierarchy, call) == fresh.rivals(hierarchy, call)
  }
}

test "every cell has the model's choice and rivals" (seed: u32) {
  var rng = random.new(seed)
  arity = u8(rng.below(4))
  world = random_model(edit rng, rng.between(1, if arity == 3 { 7 } else { 14 }))
  signatures = world.random_signatures(edit rng, arity).sorted()
  built = build(world, arity, signatures)
  hierarchy = world.hierarchy()
  for call in world.every_call(arity) {
    chosen = built.choice(call)
    expect chosen == world.choice(signatures, call)

    rivals = built.rivals(hierarchy, call)
    expect rivals == world.unbeaten(signatures, call)
  }
}

test "a thousand types that behave in two ways need four cells" {
  world = Model { parents: List.filled_by(1000, id => if id == 0 { [] } else { ids([id / 2]) }) }
  built = build(world, 2, [ids([0, 0]), ids([2, 3])])
  expect built.cells() == [0, 0, 0, 1]
}

test "versions on either side of a word's edge are told apart" {
  count = each(63, 64, 65, 128, 129)
  chain = Model { parents: List.filled_by(count, id => if id == 0 { [] } else { ids([id - 1]) }) }
  built = build(chain, 1, chain.every_call(1))
  expect built.cells() == List.filled_by(count, version => u32(version))
}

expect build(Model {}, 2, []).cells().is_empty()

test "a table that takes in new types agrees with one that's built afresh" (seed: u32) {
  var rng = random.new(seed)
  arity = u8(rng.below(4))
  var world = random_model(edit rng, rng.below(8))
  signatures = if world.parents.is_empty() {
    []
  } else {
    world.random_signatures(edit rng, arity).sorted()
  }

  var grown = build(world, arity, signatures)
  for _ in 0..8 {
    world.parents.push(world.random_parents(edit rng))
    grown.add_last_type(world)
    expect_same(grown, build(world, arity, signatures), world)
  }
}

test "a table that takes one version at a time agrees with one that's built afresh" (seed: u32) {
  var rng = random.new(seed)
  arity = u8(rng.below(4))
  world = random_model(edit rng, rng.between(1, [1, 60, 22, 9][arity]))
  signatures = world.random_signatures(edit rng, arity)
  var grown = build(world, arity, [])
  hierarchy = world.hierarchy()
  for signature in signatures {
    grown.choices.add_version(hierarchy, edit grown.map, signature)
  }

  expect_same(grown, build(world, arity, signatures.sorted()), world)
}

test "a table that takes types and versions in turn agrees with one that's built afresh" (
  seed: u32,
) {
  var rng = random.new(seed), world = Model {}, signatures = Set<List<TypeId>>()
  arity = u8(rng.between(1, 3))
  var grown = build(world, arity, [])
  for _ in 0..rng.between(1, [0, 60, 24, 9][arity]) {
    world.parents.push(world.random_parents(edit rng))
    grown.add_last_type(world)
    for _ in 0..rng.below(if rng.chance(0.2) { 20 } else { 3 }) {
      signature = world.random_types(edit rng, arity)
      expect (grown.choices.find_version(grown.map, signature) is not none)
        == signatures.has(signature)
      if signatures.add(signature) {
        grown.choices.add_version(world.hierarchy(), edit grown.map, signature)
      }
    }
  }

  expect_same(grown, build(world, arity, signatures.keys().sorted()), world)
}

test "long rows that are copied from others have the model's choices" (seed: u32) {
  var rng = random.new(seed)
  world = random_model(edit rng, 40)
  signatures = Set.of(List.filled_by(60, _ => world.random_types(edit rng, 3))).keys().sorted()
  built = build(world, 3, signatures)
  for _ in 0..100 {
    var call = copy signatures[rng.below(signatures.size)]
    call[1] = TypeId(rng.below(40))
    expect built.choice(call) == world.choice(signatures, call)
  }
}

test "late types find their groups among over 64, before and after new versions" (seed: u32) {
  var rng = random.new(seed), world = Model { parents: List.filled(20, List<TypeId>()) }
  var signatures = world.every_call(1), grown = build(world, 1, signatures)
  for id in 20..230 {
    world.parents.push(List.filled_by(rng.below(4), _ => TypeId(rng.below(20))))
    grown.add_last_type(world)
    if id % 90 == 0 {
      signatures.push(ids([id]))
      grown.choices.add_version(world.hierarchy(), edit grown.map, ids([id]))
    }
  }

  expect_same(grown, build(world, 1, signatures), world)
}
