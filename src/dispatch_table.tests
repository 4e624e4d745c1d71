import random
import ./model { Model, ids, random_model }

fn DispatchTable.choices(self) -> List<u32> {
  List.filled_by(@cells.size(), at => @cells.get(at) else panic("a cell has no choice"))
}

test "every cell has the model's choice and rivals" (seed: u32) {
  var rng = random.new(seed)
  arity = u8(rng.below(4))
  world = random_model(edit rng, rng.between(1, if arity == 3 { 7 } else { 14 }))
  signatures = world.random_signatures(edit rng, arity).sorted()
  built = DispatchTable(world.hierarchy(), arity, signatures)
  for call in world.every_call(arity) {
    chosen = built.choose(position => call[position]).map(version => copy signatures[version])
    expect chosen == world.choice(signatures, call)

    rivals = built.most_specific(call).map(version => copy signatures[version])
    expect rivals == world.unbeaten(signatures, call)
  }
}

test "a thousand types that behave in two ways need four cells" {
  world = Model { parents: List.filled_by(1000, id => if id == 0 { [] } else { ids([id / 2]) }) }
  built = DispatchTable(world.hierarchy(), 2, [ids([0, 0]), ids([2, 3])])
  expect built.choices() == [0, 0, 0, 1]
}

test "versions on either side of a word's edge are told apart" {
  count = each(63, 64, 65, 128, 129)
  chain = Model { parents: List.filled_by(count, id => if id == 0 { [] } else { ids([id - 1]) }) }
  built = DispatchTable(chain.hierarchy(), 1, chain.every_call(1))
  expect built.choices() == List.filled_by(count, version => u32(version))
}

expect DispatchTable(Hierarchy(), 2, []).choices().is_empty()

test "a table that takes in new types equals one that's built afresh" (seed: u32) {
  var rng = random.new(seed)
  arity = u8(rng.below(4))
  var world = random_model(edit rng, rng.below(8))
  signatures = if world.parents.is_empty() {
    []
  } else {
    world.random_signatures(edit rng, arity).sorted()
  }

  var grown = DispatchTable(world.hierarchy(), arity, signatures)
  for _ in 0..8 {
    world.parents.push(world.random_parents(edit rng))
    grown.add_type(world.hierarchy())
    expect grown == DispatchTable(world.hierarchy(), arity, signatures)
  }
}
