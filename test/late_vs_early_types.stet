// Checks that types with several parents load about as quickly after a function's versions as
// before them, and give the same groups and choices.
import multidispatch { Dispatcher, FunctionId, TypeId, Version }
import random { Rng }
import ./helpers { confirm, confirm_bound, time_of }

const f = FunctionId(0)

fn main() {
  sets_of_three(1000)
  sets_of_three(3000)
  one_late_type()
  random_pairs()
  for mixin_count in [300, 5000] { many_combinations(mixin_count) }
  for arity in 2..=3 {
    for position in 0..arity {
      for seed in 0..4 { drawn_grid(arity, position, u32(seed)) }
    }
  }
}

// The versions only name the first `early_count` types.
type World {
  types: List<(Text, List<TypeId>)> = [],
  early_count: Size = 0,
  versions: List<Version<Int>> = [],
}

fn World.add_type(edit self, name: Str, parents: [TypeId]) -> TypeId {
  @types.push((name, parents))
  TypeId(@types.size - 1)
}

fn World.add_version(edit self, signature: [TypeId]) {
  @early_count = @types.size
  @versions.push(Version { signature, body: @versions.size })
}

fn World.add_types_to(self, edit tables: Dispatcher<Int>, start: Size, end: Size) {
  for (name, parents) in @types[start..end] { _ = tables.add_type(name, parents) }
}

type Loaded { tables: Dispatcher<Int>, time: Duration, late_time: Duration }

// Adds the versions in one batch, after this many of the types.
fn World.load(self, count: Size) -> Loaded {
  var tables = Dispatcher<Int>.new(), versions = copy @versions
  early_time = time_of(() => {
    @add_types_to(edit tables, 0, count)
    _ = tables.add_function("f", u8(versions[0].signature.size))
    tables.add_versions(f, replace(edit versions, []))
  })

  late_time = time_of(() => @add_types_to(edit tables, count, @types.size))
  Loaded { tables, time: early_time + late_time, late_time }
}

fn answer(tables: Dispatcher<Int>, call: [TypeId]) -> Text {
  ("{tables.select(f, call)}") catch e { "{e}" }
}

// Returns the tables that got their types last.
fn World.compare_orders(self, what: Str) -> Dispatcher<Int> {
  var tables = Dispatcher<Int>.new(), rng = random.new(1)
  confirm_bound(what, 5, () => {
    (late, early) = (@load(@early_count), @load(@types.size))
    confirm(late.tables.group_counts(f) == early.tables.group_counts(f), what)
    for _ in 0..2000 {
      call = List.filled_by(late.tables.arity(f), _ => TypeId(rng.below(@types.size)))
      confirm(answer(late.tables, call) == answer(early.tables, call), what)
    }

    tables = late.tables
    (late.time, early.time)
  })

  tables
}

// Root, then the mixins, and then the kinds, with a version for each mixin and kind.
fn mixins_and_kinds(mixin_count: Size, kind_count: Size) -> World {
  var world = World {}
  root = world.add_type("Root", [])
  mixins = List.filled_by(mixin_count, at => world.add_type("M{at + 1}", [root]))
  kinds = List.filled_by(kind_count, at => world.add_type("K{at + 1}", [root]))
  for mixin in mixins {
    for kind in kinds { world.add_version([mixin, kind]) }
  }

  world
}

fn sets_of_three(kind_count: Size) {
  var world = mixins_and_kinds(20, kind_count)
  for a in 1..=20 {
    for b in a + 1..=20 {
      for c in b + 1..=20 { _ = world.add_type("A", [TypeId(a), TypeId(b), TypeId(c)]) }
    }
  }

  tables = world.compare_orders("sets of three, with {kind_count} kinds")
  confirm(tables.group_counts(f) == [1161, kind_count + 1], "the sets' groups")
  confirm(
    answer(tables, [TypeId(world.early_count), TypeId(21)])
      == "f(A, K1) is ambiguous between f(M1, K1) and f(M2, K1) and f(M3, K1)",
    "the first set",
  )
}

fn one_late_type() {
  var world = mixins_and_kinds(2, 20_000)
  _ = world.add_type("Both", [TypeId(1), TypeId(2)])
  confirm_bound("one late type", 1, () => {
    late = world.load(world.early_count)
    confirm(late.tables.group_counts(f) == [4, 20_001], "one late type's groups")
    (late.late_time, world.load(world.types.size).time)
  })
}

fn random_types(edit rng: Rng, count: Int, limit: Int) -> List<TypeId> {
  List.filled_by(count, _ => TypeId(rng.below(limit)))
}

fn random_pairs() {
  var world = World {}, rng = random.new(1), pairs = Set<List<TypeId>>()
  for id in 0..500 {
    _ = world.add_type("T{id}", random_types(edit rng, min(id, 1), id))
  }

  while pairs.size < 40_000 { pairs.add(random_types(edit rng, 2, 500)) }
  for pair in pairs { world.add_version(pair) }
  for at in 0..10_000 {
    _ = world.add_type("Late", random_types(edit rng, if at % 10 == 0 { 2 } else { 1 }, 500))
  }

  _ = world.compare_orders("random pairs")
}

// The mixins are in one position, and the others have kinds. All or half of the combinations have
// a version, and the rest have none, or tie. Each late type has two to four mixins.
fn drawn_grid(arity: Size, position: Size, seed: u32) {
  var world = World {}, rng = random.new(seed)
  (density, has_fallbacks) = (if seed % 2 == 0 { 1.0 } else { 0.5 }, seed >= 2)
  root = world.add_type("Root", [])
  mixins = List.filled_by(20, _ => world.add_type("M", [root]))
  kinds = List.filled_by(if arity == 2 { 1600 } else { 40 }, _ => world.add_type("K", [root]))
  var signatures: List<List<TypeId>> = [[]]
  for at in 0..arity {
    var named = copy if at == position { mixins } else { kinds }
    if has_fallbacks { named.push(root) }
    signatures = signatures.flat_map(start => named.map(id => start + [id]))
  }

  for signature in signatures {
    if rng.chance(density) { world.add_version(signature) }
  }

  for _ in 0..500 {
    _ = world.add_type("Late", List.filled_by(rng.between(2, 4), _ => mixins[rng.below(20)]))
  }

  _ = world.compare_orders("grid {seed}, with mixins in position {position} of {arity}")
}

// There's one argument, and most of the late types need a group of their own.
fn many_combinations(mixin_count: Size) {
  var world = World {}, rng = random.new(1)
  for _ in 0..mixin_count { world.add_version([world.add_type("M", [])]) }
  for _ in 0..40_000 {
    _ = world.add_type("Late", random_types(edit rng, rng.between(2, 3), mixin_count))
  }

  _ = world.compare_orders("combinations of {mixin_count} mixins")
}
