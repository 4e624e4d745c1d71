import random
import ./model { Model, random_model }

fn outcome(shapes: Dispatcher<Text>, function: FunctionId, types: [TypeId]) -> Text {
  shapes.select(function, types) catch e { return "{e}" }
}

test "an ambiguous call lists its rivals, until a version settles it" {
  var shapes = Dispatcher<Text>.new()
  shape = shapes.add_type("Shape")
  circle = shapes.add_type("Circle", [shape])
  sound = shapes.add_type("Sound")
  hit = shapes.add_function("hit", 2)
  shapes.add_version(hit, [circle, shape], "left")
  shapes.add_version(hit, [shape, shape], "fallback")
  shapes.add_version(hit, [shape, circle], "right")

  expect outcome(shapes, hit, [shape, shape]) == "fallback"
  expect outcome(shapes, hit, [circle, shape]) == "left"
  expect outcome(shapes, hit, [circle, sound]) == "no version applies to hit(Circle, Sound)"
  expect outcome(shapes, hit, [circle]) == "hit takes 2 arguments, not 1"
  expect outcome(shapes, hit, [circle, circle])
    == "hit(Circle, Circle) is ambiguous between hit(Shape, Circle) and hit(Circle, Shape)"

  shapes.add_version(hit, [circle, circle], "both")
  ball = shapes.add_type("Ball", [circle])
  expect outcome(shapes, hit, [ball, circle]) == "both"
  expect shapes.group_counts(hit) == [3, 3]
}

test "a batch with a bad version adds nothing" {
  var shapes = Dispatcher<Text>.new()
  shape = shapes.add_type("Shape")
  circle = shapes.add_type("Circle", [shape])
  area = shapes.add_function("area", 1)
  shapes.add_version(area, [shape], "first")

  before = copy shapes
  (signature, expected) = each(
    ([shape].list(), "area(Shape) can't be defined twice"),
    ([circle].list(), "area(Circle) can't be defined twice"),
    ([shape, shape].list(), "area takes 1 argument, not 2"),
  )

  var message = ""
  good = Version<Text> { signature: [circle], body: "good" }
  shapes.add_versions(area, [good, Version { signature, body: "bad" }]) catch e { message = "{e}" }
  expect message == expected and shapes == before
}

test "a table may reach max_cells, and a version or type that would pass it changes nothing" {
  var zoo = Dispatcher<Int>.new(max_cells: 3)
  swimmer = zoo.add_type("Swimmer")
  flier = zoo.add_type("Flier")
  walker = zoo.add_type("Walker")
  fish = zoo.add_type("Fish", [swimmer])
  feed = zoo.add_function("feed", 1)
  travel = zoo.add_function("travel", 1)
  zoo.add_version(feed, [swimmer], 0)  // This table comes first, and has room.
  for id in [swimmer, flier, walker] { zoo.add_version(travel, [id], 0) }

  before = copy zoo
  expect zoo.add_version(travel, [fish], 0) fails TableTooLarge { function: "travel", max_cells: 3 }
  expect zoo.add_type("Duck", [swimmer, flier]) fails TableTooLarge { function: "travel", .. }
  expect zoo.add_type("Rock") fails TableTooLarge { function: "travel", .. }
  expect zoo == before

  _ = zoo.add_type("Cod", [fish, swimmer])
  expect zoo.group_counts(travel) == [3]
}

test "a removal makes room in a full table" {
  var zoo = Dispatcher<Int>.new(max_cells: 2)
  (swimmer, flier) = (zoo.add_type("Swimmer"), zoo.add_type("Flier"))
  travel = zoo.add_function("travel", 1)
  for id in [swimmer, flier] { zoo.add_version(travel, [id], Int(id)) }
  expect zoo.add_type("Duck", [swimmer, flier]) fails TableTooLarge { .. }

  expect zoo.remove_version(travel, [swimmer]) == Int(swimmer)
  duck = zoo.add_type("Duck", [swimmer, flier])
  expect zoo.select(travel, [duck]) == Int(flier)
}

test "a table of 2^255 cells is refused without an overflow" {
  var wide = Dispatcher<Int>.new()
  leaf = wide.add_type("Leaf", [wide.add_type("Root")])
  function = wide.add_function("f", 255)
  expect wide.add_version(function, [leaf; 255], 0) fails TableTooLarge { .. }
}

// Each body is its own signature, so a choice shows which version it was.
type Echo = Dispatcher<List<TypeId>>

fn echo_versions(signatures: [List<TypeId>]) -> List<Version<List<TypeId>>> {
  signatures.map(signature => Version { signature, body: copy signature })
}

// Tries `select` and `select_next` on every call.
fn expect_as_model(echo: Echo, function: FunctionId, world: Model, signatures: [List<TypeId>]) {
  for call in world.every_call(echo.arity(function)) {
    expect_choice(echo, function, world, signatures, call, is_next: false)

    // The next version is the usual choice among the others.
    others = signatures.filter(signature => signature != call)
    expect_choice(echo, function, world, others, call, is_next: true)
  }
}

fn expect_choice(
  echo: Echo,
  function: FunctionId,
  world: Model,
  eligible: [List<TypeId>],
  call: [TypeId],
  is_next: Bool,
) {
  expected = world.choice(eligible, call)
  body = (if is_next {
    echo.select_next(function, call)
  } else {
    echo.select(function, call)
  }) catch e {
    unbeaten = world.unbeaten(eligible, call)
    expect expected is none
    expect match e {
      NoVersion(missing) =>
        missing.is_next == is_next and missing.call.types == call and unbeaten.is_empty()
      Ambiguous(tie) => tie.is_next == is_next
        and tie.call.types == call
        and unbeaten.size >= 2
        and tie.rivals.map(rival => copy rival.types) == unbeaten
      WrongArity(_) => false
    }

    return
  }

  expect expected == body
}

test "types and versions may be added in any mix" (seed: u32) {
  var rng = random.new(seed), world = Model { parents: [[]] }, echo = Echo.new()
  functions = [0, 1, 2, 3].map(arity => echo.add_function("f", u8(arity)))
  _ = echo.add_type("Root")

  var defined = List.filled(functions.size, List<List<TypeId>>())
  for _ in 0..6 {
    parents = world.random_parents(edit rng)
    _ = echo.add_type("T", parents)
    world.parents.push(parents)

    for _ in 0..rng.below(8) {
      arity = rng.below(functions.size)
      signature = world.random_types(edit rng, arity)
      if defined[arity].has(signature) {
        expect echo.add_version(functions[arity], signature, []) fails DuplicateVersion { .. }
      } else {
        echo.add_version(functions[arity], signature, signature)
        defined[arity].push(signature)
      }
    }

    for arity, function in functions { expect_as_model(echo, function, world, defined[arity]) }
  }
}

test "versions may be removed in any order, among new types and versions" (seed: u32) {
  var rng = random.new(seed), echo = Echo.new()
  var world = random_model(edit rng, rng.between(1, 4))
  for parents in world.parents { _ = echo.add_type("T", parents) }
  functions = [0, 1, 2, 3].map(arity => echo.add_function("f", u8(arity)))
  var defined = List.filled_by(4, arity => world.random_signatures(edit rng, arity))
  for arity, function in functions { echo.add_versions(function, echo_versions(defined[arity])) }

  for _ in 0..3 {
    for _ in 0..rng.below(30) {
      arity = rng.below(functions.size)
      signature = world.random_types(edit rng, arity)
      if defined[arity].find(signature) is some(at) {
        expect echo.remove_version(functions[arity], signature) == defined[arity].remove(at)
      } else {
        before = copy echo
        expect echo.remove_version(functions[arity], signature) fails UndefinedVersion { .. }
        expect echo == before
        if rng.chance(0.3) {
          echo.add_version(functions[arity], signature, signature)
          defined[arity].push(signature)
        }
      }
    }

    parents = world.random_parents(edit rng)
    _ = echo.add_type("T", parents)
    world.parents.push(parents)
    for arity, function in functions {
      expect echo.group_counts(function) == world.group_counts(defined[arity], arity)
      expect_as_model(echo, function, world, defined[arity])
    }
  }
}

fn answer(echo: Echo, function: FunctionId, call: [TypeId]) -> Text {
  chosen = ("{echo.select(function, call)}") catch e { "{e}" }
  next = ("{echo.select_next(function, call)}") catch e { "{e}" }
  "{chosen}, and then {next}"
}

test "the order and batching of versions change no answer" (seed: u32) {
  var rng = random.new(seed), together = Echo.new()
  world = random_model(edit rng, rng.between(1, 12))
  for parents in world.parents { _ = together.add_type("T", parents) }
  arity = u8(rng.between(1, 3))
  function = together.add_function("f", arity)

  var piecemeal = copy together, signatures = world.random_signatures(edit rng, arity)
  together.add_versions(function, echo_versions(signatures))
  rng.shuffle(edit signatures)
  for batch in signatures.chunks(rng.between(1, 9)) {
    piecemeal.add_versions(function, echo_versions(batch))
  }

  expect piecemeal.group_counts(function) == together.group_counts(function)
  for call in world.every_call(arity) {
    expect answer(piecemeal, function, call) == answer(together, function, call)
  }
}

test "a type is a subtype of just itself and its ancestors" (seed: u32) {
  var rng = random.new(seed), echo = Echo.new()
  world = random_model(edit rng, rng.between(1, 16))
  for parents in world.parents { _ = echo.add_type("T", parents) }
  for id in world.types() {
    for top in world.types() { expect echo.is_subtype(id, top) == world.is_subtype(id, top) }
  }
}

test "types with no parent come and are named, in any order and under any limit" (seed: u32) {
  var rng = random.new(seed), world = Model {}
  max_cells = rng.between(2, 12)
  var echo = Echo.new(max_cells), defined = List.filled(3, List<List<TypeId>>())
  functions = List.filled_by(3, _ => echo.add_function("f", 1))
  for _ in 0..30 {
    before = copy echo
    if world.parents.is_empty() or rng.chance(0.4) {
      parents = if rng.chance(0.7) { [] } else { world.random_parents(edit rng) }
      grown = Model { parents: world.parents + [copy parents] }
      if defined.all(signatures => grown.cell_count(signatures, 1) <= max_cells) {
        _ = echo.add_type("T", parents)
        world = grown
      } else {
        expect echo.add_type("T", parents) fails TableTooLarge { .. }
        expect echo == before
      }
    } else {
      (at, signature) = (rng.below(3), world.random_types(edit rng, 1))
      if defined[at].find(signature) is some(found) {
        expect echo.remove_version(functions[at], signature) == defined[at].remove(found)
      } else if world.cell_count(defined[at] + [copy signature], 1) <= max_cells {
        echo.add_version(functions[at], signature, signature)
        defined[at].push(signature)
      }
    }

    for at, function in functions {
      expect echo.group_counts(function) == world.group_counts(defined[at], 1)
      expect_as_model(echo, function, world, defined[at])
    }
  }
}
