// Examples of versions that build on more general ones, as a user would write them.
import multidispatch { FunctionId, Instruction, Limits, Trap }
import ./space {
  asteroid, body, chain, cruiser, number, outcome, pass_on, returning, shielded, ship, space,
  space_tables, value,
}

test "the host can ask whether a type is at or under another, with or without bytecode" {
  (id, top, expected) = each(
    (cruiser, cruiser, true),
    (cruiser, shielded, true),
    (cruiser, body, true),
    (cruiser, asteroid, false),
    (ship, cruiser, false),
    (number, body, false),
  )

  expect space_tables().is_subtype(id, top) == expected
  expect space().is_subtype(id, top) == expected
}

test "a host that uses only the tables can ask for the next body" {
  var tables = space_tables()
  damage = tables.add_function("damage", 2)
  tables.add_version(damage, [body, body], "any")
  tables.add_version(damage, [ship, body], "ship")
  tables.add_version(damage, [ship, asteroid], "rock")
  (types, expected) = each(
    ([ship, asteroid].list(), "ship"),
    ([ship, body].list(), "any"),
    ([cruiser, asteroid].list(), "rock"),
    ([body, body].list(), "no version comes after damage(Body, Body)"),
    ([ship].list(), "damage takes 2 arguments, not 1"),
  )

  expect (("{tables.select_next(damage, types)}") catch e { "{e}" }) == expected
}

test "call_as chooses by the named types, for any function, and passes the real values" {
  var runtime = space()
  (f, g) = (runtime.add_function("f", 1), runtime.add_function("g", 1))
  runtime.add_version(f, [ship], [:return_value(0)])
  runtime.add_version(f, [cruiser], [:add(0, 0, 0), :return_value(0)])
  (named, expected) = each(
    (cruiser, "Cruiser 16"),
    (ship, "Cruiser 8"),
    (shielded, "no version applies to f(Shielded)"),
    (asteroid, "g(Body), instruction 0: an argument has the wrong type"),
  )

  runtime.add_version(g, [body], [:call_as(0, f, 0, [named]), :return_value(0)])
  expect outcome(runtime, g, [value(cruiser, 8)]) == expected
}

test "a chain runs from the most specific version on, however it was added" {
  var runtime = space()
  damage = runtime.add_function("damage", 2)
  order = each([0, 1, 2], [0, 2, 1], [1, 0, 2], [1, 2, 0], [2, 0, 1], [2, 1, 0])
  for batch in order.chunks(each(1, 2, 3)) {
    runtime.add_versions(damage, batch.map(at => copy chain[at]))
  }

  expect outcome(runtime, damage, [value(ship), value(asteroid)]) == "Number 123"
  expect outcome(runtime, damage, [value(cruiser), value(asteroid)]) == "Number 123"
  expect outcome(runtime, damage, [value(ship), value(ship)]) == "Number 12"
}

test "a version that's added in between takes its turn at once" {
  var runtime = space()
  damage = runtime.add_function("damage", 2)
  runtime.add_versions(damage, [chain[0], chain[2]])
  expect outcome(runtime, damage, [value(ship), value(asteroid)]) == "Number 13"

  runtime.add_versions(damage, [chain[1]])
  expect outcome(runtime, damage, [value(ship), value(asteroid)]) == "Number 123"
}

test "call_next keeps its argument's type, and takes one step and one frame" {
  var runtime = space()
  f = runtime.add_function("f", 1)
  runtime.add_version(f, [body], [:return_value(0)])
  runtime.add_version(f, [ship], pass_on)
  (limits, expected) = each(
    (Limits {}, "Cruiser 8"),
    (Limits { max_steps: 3, max_frames: 2 }, "Cruiser 8"),
    (
      Limits { max_steps: 2 },
      "f(Ship), instruction 1: the code has run for max_steps instructions",
    ),
    (Limits { max_frames: 1 }, "f(Ship), instruction 0: the call would exceed max_frames"),
  )

  expect outcome(runtime, f, [value(cruiser, 8)], limits) == expected
}

// Runs this code as the version that settles a tie.
fn settle_with(code: [Instruction]) -> Text {
  var runtime = space()
  damage = runtime.add_function("damage", 2)
  runtime.add_versions(damage, chain)
  runtime.add_version(damage, [shielded, body], returning(5))
  runtime.add_version(damage, [cruiser, asteroid], code)
  outcome(runtime, damage, [value(cruiser), value(asteroid)])
}

const tie_for_next = "the version after damage(Cruiser, Asteroid) is ambiguous between "
  + "damage(Ship, Asteroid) and damage(Shielded, Body)"

expect settle_with([:call_next(0, 0, 2), :return_value(0)]) == tie_for_next

test "a tie doesn't jump" {
  expect settle_with([:jump_if_no_next(2), :call_next(0, 0, 2), :return_value(0)]) == tie_for_next
}

test "a version that settles a tie can hand over to one of the rivals" {
  (types, expected) = each(
    ([ship, asteroid], "Number 123"),
    ([shielded, asteroid], "Number 5"),
    (
      [cruiser, body],
      "damage(Cruiser, Body) is ambiguous between damage(Ship, Body) and damage(Shielded, Body)",
    ),
    ([ship, ship], "damage(Cruiser, Asteroid), instruction 0: an argument has the wrong type"),
  )

  expect settle_with([:call_as(0, FunctionId(0), 0, types.list()), :return_value(0)]) == expected
}

test "call_next may pass other arguments, if the running version would accept them" {
  var runtime = space()
  f = runtime.add_function("f", 1)
  trap = "f(Ship), instruction 1: an argument has the wrong type"
  (loaded, has_next, expected) =
    each((cruiser, true, "Cruiser 4"), (asteroid, true, trap), (asteroid, false, trap))
  if has_next { runtime.add_version(f, [body], [:return_value(0)]) }
  runtime.add_version(
    f,
    [ship],
    [:load(1, value(loaded, 4)), :call_next(0, 1, 1), :return_value(0)],
  )
  expect outcome(runtime, f, [value(ship, 8)]) == expected
}

test "a limit comes before a wrong argument" {
  var runtime = space()
  f = runtime.add_function("f", 1)
  call = each(Instruction.call_next(0, 0, 1), :call_as(0, f, 0, [shielded]))
  runtime.add_version(f, [ship], [:load(0, value(asteroid)), call, :return_value(0)])
  expect runtime.call(f, [value(ship)], Limits { max_steps: 1, max_frames: 1 }) fails Trap {
    reason: :too_many_steps,
    at: 1,
    ..,
  }

  expect runtime.call(f, [value(ship)], Limits { max_frames: 1 }) fails Trap {
    reason: :too_many_frames,
    at: 1,
    ..,
  }
}

test "a missing next version may come later" {
  var runtime = space()
  f = runtime.add_function("f", 1)
  runtime.add_version(f, [ship], pass_on)
  expect outcome(runtime, f, [value(cruiser, 8)]) == "no version comes after f(Ship)"

  runtime.add_version(f, [body], [:return_value(0)])
  expect outcome(runtime, f, [value(cruiser, 8)]) == "Cruiser 8"
}

test "jump_if_no_next jumps until a more general version is added" {
  var runtime = space()
  f = runtime.add_function("f", 1)
  runtime.add_version(f, [ship], [Instruction.jump_if_no_next(3)] + pass_on + returning(0))
  expect outcome(runtime, f, [value(cruiser, 8)]) == "Number 0"

  runtime.add_version(f, [body], [:return_value(0)])
  expect outcome(runtime, f, [value(cruiser, 8)]) == "Cruiser 8"
}

test "code that would never end runs into a limit, even with no arguments" {
  var runtime = space()
  (spin, dive) = (runtime.add_function("spin", 0), runtime.add_function("dive", 0))
  runtime.add_version(spin, [], [:jump_if_no_next(0), :jump(1)])
  runtime.add_version(dive, [], [:call_as(0, dive, 0, []), :return_value(0)])
  expect runtime.call(spin, [], Limits { max_steps: 1000 }) fails Trap {
    reason: :too_many_steps,
    at: 0,
    ..,
  }

  expect runtime.call(dive, []) fails Trap { reason: :too_many_frames, .. }
}

test "a wrong count or an unset register is refused, and changes nothing" {
  var runtime = space(), message = ""
  damage = runtime.add_function("damage", 2)
  (first, flaw) = each(
    (Instruction.call_next(0, 0, 1), "the function takes another number of arguments"),
    (:call_as(0, damage, 0, [ship]), "the function takes another number of arguments"),
    (:call_next(0, 1, 2), "a register may be read before it's set"),
  )

  runtime.add_version(
    damage,
    [ship, body],
    [first, :return_value(0)],
  ) catch multidispatch.BadCode(bad) {
    message = "{bad}"
  }

  expect message == "damage(Ship, Body), instruction 0: {flaw}"
  expect runtime.group_counts(damage) == [1, 1]
  expect outcome(runtime, damage, [value(ship), value(body)])
    == "no version applies to damage(Ship, Body)"
}
