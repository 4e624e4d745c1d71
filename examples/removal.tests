// Examples of taking a version back, as a user would write them.
import multidispatch { FunctionId, Instruction, Runtime, TypeId, UndefinedVersion, WrongArity }
import ./space {
  appending, asteroid, body, chain, cruiser, number, outcome, pass_on, returning, shielded, ship,
  space, space_tables, value,
}

// Adds the chain one by one, or in a batch.
fn add_damage(edit runtime: Runtime) -> FunctionId {
  damage = runtime.add_function("damage", 2)
  for batch in chain.chunks(each(1, 3)) { runtime.add_versions(damage, batch) }
  damage
}

test "a removed version's calls go to its next version, until there's none" {
  var runtime = space()
  damage = add_damage(edit runtime)
  (rock, ships) = ([value(ship), value(asteroid)], [value(ship), value(ship)])

  runtime.remove_version(damage, [ship, asteroid])
  expect outcome(runtime, damage, rock) == "Number 12"
  expect outcome(runtime, damage, ships) == "Number 12"

  runtime.remove_version(damage, [ship, body])
  expect outcome(runtime, damage, rock) == "Number 1"
  expect outcome(runtime, damage, ships) == "Number 1"

  runtime.remove_version(damage, [body, body])
  expect outcome(runtime, damage, rock) == "no version applies to damage(Ship, Asteroid)"
}

test "a version in the middle of a chain can be redefined" {
  var runtime = space()
  damage = add_damage(edit runtime)
  (rock, ships) = ([value(ship), value(asteroid)], [value(ship), value(ship)])

  runtime.remove_version(damage, [ship, body])
  expect outcome(runtime, damage, rock) == "Number 13"
  expect outcome(runtime, damage, ships) == "Number 1"

  runtime.add_version(damage, [ship, body], appending(7))
  expect outcome(runtime, damage, rock) == "Number 173"
  expect outcome(runtime, damage, ships) == "Number 17"
}

fn try_removing(edit runtime: Runtime, function: FunctionId, signature: [TypeId]) -> Text {
  runtime.remove_version(function, signature) catch e { return "{e}" }
  "removed"
}

test "a removal needs the exact signature of a version that's still there" {
  var runtime = space()
  damage = add_damage(edit runtime)
  expect try_removing(edit runtime, damage, [cruiser, asteroid])
    == "damage(Cruiser, Asteroid) isn't defined"
  expect try_removing(edit runtime, damage, [ship]) == "damage takes 2 arguments, not 1"
  expect outcome(runtime, damage, [value(cruiser), value(asteroid)]) == "Number 123"

  expect try_removing(edit runtime, damage, [ship, body]) == "removed"
  expect try_removing(edit runtime, damage, [ship, body]) == "damage(Ship, Body) isn't defined"
}

test "call_next and jump_if_no_next see that the next version has gone" {
  var runtime = space()
  f = runtime.add_function("f", 1)
  (code, expected) = each(
    (pass_on, "no version comes after f(Ship)"),
    ([Instruction.jump_if_no_next(3)] + pass_on + returning(0), "Number 0"),
  )

  runtime.add_version(f, [body], [:return_value(0)])
  runtime.add_version(f, [ship], code)
  expect outcome(runtime, f, [value(cruiser, 8)]) == "Cruiser 8"

  runtime.remove_version(f, [body])
  expect outcome(runtime, f, [value(cruiser, 8)]) == expected
}

test "call_as goes to the next version when the one that it names has gone" {
  var runtime = space()
  damage = add_damage(edit runtime)
  g = runtime.add_function("g", 2)
  runtime.add_version(g, [body, body], [:call_as(0, damage, 0, [ship, asteroid]), :return_value(0)])
  expect outcome(runtime, g, [value(cruiser), value(asteroid)]) == "Number 123"

  runtime.remove_version(damage, [ship, asteroid])
  expect outcome(runtime, g, [value(cruiser), value(asteroid)]) == "Number 12"
}

test "removing the version that settled a tie brings the tie back" {
  var runtime = space()
  damage = runtime.add_function("damage", 2)
  for (first, answer) in [(ship, 2), (shielded, 5), (cruiser, 9)] {
    runtime.add_version(damage, [first, body], returning(answer))
  }

  expect outcome(runtime, damage, [value(cruiser), value(asteroid)]) == "Number 9"

  runtime.remove_version(damage, [cruiser, body])
  expect outcome(runtime, damage, [value(cruiser), value(asteroid)])
    == "damage(Cruiser, Asteroid) is ambiguous between damage(Ship, Body) and damage(Shielded, Body)"
}

test "a trap still names its version once the oldest code has been removed" {
  var runtime = space()
  start = runtime.add_function("start", 0)
  runtime.add_version(start, [], returning(1))
  f = runtime.add_function("f", 1)
  runtime.add_version(f, [ship], [:load(1, value(number, 0)), :divide(0, 0, 1), :return_value(0)])

  runtime.remove_version(start, [])
  expect outcome(runtime, start, []) == "no version applies to start()"
  expect outcome(runtime, f, [value(ship, 8)]) == "f(Ship), instruction 1: division by zero"
}

test "a call site that has remembered a version forgets it" {
  var runtime = space()
  (step, repeat) = (runtime.add_function("step", 1), runtime.add_function("repeat", 1))
  runtime.add_version(step, [body], returning(1))
  runtime.add_version(step, [ship], returning(2))
  runtime.add_version(
    repeat,
    [body],
    [
      :load(1, value(number, 0)),
      :call(2, step, 0, 1),
      :add(1, 1, 2),
      :jump_if_less(1, 0, 1),
      :return_value(1),
    ],
  )

  expect outcome(runtime, repeat, [value(ship, 999)]) == "Number 1000"

  runtime.remove_version(step, [ship])
  expect outcome(runtime, repeat, [value(ship, 999)]) == "Number 999"
}

test "a host that uses only the tables gets the removed body back" {
  var tables = space_tables()
  damage = tables.add_function("damage", 2)
  tables.add_version(damage, [body, body], "any")
  tables.add_version(damage, [ship, body], "ship")
  tables.add_version(damage, [ship, asteroid], "rock")

  expect tables.remove_version(damage, [ship, body]) == "ship"
  expect tables.select(damage, [ship, ship]) == "any"
  expect tables.select(damage, [ship, asteroid]) == "rock"
  expect tables.select_next(damage, [ship, asteroid]) == "any"

  expect tables.remove_version(damage, [cruiser, asteroid]) fails UndefinedVersion { .. }
  expect tables.remove_version(damage, [ship]) fails WrongArity { expected: 2, given: 1, .. }
}
