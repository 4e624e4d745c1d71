// Examples of versions that build on more general ones, as a user would write them.
import multidispatch { Dispatcher, Runtime, TypeId }

const body = TypeId(0)
const asteroid = TypeId(1)
const ship = TypeId(2)
const shielded = TypeId(3)
const cruiser = TypeId(4)
const number = TypeId(5)

const space_types: List<(Text, List<TypeId>)> = [
  ("Body", []),
  ("Asteroid", [body]),
  ("Ship", [body]),
  ("Shielded", [body]),
  ("Cruiser", [ship, shielded]),
  ("Number", []),
]

fn space_tables() -> Dispatcher<Text> {
  var tables = Dispatcher<Text>.new()
  for (name, parents) in space_types { _ = tables.add_type(name, parents) }
  tables
}

fn space() -> Runtime {
  var runtime = Runtime()
  for (name, parents) in space_types { _ = runtime.add_type(name, parents) }
  runtime
}

test "the host can ask whether a type is at or under another, with or without bytecode" {
  (id, top, expected) = each(
    (cruiser, cruiser, true),
    (cruiser, shielded, true),
    (cruiser, body, true),
    (cruiser, asteroid, false),
    (ship, cruiser, false),
    (number, body, false),
  )

  expect space_tables().is_subtype(id, top) == expected
  expect space().is_subtype(id, top) == expected
}

test "a host that uses only the tables can ask for the next body" {
  var tables = space_tables()
  damage = tables.add_function("damage", 2)
  tables.add_version(damage, [body, body], "any")
  tables.add_version(damage, [ship, body], "ship")
  tables.add_version(damage, [ship, asteroid], "rock")
  (types, expected) = each(
    ([ship, asteroid].list(), "ship"),
    ([ship, body].list(), "any"),
    ([cruiser, asteroid].list(), "rock"),
    ([body, body].list(), "no version comes after damage(Body, Body)"),
    ([ship].list(), "damage takes 2 arguments, not 1"),
  )

  expect (("{tables.select_next(damage, types)}") catch e { "{e}" }) == expected
}
