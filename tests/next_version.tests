// Examples of versions that build on more general ones, as a user would write them.
import multidispatch { Dispatcher, FunctionId, Limits, Runtime, TypeId, Value }

const body = TypeId(0)
const asteroid = TypeId(1)
const ship = TypeId(2)
const shielded = TypeId(3)
const cruiser = TypeId(4)
const number = TypeId(5)

const space_types: List<(Text, List<TypeId>)> = [
  ("Body", []),
  ("Asteroid", [body]),
  ("Ship", [body]),
  ("Shielded", [body]),
  ("Cruiser", [ship, shielded]),
  ("Number", []),
]

fn space_tables() -> Dispatcher<Text> {
  var tables = Dispatcher<Text>.new()
  for (name, parents) in space_types { _ = tables.add_type(name, parents) }
  tables
}

fn space() -> Runtime {
  var runtime = Runtime()
  for (name, parents) in space_types { _ = runtime.add_type(name, parents) }
  runtime
}

test "the host can ask whether a type is at or under another, with or without bytecode" {
  (id, top, expected) = each(
    (cruiser, cruiser, true),
    (cruiser, shielded, true),
    (cruiser, body, true),
    (cruiser, asteroid, false),
    (ship, cruiser, false),
    (number, body, false),
  )

  expect space_tables().is_subtype(id, top) == expected
  expect space().is_subtype(id, top) == expected
}

test "a host that uses only the tables can ask for the next body" {
  var tables = space_tables()
  damage = tables.add_function("damage", 2)
  tables.add_version(damage, [body, body], "any")
  tables.add_version(damage, [ship, body], "ship")
  tables.add_version(damage, [ship, asteroid], "rock")
  (types, expected) = each(
    ([ship, asteroid].list(), "ship"),
    ([ship, body].list(), "any"),
    ([cruiser, asteroid].list(), "rock"),
    ([body, body].list(), "no version comes after damage(Body, Body)"),
    ([ship].list(), "damage takes 2 arguments, not 1"),
  )

  expect (("{tables.select_next(damage, types)}") catch e { "{e}" }) == expected
}

fn value(type_id: TypeId, payload: Int = 0) -> Value { Value { type_id, payload } }

fn outcome(
  runtime: Runtime,
  function: FunctionId,
  arguments: [Value],
  limits: Limits = Limits {},
) -> Text {
  answer = runtime.call(function, arguments, limits) catch e { return "{e}" }
  "{runtime.type_name(answer.type_id)} {answer.payload}"
}

test "call_as chooses by the named types, for any function, and passes the real values" {
  var runtime = space()
  (f, g) = (runtime.add_function("f", 1), runtime.add_function("g", 1))
  runtime.add_version(f, [ship], [:return_value(0)])
  runtime.add_version(f, [cruiser], [:add(0, 0, 0), :return_value(0)])
  (named, expected) = each(
    (cruiser, "Cruiser 16"),
    (ship, "Cruiser 8"),
    (shielded, "no version applies to f(Shielded)"),
    (asteroid, "g(Body), instruction 0: an argument has the wrong type"),
  )

  runtime.add_version(g, [body], [:call_as(0, f, 0, [named]), :return_value(0)])
  expect outcome(runtime, g, [value(cruiser, 8)]) == expected
}
