// Examples of taking a version back, as a user would write them.
import multidispatch { UndefinedVersion, WrongArity }
import ./space { asteroid, body, cruiser, ship, space_tables }

test "a host that uses only the tables gets the removed body back" {
  var tables = space_tables()
  damage = tables.add_function("damage", 2)
  tables.add_version(damage, [body, body], "any")
  tables.add_version(damage, [ship, body], "ship")
  tables.add_version(damage, [ship, asteroid], "rock")

  expect tables.remove_version(damage, [ship, body]) == "ship"
  expect tables.select(damage, [ship, ship]) == "any"
  expect tables.select(damage, [ship, asteroid]) == "rock"
  expect tables.select_next(damage, [ship, asteroid]) == "any"

  expect tables.remove_version(damage, [cruiser, asteroid]) fails UndefinedVersion { .. }
  expect tables.remove_version(damage, [ship]) fails WrongArity { expected: 2, given: 1, .. }
}
