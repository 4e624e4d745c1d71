// Collisions in a space game. `damage(a, b)` is how much a is hurt when b hits it. The versions are
// bytecode, and the bodies belong to the host: a value's payload is a position in `masses`.
import multidispatch { FunctionId, Instruction, Runtime, TypeId, Value }

const masses: List<Int> = [90, 20, 50]

// The one operation that this host offers to bytecode.
const mass_of: u32 = 0

fn main() {
  var runtime = Runtime()
  number = runtime.add_type("Number")
  body = runtime.add_type("Body")
  asteroid = runtime.add_type("Asteroid", [body])
  ship = runtime.add_type("Ship", [body])
  shielded = runtime.add_type("Shielded", [body])

  // The arguments arrive in registers 0 and 1. A hit does the other body's mass in damage, an
  // asteroid does twice that to a ship, and a shield stops it all.
  damage = runtime.add_function("damage", 2)
  other_mass: Instruction = :call_host(2, mass_of, 1, 1)
  zero = Value { type_id: number, payload: 0 }
  runtime.add_version(damage, [body, body], [other_mass, :return_value(2)])
  runtime.add_version(damage, [ship, asteroid], [other_mass, :add(2, 2, 2), :return_value(2)])
  runtime.add_version(damage, [shielded, body], [:load(2, zero), :return_value(2)])

  rock = Value { type_id: asteroid, payload: 0 }
  scout = Value { type_id: ship, payload: 1 }
  report(runtime, damage, number, [rock, scout])
  report(runtime, damage, number, [scout, rock])

  // A cruiser is both a ship and shielded, so two versions compete until a third settles it.
  cruiser = runtime.add_type("Cruiser", [ship, shielded])
  flagship = Value { type_id: cruiser, payload: 2 }
  report(runtime, damage, number, [flagship, scout])
  report(runtime, damage, number, [flagship, rock])
  runtime.add_version(damage, [cruiser, asteroid], [other_mass, :return_value(2)])
  report(runtime, damage, number, [flagship, rock])

  Console.print("groups: {runtime.group_counts(damage)}")
  for model in 0..1000 { _ = runtime.add_type("Freighter{model}", [ship]) }
  Console.print("groups with 1,000 more kinds of ship: {runtime.group_counts(damage)}")
}

fn report(runtime: Runtime, damage: FunctionId, number: TypeId, pair: [Value]) {
  amount = runtime.call_with_host(damage, pair, (operation, arguments) => {
    if operation != mass_of { return none }
    Value { type_id: number, payload: masses[arguments[0].payload] }
  }) catch e {
    Console.print("{e}")
    return
  }

  names = pair.map(value => runtime.type_name(value.type_id))
  Console.print("damage({names.join(", ")}) = {amount.payload}")
}
