// A program proves the package's claims again for its own bodies and closures. This one has awkward
// ones, so that `stet prove` notices a claim that would stop someone's release.
import multidispatch { Dispatcher, Runtime, TypeId, Value, Version }
import ./helpers { confirm }

data Recipe { weight: F64, parts: Map<Text, Int> }
unique type Ticket { number: Int }
type Hook { run: fn(Int) -> Int }
data Denied {}

fn main() {
  awkward_bodies()
  awkward_closures()
  awkward_hosts()
}

fn double(number: Int) -> Int { 2 * number }

fn awkward_bodies() {
  recipe = Recipe { weight: 0.0 / 0.0, parts: Map() }
  confirm(read_back(recipe, body => Int(body.weight.is_nan())) == 1, "a body with a NaN")
  confirm(read_back(Ticket { number: 7 }, body => body.number) == 7, "a unique body")
  confirm(read_back(Hook { run: double(_) }, body => body.run(4)) == 8, "a stored function")
}

fn read_back<Body: Owned>(take body: Body, look: fn(Body) -> Int) -> Int {
  var tables = Dispatcher<Body>.new()
  thing = tables.add_type("Thing")
  function = tables.add_function("f", 1)
  tables.add_version(function, [thing], body)
  kind = tables.add_type("Kind", [thing])
  seen = look(tables.select(function, [thing]))
  confirm(tables.is_subtype(kind, thing), "a subtype")
  confirm(look(tables.select_next(function, [kind])) == seen, "the next body")
  confirm(look(tables.remove_version(function, [thing])) == seen, "the removed body")
  seen
}

fn awkward_closures() {
  var tables = Dispatcher<Text>.new(), types = List<TypeId>(), asked = 0
  for _ in 0..3 { types.push(tables.add_type("T", types)) }
  meet = tables.add_function("meet", 2)
  tables.add_versions(meet, [Version { signature: [types[1], types[0]], body: "met" }])
  confirm(
    tables.select_by(meet, [2, 0], handle => types[handle]) == "met",
    "a closure that may panic",
  )

  counted = tables.select_by(meet, [2, 1], handle => {
    asked += 1
    types[handle]
  })

  confirm(counted == "met" and asked == 2, "a closure that edits")
}

fn awkward_hosts() {
  var runtime = Runtime(), seen = List<Value>()
  number = runtime.add_type("Number")
  ask = runtime.add_function("ask", 1)
  runtime.add_version(ask, [number], [:call_host(0, 0, 0, 1), :return_value(0)])
  one = Value { type_id: number, payload: 1 }
  confirm(
    runtime.call_with_host(ask, [one], (_, passed) => passed[0]) == one,
    "a host that may panic",
  )

  echoed = runtime.call_with_host(ask, [one], (operation, passed) => {
    if operation != 0 { fail Denied {} }
    seen.extend(passed)
    seen.last()
  })

  confirm(echoed == one, "a host that edits and may fail")
}
