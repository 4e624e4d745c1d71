// Examples at the edges of the rules: no types, repeated names and parents, copies and nested
// calls.
import multidispatch { Code, FunctionId, Limits, Runtime, Version }
import ./space { asteroid, body, outcome, pass_on, shielded, ship, value }

const f = FunctionId(0)
const echo: Code = [:return_value(0)]
const doubling: Code = [:add(0, 0, 0), :return_value(0)]

// It has Body, the three types that are directly under it, and f of one argument.
fn small_space(take runtime: Runtime = Runtime()) -> Runtime {
  _ = runtime.add_type("Body")
  for name in ["Asteroid", "Ship", "Shielded"] { _ = runtime.add_type(name, [body]) }
  _ = runtime.add_function("f", 1)
  runtime
}

fn with_doubling_ships(take runtime: Runtime = Runtime()) -> Runtime {
  var grown = small_space(runtime)
  grown.add_version(f, [body], echo)
  grown.add_version(f, [ship], doubling)
  grown
}

test "a function may come before any type" {
  var runtime = Runtime()
  _ = runtime.add_function("f", 2)
  expect runtime.group_counts(f) == [0, 0]

  _ = runtime.add_type("Body")
  bodies = [value(body, 8), value(body, 8)]
  expect runtime.group_counts(f) == [1, 1]
  expect outcome(runtime, f, bodies) == "no version applies to f(Body, Body)"

  runtime.add_version(f, [body, body], echo)
  _ = runtime.add_type("Rock")
  expect runtime.group_counts(f) == [2, 2]
  expect outcome(runtime, f, bodies) == "Body 8"

  runtime.remove_version(f, [body, body])
  expect runtime.group_counts(f) == [1, 1]
}

test "a type's parents may repeat, or be each other's ancestors" {
  var runtime = with_doubling_ships()
  twin = runtime.add_type("Twin", [ship, ship])
  scout = runtime.add_type("Scout", [body, ship])
  expect runtime.group_counts(f) == [2]
  expect outcome(runtime, f, [value(twin, 8)]) == "Twin 16"
  expect outcome(runtime, f, [value(scout, 8)]) == "Scout 16"
}

test "a batch is refused for its arity, then its code, then a repeat, and then its size" {
  var runtime = with_doubling_ships(Runtime(max_cells: 2))
  batch: List<Version<Code>> = [
    Version { signature: [asteroid], body: echo },
    Version { signature: [ship], body: echo },
    Version { signature: [shielded], body: [:return_value(1)] },
    Version { signature: [ship, ship], body: echo },
  ]

  for (count, expected) in [
    (4, "f takes 1 argument, not 2"),
    (3, "f(Shielded), instruction 0: a register may be read before it's set"),
    (2, "f(Ship) can't be defined twice"),
    (1, "the table of f would exceed max_cells, which is 2"),
    (0, "accepted"),
  ] {
    var verdict = "accepted"
    runtime.add_versions(f, batch[..count]) catch e { verdict = "{e}" }
    expect verdict == expected and runtime.group_counts(f) == [2]
  }
}

test "types that have the same name are still different types" {
  var runtime = small_space()
  (first, second) = (runtime.add_type("Probe", [body]), runtime.add_type("Probe", [body]))
  runtime.add_version(f, [first], echo)
  expect outcome(runtime, f, [value(first, 8)]) == "Probe 8"
  expect outcome(runtime, f, [value(second, 8)]) == "no version applies to f(Probe)"

  runtime.add_version(f, [second], doubling)
  expect outcome(runtime, f, [value(second, 8)]) == "Probe 16"

  pair = runtime.add_type("Pair", [first, second])
  expect runtime.group_counts(f) == [4]
  expect outcome(runtime, f, [value(pair, 8)])
    == "f(Pair) is ambiguous between f(Probe) and f(Probe)"
}

test "a runtime and its copy each lose only their own versions" {
  var original = with_doubling_ships()
  var copied = copy original
  copied.remove_version(f, [ship])
  original.remove_version(f, [body])
  expect outcome(copied, f, [value(ship, 8)]) == "Ship 8"
  expect outcome(copied, f, [value(asteroid, 8)]) == "Asteroid 8"
  expect outcome(original, f, [value(ship, 8)]) == "Ship 16"
  expect outcome(original, f, [value(asteroid, 8)]) == "no version applies to f(Asteroid)"
}

test "a call that a host operation makes has limits of its own" {
  var runtime = small_space()
  runtime.add_version(f, [body], [:add(0, 0, 0), :add(0, 0, 0), :add(0, 0, 0), :return_value(0)])
  g = runtime.add_function("g", 1)
  runtime.add_version(g, [body], [:call_host(0, 0, 0, 1), :return_value(0)])
  expect through_host(runtime, g, Limits { max_frames: 1, max_steps: 2 }) == "Ship 8"
  expect through_host(runtime, g, Limits { max_frames: 1, max_steps: 1 })
    == "g(Body), instruction 1: the code has run for max_steps instructions"
}

// The argument is Ship 1, and the host answers by calling f.
fn through_host(runtime: Runtime, function: FunctionId, limits: Limits) -> Text {
  answer = runtime.call_with_host(function, [value(ship, 1)], limits, (_, passed) => {
    runtime.call(f, passed) catch e { panic("the host's call failed: {e}") }
  }) catch e {
    return "{e}"
  }

  "{runtime.type_name(answer.type_id)} {answer.payload}"
}

test "a trap in the next version names that version, and later calls still work" {
  var runtime = small_space()
  runtime.add_version(f, [body], [:divide(0, 0, 0), :return_value(0)])
  runtime.add_version(f, [ship], pass_on)
  expect outcome(runtime, f, [value(ship, 0)]) == "f(Body), instruction 0: division by zero"
  expect outcome(runtime, f, [value(ship, 8)]) == "Ship 1"
}

test "a type with no parent can be named and mixed in, and another can come after a removal" {
  var runtime = small_space()
  tag = runtime.add_type("Tag")
  runtime.add_version(f, [tag], echo)
  runtime.add_version(f, [ship], echo)
  tagged = runtime.add_type("Tagged", [tag, ship])
  expect runtime.group_counts(f) == [4]
  expect outcome(runtime, f, [value(tagged, 8)])
    == "f(Tagged) is ambiguous between f(Ship) and f(Tag)"

  runtime.remove_version(f, [ship])
  expect runtime.group_counts(f) == [2]
  expect outcome(runtime, f, [value(tagged, 8)]) == "Tagged 8"

  rock = runtime.add_type("Rock")
  expect runtime.group_counts(f) == [2]
  expect outcome(runtime, f, [value(rock, 8)]) == "no version applies to f(Rock)"
}
