// The types and versions that the examples share.
import multidispatch { Code, Dispatcher, FunctionId, Limits, Runtime, TypeId, Value, Version }

pub const body = TypeId(0)
pub const asteroid = TypeId(1)
pub const ship = TypeId(2)
pub const shielded = TypeId(3)
pub const cruiser = TypeId(4)
pub const number = TypeId(5)

const space_types: List<(Text, List<TypeId>)> = [
  ("Body", []),
  ("Asteroid", [body]),
  ("Ship", [body]),
  ("Shielded", [body]),
  ("Cruiser", [ship, shielded]),
  ("Number", []),
]

pub fn space_tables() -> Dispatcher<Text> {
  var tables = Dispatcher<Text>.new()
  for (name, parents) in space_types { _ = tables.add_type(name, parents) }
  tables
}

pub fn space() -> Runtime {
  var runtime = Runtime()
  for (name, parents) in space_types { _ = runtime.add_type(name, parents) }
  runtime
}

pub fn value(type_id: TypeId, payload: Int = 0) -> Value { Value { type_id, payload } }

pub fn outcome(
  runtime: Runtime,
  function: FunctionId,
  arguments: [Value],
  limits: Limits = Limits {},
) -> Text {
  answer = runtime.call(function, arguments, limits) catch e { return "{e}" }
  "{runtime.type_name(answer.type_id)} {answer.payload}"
}

pub fn returning(payload: Int) -> Code { [:load(0, value(number, payload)), :return_value(0)] }

// Returns ten times the next version's result, plus the digit.
pub fn appending(digit: Int) -> Code {
  [
    :call_next(2, 0, 2),
    :load(3, value(number, 10)),
    :multiply(2, 2, 3),
    :load(3, value(number, digit)),
    :add(2, 2, 3),
    :return_value(2),
  ]
}

pub const chain: List<Version<Code>> = [
  Version { signature: [body, body], body: returning(1) },
  Version { signature: [ship, body], body: appending(2) },
  Version { signature: [ship, asteroid], body: appending(3) },
]

pub const pass_on: Code = [:call_next(0, 0, 1), :return_value(0)]
