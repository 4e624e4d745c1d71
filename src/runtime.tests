const number = TypeId(0)
const even = TypeId(1)
const odd = TypeId(2)

fn numbers() -> Runtime {
  var runtime = Runtime()
  _ = runtime.add_type("Number")
  for name in ["Even", "Odd"] { _ = runtime.add_type(name, [number]) }
  runtime
}

fn value(type_id: TypeId, payload: Int) -> Value { Value { type_id, payload } }

// Adds a function with one version, which takes any numbers.
fn Runtime.define(edit self, name: Str, arity: u8, code: [Instruction]) -> FunctionId {
  function = @add_function(name, arity)
  @add_version(function, List.filled(arity, number), code)
  function
}

fn apply(instruction: Instruction, left: Int, right: Int) -> Value {
  var runtime = numbers()
  function = runtime.define("apply", 2, [instruction, :return_value(2)])
  runtime.call(function, [value(even, left), value(odd, right)])
}

expect apply(:load(2, value(odd, 9)), 0, 0) == value(odd, 9)
expect apply(:move(2, 1), 8, 3) == value(odd, 3)
expect apply(:retype(2, 1, number), 8, 3) == value(number, 3)
expect apply(:add(2, 0, 1), 8, 3) == value(even, 11)
expect apply(:subtract(2, 1, 0), 8, 3) == value(odd, -5)
expect apply(:multiply(2, 0, 1), 8, 3) == value(even, 24)
expect apply(:divide(2, 0, 1), -8, 3) == value(even, -2)

expect apply(:add(2, 0, 1), Int.max_value(), 1) fails Trap { reason: :overflow, at: 0, .. }
expect apply(:subtract(2, 0, 1), Int.min_value(), 1) fails Trap { reason: :overflow, .. }
expect apply(:multiply(2, 0, 1), 1 << 32, 1 << 31) fails Trap { reason: :overflow, .. }
expect apply(:divide(2, 0, 1), Int.min_value(), -1) fails Trap { reason: :overflow, .. }
expect apply(:divide(2, 0, 1), 1, 0) fails Trap { reason: :division_by_zero, .. }

test "a loop adds up a range" {
  var runtime = numbers()
  triangle = runtime.define("triangle", 1, [
    :load(1, value(number, 0)),
    :load(2, value(number, 1)),
    :move(3, 1),
    :jump_if_equal(0, 1, 7),
    :add(3, 3, 0),
    :subtract(0, 0, 2),
    :jump(3),
    :return_value(3),
  ])

  expect runtime.call(triangle, [value(even, 100)]).payload == 5050
}

test "a recursive call leaves its caller's registers alone" {
  var runtime = numbers()
  fibonacci = runtime.add_function("fibonacci", 1)
  runtime.add_version(
    fibonacci,
    [number],
    [
      :load(1, value(number, 1)),
      :jump_if_less(1, 0, 3),
      :return_value(0),
      :subtract(0, 0, 1),
      :call(2, fibonacci, 0, 1),
      :subtract(0, 0, 1),
      :call(0, fibonacci, 0, 1),
      :add(0, 0, 2),
      :return_value(0),
    ],
  )

  expect runtime.call(fibonacci, [value(number, 15)]).payload == 610
}

test "a call in bytecode dispatches on every argument, and sees later versions" {
  var runtime = numbers()
  mix = runtime.add_function("mix", 2)
  outer = runtime.define("outer", 3, [:call(0, mix, 1, 2), :return_value(0)])
  arguments = [value(number, 0), value(even, 4), value(odd, 7)]
  expect runtime.call(outer, arguments) fails NoVersion { .. }

  runtime.add_version(mix, [even, number], [:return_value(0)])
  expect runtime.call(outer, arguments) == value(even, 4)

  runtime.add_version(mix, [number, odd], [:return_value(1)])
  message = ("{runtime.call(outer, arguments)}") catch e { "{e}" }
  expect message == "mix(Even, Odd) is ambiguous between mix(Number, Odd) and mix(Even, Number)"

  runtime.add_version(mix, [even, odd], [:add(0, 1, 0), :return_value(0)])
  expect runtime.call(outer, arguments) == value(odd, 11)
  expect runtime.call(mix, arguments) fails WrongArity { expected: 2, given: 3, .. }
}

test "a call may have no arguments, or 255" {
  var runtime = numbers()
  seven = runtime.define("seven", 0, [:load(0, value(odd, 7)), :return_value(0)])
  outer = runtime.define("outer", 0, [:call(0, seven, 200, 0), :return_value(0)])
  expect runtime.call(outer, []) == value(odd, 7)

  last = runtime.define("last", 255, [:return_value(254)])
  wide = runtime.define("wide", 255, [:call(255, last, 0, 255), :return_value(255)])
  expect runtime.call(wide, List.filled_by(255, at => value(number, at))).payload == 254
}

test "the widest frame can pass the most arguments, however many calls it has made" {
  var runtime = numbers()
  idle = runtime.define("idle", 1, [:return_value(0)])
  last = runtime.define("last", 255, [:add(255, 254, 1), :return_value(255)])
  warm_up = List<Instruction>.filled(each(0, 99, 100, 101, 120), :call(255, idle, 0, 1))
  wide = runtime.define("wide", 255, warm_up + [:call(255, last, 0, 255), :return_value(255)])
  arguments = List.filled_by(255, at => value(number, at))
  expect runtime.call(wide, arguments).payload == 255
  expect runtime.call(wide, arguments, Limits { max_steps: 1000 }).payload == 255
}

test "one bad version keeps its whole batch out" {
  var runtime = numbers()
  function = runtime.add_function("f", 1)
  good = Version<Code> { signature: [even], body: [:return_value(0)] }
  bad = Version<Code> { signature: [odd], body: [:return_value(1)] }
  expect runtime.add_versions(function, [good, bad]) fails BadCode { flaw: :unset_register, .. }
  expect runtime.call(function, [value(even, 2)]) fails NoVersion { .. }
}

test "a signature that's too short isn't blamed on the code" {
  var runtime = numbers()
  sum = runtime.add_function("sum", 2)
  code: Code = [:add(0, 0, 1), :return_value(0)]
  expect runtime.add_version(sum, [even], code) fails WrongArity { expected: 2, given: 1, .. }
}

test "a call may use all of its limits, and no more" {
  var runtime = numbers()
  inner = runtime.define("inner", 1, [:return_value(0)])
  outer = runtime.define("outer", 1, [:call(0, inner, 0, 1), :return_value(0)])
  one = value(odd, 1)
  expect runtime.call(outer, [one], Limits { max_frames: 2, max_steps: 3 }) == one
  expect runtime.call(outer, [one], Limits { max_frames: 1 }) fails Trap {
    reason: :too_many_frames,
    at: 0,
    ..,
  }

  message = ("{runtime.call(outer, [one], Limits { max_steps: 2 })}") catch e { "{e}" }
  expect message == "outer(Number), instruction 1: the code has run for max_steps instructions"
}

test "endless recursion traps by default" {
  var runtime = numbers()
  forever = runtime.add_function("forever", 0)
  runtime.add_version(forever, [], [:call(0, forever, 0, 0), :return_value(0)])
  expect runtime.call(forever, []) fails Trap { reason: :too_many_frames, .. }
}

test "a call site in a long loop follows its arguments' types" {
  var runtime = numbers()
  (arity, position) = each((u8(1), u8(0)), (2, 0), (2, 1), (3, 0), (3, 1), (3, 2), (4, 3))
  step = runtime.add_function("step", arity)
  for (before, after, added) in [(even, odd, 1), (odd, even, 1000)] {
    signature = List.filled_by(arity, at => if at == position { before } else { number })
    runtime.add_version(step, signature, [
      :load(9, value(after, added)),
      :add(9, 9, position),
      :return_value(9),
    ])
  }

  repeat = runtime.define("repeat", arity, [
    :load(8, value(number, 150_000)),
    :call(position, step, 0, arity),
    :jump_if_less(position, 8, 1),
    :return_value(position),
  ])

  expect runtime.call(repeat, List.filled(arity, value(even, 0))) == value(even, 150_150)
}

test "more call sites than the machine remembers are told apart" {
  var runtime = numbers(), code = Code()
  for amount in 1..=400 {
    adder =
      runtime.define("add", 1, [:load(1, value(odd, amount)), :add(0, 0, 1), :return_value(0)])
    code.push(:call(0, adder, 0, 1))
  }

  outer = runtime.define("outer", 1, code + [:return_value(0)])
  expect runtime.call(outer, [value(even, 0)]) == value(even, 80_200)
}

data Denied {}

test "the host can keep state, fail, and call back in" {
  var runtime = numbers(), seen = List<Value>()
  double = runtime.define("double", 1, [:add(0, 0, 0), :return_value(0)])
  outer = runtime.define("outer", 2, [:call_host(2, 5, 1, 1), :add(0, 0, 2), :return_value(0)])
  arguments = [value(odd, 1), value(even, 10)]
  answer = runtime.call_with_host(outer, arguments, (operation, passed) => {
    seen.extend(passed)
    if operation == 5 { runtime.call(double, passed) } else { none }
  })

  expect answer == value(odd, 21) and seen == [value(even, 10)]
  expect runtime.call_with_host(outer, arguments, (_, _) => fail Denied {}) fails Denied {}
  expect runtime.call(outer, arguments) fails Trap { reason: :unknown_operation, at: 0, .. }
}
