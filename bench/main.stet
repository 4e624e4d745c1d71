// Times definitions and calls, at sizes beyond those of a large program.
import multidispatch { Dispatcher, FunctionId, Runtime, TypeId, Value, Version }
import random { Rng }

const type_count = 10_000

fn main() {
  for (arity, version_count) in [(1, 5000), (2, 30), (2, 1000), (3, 30)] {
    time_tables(u8(arity), version_count)
  }

  time_bytecode()
}

fn time_tables(arity: u8, version_count: Int) {
  var rng = random.new(1), tables = Dispatcher<Int>.new()
  var types: List<TypeId> = [tables.add_type("Root")]
  add_types(edit tables, edit types, edit rng, type_count - 1)
  function = tables.add_function("f", arity)

  // Most versions name a type near the root, which has many subtypes.
  var signatures = Set.of([List.filled(arity, types[0])])
  while signatures.size < version_count {
    signatures.add(List.filled_by(arity, _ => types[rng.below(2 * version_count)]))
  }

  versions =
    List.filled_by(version_count, at => Version<Int> { signature: signatures.key_at(at), body: at })
  var piecemeal = copy tables
  together = elapsed(() => tables.add_versions(function, versions))
  singly = elapsed(() => {
    for version in versions {
      piecemeal.add_version(function, version.signature, version.body)
    }
  })

  Console.print("{version_count} versions, with {tables.group_counts(function)} groups")
  Console.print("  adding them: {together} together, or {singly} one by one")
  time_choices(tables, function, types, edit rng)
  later = elapsed(() => add_types(edit tables, edit types, edit rng, 1000))
  Console.print("  adding 1,000 more types: {later}")
}

// One type in ten has a second parent.
fn add_types(edit tables: Dispatcher<Int>, edit types: List<TypeId>, edit rng: Rng, count: Int) {
  for _ in 0..count {
    parents = List.filled_by(if rng.chance(0.1) { 2 } else { 1 }, _ => types[rng.below(types.size)])
    types.push(tables.add_type("T{types.size}", parents))
  }
}

fn time_choices(tables: Dispatcher<Int>, function: FunctionId, types: [TypeId], edit rng: Rng) {
  call_count = 4096
  rounds = 5000
  arity = Int(tables.arity(function))
  var calls = List<TypeId>(), total = 0
  while calls.size < call_count * arity {
    call = List.filled_by(arity, _ => types[rng.below(types.size)])
    _ = tables.select(function, call) catch _ { continue }
    calls.extend(call)
  }

  time = elapsed(() => {
    for _ in 0..rounds {
      for at in 0..call_count { total += tables.select(function, calls.chunk(at, arity)) }
    }
  })

  Console.print("  a choice: {nanoseconds(time, rounds * call_count)} (checksum {total})")
}

fn time_bytecode() {
  var runtime = Runtime()
  number = runtime.add_type("Number")
  plus = runtime.add_function("plus", 2)
  runtime.add_version(plus, [number, number], [:add(0, 0, 1), :return_value(0)])
  fibonacci = runtime.add_function("fibonacci", 1)
  one = Value { type_id: number, payload: 1 }
  runtime.add_version(
    fibonacci,
    [number],
    [
      :load(3, one),
      :jump_if_less(3, 0, 3),
      :return_value(3),
      :subtract(0, 0, 3),
      :call(1, fibonacci, 0, 1),
      :subtract(0, 0, 3),
      :call(2, fibonacci, 0, 1),
      :call(0, plus, 1, 2),
      :return_value(0),
    ],
  )

  // Each leaf of the recursion returns 1, so the answer also tells how many calls there were.
  var answer = one
  time = elapsed(() => {
    answer = runtime.call(fibonacci, [Value { ..one, payload: 34 }])
  })

  Console.print("a bytecode call and its body: {nanoseconds(time, 3 * answer.payload - 2)}")

  var total = one
  outside = elapsed(() => {
    for _ in 1..10_000_000 { total = runtime.call(plus, [total, one]) }
  })

  Console.print("a call from the host: {nanoseconds(outside, total.payload)}")
}

fn elapsed<E>(work: fn() fails E) -> Duration fails E {
  start = Clock.monotonic()
  work()
  Clock.monotonic() - start
}

fn nanoseconds(time: Duration, count: Int) -> Text {
  "{(time.float_seconds() * 1e9 / F64(count)).to_fixed(1)} ns"
}
