// What the scripts share: taking times, comparing them, and confirming answers.
import multidispatch { Code, FunctionId, Runtime, TypeId, Value }

pub const echo: Code = [:return_value(0)]

pub fn time_of<E>(action: fn() fails E) -> Duration fails E {
  start = Clock.monotonic()
  action()
  Clock.monotonic() - start
}

// Runs `times` this often, and returns the fastest time of each job that it does. A busy machine
// slows some of the runs, and not the fastest.
pub fn fastest_times<E>(run_count: Int, times: fn() -> List<Duration> fails E) -> List<Duration>
    fails E {
  var fastest = times()
  for _ in 1..run_count {
    for job, time in times() { fastest[job] = min(fastest[job], time) }
  }

  fastest
}

// `times` does the same job in two ways, and the first may take `factor` times as long as the
// second. It's for jobs that are too long to repeat often, so it stops once their fastest runs
// pass.
pub fn confirm_bound<E>(what: Str, factor: Int, times: fn() -> (Duration, Duration) fails E)
    fails E {
  var time = 1h, yardstick = 1h
  start = Clock.monotonic()
  while Clock.monotonic() - start < 20s {
    (first, second) = times()
    (time, yardstick) = (min(time, first), min(yardstick, second))
    if time <= yardstick * factor { break }
  }

  confirm_within(what, factor, time, yardstick)
}

pub fn confirm_within(what: Str, factor: Int, time: Duration, yardstick: Duration) {
  Log.line("{what}: {time}, against {yardstick}")
  if time > yardstick * factor { panic("{what} took over {factor} times as long") }
}

pub fn confirm(holds: Bool, what: Str) {
  if not holds { panic("wrong answer for {what}") }
}

// The first argument's payload is 8, and the others' are 0.
pub fn outcome(runtime: Runtime, function: FunctionId, types: [TypeId]) -> Text {
  arguments =
    List.filled_by(types.size, at => Value { type_id: types[at], payload: 8 * Int(at == 0) })
  answer = runtime.call(function, arguments) catch e { return "{e}" }
  "{runtime.type_name(answer.type_id)} {answer.payload}"
}

pub fn confirm_call(runtime: Runtime, function: FunctionId, types: [TypeId], expected: Str) {
  seen = outcome(runtime, function, types)
  if seen != expected { panic("a call gave {seen}, and not {expected}") }
}
