// Checks that a removal costs about as much as adding its function's versions in one batch, whether
// or not they ask for their next version, and however much other functions have.
import multidispatch { Code, Runtime, Version }

fn main() {
  try_removals(10_000, [:return_value(0)])
  try_removals(10_000, [:jump_if_no_next(2), :call_next(0, 0, 1), :return_value(0)])
  try_removals(10, [:return_value(0)])
}

fn try_removals(version_count: Int, body: Code) {
  var runtime = Runtime()
  root = runtime.add_type("Root")
  named = List.filled_by(version_count, _ => runtime.add_type("T", [root]))
  versions = ([root] + named).map(id => Version<Code> { signature: [id], body })
  for _ in 0..20_000 {
    runtime.add_version(runtime.add_function("other", 0), [], idle)
  }

  // A busy machine slows some of the runs, and not the fastest.
  var batch = 1h, removal = 1h
  for _ in 0..10 {
    function = runtime.add_function("f", 1)
    batch = min(batch, time_of(() => runtime.add_versions(function, versions)))
    removal = min(removal, time_of(() => runtime.remove_version(function, [root])))
  }

  if removal > batch * 2 { panic("a removal took {removal}, and a batch {batch}") }
}

const idle: Code = [:jump(0)]

fn time_of<E>(action: fn() fails E) -> Duration fails E {
  start = Clock.monotonic()
  action()
  Clock.monotonic() - start
}
