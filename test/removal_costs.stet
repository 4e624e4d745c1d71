// Checks that a removal costs about as much as adding its function's versions in one batch, whether
// or not they ask for their next version, and however much other functions have.
import multidispatch { Code, Runtime, Version }
import ./helpers { confirm_within, echo, fastest_times, time_of }

const idle: Code = [:jump(0)]

fn main() {
  try_removals(10_000, echo)
  try_removals(10_000, [:jump_if_no_next(2), :call_next(0, 0, 1), :return_value(0)])
  try_removals(10, echo)
}

fn try_removals(version_count: Int, body: Code) {
  var runtime = Runtime()
  root = runtime.add_type("Root")
  named = List.filled_by(version_count, _ => runtime.add_type("T", [root]))
  versions = ([root] + named).map(id => Version<Code> { signature: [id], body })
  for _ in 0..20_000 {
    runtime.add_version(runtime.add_function("other", 0), [], idle)
  }

  times = fastest_times(10, () => {
    function = runtime.add_function("f", 1)
    batch = time_of(() => runtime.add_versions(function, versions))
    removal = time_of(() => runtime.remove_version(function, [root]))
    [removal, batch]
  })

  confirm_within("a removal among {version_count} versions", 2, times[0], times[1])
}
