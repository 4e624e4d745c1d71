// Checks that types with no parent, and the types that mix those in, load about as quickly as they
// would under a root.
import multidispatch { FunctionId, Runtime, TypeId }
import ./timing { confirm, confirm_bound, confirm_call, echo, time_of }

fn main() {
  confirm_bound("records", 3, () => (records(has_root: false), records(has_root: true)))
  confirm_bound("a mixin", 3, () => (mixin_users(has_root: false), mixin_users(has_root: true)))
}

fn records(has_root: Bool) -> Duration {
  var runtime = Runtime()
  parents = List.filled(Int(has_root), runtime.add_type("Root"))
  time = time_of(() => {
    for number in 1..=5000 {
      record = runtime.add_type("R{number}", parents)
      for name in ["get", "set", "has"] {
        runtime.add_version(runtime.add_function(name, 1), [record], echo)
      }
    }
  })

  for at in 0..15_000 {
    confirm(runtime.group_counts(FunctionId(at)) == [2], "an accessor")
  }

  confirm_call(runtime, FunctionId(0), [TypeId(1)], "R1 8")
  confirm_call(runtime, FunctionId(0), [TypeId(2)], "no version applies to get(R2)")
  time
}

fn mixin_users(has_root: Bool) -> Duration {
  var runtime = Runtime()
  root = runtime.add_type("Root")
  mixin = runtime.add_type("Mixin", List.filled(Int(has_root), root))
  functions = List.filled_by(10_000, _ => runtime.add_function("g", 2))
  for function in functions { runtime.add_version(function, [root, root], echo) }
  time = time_of(() => {
    for number in 1..=10_000 { _ = runtime.add_type("T{number}", [root, mixin]) }
  })

  confirm_call(runtime, functions[0], [TypeId(2), TypeId(3)], "T1 8")
  if not has_root {
    confirm(functions.all(function => runtime.group_counts(function) == [2, 2]), "a mixin")
    confirm_call(runtime, functions[0], [mixin, root], "no version applies to g(Mixin, Root)")
  }

  time
}
