// Checks that types with no parent, and the types that mix those in, load about as quickly as they
// would under a root.
import multidispatch { FunctionId, Runtime, TypeId }
import random
import ./helpers { confirm, confirm_bound, confirm_call, echo, time_of }

fn main() {
  confirm_bound("records", 3, () => (records(has_root: false), records(has_root: true)))
  confirm_bound("a mixin", 3, () => (mixin_users(has_root: false), mixin_users(has_root: true)))
  for seed, order in Order.all {
    for has_users in [false, true] {
      shape = Shape { order, has_users, seed: u32(seed) }
      confirm_bound("{shape}", 3, () => (shape.load(has_root: false), shape.load(has_root: true)))
    }
  }
}

fn records(has_root: Bool) -> Duration {
  var runtime = Runtime()
  parents = List.filled(Int(has_root), runtime.add_type("Root"))
  time = time_of(() => {
    for number in 1..=5000 {
      record = runtime.add_type("R{number}", parents)
      for name in ["get", "set", "has"] {
        runtime.add_version(runtime.add_function(name, 1), [record], echo)
      }
    }
  })

  for at in 0..15_000 {
    confirm(runtime.group_counts(FunctionId(at)) == [2], "an accessor")
  }

  confirm_call(runtime, FunctionId(0), [TypeId(1)], "R1 8")
  confirm_call(runtime, FunctionId(0), [TypeId(2)], "no version applies to get(R2)")
  time
}

fn mixin_users(has_root: Bool) -> Duration {
  var runtime = Runtime()
  root = runtime.add_type("Root")
  mixin = runtime.add_type("Mixin", List.filled(Int(has_root), root))
  functions = List.filled_by(10_000, _ => runtime.add_function("g", 2))
  for function in functions { runtime.add_version(function, [root, root], echo) }
  time = time_of(() => {
    for number in 1..=10_000 { _ = runtime.add_type("T{number}", [root, mixin]) }
  })

  confirm_call(runtime, functions[0], [TypeId(2), TypeId(3)], "T1 8")
  if not has_root {
    confirm(functions.all(function => runtime.group_counts(function) == [2, 2]), "a mixin")
    confirm_call(runtime, functions[0], [mixin, root], "no version applies to g(Mixin, Root)")
  }

  time
}

type Order = types_first | functions_first | mixed

// A drawn program. Its loose types have no parent, or else Root. A user is under a class and one or
// two loose types, in any order. Each function has a version, for Root or for a loose type.
data Shape { order: Order, has_users: Bool, seed: u32 }

fn Shape.load(self, has_root: Bool) -> Duration {
  var runtime = Runtime(), rng = random.new(@seed)
  var are_types = List.filled_by(6000, at => (at < 3000) == (@order is :types_first))
  if @order is :mixed { rng.shuffle(edit are_types) }

  root = runtime.add_type("Root")
  tops = List.filled(Int(has_root), root)
  var classes: List<TypeId> = [root], loose: List<TypeId> = [runtime.add_type("Loose", tops)]
  time_of(() => {
    for is_type in are_types {
      if not is_type {
        signature = List.filled_by(rng.between(1, 3), _ => {
          if rng.chance(0.9) { root } else { loose[rng.below(loose.size)] }
        })

        runtime.add_version(runtime.add_function("f", u8(signature.size)), signature, echo)
      } else if @has_users and rng.chance(0.9) {
        var parents = List.filled_by(rng.between(1, 2), _ => loose[rng.below(loose.size)])
        parents.insert(rng.below(parents.size + 1), classes[rng.below(classes.size)])
        classes.push(runtime.add_type("User", parents))
      } else {
        loose.push(runtime.add_type("Loose", tops))
      }
    }
  })
}
