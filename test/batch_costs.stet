// Checks that loading in batches of any size takes at most three times as long as one by one, and
// gives the same groups and choices. A large batch still has to be as quick as a rebuild.
import multidispatch { CellLimit, Code, FunctionId, Runtime, TypeId, Value, Version }
import random { Rng }
import ./helpers { confirm, confirm_bound, confirm_call, echo, outcome, time_of }

const f = FunctionId(0)
const root = TypeId(0)

fn main() {
  for size in [10, 2] {
    confirm_bound("kinds in batches of {size}", 3, () => (load_kinds(size), load_kinds(1)))
  }

  modules()
  for arity in 1..=4 { large_batch(u8(arity)) }
  for seed in 0..12 { drawn_function(u32(seed)) }
}

// The table ends one cell short of its limit.
fn load_kinds(batch_size: Size) -> Duration {
  var runtime = Runtime(max_cells: 10_002)
  _ = runtime.add_type("Root")
  _ = runtime.add_function("f", 1)
  time = time_of(() => {
    for first in 1..=10_000 by 10 {
      versions = List.filled_by(10, at => Version<Code> {
        signature: [runtime.add_type("K{first + at}", [root])],
        body: [:load(0, Value { type_id: root, payload: first + at }), :return_value(0)],
      })

      for batch in versions.chunks(batch_size) { runtime.add_versions(f, batch) }
    }
  })

  confirm_call(runtime, f, [TypeId(7)], "Root 7")
  confirm_call(runtime, f, [root], "no version applies to f(Root)")
  refuse_batches(edit runtime)
  time
}

fn refuse_batches(edit runtime: Runtime) {
  (x, y) = (runtime.add_type("X", [root]), runtime.add_type("Y", [root]))
  confirm(
    try_batch(edit runtime, [x, y]) == "the table of f would exceed max_cells, which is 10002",
    "a batch that's too large",
  )
  confirm(try_batch(edit runtime, [x, TypeId(7)]) == "f(K7) can't be defined twice", "a repeat")
  confirm(runtime.group_counts(f) == [10_001], "the kinds' groups")
  confirm_call(runtime, f, [x], "no version applies to f(X)")

  runtime.add_version(f, [x], echo)
  confirm(runtime.group_counts(f) == [10_002], "a full table")
  confirm_call(runtime, f, [x], "X 8")
}

fn try_batch(edit runtime: Runtime, types: [TypeId]) -> Text {
  versions = types.map(id => Version<Code> { signature: [id], body: echo })
  runtime.add_versions(f, versions) catch e { return "{e}" }
  "added"
}

fn numbered(signature: [TypeId], payload: Int) -> Version<Code> {
  Version { signature, body: [:load(0, Value { type_id: root, payload }), :return_value(0)] }
}

fn confirm_same(a: Runtime, b: Runtime, function: FunctionId, type_count: Int, call_count: Int) {
  var rng = random.new(u32(function))
  counts = a.group_counts(function)
  confirm(counts == b.group_counts(function), "the groups")
  for _ in 0..call_count {
    call = counts.map(_ => TypeId(rng.below(type_count)))
    confirm(outcome(a, function, call) == outcome(b, function, call), "a call")
  }
}

// It has each new class's parents.
type Module { classes: List<List<TypeId>>, versions: Map<FunctionId, List<Version<Code>>> }

const mixin_count = 40
const first_class = 1 + mixin_count

fn arity_of(function: Int) -> u8 { u8(1 + function % 3) }

fn drawn_module(edit rng: Rng, first: Int) -> Module {
  classes = List.filled_by(50, at => {
    older = rng.between(mixin_count, first + at - 1)
    [if older < first_class { root } else { TypeId(older) }]
      + List.filled(Int(rng.below(7) == 0), TypeId(rng.between(1, mixin_count)))
  })

  var versions = Map<FunctionId, List<Version<Code>>>()
  for number in 0..130 {
    function = if rng.chance(0.28) {
      [0, 0, 1, 1, 3, 4, 6, 7][rng.below(8)]
    } else {
      rng.below(2000)
    }

    var signature = List.filled_by(arity_of(function), _ => {
      TypeId(rng.below([1, first_class, min(first, 140)][rng.below(3)]))
    })

    signature[rng.below(signature.size)] = TypeId(first + rng.below(50))
    edit batch = versions.get_or_insert(FunctionId(function), [])
    if batch.all(other => other.signature != signature) {
      batch.push(numbered(signature, 130 * first + number))
    }
  }

  Module { classes, versions }
}

fn load_modules(edit runtime: Runtime, program: [Module], batch_size: Size) {
  _ = runtime.add_type("Root")
  for _ in 0..mixin_count { _ = runtime.add_type("Mixin", [root]) }
  for at in 0..2000 {
    function = runtime.add_function("f", arity_of(at))
    runtime.add_version(function, List.filled(arity_of(at), root), echo)
  }

  for each in program {
    for parents in each.classes { _ = runtime.add_type("Class", parents) }
    for function, versions in each.versions {
      for batch in versions.chunks(batch_size) { runtime.add_versions(function, batch) }
    }
  }
}

fn modules() {
  var rng = random.new(1)
  program = List.filled_by(100, at => drawn_module(edit rng, first_class + 50 * at))
  confirm_bound("modules", 3, () => {
    var batched = Runtime(), single = Runtime()
    time = time_of(() => load_modules(edit batched, program, 130))
    yardstick = time_of(() => load_modules(edit single, program, 1))
    for at in 0..2000 {
      confirm_same(batched, single, FunctionId(at), first_class + 5000, 50)
    }

    (time, yardstick)
  })
}

// The hierarchy is flat, a tree, a tree with mixed parents, or deep. The versions come in a drawn
// order, or from the top down, and the limit may leave no room to spare.
fn drawn_function(seed: u32) {
  var rng = random.new(seed), drawn = Set.of([List.filled(arity_of(seed), root)])
  arity = arity_of(seed)
  type_count = [8000, 1500, 150][arity - 1]
  hierarchy = List.filled_by(type_count, id => {
    count = if id == 0 { 0 } else { 1 + Int(seed % 4 == 2 and rng.chance(0.1)) }
    List.filled_by(count, _ => match seed % 4 {
      0 => root
      3 => TypeId(max(0, id - 1 - rng.below(type_count / 10)))
      else => TypeId(rng.below(id))
    })
  })

  for _ in 0..type_count {
    drawn.add(List.filled_by(arity, _ => TypeId(rng.below(type_count))))
  }

  signatures = if rng.chance(0.5) { drawn.keys() } else { drawn.keys().sorted() }
  versions = List.filled_by(signatures.size, at => numbered(signatures[at], at))

  var whole = with_types(hierarchy, arity, 1 << 32), cell_count = 1
  whole.add_versions(f, versions)
  for count in whole.group_counts(f) { cell_count *= count }
  blank = with_types(hierarchy, arity, if rng.chance(0.5) { cell_count } else { 1 << 32 })
  for size in [2, rng.between(3, 20), rng.between(20, 200), versions.size / 3, versions.size] {
    confirm_bound("drawn function {seed}, in batches of {size}", 3, () => {
      var batched = copy blank, single = copy blank
      time = time_of(() => {
        for batch in versions.chunks(size) { batched.add_versions(f, batch) }
      })

      confirm_same(batched, whole, f, type_count, 1000)
      (
        time,
        time_of(() => {
          for one in versions.chunks(1) { single.add_versions(f, one) }
        }),
      )
    })
  }
}

// A function's first batch is always a rebuild.
fn large_batch(arity: u8) {
  blank = with_types(List.filled_by(10_000, id => List.filled(min(id, 1), root)), arity, 1 << 32)
  versions =
    List.filled_by(9999, at => numbered([TypeId(at + 1)] + List.filled(arity - 1, root), at))
  confirm_bound("a large batch with {arity} arguments", 2, () => {
    var begun = copy blank, fresh = copy blank
    begun.add_version(f, List.filled(arity, if arity == 1 { root } else { TypeId(1) }), echo)
    (time_of(() => begun.add_versions(f, versions)), time_of(() => fresh.add_versions(f, versions)))
  })
}

fn with_types(hierarchy: [List<TypeId>], arity: u8, max_cells: CellLimit) -> Runtime {
  var runtime = Runtime(max_cells)
  for id, parents in hierarchy { _ = runtime.add_type("T{id}", parents) }
  _ = runtime.add_function("f", arity)
  runtime
}
