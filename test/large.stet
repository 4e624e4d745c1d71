// Tries the shapes that generated tests are too small for: deep, wide and long.
import multidispatch { Code, Dispatcher, Runtime, TypeId, Value, Version }
import ./helpers { confirm }

fn main() {
  deep_hierarchy()
  version_for_every_pair()
  one_by_one()
  many_arguments()
  large_ids()
  long_code()
  deep_recursion()
  long_chain()
}

// Each type is under the two before it, so there are exponentially many paths to the root.
fn deep_hierarchy() {
  var tables = Dispatcher<Int>.new(), types = List<TypeId>()
  apart = tables.add_type("Apart")
  for _ in 0..200_000 { types.push(tables.add_type("T", types.last_items(2))) }
  function = tables.add_function("f", 1)
  versions = List.filled_by(200, at => Version<Int> { signature: [types[at * 1000]], body: at })
  tables.add_versions(function, versions)
  for at, id in types {
    confirm(tables.select(function, [id]) == at / 1000, "a deep hierarchy")
  }

  confirm(tables.is_subtype(types[199_999], types[0]), "a distant ancestor")
  confirm(not tables.is_subtype(types[199_999], apart), "a type that no path reaches")
}

fn version_for_every_pair() {
  var tables = Dispatcher<Int>.new()
  types = List.filled_by(200, _ => tables.add_type("T"))
  versions = List.filled_by(200 * 200, at => {
    Version<Int> { signature: [types[at % 200], types[at / 200]], body: at }
  })

  function = tables.add_function("f", 2)
  tables.add_versions(function, versions)
  for version in versions {
    confirm(tables.select(function, version.signature) == version.body, "40,000 versions")
  }

  confirm(tables.remove_version(function, versions[0].signature) == 0, "removing one of 40,000")
  for version in versions[1..] {
    confirm(tables.select(function, version.signature) == version.body, "the other 39,999")
  }
}

// The columns and the cells have to widen on the way, while another function shares the map.
fn one_by_one() {
  var tables = Dispatcher<Int>.new(), classes = List<TypeId>(), mixed = List<TypeId>()
  root = tables.add_type("Root")
  mixin = tables.add_type("Mixin", [root])
  (function, other) = (tables.add_function("f", 2), tables.add_function("g", 1))
  tables.add_version(other, [root], 0)
  tables.add_version(other, [mixin], 1)
  for at in 0..5000 {
    classes.push(tables.add_type("Class", [root]))
    tables.add_version(function, [root, classes[at]], at)
    mixed.push(tables.add_type("Mixed", [classes[at], mixin]))
    tables.add_version(function, [mixin, mixed[at]], -at)
  }

  for at, class in classes {
    confirm(tables.select(function, [class, mixed[at]]) == at, "10,000 versions, one by one")
    confirm(tables.select(function, [mixed[0], mixed[at]]) == -at, "their mixin")
    confirm(
      tables.select(other, [class]) == 0 and tables.select(other, [mixed[at]]) == 1,
      "another function",
    )
  }
}

// Each version narrows one position, so the table has 2^20 cells and the last has 20 rivals.
fn many_arguments() {
  var tables = Dispatcher<Int>.new()
  root = tables.add_type("Root")
  leaf = tables.add_type("Leaf", [root])
  function = tables.add_function("f", 20)
  for narrow in 0..20 {
    signature = List.filled_by(20, position => if position == narrow { leaf } else { root })
    tables.add_version(function, signature, narrow)
    confirm(tables.select(function, signature) == narrow, "20 arguments")
  }

  var rival_count = 0
  _ = tables.select(function, [leaf; 20]) catch multidispatch.Ambiguous(tie) {
    rival_count = tie.rivals.size
  }

  confirm(rival_count == 20, "20 rivals")

  confirm(tables.remove_version(function, [leaf] + [root; 19]) == 0, "removing one of those")
  confirm(tables.select(function, [leaf, leaf] + [root; 18]) == 1, "the rival that's left")
}

// The code names a function and types whose ids don't fit in 16 bits, in each kind of op that can.
fn large_ids() {
  var runtime = Runtime()
  functions = List.filled_by(70_000, _ => runtime.add_function("f", 0))
  root = runtime.add_type("Root")
  values =
    List.filled_by(70_000, payload => Value { type_id: runtime.add_type("T", [root]), payload })
  [returned, passed, stored] = values.last_items(3) else panic("there are three")
  runtime.add_version(functions[69_999], [], [:load(0, returned), :return_value(0)])
  runtime.add_version(
    functions[0],
    [],
    [
      :load(2, stored),
      :call(0, functions[69_999], 0, 0),
      :jump_if_equal(0, 2, 1),  // The loop makes it keep register 2's type in the frame.
      :load(1, passed),
      :call_host(0, 0, 0, 3),
      :return_value(0),
    ],
  )

  answer = runtime.call_with_host(functions[0], [], (_, seen) => {
    Value { type_id: root, payload: Int(seen == values.last_items(3)) }
  })

  confirm(answer.payload == 1, "large ids")
}

// Every block may be skipped, so the verifier has many paths to merge.
fn long_code() {
  var runtime = Runtime(), code = Code()
  number = runtime.add_type("Number")
  for block in 0..100_000 {
    code.push(:jump_if_less(0, 1, u32(code.size + 3)))
    code.push(:move(u8(2 + block % 254), 0))
    code.push(:add(0, 0, 1))
  }

  code.push(:return_value(0))
  function = runtime.add_function("f", 2)
  runtime.add_version(function, [number, number], code)
  one = Value { type_id: number, payload: 1 }
  confirm(runtime.call(function, [one, one]).payload == 100_001, "long code")
}

// This uses every frame that the default limit allows.
fn deep_recursion() {
  var runtime = Runtime()
  number = runtime.add_type("Number")
  count = runtime.add_function("count", 1)
  one = Value { type_id: number, payload: 1 }
  code: Code = [
    :load(1, one),
    :jump_if_equal(0, 1, 5),
    :subtract(0, 0, 1),
    :call(0, count, 0, 1),
    :add(0, 0, 1),
    :return_value(0),
  ]

  runtime.add_version(count, [number], code)
  depth = Value { ..one, payload: 100_000 }
  confirm(runtime.call(count, [depth]) == depth, "deep recursion")
}

// Each version adds 1 to what the next gives. They come in a scattered order, half of them singly.
// Then the oldest code and every hundredth version after it are removed.
fn long_chain() {
  var runtime = Runtime(), types = List<TypeId>()
  for _ in 0..3000 { types.push(runtime.add_type("T", types.last_items(1))) }
  function = runtime.add_function("depth", 1)
  body: Code = [
    :jump_if_no_next(2),
    :call_next(0, 0, 1),
    :load(1, Value { type_id: types[0], payload: 1 }),
    :add(0, 0, 1),
    :return_value(0),
  ]

  versions =
    List.filled_by(3000, at => Version<Code> { signature: [types[at * 1237 % 3000]], body })
  runtime.add_versions(function, versions[..1500])
  for single in versions[1500..].chunks(1) { runtime.add_versions(function, single) }
  for at, type_id in types {
    answer = runtime.call(function, [Value { type_id, payload: 0 }])
    confirm(answer == Value { type_id, payload: at + 1 }, "a chain of 3,000 versions")
  }

  for at in 0..3000 by 100 { runtime.remove_version(function, [types[at]]) }
  for at in 1..3000 {
    answer = runtime.call(function, [Value { type_id: types[at], payload: 0 }])
    confirm(answer.payload == at - at / 100, "a chain with gaps")
  }
}
