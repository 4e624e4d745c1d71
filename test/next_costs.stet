// Checks that call_next, call_as and jump_if_no_next each cost a few ordinary calls at most. The
// function has many versions, the hierarchy is deep, and more is defined after the code is added.
import multidispatch { Code, FunctionId, Instruction, Runtime, TypeId, Value, Version }
import ./helpers { confirm, confirm_within, echo, fastest_times, time_of }

const pass_count = 20_000
const function = FunctionId(0)
const root = TypeId(0)

// The running version's type. No version applies to one of its two parents, which makes a search
// for the next version slow.
const own = TypeId(2)

fn main() {
  for arity in [u8(1), 2, 4] {
    instructions: Code = [
      :call(10, function, 11, arity),
      :call_next(10, 0, arity),
      :call_as(10, function, 0, List.filled(arity, root)),
      :jump_if_no_next(0),
    ]

    loops = instructions.map(instruction => Loop(instruction, arity))
    times = fastest_times(100, () => loops.map(looping => looping.time()))
    for at, time in times { confirm_within("{instructions[at]}", 6, time, times[0]) }
  }
}

type Loop { runtime: Runtime, arguments: List<Value> }

fn Loop.new(instruction: Instruction, arity: u8) -> Loop {
  var runtime = Runtime()
  var line = List.filled_by(2, _ => runtime.add_type("Root"))
  for _ in 0..500 { line.push(runtime.add_type("T", line.last_items(2))) }
  _ = runtime.add_function("f", arity)
  runtime.add_version(function, List.filled(arity, own), repeating(instruction))

  others = List.filled_by(10_000, _ => {
    signature = [runtime.add_type("Other", [root])] + List.filled(arity - 1, root)
    Version<Code> { signature, body: echo }
  })

  runtime.add_versions(function, others)
  runtime.add_version(function, List.filled(arity, root), echo)
  late = runtime.add_type("Late", line.last_items(2))
  Loop { runtime, arguments: List.filled(arity, Value { type_id: late, payload: 0 }) }
}

// Registers 11 to 14 have the root's type.
fn repeating(instruction: Instruction) -> Code {
  [
    :load(11, Value { type_id: root, payload: 0 }),
    :load(12, Value { type_id: root, payload: 1 }),
    :load(13, Value { type_id: root, payload: pass_count }),
    :move(14, 11),
    instruction,
    :add(11, 11, 12),
    :jump_if_less(11, 13, 4),
    :return_value(11),
  ]
}

fn Loop.time(self) -> Duration {
  time_of(() => confirm(@runtime.call(function, @arguments).payload == pass_count, "the loop"))
}
