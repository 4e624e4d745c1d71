// Runs verified bytecode. Frames are on the heap, so deep recursion doesn't use the host's stack.
import ./bytecode { Register, Value }
import ./dispatcher { Dispatcher, FunctionId }
import ./failures { Signature }
import ./hierarchy { TypeId }
import ./verifier { Routine }

// What one call from the host may use.
pub data Limits {
  // How many calls may be in progress at once. This keeps runaway recursion from filling memory.
  max_frames: Size = 100_000,
  // How many instructions may run, or none for no limit.
  max_steps: Size? = none,
} where max_frames >= 1

pub table TrapReason | message: Str {
  overflow           | "the result doesn't fit in 64 bits"
  division_by_zero   | "division by zero"
  unknown_operation  | "the host has no such operation"
  too_many_frames    | "the call would exceed max_frames"
  too_many_steps     | "the code has run for max_steps instructions"
}

// The instruction at position `at` of this version couldn't be carried out.
pub data Trap { version: Signature, at: Int, reason: TrapReason }

Trap is Shown {
  fn text(self) -> Text { "{@version.text}, instruction {@at}: {@reason.message}" }
}

// A call in progress. Its registers start at `base`, and `next` is the instruction to run next.
type Frame { routine: read Routine, base: Size, next: Size }

// A frame that's waiting for a call's result.
type Caller { frame: Frame, result: Register }

pub fn run<E>(
  routines: Dispatcher<Routine>,
  function: FunctionId,
  arguments: [Value],
  limits: Limits,
  host: fn(u32, [Value]) -> Value? fails E,
) -> Value {
  routine = routines.select_by(function, arguments, value => value.type_id)
  var frame = Frame { routine, base: 0, next: 0 }, callers = List<Caller>()
  var registers = List.filled(routine.register_count, unset)
  registers[..arguments.size].copy_from(arguments)

  var steps_left: Int = limits.max_steps else Int.max_value()
  loop {
    decreases steps_left

    base = frame.base
    instruction = frame.routine.code[frame.next]
    frame.next += 1
    if steps_left <= 0 { fail frame.trap(:too_many_steps) }
    steps_left -= 1

    match instruction {
      :load(to, value) => registers[base + to] = value
      :move(to, source) => registers[base + to] = registers[base + source]
      :retype(to, source, type_id) => registers[base + to] = Value {
        type_id,
        payload: registers[base + source].payload,
      }
      :add(to, a, b) => registers[base + to] =
        frame.combine(registers[base + a], registers[base + b], (x, y) => x.checked_add(y))
      :subtract(to, a, b) => registers[base + to] =
        frame.combine(registers[base + a], registers[base + b], (x, y) => x.checked_sub(y))
      :multiply(to, a, b) => registers[base + to] =
        frame.combine(registers[base + a], registers[base + b], (x, y) => x.checked_mul(y))
      :divide(to, a, b) => {
        if registers[base + b].payload == 0 { fail frame.trap(:division_by_zero) }
        registers[base + to] =
          frame.combine(registers[base + a], registers[base + b], (x, y) => x.checked_div(y))
      }
      :jump(target) => frame.next = target
      :jump_if_less(a, b, target) => if registers[base + a].payload < registers[base + b].payload {
        frame.next = target
      }
      :jump_if_equal(a, b, target) => if registers[base + a].payload
          == registers[base + b].payload {
        frame.next = target
      }
      :call(result, called, first, count) => {
        if callers.size + 1 >= limits.max_frames { fail frame.trap(:too_many_frames) }
        start = base + first
        callee = routines.select_by(called, registers[start..start + count], value => value.type_id)
        callers.push(Caller { frame, result })
        frame = Frame { routine: callee, base: base + frame.routine.register_count, next: 0 }
        registers.grow_to(frame.base + callee.register_count, unset)
        for at in 0..Int(count) { registers[frame.base + at] = registers[start + at] }
      }
      :call_host(to, operation, first, count) => {
        start = base + first
        value =
          host(operation, registers[start..start + count]) else fail frame.trap(:unknown_operation)
        registers[base + to] = value
      }
      :return_value(source) => {
        value = registers[base + source]
        caller = callers.pop() else return value
        frame = caller.frame
        registers[frame.base + caller.result] = value
      }
    }
  }
}

// The verifier has made sure that no code reads this.
const unset = Value { type_id: TypeId(0), payload: 0 }

inline fn Frame.combine(self, left: Value, right: Value, operation: fn(Int, Int) -> Int?) -> Value {
  payload = operation(left.payload, right.payload) else fail @trap(:overflow)
  Value { type_id: left.type_id, payload }
}

fn Frame.trap(self, reason: TrapReason) -> Trap {
  Trap { version: @routine.signature, at: @next - 1, reason }
}
