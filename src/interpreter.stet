// Runs verified bytecode. Frames are on the heap, so deep recursion doesn't use the host's stack.
import ./bytecode { Register, Value }
import ./dispatcher { Dispatcher, FunctionId }
import ./failures { Signature }
import ./hierarchy { TypeId }
import ./verifier { Routine }

// What one call from the host may use.
pub data Limits {
  // How many calls may be in progress at once. This keeps runaway recursion from filling memory.
  max_frames: Size = 100_000,
  // How many instructions may run, or none for no limit.
  max_steps: Size? = none,
} where max_frames >= 1

pub table TrapReason | message: Str {
  overflow           | "the result doesn't fit in 64 bits"
  division_by_zero   | "division by zero"
  unknown_operation  | "the host has no such operation"
  too_many_frames    | "the call would exceed max_frames"
  too_many_steps     | "the code has run for max_steps instructions"
}

// The instruction at position `at` of this version couldn't be carried out.
pub data Trap { version: Signature, at: Int, reason: TrapReason }

Trap is Shown {
  fn text(self) -> Text { "{@version.text}, instruction {@at}: {@reason.message}" }
}

// A call in progress. Its registers start at `base`, and `next` is the instruction to run next.
type Frame { routine: read Routine, base: Size, next: Size }

// A frame that's waiting for a call's result.
type Caller { frame: Frame, result: Register }

// How control leaves a frame. `enter` has the operands of a `call` instruction.
type Transfer = enter(Register, FunctionId, Register, u8) | leave(Value)

pub fn run<E>(
  routines: Dispatcher<Routine>,
  function: FunctionId,
  arguments: [Value],
  limits: Limits,
  host: fn(u32, [Value]) -> Value? fails E,
) -> Value {
  routine = routines.select_by(function, arguments, value => value.type_id)
  var frame = Frame { routine, base: 0, next: 0 }, callers = List<Caller>()
  var registers = List.filled(routine.register_count, unset)
  registers[..arguments.size].copy_from(arguments)

  var steps_left: Int = limits.max_steps else Int.max_value()
  loop {
    match frame.advance(edit registers[frame.base..], edit steps_left, host) {
      :enter(result, called, first, count) => {
        if callers.size + 1 >= limits.max_frames { fail frame.trap(:too_many_frames) }
        start = frame.base + first
        callee = routines.select_by(called, registers[start..start + count], value => value.type_id)
        base = frame.base + frame.routine.register_count
        top = base + callee.register_count
        if registers.size < top { registers.grow_to(top, unset) }
        for at in 0..Int(count) { registers[base + at] = registers[start + at] }
        callers.push(Caller { frame, result })
        frame = Frame { routine: callee, base, next: 0 }
      }
      :leave(value) => {
        caller = callers.pop() else return value
        frame = caller.frame
        registers[frame.base + caller.result] = value
      }
    }
  }
}

// Runs one frame's instructions, on its own registers, until it calls a function or returns.
inline fn Frame.advance<E>(
  edit self,
  edit slots: [Value],
  edit steps_left: Int,
  host: fn(u32, [Value]) -> Value? fails E,
) -> Transfer {
  code = @routine.code[..]
  loop {
    decreases steps_left

    instruction = code[@next]
    @next += 1
    if steps_left <= 0 { fail @trap(:too_many_steps) }
    steps_left -= 1

    match instruction {
      :load(to, value) => slots[to] = value
      :move(to, source) => slots[to] = slots[source]
      :retype(to, source, type_id) => slots[to] = Value { type_id, payload: slots[source].payload }
      :add(to, a, b) => slots[to] = @combine(slots[a], slots[b], (x, y) => x.checked_add(y))
      :subtract(to, a, b) => slots[to] = @combine(slots[a], slots[b], (x, y) => x.checked_sub(y))
      :multiply(to, a, b) => slots[to] = @combine(slots[a], slots[b], (x, y) => x.checked_mul(y))
      :divide(to, a, b) => {
        if slots[b].payload == 0 { fail @trap(:division_by_zero) }
        slots[to] = @combine(slots[a], slots[b], (x, y) => x.checked_div(y))
      }
      :jump(target) => @next = target
      :jump_if_less(a, b, target) => if slots[a].payload < slots[b].payload { @next = target }
      :jump_if_equal(a, b, target) => if slots[a].payload == slots[b].payload { @next = target }
      :call(to, called, first, count) => return :enter(to, called, first, count)
      :call_host(to, operation, first, count) => {
        value = host(operation, slots[first..][..count]) else fail @trap(:unknown_operation)
        slots[to] = value
      }
      :return_value(source) => return :leave(slots[source])
    }
  }
}

// The verifier has made sure that no code reads this.
const unset = Value { type_id: TypeId(0), payload: 0 }

inline fn Frame.combine(self, left: Value, right: Value, operation: fn(Int, Int) -> Int?) -> Value {
  payload = operation(left.payload, right.payload) else fail @trap(:overflow)
  Value { type_id: left.type_id, payload }
}

fn Frame.trap(self, reason: TrapReason) -> Trap {
  Trap { version: @routine.signature, at: @next - 1, reason }
}
