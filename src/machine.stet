// The loop that runs compiled ops. It never allocates or fails. It pauses instead, at the op that
// it can't carry out, and leaves the rest to the interpreter.
import hint
import ./bytecode { Register, Value }
import ./dispatcher { Dispatcher, FunctionId }
import ./hierarchy { TypeId }
import ./ops { Op, Reciprocal, wide_constant }
import ./program { Entry, Program }

// With this many slots from a frame's base, any register is in range, and so is any argument that's
// passed to the next frame. Then none of them needs a check.
pub const window_size = 512

// A frame that's waiting for a call's result.
pub data Caller { next: Size = 0, base: Size = 0, result: Register = 0 }

// The latest choice at one call site, which is known by the op after it. Most sites only see one
// combination of types, and nothing can be defined while a call from the host runs.
pub data Site { after: Size = 0, start: Size = 0, types: [TypeId; 4] = [TypeId(0); 4] }

pub const site_count = 256

pub data Machine {
  // The op to run next.
  next: Size,
  held: Int,
  // Where the frame's registers start.
  base: Size = 0,
  // How many callers are waiting.
  depth: Size = 0,
  // The position of the instruction that would run out of steps, if the code went straight on. So
  // only an op that goes elsewhere has to count them.
  deadline: Int,
  // How many more calls it may make in brief mode.
  calls_left: Size = brief_calls,
}

pub type Pause = finished | needs_host | needs_room | no_choice | bad_arithmetic | out_of_steps

// `brief` checks each register, so that it can do with a small stack, which is quicker to set up.
// Only `metered` counts steps.
pub type Mode = brief | long | metered

// After this many calls, a large stack is worth setting up.
const brief_calls = 100

pub inline fn type_of(op: Op, types: [TypeId]) -> TypeId {
  if op.opcode is :argument_as { TypeId(u32.wrap(op.constant)) } else { types[op.b] }
}

// This is inlined into a function for each mode, so that none of them tests the mode as it runs.
pub inline fn Machine.resume(
  edit self,
  mode: Mode,
  routines: Dispatcher<Entry>,
  program: Program,
  edit payloads: [Int],
  edit types: [TypeId],
  edit callers: [Caller],
  edit sites: [Site],
) -> Pause {
  var running = Machine {
    next: @next,
    held: @held,
    base: @base,
    depth: @depth,
    deadline: @deadline,
    calls_left: @calls_left,
  }

  pause = running.run(mode, routines, program, edit payloads, edit types, edit callers, edit sites)
  (@next, @held, @base, @depth) = (running.next, running.held, running.base, running.depth)
  if mode is :brief { @calls_left = running.calls_left }
  if mode is :metered { @deadline = running.deadline }
  pause
}

inline fn Machine.run(
  edit self,
  mode: Mode,
  routines: Dispatcher<Entry>,
  program: Program,
  edit all_payloads: [Int],
  edit all_types: [TypeId],
  edit callers: [Caller],
  edit sites: [Site],
) -> Pause {
  require all_types.size == all_payloads.size

  code = program.ops[..]
  loop {
    end = if mode is :brief { all_payloads.size } else { @base + window_size }
    if end > all_payloads.size { return :needs_room }
    edit payloads = all_payloads[@base..end]
    edit types = all_types[@base..end]

    loop {
      op = code[@next]
      match op.opcode {
        :set_payload => payloads[op.to] = op.constant
        :set_wide_payload => {
          @next += 1
          payloads[op.to] = wide_constant(op, code[@next])
        }
        :copy_payload => payloads[op.to] = payloads[op.a]
        :set_type => types[op.to] = TypeId(u32.wrap(op.constant))
        :copy_type => types[op.to] = types[op.b]
        :add => @store(
          op,
          edit payloads,
          payloads[op.a].checked_add(payloads[op.b]) else return :bad_arithmetic,
        )
        :add_held =>
          @store(op, edit payloads, @held.checked_add(payloads[op.b]) else return :bad_arithmetic)
        :add_constant => @store(
          op,
          edit payloads,
          payloads[op.a].checked_add(op.constant) else return :bad_arithmetic,
        )
        :add_constant_held =>
          @store(op, edit payloads, @held.checked_add(op.constant) else return :bad_arithmetic)
        :subtract => @store(
          op,
          edit payloads,
          payloads[op.a].checked_sub(payloads[op.b]) else return :bad_arithmetic,
        )
        :subtract_held =>
          @store(op, edit payloads, @held.checked_sub(payloads[op.b]) else return :bad_arithmetic)
        :subtract_reversed =>
          @store(op, edit payloads, payloads[op.a].checked_sub(@held) else return :bad_arithmetic)
        :subtract_constant => @store(
          op,
          edit payloads,
          payloads[op.a].checked_sub(op.constant) else return :bad_arithmetic,
        )
        :subtract_constant_held =>
          @store(op, edit payloads, @held.checked_sub(op.constant) else return :bad_arithmetic)
        :multiply => @store(
          op,
          edit payloads,
          payloads[op.a].checked_mul(payloads[op.b]) else return :bad_arithmetic,
        )
        :multiply_held =>
          @store(op, edit payloads, @held.checked_mul(payloads[op.b]) else return :bad_arithmetic)
        :multiply_constant => @store(
          op,
          edit payloads,
          payloads[op.a].checked_mul(op.constant) else return :bad_arithmetic,
        )
        :multiply_constant_held =>
          @store(op, edit payloads, @held.checked_mul(op.constant) else return :bad_arithmetic)
        :divide => @store(
          op,
          edit payloads,
          payloads[op.a].checked_div(payloads[op.b]) else return :bad_arithmetic,
        )
        :divide_held =>
          @store(op, edit payloads, @held.checked_div(payloads[op.b]) else return :bad_arithmetic)
        :divide_constant => @store(
          op,
          edit payloads,
          payloads[op.a].checked_div(op.constant) else return :bad_arithmetic,
        )
        :reciprocal => @divide(op, code, edit payloads, payloads[op.a])
        :reciprocal_held => @divide(op, code, edit payloads, @held)
        :jump => {
          if not @jump(mode, program, op) { return :out_of_steps }
          continue
        }
        :jump_if_less => {
          if payloads[op.a] < payloads[op.b] {
            if not @jump(mode, program, op) { return :out_of_steps }
            continue
          }

          @next += 1
        }
        :jump_if_equal => {
          if payloads[op.a] == payloads[op.b] {
            if not @jump(mode, program, op) { return :out_of_steps }
            continue
          }

          @next += 1
        }
        :jump_if_less_constant => {
          if payloads[op.a] < code[@next + 1].constant {
            if not @jump(mode, program, op) { return :out_of_steps }
            continue
          }

          @next += 1
        }
        :jump_if_greater_constant => {
          if payloads[op.a] > code[@next + 1].constant {
            if not @jump(mode, program, op) { return :out_of_steps }
            continue
          }

          @next += 1
        }
        :jump_if_equal_constant => {
          if payloads[op.a] == code[@next + 1].constant {
            if not @jump(mode, program, op) { return :out_of_steps }
            continue
          }

          @next += 1
        }
        :call_1 => {
          if @enter(mode, routines, program, 1, edit payloads, edit types, edit callers, edit sites)
              is some(pause) {
            return pause
          }

          break
        }
        :call_2 => {
          if @enter(mode, routines, program, 2, edit payloads, edit types, edit callers, edit sites)
              is some(pause) {
            return pause
          }

          break
        }
        :call_3 => {
          if @enter(mode, routines, program, 3, edit payloads, edit types, edit callers, edit sites)
              is some(pause) {
            return pause
          }

          break
        }
        :call => {
          if @enter(
            mode,
            routines,
            program,
            op.a,
            edit payloads,
            edit types,
            edit callers,
            edit sites,
          ) is some(pause) {
            return pause
          }

          break
        }
        :call_host => return :needs_host
        :return_value => {
          value = Value { type_id: types[op.b], payload: payloads[op.a] }
          if @leave(mode, program, value, edit all_payloads, edit all_types, callers)
              is some(pause) {
            return pause
          }

          break
        }
        :return_held => {
          value = Value { type_id: types[op.b], payload: @held }
          if @leave(mode, program, value, edit all_payloads, edit all_types, callers)
              is some(pause) {
            return pause
          }

          break
        }
        :return_as => {
          value = Value { type_id: TypeId(u32.wrap(op.constant)), payload: payloads[op.a] }
          if @leave(mode, program, value, edit all_payloads, edit all_types, callers)
              is some(pause) {
            return pause
          }

          break
        }
        :argument | :argument_as | :extension => panic("only the first part of an op is run")
      }

      @next += 1
    }
  }
}

inline fn Machine.store(edit self, op: Op, edit payloads: [Int], payload: Int) {
  @held = payload
  payloads[op.to] = payload
}

inline fn Machine.divide(edit self, op: Op, code: [Op], edit payloads: [Int], dividend: Int) {
  @next += 1
  reciprocal = Reciprocal { multiplier: wide_constant(op, code[@next]), shift: op.b }
  @store(op, edit payloads, reciprocal.divide(dividend))
}

inline fn Machine.is_late(self, mode: Mode, program: Program) -> Bool {
  mode is :metered and program.positions[@next] >= @deadline
}

// Goes to an op, where the code carries on from this position.
inline fn Machine.go_to(
  edit self,
  mode: Mode,
  program: Program,
  next: Size,
  position: fn() -> Int,
) {
  if mode is :metered { @deadline += position() - program.positions[@next] - 1 }
  @next = next
}

// Returns false if the steps have run out.
inline fn Machine.jump(edit self, mode: Mode, program: Program, op: Op) -> Bool {
  if @is_late(mode, program) { return false }
  extension = @next + 1
  @go_to(mode, program, @next + op.constant, () => program.positions[extension])
  true
}

inline fn Machine.enter(
  edit self,
  mode: Mode,
  routines: Dispatcher<Entry>,
  program: Program,
  count: u8,
  edit payloads: [Int],
  edit types: [TypeId],
  edit callers: [Caller],
  edit sites: [Site],
) -> Pause? {
  if @is_late(mode, program) { return :out_of_steps }
  if @depth >= callers.size { return :needs_room }

  op = program.ops[@next]
  after = @next + 1 + count
  arguments = program.ops[@next + 1..after]
  function = FunctionId(u32.wrap(op.constant))
  frame_size = Int(op.b) + 1
  var start: Size = 0
  if mode is :brief or count > 3 {
    callee =
      routines.find(function, count, at => type_of(arguments[at], types)) else return :no_choice
    if mode is :brief {
      if @calls_left == 0 or frame_size + callee.register_count > payloads.size {
        return :needs_room
      }

      @calls_left -= 1
    }

    start = callee.start
  } else {
    edit site = sites[after % site_count]
    if site.after != after or not site.has_types(count, at => type_of(arguments[at], types)) {
      hint.cold_path()
      for at in 0..Int(count) { site.types[at] = type_of(arguments[at], types) }
      callee = routines.find(function, count, at => site.types[at]) else return :no_choice
      (site.after, site.start) = (after, callee.start)
    }

    start = site.start
  }

  for at in reverse 0..Int(count) {
    @held = payloads[arguments[at].a]
    payloads[frame_size + at] = @held
    types[frame_size + at] = type_of(arguments[at], types)
  }

  callers[@depth] = Caller { next: after, base: @base, result: op.to }
  @depth += 1
  @base += frame_size
  @go_to(mode, program, start, () => 0)
  none
}

inline fn Site.has_types(self, count: u8, type_at: fn(Int) -> TypeId) -> Bool {
  (count < 1 or @types[0] == type_at(0))
    and (count < 2 or @types[1] == type_at(1))
    and (count < 3 or @types[2] == type_at(2))
}

// The result's payload is the held one.
inline fn Machine.leave(
  edit self,
  mode: Mode,
  program: Program,
  result: Value,
  edit all_payloads: [Int],
  edit all_types: [TypeId],
  callers: [Caller],
) -> Pause? {
  if @is_late(mode, program) { return :out_of_steps }
  @held = result.payload
  if @depth == 0 { return :finished }

  @depth -= 1
  caller = callers[@depth]
  @base = caller.base
  all_payloads[@base + caller.result] = result.payload
  all_types[@base + caller.result] = result.type_id
  @go_to(mode, program, caller.next, () => Int(program.positions[caller.next - 1]) + 1)
  none
}
