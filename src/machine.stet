// The loop that runs compiled ops. It never allocates or calls the host. It pauses instead, at the
// op that it can't carry out, and leaves the rest to the interpreter.
import ./bytecode { Register }
import ./dispatcher { Dispatcher, FunctionId }
import ./hierarchy { TypeId }
import ./ops { Op, Reciprocal, wide_constant }
import ./program { Entry, Program }

// With this many slots from a frame's base, any register is in range, and so is any argument that's
// passed to the next frame. Then none of them needs a check.
pub const window_size = 512

// After this many calls, a large stack is worth setting up.
const brief_calls = 100

// This has to be a power of two.
pub const site_count = 256

pub data Mode {
  // It checks each register and remembers no choices, so that it needs little to be set up.
  is_brief: Bool,
  // It counts steps.
  is_metered: Bool,
}

pub type Pause =
  | finished
  | needs_host
  | needs_slots
  | needs_callers
  | no_choice
  | overflow
  | division_by_zero
  | out_of_steps

// A frame that's waiting for a call's result.
pub data Caller { next: Size = 0, base: Size = 0, result: Register = 0 }

// The latest choice at one call site, which is known by the op after it. Most sites only see one
// combination of types, and nothing can be defined while a call from the host runs.
pub data Site { after: Size = 0, start: Size = 0, types: [TypeId; 3] = [TypeId(0); 3] }

pub data Machine {
  // The op to run next.
  next: Int,
  held: Int,
  // Where the frame's registers start.
  base: Size = 0,
  // How many callers are waiting.
  depth: Int = 0,
  // The position of the instruction that would run out of steps, if the code went straight on. So
  // only an op that goes elsewhere has to count them.
  deadline: Int,
  // How many more calls it may make in brief mode.
  calls_left: Int = brief_calls,
}

// The mode's flags are given as 0 or 1. That compiles a loop for each mode, which needn't test
// them.
pub fn Machine.resume<brief, metered>(
  edit self,
  routines: Dispatcher<Entry>,
  program: Program,
  edit payloads: [Int],
  edit types: [TypeId],
  edit callers: [Caller],
  edit sites: [Site],
) -> Pause {
  mode = Mode { is_brief: brief == 1, is_metered: metered == 1 }

  // Copied a field at a time, the state stays in the processor's registers.
  var running = Machine {
    next: @next,
    held: @held,
    base: @base,
    depth: @depth,
    deadline: @deadline,
    calls_left: @calls_left,
  }

  pause = running.run(
    mode,
    routines,
    program,
    edit payloads,
    edit types[..payloads.size],
    edit callers,
    edit sites,
  ) catch reason {
    reason
  }

  (@next, @held, @base, @depth) = (running.next, running.held, running.base, running.depth)
  if mode.is_brief { @calls_left = running.calls_left }
  if mode.is_metered { @deadline = running.deadline }
  pause
}

inline fn Machine.run(
  edit self,
  mode: Mode,
  routines: Dispatcher<Entry>,
  program: Program,
  edit all_payloads: [Int],
  edit all_types: [TypeId],
  edit callers: [Caller],
  edit sites: [Site],
) -> Pause fails Pause {
  code = program.ops[..]
  loop {
    size = if mode.is_brief { all_payloads.size - @base } else { window_size }
    if @base + size > all_payloads.size { return :needs_slots }

    // Slicing again shows the compiler that the size is a constant.
    edit payloads = all_payloads[@base..@base + size][..size]
    edit types = all_types[@base..@base + size][..size]

    // This runs one frame's ops, until it calls a function or returns.
    loop {
      match code[@next].opcode {
        :set_payload => @set_payload(code, edit payloads)
        :set_wide_payload => @set_wide_payload(code, edit payloads)
        :copy_payload => @copy_payload(code, edit payloads)
        :set_type => @set_type(code, edit types)
        :copy_type => @copy_type(code, edit types)
        :add => @add(code, edit payloads)
        :add_held => @add_held(code, edit payloads)
        :add_constant => @add_constant(code, edit payloads)
        :add_constant_held => @add_constant_held(code, edit payloads)
        :subtract => @subtract(code, edit payloads)
        :subtract_held => @subtract_held(code, edit payloads)
        :subtract_reversed => @subtract_reversed(code, edit payloads)
        :multiply => @multiply(code, edit payloads)
        :multiply_held => @multiply_held(code, edit payloads)
        :multiply_constant => @multiply_constant(code, edit payloads)
        :multiply_constant_held => @multiply_constant_held(code, edit payloads)
        :divide => @divide(code, edit payloads)
        :divide_held => @divide_held(code, edit payloads)
        :divide_constant => @divide_constant(code, edit payloads)
        :reciprocal => @reciprocal(code, edit payloads, payloads[code[@next].a])
        :reciprocal_held => @reciprocal(code, edit payloads, @held)
        :jump => @jump_if(mode, program, true)
        :jump_if_less => @jump_if(mode, program, payloads[code[@next].a] < payloads[code[@next].b])
        :jump_if_equal =>
          @jump_if(mode, program, payloads[code[@next].a] == payloads[code[@next].b])
        :jump_if_less_constant =>
          @jump_if(mode, program, payloads[code[@next].a] < code[@next + 1].constant)
        :jump_if_greater_constant =>
          @jump_if(mode, program, payloads[code[@next].a] > code[@next + 1].constant)
        :jump_if_equal_constant =>
          @jump_if(mode, program, payloads[code[@next].a] == code[@next + 1].constant)
        :call_1 => {
          @enter(mode, routines, program, 1, edit payloads, edit types, edit callers, edit sites)
          break
        }
        :call_2 => {
          @enter(mode, routines, program, 2, edit payloads, edit types, edit callers, edit sites)
          break
        }
        :call_3 => {
          @enter(mode, routines, program, 3, edit payloads, edit types, edit callers, edit sites)
          break
        }
        :call => {
          @enter(mode, routines, program, 0, edit payloads, edit types, edit callers, edit sites)
          break
        }
        :return_value => {
          @held = payloads[code[@next].a]
          type_id = types[code[@next].b]
          @leave(mode, program, type_id, edit all_payloads, edit all_types, callers)
          break
        }
        :return_held => {
          type_id = types[code[@next].b]
          @leave(mode, program, type_id, edit all_payloads, edit all_types, callers)
          break
        }
        :return_as => {
          @held = payloads[code[@next].a]
          type_id = code[@next].type_id()
          @leave(mode, program, type_id, edit all_payloads, edit all_types, callers)
          break
        }
        :call_host => return :needs_host
        :argument | :argument_as | :extension => panic("only the first part of an op is run")
      }
    }
  }
}

// Each of these runs one op, and moves past it. They read it themselves, so that their guards are
// proved here. As part of `run`, that would take more time than the prover allows.

fn Machine.set_payload(edit self, code: [Op], edit payloads: [Int]) {
  payloads[code[@next].to] = code[@next].constant
  @next += 1
}

fn Machine.set_wide_payload(edit self, code: [Op], edit payloads: [Int]) {
  op = code[@next]
  payloads[op.to] = wide_constant(op, code[@next + 1])
  @next += 2
}

fn Machine.copy_payload(edit self, code: [Op], edit payloads: [Int]) {
  payloads[code[@next].to] = payloads[code[@next].a]
  @next += 1
}

fn Machine.set_type(edit self, code: [Op], edit types: [TypeId]) {
  types[code[@next].to] = code[@next].type_id()
  @next += 1
}

fn Machine.copy_type(edit self, code: [Op], edit types: [TypeId]) {
  types[code[@next].to] = types[code[@next].b]
  @next += 1
}

fn Machine.add(edit self, code: [Op], edit payloads: [Int]) {
  op = code[@next]
  @store(code, edit payloads, payloads[op.a].checked_add(payloads[op.b]))
}

fn Machine.add_held(edit self, code: [Op], edit payloads: [Int]) {
  op = code[@next]
  @store(code, edit payloads, @held.checked_add(payloads[op.b]))
}

fn Machine.add_constant(edit self, code: [Op], edit payloads: [Int]) {
  op = code[@next]
  @store(code, edit payloads, payloads[op.a].checked_add(op.constant))
}

fn Machine.add_constant_held(edit self, code: [Op], edit payloads: [Int]) {
  op = code[@next]
  @store(code, edit payloads, @held.checked_add(op.constant))
}

fn Machine.subtract(edit self, code: [Op], edit payloads: [Int]) {
  op = code[@next]
  @store(code, edit payloads, payloads[op.a].checked_sub(payloads[op.b]))
}

fn Machine.subtract_held(edit self, code: [Op], edit payloads: [Int]) {
  op = code[@next]
  @store(code, edit payloads, @held.checked_sub(payloads[op.b]))
}

fn Machine.subtract_reversed(edit self, code: [Op], edit payloads: [Int]) {
  op = code[@next]
  @store(code, edit payloads, payloads[op.a].checked_sub(@held))
}

fn Machine.multiply(edit self, code: [Op], edit payloads: [Int]) {
  op = code[@next]
  @store(code, edit payloads, payloads[op.a].checked_mul(payloads[op.b]))
}

fn Machine.multiply_held(edit self, code: [Op], edit payloads: [Int]) {
  op = code[@next]
  @store(code, edit payloads, @held.checked_mul(payloads[op.b]))
}

fn Machine.multiply_constant(edit self, code: [Op], edit payloads: [Int]) {
  op = code[@next]
  @store(code, edit payloads, payloads[op.a].checked_mul(op.constant))
}

fn Machine.multiply_constant_held(edit self, code: [Op], edit payloads: [Int]) {
  op = code[@next]
  @store(code, edit payloads, @held.checked_mul(op.constant))
}

fn Machine.divide(edit self, code: [Op], edit payloads: [Int]) {
  op = code[@next]
  @store(code, edit payloads, quotient(payloads[op.a], payloads[op.b]))
}

fn Machine.divide_held(edit self, code: [Op], edit payloads: [Int]) {
  op = code[@next]
  @store(code, edit payloads, quotient(@held, payloads[op.b]))
}

fn Machine.divide_constant(edit self, code: [Op], edit payloads: [Int]) {
  op = code[@next]
  @store(code, edit payloads, quotient(payloads[op.a], op.constant))
}

fn Machine.store(edit self, code: [Op], edit payloads: [Int], result: Int?) {
  @held = result else {
    @held = 0  // Otherwise every op would have to keep the old one.
    fail Pause.overflow
  }

  payloads[code[@next].to] = @held
  @next += 1
}

fn quotient(dividend: Int, divisor: Int) -> Int? {
  if divisor == 0 { fail Pause.division_by_zero }
  dividend.checked_div(divisor)
}

fn Machine.reciprocal(edit self, code: [Op], edit payloads: [Int], dividend: Int) {
  op = code[@next]
  @held =
    Reciprocal { multiplier: wide_constant(op, code[@next + 1]), shift: op.b }.divide(dividend)
  payloads[op.to] = @held
  @next += 2
}

inline fn Machine.check_steps(self, mode: Mode, program: Program) {
  if mode.is_metered and program.positions[@next] >= @deadline { fail Pause.out_of_steps }
}

inline fn Machine.jump_if(edit self, mode: Mode, program: Program, is_taken: Bool) {
  if mode.is_metered and is_taken {
    @check_steps(mode, program)
    @deadline += Int(program.positions[@next + 1]) - program.positions[@next] - 1
  }

  if is_taken { @skip(program.ops, program.ops[@next].constant) } else { @skip(program.ops, 2) }
}

fn Machine.skip(edit self, code: [Op], distance: i32) {
  require 0 <= @next < code.size

  @next += distance
}

// Calls a function. A constant count of arguments unrolls the loops, and 0 means that the op has
// it. Until it can no longer pause, it only writes above the frame, so the op can be run again.
inline fn Machine.enter(
  edit self,
  mode: Mode,
  routines: Dispatcher<Entry>,
  program: Program,
  fixed_count: u8,
  edit payloads: [Int],
  edit types: [TypeId],
  edit callers: [Caller],
  edit sites: [Site],
) {
  @check_steps(mode, program)
  edit caller = callers.get(@depth) else fail Pause.needs_callers
  op = program.ops[@next]
  count = if fixed_count == 0 { op.a } else { fixed_count }
  after = @next + 1 + count
  arguments = program.ops[@next + 1..after]
  frame_size = Int(op.b) + 1
  if mode.is_brief and (@calls_left == 0 or frame_size + count > payloads.size) {
    fail Pause.needs_slots
  }

  caller = Caller { next: after, base: @base, result: op.to }
  if fixed_count == 0 {
    pass_many(program.ops[..after], count, frame_size, edit payloads, edit types)
  } else {
    for at in 0..Int(count) {
      pass(arguments[at], frame_size + at, edit payloads, edit types)
    }
  }

  passed = types[frame_size..frame_size + count][..count]
  var start: Size = 0
  if mode.is_brief {
    callee = find(routines, op, passed)
    if frame_size + callee.register_count > payloads.size { fail Pause.needs_slots }
    @calls_left -= 1
    start = callee.start
  } else if fixed_count == 0 {
    start = find(routines, op, passed).start
  } else {
    edit site = sites[after & (site_count - 1)]
    if site.after != after or not site.has_types(passed) {
      (site.after, site.start) = (after, find(routines, op, passed).start)
      for at, id in passed { site.types[at] = id }
    }

    start = site.start
  }

  if mode.is_metered { @deadline -= Int(program.positions[@next]) + 1 }
  if count > 0 { @held = payloads[frame_size] }
  @depth += 1
  @base += frame_size
  @next = start
}

inline fn pass(argument: Op, slot: Int, edit payloads: [Int], edit types: [TypeId]) {
  payloads[slot] = payloads[argument.a]
  types[slot] = argument.passed_type(types)
}

// The arguments are the last ops of `code`.
fn pass_many(code: [Op], count: u8, first_slot: Int, edit payloads: [Int], edit types: [TypeId]) {
  for at, argument in code.last_items(count) {
    pass(argument, first_slot + at, edit payloads, edit types)
  }
}

inline fn find(routines: Dispatcher<Entry>, call: Op, passed: [TypeId]) -> Entry {
  routines.find(FunctionId(call.id()), passed) else fail Pause.no_choice
}

// A loop here wouldn't be unrolled.
inline fn Site.has_types(self, passed: [TypeId]) -> Bool {
  (passed.size < 1 or @types[0] == passed[0])
    and (passed.size < 2 or @types[1] == passed[1])
    and (passed.size < 3 or @types[2] == passed[2])
}

// Returns the held payload, with this type.
inline fn Machine.leave(
  edit self,
  mode: Mode,
  program: Program,
  type_id: TypeId,
  edit all_payloads: [Int],
  edit all_types: [TypeId],
  callers: [Caller],
) {
  @check_steps(mode, program)
  caller = callers.get(@depth - 1) else fail Pause.finished
  all_payloads[caller.base + caller.result] = @held
  all_types[caller.base + caller.result] = type_id
  if mode.is_metered {
    @deadline += Int(program.positions[caller.next - 1]) - program.positions[@next]
  }

  @depth -= 1
  @base = caller.base
  @next = caller.next
}
