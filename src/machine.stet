// The loop that runs compiled ops. It never allocates or calls the host. It pauses instead, at the
// op that it can't carry out, and leaves the rest to the interpreter.
part machine_ops, proofs/machine, proofs/machine_steps

import ./op_model {
  Frame, State, Trace, Waiting, callee_at, computed, has_no_next, has_wrong_argument, is_taken,
  new_frame, op_at, signature_at,
}
import ./bytecode { Register, Value }
import ./dispatcher { Dispatcher, FunctionId }
import ./hierarchy { TypeId }
import ./ops { Op, Opcode, Reciprocal, wide_constant }
import ./program { Entry, Program, is_runnable }

// With this many slots from a frame's base, any register is in range, and so is any argument that's
// passed to the next frame. Then none of them needs a check.
pub const window_size = 512

// After this many calls, a large stack is worth setting up.
const brief_calls = 100

// This has to be a power of two.
pub const site_count = 256

pub data Mode {
  // It checks each register and remembers no choices, so that it needs little to be set up.
  is_brief: Bool,
  // It counts steps.
  is_metered: Bool,
}

pub type Pause =
  | finished
  | needs_host
  | needs_slots
  | needs_callers
  | wrong_argument
  | no_choice
  | overflow
  | division_by_zero
  | out_of_steps

// A frame that's waiting for a call's result.
pub data Caller { next: Size = 0, base: Size = 0, result: Register = 0 }

// The latest choice at one call site, which is known by the op after it. Most sites only see one
// combination of types, and nothing can be defined while a call from the host runs.
pub data Site { after: Size = 0, start: Size = 0, types: [TypeId; 3] = [TypeId(0); 3] }

pub data Machine {
  // The op to run next.
  next: Int,
  held: Int,
  // Where the frame's registers start.
  base: Size = 0,
  // How many callers are waiting.
  depth: Int = 0,
  // The position of the instruction that would run out of steps, if the code went straight on. So
  // only an op that goes elsewhere has to count them.
  deadline: Int,
  // How many more calls it may make in brief mode.
  calls_left: Int = brief_calls,
  // The same call's run so far in the model, which the machine is proved to keep in step with.
  history: ProofOnly<Trace>,
}

// The mode's flags are given as 0 or 1. That compiles a loop for each mode, which needn't test
// them.
pub fn Machine.resume<brief, metered>(
  edit self,
  routines: Dispatcher<Entry>,
  program: Program,
  edit payloads: [Int],
  edit types: [TypeId],
  edit callers: [Caller],
  edit sites: [Site],
) -> Pause {
  spec setting = Setting {
    mode: Mode { is_brief: brief == 1, is_metered: metered == 1 },
    routines,
    program,
  }

  proved require setting.is_in_step(self, payloads, types, callers) and setting.are_fresh(sites)

  claim never panics
  claim setting.has_paused(self, result, payloads, types, callers) and setting.are_fresh(sites)
  claim @continues(old self, setting.mode)

  mode = Mode { is_brief: brief == 1, is_metered: metered == 1 }

  // Copied a field at a time, the state stays in the processor's registers.
  var running = Machine {
    next: @next,
    held: @held,
    base: @base,
    depth: @depth,
    deadline: @deadline,
    calls_left: @calls_left,
    history: @history,
  }

  pause = running.run(
    mode,
    routines,
    program,
    edit payloads,
    edit types[..payloads.size],
    edit callers,
    edit sites,
  )

  (@next, @held, @base, @depth) = (running.next, running.held, running.base, running.depth)
  if mode.is_brief { @calls_left = running.calls_left }
  if mode.is_metered { @deadline = running.deadline }
  @history = running.history
  pause
}

inline fn Machine.run(
  edit self,
  mode: Mode,
  routines: Dispatcher<Entry>,
  program: Program,
  edit payloads: [Int],
  edit types: [TypeId],
  edit callers: [Caller],
  edit sites: [Site],
) -> Pause {
  spec setting = Setting { mode, routines, program }

  proved require setting.is_in_step(self, payloads, types, callers) and setting.are_fresh(sites)

  claim never panics
  claim setting.has_paused(self, result, payloads, types, callers) and setting.are_fresh(sites)
  claim @continues(old self, mode)

  loop {
    invariant setting.is_in_step(self, payloads, types, callers) and setting.are_fresh(sites)

    size = if mode.is_brief { payloads.size - @base } else { window_size }
    if @base + size > payloads.size { return :needs_slots }

    spec before = Snapshot { machine: self, payloads, types, callers }
    proof window_opened(setting, before, size)

    // Slicing again shows the compiler that the size is a constant.
    (start, end) = (@base, @base + size)
    returned = @run_frame(
      mode,
      routines,
      program,
      edit payloads[start..end][..size],
      edit types[start..end][..size],
      edit callers,
      edit sites,
    ) catch pause {
      proof window_paused(
        setting,
        before,
        Snapshot { machine: self, payloads, types, callers },
        size,
        pause,
      )
      return pause
    }

    proof window_closed(
      setting,
      before,
      Snapshot { machine: self, payloads, types, callers },
      size,
      returned,
    )
    if returned is some(type_id) {
      @leave(mode, routines, program, type_id, edit payloads, edit types, callers) catch pause {
        return pause
      }
    }
  }
}

// Runs one frame's ops until it has called a function, has run a `jump_if_no_next`, or is about to
// return. In that last case it holds the result's payload, and gives its type.
inline fn Machine.run_frame(
  edit self,
  mode: Mode,
  routines: Dispatcher<Entry>,
  program: Program,
  edit payloads: [Int],
  edit types: [TypeId],
  edit callers: [Caller],
  edit sites: [Site],
) -> TypeId? fails Pause {
  spec setting = Setting { mode, routines, program }
  spec first = Snapshot {
    machine: old self,
    payloads: old payloads,
    types: old types,
    callers: old callers,
  }

  proved require setting.can_run(self, payloads, types) and setting.are_fresh(sites)

  claim never panics
  claim setting.are_fresh(sites) and @continues(old self, mode)
  claim if fails pause {
    setting.has_stopped(first, Snapshot { machine: self, payloads, types, callers }, pause)
  }

  claim if succeeds {
    setting.has_left(first, Snapshot { machine: self, payloads, types, callers }, result)
  }

  code = program.ops[..]
  loop {
    invariant setting.can_run(self, payloads, types)
      and @is_in_frame(old self)
      and @continues(old self, mode)

    spec before = Snapshot { machine: self, payloads, types, callers }
    proof op_is_ready(setting, self, payloads, types)
    match code[@next].opcode {
      :set_payload => @set_payload(code, edit payloads)
      :set_wide_payload => @set_wide_payload(code, edit payloads)
      :copy_payload => @copy_payload(code, edit payloads)
      :set_type => @set_type(code, edit types)
      :copy_type => @copy_type(code, edit types)
      :add => @add(code, edit payloads)
      :add_held => @add_held(code, edit payloads)
      :add_constant => @add_constant(code, edit payloads)
      :add_constant_held => @add_constant_held(code, edit payloads)
      :subtract => @subtract(code, edit payloads)
      :subtract_held => @subtract_held(code, edit payloads)
      :subtract_reversed => @subtract_reversed(code, edit payloads)
      :multiply => @multiply(code, edit payloads)
      :multiply_held => @multiply_held(code, edit payloads)
      :multiply_constant => @multiply_constant(code, edit payloads)
      :multiply_constant_held => @multiply_constant_held(code, edit payloads)
      :divide => @divide(code, edit payloads)
      :divide_held => @divide_held(code, edit payloads)
      :divide_constant => @divide_constant(code, edit payloads)
      :reciprocal => @reciprocal(code, edit payloads, payloads[code[@next].a])
      :reciprocal_held => @reciprocal(code, edit payloads, @held)
      :jump => @jump_if(mode, program, true)
      :jump_if_less => @jump_if(mode, program, payloads[code[@next].a] < payloads[code[@next].b])
      :jump_if_equal => @jump_if(mode, program, payloads[code[@next].a] == payloads[code[@next].b])
      :jump_if_less_constant =>
        @jump_if(mode, program, payloads[code[@next].a] < code[@next + 1].constant)
      :jump_if_greater_constant =>
        @jump_if(mode, program, payloads[code[@next].a] > code[@next + 1].constant)
      :jump_if_equal_constant =>
        @jump_if(mode, program, payloads[code[@next].a] == code[@next + 1].constant)
      :jump_if_no_next => {
        // If this call stayed in the loop, it would take processor registers from the other ops.
        @jump_if(mode, program, lacks_next(routines, code, @next), 2 + i32(code[@next].a))
        @history = proof_only(@history.then(none))
        proof op_was_run(setting, before, Snapshot { machine: self, payloads, types, callers })
        return none
      }
      :call_1 => {
        @enter(mode, routines, program, 1, edit payloads, edit types, edit callers, edit sites)
        return none
      }
      :call_2 => {
        @enter(mode, routines, program, 2, edit payloads, edit types, edit callers, edit sites)
        return none
      }
      :call_3 => {
        @enter(mode, routines, program, 3, edit payloads, edit types, edit callers, edit sites)
        return none
      }
      :call | :call_as | :call_next => {
        @enter(mode, routines, program, 0, edit payloads, edit types, edit callers, edit sites)
        return none
      }
      :return_value => {
        @held = payloads[code[@next].a]
        return types[code[@next].b]
      }
      :return_held => return types[code[@next].b]
      :return_as => {
        @held = payloads[code[@next].a]
        return code[@next].type_id()
      }
      :call_host => fail Pause.needs_host
      :argument | :argument_as | :extension => panic("only the first part of an op is run")
    }

    @history = proof_only(@history.then(none))
    proof op_was_run(setting, before, Snapshot { machine: self, payloads, types, callers })
  }
}

inline fn Machine.check_steps(self, mode: Mode, program: Program) {
  if mode.is_metered and program.positions[@next] >= @deadline { fail Pause.out_of_steps }
}

inline fn Machine.jump_if(edit self, mode: Mode, program: Program, is_met: Bool, length: i32 = 2) {
  proved require @can_jump(mode, program) and length == program.ops[@next].length()

  claim never panics
  claim if fails pause {
    pause is :out_of_steps and @is_out_of_steps(mode, program) and identical(self, old self)
  }

  claim if succeeds { @has_jumped(old self, mode, program, is_met) }

  if mode.is_metered and is_met {
    @check_steps(mode, program)
    @deadline += Int(program.positions[@next + 1]) - program.positions[@next] - 1
  }

  if is_met { @skip(program.ops, program.ops[@next].constant) } else { @skip(program.ops, length) }
}

fn lacks_next(routines: Dispatcher<Entry>, code: [Op], at: Int) -> Bool {
  proved require op_at(code, at).opcode is :jump_if_no_next
    and can_choose(routines, code, at, op_at(code, at + 1))

  claim never panics
  claim result == has_no_next(routines, code, at)

  signature = code[at + 2..][..code[at].a]
  prove signature.map(op => op.type_id()) == signature_at(code, at)
  not routines.has_more_general(FunctionId(code[at + 1].id()), signature, op => op.type_id())
}

fn Machine.skip(edit self, code: [Op], distance: i32) {
  require 0 <= @next < code.size

  @next += distance
}

// Calls a function. A constant count of arguments unrolls the loops, and 0 means that the op has
// it. Until it can no longer pause, it only writes above the frame, so the op can be run again.
inline fn Machine.enter(
  edit self,
  mode: Mode,
  routines: Dispatcher<Entry>,
  program: Program,
  fixed_count: u8,
  edit payloads: [Int],
  edit types: [TypeId],
  edit callers: [Caller],
  edit sites: [Site],
) fails Pause {
  spec setting = Setting { mode, routines, program }
  spec first = Snapshot {
    machine: old self,
    payloads: old payloads,
    types: old types,
    callers: old callers,
  }

  proved require setting.can_run(self, payloads, types) and setting.are_fresh(sites)
  proved require is_dispatch(setting.op(self))
    and (fixed_count == 0
      or (fixed_count == setting.op(self).a and not setting.op(self).opcode.has_signature()))
    and fixed_count <= 3

  claim never panics
  claim setting.are_fresh(sites) and @continues(old self, mode)
  claim if fails pause {
    setting.has_stopped(first, Snapshot { machine: self, payloads, types, callers }, pause)
  }

  claim if succeeds {
    setting.has_entered(first, Snapshot { machine: self, payloads, types, callers })
  }

  proof call_is_ready(setting, self, payloads, types)
  @check_steps(mode, program)
  edit caller = callers.get(@depth) else fail Pause.needs_callers
  op = program.ops[@next]
  count = if fixed_count == 0 { op.a } else { fixed_count }
  after = @next + 1 + count
  arguments = program.ops[@next + 1..after]
  frame_size = Int(op.b) + 1
  if mode.is_brief and (@calls_left == 0 or frame_size + count > payloads.size) {
    fail Pause.needs_slots
  }

  caller = Caller { next: after, base: @base, result: op.to }
  if fixed_count == 0 {
    pass_many(arguments, frame_size, edit payloads, edit types)
  } else {
    pass(arguments, count, frame_size, edit payloads, edit types)
  }

  proof arguments_passed(setting, first, payloads, types)
  passed = types[frame_size..frame_size + count][..count]
  var start: Size = 0
  if mode.is_brief {
    callee = if fixed_count == 0 {
      find_any(routines, op, program, @next, passed)
    } else {
      find(routines, op, passed)
    }

    if frame_size + callee.register_count > payloads.size { fail Pause.needs_slots }
    @calls_left -= 1
    start = callee.start
  } else if fixed_count == 0 {
    start = find_any(routines, op, program, @next, passed).start
  } else {
    start = sites[after & (site_count - 1)].choose(routines, program, op, after, passed)
  }

  if mode.is_metered { @deadline -= Int(program.positions[@next]) + 1 }
  if count > 0 { @held = payloads[frame_size] }
  @depth += 1
  @base += frame_size
  @next = start
  @history = proof_only(@history.then(none))
  proof callee_entered(setting, old self, Snapshot { machine: self, payloads, types, callers })
}

// Returns where the chosen version starts.
inline fn Site.choose(
  edit self,
  routines: Dispatcher<Entry>,
  _program: Program,
  call: Op,
  after: Size,
  passed: [TypeId],
) -> Size fails Pause {
  spec chosen = routines.lookup(FunctionId(call.id()), passed)

  proved require @is_fresh(routines, _program.ops)
    and routines.can_call(FunctionId(call.id()), passed)
  proved require is_site(_program.ops, after, passed.size)
    and _program.ops[after - 1 - passed.size] == call

  claim never panics
  claim @is_fresh(routines, _program.ops)
  claim if chosen is some(entry) { succeeds and result == entry.start } else { fails :no_choice }

  if @after != after or not @has_types(passed) {
    (@after, @start) = (after, find(routines, call, passed).start)
    for at, id in passed { @types[at] = id }
  }

  @start
}

inline fn pass(
  arguments: [Op],
  count: u8,
  first_slot: Int,
  edit payloads: [Int],
  edit types: [TypeId],
) {
  proved require count == arguments.size
    and can_pass(arguments, first_slot, payloads.size, types.size)

  claim never panics
  claim are_passed(arguments, count, first_slot, old payloads, old types, payloads, types)

  for at in 0..Int(count) {
    payloads[first_slot + at] = payloads[arguments[at].a]
    types[first_slot + at] = arguments[at].passed_type(types)
  }
}

// This keeps a loop of unknown length out of `run`.
fn pass_many(arguments: [Op], first_slot: Int, edit payloads: [Int], edit types: [TypeId]) {
  proved require arguments.size <= 255
    and can_pass(arguments, first_slot, payloads.size, types.size)

  pass(arguments, u8(arguments.size), first_slot, edit payloads, edit types)
}

inline fn find(routines: Dispatcher<Entry>, call: Op, passed: [TypeId]) -> Entry {
  proved require routines.can_call(FunctionId(call.id()), passed)

  claim fails == (routines.lookup(FunctionId(call.id()), passed) is none)

  routines.find(FunctionId(call.id()), passed, id => id) else fail Pause.no_choice
}

inline fn find_any(
  routines: Dispatcher<Entry>,
  call: Op,
  program: Program,
  at: Int,
  passed: [TypeId],
) -> Entry fails Pause {
  proved require can_dispatch(routines, program.ops, at, passed) and call == program.ops[at]

  claim never panics
  claim if succeeds { callee_at(routines, program.ops, at, passed) == result }
  claim if fails pause { is_refused(routines, program.ops, at, passed, pause) }

  if call.opcode.has_signature() {
    find_named(routines, program, at, passed)
  } else {
    find(routines, call, passed)
  }
}

// Chooses by the types that the arguments' ops name. It reads the ops itself, since passing them
// in slowed every other op by about 5%.
fn find_named(routines: Dispatcher<Entry>, program: Program, at: Int, passed: [TypeId]) -> Entry
    fails Pause {
  proved require can_dispatch(routines, program.ops, at, passed)
    and program.ops[at].opcode.has_signature()

  claim never panics
  claim if succeeds { callee_at(routines, program.ops, at, passed) == result }
  claim if fails pause { is_refused(routines, program.ops, at, passed, pause) }

  call = program.ops[at]
  arguments = program.ops[at + 1..][..passed.size]
  prove arguments.map(op => op.type_id()) == signature_at(program.ops, at)
  for position, id in passed {
    if not routines.is_subtype(id, arguments[position].type_id()) { fail Pause.wrong_argument }
  }

  function = FunctionId(call.id())
  if call.opcode is :call_next {
    routines.find_next(function, arguments, op => op.type_id()) else fail Pause.no_choice
  } else {
    routines.find(function, arguments, op => op.type_id()) else fail Pause.no_choice
  }
}

// A loop here wouldn't be unrolled.
inline fn Site.has_types(self, passed: [TypeId]) -> Bool {
  (passed.size < 1 or @types[0] == passed[0])
    and (passed.size < 2 or @types[1] == passed[1])
    and (passed.size < 3 or @types[2] == passed[2])
}

// Returns the held payload, with this type.
inline fn Machine.leave(
  edit self,
  mode: Mode,
  _routines: Dispatcher<Entry>,
  program: Program,
  type_id: TypeId,
  edit payloads: [Int],
  edit types: [TypeId],
  callers: [Caller],
) fails Pause {
  spec setting = Setting { mode, routines: _routines, program }

  proved require setting.is_returning(self, type_id, payloads, types, callers)

  claim never panics
  claim @continues(old self, mode)
  claim if fails pause { setting.has_paused(self, pause, payloads, types, callers) }
  claim if succeeds { setting.is_in_step(self, payloads, types, callers) }

  spec before = Snapshot { machine: self, payloads, types, callers }
  @check_steps(mode, program)
  caller = callers.get(@depth - 1) else fail Pause.finished
  payloads[caller.base + caller.result] = @held
  types[caller.base + caller.result] = type_id
  if mode.is_metered {
    @deadline += Int(program.positions[caller.next - 1]) - program.positions[@next]
  }

  @depth -= 1
  @base = caller.base
  @next = caller.next
  @history = proof_only(@history.then(none))
  proof caller_resumed(
    setting,
    before,
    Snapshot { machine: self, payloads, types, callers },
    type_id,
  )
}
