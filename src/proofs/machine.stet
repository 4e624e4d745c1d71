// What it means for the machine to be in step with the model. Its slots have to match the model's
// registers wherever the check found those ready, and may hold anything elsewhere.
part of machine

pub spec data Setting { mode: Mode, routines: Dispatcher<Entry>, program: Program }

pub spec data Snapshot {
  machine: Machine,
  payloads: List<Int>,
  types: List<TypeId>,
  callers: List<Caller>,
}

pub inline spec fn Machine.frame(self) -> Frame { @history.state().frame }

pub inline spec fn Machine.waiting(self) -> [Waiting] { @history.state().callers }

pub spec fn Setting.op(self, machine: Machine) -> Op { op_at(@program.ops, machine.next) }

spec fn position_of(program: Program, at: Int) -> Int { program.positions.get(at) else 0 }

pub spec fn frame_size_at(program: Program, at: Int) -> Int {
  if program.listing().ready_at(at) is some(ready) { ready.frame_size } else { 0 }
}

pub spec fn is_dispatch(op: Op) -> Bool { op.opcode.calls() and op.opcode is not :call_host }

// The slots from `base` have the frame's ready registers, apart from `spared`.
pub spec fn mirrors(
  routines: Dispatcher<Entry>,
  program: Program,
  frame: Frame,
  payloads: [Int],
  types: [TypeId],
  base: Int,
  spared: Int,
) -> Bool {
  opaque

  claim if result { program.listing().ready_at(frame.next) is not none }

  ready = program.listing().ready_at(frame.next) else return false
  (every register: Register {
    if ready.has_payload(register) and register != spared {
      payloads.get(base + register) == frame.payload(register)
    }
  })
    and every register: Register {
      if ready.has_type(register) and register != spared {
        types.get(base + register) == frame.type_id(register)
          and routines.has_type(frame.type_id(register))
      }
    }
}

// The machine is at the model's op, and its steps left are within a Size, so no count overflows.
pub spec fn Setting.follows(self, machine: Machine) -> Bool {
  is_runnable(@routines, @program)
    and identical(machine.history.start.routines, @routines)
    and machine.history.start.ops == @program.ops
    and machine.next == machine.frame().next
    and machine.depth == machine.waiting().size
    and 0 <= machine.next < @program.ops.size
    and machine.calls_left >= 0
    and (not @mode.is_metered
      or 0 <= machine.deadline <= position_of(@program, machine.next) + (1 << 56))
}

pub spec fn Setting.has_registers(
  self,
  machine: Machine,
  payloads: [Int],
  types: [TypeId],
  base: Int,
) -> Bool {
  @follows(machine)
    and payloads.size == types.size
    and 0 <= base <= payloads.size
    and mirrors(@routines, @program, machine.frame(), payloads, types, base, -1)
    and (not @mode.is_brief or base + frame_size_at(@program, machine.next) <= payloads.size)
}

pub spec fn Setting.has_frame(
  self,
  machine: Machine,
  payloads: [Int],
  types: [TypeId],
  base: Int,
) -> Bool {
  @has_registers(machine, payloads, types, base)
    and @program.listing().ready_at(machine.next) is some(ready)
    and (not ready.is_held or machine.held == machine.frame().held)
}

// The slots are a window that starts at the frame.
spec fn Setting.can_run(self, machine: Machine, payloads: [Int], types: [TypeId]) -> Bool {
  @has_frame(machine, payloads, types, 0)
    and (@mode.is_brief or payloads.size == window_size)
    and machine.base + payloads.size <= 1 << 56
}

// The caller's frame ends at `end`, so nothing that it calls can touch it.
spec fn Caller.waits(self, program: Program, waiting: Waiting, end: Int) -> Bool {
  @next == waiting.frame.next
    and @result == waiting.result
    and @base + frame_size_at(program, @next) == end
    and @base + @result < end
    and program.listing().is_no_later(@next - 1, @next)
}

spec fn all_wait(
  routines: Dispatcher<Entry>,
  program: Program,
  waiting: [Waiting],
  callers: [Caller],
  base: Int,
  payloads: [Int],
  types: [TypeId],
) -> Bool {
  opaque

  decreases waiting.size
  claim if result { waiting.size <= callers.size }
  claim if waiting.is_empty() { result == (base == 0) }

  last = waiting.last() else return base == 0
  caller = callers.get(waiting.size - 1) else return false
  caller.waits(program, last, base)
    and mirrors(routines, program, last.frame, payloads, types, caller.base, caller.result)
    and all_wait(
      routines,
      program,
      waiting[..waiting.size - 1],
      callers,
      caller.base,
      payloads,
      types,
    )
}

pub spec fn Setting.has_callers(
  self,
  machine: Machine,
  payloads: [Int],
  types: [TypeId],
  callers: [Caller],
) -> Bool {
  all_wait(@routines, @program, machine.waiting(), callers, machine.base, payloads, types)
}

pub spec fn Setting.is_in_step(
  self,
  machine: Machine,
  payloads: [Int],
  types: [TypeId],
  callers: [Caller],
) -> Bool {
  @has_frame(machine, payloads, types, machine.base)
    and @has_callers(machine, payloads, types, callers)
}

spec fn Setting.has_result(self, machine: Machine, type_id: TypeId) -> Bool {
  op = @op(machine)
  op.opcode.ends_call()
    and machine.held == machine.frame().returned(op)
    and type_id == machine.frame().type_of(op)
    and @routines.has_type(type_id)
}

pub spec fn Setting.is_returning(
  self,
  machine: Machine,
  type_id: TypeId,
  payloads: [Int],
  types: [TypeId],
  callers: [Caller],
) -> Bool {
  @has_registers(machine, payloads, types, machine.base)
    and @has_result(machine, type_id)
    and @has_callers(machine, payloads, types, callers)
}

pub spec fn Machine.is_out_of_steps(self, mode: Mode, program: Program) -> Bool {
  mode.is_metered and position_of(program, @next) >= @deadline
}

// The model, at the same op, has the same reason to stop.
pub spec fn Setting.explains(self, machine: Machine, pause: Pause) -> Bool {
  (op, frame) = (@op(machine), machine.frame())
  match pause {
    :finished => machine.depth == 0 and @has_result(machine, frame.type_of(op))
    :needs_host => op.opcode is :call_host
    :wrong_argument | :no_choice => is_dispatch(op)
      and is_refused(@routines, @program.ops, machine.next, frame.passed_types(@program.ops), pause)
    :overflow | :division_by_zero => computed(
      op,
      op_at(@program.ops, machine.next + 1),
      frame.payload(op.a),
      frame.payload(op.b),
      frame.held,
    ) is none
    :out_of_steps => machine.is_out_of_steps(@mode, @program)
    :needs_slots | :needs_callers => true
  }
}

spec fn Setting.can_pause(
  self,
  machine: Machine,
  pause: Pause,
  payloads: [Int],
  types: [TypeId],
  base: Int,
) -> Bool {
  @has_registers(machine, payloads, types, base)
    and @explains(machine, pause)
    and (pause is :finished | :overflow | :division_by_zero | :out_of_steps
      or @has_frame(machine, payloads, types, base))
    and (pause is not :needs_host | :no_choice
      or base + frame_size_at(@program, machine.next) <= payloads.size)
}

pub spec fn Setting.has_paused(
  self,
  machine: Machine,
  pause: Pause,
  payloads: [Int],
  types: [TypeId],
  callers: [Caller],
) -> Bool {
  @can_pause(machine, pause, payloads, types, machine.base)
    and @has_callers(machine, payloads, types, callers)
}

pub spec fn Machine.continues(self, before: Machine, mode: Mode) -> Bool {
  identical(@history.start, before.history.start)
    and (mode.is_brief or @calls_left == before.calls_left)
    and (mode.is_metered or @deadline == before.deadline)
}

spec fn Machine.is_in_frame(self, before: Machine) -> Bool {
  @base == before.base and @depth == before.depth and @waiting() == before.waiting()
}

spec fn Snapshot.keeps_callers(self, before: Snapshot) -> Bool {
  every at in 0..before.machine.depth { @callers.get(at) == before.callers.get(at) }
}

// How running a frame can end. These snapshots have just its window of slots.

spec fn Setting.has_stopped(self, first: Snapshot, last: Snapshot, pause: Pause) -> Bool {
  last.machine.is_in_frame(first.machine)
    and last.keeps_callers(first)
    and @can_pause(last.machine, pause, last.payloads, last.types, 0)
}

spec fn Setting.has_left(self, first: Snapshot, last: Snapshot, returned: TypeId?) -> Bool {
  type_id = returned else return @has_entered(first, last) or @has_stayed(first, last)
  last.machine.is_in_frame(first.machine)
    and last.keeps_callers(first)
    and @has_registers(last.machine, last.payloads, last.types, 0)
    and @has_result(last.machine, type_id)
}

spec fn Setting.has_stayed(self, first: Snapshot, last: Snapshot) -> Bool {
  last.machine.is_in_frame(first.machine)
    and last.keeps_callers(first)
    and @has_frame(last.machine, last.payloads, last.types, 0)
}

spec fn Setting.has_entered(self, first: Snapshot, last: Snapshot) -> Bool {
  last.keeps_callers(first) and @is_called_from(last, first.machine.base, first.machine.waiting())
}

spec fn Setting.is_called_from(self, last: Snapshot, base: Int, earlier: [Waiting]) -> Bool {
  opaque

  waiting = last.machine.waiting().last() else return false
  caller = last.callers.get(earlier.size) else return false
  last.machine.waiting() == earlier + [waiting]
    and caller.base == base
    and caller.waits(@program, waiting, last.machine.base)
    and mirrors(@routines, @program, waiting.frame, last.payloads, last.types, 0, caller.result)
    and @has_frame(last.machine, last.payloads, last.types, last.machine.base - base)
}

// Choosing a version

// The op at `at` has all of its parts, and its signature suits the function that `naming` has.
spec fn can_choose(routines: Dispatcher<Entry>, code: [Op], at: Int, naming: Op) -> Bool {
  0 <= at <= code.size - op_at(code, at).length()
    and routines.can_call(FunctionId(naming.id()), signature_at(code, at))
}

spec fn can_dispatch(routines: Dispatcher<Entry>, code: [Op], at: Int, passed: [TypeId]) -> Bool {
  op = op_at(code, at)
  is_dispatch(op)
    and routines.can_call(FunctionId(op.id()), passed)
    and (not op.opcode.has_signature() or can_choose(routines, code, at, op))
}

spec fn is_refused(
  routines: Dispatcher<Entry>,
  code: [Op],
  at: Int,
  passed: [TypeId],
  pause: Pause,
) -> Bool {
  callee_at(routines, code, at, passed) is none
    and if has_wrong_argument(routines, code, at, passed) {
      pause is :wrong_argument
    } else {
      pause is :no_choice
    }
}

// Call sites

// The op at `after` follows a call's `count` arguments.
spec fn is_site(ops: [Op], after: Int, count: Int) -> Bool {
  1 <= count <= 3
    and count < after <= ops.size
    and is_dispatch(ops[after - 1 - count])
    and every at in after - count..after { not is_dispatch(ops[at]) }
}

// The site remembers what the table would give.
pub spec fn Site.is_fresh(self, routines: Dispatcher<Entry>, ops: [Op]) -> Bool {
  opaque

  claim if @after == 0 { result }

  every count in 1..4 {
    if is_site(ops, @after, count) {
      routines.lookup(FunctionId(ops[@after - 1 - count].id()), @types[..count]) is some(entry)
        and entry.start == @start
    }
  }
}

pub spec fn Setting.are_fresh(self, sites: [Site]) -> Bool {
  (@mode.is_brief or sites.size == site_count)
    and every site in sites { site.is_fresh(@routines, @program.ops) }
}

// What each kind of op needs, and what it does

spec fn fits(op: Op, slot_count: Int) -> Bool {
  (op.to < slot_count or not (op.opcode.writes_payload() or op.opcode.writes_type()))
    and (op.a < slot_count or not op.opcode.reads_a())
    and (op.b < slot_count or not (op.opcode.reads_b() or op.opcode.reads_type()))
    and (op.opcode is not :reciprocal | :reciprocal_held or (op.constant < 0 and op.b < 64))
}

spec fn Machine.is_at(self, code: [Op], opcode: Opcode, slot_count: Int) -> Bool {
  code.get(@next) is some(op)
    and op.opcode == opcode
    and @next + op.length() <= code.size
    and fits(op, slot_count)
}

spec fn Machine.has_only_moved(self, before: Machine) -> Bool {
  @base == before.base and @depth == before.depth and @calls_left == before.calls_left
}

spec fn Machine.computes(self, code: [Op], payloads: [Int]) -> Int? {
  op = op_at(code, @next)
  computed(op, op_at(code, @next + 1), payloads.get(op.a) else 0, payloads.get(op.b) else 0, @held)
}

spec fn Machine.has_computed(
  self,
  before: Machine,
  code: [Op],
  old_payloads: [Int],
  payloads: [Int],
  has_succeeded: Bool,
) -> Bool {
  op = op_at(code, before.next)
  @has_only_moved(before)
    and @deadline == before.deadline
    and match before.computes(code, old_payloads) {
      none => not has_succeeded and @next == before.next and payloads == old_payloads
      some(payload) => has_succeeded
        and @next == before.next + op.length()
        and op.to < old_payloads.size
        and payloads == old_payloads.with_item_at(op.to, payload)
        and @held == if op.opcode.is_arithmetic() { payload } else { before.held }
    }
}

spec fn type_given(op: Op, types: [TypeId]) -> TypeId {
  if op.opcode.names_type() { op.type_id() } else { types.get(op.b) else TypeId(0) }
}

spec fn Machine.has_typed(
  self,
  before: Machine,
  code: [Op],
  old_types: [TypeId],
  types: [TypeId],
) -> Bool {
  op = op_at(code, before.next)
  @has_only_moved(before)
    and @deadline == before.deadline
    and @next == before.next + 1
    and @held == before.held
    and op.to < old_types.size
    and types == old_types.with_item_at(op.to, type_given(op, old_types))
}

spec fn Machine.can_jump(self, mode: Mode, program: Program) -> Bool {
  0 <= @next < program.ops.size - 1
    and program.positions.size == program.ops.size
    and (not mode.is_metered or @deadline < 1 << 57)
}

spec fn Machine.has_jumped(
  self,
  before: Machine,
  mode: Mode,
  program: Program,
  was_taken: Bool,
) -> Bool {
  gained = position_of(program, before.next + 1) - position_of(program, before.next) - 1
  @has_only_moved(before)
    and @held == before.held
    and not (was_taken and before.is_out_of_steps(mode, program))
    and @next
      == before.next
        + (if was_taken {
          op_at(program.ops, before.next).constant
        } else {
          op_at(program.ops, before.next).length()
        })
    and @deadline == before.deadline + if was_taken and mode.is_metered { gained } else { 0 }
}

spec fn can_pass(arguments: [Op], first_slot: Int, payload_count: Int, type_count: Int) -> Bool {
  0 <= first_slot <= min(payload_count, type_count) - arguments.size and every op in arguments {
    op.opcode is :argument | :argument_as and fits(op, first_slot)
  }
}

spec fn are_passed(
  arguments: [Op],
  count: Int,
  first_slot: Int,
  old_payloads: [Int],
  old_types: [TypeId],
  payloads: [Int],
  types: [TypeId],
) -> Bool {
  (every slot in 0..first_slot {
    payloads.get(slot) == old_payloads.get(slot) and types.get(slot) == old_types.get(slot)
  })
    and every slot in first_slot..first_slot + count {
      op = op_at(arguments, slot - first_slot)
      payloads.get(slot) == old_payloads.get(op.a) and types.get(slot) == type_given(op, old_types)
    }
}
