// Why each thing that the machine does keeps it in step with the model.
part of machine

proof fn op_is_sound(setting: Setting, machine: Machine) {
  require setting.follows(machine)
  claim setting.program.listing().is_sound_at(setting.routines, machine.next)
}

proof fn only_inputs_matter(
  op: Op,
  extra: Op,
  a: Int,
  b: Int,
  held: Int,
  other_a: Int,
  other_b: Int,
  other_held: Int,
) {
  require a == other_a or not op.opcode.reads_a(),
    b == other_b or not op.opcode.reads_b(),
    held == other_held or not op.opcode.reads_held()
  claim computed(op, extra, a, b, held) == computed(op, extra, other_a, other_b, other_held)
  claim is_taken(op, extra, a, b) == is_taken(op, extra, other_a, other_b)
}

pub proof fn type_is_ready(setting: Setting, machine: Machine, payloads: [Int], types: [TypeId]) {
  spec op = setting.op(machine)

  require setting.has_registers(machine, payloads, types, 0)

  claim if op.opcode.reads_type() { types.get(op.b) == machine.frame().type_of(op) }
  claim if op.opcode.reads_type() or op.opcode.names_type() {
    setting.routines.has_type(machine.frame().type_of(op))
  }
}

// The next op is in bounds, and whatever it reads is what the model would.
proof fn op_is_ready(setting: Setting, machine: Machine, payloads: [Int], types: [TypeId]) {
  spec op = setting.op(machine)
  spec extra = op_at(setting.program.ops, machine.next + 1)
  spec frame = machine.frame()

  require setting.can_run(machine, payloads, types)

  claim machine.is_at(setting.program.ops, op.opcode, payloads.size)
    and op.opcode is not :argument | :argument_as | :extension
  claim machine.computes(setting.program.ops, payloads)
    == computed(op, extra, frame.payload(op.a), frame.payload(op.b), frame.held)
  claim if op.opcode.reads_a() { payloads[op.a] == frame.payload(op.a) }
  claim if op.opcode.reads_b() { payloads[op.b] == frame.payload(op.b) }
  claim if op.opcode.reads_held() { machine.held == frame.held }
  claim if op.opcode.reads_type() or op.opcode.names_type() {
    type_given(op, types) == frame.type_of(op) and setting.routines.has_type(frame.type_of(op))
  }

  claim if op.opcode is :jump_if_no_next {
    can_choose(setting.routines, setting.program.ops, machine.next, extra)
  }

  op_is_sound(setting, machine)
  only_inputs_matter(
    op,
    extra,
    payloads.get(op.a) else 0,
    payloads.get(op.b) else 0,
    machine.held,
    frame.payload(op.a),
    frame.payload(op.b),
    frame.held,
  )
}

spec fn Setting.has_run(self, before: Snapshot, after: Snapshot) -> Bool {
  (op, frame, code) = (@op(before.machine), before.machine.frame(), @program.ops)
  if op.opcode.jumps() {
    was_taken = if op.opcode is :jump_if_no_next {
      has_no_next(@routines, code, frame.next)
    } else {
      is_taken(op, op_at(code, frame.next + 1), frame.payload(op.a), frame.payload(op.b))
    }

    after.payloads == before.payloads
      and after.types == before.types
      and after.machine.has_jumped(before.machine, @mode, @program, was_taken)
  } else if op.opcode.writes_type() {
    after.payloads == before.payloads
      and after.machine.has_typed(before.machine, code, before.types, after.types)
  } else {
    op.opcode.writes_payload()
      and after.types == before.types
      and after.machine.has_computed(before.machine, code, before.payloads, after.payloads, true)
  }
}

proof fn op_was_run(setting: Setting, before: Snapshot, after: Snapshot) {
  spec op = setting.op(before.machine)

  require setting.can_run(before.machine, before.payloads, before.types), not op.opcode.calls()
  require setting.has_run(before, after),
    identical(after.machine.history, before.machine.history.then(none))

  claim setting.can_run(after.machine, after.payloads, after.types)
  claim after.machine.is_in_frame(before.machine)
    and after.machine.continues(before.machine, setting.mode)

  (frame, listing) = (before.machine.frame(), setting.program.listing())
  op_is_ready(setting, before.machine, before.payloads, before.types)
  prove after.machine.history.state() == State {
    frame: if op.opcode.jumps() {
      Frame { ..frame, next: after.machine.next }
    } else {
      frame.after(op, op_at(setting.program.ops, frame.next + 1))
    },
    callers: before.machine.waiting(),
  }

  prove after.machine.frame().next == after.machine.next
  if listing.ready_at(frame.next) is some(ready) {
    prove listing.leads_to(ready, op, after.machine.next) and setting.follows(after.machine) by {
      op_is_sound(setting, before.machine)
    }

    prove mirrors(
      setting.routines,
      setting.program,
      after.machine.frame(),
      after.payloads,
      after.types,
      0,
      -1,
    ) by {
      unfold mirrors(setting.routines, setting.program, frame, before.payloads, before.types, 0, -1)
    }
  }
}

// Moving slots about

proof fn mirror_moved(
  setting: Setting,
  frame: Frame,
  spared: Int,
  payloads: [Int],
  types: [TypeId],
  base: Int,
  new_payloads: [Int],
  new_types: [TypeId],
  new_base: Int,
) {
  require mirrors(setting.routines, setting.program, frame, payloads, types, base, spared),
    payloads.size == types.size,
    base >= 0
  require every at in base..min(payloads.size, base + frame_size_at(setting.program, frame.next)) {
    new_payloads.get(new_base + at - base) == payloads[at]
      and new_types.get(new_base + at - base) == types[at]
  }

  claim mirrors(setting.routines, setting.program, frame, new_payloads, new_types, new_base, spared)
}

pub spec fn Snapshot.keeps_slots(self, before: Snapshot, end: Int) -> Bool {
  @payloads.size == @types.size
    and before.payloads.size == before.types.size
    and end <= before.payloads.size <= @payloads.size
    and every at in 0..end {
      @payloads[at] == before.payloads[at] and @types[at] == before.types[at]
    }
}

proof fn callers_still_wait(
  setting: Setting,
  waiting: [Waiting],
  base: Int,
  before: Snapshot,
  after: Snapshot,
) {
  require all_wait(
    setting.routines, setting.program, waiting, before.callers, base, before.payloads, before.types,
  )
  require after.keeps_slots(before, base),
    every at in 0..waiting.size { after.callers.get(at) == before.callers.get(at) }
  decreases waiting.size
  claim all_wait(
    setting.routines, setting.program, waiting, after.callers, base, after.payloads, after.types,
  )

  if waiting.last() is some(last) {
    caller = before.callers[waiting.size - 1]
    callers_still_wait(setting, waiting[..waiting.size - 1], caller.base, before, after)
  }
}

pub spec fn Snapshot.window(self, start: Int, size: Int) -> Snapshot {
  require 0 <= start <= start + size <= min(@payloads.size, @types.size)

  Snapshot { ..self, payloads: @payloads[start..start + size], types: @types[start..start + size] }
}

pub proof fn window_opened(setting: Setting, whole: Snapshot, size: Int) {
  spec base = whole.machine.base
  spec window = whole.window(base, size)

  require setting.has_frame(whole.machine, whole.payloads, whole.types, base)
  require base + size == whole.payloads.size or (size >= 256 and base + size <= whole.payloads.size)

  claim setting.has_frame(whole.machine, window.payloads, window.types, 0)
}

spec fn Setting.has_used_window(self, before: Snapshot, after: Snapshot, size: Int) -> Bool {
  @is_in_step(before.machine, before.payloads, before.types, before.callers)
    and after.keeps_slots(before, before.machine.base)
    and 0 <= size <= before.payloads.size - before.machine.base
}

proof fn frame_put_back(setting: Setting, before: Snapshot, after: Snapshot, size: Int) {
  spec base = before.machine.base
  spec window = after.window(base, size)

  require setting.has_used_window(before, after, size),
    after.keeps_callers(before),
    after.machine.is_in_frame(before.machine)
  require setting.has_registers(after.machine, window.payloads, window.types, 0)

  claim setting.has_registers(after.machine, after.payloads, after.types, base)
  claim setting.has_callers(after.machine, after.payloads, after.types, after.callers)

  callers_still_wait(setting, before.machine.waiting(), base, before, after)
}

proof fn window_paused(
  setting: Setting,
  before: Snapshot,
  after: Snapshot,
  size: Int,
  pause: Pause,
) {
  require setting.has_used_window(before, after, size),
    setting.has_stopped(before, after.window(before.machine.base, size), pause)
  claim setting.has_paused(after.machine, pause, after.payloads, after.types, after.callers)

  frame_put_back(setting, before, after, size)
}

proof fn window_closed(
  setting: Setting,
  before: Snapshot,
  after: Snapshot,
  size: Int,
  returned: TypeId?,
) {
  spec base = before.machine.base
  spec window = after.window(base, size)

  require setting.has_used_window(before, after, size), setting.has_left(before, window, returned)

  claim if returned is some(type_id) {
    setting.is_returning(after.machine, type_id, after.payloads, after.types, after.callers)
  } else {
    setting.is_in_step(after.machine, after.payloads, after.types, after.callers)
  }

  if returned is not none or setting.has_stayed(before, window) {
    frame_put_back(setting, before, after, size)
    return
  }

  (machine, depth) = (after.machine, before.machine.depth)
  unfold setting.is_called_from(window, base, before.machine.waiting())
  mirror_moved(
    setting,
    machine.frame(),
    -1,
    window.payloads,
    window.types,
    machine.base - base,
    after.payloads,
    after.types,
    machine.base,
  )
  callers_still_wait(setting, before.machine.waiting(), base, before, after)
}

pub proof fn stack_grown(setting: Setting, before: Snapshot, after: Snapshot) {
  spec machine = before.machine

  require setting.is_in_step(machine, before.payloads, before.types, before.callers)
  require after.keeps_slots(before, before.payloads.size),
    before.callers.is_prefix_of(after.callers)

  claim setting.is_in_step(machine, after.payloads, after.types, after.callers)

  callers_still_wait(setting, machine.waiting(), machine.base, before, after)
}

// Calling and returning

pub spec fn Setting.can_pass_from(
  self,
  frame: Frame,
  op: Op,
  payloads: [Int],
  types: [TypeId],
) -> Bool {
  op.opcode is :argument | :argument_as
    and fits(op, frame_size_at(@program, frame.next))
    and payloads.get(op.a) == frame.payload(op.a)
    and type_given(op, types) == frame.type_of(op)
    and @routines.has_type(frame.type_of(op))
}

pub proof fn call_is_ready(setting: Setting, machine: Machine, payloads: [Int], types: [TypeId]) {
  spec op = setting.op(machine)
  spec code = setting.program.ops

  require setting.has_frame(machine, payloads, types, 0), op.opcode.calls()

  claim machine.next + op.length() < code.size
    and op.b + 1 == frame_size_at(setting.program, machine.next)
    and op.to <= op.b
  claim every at in machine.next + 1..machine.next + op.length() {
    setting.can_pass_from(machine.frame(), code[at], payloads, types)
  }

  claim if is_dispatch(op) {
    can_dispatch(setting.routines, code, machine.next, machine.frame().passed_types(code))
  }

  op_is_sound(setting, machine)
}

spec fn Setting.has_passed(self, machine: Machine, payloads: [Int], types: [TypeId]) -> Bool {
  start = @op(machine).b + 1
  end = start + @op(machine).a
  @can_run(machine, payloads, types)
    and end <= payloads.size
    and payloads[start..end] == machine.frame().passed_payloads(@program.ops)
    and types[start..end] == machine.frame().passed_types(@program.ops)
}

proof fn arguments_passed(setting: Setting, before: Snapshot, payloads: [Int], types: [TypeId]) {
  spec machine = before.machine
  spec op = setting.op(machine)
  spec end = machine.next + 1 + op.a

  require setting.can_run(machine, before.payloads, before.types),
    op.opcode.calls(),
    end <= setting.program.ops.size
  require payloads.size == before.payloads.size,
    types.size == payloads.size,
    op.b + 1 + op.a <= payloads.size
  require are_passed(
    setting.program.ops[machine.next + 1..end],
    op.a,
    op.b + 1,
    before.payloads,
    before.types,
    payloads,
    types,
  )

  claim setting.has_passed(machine, payloads, types)

  call_is_ready(setting, machine, before.payloads, before.types)
}

pub proof fn entry_can_start(setting: Setting, function: FunctionId, entry: Entry) {
  require is_runnable(setting.routines, setting.program), setting.routines.has_body(function, entry)
  claim setting.program.can_enter(entry, setting.routines.arity_of(function))
}

proof fn callee_can_start(setting: Setting, at: Int, types: [TypeId]) {
  require is_runnable(setting.routines, setting.program),
    can_dispatch(setting.routines, setting.program.ops, at, types)
  claim callee_at(setting.routines, setting.program.ops, at, types) is not some(entry)
    or setting.program.can_enter(entry, types.size)
}

pub proof fn arguments_are_mirrored(
  setting: Setting,
  entry: Entry,
  frame: Frame,
  payloads: [Int],
  types: [TypeId],
  base: Size,
) {
  spec end = base + frame.types.size

  require setting.program.can_enter(entry, frame.types.size),
    frame.next == entry.start,
    end <= min(payloads.size, types.size)
  require payloads[base..end] == frame.payloads,
    types[base..end] == frame.types,
    every id in frame.types { setting.routines.has_type(id) }

  claim mirrors(setting.routines, setting.program, frame, payloads, types, base, -1)
}

// While a call is made, the registers other than its result's are as the next op needs them.
proof fn caller_can_wait(
  setting: Setting,
  machine: Machine,
  payloads: [Int],
  types: [TypeId],
  base: Int,
) {
  spec op = setting.op(machine)
  spec after = machine.next + op.length()
  spec moved = Frame { ..machine.frame(), next: after }
  spec listing = setting.program.listing()

  require setting.has_frame(machine, payloads, types, base), op.opcode.calls()

  claim mirrors(setting.routines, setting.program, moved, payloads, types, base, op.to)
  claim frame_size_at(setting.program, after) == op.b + 1
    and frame_size_at(setting.program, machine.next) == op.b + 1
    and op.to <= op.b
  claim listing.is_no_later(after - 1, after) and listing.is_no_later(machine.next, after)

  op_is_sound(setting, machine)
  unfold listing.is_sound_at(setting.routines, machine.next)

  unfold mirrors(setting.routines, setting.program, machine.frame(), payloads, types, base, -1)
  unfold mirrors(setting.routines, setting.program, moved, payloads, types, base, op.to)
}

proof fn callee_entered(setting: Setting, before: Machine, after: Snapshot) {
  spec op = setting.op(before)
  spec machine = after.machine
  spec passed = before.frame().passed_types(setting.program.ops)

  require setting.has_passed(before, after.payloads, after.types),
    is_dispatch(op),
    not before.is_out_of_steps(setting.mode, setting.program)
  require identical(machine.history, before.history.then(none)), machine.calls_left >= 0
  require machine.depth == before.depth + 1,
    machine.base == before.base + op.b + 1,
    op.a == 0 or machine.held == after.payloads[op.b + 1]
  require not setting.mode.is_metered
    or machine.deadline == before.deadline - position_of(setting.program, before.next) - 1
  require before.frame().callee(setting.routines, setting.program.ops) is some(entry)
    and machine.next == entry.start
    and (not setting.mode.is_brief or op.b + 1 + entry.register_count <= after.payloads.size)
  require after.callers.get(before.depth) is some(caller)
    and caller.next == before.next + op.length()
    and caller.base == before.base
    and caller.result == op.to

  claim setting.is_called_from(after, before.base, before.waiting())

  frame = new_frame(machine.next, before.frame().passed_payloads(setting.program.ops), passed)

  prove can_dispatch(setting.routines, setting.program.ops, before.next, passed) by {
    call_is_ready(setting, before, after.payloads, after.types)
  }

  callee_can_start(setting, before.next, passed)
  caller_can_wait(setting, before, after.payloads, after.types, 0)
  if before.frame().callee(setting.routines, setting.program.ops) is some(entry) {
    arguments_are_mirrored(setting, entry, frame, after.payloads, after.types, op.b + 1)
  }
}

spec fn Snapshot.has_stored(self, before: Snapshot, slot: Int, type_id: TypeId) -> Bool {
  0 <= slot < min(before.payloads.size, before.types.size)
    and @callers == before.callers
    and @machine.calls_left == before.machine.calls_left
    and @payloads == before.payloads.with_item_at(slot, @machine.held)
    and @types == before.types.with_item_at(slot, type_id)
}

proof fn result_is_mirrored(
  setting: Setting,
  waiting: Waiting,
  base: Size,
  before: Snapshot,
  after: Snapshot,
  type_id: TypeId,
) {
  spec frame = waiting.frame.given(waiting.result, after.machine.held, type_id)

  require mirrors(
    setting.routines, setting.program, waiting.frame, before.payloads, before.types, base,
    waiting.result,
  )
  require after.has_stored(before, base + waiting.result, type_id),
    setting.routines.has_type(type_id)

  claim mirrors(setting.routines, setting.program, frame, after.payloads, after.types, base, -1)
}

proof fn caller_resumed(setting: Setting, before: Snapshot, after: Snapshot, type_id: TypeId) {
  spec callee = before.machine
  spec machine = after.machine

  require setting.is_returning(callee, type_id, before.payloads, before.types, before.callers),
    not callee.is_out_of_steps(setting.mode, setting.program)
  require identical(machine.history, callee.history.then(none)),
    machine.depth == callee.depth - 1,
    machine.held == callee.held
  require before.callers.get(machine.depth) is some(caller)
    and machine.base == caller.base
    and machine.next == caller.next
    and after.has_stored(before, caller.base + caller.result, type_id)
  require not setting.mode.is_metered
    or machine.deadline
      == callee.deadline
        + position_of(setting.program, machine.next - 1)
        - position_of(setting.program, callee.next)

  claim setting.is_in_step(machine, after.payloads, after.types, after.callers)

  (last, earlier) = (callee.waiting()[machine.depth], callee.waiting()[..machine.depth])
  prove machine.history.state()
    == State { frame: last.frame.given(last.result, machine.held, type_id), callers: earlier }

  unfold all_wait(
    setting.routines,
    setting.program,
    callee.waiting(),
    before.callers,
    callee.base,
    before.payloads,
    before.types,
  )
  result_is_mirrored(setting, last, machine.base, before, after, type_id)
  callers_still_wait(setting, earlier, machine.base, before, after)
}

pub proof fn host_answered(setting: Setting, before: Snapshot, after: Snapshot, value: Value) {
  spec asking = before.machine
  spec machine = after.machine
  spec op = setting.op(asking)

  require setting.has_paused(asking, :needs_host, before.payloads, before.types, before.callers),
    setting.routines.has_type(value.type_id)
  require asking.history.start.has_host
  require identical(machine.history, asking.history.then(value)),
    machine.has_only_moved(asking),
    machine.deadline == asking.deadline
  require machine.next == asking.next + op.length(),
    machine.held == value.payload,
    after.has_stored(before, asking.base + op.to, value.type_id)

  claim setting.is_in_step(machine, after.payloads, after.types, after.callers)

  caller_can_wait(setting, asking, before.payloads, before.types, asking.base)
  callers_still_wait(setting, asking.waiting(), asking.base, before, after)
}
