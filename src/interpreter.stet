// Runs one call from the host. It gives the machine its stack, and deals with each of its pauses.
// Frames are data, so deep recursion doesn't use up the host's stack.
part proofs/interpreter, proofs/owners

import ./op_check { Listing }
import ./ops { Op }
import ./op_model { Start, Trace, new_frame }
import ./bytecode { Value }
import ./dispatcher { Dispatcher, FunctionId, choice_is_looked_up }
import ./failures { Ambiguous, Signature }
import ./hierarchy { TypeId }
import ./machine {
  Caller, Machine, Mode, Pause, Setting, Site, Snapshot, arguments_are_mirrored, call_is_ready,
  entry_can_start, host_answered, site_count, stack_grown, type_is_ready, window_size,
}
import ./program { Entry, Program, is_runnable }

// What one call from the host may use.
pub data Limits {
  // How many calls may be in progress at once. This keeps runaway recursion from filling memory.
  max_frames: Size = 100_000,
  // How many instructions may run, or none for no limit.
  max_steps: Size? = none,
} where max_frames >= 1

pub table TrapReason | message: Str {
  overflow           | "the result doesn't fit in 64 bits"
  division_by_zero   | "division by zero"
  unknown_operation  | "the host has no such operation"
  too_many_frames    | "the call would exceed max_frames"
  too_many_steps     | "the code has run for max_steps instructions"
  wrong_argument     | "an argument has the wrong type"
}

// The instruction at position `at` of this version couldn't be carried out.
pub data Trap { version: Signature, at: Int, reason: TrapReason }

Trap is Shown {
  fn text(self) -> Text { "{@version.text}, instruction {@at}: {@reason.message}" }
}

// The function that has this version, or had it.
pub data Owner { entry: Entry, function: FunctionId }

// All that the host has defined. The owners are in the order of their code, and a removed version's
// stays with its code.
pub data Image {
  routines: Dispatcher<Entry>,
  program: Program = Program(),
  owners: List<Owner> = [],
}

// All of the ops have been checked, and each version starts at one that needs only its arguments.
pub spec fn Image.is_sound(self) -> Bool {
  is_runnable(@routines, @program) and @has_owners() and @keeps_code_apart()
}

// Each op that can be run belongs to a version that's still there.
pub spec fn Image.has_owners(self) -> Bool {
  opaque

  (@program.ops.is_empty() or (@owners.first() is some(first) and first.entry.start == 0))
    and every owner, own in @owners {
      @routines.has_body(own.function, own.entry)
        or every at in own.entry.start..@end_of(owner) { not @program.listing().can_run(at) }
    }
}

// Most calls from the host are short. They start on a stack this small, which needs no allocation.
const first_slots = 24
const first_callers = 4

// The stack of a call that has outgrown that one.
type Stack {
  payloads: List<Int>,
  types: List<TypeId>,
  callers: List<Caller> = [],
  sites: List<Site> = [],
}

// A program that calls this proves its claims again, for its own host. So none of those calls the
// host or says that it can't panic. Runtime.call and runtime_laws.stet claim that instead.
pub fn Image.run<E>(
  self,
  function: FunctionId,
  arguments: [Value],
  limits: Limits,
  has_host: Bool,
  host: fn(u32, [Value]) -> Value? fails E,
) -> Value {
  proved require @is_sound()

  claim if succeeds { @start(function, arguments, has_host).can_give(result) }
  claim if not has_host and fails Ambiguous(tie) { @can_tie(function, arguments, tie) }

  @check_ids(function, arguments)
  entry = @select(function, arguments)
  @program.prefetch(entry)
  var machine = Machine {
    next: entry.start,
    held: arguments.first()?.payload else 0,
    deadline: limits.max_steps else 0,
    history: proof_only(Trace { start: @start(function, arguments, has_host), answers: [] }),
  }

  mode = Mode { is_brief: true, is_metered: limits.max_steps is not none }
  spec setting = @setting(mode)
  proof entry_can_start(setting, function, entry)
  if entry.register_count > first_slots {
    var stack = Stack {
      payloads: arguments.map(value => value.payload),
      types: arguments.map(value => value.type_id),
    }

    stack.grow_slots(entry.register_count)
    proof call_begun(self, mode, has_host, function, arguments, entry, stack.snapshot(machine))
    return @run_on_heap(machine, stack, limits, has_host, host)
  }

  var payloads = [0; first_slots], types = [TypeId(0); first_slots]
  var all_callers = [Caller {}; first_callers], no_sites = List<Site>()
  for at, value in arguments { (payloads[at], types[at]) = (value.payload, value.type_id) }

  edit callers = all_callers.first_items(limits.max_frames - 1)
  proof call_begun(self, mode, has_host, function, arguments, entry, Snapshot {
    machine,
    payloads,
    types,
    callers,
  })

  loop {
    // The machine mirrors a run of the model, which began with this call.
    invariant setting.is_in_step(machine, payloads, types, callers)
    invariant identical(machine.history.start, @start(function, arguments, has_host))

    pause = @resume(mode, edit machine, edit payloads, edit types, edit callers, edit no_sites)
    match pause {
      :finished => {
        proof type_is_ready(setting, machine, payloads, types)
        return @result(machine, types)
      }
      :needs_slots | :needs_callers => {
        stack = Stack { payloads: payloads.list(), types: types.list(), callers: callers.list() }
        return @run_on_heap(machine, stack, limits, has_host, host)
      }
      else => @handle(pause, edit machine, edit payloads, edit types, callers, mode, has_host, host)
    }
  }
}

// The model starts in the version that the table gives, with nothing but the arguments.
pub spec fn Image.start(self, function: FunctionId, arguments: [Value], has_host: Bool) -> Start {
  opaque

  types = arguments.map(value => value.type_id)
  first = if @routines.lookup(function, types) is some(entry) { entry.start } else { -1 }
  Start {
    routines: @routines,
    ops: @program.ops,
    has_host,
    frame: new_frame(first, arguments.map(value => value.payload), types),
  }
}

// The tie is that of the host's own call, or of one that the model reaches from there.
pub spec fn Image.can_tie(self, function: FunctionId, arguments: [Value], tie: Ambiguous) -> Bool {
  (tie.call.types == arguments.map(value => value.type_id)
      and @routines.is_tie(function, tie, is_next: false))
    or @start(function, arguments, has_host: false).can_tie(tie)
}

inline fn Image.check_ids(self, function: FunctionId, values: [Value]) {
  claim @routines.has_function(function)
    and every value in values { @routines.has_type(value.type_id) }

  if not @routines.has_function(function) { foreign_id() }
  for value in values {
    if not @routines.has_type(value.type_id) { foreign_id() }
  }
}

inline fn Image.select(self, function: FunctionId, arguments: [Value]) -> Entry {
  spec types = arguments.map(value => value.type_id)

  proved require @routines.has_function(function) and every id in types { @routines.has_type(id) }

  claim never panics
  claim if succeeds {
    @routines.can_call(function, types)
      and @routines.is_chosen(function, types, result, is_next: false)
  }

  claim if fails Ambiguous(tie) {
    tie.call.types == types and @routines.is_tie(function, tie, is_next: false)
  }

  @routines.prefetch(function)
  @routines.select_by(function, arguments, value => value.type_id)
}

pub fn foreign_id() -> never { panic("the host gave an id that isn't this runtime's") }

fn Image.run_on_heap<E>(
  self,
  paused: Machine,
  take stack: Stack,
  limits: Limits,
  has_host: Bool,
  host: fn(u32, [Value]) -> Value? fails E,
) -> Value {
  proved require @has_owners() and @can_resume(paused, stack, limits)
  proved require has_host == paused.history.start.has_host

  claim if succeeds { paused.history.start.can_give(result) }
  claim if not has_host and fails Ambiguous(tie) { paused.history.start.can_tie(tie) }

  var machine = paused
  loop {
    invariant @can_resume(machine, stack, limits)
    invariant identical(machine.history.start, paused.history.start)

    mode = Mode { is_brief: machine.calls_left > 0, is_metered: limits.max_steps is not none }
    if not mode.is_brief and stack.sites.is_empty() { stack.sites.grow_to(site_count, Site {}) }

    pause = @resume(
      mode,
      edit machine,
      edit stack.payloads,
      edit stack.types,
      edit stack.callers,
      edit stack.sites,
    )
    spec before = stack.snapshot(machine)
    match pause {
      :finished => {
        proof type_is_ready(@setting(mode), machine, stack.payloads, stack.types)
        return @result(machine, stack.types)
      }
      :needs_slots => {
        least = if machine.calls_left > 0 { 0 } else { machine.base + window_size }
        stack.grow_slots(max(stack.payloads.size * 3 / 2, least + 4 * first_slots))
        proof stack_grown(@setting(mode), before, stack.snapshot(machine))
      }
      :needs_callers => {
        if machine.depth + 1 >= limits.max_frames { fail @trap(machine, :too_many_frames) }
        stack.callers.grow_to(min(2 * machine.depth + 16, limits.max_frames - 1), Caller {})
        proof stack_grown(@setting(mode), before, stack.snapshot(machine))
      }
      else => @handle(
        pause,
        edit machine,
        edit stack.payloads,
        edit stack.types,
        stack.callers,
        mode,
        has_host,
        host,
      )
    }
  }
}

fn Stack.grow_slots(edit self, size: Size) {
  @payloads.grow_to(size, 0)
  @types.grow_to(size, TypeId(0))
}

inline fn Image.resume(
  self,
  mode: Mode,
  edit machine: Machine,
  edit payloads: [Int],
  edit types: [TypeId],
  edit callers: [Caller],
  edit sites: [Site],
) -> Pause {
  spec setting = @setting(mode)

  proved require @has_owners()
    and setting.is_in_step(machine, payloads, types, callers)
    and setting.are_fresh(sites)

  claim never panics
  claim setting.are_fresh(sites) and machine.continues(old machine, mode)
  claim if succeeds {
    result is not :out_of_steps and setting.has_paused(machine, result, payloads, types, callers)
  }

  pause = match (mode.is_brief, mode.is_metered) {
    (true, false) =>
      machine.resume<1, 0>(@routines, @program, edit payloads, edit types, edit callers, edit sites)
    (true, true) =>
      machine.resume<1, 1>(@routines, @program, edit payloads, edit types, edit callers, edit sites)
    (false, false) =>
      machine.resume<0, 0>(@routines, @program, edit payloads, edit types, edit callers, edit sites)
    (false, true) =>
      machine.resume<0, 1>(@routines, @program, edit payloads, edit types, edit callers, edit sites)
  }

  // What ran after the steps were used up only changed registers, which nobody can have seen.
  if mode.is_metered and @program.positions[machine.next] >= machine.deadline {
    fail Trap { ..@trap(machine, :too_many_steps), at: machine.deadline }
  }

  pause
}

inline fn Image.result(self, machine: Machine, types: [TypeId]) -> Value {
  op = @program.ops[machine.next]
  Value {
    type_id: if op.opcode is :return_as { op.type_id() } else { types[op.b] },
    payload: machine.held,
  }
}

// Calls the host, or else fails with the reason for the pause.
inline fn Image.handle<E>(
  self,
  pause: Pause,
  edit machine: Machine,
  edit payloads: [Int],
  edit types: [TypeId],
  _callers: [Caller],
  _mode: Mode,
  has_host: Bool,
  host: fn(u32, [Value]) -> Value? fails E,
) {
  spec setting = @setting(_mode)

  proved require @has_owners() and setting.has_paused(machine, pause, payloads, types, _callers)
  proved require has_host == machine.history.start.has_host
  proved require pause is :needs_host | :wrong_argument | :no_choice | :overflow | :division_by_zero

  claim if succeeds { setting.is_in_step(machine, payloads, types, _callers) }
  claim identical(machine.history.start, old machine.history.start)
  claim if not has_host and fails Ambiguous(tie) { machine.history.start.can_tie(tie) }

  if pause is :overflow { fail @trap(machine, :overflow) }
  if pause is :division_by_zero { fail @trap(machine, :division_by_zero) }
  if pause is :wrong_argument { fail @trap(machine, :wrong_argument) }

  spec before = Snapshot { machine, payloads, types, callers: _callers }
  proof call_is_ready(setting, machine, payloads[machine.base..], types[machine.base..])
  op = @program.ops[machine.next]
  sources = @program.ops[machine.next + 1..][..op.a]
  spec passed = machine.frame().passed(@program.ops)
  var few = [unset, unset, unset, unset], many = List<Value>()
  if sources.size > few.size { many.grow_to(sources.size, unset) }
  edit arguments = if many.is_empty() { few[..sources.size] } else { many[..] }
  gather(
    sources,
    payloads[machine.base..],
    types[machine.base..],
    edit arguments,
    proof_only(passed),
  )
  if pause is :no_choice {
    sought = if op.opcode.has_signature() {
      sources.map(source => source.type_id())
    } else {
      arguments.map(value => value.type_id)
    }

    prove sought == machine.frame().sought_types(@program.ops)
    @routines.explain(FunctionId(op.id()), sought, is_next: op.opcode is :call_next)
  }

  if not has_host { fail @trap(machine, :unknown_operation) }

  // The host sees just what the model would show it.
  prove arguments == passed
  value = host(op.id(), arguments) else fail @trap(machine, :unknown_operation)
  if not @routines.has_type(value.type_id) { foreign_id() }

  (payloads[machine.base + op.to], types[machine.base + op.to]) = (value.payload, value.type_id)
  machine.held = value.payload
  machine.next += 1 + sources.size
  machine.history = proof_only(machine.history.then(value))
  proof host_answered(
    setting,
    before,
    Snapshot { machine, payloads, types, callers: _callers },
    value,
  )
}

inline fn gather(
  sources: [Op],
  payloads: [Int],
  types: [TypeId],
  edit arguments: [Value],
  _passed: ProofOnly<List<Value>>,
) {
  proved require are_sources(sources, payloads, types, _passed) and arguments.size == sources.size

  claim never panics
  claim arguments == _passed

  for at, source in sources {
    arguments[at] = Value { type_id: source.passed_type(types), payload: payloads[source.a] }
  }
}

const unset = Value { type_id: TypeId(0), payload: 0 }

fn Image.trap(self, machine: Machine, reason: TrapReason) -> Trap {
  proved require @has_owners()
    and 0 <= machine.next < min(@program.ops.size, @program.positions.size)
    and @program.listing().can_run(machine.next)

  claim never panics

  owner = @owners[@owners.partition_point(other => other.entry.start <= machine.next) - 1]
  version = @routines.describe_version(owner.function, owner.entry)
  Trap { version, at: @program.positions[machine.next], reason }
}
