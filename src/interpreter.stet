// Runs one call from the host. It gives the machine its stack, and deals with each of its pauses.
// Frames are data, so deep recursion doesn't use up the host's stack.
import ./bytecode { Value }
import ./dispatcher { Dispatcher, FunctionId }
import ./failures { Signature }
import ./hierarchy { TypeId }
import ./machine { Caller, Machine, Mode, Pause, Site, site_count, window_size }
import ./program { Entry, Program, is_runnable }

// What one call from the host may use.
pub data Limits {
  // How many calls may be in progress at once. This keeps runaway recursion from filling memory.
  max_frames: Size = 100_000,
  // How many instructions may run, or none for no limit.
  max_steps: Size? = none,
} where max_frames >= 1

pub table TrapReason | message: Str {
  overflow           | "the result doesn't fit in 64 bits"
  division_by_zero   | "division by zero"
  unknown_operation  | "the host has no such operation"
  too_many_frames    | "the call would exceed max_frames"
  too_many_steps     | "the code has run for max_steps instructions"
}

// The instruction at position `at` of this version couldn't be carried out.
pub data Trap { version: Signature, at: Int, reason: TrapReason }

Trap is Shown {
  fn text(self) -> Text { "{@version.text}, instruction {@at}: {@reason.message}" }
}

// The function that has this version.
pub data Owner { entry: Entry, function: FunctionId }

// All that the host has defined. The owners are in the order of their code.
pub data Image {
  routines: Dispatcher<Entry>,
  program: Program = Program(),
  owners: List<Owner> = [],
}

// All of the ops have been checked, and each version starts at one that needs only its arguments.
pub spec fn Image.is_sound(self) -> Bool { is_runnable(@routines, @program) and @has_owners() }

pub spec fn Image.has_owners(self) -> Bool {
  opaque

  (@program.ops.is_empty() or (@owners.first() is some(first) and first.entry.start == 0))
    and every owner in @owners { @routines.has_body(owner.function, owner.entry) }
}

// Most calls from the host are short. They start on a stack this small, which needs no allocation.
const first_slots = 24
const first_callers = 4

// The stack of a call that has outgrown that one.
type Stack {
  payloads: List<Int>,
  types: List<TypeId>,
  callers: List<Caller> = [],
  sites: List<Site> = [],
}

pub fn Image.run<E>(
  self,
  function: FunctionId,
  arguments: [Value],
  limits: Limits,
  host: fn(u32, [Value]) -> Value? fails E,
) -> Value {
  @routines.prefetch(function)
  entry = @routines.select_by(function, arguments, value => value.type_id)
  @program.prefetch(entry)
  held = arguments.first()?.payload else 0
  var machine = Machine { next: entry.start, held, deadline: limits.max_steps else 0 }
  if entry.register_count > first_slots {
    var stack = Stack {
      payloads: arguments.map(value => value.payload),
      types: arguments.map(value => value.type_id),
    }

    stack.grow_slots(entry.register_count)
    return @run_on_heap(machine, stack, limits, host)
  }

  // The verifier has made sure that no code reads a slot before it's set.
  var payloads = [0; first_slots], types = [TypeId(0); first_slots]
  var all_callers = [Caller {}; first_callers], no_sites = List<Site>()
  for at, value in arguments { (payloads[at], types[at]) = (value.payload, value.type_id) }

  edit callers = all_callers.first_items(limits.max_frames - 1)
  mode = Mode { is_brief: true, is_metered: limits.max_steps is not none }
  loop {
    pause = @resume(mode, edit machine, edit payloads, edit types, edit callers, edit no_sites)
    match pause {
      :finished => return @result(machine, types)
      :needs_slots | :needs_callers => {
        stack = Stack { payloads: payloads.list(), types: types.list(), callers: callers.list() }
        return @run_on_heap(machine, stack, limits, host)
      }
      else => @handle(pause, edit machine, edit payloads, edit types, host)
    }
  }
}

fn Image.run_on_heap<E>(
  self,
  paused: Machine,
  take stack: Stack,
  limits: Limits,
  host: fn(u32, [Value]) -> Value? fails E,
) -> Value {
  var machine = paused
  loop {
    mode = Mode { is_brief: machine.calls_left > 0, is_metered: limits.max_steps is not none }
    if not mode.is_brief and stack.sites.is_empty() { stack.sites.grow_to(site_count, Site {}) }

    pause = @resume(
      mode,
      edit machine,
      edit stack.payloads,
      edit stack.types,
      edit stack.callers,
      edit stack.sites,
    )
    match pause {
      :finished => return @result(machine, stack.types)
      :needs_slots => {
        least = if machine.calls_left > 0 { 0 } else { machine.base + window_size }
        stack.grow_slots(max(stack.payloads.size * 3 / 2, least + 4 * first_slots))
      }
      :needs_callers => {
        if machine.depth + 1 >= limits.max_frames { fail @trap(machine, :too_many_frames) }
        stack.callers.grow_to(min(2 * machine.depth + 16, limits.max_frames - 1), Caller {})
      }
      else => @handle(pause, edit machine, edit stack.payloads, edit stack.types, host)
    }
  }
}

fn Stack.grow_slots(edit self, size: Size) {
  @payloads.grow_to(size, 0)
  @types.grow_to(size, TypeId(0))
}

inline fn Image.resume(
  self,
  mode: Mode,
  edit machine: Machine,
  edit payloads: [Int],
  edit types: [TypeId],
  edit callers: [Caller],
  edit sites: [Site],
) -> Pause {
  pause = match (mode.is_brief, mode.is_metered) {
    (true, false) =>
      machine.resume<1, 0>(@routines, @program, edit payloads, edit types, edit callers, edit sites)
    (true, true) =>
      machine.resume<1, 1>(@routines, @program, edit payloads, edit types, edit callers, edit sites)
    (false, false) =>
      machine.resume<0, 0>(@routines, @program, edit payloads, edit types, edit callers, edit sites)
    (false, true) =>
      machine.resume<0, 1>(@routines, @program, edit payloads, edit types, edit callers, edit sites)
  }

  // What ran after the steps were used up only changed registers, which nobody can have seen.
  if mode.is_metered and @program.positions[machine.next] >= machine.deadline {
    fail Trap { ..@trap(machine, :too_many_steps), at: machine.deadline }
  }

  pause
}

inline fn Image.result(self, machine: Machine, types: [TypeId]) -> Value {
  op = @program.ops[machine.next]
  Value {
    type_id: if op.opcode is :return_as { op.type_id() } else { types[op.b] },
    payload: machine.held,
  }
}

// Calls the host, or else fails with the reason for the pause.
inline fn Image.handle<E>(
  self,
  pause: Pause,
  edit machine: Machine,
  edit all_payloads: [Int],
  edit all_types: [TypeId],
  host: fn(u32, [Value]) -> Value? fails E,
) {
  edit payloads = all_payloads[machine.base..]
  edit types = all_types[machine.base..]
  if pause is not :needs_host { return @fail_for(pause, machine, types) }

  op = @program.ops[machine.next]
  sources = @program.ops[machine.next + 1..][..op.a]
  var few = [unset, unset, unset, unset], many = List<Value>()
  if sources.size > few.size { many.grow_to(sources.size, unset) }
  edit arguments = if many.is_empty() { few[..sources.size] } else { many[..] }
  for at, source in sources {
    arguments[at] = Value { type_id: source.passed_type(types), payload: payloads[source.a] }
  }

  value = host(op.id(), arguments) else fail @trap(machine, :unknown_operation)
  (payloads[op.to], types[op.to]) = (value.payload, value.type_id)
  machine.held = value.payload
  machine.next += 1 + sources.size
}

fn Image.fail_for(self, pause: Pause, machine: Machine, types: [TypeId]) {
  if pause is :overflow { fail @trap(machine, :overflow) }
  if pause is :division_by_zero { fail @trap(machine, :division_by_zero) }

  op = @program.ops[machine.next]
  sources = @program.ops[machine.next + 1..][..op.a]
  _ = @routines.select(FunctionId(op.id()), sources.map(source => source.passed_type(types)))
  panic("the machine found no choice in the same table")
}

const unset = Value { type_id: TypeId(0), payload: 0 }

fn Image.trap(self, machine: Machine, reason: TrapReason) -> Trap {
  owner = @owners[@owners.partition_point(other => other.entry.start <= machine.next) - 1]
  version = @routines.describe_version(owner.function, entry => entry == owner.entry)
  Trap { version, at: @program.positions[machine.next], reason }
}
