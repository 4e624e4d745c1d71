// Runs one call from the host. It gives the machine its stack, and deals with each of its pauses.
// Frames are data, so deep recursion doesn't use up the host's stack.
import hint
import ./bytecode { Value }
import ./dispatcher { Dispatcher, FunctionId }
import ./failures { Signature }
import ./hierarchy { TypeId }
import ./machine { Caller, Machine, Mode, Pause, Site, site_count, window_size }
import ./program { Entry, Program }

// What one call from the host may use.
pub data Limits {
  // How many calls may be in progress at once. This keeps runaway recursion from filling memory.
  max_frames: Size = 100_000,
  // How many instructions may run, or none for no limit.
  max_steps: Size? = none,
} where max_frames >= 1

pub table TrapReason | message: Str {
  overflow           | "the result doesn't fit in 64 bits"
  division_by_zero   | "division by zero"
  unknown_operation  | "the host has no such operation"
  too_many_frames    | "the call would exceed max_frames"
  too_many_steps     | "the code has run for max_steps instructions"
}

// The instruction at position `at` of this version couldn't be carried out.
pub data Trap { version: Signature, at: Int, reason: TrapReason }

Trap is Shown {
  fn text(self) -> Text { "{@version.text}, instruction {@at}: {@reason.message}" }
}

// The function that has the version whose code starts here.
pub data Owner { start: Size, function: FunctionId }

// All that the host has defined. The owners are in the order of their code.
pub data Image {
  routines: Dispatcher<Entry>,
  program: Program = Program(),
  owners: List<Owner> = [],
}

// Most calls from the host are short. They start on a stack this small, which needs no allocation.
const brief_slots = 32
const brief_callers = 4

pub fn Image.run<E>(
  self,
  function: FunctionId,
  arguments: [Value],
  limits: Limits,
  host: fn(u32, [Value]) -> Value? fails E,
) -> Value {
  entry = @routines.select_by(function, arguments, value => value.type_id)
  held = arguments.first()?.payload else 0
  var machine = Machine { next: entry.start, held, deadline: limits.max_steps else 0 }
  if limits.max_steps is not none or entry.register_count > brief_slots {
    payloads = arguments.map(value => value.payload)
    return @run_long(machine, payloads, arguments.map(value => value.type_id), [], limits, host)
  }

  // The verifier has made sure that no code reads a slot before it's set.
  var payloads = [0; brief_slots], types = [TypeId(0); brief_slots]
  var callers = [Caller {}; brief_callers]
  for at, value in arguments { (payloads[at], types[at]) = (value.payload, value.type_id) }

  max_callers = min(brief_callers, limits.max_frames - 1)
  loop {
    pause = @resume_brief(edit machine, edit payloads, edit types, edit callers[..max_callers])
    match pause {
      :finished => return @result(machine, types)
      :needs_room => return @run_long(
        machine,
        payloads.list(),
        types.list(),
        callers[..max_callers].list(),
        limits,
        host,
      )
      else => @handle(pause, edit machine, edit payloads, edit types, host)
    }
  }
}

// Carries on with a stack that can grow.
fn Image.run_long<E>(
  self,
  paused: Machine,
  take payloads: List<Int>,
  take types: List<TypeId>,
  take callers: List<Caller>,
  limits: Limits,
  host: fn(u32, [Value]) -> Value? fails E,
) -> Value {
  hint.no_inline()
  var machine = paused, sites = List.filled(site_count, Site {})
  is_metered = limits.max_steps is not none
  loop {
    pause = if is_metered {
      @resume_metered(edit machine, edit payloads, edit types, edit callers, edit sites)
    } else {
      @resume_long(edit machine, edit payloads, edit types, edit callers, edit sites)
    }

    // What ran after the steps were used up was only arithmetic, which nobody can have seen.
    if is_metered and @program.positions[machine.next] >= machine.deadline {
      fail Trap { ..@trap(machine, :too_many_steps), at: machine.deadline }
    }

    match pause {
      :finished => return @result(machine, types)
      :needs_room if machine.base + window_size > payloads.size => {
        size = window_size + max(machine.base + machine.base / 2, 4 * brief_slots)
        payloads.grow_to(size, 0)
        types.grow_to(size, TypeId(0))
      }
      :needs_room => {
        if machine.depth + 1 >= limits.max_frames { fail @trap(machine, :too_many_frames) }
        callers.grow_to(min(2 * callers.size + 16, limits.max_frames - 1), Caller {})
      }
      else => @handle(pause, edit machine, edit payloads, edit types, host)
    }
  }
}

fn Image.resume_brief(
  self,
  edit machine: Machine,
  edit payloads: [Int],
  edit types: [TypeId],
  edit callers: [Caller],
) -> Pause {
  hint.no_inline()
  var sites = List<Site>()
  machine.resume(:brief, @routines, @program, edit payloads, edit types, edit callers, edit sites)
}

fn Image.resume_long(
  self,
  edit machine: Machine,
  edit payloads: [Int],
  edit types: [TypeId],
  edit callers: [Caller],
  edit sites: [Site],
) -> Pause {
  hint.no_inline()
  machine.resume(
    :long,
    @routines,
    @program,
    edit payloads,
    edit types,
    edit callers,
    edit sites[..site_count],
  )
}

fn Image.resume_metered(
  self,
  edit machine: Machine,
  edit payloads: [Int],
  edit types: [TypeId],
  edit callers: [Caller],
  edit sites: [Site],
) -> Pause {
  hint.no_inline()
  machine.resume(
    :metered,
    @routines,
    @program,
    edit payloads,
    edit types,
    edit callers,
    edit sites[..site_count],
  )
}

inline fn Image.result(self, machine: Machine, types: [TypeId]) -> Value {
  op = @program.ops[machine.next]
  Value {
    type_id: if op.opcode is :return_as { op.type_id() } else { types[op.b] },
    payload: machine.held,
  }
}

// Calls the host, or else fails with the reason for the pause.
fn Image.handle<E>(
  self,
  pause: Pause,
  edit machine: Machine,
  edit all_payloads: [Int],
  edit all_types: [TypeId],
  host: fn(u32, [Value]) -> Value? fails E,
) {
  op = @program.ops[machine.next]
  edit payloads = all_payloads[machine.base..]
  edit types = all_types[machine.base..]
  if pause is :overflow { fail @trap(machine, :overflow) }
  if pause is :division_by_zero { fail @trap(machine, :division_by_zero) }

  sources = @program.ops[machine.next + 1..][..op.a]
  var few = [unset; 4], many = List<Value>()
  if sources.size > few.size { many.grow_to(sources.size, unset) }
  edit arguments = if many.is_empty() { few[..sources.size] } else { many[..] }
  for at, source in sources {
    arguments[at] = Value { type_id: source.passed_type(types), payload: payloads[source.a] }
  }

  called = u32.wrap(op.constant)
  if pause is :no_choice {
    _ = @routines.select(FunctionId(called), arguments.map(value => value.type_id))
    panic("the machine found no choice in the same table")
  }

  value = host(called, arguments) else fail @trap(machine, :unknown_operation)
  (payloads[op.to], types[op.to]) = (value.payload, value.type_id)
  machine.held = value.payload
  machine.next += 1 + sources.size
}

const unset = Value { type_id: TypeId(0), payload: 0 }

fn Image.trap(self, machine: Machine, reason: TrapReason) -> Trap {
  owner = @owners[@owners.partition_point(other => other.start <= machine.next) - 1]
  version = @routines.describe_version(owner.function, entry => entry.start == owner.start)
  Trap { version, at: @program.positions[machine.next], reason }
}
