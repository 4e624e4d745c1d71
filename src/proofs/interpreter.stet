// Why the machine is in step with the model when it starts, and whenever it resumes.
part of interpreter

spec fn Image.setting(self, mode: Mode) -> Setting {
  Setting { mode, routines: @routines, program: @program }
}

spec fn Stack.snapshot(self, machine: Machine) -> Snapshot {
  Snapshot { machine, payloads: @payloads, types: @types, callers: @callers }
}

spec fn Image.can_resume(self, machine: Machine, stack: Stack, limits: Limits) -> Bool {
  mode = Mode { is_brief: machine.calls_left > 0, is_metered: limits.max_steps is not none }
  @setting(mode).is_in_step(machine, stack.payloads, stack.types, stack.callers)
    and (stack.sites.is_empty() or stack.sites.size == site_count)
    and every site in stack.sites { site.is_fresh(@routines, @program.ops) }
}

spec fn are_sources(sources: [Op], payloads: [Int], types: [TypeId], values: [Value]) -> Bool {
  values.size == sources.size and every at, source in sources {
    payloads.get(source.a) == values[at].payload
      and if source.opcode is :argument_as {
        source.type_id() == values[at].type_id
      } else {
        types.get(source.b) == values[at].type_id
      }
  }
}

proof fn call_begun(
  image: Image,
  mode: Mode,
  has_host: Bool,
  function: FunctionId,
  arguments: [Value],
  entry: Entry,
  first: Snapshot,
) {
  spec machine = first.machine
  spec start = image.start(function, arguments, has_host)
  spec types = arguments.map(value => value.type_id)

  require image.is_sound(),
    image.routines.can_call(function, types),
    image.routines.is_chosen(function, types, entry, is_next: false)
  require identical(machine.history, Trace { start, answers: [] }), machine.next == entry.start
  require machine.base == 0,
    machine.depth == 0,
    machine.calls_left >= 0,
    0 <= machine.deadline <= 1 << 56
  require arguments.is_empty() or machine.held == arguments[0].payload
  require max(arguments.size, entry.register_count) <= first.payloads.size,
    first.types.size == first.payloads.size
  require every at, value in arguments {
    first.payloads[at] == value.payload and first.types[at] == value.type_id
  }

  claim image.setting(mode).is_in_step(machine, first.payloads, first.types, first.callers)

  choice_is_looked_up(image.routines, function, types, entry)
  arguments_are_mirrored(image.setting(mode), entry, start.frame, first.payloads, first.types, 0)
}
