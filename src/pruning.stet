// Drops the steps that set a payload or a type which nothing reads. Arithmetic always stays, since
// it may trap.
import ./register_set { RegisterSet }
import ./steps { Action, Operand, Source, Step }

// What may be read before it's written again.
type Live { payloads: RegisterSet = RegisterSet(), types: RegisterSet = RegisterSet() }

pub fn prune(edit steps: List<Step>, instruction_count: Size) {
  // A loop's start is first taken to need all that's read anywhere. That's safe, and so is each
  // pass after it. Going on until nothing changes could take a pass for every loop.
  var everything = Live {}
  has_loop = steps.any(step => step.action is :loop_start)
  if has_loop {
    for step in steps { everything.add_reads(step.action) }
  }

  var at_target = List.filled(instruction_count, everything)
  var is_needed = List.filled(steps.size, true)
  for _ in 0..1 + Int(has_loop) {
    var live = Live {}
    for at, step in reverse steps { is_needed[at] = live.step_back(step, edit at_target) }
  }

  var seen = 0
  steps.retain(_ => {
    seen += 1
    is_needed[seen - 1]
  })
}

// Goes from after the step to before it, and returns whether it's needed.
fn Live.step_back(edit self, step: Step, edit at_target: [Live]) -> Bool {
  match step.action {
    :set_payload(to, _) if not @payloads.has(to) => return false
    :set_type(to, _) if not @types.has(to) => return false
    :set_payload(to, _) | :compute(to, _, _, _) => @payloads.remove(to)
    :set_type(to, _) => @types.remove(to)
    :call(to, _, _) | :call_as(to, _, _) | :call_next(to, _, _) | :call_host(to, _, _) => {
      @payloads.remove(to)
      @types.remove(to)
    }
    :jump(target) => self = at_target[target]
    :branch(_, _, _, target) | :jump_if_no_next(_, _, target) => {
      @payloads.add_all(at_target[target].payloads)
      @types.add_all(at_target[target].types)
    }
    :return_value(_) => self = Live {}
    :join | :loop_start => at_target[step.at] = self
  }

  @add_reads(step.action)
  true
}

fn Live.add_reads(edit self, action: Action) {
  match action {
    :set_payload(_, operand) => add_operand(edit @payloads, operand)
    :set_type(_, operand) => add_operand(edit @types, operand)
    :compute(_, _, a, b) | :branch(_, a, b, _) => {
      @payloads.add(a)
      add_operand(edit @payloads, b)
    }
    :call(_, _, sources) | :call_host(_, _, sources) => for source in sources {
      @add_source(source)
    }
    :call_as(_, _, arguments) | :call_next(_, _, arguments) => for argument in arguments {
      @payloads.add(argument.payload)
      @types.add(argument.type_id)
    }
    :return_value(source) => @add_source(source)
    :jump(_) | :jump_if_no_next(_, _, _) | :join | :loop_start => {}
  }
}

fn Live.add_source(edit self, source: Source) {
  @payloads.add(source.payload)
  add_operand(edit @types, source.type_id)
}

fn add_operand(edit set: RegisterSet, operand: Operand) {
  if operand is :register(register) { set.add(register) }
}
