// What the ops mean, for proofs. Here each call has registers of its own, which start at 0, and
// every call reads its table. So nothing can come from another call but arguments and a result.
import ./bytecode { Register, Value }
import ./dispatcher { Dispatcher, FunctionId, chosen_applies_below }
import ./failures { Ambiguous }
import ./hierarchy { TypeId }
import ./ops { Op, reciprocal_quotient, wide_constant }
import ./program { Entry }

pub spec data Frame { next: Int, held: Int, payloads: List<Int>, types: List<TypeId> }

// `result` is the register for what the callee returns.
pub spec data Waiting { frame: Frame, result: Register }
pub spec data State { frame: Frame, callers: List<Waiting> }

// A call from the host, with all that's defined.
pub spec data Start { routines: Dispatcher<Entry>, ops: List<Op>, frame: Frame, has_host: Bool }

// A run of one op for each of the answers. Only an op that calls the host uses its answer.
pub spec data Trace { start: Start, answers: List<Value?> }

pub spec fn Trace.state(self) -> State {
  opaque

  decreases @answers.size

  if @answers.is_empty() { return State { frame: @start.frame, callers: [] } }
  earlier = Trace { start: @start, answers: @answers[..@answers.size - 1] }
  @start.step(earlier.state(), @answers[@answers.size - 1])
}

pub spec fn Trace.then(self, answer: Value?) -> Trace {
  opaque

  claim identical(result.start, @start) and result.state() == @start.step(@state(), answer)

  prove (@answers + [answer])[..@answers.size] == @answers

  Trace { start: @start, answers: @answers + [answer] }
}

// With no host, there's only one run, and so only one such value.
pub spec fn Start.can_give(self, value: Value) -> Bool {
  any run: Trace { identical(run.start, self) and run.gives(value) }
}

// It has reached the op that returns this value to the host.
pub spec fn Trace.gives(self, value: Value) -> Bool {
  frame = @state().frame
  op = op_at(@start.ops, frame.next)
  @state().callers.is_empty()
    and op.opcode.ends_call()
    and value.payload == frame.returned(op)
    and value.type_id == frame.type_of(op)
}

// A run reaches the call that's reported, and those are its rivals.
pub spec fn Start.can_tie(self, tie: Ambiguous) -> Bool {
  opaque

  any run: Trace { identical(run.start, self) and run.ties(tie) }
}

pub spec fn Trace.ties(self, tie: Ambiguous) -> Bool {
  frame = @state().frame
  op = op_at(@start.ops, frame.next)
  op.opcode.calls()
    and op.opcode is not :call_host
    and tie.call.types == frame.sought_types(@start.ops)
    and @start.routines.is_tie(FunctionId(op.id()), tie, is_next: op.opcode is :call_next)
}

// If the op ends the host's call, or makes it fail, the state stays as it is.
pub spec fn Start.step(self, state: State, answer: Value?) -> State {
  opaque

  (frame, callers) = (state.frame, state.callers)
  op = op_at(@ops, frame.next)
  moved = Frame { ..frame, next: frame.next + op.length() }
  if op.opcode is :call_host {
    if not @has_host { return state }
    value = answer else return state
    return State { frame: moved.given(op.to, value.payload, value.type_id), callers }
  }

  if op.opcode.calls() {
    callee = frame.callee(@routines, @ops) else return state
    entered = new_frame(callee.start, frame.passed_payloads(@ops), frame.passed_types(@ops))
    return State { frame: entered, callers: callers + [Waiting { frame: moved, result: op.to }] }
  }

  if op.opcode.ends_call() {
    caller = callers.last() else return state
    resumed = caller.frame.given(caller.result, frame.returned(op), frame.type_of(op))
    return State { frame: resumed, callers: callers[..callers.size - 1] }
  }

  if op.opcode is :jump_if_no_next {
    jumped = Frame { ..frame, next: frame.next + op.constant }
    return State {
      frame: if has_no_next(@routines, @ops, frame.next) { jumped } else { moved },
      callers,
    }
  }

  State { frame: frame.after(op, op_at(@ops, frame.next + 1)), callers }
}

pub spec fn op_at(ops: [Op], at: Int) -> Op { ops.get(at) else Op { opcode: :extension } }

pub spec fn new_frame(start: Int, payloads: [Int], types: [TypeId]) -> Frame {
  Frame { next: start, held: payloads.first() else 0, payloads, types }
}

pub spec fn Frame.payload(self, register: Int) -> Int { @payloads.get(register) else 0 }

pub spec fn Frame.type_id(self, register: Int) -> TypeId { @types.get(register) else TypeId(0) }

pub spec fn Frame.payloads_with(self, to: Register, payload: Int) -> [Int] {
  opaque

  claim result.size == 256
  claim every register, own in result {
    own == if register == to { payload } else { @payload(register) }
  }

  range_list(0, 256).map(register => if register == to { payload } else { @payload(register) })
}

pub spec fn Frame.types_with(self, to: Register, id: TypeId) -> [TypeId] {
  opaque

  claim result.size == 256
  claim every register, own in result {
    own == if register == to { id } else { @type_id(register) }
  }

  range_list(0, 256).map(register => if register == to { id } else { @type_id(register) })
}

pub spec fn Frame.given(self, to: Register, payload: Int, id: TypeId) -> Frame {
  Frame {
    next: @next,
    held: payload,
    payloads: @payloads_with(to, payload),
    types: @types_with(to, id),
  }
}

pub spec fn Frame.type_of(self, op: Op) -> TypeId {
  if op.opcode.names_type() { op.type_id() } else { @type_id(op.b) }
}

pub spec fn Frame.returned(self, op: Op) -> Int {
  if op.opcode is :return_held { @held } else { @payload(op.a) }
}

pub spec fn Frame.passed_payloads(self, ops: [Op]) -> [Int] {
  opaque

  claim result.size == op_at(ops, @next).a
  claim every at, own in result { own == @payload(op_at(ops, @next + 1 + at).a) }

  range_list(0, op_at(ops, @next).a).map(at => @payload(op_at(ops, @next + 1 + at).a))
}

pub spec fn Frame.passed_types(self, ops: [Op]) -> [TypeId] {
  opaque

  claim result.size == op_at(ops, @next).a
  claim every at, own in result { own == @type_of(op_at(ops, @next + 1 + at)) }

  range_list(0, op_at(ops, @next).a).map(at => @type_of(op_at(ops, @next + 1 + at)))
}

pub spec fn signature_at(ops: [Op], at: Int) -> [TypeId] {
  op = op_at(ops, at)
  named_types(ops, at + op.length() - op.a, op.a)
}

spec fn named_types(ops: [Op], first: Int, count: Size) -> [TypeId] {
  opaque

  claim result.size == count
  claim every position, id in result { id == op_at(ops, first + position).type_id() }

  range_list(0, count).map(position => op_at(ops, first + position).type_id())
}

pub spec fn has_no_next(routines: Dispatcher<Entry>, ops: [Op], at: Int) -> Bool {
  function = FunctionId(op_at(ops, at + 1).id())
  not routines.overloads(function).any_eligible(signature_at(ops, at), is_next: true)
}

// The types that the call at `at` chooses by.
pub spec fn sought_at(ops: [Op], at: Int, passed: [TypeId]) -> [TypeId] {
  if op_at(ops, at).opcode.has_signature() { signature_at(ops, at) } else { passed }
}

pub spec fn has_wrong_argument(
  routines: Dispatcher<Entry>,
  ops: [Op],
  at: Int,
  passed: [TypeId],
) -> Bool {
  op_at(ops, at).opcode.has_signature() and not routines.are_under(passed, signature_at(ops, at))
}

// The version that the call enters, or none if it fails.
pub spec fn callee_at(routines: Dispatcher<Entry>, ops: [Op], at: Int, passed: [TypeId]) -> Entry? {
  if has_wrong_argument(routines, ops, at, passed) { return none }

  (op, sought) = (op_at(ops, at), sought_at(ops, at, passed))
  if op.opcode is :call_next {
    routines.lookup_next(FunctionId(op.id()), sought)
  } else {
    routines.lookup(FunctionId(op.id()), sought)
  }
}

// No version is entered with arguments that it doesn't accept, whichever op calls it.
pub proof fn callee_accepts(routines: Dispatcher<Entry>, ops: [Op], at: Int, passed: [TypeId]) {
  spec function = FunctionId(op_at(ops, at).id())

  require routines.can_call(function, sought_at(ops, at, passed))

  claim if callee_at(routines, ops, at, passed) is some(entry) {
    routines.applies(function, passed, entry)
  }

  chosen_applies_below(routines, function, passed, sought_at(ops, at, passed))
}

pub spec fn Frame.callee(self, routines: Dispatcher<Entry>, ops: [Op]) -> Entry? {
  callee_at(routines, ops, @next, @passed_types(ops))
}

pub spec fn Frame.sought_types(self, ops: [Op]) -> [TypeId] {
  sought_at(ops, @next, @passed_types(ops))
}

pub spec fn Frame.passed(self, ops: [Op]) -> [Value] {
  range_list(0, op_at(ops, @next).a).map(at => Value {
    type_id: @passed_types(ops)[at],
    payload: Int.of(@passed_payloads(ops)[at]) else 0,
  })
}

// This is for an op that needs nothing but its frame. `extra` is the one after it.
pub spec fn Frame.after(self, op: Op, extra: Op) -> Frame {
  (a, b, next) = (@payload(op.a), @payload(op.b), @next + op.length())
  if op.opcode.jumps() {
    return Frame {
      ..self,
      next: if is_taken(op, extra, a, b) { @next + op.constant } else { next },
    }
  }

  if op.opcode.writes_type() {
    return Frame { ..self, next, types: @types_with(op.to, @type_of(op)) }
  }

  payload = computed(op, extra, a, b, @held) else return self
  held = if op.opcode.is_arithmetic() { payload } else { @held }
  Frame { next, held, payloads: @payloads_with(op.to, payload), types: @types }
}

pub spec fn is_taken(op: Op, extra: Op, a: Int, b: Int) -> Bool {
  match op.opcode {
    :jump_if_less => a < b
    :jump_if_equal => a == b
    :jump_if_less_constant => a < extra.constant
    :jump_if_greater_constant => a > extra.constant
    :jump_if_equal_constant => a == extra.constant
    else => true
  }
}

// The payload that the op writes, or none if it traps.
pub spec fn computed(op: Op, extra: Op, a: Int, b: Int, held: Int) -> Int? {
  opaque

  left = if op.opcode.reads_held() { held } else { a }
  right = if op.opcode.reads_b() { b } else { Int(op.constant) }
  match op.opcode {
    :set_payload => Int(op.constant)
    :set_wide_payload => wide_constant(op, extra)
    :copy_payload => a
    :add | :add_held | :add_constant | :add_constant_held => fitted(left + right)
    :subtract | :subtract_held => fitted(left - right)
    :subtract_reversed => fitted(a - held)
    :multiply | :multiply_held | :multiply_constant | :multiply_constant_held =>
      fitted(left * right)
    :divide | :divide_held | :divide_constant => if right == 0 {
      none
    } else {
      fitted(left / right)
    }
    :reciprocal | :reciprocal_held => reciprocal_quotient(wide_constant(op, extra), op.b, left)
    else => none
  }
}

spec fn fitted(number: Int) -> Int? {
  if Int.min_value() <= number <= Int.max_value() { number } else { none }
}
