// Checks the compiler's work on each version, so that the machine's proofs needn't trust it.
//
// It first works out what's ready before each op. Nothing is proved about that, since a second pass
// tests the answer against every op.
part proofs/op_check

import ./bytecode { Register, Target }
import ./dispatcher { Dispatcher, FunctionId }
import ./ops { Op }
import ./register_set { RegisterSet }

// What the current call is sure to have set, on every path to an op.
pub data Ready { frame_size: u16, payloads: RegisterSet, types: RegisterSet, is_held: Bool }

pub fn Ready.has_payload(self, register: Register) -> Bool {
  register < @frame_size and @payloads.has(register)
}

pub fn Ready.has_type(self, register: Register) -> Bool {
  register < @frame_size and @types.has(register)
}

// Some ops, with what's ready before each one that can be run.
pub spec data Listing { ops: List<Op>, positions: List<Target>, ready: List<Ready?> }

pub spec fn Listing.is_sound<Body: Owned>(self, known: Dispatcher<Body>) -> Bool {
  opaque

  claim if result { @positions.size == @ops.size and @ready.size == @ops.size }

  @positions.size == @ops.size
    and @ready.size == @ops.size
    and every at in 0..@ops.size { @is_sound_at(known, at) }
}

// If the op can be run, it reads only what's ready, and leads only to other such ops.
pub spec fn Listing.is_sound_at<Body: Owned>(self, known: Dispatcher<Body>, at: Int) -> Bool {
  opaque

  before = @ready_at(at) else return true
  op = @ops.get(at) else return false
  (end, target) = (at + op.length(), at + op.constant)
  end <= @ops.size
    and before.can_run(op)
    and has_its_ids(known, op)
    and (not op.opcode.has_signature() or @names_types(known, end - op.a, end))
    and (op.opcode is not :jump_if_no_next or known.arity_of(FunctionId(@ops[at + 1].id())) == op.a)
    and (not op.opcode.calls()
      or (@passes(known, before, at + 1, end) and @is_no_later(end - 1, end)))
    and (not op.opcode.falls_through() or (@leads_to(before, op, end) and @is_no_later(at, end)))
    and (not op.opcode.jumps() or (@leads_to(before, op, target) and @is_no_later(at + 1, target)))
}

pub spec fn Listing.ready_at(self, at: Int) -> Ready? {
  if 0 <= at < @ready.size { @ready[at] } else { none }
}

pub spec fn Listing.passes<Body: Owned>(
  self,
  known: Dispatcher<Body>,
  ready: Ready,
  start: Int,
  end: Int,
) -> Bool {
  every at in start..end {
    @ops.get(at) is some(op) and ready.can_pass(op) and has_its_ids(known, op)
  }
}

pub spec fn Listing.names_types<Body: Owned>(
  self,
  known: Dispatcher<Body>,
  start: Int,
  end: Int,
) -> Bool {
  every at in start..end { @ops.get(at) is some(op) and known.has_type(op.type_id()) }
}

// Counting steps relies on this.
pub spec fn Listing.is_no_later(self, a: Int, b: Int) -> Bool {
  @positions.get(a) is some(earlier) and @positions.get(b) is some(later) and earlier <= later
}

pub spec fn Listing.leads_to(self, before: Ready, op: Op, next: Int) -> Bool {
  @ready_at(next) is some(after) and after.can_follow(before, op)
}

// All that's ready was ready before the op, or is written by it.
pub spec fn Ready.can_follow(self, before: Ready, op: Op) -> Bool {
  opaque

  claim if result { @frame_size == before.frame_size }

  @frame_size == before.frame_size
    and (not @is_held or before.is_held or op.opcode.is_arithmetic() or op.opcode.calls())
    and every register: Register {
      (not @has_payload(register)
          or before.has_payload(register)
          or (op.opcode.writes_payload() and register == op.to))
        and (not @has_type(register)
          or before.has_type(register)
          or (op.opcode.writes_type() and register == op.to))
    }
}

// A call can start here with nothing but its arguments.
pub spec fn Listing.can_start(self, start: Int, arity: Int, frame_size: Int) -> Bool {
  @ready_at(start) is some(ready)
    and ready.frame_size == frame_size
    and arity <= frame_size
    and ready.has_only(arity)
}

pub spec fn Ready.has_only(self, arity: Int) -> Bool {
  (arity > 0 or not @is_held) and every register: Register {
    register < arity or not (@payloads.has(register) or @types.has(register))
  }
}

pub spec fn has_its_ids<Body: Owned>(known: Dispatcher<Body>, op: Op) -> Bool {
  (not op.opcode.names_type() or known.has_type(op.type_id()))
    and (op.opcode is :call_host
      or not op.opcode.calls()
      or known.arity_of(FunctionId(op.id())) == op.a)
}

pub fn Ready.can_run(self, op: Op) -> Bool {
  has_its_form = match op.opcode {
    :call_1 => op.a == 1
    :call_2 => op.a == 2
    :call_3 => op.a == 3
    :reciprocal | :reciprocal_held => op.constant < 0 and op.b < 64
    :argument | :argument_as | :extension => false
    else => true
  }

  writes = op.opcode.writes_payload() or op.opcode.writes_type()
  has_its_form
    and @frame_size <= 256
    and @has_inputs(op)
    and (op.to < @frame_size or not writes)
    and (Int(op.b) + 1 == @frame_size or not op.opcode.calls())
}

pub fn Ready.can_pass(self, op: Op) -> Bool {
  op.opcode is :argument | :argument_as and @has_inputs(op)
}

fn Ready.has_inputs(self, op: Op) -> Bool {
  (not op.opcode.reads_a() or @has_payload(op.a))
    and (not op.opcode.reads_b() or @has_payload(op.b))
    and (not op.opcode.reads_type() or @has_type(op.b))
    and (not op.opcode.reads_held() or @is_held)
}

// Returns what's ready before each of one version's ops, or none if they aren't sound.
pub fn check_ops<Body: Owned>(
  known: Dispatcher<Body>,
  ops: [Op],
  positions: [Target],
  arity: u8,
  frame_size: u16,
) -> List<Ready?>? {
  claim if result is some(ready) {
    listing = Listing { ops, positions, ready }
    listing.is_sound(known) and listing.can_start(0, arity, frame_size)
  }

  first = Ready.at_start(arity, frame_size)
  ready = find_ready(ops, first)
  if ops.is_empty() or positions.size != ops.size or ready.size != ops.size { return none }
  if ready[0] != first or arity > frame_size { return none }

  for at in 0..ops.size {
    invariant every done in 0..at { Listing { ops, positions, ready }.is_sound_at(known, done) }

    if not check_op(known, ops, positions, ready, at) { return none }
  }

  ready
}

fn check_op<Body: Owned>(
  known: Dispatcher<Body>,
  ops: [Op],
  positions: [Target],
  ready: [Ready?],
  at: Size,
) -> Bool {
  claim if result { Listing { ops, positions, ready }.is_sound_at(known, at) }

  before = ready[at] else return true
  op = ops[at]
  (end, target, after) = (at + op.length(), at + op.constant, before.after(op))
  if end > ops.size or not before.can_run(op) or not check_ids(known, op) { return false }
  if op.opcode.falls_through()
      and not (after.covers(ready, end) and positions[at] <= positions[end]) {
    return false
  }

  if op.opcode.jumps()
      and not (after.covers(ready, target) and positions[at + 1] <= positions[target]) {
    return false
  }

  if op.opcode.has_signature()
      and not ops[end - op.a..end].all(part => known.has_type(part.type_id())) {
    return false
  }

  if op.opcode is :jump_if_no_next { return takes(known, FunctionId(ops[at + 1].id()), op.a) }
  if not op.opcode.calls() { return true }

  for argument in at + 1..end {
    if not before.can_pass(ops[argument]) or not check_ids(known, ops[argument]) { return false }
  }

  positions[end - 1] <= positions[end]
}

fn check_ids<Body: Owned>(known: Dispatcher<Body>, op: Op) -> Bool {
  claim result == has_its_ids(known, op)

  if op.opcode.names_type() { return known.has_type(op.type_id()) }
  if op.opcode is :call_host or not op.opcode.calls() { return true }
  takes(known, FunctionId(op.id()), op.a)
}

fn takes<Body: Owned>(known: Dispatcher<Body>, function: FunctionId, count: u8) -> Bool {
  known.has_function(function) and known.arity(function) == count
}

fn Ready.at_start(arity: u8, frame_size: u16) -> Ready {
  claim result.frame_size == frame_size and result.has_only(arity)

  var arguments = RegisterSet()
  for register in 0..arity { arguments.add(register) }

  Ready { frame_size, payloads: arguments, types: arguments, is_held: arity > 0 }
}

fn Ready.after(self, op: Op) -> Ready {
  claim result.can_follow(self, op)

  var after = self
  if op.opcode.writes_payload() { after.payloads.add(op.to) }
  if op.opcode.writes_type() { after.types.add(op.to) }
  after.is_held = @is_held or op.opcode.is_arithmetic() or op.opcode.calls()
  after
}

// It has all that the op at `next` takes to be ready.
fn Ready.covers(self, ready: [Ready?], next: Int) -> Bool {
  claim if result {
    0 <= next < ready.size and ready[next] is some(needed) and every before: Ready {
      every op: Op { needed.can_follow(before, op) or not @can_follow(before, op) }
    }
  }

  if not 0 <= next < ready.size { return false }

  needed = ready[next] else return false
  @frame_size == needed.frame_size
    and (@is_held or not needed.is_held)
    and @payloads.has_all(needed.payloads)
    and @types.has_all(needed.types)
}

fn find_ready(ops: [Op], first: Ready) -> List<Ready?> {
  var ready = List<Ready?>.filled(ops.size, none)
  var paths: List<(Int, Ready)> = [(0, first)]
  while paths.pop() is some((at, arriving)) {
    op = ops.get(at) else continue
    var shared = arriving
    if ready[at] is some(earlier) {
      shared.payloads.retain_all(earlier.payloads)
      shared.types.retain_all(earlier.types)
      shared.is_held = shared.is_held and earlier.is_held
      if shared == earlier { continue }
    }

    // A jump tends to skip writes, so it's pushed last, to be followed first.
    ready[at] = shared
    if op.opcode.falls_through() { paths.push((at + op.length(), shared.after(op))) }
    if op.opcode.jumps() { paths.push((at + op.constant, shared)) }
  }

  ready
}
