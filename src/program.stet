// Every version's compiled code, end to end.
import ./dispatcher { Dispatcher, FunctionId }
import ./op_check { Listing, Ready, check_ops }
import ./bytecode { Register, Target }
import ./lowering { lower }
import ./ops { Op, Opcode, Reciprocal }
import ./pruning { prune }
import ./steps { Action, Bounded, Comparison, Operand, Operator, Source }
import ./verifier { Routine }

// Where a version's code starts, and how large its frame is.
pub data Entry { start: Size, register_count: u16 }

pub type Program {
  pub readonly ops: List<Op>,
  // The instruction that each op came from. The op after a jump has the jump's target instead.
  pub readonly positions: List<Target>,
  // What `check` found to be ready before each op.
  ready: ProofOnly<List<Ready?>> = proof_only([]),
}

pub spec fn Program.listing(self) -> Listing {
  Listing { ops: @ops, positions: @positions, ready: @ready }
}

pub fn Program.new() -> Program { Program { ops: [], positions: [] } }

// A short version's code spans two or three cache lines.
pub inline fn Program.prefetch(self, entry: Entry) {
  for line in 0..3 { @ops.prefetch(entry.start + 8 * line) }
}

// Jumps are relative, so the code runs the same wherever it's put.
pub fn Program.append(edit self, other: Program) {
  claim @listing() == (old self).listing().joined(other.listing())

  @ops.extend(other.ops)
  @positions.extend(other.positions)
  @ready = proof_only(@ready + other.ready)
}

// This only tells the proofs that these ops won't be run again.
pub fn Program.retire(edit self, start: ProofOnly<Int>, end: ProofOnly<Int>) {
  claim @listing() == (old self).listing().retired(start, end)

  @ready = proof_only(@listing().retired(start, end).ready)
}

// Only a bug in the verifier or the compiler can make this panic.
pub fn Program.check(edit self, known: Dispatcher<Entry>, arity: u8, register_count: u16) {
  claim @listing().is_sound(known) and @listing().can_start(0, arity, register_count)

  _ready = check_ops(known, @ops, @positions, arity, register_count)
    else panic("verified code compiles to sound ops")
  @ready = proof_only(_ready)
}

// A place that jumps arrive at. `held` is the register that the machine holds on all of them.
type Label { start: Size = 0, is_jumped_to: Bool = false, held: Register? = none }

type Assembler {
  program: Program = Program(),
  register_count: Size,
  labels: List<Label>,
  // The ops whose distances are filled in at the end.
  jumps: List<Size> = [],
  at: Target = 0,
  // The register whose payload the machine is known to hold here.
  held: Register?,
}

pub fn compile(routine: Routine) -> Program {
  var steps = lower(routine)
  prune(edit steps, routine.code.size)

  // A call leaves its first argument held.
  held: Register? = if routine.signature.types.is_empty() { none } else { 0 }
  labels = List.filled(routine.code.size, Label {})
  var assembler = Assembler { register_count: routine.register_count, labels, held }
  for step in steps {
    assembler.at = step.at
    assembler.add(step.action)
  }

  var program = take assembler.program
  for jump in assembler.jumps {
    program.ops[jump].constant = i32(assembler.labels[program.positions[jump + 1]].start - jump)
  }

  program
}

fn Assembler.add(edit self, action: Action) {
  match action {
    :set_payload(to, operand) => @set_payload(to, operand)
    :set_type(to, :constant(id)) => @emit(Op { opcode: :set_type, to, constant: i32.wrap(id) })
    :set_type(to, :register(b)) => @emit(Op { opcode: :copy_type, to, b })
    :compute(to, operator, a, operand) => @compute(to, operator, a, operand)
    :jump(target) => @jump(Op { opcode: :jump }, 0, target)
    :branch(comparison, a, :constant(number), target) =>
      @jump(Op { opcode: constant_branch(comparison), a }, i32(number), target)
    :branch(:less, a, :register(b), target) | :branch(:greater, b, :register(a), target) =>
      @jump(Op { opcode: :jump_if_less, a, b }, 0, target)
    :branch(:equal, a, :register(b), target) =>
      @jump(Op { opcode: :jump_if_equal, a, b }, 0, target)
    :jump_if_no_next(function, signature, target) => {
      @jump(Op { opcode: :jump_if_no_next, a: u8(signature.size) }, i32.wrap(u32(function)), target)
      for id in signature {
        @emit(Op { opcode: :extension, constant: i32.wrap(Int(id)) })
      }
    }
    :call(to, function, sources) => @call(call_opcode(sources.size), to, u32(function), sources)
    :call_as(to, function, arguments) => @call_bounded(:call_as, to, function, arguments)
    :call_next(to, function, arguments) => @call_bounded(:call_next, to, function, arguments)
    :call_host(to, operation, sources) => @call(:call_host, to, operation, sources)
    :return_value(source) => {
      @emit(
        passing(
          source,
          if @held == source.payload { :return_held } else { :return_value },
          :return_as,
        )
      )
    }
    :join | :loop_start => {
      edit label = @labels[@at]
      label.start = @program.ops.size
      if action is :loop_start or label.held != @held { @held = none }
    }
  }
}

fn Assembler.emit(edit self, op: Op) {
  @program.ops.push(op)
  @program.positions.push(@at)
}

fn Assembler.emit_wide(edit self, op: Op, number: Int) {
  @emit(Op { ..op, constant: i32(number >> 32) })
  @emit(Op { opcode: :extension, constant: i32.wrap(number) })
}

fn Assembler.set_payload(edit self, to: Register, operand: Operand) {
  match operand {
    :register(a) => @emit(Op { opcode: :copy_payload, to, a })
    :constant(number) => if i32.of(number) is some(constant) {
      @emit(Op { opcode: :set_payload, to, constant })
    } else {
      @emit_wide(Op { opcode: :set_wide_payload, to }, number)
    }
  }

  if @held == to { @held = none }
}

fn Assembler.compute(edit self, to: Register, operator: Operator, a: Register, operand: Operand) {
  is_held = @held == a
  match operand {
    :constant(divisor) if operator is :divide and divisor >= 2 => {
      Reciprocal { multiplier, shift } = Reciprocal(i32(divisor))
      opcode: Opcode = if is_held { :reciprocal_held } else { :reciprocal }
      @emit_wide(Op { opcode, to, a, b: shift }, multiplier)
    }
    :constant(number) => {
      constant = i32(if operator is :subtract { -number } else { number })
      @emit(Op { opcode: with_constant(operator, is_held), to, a, constant })
    }
    :register(b) if @held == b and operator is :subtract =>
      @emit(Op { opcode: :subtract_reversed, to, a })
    :register(b) if @held == b and operator is :add | :multiply =>
      @emit(Op { opcode: with_register(operator, true), to, b: a })
    :register(b) => @emit(Op { opcode: with_register(operator, is_held), to, a, b })
  }

  @held = to
}

fn Assembler.jump(edit self, op: Op, constant: i32, target: Target) {
  @jumps.push(@program.ops.size)
  @emit(op)
  @program.ops.push(Op { opcode: :extension, constant })
  @program.positions.push(target)

  edit label = @labels[target]
  label.held = if label.is_jumped_to and label.held != @held { none } else { @held }
  label.is_jumped_to = true
}

fn Assembler.call(edit self, opcode: Opcode, to: Register, called: u32, sources: [Source]) {
  @begin_call(opcode, to, called, sources.size)
  for source in sources { @emit(passing(source, :argument, :argument_as)) }
}

fn Assembler.call_bounded(
  edit self,
  opcode: Opcode,
  to: Register,
  function: FunctionId,
  arguments: [Bounded],
) {
  @begin_call(opcode, to, u32(function), arguments.size)
  for Bounded { payload, type_id, top } in arguments {
    @emit(Op { opcode: :argument, a: payload, b: type_id, constant: i32.wrap(Int(top)) })
  }
}

fn Assembler.begin_call(edit self, opcode: Opcode, to: Register, called: u32, count: Size) {
  last_register = u8(@register_count - 1)
  @emit(Op { opcode, to, a: u8(count), b: last_register, constant: i32.wrap(called) })
  @held = to
}

fn passing(source: Source, with_register_type: Opcode, with_constant_type: Opcode) -> Op {
  match source.type_id {
    :register(b) => Op { opcode: with_register_type, a: source.payload, b }
    :constant(id) => Op { opcode: with_constant_type, a: source.payload, constant: i32.wrap(id) }
  }
}

table with_register(operator: Operator, is_held: Bool) -> Opcode {
  :add      | false => :add
  :add      | true  => :add_held
  :subtract | false => :subtract
  :subtract | true  => :subtract_held
  :multiply | false => :multiply
  :multiply | true  => :multiply_held
  :divide   | false => :divide
  :divide   | true  => :divide_held
}

table with_constant(operator: Operator, is_held: Bool) -> Opcode {
  :add or :subtract | false => :add_constant
  :add or :subtract | true  => :add_constant_held
  :multiply         | false => :multiply_constant
  :multiply         | true  => :multiply_constant_held
  :divide           | _     => :divide_constant
}

table constant_branch(comparison: Comparison) -> Opcode {
  :less    => :jump_if_less_constant
  :greater => :jump_if_greater_constant
  :equal   => :jump_if_equal_constant
}

table call_opcode(count: Size) -> Opcode {
  1    => :call_1
  2    => :call_2
  3    => :call_3
  else => :call
}

pub spec fn is_runnable(routines: Dispatcher<Entry>, program: Program) -> Bool {
  opaque

  claim if result { program.listing().is_sound(routines) }

  program.listing().is_sound(routines) and every function: FunctionId {
    every entry: Entry {
      if routines.has_body(function, entry) {
        program.can_enter(entry, routines.arity_of(function))
      }
    }
  }
}

pub spec fn Program.can_enter(self, entry: Entry, arity: Int) -> Bool {
  @listing().can_start(entry.start, arity, entry.register_count)
}
