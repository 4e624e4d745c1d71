// Turns verified bytecode into steps, in one pass. Where a register is known to hold a constant or
// a copy, a step reads the constant or the original instead.
import ./bytecode { Instruction, Register, Target }
import ./hierarchy { TypeId }
import ./steps { Action, Bounded, Comparison, Operand, Operator, Source, Step }
import ./verifier { Routine }

// Older facts are forgotten, so that an instruction takes a bounded time to lower.
const max_facts = 24

type Half = payload | type_id

// This half of the register equals the operand.
type Fact { half: Half, register: Register, equals: Operand }

type Lowering { steps: List<Step> = [], at: Target = 0, facts: List<Fact> = [] }

pub fn lower(routine: Routine) -> List<Step> {
  code = routine.code[..]
  var starts_loop = List.filled(code.size, false)
  for at, instruction in code {
    if instruction.target() is some(target) and target <= at { starts_loop[target] = true }
  }

  // For each instruction, what's true on every forward jump to it.
  var arriving = List<List<Fact>?>.filled(code.size, none)
  var lowering = Lowering {}, falls_through = true
  lowering.steps.reserve(2 * code.size)
  for at, instruction in code {
    if not routine.is_reached[at] { continue }

    lowering.at = u32(at)
    if starts_loop[at] {
      lowering.facts.clear()
      lowering.emit(:loop_start)
    } else if arriving[at].take() is some(jumped) {
      if falls_through {
        lowering.facts.retain(fact => jumped.has(fact))
      } else {
        lowering.facts = jumped
      }

      lowering.emit(:join)
    }

    lowering.add(instruction, routine)
    falls_through = instruction.falls_through()
    if instruction.target() is some(target) and not starts_loop[target] {
      if edit arriving[target] is some(shared) {
        shared.retain(fact => lowering.facts.has(fact))
      } else {
        arriving[target] = lowering.facts
      }
    }
  }

  lowering.steps
}

fn Lowering.add(edit self, instruction: Instruction, routine: Routine) {
  match instruction {
    :load(to, value) => @set_value(to, :constant(value.payload), :constant(Int(value.type_id)))
    :move(to, source) => @set_value(to, @find(:payload, source), @find(:type_id, source))
    :retype(to, source, id) => @set_value(to, @find(:payload, source), :constant(Int(id)))
    :add(to, a, b) => @compute(to, :add, a, b)
    :subtract(to, a, b) => @compute(to, :subtract, a, b)
    :multiply(to, a, b) => @compute(to, :multiply, a, b)
    :divide(to, a, b) => @compute(to, :divide, a, b)
    :jump(target) => @emit(:jump(target))
    :jump_if_less(a, b, target) => @branch(:less, :greater, a, b, target)
    :jump_if_equal(a, b, target) => @branch(:equal, :equal, a, b, target)
    :jump_if_no_next(target) =>
      @emit(:jump_if_no_next(routine.function, routine.signature.types, target))
    :call(to, function, first, count) => @call(to, :call(to, function, @sources(first, count)))
    :call_as(to, function, first, types) =>
      @call(to, :call_as(to, function, @bounded(first, types)))
    :call_next(to, first, _) =>
      @call(to, :call_next(to, routine.function, @bounded(first, routine.signature.types)))
    :call_host(to, operation, first, count) =>
      @call(to, :call_host(to, operation, @sources(first, count)))
    :return_value(register) => @emit(:return_value(@source(register)))
  }
}

fn Lowering.emit(edit self, take action: Action) { @steps.push(Step { at: @at, action }) }

fn Lowering.set_value(edit self, to: Register, payload: Operand, type_id: Operand) {
  @set(:payload, to, payload)
  @set(:type_id, to, type_id)
}

fn Lowering.set(edit self, half: Half, to: Register, equals: Operand) {
  if @find(half, to) == equals { return }

  @emit(if half is :payload { :set_payload(to, equals) } else { :set_type(to, equals) })
  @forget(half, to)
  if @facts.size == max_facts { @facts.remove(0) }
  @facts.push(Fact { half, register: to, equals })
}

fn Lowering.compute(edit self, to: Register, operator: Operator, a: Register, b: Register) {
  @set(:type_id, to, @find(:type_id, a))
  left = @find(:payload, a)
  if left is :constant(x)
      and @find(:payload, b) is :constant(y)
      and evaluate(operator, x, y) is some(answer) {
    return @set(:payload, to, :constant(answer))
  }

  (first, second) = if left is :constant(_) and operator is :add | :multiply {
    (b, a)
  } else {
    (a, b)
  }

  @emit(:compute(to, operator, @original(first), @small_operand(second)))
  @forget(:payload, to)
}

// Returns none where the instruction would trap, which has to wait until it runs.
fn evaluate(operator: Operator, a: Int, b: Int) -> Int? {
  match operator {
    :add => a.checked_add(b)
    :subtract => a.checked_sub(b)
    :multiply => a.checked_mul(b)
    :divide => a.checked_div(b)
  }
}

fn Lowering.branch(
  edit self,
  comparison: Comparison,
  mirrored: Comparison,
  a: Register,
  b: Register,
  target: Target,
) {
  if @small_operand(a) is :constant(left) {
    @emit(:branch(mirrored, @original(b), :constant(left), target))
  } else {
    @emit(:branch(comparison, @original(a), @small_operand(b), target))
  }
}

fn Lowering.call(edit self, to: Register, take action: Action) {
  @emit(action)
  @forget(:payload, to)
  @forget(:type_id, to)
}

fn Lowering.forget(edit self, half: Half, written: Register) {
  @facts.retain(
    fact => fact.half != half or (fact.register != written and fact.equals != :register(written))
  )
}

fn Lowering.find(self, half: Half, register: Register) -> Operand {
  @facts.first_where(fact => fact.register == register and fact.half == half)?.equals
    else :register(register)
}

// Returns the register that this one's half was copied from, or else this one.
fn Lowering.original(self, register: Register, half: Half = :payload) -> Register {
  if @find(half, register) is :register(original) { original } else { register }
}

fn Lowering.small_operand(self, register: Register) -> Operand {
  found = @find(:payload, register)
  if found is :constant(number) and not (-i32.max_value() <= number <= i32.max_value()) {
    :register(register)
  } else {
    found
  }
}

fn Lowering.source(self, register: Register) -> Source {
  Source { payload: @original(register), type_id: @find(:type_id, register) }
}

fn Lowering.sources(self, first: Register, count: u8) -> List<Source> {
  List.filled_by(count, at => @source(u8(first + at)))
}

// An op has room for one constant, which is the bound. So a constant type stays in its register.
fn Lowering.bounded(self, first: Register, tops: [TypeId]) -> List<Bounded> {
  List.filled_by(tops.size, at => {
    register = u8(first + at)
    Bounded { payload: @original(register), type_id: @original(register, :type_id), top: tops[at] }
  })
}
