// Checks bytecode once, as it's added, so that the interpreter can trust it.
import ./bytecode { Instruction }
import ./dispatcher { Dispatcher, FunctionId }
import ./failures { Signature }
import ./register_set { RegisterSet }

// Bytecode that has been checked. Only `verify` can make one.
pub type Routine {
  pub readonly code: [Instruction],
  // An instruction that no path reaches may read any register.
  pub readonly is_reached: List<Bool>,
  pub readonly register_count: Size,
  pub readonly function: FunctionId,
  pub readonly signature: Signature,
}
  claim @code.size > 0 and not @code[@code.size - 1].falls_through()
  claim every instruction in @code {
    if instruction.writes() is some(to) { to < @register_count }
  }
  claim @signature.types.size <= @register_count
  claim every instruction in @code {
    if instruction.target() is some(target) { target < @code.size }
  }

pub table Flaw     | message: Str {
  no_return        | "the code runs off its end"
  bad_jump         | "the jump leaves the code"
  unknown_type     | "the type doesn't exist"
  unknown_function | "the function doesn't exist"
  wrong_arity      | "the function takes another number of arguments"
  unset_register   | "a register may be read before it's set"
}

// `at` is the instruction's position, from 0.
pub data BadCode { version: Signature, at: Int, flaw: Flaw }

BadCode is Shown {
  fn text(self) -> Text { "{@version.text}, instruction {@at}: {@flaw.message}" }
}

pub fn verify<Body: Owned>(
  known: Dispatcher<Body>,
  function: FunctionId,
  version: Signature,
  code: [Instruction],
) -> Routine {
  from code

  last = code.last() else fail BadCode { version, at: 0, flaw: :no_return }
  if last.falls_through() {
    fail BadCode { version, at: code.size - 1, flaw: :no_return }
  }

  var register_count = version.types.size
  for at, instruction in code {
    if operand_flaw(known, instruction, version.types.size, code.size) is some(flaw) {
      fail BadCode { version, at, flaw }
    }

    register_count = max(register_count, instruction.registers_needed())
  }

  written_before = registers_written_before(code)
  for at, reached in written_before {
    written = reached else continue
    if not code[at].only_reads(number => is_set(number, version.types.size, written)) {
      fail BadCode { version, at, flaw: :unset_register }
    }
  }

  is_reached = written_before.map(written => written is not none)
  Routine { code, is_reached, register_count, function, signature: version }
}

fn is_set(number: Size, arity: Size, written: RegisterSet) -> Bool {
  number < arity or (u8.of(number) is some(register) and written.has(register))
}

fn operand_flaw<Body: Owned>(
  known: Dispatcher<Body>,
  instruction: Instruction,
  arity: Size,
  code_size: Size,
) -> Flaw? {
  if instruction.target() is some(target) and target >= code_size { return :bad_jump }
  match instruction {
    :load(_, value) if not known.has_type(value.type_id) => :unknown_type
    :retype(_, _, id) if not known.has_type(id) => :unknown_type
    :call(_, function, _, _) | :call_as(_, function, _, _) if not known.has_function(function) =>
      :unknown_function
    :call(_, function, _, count) if known.arity(function) != count => :wrong_arity
    :call_as(_, function, _, types) if known.arity(function) != types.size => :wrong_arity
    :call_as(_, _, _, types) if not types.all(id => known.has_type(id)) => :unknown_type
    :call_next(_, _, count) if count != arity => :wrong_arity
    else => none
  }
}

// For each instruction, returns the registers that are written on every path to it, or none if no
// path reaches it. This is what lets the interpreter reuse registers without clearing them.
fn registers_written_before(code: [Instruction]) -> List<RegisterSet?> {
  var before = List<RegisterSet?>.filled(code.size, none)
  var paths: List<(Int, RegisterSet)> = [(0, RegisterSet())]
  while paths.pop() is some((at, arriving)) {
    var set = arriving
    if before[at] is some(earlier) {
      set.retain_all(earlier)
      if set == earlier { continue }
    }

    before[at] = set
    if code[at].writes() is some(to) { set.add(to) }

    // An instruction is visited again each time its set shrinks. A jump tends to skip writes, so
    // it's pushed last, to be followed first.
    if code[at].falls_through() { paths.push((at + 1, set)) }
    if code[at].target() is some(target) { paths.push((target, set)) }
  }

  before
}
