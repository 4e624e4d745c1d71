import ./bytecode { Instruction }
import ./ops { wide_constant }
import ./samples { number, routine }

fn opcodes(code: [Instruction]) -> List<Opcode> {
  compile(routine(code)).ops.map(op => op.opcode).filter(opcode => opcode is not :extension)
}

test "a chain of arithmetic runs on the held payload" {
  expect opcodes([:add(2, 1, 0), :subtract(2, 1, 2), :multiply(3, 0, 1), :return_value(3)])
    == [:add_held, :subtract_reversed, :multiply, :return_held]
}

test "a payload stays held past a join only if every path holds it" {
  expect opcodes([:jump_if_less(0, 1, 2), :add(0, 0, 1), :return_value(0)]).has(:return_held)
  expect opcodes([:jump_if_less(0, 1, 2), :add(1, 0, 1), :return_value(1)]).has(:return_value)
}

test "nothing is held at a loop's start, even if every path from before it holds the same" {
  code: List<Instruction> = [:jump_if_less(0, 1, 1), :add(0, 0, 0), :add(1, 1, 1), :jump(1)]
  expect opcodes(code) == [:jump_if_less, :add, :add, :jump]
}

test "a jump goes to the first op that's left of its target" {
  program = compile(routine([:jump_if_less(0, 1, 2), :add(0, 0, 1), :move(2, 0), :return_value(2)]))
  expect program.ops[0].constant == 3 and program.positions == [0, 2, 1, 3]
}

test "a constant that doesn't fit in one op is split over two" {
  payload = each(Int.min_value(), -(1 << 31) - 1, 1 << 31, Int.max_value())
  code = compile(routine([:load(0, number(payload)), :return_value(0)])).ops
  expect code[0].opcode is :set_wide_payload and wide_constant(code[0], code[1]) == payload
}
