import ./ops { Opcode }

// The ops are a version of function 0, which takes one argument. Its frame has two registers.
fn passes_check(ops: [Op], arity: u8 = 1) -> Bool {
  var known = Dispatcher<Int>.new()
  _ = known.add_type("Number")
  _ = known.add_function("f", 1)
  check_ops(known, ops, List.filled(ops.size, u32(0)), arity, 2) is not none
}

const done = Op { opcode: :return_value }
const extension = Op { opcode: :extension }
const argument = Op { opcode: :argument }

test "each half of a register has to be set before it's read" {
  (payload, type_id) = (Op { opcode: :set_payload, to: 1 }, Op { opcode: :set_type, to: 1 })
  give = Op { opcode: :return_value, a: 1, b: 1 }
  expect passes_check([payload, type_id, give])
  expect not passes_check([payload, give]) and not passes_check([type_id, give])

  skip = Op { opcode: :jump_if_less, constant: 3 }
  expect not passes_check([skip, extension, payload, type_id, give])
}

test "a call with no arguments starts with nothing held" {
  ops = [Op { opcode: :add_constant_held }, Op { opcode: :return_as }]
  expect passes_check(ops, arity: 1) and not passes_check(ops, arity: 0)
}

test "an op can't write outside its frame, or name a type that doesn't exist" {
  expect not passes_check([Op { opcode: each(Opcode.set_payload, :set_type, :add), to: 2 }, done])
  expect not passes_check([Op { opcode: :return_as, constant: 1 }])
}

test "control stays on the first parts of the version's own ops" {
  expect not passes_check([]) and not passes_check([Op { opcode: :add }])

  distance = each(i32(-1), 0, 1, 2, 3)
  expect passes_check([Op { opcode: :jump, constant: distance }, extension, done])
    == (distance is 0 | 2)
}

test "a call has to match its function and its frame" {
  call = Op { opcode: :call_1, a: 1, b: 1 }
  expect passes_check([call, argument, done])
  expect not passes_check([call, Op { ..argument, a: 1 }, done])
  expect not passes_check([Op { ..call, b: 0 }, argument, done])
  expect not passes_check([Op { ..call, constant: 1 }, argument, done])
  expect not passes_check([Op { ..call, opcode: :call_2 }, argument, done])
  expect not passes_check([Op { ..call, opcode: :call_2, a: 2 }, argument, argument, done])
}

test "the types to choose by have to exist" {
  call = Op { opcode: :call_as, a: 1, b: 1 }
  expect passes_check([call, argument, done])
  expect not passes_check([call, Op { ..argument, constant: 1 }, done])
}

test "a jump that asks about the next version has to name a function and its types" {
  jump = Op { opcode: :jump_if_no_next, a: 1, constant: 3 }
  unknown = Op { ..extension, constant: 1 }
  expect passes_check([jump, extension, extension, done])
  expect not passes_check([jump, unknown, extension, done])
  expect not passes_check([jump, extension, unknown, done])
  expect not passes_check([Op { ..jump, a: 0, constant: 2 }, extension, done])
}
