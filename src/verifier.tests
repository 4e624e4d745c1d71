import ./bytecode { Value }
import ./dispatcher { FunctionId }
import ./hierarchy { TypeId }

// Checks code as a version of function 0, which takes one argument of type 0.
fn checked(code: [Instruction]) -> Routine {
  var known = Dispatcher<Routine>.new()
  number = known.add_type("Number")
  function = known.add_function("f", 1)
  verify(known, known.describe(function, [number]), code)
}

fn flaw_in(code: [Instruction]) -> (Int, Flaw)? {
  _ = checked(code) catch BadCode(bad) { return (bad.at, bad.flaw) }
  none
}

const done: Instruction = :return_value(0)

test "a routine has room for its arguments and all that it writes" {
  expect checked([done]).register_count == 1
  expect checked([:move(255, 0), :return_value(255)]).register_count == 256
}

test "control can't leave the code" {
  expect flaw_in([]) == (0, :no_return)
  expect flaw_in([done, :jump_if_less(0, 0, 0)]) == (1, :no_return)
  expect flaw_in([:jump(2), done]) == (0, :bad_jump)
  expect flaw_in([:jump_if_less(0, 0, 2), done]) == (0, :bad_jump)
  expect flaw_in([:jump_if_equal(0, 0, 2), done]) == (0, :bad_jump)
  expect flaw_in([:jump(1), done]) is none
}

test "code may only name what exists" {
  expect flaw_in([:load(0, Value { type_id: TypeId(1), payload: 0 }), done]) == (0, :unknown_type)
  expect flaw_in([:retype(0, 0, TypeId(1)), done]) == (0, :unknown_type)
  expect flaw_in([:call(0, FunctionId(1), 0, 1), done]) == (0, :unknown_function)
  expect flaw_in([:call(0, FunctionId(0), 0, 0), done]) == (0, :wrong_arity)
  expect flaw_in([:call(0, FunctionId(0), 0, 1), done]) is none
}

test "a register has to be set on every path to where it's read" {
  expect flaw_in([:add(1, 0, 1), done]) == (0, :unset_register)
  expect flaw_in([:call(0, FunctionId(0), 1, 1), done]) == (0, :unset_register)
  expect flaw_in([:jump_if_less(0, 0, 2), :move(1, 0), :return_value(1)]) == (2, :unset_register)
  expect flaw_in([:move(2, 1), :move(1, 0), :jump(0)]) == (0, :unset_register)
  expect flaw_in([done, :return_value(9)]) is none

  // Each branch sets one register, and then they meet.
  (left, right) = (each(u8(1), 2), each(u8(1), 2))
  flaw =
    flaw_in([:jump_if_less(0, 0, 3), :move(left, 0), :jump(4), :move(right, 0), :return_value(1)])
  expect flaw == if left == 1 and right == 1 { none } else { (4, :unset_register) }
}

test "a call's arguments can't run past the last register" {
  expect flaw_in([:move(255, 0), :call_host(0, 0, 255, 1), done]) is none
  expect flaw_in([:move(255, 0), :call_host(0, 0, 255, 2), done]) == (1, :unset_register)
}

expect checked([:jump(2), done, done]).is_reached == [true, false, true]

test "the message says where the flaw is" {
  var message = ""
  _ = checked([:jump(7)]) catch e { message = "{e}" }
  expect message == "f(Number), instruction 0: the jump leaves the code"
}
