import ./bytecode { Instruction }
import ./lowering { lower }
import ./samples { number, routine }

fn pruned(code: [Instruction]) -> List<Action> {
  var steps = lower(routine(code))
  prune(edit steps, code.size)
  steps.map(step => copy step.action)
}

test "moves, loads and the passing of types leave no steps" {
  expect pruned([:move(2, 1), :load(3, number(4)), :add(2, 2, 3), :return_value(2)]) == [
    :compute(2, :add, 1, :constant(4)),
    :return_value(Source { payload: 2, type_id: :register(1) }),
  ]
}

test "arithmetic stays though nothing reads it" {
  expect pruned([:divide(2, 0, 1), :return_value(0)])[0] == :compute(2, :divide, 0, :register(1))
}

test "a loop keeps what its next pass reads, and no more" {
  actions = pruned([:jump_if_equal(0, 1, 3), :move(0, 1), :jump(0), :return_value(1)])
  expect actions.has(:set_payload(0, :register(1))) and not actions.has(:set_type(0, :register(1)))
}
