import ./samples { number, routine }

fn actions(code: [Instruction]) -> List<Action> {
  lower(routine(code)).map(step => copy step.action)
}

fn returned(code: [Instruction]) -> Source? {
  if actions(code).last() is some(:return_value(source)) { source } else { none }
}

test "a constant is used in place, on either side, and two are folded" {
  expect actions([:load(2, number(5)), :multiply(0, 2, 1), :return_value(0)])
    .has(:compute(0, :multiply, 1, :constant(5)))
  expect actions([:load(2, number(5)), :jump_if_less(2, 0, 2), :return_value(0)])
    .has(:branch(:greater, 0, :constant(5), 2))
  expect actions([:load(2, number(5)), :add(0, 2, 2), :return_value(0)])
    .has(:set_payload(0, :constant(10)))
}

test "constants that would trap aren't folded" {
  expect actions([:load(2, number(0)), :divide(0, 2, 2), :return_value(0)])
    .has(:compute(0, :divide, 2, :constant(0)))
}

test "a copy stands for its original until that changes" {
  expect returned([:move(2, 0), :return_value(2)]) == Source { payload: 0, type_id: :register(0) }
  expect returned([:move(2, 0), :add(0, 0, 1), :return_value(2)])
    == Source { payload: 2, type_id: :register(0) }
}

test "a fact has to hold on every path" {
  own = Source { payload: 2, type_id: :register(2) }
  expect returned([:move(2, 0), :jump_if_less(0, 1, 3), :move(2, 1), :return_value(2)]) == own
  expect returned([:move(2, 0), :jump_if_less(2, 1, 4), :move(2, 1), :jump(1), :return_value(2)])
    == own
}
