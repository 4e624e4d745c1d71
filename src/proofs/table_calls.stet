// Why a right table gives each call the answer that the rules do.
part of dispatch_table

proof fn call_is_accepted(
  choices: DispatchTable,
  hierarchy: Hierarchy,
  map: GroupMap,
  call: [TypeId],
) {
  spec cell = cell_of(choices.axes, map, call)

  require choices.is_right(hierarchy, map), is_call(call, choices.arity(), map.type_count)

  claim is_cell(choices.axes, cell)
  claim every version in 0..choices.version_count {
    accepts(choices.axes, cell, version) == choices.overloads(hierarchy).applies(version, call)
  }

  unfold choices.is_right(hierarchy, map)
  cell_of_call(choices.axes, choices.overloads(hierarchy), map, call)
}

pub proof fn answer_is_right(
  choices: DispatchTable,
  hierarchy: Hierarchy,
  map: GroupMap,
  call: [TypeId],
) {
  spec overloads = choices.overloads(hierarchy)
  spec answer = choices.answer(map, call)

  require choices.is_right(hierarchy, map), is_call(call, choices.arity(), map.type_count)

  claim if answer == no_version {
    not overloads.has_choice(call)
  } else {
    overloads.is_choice(answer, call)
  }

  cell = cell_of(choices.axes, map, call)
  call_is_accepted(choices, hierarchy, map, call)
  prove choices.has_choices(overloads, no_version) by { unfold choices.is_right(hierarchy, map) }
  choice_is_best(choices, overloads, no_version, cell)
  prove every version: Size {
    wins(choices.axes, overloads, cell, no_version, version) == overloads.is_choice(version, call)
  }

  unfold choices.answer(map, call)
  unfold is_best(choices.axes, overloads, cell, no_version, choices.choice(cell))
}

proof fn own_signature_is_chosen(
  choices: DispatchTable,
  hierarchy: Hierarchy,
  map: GroupMap,
  call: [TypeId],
) {
  spec answer = choices.answer(map, call)

  require choices.is_right(hierarchy, map), is_call(call, choices.arity(), map.type_count)

  claim answer < choices.version_count
  claim every version, signature in choices.all_signatures() {
    if signature == call { answer >= 0 and choices.all_signatures()[answer] == call }
  } by {
    specific_is_reflexive(hierarchy, call)
    prove choices.overloads(hierarchy).is_choice(version, call)
    specific_sorts_later(hierarchy, call, choices.all_signatures()[answer])
  }

  answer_is_right(choices, hierarchy, map, call)
}
