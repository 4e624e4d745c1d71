# Notes

## Open questions
None.

## Rules that must always hold
1. The version that runs accepts my arguments, however it was reached. In an ordinary call, it's at least as specific as every other version that does, in every position.
2. If there is such a version, my call gets it. If there isn't, my call fails and lists the rivals.
3. The order in which I added the versions never changes the choice, the next version or a list of rivals.
4. Types that select the same candidates share a group, and a choice takes one read per argument plus one more, at most.
5. Adding or removing a version changes only its own function's table. The types, and every other function's versions, stay as they were.
6. A definition or a removal that's refused changes nothing.
7. Bad bytecode can't crash my program, escape its limits or see another call's registers. But if my host calls the runtime again, I have to limit that nesting myself.
8. The next version is strictly more general than the running one, and at least as specific as every other such version. If there is one I get it, and a tie lists just the rivals.
9. A version that I've removed never runs again, by any kind of call.

## Other rules
These are the ones that neither SPEC.md nor README.md gives.

- The order of a type's parents breaks no tie, and no position outranks another.
- Names are only for messages, and needn't be unique.
- The rivals are only the unbeaten versions, so a general fallback that they beat is left out. They're listed by their signatures, compared from the left, with an older type first.
- A function has a fixed number of arguments, from 0 to 255. A new version's signature of another length is refused with `WrongArity`, whatever its code is.
- SPEC.md's costs are upper bounds.
- Bytecode may only name types and functions that already exist. The versions that it calls can come later.
- Bytecode must end with a return or an unconditional jump. Instructions that can't be reached still need valid targets and ids.
- Bytecode can't catch a failure, which ends the host's whole call. The runtime is still usable afterward.
- Division rounds toward zero.
- `call_next`, `call_as` and `jump_if_no_next` are each one step, and both calls take a frame. They may cost programs that don't use them a few percent.
- A call panics at once if its function, an argument's type or the type of a host's answer is an id that the runtime doesn't have.
