# Notes

## Open questions
None.

## Rules that must always hold
1. The version that runs accepts my arguments, however it was reached. In an ordinary call, it's at least as specific as every other version that does, in every position.
2. If there is such a version, my call gets it. If there isn't, my call fails and lists the rivals.
3. The order in which I added the versions never changes the choice, or the list of rivals.
4. Types that select the same candidates share a group, and a choice takes one read per argument plus one more.
5. Adding or removing a version changes only its own function's table. The types, and every other function's versions, stay as they were.
6. A definition or a removal that's refused changes nothing.
7. Bad bytecode can't crash my program, escape its limits or see another call's registers. But if my host calls the runtime again, I have to limit that nesting myself.
8. The next version is strictly more general than the running one, and at least as specific as every other such version. If there is one I get it, and a tie lists just the rivals, whatever the order of adding.
9. A version that I've removed never runs again, by any kind of call.

## Other rules
- A type may have any number of parents, and their order breaks no tie. No position outranks another.
- Names are only for messages, and needn't be unique.
- Adding a signature that's still there is refused. To redefine a version, remove it and add it again.
- A removal names the version's exact signature. A wrong length is refused first, with `WrongArity`. If no version has just those types it's refused with `UndefinedVersion`, even when a more general one accepts them. Nothing else refuses it, so a function may lose its last version.
- The calls that ran a removed version go to its next version. With none, or a tie, they fail as ordinary calls do. A call that ran another version still runs that one, and no code has to be added again.
- A removal may take as long as adding all of its function's versions in one batch, or three times that if it leaves a tie. It may also take time for each type there is. Removed code needn't give its memory back.
- A batch that leaves a tie over a next version takes at most three times as long as one that settles it.
- The rivals are only the unbeaten versions. A general fallback that they beat is left out.
- Rivals are listed by their signatures, compared from the left, with an older type first.
- A function has a fixed number of arguments, from 0 to 255. A signature of another length is refused with `WrongArity`, whatever its code is.
- SPEC.md's costs are upper bounds.
- There's no limit on memory. `max_cells` only counts a table's cells.
- A value is a type and a 64-bit integer. Objects, text and floats belong to the host.
- Bytecode may only name types and functions that already exist. The versions that it calls can come later, and so can its next version.
- Bytecode must end with a return or an unconditional jump. Instructions that can't be reached still need valid targets and ids.
- Bytecode can't catch a failure, which ends the host's whole call. The runtime is still usable afterward.
- Division rounds toward zero.
- The next version goes by the running version's signature and the versions present at the time of the call. The arguments' own types play no part.
- `call_next` traps unless each argument is at or under the running version's type. With no next version it fails with `NoVersion` or `Ambiguous`, which give the running version's types as the call's.
- `jump_if_no_next` jumps just when no more general version exists. A tie doesn't jump.
- `call_as` chooses or fails as a call with the named types would, and passes the real values. It traps unless each is at or under its named type.
- Each of those three is one step, and both calls take a frame. A limit is reported before a wrong argument, and that before a missing or ambiguous version.
- In a loop, each of them costs a few ordinary calls at most, however many versions the function has. They may cost programs that don't use them a few percent.
- The host can ask for the next body after any list of types. If no version has exactly those types, nothing is left out.
- A host operation that calls the runtime again starts a new call, with its own limits.
- A call panics at once if its function, an argument's type or the type of a host's answer is an id that the runtime doesn't have.
