# Notes

## Open questions
- **What should a second version with the same signature do?** It's refused. If it replaced the first, the order of adding would silently decide which one runs. So a version can't be redefined or removed.
- **Which versions are "the rivals"?** We list the applicable versions that no other applicable one is more specific than. A general fallback that they all beat is left out.
- **Must a new version rebuild its whole table, and must every call read it?** We take SPEC.md's costs as upper bounds. One version updates just the cells that it applies to, and a call site in a long call reuses its latest choice if the types are the same.
- **How much of a language should the bytecode runtime be?** SPEC.md names no instructions or values. Here a value is a type and a 64-bit integer, and bytecode has integer arithmetic, jumps and calls. Objects, text and floats belong to the host.
- **Should there be a limit on memory?** `max_cells` only counts a table's cells. A function's other memory grows with its groups times its versions, so 100,000 cells can take 2.4 GB. A limit in bytes would refuse that, and sparse sets of candidates would avoid it in a shallow hierarchy.
- **Should a host operation's calls share the outer call's limits?** They don't. So if the host lets bytecode call the runtime again, and doesn't count the depth, bytecode can overflow its stack despite rule 7. Sharing them would mean passing the host what's left.

## Rules that must always hold
1. The version that runs accepts my arguments, and is at least as specific as every other version that does, in every position.
2. If there is such a version, my call gets it. If there isn't, my call fails and lists the rivals.
3. The order in which I added the versions never changes the choice, or the list of rivals.
4. Types that select the same candidates share a group, and a choice takes one read per argument plus one more.
5. Adding a version changes only its own function's table.
6. A definition that's refused changes nothing.
7. Bad bytecode can't crash my program or see another call's registers.

## Other rules
- A type may have any number of parents, and their order breaks no tie. No position outranks another.
- Names are only for messages, and needn't be unique.
- Rivals are listed by their signatures, compared from the left, with an older type first.
- A function has a fixed number of arguments, from 0 to 255. A signature of another length is refused with `WrongArity`, whatever its code is.
- Bytecode may only name types and functions that already exist. The versions that it calls can come later.
- Bytecode must end with a return or an unconditional jump. Instructions that can't be reached still need valid targets and ids.
- Bytecode can't catch a failure, which ends the host's whole call. The runtime is still usable afterward.
- Division rounds toward zero.
- A host operation that calls the runtime again starts a new call, with its own limits.
- A call panics at once if its function, an argument's type or the type of a host's answer is an id that the runtime doesn't have.
