# Reviews

## 2027-01-08, at bf1cf28

I found no wrong answer, lost definition or undocumented panic. I found two bugs of speed, and both need large programs. Times are from `stet build`, on a shared machine.

### Bugs

**1. Loading takes minutes when the types have no parent.**
- Input: in a `Runtime` that has a type Root, do this 30,000 times. Add a type with no parents, and three functions of one argument, each with the version `[:return_value(0)]` for that type. That's a language whose records have accessors and no common root.
- Right: seconds. The same definitions load in 27 s if each type is under Root, and give tables of the same size, two cells each. README.md says that adding a type rebuilds nothing, and that it may add a group's cells to some tables. These types add none.
- Seen: 184 s. With 20,000 types it's 77 s against 8 s, and with 5,000 it's 3.9 s against 0.4 s.
- Similar: after 10,000 functions that each have a version for (Root, Root), adding 10,000 types under Root and a mixin takes 9 s if the mixin has no parent, and 1.7 s if it's under Root.

**2. A removal can take far longer than adding all of its function's versions in one batch.**
- Input: 1,000 mixins with no parents, a type All under all of them, and 1,000 types under All. In one batch, give f a version for each of those types. Those under All are `[:call_next(0, 0, 1), :return_value(0)]`, and the rest `[:return_value(0)]`. Then remove f(All), which settled the tie.
- Right: about as long as that batch, which takes 2 ms. NOTES.md and the ticket set that bound.
- Seen: 5.6 s. With 100 mixins it's over 50 times the batch, and with 30 it's 7 times. With 10 it's within twice. A batch that leaves out f(All) is as slow as the removal, though README.md gives 0.3 s for 40,000 versions that use `call_next`.
- Milder: with 200,000 types under one root and 1,000 functions of two arguments, a batch of three versions takes 1.9 ms, and removing one of them takes 11 ms.

### Known gaps, for the owner to decide
README.md or NOTES.md names each of these. I tried them, and they could hurt a user.
- **An id from another dispatcher can remove the wrong version, with no warning.** Given the ids of feed and Cat from one dispatcher, another removed its own hit(Ship), and returned that body.
- **Two instructions can end the host's program, despite its limits,** if a host operation calls the runtime again. With 10 frames and 10 steps allowed on each call, `call_host` nested until the program stopped with `Depth`.
- **One version with many arguments can fill memory under the default `max_cells`.** With f(Number, …) of 30 arguments, adding an unrelated type takes 1 GB and 5 s. With 33 arguments, that type is refused with `TableTooLarge`.
- **Unloading a large function is slow.** 10,000 versions are added in 0.03 s, and take 38 s to remove.
- **Redefining keeps using memory.** Adding and removing a version of 30 instructions a million times takes 360 MB. The ticket accepts that.
- **A `select_by` closure that changes its answer gets a false report:** "hit(Ship) is ambiguous between hit(Ship)".

### What else I tried
- About 19,000 drawn sessions, with over 1.7 million calls, against a separate interpreter written in Python. They mixed late types, repeated parents, batches, removals, redefinitions and a small `max_cells`. They had every instruction, 0 to 255 arguments, register 255, loops, edge numbers, and limits at and just under what a call needs. Every result, message, group count and next body agreed, and so did a checksum of what the host was asked.
- Removing versions and adding them again across 256 and 65,536 versions, where cells change width.
- A grid of 10,000 versions that ask for their next one, in a batch and one by one in both orders (1.4 s at most), and a tie among 20,000 rivals (`select_next` takes 1.8 s).
- Removing a version from a host operation, directly and through a method. Neither compiles, as README.md says.
- Removing from a dispatcher that has been copied, which leaves the copy alone.
- README.md's four examples, and `stet prove` of test/callers.stet, in a new project that adds the package.
