# Reviews

The three bugs below, and the gap about small batches, have since been fixed. The owner has accepted the other gaps, which README.md describes.

## 2027-01-08, at bf1cf28

I found no wrong answer, lost definition or undocumented panic. I found two bugs of speed, and both need large programs. Times are from `stet build`, on a shared machine.

### Bugs

**1. Loading takes minutes when the types have no parent.**
- Input: in a `Runtime` that has a type Root, do this 30,000 times. Add a type with no parents, and three functions of one argument, each with the version `[:return_value(0)]` for that type. That's a language whose records have accessors and no common root.
- Right: seconds. The same definitions load in 27 s if each type is under Root, and give tables of the same size, two cells each. README.md says that adding a type rebuilds nothing, and that it may add a group's cells to some tables. These types add none.
- Seen: 184 s. With 20,000 types it's 77 s against 8 s, and with 5,000 it's 3.9 s against 0.4 s.
- Similar: after 10,000 functions that each have a version for (Root, Root), adding 10,000 types under Root and a mixin takes 9 s if the mixin has no parent, and 1.7 s if it's under Root.

**2. A removal can take far longer than adding all of its function's versions in one batch.**
- Input: 1,000 mixins with no parents, a type All under all of them, and 1,000 types under All. In one batch, give f a version for each of those types. Those under All are `[:call_next(0, 0, 1), :return_value(0)]`, and the rest `[:return_value(0)]`. Then remove f(All), which settled the tie.
- Right: about as long as that batch, which takes 2 ms. NOTES.md and the ticket set that bound.
- Seen: 5.6 s. With 100 mixins it's over 50 times the batch, and with 30 it's 7 times. With 10 it's within twice. A batch that leaves out f(All) is as slow as the removal, though README.md gives 0.3 s for 40,000 versions that use `call_next`.
- Milder: with 200,000 types under one root and 1,000 functions of two arguments, a batch of three versions takes 1.9 ms, and removing one of them takes 11 ms.

### Known gaps, for the owner to decide
README.md or NOTES.md names each of these. I tried them, and they could hurt a user.
- **An id from another dispatcher can remove the wrong version, with no warning.** Given the ids of feed and Cat from one dispatcher, another removed its own hit(Ship), and returned that body.
- **Two instructions can end the host's program, despite its limits,** if a host operation calls the runtime again. With 10 frames and 10 steps allowed on each call, `call_host` nested until the program stopped with `Depth`.
- **One version with many arguments can fill memory under the default `max_cells`.** With f(Number, …) of 30 arguments, adding an unrelated type takes 1 GB and 5 s. With 33 arguments, that type is refused with `TableTooLarge`.
- **Unloading a large function is slow.** 10,000 versions are added in 0.03 s, and take 38 s to remove.
- **Redefining keeps using memory.** Adding and removing a version of 30 instructions a million times takes 360 MB. The ticket accepts that.
- **A `select_by` closure that changes its answer gets a false report:** "hit(Ship) is ambiguous between hit(Ship)".

### What else I tried
- About 19,000 drawn sessions, with over 1.7 million calls, against a separate interpreter written in Python. They mixed late types, repeated parents, batches, removals, redefinitions and a small `max_cells`. They had every instruction, 0 to 255 arguments, register 255, loops, edge numbers, and limits at and just under what a call needs. Every result, message, group count and next body agreed, and so did a checksum of what the host was asked.
- Removing versions and adding them again across 256 and 65,536 versions, where cells change width.
- A grid of 10,000 versions that ask for their next one, in a batch and one by one in both orders (1.4 s at most), and a tie among 20,000 rivals (`select_next` takes 1.8 s).
- Removing a version from a host operation, directly and through a method. Neither compiles, as README.md says.
- Removing from a dispatcher that has been copied, which leaves the copy alone.
- README.md's four examples, and `stet prove` of test/callers.stet, in a new project that adds the package.

## 2027-01-08, second review, at bd3c356

The code hasn't changed since the review above, so its findings stand, and I looked elsewhere. I found no wrong answer, lost definition or panic. I found one more bug of speed, which needs a function with tens of thousands of versions. Times are from `stet build`, on a shared machine.

### Bug

**Types with several parents take minutes to add after a function that has many versions for each parent.**
- Input: in a `Dispatcher<Int>`, add Root, and under it 20 mixins and 5,000 kinds. In one batch, give f a version for each (mixin, kind). Then add a type under each set of three mixins, which makes 1,140 types.
- Right: seconds. With those types added before the batch, everything loads in 6 s, and the table has the same 1,161 × 5,001 groups. README.md says that adding a type rebuilds nothing, and that a late type costs far less than a rebuild.
- Seen: 310 s. With 3,000 kinds it's 101 s against 1 s, and with 1,000 it's 5 s against 0.1 s.
- One type shows it too. With 2 mixins and 20,000 kinds, a type under both takes about 2 s, where loading everything afresh, with that type first, takes 0.4 s.
- Milder: with 40,000 versions for random pairs of 500 types, 10,000 more types, of which a tenth have two parents, take 8 s after the batch. The other order takes 0.5 s in all.

### Gaps, for the owner to decide
Neither of these contradicts README.md, but they could hurt a user.
- **Small batches are far slower than no batches.** A host that loads each module by `add_versions`, to get all or none, pays for a rebuild each time. 40,000 types with a version each take 396 s in batches of ten, and 11 s one by one. 10,000 take 19 s in pairs, and 0.2 s one by one. README.md says that a batch rebuilds, but its only advice is to add versions together.
- **In a very deep hierarchy, the order of adding versions changes the time 400-fold.** Take a line of 2,500 types, with f(T, T) for each, added one by one. That takes 0.2 s from the top down, and 80 s from the bottom up. With four arguments and a line of 100, it's 0.3 s against 32 s. I don't count it as a bug, since a line of 20 takes only 15 ms.

### What else I tried
All of it was from a new project that adds the package.
- Sixteen kinds of body, including an optional, an empty record, floats, a recursive variant, a function, types with a `where` or a claim, and another `Dispatcher`. Each was added, selected and removed correctly, and each program passed `stet prove`.
- Bodies with a cleanup. It ran once for each, whether the body was refused, removed or left in.
- 200 tasks calling one runtime at once, with a host that sleeps. A host that fails 40,000 frames down, 10 million frames under the largest `Limits`, a limit of 5 billion steps, and an endless loop stopped by `tasks.isolated`. That program also passed `stet release`.
- Every `max_steps` and every `max_frames` for a recursion of 1,506 steps and 302 frames, through `call_next` and the host. Each trap named the right version and instruction.
- 60,000 drawn bodies of up to 600 instructions and 255 registers, mostly loads and moves, run four times each against a plain interpreter of my own. All results, traps and host arguments agreed.
- A table of exactly 2^32 cells. It chose correctly, took one more version in its last row, and refused a type that needed another group.
- Bodies of 600,000 to 900,000 instructions. Straight code or one long switch is added in 0.3 s. With a branch around each write of 254 registers it takes 20 s, and with random jumps 34 s. 9,000 instructions with those branches take 0.1 s.
- Changing a copy of a `Runtime`, which leaves the original alone, and a name with a newline, a quote and braces.
