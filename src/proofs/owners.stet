// Why a removed version's code never runs. The machine is only ever at an op that can be run, and
// a removal retires the version's ops, which no other op leads to.
part of interpreter

// An owner's code ends where the next one's starts.
pub spec fn Image.end_of(self, owner: Int) -> Int {
  if @owners.get(owner + 1) is some(next) { next.entry.start } else { @program.ops.size }
}

pub spec fn Image.owns(self, owner: Int, at: Int) -> Bool {
  0 <= owner < @owners.size and @owners[owner].entry.start <= at < @end_of(owner)
}

// Each version has a stretch of code to itself, which no op leads into or out of.
pub spec fn Image.keeps_code_apart(self) -> Bool {
  opaque

  are_stretches(@owners.map(owner => owner.entry.start), @program.listing(), 0)
    and (every function: FunctionId {
      every entry: Entry {
        if @routines.has_body(function, entry) { @owners.has(Owner { entry, function }) }
      }
    })
    and every function: FunctionId { @routines.has_distinct_bodies(function) }
}

// Counted from `offset`, these are where some separate stretches of the listing start, in order.
pub spec fn are_stretches(starts: [Int], listing: Listing, offset: Int) -> Bool {
  every at, start in starts {
    0 <= start - offset < listing.ops.size
      and listing.is_cut(start - offset)
      and every earlier in 0..at { starts[earlier] < start }
  }
}

// This version's code is still there, and none of its ops can be run.
pub spec fn Image.has_retired(self, version: Owner) -> Bool {
  any owner, own in @owners {
    own == version
      and every at in own.entry.start..@end_of(owner) { not @program.listing().can_run(at) }
  }
}

// No op of `before` can be run now that couldn't be then.
pub spec fn Image.revives_nothing(self, before: Image) -> Bool {
  every at in 0..before.program.ops.size {
    before.program.listing().can_run(at) or not @program.listing().can_run(at)
  }
}

// However it got to its op, the machine is in the code of a version that hasn't been removed.
pub proof fn only_present_versions_run(image: Image, mode: Mode, now: Snapshot, owner: Size) {
  require image.is_sound(), image.owns(owner, now.machine.next)
  require image.setting(mode).is_in_step(now.machine, now.payloads, now.types, now.callers)

  claim image.program.listing().can_run(now.machine.next)
  claim image.routines.has_body(image.owners[owner].function, image.owners[owner].entry)
}
