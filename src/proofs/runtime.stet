// Why each definition leaves all of a runtime's code fit to run.
part of runtime

spec fn can_append(image: Image, added: Program, versions: [Version<Entry>]) -> Bool {
  end = image.program.ops.size
  added.listing().is_sound(image.routines)
    and (if versions.first() is some(first) {
      first.body.start == end
    } else {
      added.ops.is_empty()
    })
    and are_stretches(versions.map(version => version.body.start), added.listing(), end)
    and every version in versions {
      added.listing()
        .can_start(version.body.start - end, version.signature.size, version.body.register_count)
    }
}

spec fn has_appended(
  before: Image,
  after: Image,
  changed: FunctionId,
  added: Program,
  versions: [Version<Entry>],
) -> Bool {
  before.is_sound()
    and can_append(before, added, versions)
    and before.routines.have_arity(changed, signatures_of(versions))
    and after.routines.has_gained(changed, before.routines, versions)
    and after.routines.differs_only_in(changed, before.routines)
    and after.program.listing() == before.program.listing().joined(added.listing())
    and after.owners
      == before.owners + versions.map(version => Owner { entry: version.body, function: changed })
}

proof fn code_added(
  before: Image,
  after: Image,
  changed: FunctionId,
  added: Program,
  versions: [Version<Entry>],
) {
  require has_appended(before, after, changed, added, versions)
  claim after.is_sound()

  joined_is_sound(before.program.listing(), added.listing(), before.routines)
  stays_sound(after.program.listing(), before.routines, after.routines)
  prove every at, version in versions {
    signatures_of(versions)[at] == version.signature
      and after.program.can_enter(version.body, after.routines.arity_of(changed))
  }

  prove every function: FunctionId {
    every entry: Entry {
      if after.routines.has_body(function, entry) {
        after.program.can_enter(entry, after.routines.arity_of(function))
      }
    }
  } by {
    bodies_are_gained(before.routines, after.routines, changed, versions, function, entry)
  }

  owners_added(before, after, changed, added, versions)
}

proof fn owners_added(
  before: Image,
  after: Image,
  changed: FunctionId,
  added: Program,
  versions: [Version<Entry>],
) {
  require has_appended(before, after, changed, added, versions)
  claim after.has_owners() and after.keeps_code_apart()

  prove every function: FunctionId {
    every entry: Entry {
      after.routines.has_body(function, entry)
        == (before.routines.has_body(function, entry)
          or (function == changed and any version in versions { version.body == entry }))
    }
  } by {
    bodies_are_gained(before.routines, after.routines, changed, versions, function, entry)
  }

  joined_keeps_cuts(before.program.listing(), added.listing(), before.routines)
  new_bodies_are_distinct(before.routines, after.routines, changed, versions)
  prove are_stretches(after.owners.map(owner => owner.entry.start), after.program.listing(), 0)
}

proof fn code_retired(
  before: Image,
  after: Image,
  changed: FunctionId,
  removed: Version<Entry>,
  owner: Int,
) {
  spec (start, end) = (removed.body.start, before.end_of(owner))
  spec own = Owner { entry: removed.body, function: changed }

  require before.is_sound(), owner == (before.owners.find(own) else 0)
  require after.routines.has_lost(changed, before.routines, removed.signature, removed.body),
    after.routines.differs_only_in(changed, before.routines)
  require after.owners == before.owners,
    after.program.listing() == before.program.listing().retired(start, end)

  claim after.is_sound() and after.has_retired(own)

  body_is_lost(before.routines, after.routines, changed, removed, changed, removed.body)
  prove every function: FunctionId {
    every entry: Entry {
      after.routines.has_body(function, entry)
        == (before.routines.has_body(function, entry) and Owner { entry, function } != own)
    }
  } by {
    body_is_lost(before.routines, after.routines, changed, removed, function, entry)
  }

  prove before.owners.get(owner) == own
  prove every other, theirs in before.owners {
    other == owner or not start <= theirs.entry.start < end
  }

  retired_is_sound(before.program.listing(), before.routines, start, end)
  stays_sound(after.program.listing(), before.routines, after.routines)
  prove is_runnable(after.routines, after.program)
  prove after.has_owners()
}
