// Why each definition leaves all of a runtime's code fit to run.
part of runtime

spec fn can_append(image: Image, added: Program, versions: [Version<Entry>]) -> Bool {
  end = image.program.ops.size
  added.listing().is_sound(image.routines)
    and (if versions.first() is some(first) {
      first.body.start == end
    } else {
      added.ops.is_empty()
    })
    and every version in versions {
      added.listing()
        .can_start(version.body.start - end, version.signature.size, version.body.register_count)
    }
}

proof fn code_added(
  before: Image,
  after: Image,
  changed: FunctionId,
  added: Program,
  versions: [Version<Entry>],
) {
  require before.is_sound(),
    can_append(before, added, versions),
    before.routines.have_arity(changed, signatures_of(versions))
  require after.routines.has_gained(changed, before.routines, versions),
    after.routines.differs_only_in(changed, before.routines)
  require after.program.listing() == before.program.listing().joined(added.listing())
  require after.owners
    == before.owners + versions.map(version => Owner { entry: version.body, function: changed })
  claim after.is_sound()

  joined_is_sound(before.program.listing(), added.listing(), before.routines)
  stays_sound(after.program.listing(), before.routines, after.routines)
  prove every at, version in versions {
    signatures_of(versions)[at] == version.signature
      and after.program.can_enter(version.body, after.routines.arity_of(changed))
  }

  prove every function: FunctionId {
    every entry: Entry {
      if after.routines.has_body(function, entry) {
        after.program.can_enter(entry, after.routines.arity_of(function))
      }
    }
  } by {
    bodies_are_gained(before.routines, after.routines, changed, versions, function, entry)
  }

  unfold before.has_owners()
  prove every owner in after.owners { after.routines.has_body(owner.function, owner.entry) } by {
    bodies_are_gained(
      before.routines, after.routines, changed, versions, owner.function, owner.entry,
    )
  }
}
