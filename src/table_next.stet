// Finds the next version after some types. It never lists a tie's rivals, since there may be
// thousands, and only a call that fails needs them.
part of dispatch_table

// A tie holds any one of the more general versions. Whatever settles it has to beat that one.
pub type Next = missing | version(Size) | tied(Size)

pub spec fn Next.is_after(self, overloads: Overloads, types: [TypeId]) -> Bool {
  (self is not :missing) == overloads.any_eligible(types, is_next: true)
    and (self is not :version(next) or overloads.is_choice(next, types, is_next: true))
    and every version in 0..overloads.signatures.size {
      if overloads.is_choice(version, types, is_next: true) {
        self is :version(next) and next == version
      }
    }
}

pub fn DispatchTable.next_after(
  self,
  hierarchy: Hierarchy,
  map: GroupMap,
  types: [TypeId],
) -> Next {
  spec overloads = @overloads(hierarchy)

  proved require @is_right(hierarchy, map) and is_call(types, @arity(), map.type_count)

  claim never panics
  claim result.is_among(overloads, types, @version_count)

  above = @choices_above(hierarchy, map, types)
  best = @likeliest(hierarchy, map, above.choices)
  proof only_best_can_be_next(overloads, types, above, best)
  if best is some(version)
      and not above.choices.all(other => @beats(hierarchy, map, version, other)) {
    return :tied(version)
  }

  if above.has_gaps and @find_unbeaten(hierarchy, map, types, best) is some(other) {
    return :tied(other)
  }

  if best is some(version) { :version(version) } else { :missing }
}

// The table's answers when one of some types is swapped for a parent. A gap is such a call that has
// no choice.
type Above { choices: List<Size> = [], has_gaps: Bool = false }

// Each more general version applies to one of those calls, so the next version is among the
// choices.
fn DispatchTable.choices_above(
  self,
  hierarchy: Hierarchy,
  map: GroupMap,
  types: [TypeId],
) -> Above {
  spec overloads = @overloads(hierarchy)

  proved require @is_right(hierarchy, map) and is_call(types, @arity(), map.type_count)

  claim never panics
  claim result.is_gathered(overloads, types, types.size, 0)

  var above = Above {}, widened = copy types
  for position, id in types {
    invariant widened == types and above.is_gathered(overloads, types, position, 0)

    for at, parent in hierarchy.types[id].parents {
      // It's up to date with the earlier positions, and with the earlier parents in this one.
      invariant above.is_gathered(overloads, types, position, at)

      spec before = above
      widened[position] = parent
      chosen = @choice_for(hierarchy, map, widened)
      if chosen is some(version) { above.choices.push(version) } else { above.has_gaps = true }
      proof parent_gathered(overloads, types, position, at, widened, chosen, before, above)
    }

    widened[position] = id
    proof position_gathered(overloads, above, types, position)
  }

  above
}

fn DispatchTable.choice_for(self, _hierarchy: Hierarchy, map: GroupMap, call: [TypeId]) -> Size? {
  proved require @is_right(_hierarchy, map) and is_call(call, @arity(), map.type_count)

  claim never panics
  claim is_answer(@overloads(_hierarchy), call, result)

  prove call.map(id => id) == call
  proof call_is_accepted(self, _hierarchy, map, call)
  proof answer_is_right(self, _hierarchy, map, call)
  Size(try @choose(map, @arity(), call, id => id))
}

// If one of the versions beats them all, it's this one.
fn DispatchTable.likeliest(self, hierarchy: Hierarchy, map: GroupMap, versions: [Size]) -> Size? {
  spec overloads = @overloads(hierarchy)

  proved require @is_right(hierarchy, map)
    and every version in versions { version < @version_count }

  claim never panics
  claim is_likeliest(overloads, versions, result)

  var best = try versions.first()
  for at in 1..versions.size {
    invariant versions.has(best) and every done in 0..at {
      if beats_each(overloads, versions[done], versions) { overloads.beats(best, versions[done]) }
    }

    if @beats(hierarchy, map, versions[at], best) { best = versions[at] }
  }

  best
}

// Returns a version that's more general than the types, and that `best` doesn't beat.
fn DispatchTable.find_unbeaten(
  self,
  hierarchy: Hierarchy,
  map: GroupMap,
  types: [TypeId],
  best: Size?,
) -> Size? {
  spec overloads = @overloads(hierarchy)

  proved require @is_right(hierarchy, map) and is_call(types, @arity(), map.type_count)
  proved require best is not some(version) or version < @version_count

  claim never panics
  claim if result is some(other) {
    is_unbeaten(overloads, types, best, other)
  } else {
    every other: Size { not is_unbeaten(overloads, types, best, other) }
  }

  var left = @applicable_to(hierarchy, map, types)
  if best is some(version) {
    left.remove_all(@applicable_to(hierarchy, map, @signature(version)).words)
  }

  // Only one version can have just these types.
  last = try left.last()
  if @signature(last) != types { return last }
  left.remove(last)
  left.last()
}

// Returns what comes after a version that beats the newest one, given what did without that.
pub fn DispatchTable.next_with_newest(
  self,
  hierarchy: Hierarchy,
  map: GroupMap,
  version: Size,
  was: Next,
) -> Next {
  spec overloads = @overloads(hierarchy)
  spec types = overloads.signatures[version]

  proved require @is_right(hierarchy, map) and version < @version_count - 1
  proved require overloads.beats(version, @version_count - 1)
    and was.is_among(overloads, types, @version_count - 1)

  claim result.is_among(overloads, types, @version_count)

  newest = @version_count - 1
  proof newest_joins(overloads, version, was)
  match was {
    :missing => :version(newest)
    :version(best) if @beats(hierarchy, map, best, newest) => was
    :version(best) if @beats(hierarchy, map, newest, best) => :version(newest)
    :version(best) => :tied(best)
    :tied(other) if @beats(hierarchy, map, newest, other) =>
      @next_after(hierarchy, map, @signature(version))
    :tied(_) => was
  }
}

// Whether the version is at least as specific as the other.
pub fn DispatchTable.beats(
  self,
  _hierarchy: Hierarchy,
  map: GroupMap,
  version: Size,
  other: Size,
) -> Bool {
  proved require @is_right(_hierarchy, map) and max(version, other) < @version_count

  claim never panics
  claim result == @overloads(_hierarchy).beats(version, other)

  spec types = @all_signatures()[version]
  proof call_is_accepted(self, _hierarchy, map, types)
  prove every axis in @axes { axis.groups.version_count == @version_count } by {
    unfold @is_right(_hierarchy, map)
  }

  @applies(map, other, @signature(version))
}
