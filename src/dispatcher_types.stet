// Places a new type in every function's table.
//
// It starts with a copy of an older type's groups, and that type is its template. Only the
// functions in which the two might differ need more work.
part of dispatcher

// Returns a type whose groups a new one is likely to share. Among parents with different roots,
// that's the one that a sample of the functions accepts most often, wherever the mixins are listed.
fn Dispatcher.template_for(self, parents: [TypeId]) -> TypeId? {
  claim @is_template(result, parents)

  first = parents.first() else return @newest_root
  root = @hierarchy.types[first].root
  if parents[1..].all(parent => @hierarchy.types[parent].root == root) { return first }

  // A sample of about the square root costs little beside the visit to every function that follows,
  // and a poor guess only costs time, which test/root_costs.stet checks. An odd step is never 0,
  // and meets both kinds of function where two kinds take turns.
  step = @functions.size.isqrt() | 1
  parents.max_by(parent => {
    var total = 0
    for at in 0..@functions.size by step {
      total += @functions[at].choices.positions_accepting(@map, parent)
    }

    total
  })
}

spec fn Dispatcher.is_template(self, template: TypeId?, parents: [TypeId]) -> Bool {
  if parents.is_empty() {
    template == @newest_root
  } else {
    template is some(id) and parents.has(id)
  }
}

// Places a new type in each function where it might not have the groups of its template.
fn Dispatcher.place_type(self, parents: [TypeId], template: TypeId?) -> List<(Int, Placement)> {
  proved require every parent in parents { @has_type(parent) }
  proved require @is_template(template, parents)

  claim if succeeds {
    are_placed(@functions, @map, parents, template, result, @functions.size)
  }

  claim @is_verdict_on_type(parents, succeeds)

  var placements = List<(Int, Placement)>(), next = 0
  while next < @functions.size {
    // Each earlier function has its placement, or needs none.
    invariant 0 <= next and are_placed(@functions, @map, parents, template, placements, next)

    // Each of those has room for the type, too.
    invariant every grown: Hierarchy {
      if grown.extends(@hierarchy, parents) {
        every done in 0..next { @functions[done].choices.cell_count(grown) <= @max_cells }
      }
    }

    at = @skip_followers(next, parents, template)
    prove every grown: Hierarchy {
      every skipped in next..at {
        if grown.extends(@hierarchy, parents) {
          @functions[skipped].choices.cell_count(grown) <= @max_cells
        }
      }
    } by {
      if template is some(id) {
        follower_adds_no_cells(@functions[skipped].choices, @hierarchy, @map, grown, parents, id)
      }
    }

    function = @functions.get(at) else break
    placement = function.choices.place_type(@hierarchy, @map, parents, @max_cells) catch _ {
      fail TableTooLarge { function: function.name, max_cells: @max_cells }
    }

    placements.push((at, placement))
    next = at + 1
  }

  placements
}

// Returns the first function from `start` on in which the new type might differ from its template,
// or else the count of functions.
inline fn Dispatcher.skip_followers(
  self,
  start: Size,
  parents: [TypeId],
  template: TypeId?,
) -> Size {
  proved require start <= @functions.size and every parent in parents { @has_type(parent) }
  proved require @is_template(template, parents)

  claim start <= result <= @functions.size
  claim every skipped in start..result {
    template is some(own) and @functions[skipped].choices.follows(@map, parents, own)
  }

  id = template else return start
  if parents.is_empty() {
    end = @root_namers.first_from(start) else @functions.size
    prove every skipped in start..end {
      @functions[skipped].choices.follows(@map, parents, id)
    } by {
      root_follows_unnamed(@functions[skipped].choices, @hierarchy, @map, id)
    }

    return end
  }

  for at in start..@functions.size {
    if not @functions[at].choices.only_needs(@hierarchy, @map, parents, id) { return at }
  }

  @functions.size
}

fn take_in_type<Body: Owned>(
  edit functions: [Function<Body>],
  hierarchy: Hierarchy,
  edit map: GroupMap,
  placements: [(Int, Placement)],
) {
  proved require await_type(functions, hierarchy, map, placements, 0)
    and share_no_columns(functions)

  claim map.type_count == old map.type_count and share_no_columns(functions)
  claim every at, function in functions {
    function.choices.is_right(hierarchy, map) and function.has_versions_of((old functions)[at])
  }

  for done, (function, placement) in placements {
    // The functions that are still to come await the type, and all the others are right.
    invariant await_type(functions, hierarchy, map, placements, done)

    spec (before, map_before) = (functions, map)
    functions[function].choices.add_type(hierarchy, edit map, placement)
    proof type_taken_in(before, map_before, functions, map, hierarchy, placements, done)
  }
}
