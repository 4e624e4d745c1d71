// Works out how many groups one position would have with some more versions, without adding them.
//
// Each type has a label, which starts as its group. The types that a version would move get new
// labels. A label whose types have all left it is still counted, so the count may be a little high.
import ./group_map { Column, GroupMap }
import ./groups { has_move, labels_bound_kinds, tell_top }
import ./hierarchy { Hierarchy, TypeId }
import ./rules { are_alike, kind_count }

pub type Forecast {
  pub readonly count: Size,
  new_labels: Map<Size, Size>,
  // The types that the versions name.
  tops: ProofOnly<List<TypeId>>,
}

spec fn Forecast.label(self, group_of: [Int], id: Size) -> Int {
  @new_labels.get(id) else (group_of.get(id) else 0)
}

pub spec fn Forecast.has_top(self, top: TypeId) -> Bool { @tops.has(top) }

// Types that share a label share a group, and none of the versions tells them apart.
pub spec fn Forecast.is_right(self, hierarchy: Hierarchy, group_of: [Int]) -> Bool {
  opaque

  every a: Size {
    if a < group_of.size {
      0 <= @label(group_of, a) < @count and every b: Size {
        if b < group_of.size and @label(group_of, a) == @label(group_of, b) {
          group_of[a] == group_of[b] and every top: TypeId {
            if @tops.has(top) {
              hierarchy.is_under(a, Int(top)) == hierarchy.is_under(b, Int(top))
            }
          }
        }
      }
    }
  }
}

pub fn Forecast.new(count: Size) -> Forecast {
  claim every hierarchy: Hierarchy {
    every group_of: List<Int> {
      if every group in group_of { 0 <= group < count } { result.is_right(hierarchy, group_of) }
    }
  }

  Forecast { count, new_labels: Map(), tops: proof_only([]) }
}

// Takes in a version that names `top`, given the moves that it would make by itself.
pub fn Forecast.add(
  edit self,
  _hierarchy: Hierarchy,
  map: GroupMap,
  column: Column,
  top: ProofOnly<TypeId>,
  moves: [(TypeId, Size)],
) {
  spec group_of = map.groups(column)

  proved require @is_right(_hierarchy, group_of) and tell_top(moves, _hierarchy, group_of, Int(top))

  claim @is_right(_hierarchy, group_of)
  claim every other: TypeId {
    @has_top(other) == (other == top or (old self).has_top(other))
  }

  // A part is the types that have one label, and move to one group.
  var parts = Map<(Size, Size), Size>(), labels = List<Size>()
  for at, (id, group) in moves {
    invariant labels.size == at and every done, label in labels {
      @count <= label < @count + parts.size
        and parts.key_at(label - @count).0 == @label(group_of, Int(moves[done].0))
        and parts.key_at(label - @count).1 == moves[done].1
    }

    label = @new_labels.get(Int(id)) else Size(map.get(id, column))
    labels.push(@count + parts.position_or_insert((label, group), 0))
  }

  for at, (id, _) in moves {
    invariant every other: Size {
      if has_move(moves[..at], other) {
        any done in 0..at {
          Int(moves[done].0) == other and @new_labels.get(other) == labels[done]
        }
      } else {
        @new_labels.get(other) == (old @new_labels).get(other)
      }
    }

    @new_labels[Int(id)] = labels[at]
  }

  @count += parts.size
  @tops = proof_only(@tops + [top])
}

pub proof fn forecast_is_enough(
  forecast: Forecast,
  hierarchy: Hierarchy,
  group_of: [Int],
  older: [TypeId],
  named: [TypeId],
) {
  require forecast.is_right(hierarchy, group_of), group_of.size == hierarchy.types.size
  require every top in named { older.has(top) or forecast.has_top(top) }
  require every a in 0..group_of.size {
    every b in 0..group_of.size {
      if group_of[a] == group_of[b] { are_alike(hierarchy, older, a, b) }
    }
  }

  claim kind_count(hierarchy, named, group_of.size) <= forecast.count

  labels = range_list(0, group_of.size).map(id => forecast.label(group_of, id))
  labels_bound_kinds(hierarchy, named, labels, forecast.count, labels.size)
}
