import random

test "groups stay as they were set, while types and columns come and columns widen" (seed: u32) {
  var rng = random.new(seed), map = GroupMap()
  var columns = List<Column>(), rows = List<List<Size>>()
  for _ in 0..60 {
    if rows.is_empty() or rng.chance(0.2) {
      parent = rng.below(rows.size + 1)
      map.add_type(if parent < rows.size { TypeId(parent) } else { none })
      rows.push(if parent < rows.size { copy rows[parent] } else { columns.map(_ => Size(0)) })
    } else if columns.is_empty() or rng.chance(0.2) {
      columns.push(map.add_column())
      for edit row in rows { row.push(0) }
    } else {
      (id, at) = (rng.below(rows.size), rng.below(columns.size))
      group = rng.below(1 << rng.between(1, 32))
      map.make_room(edit columns[at], group + 1)
      map.set(TypeId(id), columns[at], group)
      rows[id][at] = group
    }

    for id, row in rows {
      for at, group in row { expect map.get(TypeId(id), columns[at]) == group }
    }
  }
}
