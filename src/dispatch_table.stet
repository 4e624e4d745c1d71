// One function's compressed table. It has an axis for each argument position, and a cell for each
// combination of groups.
//
// Versions are numbered in the order of their signatures, and not in the order they were added, so
// the same versions always make the same table. A subtype has a greater id than its ancestors, so a
// version also comes after all those that it's more specific than.
import ./cells { Cells }
import ./group_map { Column, GroupMap }
import ./groups { Grouping, Groups, group_types }
import ./hierarchy { Hierarchy, TypeId }
import ./version_set { SparseSet }

pub const addressable_cells = 1 << 32

pub type CellLimit = Int where 1 <= it <= addressable_cells
pub data TooManyCells {}

// The stride is how many cells apart two neighboring groups are.
type Axis { column: Column, stride: Size, groups: Groups }

pub type DispatchTable {
  axes: List<Axis>,
  cells: Cells,
  pub readonly signatures: List<List<TypeId>>,
}

// Makes a table that has no versions.
pub fn DispatchTable.new(hierarchy: Hierarchy, edit map: GroupMap, arity: u8) -> DispatchTable {
  axes = List.filled_by(arity, _ => {
    Axis { column: map.add_column(), stride: 1, groups: group_types(hierarchy, []).groups }
  })

  cells = Cells(product(axes.map(axis => axis.groups.count())), 0)
  DispatchTable { axes, cells, signatures: [] }
}

pub fn DispatchTable.arity(self) -> Size { @axes.size }

// Replaces all of the versions, or fails and changes nothing.
pub fn DispatchTable.rebuild(
  edit self,
  hierarchy: Hierarchy,
  edit map: GroupMap,
  signatures: [List<TypeId>],
  max_cells: CellLimit = addressable_cells,
) {
  require every at in 1..signatures.size { signatures[at - 1] < signatures[at] }

  groupings = List.filled_by(@arity(), position => {
    group_types(hierarchy, signatures.map(signature => signature[position]))
  })

  group_counts = groupings.map(grouping => grouping.groups.count())
  if not fits(group_counts, max_cells) { fail TooManyCells {} }

  for position, grouping in take groupings {
    Grouping { groups, group_of_type } = take grouping
    edit axis = @axes[position]
    map.make_room(edit axis.column, groups.count())
    for id, group in group_of_type { map.set(TypeId(id), axis.column, group) }
    axis.stride = product(group_counts[position + 1..])
    axis.groups = groups
  }

  @signatures = signatures
  @fill_cells(map, product(group_counts))
}

pub fn DispatchTable.has_room_for_type(
  self,
  map: GroupMap,
  parents: [TypeId],
  max_cells: CellLimit,
) -> Bool {
  var counts = @group_counts()
  for position, edit count in counts {
    if @axes[position].group_under(map, parents) is none { count += 1 }
  }

  fits(counts, max_cells)
}

// Takes in a type that's been added to the map. The table is only rebuilt if it needs a new group.
pub fn DispatchTable.add_type(edit self, hierarchy: Hierarchy, edit map: GroupMap, id: TypeId) {
  for position in 0..@arity() {
    group = @axes[position].group_under(map, hierarchy.types[id].parents) else {
      @rebuild(hierarchy, edit map, copy @signatures) catch _ {
        panic("the caller has asked has_room_for_type")
      }

      return
    }

    map.set(id, @axes[position].column, group)
  }
}

fn Axis.group_under(self, map: GroupMap, parents: [TypeId]) -> Int? {
  @groups.group_under(parents, parent => map.get(parent, @column))
}

// Returns the number of the version to run, given each argument's type by its position.
pub inline fn DispatchTable.choose(self, map: GroupMap, type_at: fn(Int) -> TypeId) -> u32? {
  claim never allocates

  var at = 0
  for position, axis in @axes { at += map.get(type_at(position), axis.column) * axis.stride }
  @cells.get(at)
}

// Returns the applicable versions that no other applicable one is more specific than, in order.
// Only a failed call needs them, so they aren't stored.
pub fn DispatchTable.most_specific(self, map: GroupMap, types: [TypeId]) -> List<Int> {
  var remaining = @applicable(map, types), found = List<Int>()
  while remaining.last() is some(version) {
    found.push(version)
    remaining.remove_all(@applicable(map, @signatures[version]))
  }

  found.reverse()
  found
}

pub fn DispatchTable.group_counts(self) -> List<Size> { @axes.map(axis => axis.groups.count()) }

fn DispatchTable.applicable(self, map: GroupMap, types: [TypeId]) -> SparseSet {
  var versions = SparseSet.full(@signatures.size), narrowed = SparseSet.empty()
  for position, axis in @axes {
    narrowed.set_to_shared(versions, axis.groups.candidates(map.get(types[position], axis.column)))
    swap(edit versions, edit narrowed)
  }

  versions
}

fn DispatchTable.fill_cells(edit self, map: GroupMap, cell_count: Size) {
  // A version is at least as specific as exactly the ones that apply to its own signature.
  beaten_counts = @signatures.map(signature => @applicable(map, signature).count())
  @cells = Cells(cell_count, @signatures.size)
  fill(@axes, SparseSet.full(@signatures.size), beaten_counts, edit @cells, 0)
}

// Fills the block of cells that `axes` span, given the versions that the earlier axes have left.
fn fill(axes: [Axis], applicable: SparseSet, beaten_counts: [Int], edit cells: Cells, start: Int) {
  claim terminates

  last = applicable.last() else return
  axis = axes.first() else {
    // Only the last version can be the most specific. All those that it beats apply here too, so
    // counting them shows whether it beats every one that does.
    if beaten_counts[last] == applicable.count() { cells.set(start, u32(last)) }
    return
  }

  var narrowed = SparseSet.empty()
  for group in 0..axis.groups.count() {
    narrowed.set_to_shared(applicable, axis.groups.candidates(group))

    // allow(deep-input): there's one level for each argument, and a function has at most 255.
    fill(axes[1..], narrowed, beaten_counts, edit cells, start + group * axis.stride)
  }
}

// It stops early, since the whole product could overflow.
fn fits(group_counts: [Size], max_cells: CellLimit) -> Bool {
  var cells: i128 = 1
  for count in group_counts {
    cells *= count
    if cells > max_cells { return false }
  }

  true
}

fn product(counts: [Size]) -> Size {
  var total = 1
  for count in counts { total *= count }
  total
}
