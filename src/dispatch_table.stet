// One function's compressed table. It has an axis for each argument position, and a cell for each
// combination of groups.
//
// Versions are numbered in the order of their signatures, and not in the order they were added, so
// the same versions always make the same table. A subtype has a greater id than its ancestors, so a
// version also comes after all those that it's more specific than.
import ./cells { Cells }
import ./groups { Grouping, Groups, group_types }
import ./hierarchy { Hierarchy, TypeId }
import ./version_set { SparseSet }

// An offset is a u32, so it can't reach any more cells than this.
pub const addressable_cells = 1 << 32

pub type CellLimit = Int where 1 <= it <= addressable_cells
pub data TooManyCells {}

// The stride is how many cells apart two neighboring groups are.
type Axis { groups: Groups, stride: Size }

pub type DispatchTable {
  pub readonly arity: u8,
  // At `id * arity + position` is the type's group times the stride, so a lookup only has to add.
  offsets: List<u32>,
  cells: Cells,
  axes: List<Axis>,
  pub readonly signatures: List<List<TypeId>>,
}

pub fn DispatchTable.new(
  hierarchy: Hierarchy,
  arity: u8,
  take signatures: List<List<TypeId>>,
  max_cells: CellLimit = addressable_cells,
) -> DispatchTable {
  require every at in 1..signatures.size { signatures[at - 1] < signatures[at] }

  groupings = List.filled_by(arity, position => {
    group_types(hierarchy, signatures.map(signature => signature[position]))
  })

  group_counts = groupings.map(grouping => grouping.groups.count())
  if not fits(group_counts, max_cells) { fail TooManyCells {} }

  var offsets = List.filled(hierarchy.types.size * arity, u32(0))
  var axes = List<Axis>()
  for position, grouping in take groupings {
    Grouping { groups, group_of_type } = take grouping
    stride = product(group_counts[position + 1..])
    for id, group in group_of_type { offsets[id * arity + position] = u32(group * stride) }
    axes.push(Axis { groups, stride })
  }

  var built = DispatchTable { arity, offsets, cells: Cells(0, 0), axes, signatures }
  built.fill_cells(product(group_counts))
  built
}

pub fn DispatchTable.has_room_for_type(self, parents: [TypeId], max_cells: CellLimit) -> Bool {
  if parents.size == 1 { return true }

  var counts = @group_counts()
  for position, edit count in counts {
    if @offset_under(parents, position) is none { count += 1 }
  }

  fits(counts, max_cells)
}

// Takes in the hierarchy's newest type. The table is only rebuilt if that needs a new group.
pub fn DispatchTable.add_type(edit self, hierarchy: Hierarchy) {
  parents = hierarchy.types[hierarchy.types.size - 1].parents
  for position in 0..Int(@arity) {
    offset = @offset_under(parents, position) else {
      self = DispatchTable(hierarchy, @arity, @signatures.take()) catch _ {
        panic("the caller has asked has_room_for_type")
      }

      return
    }

    @offsets.push(offset)
  }
}

fn DispatchTable.offset_under(self, parents: [TypeId], position: Int) -> u32? {
  if parents is [parent] { return @offset(parent, position) }
  axis = @axes[position]
  group = try axis.groups.group_under(parents, parent => @group(parent, position))
  u32(group * axis.stride)
}

// Returns the number of the version to run, given each argument's type by its position.
pub inline fn DispatchTable.choose(self, type_at: fn(Int) -> TypeId) -> u32? {
  claim never allocates

  var at = 0
  for position in 0..Int(@arity) { at += @offset(type_at(position), position) }
  @cells.get(at)
}

// Returns the applicable versions that no other applicable one is more specific than, in order.
// Only a failed call needs them, so they aren't stored.
pub fn DispatchTable.most_specific(self, types: [TypeId]) -> List<Int> {
  var remaining = @applicable(types), found = List<Int>()
  while remaining.last() is some(version) {
    found.push(version)
    remaining.remove_all(@applicable(@signatures[version]))
  }

  found.reverse()
  found
}

pub fn DispatchTable.group_counts(self) -> List<Size> { @axes.map(axis => axis.groups.count()) }

fn DispatchTable.offset(self, id: TypeId, position: Int) -> u32 {
  @offsets[Int(id) * @arity + position]
}

fn DispatchTable.group(self, id: TypeId, position: Int) -> Int {
  @offset(id, position) / @axes[position].stride
}

fn DispatchTable.applicable(self, types: [TypeId]) -> SparseSet {
  var versions = SparseSet.full(@signatures.size), narrowed = SparseSet.empty()
  for position, axis in @axes {
    narrowed.set_to_shared(versions, axis.groups.candidates(@group(types[position], position)))
    swap(edit versions, edit narrowed)
  }

  versions
}

fn DispatchTable.fill_cells(edit self, cell_count: Size) {
  // A version is at least as specific as exactly the ones that apply to its own signature.
  beaten_counts = @signatures.map(signature => @applicable(signature).count())
  @cells = Cells(cell_count, @signatures.size)
  fill(@axes, SparseSet.full(@signatures.size), beaten_counts, edit @cells, 0)
}

// Fills the block of cells that `axes` span, given the versions that the earlier axes have left.
fn fill(axes: [Axis], applicable: SparseSet, beaten_counts: [Int], edit cells: Cells, start: Int) {
  claim terminates

  last = applicable.last() else return
  axis = axes.first() else {
    // Only the last version can be the most specific. All those that it beats apply here too, so
    // counting them shows whether it beats every one that does.
    if beaten_counts[last] == applicable.count() { cells.set(start, u32(last)) }
    return
  }

  var narrowed = SparseSet.empty()
  for group in 0..axis.groups.count() {
    narrowed.set_to_shared(applicable, axis.groups.candidates(group))

    // allow(deep-input): there's one level for each argument, and a function has at most 255.
    fill(axes[1..], narrowed, beaten_counts, edit cells, start + group * axis.stride)
  }
}

// It stops early, since the whole product could overflow.
fn fits(group_counts: [Size], max_cells: CellLimit) -> Bool {
  var cells: i128 = 1
  for count in group_counts {
    cells *= count
    if cells > max_cells { return false }
  }

  true
}

fn product(counts: [Size]) -> Size {
  var total = 1
  for count in counts { total *= count }
  total
}
