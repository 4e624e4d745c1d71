test "a cell holds the last version's number, and leaves its neighbors alone" {
  version_count = each(1, 255, 256, 65_535, 65_536)
  last = u32(version_count - 1)
  var cells = Cells(3, version_count)
  cells.set(2, 0)
  cells.set(1, last)
  expect cells.size() == 3
  expect cells.get(0) is none and cells.get(1) == last and cells.get(2) == 0
}
