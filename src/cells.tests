test "a cell holds the last version's number, and leaves its neighbors alone" {
  version_count = each(1, 255, 256, 65_535, 65_536)
  last = u32(version_count - 1)
  var cells = Cells(3, version_count)
  cells.set(2, 0)
  cells.set(1, last)
  expect cells.size() == 3
  expect cells.get(0) is none and cells.get(1) == last and cells.get(2) == 0
}

test "cells keep their versions as they get wider and their blocks get longer" {
  var cells = Cells(6, 255)
  for at in 1..6 { cells.set(at, u32(249 + at)) }
  cells.make_room(each(255, 256, 65_536))
  cells.lengthen_blocks(3, 2, 5)
  expect cells.size() == 15 and cells.get(0) is none
  expect [1, 5, 6, 10, 11].filter_map(at => cells.get(at)) == [250, 251, 252, 253, 254]
}

test "a run is copied in every block, at any width" {
  var cells = Cells(8, each(8, 256, 65_536))
  for at in 0..8 { cells.set(at, u32(at)) }
  size = each(1, 2)
  cells.copy_in_blocks(4, 0, 2, size)
  expect [2, 3, 6, 7].filter_map(at => cells.get(at))
    == if size == 1 { [0, 3, 4, 7] } else { [0, 1, 4, 5] }
}
