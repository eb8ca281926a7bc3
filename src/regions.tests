import ./drawings { block_of, cell }

test "two spots in one slice are joined through the next" {
  region = flood(block_of(["B#B", "BBB"]), :bone, cell(0, 0))
  expect region.size == 5 and region.get(cell(2, 0)) == 4
}

test "cells that meet at an edge or a corner aren't joined" {
  expect flood(block_of(["B#/#B", "#B/BB"]), :bone, cell(0, 0)).keys() == [cell(0, 0)]
}

test "a flood stays in its own material" {
  block = block_of(["..B."])
  expect flood(block, :hollow, cell(0, 0)).keys() == [cell(0, 0), cell(1, 0)]
  expect flood(block, :hollow, cell(2, 0)).is_empty()
}

test "the steps are those of the shortest way" {
  region = flood(block_of(["..../.##./...."]), :hollow, cell(0, 0))
  expect region.get(cell(1, 2)) == 3 and region.get(cell(3, 1)) == 4
  expect region.values().is_sorted()
}
