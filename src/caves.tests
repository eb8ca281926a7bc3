import ./drawings { block_of, cell }

test "a passage is dug around one bone to reach another" {
  var block = block_of([".B####B"])
  dig_passages(edit block, cell(0, 0), [cell(6, 0)])
  open = flood(block, :hollow, cell(0, 0))
  expect neighbors(cell(6, 0)).any(beside => open.has(beside))
  expect block.cells_of(:bone) == [cell(1, 0), cell(6, 0)]
}

test "nothing is dug if the hollows lead there already" {
  var block = block_of([".#B/.#./..."])
  dig_passages(edit block, cell(0, 0), [cell(2, 0)])
  expect block.cells_of(:hollow).size == 6
}

test "a goal that's inside a bone can't be reached" {
  var block = block_of([".BBB/#BBB/#BBB", "#BBB/#BBB/#BBB", "#BBB/#BBB/#BBB"])
  expect dig_passages(edit block, cell(0, 0), [cell(2, 1, 1)]) fails Enclosed { .. }
}

test "only a sealed hollow turns to crystal" {
  var block = block_of(["..#."])
  crystallize(edit block, cell(0, 0))
  expect block.cells_of(:crystal) == [cell(3, 0)] and block.cells_of(:hollow).size == 2
}
