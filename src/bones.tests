import math { pi }
import ./anatomy { Bead }
import ./drawings { block_of, cell }

// A bone that's one cell thick, through these cells.
fn thin(name: Str, cells: [Cell]) -> Shape {
  Shape {
    name,
    beads: cells.map(at => Bead { center: at.position(), radius: 0.4 }),
    can_crack: false,
  }
}

fn row(from: Int, to: Int) -> List<Cell> { List.filled_by(to - from + 1, i => cell(from + i, 0)) }

test "a later bone leaves a gap, and loses the crumb that's cut off" {
  var block = block_of([])
  bones = lay_bones(edit block, [thin("first", [cell(3, 1, 1)]), thin("second", row(0, 9))], 0.0)
  expect bones[1].cells == Set.of(row(5, 9)) and bones[1].squared_length() == 4 * 4
  expect block.cells_of(:bone) == row(5, 9) + [cell(3, 1, 1)]
}

test "bone doesn't fill a hollow" {
  var block = block_of(["."])
  expect lay_bones(edit block, [thin("rib", row(0, 2))], 0.0)[0].ends == (cell(1, 0), cell(2, 0))
}

test "the skeleton is rolled around the long axis" {
  var block = block_of([])
  _ = lay_bones(edit block, [thin("rib", [cell(1, 5)])], pi / 2.0)
  expect block.cells_of(:bone) == [cell(1, 0, 5)]
}
