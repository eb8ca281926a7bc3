// A flat slice through the block, and where each of its cells is on the screen.
import ./block { Cell }

pub type Axis = x | y | z

// The axes that run to the right and downward on the screen.
pub table Direction | across: Axis | down: Axis {
  side              | :x           | :y
  top               | :x           | :z
  end               | :z           | :y
}

pub fn Direction.next(self) -> Direction { Direction.all[(Int(self) + 1) % Direction.all.size] }

pub data Section { center: Cell, direction: Direction }

// A place in a section, in cells from its center.
pub data Offset { right: Int, down: Int }

pub spec fn Section.contains(self, cell: Cell) -> Bool {
  match @direction {
    :side => cell.z == @center.z
    :top => cell.y == @center.y
    :end => cell.x == @center.x
  }
}

pub fn Section.cell_at(self, offset: Offset) -> Cell {
  claim @contains(result) and @offset_of(result) == offset

  Cell { x, y, z } = @center
  match @direction {
    :side => Cell { x: x + offset.right, y: y + offset.down, z }
    :top => Cell { x: x + offset.right, y, z: z + offset.down }
    :end => Cell { x, y: y + offset.down, z: z + offset.right }
  }
}

// Where a cell of this section appears.
pub fn Section.offset_of(self, cell: Cell) -> Offset {
  Offset {
    right: coordinate(cell, @direction.across) - coordinate(@center, @direction.across),
    down: coordinate(cell, @direction.down) - coordinate(@center, @direction.down),
  }
}

fn coordinate(cell: Cell, axis: Axis) -> Int {
  match axis {
    :x => cell.x
    :y => cell.y
    :z => cell.z
  }
}

test "each direction holds one coordinate still" {
  center = Cell { x: 10, y: 20, z: 30 }
  offset = Offset { right: 1, down: 2 }
  expect Section { center, direction: :side }.cell_at(offset) == Cell { x: 11, y: 22, z: 30 }
  expect Section { center, direction: :top }.cell_at(offset) == Cell { x: 11, y: 20, z: 32 }
  expect Section { center, direction: :end }.cell_at(offset) == Cell { x: 10, y: 22, z: 31 }
}
