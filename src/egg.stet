// Makes the fossil egg.
import ./block { Block, Cell, Material }

// The inside of the shell.
const half_length = 26.0
const radius = 18.0

const shell_thickness = 1.5

pub const middle = Cell { x: 0, y: 0, z: 0 }

// Whether a cell is within `margin` of the egg's inside. The egg narrows toward negative x.
fn is_in_egg(cell: Cell, margin: F64) -> Bool {
  along = F64(cell.x) / (half_length + margin)
  girth = (radius + margin) * (1.0 + 0.08 * along)
  along * along + F64(cell.y * cell.y + cell.z * cell.z) / (girth * girth) <= 1.0
}

fn layer_at(cell: Cell) -> Material {
  if is_in_egg(cell, 0.0) {
    :silt
  } else if is_in_egg(cell, shell_thickness) {
    :shell
  } else {
    :rock
  }
}

// An egg that's filled with silt, except for a hollow where its yolk was.
pub fn empty_egg() -> Block {
  Block.filled_by(cell => {
    is_yolk = cell.x * cell.x + 2 * (cell.y * cell.y + cell.z * cell.z) <= 10
    if is_yolk { :hollow } else { layer_at(cell) }
  })
}

test "from the middle outward, there's a hollow, silt, shell and rock" {
  egg = empty_egg()
  expect [0, 10, 27, 28].map(x => egg.at(Cell { ..middle, x })) == [:hollow, :silt, :shell, :rock]
}
