// Small blocks for tests, drawn as text.
import ./block { Block, Cell }

pub fn cell(x: Int, y: Int, z: Int = 0) -> Cell { Cell { x, y, z } }

// Each layer is a side view, from z = 0 onward, with a slash between its rows. A dot is a hollow, B
// is bone, and everything else is silt.
pub fn block_of(layers: [Str]) -> Block {
  Block.filled_by(at => match layers.get(at.z)?.split('/').get(at.y)?.get(at.x) {
    some('.') => :hollow
    some('B') => :bone
    else => :silt
  })
}
