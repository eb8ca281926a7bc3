// Small blocks for tests, drawn as text, and a way to read what the program draws.
import extra/tui { Frame, Style }
import ./block { Block, Cell }
import ./bones { Bone, farthest_pair }
import ./egg { Egg }
import ./fossil { Fossil }
import ./regions { flood }

pub fn cell(x: Int, y: Int, z: Int = 0) -> Cell { Cell { x, y, z } }

// Each layer is a side view, from z = 0 onward, with a slash between its rows. A dot is a hollow, B
// is bone, and everything else is silt.
pub fn block_of(layers: [Str]) -> Block {
  Block.filled_by(at => match layers.get(at.z)?.split('/').get(at.y)?.get(at.x) {
    some('.') => :hollow
    some('B') => :bone
    else => :silt
  })
}

// The probe starts in the first layer's top left corner.
pub fn egg_of(layers: [Str]) -> Egg {
  fossil = Fossil.of(block_of(layers), cell(0, 0)) else panic("the drawing isn't fit to play in")
  var found = List<Bone>()
  for at in fossil.block.cells_of(:bone) {
    if found.any(bone => bone.cells.has(at)) { continue }
    cells = flood(fossil.block, :bone, at).keys()
    ends = farthest_pair(cells) else panic("a bone has a cell")
    found.push(Bone { name: "bone {found.size + 1}", cells: Set.of(cells), ends })
  }

  Egg { number: 0, fossil, species: :hunter, roll: 0.0, bones: found }
}

// Each row's characters, including the blanks at its end.
pub fn characters_of(frame: Frame) -> List<List<(Char, Style)>> {
  frame.runs().map(runs => {
    var row = runs.flat_map(run => run.text.char_list().map(char => (char, run.style)))
    row.grow_to(frame.columns, (' ', Style {}))
    row
  })
}
