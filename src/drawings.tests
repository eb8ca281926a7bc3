// Small blocks for tests, drawn as text, and a way to read what the program draws.
import extra/tui { Color, Frame, Style }
import ./block { Block, Cell }
import ./bones { Bone }
import ./egg { Egg }
import ./fossil { Fossil }
import ./regions { flood }

pub fn cell(x: Int, y: Int, z: Int = 0) -> Cell { Cell { x, y, z } }

// Each layer is a side view, from z = 0 onward, with a slash between its rows. A dot is a hollow, B
// is bone, and everything else is silt.
pub fn block_of(layers: [Str]) -> Block {
  Block.filled_by(at => match layers.get(at.z)?.split('/').get(at.y)?.get(at.x) {
    some('.') => :hollow
    some('B') => :bone
    else => :silt
  })
}

// The probe starts in the first layer's top left corner.
pub fn egg_of(layers: [Str]) -> Egg { egg_around(block_of(layers)) }

pub fn egg_around(take block: Block) -> Egg {
  fossil = Fossil.of(block, cell(0, 0)) else panic("the drawing isn't fit to play in")
  var found = List<Bone>()
  for at in fossil.block.cells_of(:bone) {
    if found.any(bone => bone.cells.has(at)) { continue }
    cells = Set.of(flood(fossil.block, :bone, at).keys())
    found.push(Bone.of("bone {found.size + 1}", cells) else panic("a bone has a cell"))
  }

  Egg.of(0, fossil, :hunter, 0.0, found) else panic("those are the drawing's bones")
}

// Each row's characters, including the blanks at its end.
pub fn characters_of(frame: Frame) -> List<List<(Char, Style)>> {
  frame.runs().map(runs => {
    var row = runs.flat_map(run => run.text.char_list().map(char => (char, run.style)))
    row.grow_to(frame.columns, (' ', Style {}))
    row
  })
}

// Where each bit of a braille character puts its dot, across and down, from the lowest bit up.
const braille_dots = [(0, 0), (0, 1), (0, 2), (1, 0), (1, 1), (1, 2), (0, 3), (1, 3)]

// The color of each braille dot, by how many dots it is across and down from the frame's middle.
pub fn dots_of(frame: Frame) -> Map<(Int, Int), Color> {
  var dots = Map<(Int, Int), Color>()
  for row, characters in characters_of(frame) {
    for column, (char, style) in characters {
      if char is not '⠁'..='⣿' { continue }
      for bit, (x, y) in braille_dots {
        if (Int(char) >> bit) % 2 == 0 { continue }
        dots[(2 * column + x - frame.columns, 4 * row + y - 2 * frame.rows)] = style.color
      }
    }
  }

  dots
}

pub fn dots_in(frame: Frame, color: Color) -> Set<(Int, Int)> {
  Set.of(dots_of(frame).filter_map((dot, each) => if each == color { some(dot) } else { none }))
}
