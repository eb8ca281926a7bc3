// Draws the cross section.
import extra/tui { Frame, Style }
import ./block { Block, Cell }
import ./section { Offset, Section }

// How one cell is drawn. It's two columns wide, so that it looks square. Each material has its own
// glyphs, for terminals without color.
data Tile { glyphs: Str, style: Style }

// A number from 0 to 3 that varies from cell to cell, so that stone is seen to slide past.
fn grain(cell: Cell) -> Int {
  mixed = (cell.x *% 73_856_093) ^ (cell.y *% 19_349_663) ^ (cell.z *% 83_492_791)
  (mixed >> 9) & 3
}

fn cell_tile(block: Block, cell: Cell) -> Tile {
  shade = u8(4 * grain(cell))
  (glyphs, color, background): (Str, tui.Color, tui.Color) = match block.at(cell) {
    :rock => ("░░", :rgb(110, 114, 124), :rgb(40 + shade, 42 + shade, 48 + shade))
    :shell => ("▓▓", :rgb(110 + shade, 156 + shade, 150 + shade), :rgb(60, 96, 96))
    :silt => ("▒▒", :rgb(140 + shade, 98 + shade, 52), :rgb(84 + shade, 56 + shade, 32))
    :hollow => ("  ", :usual, :rgb(10, 8, 12))
    :crystal => ("<>", :rgb(190, 150, 230), :rgb(70 + shade, 44 + shade, 100 + shade))
    :bone => ("██", :rgb(240 + shade, 230 + shade, 200 + shade), :rgb(240, 230, 200))
  }

  Tile { glyphs, style: Style { color, background } }
}

fn tile_at(block: Block, section: Section, offset: Offset) -> Tile {
  cell_tile(block, section.cell_at(offset))
}

// Any two slices draw a cell that they share in the same way, and as what's really there.
pub proof fn slices_agree(block: Block, a: Section, b: Section, cell: Cell) {
  require a.contains(cell), b.contains(cell)
  claim tile_at(block, a, a.offset_of(cell)) == tile_at(block, b, b.offset_of(cell))
  claim tile_at(block, a, a.offset_of(cell)) == cell_tile(block, cell)
}

// Fills the frame with the section, whose center goes in the middle.
pub fn draw(edit frame: Frame, block: Block, section: Section) {
  columns = frame.columns / 2
  rows = frame.rows
  for row in 0..rows {
    for column in 0..columns {
      tile = tile_at(block, section, Offset { right: column - columns / 2, down: row - rows / 2 })
      frame.put(2 * column, row, tile.glyphs, tile.style)
    }
  }
}
