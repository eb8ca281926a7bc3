// Draws the cross section.
import extra/tui { Frame, Style }
import ./block { Cell }
import ./game { Game, Heading }
import ./palette
import ./section { Offset, Section }
import ./tags { letter_char }

// How one cell is drawn. It's two columns wide, so that it looks square. Each material has its own
// glyphs, for terminals without color.
data Tile { glyphs: Text, style: Style }

const darkness: tui.Color = :rgb(10, 8, 12)

// A number from 0 to 3 that varies from cell to cell, so that stone is seen to slide past.
fn grain(cell: Cell) -> Int {
  mixed = (cell.x *% 73_856_093) ^ (cell.y *% 19_349_663) ^ (cell.z *% 83_492_791)
  (mixed >> 9) & 3
}

fn cell_tile(game: Game, cell: Cell) -> Tile {
  if game.tags.get(cell) is some(letter) {
    return Tile { glyphs: "{letter_char(letter)} ", style: palette.tag_style(letter) }
  }

  shade = u8(4 * grain(cell))
  (glyphs, color, background): (Str, tui.Color, tui.Color) = match game.material_at(cell) {
    :rock => ("░░", :rgb(110, 114, 124), :rgb(40 + shade, 42 + shade, 48 + shade))
    :shell => ("▓▓", :rgb(110 + shade, 156 + shade, 150 + shade), :rgb(60, 96, 96))
    :silt => ("▒▒", :rgb(140 + shade, 98 + shade, 52), :rgb(84 + shade, 56 + shade, 32))
    :hollow => (if game.trail.has(cell) { "· " } else { "  " }, :rgb(90, 150, 170), darkness)
    :crystal => ("<>", :rgb(190, 150, 230), :rgb(70 + shade, 44 + shade, 100 + shade))
    :bone => ("██", :rgb(240 + shade, 230 + shade, 200 + shade), :rgb(240, 230, 200))
  }

  Tile { glyphs, style: Style { color, background } }
}

fn tile_at(game: Game, section: Section, offset: Offset) -> Tile {
  cell_tile(game, section.cell_at(offset))
}

// Any two slices draw a cell that they share in the same way, and as what's really there.
pub proof fn slices_agree(game: Game, a: Section, b: Section, cell: Cell) {
  require a.contains(cell), b.contains(cell)
  claim tile_at(game, a, a.offset_of(cell)) == tile_at(game, b, b.offset_of(cell))
  claim tile_at(game, a, a.offset_of(cell)) == cell_tile(game, cell)
}

table probe_glyphs(heading: Heading) -> Str {
  :left  => "<@"
  :right => "@>"
  :up    => "@^"
  :down  => "@v"
}

// Fills the frame with the slice. The probe stays in the middle, so the slice turns around it.
pub fn draw(edit frame: Frame, game: Game) {
  (columns, rows) = (frame.columns / 2, frame.rows)
  (middle_column, middle_row) = (columns / 2, rows / 2)
  for row in 0..rows {
    for column in 0..columns {
      offset = Offset { right: column - middle_column, down: row - middle_row }
      tile = tile_at(game, game.section(), offset)
      frame.put(2 * column, row, tile.glyphs, tile.style)
    }
  }

  probe_style = Style { ..palette.probe, background: darkness }
  frame.put(2 * middle_column, middle_row, probe_glyphs(game.heading), probe_style)
}
