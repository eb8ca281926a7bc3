// Draws the cross section.
import splitmix
import extra/tui { Color, Frame, Style }
import ./block { Cell }
import ./game { Game, Heading }
import ./palette { darkness }
import ./section { Offset, Section }
import ./swing { Pose, at_rest }
import ./tags { letter_char }

// How one cell is drawn. It's two columns wide, so that it looks square. Each material has its own
// glyphs, for terminals without color.
data Tile { glyphs: Text, style: Style }

// On a terminal with 16 colors this becomes black, so stone never looks as solid as bone.
const shadow: Color = :rgb(44, 38, 36)

// A brightness that varies from cell to cell, so that stone is seen to slide past.
fn grain(cell: Cell) -> u8 {
  var hash: u64 = 0
  for coordinate in [cell.x, cell.y, cell.z] { hash = splitmix.mix(hash +% u64.wrap(coordinate)) }
  u8(hash % 16)
}

fn cell_tile(game: Game, cell: Cell) -> Tile {
  if game.tags.get(cell) is some(letter) {
    return Tile { glyphs: "{letter_char(letter)} ", style: palette.tag_style(letter) }
  }

  shade = grain(cell)
  (glyphs, color, background): (Str, Color, Color) = match game.material_at(cell) {
    :rock => ("░░", :rgb(110 + 2 * shade, 114 + 2 * shade, 124 + 2 * shade), shadow)
    :shell => ("▓▓", :rgb(96 + shade, 160 + shade, 156 + shade), shadow)
    :silt => ("▒▒", :rgb(168 + 2 * shade, 116 + shade, 52), shadow)
    :hollow => (if game.trail.has(cell) { "· " } else { "  " }, :rgb(90, 150, 170), darkness)
    :crystal => ("<>", :rgb(200 + shade, 140 + shade, 240), shadow)
    :bone => ("██", :rgb(240 + shade, 236 + shade, 224 + shade), shadow)
  }

  Tile { glyphs, style: Style { color, background } }
}

fn tile_at(game: Game, section: Section, offset: Offset) -> Tile {
  cell_tile(game, section.cell_at(offset))
}

// Any two slices give a cell that they share the same tile, which is that cell's own. The player
// sees one slice at a time, so the second belongs to a `later` game, which may have swung or moved.
pub proof fn slices_agree(game: Game, later: Game, a: Section, b: Section, cell: Cell) {
  require a.contains(cell), b.contains(cell), identical(later.egg, game.egg)
  require later.tags.get(cell) == game.tags.get(cell), later.trail.has(cell) == game.trail.has(cell)
  claim tile_at(game, a, a.offset_of(cell)) == tile_at(later, b, b.offset_of(cell))
  claim tile_at(game, a, a.offset_of(cell)) == cell_tile(game, cell)
}

table probe_glyphs(heading: Heading) -> Str {
  :left  => "<@"
  :right => "@>"
  :up    => "@^"
  :down  => "@v"
}

// Whether this is the tile of the cell that's at `offset` from the probe, or the probe itself.
spec fn belongs_at(game: Game, offset: Offset, glyphs: Str, style: Style) -> Bool {
  tile = tile_at(game, Section { center: game.probe, direction: game.direction }, offset)
  (glyphs == tile.glyphs and style == tile.style)
    or (offset == Offset { right: 0, down: 0 } and glyphs == probe_glyphs(game.heading))
}

// Fills the frame with the slice. The probe stays in the middle, so the slice turns around it.
pub fn draw(edit frame: Frame, game: Game, pose: Pose) {
  claim before Frame.put(on, x, y, glyphs, style) {
    if identical(pose, at_rest(game.direction)) {
      x % 2 == 0
        and belongs_at(
          game,
          Offset { right: x / 2 - on.columns / 4, down: y - on.rows / 2 },
          glyphs,
          style,
        )
    }
  }

  (columns, rows) = (frame.columns / 2, frame.rows)
  (middle_column, middle_row) = (columns / 2, rows / 2)
  section = Section { center: game.probe, direction: pose.direction }
  limit = Offset { right: middle_column, down: middle_row }
  for row in 0..rows {
    for column in 0..columns {
      seen = Offset { right: column - middle_column, down: row - middle_row }
      tile = tile_at(game, section, pose.source(seen, limit) else continue)
      frame.put(2 * column, row, tile.glyphs, tile.style)
    }
  }

  frame.put(2 * middle_column, middle_row, probe_glyphs(game.heading), palette.probe)
}
