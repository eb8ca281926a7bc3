// Draws the rough skeleton that the player's tags make.
import vectors { Vec3, vec3 }
import extra/tui { Frame }
import ./block { Cell }
import ./egg { half_length, middle, radius }
import ./game { Game }
import ./palette
import ./plot { Plot }
import ./section { Direction, Section }
import ./tags { links }

// Shows every tag, at any depth, as it's seen from the direction of the slice.
pub fn draw(edit frame: Frame, game: Game) {
  var plot = Plot.new(frame, half_length + 2.0, radius + 2.0)
  plot.outline(
    if game.direction.across is :x { half_length } else { radius },
    radius,
    palette.faint,
  )
  for link in links(game.tags) {
    (from, to) = (flattened(link.from, game.direction), flattened(link.to, game.direction))
    plot.line(from, to, 0.0, palette.letter_color(link.letter))
  }

  for cell, letter in game.tags {
    plot.disc(flattened(cell, game.direction), 1.3, palette.letter_color(letter))
  }

  plot.draw(edit frame)
  (column, row) = plot.character_at(flattened(game.probe, game.direction))
  frame.put(column, row, "@", palette.probe)
}

fn flattened(cell: Cell, direction: Direction) -> Vec3<F64> {
  offset = Section { center: middle, direction }.offset_of(cell)
  vec3(F64(offset.right), F64(offset.down), 0.0)
}
