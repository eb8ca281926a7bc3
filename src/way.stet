// The way back over the probe's dots, to a tag with the current letter or else to the start.
import ./block { Cell }
import ./game { Game, Heading }
import ./regions { neighbors }
import ./section { Direction }
import ./tags { cells_with }

// Takes one step along the way, or at its end faces the tag. The probe only moves within the slice
// that the player sees, so if no best step is in that slice, this just swings to one that has one.
pub fn go_back(edit game: Game) {
  tagged = Set.of(cells_with(game.tags, game.letter))
  ends = ends_of_way(game, tagged)
  if ends.has(game.probe) {
    (direction, heading) = aim(game, tagged) else return  // There's no tag to face at the start.
    game.swing_to(direction)
    game.step(heading)  // A tag is on bone, so this only turns the probe.
  } else {
    nearer = nearer_dots(game, ends)
    (direction, heading) = aim(game, nearer) else panic("the dots aren't all joined")
    if direction == game.direction { game.step(heading) } else { game.swing_to(direction) }
  }
}

fn ends_of_way(game: Game, tagged: Set<Cell>) -> Set<Cell> {
  if tagged.is_empty() { Set.of([game.egg.fossil.start]) } else { dots_beside(game, tagged) }
}

// The dots that are fewer steps from an end than the probe is.
fn nearer_dots(game: Game, take ends: Set<Cell>) -> Set<Cell> {
  var nearer = Set<Cell>(), ring = ends
  while not ring.is_empty() and not ring.has(game.probe) {
    nearer.add_all(ring)
    ring = dots_beside(game, ring).difference(nearer)
  }

  nearer
}

fn dots_beside(game: Game, cells: Set<Cell>) -> Set<Cell> {
  var dots = Set<Cell>()
  for cell in cells {
    for near in neighbors(cell) {
      if game.trail.has(near) { dots.add(near) }
    }
  }

  dots
}

// A slice and a heading in which the probe faces one of the cells. The current ones come first.
fn aim(game: Game, cells: Set<Cell>) -> (Direction, Heading)? {
  for direction in [game.direction, game.direction.next(), game.direction.next().next()] {
    for heading in [game.heading, :left, :right, :up, :down] {
      if cells.has(game.cell_facing(direction, heading)) { return (direction, heading) }
    }
  }

  none
}
