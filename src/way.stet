// The way back over the probe's dots, to a tag with the current letter or else to the start.
import ./block { Cell }
import ./game { Game, Heading }
import ./regions { neighbors, share_face }
import ./section { Direction }
import ./tags { cells_with }

part proofs/way

spec fn is_wanted(game: Game, cell: Cell) -> Bool { game.tags.get(cell) == game.letter }

spec fn has_wanted(game: Game) -> Bool {
  any cell: Cell { is_wanted(game, cell) }
}

// Whether the way may end at this cell.
spec fn is_end(game: Game, cell: Cell) -> Bool {
  game.trail.has(cell)
    and if has_wanted(game) {
      any tagged: Cell { is_wanted(game, tagged) and share_face(cell, tagged) }
    } else {
      cell == game.egg.fossil.start
    }
}

// Whether at most this many steps, each across a face from dot to dot, lead from a cell to an end.
spec fn is_within(game: Game, cell: Cell, steps: Int) -> Bool {
  if steps < 0 or not game.trail.has(cell) { return false }
  is_end(game, cell)
    or any next: Cell { share_face(cell, next) and is_within(game, next, steps - 1) }
}

// Whether that's the fewest steps that do.
spec fn is_at(game: Game, cell: Cell, steps: Int) -> Bool {
  is_within(game, cell, steps) and not is_within(game, cell, steps - 1)
}

// Whether the probe's slice has a first step of a way that's this long.
spec fn shows_way(game: Game, steps: Int) -> Bool {
  any heading: Heading {
    is_within(game, game.cell_facing(game.direction, heading), steps - 1)
  }
}

spec fn has_arrived(game: Game) -> Bool {
  is_end(game, game.probe)
    and (not has_wanted(game) or is_wanted(game, game.cell_facing(game.direction, game.heading)))
}

// Takes one step along the way, or at its end faces the tag. The probe only moves within the slice
// that the player sees, so if no best step is in that slice, this just swings to one that has one.
pub fn go_back(edit game: Game) {
  spec before = old game
  claim game.trail.keys() == before.trail.keys() and identical(game.tags, before.tags)
  claim game.letter == before.letter and identical(game.egg, before.egg)

  // If the probe moves, it's a cell within the slice that was seen, and it faces the way that it
  // went.
  claim if game.probe != before.probe {
    game.direction == before.direction
      and game.probe == before.cell_facing(before.direction, game.heading)
  }

  claim every steps: Int {
    if steps > 0 and is_at(before, before.probe, steps) {
      if shows_way(before, steps) {
        is_at(before, game.probe, steps - 1)
      } else {
        game.probe == before.probe and game.heading == before.heading and shows_way(game, steps)
      }
    }
  }

  claim if is_end(before, before.probe) { game.probe == before.probe and has_arrived(game) }
  claim if has_arrived(before) { identical(game, before) }

  tagged = Set.of(cells_with(game.tags, game.letter))
  ends = ends_of_way(game, tagged)
  if ends.has(game.probe) {
    (direction, heading) = aim(game, tagged) else return  // There's no tag to face at the start.
    game.swing_to(direction)
    game.step(heading)  // A tag is on bone, so this only turns the probe.
  } else {
    nearer = nearer_dots(game, ends)
    prove aim(game, nearer) is not none  // So the panic never happens.
    (direction, heading) = aim(game, nearer) else panic("the dots aren't all joined")
    spec next = game.cell_facing(direction, heading)
    prove share_face(game.probe, next)
      and game.trail.has(next)
      and game.material_at(next) is :hollow
    prove every steps: Int {
      if is_at(game, game.probe, steps) { is_at(game, next, steps - 1) }
    }

    if direction == game.direction {
      game.step(heading)
    } else {
      game.swing_to(direction)
      prove every steps: Int {
        if is_at(before, before.probe, steps) { shows_way(game, steps) }
      } by {
        way_stays(before, game, next, steps - 1)
        prove game.cell_facing(game.direction, heading) == next
      }
    }
  }
}

fn ends_of_way(game: Game, tagged: Set<Cell>) -> Set<Cell> {
  proved require every cell: Cell { tagged.has(cell) == is_wanted(game, cell) }
  claim every cell: Cell { result.has(cell) == is_end(game, cell) }

  if tagged.is_empty() { Set.of([game.egg.fossil.start]) } else { dots_beside(game, tagged) }
}

// The dots that are fewer steps from an end than the probe is.
fn nearer_dots(game: Game, take ends: Set<Cell>) -> Set<Cell> {
  proved require every cell: Cell { ends.has(cell) == is_end(game, cell) }
  claim every steps: Int, cell: Cell {
    if is_at(game, game.probe, steps) { result.has(cell) == is_within(game, cell, steps - 1) }
  }

  claim every cell in result { game.trail.has(cell) }
  claim is_end(game, game.probe) or any cell in result { share_face(game.probe, cell) }

  var nearer = Set<Cell>(), ring = ends
  spec var steps = 0
  while not ring.is_empty() and not ring.has(game.probe) {
    invariant steps >= 0 and not nearer.has(game.probe)
    invariant every cell: Cell { nearer.has(cell) == is_within(game, cell, steps - 1) }
    invariant every cell: Cell { ring.has(cell) == is_at(game, cell, steps) }

    proof rings_spread(game, steps)
    nearer.add_all(ring)
    ring = dots_beside(game, ring).difference(nearer)
    spec steps += 1
  }

  proof there_is_a_way(game)
  prove ring.has(game.probe) by {
    if ring.is_empty() {
      no_ring_is_skipped(game, game.probe, 2 * game.trail.size, steps)
    }
  }

  prove every other: Int {
    if is_at(game, game.probe, other) { other == steps }
  } by {
    if other < steps { more_steps_do(game, game.probe, other, steps - 1) }
    if other > steps { more_steps_do(game, game.probe, steps, other - 1) }
  }

  nearer
}

fn dots_beside(game: Game, cells: Set<Cell>) -> Set<Cell> {
  claim every dot: Cell {
    result.has(dot) == (game.trail.has(dot) and any cell in cells { share_face(dot, cell) })
  }

  var dots = Set<Cell>()
  for cell in cells {
    invariant every dot: Cell {
      dots.has(dot)
        == (game.trail.has(dot)
          and any done in cells { not _rest.has(done) and share_face(dot, done) })
    }

    spec before = dots
    around = neighbors(cell)
    for side, near in around {
      invariant every dot: Cell {
        dots.has(dot) == (before.has(dot) or (game.trail.has(dot) and around[..side].has(dot)))
      }

      if game.trail.has(near) { dots.add(near) }
    }
  }

  dots
}

// A slice and a heading in which the probe faces one of the cells. The current ones come first.
fn aim(game: Game, cells: Set<Cell>) -> (Direction, Heading)? {
  claim (result is not none) == any cell in cells { share_face(game.probe, cell) }
  claim if result is some((direction, heading)) { cells.has(game.cell_facing(direction, heading)) }
  claim every heading: Heading {
    if cells.has(game.cell_facing(game.direction, heading)) {
      result is some((direction, _)) and direction == game.direction
    }
  }

  claim if cells.has(game.cell_facing(game.direction, game.heading)) {
    result == (game.direction, game.heading)
  }

  for direction in [game.direction, game.direction.next(), game.direction.next().next()] {
    for heading in game.preferred_headings() {
      if cells.has(game.cell_facing(direction, heading)) { return (direction, heading) }
    }
  }

  none
}
