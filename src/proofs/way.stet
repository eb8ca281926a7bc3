// There's always a way back, and a search that spreads out from its ends finds the shortest.
part of way

proof fn more_steps_do(game: Game, cell: Cell, steps: Int, more: Int) {
  require more >= steps
  claim if is_within(game, cell, steps) { is_within(game, cell, more) }
  decreases max(steps, 0)

  if steps > 0 {
    prove every next: Cell {
      if is_within(game, next, steps - 1) { is_within(game, next, more - 1) }
    } by {
      more_steps_do(game, next, steps - 1, more - 1)
    }
  }
}

proof fn rings_spread(game: Game, steps: Int) {
  require steps >= 0
  claim every cell: Cell {
    if is_within(game, cell, steps - 1) { is_within(game, cell, steps) }
  }

  claim every cell: Cell {
    is_at(game, cell, steps + 1)
      == (game.trail.has(cell)
        and not is_within(game, cell, steps)
        and any next: Cell { share_face(cell, next) and is_at(game, next, steps) })
  }

  prove every cell: Cell {
    if is_within(game, cell, steps - 1) { is_within(game, cell, steps) }
  } by {
    more_steps_do(game, cell, steps - 1, steps)
  }
}

// A ring that's empty has nothing beyond it.
proof fn no_ring_is_skipped(game: Game, cell: Cell, steps: Int, ring: Int) {
  require ring >= 0, every other: Cell { not is_at(game, other, ring) }
  claim if is_within(game, cell, steps) { is_within(game, cell, ring - 1) }
  decreases max(steps, 0)

  if steps > 0 {
    prove every next: Cell {
      if is_within(game, next, steps - 1) { is_within(game, next, ring - 1) }
    } by {
      no_ring_is_skipped(game, next, steps - 1, ring)
    }
  }
}

// Each dot is beside an earlier one, so it's at most `index` steps from the start.
proof fn joined_to_start(game: Game, index: Int, steps: Int) {
  require 0 <= index < game.trail.size
  claim if is_within(game, game.trail.keys()[index], steps) {
    is_within(game, game.egg.fossil.start, steps + index)
  }

  claim if is_within(game, game.egg.fossil.start, steps) {
    is_within(game, game.trail.keys()[index], steps + index)
  }

  decreases index

  spec dots = game.trail.keys()
  spec start = game.egg.fossil.start
  if index > 0 {
    prove every earlier in 0..index {
      if share_face(dots[index], dots[earlier]) {
        (not is_within(game, dots[index], steps) or is_within(game, start, steps + index))
          and (not is_within(game, start, steps) or is_within(game, dots[index], steps + index))
      }
    } by {
      joined_to_start(game, earlier, steps)
      joined_to_start(game, earlier, steps + 1)
      more_steps_do(game, start, steps + 1 + earlier, steps + index)
      more_steps_do(game, dots[earlier], steps + earlier, steps + index - 1)
    }
  }
}

pub proof fn there_is_a_way(game: Game) {
  claim is_within(game, game.probe, 2 * game.trail.size)

  spec dots = game.trail.keys()
  spec start = game.egg.fossil.start
  prove any index in 0..dots.size { is_end(game, dots[index]) }
  prove every index in 0..dots.size {
    if is_end(game, dots[index]) { is_within(game, start, dots.size) }
  } by {
    joined_to_start(game, index, 0)
    more_steps_do(game, start, index, dots.size)
  }

  prove every index in 0..dots.size { is_within(game, dots[index], 2 * dots.size) } by {
    joined_to_start(game, index, dots.size)
    more_steps_do(game, dots[index], dots.size + index, 2 * dots.size)
  }
}

// The way depends only on what g leaves alone.
proof fn way_stays(game: Game, later: Game, cell: Cell, steps: Int) {
  require later.trail.keys() == game.trail.keys(), identical(later.tags, game.tags)
  require later.letter == game.letter, identical(later.egg, game.egg)
  claim is_within(later, cell, steps) == is_within(game, cell, steps)
  decreases max(steps, 0)

  if steps > 0 {
    prove every next: Cell {
      is_within(later, next, steps - 1) == is_within(game, next, steps - 1)
    } by {
      way_stays(game, later, next, steps - 1)
    }
  }
}

// Nothing calls this. It's here to be proved, as the rule that holding g always gets there.
//
// If the shortest way has this many steps, the probe takes just that many and has then arrived. It
// needs at most two presses for each, and one to face the tag.
pub fn holding_g_gets_there(edit game: Game, steps: Size) -> Size {
  proved require is_at(game, game.probe, steps)
  claim result == steps and has_arrived(game)

  var moves = 0
  for press in 0..2 * steps + 1 {
    invariant is_at(game, game.probe, steps - moves)
    invariant if moves == steps {
      press <= 2 * steps or has_arrived(game)
    } else {
      press <= 2 * moves or (press == 2 * moves + 1 and shows_way(game, steps - moves))
    }

    spec before = game
    probe = game.probe
    go_back(edit game)
    if game.probe != probe { moves += 1 }
    proof way_stays(before, game, game.probe, steps - moves)
    proof way_stays(before, game, game.probe, steps - moves - 1)
  }

  moves
}
