import ./drawings { cell, egg_of }
import ./game { Dig }

fn Game.walk(edit self, headings: [Heading]) {
  for heading in headings { @step(heading) }
}

// Where each of these presses leaves the probe.
fn places(edit game: Game, presses: Size) -> List<Cell> {
  var visited = List<Cell>()
  for _ in 0..presses {
    go_back(edit game)
    visited.push(game.probe)
  }

  visited
}

test "the way joins dots that share a face, and takes no short cut through a hollow with no dot" {
  var game = Game.new(egg_of([".../.../..."]))
  game.walk([:right, :right, :down, :down, :left, :left])
  expect places(edit game, 2) == [cell(1, 2), cell(2, 2)]
  game.walk([:left, :up])
  expect places(edit game, 3) == [cell(1, 0), cell(0, 0), cell(0, 0)]
}

test "the nearest tag is the one with the fewest steps, and only the current letter counts" {
  // The probe ends two cells below the first tag, but nine steps from it.
  var game = Game.new(egg_of(["..../B##./###./..../.###/.###/.###/B###"]))
  game.toggle_tag()
  game.walk([:right, :right, :right, :down, :down, :down, :left, :left, :left, :down, :down, :down])
  is_same_letter = each(true, false)
  if not is_same_letter { game.shift_letter(1) }
  game.toggle_tag()
  game.shift_letter(-game.letter)
  game.walk([:up, :up, :up])
  expect places(edit game, 1) == [if is_same_letter { cell(0, 4) } else { cell(1, 3) }]
}

test "if the way leaves the slice, one press only swings, and the next steps" {
  var game = Game.new(egg_of([".", "."]))
  game.swing_to(:end)
  game.step(:right)
  game.swing_to(:side)
  before = game.dig()
  go_back(edit game)
  expect game.dig() == Dig { ..before, direction: :top }
  go_back(edit game)
  expect game.dig() == Dig { ..before, direction: :top, probe: cell(0, 0), heading: :up }
}

test "of two equally good steps, the one in the slice is taken" {
  (direction, expected) = each((Direction.side, cell(0, 0, 1)), (Direction.end, cell(1, 0, 0)))
  var game = Game.new(egg_of(["..", ".."]))
  game.swing_to(:top)
  game.walk([:down, :right, :up, :down])
  game.swing_to(direction)
  expect places(edit game, 1) == [expected] and game.direction == direction
}

test "one press faces a tag that's outside the slice" {
  var game = Game.new(egg_of([".", "B"]))
  game.swing_to(:end)
  game.toggle_tag()
  game.swing_to(:side)
  before = game.dig()
  go_back(edit game)
  expect game.dig() == Dig { ..before, direction: :top, heading: :down }
}

test "between two tags, the probe keeps facing the one that it faces" {
  var game = Game.new(egg_of([".B/B#"]))
  for heading in [Heading.right, :down] {
    game.step(heading)
    game.toggle_tag()
  }

  game.step(each(Heading.right, Heading.down))
  before = game.dig()
  go_back(edit game)
  expect game.dig() == before
}

test "at the start, nothing changes if the letter has no tags" {
  var game = Game.new(egg_of([".B"]))
  game.toggle_tag()
  game.step(:up)
  game.shift_letter(1)
  before = game.dig()
  go_back(edit game)
  expect game.dig() == before
}
