import random
import ./drawings { cell, egg_of }

test "the probe moves through hollows, and only turns toward stone or bone" {
  var game = Game.new(egg_of(["..B"]))
  for heading in [Heading.right, :right, :down] { game.step(heading) }
  expect game.probe == cell(1, 0) and game.heading is :down
  expect game.trail == Set.of([cell(0, 0), cell(1, 0)])
}

test "a dead end in one slice is a way onward in the other two" {
  (direction, heading) = each((Direction.top, Heading.down), (Direction.end, Heading.right))
  var game = Game.new(egg_of([".", "."]))
  for blocked in Heading.all { game.step(blocked) }
  expect game.probe == cell(0, 0)
  game.swing_to(direction)
  game.step(heading)
  expect game.probe == cell(0, 0, 1)
}

test "a tag goes on, changes its letter and comes off" {
  var game = Game.new(egg_of([".B"]))
  game.toggle_tag()
  expect game.tags == Map.of_pairs([(cell(1, 0), 0)])
  game.take_unused_letter()
  game.toggle_tag()
  expect game.tags == Map.of_pairs([(cell(1, 0), 1)])
  game.toggle_tag()
  expect game.tags.is_empty()
}

test "the bone that the probe faces comes first, and otherwise it turns to one" {
  var game = Game.new(egg_of([".B/B#"]))
  game.step(:down)
  expect game.target() == cell(0, 1)
  game.step(:up)
  game.toggle_tag()
  expect game.tags.keys() == [cell(1, 0)] and game.heading is :right
}

test "a bone outside the slice can't be tagged until the slice swings" {
  var game = Game.new(egg_of([".", "B"]))
  game.toggle_tag()
  expect game.tags.is_empty()
  game.swing_to(:top)
  expect game.target() == cell(0, 0, 1)
}

test "the letters go around, and the current one stays when all are in use" {
  var game = Game.new(egg_of(["{".".repeat(26)}/{"B".repeat(26)}"]))
  game.shift_letter(-1)
  expect game.letter == 25
  for _ in 0..26 {
    game.take_unused_letter()
    game.toggle_tag()
    game.step(:right)
  }

  game.shift_letter(3)
  game.take_unused_letter()
  expect Set.of(game.tags.values()).size == 26 and game.letter == 2
}

test "a dig comes back as it was, after any play" (seed: u32) {
  var game = Game.new(egg_of(["..../...B/B..#", ".B../B.B./#B.#", "#..B/B.../##B#"]))
  var rng = random.new(seed)
  for _ in 0..60 {
    back = Game.resume(game.egg, game.dig()) else panic("a real dig was refused")
    expect back == game and back.tags.keys() == game.tags.keys()
    match rng.below(5) {
      0 => game.swing_to(Direction.all[rng.below(3)])
      1 => game.toggle_tag()
      2 => game.shift_letter(1)
      else => game.step(Heading.all[rng.below(4)])
    }
  }
}

test "a dig that couldn't happen is refused" {
  var game = Game.new(egg_of(["....B/B...#/#...#", "#..../#...#/#...#"]))
  for heading in [Heading.right, :right] { game.step(heading) }
  dig = game.dig()
  far = cell(Int.max_value(), Int.min_value())
  expect Game.resume(game.egg, dig) is not none
  expect Game.resume(
    game.egg,
    each(
      Dig { ..dig, probe: cell(2, 0, 5), trail: dig.trail + [cell(2, 0, 5)] },
      Dig { ..dig, probe: cell(3, 0) },
      Dig { ..dig, probe: far },
      Dig { ..dig, trail: [] },
      Dig { ..dig, trail: [cell(1, 0), cell(2, 0)] },
      Dig { ..dig, trail: dig.trail + [cell(1, 0)] },
      Dig { ..dig, trail: dig.trail + [cell(2, 2)] },
      Dig { ..dig, trail: dig.trail + [cell(2, -1)] },
      Dig { ..dig, trail: dig.trail + [far] },
      Dig { ..dig, tags: Map.of_pairs([(cell(1, 0), 0)]) },
      Dig { ..dig, tags: Map.of_pairs([(cell(4, 0), 0)]) },
      Dig { ..dig, tags: Map.of_pairs([(far, 0)]) },
    ),
  ) is none
}

test "in the open, the probe can only face the way that it came, or the way that it began" {
  game = Game.new(Egg.new(2))
  heading = each(Heading.all)
  expect (Game.resume(game.egg, Dig { ..game.dig(), heading }) is not none) == (heading is :right)

  var moved = copy game
  moved.step(:up)
  expect (Game.resume(game.egg, Dig { ..moved.dig(), heading }) is not none) == (heading is :up)
}
