import ./drawings { cell, egg_of }

test "the probe moves through hollows, and only turns toward stone or bone" {
  var game = Game.new(egg_of(["..B"]))
  for heading in [Heading.right, :right, :down] { game.step(heading) }
  expect game.probe == cell(1, 0) and game.heading is :down
  expect game.trail == Set.of([cell(0, 0), cell(1, 0)])
}

test "a dead end in one slice is a way onward in the other two" {
  (direction, heading) = each((Direction.top, Heading.down), (Direction.end, Heading.right))
  var game = Game.new(egg_of([".", "."]))
  for blocked in Heading.all { game.step(blocked) }
  expect game.probe == cell(0, 0)
  game.swing_to(direction)
  game.step(heading)
  expect game.probe == cell(0, 0, 1)
}
