import ./drawings { egg_of }

test "the echo follows the passage, and doesn't go through stone" {
  expect steps_to_bone(Game.new(egg_of([".#B", ".#.", "..."]))) == 5
}

test "a tag quiets the bone around it, whether or not that's the same bone" {
  var game = Game.new(egg_of(["......./{each("BBBBBBB", "B#BBBBB")}"]))
  expect steps_to_bone(game) == 0
  game.toggle_tag()
  expect steps_to_bone(game) == 5
  for _ in 0..5 { game.step(:right) }
  game.toggle_tag()
  expect steps_to_bone(game) is none
}
