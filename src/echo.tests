import ./block { Block }
import ./drawings { cell, egg_around, egg_of }

test "the echo follows the passage, and doesn't go through stone" {
  expect steps_to_bone(Game.new(egg_of([".#B", ".#.", "..."]))) == 5
}

test "a tag quiets the bone around it, whether or not that's the same bone" {
  var game = Game.new(egg_of(["......./{each("BBBBBBB", "B#BBBBB")}"]))
  expect steps_to_bone(game) == 0
  game.toggle_tag()
  expect steps_to_bone(game) == 5
  for _ in 0..5 { game.step(:right) }
  game.toggle_tag()
  expect steps_to_bone(game) is none
}

test "the quiet reaches four cells in a straight line, in any direction" {
  var game = Game.new(egg_around(Block.filled_by(at => {
    if at == cell(0, 0) {
      :hollow
    } else if at.squared_distance(cell(0, 0)) <= 64 {
      :bone
    } else {
      :silt
    }
  })))

  game.toggle_tag()
  expect game.tags.keys() == [cell(1, 0)]
  for quiet in [cell(5, 0), cell(-3, 0), cell(1, -4), cell(1, 0, 4), cell(4, 2, 1)] {
    expect not echoes(game, quiet)
  }

  for heard in [cell(6, 0), cell(-3, 1), cell(1, -4, 1), cell(2, 0, 4), cell(4, 2, 2)] {
    expect echoes(game, heard)
  }
}
