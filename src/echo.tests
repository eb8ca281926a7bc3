import ./block { Block }
import ./drawings { cell, egg_around, egg_of }
import ./player { exposed_cells, go_to, tag }

test "the echo follows the passage, and doesn't go through stone" {
  expect steps_to_bone(Game.new(egg_of([".#B", ".#.", "..."]))) == 5
}

test "a tag quiets the bone around it, whether or not that's the same bone" {
  var game = Game.new(egg_of(["......./{each("BBBBBBB", "B#BBBBB")}"]))
  expect steps_to_bone(game) == 0
  game.toggle_tag()
  expect steps_to_bone(game) == 5
  for _ in 0..5 { game.step(:right) }
  game.toggle_tag()
  expect steps_to_bone(game) is none
}

test "the quiet reaches four cells in a straight line, in any direction" {
  var game = Game.new(egg_around(Block.filled_by(at => {
    if at == cell(0, 0) {
      :hollow
    } else if at.squared_distance(cell(0, 0)) <= 64 {
      :bone
    } else {
      :silt
    }
  })))

  game.toggle_tag()
  expect game.tags.keys() == [cell(1, 0)]
  for quiet in [cell(5, 0), cell(-3, 0), cell(1, -4), cell(1, 0, 4), cell(4, 2, 1)] {
    expect not echoes(game, quiet)
  }

  for heard in [cell(6, 0), cell(-3, 1), cell(1, -4, 1), cell(2, 0, 4), cell(4, 2, 2)] {
    expect echoes(game, heard)
  }
}

fn is_beside(a: Cell, b: Cell) -> Bool { a.squared_distance(b) == 1 }

// The echo by README.md. It spreads out from the probe a step at a time.
fn plain_echo(game: Game) -> Size? {
  block = game.egg.fossil.block
  (hollows, tagged) = (block.cells_of(:hollow), game.tags.keys())
  far = block.cells_of(:bone).filter(at => tagged.all(each => each.squared_distance(at) > 16))
  missed = game.egg.bones
    .filter(bone => not tagged.any(each => bone.cells.has(each)))
    .flat_map(bone => bone.cells.keys())
  for goals in [far, missed] {
    var reached: List<Cell> = [game.probe]
    for steps in 0..hollows.size {
      if reached.any(at => goals.any(goal => is_beside(at, goal))) { return steps }
      reached = hollows.filter(at => reached.any(each => each.squared_distance(at) <= 1))
    }
  }

  none
}

test "as tags come and go, the echo says what a plain search does" (marks: List<(u8, u8)>) {
  // The bones are close enough to quiet each other, and the long one has a buried tail.
  var game = Game.new(egg_of([".........../B#B#BBBBB#./########B#./########B", "./.#B/.B"]))
  cells = exposed_cells(game.egg.value).flat_map(each => each)
  hollows = game.egg.fossil.block.cells_of(:hollow)
  for (at, place) in marks.first_items(12) {
    tag(edit game, 0, [cells[at % cells.size]])
    go_to(edit game, hollows[place % hollows.size])
    expect steps_to_bone(game) == plain_echo(game)
  }
}
