import ./block { Block }
import ./drawings { cell, characters_of, dots_in, egg_around, egg_of }
import ./game { Heading }

// At this size, there's one dot to a cell.
fn sketch(game: Game) -> Frame {
  var frame = Frame.new((28, 10))
  draw(edit frame, game)
  frame
}

fn walk(edit game: Game, direction: Direction, heading: Heading, steps: Int) {
  game.swing_to(direction)
  for _ in 0..steps { game.step(heading) }
}

// The probe is at (-12, 9, -7). There's an A at (5, -7, 3) and another 8 farther along each axis,
// and a B at (-12, -6, 11).
fn tagged_game() -> Game {
  bones = [cell(5, -7, 3), cell(13, 1, 11), cell(-12, -6, 11)]
  var game = Game.new(egg_around(Block.filled_by(at => {
    is_open = at.x.abs() <= 13 and -8 <= at.y <= 9 and -7 <= at.z <= 11
    if bones.has(at) { :bone } else if is_open { :hollow } else { :silt }
  })))

  walk(edit game, :side, :up, 7)
  walk(edit game, :top, :right, 5)
  walk(edit game, :top, :down, 2)
  game.toggle_tag()
  walk(edit game, :side, :down, 8)
  walk(edit game, :top, :right, 8)
  walk(edit game, :top, :down, 8)
  game.toggle_tag()
  walk(edit game, :top, :left, 25)
  walk(edit game, :end, :up, 7)
  game.take_unused_letter()
  game.toggle_tag()
  walk(edit game, :top, :up, 17)
  walk(edit game, :side, :down, 15)
  game
}

fn cross(center: (Int, Int)) -> List<(Int, Int)> {
  (x, y) = center
  [(x, y), (x - 1, y), (x + 1, y), (x, y - 1), (x, y + 1)]
}

test "the sketch has the tags, their links and the probe the same way up as the slice" {
  (direction, first, lone, probe) = each(
    (Direction.side, (5, -7), (-12, -6), (-12, 9)),
    (Direction.top, (5, 3), (-12, 11), (-12, -7)),
    (Direction.end, (3, -7), (11, -6), (-7, 9)),
  )
  var game = tagged_game()
  game.swing_to(direction)
  frame = sketch(game)
  line = List.filled_by(9, step => (first.0 + step, first.1 + step))
  expect dots_in(frame, palette.letter_color(0)) == Set.of(cross(first) + line + cross(line[8]))
  expect dots_in(frame, palette.letter_color(1)) == Set.of(cross(lone))
  expect characters_of(frame)[(20 + probe.1) / 4][(28 + probe.0) / 2] == ('@', palette.probe)
}

test "the egg's outline is round from the end, and long from the other directions" {
  (direction, half_width) = each((Direction.side, 26), (Direction.top, 26), (Direction.end, 18))
  var game = Game.new(egg_of(["."]))
  game.swing_to(direction)
  outline = dots_in(sketch(game), palette.faint)
  expect outline.map(((x, _)) => x.abs()).max() == half_width
  expect outline.map(((_, y)) => y.abs()).max() == 18
}
