import ./block { Material }
import ./drawings { cell, characters_of, egg_of }
import ./egg { Egg }
import ./model { legend }
import ./section { Direction }

// Draws the slice, and reads back what it shows of each cell but the probe's. It works out for
// itself which cell is where.
fn read_slice(game: Game, size: (Int, Int)) -> Map<Cell, Tile> {
  var frame = Frame.new(size), shown = Map<Cell, Tile>()
  draw(edit frame, game, at_rest(game.direction))
  Cell { x, y, z } = game.probe
  for row, characters in characters_of(frame) {
    for column in 0..size.0 / 2 {
      (across, down) = (column - size.0 / 4, row - size.1 / 2)
      at = match game.direction {
        :side => cell(x + across, y + down, z)
        :top => cell(x + across, y, z + down)
        :end => cell(x, y + down, z + across)
      }

      ((first, style), (second, _)) = (characters[2 * column], characters[2 * column + 1])
      if at != game.probe { shown[at] = Tile { glyphs: "{first}{second}", style } }
    }
  }

  shown
}

test "wherever a cell is on the screen, it's what's there, and looks the same in every slice" {
  size = each((54, 23), (13, 8), (120, 42))
  var game = Game.new(Egg.new(1)), first_seen = Map<Cell, Style>()
  walk = [(Direction.side, Heading.right), (:side, :up), (:top, :down), (:top, :right)]
  for (view, heading) in walk {
    game.swing_to(view)
    game.step(heading)
    for direction in Direction.all {
      game.swing_to(direction)
      for at, tile in read_slice(game, size) {
        material = game.egg.fossil.block.at(at)
        expect tile.glyphs == if game.trail.has(at) { "· " } else { legend(material) }
        expect tile.style == first_seen.get_or_insert(at, tile.style)
      }
    }
  }

  expect game.probe == cell(2, -1, 1)
  if size == (120, 42) {
    expect Set.of(first_seen.map((at, _) => game.material_at(at))) == Set.of(Material.all)
  }
}

test "bone is white, and each tag keeps its own letter's color" {
  var game = Game.new(egg_of(["../BBB"]))
  game.toggle_tag()
  game.step(:right)
  game.take_unused_letter()
  game.toggle_tag()
  shown = read_slice(game, (10, 5))
  expect shown[cell(0, 1)] == Tile { glyphs: "A ", style: palette.tag_style(0) }
  expect shown[cell(1, 1)] == Tile { glyphs: "B ", style: palette.tag_style(1) }
  expect palette.tag_style(0) != palette.tag_style(1)
  expect shown[cell(2, 1)].style.color is :rgb(red, green, blue)
    and [red, green, blue].all(part => part >= 220)
}
