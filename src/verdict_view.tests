import ./drawings { cell, characters_of, dots_in, dots_of, egg_of }
import ./player { exposed_cells, tag }
import ./tags { Letter, Tags }
import ./verdict { judge }

// While the skeleton is level, this has four dots to a cell.
fn blank_frame() -> Frame { Frame.new((104, 36)) }

fn real_skeleton(egg: Egg, tags: Tags, turn: Turn) -> Frame {
  var frame = blank_frame()
  draw_bones(edit frame, egg, judge(egg, tags), turn)
  frame
}

fn nearest_dot(across: F64, down: F64) -> (Int, Int) {
  dot = Cell.nearest(vec3(across, down, 0.0).scale(4.0))
  (dot.x, dot.y)
}

// A cell's dot after quarter turns, which only swap the axes of the upright skeleton.
fn dot_for(at: Cell, egg: Egg, turn: Turn) -> (Int, Int) {
  x = F64(at.x)
  y = F64(at.y) * egg.roll.cos() + F64(at.z) * egg.roll.sin()
  z = F64(at.z) * egg.roll.cos() - F64(at.y) * egg.roll.sin()
  match (turn.around, turn.over) {
    (0, 0) => nearest_dot(x, y)
    (90, 0) => nearest_dot(z, y)
    (0, 90) => nearest_dot(x, -z)
    (180, 90) => nearest_dot(-x, z)
    else => panic("that turn isn't listed")
  }
}

fn square(center: (Int, Int), reach: Int) -> List<(Int, Int)> {
  var dots = List<(Int, Int)>()
  for y in -reach..=reach {
    for x in -reach..=reach { dots.push((center.0 + x, center.1 + y)) }
  }

  dots
}

test "the real skeleton shows every cell of bone, and nothing else" {
  (around, over) = each((0, 0), (90, 0), (0, 90), (180, 90))
  (egg, turn) = (Egg.new(2), Turn { around, over })
  centers = egg.fossil.block.cells_of(:bone).map(at => dot_for(at, egg, turn))
  dots = Set.of(dots_of(real_skeleton(egg, Map(), turn)).keys())
  expect dots.has_all(Set.of(centers.flat_map(center => square(center, 1))))
  expect Set.of(centers.flat_map(center => square(center, 2))).has_all(dots)
}

test "the real skeleton stands upright and faces left, with each bone in its letter's color" {
  egg = Egg.new(u32(each(0..3)))
  var tags: Tags = Map()
  for letter, name in ["skull", "hips"] {
    bone = egg.bones.first_where(each => each.name == name) else panic("there's no {name}")
    tags[bone.ends.0] = letter
  }

  frame = real_skeleton(egg, tags, Turn {})
  (skull, hips) = (dots_in(frame, palette.letter_color(0)), dots_in(frame, palette.letter_color(1)))
  expect not skull.is_empty() and skull.all(((x, _)) => x < -4 * 7)
  expect not hips.is_empty() and hips.all(((x, y)) => x > 4 * 7 and -4 * 9 < y < -4 * 2)
}

test "where two bones overlap, the nearer one is seen" {
  egg = egg_of([".B", "..", ".B"])
  tags: Tags = Map.of_pairs([(cell(1, 0, 0), 0), (cell(1, 0, 2), 1)])
  (turn, nearer) = each((Turn {}, 0), (Turn { around: 180 }, 1), (Turn { over: 180 }, 1))
  colors = dots_of(real_skeleton(egg, tags, turn)).values()
  expect not colors.is_empty() and colors.all(color => color == palette.letter_color(nearer))
}

test "the whole skeleton stays in the picture, however it's turned" {
  egg = Egg.new(u32(each(0..3)))
  (frame, cells) = (blank_frame(), egg.fossil.block.cells_of(:bone))
  for around in 0..360 by 30 {
    for over in 0..360 by 30 {
      turn = Turn { around, over }
      plot = plot_for(frame, turn)
      for at in cells {
        (column, row) = plot.character_at(viewed(at, egg, turn))
        expect 0 <= column < frame.columns and 0 <= row < frame.rows
      }
    }
  }
}

test "the player's skeleton has a thick line for a match, a cross on a wrong one, and every tag" {
  var game = Game.new(egg_of([".................../BBBBBBB#BBBBBBBBBBB"]))
  for x in 0..=18 {
    if x == 18 { game.take_unused_letter() }
    if x % 6 == 0 { game.toggle_tag() }
    game.step(:right)
  }

  var frame = blank_frame()
  (turn, sign) = each((Turn {}, 1), (Turn { around: 180 }, -1))
  draw_tags(edit frame, game, judge(game.egg.value, game.tags), turn)

  // Each letter takes the place of eight dots, at the middle one of its tags.
  for letter, column in [52 + sign * 12, 52 + sign * 36] {
    expect characters_of(frame)[19][column] == (letter_char(letter), palette.tag_style(letter))
    frame.put(column, 19, "⣿", Style { color: palette.letter_color(letter) })
  }

  dots = dots_of(frame)
  for x in 0..=24 { expect square((sign * x, 4), 1).all(dot => dots.has(dot)) }
  for x in 29..=43 {
    expect not dots.has((sign * x, 3)) and not dots.has((sign * x, 5))
  }

  for x in [0, 24, 48, 72] { expect square((sign * x, 4), 2).all(dot => dots.has(dot)) }
  expect dots.keys().all(((x, y)) => 0 <= y <= 8 and sign * x is -4..=52 | 68..=76)
  expect characters_of(frame)[19][52 + sign * 18].0 == '×' and frame.text().count("×") == 1

  // Where the faint line meets a tag, they're equally near, so either may color that character.
  (a, b) = (palette.letter_color(0), palette.letter_color(1))
  for (from, to, color) in [(-3, 22, a), (30, 34, palette.faint), (50, 51, a), (69, 75, b)] {
    for x in from..=to { expect dots.get((sign * x, 4)) == color }
  }
}

test "a pale bone isn't drawn on the terminal's own background, which may be white" {
  drawn = characters_of(real_skeleton(egg_of([".B"]), Map(), Turn {}))
    .flat_map(row => row.filter(((char, _)) => char != ' '))
  expect not drawn.is_empty() and drawn.all(((_, style)) => style.background is not :usual)
}

// A letter that a picture has to show, and the cells that it could be written at.
data Wanted { letter: Letter, spots: List<Cell> }

// Rules out each spot that shows neither its letter, nor a cross or an earlier letter in front of
// that. No other letter may be written.
fn expect_letters(frame: Frame, egg: Egg, turn: Turn, edit wanted: List<Wanted>) {
  (plot, characters) = (plot_for(frame, turn), characters_of(frame))
  var places = List<(Letter, (Int, Int))>()
  for edit each in wanted {
    each.spots.retain(spot => {
      (column, row) = plot.character_at(viewed(spot, egg, turn))
      char = characters[row][column].0
      char == '×' or (char is 'A'..='Z' and char <= letter_char(each.letter))
    })

    expect not each.spots.is_empty()
    for spot in each.spots {
      places.push((each.letter, plot.character_at(viewed(spot, egg, turn))))
    }
  }

  for row, line in characters {
    for column, (char, style) in line {
      letter = Letter.of(Int(char) - 'A') else continue
      expect places.has((letter, (column, row))) and style == palette.tag_style(letter)
      expect frame.text().count("{char}") <= wanted.count(each => each.letter == letter)
    }
  }
}

// Both pictures have the size that they get on a screen of 80 by 24.
fn expect_lettered_at_every_turn(game: Game) {
  egg = game.egg.value
  verdict = judge(egg, game.tags)
  var yours = Set.of(game.tags.values()).map(letter => Wanted {
    letter,
    spots: game.tags.keys().filter(at => game.tags.get(at) == letter),
  })

  var real = List<Wanted>()
  for index, finding in verdict.findings {
    if finding.letter is some(letter) {
      real.push(Wanted { letter, spots: egg.bones[index].cells.keys() })
    }
  }

  for (around, over) in [(0, 0), (10, 0), (90, 0), (180, 0), (0, 90), (130, 50), (290, 200)] {
    turn = Turn { around, over }
    var left = Frame.new((40, 14)), right = Frame.new((40, 14))
    draw_tags(edit left, game, verdict, turn)
    draw_bones(edit right, egg, verdict, turn)
    expect_letters(left, egg, turn, edit yours)
    expect_letters(right, egg, turn, edit real)

    var crosses = Set<(Int, Int)>()
    for each in verdict.matches.filter(each => not each.is_correct) {
      middle = viewed(each.link.from, egg, turn).mix(viewed(each.link.to, egg, turn), 0.5)
      (column, row) = plot_for(left, turn).character_at(middle)
      expect characters_of(left)[row][column].0 == '×'
      crosses.add((column, row))
    }

    expect left.text().count("×") == crosses.size and not right.text().contains("×")
  }
}

test "whatever the tags, each letter keeps to a spot of its own" (marks: List<(u8, u8)>) {
  // These bones are close enough for letters and crosses to fall on one character.
  var game = Game.new(egg_of(["............/BBBB#B#BBBBB", "./.", "./.BBBB/.####/.B"]))
  cells = exposed_cells(game.egg.value).flat_map(each => each)
  letters: [Letter; 4] = [0, 1, 13, 25]
  for (at, letter) in marks.first_items(12) {
    tag(edit game, letters[letter % 4], [cells[at % cells.size]])
  }

  expect_lettered_at_every_turn(game)
}

test "A stays on left rib 2, and N on right thigh b" {
  var game = Game.new(Egg.new(2))
  tag(edit game, 0, [cell(-2, -2, 6), cell(0, 8, 8)])
  tag(edit game, 13, [cell(2, -1, -8), cell(7, 1, -8)])
  found = judge(game.egg.value, game.tags).findings.filter(each => each.letter is not none)
  expect found.map(each => (each.name[..], each.letter))
    == [("right thigh b", some(13)), ("left rib 2", some(0))]
  expect_lettered_at_every_turn(game)
}

test "a full game has all of its letters" {
  var game = Game.new(Egg.new(u32(each(0..3))))
  egg = game.egg
  for letter, bone in egg.bones { tag(edit game, letter, [bone.ends.0, bone.ends.1]) }
  expect_lettered_at_every_turn(game)
}
