// A player who knows where every bone is, for tests that play whole games.
import ./block { Cell }
import ./egg { Egg }
import ./game { Game }
import ./regions { flood, neighbors }
import ./tags { Letter }

// In egg 2, these leave the probe at (11, -9, 0), facing right at a tag on (12, -9, 0).
pub const long_dig = "wwwwwwwwdwdddddddddd "

// This has its own account of what the keys do, and asks the game nothing.
data Place { cell: Cell, view: Char }

// Each key that steers, and the cell that it leads to.
fn moves(place: Place) -> List<(Char, Cell)> {
  Cell { x, y, z } = place.cell
  [('a', -1, 0), ('d', 1, 0), ('w', 0, -1), ('s', 0, 1)].map(((key, across, down)) => {
    (
      key,
      match place.view {
        '1' => Cell { x: x + across, y: y + down, z }
        '2' => Cell { x: x + across, y, z: z + down }
        else => Cell { x, y: y + down, z: z + across }
      },
    )
  })
}

// The fewest keys that leave the probe facing `goal`.
fn keys_to(egg: Egg, edit place: Place, goal: Cell) -> Text {
  var seen = Set.of([place]), queue = Deque<(Place, Text)>()
  queue.push_back((place, ""))
  while queue.pop_front() is some((here, keys)) {
    var onward = ['1', '2', '3'].map(view => (view, Place { ..here, view }))
    for (key, cell) in moves(here) {
      if cell == goal {
        place = here
        return "{keys}{key}"
      }

      if egg.fossil.block.at(cell) is :hollow { onward.push((key, Place { ..here, cell })) }
    }

    for (key, next) in onward {
      if not seen.has(next) {
        seen.add(next)
        queue.push_back((next, "{keys}{key}"))
      }
    }
  }

  panic("no keys lead to the bone")
}

// The keys that take a probe in any view from a hollow up to a cell of bone.
pub fn keys_from(egg: Egg, from: Cell, goal: Cell) -> Text {
  var place = Place { cell: from, view: '1' }
  "1{keys_to(egg, edit place, goal)}"
}

// The keys that tag both ends of each bone, with a new letter for each.
pub fn perfect_keys(egg: Egg) -> Text {
  var place = Place { cell: egg.fossil.start, view: '1' }, keys = ""
  for bone in egg.bones {
    keys.add("n")
    for end in [bone.ends.0, bone.ends.1] { keys.add("{keys_to(egg, edit place, end)} ") }
  }

  keys
}

// Takes the probe into a hollow, or up to a cell of bone. It skips the screen, which is slow.
pub fn go_to(edit game: Game, goal: Cell) {
  if game.probe == goal { return }
  game.swing_to(:side)
  var place = Place { cell: game.probe, view: '1' }
  for key in keys_to(game.egg.value, edit place, goal).chars {
    match key {
      '1' => game.swing_to(:side)
      '2' => game.swing_to(:top)
      '3' => game.swing_to(:end)
      'a' => game.step(:left)
      'd' => game.step(:right)
      'w' => game.step(:up)
      else => game.step(:down)
    }
  }
}

// Goes to each cell in turn, and does there what Space does.
pub fn tag(edit game: Game, letter: Letter, cells: [Cell]) {
  game.shift_letter(letter - game.letter)
  for cell in cells {
    go_to(edit game, cell)
    game.toggle_tag()
  }
}

// The cells of each bone that the probe can touch.
pub fn exposed_cells(egg: Egg) -> List<List<Cell>> {
  open = flood(egg.fossil.block, :hollow, egg.fossil.start)
  egg.bones.map(bone => bone.cells.keys().filter(at => neighbors(at).any(near => open.has(near))))
}
