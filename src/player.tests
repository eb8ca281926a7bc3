// A player who knows where every bone is, for tests that play whole games.
import ./block { Cell }
import ./egg { Egg }

// This has its own account of what the keys do, and asks the game nothing.
data Place { cell: Cell, view: Char }

// Each key that steers, and the cell that it leads to.
fn moves(place: Place) -> List<(Char, Cell)> {
  Cell { x, y, z } = place.cell
  [('a', -1, 0), ('d', 1, 0), ('w', 0, -1), ('s', 0, 1)].map(((key, across, down)) => {
    (
      key,
      match place.view {
        '1' => Cell { x: x + across, y: y + down, z }
        '2' => Cell { x: x + across, y, z: z + down }
        else => Cell { x, y: y + down, z: z + across }
      },
    )
  })
}

// The fewest keys that leave the probe facing `goal`.
fn keys_to(egg: Egg, edit place: Place, goal: Cell) -> Text {
  var seen = Set.of([place]), queue = Deque<(Place, Text)>()
  queue.push_back((place, ""))
  while queue.pop_front() is some((here, keys)) {
    var onward = ['1', '2', '3'].map(view => (view, Place { ..here, view }))
    for (key, cell) in moves(here) {
      if cell == goal {
        place = here
        return "{keys}{key}"
      }

      if egg.fossil.block.at(cell) is :hollow { onward.push((key, Place { ..here, cell })) }
    }

    for (key, next) in onward {
      if not seen.has(next) {
        seen.add(next)
        queue.push_back((next, "{keys}{key}"))
      }
    }
  }

  panic("no keys lead to the bone")
}

// The keys that tag both ends of each bone, with a new letter for each.
pub fn perfect_keys(egg: Egg) -> Text {
  var place = Place { cell: egg.fossil.start, view: '1' }, keys = ""
  for bone in egg.bones {
    keys.add("n")
    for end in [bone.ends.0, bone.ends.1] { keys.add("{keys_to(egg, edit place, end)} ") }
  }

  keys
}
