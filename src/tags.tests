import random
import ./drawings { cell }

test "a letter's tags are linked by the shortest lines, whatever order they were placed in" {
  placed: Tags = Map.of_pairs([(cell(0, 0), 0), (cell(9, 0), 0), (cell(1, 0), 1), (cell(4, 0), 0)])
  expect links(placed) == [
    Link { letter: 0, from: cell(0, 0), to: cell(4, 0) },
    Link { letter: 0, from: cell(4, 0), to: cell(9, 0) },
  ]
}

test "the links join all of a letter's tags, and no others" (spots: List<(u8, u8, Bool)>) {
  placed: Tags = Map.of(spots, ((x, y, is_z)) => (cell(x, y), if is_z { 25 } else { 0 }))
  for letter in [0, 25] {
    cells = cells_with(placed, letter)
    var joined = Set.of(cells.sorted_by(at => (at.x, at.y)).first_items(1))
    for link in links(placed).filter(link => link.letter == letter) {
      expect joined.has(link.from) and not joined.has(link.to)
      joined.add(link.to)
    }

    expect joined == Set.of(cells)
  }
}

test "a tag that's near along one axis, but far along another, isn't linked first" {
  (near, far) = each(
    (cell(2, 4, 0), cell(0, 9, 0)),
    (cell(0, 2, 4), cell(0, 0, 9)),
    (cell(4, 0, 2), cell(9, 0, 0)),
  )
  expect links(Map.of_pairs([(cell(0, 0), 3), (far, 3), (near, 3)]))
    == [Link { letter: 3, from: cell(0, 0), to: near }, Link { letter: 3, from: near, to: far }]
}

fn length_of(a: Cell, b: Cell) -> F64 { (a.position() - b.position()).length() }

// Goes through every pair, nearest first, and keeps those that aren't joined yet (Kruskal's
// algorithm). However ties are broken, the lengths come out the same.
fn shortest_lengths(cells: [Cell]) -> List<F64> {
  var groups = Map.of(cells, at => (at, at)), lengths = List<F64>()
  pairs = cells.flat_map(a => cells.map(b => (a, b)))
  for (a, b) in pairs.sorted_by(((a, b)) => length_of(a, b)) {
    (kept, merged) = (groups[a], groups[b])
    if kept == merged { continue }
    lengths.push(length_of(a, b))
    for at in cells {
      if groups[at] == merged { groups[at] = kept }
    }
  }

  lengths
}

// So few that ties are common.
type Coordinate = Int where -4 <= it <= 4

test "the links are as short as a plain search finds" (
  spots: List<(Coordinate, Coordinate, Coordinate)>,
) {
  placed: Tags = Map.of(spots, ((x, y, z)) => (cell(x, y, z), 0))
  lengths = links(placed).map(link => length_of(link.from, link.to))
  expect lengths.sorted_by(length => length) == shortest_lengths(placed.keys())
}

test "the links depend only on where the tags are, and not on when they were placed" (
  spots: List<(Coordinate, Coordinate, Coordinate, Bool)>,
  seed: u32,
) {
  placed: Tags = Map.of(spots, ((x, y, z, is_b)) => (cell(x, y, z), if is_b { 1 } else { 0 }))
  var order = placed.keys(), rng = random.new(seed)
  rng.shuffle(edit order)
  expect links(Map.of(order, at => (at, placed[at]))) == links(placed)
}
