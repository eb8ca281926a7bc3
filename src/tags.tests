import ./drawings { cell }

test "a letter's tags are linked by the shortest lines, whatever order they were placed in" {
  placed: Tags = Map.of_pairs([(cell(0, 0), 0), (cell(9, 0), 0), (cell(1, 0), 1), (cell(4, 0), 0)])
  expect links(placed) == [
    Link { letter: 0, from: cell(0, 0), to: cell(4, 0) },
    Link { letter: 0, from: cell(4, 0), to: cell(9, 0) },
  ]
}

test "the links join all of a letter's tags, and no others" (spots: List<(u8, u8, Bool)>) {
  placed: Tags = Map.of(spots, ((x, y, is_z)) => (cell(x, y), if is_z { 25 } else { 0 }))
  for letter in [0, 25] {
    cells = cells_with(placed, letter)
    var joined = Set.of(cells.first_items(1))
    for link in links(placed).filter(link => link.letter == letter) {
      expect joined.has(link.from) and not joined.has(link.to)
      joined.add(link.to)
    }

    expect joined == Set.of(cells)
  }
}
