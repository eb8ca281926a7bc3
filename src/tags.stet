// A tag is a letter on a cell of bone. Tags with the same letter are said to be one bone.
import ./block { Cell, squared_line }

part proofs/tags

pub const letter_count = 26

// From 0 for A.
pub type Letter = Int where 0 <= it < letter_count

// In the order in which they were placed.
pub type Tags = Map<Cell, Letter>

pub fn letter_char(letter: Letter) -> Char { Char(u8('A' + letter)) }

pub fn cells_with(tags: Tags, letter: Letter) -> List<Cell> {
  claim every cell: Cell { result.has(cell) == (tags.get(cell) == letter) }
  claim result.size == tags.count((_, each) => each == letter)

  tags.filter_map((cell, each) => if each == letter { some(cell) } else { none })
}

pub fn first_unused(tags: Tags) -> Letter? {
  claim if result is some(unused) {
    every _, letter in tags { letter != unused }
  }

  claim every earlier in 0..(result else letter_count) {
    any _, letter in tags { letter == earlier }
  }

  for letter in 0..letter_count {
    if not tags.any((_, used) => used == letter) { return letter }
  }

  none
}

// A line of the rough skeleton. It stands for the belief that two tags are in the same bone.
pub data Link { letter: Letter, from: Cell, to: Cell }

// Whether links whose squared lengths are at most `limit` lead from one cell to the other. They do
// if every set that has just one of the two cells has such a link across its edge.
pub spec fn are_linked(chosen: [Link], a: Cell, b: Cell, limit: Int) -> Bool {
  opaque

  every side: Set<Cell> {
    if side.has(a) != side.has(b) {
      any link in chosen {
        side.has(link.from) != side.has(link.to) and squared_line(link.from, link.to) <= limit
      }
    }
  }
}

// Joins each letter's tags by the shortest lines that connect them all.
pub fn links(tags: Tags) -> List<Link> {
  claim every link in result {
    tags.get(link.from) == link.letter and tags.get(link.to) == link.letter
  }

  // Any two tags with one letter are linked, and no link on the way is longer than a direct one.
  claim every a: Cell, b: Cell {
    if tags.has(a) and tags.get(a) == tags.get(b) { are_linked(result, a, b, squared_line(a, b)) }
  }

  // There are none to spare.
  claim every letter: Letter {
    result.count(link => link.letter == letter) == max(cells_with(tags, letter).size - 1, 0)
  }

  var chosen = List<Link>()
  for letter in 0..letter_count {
    invariant every a: Cell, b: Cell {
      if tags.get(a) is some(done) and done < letter and tags.get(b) == done {
        are_linked(chosen, a, b, squared_line(a, b))
      }
    }

    invariant every each: Letter {
      chosen.count(link => link.letter == each)
        == if each < letter { max(cells_with(tags, each).size - 1, 0) } else { 0 }
    }

    // Where lines tie, the order of the cells decides, so it mustn't be the order of tagging.
    cells = cells_with(tags, letter).sorted_by(cell => (cell.x, cell.y, cell.z))
    added = shortest_links(cells, letter)
    proof stay_linked(chosen, added)
    chosen += added
  }

  chosen
}

// Prim's algorithm.
fn shortest_links(cells: [Cell], letter: Letter) -> List<Link> {
  claim every link in result {
    link.letter == letter and cells.has(link.from) and cells.has(link.to)
  }

  claim every a in cells {
    every b in cells { are_linked(result, a, b, squared_line(a, b)) }
  }

  claim result.size == max(cells.size - 1, 0)

  var chosen = List<Link>()
  first = cells.first() else return chosen

  // The shortest link so far to each tag that isn't joined yet.
  var offers = cells[1..].map(to => Link { letter, from: first, to })
  spec var joined: [Cell] = [first]
  spec var last = first
  while offers.find_min_by(offer => offer.from.squared_distance(offer.to)) is some(shortest) {
    invariant every link in offers {
      link.letter == letter and cells.has(link.from) and cells.has(link.to)
    }

    invariant every cell in cells {
      joined.has(cell) or any offer in offers { offer.to == cell }
    }

    invariant every offer in offers { is_best_offer(chosen, joined, last, offer) }

    // Once every cell is joined, this is what's claimed.
    invariant are_all_linked(chosen, joined)

    link = offers.swap_remove(shortest)
    spec rest = offers

    for at, edit offer in offers {
      invariant every i in 0..rest.size {
        offers[i] == if i < at { shortened(rest[i], link.to) } else { rest[i] }
      }

      if link.to.squared_distance(offer.to) < offer.from.squared_distance(offer.to) {
        offer.from = link.to
      }
    }

    proof joining_links_all(chosen, joined, last, link)
    prove every i in 0..offers.size {
      is_best_offer(chosen + [link], joined + [link.to], link.to, offers[i])
    } by {
      joining_keeps_offer_best(chosen, joined, last, link, rest[i])
    }

    spec joined = joined + [link.to]
    spec last = link.to
    chosen.push(link)
  }

  chosen
}
