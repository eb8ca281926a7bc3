// A tag is a letter on a cell of bone. Tags with the same letter are said to be one bone.
import ./block { Cell }

pub const letter_count = 26

// From 0 for A.
pub type Letter = Int where 0 <= it < letter_count

// In the order in which they were placed.
pub type Tags = Map<Cell, Letter>

pub fn letter_char(letter: Letter) -> Char { Char(u8('A' + letter)) }

pub fn cells_with(tags: Tags, letter: Letter) -> List<Cell> {
  tags.filter_map((cell, each) => if each == letter { some(cell) } else { none })
}

pub fn first_unused(tags: Tags) -> Letter? {
  for letter in 0..letter_count {
    if not tags.any((_, used) => used == letter) { return letter }
  }

  none
}

// A line of the rough skeleton. It stands for the belief that two tags are in the same bone.
pub data Link { letter: Letter, from: Cell, to: Cell }

// Joins each letter's tags by the shortest lines that connect them all (Prim's algorithm).
pub fn links(tags: Tags) -> List<Link> {
  var chosen = List<Link>()
  for letter in 0..letter_count {
    cells = cells_with(tags, letter)
    first = cells.first() else continue

    // The shortest link so far to each tag that isn't joined yet.
    var offers = cells[1..].map(to => Link { letter, from: first, to })
    while offers.find_min_by(offer => offer.from.squared_distance(offer.to)) is some(shortest) {
      link = offers.swap_remove(shortest)
      for edit offer in offers {
        if link.to.squared_distance(offer.to) < offer.from.squared_distance(offer.to) {
          offer.from = link.to
        }
      }

      chosen.push(link)
    }
  }

  chosen
}
