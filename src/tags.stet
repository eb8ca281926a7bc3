// A tag is a letter on a cell of bone. Tags with the same letter are said to be one bone.
import ./block { Cell }

pub const letter_count = 26

// From 0 for A.
pub type Letter = Int where 0 <= it < letter_count

// In the order in which they were placed.
pub type Tags = Map<Cell, Letter>

pub fn letter_char(letter: Letter) -> Char { Char(u8('A' + letter)) }

pub fn cells_with(tags: Tags, letter: Letter) -> List<Cell> {
  tags.filter_map((cell, each) => if each == letter { some(cell) } else { none })
}

pub fn first_unused(tags: Tags) -> Letter? {
  for letter in 0..letter_count {
    if not tags.any((_, used) => used == letter) { return letter }
  }

  none
}
