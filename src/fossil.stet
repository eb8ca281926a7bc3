// A block that's fit to play in.
import ./block { Block, Cell }
import ./regions { are_joined, flood, neighbors, share_face }

// The hollows lead from `start` to somewhere that touches the bone that `cell` is in.
spec fn has_passage(block: Block, start: Cell, cell: Cell) -> Bool {
  any hollow: Cell, touched: Cell {
    are_joined(block, :hollow, start, hollow)
      and share_face(hollow, touched)
      and are_joined(block, :bone, touched, cell)
  }
}

pub type Fossil { pub readonly block: Block, pub readonly start: Cell }
  claim @block.at(@start) is :hollow

  // There's a passage to every bone.
  claim every cell: Cell {
    if @block.at(cell) is :bone { has_passage(@block, @start, cell) }
  }

// Returns none if `start` isn't a hollow, or a bone can't be reached from it.
pub fn Fossil.of(take block: Block, start: Cell) -> Fossil? {
  if block.at(start) is not :hollow { return none }
  reached = bones_in_reach(block, start)
  if not block.cells_of(:bone).all(cell => reached.has(cell)) { return none }
  Fossil { block, start }
}

// Every cell of each bone that a passage from `start` touches.
fn bones_in_reach(block: Block, start: Cell) -> Set<Cell> {
  claim every cell in result { has_passage(block, start, cell) }

  var reached = Set<Cell>()
  for hollow, _ in flood(block, :hollow, start) {
    for touched in neighbors(hollow) {
      if block.at(touched) is :bone and not reached.has(touched) {
        for cell, _ in flood(block, :bone, touched) { reached.add(cell) }
      }
    }
  }

  reached
}
