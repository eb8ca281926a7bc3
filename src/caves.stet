// Wears hollows into the silt, and joins them with passages.
import graph { Search, Step }
import random { Rng }
import shading { noise, vec2 }
import ./block { Block, Cell, CellIndex, cell_count }
import ./regions { flood, neighbors }

// How soft the silt is from place to place. Each egg uses another part of the same smooth noise.
pub type Softness { shift: F32 }

const cells_per_bump: F32 = 4.5

pub fn Softness.new(edit rng: Rng) -> Softness { Softness { shift: F32(rng.float() * 1000.0) } }

// From 0 to 1, and usually near the middle.
fn Softness.at(self, cell: Cell) -> F32 {
  at = cell.position().to_f32().scale(1.0 / cells_per_bump)
  (
    noise(vec2(at.x + @shift, at.y)) + noise(vec2(at.y + 37.3, at.z + @shift))
      + noise(vec2(at.z - @shift, at.x + 71.7))
  ) / 3.0
}

// Silt wears away if it's softer than these. It does so most easily where there was flesh, so that
// patches of each bone lie open and can be followed.
const soft_beside_bone: F32 = 0.48
const soft_near_bone: F32 = 0.6
const soft_elsewhere: F32 = 0.72

pub fn erode(edit block: Block, softness: Softness) {
  for bone in block.cells_of(:bone) {
    for cell in bone.cube(1) { wear(edit block, cell, softness, soft_beside_bone) }
    for cell in bone.cube(2) { wear(edit block, cell, softness, soft_near_bone) }
  }

  for cell in block.cells_of(:silt) { wear(edit block, cell, softness, soft_elsewhere) }
}

fn wear(edit block: Block, cell: Cell, softness: Softness, threshold: F32) {
  if block.at(cell) is :silt and softness.at(cell) > threshold { block.set(cell, :hollow) }
}

// Digs from `start` until it touches each of the `goals`, which are cells of bone. It goes through
// the hollows that are there already wherever it can. It fails if bone and shell enclose a goal.
pub fn dig_passages(edit block: Block, start: Cell, goals: [Cell]) {
  search = cheapest_ways(block, start)
  var dug = List<Cell>()
  for goal in goals {
    ways = neighbors(goal).filter_map(beside => search.paths.path(try beside.index()))
    way = ways.min_by(way => way.cost) else fail Enclosed { goal }
    dug += way.nodes.map(node => Cell.from_index(node)).filter(cell => block.at(cell) is :silt)
  }

  // A slanting passage that was one cell wide would need a swing of the slice at every step.
  for cell in dug {
    block.set(cell, :hollow)
    for beside in neighbors(cell) {
      if block.at(beside) is :silt { block.set(beside, :hollow) }
    }
  }
}

pub data Enclosed { goal: Cell }

const silt_cost = 12

fn cheapest_ways(block: Block, start: Cell) -> Search {
  var search = Search.new(cell_count)
  search.start([Step { to: index_of(start), cost: 0 }])
  while search.next() is some((index, _)) {
    for next in neighbors(Cell.from_index(index)) {
      cost: u32 = match block.at(next) {
        :hollow => 1
        :silt => silt_cost
        :rock | :shell | :bone | :crystal => continue
      }

      _ = search.relax(Step { to: index_of(next), cost })
    }
  }

  search
}

fn index_of(cell: Cell) -> CellIndex { cell.index() else panic("only rock lies outside the grid") }

// Fills each hollow that can't be reached with crystal, so that nobody looks for a way into it.
pub fn crystallize(edit block: Block, start: Cell) {
  open = flood(block, :hollow, start)
  for cell in block.cells_of(:hollow) {
    if not open.has(cell) { block.set(cell, :crystal) }
  }
}
