// Which cells are joined to each other. Both passages and bones are defined by this.
import ./block { Block, Cell, Material }

part proofs/regions

pub spec fn share_face(a: Cell, b: Cell) -> Bool {
  (a.x - b.x).abs() + (a.y - b.y).abs() + (a.z - b.z).abs() == 1
}

// Whether a walk of at most `steps` steps, each across a face, leads from one cell to the other
// without leaving the material.
spec fn leads(block: Block, material: Material, from: Cell, to: Cell, steps: Int) -> Bool {
  if block.at(to) != material { return false }
  from == to
    or (steps > 0 and any before: Cell {
      share_face(before, to) and leads(block, material, from, before, steps - 1)
    })
}

// Unlike an Int, this has no limit, so any two walks can be put end to end.
spec data Steps { count: Int }

pub spec fn are_joined(block: Block, material: Material, from: Cell, to: Cell) -> Bool {
  any steps: Steps { leads(block, material, from, to, steps.count) }
}

// Two cells that are joined are joined to the same cells.
pub proof fn joined_alike(block: Block, material: Material, a: Cell, b: Cell, other: Cell) {
  require are_joined(block, material, a, b)
  claim block.at(a) == material and block.at(b) == material
  claim are_joined(block, material, a, other) == are_joined(block, material, b, other)

  prove every steps: Steps {
    if leads(block, material, a, b, steps.count) { leads(block, material, b, a, steps.count) }
  } by {
    walks_reverse(block, material, a, b, steps.count)
  }

  joins_carry_on(block, material, a, b, other)
  joins_carry_on(block, material, b, a, other)  // This way starts with the walk backward.
}

pub proof fn joins_itself(block: Block, material: Material, cell: Cell) {
  require block.at(cell) == material
  claim are_joined(block, material, cell, cell)
}

pub proof fn one_step_joins(block: Block, material: Material, from: Cell, to: Cell, next: Cell) {
  require are_joined(block, material, from, to), share_face(to, next), block.at(next) == material
  claim are_joined(block, material, from, next)

  walk_joins(block, material, to, next, Steps { count: 1 })
  joins_carry_on(block, material, from, to, next)
}

pub fn neighbors(cell: Cell) -> [Cell; 6] {
  claim every other: Cell { result.has(other) == share_face(cell, other) }

  [
    Cell { ..cell, x: cell.x - 1 },
    Cell { ..cell, x: cell.x + 1 },
    Cell { ..cell, y: cell.y - 1 },
    Cell { ..cell, y: cell.y + 1 },
    Cell { ..cell, z: cell.z - 1 },
    Cell { ..cell, z: cell.z + 1 },
  ]
}

// No step within the material leads from `cell` out of the region.
spec fn is_surrounded(
  block: Block,
  material: Material,
  region: Map<Cell, Size>,
  cell: Cell,
) -> Bool {
  every next: Cell {
    if share_face(cell, next) and block.at(next) == material { region.has(next) }
  }
}

proof fn walks_stay_inside(
  block: Block,
  material: Material,
  region: Map<Cell, Size>,
  from: Cell,
  to: Cell,
  steps: Int,
) {
  require region.has(from) or block.at(from) != material
  require every cell, _ in region { is_surrounded(block, material, region, cell) }
  claim if leads(block, material, from, to, steps) { region.has(to) }
  decreases max(steps, 0)

  if steps > 0 {
    prove every before: Cell {
      if leads(block, material, from, before, steps - 1) { region.has(before) }
    } by {
      walks_stay_inside(block, material, region, from, before, steps - 1)
    }
  }
}

// The cells that are joined to `from`, nearest first, each with the number of steps to it.
pub fn flood(block: Block, material: Material, from: Cell) -> Map<Cell, Size> {
  require material is not :rock  // It has no end.
  claim every cell: Cell { result.has(cell) == are_joined(block, material, from, cell) }

  var region = Map<Cell, Size>(), found = List<Cell>(), done = 0
  if block.at(from) == material {
    region[from] = 0
    found.push(from)
  }

  while done < found.size {
    invariant region.has(from) or block.at(from) != material
    invariant every cell: Cell { region.has(cell) == found.has(cell) }
    invariant every cell, steps in region { leads(block, material, from, cell, steps) }
    invariant every at in 0..done { is_surrounded(block, material, region, found[at]) }

    here = found[done]
    steps = region[here] + 1
    spec (region_before, found_before) = (region, found)
    around = neighbors(here)
    for side, next in around {
      invariant found.size >= found_before.size and found[..found_before.size] == found_before
      invariant every cell, _ in region_before { region.has(cell) }
      invariant every cell: Cell { region.has(cell) == found.has(cell) }
      invariant every cell, count in region { leads(block, material, from, cell, count) }
      invariant every cell in around[..side] {
        if block.at(cell) == material { region.has(cell) }
      }

      if block.at(next) == material and not region.has(next) {
        region[next] = steps
        found.push(next)
      }
    }

    prove is_surrounded(block, material, region, here)
    done += 1
  }

  prove every cell: Cell, steps: Steps {
    if leads(block, material, from, cell, steps.count) { region.has(cell) }
  } by {
    walks_stay_inside(block, material, region, from, cell, steps.count)
  }

  prove every cell, count in region { are_joined(block, material, from, cell) } by {
    walk_joins(block, material, from, cell, Steps { count })
  }

  region
}
