// A walk can be taken backward, or after another.
part of regions

proof fn walk_joins(block: Block, material: Material, from: Cell, to: Cell, steps: Steps) {
  require leads(block, material, from, to, steps.count)
  claim are_joined(block, material, from, to)
}

proof fn walks_add_up(
  block: Block,
  material: Material,
  a: Cell,
  b: Cell,
  c: Cell,
  first: Int,
  second: Int,
  total: Int,
) {
  require leads(block, material, a, b, first), total >= max(first, 0) + max(second, 0)
  claim if leads(block, material, b, c, second) { leads(block, material, a, c, total) }
  decreases max(second, 0)

  more_steps_do(block, material, a, b, first, total)
  if second > 0 {
    prove every before: Cell {
      if leads(block, material, b, before, second - 1) {
        leads(block, material, a, before, total - 1)
      }
    } by {
      walks_add_up(block, material, a, b, before, first, second - 1, total - 1)
    }
  }
}

proof fn more_steps_do(
  block: Block,
  material: Material,
  from: Cell,
  to: Cell,
  steps: Int,
  more: Int,
) {
  require more >= steps
  claim if leads(block, material, from, to, steps) { leads(block, material, from, to, more) }
  decreases max(steps, 0)

  if steps > 0 {
    prove every before: Cell {
      if leads(block, material, from, before, steps - 1) {
        leads(block, material, from, before, more - 1)
      }
    } by {
      more_steps_do(block, material, from, before, steps - 1, more - 1)
    }
  }
}

proof fn walks_reverse(block: Block, material: Material, from: Cell, to: Cell, steps: Int) {
  claim if leads(block, material, from, to, steps) { leads(block, material, to, from, steps) }
  decreases max(steps, 0)

  if steps > 0 and block.at(to) == material {
    prove every before: Cell {
      if share_face(before, to) and leads(block, material, from, before, steps - 1) {
        leads(block, material, to, from, steps)
      }
    } by {
      walks_reverse(block, material, from, before, steps - 1)
      walks_add_up(block, material, to, before, from, 1, steps - 1, steps)
    }
  }
}

proof fn joins_carry_on(block: Block, material: Material, a: Cell, b: Cell, c: Cell) {
  claim if are_joined(block, material, a, b) and are_joined(block, material, b, c) {
    are_joined(block, material, a, c)
  }

  prove every first: Steps, second: Steps {
    if leads(block, material, a, b, first.count) and leads(block, material, b, c, second.count) {
      are_joined(block, material, a, c)
    }
  } by {
    count = max(first.count, 0) + max(second.count, 0)
    walks_add_up(block, material, a, b, c, first.count, second.count, count)
  }
}
