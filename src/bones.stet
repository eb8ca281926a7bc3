// Lays a skeleton in the block, as bones that don't touch each other.
import vectors { Vec3, vec3 }
import ./anatomy { Shape }
import ./block { Block, Cell, squared_line }
import ./regions { are_joined, flood, joined_alike }

// One unbroken bone.
pub type Bone { pub name: Text, pub readonly cells: Set<Cell>, pub readonly ends: (Cell, Cell) }
  // Its ends are the two of its cells that are farthest apart.
  claim @cells.has(@ends.0) and @cells.has(@ends.1)
  claim every a: Cell, b: Cell {
    if @cells.has(a) and @cells.has(b) { squared_line(a, b) <= squared_line(@ends.0, @ends.1) }
  }

// Returns none if there are no cells.
pub fn Bone.of(name: Str, take cells: Set<Cell>) -> Bone? {
  ends = try farthest_pair(cells.keys())
  Bone { name, cells, ends }
}

pub fn Bone.squared_length(self) -> Int { @ends.0.squared_distance(@ends.1) }

// Whether the list has each of the block's unbroken bones once, and nothing else.
pub spec fn is_skeleton_of(block: Block, bones: [Bone]) -> Bool {
  (every bone in bones { is_whole(block, bone) }) and are_apart(bones) and every cell: Cell {
    (block.at(cell) is :bone) == any bone in bones { bone.cells.has(cell) }
  }
}

// Each of its cells is joined to all the others, and to no more.
spec fn is_whole(block: Block, bone: Bone) -> Bool {
  every a: Cell, b: Cell {
    if bone.cells.has(a) {
      block.at(a) is :bone and bone.cells.has(b) == are_joined(block, :bone, a, b)
    }
  }
}

pub spec fn are_apart(bones: [Bone]) -> Bool {
  every i in 0..bones.size {
    every j in 0..i {
      every cell in bones[i].cells { not bones[j].cells.has(cell) }
    }
  }
}

pub fn check_skeleton(block: Block, bones: [Bone]) -> Bool {
  claim if result { is_skeleton_of(block, bones) }

  var listed = Set<Cell>()
  for done, bone in bones {
    invariant are_apart(bones[..done])
    invariant every cell: Cell {
      listed.has(cell) == any i in 0..done { bones[i].cells.has(cell) }
    }

    if not check_whole(block, bone) or listed.has_any(bone.cells) { return false }
    listed.add_all(bone.cells)
  }

  block.cells_of(:bone).all(cell => listed.has(cell))
}

fn check_whole(block: Block, bone: Bone) -> Bool {
  claim if result { is_whole(block, bone) }

  if Set.of(flood(block, :bone, bone.ends.0).keys()) != bone.cells { return false }
  prove every a: Cell, b: Cell {
    if bone.cells.has(a) {
      block.at(a) is :bone and bone.cells.has(b) == are_joined(block, :bone, a, b)
    }
  } by {
    joined_alike(block, :bone, bone.ends.0, a, b)
  }

  true
}

// Turns a point around the egg's long axis.
pub fn rolled(point: Vec3<F64>, angle: F64) -> Vec3<F64> {
  (sin, cos) = (angle.sin(), angle.cos())
  vec3(point.x, point.y * cos - point.z * sin, point.y * sin + point.z * cos)
}

// Bone only replaces silt. Where two shapes meet, the later one gives way and leaves a gap, even at
// corners, so that spots that seem to touch are always the same bone.
pub fn lay_bones(edit block: Block, shapes: [Shape], roll: F64) -> List<Bone> {
  var bones = List<Bone>()
  for shape in shapes {
    cells = cells_in(shape, roll)
      .filter(cell => block.at(cell) is :silt and not is_beside_bone(block, cell))
    for cell in cells { block.set(cell, :bone) }

    // Giving way can cut crumbs off a bone, which are too small to trace.
    largest = largest_piece(block, cells)
    for cell in cells {
      if not largest.has(cell) { block.set(cell, :silt) }
    }

    bones.push(Bone.of(shape.name, largest) else panic("the anatomy leaves no room for a bone"))
  }

  bones
}

// Returns none if there are no cells.
pub fn farthest_pair(cells: [Cell]) -> (Cell, Cell)? {
  claim (result is none) == cells.is_empty()
  claim if result is some((from, to)) {
    cells.has(from) and cells.has(to) and every a in cells {
      every b in cells { squared_line(a, b) <= squared_line(from, to) }
    }
  }

  first = try cells.first()
  var best = (first, first)
  for index, a in cells {
    invariant every i in 0..index {
      every j in 0..index {
        squared_line(cells[i], cells[j]) <= squared_line(best.0, best.1)
      }
    }

    spec before = squared_line(best.0, best.1)
    for done, b in cells[..index] {
      invariant cells.has(best.0) and cells.has(best.1) and before <= squared_line(best.0, best.1)
      invariant every j in 0..done {
        max(squared_line(a, cells[j]), squared_line(cells[j], a)) <= squared_line(best.0, best.1)
      }

      if a.squared_distance(b) > best.0.squared_distance(best.1) { best = (b, a) }
    }
  }

  best
}

fn cells_in(shape: Shape, roll: F64) -> List<Cell> {
  var cells = Set<Cell>()
  for bead in shape.beads {
    center = rolled(bead.center, roll)
    reach = bead.radius.round().to_int() else panic("a bead's radius isn't finite")
    for cell in Cell.nearest(center).cube(reach) {
      if (cell.position() - center).length() <= bead.radius { cells.add(cell) }
    }
  }

  cells.keys()
}

pub fn is_beside_bone(block: Block, cell: Cell) -> Bool {
  cell.cube(1).any(near => block.at(near) is :bone)
}

fn largest_piece(block: Block, cells: [Cell]) -> Set<Cell> {
  var largest = Set<Cell>()
  for cell in cells {
    if largest.has(cell) { continue }
    piece = flood(block, :bone, cell)
    if piece.size > largest.size { largest = Set.of(piece.keys()) }
  }

  largest
}
