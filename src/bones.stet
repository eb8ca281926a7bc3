// Lays a skeleton in the block, as bones that don't touch each other.
import vectors { Vec3, vec3 }
import ./anatomy { Shape }
import ./block { Block, Cell }
import ./regions { flood }

// One unbroken bone. Its `ends` are the two of its cells that are farthest apart.
pub data Bone { name: Text, cells: Set<Cell>, ends: (Cell, Cell) }

pub fn Bone.squared_length(self) -> Int { @ends.0.squared_distance(@ends.1) }

// Turns a point around the egg's long axis.
pub fn rolled(point: Vec3<F64>, angle: F64) -> Vec3<F64> {
  (sin, cos) = (angle.sin(), angle.cos())
  vec3(point.x, point.y * cos - point.z * sin, point.y * sin + point.z * cos)
}

// Bone only replaces silt. Where two shapes meet, the later one gives way and leaves a gap, even at
// corners, so that spots that seem to touch are always the same bone.
pub fn lay_bones(edit block: Block, shapes: [Shape], roll: F64) -> List<Bone> {
  var bones = List<Bone>()
  for shape in shapes {
    cells = cells_in(shape, roll)
      .filter(cell => block.at(cell) is :silt and not is_beside_bone(block, cell))
    for cell in cells { block.set(cell, :bone) }

    // Giving way can cut crumbs off a bone, which are too small to trace.
    largest = largest_piece(block, cells)
    for cell in cells {
      if not largest.has(cell) { block.set(cell, :silt) }
    }

    if farthest_pair(largest.keys()) is some(ends) {
      bones.push(Bone { name: shape.name, cells: largest, ends })
    }
  }

  bones
}

// Returns none if there are no cells.
pub fn farthest_pair(cells: [Cell]) -> (Cell, Cell)? {
  first = try cells.first()
  var best = (first, first)
  for index, a in cells {
    for b in cells[..index] {
      if a.squared_distance(b) > best.0.squared_distance(best.1) { best = (b, a) }
    }
  }

  best
}

fn cells_in(shape: Shape, roll: F64) -> List<Cell> {
  var cells = Set<Cell>()
  for bead in shape.beads {
    center = rolled(bead.center, roll)
    reach = bead.radius.round().to_int() else panic("a bead's radius isn't finite")
    for cell in Cell.nearest(center).cube(reach) {
      if (cell.position() - center).length() <= bead.radius { cells.add(cell) }
    }
  }

  cells.keys()
}

pub fn is_beside_bone(block: Block, cell: Cell) -> Bool {
  cell.cube(1).any(near => block.at(near) is :bone)
}

fn largest_piece(block: Block, cells: [Cell]) -> Set<Cell> {
  var largest = Set<Cell>()
  for cell in cells {
    if largest.has(cell) { continue }
    piece = flood(block, :bone, cell)
    if piece.size > largest.size { largest = Set.of(piece.keys()) }
  }

  largest
}
