// The block of stone, as a grid of cells.
import vectors { Vec3, vec3 }

// A place in the stone, measured from the middle of the egg. x runs along the egg, y downward and z
// away from someone who looks at its side.
pub data Cell { x: Int, y: Int, z: Int }

pub fn Cell.position(self) -> Vec3<F64> { vec3(F64(@x), F64(@y), F64(@z)) }

pub fn Cell.nearest(point: Vec3<F64>) -> Cell {
  Cell { x: rounded(point.x), y: rounded(point.y), z: rounded(point.z) }
}

fn rounded(coordinate: F64) -> Int {
  coordinate.round().to_int() else panic("a point isn't finite")
}

// The square of the straight line between two cells.
pub spec fn squared_line(a: Cell, b: Cell) -> Int {
  opaque

  claim result >= 0

  (a.x - b.x) * (a.x - b.x) + (a.y - b.y) * (a.y - b.y) + (a.z - b.z) * (a.z - b.z)
}

// The rules compare distances by their squares, which are exact.
pub fn Cell.squared_distance(self, other: Cell) -> Int {
  claim result == squared_line(self, other) and result == squared_line(other, self)

  (x, y, z) = (@x - other.x, @y - other.y, @z - other.z)
  x * x + y * y + z * z
}

// This cell, and those that are at most `reach` from it along each axis.
pub fn Cell.cube(self, reach: Int) -> List<Cell> {
  var cells = List<Cell>()
  for z in @z - reach..=@z + reach {
    for y in @y - reach..=@y + reach {
      for x in @x - reach..=@x + reach { cells.push(Cell { x, y, z }) }
    }
  }

  cells
}

pub type Material =
  | rock  // around the egg
  | shell
  | silt  // the stone that has filled the egg
  | hollow
  | bone
  | crystal  // a sealed hollow

// How far the grid reaches from its middle cell.
const grid_half_length = 28
const grid_half_width = 20

const length = 2 * grid_half_length + 1
const width = 2 * grid_half_width + 1
pub const cell_count = length * width * width

pub type CellIndex = Int where 0 <= it < cell_count

// Returns none for a cell outside the grid.
pub fn Cell.index(self) -> CellIndex? {
  if not (-grid_half_length <= @x <= grid_half_length) { return none }
  if not (-grid_half_width <= @y <= grid_half_width and -grid_half_width <= @z <= grid_half_width) {
    return none
  }

  ((@z + grid_half_width) * width + @y + grid_half_width) * length + @x + grid_half_length
}

pub fn Cell.from_index(index: CellIndex) -> Cell {
  claim result.index() == index

  Cell {
    x: index % length - grid_half_length,
    y: index / length % width - grid_half_width,
    z: index / length / width - grid_half_width,
  }
}

pub type Block { materials: List<Material> } where materials.size == cell_count

pub fn Block.filled_by(material_of: fn(Cell) -> Material) -> Block {
  Block { materials: List.filled_by(cell_count, index => material_of(Cell.from_index(index))) }
}

// Beyond the grid, the rock goes on forever.
pub fn Block.at(self, cell: Cell) -> Material {
  if cell.index() is some(index) { @materials[index] } else { :rock }
}

pub fn Block.set(edit self, cell: Cell, material: Material) {
  index = cell.index() else panic("the cell is outside the grid")
  @materials[index] = material
}

pub fn Block.cells_of(self, material: Material) -> List<Cell> {
  require material is not :rock  // It has no end.
  claim every cell: Cell { result.has(cell) == (@at(cell) == material) }

  var cells = List<Cell>()
  for index in 0..cell_count {
    invariant every cell: Cell {
      cells.has(cell) == (@at(cell) == material and cell.index() is some(at) and at < index)
    }

    if @materials[index] == material { cells.push(Cell.from_index(index)) }
  }

  cells
}

test "each cell keeps its own material, and the rest is rock" {
  corner = Cell { x: 28, y: -20, z: 20 }
  block = Block.filled_by(cell => if cell == corner { :bone } else { :silt })
  expect block.at(corner) is :bone and block.cells_of(:bone) == [corner]
  expect block.at(Cell { ..corner, z: 19 }) is :silt
  expect block.at(Cell { ..corner, x: 29 }) is :rock
  expect block.at(Cell { x: Int.min_value(), y: 0, z: Int.max_value() }) is :rock
}
