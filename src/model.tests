// A plain model of exploring, written from README.md and NOTES.md. It asks the game nothing.
import ./block { Block, Cell, Material }
import ./keys

// Each key of the exploration, with what a terminal sends for it.
pub table Press | bytes: Str {
  left          | keys.left
  right         | keys.right
  up            | keys.up
  down          | keys.down
  a             | "a"
  d             | "d"
  w             | "w"
  s             | "s"
  tab           | "\t"
  shift_tab     | keys.shift_tab
  one           | "1"
  two           | "2"
  three         | "3"
  space         | " "
  n             | "n"
  back          | "["
  forward       | "]"
  g             | "g"
}

const alphabet = "ABCDEFGHIJKLMNOPQRSTUVWXYZ"

pub data Model {
  block: Block,
  start: Cell,
  probe: Cell,
  trail: Set<Cell>,
  // As on the keys, from 1 to 3.
  view: Int = 1,
  // Across and down.
  facing: (Int, Int) = (1, 0),
  letter: u8 = 'A',
  tags: Map<Cell, u8> = Map(),
}

pub fn Model.new(take block: Block, start: Cell) -> Model {
  Model { block, start, probe: start, trail: Set.of([start]) }
}

pub fn Model.press(edit self, key: Press) {
  match key {
    :left | :a => @steer((-1, 0))
    :right | :d => @steer((1, 0))
    :up | :w => @steer((0, -1))
    :down | :s => @steer((0, 1))
    :tab => @view = if @view == 3 { 1 } else { @view + 1 }
    :shift_tab => @view = if @view == 1 { 3 } else { @view - 1 }
    :one => @view = 1
    :two => @view = 2
    :three => @view = 3
    :space => @tag()
    :n => @letter = alphabet.bytes.first_where(each => not @tags.values().has(each)) else @letter
    :back => @letter = if @letter == 'A' { 'Z' } else { @letter - 1 }
    :forward => @letter = if @letter == 'Z' { 'A' } else { @letter + 1 }
    :g => @go_back()
  }
}

fn Model.cell_at(self, offset: (Int, Int)) -> Cell {
  (across, down) = offset
  Cell { x, y, z } = @probe
  match @view {
    1 => Cell { x: x + across, y: y + down, z }
    2 => Cell { x: x + across, y, z: z + down }
    else => Cell { x, y: y + down, z: z + across }
  }
}

fn Model.steer(edit self, way: (Int, Int)) {
  @facing = way
  if @block.at(@cell_at(way)) is :hollow { @probe = @cell_at(way) }
  @trail.add(@probe)
}

fn Model.tag(edit self) {
  ways = [@facing, (-1, 0), (1, 0), (0, -1), (0, 1)]
  @facing = ways.first_where(way => @block.at(@cell_at(way)) is :bone) else return
  cell = @cell_at(@facing)
  if @tags.swap_remove(cell) != @letter { @tags[cell] = @letter }
}

fn Model.go_back(edit self) {
  (left, view) = (@steps_left(@probe), @view)
  for _ in 0..3 {
    for way in [@facing, (-1, 0), (1, 0), (0, -1), (0, 1)] {
      next = @cell_at(way)
      if left == 0 and @tags.get(next) == @letter {
        @facing = way
        return
      }

      if @trail.has(next) and @steps_left(next) < left {
        if @view == view { (@probe, @facing) = (next, way) }
        return
      }
    }

    @press(:tab)
  }
}

// The fewest steps over dots from this one to the end of the way.
fn Model.steps_left(self, from: Cell) -> Size {
  goals = @tags.keys().filter(at => @tags[at] == @letter)
  var reached: List<Cell> = [from]
  for steps in 0..@trail.size {
    if goals.is_empty() and reached.has(@start) { return steps }
    if reached.any(at => goals.any(goal => at.squared_distance(goal) == 1)) { return steps }
    reached = @trail.keys().filter(at => reached.any(each => each.squared_distance(at) <= 1))
  }

  panic("no way leads there")
}

// What the slice shows this far from the probe.
pub fn Model.glyphs_at(self, offset: (Int, Int)) -> Text {
  if offset == (0, 0) {
    return match @facing {
      (-1, 0) => "<@"
      (1, 0) => "@>"
      (0, -1) => "@^"
      else => "@v"
    }
  }

  cell = @cell_at(offset)
  if @tags.get(cell) is some(letter) { return "{Char(letter)} " }
  if @trail.has(cell) { "· " } else { legend(@block.at(cell)) }
}

pub table legend(material: Material) -> Str {
  :rock    => "░░"
  :shell   => "▓▓"
  :silt    => "▒▒"
  :hollow  => "  "
  :bone    => "██"
  :crystal => "<>"
}
