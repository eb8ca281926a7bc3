// A picture of things in the egg, drawn in braille dots: two across and four down to a character.
// Its points are in cells from the middle, with x to the right, y downward and z away from the eye.
import math { tau }
import vectors { Vec3, vec2, vec3 }
import extra/tui { Color, Frame, Style }
import ./palette { darkness }

// A character has only one color, which is that of its nearest dot.
data Patch { dots: u8 = 0, color: Color = :usual, depth: F64 = F64.infinity() }

pub type Plot { columns: Size, rows: Size, dots_per_cell: F64, patches: List<Patch> }

// The bit for each dot of a braille character, by row and column.
const dot_bits: [[u8; 2]; 4] = [[0x01, 0x08], [0x02, 0x10], [0x04, 0x20], [0x40, 0x80]]
const blank_braille: u32 = 0x2800

// The largest picture that fits the frame, and reaches this many cells from its middle.
pub fn Plot.new(frame: Frame, half_width: F64, half_height: F64) -> Plot {
  Plot {
    columns: frame.columns,
    rows: frame.rows,
    dots_per_cell: min(F64(frame.columns) / half_width, F64(2 * frame.rows) / half_height),
    patches: List.filled(frame.columns * frame.rows, Patch {}),
  }
}

// The column and the row of a point's dot.
fn Plot.dot_at(self, point: Vec3<F64>) -> (Int, Int) {
  (@columns + @in_dots(point.x), 2 * @rows + @in_dots(point.y))
}

fn Plot.in_dots(self, cells: F64) -> Int {
  (cells * @dots_per_cell).round().to_int() else panic("a point isn't finite")
}

// The column and the row of a point's character.
pub fn Plot.character_at(self, point: Vec3<F64>) -> (Int, Int) {
  (x, y) = @dot_at(point)
  (x.floor_div(2), y.floor_div(4))
}

// It's at least one dot, however small its radius.
pub fn Plot.disc(edit self, center: Vec3<F64>, radius: F64, color: Color) {
  (middle_x, middle_y) = @dot_at(center)
  reach = @in_dots(radius) + 1
  for y in max(middle_y - reach, 0)..min(middle_y + reach + 1, 4 * @rows) {
    for x in max(middle_x - reach, 0)..min(middle_x + reach + 1, 2 * @columns) {
      dot = vec2(F64(x - @columns), F64(y - 2 * @rows)).scale(1.0 / @dots_per_cell)
      if (x, y) != (middle_x, middle_y) and (dot - center.xy()).length() > radius { continue }
      edit patch = @patches[y / 4 * @columns + x / 2]
      patch.dots |= dot_bits[y % 4][x % 2]
      if center.z <= patch.depth { (patch.color, patch.depth) = (color, center.z) }
    }
  }
}

pub fn Plot.line(edit self, from: Vec3<F64>, to: Vec3<F64>, radius: F64, color: Color) {
  steps = @in_dots((to - from).length()) + 1
  for step in 0..=steps { @disc(from.mix(to, F64(step) / F64(steps)), radius, color) }
}

// A dotted ellipse around the middle, behind everything else.
pub fn Plot.outline(edit self, half_width: F64, half_height: F64, color: Color) {
  count = @in_dots(half_width + half_height) + 1
  for step in 0..count {
    angle = tau * F64(step) / F64(count)
    @disc(vec3(half_width * angle.cos(), half_height * angle.sin(), F64.infinity()), 0.0, color)
  }
}

pub fn Plot.draw(self, edit frame: Frame) {
  for index, patch in @patches {
    style = Style { color: patch.color, background: darkness }
    frame.put(index % @columns, index / @columns, "{patch.glyph()}", style)
  }
}

fn Patch.glyph(self) -> Char {
  if @dots == 0 { return ' ' }
  Char.of(blank_braille + @dots) else panic("braille has all 256 patterns")
}

test "a line is clipped to the frame, and the nearer color wins" {
  var frame = Frame.new((3, 1))
  var plot = Plot.new(frame, 3.0, 2.0)
  plot.line(vec3(-9.0, 0.0, 0.0), vec3(9.0, 0.0, 0.0), 0.0, :red)
  plot.disc(vec3(-3.0, -2.0, 1.0), 0.0, :blue)
  plot.disc(vec3(2.0, 1.0, -1.0), 0.0, :green)
  plot.draw(edit frame)
  expect frame.runs()[0].map(run => (run.text, run.style.color)) == [("⠥⠤", :red), ("⢤", :green)]
}
