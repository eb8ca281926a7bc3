// The exploration of one egg. This module knows nothing about the screen or the keys.
import ./block { Cell, Material }
import ./egg { Egg }
import ./regions { share_face }
import ./section { Direction, Offset, Section }

// A way to face within the slice.
pub table Heading | columns: Int | rows: Int {
  left            | -1           | 0
  right           | 1            | 0
  up              | 0            | -1
  down            | 0            | 1
}

pub type Game {
  pub readonly egg: Frozen<Egg>,
  pub readonly probe: Cell,
  pub readonly direction: Direction = :side,
  pub readonly heading: Heading = :right,
  // The cells that the probe has been in.
  pub readonly trail: Set<Cell>,
}
  // The probe is never inside stone or bone.
  claim @egg.fossil.block.at(@probe) is :hollow

pub fn Game.new(take egg: Egg) -> Game {
  claim result.probe == egg.fossil.start

  start = egg.fossil.start
  Game { egg: Frozen.of(egg), probe: start, trail: Set.of([start]) }
}

pub fn Game.material_at(self, cell: Cell) -> Material { @egg.fossil.block.at(cell) }

// The slice that the player sees, which always passes through the probe.
pub fn Game.section(self) -> Section { Section { center: @probe, direction: @direction } }

fn Game.cell_toward(self, heading: Heading) -> Cell {
  @section().cell_at(Offset { right: heading.columns, down: heading.rows })
}

// Turns the probe, and moves it a cell if the way is open.
pub fn Game.step(edit self, heading: Heading) {
  spec ahead = (old self).cell_toward(heading)
  claim @probe == if (old self).material_at(ahead) is :hollow { ahead } else { old @probe }
  claim @probe == old @probe or share_face(old @probe, @probe)
  claim (old self).section().contains(@probe) and @direction == old @direction

  @heading = heading
  next = @cell_toward(heading)
  if @material_at(next) is :hollow {
    @probe = next
    @trail.add(next)
  }
}

pub fn Game.swing_to(edit self, direction: Direction) {
  claim identical(self, Game { ..old self, direction })

  @direction = direction
}
