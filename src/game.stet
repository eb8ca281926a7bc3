// The exploration of one egg. This module knows nothing about the screen or the keys.
import ./block { Block, Cell, Material }
import ./egg { Egg }
import ./fossil { Fossil }
import ./regions { are_joined, joins_itself, neighbors, one_step_joins, share_face }
import ./section { Direction, Offset, Section }
import ./tags { Letter, Tags, first_unused, letter_count }

// A way to face within the slice.
pub table Heading | columns: Int | rows: Int {
  left            | -1           | 0
  right           | 1            | 0
  up              | 0            | -1
  down            | 0            | 1
}

table Heading.opposite(self) -> Heading {
  :left  => :right
  :right => :left
  :up    => :down
  :down  => :up
}

// The next cell along a heading, in one of the slices through `from`. It's inline so that the
// prover knows that a game's probe is in the grid, and so that this can't overflow.
inline fn cell_ahead(from: Cell, direction: Direction, heading: Heading) -> Cell {
  Section { center: from, direction }.cell_at(Offset { right: heading.columns, down: heading.rows })
}

pub type Game {
  pub readonly egg: Frozen<Egg>,
  pub readonly probe: Cell,
  pub readonly direction: Direction = :side,
  pub readonly heading: Heading = :right,
  // The cells that the probe has been in.
  pub readonly trail: Set<Cell>,
  pub readonly tags: Tags = Map(),
  // What the next tag will say.
  pub readonly letter: Letter = 0,
}
  // The probe is never inside stone or bone.
  claim @egg.fossil.block.at(@probe) is :hollow

  // It never leaves the passages that lead to the bones.
  claim are_joined(@egg.fossil.block, :hollow, @egg.fossil.start, @probe)

  // Tags are always on bone.
  claim every cell, _ in @tags { @egg.fossil.block.at(cell) is :bone }

  // Playing leaves only digs that `resume` accepts.
  claim could_happen(@egg.fossil, @trail.keys(), @probe, @heading, @tags)

  // Playing never changes the egg.
  claim every method { identical(@egg, old @egg) }

pub fn Game.new(take egg: Egg) -> Game {
  claim result.probe == egg.fossil.start and result.tags.is_empty()
  claim identical(result.egg.value, egg)

  start = egg.fossil.start
  Game { egg: Frozen.of(egg), probe: start, trail: Set.of([start]) }
}

// All that playing changes. Until `Game.resume` has checked one, it may hold anything.
pub data Dig {
  probe: Cell,
  direction: Direction,
  heading: Heading,
  // In the order in which the probe first came to them.
  trail: List<Cell>,
  tags: Tags,
  letter: Letter,
}

pub fn Game.dig(self) -> Dig {
  Dig {
    probe: @probe,
    direction: @direction,
    heading: @heading,
    trail: @trail.keys(),
    tags: @tags,
    letter: @letter,
  }
}

// Returns none if no run of keys could leave this dig in this egg.
pub fn Game.resume(egg: Frozen<Egg>, dig: Dig) -> Game? {
  claim (result is not none)
    == could_happen(egg.fossil, dig.trail, dig.probe, dig.heading, dig.tags)
  claim if result is some(game) { identical(game.egg, egg) and identical(game.dig(), dig) }

  block = egg.fossil.block
  trail = try walked(egg.fossil, dig.trail)
  if not trail.has(dig.probe) { return none }
  for cell, _ in dig.tags {
    if block.at(cell) is not :bone or not is_beside(trail, cell) { return none }
  }

  is_as_it_began = trail.size == 1 and dig.tags.is_empty() and dig.heading is :right
  if not is_as_it_began and not could_face(block, trail, dig.probe, dig.heading) { return none }
  Game {
    egg,
    probe: dig.probe,
    direction: dig.direction,
    heading: dig.heading,
    trail,
    tags: dig.tags,
    letter: dig.letter,
  }
}

// No dig that was really played is taken for a damaged one, and nothing of it is lost.
pub proof fn a_dig_comes_back(game: Game) {
  claim Game.resume(game.egg, game.dig()) is some(back) and identical(back.dig(), game.dig())
}

// Any direction and any letter can go with these.
spec fn could_happen(
  fossil: Fossil,
  trail: [Cell],
  probe: Cell,
  heading: Heading,
  tags: Tags,
) -> Bool {
  is_walk(fossil, trail)
    and trail.has(probe)
    and (every cell, _ in tags {
      fossil.block.at(cell) is :bone and any dot in trail { share_face(cell, dot) }
    })
    and ((trail.size == 1 and tags.is_empty() and heading is :right)
      or can_face(fossil.block, trail, probe, heading))
}

// The cells are different hollows. The first is the start, and each other is beside an earlier one.
spec fn is_walk(fossil: Fossil, cells: [Cell]) -> Bool {
  every index, cell in cells {
    fossil.block.at(cell) is :hollow
      and (every earlier in 0..index { cells[earlier] != cell })
      and if index == 0 {
        cell == fossil.start
      } else {
        any earlier in 0..index { share_face(cell, cells[earlier]) }
      }
  }
}

proof fn walk_goes_on(fossil: Fossil, cells: [Cell], from: Cell, next: Cell) {
  require is_walk(fossil, cells), cells.has(from), share_face(next, from)
  require fossil.block.at(next) is :hollow
  claim cells.has(next) or is_walk(fossil, cells + [next])
}

fn walked(fossil: Fossil, cells: [Cell]) -> Set<Cell>? {
  claim (result is not none) == is_walk(fossil, cells)
  claim if result is some(trail) {
    trail.keys() == cells
      and every cell in trail { are_joined(fossil.block, :hollow, fossil.start, cell) }
  }

  var trail = Set<Cell>()
  for index, cell in cells {
    invariant trail.keys() == cells[..index] and is_walk(fossil, cells[..index])

    if fossil.block.at(cell) is not :hollow or trail.has(cell) { return none }
    if not (if index == 0 { cell == fossil.start } else { is_beside(trail, cell) }) { return none }
    prove every dot in trail {
      if share_face(dot, cell) { are_joined(fossil.block, :hollow, fossil.start, cell) }
    } by {
      one_step_joins(fossil.block, :hollow, fossil.start, dot, cell)
    }

    proof joins_itself(fossil.block, :hollow, fossil.start)
    trail.add(cell)
  }

  trail
}

fn is_beside(trail: Set<Cell>, cell: Cell) -> Bool {
  claim result == any dot in trail { share_face(cell, dot) }

  neighbors(cell).any(near => trail.has(near))
}

// In one of the slices, the probe either came from behind or couldn't go ahead.
spec fn can_face(block: Block, trail: [Cell], probe: Cell, heading: Heading) -> Bool {
  any direction: Direction {
    block.at(moved(probe, direction, heading, 1)) is not :hollow
      or trail.has(moved(probe, direction, heading, -1))
  }
}

spec fn moved(cell: Cell, direction: Direction, heading: Heading, steps: Int) -> Cell {
  Section { center: cell, direction }.cell_at(Offset {
    right: steps * heading.columns,
    down: steps * heading.rows,
  })
}

fn could_face(block: Block, trail: Set<Cell>, probe: Cell, heading: Heading) -> Bool {
  claim result == can_face(block, trail.keys(), probe, heading)

  Direction.all.any(direction => {
    ahead = cell_ahead(probe, direction, heading)
    behind = cell_ahead(probe, direction, heading.opposite())
    block.at(ahead) is not :hollow or trail.has(behind)
  })
}

pub fn Game.material_at(self, cell: Cell) -> Material { @egg.fossil.block.at(cell) }

// The slice that the player sees, which always passes through the probe.
pub fn Game.section(self) -> Section { Section { center: @probe, direction: @direction } }

// The cell that the probe would face, if it had this slice and this heading.
pub fn Game.cell_facing(self, direction: Direction, heading: Heading) -> Cell {
  cell_ahead(@probe, direction, heading)
}

fn Game.cell_toward(self, heading: Heading) -> Cell { @cell_facing(@direction, heading) }

// One of the three slices leads across any face of the probe's cell. So the probe can follow every
// passage, and face every cell of bone that a passage touches.
pub proof fn every_face_can_be_faced(game: Game, cell: Cell) {
  require share_face(game.probe, cell)
  claim any direction: Direction, heading: Heading {
    Game { ..game, direction }.cell_toward(heading) == cell
  }
}

// Turns the probe, and moves it a cell if the way is open.
pub fn Game.step(edit self, heading: Heading) {
  spec ahead = (old self).cell_toward(heading)
  claim @probe == if (old self).material_at(ahead) is :hollow { ahead } else { old @probe }
  claim @probe == old @probe or share_face(old @probe, @probe)
  claim (old self).section().contains(@probe) and @direction == old @direction
  claim identical(@tags, old @tags) and @letter == old @letter and @heading == heading
  claim if (old @trail).has(@probe) { @trail.keys() == (old @trail).keys() }

  next = @cell_toward(heading)
  is_open = @material_at(next) is :hollow
  @heading = heading
  if is_open {
    proof one_step_joins(@egg.fossil.block, :hollow, @egg.fossil.start, @probe, next)
    proof walk_goes_on(@egg.fossil, @trail.keys(), @probe, next)
    @probe = next
    @trail.add(next)
  }
}

pub fn Game.swing_to(edit self, direction: Direction) {
  claim identical(self, Game { ..old self, direction })

  @direction = direction
}

// When several headings would do, the probe takes the first of these.
pub fn Game.preferred_headings(self) -> [Heading; 5] { [@heading, :left, :right, :up, :down] }

// The way to the bone that the probe faces, or else to another that it touches in this slice.
fn Game.heading_to_bone(self) -> Heading? {
  for heading in @preferred_headings() {
    if @material_at(@cell_toward(heading)) is :bone { return heading }
  }

  none
}

spec fn Game.touches_bone(self, cell: Cell) -> Bool {
  @material_at(cell) is :bone and share_face(@probe, cell) and @section().contains(cell)
}

// The cell that a tag would go on.
pub fn Game.target(self) -> Cell? {
  claim if result is some(cell) { @touches_bone(cell) }
  claim every cell: Cell {
    if @touches_bone(cell) { result is not none }
  }

  claim if @material_at(@cell_toward(@heading)) is :bone { result == @cell_toward(@heading) }

  @cell_toward(try @heading_to_bone())
}

// Puts the current letter on the target, or takes it off if it's there already.
pub fn Game.toggle_tag(edit self) {
  spec target = (old self).target()
  claim if target is some(cell) {
    @tags.get(cell) == if (old @tags).get(cell) == @letter { none } else { some(@letter) }
  }

  claim every other: Cell {
    if target != other { @tags.get(other) == (old @tags).get(other) }
  }

  claim @probe == old @probe and @direction == old @direction and @letter == old @letter

  @heading = @heading_to_bone() else return
  cell = @cell_toward(@heading)
  if @tags.get(cell) == @letter {
    @tags.retain((tagged, _) => tagged != cell)
  } else {
    @tags[cell] = @letter
  }
}

// Goes around from Z to A, or from A to Z.
pub fn Game.shift_letter(edit self, places: Int) {
  claim identical(self, Game { ..old self, letter: @letter })

  @letter = (@letter + places).floor_mod(letter_count)
}

// Does nothing if every letter is in use.
pub fn Game.take_unused_letter(edit self) {
  claim identical(self, Game { ..old self, letter: first_unused(@tags) else old @letter })

  @letter = first_unused(@tags) else @letter
}
