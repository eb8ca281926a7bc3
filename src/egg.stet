// Makes the fossil egg.
import random { Rng }
import ./anatomy { Species }
import ./block { Block, Cell, Material }
import ./bones { Bone, check_skeleton, is_skeleton_of }
import ./caves { Softness }
import ./fossil { Fossil }
import ./regions { are_joined, flood, joined_alike, neighbors, share_face }
import ./tags { letter_count }

// The same number always makes the same egg.
pub type EggNumber = u32

// `roll` is the angle by which the skeleton has turned from upright, around the egg's long axis.
pub type Egg {
  pub number: EggNumber,
  pub readonly fossil: Fossil,
  pub species: Species,
  pub roll: F64,
  pub readonly bones: List<Bone>,
}
  // Matches are judged from the block and the score from the list, so the two have to agree.
  claim is_skeleton_of(@fossil.block, @bones)

// Returns none unless the listed bones are exactly the fossil's.
pub fn Egg.of(
  number: EggNumber,
  take fossil: Fossil,
  species: Species,
  roll: F64,
  take listed: List<Bone>,
) -> Egg? {
  if not check_skeleton(fossil.block, listed) { return none }
  Egg { number, fossil, species, roll, bones: listed }
}

// The hollows lead from the start to somewhere that touches this very cell.
pub spec fn Egg.is_in_reach(self, cell: Cell) -> Bool {
  any hollow: Cell {
    are_joined(@fossil.block, :hollow, @fossil.start, hollow) and share_face(hollow, cell)
  }
}

// The fossil says this of the block, and here it's said of the list.
pub proof fn every_bone_is_in_reach(egg: Egg) {
  claim every bone in egg.bones {
    any cell in bone.cells { egg.is_in_reach(cell) }
  } by {
    prove egg.fossil.block.at(bone.ends.0) is :bone
    prove every cell: Cell {
      if are_joined(egg.fossil.block, :bone, cell, bone.ends.0) { bone.cells.has(cell) }
    } by {
      joined_alike(egg.fossil.block, :bone, cell, bone.ends.0, cell)
    }
  }
}

// What a perfect score takes: a letter for each bone, and a passage to both of its ends. With only
// one bone, putting one letter on everything would earn it too.
pub spec fn Egg.is_fair(self) -> Bool {
  2 <= @bones.size <= letter_count
    and every bone in @bones { @is_in_reach(bone.ends.0) and @is_in_reach(bone.ends.1) }
}

fn Egg.check_fair(self) -> Bool {
  claim result == @is_fair()

  open = flood(@fossil.block, :hollow, @fossil.start)
  2 <= @bones.size <= letter_count
    and @bones.all(bone => touches(open, bone.ends.0) and touches(open, bone.ends.1))
}

fn touches(region: Map<Cell, Size>, cell: Cell) -> Bool {
  claim result == any beside: Cell { region.has(beside) and share_face(beside, cell) }

  neighbors(cell).any(beside => region.has(beside))
}

// The inside of the shell.
pub const half_length = 26.0
pub const radius = 18.0

const shell_thickness = 1.5

pub const middle = Cell { x: 0, y: 0, z: 0 }

// Whether a cell is within `margin` of the egg's inside. The egg narrows toward negative x.
fn is_in_egg(cell: Cell, margin: F64) -> Bool {
  along = F64(cell.x) / (half_length + margin)
  girth = (radius + margin) * (1.0 + 0.08 * along)
  along * along + F64(cell.y * cell.y + cell.z * cell.z) / (girth * girth) <= 1.0
}

fn layer_at(cell: Cell) -> Material {
  if is_in_egg(cell, 0.0) {
    :silt
  } else if is_in_egg(cell, shell_thickness) {
    :shell
  } else {
    :rock
  }
}

// An egg that's filled with silt, except for a hollow where its yolk was.
fn empty_egg() -> Block {
  Block.filled_by(cell => {
    is_yolk = cell.x * cell.x + 2 * (cell.y * cell.y + cell.z * cell.z) <= 10
    if is_yolk { :hollow } else { layer_at(cell) }
  })
}

pub fn Egg.new(number: EggNumber) -> Egg {
  claim result.is_fair()

  var rng = random.new(number)
  loop {
    if attempt(number, edit rng) is some(egg) and egg.check_fair() { return egg }
  }
}

// Returns none if the bones happen to fall so that one can't be reached.
fn attempt(number: EggNumber, edit rng: Rng) -> Egg? {
  species = Species.all[rng.below(Species.all.size)]

  // The skeleton is always aslant, or one slice would show its whole spine.
  roll = F64(90 * rng.below(4) + rng.between(20, 70)).to_radians()

  var block = empty_egg()
  laid = bones.lay_bones(edit block, anatomy.skeleton(species, edit rng), roll)
  caves.erode(edit block, Softness.new(edit rng))

  // A full score takes tags near both ends of each bone.
  ends = laid.flat_map(bone => [bone.ends.0, bone.ends.1])
  caves.dig_passages(edit block, middle, ends) catch caves.Enclosed(_) { return none }
  caves.crystallize(edit block, middle)
  Egg.of(number, try Fossil.of(block, middle), species, roll, laid)
}
