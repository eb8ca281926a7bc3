// A hint for a player who is lost: how far it is to bone that hasn't been tagged.
import ./block { Cell }
import ./egg { every_bone_is_in_reach }
import ./game { Game }
import ./regions { are_joined, flood, joined_alike, neighbors, share_face }

// A tag quiets all bone within this many cells, and not just its own bone. So the echo only gives
// away which spots belong together as a last resort.
const quiet_radius = 4

// The number of steps through the hollows, in any slices, until the probe touches bone that no tag
// has quieted. Once there's none in reach, it's the steps to a bone that has no tag at all.
pub fn steps_to_bone(game: Game) -> Size? {
  // It's silent only when every bone has a tag.
  claim if result is none {
    every bone in game.egg.bones {
      any cell in bone.cells { game.tags.has(cell) }
    }
  }

  hollows = flood(game.egg.fossil.block, :hollow, game.probe)
  if steps_to_touch(hollows, cell => echoes(game, cell)) is some(steps) { return steps }

  untagged = game.egg.bones.filter(bone => not bone.cells.any(cell => game.tags.has(cell)))

  // The probe can get to every hollow that the start leads to, and so to any of those bones.
  spec fossil = game.egg.fossil
  prove every hollow: Cell {
    if are_joined(fossil.block, :hollow, fossil.start, hollow) { hollows.has(hollow) }
  } by {
    joined_alike(fossil.block, :hollow, fossil.start, game.probe, hollow)
  }

  proof every_bone_is_in_reach(game.egg.value)
  prove if untagged.first() is some(bone) {
    any cell in bone.cells { game.egg.value.is_in_reach(cell) }
  }

  steps_to_touch(hollows, cell => untagged.any(bone => bone.cells.has(cell)))
}

// `hollows` has the nearest first.
fn steps_to_touch(hollows: Map<Cell, Size>, is_wanted: fn(Cell) -> Bool) -> Size? {
  claim every hollow: Cell, cell: Cell {
    if hollows.has(hollow) and share_face(hollow, cell) and is_wanted(cell) { result is not none }
  }

  for hollow, steps in hollows {
    if neighbors(hollow).any(cell => is_wanted(cell)) { return steps }
  }

  none
}

fn echoes(game: Game, cell: Cell) -> Bool {
  game.material_at(cell) is :bone
    and game.tags.all((tagged, _) => tagged.squared_distance(cell) > quiet_radius * quiet_radius)
}
