// A hint for a player who is lost: how far it is to bone that hasn't been tagged.
import ./block { Cell }
import ./game { Game }
import ./regions { flood, neighbors }

// A tag quiets all bone within this many cells, and not just its own bone. Otherwise the echo would
// give away which spots belong together.
const quiet_radius = 4

// The number of steps through the hollows, in any slices, until the probe touches such bone.
pub fn steps_to_bone(game: Game) -> Size? {
  // It's silent only when every bone has a tag.
  claim if result is none {
    every bone in game.egg.bones {
      any cell in bone.cells { game.tags.has(cell) }
    }
  }

  for hollow, steps in flood(game.egg.fossil.block, :hollow, game.probe) {
    if neighbors(hollow).any(cell => echoes(game, cell)) { return steps }
  }

  none
}

fn echoes(game: Game, cell: Cell) -> Bool {
  game.material_at(cell) is :bone
    and game.tags.all((tagged, _) => tagged.squared_distance(cell) > quiet_radius * quiet_radius)
}
