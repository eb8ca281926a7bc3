// The state of the interface.
import ./egg { Egg, EggNumber }
import ./game { Game }

pub data App { game: Game }

pub fn App.new(number: EggNumber) -> App { App { game: Game.new(Egg.new(number)) } }
