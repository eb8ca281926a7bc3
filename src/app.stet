// The state of the interface.
import ./block { Block }
import ./egg
import ./section { Section }

pub data App { block: Frozen<Block>, section: Section }

pub fn App.new() -> App {
  App {
    block: Frozen.of(egg.empty_egg()),
    section: Section { center: egg.middle, direction: :side },
  }
}
