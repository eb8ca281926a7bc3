// The state of the interface.
import ./egg { Egg, EggNumber }
import ./section { Section }

pub data App { egg: Frozen<Egg>, section: Section }

pub fn App.new(number: EggNumber) -> App {
  egg = Egg.new(number)
  App { section: Section { center: egg.fossil.start, direction: :side }, egg: Frozen.of(egg) }
}
