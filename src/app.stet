// The state of the interface.
import ./egg { Egg, EggNumber }
import ./game { Game }
import ./verdict { Verdict, judge }

// How the two skeletons have been turned from upright, in degrees.
pub data Turn { around: Int = 0, over: Int = 0 }

pub type Screen = exploring | confirming_finish | confirming_quit | comparing(Verdict, Turn)

pub data App { game: Game, screen: Screen = :exploring }

pub fn App.new(number: EggNumber) -> App { App { game: Game.new(Egg.new(number)) } }

pub fn App.finish(edit self) {
  @screen = :comparing(judge(@game.egg.value, @game.tags), Turn {})
}

// The first egg comes after the last.
pub fn App.start_next_egg(edit self) { self = App.new(@game.egg.number +% 1) }
