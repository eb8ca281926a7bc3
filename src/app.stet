// The state of the interface.
import ./egg { Egg, EggNumber }
import ./game { Game, Heading }
import ./section { Direction }
import ./swing { Pose, Swing, at_rest }
import ./verdict { Verdict, judge }

// How the two skeletons have been turned from upright, in degrees.
pub data Turn { around: Int = 0, over: Int = 0 }

pub type Screen = help | exploring | confirming_finish | confirming_quit | comparing(Verdict, Turn)

pub data App { game: Game, screen: Screen = :exploring, swing: Swing? = none }

pub fn App.new(number: EggNumber) -> App { App { game: Game.new(Egg.new(number)) } }

// The slice changes at once, and the animation only follows it, so no key has to wait.
pub fn App.swing_to(edit self, direction: Direction, now: Duration) {
  if direction == @game.direction { return }
  @swing = Swing { from: @game.direction, to: direction, started: now }
  @game.swing_to(direction)
}

// This cuts a swing short, so that the player sees the slice that the probe moves in.
pub fn App.step(edit self, heading: Heading) {
  claim every now: Duration { identical(@pose(now), at_rest(old @game.direction)) }

  @swing = none
  @game.step(heading)
}

pub fn App.pose(self, now: Duration) -> Pose { @swing?.pose(now) else at_rest(@game.direction) }

pub fn App.finish(edit self) {
  @screen = :comparing(judge(@game.egg.value, @game.tags), Turn {})
}

// The first egg comes after the last.
pub fn App.start_next_egg(edit self) { self = App.new(@game.egg.number +% 1) }
