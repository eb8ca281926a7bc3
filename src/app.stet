// The state of the interface.
import ./egg { EggNumber }
import ./folder { InUse }
import ./game { Game, Heading }
import ./saves { Saves, read_shelf }
import ./section { Direction }
import ./shelf
import ./swing { Pose, Swing, at_rest }
import ./verdict { Verdict }
import ./way

// How the two skeletons have been turned from upright, in degrees.
pub data Turn { around: Int = 0, over: Int = 0 }

pub type Screen =
  | help
  | exploring
  | confirming_open
  | confirming_quit
  | revealing(Verdict)  // the comparison's first frame, before its keys work
  | comparing(Verdict, Turn)

// What the player has asked for, which has to wait until the save has worked or failed.
pub type Goal = compare(Verdict) | quit_or_ask | quit | interrupt | suspend | next_egg

pub type Phase =
  | playing
  | waiting(Goal)  // The screen is kept for afterwards, but takes no keys.
  | interrupted    // Ctrl-C has ended the game.

pub data App {
  game: Game,
  screen: Screen = :exploring,
  phase: Phase = :playing,
  swing: Swing? = none,
  // Why the egg started afresh, or why the next one couldn't be started.
  notice: Text? = none,
}

// Carries on with the egg's dig, if it has one.
pub fn App.enter(egg: EggNumber) -> App {
  match Saves.enter(egg) {
    :entered(start) => App {
      game: start.game,
      notice: if start.was_damaged { "Save was damaged" } else { none },
    }
    :in_use => fail InUse { egg }
    :timed_out | :canceled | :malformed => fail NoAnswer {}
  }
}

// Starts an egg that's neither on the shelf nor in use.
pub fn App.enter_random() -> App {
  var taken = Set.of(read_shelf().map(row => row.egg))
  loop {
    egg = shelf.random_egg(taken)
    return App.enter(egg) catch InUse(_) {
      taken.add(egg)
      continue
    }
  }
}

// A player with an empty shelf is new, unless it's empty because a save was damaged.
pub fn App.welcome(edit self) {
  if @notice is none and read_shelf().is_empty() { @screen = :help }
}

// The slice changes at once, and the animation only follows it, so no key has to wait.
pub fn App.swing_to(edit self, direction: Direction, now: Duration) {
  if direction == @game.direction { return }
  @swing = Swing { from: @game.direction, to: direction, started: now }
  @game.swing_to(direction)
}

// This cuts a swing short, so that the player sees the slice that the probe moves in.
pub fn App.step(edit self, heading: Heading) {
  claim every now: Duration { identical(@pose(now), at_rest(old @game.direction)) }

  @swing = none
  @game.step(heading)
}

// The screen follows this as it does a swing or a step.
pub fn App.go_back(edit self, now: Duration) {
  claim if @game.probe != old @game.probe { identical(@pose(now), at_rest(old @game.direction)) }

  (probe, from) = (@game.probe, @game.direction)
  way.go_back(edit @game)
  if @game.direction != from { @swing = Swing { from, to: @game.direction, started: now } }
  if @game.probe != probe { @swing = none }
}

pub fn App.pose(self, now: Duration) -> Pose { @swing?.pose(now) else at_rest(@game.direction) }

// The first egg comes after the last.
pub fn App.start_next_egg(edit self) {
  self = App.enter(@game.egg.number +% 1) catch e {
    if e is InUse(in_use) { @notice = "{in_use}" }
    return
  }
}
