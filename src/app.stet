// The state of the interface.
import ./egg { EggNumber }
import ./folder { InUse }
import ./game { Game, Heading }
import ./keeper { Saves, read_shelf }
import ./section { Direction }
import ./shelf
import ./swing { Pose, Swing, at_rest }
import ./verdict { Verdict, judge }
import ./way

// How the two skeletons have been turned from upright, in degrees.
pub data Turn { around: Int = 0, over: Int = 0 }

pub type Screen = help | exploring | confirming_open | confirming_quit | comparing(Verdict, Turn)

// What the player has asked for, which has to wait until the save has worked or failed.
pub type Goal = compare(Verdict) | quit_or_ask | quit | interrupt | suspend | next_egg

pub data App {
  game: Game,
  screen: Screen = :exploring,
  waiting_to: Goal? = none,
  // The comparison takes no keys until then.
  has_drawn_comparison: Bool = false,
  was_interrupted: Bool = false,
  swing: Swing? = none,
  // Why the egg started afresh, or why the next one couldn't be started.
  notice: Text? = none,
}

// Carries on with the egg's dig, if it has one.
pub fn App.enter(egg: EggNumber) -> App {
  match Saves.enter(egg) {
    :entered(start) => App {
      game: start.game,
      notice: if start.was_damaged { "Save was damaged" } else { none },
    }
    :in_use => fail InUse { egg }
    :timed_out | :canceled | :malformed => fail NoAnswer {}
  }
}

// Starts an egg that's neither on the shelf nor in use.
pub fn App.enter_random() -> App {
  var taken = Set.of(read_shelf().map(row => row.egg))
  loop {
    egg = shelf.random_egg(taken)
    return App.enter(egg) catch InUse(_) {
      taken.add(egg)
      continue
    }
  }
}

// A player with an empty shelf is new, unless it's empty because a save was damaged.
pub fn App.welcome(edit self) {
  if @notice is none and read_shelf().is_empty() { @screen = :help }
}

// The slice changes at once, and the animation only follows it, so no key has to wait.
pub fn App.swing_to(edit self, direction: Direction, now: Duration) {
  if direction == @game.direction { return }
  @swing = Swing { from: @game.direction, to: direction, started: now }
  @game.swing_to(direction)
}

// This cuts a swing short, so that the player sees the slice that the probe moves in.
pub fn App.step(edit self, heading: Heading) {
  claim every now: Duration { identical(@pose(now), at_rest(old @game.direction)) }

  @swing = none
  @game.step(heading)
}

// The screen follows this as it does a swing or a step.
pub fn App.go_back(edit self, now: Duration) {
  claim if @game.probe != old @game.probe { identical(@pose(now), at_rest(old @game.direction)) }

  (probe, from) = (@game.probe, @game.direction)
  way.go_back(edit @game)
  if @game.direction != from { @swing = Swing { from, to: @game.direction, started: now } }
  if @game.probe != probe { @swing = none }
}

pub fn App.pose(self, now: Duration) -> Pose { @swing?.pose(now) else at_rest(@game.direction) }

// The real skeleton isn't shown until the dig's end has been saved, or that has failed.
pub fn App.open_egg(edit self) {
  claim before Saves.flush() {
    last Saves.record(change) returned _ and change is :opened(_)
  }

  claim Saves.flush called and @waiting_to is some(:compare(_)) and @screen is :exploring

  verdict = judge(@game.egg.value, @game.tags)
  Saves.record(:opened(verdict.score()))
  Saves.flush()
  (@screen, @notice, @waiting_to) = (:exploring, none, :compare(verdict))
}

// Returns what was being waited for, once the save has been tried. If that's the comparison, this
// shows it.
pub fn App.end_wait(edit self, patience: Duration) -> Goal? {
  claim if result is not none
      or (old @screen is not :comparing(_, _) and @screen is :comparing(_, _)) {
    Saves.wait_for_flush returned :tried
  }

  claim if old @waiting_to is some(:compare(_)) {
    if Saves.wait_for_flush returned :tried {
      @screen is :comparing(_, _)
    } else {
      @waiting_to is some(:compare(_))
    }
  }

  if Saves.wait_for_flush(patience) is not :tried { return none }
  if @waiting_to is some(:compare(verdict)) { @screen = :comparing(verdict, Turn {}) }
  @waiting_to.take()
}

// The first egg comes after the last.
pub fn App.start_next_egg(edit self) {
  self = App.enter(@game.egg.number +% 1) catch e {
    if e is InUse(in_use) { @notice = "{in_use}" }
    return
  }
}
