// Helpers for the tests that run an egg's screens with no terminal and no disk.
import extra/term_ui as ui
import extra/tui { Frame }
import ./app { App }
import ./drawings { cell, egg_of }
import ./egg { Egg, EggNumber }
import ./game { Game }
import ./player { tag }
import ./save { Change }
import ./saves { Saves, Trouble }
import ./shelf { Row }
import ./view
import ./visit { Start }

// Every egg starts afresh. The real saves are tested in scenes/.
pub shared type FakeSaves {
  pub changes: List<Change> = [],
  pub is_broken: Bool = false,
  pub is_stopping: Bool = false,
}

pub FakeSaves is Saves {
  fn shelf(self) -> Saves.shelf { :rows([]) }
  fn discard(self, _row: Row) -> Saves.discard { :discarded }
  fn enter(self, egg: EggNumber) -> Saves.enter { :entered(Start { game: app_in_egg(egg).game }) }
  fn record(edit self, take change: Change) { @changes.push(change) }
  fn flush(self) {}

  fn wait_for_flush(self, _patience: Duration) -> Saves.wait_for_flush {
    if @is_stopping { :canceled } else { :tried }
  }

  fn trouble(self) -> Trouble? {
    if @is_broken { :unsaved_now } else { none }
  }
}

pub fn app_in_egg(egg: EggNumber) -> App { App { game: Game.new(Egg.new(egg)) } }

pub fn app_in(layers: [Str]) -> App { App { game: Game.new(egg_of(layers)) } }

// Egg 2, with A on left rib 2, B on right rib 2 and C on right thigh b.
pub fn three_bones_traced() -> App {
  var app = app_in_egg(2)
  tag(edit app.game, 0, [cell(-2, -2, 6), cell(0, 8, 8)])
  tag(edit app.game, 1, [cell(-2, 4, -5), cell(1, 12, 2)])
  tag(edit app.game, 2, [cell(2, -1, -8), cell(7, 1, -8)])
  app
}

pub fn render(edit session: ui.Session, edit app: App) -> Frame {
  session.render((edit provider) => with ui.View = edit provider { view.show(edit app) })
}

// Returns the screen once it has settled.
pub fn press(edit app: App, keys: Str, size: (Int, Int) = (80, 24)) -> Frame {
  var session = ui.Session.new(size)
  session.send_keys(keys)
  for _ in 0..2 {
    _ = render(edit session, edit app)
    session.advance(1s)
  }

  render(edit session, edit app)
}

// The comparison that opening the egg would show. The caller's own app stays unopened.
pub fn opened(take app: App) -> Text { press(edit app, "\ry").text() }
