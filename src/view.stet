// An egg's screens, and the keys that lead from one to another.
import extra/term_ui as ui
import extra/tui { Key }
import ./app { App, Turn }
import ./game { Heading }
import ./help_view
import ./palette { muted }
import ./panel_view
import ./play_keys { is_steered }
import ./question { ask }
import ./saves { Saves }
import ./slice_view
import ./verdict { Verdict }
import ./verdict_view
import ./waiting { open_egg, save_and }

const panel_columns = 26
const degrees_per_key = 10
const frame_time = 30ms

const closing_keys: [Key; 4] = [:char(' '), :enter, :escape, :char('?')]

// This runs again after every key or timer, so the state changes only inside a handler.
pub fn show(edit app: App) {
  animate(edit app)
  match app.screen {
    :help | :exploring | :confirming_open | :confirming_quit => exploration(app)
    :revealing(verdict) => comparison(app, verdict, Turn {})
    :comparing(verdict, turn) => comparison(app, verdict, turn)
  }

  if app.phase is :waiting(_) { return waiting.show(edit app) }
  ui.label(key_hints(app), style: muted)
  handle_stopping(edit app)
  match app.screen {
    :help => help(edit app)
    :exploring => handle_exploring(edit app)
    :confirming_open => {
      if confirm(edit app, "Open the egg?", "This ends the search, and shows the real skeleton.") {
        open_egg(edit app)
      }
    }
    :confirming_quit => if confirm(edit app, "Quit?", "Your tags will be lost.") {
      save_and(edit app, :quit)
    }
    // Keys that were already in line when the wait ended come before the next frame, and this timer
    // comes after it.
    :revealing(verdict) => if ui.after("drawn", 1ms) { app.screen = :comparing(verdict, Turn {}) }
    :comparing(_, _) => handle_comparing(edit app)
  }
}

// These save first. A dialog hides the keys outside it, so each one calls this too.
// `ui.intercept_keys` would need only one call, but it slows every other key down by a third.
fn handle_stopping(edit app: App) {
  if ui.is_pressed(:char('c'), mods: :ctrl) { save_and(edit app, :interrupt) }
  if ui.is_pressed(:char('z'), mods: :ctrl) { save_and(edit app, :suspend) }
}

fn key_hints(app: App) -> Str {
  if app.screen is :revealing(_) | :comparing(_, _) {
    return "arrows turn the skeletons  n next egg  q quit"
  }

  "arrows move  Tab swing  Space tag  n new letter  Enter finish  ? help  q quit"
}

fn exploration(app: App) {
  ui.row(height: :fill, () => {
    ui.canvas((edit frame) => slice_view.draw(edit frame, app.game, app.pose(ui.elapsed())))
    ui.column(width: :fixed(panel_columns), padding: (1, 0), () => {
      panel_view.show(app.game, warnings(app))
    })
  })
}

fn handle_exploring(edit app: App) {
  play_keys.handle(edit app)
  if ui.is_pressed(:enter) { app.screen = :confirming_open }
  if ui.is_pressed(:char('?')) { app.screen = :help }
  handle_quit(edit app)
}

fn handle_quit(edit app: App) {
  if ui.is_pressed(:char('q')) { save_and(edit app, :quit_or_ask) }
}

fn warnings(app: App) -> List<Text> {
  var lines = List<Text>()
  if Saves.trouble() is not none { lines.push("Not saved") }
  if app.notice is some(notice) { lines.push(notice) }
  lines
}

fn help(edit app: App) {
  ui.dialog("help", "One Slice of Stone", width: :fixed(78), gap: 1, () => {
    help_view.show(Saves.trouble() == :unsaved_now)
    if closing_keys.any(key => ui.is_pressed(key)) { app.screen = :exploring }
    handle_quit(edit app)
    handle_stopping(edit app)
  })
}

// Returns true when the player says yes.
fn confirm(edit app: App, question: Str, consequence: Str) -> Bool {
  answer = ask(question, consequence, () => handle_stopping(edit app))
  if answer == false { app.screen = :exploring }
  answer == true
}

fn comparison(app: App, verdict: Verdict, turn: Turn) {
  verdict_view.show(app.game, verdict, turn)
  for warning in warnings(app) { ui.label(warning, style: palette.warning) }
}

fn handle_comparing(edit app: App) {
  if edit app.screen is :comparing(_, turn) {
    for heading in Heading.all {
      if is_steered(heading) {
        turn.around = (turn.around - degrees_per_key * heading.columns).floor_mod(360)
        turn.over = (turn.over + degrees_per_key * heading.rows).floor_mod(360)
      }
    }
  }

  if ui.is_pressed(:char('n')) { save_and(edit app, :next_egg) }
  if ui.is_pressed(:char('q')) { save_and(edit app, :quit) }
}

// The timer makes the view run again, and only while the slice is swinging.
fn animate(edit app: App) {
  if app.swing is some(swing) and ui.every("swing", frame_time) and swing.is_over(ui.elapsed()) {
    app.swing = none
  }
}
