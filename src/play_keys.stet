// The keys of play, which move, swing and tag.
import extra/term_ui as ui
import extra/tui { Key }
import ./app { App }
import ./game { Game, Heading }
import ./saves { Saves }
import ./section { Direction }

table keys_for(heading: Heading) -> [Key; 2] {
  :left  => [:left, :char('a')]
  :right => [:right, :char('d')]
  :up    => [:up, :char('w')]
  :down  => [:down, :char('s')]
}

pub table digit_for(direction: Direction) -> Char {
  :side => '1'
  :top  => '2'
  :end  => '3'
}

pub fn is_steered(heading: Heading) -> Bool { keys_for(heading).any(key => ui.is_pressed(key)) }

// Has the dig saved if a key changes it.
pub fn handle(edit app: App) {
  before = app.game.dig()
  handle_moves(edit app)
  handle_tagging(edit app.game)
  if app.game.dig() != before {
    Saves.record(:dug(app.game.dig()))
    app.notice = none
  }
}

fn handle_moves(edit app: App) {
  for heading in Heading.all {
    if is_steered(heading) { app.step(heading) }
  }

  if ui.is_pressed(:char('g')) { app.go_back(ui.elapsed()) }
  for direction in Direction.all {
    if ui.is_pressed(:char(digit_for(direction))) { app.swing_to(direction, ui.elapsed()) }
  }

  next = app.game.direction.next()
  if ui.is_pressed(:tab) { app.swing_to(next, ui.elapsed()) }
  if ui.is_pressed(:tab, mods: :shift) { app.swing_to(next.next(), ui.elapsed()) }
}

fn handle_tagging(edit game: Game) {
  if ui.is_pressed(:char(' ')) { game.toggle_tag() }
  if ui.is_pressed(:char('n')) { game.take_unused_letter() }
  if ui.is_pressed(:char('[')) { game.shift_letter(-1) }
  if ui.is_pressed(:char(']')) { game.shift_letter(1) }
}
