// What the screen shows, and what each key does.
import extra/term_ui as ui
import extra/tui { Key, Style }
import ./app { App }
import ./game { Game, Heading }
import ./palette { accent, muted }
import ./section { Direction }
import ./sketch_view
import ./slice_view
import ./tags { cells_with, letter_char }

const panel_columns = 26
const sketch_rows = 10

// This runs again after every key or timer, so the state changes only inside a handler.
pub fn show(edit app: App) {
  ui.row(height: :fill, () => {
    ui.canvas((edit frame) => slice_view.draw(edit frame, app.game))
    ui.column(width: :fixed(panel_columns), padding: (1, 0), () => panel(app.game))
  })

  ui.label("arrows move  Tab swing  Space tag  n new letter  [ ] letters  q quit", style: muted)

  handle_moves(edit app.game)
  handle_tagging(edit app.game)
  if ui.is_pressed(:char('q')) { ui.quit() }
}

table keys_for(heading: Heading) -> [Key; 2] {
  :left  => [:left, :char('a')]
  :right => [:right, :char('d')]
  :up    => [:up, :char('w')]
  :down  => [:down, :char('s')]
}

table digit_for(direction: Direction) -> Char {
  :side => '1'
  :top  => '2'
  :end  => '3'
}

fn handle_moves(edit game: Game) {
  for heading in Heading.all {
    for key in keys_for(heading) {
      if ui.is_pressed(key) { game.step(heading) }
    }
  }

  for direction in Direction.all {
    if ui.is_pressed(:char(digit_for(direction))) { game.swing_to(direction) }
  }

  if ui.is_pressed(:tab) { game.swing_to(game.direction.next()) }
  if ui.is_pressed(:tab, mods: :shift) { game.swing_to(game.direction.next().next()) }
}

fn handle_tagging(edit game: Game) {
  if ui.is_pressed(:char(' ')) { game.toggle_tag() }
  if ui.is_pressed(:char('n')) { game.take_unused_letter() }
  if ui.is_pressed(:char('[')) { game.shift_letter(-1) }
  if ui.is_pressed(:char(']')) { game.shift_letter(1) }
}

fn panel(game: Game) {
  ui.label("ONE SLICE OF STONE", style: accent)
  ui.label("Egg {game.egg.number}", style: muted)
  ui.label("")
  ui.row(
    () => for direction in Direction.all {
      style = Style { reverse: direction == game.direction, dim: direction != game.direction }
      ui.label(" {digit_for(direction)} {direction.name} ", style: style)
    }
  )
  ui.label("across {game.direction.across.name}, down {game.direction.down.name}", style: muted)
  ui.label("x {game.probe.x}  y {game.probe.y}  z {game.probe.z}")
  ui.label("")
  ui.row(gap: 1, () => {
    ui.label("Letter")
    ui.label(" {letter_char(game.letter)} ", style: palette.tag_style(game.letter))
    ui.label(cells_with(game.tags, game.letter).size.with_noun("tag", "tags"))
  })

  ui.label(tagging_hint(game), style: accent)
  ui.label("")
  ui.label("Your skeleton", style: muted)
  ui.canvas(height: :at_most(sketch_rows), (edit frame) => sketch_view.draw(edit frame, game))
}

// What Space would do.
fn tagging_hint(game: Game) -> Text {
  target = game.target() else return ""
  match game.tags.get(target) {
    none => "Space tags this bone"
    some(letter) if letter == game.letter => "Space removes this tag"
    some(letter) => "Space turns {letter_char(letter)} into {letter_char(game.letter)}"
  }
}
