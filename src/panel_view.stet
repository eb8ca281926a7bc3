// The panel beside the slice.
import extra/term_ui as ui
import extra/tui { Style }
import ./echo
import ./game { Game }
import ./palette { accent, muted }
import ./play_keys { digit_for }
import ./section { Direction }
import ./sketch_view
import ./tags { cells_with, letter_char }

const sketch_rows = 10

pub fn show(game: Game, warnings: [Text]) {
  ui.label("ONE SLICE OF STONE", style: accent)
  ui.label("Egg {game.egg.number}", style: muted)
  for warning in warnings { ui.label(warning, style: palette.warning) }
  if warnings.is_empty() { ui.label("") }
  ui.row(
    () => for direction in Direction.all {
      style = Style { reverse: direction == game.direction, dim: direction != game.direction }
      ui.label(" {digit_for(direction)} {direction.name} ", style: style)
    }
  )
  ui.label("across {game.direction.across.name}, down {game.direction.down.name}", style: muted)
  ui.label("x {game.probe.x}  y {game.probe.y}  z {game.probe.z}")
  ui.label(echo_text(game))
  ui.label("")
  ui.row(gap: 1, () => {
    ui.label("Letter")
    ui.label(" {letter_char(game.letter)} ", style: palette.tag_style(game.letter))
    ui.label(cells_with(game.tags, game.letter).size.with_noun("tag", "tags"))
  })

  ui.label(tagging_hint(game), style: accent)
  ui.label("")
  ui.label("Your skeleton", style: muted)
  ui.canvas(height: :at_most(sketch_rows), (edit frame) => sketch_view.draw(edit frame, game))
}

fn echo_text(game: Game) -> Text {
  match echo.steps_to_bone(game) {
    none => "Echo: silent"
    some(0) => "Echo: bone is touching"
    some(steps) => "Echo: bone in {steps.with_noun("step", "steps")}"
  }
}

// What Space would do.
fn tagging_hint(game: Game) -> Text {
  target = game.target() else return ""
  match game.tags.get(target) {
    none => "Space tags this bone"
    some(letter) if letter == game.letter => "Space removes this tag"
    some(letter) => "Space turns {letter_char(letter)} into {letter_char(game.letter)}"
  }
}
