// What the screen shows, and what each key does.
import extra/term_ui as ui
import ./app { App }
import ./section { Direction }
import ./slice_view

table Shortcut | key: Char | direction: Direction {
  side         | '1'       | :side
  top          | '2'       | :top
  end          | '3'       | :end
}

// This runs again after every key or timer, so the state changes only inside a handler.
pub fn show(edit app: App) {
  ui.label("Egg {app.egg.number}  Slice: {app.section.direction.name}")
  ui.canvas((edit frame) => slice_view.draw(edit frame, app.egg.fossil.block, app.section))
  for shortcut in Shortcut.all {
    if ui.is_pressed(:char(shortcut.key), help: shortcut.name) {
      app.section.direction = shortcut.direction
    }
  }

  if ui.is_pressed(:char('q'), help: "quit") { ui.quit() }
  ui.key_help()
}
