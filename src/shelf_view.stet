// The screen on which the player chooses an egg.
import extra/term_ui as ui
import ./app { App }
import ./folder { InUse }
import ./palette { accent, muted }
import ./shelf { Row }

pub data Shelf { rows: List<Row>, selected: Size = 0, notice: Text? = none }

// Returns the egg to play, once there is one.
pub fn show(edit shelf: Shelf) -> App? {
  ui.label("ONE SLICE OF STONE", style: accent)
  ui.label("Your shelf", style: muted)
  ui.label("")
  shelf.selected =
    ui.list("eggs", shelf.rows.size, shelf.selected, i => ui.label(shelf.rows[i].text()))
  ui.label(shelf.notice else "", style: palette.warning)
  ui.label("up/down choose  Enter play  n random egg  q quit", style: muted)
  if ui.is_pressed(:char('q')) { ui.quit() }
  {
    if ui.is_pressed(:char('n')) { return App.enter_random() }
    if ui.is_pressed(:enter) and shelf.rows.get(shelf.selected) is some(row) {
      return App.enter(row.egg)
    }
  } catch e {
    if e is InUse(in_use) { shelf.notice = "{in_use}" }
  }

  none
}
