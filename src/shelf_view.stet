// The screen on which the player chooses an egg.
import extra/term_ui as ui
import ./app { App }
import ./folder { InUse }
import ./palette { accent, muted }
import ./question { ask }
import ./saves { Saves, read_shelf }
import ./shelf { Row }

pub data Shelf {
  rows: List<Row>,
  selected: Size = 0,
  // The row whose dig the player is being asked about.
  discarding: Row? = none,
  notice: Text? = none,
}

// Returns the egg to play, once there is one.
pub fn show(edit shelf: Shelf) -> App? {
  ui.label("ONE SLICE OF STONE", style: accent)
  ui.label("Your shelf", style: muted)
  ui.label("")
  shelf.selected =
    ui.list("eggs", shelf.rows.size, shelf.selected, i => ui.label(shelf.rows[i].text()))
  ui.label(shelf.notice else "", style: palette.warning)
  ui.label("up/down choose  Enter play  x discard dig  n random egg  q quit", style: muted)
  handle_keys(edit shelf) catch e {
    if e is InUse(in_use) { shelf.notice = "{in_use}" }
    none
  }
}

fn handle_keys(edit shelf: Shelf) -> App? {
  if shelf.discarding is some(row) {
    is_confirmed = try ask("Discard the dig in egg {row.egg}?", "Any best score is kept.", () => {})
    shelf.discarding = none
    return if is_confirmed { discard(edit shelf, row) } else { none }
  }

  if ui.is_pressed(:char('q')) { ui.quit() }
  if ui.is_pressed(:char('n')) { return App.enter_random() }
  row = try shelf.rows.get(shelf.selected)
  if ui.is_pressed(:enter) { return App.enter(row.egg) }
  if ui.is_pressed(:char('x')) and row.tag_count is not none { shelf.discarding = row }
  none
}

// Returns a random egg if discarding the dig leaves the shelf empty.
fn discard(edit shelf: Shelf, row: Row) -> App? {
  match Saves.discard(row) {
    :discarded => (shelf.rows, shelf.notice) = (read_shelf(), none)
    :changed => {
      (shelf.rows, shelf.notice) = (read_shelf(), "Egg {row.egg} has changed")
      shelf.selected = shelf.rows.find_where(each => each.egg == row.egg) else shelf.selected
      return none
    }
    :in_use => fail InUse { egg: row.egg }
    :failed => shelf.notice = "Not saved"
    :timed_out | :canceled | :malformed => fail NoAnswer {}
  }

  if not shelf.rows.is_empty() { return none }
  var app = App.enter_random()
  app.welcome()
  app
}
