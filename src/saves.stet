// The port through which the interface saves. keeper.stet provides it.
import ./egg { EggNumber }
import ./save { Change }
import ./shelf { Row }
import ./visit { Start }

// Why the player should be told "Not saved".
pub type Trouble =
  // The last write failed, or something has waited too long to be written.
  | unsaved_now
  // As this egg was entered, it couldn't be locked or read, or the last one was left with trouble.
  // No change has been saved since.
  | on_entering

// All that the interface knows of the folder. Any other answer than these means that the game is
// being stopped.
pub port Saves {
  shelf() within forever -> rows(List<Row>)

  discard(row: Row) within forever -> discarded | changed | in_use | failed

  // Leaves the current egg for this one, unless it's in use. Flush the current egg first, since
  // whatever is unsaved is dropped.
  enter(egg: EggNumber) within forever -> entered(Start) | in_use

  // Has a change to the current egg saved soon.
  record(take change: Change)

  // Has what was recorded saved at once. Even with nothing new, the file is checked, and written
  // again if it no longer has the save.
  flush()

  // Waits at most this long for the flush to work or fail.
  wait_for_flush(patience: Duration) within forever -> tried | under_way

  trouble() readonly -> Trouble?
}

pub fn read_shelf() -> List<Row> {
  :rows(rows) = Saves.shelf() else fail NoAnswer {}
  rows
}
