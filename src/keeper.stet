// The real provider of `Saves`. It leaves changes in the backlog, for the writer to save.
import server/mailbox
import ./backlog { Entry, Unsaved, status_changed }
import ./egg { EggNumber }
import ./folder { InUse }
import ./save { Change }
import ./saves { Saves, Trouble }
import ./shelf { Row }
import ./visit
import ./writer { Requests }

pub data Keeper {}

pub Keeper is Saves {
  fn shelf(self) -> Saves.shelf { :rows(shelf.read_rows()) }

  fn discard(self, row: Row) -> Saves.discard {
    is_discarded = visit.discard(row) catch e {
      return if e is InUse(_) { :in_use } else { :failed }
    }

    if is_discarded { :discarded } else { :changed }
  }

  fn enter(self, egg: EggNumber) -> Saves.enter {
    match (mailbox.call(Requests, :enter(egg)) catch _ { return :canceled }) {
      :entered(start) => :entered(start)
      :in_use => :in_use
      :done => panic("that's the reply to a save")
    }
  }

  fn record(self, take change: Change) { Unsaved.add(Entry(:save(change))) }

  fn flush(self) { Unsaved.flush(Entry(:repair)) }

  fn wait_for_flush(self, patience: Duration) -> Saves.wait_for_flush {
    is_tried = status_changed.wait_until(patience, () => not Unsaved.is_flushing())
    if is_tried { :tried } else { :under_way }
  }

  fn trouble(self) -> Trouble? { Unsaved.trouble() }
}
