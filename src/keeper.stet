// Saves the game in the background, so that no key waits for the disk.
import tasks
import server/mailbox
import ./egg { EggNumber }
import ./folder { InUse }
import ./save { Change }
import ./shelf { Row }
import ./visit { Start, Visit }

// All that the interface knows of the folder. Any other answer than these means that the game is
// being stopped.
pub port Saves {
  shelf() within forever -> rows(List<Row>)

  discard(egg: EggNumber) within forever -> discarded | in_use | failed

  // Leaves the current egg for this one, unless it's in use.
  enter(egg: EggNumber) within forever -> entered(Start) | in_use

  // Has a change to the current egg saved soon.
  record(take change: Change)

  // Waits until what was recorded has been saved, or saving it has failed.
  flush() within forever -> tried

  // Whether the player should be told "Not saved".
  is_failing() readonly -> Bool
}

pub fn read_shelf() -> List<Row> {
  :rows(rows) = Saves.shelf() else fail NoAnswer {}
  rows
}

// Keys that come in this time share a save.
const save_delay = 200ms

// The player is told of a change that's still unsaved at the first check after this long, which is
// within a second.
const overdue_after = 850ms
const check_interval = 100ms

const recorded = tasks.Notify.new()

// Wakes when `Saves.is_failing` changes.
pub const status_changed = tasks.Notify.new()

// `since` is the time of the oldest unsaved change that this one stands for.
data Entry { change: Change, made: Moment, since: MonotonicTime }

// What isn't saved yet. Each change takes the place of all before it.
type Backlog { waiting: Entry? = none, writing: Entry? = none, has_failed: Bool = false }

shared port Unsaved = Backlog {
  add,
  is_empty,
  is_failing,
  begin_write,
  end_write,
  check_age,
  set_failing,
  clear,
}

default Unsaved = Backlog {}

fn Backlog.add(edit self, take entry: Entry) {
  @waiting = Entry { ..entry, since: @waiting?.since else entry.since }
  recorded.wake_all()
}

fn Backlog.is_empty(self) -> Bool { @waiting is none and @writing is none }

fn Backlog.is_failing(self) -> Bool { @has_failed }

fn Backlog.set_failing(edit self, has_failed: Bool) {
  if has_failed != @has_failed { status_changed.wake_all() }
  @has_failed = has_failed
}

fn Backlog.check_age(edit self, now: MonotonicTime) {
  since = @writing?.since else @waiting?.since else return
  if now - since >= overdue_after { @set_failing(true) }
}

fn Backlog.begin_write(edit self) -> Entry? {
  if @waiting is not none { @writing = @waiting.take() }
  @writing
}

// A change that failed stays, to be tried again.
fn Backlog.end_write(edit self, has_worked: Bool) {
  if has_worked { @writing = none }
  @set_failing(not has_worked)
}

fn Backlog.clear(edit self) { (@waiting, @writing) = (none, none) }

pub type Request = save | enter(EggNumber)
pub type Reply = done | entered(Start) | in_use

pub shared port Requests = mailbox.Mailbox<Request, Reply>

// One task has the lock and does all the writing, so an older save can't land after a newer one.
fn serve() {
  var current: Visit? = none
  mailbox.serve(Requests, request => {
    if edit current is some(stay) { save_backlog(edit stay) }
    :enter(egg) = request else return :done
    (next, start) = Visit.begin(egg) catch InUse(_) { return :in_use }
    Unsaved.clear()
    if not next.is_in_step { Unsaved.set_failing(true) }
    current = next
    :entered(start)
  })
}

fn save_backlog(edit current: Visit) {
  entry = Unsaved.begin_write() else return
  current.save(entry.change, entry.made) catch _ { return Unsaved.end_write(false) }
  Unsaved.end_write(true)
}

fn autosave() {
  while recorded.wait_until(() => not Unsaved.is_empty()) and tasks.sleep(save_delay) is :woke {
    _ = mailbox.call(Requests, :save) catch _ { return }
  }
}

// A disk that's slow or stuck loses changes just as one that fails does.
fn watch() {
  while recorded.wait_until(() => not Unsaved.is_empty()) and tasks.sleep(check_interval) is :woke {
    Unsaved.check_age(Clock.monotonic())
  }
}

pub data Keeper {}

pub Keeper is Saves {
  fn shelf(self) -> Saves.shelf { :rows(shelf.read_rows()) }

  fn discard(self, egg: EggNumber) -> Saves.discard {
    visit.discard(egg) catch e {
      return if e is InUse(_) { :in_use } else { :failed }
    }

    :discarded
  }

  fn enter(self, egg: EggNumber) -> Saves.enter {
    match (mailbox.call(Requests, :enter(egg)) catch _ { return :canceled }) {
      :entered(start) => :entered(start)
      :in_use => :in_use
      :done => panic("that's the reply to a save")
    }
  }

  fn record(self, take change: Change) {
    Unsaved.add(Entry { change, made: Clock.now(), since: Clock.monotonic() })
  }

  fn flush(self) -> Saves.flush {
    _ = mailbox.call(Requests, :save) catch _ { return :canceled }
    :tried
  }

  fn is_failing(self) -> Bool { Unsaved.is_failing() }
}

// A Keeper only works while this is running, which it does until it's canceled.
pub fn run() { _ = tasks.all(serve, autosave, watch) }
