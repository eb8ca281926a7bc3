// Saves the game in the background, so that no key waits for the disk.
import cores
import tasks
import server/mailbox
import ./egg { EggNumber }
import ./folder { InUse }
import ./save { Change }
import ./shelf { Row }
import ./visit { Start, Visit }

// Why the player should be told "Not saved".
pub type Trouble =
  // The last write failed, or something has waited too long to be written.
  | unsaved_now
  // As this egg was entered, it couldn't be locked or read, or the last one was left with trouble.
  // No change has been saved since.
  | on_entering

// All that the interface knows of the folder. Any other answer than these means that the game is
// being stopped.
pub port Saves {
  shelf() within forever -> rows(List<Row>)

  discard(row: Row) within forever -> discarded | changed | in_use | failed

  // Leaves the current egg for this one, unless it's in use. Flush the current egg first, since
  // whatever is unsaved is dropped.
  enter(egg: EggNumber) within forever -> entered(Start) | in_use

  // Has a change to the current egg saved soon.
  record(take change: Change)

  // Has what was recorded saved at once. Even with nothing new, the file is checked, and written
  // again if it no longer has the save.
  flush()

  // Waits at most this long for the flush to work or fail.
  wait_for_flush(patience: Duration) within forever -> tried | under_way

  trouble() readonly -> Trouble?
}

pub fn read_shelf() -> List<Row> {
  :rows(rows) = Saves.shelf() else fail NoAnswer {}
  rows
}

// Keys that come in this time share a save.
const save_delay = 200ms

// The player is told of a change that's still unsaved at the first check after this long. That's
// within a second, even if a key that leaves the egg holds the screen up for a moment.
const late_after = 800ms
const check_interval = 50ms

const recorded = tasks.Notify.new()

// Wakes when a save has been tried, or `Saves.trouble` changes.
pub const status_changed = tasks.Notify.new()

// A repair only writes if the file no longer has what was saved.
type Job = save(Change) | repair

// `since` is the time of the oldest entry that this one stands for.
data Entry { job: Job, made: Moment, since: MonotonicTime }

fn Entry.new(take job: Job) -> Entry { Entry { job, made: Clock.now(), since: Clock.monotonic() } }

// Each change takes the place of all before it. Saving one repairs the file too.
fn merged(take earlier: Entry?, take later: Entry) -> Entry {
  first = earlier else return later
  if later.job is :repair { first } else { Entry { ..later, since: first.since } }
}

// What isn't saved yet.
type Backlog {
  waiting: Entry? = none,
  writing: Entry? = none,
  is_flushing: Bool = false,
  last_write_failed: Bool = false,
  oldest_is_late: Bool = false,
  // This lasts until a change has been saved.
  had_trouble_entering: Bool = false,
}

locked port Unsaved = Backlog {
  add,
  flush,
  is_empty,
  is_flushing,
  trouble,
  begin_write,
  end_write,
  check_age,
  start_over,
}

default Unsaved = Backlog {}

fn Backlog.add(edit self, take entry: Entry) {
  @waiting = merged(@waiting.take(), entry)
  recorded.wake_all()
}

fn Backlog.flush(edit self, take repair: Entry) {
  @is_flushing = true
  @add(repair)
}

fn Backlog.is_flushing(self) -> Bool { @is_flushing }

fn Backlog.is_empty(self) -> Bool { @waiting is none and @writing is none }

fn Backlog.trouble(self) -> Trouble? {
  if @last_write_failed or @oldest_is_late { return :unsaved_now }
  if @had_trouble_entering { :on_entering } else { none }
}

fn Backlog.check_age(edit self, now: MonotonicTime) {
  oldest_is_late =
    (@writing?.since else @waiting?.since) is some(since) and now - since >= late_after
  if oldest_is_late != @oldest_is_late { status_changed.wake_all() }
  @oldest_is_late = oldest_is_late
}

fn Backlog.begin_write(edit self) -> Entry? {
  if @waiting.take() is some(next) { @writing = merged(@writing.take(), next) }
  @writing
}

// A change that failed stays, to be tried again.
fn Backlog.end_write(edit self, has_worked: Bool, now: MonotonicTime) {
  if has_worked {
    if @writing?.job is some(:save(_)) { @had_trouble_entering = false }
    @writing = none
  }

  if @waiting is none { @is_flushing = false }
  @last_write_failed = not has_worked
  @check_age(now)
  status_changed.wake_all()
}

// What couldn't be saved of the last egg is dropped, but the player still has to be told.
fn Backlog.start_over(edit self, began_well: Bool) {
  self = Backlog { had_trouble_entering: @trouble() is not none or not began_well }
  status_changed.wake_all()
}

pub type Request = save | enter(EggNumber)
pub type Reply = done | entered(Start) | in_use

pub locked port Requests = mailbox.Mailbox<Request, Reply>

data Writer {}
locked port Threads = cores.Crew<Writer>

// One task has the lock and does all the writing, so an older save can't land after a newer one.
fn serve() {
  var current: Visit? = none
  mailbox.serve(Requests, request => {
    :enter(egg) = request else {
      save_backlog(edit current)
      return :done
    }

    (next, start) = Visit.begin(egg) catch InUse(_) { return :in_use }
    Unsaved.start_over(next.began_well)
    current = next
    :entered(start)
  })
}

fn save_backlog(edit current: Visit?) {
  entry = Unsaved.begin_write() else return
  var has_worked = true
  if edit current is some(stay) {
    carry_out(edit stay, entry) catch _ { has_worked = false }
  }

  Unsaved.end_write(has_worked, Clock.monotonic())
}

fn carry_out(edit stay: Visit, entry: Entry) {
  match entry.job {
    :save(change) => stay.save(change, entry.made)
    :repair => stay.repair(entry.made)
  }
}

fn autosave() {
  while recorded.wait_until(() => not Unsaved.is_empty()) {
    _ = recorded.wait_until(save_delay, () => Unsaved.is_flushing())
    _ = mailbox.call(Requests, :save) catch _ { return }
  }
}

// A disk that's slow or stuck loses changes just as one that fails does.
fn watch() {
  while recorded.wait_until(() => not Unsaved.is_empty()) and tasks.sleep(check_interval) is :woke {
    Unsaved.check_age(Clock.monotonic())
  }
}

pub data Keeper {}

pub Keeper is Saves {
  fn shelf(self) -> Saves.shelf { :rows(shelf.read_rows()) }

  fn discard(self, row: Row) -> Saves.discard {
    is_discarded = visit.discard(row) catch e {
      return if e is InUse(_) { :in_use } else { :failed }
    }

    if is_discarded { :discarded } else { :changed }
  }

  fn enter(self, egg: EggNumber) -> Saves.enter {
    match (mailbox.call(Requests, :enter(egg)) catch _ { return :canceled }) {
      :entered(start) => :entered(start)
      :in_use => :in_use
      :done => panic("that's the reply to a save")
    }
  }

  fn record(self, take change: Change) { Unsaved.add(Entry(:save(change))) }

  fn flush(self) { Unsaved.flush(Entry(:repair)) }

  fn wait_for_flush(self, patience: Duration) -> Saves.wait_for_flush {
    is_tried = status_changed.wait_until(patience, () => not Unsaved.is_flushing())
    if is_tried { :tried } else { :under_way }
  }

  fn trouble(self) -> Trouble? { Unsaved.trouble() }
}

// This outlasts a signal, so that the last changes can be saved. It ends when `Requests` is closed.
fn write_until_closed() {
  tasks.uncanceled(forever, () => tasks.cancel_when(serve, autosave))
}

// If the system refuses a thread, it's better to have keys wait than not to save.
fn start_writer() {
  if not Threads.start(Writer {}) { write_until_closed() }
}

// A Keeper only works inside this, which only main's own task can call.
//
// A slow write blocks its whole thread, so the writer has one to itself. `cores.without_blocking`
// wouldn't do, since a rename still blocks there when the program's files are limited.
pub inline fn run_beside<R: Copy + Owned, E: Copy>(play: concurrent fn() -> R fails E) -> R
    fails E {
  with Threads = cores.Crew<Writer>.new() {
    cores.with_threads(
      Threads,
      () => tasks.cancel_when(
        () => close_after(play),
        () => { _ = tasks.all(start_writer, watch) },
      ),
      _ => write_until_closed(),
    )
  }
}

fn close_after<R: Owned, E>(play: fn() -> R fails E) -> R fails E {
  outcome = play() catch e {
    Requests.close()
    fail e
  }

  Requests.close()
  outcome
}
