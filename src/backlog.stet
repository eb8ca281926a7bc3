// What isn't saved yet. The screen's thread adds to it, and the writer's takes from it.
import tasks
import ./save { Change }
import ./saves { Trouble }

// The player is told of a change that's still unsaved at the first check after this long. That's
// within a second, even if a key that leaves the egg holds the screen up for a moment.
const late_after = 800ms
const check_interval = 50ms

// Wakes when an entry is added.
pub const recorded = tasks.Notify.new()

// Wakes when a save has been tried, or `Saves.trouble` changes.
pub const status_changed = tasks.Notify.new()

// A repair only writes if the file no longer has what was saved.
pub type Job = save(Change) | repair

// `since` is the time of the oldest entry that this one stands for.
pub data Entry { job: Job, made: Moment, since: MonotonicTime }

pub fn Entry.new(take job: Job) -> Entry {
  Entry { job, made: Clock.now(), since: Clock.monotonic() }
}

// Each change takes the place of all before it. Saving one repairs the file too.
fn merged(take earlier: Entry?, take later: Entry) -> Entry {
  first = earlier else return later
  if later.job is :repair { first } else { Entry { ..later, since: first.since } }
}

type Backlog {
  waiting: Entry? = none,
  writing: Entry? = none,
  is_flushing: Bool = false,
  last_write_failed: Bool = false,
  oldest_is_late: Bool = false,
  // This lasts until a change has been saved.
  had_trouble_entering: Bool = false,
}

pub locked port Unsaved = Backlog {
  add,
  flush,
  is_empty,
  is_flushing,
  trouble,
  begin_write,
  end_write,
  check_age,
  start_over,
}

default Unsaved = Backlog {}

fn Backlog.add(edit self, take entry: Entry) {
  @waiting = merged(@waiting.take(), entry)
  recorded.wake_all()
}

fn Backlog.flush(edit self, take repair: Entry) {
  @is_flushing = true
  @add(repair)
}

fn Backlog.is_flushing(self) -> Bool { @is_flushing }

fn Backlog.is_empty(self) -> Bool { @waiting is none and @writing is none }

fn Backlog.trouble(self) -> Trouble? {
  if @last_write_failed or @oldest_is_late { return :unsaved_now }
  if @had_trouble_entering { :on_entering } else { none }
}

fn Backlog.check_age(edit self, now: MonotonicTime) {
  oldest_is_late =
    (@writing?.since else @waiting?.since) is some(since) and now - since >= late_after
  if oldest_is_late != @oldest_is_late { status_changed.wake_all() }
  @oldest_is_late = oldest_is_late
}

fn Backlog.begin_write(edit self) -> Entry? {
  if @waiting.take() is some(next) { @writing = merged(@writing.take(), next) }
  @writing
}

// A change that failed stays, to be tried again.
fn Backlog.end_write(edit self, has_worked: Bool, now: MonotonicTime) {
  if has_worked {
    if @writing?.job is some(:save(_)) { @had_trouble_entering = false }
    @writing = none
  }

  if @waiting is none { @is_flushing = false }
  @last_write_failed = not has_worked
  @check_age(now)
  status_changed.wake_all()
}

// What couldn't be saved of the last egg is dropped, but the player still has to be told.
fn Backlog.start_over(edit self, began_well: Bool) {
  self = Backlog { had_trouble_entering: @trouble() is not none or not began_well }
  status_changed.wake_all()
}

// A disk that's slow or stuck loses changes just as one that fails does.
pub fn watch() {
  while recorded.wait_until(() => not Unsaved.is_empty()) and tasks.sleep(check_interval) is :woke {
    Unsaved.check_age(Clock.monotonic())
  }
}
