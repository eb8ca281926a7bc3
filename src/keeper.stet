// Saves the game in the background, so that no key waits for the disk.
import tasks
import server/mailbox
import ./egg { EggNumber }
import ./folder { InUse }
import ./save { Change }
import ./visit { Start, Visit }

// All that the interface knows of the folder. Any other answer than these means that the game is
// being stopped.
pub port Saves {
  // Leaves the current egg for this one, unless it's in use.
  enter(egg: EggNumber) within forever -> entered(Start) | in_use

  // Has a change to the current egg saved soon.
  record(take change: Change)

  // Waits until what was recorded has been saved, or saving it has failed.
  flush() within forever -> tried
}

// Keys that come in this time share a save.
const save_delay = 200ms

const recorded = tasks.Notify.new()

data Entry { change: Change, made: Moment }

// What isn't saved yet. Each change takes the place of all before it.
type Backlog { waiting: Entry? = none, writing: Entry? = none }

shared port Unsaved = Backlog { add, is_empty, begin_write, end_write, clear }
default Unsaved = Backlog {}

fn Backlog.add(edit self, take entry: Entry) {
  @waiting = entry
  recorded.wake_all()
}

fn Backlog.is_empty(self) -> Bool { @waiting is none and @writing is none }

fn Backlog.begin_write(edit self) -> Entry? {
  if @waiting is not none { @writing = @waiting.take() }
  @writing
}

// A change that failed stays, to be tried again.
fn Backlog.end_write(edit self, has_worked: Bool) {
  if has_worked { @writing = none }
}

fn Backlog.clear(edit self) { (@waiting, @writing) = (none, none) }

pub type Request = save | enter(EggNumber)
pub type Reply = done | entered(Start) | in_use

pub shared port Requests = mailbox.Mailbox<Request, Reply>

// One task has the lock and does all the writing, so an older save can't land after a newer one.
fn serve() {
  var current: Visit? = none
  mailbox.serve(Requests, request => {
    if edit current is some(visit) { save_backlog(edit visit) }
    :enter(egg) = request else return :done
    (next, start) = Visit.begin(egg) catch InUse(_) { return :in_use }
    Unsaved.clear()
    current = next
    :entered(start)
  })
}

fn save_backlog(edit visit: Visit) {
  entry = Unsaved.begin_write() else return
  visit.save(entry.change, entry.made) catch _ { return Unsaved.end_write(false) }
  Unsaved.end_write(true)
}

fn autosave() {
  while recorded.wait_until(() => not Unsaved.is_empty()) and tasks.sleep(save_delay) is :woke {
    _ = mailbox.call(Requests, :save) catch _ { return }
  }
}

pub data Keeper {}

pub Keeper is Saves {
  fn enter(self, egg: EggNumber) -> Saves.enter {
    match (mailbox.call(Requests, :enter(egg)) catch _ { return :canceled }) {
      :entered(start) => :entered(start)
      :in_use => :in_use
      :done => panic("that's the reply to a save")
    }
  }

  fn record(self, take change: Change) { Unsaved.add(Entry { change, made: Clock.now() }) }

  fn flush(self) -> Saves.flush {
    _ = mailbox.call(Requests, :save) catch _ { return :canceled }
    :tried
  }
}

// A Keeper only works while this is running, which it does until it's canceled.
pub fn run() { _ = tasks.all(serve, autosave) }
