// The thread that enters eggs and saves the backlog, so that no key waits for the disk.
import cores
import tasks
import server/mailbox
import ./backlog { Entry, Unsaved, recorded }
import ./egg { EggNumber }
import ./folder { InUse }
import ./visit { Start, Visit }

// Keys that come in this time share a save.
const save_delay = 200ms

pub type Request = save | enter(EggNumber)
pub type Reply = done | entered(Start) | in_use

pub locked port Requests = mailbox.Mailbox<Request, Reply>

data Writer {}
locked port Threads = cores.Crew<Writer>

// A Keeper only works inside this, which only main's own task can call.
//
// A slow write blocks its whole thread, so the writer has one to itself. `cores.without_blocking`
// wouldn't do, since a rename still blocks there when the program's files are limited.
pub inline fn run_beside<R: Copy + Owned, E: Copy>(play: concurrent fn() -> R fails E) -> R
    fails E {
  with Threads = cores.Crew<Writer>.new() {
    cores.with_threads(
      Threads,
      () => tasks.cancel_when(
        () => close_after(play),
        () => { _ = tasks.all(start_writer, backlog.watch) },
      ),
      _ => write_until_closed(),
    )
  }
}

fn close_after<R: Owned, E>(play: fn() -> R fails E) -> R fails E {
  outcome = play() catch e {
    Requests.close()
    fail e
  }

  Requests.close()
  outcome
}

// If the system refuses a thread, it's better to have keys wait than not to save.
fn start_writer() {
  if not Threads.start(Writer {}) { write_until_closed() }
}

// This outlasts a signal, so that the last changes can be saved. It ends when `Requests` is closed.
fn write_until_closed() {
  tasks.uncanceled(forever, () => tasks.cancel_when(serve, autosave))
}

fn autosave() {
  while recorded.wait_until(() => not Unsaved.is_empty()) {
    _ = recorded.wait_until(save_delay, () => Unsaved.is_flushing())
    _ = mailbox.call(Requests, :save) catch _ { return }
  }
}

// One task has the lock and does all the writing, so an older save can't land after a newer one.
fn serve() {
  var current: Visit? = none
  mailbox.serve(Requests, request => {
    :enter(egg) = request else {
      save_backlog(edit current)
      return :done
    }

    (next, start) = Visit.begin(egg) catch InUse(_) { return :in_use }
    Unsaved.start_over(next.began_well)
    current = next
    :entered(start)
  })
}

fn save_backlog(edit current: Visit?) {
  entry = Unsaved.begin_write() else return
  var has_worked = true
  if edit current is some(stay) {
    carry_out(edit stay, entry) catch _ { has_worked = false }
  }

  Unsaved.end_write(has_worked, Clock.monotonic())
}

fn carry_out(edit stay: Visit, entry: Entry) {
  match entry.job {
    :save(change) => stay.save(change, entry.made)
    :repair => stay.repair(entry.made)
  }
}
