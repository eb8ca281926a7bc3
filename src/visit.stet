// One game's stay in one egg, which it has to itself and keeps saved.
import ./egg { Egg, EggNumber }
import ./folder { InUse, Lock, Stored }
import ./game { Game }
import ./save { Change, Save }
import ./shelf { Row }

pub type Visit {
  egg: Frozen<Egg>,
  // The game goes on without one if the folder can't be used.
  lock: Lock?,
  // What this game last read or wrote.
  saved: Save,
  // A write that failed, and may have reached the file all the same.
  attempted: Save? = none,
  // The latest time that this game has seen on any save. Its own are later, even if the clock
  // isn't.
  latest: Moment,
  // Whether this began by locking the egg and reading its file.
  pub readonly began_well: Bool = false,
}

pub data Start { game: Game, was_damaged: Bool = false }

// Fails only if the egg is in use. Whatever else is wrong, there's a game to play.
pub fn Visit.begin(number: EggNumber) -> (Visit, Start) fails InUse {
  lock = some(folder.lock(number)) catch e {
    if e is InUse(in_use) { fail in_use }
    none
  }

  var start = Start { game: Game.new(Egg.new(number)) }
  latest = folder.read_all(save => save.played).max() else Moment.epoch()
  var visit = Visit { egg: start.game.egg, lock, saved: Save { egg: number }, latest }
  {
    match read_playable(visit.egg) {
      :nothing => {}
      :damaged => {
        start.was_damaged = true
        if visit.lock is some(held) { held.set_aside() }
      }
      :found(save) => {
        visit.saved = save
        if save.dig is some(dig) {
          start.game = Game.resume(visit.egg, dig) else panic("the dig was found playable")
        }
      }
    }

    visit.began_well = visit.lock is not none
  } catch _ {}  // The first save tries again.

  (visit, start)
}

// A save is damaged too if its dig couldn't happen in this egg.
fn read_playable(egg: Frozen<Egg>) -> Stored {
  stored = folder.read(egg.number)
  if stored is :found(save) and save.dig is some(dig) and Game.resume(egg, dig) is none {
    return :damaged
  }

  stored
}

// The file has a dig that this game hasn't seen, or no longer has the one that it carried on with.
pub data Conflict {}

// Writing `next` over `stored` loses no dig that this game hasn't seen, and lowers no best score.
spec fn Visit.may_replace(self, stored: Stored, next: Save) -> Bool {
  if stored is :found(save) {
    (save.dig == @saved.dig or save == @attempted)
      and if save.best is some(best) { next.best is some(kept) and kept >= best }
  }
}

// A lock only keeps other games out, so each write has to go by a fresh read of the file.
spec fn Visit.may_write(self, next: Save) -> Bool {
  last read_playable returned stored
    and @may_replace(stored, next)
    and if stored is :damaged { Lock.set_aside returned _ }
}

pub fn Visit.save(edit self, change: Change, now: Moment) {
  claim before Lock.write_or_remove(_, next) { (old self).may_write(next) }

  @hold_lock()
  @catch_up()
  @advance_date(now)
  @write(@saved.after(change, @latest))
}

// Writes the save again if the file no longer has all of it.
pub fn Visit.repair(edit self, now: Moment) {
  claim before Lock.write_or_remove(_, next) { (old self).may_write(next) }

  // This look takes no lock, since that could fail, or make the folder again, with nothing to save.
  // The file can still change until the lock is held, so `catch_up` reads it a second time.
  if @is_intact(read_playable(@egg)) { return }
  @hold_lock()
  @catch_up()
  @advance_date(now)
  @write(@saved)
}

// Takes the lock if this game never had it, or has lost it.
fn Visit.hold_lock(edit self) {
  if @lock is some(held) and held.is_held() { return }
  @lock = none
  @lock = folder.lock(@egg.number)
}

fn Visit.held_lock(self) -> read Lock { @lock else panic("hold_lock comes first") }

// Takes in what has happened to the file since this game last saw it, or fails if that's another
// dig.
fn Visit.catch_up(edit self) {
  match read_playable(@egg) {
    :nothing => {}
    :damaged => @held_lock().set_aside()
    :found(save) if save == @attempted => @saved = save
    :found(save) => @saved = reconciled(@saved, save) else fail Conflict {}
  }
}

fn Visit.advance_date(edit self, now: Moment) { @latest = max(now, @latest + 1us) }

fn Visit.write(edit self, take next: Save) {
  @attempted = next
  @held_lock().write_or_remove(next)
  (@saved, @attempted) = (next, none)
}

fn Visit.is_intact(self, stored: Stored) -> Bool {
  @attempted is none and match stored {
    :nothing => @saved.is_empty()
    :damaged => false
    :found(save) => reconciled(@saved, save) == save
  }
}

// What to build on when the file may have changed. Returns none if writing over it would lose a dig
// or bring back one that was opened.
fn reconciled(known: Save, found: Save) -> Save? {
  claim (result is none) == (found.dig != known.dig)
  claim if result is some(save) and found.best is some(best) {
    save.best is some(kept) and kept >= best
  }

  if found.dig != known.dig { return none }
  if known.best is some(best) { found.with_score(best) } else { found }
}

// Returns false, and leaves the file alone, if the dig has changed since this row was listed.
pub fn discard(row: Row) -> Bool {
  claim before Lock.write_or_remove(_, next) {
    last folder.read returned stored
      and stored is :found(save)
      and save.fingerprint() == row.fingerprint
      and next.best == save.best
  }

  lock = folder.lock(row.egg)
  :found(save) = folder.read(row.egg) else return false
  if save.fingerprint() != row.fingerprint { return false }
  lock.write_or_remove(save.after(:discarded, save.played))
  true
}
