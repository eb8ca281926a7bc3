// The folder of saves. Egg 2 has egg-2.save, and egg-2.lock for the game that's in it.
import io
import settings
import ./block { cell_count }
import ./egg { EggNumber }
import ./save { Save }

fn location() -> Path {
  settings.path("ONE_SLICE_DIR")
    else settings.path("HOME/.one-slice")
    else fail settings.invalid("HOME", "it isn't set")
}

fn save_name(egg: EggNumber) -> Text { "egg-{egg}.save" }
fn save_path(egg: EggNumber) -> Path { "{location()}/{save_name(egg)}" }
fn lock_path(egg: EggNumber) -> Path { "{location()}/egg-{egg}.lock" }

// A real save is far smaller, even with a dot or a tag on every cell.
const max_save_bytes = 64 * cell_count

pub type Stored = nothing | damaged | found(Save)

// Fails if the file can't be read, which doesn't show that it's damaged.
pub fn read(egg: EggNumber) -> Stored {
  contents = io.read(save_path(egg), max_save_bytes) catch io.Error(e) {
    if e.reason is :missing { return :nothing }
    if e.reason is :too_large | :is_folder | :not_file { return :damaged }
    fail e
  }

  :found(Save.decode(egg, contents) else return :damaged)
}

// Sums up each save that can be read, whatever is wrong with any others. Only one dig is in memory
// at a time.
pub fn read_all<T: Owned>(summary: fn(Save) -> T) -> List<T> {
  names = io.list_names(location()) catch _ { return [] }
  names.filter_map(name => {
    number = try (try (try name.strip_prefix("egg-")).strip_suffix(".save")).to_int()
    egg = try EggNumber.of(number)
    if name != save_name(egg) { return none }  // It's a stray, such as egg-02.save.
    :found(save) = (read(egg) catch _ { return none }) else return none
    summary(save)
  })
}

pub data InUse { egg: EggNumber }

pub InUse is Shown {
  fn text(self) -> LogLine { "Egg {@egg} is in use" }
}

// Only this can change an egg's save. The system releases it when the game ends, however it does.
pub type Lock { egg: EggNumber, file: io.File }

// A game that was stopped just now may need this long to let go of its egg.
const lock_wait = 200ms

pub fn lock(egg: EggNumber) -> Lock {
  file = io.open_to_write(lock_path(egg), durable: false) catch io.Error { reason: :missing, .. } {
    io.make_folders(location())
    io.open_to_write(lock_path(egg), durable: false)
  }

  file.lock(lock_wait) catch io.Error { reason: :busy, .. } { fail InUse { egg } }
  Lock { egg, file }
}

// A lock keeps nobody out once its file has been removed, as it is if the folder is.
pub fn Lock.is_held(self) -> Bool {
  io.stat(lock_path(@egg)) is some(named) and named.is_same_file(@file.stat())
}

// An empty save has no file, so that's removed. If this fails or the game is killed, no file is
// left half written.
pub fn Lock.write_or_remove(self, save: Save) {
  require save.egg == @egg

  if save.is_empty() { io.remove(save_path(@egg)) } else { io.save(save_path(@egg), save.encode()) }
}

// Gives the save the first free name of egg-2.damaged-1, egg-2.damaged-2 and so on.
pub fn Lock.set_aside(self) {
  var count = 0
  loop {
    count += 1
    io.rename_new(
      save_path(@egg),
      "{location()}/egg-{@egg}.damaged-{count}",
    ) catch io.Error { reason: :exists, .. } {
      continue
    }

    return
  }
}
