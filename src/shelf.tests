import io
import system { FakeDisk, FakeEnv }
import ./egg { Egg }
import ./game { Game }
import ./visit { Visit }

with Env = FakeEnv { vars: Map.of_pairs([("ONE_SLICE_DIR", "digs")]) },
  Fs, Disk, FileInfo, FileControl = FakeDisk.new()

fn listed() -> List<Text> { read_rows().map(row => row.text()) }

fn put(save: Save) { folder.lock(save.egg).write_or_remove(save) }

expect Row { egg: 2, tag_count: 4, best: 14, fingerprint: 0 }.text() == "Egg 2  4 tags  best 14"
expect Row { egg: 2, tag_count: 1, best: none, fingerprint: 0 }.text() == "Egg 2  1 tag"
expect Row { egg: 2, tag_count: none, best: 0, fingerprint: 0 }.text() == "Egg 2  best 0"

test "the latest egg comes first, and eggs that tie go by number" {
  expect listed() == []
  put(Save { egg: 10, best: 0 })
  put(Save { egg: 9, best: 1 })
  put(Save { egg: 30, dig: Game.new(Egg.new(30)).dig(), played: Clock.now() })
  expect listed() == ["Egg 30  0 tags", "Egg 9  best 1", "Egg 10  best 0"]
}

test "what I play comes first, even if another save is dated far in the future" {
  put(Save { egg: 1, best: 5, played: Clock.now() + 24h * 365 * 1000 })
  for egg in [u32(2), 3] {
    var (visit, _) = Visit.begin(egg)
    visit.save(:opened(0), Clock.now())
  }

  expect listed() == ["Egg 3  best 0", "Egg 2  best 0", "Egg 1  best 5"]
}

test "damaged saves, unreadable ones and other files are left out" {
  for egg in [u32(2), 3] { put(Save { egg, best: 4 }) }
  for name in ["egg-02.save", "egg-+2.save", "egg-4.save", "egg-4294967298.save", "notes"] {
    io.copy_file("digs/egg-2.save", "digs/{name}")
  }

  io.save("digs/egg-5.save", Save { egg: 5 }.encode())
  io.make_folders("digs/egg-6.save")
  Fs.denied = ["digs/egg-3.save"]
  expect listed() == ["Egg 2  best 4"]
}

test "a random egg has a short number" {
  numbers = List.filled_by(50, _ => random_egg(Set()))
  expect numbers.all(number => number < 100_000) and Set.of(numbers).size > 1
}

test "there's a random egg even if every short number is taken" {
  set_time_limit(120s)
  expect random_egg(Set.of(List.filled_by(100_000, number => u32(number)))) >= 100_000
}
