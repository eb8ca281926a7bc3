import io
import system { FakeDisk, FakeEnv }
import ./drawings { cell }
import ./game { Dig, Heading }
import ./save { Score }

with Env = FakeEnv { vars: Map.of_pairs([("ONE_SLICE_DIR", "digs")]) },
  Fs, Disk, FileInfo, FileControl = FakeDisk.new()

// A step from the start of egg 2.
fn dig_toward(heading: Heading) -> Dig {
  var game = Game.new(Egg.new(2))
  game.step(heading)
  game.dig()
}

fn put(dig: Dig?, best: Score?) { folder.lock(2).write_or_remove(Save { egg: 2, dig, best }) }

fn holds(dig: Dig?, best: Score?) -> Bool {
  folder.read(2) is :found(save) and save.dig == dig and save.best == best
}

fn Visit.record(edit self, change: Change) { @save(change, Clock.now()) }

test "the next visit carries on with the dig, once this one is over" {
  var (visit, start) = Visit.begin(2)
  expect start.game.probe == cell(0, 0, 0) and not start.was_damaged and visit.began_well
  visit.record(:dug(dig_toward(:left)))
  expect Visit.begin(2) fails InUse { egg: 2 }
  _ = take visit
  expect Visit.begin(2).1.game.dig() == dig_toward(:left)
}

test "a well-formed save with the probe in silt or a tag in a hollow is set aside" {
  dig = dig_toward(:left)
  put(
    each(
      Dig { ..dig, probe: cell(0, 0, 5), trail: dig.trail + [cell(0, 0, 5)] },
      Dig { ..dig, tags: Map.of_pairs([(cell(1, 0, 0), 0)]) },
    ),
    4,
  )
  contents = io.read("digs/egg-2.save")
  (_, start) = Visit.begin(2)
  expect start.was_damaged and start.game.probe == cell(0, 0, 0) and start.game.tags.is_empty()
  expect io.read("digs/egg-2.damaged-1") == contents and folder.read(2) is :nothing
}

test "a damaged save that couldn't be set aside at first isn't written over" {
  io.make_folders("digs")
  io.save("digs/egg-2.save", "garbled")
  Fs.denied = [each("digs/egg-2.lock", "digs/egg-2.damaged-1")]
  var (visit, start) = Visit.begin(2)
  expect start.was_damaged and not visit.began_well
  expect visit.record(:opened(4)) fails _
  Fs.denied = []
  visit.record(:opened(4))
  expect holds(none, 4) and io.read_text("digs/egg-2.damaged-1") == "garbled"
}

test "a best score that couldn't be read at first doesn't go down" {
  put(none, 14)
  Fs.denied = ["digs/egg-2.save"]
  var (visit, _) = Visit.begin(2)
  expect visit.record(:opened(4)) fails _
  Fs.denied = []
  visit.record(:opened(4))
  expect holds(none, 14)
}

test "a dig that couldn't be read at first isn't written over" {
  put(dig_toward(:left), none)
  Fs.denied = ["digs/egg-2.save"]
  var (visit, _) = Visit.begin(2)
  Fs.denied = []
  expect visit.record(each(Change.dug(dig_toward(:up)), Change.opened(0))) fails Conflict {}
  expect holds(dig_toward(:left), none)
}

test "a game that had no lock doesn't bring back a dig that another has opened" {
  put(dig_toward(:left), none)
  Fs.denied = ["digs/egg-2.lock"]
  var (unlocked, start) = Visit.begin(2)
  expect start.game.dig() == dig_toward(:left)

  Fs.denied = []
  var (other, _) = Visit.begin(2)
  expect unlocked.record(:dug(dig_toward(:up))) fails InUse { egg: 2 }
  other.record(:opened(4))
  _ = take other
  expect unlocked.record(:dug(dig_toward(:up))) fails Conflict {}
  expect holds(none, 4)
}

test "if the folder is removed, the next save makes it again and takes the egg back" {
  put(dig_toward(:left), 4)
  var (visit, _) = Visit.begin(2)
  io.remove_tree("digs")
  visit.record(:dug(dig_toward(:up)))
  expect holds(dig_toward(:up), 4)
  expect folder.lock(2) fails InUse { egg: 2 }
}

test "wherever a save fails, the file is whole, and the next one works" {
  (before, after) = (dig_toward(:left), dig_toward(:up))
  put(before, 4)
  var (visit, _) = Visit.begin(2)
  Fs.failing_changes = [Fs.changes_tried + each(0..6)]
  visit.record(:dug(after)) catch _ {}
  expect holds(before, 4) or holds(after, 4)
  Fs.failing_changes = []
  visit.record(:opened(0))
  expect holds(none, 4)
}

test "a save that failed after it reached the file isn't taken for a copy" {
  var (visit, _) = Visit.begin(2)
  Fs.syncs_before_failure = 1
  expect visit.record(:dug(dig_toward(:left))) fails _
  expect holds(dig_toward(:left), none)
  Fs.syncs_before_failure = none
  visit.record(:dug(dig_toward(:up)))
  expect holds(dig_toward(:up), none)
}
