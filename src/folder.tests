import system { FakeDisk, FakeEnv }

with Env = FakeEnv { vars: Map.of_pairs([("HOME", "/home/ann")]) },
  Fs, Disk, FileInfo, FileControl = FakeDisk.new()

const saved_at = "/home/ann/.one-slice/egg-2.save"

test "a save goes in ONE_SLICE_DIR or else the home folder, and the folder is made" {
  is_named = each(true, false)
  if is_named { Env.vars["ONE_SLICE_DIR"] = "my/digs" }
  expect read(2) is :nothing
  lock(2).write_or_remove(Save { egg: 2, best: 4 })
  expect read(2) == :found(Save { egg: 2, best: 4 }) and read(3) is :nothing
  expect Fs.files.has(if is_named { "my/digs/egg-2.save" } else { saved_at })
}

test "an egg has one lock at a time, and other eggs have their own" {
  held = lock(2)
  expect lock(2) fails InUse { egg: 2 }
  expect lock(3).is_held() and held.is_held()
  _ = take held
  expect lock(2).is_held()
}

test "a lock is lost with its folder" {
  held = lock(2)
  io.remove_tree(location())
  expect not held.is_held()
  expect lock(2).is_held() and not held.is_held()
}

test "each damaged save is kept under a name of its own" {
  held = lock(2)
  for contents in ["first", ""] {
    io.save(save_path(2), contents)
    expect read(2) is :damaged
    held.set_aside()
  }

  io.make_folders(save_path(2))
  expect read(2) is :damaged
  held.set_aside()
  expect read(2) is :nothing
  expect io.read_text("{location()}/egg-2.damaged-1") == "first"
  expect io.read_text("{location()}/egg-2.damaged-2") == ""
}

test "a save that can't be read isn't taken for a missing or a damaged one" {
  lock(2).write_or_remove(Save { egg: 2, best: 4 })
  Fs.denied = [saved_at]
  expect read(2) fails io.Error { reason: :denied, .. }
}
