// Choosing an egg.
import ./harness { FakeSaves, app_in, app_in_egg, press }
import ./shelf { Row }

with Saves = FakeSaves {}

test "a random egg is neither on the shelf nor in use" {
  set_time_limit(120s)
  Saves.shelf.answer_next(:rows(List.filled_by(99_000, egg => Row {
    egg: u32(egg),
    tag_count: 0,
    best: none,
    fingerprint: 0,
  })))

  Saves.enter.answer_next(:in_use)
  egg = App.enter_random().game.egg.number
  expect 99_000 <= egg < 100_000 and egg != Saves.enter.calls[0].args.egg
}

test "the next egg has the next number, and starts afresh" {
  var app = app_in(["..B"])
  for keys in ["d] 2\ry", "n"] { _ = press(edit app, keys) }
  expect app.game.egg.number == 1 and app.game.egg.bones == app_in_egg(1).game.egg.bones
  expect app.game.tags.is_empty() and app.game.letter == 0 and app.game.trail.size == 1
  expect press(edit app, "\ry").text().contains("Egg 1 held a Diplodocus. Score: 0 of 100")
}
