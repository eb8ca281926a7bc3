import ./drawings { cell, egg_of }
import ./game { Game }
import ./player { tag }

fn sample() -> Save {
  var game = Game.new(egg_of(["...B/B###"]))
  tag(edit game, 3, [cell(3, 0), cell(0, 1)])
  Save { egg: 7, dig: game.dig(), best: 14, played: Moment.from_seconds(1_800_000_000) }
}

test "a save reads back, for its own egg only" {
  save = sample()
  expect Save.decode(7, save.encode()) == save and Save.decode(8, save.encode()) is none
  expect Save.decode(7, save.encode())?.dig?.tags.keys() == [cell(3, 0), cell(0, 1)]
}

test "a save that's cut short, runs on or has any bit changed is refused" {
  whole = sample().encode()
  expect Save.decode(7, whole + [0]) is none
  for at in 0..whole.size {
    expect Save.decode(7, whole[..at]) is none
    for bit in 0..8 {
      var garbled = copy whole
      garbled[at] = garbled[at] ^ (u8(1) << bit)
      expect Save.decode(7, garbled) is none
    }
  }
}

test "opening ends the dig, and keeps the higher score" {
  (before, score, best): (Score?, Score, Score) =
    each((none, 0, 0), (some(14), 4, 14), (some(14), 14, 14), (some(14), 100, 100))
  now = Moment.from_seconds(1_900_000_000)
  expect Save { ..sample(), best: before }.after(:opened(score), now)
    == Save { egg: 7, best, played: now }
}

test "discarding keeps the best score, and the place on the shelf" {
  expect sample().after(:discarded, Moment.epoch()) == Save { ..sample(), dig: none }
}
