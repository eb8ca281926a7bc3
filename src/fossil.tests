import ./drawings { block_of, cell }

fn is_accepted(layers: [Str]) -> Bool { Fossil.of(block_of(layers), cell(0, 0)) is not none }

test "a passage may lead through other slices, and needs to touch a bone only once" {
  expect is_accepted([".#.BBB", "...##B"])
}

test "a bone that's sealed in the silt is refused, even with a hollow of its own" {
  expect not is_accepted([".B#B"])
  expect not is_accepted([".B#.B"])
}

test "a passage doesn't lead through a bone, or around a corner" {
  expect not is_accepted([".B.B"])
  expect not is_accepted([".#/#B"])
  expect not is_accepted([".##/#.B"])
}

test "the probe has to start in a hollow" { expect not is_accepted(["#.B"]) }
