import ./drawings { block_of, cell, egg_of }
import ./regions { flood, neighbors }

test "from the middle outward, there's a hollow, silt, shell and rock" {
  egg = empty_egg()
  expect [0, 10, 27, 28].map(x => egg.at(Cell { ..middle, x })) == [:hollow, :silt, :shell, :rock]
}

test "the same number makes the same egg, and the next number another" {
  expect Egg.new(7).bones == Egg.new(7).bones
  expect Egg.new(7).fossil.block.cells_of(:hollow) == Egg.new(7).fossil.block.cells_of(:hollow)
  expect Egg.new(7).bones != Egg.new(8).bones
}

// Players pass these numbers on, so a change to the generator that alters them should be meant.
test "the first eggs are as they have always been" {
  (number, species, bone_cells, hollow_cells) = each(
    (0, Species.horned, 1284, 4135),
    (1, Species.long_necked, 1171, 6157),
    (2, Species.hunter, 1124, 4377),
  )
  egg = Egg.new(u32(number))
  expect egg.species == species and egg.fossil.block.cells_of(:bone).size == bone_cells
  expect egg.fossil.block.cells_of(:hollow).size == hollow_cells
}

test "the first attempt makes an egg with whole bones, open at both ends" {
  expect_good_first_attempt(u32(each(0, 1, 2, 3, 4, 5, 6, 7, 8, 9, 10, 4_294_967_295)))
}

test "that's so for any number" (number: EggNumber) { expect_good_first_attempt(number) }

fn expect_good_first_attempt(number: EggNumber) {
  var rng = random.new(number)
  egg = attempt(number, edit rng) else panic("the first attempt failed")
  expect egg.check_fair()
  block = egg.fossil.block
  open = flood(block, :hollow, egg.fossil.start)
  expect open.size == block.cells_of(:hollow).size
  expect egg.bones.size == (match egg.species {
    :hunter => 21
    :horned => 22
    :long_necked => 20
  })

  expect egg.bones.sum(bone => bone.cells.size) == block.cells_of(:bone).size
  for bone in egg.bones {
    expect bone.squared_length() >= 3 * 3
    for end in [bone.ends.0, bone.ends.1] {
      expect Set.of(flood(block, :bone, end).keys()) == bone.cells
      expect neighbors(end).any(beside => open.has(beside))
    }

    // No other bone touches it, even at a corner.
    for at in bone.cells {
      expect at.cube(1).all(near => block.at(near) is not :bone or bone.cells.has(near))
    }
  }
}

// The block's bones are at 1 to 3 and at 5 to 6. Each word lists the places of one bone's cells.
fn accepts_list(words: Str) -> Bool {
  fossil = Fossil.of(block_of(["......./#BBB#BB"]), middle) else panic("both bones are in reach")
  listed = words.words().map(word => {
    Bone.of(word, Set.of(word.bytes.map(digit => cell(digit - '0', 1)))) else panic("it has a cell")
  })

  Egg.of(0, fossil, :hunter, 0.0, listed) is not none
}

test accepts_list {
  "123 56"    => true
  "65 213"    => true
  "123"       => false  // One is left out.
  "123 56 56" => false  // One is there twice.
  "12356"     => false  // Two are listed as one.
  "12 3 56"   => false  // One is listed as two.
  "13 56"     => false  // A cell is missing.
  "0123 56"   => false  // A cell is silt.
  "123 56 0"  => false  // A whole bone is silt.
}

test "an egg isn't fair if either end of a bone is buried, or lies in a sealed hollow" {
  expect egg_of(["...../B#BBB"]).check_fair()
  expect not egg_of(["....#/B#BBB"]).check_fair()
  expect not egg_of([".##../B#BBB", "....."]).check_fair()
  expect not egg_of(["....#/B#BBB."]).check_fair()
}

test "a fair egg has at least two bones, and a letter for each" {
  (count, is_fair) = each((0, false), (1, false), (2, true), (26, true), (27, false))
  egg = egg_of(["{".".repeat(28)}/{"B#".repeat(count / 2)}", "B#".repeat(count - count / 2)])
  expect egg.bones.size == count and egg.check_fair() == is_fair
}
