import ./drawings { cell, egg_of }

// Two bones, each 8 long, with a crack between them.
const cracked = "................../BBBBBBBBB#BBBBBBBBB"

// `marks` has a letter at each tagged cell of the row of bone.
fn verdict_for(marks: Str) -> Verdict {
  var placed: Tags = Map()
  for x, mark in marks.bytes {
    if mark != ' ' { placed[cell(x, 1)] = mark - 'A' }
  }

  judge(egg_of([cracked]), placed)
}

fn percents(marks: Str) -> List<Int> { verdict_for(marks).findings.map(each => each.percent) }

test "spots that join through another slice match, and spots that only meet at an edge don't" {
  block = egg_of([".../B.B/#B#", "###/BBB"]).fossil.block
  expect is_same_bone(block, cell(0, 1), cell(2, 1))
  expect not is_same_bone(block, cell(0, 1), cell(1, 2))
}

test "a match across a crack is wrong, however short" {
  expect verdict_for("A       A A").matches.map(each => each.is_correct) == [true, false]
}

test "the same tags make as many correct matches, whichever was placed first" {
  // The far end of the long bone is five cells from both of the other tags.
  egg = egg_of(["......./BBBBBB./######./######./####B.."])
  (far, near, stray) = (cell(0, 1), cell(5, 1), cell(4, 4))
  first: Tags = Map.of([near, far, stray], at => (at, 0))
  second: Tags = Map.of([stray, far, near], at => (at, 0))
  expect judge(egg, first).matches.count(each => each.is_correct)
    == judge(egg, second).matches.count(each => each.is_correct)
}

test "a bone earns a quarter for one tag, and all for tags that span three quarters of it" {
  expect percents("") == [0, 0] and verdict_for("").score() == 0
  expect percents("A") == [25, 0]
  expect percents("A  A") == [62, 0]
  expect percents(" A     A  B    B") == [100, 87]
  expect verdict_for(" A     A  B    B").score() == 93
}

test "tags that span exactly three quarters of a slanting bone earn all of it" {
  egg = egg_of(["....../BB..../#BB.../##BB../###BB./####B."])
  expect judge(egg, Map.of_pairs([(cell(0, 1), 0), (cell(3, 4), 0)])).score() == 100
}

test "a share that's a whole percentage isn't rounded down to the one below" {
  egg = egg_of([".........../BBBBBBBBBBB/#B########B{"/##########B".repeat(4)}"])
  expect judge(egg, Map.of_pairs([(cell(3, 1), 0), (cell(1, 2), 0)])).score() == 45
}

test "a bone of one cell is traced by one tag" {
  expect judge(egg_of([".B"]), Map.of_pairs([(cell(1, 0), 25)])).score() == 100
}

test "different letters on one bone don't add up" {
  expect percents("A       B") == [25, 0]
  expect verdict_for("A B     B").findings[0].letter == 1
}

test "a letter that's on two bones earns half of each" {
  expect percents("A       A A       A") == [50, 50]
}

test "tags at each bone's ends earn 100, but not if they all have one letter" {
  egg = Egg.new(u32(each(0..4)))
  var right: Tags = Map(), lazy: Tags = Map()
  for letter, bone in egg.bones {
    for end in [bone.ends.0, bone.ends.1] { right[end] = letter }
    for at in bone.cells { lazy[at] = 0 }
  }

  expect judge(egg, right).score() == 100
  expect judge(egg, right).matches.map(each => each.is_correct) == List.filled(egg.bones.size, true)
  expect judge(egg, lazy).findings.all(each => each.percent == 100 / egg.bones.size)
  expect judge(egg, lazy).score() == 0
  expect judge(egg, lazy).matches.count(each => not each.is_correct) >= egg.bones.size - 1
}

// What a letter earns of a bone by README.md, counted up a hundredth of its length at a time.
fn plain_credit(egg: Egg, placed: Tags, bone: Bone, letter: Letter) -> Int {
  cells = bone.cells.keys()
  tagged = cells.filter(at => placed.get(at) == letter)
  span = widest_square(tagged) else return 0
  length = widest_square(cells) else panic("a bone has a cell")
  var percent = 25
  for hundredths in 1..=75 {
    if hundredths * hundredths * length <= 100 * 100 * span { percent += 1 }
  }

  percent / egg.bones.count(other => other.cells.any(at => placed.get(at) == letter))
}

fn widest_square(cells: [Cell]) -> Int? {
  cells.flat_map(a => cells.map(b => a.squared_distance(b))).max()
}

test "any tags earn what a plain count says" (marks: List<(u8, u8)>) {
  egg = egg_of([".........../BBBB#B#BBBB/###B#B####B/##BB#####BB", "#/B####B/#####B"])
  cells = egg.fossil.block.cells_of(:bone)
  letters: [Letter; 3] = [0, 7, 25]
  placed: Tags = Map.of(marks, ((at, letter)) => (cells[at % cells.size], letters[letter % 3]))
  expected = egg.bones.map(bone => {
    letters.map(letter => plain_credit(egg, placed, bone, letter)).max() else panic("no letters")
  })

  verdict = judge(egg, placed)
  expect verdict.findings.map(each => each.percent) == expected
  wrong = links(placed).count(link => {
    not egg.bones.any(bone => bone.cells.has(link.from) and bone.cells.has(link.to))
  })

  expect verdict.score() == max(expected.sum() / 3 - wrong, 0)
}
