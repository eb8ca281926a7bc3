// Compares the player's tags with the real skeleton.
import ./block { Block, Cell, squared_line }
import ./bones { Bone, are_apart, farthest_pair }
import ./egg { Egg }
import ./regions { are_joined, flood }
import ./tags { Letter, Link, Tags, cells_with, letter_count, links }

pub fn is_same_bone(block: Block, a: Cell, b: Cell) -> Bool {
  claim result == are_joined(block, :bone, a, b)

  flood(block, :bone, a).has(b)
}

pub data Match { link: Link, is_correct: Bool }

// `letter` is the one that traced the bone best, or none if it has no tag.
pub data Finding { name: Text, letter: Letter?, percent: Int }

pub data Verdict { matches: List<Match>, findings: List<Finding> }

// The ends of a bone are hard to find exactly, so tags that span this much of it trace it in full.
const full_span_percent = 75

// What a single tag earns.
const percent_for_finding = 25

// Two tags on the bone have the same letter, and span at least three quarters of its length. That
// letter is on no other bone.
spec fn is_traced(bone: Bone, skeleton: [Bone], tags: Tags) -> Bool {
  any letter: Letter {
    spans(letter, bone, tags) and not strays(letter, bone, skeleton, tags)
  }
}

spec fn spans(letter: Letter, bone: Bone, tags: Tags) -> Bool {
  any a: Cell, b: Cell {
    bone.cells.has(a)
      and bone.cells.has(b)
      and tags.get(a) == letter
      and tags.get(b) == letter
      and 4 * 4 * squared_line(a, b) >= 3 * 3 * squared_line(bone.ends.0, bone.ends.1)
  }
}

spec fn strays(letter: Letter, bone: Bone, skeleton: [Bone], tags: Tags) -> Bool {
  any other in skeleton {
    any cell: Cell {
      tags.get(cell) == letter and other.cells.has(cell) and not bone.cells.has(cell)
    }
  }
}

pub fn judge(egg: Egg, tags: Tags) -> Verdict {
  claim result.matches.map(each => each.link) == links(tags)

  // Two tags are a correct match if they lie in the same unbroken bone, and only then.
  claim every each in result.matches {
    each.is_correct == are_joined(egg.fossil.block, :bone, each.link.from, each.link.to)
  }

  claim result.findings.size == egg.bones.size
  claim every index, each in result.findings {
    0 <= each.percent <= 100
      and (each.percent == 100) == is_traced(egg.bones[index], egg.bones, tags)
  }

  Verdict {
    matches: links(tags)
      .map(link => Match { link, is_correct: is_same_bone(egg.fossil.block, link.from, link.to) }),
    findings: egg.bones.map(bone => finding(bone, egg.bones, tags)),
  }
}

fn finding(bone: Bone, skeleton: [Bone], tags: Tags) -> Finding {
  proved require are_apart(skeleton), any each in skeleton { identical(each, bone) }
  claim 0 <= result.percent <= 100
  claim (result.percent == 100) == is_traced(bone, skeleton, tags)

  var best = Finding { name: bone.name, letter: none, percent: 0 }
  for letter in 0..letter_count {
    invariant 0 <= best.percent <= 100
    invariant (best.percent == 100) == any done: Letter {
      done < letter and spans(done, bone, tags) and not strays(done, bone, skeleton, tags)
    }

    percent = credit(letter, bone, skeleton, tags)
    if percent > best.percent { best = Finding { name: bone.name, letter, percent } }
  }

  best
}

// The percentage of a bone that one letter earns.
fn credit(letter: Letter, bone: Bone, skeleton: [Bone], tags: Tags) -> Int {
  proved require are_apart(skeleton), any each in skeleton { identical(each, bone) }
  claim 0 <= result <= 100
  claim (result == 100) == (spans(letter, bone, tags) and not strays(letter, bone, skeleton, tags))

  cells = cells_with(tags, letter)
  on_bone = cells.filter(cell => bone.cells.has(cell))
  prove every cell: Cell {
    on_bone.has(cell) == (bone.cells.has(cell) and tags.get(cell) == letter)
  }

  (from, to) = farthest_pair(on_bone) else return 0

  // A letter that strays into other bones shares its credit with them.
  bone_count = skeleton.count(other => is_on(cells, other))
  proof counts_one(skeleton, bone, cells)
  prove (bone_count == 1) == not strays(letter, bone, skeleton, tags)
  traced_percent(from.squared_distance(to), bone.squared_length()) / bone_count
}

fn is_on(cells: [Cell], bone: Bone) -> Bool { cells.any(cell => bone.cells.has(cell)) }

proof fn counts_one(skeleton: [Bone], bone: Bone, cells: List<Cell>) {
  require are_apart(skeleton), any each in skeleton { identical(each, bone) }
  require is_on(cells, bone)
  claim skeleton.count(other => is_on(cells, other)) >= 1
  claim (skeleton.count(other => is_on(cells, other)) == 1) == every other in skeleton {
    every cell in cells {
      if other.cells.has(cell) { bone.cells.has(cell) }
    }
  }
}

// This takes one exact square root, at the end. With floats, a full span could round down to 99.
fn traced_percent(squared_span: Int, squared_length: Int) -> Int {
  require squared_span >= 0
  claim 25 <= result <= 100
  claim (result == 100) == (4 * 4 * squared_span >= 3 * 3 * squared_length)

  // Until then, each whole hundredth of the bone's length adds a point.
  spec added = result - 25
  claim if result < 100 {
    added * added * squared_length
      <= 100 * 100 * squared_span
      < (added + 1) * (added + 1) * squared_length
  }

  span = 100 * 100 * squared_span
  full_span = full_span_percent * full_span_percent * squared_length
  if span >= full_span { return 100 }
  rest = 100 - percent_for_finding
  percent_for_finding + (rest * rest * span / full_span).isqrt()
}

pub fn Verdict.wrong_count(self) -> Size { @matches.count(each => not each.is_correct) }

// Every bone counts the same, and the average is rounded down, so that 100 takes them all. Each
// wrong match costs a point.
pub fn Verdict.score(self) -> Int {
  require not @findings.is_empty()
  claim if every each in @findings { 0 <= each.percent <= 100 } {
    0 <= result <= 100
      and (result == 100)
        == ((every each in @findings { each.percent == 100 })
          and every each in @matches { each.is_correct })
  }

  average = @findings.sum(each => each.percent) / @findings.size
  max(average - @wrong_count(), 0)
}

// Every bone is traced in full, and no match is wrong.
spec fn is_perfect(egg: Egg, tags: Tags, linked: [Link]) -> Bool {
  (every bone in egg.bones { is_traced(bone, egg.bones, tags) })
    and every link in linked { are_joined(egg.fossil.block, :bone, link.from, link.to) }
}

pub proof fn perfect_tags_score_100(egg: Egg, tags: Tags) {
  require egg.is_fair()
  claim if judge(egg, tags) returns verdict {
    if verdict.score() returns score {
      0 <= score <= 100 and (score == 100) == is_perfect(egg, tags, links(tags))
    }
  }
}

// In a fair egg, these tags are all in reach: A at both ends of the first bone, B at both ends of
// the second, and so on.
pub proof fn tagging_the_ends_is_perfect(egg: Egg, tags: Tags) {
  require egg.is_fair()
  require every cell: Cell, letter: Letter {
    (tags.get(cell) == letter)
      == (letter < egg.bones.size
        and (cell == egg.bones[letter].ends.0 or cell == egg.bones[letter].ends.1))
  }

  claim is_perfect(egg, tags, links(tags))

  prove every letter, bone in egg.bones { is_traced(bone, egg.bones, tags) } by {
    prove tags.get(bone.ends.0) == letter and tags.get(bone.ends.1) == letter
  }
}

pub proof fn one_letter_is_never_perfect(egg: Egg, tags: Tags, letter: Letter) {
  require egg.is_fair(), every _, each in tags { each == letter }
  claim any bone in egg.bones { not is_traced(bone, egg.bones, tags) }

  prove not (is_traced(egg.bones[0], egg.bones, tags) and is_traced(egg.bones[1], egg.bones, tags))
}
