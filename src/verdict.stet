// Compares the player's tags with the real skeleton.
import ./block { Block, Cell }
import ./bones { Bone, farthest_pair }
import ./egg { Egg }
import ./regions { are_joined, flood }
import ./tags { Letter, Link, Tags, cells_with, letter_count, links }

pub fn is_same_bone(block: Block, a: Cell, b: Cell) -> Bool {
  claim result == are_joined(block, :bone, a, b)

  flood(block, :bone, a).has(b)
}

pub data Match { link: Link, is_correct: Bool }

// `letter` is the one that traced the bone best, or none if it has no tag.
pub data Finding { name: Text, letter: Letter?, percent: Int }

pub data Verdict { matches: List<Match>, findings: List<Finding> }

// The ends of a bone are hard to find exactly, so tags that span this much of it trace it in full.
const full_span_percent = 75

// What a single tag earns.
const percent_for_finding = 25

pub fn judge(egg: Egg, tags: Tags) -> Verdict {
  claim result.matches.map(each => each.link) == links(tags)

  // Two tags are a correct match if they lie in the same unbroken bone, and only then.
  claim every each in result.matches {
    each.is_correct == are_joined(egg.fossil.block, :bone, each.link.from, each.link.to)
  }

  Verdict {
    matches: links(tags)
      .map(link => Match { link, is_correct: is_same_bone(egg.fossil.block, link.from, link.to) }),
    findings: egg.bones.map(bone => finding(bone, egg.bones, tags)),
  }
}

fn finding(bone: Bone, skeleton: [Bone], tags: Tags) -> Finding {
  var best = Finding { name: bone.name, letter: none, percent: 0 }
  for letter in 0..letter_count {
    cells = cells_with(tags, letter)
    (from, to) = farthest_pair(cells.filter(cell => bone.cells.has(cell))) else continue

    // A letter that strays into other bones shares its credit with them.
    bone_count = skeleton.count(other => cells.any(cell => other.cells.has(cell)))
    percent = traced_percent(from.squared_distance(to), bone.squared_length()) / bone_count
    if percent > best.percent { best = Finding { name: bone.name, letter, percent } }
  }

  best
}

// This takes one exact square root, at the end. With floats, a full span could round down to 99.
fn traced_percent(squared_span: Int, squared_length: Int) -> Int {
  span = 100 * 100 * squared_span
  full_span = full_span_percent * full_span_percent * squared_length
  if span >= full_span { return 100 }
  rest = 100 - percent_for_finding
  percent_for_finding + (rest * rest * span / full_span).isqrt()
}

// Every bone counts the same. It's rounded down, so that 100 takes them all.
pub fn Verdict.score(self) -> Int {
  require not @findings.is_empty()

  @findings.sum(each => each.percent) / @findings.size
}
