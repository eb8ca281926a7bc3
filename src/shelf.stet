// The list of eggs that have a dig or a best score.
import ./egg { EggNumber }
import ./folder
import ./save { Save, Score }

// `tag_count` is none if there's no dig.
pub data Row { egg: EggNumber, tag_count: Size?, best: Score?, fingerprint: u64 }

fn row_of(save: Save) -> Row {
  Row {
    egg: save.egg,
    tag_count: save.dig?.tags.size,
    best: save.best,
    fingerprint: save.fingerprint(),
  }
}

// The egg that was played last comes first.
pub fn read_rows() -> List<Row> {
  folder
    .read_all(save => if save.is_empty() { none } else { some((save.played, row_of(save))) })
    .filter_map(listed => listed)
    .sorted_by(((played, row)) => (-played.micros(), row.egg))
    .map(((_, row)) => row)
}

// A short number is easy to pass on to a friend.
pub fn random_egg(taken: Set<EggNumber>) -> EggNumber {
  claim not taken.has(result)

  loop {
    egg = u32(Random.below(max(100_000, taken.size + 1)))
    if not taken.has(egg) { return egg }
  }
}

pub fn Row.text(self) -> Text {
  var text = "Egg {@egg}"
  if @tag_count is some(count) { text.add("  {count.with_noun("tag", "tags")}") }
  if @best is some(best) { text.add("  best {best}") }
  text
}
