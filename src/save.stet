// What's kept of one egg, and how that's written as bytes.
import bytes { Bytes }
import crc
import xxh
import ./egg { EggNumber }
import ./game { Dig }

pub type Score = Int where 0 <= it <= 100

// The dig and the best score share a file, so that opening an egg changes both or neither.
pub data Save {
  egg: EggNumber,
  dig: Dig? = none,
  best: Score? = none,
  // When the dig was last changed or opened.
  played: Moment = Moment.epoch(),
}

Save is Bytes { is_saved = true }

pub fn Save.is_empty(self) -> Bool { @dig is none and @best is none }

// Changes whenever the dig does, even if that's then changed back.
pub fn Save.fingerprint(self) -> u64 { xxh.xxh64(bytes.encode(Save { ..self, best: none })) }

// Keeps the higher of this score and the best so far.
pub fn Save.with_score(take self, score: Score) -> Save {
  Save { ..self, best: max(@best else score, score) }
}

pub type Change = dug(Dig) | opened(Score) | discarded

pub fn Save.after(self, change: Change, now: Moment) -> Save {
  claim result.egg == @egg
  claim if change is :dug(dig) { identical(result.dig, some(dig)) } else { result.dig is none }

  // The best score never goes down, and only a score that was earned takes its place.
  claim if @best is some(best) { result.best is some(kept) and kept >= best }
  claim if change is :opened(score) {
    result.best is some(kept) and kept >= score and (kept == score or kept == @best)
  } else {
    result.best == @best
  }

  match change {
    :dug(dig) => Save { ..self, dig, played: now }
    :opened(score) => Save { ..self, dig: none, played: now }.with_score(score)
    :discarded => Save { ..self, dig: none }
  }
}

const checksum_size = 4

// A checksum follows the save, since a garbled one might otherwise pass for another real dig.
pub fn Save.encode(self) -> List<u8> {
  var contents = bytes.encode(self)
  checksum = crc.crc32(0, contents)
  contents.put_be32(checksum)
  contents
}

// Returns none if the contents are garbled or cut short, or belong to another egg.
pub fn Save.decode(egg: EggNumber, contents: [u8]) -> Save? {
  end = contents.size - checksum_size
  checksum = try contents.be32(end)
  if checksum != crc.crc32(0, contents[..end]) { return none }
  save = try bytes.try_decode<Save>(contents[..end])
  if save.egg == egg { save } else { none }
}

// This covers the order of the dots and the tags too.
pub proof fn a_save_reads_back(save: Save) {
  claim if save.encode() returns contents {
    if Save.decode(save.egg, contents) returns back { identical(back, some(save)) }
  }

  maps_go_by_entries()
}
