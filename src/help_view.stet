// The page that explains the game.
import extra/term_ui as ui
import ./palette { accent, muted, warning }

const story = [
  "Your probe @> is in a fossil egg. You see one flat slice, in which bones are white spots and hollows are dark. At a dead end, swing the slice.",
  "Follow each bone from slice to slice, and give it a letter of its own. Tag its two spots that are farthest apart, which on a hooked bone may be a tip and the bend. Three bones have cracked, and each piece counts as a bone.",
  "The echo counts the steps to bone that has no tag nearby, or else to a bone with no tag at all. It's silent only when every bone has a tag.\nYour score is the bones' average, less a point for each wrong match, and never below 0. A match is wrong if it links tags on two different bones.",
]

const keys = [
  ("arrows, w a s d", "move within the slice"),
  ("Tab, Shift-Tab", "swing the slice one way or the other"),
  ("1 2 3", "swing to the side, top or end view"),
  ("Space", "tag the bone that you touch, or remove the tag"),
  ("n", "take a new letter, for another bone"),
  ("[ ]", "go back or forward through the letters"),
  ("g", "step back to this letter's nearest tag, or else the start"),
  ("Enter", "open the egg, and compare the skeletons"),
]

// The help covers the panel, so it gives the warning in the panel's place.
pub fn show(is_unsaved: Bool) {
  for paragraph in story { ui.text(paragraph) }
  ui.column(() => {
    for (key, action) in keys {
      ui.row(() => {
        ui.label(key, style: accent, width: :fixed(17))
        ui.label(action)
      })
    }

    ui.row(gap: 1, () => {
      if is_unsaved {
        ui.label("Not saved.", style: warning)
      } else {
        ui.label("Digs are saved as you play.", style: muted)
      }

      ui.label("Press Space to explore, or q to quit.", style: muted)
    })
  })
}
