# One Slice of Stone
A terminal game. You guide a tiny probe through the hollows of a fossil egg, and see only one flat
slice of it. Swing the slice around the probe to find ways onward, follow the white spots of bone
from slice to slice, and tag those that you believe are one bone with the same letter. Your tags
build a rough skeleton, which is shown beside the real one when you open the egg.

    stet build
    tmp/main      # a random egg
    tmp/main 2    # egg 2, which is always the same

It's best in a color terminal of at least 80 by 24, with a font that has braille patterns.

| Key | What it does |
|-|-|
| arrows, or w a s d | Move within the slice |
| Tab, Shift-Tab | Swing the slice to one or the other of the other two directions |
| 1, 2, 3 | Swing to the side, top or end view |
| Space | Tag the bone that you touch, or remove the tag |
| n | Take a new letter, for another bone |
| [, ] | Go back or forward through the letters |
| Enter | Open the egg. Then the arrows turn both skeletons, and n starts the next egg |
| ?, q | Help, quit |

In the slice, `██` is bone, `▒▒` silt, `▓▓` shell, `░░` rock and `<>` crystal. Hollows are dark, with
dots where you've been. The echo counts the steps to bone that has no tag nearby.

## The score
An egg has 20 to 22 bones, counting both pieces of the three that have cracked. Each earns 25% for
one tag, rising to 100% when two tags with the same letter span three quarters of its length. A
letter that's on several bones has its credit divided by their number. The score is the average.

## What's proved
- Any two slices give a cell that they share the same glyphs and colors. Placing those on the screen
  is only tested.
- A match is judged correct exactly when a chain of bone cells, face to face, joins its two tags.
  Choosing which tags to link, and showing the verdict, are only tested.
- The probe is always in a hollow. A step takes it one cell within the slice, unless that cell isn't
  a hollow, and a swing changes nothing but the slice's direction.
- Tags are always on bone. If the probe touches bone in the slice, tagging marks or clears one such
  cell, and leaves every other tag alone.

## What's checked at run time
A passage leads from the start to every bone. That's checked for each egg as it's made, and one that
fails is made again. The check is proved never to accept an egg with a bone that can't be reached.

## What's only tested
That the generator's eggs pass that check, the score, the echo, the pictures and the keys. One test
plays six eggs to a score of 100 through the keys alone.

## The code
| In src/ | What it has |
|-|-|
| block, regions, section | The grid, which of its cells are joined, and slices through it |
| anatomy, bones, caves, egg | Making an egg |
| fossil | The check that every bone can be reached |
| game, tags, echo, verdict | The rules of play, and the score |
| app, view, swing, main | The state of the interface, the keys and the animation |
| slice_view, sketch_view, verdict_view, help_view, plot, palette | Drawing |
