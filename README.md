# One Slice of Stone
One Slice of Stone is a terminal game about working out a solid shape from flat slices. You guide a
tiny probe through the hollows of a fossil egg, and see only one slice of the egg at a time. The
dinosaur's bones show up as scattered white spots. You follow them from slice to slice, and give the
same letter to the spots that you believe are one bone. Your tags build a rough skeleton, which is
scored against the real one when you open the egg.

## Starting the game
The game is best in a color terminal of at least 80 by 24, with a font that has braille patterns.

    stet build
    tmp/main      # shows your shelf of eggs, or starts a random egg if you have none
    tmp/main 2    # starts egg 2, which is always the same

## A first game
These steps assume that you have no saves yet.

1. Run `tmp/main 2`. The help comes up, and Space closes it. Your probe is the `@>` in the middle.
2. Press w eight times, then d, then w, and then d ten times. The panel on the right says
   `x 11  y -9  z 0` and `Space tags this bone`.
3. Press Space. The bone in front of the probe gets the letter A.
4. Press Enter and then y, to open the egg. The comparison begins with these lines:

       Egg 2 held a Tyrannosaurus. Score: 1 of 100
       Bones found: 1 of 21   Correct matches: 0   Wrong (×): 0

5. Press q to quit, and run `tmp/main`. Your shelf now has `Egg 2  best 1`.

To score more, tag both ends of a bone with one letter, and take a new letter for the next bone.

## How to play
The probe moves only through hollows, within the slice that you see. At a dead end, swing the slice
around the probe to find a way onward.

| Key | What it does |
|-|-|
| arrows, or w a s d | Move within the slice |
| Tab, Shift-Tab | Swing the slice to one or the other of the other two directions |
| 1, 2, 3 | Swing to the side, top or end view |
| Space | Tag the bone that you touch, or remove the tag |
| n | Take a new letter, for another bone |
| [, ] | Go back or forward through the letters |
| g | Step back along your dots, toward the nearest tag with your letter, or the start if it has none |
| Enter | Open the egg, after asking. Then the arrows turn both skeletons, and n starts the next egg |
| ?, q | Help, quit |

In the slice, `██` is bone, `▒▒` silt, `▓▓` shell, `░░` rock and `<>` crystal. Hollows are dark, with
dots where you've been. The echo counts the steps to bone that has no tag within four cells. Once
there's none in reach, it counts the steps to the nearest bone that has no tag anywhere on it.

To return to a tag, choose its letter and hold g. It takes the fewest steps over your dots, and ends
facing the tag. Where the way leaves the slice, one g swings the slice and the next steps on.

When you open the egg, the *comparison* shows your skeleton beside the real one. Both pictures have
your letters on them, and yours has a × on each wrong match.

## The score
An egg has 20 to 22 bones, counting both pieces of the three that have cracked. Each earns 25% for
one tag, rising to 100% when two tags with the same letter span three quarters of its length. A
letter that's on several bones has its credit divided by their number. The score is the bones'
average, rounded down, less one point for each wrong match, and never below 0. A match is a line
between two tags with the same letter, and it's wrong if they're on different bones.

Spans and lengths are straight lines, and a bone's *ends* are its two cells that are farthest apart.
So on a hooked bone such as a shin, they're a tip and the bend, and tags on its two tips earn less.

## Digs and the shelf
Each egg keeps its own *dig*, which is the probe's place and facing, the slice's direction, your dots,
your tags and your letter. It's saved within a second of each change and when the game ends, and
starting that egg again carries on with it. Opening the egg ends the dig, and records the score if
it's your best for that egg.

With no egg number, the shelf lists each egg that has a dig or a best score, as in
`Egg 2  4 tags  best 14`. The one whose dig you last changed or opened comes first.

| Key | What it does on the shelf |
|-|-|
| up, down | Choose an egg |
| Enter | Play it |
| x | Discard its dig, after asking. Its best score stays |
| n | Start a random egg that isn't on the shelf |
| q | Quit |

## More about saving
Saves go in the folder that `ONE_SLICE_DIR` names, or else in `.one-slice` in your home folder. Egg
2's is `egg-2.save`. The empty `egg-2.lock` beside it does no harm once its game has ended.

No key of play waits for the disk, and "Not saved" shows within a second of any change that's still
unsaved. q and Ctrl-C wait until the save has worked or failed. So does the real skeleton, while the
screen says "Opening the egg". Until the comparison shows, keys do nothing, except Ctrl-C.

| If the game says | It means |
|-|-|
| Egg 2 is in use | Another game is in that egg. Different eggs can be played at once |
| Egg 2 has changed | Its dig changed after the shelf was listed, so x discarded nothing. The shelf is now up to date |
| Not saved | Saving has failed or is a second behind, or a copied save has won (see below). You can play on, the last good save stays whole, and it keeps trying while you're in that egg. Meanwhile q asks if you have tags |
| Save was damaged | It was garbled, cut short or held a dig that couldn't happen. The egg has started afresh, and the file is kept as `egg-2.damaged-1`, or the next free number |

Saving has these limits.
- A damaged save may leave the shelf without a word, until you start its egg by number.
- Leaving the comparison drops a save that's still failing, and doesn't ask first. "Not saved" then
  stays up in the next egg, until a change there is saved.
- A save that's a symbolic link, or is in a folder that can't lock files, is never written. The game
  says "Not saved".

### Restoring or removing a save
If a save or its folder is removed while the egg is being played, the dig and the best score are
written again by the time you leave the egg, or else the game says "Not saved".

You can copy or move a save into the folder while its egg is being played. The game notices by your
next change, or when you leave the egg.

| If the copy | Then |
|-|-|
| has another dig than the game last read or saved, or only one of them has a dig | It wins and stays untouched, and the game says "Not saved". Start the egg again to play it |
| has the same dig | Saving goes on, and keeps the higher best score |
| is damaged | It's kept as `egg-2.damaged-1`, or the next free number, and saving goes on |

This has limits, so it's safest to restore or remove a save while no game is in its egg.
- A copy that lands during a save or a discard may be written over with no warning. That's a moment on
  a quick disk, and as long as the save takes on a slow one.
- A save that's removed after the game's last look, as you leave the egg, stays removed.
- A copy that's only half written when the game looks is taken for a damaged one.
- A copy that wins, or that lands between games, replaces all that the egg had. So an old backup can
  bring back a dig that you've opened, or a lower best score.

## What's proved
The rules below are proved. Which key does what, and what the panel and the comparison show, are only
tested. Nothing proves that the game never crashes or hangs.
- Any two slices give a cell that they share the same glyphs and colors, however you swing or move
  in between, unless you change its tag or visit it. A slice at rest puts each cell that it draws in
  its own place, and the probe only in the middle. That it draws all of those and nothing else, which
  glyphs stand for what, and the swing's animation are only tested.
- Each letter's tags are linked by the shortest lines that join them all, and to no other tags.
- Every link is judged, and it's correct exactly when a chain of bone cells, face to face, joins its
  two tags. That opening the egg hands your tags to the judge is only tested.
- The probe is always in a hollow. A step takes it one cell within the slice, unless that cell isn't
  a hollow, and a swing changes nothing but the slice's direction. Some slice leads across each of
  its cell's six faces, and playing never changes the egg.
- Tags are always on bone. If the probe touches bone in the slice, tagging marks or clears one such
  cell, the one that it faces if that's bone, and leaves every other tag alone. Moving, swinging and
  choosing a letter change no tag.
- Going back (g) again and again always leaves you facing the nearest tag with your letter, or at the
  start if the letter has none. It takes the fewest steps over your dots, with at most one swing
  before each, and once you're there it changes nothing. It adds no dot, changes no tag or letter,
  and never swings and moves at once. Its choice between equally short ways is only tested.
- The echo is silent only when every bone has a tag. The steps that it counts, and that it does
  fall silent, are only tested.
- The score is 100 exactly when no match is wrong and every bone is traced in full. That takes two
  tags at least three quarters of its length apart, with one letter that's on no other bone. So
  giving each bone its own letter at both ends earns 100, and one letter alone never does. No score
  is below 0. A lower score's exact value, and so a wrong match's cost, is only tested.
- A dig is only loaded if its dots lead from the start through the hollows to the probe, each tag is
  on bone beside a dot, and the probe could face that way there. So these rules of play hold
  whatever is in the folder.

Of saving, only these parts are proved:
- Any dig that you can play passes that check in the same egg, and is unchanged by it. A save that's
  turned into bytes and back is unchanged too.
- Opening an egg asks for that to be saved, and shows the comparison only after an answer. A save
  that records an opening has no dig.
- A new save's best score is never lower than that of the save it's made from.
- A game reads the file before each write. It doesn't write over a dig unless it remembers reading or
  writing that dig, or over a damaged file that it hasn't set aside. It never writes a lower best score
  than the one it has just read. That it remembers rightly, and does write, is only tested.
- A discard only writes over a save that has the 64-bit fingerprint of the row that it's given, and it
  keeps the best score. That a changed dig has another fingerprint is only tested.

The rest of saving is only tested: reading and writing the files, waiting for the disk, which score
is recorded, the warnings, and that a number always makes the same egg. So it isn't proved that your
dig comes back, that an opened one never does, or that your best score is kept.

## What's checked at run time
Each egg is checked as it's made, and one that fails is made again. It's proved that an egg which
passes has all of these, and that the generator hands out no other.
- A passage leads from the start to every bone, and to both of its ends.
- The list of bones that's scored has each of the block's unbroken bones once, and nothing else.
- There are at least two bones, and no more than there are letters.

## What's only tested
- The generator is tried on a dozen fixed numbers, and on generated ones. It has to find an egg that
  passes, with 20 to 22 bones that don't touch even at a corner, and no hollow out of reach.
- The keys are compared with a plain model of the game and of the slice on the screen. One test plays
  six eggs to a score of 100 through the keys alone. The proofs cover each step of such a game, but
  not the whole run of keys.
- Scores below 100 are compared with a plain count, and the echo's steps with a plain search. A test
  checks that the order of tagging changes no link.
- The sketch and both skeletons in the comparison are checked dot by dot, and their colors mustn't
  depend on the terminal's theme. Each letter in the comparison has to keep to its own tag or bone as
  they turn, and hide no ×.
- Tests read back the panel and the dialogs, and check that the terminal is put back.
- Whole games run side by side on a simulated machine, with kills, power cuts and a full, failing or
  slow disk. They test the shelf, eggs in use, and saving within a second and at each way of ending.
- On a slow or stuck disk, tests check that no key of play waits, the warning shows in time, and no
  early key skips the comparison. A script slows the built game's writes, renames and syncs, if strace
  works.
- What happens to a save that's copied in, garbled or removed during a game is compared with a plain
  model.

## The code
| In src/ | What it has |
|-|-|
| block, regions, section | The grid, which of its cells are joined, and slices through it |
| anatomy, bones, caves, egg | Making an egg, and checking its list of bones and their ends |
| fossil | The check that every bone can be reached |
| game, tags, echo, way, verdict | The rules of play, the way back, and the score |
| save, folder, shelf | What's kept of an egg, its files and lock, and the list of them |
| visit | Loading and saving one egg |
| saves, keeper | The port through which the interface saves, and its provider |
| backlog, writer | What isn't saved yet, and the thread that saves it |
| main, place, app, swing | Starting the program, the state of the interface, and the animation |
| view, shelf_view, play_keys, question | The screens, and what each key does on them |
| waiting | Holding up an opening or a way of leaving until the save has been tried |
| slice_view, panel_view, sketch_view, verdict_view, help_view, plot, palette | Drawing |
| proofs/ | Lemmas for regions, tags and the way back |

Most modules have their tests beside them, in a .tests file of the same name. These are the others.

| Tests | What they have |
|-|-|
| going_back, scores, comparison | Tests of g, the score and the comparison, through the screen |
| harness, keys, drawings | Helpers: screens with no terminal, the bytes for keys, and small eggs drawn as text |
| model, player | A plain model of exploring, and a player who knows where every bone is |
| scenes/ | Whole games on a simulated machine, by subject, with their helpers in stage.tests |
| test/, beside src/ | Scripts that play the built program on a real terminal |
