# Notes

## Rules that must always hold
1. All three slice directions agree about every cell that they share.
2. There's a passage from where I start to every bone.
3. Two linked tags are a correct match when they lie in the same unbroken bone, and only then.
4. My probe only moves through hollows, a cell at a time, within the slice that I see. Swinging the
   slice never moves it.
5. My tags are always on bone, and tagging one cell never changes the tag on another.
6. I score 100 exactly when every bone is traced in full and no match is wrong. I can do that in
   every egg, and putting one letter on everything doesn't earn it.
7. The echo is silent only when every bone has a tag.
8. The rules above hold whatever is in the folder of saves, and a damaged save is never played.
9. A dig comes back exactly as I left it, or after a kill as it really was at one moment, with at
   most the last second lost. It never comes back once I've seen the real skeleton, and an egg's best
   score never goes down. The only exceptions are that I chose the loss, was told "Not saved" or
   "Save was damaged", or met one of README.md's limits.
10. A save that fails leaves the last good one whole.
11. While one game is in an egg, another can't play or discard it. A killed game leaves no egg in use.
12. Pressing g again and again always gets me to the nearest tag with my letter, or to the start if
    there's none, by the fewest steps over my dots. It adds no dot, and changes no tag or letter.
13. No key of play waits for the disk. The shelf's keys and starting an egg may.
14. Once I say yes to opening, I see the comparison, unless I stop the game.

## Other rules

### Eggs
- An egg's number is from 0 to 4,294,967,295. Numbered eggs stay as they are from one version to the
  next.
- A random egg is never one that's in use, and is below 100,000 until the shelf has that many.
- A tip of a bone may be buried, unless it's one of the bone's two ends. A sealed hollow is crystal.

### Keys
- If the probe faces no bone, Space turns it to one that it touches in the slice, trying left, right,
  up and then down. A tag with another letter is replaced.
- There are 26 letters. If all are in use, n keeps the current one.
- A key that's pressed during a swing acts in the new slice.
- Of equally good steps, or tags to face, g takes one in the slice that I see, or else in the one that
  Tab gives. Within a slice it tries the way that the probe faces, then left, right, up and down. If
  the tag at the end of its way is outside the slice, one g swings and turns to it.
- g does nothing in the help, in a question, in the comparison or on the shelf.
- Alt with a key counts as Esc and then that key, since a terminal sends the same for both. But Alt-[
  does nothing, and Alt with an arrow may do nothing too.
- A paste with no end mark takes every key, even Ctrl-C.

### The score and the comparison
- Where the lines between a letter's tags tie, the tags' places decide, so the same tags always make
  the same matches.
- If several letters are on one bone, only the best counts. Percentages are rounded down.
- A tag quiets the echo for all bone that's near it, so that the echo doesn't give away which spots
  belong together. Only its last hint, toward a bone with no tag, may give that away.
- In the comparison, a letter is written at the middle one of its tags, and at the middle of each
  bone that the list gives it to. It looks as it does in the list, and keeps to that cell as the
  pictures turn. On one character, a × hides any letter, and a letter hides those later in the
  alphabet. A and N share a color, as do B and O and so on. The panel's sketch has no letters.
- On a small terminal, the list of bones gets its room before the two skeletons do.

### Leaving an egg
- A game is in its egg until it quits or starts another, so through the comparison too.
- q, Ctrl-C, Ctrl-Z and n in the comparison all wait for the save. If that takes over a tenth of a
  second, the screen says "Waiting for the save", and meanwhile keys do nothing, except that Ctrl-C
  ends the game once the wait is over. A signal waits five seconds at most.
- Ctrl-C never asks about unsaved tags.

### The shelf
- A key that changes nothing begins no dig. A dig that I change and then change back is still a dig.
- Starting an egg or discarding its dig doesn't move it on the shelf.
- With one game open, setting the clock back doesn't bury what I play next. With a save dated ahead
  and two games open, the shelf can be out of order.
- The list shows what other games have changed only after a discard or "Egg 2 has changed", but Enter
  always plays the latest save.
- x does nothing to a row with no dig. It finds that an egg is in use once I say yes, and if it can't
  discard the dig, the shelf says "Not saved".
- For x, a dig has changed even if it was changed back, or if its save was opened, damaged or removed.
  A new best score alone isn't a change.
- Discarding the shelf's last row starts a random egg, with the help. If the last row has just gone
  by itself, the empty shelf stays, and says that the egg has changed.

### Trouble with a save
- "Not saved" shows from the start if the egg's save can't be read or the egg can't be marked as in
  use. The help covers a warning that's only there from the start, but says "Not saved." itself while
  something of mine is late or has failed to save.
- If "Not saved" still holds when the game ends, it's printed on standard error, and the exit status
  is as usual.
- If an egg's save couldn't be read when I started it, and later turns out to hold a dig, the saved
  dig wins, and the one that I'm playing stays "Not saved". The same goes if another game changed
  the egg's dig while mine couldn't mark the egg as in use.
- Once a copy has won, my game saves again if that copy goes, or is replaced by one with the dig
  that I last saved. A damaged copy is set aside without "Save was damaged", since my dig goes on.
- A save for another egg counts as damaged. A damaged save takes the egg's best score with it. The
  help doesn't come up over "Save was damaged", even if the shelf is empty.
