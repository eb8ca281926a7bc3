# Reviews

## 2027-01-08, of 5809ba9
There's one bug, and it takes a save being copied in while its egg is being played. None turned up
in the rules of play. "The long dig" is egg 2, with w eight times, d, w, d ten times, and Space.

### Bug: a save that's restored during a game is written over, with no warning
1. Play the long dig, open the egg, and quit. Play the long dig again, and quit. The shelf has
   `Egg 2  1 tag  best 1`. Keep a copy of `egg-2.save`, as a backup would.
2. With an empty folder, start egg 2 and close the help.
3. Copy or move the backup into the folder, as a restore or a sync from another computer does. The
   shelf in a second terminal now has `Egg 2  1 tag  best 1`.
4. In the first terminal, press d, and quit.

**The right answer:** the best score is still 1 and the restored dig isn't lost, or else the game
says "Not saved". By rules 8 to 10 in NOTES.md, a dig comes back and a best score never goes down,
unless the game has said so. If the whole folder is swapped for the backup's in step 3, the game does
say "Not saved", and keeps the backup.

**What it did:** it gave no warning, and the shelf has `Egg 2  0 tags`. The restored dig and the best
score are both gone, and no copy is set aside. With Enter and y in place of d, the shelf has
`Egg 2  best 0`.

### For the owner to decide
Each of these was seen, and most look deliberate.
- **A damaged save leaves the shelf without a word.** Cut the only save short, and start with no
  number: a random egg starts with the help, as for a new player. "Save was damaged" only shows if I
  start that egg by its number, which I may not know if it was random. The ticket for saves allowed
  this, but rule 10 says that I'm told.
- **Leaving an egg drops a save that's still failing.** Open an egg while writes fail, and press n or
  q. Neither asks. The score is lost and the opened dig comes back, even if the disk recovers while
  I'm in the next egg. The comparison does say "Not saved". That then stays up in the next egg until
  my first change there, though that egg has nothing to save.
- **x can discard more than the shelf shows.** Leave the shelf open at `Egg 2  0 tags`, and tag bone
  in that egg in another terminal, and quit there. The row still has 0 tags while x asks, and y
  discards the newer dig for good.
- **A save that's removed during a game isn't written again until my next change.** Remove the folder
  and press q: it doesn't ask or say "Not saved", and the dig that was on the screen is gone.
- **An `egg-2.save` that's a symbolic link is never written,** and one that leads out of the folder
  isn't read either. The game says "Not saved". A link to the whole folder works.

NOTES.md also says that Alt with a key counts as Esc and then that key. Alt-] does change the letter,
but Alt-[ and Alt with an arrow do nothing.

### What else was tried, on the built program
- About 35,000 keys in six eggs, with quits and restarts, against a separate model of moving, tagging,
  letters, g and its ties, the echo, the slice on the screen and the score. They always agreed.
- Eggs 0 to 99,999, through a caller that isn't committed. Each passed at the first attempt, with 20
  to 22 bones that don't touch, and no hollow out of reach.
- Egg 1 with a dot in all 6,157 hollows and 807 tags of one letter. g took about 14 ms a press.
- Ending by q, Ctrl-C, four signals and closing the terminal, just after a key. Ctrl-Z, with fg or a
  hangup. 25 kills while typing, of which none lost more than 0.2 s.
- Six games that start one egg at once, a lock that's removed, and a shelf of 30 with discards.
- A save that's empty, a pipe or a folder. Folders with odd, relative and linked names, and no HOME.
- Bursts of keys, a paste, a terminal that stops reading, sizes from 1 by 1 to 400 by 120, odd egg
  numbers, n after the last egg, and piping the game into itself.
