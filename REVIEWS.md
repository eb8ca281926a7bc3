# Reviews

## 2027-01-08, of 5809ba9
There's one bug, and it takes a save being copied in while its egg is being played. None turned up
in the rules of play. "The long dig" is egg 2, with w eight times, d, w, d ten times, and Space.

### Bug: a save that's restored during a game is written over, with no warning
1. Play the long dig, open the egg, and quit. Play the long dig again, and quit. The shelf has
   `Egg 2  1 tag  best 1`. Keep a copy of `egg-2.save`, as a backup would.
2. With an empty folder, start egg 2 and close the help.
3. Copy or move the backup into the folder, as a restore or a sync from another computer does. The
   shelf in a second terminal now has `Egg 2  1 tag  best 1`.
4. In the first terminal, press d, and quit.

**The right answer:** the best score is still 1 and the restored dig isn't lost, or else the game
says "Not saved". By rules 8 to 10 in NOTES.md, a dig comes back and a best score never goes down,
unless the game has said so. If the whole folder is swapped for the backup's in step 3, the game does
say "Not saved", and keeps the backup.

**What it did:** it gave no warning, and the shelf has `Egg 2  0 tags`. The restored dig and the best
score are both gone, and no copy is set aside. With Enter and y in place of d, the shelf has
`Egg 2  best 0`.

### For the owner to decide
Each of these was seen, and most look deliberate.
- **A damaged save leaves the shelf without a word.** Cut the only save short, and start with no
  number: a random egg starts with the help, as for a new player. "Save was damaged" only shows if I
  start that egg by its number, which I may not know if it was random. The ticket for saves allowed
  this, but rule 10 says that I'm told.
- **Leaving an egg drops a save that's still failing.** Open an egg while writes fail, and press n or
  q. Neither asks. The score is lost and the opened dig comes back, even if the disk recovers while
  I'm in the next egg. The comparison does say "Not saved". That then stays up in the next egg until
  my first change there, though that egg has nothing to save.
- **x can discard more than the shelf shows.** Leave the shelf open at `Egg 2  0 tags`, and tag bone
  in that egg in another terminal, and quit there. The row still has 0 tags while x asks, and y
  discards the newer dig for good.
- **A save that's removed during a game isn't written again until my next change.** Remove the folder
  and press q: it doesn't ask or say "Not saved", and the dig that was on the screen is gone.
- **An `egg-2.save` that's a symbolic link is never written,** and one that leads out of the folder
  isn't read either. The game says "Not saved". A link to the whole folder works.

NOTES.md also says that Alt with a key counts as Esc and then that key. Alt-] does change the letter,
but Alt-[ and Alt with an arrow do nothing.

### What else was tried, on the built program
- About 35,000 keys in six eggs, with quits and restarts, against a separate model of moving, tagging,
  letters, g and its ties, the echo, the slice on the screen and the score. They always agreed.
- Eggs 0 to 99,999, through a caller that isn't committed. Each passed at the first attempt, with 20
  to 22 bones that don't touch, and no hollow out of reach.
- Egg 1 with a dot in all 6,157 hollows and 807 tags of one letter. g took about 14 ms a press.
- Ending by q, Ctrl-C, four signals and closing the terminal, just after a key. Ctrl-Z, with fg or a
  hangup. 25 kills while typing, of which none lost more than 0.2 s.
- Six games that start one egg at once, a lock that's removed, and a shelf of 30 with discards.
- A save that's empty, a pipe or a folder. Folders with odd, relative and linked names, and no HOME.
- Bursts of keys, a paste, a terminal that stops reading, sizes from 1 by 1 to 400 by 120, odd egg
  numbers, n after the last egg, and piping the game into itself.

## 2027-01-08, of 1837289
The code is as it was in the review above, so this one looked elsewhere. There are two more bugs. The
first takes a slow disk, and the second only puts the shelf in the wrong order.

### Bug: on a slow disk, q freezes the game with no "Not saved", and a tag can be lost untold
1. Play the long dig without its Space, and quit.
2. Start egg 2 on a disk that takes 10 s to sync. This stands in for one:
   `strace -DDD -f -o /dev/null -e trace=fsync -e inject=fsync:delay_enter=10s tmp/main 2`
3. Press Space, and q 0.4 s later. The panel has "1 tag".
4. Wait 3 s, and close the terminal or send SIGKILL.

**The right answer:** "Not saved" shows within a second of the Space, as it does if I don't press q.
README.md and NOTES.md say that it shows while saving is a second behind, and by rule 10 I'm told
before a dig is lost.

**What it did:** the screen froze with no warning, and afterwards the shelf had `Egg 2  0 tags`. Left
alone, it stays frozen for 20 s, still with no warning, and then saves and quits. Ctrl-C, or Enter
and y, in place of q also freeze it with no warning, and SIGKILL then loses the tag too.

It needs no q if the slow call is `pwrite64` or `renameat`. With 3 s on either, press d, and d again
0.4 s later. The second d took 2.8 s to show, though no key should wait for a save, and "Not saved"
only flashed up for a moment once the wait was over.

### Bug: after the clock is set back, the egg that I played last isn't first on the shelf
1. Have a save for egg 5 that's dated an hour ahead, as it is once the clock is set back an hour. I
   changed the date in a real save, and left the clock alone.
2. Start egg 2 in one terminal, and egg 3 in another.
3. In egg 3, press d, a and d, a second apart, and quit.
4. Two seconds later, type the long dig in egg 2 in one burst, and quit.

**The right answer:** the shelf has eggs 2, 3 and 5 in that order, as it does without the changed
date. README.md says that the egg whose dig I last changed comes first, and NOTES.md that setting the
clock back doesn't bury what I play next.

**What it did:** the shelf has eggs 3, 2 and 5. So Enter plays the wrong one, but nothing is lost.

### For the owner to decide
Each of these was seen.
- **A key that's pressed while an egg is being opened acts on the comparison.** With 3 s syncs, "Open
  the egg?" stays up for 6 s after y, still offering n for no. Press n then, and the egg is opened
  anyway, the comparison flashes by, and the next egg starts. That comparison can't be seen again.
- **The help hides "Not saved".** At 80 by 24, let `ONE_SLICE_DIR` name an ordinary file. The help
  covers the warning and says "Digs are saved as you play", until I close it.
- **A folder that can't lock files is never saved to,** as on some network disks. With `flock`
  failing, the game says "Not saved" from start to end, though the folder can be written.
- **A paste that never ends takes every key, even Ctrl-C.** Send `ESC [ 200 ~` with no end mark, and
  the game no longer answers. That takes a faulty terminal or connection.

### What else was tried, on the built program
- Failures of `fsync`, `renameat`, `pwrite64` and `flock`, some of which cleared up, and a limit on
  file size. Each gave "Not saved", and left no part of a file behind.
- 250 garbled saves with a correct checksum. Each was called damaged or played, with no crash.
- A save from 2849d71, before g, which came back with the same screen.
- Stray files beside the saves: a sync's copies, names that aren't UTF-8, and 120,000 at once. A
  linked or non-UTF-8 HOME, an empty `ONE_SLICE_DIR`, and a working folder that's been removed.
- 400 eggs opened in one sitting, which stayed under 10 MB and leaked no files. An idle game uses no CPU.
- The shelf's selection around questions and discards. Keypad keys, a terminal's replies, mouse
  reports and bad UTF-8. NO_COLOR and five other settings of TERM. Warnings in terminals as narrow as
  39 columns or as short as 8 rows.
- The last 9,000 egg numbers and the first 3,000, through a caller that isn't committed. Each has 20
  to 22 bones, of at least 11 cells. A development build makes the same first 150 eggs.
