# Notes

## Rules that must always hold
1. All three slice directions agree about every cell that they share.
2. There's a passage from where I start to every bone.
3. Two linked tags are a correct match when they lie in the same unbroken bone, and only then.
4. My probe only moves through hollows, a cell at a time, within the slice that I see. Swinging the
   slice never moves it.
5. My tags are always on bone, and tagging one cell never changes the tag on another.
6. I score 100 exactly when every bone is traced in full and no match is wrong. I can do that in
   every egg, and putting one letter on everything doesn't earn it.
7. The echo is silent only when every bone has a tag.

## Other rules
- The probe can't enter bone. It tags a bone that it touches.
- A bone is unbroken if its cells join face to face. So the two pieces of a cracked bone are two
  bones, and tags on either side of the crack don't match.
- Two bones never touch, even at a corner.
- The passages reach both ends of every bone, as README.md defines them. Any other tip may be buried.
- Every hollow can be reached. A sealed one is crystal.
- Space tags the bone that the probe faces. If it faces none, it turns to one that it touches in the
  slice, trying left, right, up and then down. A tag with another letter is replaced.
- A key that's pressed during a swing acts in the new slice.
- There are 26 letters. If all are in use, n keeps the current one.
- Each letter's tags are linked by the shortest lines that join them all, and each link is one match.
  Where lines tie, the tags' places decide, so the same tags always make the same matches.
- If several letters are on one bone, only the best counts. Percentages are rounded down.
- A tag quiets the echo for all bone within four cells, so that the echo doesn't give away which
  spots belong together. Only its last hint, toward a bone with no tag, may give that away.
- Opening the egg is final, so it asks first. Quitting with q asks if there are tags to lose, and
  Ctrl-C never does. Nothing is saved.
- In the comparison, a letter is written at the middle one of its tags, and at the middle of each
  bone that the list gives it to. It looks as it does in the list, and keeps to that cell as the
  pictures turn. On one character, a × hides any letter, and a letter hides those later in the
  alphabet. A and N share a color, as do B and O and so on. The panel's sketch has no letters.
- On a small terminal, the list of bones gets its room before the two skeletons do.
- Alt with a key counts as Esc and then that key, since a terminal sends the same for both.
- An egg's number is from 0 to 4,294,967,295, and a random one is below 100,000. Numbered eggs
  stay as they are from one version to the next.
