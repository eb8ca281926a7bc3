# Notes

## Open questions
- The spec doesn't say whether the probe can enter a bone. Here it can't: it stays in the hollows,
  and tags a bone that it touches.
- The spec doesn't say what makes a bone unbroken. Here its cells have to join face to face, so the
  two halves of a cracked bone are two bones, and tags on either side of the crack don't match.

## Rules that must always hold
1. All three slice directions agree about every cell that they share.
2. There's a passage from where I start to every bone.
3. Two of my tags are a correct match when they lie in the same unbroken bone, and only then.
4. My probe only moves through hollows, a cell at a time, within the slice that I see. Swinging the
   slice never moves it.
5. My tags are always on bone, and tagging one cell never changes the tag on another.
6. A perfect score can be earned in every egg, and putting one letter on everything doesn't earn it.
