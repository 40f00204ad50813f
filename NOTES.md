# Notes

## Open questions
- Does a clue "follow from the others" if only the ban on zero, negatives and fractions forces it?
  Taken as yes, which is the stricter reading. So the smallest tops are refused: a top of 8 on four
  rows would give away the whole pyramid by itself.
- Are the three versions one pyramid with different clues? Taken as no. They share the top and,
  where the top leaves a choice, have different bottom rows, so that one pupil's clues aren't a
  neighbor's answers.

## Rules that must always hold
1. Every brick is a positive whole number, and the sum of the two beneath it.
2. The three versions have the same top number, the one that the teacher asked for.
3. The revealed bricks determine every other brick, so a pupil can't get a second right answer.
4. No revealed brick follows from the others.
5. A sheet's label is honest. "Using an unknown" means that adding and subtracting get stuck,
   "Working backward" that they don't but adding alone does, and "Adding only" that adding will do.
6. Every line of a key is true, and uses only what's revealed or already worked out.
7. A pupil's sheet shows the clues and none of the answers, and its key is for the same pyramids.
