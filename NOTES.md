# Notes

## Open questions
- Is a page that a teacher has edited still "a file that this program wrote"? Taken as no, so one
  that's been drawn on, or saved from a drawing program, stays. But one whose words or numbers were
  only retyped in a text editor looks just like a page, and is removed unless it's renamed. Telling
  those apart would take a checksum in every page, which would change the keys.
- Does a disk error make a file one that "can't be read"? Taken as no, since it may be an old page.
  The file stays, but the run exits with 3 and saves nothing. It goes on past a file that it has no
  permission to read.

## Rules that must always hold
1. Every brick is a positive whole number, and the sum of the two beneath it.
2. The three versions have the same top number, the one that the teacher asked for, and three
   different pyramids beneath it, so that one pupil's clues aren't a neighbor's answers.
3. The revealed bricks determine every other brick, so a pupil can't get a second right answer.
4. No revealed brick follows from the others. A clue that's forced only because bricks are positive
   whole numbers does follow from them. That rules out a top of 10 on four rows, and 20 on five.
5. A sheet's label is honest. "Using an unknown" means that adding and subtracting get stuck,
   "Working backward" that they don't but adding alone does, and "Adding only" that adding will do.
6. Every line of a key is true, and uses only what's revealed or already worked out.
7. A pupil's sheet shows the clues and none of the answers, and its key is for the same pyramids.
8. A top is refused only if it has no fair puzzles, whatever the seed.
9. The same rows, tops and seed give the same puzzles, whether the tops were picked or typed.
10. A pupil who adds and subtracts until stuck, and then adds up from the brick marked x, always
    reaches the equation in the key.
11. The folder never holds pages of two runs, even after a save that fails or is killed.
12. A run never removes or changes a teacher's own file, unless it needs that file's name.

## Other rules
- The limits of 8 rows and a top of 1,000,000 are what stays legible on a page.
- A run that's refused, for any of its tops or for a bad option, saves and removes nothing.
- Where fair puzzles are too rare for the search to find one, it uses a fixed pattern of gaps.
- One unknown is always enough, and the key never subtracts a term that has x in it. Clues that
  would need more aren't used.
- The x is small, and in the top left corner of an unshaded brick, so there's still room for the
  number. Only the pupil's "Using an unknown" sheet has it.
- The search picks the best of 20 fair puzzles. It prefers, in this order: a bottom row that's new
  to the run, a backward puzzle that's at least half subtraction, a new pattern of gaps, and few
  repeated numbers. Three rows have only one pattern that needs an unknown, the corners.
- With no tops given, it picks different ones, in rising order, from the roomy top to three times
  that.
- An old page is known by its title and footer, which give the name that it was saved under. That
  goes for pages from earlier releases too. A link is never a page, wherever it leads.
- If an old page can't be removed, the run exits with 3 and saves nothing. Other old pages may be
  gone by then.
- A save that's killed may leave a hidden draft. It isn't counted as a page.
