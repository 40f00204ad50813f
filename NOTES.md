# Notes

## Rules that must always hold
1. Every brick is a positive whole number, and the sum of the two beneath it.
2. The revealed bricks determine every other brick, so a pupil can't get a second right answer.
3. No revealed brick follows from the others. A clue that's forced only because bricks are positive
   whole numbers does follow from them. That rules out a top of 10 on four rows, and 20 on five.
4. Every puzzle is at its sheet's level. "Using an unknown" means that adding and subtracting get
   stuck, "Working backward" that they don't but adding alone does, and "Adding only" that adding
   will do. A pupil's level is the one beside their name, and there's one spare at each level.
5. For each question, every sheet has the top that the teacher asked for, and a pyramid of its own
   beneath it, so that one pupil's clues aren't a neighbor's answers. That goes for a lesson's three
   sheets, and for all of a class's pupils and spares, whatever their levels.
6. A sheet, over all its pages, repeats a pyramid only when no other is free: each that has a fair
   puzzle at its level is already on that sheet, or on another for that question. A backward or
   unknown puzzle never hides its top, even to avoid a repeat. With five rows or more, the rule goes
   by a bounded search. No run is refused over a repeat.
7. A sheet shows the clues and holds none of the answers, even out of sight. In a class set, it has
   no label or color that tells its level.
8. A key is for the very puzzles of its sheet, which in a class set has the same name or spare's
   number. Each of its lines is true, and uses only what's revealed or already worked out.
9. A pupil who adds and subtracts until stuck, and then adds up from the brick marked x, always
   reaches the equation in the key.
10. Every page of a class set shows its pupil's name as the teacher wrote it.
11. A top is refused only if it has no fair puzzles, whatever the seed. For a class, it's refused
    only if it's below the roomy top, whatever the list and the seed, with or without spares.
12. The same rows, tops, seed and any class list give the same puzzles, whether the tops were picked
    or typed. Asking for spares changes no pupil's puzzles or pages.
13. The folder never holds pages of two runs, of either kind, even after a save that fails or is
    killed. A file that the run has no permission to read doesn't count as a page: it stays, and
    blocks the run only if its name is needed. So an unreadable `adding-2.svg` stays beside a
    shorter lesson.
14. A run never removes or changes a teacher's own file, except by putting a new page in its place.
    That holds even if the disk is full or the run is killed.

## Other rules

### Puzzles
- One unknown is always enough, and the key never subtracts a term that has x in it. Clues that
  would need more aren't used.
- The search picks the best of 20 fair puzzles. It prefers, in this order: a bottom row that's new
  to the run, a backward puzzle that's at least half subtraction, a new pattern of clues, and few
  repeated numbers. Three rows have only one pattern that needs an unknown, the corners.
- Where fair puzzles are too rare for the search to find one, it uses a fixed pattern of clues.
- A repeat stays only if no pyramid is free for either of its questions, and it comes as late on the
  sheet as it can. No sheet gives up a pyramid to save another sheet from a repeat.

### Pages
- The limits of 8 rows and a top of 1,000,000 are what stays legible on a page.
- The x is small, and in the top left corner of an unshaded brick, so there's still room for the
  number. Only the sheets that need an unknown have it, and not their keys.
- A pupil's name is at the top right of each page, in place of the line to write it on. A long one
  is set in smaller type. It runs in the direction of its first letter, or from left to right if it
  has no letters.
- A spare's number goes where a pupil's name does, above the line to write a name on. If the list
  has a pupil called `Spare 1`, the spares skip that number, so that no two keys have the same name.

### Class lists
- A spreadsheet's empty row, which is a lone comma, is a blank line. Tabs and other languages'
  spaces count as spaces around a name or a level.
- A name's characters are Unicode code points, and names are compared just as they're written. So
  an accent that's stored apart from its letter counts toward the 40, and `Zoë` stored each way is
  two pupils, as `Ada` and `ada` are.
- Quotes that are part of a name stay, as in `Robert "Bob"` or `"Bob" Smith "Jr"`. In a quoted name,
  two stand for one, as a spreadsheet writes them.
- A list that's a link inside the output folder, and leads out of it, can't be read.

### The folder
- An old page, from any release, is known by what it says of the name that it was saved under: an
  SVG page by its title and footer, and a class file of any size by its title. It's still a page if
  its words or numbers were only retyped in a text editor. One that's been drawn on, or saved from a
  drawing program, is the teacher's own. A link is never a page, wherever it leads.
- If several names are blocked, the message gives the first that the run would have saved.
- If an old page can't be removed, or the disk fails on a file with a page's name, that file stays,
  and the run exits with 3 and saves nothing. Other old pages may be gone by then.
- A save that's killed may leave a hidden draft. It isn't counted as a page.
