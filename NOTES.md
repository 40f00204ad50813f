# Notes

## Open questions
- Should an unreadable file with a page's name block a run that doesn't need that name? Taken as no,
  since only a needed name is blocked. So an old `adding-2.svg` that can't be read stays beside a
  shorter lesson, and doesn't count as a page for rule 11.
- Should a backward or unknown puzzle ever hide its top, to avoid a repeat? Taken as no, since the
  README says that those levels reveal it. So for rule 18, only puzzles that show the top count.

## Rules that must always hold
1. Every brick is a positive whole number, and the sum of the two beneath it.
2. The three versions have the same top number, the one that the teacher asked for, and three
   different pyramids beneath it, so that one pupil's clues aren't a neighbor's answers.
3. The revealed bricks determine every other brick, so a pupil can't get a second right answer.
4. No revealed brick follows from the others. A clue that's forced only because bricks are positive
   whole numbers does follow from them. That rules out a top of 10 on four rows, and 20 on five.
5. A sheet's label is honest. "Using an unknown" means that adding and subtracting get stuck,
   "Working backward" that they don't but adding alone does, and "Adding only" that adding will do.
6. Every line of a key is true, and uses only what's revealed or already worked out.
7. A pupil's sheet shows the clues and none of the answers, and its key is for the same pyramids.
8. A top is refused only if it has no fair puzzles, whatever the seed. For a class, it's refused
   only if it's below the roomy top, whatever the list and the seed, with or without spares.
9. The same rows, tops, seed and any class list give the same puzzles, whether the tops were picked
   or typed.
10. A pupil who adds and subtracts until stuck, and then adds up from the brick marked x, always
    reaches the equation in the key.
11. The folder never holds pages of two runs, of either kind, even after a save that fails or is
    killed.
12. A run never removes or changes a teacher's own file, except by putting a new page in its place.
    That holds even if the disk is full or the run is killed.
13. No two pupils in a class set have the same pyramid for the same question, whatever their levels.
    A spare counts as a pupil here, since whoever is handed it works beside the rest.
14. Each pupil's puzzles are fair and at the level beside their name, and the key with their name is
    for those very puzzles.
15. `class.html` holds no answers, even out of sight, and no label or color that tells a level.
16. Asking for spares changes no pupil's puzzles or pages, even in a set from before there were
    spares, unless rule 18 changes that set anyway.
17. There's one spare at each level. Its puzzles are fair and at that level, and the key with its
    number is for those very puzzles.
18. A sheet, over all its pages, repeats a pyramid only when no other is free: each that has a fair
    puzzle at its level is already on that sheet, or on another for that question. That includes
    spares. With five rows or more, it goes by a bounded search. No run is refused over a repeat,
    and one that had no repeat before this rule keeps its puzzles.
19. Every page of a class set shows its pupil's name as the teacher wrote it.

## Other rules
- The limits of 8 rows and a top of 1,000,000 are what stays legible on a page.
- A run that's refused, for any of its tops, a bad option or a bad class list, saves and removes
  nothing.
- Where fair puzzles are too rare for the search to find one, it uses a fixed pattern of gaps.
- One unknown is always enough, and the key never subtracts a term that has x in it. Clues that
  would need more aren't used.
- The x is small, and in the top left corner of an unshaded brick, so there's still room for the
  number. Only the sheets that need an unknown have it, and not their keys.
- The search picks the best of 20 fair puzzles. It prefers, in this order: a bottom row that's new
  to the run, a backward puzzle that's at least half subtraction, a new pattern of gaps, and few
  repeated numbers. Three rows have only one pattern that needs an unknown, the corners.
- A repeat stays only if no pyramid is free for either of its questions, and it comes as late on the
  sheet as it can. No sheet gives up a pyramid to save another sheet from a repeat.
- With no tops given, it picks different ones, in rising order, from the roomy top to three times
  that.
- An old page is known by its title and footer, which give the name that it was saved under. That
  goes for pages from earlier releases too. A link is never a page, wherever it leads.
- An old class file is known by its title, which says whether it's the sheets or the keys. It counts
  as one old page, however large it is.
- A page or a class file that's been drawn on, or saved from a drawing program, is the teacher's
  own, and stays. One whose words or numbers were only retyped in a text editor is still a page, and
  is removed unless it's renamed.
- A file that the run has no permission to read isn't a page. It stays, and the run goes on unless
  it needs the name. After a disk error on a file with a page's name, the file stays, but the run
  exits with 3 and saves nothing.
- If several names are blocked, the message gives the first that the run would have saved.
- If an old page can't be removed, the run exits with 3 and saves nothing. Other old pages may be
  gone by then.
- A save that's killed may leave a hidden draft. It isn't counted as a page.
- A class list is UTF-8. A spreadsheet's empty row, which is a lone comma, is a blank line. Tabs and
  other languages' spaces count as spaces around a name or a level.
- A name's characters are Unicode code points, and names are compared just as they're written. So
  an accent that's stored apart from its letter counts toward the 40, and `Zoë` stored each way is
  two pupils, as `Ada` and `ada` are.
- Quotes that are part of a name stay, as in `Robert "Bob"` or `"Bob" Smith "Jr"`. In a quoted name,
  two stand for one, as a spreadsheet writes them.
- A pupil's name is at the top right of each page, in place of the line to write it on. A long one
  is set in smaller type. It runs in the direction of its first letter, or from left to right if it
  has no letters.
- A spare's number goes where a pupil's name does, above the line to write a name on.
- The seed shuffles the spares' levels, so that a spare's number doesn't tell its level.
- If the list has a pupil called `Spare 1`, the spares skip that number, so that no two keys have
  the same name.
- A list that's a link inside the output folder, and leads out of it, can't be read.
