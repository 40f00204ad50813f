# Number pyramids with gaps

In a number pyramid, every brick is the sum of the two beneath it. This command makes three
printable SVG sheets that share the same top numbers, for a mixed-ability class:

| Sheet | What's revealed | What a pupil does |
|-|-|-|
| `adding.svg` | the bottom row | adds |
| `backward.svg` | the top, and bricks below it | subtracts and adds |
| `unknown.svg` | the top, and bricks that lead to a dead end | adds up from the brick marked x, and solves ax + b = c |

Each has a worked key, such as `unknown-key.svg`. To print a page, open it in a browser. It can also
make a [class set](#a-class-set), with a named sheet for each pupil.

## Running it

`stet build` writes the program to tmp/main.

    tmp/main                          # a page of each version in sheets/, with tops that it picks
    tmp/main 100                      # one pyramid on each sheet, with 100 at the top
    tmp/main 50 50 75 100             # one pyramid for each top
    tmp/main --rows 5 --paper letter --out sheets/friday --seed 7

Pyramids have 3 to 8 rows, and 4 by default. Those that don't fit go on to `adding-2.svg` and so
on. Every page shows its seed, and the same command with that `--seed` makes the same pages again.
If it picked the tops, you can leave them out again or type them all in, in order.

Before it saves, a run removes the pages that earlier runs left in its folder. If it doesn't use all
their names again, its last line counts the rest, as in `Old pages removed: 6`. To keep a page,
rename it or move it to a subfolder: write-protecting it won't do. A file that can't be read stays,
and one of your own goes only when a new page takes its place.

A name that the run needs is blocked if it's held by a link, a folder or anything else but a plain
file, by a file that it may not read, or by one of your own that it may not write. The run then
names that file, and saves and removes nothing.

A top can be up to 1,000,000. One below the smallest in this table is refused, since it leaves no
room for a fair puzzle. Just above it, puzzles have many 1s and look alike. A roomy top has plenty.

| Rows | 3 | 4 | 5 | 6 | 7 | 8 |
|-|-|-|-|-|-|-|
| Smallest top | 6 | 11 | 24 | 42 | 89 | 163 |
| Roomy top | 16 | 32 | 64 | 128 | 256 | 512 |

A sheet, over all its pages, repeats a pyramid only when no other is free: each that has a fair
puzzle at its level is already on that sheet, or on another for that question. That goes for a
class's sheets and spares too. A mirror image counts as a different pyramid.

With three or four rows, the search for a free pyramid tries them all. With five or more it has a
limit: for each top and level, it tries 50,000 random puzzles, and then every pyramid that's known
to be fair on one fixed pattern of clues. That misses none for adding, but may at the other levels.

It exits with 1 for a top that's too small, 2 for a bad option or class list, and 3 if a name is
blocked, or it can't remove an old page or save a new one.

## A class set

    tmp/main --class 7b.txt           # works with tops, and with every other option

The list has 1 to 40 pupils, one to a line. The level follows the last comma, in any letter case.

    Ada Okafor, backward
    Ben, adding
    Chloe, unknown

A spreadsheet's export works too, if it's saved as CSV in UTF-8, with or without a heading such as
`Name,Level`. A name has 1 to 40 characters, none of them a control character, and no two names are
exactly alike. If a list is refused, the message gives its first bad line.

A line that's a single quoted cell, as from a spreadsheet with one column, reads just as its
contents would if typed. Extra columns before the level become part of the name, so leave them out.

Each pupil gets one puzzle for each top, at their level, and no two have the same pyramid for the
same question. That takes room, so every top has to be at least the roomy top. It saves two files,
which each print in one go from a browser, in list order:

| File | What it holds |
|-|-|
| `class.html` | the named sheets, all headed "Number pyramids" and in one color |
| `class-key.html` | the named keys, with each pupil's level |

To make a set again, keep its list as well as its seed, since adding, moving or changing the level
of one pupil can change everyone's puzzles. Either kind of run clears out the other's files, and a
class file counts as one old page.

### Spare sheets

    tmp/main --class 7b.txt --spares

This adds three spare sheets, one at each level, for a new pupil or a change of level on the day.
They follow the last pupil in both files, and don't count toward the 40. Each has a number, as in
`Spare 1`, a line to write a name on, and pyramids that nobody else has for the same question.

To pick one out, look at the last keys: each gives a spare's number and its level. The order changes
with the seed, so that the class can't learn which number is the easy one.

If the set is already printed, run the same command again with its `--seed` and `--spares`, and
print only the new pages. For 30 pupils with 2 pages each, those start at page 61 of each file. If
an earlier release gave any pupil a pyramid twice, that set may come out differently, so copy its
keys first.

## How it works

Each brick is a combination of the bottom row. src/elimination.stet goes through the bricks in a
random order, and keeps each that isn't a combination of those before it. src/solver.stet then works
the puzzle as a pupil would, which gives both its label and its key. src/puzzle.stet holds the rules
that every puzzle has to meet. Where fair puzzles are too rare to find at random, src/tight.stet has
a pattern of clues that always works. A class can use up most of a top's pyramids, so where the
random ones are all taken, src/maker.stet goes through that pattern's pyramids in order. Last, if a
sheet has a pyramid twice, src/repeats.stet replaces it with a free one from src/stock.stet.

## What's proved

The proofs cover every puzzle that the program makes, and who it's chosen for. Putting the puzzles
on pages is only tested: no proof says that each one is printed, on the right pupil's sheet and as
the right question. Nor is it proved that a run always finishes without a crash.

**Proved**
- Every brick is a positive whole number, and the sum of the two beneath it.
- The revealed bricks determine every other brick: no second pyramid fits them.
- The three versions of a question are three different pyramids.
- In a class set, one puzzle is chosen for each pupil or spare and each top, at their level. No two
  of them get the same pyramid for the same question.
- Replacing repeats changes no puzzle if no sheet has a repeat.
- Each key in a class set is made from the same name and puzzles as its sheet.
- There's one spare at each level. Each has a number of its own, and never a pupil's name.
- Asking for spares changes no pupil's puzzles, as long as the search starts from the same tops and
  seed. That it does is only tested.
- A class list that's accepted has 1 to 40 pupils, with no two names exactly alike. Accepting a good
  list, and reading the right names and levels from it, is only tested.
- A page is only given puzzles that earn its version's label:
  - "Adding only" can be finished by adding.
  - "Working backward" can be finished by adding and subtracting, but by no order of additions
    alone.
  - "Using an unknown" can't be finished by any order of additions and subtractions.
- The solution that a key is written from has the right number for every brick. Its additions,
  subtractions, sums with x in them and value of x are all true.
- That solution finds every empty brick, and each step uses only what's revealed or already worked
  out.
- Every "Using an unknown" puzzle has a brick to mark x, and no other puzzle does. A pupil who adds
  and subtracts until stuck, in any order, finds that brick still empty, and can add up from it to
  the solution's equation.
- The tops that it picks are different, rising, and from the roomy top to three times that.
- A top is refused as too small if it's below the smallest top, or for a class the roomy top, and
  never otherwise.
- A run that's refused changes no file.
- A run removes only files that were found to be old pages. It clears them out only once the check
  for blocked names has passed. No page is saved before that's done, or if a removal fails. Finding
  the old pages and the blocked names is only tested, and so is that saving the new pages leaves
  your other files alone.

**Checked on every run,** with a proof that the check can't be skipped
- No revealed brick follows from the others. For each, the program builds a second pyramid of
  positive whole numbers that agrees with all the clues but that one.
- The three versions, and every pupil's and spare's puzzles, have the top that was asked for.

**Only tested**
- The pages show those puzzles in order, with the right label and advice, the clues shaded, and no
  answers on a pupil's sheet. The tests read the SVG back, and mark it against a separate model.
- A class's files have every pupil's pages in list order, and then any spares'. Each has its own
  puzzles, and the name as written. The sheets have no level's label or color, and nothing hidden.
  `slow/print.sh` prints both files in Chromium, and checks that each page takes one side of the
  paper.
- A name is set to run in the direction of its first letter, and keeps its own quotes.
- With spares, both files are the same byte for byte up to the end of the last pupil's pages. Each
  spare's pages and keys show its number, and count from 1. Three sample sets still get the puzzles
  that they had before there were spares.
- The x is drawn in the brick that the printed key calls x, with room left for the number. A pupil
  who follows the advice from there comes to the printed equation, and to no other.
- The key prints the solution faithfully. The tests follow each printed line from the clues alone.
- Numbers fit their bricks, and no text runs into other text or off the paper. This goes by Arial's
  widths, and not by a real browser. A name fits if its letters are on average no wider than an
  emoji.
- The search keeps to the preferences in NOTES.md, such as not repeating a bottom row.
- No sheet repeats a pyramid while another is free. The tests list the free ones by a separate
  model, for scarce tops on three and four rows, and for one on five.
- The elimination is right, and every top that's accepted gets its puzzles. At the roomy top of
  every height, each level has enough pyramids for 40 pupils and 3 spares without any luck.
- No top below the smallest has three fair puzzles. `stet run slow/smallest_tops.stet` tries every
  pattern of clues that shows the top.
- The same tops, seed and any list make the same pages, whether the tops were picked or typed.
- A failed save, a kill, a power cut, or two runs at once, never leaves pages of two runs, of
  either kind. After a save that stops partway, run it again: the folder may hold only part of a
  lesson, or a class's sheets without their keys.
- After a failed save, a full disk, a kill or a power cut, your own file under a needed name is
  either as it was, or replaced by the whole new page.
- Old pages are told from a teacher's own files, all of them are removed, and the count is right.
