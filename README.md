# Number pyramids with gaps

In a number pyramid, every brick is the sum of the two beneath it. This command makes three
printable SVG sheets that share the same top numbers, for a mixed-ability class:

| Sheet | What's revealed | What a pupil does |
|-|-|-|
| `adding.svg` | the bottom row | adds |
| `backward.svg` | the top, and bricks below it | subtracts and adds |
| `unknown.svg` | the top, and bricks that lead to a dead end | calls a brick x, and solves ax + b = c |

Each has a worked key, such as `unknown-key.svg`. To print a page, open it in a browser.

## Running it

`stet build` writes the program to tmp/main.

    tmp/main                          # a page of each version in sheets/, with tops that it picks
    tmp/main 100                      # one pyramid on each sheet, with 100 at the top
    tmp/main 50 50 75 100             # one pyramid for each top
    tmp/main --rows 5 --paper letter --out sheets/friday --seed 7

Pyramids have 3 to 8 rows, and 4 by default. Those that don't fit go on to `adding-2.svg` and so
on. Every page shows its seed, and the same command with that `--seed` makes the same pages again.

A top can be up to 1,000,000. A very small one may be refused, since it leaves no room for a fair
puzzle. These tops and larger ones have plenty:

| Rows | 3 | 4 | 5 | 6 | 7 | 8 |
|-|-|-|-|-|-|-|
| Top | 16 | 32 | 64 | 128 | 256 | 512 |

It exits with 1 for a top that's too small, 2 for a bad option, and 3 if it can't save.

## How it works

Each brick is a combination of the bottom row. src/elimination.stet goes through the bricks in a
random order, and keeps each that isn't a combination of those before it. src/solver.stet then works
the puzzle as a pupil would, which gives both its label and its key. src/puzzle.stet holds the rules
that every puzzle has to meet.

## What's proved

These hold for every puzzle that the program makes, up to the point where it's drawn.

**Proved**
- Every brick is a positive whole number, and the sum of the two beneath it.
- The revealed bricks determine every other brick: no second pyramid fits them.
- A puzzle is classed as needing an unknown only if adding and subtracting get stuck, in any order.
- The solution has the right number for every brick. Each addition and subtraction in it, each pair
  of terms that it adds and its value of x are true of the pyramid.

**Checked on every run,** with a proof that the check can't be skipped
- No revealed brick follows from the others. For each, the program builds a second pyramid of
  positive whole numbers that agrees with all the clues but that one.
- The three versions have the top that was asked for, and the solver classes each as its version.

**Only tested**
- The pages show those puzzles, under the right labels, with no answers on a pupil's sheet. The
  tests read the SVG back, and mark it against a separate model.
- Each printed line of a key is true, and uses only what's known by then.
- "Adding only" needs no subtraction, and "Working backward" does.
- The elimination is right, and the search finds puzzles for the tops in the table.
- A failed save, or two runs at once, never leaves a sheet beside another run's key.
