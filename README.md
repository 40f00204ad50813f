# Number pyramids with gaps

In a number pyramid, every brick is the sum of the two beneath it. This command makes printable
pyramid puzzles for a mixed-ability class, each with a worked key. Everyone gets the same top
numbers, and the bricks that are revealed decide how hard the puzzle is.

| Level | What's revealed | What a pupil does |
|-|-|-|
| adding | the bottom row | adds |
| backward | the top, and bricks below it | subtracts and adds |
| unknown | the top, and bricks that lead to a dead end | adds up from the brick marked x, and solves ax + b = c |

A *lesson* has one sheet at each level, and a *class set* has a named sheet for each pupil.

## Making a lesson

Run `stet build`, which writes the program to tmp/main. Then give it a top for each question.

    $ tmp/main 50 75 100 --seed 7
    Tops: 50 75 100
    Seed: 7
    sheets/adding.svg
    sheets/adding-key.svg
    sheets/backward.svg
    sheets/backward-key.svg
    sheets/unknown.svg
    sheets/unknown-key.svg

To print a page, open it in a browser. Questions that don't fit go on to `adding-2.svg` and so on.

| Option | What it does | Default |
|-|-|-|
| `--rows 5` | sets the pyramids' height, from 3 to 8 | 4 |
| `--paper letter` | sets the size of the page | a4 |
| `--out friday` | names the folder to save in | sheets |
| `--seed 7` | repeats the puzzles of an earlier run | a new seed |

Every page shows its seed, and the same command with that `--seed` makes the same pages again.

### Choosing tops

A top can be up to 1,000,000. One below the smallest in this table is refused, since it leaves no
room for a fair puzzle. Just above it, puzzles have many 1s and look alike. A roomy top has plenty
of different puzzles.

| Rows | 3 | 4 | 5 | 6 | 7 | 8 |
|-|-|-|-|-|-|-|
| Smallest top | 6 | 11 | 24 | 42 | 89 | 163 |
| Roomy top | 16 | 32 | 64 | 128 | 256 | 512 |

If you give no tops, the program fills a page with different ones, in rising order, from the roomy
top to three times that. To repeat such a run, leave them out again or type them all in, in order.

You can give a top more than once. A sheet repeats a pyramid only when the program finds no other
that's free, and a mirror image counts as a different pyramid.

## Making a class set

List 1 to 40 pupils, one to a line, each with a level. You can give tops and options as for a
lesson, but every top has to be at least the roomy top, so that no two pupils have the same pyramid
for the same question.

    $ printf 'Ada Okafor, backward\nBen, adding\nChloe, unknown\n' > 7b.txt
    $ tmp/main --class 7b.txt --seed 1
    Tops: 58 65 69 76
    Seed: 1
    Pupils: 3 (adding 1, backward 1, unknown 1)
    Pages for each pupil: 1
    sheets/class.html
    sheets/class-key.html
    Old pages removed: 6

The last line appears because this run [cleared out](#the-output-folder) the lesson above.

Each file prints in one go from a browser, in list order. `class.html` has the named sheets, all
headed "Number pyramids" and in one color. `class-key.html` has the named keys, with each pupil's
level. To make a set again, keep its list as well as its seed, since adding, moving or changing the
level of one pupil can change everyone's puzzles.

### The list

The list is UTF-8 text. The level follows a line's last comma, in any letter case. A name has 1 to
40 characters, none of them a control character, and no two names are exactly alike. If a list is
refused, the message gives its first bad line.

A spreadsheet's CSV export works too, with or without a heading such as `Name,Level`. A line that's
a single quoted cell, as from a spreadsheet with one column, reads just as its contents would if
typed. Extra columns before the level become part of the name, so leave them out.

### Spare sheets

Add `--spares` to get a spare sheet at each level, for a new pupil or a change of level on the day.
The spares follow the last pupil in both files, and don't count toward the 40. Each has a number, as
in `Spare 1`, a line to write a name on, and pyramids that nobody else has for the same question.

To pick one out, look at the last keys, which give each spare's number and level. The order changes
with the seed, so that the class can't learn which number is the easy one.

If the set is already printed, run the same command again with its `--seed` and `--spares`, and
print only the new pages. For 30 pupils with 2 pages each, those start at page 61 of each file. If
an earlier release gave any pupil a pyramid twice, that set may come out differently, so copy its
keys first.

## The output folder

Before it saves, a run removes the pages that earlier lessons and class sets left in its folder. If
it doesn't use all their names again, its last line counts the rest, with a class file as one page.
To keep a page, rename it or move it to a subfolder, since write-protecting it won't do. A file that
can't be read stays, and one of your own goes only when a new page takes its place.

A name that the run needs is *blocked* if it's held by a link, a folder or anything else but a plain
file, by a file that it may not read, or by one of your own that it may not write. The run then
names that file, and saves and removes nothing.

The program exits with 1 for a top that's too small, and with 2 for a bad option or class list.
Neither changes any file. It exits with 3 if a name is blocked, or if it can't remove an old page or
save a new one. After a save that stops partway, run it again, since the folder may hold only part
of a lesson, or a class's sheets without their keys.

## Known limits

- An output folder that ends in `/.` is refused, so write `week` and not `week/.`.
- A key that you've made private doesn't stay so after a new run.
- A class file that's cut short is taken for one of your own, and isn't cleared out.
- With five rows or more, a backward or unknown sheet may repeat a pyramid though another is free.
  For each top and level, the search tries 50,000 random puzzles, and then every pyramid that's
  known to be fair on one fixed pattern of clues. With three or four rows, it tries them all.

## What's proved, and what's only tested

The proofs cover every puzzle that the program makes, and who it's chosen for. No proof says that
each puzzle is printed, on the right sheet and as the right question, or that a run always finishes
without a crash. The tests read the pages back, and mark them against a separate model.

### Every puzzle is fair

**It's proved** that every brick is a positive whole number and the sum of the two beneath it, and
that no second pyramid fits the revealed bricks.

**It's checked on every run** that no revealed brick follows from the others, and that each pyramid
has the top that was asked for. There's a proof that those checks can't be skipped.

**It's only tested** that the elimination that picks the clues is right.

### Every puzzle is at its sheet's level

**It's proved** that a page is only given puzzles at its level. An adding puzzle can be finished by
adding. A backward one can be finished by adding and subtracting, but by no order of additions
alone. An unknown one can't be finished by any order of additions and subtractions.

**It's only tested** that each page shows the right label and advice, and that a class's sheets have
no level's label or color.

### The keys are right

**It's proved** that each key is made from the same puzzles as its sheet, and for the same pupil.
The solution that it's written from finds every brick, and each step is true and uses only what's
revealed or already worked out. Every unknown puzzle has a brick to mark x, and no other puzzle
does. A pupil who adds and subtracts until stuck, in any order, finds that brick still empty, and
can add up from it to the solution's equation.

**It's only tested** that the key prints that solution faithfully, that the x is drawn in the right
brick, and that following the advice leads to no other equation.

### Pupils can't copy

**It's proved** that each of a lesson's levels, and each pupil or spare, is given one puzzle for
each top at their level, and that no two get the same pyramid for the same question.

**It's only tested** that a sheet holds no answers, even out of sight.

### The puzzles are varied

**It's only tested** that the search keeps to the preferences in NOTES.md, and that no sheet repeats
a pyramid while another is free. The tests list the free ones for scarce tops on three and four
rows, and for one run on five. **It's proved** that replacing repeats changes nothing if no sheet
has one.

### Your tops and your list are accepted

**It's proved** that a top is refused as too small if it's below the smallest top, or for a class
the roomy top, and never otherwise. The tops that the program picks are different, rising, and from
the roomy top to three times that. A list that's accepted has 1 to 40 pupils, with no two names
exactly alike.

**It's only tested** that every accepted top gets its puzzles, even for a full class with spares,
and that no top below the smallest has three fair ones. Accepting a good list, and reading the right
names and levels from it, is only tested too.

### You can make a set again, and add spares to it

**It's proved** that there's one spare at each level, with a number of its own and never a pupil's
name. Asking for spares changes no pupil's puzzles, as long as the search starts from the same tops
and seed.

**It's only tested** that the search does start that way, and that the pupils' pages stay the same
byte for byte. It's also only tested that the same tops, seed and list make the same pages, whether
the tops were picked or typed.

### The pages print well

**It's only tested** that the pages come in order, with the clues shaded and each name as written
and in its own direction, and that no text runs into other text or off the paper. That goes by
Arial's widths, so a name fits if its letters are on average no wider than an emoji. One test prints
class sets in Chromium, and checks that each page takes one side of the paper.

### Your own files are safe

**It's proved** that a run whose tops or list are refused changes no file, and that a run removes
only files that were found to be old pages. It does so only once the check for blocked names has
passed. It saves no page until they're cleared out, and none if a removal fails.

**It's only tested** that old pages and blocked names are found rightly, and that saving leaves your
other files alone. So is what happens after a failed save, a kill or a power cut: the folder never
holds pages of two runs, and your own file under a needed name is either as it was or replaced by
the whole new page. The tests also try a full disk, and two runs at once.

## Working on the code

NOTES.md has the rules that a change has to keep. These are the main modules in src/, in the order
that a run comes to them.

| Modules | What they do |
|-|-|
| main, class_list, quoting | read the options and the class list |
| lesson, class_set, printout, seating | turn a request into files, and decide who gets which puzzles |
| maker, searches, stock, patterns, tight | propose pyramids and patterns of clues, and pick the best |
| elimination | treats each brick as a combination of the bottom row, and keeps the independent ones |
| puzzle, solver, arithmetic, algebra | accept only fair puzzles, and work them as a pupil would |
| repeats | replaces a pyramid that a sheet has twice |
| sheet, key, working, page, page_kind, drawing | draw the pages |
| page_file, class_file, saving | name the files, recognize old ones and replace them |

A module's tests lie beside it, and those of the whole command are in src/command/. Printed seeds
depend on the order of the random draws, which src/printed_seeds.tests pins.

A change has to pass `stet prove --thorough` and `stet test --thorough --scripts`. Two checks are
left out of those: `slow/print.sh tmp/main` prints in Chromium, and
`stet run slow/smallest_tops.stet` works out the smallest tops from every pattern of clues.
