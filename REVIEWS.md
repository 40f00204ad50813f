# Reviews

## 2027-01-07, at a5e1bf4

Two small bugs. No unfair puzzle, wrong label, wrong key or lost file was found.

### What was tried
- 1,200 random lessons and class sets, at every height, with tops from the smallest to 1,000,000. A
  separate checker read all 49,909 puzzles back from the pages, and checked the sums, the clues, the
  labels, the x, each line of the keys and the rule against shared pyramids.
- Each of those class sets with and without `--spares`, and 48 more against the program from before
  spares. The pupils' pages were the same, byte for byte.
- Odd lists (quotes, markup, extra columns, other separators, names like `Spare 2`, a pipe) and odd
  options.
- Four runs at once, killed runs, links, a class file cut short, and one output folder in another.
- The look of the pages in Chromium, and printing on both papers.
- The slowest searches. A full class with spares, on 8 rows with 10 tops from 512, took 10 s.

### Bugs

**1. A pupil can get the same puzzle twice on one sheet.**

    seq 30 | sed 's/.*/Pupil &, adding/' > list.txt
    tmp/main --rows 3 20 20 20 20 20 20 --class list.txt --seed 1

- Right answer: six different puzzles on each sheet. No written rule promises that, but nobody would
  set a pupil the same question twice. The README allows a repeated top, and says that a roomy one
  has plenty of puzzles. A top of 20 has 81 pyramids, which is enough for each pupil to have six and
  still share none for the same question.
- What it did: it exits with 0, and Pupil 2's questions 2 and 4 are both the bottom row 5, 7, 1.
  Pupils 5, 23, 27 and 30 have a repeat too. Some pupil had one with every seed from 1 to 20, and
  with 18 of those 20 when the class had ten pupils at each level. Six tops of 30 did it with 8 of
  the 20. It wasn't seen on four rows, or without `--class`.

**2. A name with quotes is garbled in a one-column spreadsheet's export.** The cell
`Robert "Bob" Smith, adding` is exported as this line:

    "Robert ""Bob"" Smith, adding"

- Right answer: the name `Robert "Bob" Smith`. The README says that a spreadsheet's export works,
  and NOTES.md that in a quoted name two quotes stand for one. The lines `"Ada, unknown"` and
  `"Robert ""Bob"", adding"`, from the same kind of export, are read rightly.
- What it did: `tmp/main 100 --class list.csv` exits with 0, and heads the sheet and the key with
  `"Robert ""Bob"" Smith`.

### For the owner to decide
These look deliberate, or are named in README.md or NOTES.md, but could hurt a teacher.
- **Should a page show which list it came from?** Add a 31st pupil to a list of 30 and keep the
  seed, as a teacher might after handing out a spare. All 30 pupils and all 3 spares get other
  puzzles, under the same names and footers. Each pupil's question 1 stays the same, so the new key
  looks right at a glance. The run replaces the old keys, and only the old list brings them back.
- **Should a class file that's been added to survive a class run?** With a note added to
  `class-key.html`, running again with `--spares` replaced the file without a word, since it needs
  the name. A name that was retyped in the file is lost too, to either kind of run.
- **Should a class file that's cut short be cleared out?** It's taken for the teacher's own, so its
  sheets stay beside the next lesson's, while their keys are removed.
- **Should a link with a new page's name be refused before the clearing out?** With `class.html` as
  a link, a class run removes the old keys, and then exits with 3 and saves nothing. What the link
  leads to isn't touched.
- **Does the advice tell the class too much?** A class sheet has no label, but its line of advice
  differs by level, on a spare too.
- **Should a line with two pupils be refused?** `Ada, adding, Ben, unknown` makes one sheet, for
  `Ada, adding, Ben`, since the level follows the last comma.
