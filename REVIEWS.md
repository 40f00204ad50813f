# Reviews

## 2027-01-07, at a5e1bf4

Two small bugs. No unfair puzzle, wrong label, wrong key or lost file was found.

### What was tried
- 1,200 random lessons and class sets, at every height, with tops from the smallest to 1,000,000. A
  separate checker read all 49,909 puzzles back from the pages, and checked the sums, the clues, the
  labels, the x, each line of the keys and the rule against shared pyramids.
- Each of those class sets with and without `--spares`, and 48 more against the program from before
  spares. The pupils' pages were the same, byte for byte.
- Odd lists (quotes, markup, extra columns, other separators, names like `Spare 2`, a pipe) and odd
  options.
- Four runs at once, killed runs, links, a class file cut short, and one output folder in another.
- The look of the pages in Chromium, and printing on both papers.
- The slowest searches. A full class with spares, on 8 rows with 10 tops from 512, took 10 s.

### Bugs

**1. A pupil can get the same puzzle twice on one sheet.**

    seq 30 | sed 's/.*/Pupil &, adding/' > list.txt
    tmp/main --rows 3 20 20 20 20 20 20 --class list.txt --seed 1

- Right answer: six different puzzles on each sheet. No written rule promises that, but nobody would
  set a pupil the same question twice. The README allows a repeated top, and says that a roomy one
  has plenty of puzzles. A top of 20 has 81 pyramids, which is enough for each pupil to have six and
  still share none for the same question.
- What it did: it exits with 0, and Pupil 2's questions 2 and 4 are both the bottom row 5, 7, 1.
  Pupils 5, 23, 27 and 30 have a repeat too. Some pupil had one with every seed from 1 to 20, and
  with 18 of those 20 when the class had ten pupils at each level. Six tops of 30 did it with 8 of
  the 20. It wasn't seen on four rows, or without `--class`.

**2. A name with quotes is garbled in a one-column spreadsheet's export.** The cell
`Robert "Bob" Smith, adding` is exported as this line:

    "Robert ""Bob"" Smith, adding"

- Right answer: the name `Robert "Bob" Smith`. The README says that a spreadsheet's export works,
  and NOTES.md that in a quoted name two quotes stand for one. The lines `"Ada, unknown"` and
  `"Robert ""Bob"", adding"`, from the same kind of export, are read rightly.
- What it did: `tmp/main 100 --class list.csv` exits with 0, and heads the sheet and the key with
  `"Robert ""Bob"" Smith`.

### For the owner to decide
These look deliberate, or are named in README.md or NOTES.md, but could hurt a teacher.
- **Should a page show which list it came from?** Add a 31st pupil to a list of 30 and keep the
  seed, as a teacher might after handing out a spare. All 30 pupils and all 3 spares get other
  puzzles, under the same names and footers. Each pupil's question 1 stays the same, so the new key
  looks right at a glance. The run replaces the old keys, and only the old list brings them back.
- **Should a class file that's been added to survive a class run?** With a note added to
  `class-key.html`, running again with `--spares` replaced the file without a word, since it needs
  the name. A name that was retyped in the file is lost too, to either kind of run.
- **Should a class file that's cut short be cleared out?** It's taken for the teacher's own, so its
  sheets stay beside the next lesson's, while their keys are removed.
- **Should a link with a new page's name be refused before the clearing out?** With `class.html` as
  a link, a class run removes the old keys, and then exits with 3 and saves nothing. What the link
  leads to isn't touched.
- **Does the advice tell the class too much?** A class sheet has no label, but its line of advice
  differs by level, on a spare too.
- **Should a line with two pupils be refused?** `Ada, adding, Ben, unknown` makes one sheet, for
  `Ada, adding, Ben`, since the level follows the last comma.

## 2027-01-07, a second review, at f0401ca

Four more small bugs, and bug 1 reaches further than was seen. The puzzles' fairness and the keys'
working weren't checked again. Bugs 1 and 2 are still open.

### What was tried
- Files and folders that are unreadable or write-protected, a folder with a page's name, hard links,
  and about 40 ways to name the folder or the list.
- 998 saves with one system call made to fail, as on a full or failing disk. None mixed two runs,
  crashed, or exited with 0 and the wrong pages.
- Four earlier builds, with 40 lessons each. Today's program makes the same puzzles from their
  seeds, and clears out all of their pages.
- Every top from the smallest to the roomy one, at every height. Each got three different pyramids
  with that top, in half a second at most.
- 1,167 odd names from a CSV library, read back from the sheets, and other shapes of export.
- The widest names and right-to-left ones, measured in Chromium, and a key of 430 pages printed.

### Bugs
To see bugs 3 and 4 as root, put `setpriv --bounding-set=-dac_override,-dac_read_search,-fowner`
before `tmp/main`, so that file modes apply.

**3. A run that saves nothing still deletes the teacher's own, write-protected key.**

    echo 'Ada, adding' > list.txt
    tmp/main --class list.txt --seed 1
    echo '<p>My notes</p>' | tee -a sheets/class.html >> sheets/class-key.html
    chmod a-w sheets/class*.html
    tmp/main --class list.txt --seed 2

- Right answer: both files are replaced, or both stay. They've been added to, so they're the
  teacher's own. Rule 12 gives up such a file only for its name, and this run never uses the name.
- What it did: it exits with 3, and says only `"sheets/class.html": access is denied`, as if the
  protection had held. But `class-key.html` is gone, notes and all, with nothing in its place. A
  full disk loses it too, with no file protected.

**4. An unreadable old sheet whose name is needed stops the run, and leaves two lessons mixed.**

    tmp/main 100 --seed 1
    chmod 000 sheets/backward.svg
    tmp/main 100 --seed 2

- Right answer: six pages of seed 2. The README says that a file that can't be read stays "unless a
  new page needs the name", and rule 11 forbids pages of two runs even after a failed save. An
  unreadable `backward-key.svg` is replaced.
- What it did: it exits with 3, and leaves `adding.svg` and its key from seed 2, beside
  `backward.svg` from seed 1. Running it again, as the README advises, fails in the same way.

**5. A Hebrew or Arabic name that ends in a period or an apostrophe is shown in the wrong order.**
The list is this line, which is "Noa K.", a first name and an initial:

    נועה כ., adding

- Right answer: the period follows the initial, at the left end. The class set's ticket says that a
  name may be in any language, and that every page shows it as written.
- What it did: in Chromium, the sheet and the key have the period at the right end, so the name
  reads as ".Noa K". The same happens to the name below, which is "George", and whose last
  apostrophe is part of its spelling. An Arabic name with an initial does it too.

      ג'ורג'

**6. An output folder that ends in `/.` is refused.** Run `tmp/main 100 --out week/.`

- Right answer: the pages are saved in `week`, as they are with `week/`, `week/./` or `.` itself.
- What it did: it exits with 3, and says `"(an invalid path, such as one with a name that's empty,
  . or .., or contains a slash)": the path or the operation is invalid`. Nothing is lost.

**Bug 1 also happens without `--class`, and on four rows,** with a top below the roomy one.
`tmp/main --rows 3 10 10 10 10 10 10 --seed 2` gives `unknown.svg` the corners 5 and 1 in both
questions 1 and 5, though 12 fair puzzles exist. `tmp/main 12 12 12 12 --seed 2` gives `adding.svg`
the row 5, 1, 1, 1 twice, of 9 rows. About half of the seeds from 1 to 20 have such a repeat.

### For the owner to decide
- **Is a mirror image the same pyramid?** It counts as different, but has all the same answers, from
  right to left. `tmp/main 20 --seed 2` gives the adding sheet 4, 3, 2, 1 and the backward one
  1, 2, 3, 4. In a class of 30 with picked tops, each of 20 seeds had such pairs for the same
  question: 1 to 11 of them on four rows, and 17 to 40 on three.
- **Should an export with a third column be refused?** It's accepted, with the extra cell in the
  name. A table that starts in column B heads a sheet `,Ada`. One with last term's level heads it
  `Ada,adding`, for the class to see. Yet an empty last column, as in `Ada,adding,`, is refused.
- **Should a key that was made private stay so?** After `chmod 600 sheets/class-key.html`, running
  again with `--spares` left it readable by everyone, with each pupil's name and level.
