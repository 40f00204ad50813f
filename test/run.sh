#!/bin/sh
# Runs the built program, $PROGRAM, in an empty folder.
set -eu

"$PROGRAM" 100 > printed
grep -qx 'Tops: 100' printed
for level in adding backward unknown; do
  grep -q '</svg>' "sheets/$level.svg"
  grep -q '>100<' "sheets/$level-key.svg"
done

# The tallest pyramids, at the smallest top with plenty of room and at the largest that's allowed.
"$PROGRAM" --rows 8 --out tall 512 1000000 > printed
grep -q '>512<' tall/unknown.svg
grep -q '>1000000<' tall/unknown-2.svg

# The longest search: the smallest top that has fair puzzles.
"$PROGRAM" --rows 8 --out tight 163 > printed
grep -q '>163<' tight/unknown.svg

# A top that can be built, but has no fair puzzle.
code=0
"$PROGRAM" --rows 8 --out refused 128 2> message || code=$?
[ "$code" = 1 ]
grep -q 'try a top of 512 or more' message
[ ! -e refused ]

# A short run after a long one of the fullest pages, beside a pipe and a name that isn't UTF-8.
"$PROGRAM" --rows 8 --out week $(seq 999901 1000000) > printed
mkfifo week/adding-101.svg
touch "week/$(printf 'caf\351').svg"
"$PROGRAM" --out week 100 > printed
[ "$(tail -n 1 printed)" = 'Old pages removed: 594' ]
[ "$(ls week | wc -l)" -eq 8 ]

# A full class at the level with the longest search, on the tightest top that a class can have.
seq 40 | sed 's/.*/Pupil &, unknown/' > full.txt
"$PROGRAM" --rows 8 --out week --class full.txt 512 > printed
[ "$(tail -n 1 printed)" = 'Old pages removed: 6' ]
[ "$(grep -c '^<svg ' week/class.html)" -eq 40 ]

# Its spares come after those same pages.
seed=$(sed -n 's/^Seed: //p' printed)
"$PROGRAM" --rows 8 --out spared --class full.txt 512 --spares --seed "$seed" > printed
for file in class.html class-key.html; do
  [ "$(grep -c '^<svg ' "spared/$file")" -eq 43 ]
  sed '$d' "week/$file" > pupils
  head -n "$(wc -l < pupils)" "spared/$file" | cmp - pupils
done

# Class files of over 10 MB count as one old page each, and a pipe with one's name is left alone.
"$PROGRAM" --rows 8 --out week --class full.txt --spares $(seq 999976 1000000) > printed
grep -qx 'Pages for each pupil: 25' printed
[ "$(wc -c < week/class-key.html)" -gt 10000000 ]
"$PROGRAM" --out week 100 > printed
[ "$(tail -n 1 printed)" = 'Old pages removed: 2' ]
mkfifo week/class.html
"$PROGRAM" --out week 100 > printed
[ -p week/class.html ]

# The pipe blocks a run that needs its name, which then removes nothing.
code=0
"$PROGRAM" --out week --class full.txt 100 2> message || code=$?
[ "$code" = 3 ]
grep -q 'week/class.html' message
[ -f week/adding.svg ]

# The longest search for a free pyramid, and a class with far more questions than pyramids.
"$PROGRAM" --rows 8 --out tight 163 163 163 > printed
grep -q '>163<' tight/unknown-3.svg
"$PROGRAM" --rows 3 --out crowded --class full.txt --spares $(seq 300 | sed 's/.*/16/') > printed
grep -qx 'Pages for each pupil: 50' printed
