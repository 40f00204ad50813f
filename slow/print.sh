#!/bin/sh
# Prints class sets in Chromium, and checks that each page takes one side of the chosen paper. It
# needs a browser, so the gate leaves it out. Run `stet build`, and then `slow/print.sh tmp/main`.
set -eu

folder=$(mktemp -d)
trap 'rm -rf "$folder"' EXIT
seq 40 | sed 's/.*/Pupil &, unknown/' > "$folder/list.txt"

# Takes the program, the paper, and its width and height in points as a pattern.
check_paper() {
  "$1" 50 60 70 80 90 --paper "$2" --class "$folder/list.txt" --spares --out "$folder/$2" \
    > /dev/null
  for file in class class-key; do
    pdf="$folder/$2/$file.pdf"
    chromium --headless --no-sandbox --user-data-dir="$folder/profile" --print-to-pdf="$pdf" \
      "file://$folder/$2/$file.html" > /dev/null 2>&1
    [ "$(grep -ac '/Type /Page$' "$pdf")" -eq 86 ]
    [ "$(grep -acE "/MediaBox \[0 0 $3\]" "$pdf")" -eq 86 ]
    echo "$file.html is 86 sides of $2"
  done
}

check_paper "$1" a4 '59[45][.0-9]* 84[12][.0-9]*'
check_paper "$1" letter '612 792'
