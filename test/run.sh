#!/bin/sh
# Draws the example with the built program, $PROGRAM. It runs in an empty folder.
set -eu
example=$(dirname "$0")/../example

draw() {
  "$PROGRAM" "$example/accounts.csv" "$example/amounts.csv" "$example/rates.csv" -c USD "$@"
}

draw -o page.svg
draw | cmp - page.svg
grep -q 'Net profit is 349 below budget: −305 from operations and −44 from currency' page.svg
test "$(grep -c '^<g>' page.svg)" -le 60

# With room for everything, nothing is folded.
draw --rows 200 -o full.svg
test "$(grep -c ' others' full.svg)" -eq 0

# The file is well-formed XML, whatever is in a name.
draw --title "$(printf 'R&D <b> "]]>\001')" -o odd.svg
python3 -c 'import sys, xml.dom.minidom; xml.dom.minidom.parse(sys.argv[1])' odd.svg

# README.md shows the CSV that the example gives.
sed -n '/^    step,/,/^    actual,/s/^    //p' "$example/../README.md" > shown.csv
draw --bridge 3 --csv | cmp - shown.csv
