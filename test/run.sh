#!/bin/sh
# Draws the example with the built program, $PROGRAM. It runs in an empty folder.
set -eu
example=$(dirname "$0")/../example

"$PROGRAM" "$example/accounts.csv" "$example/amounts.csv" "$example/rates.csv" -c USD -o page.svg
grep -q '>Net profit<' page.svg
