#!/bin/sh
# Runs large and extreme inputs through the built program, $PROGRAM.
set -eu

draw() { "$PROGRAM" accounts.csv amounts.csv rates.csv -c USD -o page.svg "$@"; }
list() { "$PROGRAM" accounts.csv amounts.csv rates.csv -c USD --csv -o bridge.csv "$@"; }
rows() { grep -c '^<g>' page.svg; }

# 200 divisions that each use 2,500 accounts. Every entry is 2 euros over a budget of 100.
printf 'currency,planned,actual\nEUR,1,1.5\n' > rates.csv
awk 'BEGIN {
  print "account,name,parent,kind\nnet,Profit,,income"
  for (g = 0; g < 50; g++) print "g" g ",,net,income"
  for (a = 0; a < 2500; a++) print "a" a ",,g" a % 50 ",income"
}' > accounts.csv
awk 'BEGIN {
  print "division,account,currency,budget,actual"
  for (d = 0; d < 200; d++) for (a = 0; a < 2500; a++) print "d" d ",a" a ",EUR,100,102"
}' > amounts.csv
draw
test "$(rows)" -eq 60
grep -q '>142 other divisions<' page.svg
grep -q '+1,000 from operations and +25,500 from currency, in USD thousands' page.svg
draw --rows 1000
test "$(rows)" -ge 999
test "$(rows)" -le 1000

# All 500,000 are drivers, and they all tie.
draw --bridge 10
test "$(rows)" -eq 59
grep -q '>499990 others<' page.svg
list --bridge 9223372036854775807
test "$(grep -c '^driver,.*,2\.00$' bridge.csv)" -eq 500000
test "$(sed -n '4p;500002p' bridge.csv | tr '\n' ' ')" = 'driver,d0,a1,a1,2.00 driver,d199,a2499,a2499,2.00 '

# They all meet a threshold of 2, except in thousands, where they print as 0.
mv bridge.csv all.csv
list --bridge 9223372036854775807 --threshold 2
cmp bridge.csv all.csv
draw --bridge 500000 --rows 500060 --threshold 2
grep -q '>500000 others<' page.svg

# The deepest tree, fully open, with the largest amounts at a rate that takes them to the limit.
printf 'currency,planned,actual\nXXX,0.000000000001,542.101086242752\n' > rates.csv
awk 'BEGIN {
  print "account,name,parent,kind\n0,,,expense"
  for (level = 1; level < 1000; level++) print level ",," level - 1 ",income"
}' > accounts.csv
cat > amounts.csv <<END
division,account,currency,budget,actual
A,999,XXX,9223372036854775.807,-9223372036854775.808
B,999,XXX,-9223372036854775.808,-9223372036854775.808
END
draw --rows 9223372036854775807 --unit exact
test "$(rows)" -eq 3000
grep -q '>9,999,999,999,999,995,996.99<' page.svg
draw --bridge 1 --unit exact
grep -q '>Bridge<' page.svg
list --bridge 1
grep -q '^actual,,0,0,9999999999999995996.99$' bridge.csv
list --bridge 1 --threshold 9223372036854775.807
grep -q '^others,,,1 other,18446.74$' bridge.csv

# As costs they're refused, since their budgets too come to less than zero, if only by 10^-15.
sed 's/income$/expense/' accounts.csv > costs.csv
status=0
"$PROGRAM" costs.csv amounts.csv rates.csv -c USD 2> error.txt || status=$?
test "$status" -eq 1
grep -q 'amounts.csv: .* write costs as positive numbers' error.txt

# At the largest rate they're refused, and don't overflow.
printf 'currency,planned,actual\nXXX,0.000000000001,9223372.036854775807\n' > rates.csv
status=0
draw 2> error.txt || status=$?
test "$status" -eq 1
grep -q 'line 2: the converted amounts so far come to more than 10 quintillion' error.txt

# 100,000 currencies that moved, in a division whose name has 100 letters in changing capitals.
printf 'account,name,parent,kind\nsales,,,income\n' > accounts.csv
awk 'BEGIN {
  print "currency,planned,actual"
  for (c = 0; c < 100000; c++) print "c" c ",1,1.5"
}' > rates.csv
awk 'BEGIN {
  print "division,account,currency,budget,actual"
  for (c = 0; c < 100000; c++) {
    name = ""
    for (at = 0; at < 100; at++) name = name (int(c / 2 ^ at) % 2 ? "X" : "x")
    print name ",sales,c" c ",1,1"
  }
}' > amounts.csv
draw --rows 3
test "$(rows)" -eq 1
grep -q '>x\{100\}</text>' page.svg
test "$(grep -o 'c[0-9]* 1 → 1.5[;.]' page.svg | wc -l)" -eq 100000
