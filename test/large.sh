#!/bin/sh
# Runs the built program on 2,000 products in 8 warehouses for 104 weeks. Every product sells 10 a
# day. Every second one changes its code, and every third is out of stock for 30 weeks.
set -eu

awk 'BEGIN {
  split("31 28 31 30 31 30 31 31 30 31 30 31", month_days)
  year = 2025; month = 1; day = 6
  print "warehouse,product,week,units,days_in_stock"
  for (week = 0; week < 104; week++) {
    for (warehouse = 1; warehouse <= 8; warehouse++) {
      for (product = 1; product <= 2000; product++) {
        code = (product % 2 == 0 && week < 70 ? "old" : "") product
        days = product % 3 == 0 && week >= 74 ? 0 : 1 + (product + week) % 7
        printf "W%d,%s,%d-%02d-%02d,%d,%d\n", warehouse, code, year, month, day, 10 * days, days
      }
    }
    day += 7
    if (day > month_days[month]) { day -= month_days[month]; month++ }
    if (month > 12) { month = 1; year++ }
  }
}' > sales.csv
awk 'BEGIN { print "product,margin"; for (p = 1; p <= 2000; p++) print p "," p }' > margins.csv
awk 'BEGIN { print "old_code,new_code"; for (p = 2; p <= 2000; p += 2) print "old" p "," p }' > links.csv

"$PROGRAM" sales.csv margins.csv --through 2027-01-03 --replacements links.csv > report.csv

# Product p has a margin of p pesos, so its class, rank and contribution are known.
awk 'BEGIN {
  total = 2000 * 2001 / 2
  for (warehouse = 1; warehouse <= 8; warehouse++) {
    ahead = 0
    for (p = 2000; p >= 1; p--) {
      class = 100 * ahead < 80 * total ? "AX" : 100 * ahead < 95 * total ? "BX" : "CX"
      printf "W%d,%d,%s,,%d,%d.00\n", warehouse, p, class, 2001 - p, 70 * p
      ahead += p
    }
  }
}' > expected
tail -n +2 report.csv | cut -d, -f1-6 | cmp expected -

# Every old code's leftovers stay on the shelf, unsold, which changes nothing. Their rows come first,
# so they're already there when each successor's first sale is read.
awk -F, -v OFS=, 'NR == 1 { print } $2 ~ /^[0-9]*[02468]$/ { print $1, "old" $2, $3, 0, 7 }' \
  sales.csv > leftovers.csv
tail -n +2 sales.csv >> leftovers.csv
"$PROGRAM" leftovers.csv margins.csv --through 2027-01-03 --replacements links.csv | cmp report.csv -

# The better half are delisted. The rest have a season that fills their first year, under the code
# that they had then, so their part weeks are filled in and they earn just as much.
awk 'BEGIN {
  print "product,from,to"
  for (p = 1; p <= 2000; p++) print (p % 2 == 0 ? "old" : "") p ",2025-01-06,2026-01-04"
}' > seasons.csv
awk 'BEGIN { print "product,week"; for (p = 1001; p <= 2000; p++) print p ",2026-12-28" }' > delistings.csv

"$PROGRAM" sales.csv margins.csv --through 2027-01-03 --replacements links.csv \
  --seasons seasons.csv --delistings delistings.csv > report.csv

awk 'BEGIN {
  total = 1000 * 1001 / 2
  for (warehouse = 1; warehouse <= 8; warehouse++) {
    ahead = 0
    for (p = 1000; p >= 1; p--) {
      class = 100 * ahead < 80 * total ? "AS" : 100 * ahead < 95 * total ? "BS" : "CS"
      printf "W%d,%d,%s,,%d,%d.00\n", warehouse, p, class, 1001 - p, 70 * p
      ahead += p
    }
    for (p = 1001; p <= 2000; p++) printf "W%d,%d,DELISTED,,,0.00\n", warehouse, p
  }
}' > expected
tail -n +2 report.csv | cut -d, -f1-6 | cmp expected -

# Every old code has the largest return there can be in the last week. That leaves its successor
# with nothing earned, but one unsold week doesn't make it any less than steady.
awk 'BEGIN {
  for (warehouse = 1; warehouse <= 8; warehouse++) {
    for (p = 2; p <= 2000; p += 2) printf "W%d,old%d,2026-12-28,-4294967295,0\n", warehouse, p
  }
}' >> sales.csv

"$PROGRAM" sales.csv margins.csv --through 2027-01-03 --replacements links.csv > report.csv

awk 'BEGIN {
  total = 1000 * 1000
  for (warehouse = 1; warehouse <= 8; warehouse++) {
    ahead = 0
    for (p = 1999; p >= 1; p -= 2) {
      class = 100 * ahead < 80 * total ? "AX" : 100 * ahead < 95 * total ? "BX" : "CX"
      printf "W%d,%d,%s,,%d,%d.00\n", warehouse, p, class, (2001 - p) / 2, 70 * p
      printf "W%d,%d,CX,,1001,0.00\n", warehouse, p + 1
      ahead += p
    }
  }
}' | sort > expected
tail -n +2 report.csv | cut -d, -f1-6 | sort | cmp expected -
test "$(grep -c '| 4294967295 units were returned |' report.csv)" -eq 8000
