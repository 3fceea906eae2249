#!/bin/sh
# Runs the built program, $PROGRAM, on the example, and then again on its own report.
set -eu
example=$(dirname "$0")/../example

classify() {
  "$PROGRAM" "$example/sales.csv" "$example/margins.csv" --through 2027-01-03 \
    --promotions "$example/promotions.csv" --replacements "$example/replacements.csv" "$@"
}

# This is the output that README.md shows.
classify > first.csv
cut -d, -f1-3,5-10 first.csv > shown
diff - shown <<END
warehouse,product,class,rank,contribution,share_ahead,share_next,share_distance,variation
GDL,ACEITE-1L,AX,1,3070.45,0.00,BX,82.00,6.68
GDL,CAFE-180G,AX,2,2545.50,35.03,BX,46.97,11.72
GDL,PANTALLA-43,AX,3,2167.14,64.08,BX,17.92,25.15
GDL,SIDRA,BS,4,722.62,88.81,CS,8.19,323.30
GDL,TALADRO,CZ,5,257.86,97.05,BZ,4.05,205.80
GDL,DVD-R,DEAD,,0.29,,,,519.62
GDL,SALSA-MACHA,NEW,,384.75,,,,
MTY,TALADRO,AX,1,8590.71,0.00,BX,82.00,9.35
MTY,ACEITE-1L,BY,2,598.39,93.48,CY,3.52,65.20
END
grep '^GDL,ACEITE-1L,' first.csv | grep -qF '"ranks 1, behind 0.00% of contribution | weekly demand varies by 6.68% | judged on 66 days in stock | off the shelf for the last 4 weeks"'

cut -d, -f1-3 first.csv > classes
classify --previous first.csv > second.csv
cut -d, -f1-3 second.csv | diff classes -

# A report that can't be written, as on a full disk, ends with 3.
status=0
classify > /dev/full 2> error || status=$?
test "$status" -eq 3
grep -q '^stock-classes: the output is incomplete' error
