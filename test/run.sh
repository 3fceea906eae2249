#!/bin/sh
# Runs the built program, $PROGRAM, on the example, and then again on its own report.
set -eu
example=$(dirname "$0")/../example

classify() {
  "$PROGRAM" "$example/sales.csv" "$example/margins.csv" --through 2027-01-03 \
    --promotions "$example/promotions.csv" --replacements "$example/replacements.csv" "$@"
}

classify > first.csv
cut -d, -f1-3 first.csv > classes
diff - classes <<END
warehouse,product,class
GDL,ACEITE-1L,AX
GDL,CAFE-180G,AX
GDL,PANTALLA-43,AX
GDL,SIDRA,BS
GDL,TALADRO,CZ
GDL,DVD-R,DEAD
GDL,SALSA-MACHA,NEW
MTY,TALADRO,AX
MTY,ACEITE-1L,BY
END

classify --previous first.csv > second.csv
cut -d, -f1-3 second.csv | diff classes -

# A report that can't be written, as on a full disk, ends with 3.
status=0
classify > /dev/full 2> error || status=$?
test "$status" -eq 3
grep -q '^stock-classes: the output is incomplete' error
