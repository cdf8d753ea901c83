#!/bin/sh
# Runs the built program on a field of 40,000 plots, which is larger than most nurseries.
set -eu
. "$(dirname "$0")/expect.sh"

# Four repeats of 50 rows by 200 columns, with a path after each. Every tenth plot is a check.
awk 'BEGIN {
  print "checks: 0"
  for (repeat = 0; repeat < 4; repeat++) {
    print "["
    variety = 0
    for (row = 0; row < 50; row++) {
      for (column = 0; column < 200; column++) printf "%d ", (column + 3 * row) % 10 ? ++variety : 0
      print ""
    }
    print "]\n-----"
  }
}' > map

"$PROGRAM" book map --from bottom-right --along columns > book
[ "$(wc -l < book)" -eq 40001 ]
[ "$(sed 1d book | cut -d, -f2,3 | sort -u | wc -l)" -eq 40000 ]

# Each check yields 50, and every other plot its variety number, so each difference is known.
awk -F, 'NR == 1 { print; next } { print $0 ($6 == "yes" ? 50 : $5) }' book > filled
"$PROGRAM" compare map filled --from bottom-right --along columns > results
[ "$(awk -F, 'NR > 1 && $9 == ($6 == "yes" ? 0 : $5 - 50)' results | wc -l)" -eq 40000 ]

# The ground is even, so the varieties come by falling number, and the check ties with variety 50.
"$PROGRAM" rank map filled --from bottom-right --along columns > ranks
awk 'BEGIN {
  print "rank,variety,check,measured,lost,mean,adjusted,vs_checks"
  for (variety = 9000; variety >= 1; variety--) {
    rank = 9001 - variety + (variety < 50)
    if (variety == 50) printf "%d,0,yes,4000,0,50.0,50.0,0.0\n", rank
    printf "%d,%d,no,4,0,%d.0,%d.0,%d.0\n", rank, variety, variety, variety, variety - 50
  }
}' | cmp - ranks

# The results are the same when the book is sorted by variety, or cut down to a logger's two columns.
{ head -n 1 filled; sed 1d filled | sort -t, -k5,5n; } > sorted
"$PROGRAM" compare map sorted --from bottom-right --along columns | cmp - results
cut -d, -f1,7 sorted > logged
"$PROGRAM" rank map logged --from bottom-right --along columns | cmp - ranks

# So they are for a column, and for a book that a script saved with points and its check's name.
sed 1d filled | cut -d, -f7 > column
"$PROGRAM" compare map column --from bottom-right --along columns | cmp - results
awk -F, -v OFS=, 'NR > 1 { $2 = $2 ".0"; $3 = $3 ".0"; $5 = $6 == "yes" ? "Chinook" : $5 ".0" } 1' \
  sorted > scripted
"$PROGRAM" compare map scripted --from bottom-right --along columns | cmp - results

# A blank near the foot of the column is refused, though the count is right.
awk 'NR == 40000 { print "" } 1' column > holed
expect_exit 2 "$PROGRAM" compare map holed --from bottom-right --along columns
[ ! -s out ]
expect_text err 'line 40000: the measurement is empty'

# Asking for all 4,000 check plots is reported. On even ground it changes no rank.
expect_exit 1 "$PROGRAM" rank map column --from bottom-right --along columns --nearest 4000
cmp out ranks
expect_text err 'only 4,000 check plots to adjust by'

# One measurement too many is noticed at this size too, in an unnumbered book and in a list.
tail -n 1 filled | cat filled - > long-sheet
sed '1s/plot/turn/' long-sheet > long-book
sed 1d long-book | cut -d, -f7 > long-list
for long in long-book long-list; do
  expect_exit 2 "$PROGRAM" compare map "$long" --from bottom-right --along columns
  [ ! -s out ]
  expect_text err '40,001 measurements for 40,000 plots'
done

# With plot numbers, it's a plot that comes again.
expect_exit 2 "$PROGRAM" compare map long-sheet --from bottom-right --along columns
[ ! -s out ]
expect_text err 'line 40002: plot 40000 is listed twice'

# Slips are all reported at this size too, and leave the book as it was.
awk 'NR == 1 { for (check = 60000; check > 50000; check--) $0 = $0 " " check }
  NR == 3 { $0 = "\t" $0 }
  { print }
  END { for (line = 0; line < 10000; line++) print "# 1 2" }' map > slipped
expect_exit 1 "$PROGRAM" book slipped --from bottom-right --along columns
cmp book out
[ "$(grep -c 'starts with #' err)" -eq 10000 ]
[ "$(grep -c 'line 3 has an empty cell' err)" -eq 1 ]
[ "$(grep -c "is declared but isn't on the map" err)" -eq 10000 ]
[ "$(wc -l < err)" -eq 20001 ]
