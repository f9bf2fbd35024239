#!/bin/sh
# Settles up after 100,000 payments, on a road with 1,000 homes and 5 bills.
set -eu

awk 'BEGIN {
  print "ENTRANCE"
  for (bill = 1; bill <= 5; bill++) print " | [Bill " bill " 0-100 $1,234,567.89]"
  for (home = 1; home <= 1000; home++) print " |\n " home * 100 "...(Home " home ")"
}' > sketch

awk 'BEGIN {
  for (line = 0; line < 100000; line++) {
    from = line % 1000
    to = line % 7 ? "to (Home " (from + 1 + line % 997) % 1000 + 1 ")" : "for [Bill " line % 5 + 1 "]"
    printf "(Home %d) paid $%d.%02d %s\n", from + 1, line % 389, line % 100, to
  }
}' > paid

# Records the summary's list as paid.
"$PROGRAM" sketch --payments paid > report
sed -n '/^Statement for/q; s/) pays /) paid /p' report > listed
cat listed >> paid

"$PROGRAM" sketch --payments paid > report
grep -qx '  Nothing is left to pay.' report
test "$(grep -cxF 'Your balance is $0.00.' report)" = 1000

# Each payment is on the statement of every home that it names.
test "$(grep -c ') paid ' report)" = $(($(wc -l < paid) + $(grep -c ' to (' paid)))
