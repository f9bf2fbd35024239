#!/bin/sh
# Excuses every odd home from one of two bills, on a road with 1,000 homes in a row.
set -eu

awk 'BEGIN {
  print "ENTRANCE"
  print " | [Gravel 0-100,000 $1,234,567.89]"
  printf " | [Snow 0-100,000 $1,234,567.89 except"
  for (home = 1; home <= 1000; home += 2) printf " (home %d)", home
  print "]"
  for (home = 1; home <= 1000; home++) print " |\n " home * 100 "...(Home " home ")"
}' > sketch

# Counts the odd homes that are excused and the even ones that pay, and adds up what's asked for.
{ "$PROGRAM" sketch; echo "exit $?"; } | awk '
  /^Statement for/ { is_odd = $4 % 2 }
  /^Snow, .*you are excused$/ { excused += is_odd }
  /^Snow, .*you pay/ { paying += !is_odd }
  /^You owe/ { gsub(/[^0-9]/, ""); cents += $0 }
  /^exit/ { code = $2 }
  END { printf "%d excused, %d paying, %d cents, exit %s\n", excused, paying, cents, code }
' > got
echo '500 excused, 500 paying, 246913578 cents, exit 0' | diff - got
