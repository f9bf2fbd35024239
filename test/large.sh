#!/bin/sh
# Runs a road far larger than a real one: 1,000 homes in a row, and 5 bills for its whole length.
set -eu

awk 'BEGIN {
  print "ENTRANCE"
  for (bill = 1; bill <= 5; bill++) print " | [Bill " bill " 0-100,000 $1,234,567.89]"
  for (home = 1; home <= 1000; home++) print " |\n " home * 100 "...(Home " home ")"
}' > sketch

# Counts the statements, and adds up what they ask for in cents.
{ "$PROGRAM" sketch; echo "exit $?"; } | awk '
  /^You owe/ { gsub(/[^0-9]/, ""); cents += $0; statements++ }
  /^exit/ { code = $2 }
  END { printf "%d statements, %d cents, exit %s\n", statements, cents, code }
' > got
echo '1000 statements, 617283945 cents, exit 0' | diff - got
