#!/bin/sh
# Tests the output and exit codes of the built program, $PROGRAM. It runs in an empty folder.
set -eu
examples=$(dirname "$0")/../examples

# Runs a command, saves what it prints in the files out and err, and checks its exit code.
expect_exit() {
  expected_code=$1
  shift
  code=0
  "$@" > out 2> err || code=$?
  if [ "$code" != "$expected_code" ]; then
    echo "$*: expected exit code $expected_code, but got $code: $(cat err)"
    exit 1
  fi
}

expect_text() {
  grep -qF -- "$2" "$1" || { echo "expected '$2' in $1, but got: $(cat "$1")"; exit 1; }
}

expect_exit 0 "$PROGRAM" "$examples/alder-lane.txt"
diff "$examples/alder-lane.out" out

expect_exit 0 "$PROGRAM" "$examples/alder-lane.txt" --payments "$examples/alder-lane-payments.txt"
diff "$examples/alder-lane-payments.out" out

sed 's/-800-/-600-/' "$examples/alder-lane.txt" > decreasing
expect_exit 1 "$PROGRAM" - < decreasing
expect_text err 'marker 600 comes after 650'
test ! -s out

expect_exit 2 "$PROGRAM" missing
expect_text err 'no such file or folder'

# Whatever is printed, and however it's lost, it mustn't pass for complete or look like a crash.
cp "$examples/alder-lane.txt" lane
cp "$examples/alder-lane-payments.txt" paid
for sketch in '' lane -; do
  for options in '' '--home Chen' '--payments paid' --help -h '--home Chen --help'; do
    # These lack a sketch.
    case "$sketch$options" in '' | '--home Chen' | '--payments paid') continue ;; esac
    command="\"\$0\" $sketch $options < lane"
    expect_exit 0 sh -c "$command" "$PROGRAM"
    test -s out
    for loss in '> /dev/full' '>&-'; do
      if [ "$loss" = '> /dev/full' ] && [ ! -c /dev/full ]; then continue; fi
      expect_exit 3 sh -c "$command $loss" "$PROGRAM"
      expect_text err 'the output is incomplete'
    done
  done
done

expect_exit 0 "$PROGRAM" --help
expect_text out usage
