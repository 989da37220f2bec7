#!/bin/sh
# Runs the built program, $PROGRAM, on diffs that add 100,000 lines, each in a hunk of its own. Work
# that grew with the square of the hunks or of a comment would run into the time limit.
set -e

words='some plain words of the usual sort that go on for rather a long way past the margin of a page'

# Prints a diff that adds the odd lines of a file.
add_odd_lines() {
  printf -- '--- a/%s\n+++ b/%s\n' "$1" "$1"
  awk 'NR % 2 { print "@@ -" (NR - 1) / 2 ",0 +" NR " @@\n+" $0 }' "$1"
}

# One comment in which every other item is chosen, and many comments that are all chosen.
yes "// - $words" | head -n 200000 > list.c
yes "// $words" | head -n 100000 | awk '{ print; print "int a;" }' > comments.c

for name in list comments; do
  add_odd_lines $name.c > input
  timeout 120 "$PROGRAM" --diff < input 2> err
  [ "$(cat err)" = "$name.c: refilled 100,000 paragraphs" ]
done

[ "$(grep -cx "// - $words" list.c)" = 100000 ]
awk 'length > 80 { exit 1 }' comments.c
