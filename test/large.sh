#!/bin/sh
# Runs the built program, $PROGRAM, on comments far larger than real ones. Work that grew with the
# square of a paragraph, a line or a list would run into the time limit.
set -e

words='some plain words of the usual sort that go on for rather a long way past the margin of a page'
repeat() { yes -- "$1" | head -n 30000; }

repeat "// $words" > paragraph.c
repeat "// - $words" > list.c
{ printf '// '; repeat "$words" | tr '\n' ' '; echo; } > line.c
repeat "// cell    $words" > table.c
repeat "// [the notes on the design]: ../design/notes.html \"$words\"" > links.c

# A comment beside a very long line of code is kept, and is audited along with the refill below it.
{ repeat "$words; /* a */" | tr '\n' ' '; cat line.c; printf '\n// %s\n' "$words"; } > beside.c

for name in paragraph list line table links beside; do cp $name.c $name.old; done
timeout 60 "$PROGRAM" paragraph.c list.c line.c table.c links.c beside.c

cmp table.c table.old
cmp links.c links.old
head -n 1 beside.old > old_line
head -n 1 beside.c | cmp - old_line
tail -n +2 beside.c | awk 'length > 80 { exit 1 }'
for name in paragraph list line; do
  awk 'length > 80 { exit 1 }' $name.c
  tr -s '/ \n' '\n' < $name.old > old_words
  tr -s '/ \n' '\n' < $name.c > new_words
  cmp old_words new_words
done

# Many sentences in one paragraph, and one sentence that's a whole paragraph.
repeat "// It is short. Then come $words." > sentences.c
cp paragraph.old sentence.c
timeout 60 "$PROGRAM" --sentences sentences.c sentence.c
[ "$(grep -cx '// It is short\.' sentences.c)" = 30000 ]
awk 'length > 80 { exit 1 }' sentences.c
cmp sentence.c paragraph.c

# Tildes that nothing closes, quoted or not, and a long list of o's.
repeat '// ~~~~sh' > tildes.c
repeat '// > ~~~~sh' > quoted.c
repeat "// o $words" > bullets.c
timeout 60 "$PROGRAM" tildes.c quoted.c bullets.c
tr o - < bullets.c > new_list
tr o - < list.c | cmp - new_list

# Remarks in one paragraph, a long numbered list, and text that hangs under one tag and under many.
repeat "// $words // $words" > remarks.c
cp remarks.c remarks.old
seq 30000 | sed "s|.*|// &. $words, or|" > numbered.c
{ echo '// @param a It is.'; repeat "//     TODO: $words."; } > hanging.c
awk -v words="$words" 'BEGIN {
  for (n = 0; n < 30000; n++) printf "// @param a It is.\n//     Then come %s.\n", words
}' > tags.c
timeout 60 "$PROGRAM" remarks.c numbered.c hanging.c tags.c
cmp remarks.c remarks.old
[ "$(grep -c '^// [0-9]*\. ' numbered.c)" = 30000 ]
awk 'length > 80 { exit 1 }' numbered.c hanging.c tags.c

# Samples with fences that nothing closes, attributes that hold fences, and data that never ends.
yes '// >>> run
// ```sh
//' | head -n 300000 > sessions.c
repeat "#[doc = \"~~~\"]
/// $words" > attributes.rs
{ echo 'cat <<EOF'; repeat "# $words \\"; } > joined.sh
{ echo 'COPY a FROM stdin;'; repeat "-- $words"; } > rows.sql
timeout 60 "$PROGRAM" --check sessions.c attributes.rs joined.sh rows.sql

# One long value, with many quotes in it.
{ printf 'a: '; yes "x'" | head -n 1000000 | tr -d '\n'; } > value.yaml
timeout 60 "$PROGRAM" value.yaml

# One long line, on which no regular expression ever ends.
{ printf a; yes '=/[' | head -n 100000 | tr -d '\n'; echo; } > slashes.js
timeout 5 "$PROGRAM" slashes.js
