#!/bin/sh
# Runs the built program, $PROGRAM, on files that repeat a few marks of their language, in every
# order. Each takes well under a second, unless the scanner searches the same text again and again.
set -ef

# Takes an extension, a count and the text to repeat. The file may well be refused.
try_repeated() {
  { printf a; yes "$3" | head -n "$2" | tr -d '\n'; echo; } > "file.$1"
  code=0
  timeout 10 "$PROGRAM" "file.$1" 2> err || code=$?
  [ $code = 0 ] || grep -q 'never ends' err || { echo "$1: '$3' gave exit code $code"; exit 1; }
}

# Takes an extension and the marks.
try_triples() {
  for first in $2; do
    for second in $2; do
      for third in $2; do try_repeated "$1" 100000 "$first$second$third"; done
    done
  done
}

try_triples js '= / [ ] \ ( <a>'
try_triples c "#include < R \" '"
try_triples cs '$ " { }'
try_triples css 'url ( " \'
try_triples kt '$ " { \'
try_triples rs '# ! [ ] "'
try_triples sh '=~ ! ( ) \'
try_triples stet '` " {'
try_triples swift '# " \ ( /'

# Each of these could be an element, if a closing tag came later.
try_repeated tsx 500000 '=<T>(a)=>1;'
