#!/bin/sh
# Tests the output and exit codes of the built program, $PROGRAM. It runs in an empty folder.
set -e

# Runs a command, saves what it prints in the files out and err, and checks its exit code.
expect_exit() {
  expected_code=$1
  shift
  code=0
  "$@" > out 2> err || code=$?
  if [ "$code" != "$expected_code" ]; then
    echo "$*: expected exit code $expected_code, but got $code: $(cat err)"
    exit 1
  fi
}

expect_text() {
  grep -qF -- "$2" "$1" || { echo "expected '$2' in $1, but got: $(cat "$1")"; exit 1; }
}

printf '# aaaa bbbb cccc dddd\n' > a.py
printf '# aaaa bbbb\n# cccc dddd\n' > expected
chmod 750 a.py
ln -s a.py link.py
expect_exit 0 "$PROGRAM" -w 20 link.py
diff expected a.py
[ -L link.py ]
[ -x a.py ]

expect_exit 1 "$PROGRAM" missing.c
expect_text err 'no such file'

mkdir folder.c
expect_exit 1 "$PROGRAM" folder.c
expect_text err folder

expect_exit 0 "$PROGRAM" --help
expect_text out usage

# A link that leaves the current folder isn't followed, whether a diff names it or it's a FILE.
printf '# aaaa bbbb cccc dddd\n' > long
adding() { printf -- '--- /dev/null\n+++ b/%s\n@@ -0,0 +1 @@\n+%s\n' "$1" "$(cat ../long)" > input; }
mkdir inner
cd inner
cp ../long ../a.py
cp ../long b.py
ln -s ../a.py far.py
ln -s ../a.py far
ln -s .. up
ln -s b.py near.py
for name in far.py up/a.py; do
  adding $name
  expect_exit 1 "$PROGRAM" -w 20 --diff < input
  expect_text err "rewrap: $name: "
  for mode in '' --preview --check; do
    expect_exit 1 "$PROGRAM" -w 20 $mode $name
    expect_text err "rewrap: $name: access is denied"
  done
done
adding far
expect_exit 0 "$PROGRAM" -w 20 --diff < input
[ ! -s err ]
diff ../long ../a.py

# Its target can be named instead, and a refused FILE doesn't stop the others.
expect_exit 0 "$PROGRAM" -w 20 ../a.py
diff ../expected ../a.py
cp ../long ../a.py
expect_exit 1 "$PROGRAM" -w 20 far.py "$(dirname "$PWD")/a.py"
diff ../expected ../a.py
[ -L far.py ]

adding near.py
expect_exit 0 "$PROGRAM" -w 20 --diff < input
diff ../expected b.py
[ -L near.py ]
