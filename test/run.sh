#!/bin/sh
# Tests the output and exit codes of the built program, $PROGRAM. It runs in an empty folder.
set -eu

# Runs a command, saves what it prints in the files out and err, and checks its exit code.
expect_exit() {
  expected_code=$1
  shift
  code=0
  "$@" > out 2> err || code=$?
  if [ "$code" != "$expected_code" ]; then
    echo "$*: expected exit code $expected_code, but got $code: $(cat err)"
    exit 1
  fi
}

expect_text() {
  grep -qF -- "$2" "$1" || { echo "expected '$2' in $1, but got: $(cat "$1")"; exit 1; }
}

printf 'u8 size\nbytes text size\n' > layout
printf '\003a\r\nb' > damaged
printf '\003a\nb' > original
cp damaged kept

expect_exit 0 "$PROGRAM" layout damaged repaired -t lf-to-crlf
expect_text out '1 certain, 0 in doubt'
cmp original repaired

# The damaged file is safe under any of its names.
ln damaged hard-link
ln -s damaged soft-link
for name in damaged hard-link soft-link; do
  expect_exit 2 "$PROGRAM" layout damaged "$name" -t lf-to-crlf
  cmp kept damaged
  expect_exit 2 "$PROGRAM" layout damaged "$name" -t lf-to-crlf --replace
  expect_text err 'the damaged file'
  cmp kept damaged
done

# So it is if it's renamed after it was read. The run waits for its decisions meanwhile.
cp damaged moving
mkfifo waiting
(mv moving moved) > waiting &
expect_exit 2 "$PROGRAM" layout moving moved -t lf-to-crlf --decisions waiting --replace
expect_text err 'the damaged file'
cmp kept moved

# So it is if it's piped in, when only a new name will do.
cat damaged | expect_exit 2 "$PROGRAM" layout /dev/stdin damaged -t lf-to-crlf --replace
cmp kept damaged
cmp /dev/null out
expect_text err pipe
cat damaged | expect_exit 0 "$PROGRAM" layout /dev/stdin new -t lf-to-crlf --replace
printf 'transfer: lf-to-crlf\nsuspect spots: 1 (1 certain, 0 in doubt)\nspots changed: 1\n' | cmp - out
cmp original new

# So it is if it has the name under which the repair is first written.
hidden=.r.af63ef4c86020cd5.saving~
cp damaged "$hidden"
expect_exit 2 "$PROGRAM" layout "$hidden" r -t lf-to-crlf
cmp kept "$hidden"

# A layout that's piped in is recognized by its bytes.
cp layout kept-layout
cat layout | expect_exit 2 "$PROGRAM" /dev/stdin damaged layout -t lf-to-crlf --replace
expect_text err 'the layout, which is never replaced'
cmp /dev/null out
cmp kept-layout layout

# The earlier file is never written, so a reader that has it open still sees all of it.
echo 'an earlier repair' > repaired
exec 3< repaired
expect_exit 0 "$PROGRAM" --replace layout damaged repaired -t lf-to-crlf
cmp original repaired
cat <&3 > seen
expect_text seen 'an earlier repair'

# A private interview stays private.
umask 022
for mode in 600 640 400; do
  chmod "$mode" damaged
  expect_exit 0 "$PROGRAM" layout damaged "repaired-$mode" -t lf-to-crlf
  ls -l "repaired-$mode" > listing
  expect_text listing -rw-------

  chmod 666 repaired
  expect_exit 0 "$PROGRAM" layout damaged repaired -t lf-to-crlf --replace
  ls -l repaired > listing
  expect_text listing -rw-------
done

expect_exit 0 "$PROGRAM" --help
expect_text out usage
expect_text out --no-limit
expect_text out --replace
expect_text out '--decisions FILE'
expect_text out '139 CRLF'
expect_text out '4 if it gives up'
