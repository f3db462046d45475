#!/bin/sh
# Tests the output and exit codes of the built program, $PROGRAM. It runs in an empty folder.
set -e

# Runs a command, saves what it prints in the files out and err, and checks its exit code.
expect_exit() {
  expected_code=$1
  shift
  code=0
  "$@" > out 2> err || code=$?
  if [ "$code" != "$expected_code" ]; then
    echo "$*: expected exit code $expected_code, but got $code: $(cat err)"
    exit 1
  fi
}

expect_text() {
  grep -qF -- "$2" "$1" || { echo "expected '$2' in $1, but got: $(cat "$1")"; exit 1; }
}

printf '0 HEAD\r\n  1 GEDC\r\n    2 VERS 7.0\r\n0 TRLR\r\n' > in.ged
printf '\357\273\2770 HEAD\n1 GEDC\n2 VERS 7.0\n0 TRLR\n' > expected
expect_exit 0 "$PROGRAM" in.ged
cmp expected out
expect_text err 'in.ged: 0 errors, 1 warning'

# What's saved is what's printed, even if it isn't UTF-8, has a NUL or ends with spaces.
printf '0 HEAD\r\n1 NOTE Jos\351\000\033\r\n\377 wrapped \t ' > odd.ged
expect_exit 1 "$PROGRAM" odd.ged -o saved.ged
expect_exit 1 "$PROGRAM" odd.ged
cmp out saved.ged

expect_exit 1 "$PROGRAM" -o new.ged < /dev/null
[ ! -e new.ged ] || { echo 'an empty input made a file'; exit 1; }

# A private copy, or a tree that's cut short, is saved only under a new name, and never through a
# link.
expect_exit 0 "$PROGRAM" --private 1920 in.ged -o private.ged
cmp expected private.ged
head -n 3 in.ged > cut.ged
cp in.ged before.ged
ln -s in.ged link.ged
ln -s nowhere.ged dangling.ged
mkdir folder
for taken in in.ged link.ged dangling.ged folder; do
  expect_exit 3 "$PROGRAM" --private 1920 in.ged -o "$taken"
  expect_text err 'already exists'
  expect_exit 3 "$PROGRAM" cut.ged -o "$taken"
  expect_text err 'already exists'
done
cmp before.ged in.ged
[ ! -e nowhere.ged ] || { echo 'a copy was saved through a link'; exit 1; }

expect_exit 2 "$PROGRAM" missing
expect_text err 'no such file or folder'

expect_exit 0 "$PROGRAM" --help
expect_text out usage
