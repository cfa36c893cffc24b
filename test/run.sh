#!/bin/sh
# Tests the output and exit codes of the built program, $PROGRAM. It runs in an empty folder.
set -eu

# Runs a command, saves what it prints in the files out and err, and checks its exit code.
expect_exit() {
  expected_code=$1
  shift
  code=0
  "$@" > out 2> err || code=$?
  if [ "$code" != "$expected_code" ]; then
    echo "$*: expected exit code $expected_code, but got $code: $(cat err)"
    exit 1
  fi
}

expect_text() {
  grep -qF -- "$2" "$1" || { echo "expected '$2' in $1, but got: $(cat "$1")"; exit 1; }
}

printf 'name,ra,dec,priority\na,10,0,1\nb,10.01,0,2\n' > targets.csv
printf 'name,ra,dec\nguide,10,0.03\n' > stars.csv
set -- targets.csv stars.csv --scale 3.6 --stripe 100

expect_exit 0 "$PROGRAM" "$@" --out new/mask
expect_text out '2 of 2 targets, total priority 3'
expect_text new/mask/table.txt 'Left out because'
expect_exit 0 "$PROGRAM" "$@" --out .

expect_exit 0 "$PROGRAM" "$@" --out dotted/mask/.
diff -r new/mask dotted/mask

expect_exit 1 "$PROGRAM" "$@" --out elsewhere --center 20,0
expect_text err 'required star guide: off the usable plate'
test ! -e elsewhere

expect_exit 3 "$PROGRAM" "$@" --out stars.csv
expect_text err "the sheets weren't all saved"

# A link that leads out of the folder isn't followed, whether it's a list or has a sheet's name.
mkdir linked
ln -s ../targets.csv linked/targets.csv
expect_exit 2 "$PROGRAM" linked/targets.csv stars.csv --scale 3.6 --stripe 100 --out linked
for name in plate-9.svg index.csv; do
  ln -s ../stars.csv "linked/$name"
  expect_exit 3 "$PROGRAM" "$@" --out linked
  expect_text err 'access is denied'
  rm "linked/$name"
done
test "$(ls linked)" = targets.csv

expect_exit 0 "$PROGRAM" --help
expect_text out usage
expect_text out '--extend ARCSEC'
