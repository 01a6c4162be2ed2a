#!/bin/sh
# Tests the output and exit codes of the built program, $PROGRAM. It runs in an empty folder.
set -eu

# Runs a command, saves what it prints in the files out and err, and checks its exit code.
expect_exit() {
  expected_code=$1
  shift
  code=0
  "$@" > out 2> err || code=$?
  if [ "$code" != "$expected_code" ]; then
    echo "$*: expected exit code $expected_code, but got $code: $(cat err)"
    exit 1
  fi
}

expect_text() {
  grep -qF -- "$2" "$1" || { echo "expected '$2' in $1, but got: $(cat "$1")"; exit 1; }
}

printf 'span 1\npanel D on P\npier P on ground\nfinding P: scour\n' > list
expect_exit 0 "$PROGRAM" list
expect_text out 'Solely dependent (1 panel): D'
mv out printed.svg
expect_exit 0 "$PROGRAM" list --out saved.svg
cmp printed.svg saved.svg

expect_exit 2 "$PROGRAM" list --out list
expect_text list 'finding P: scour'
expect_exit 2 "$PROGRAM" --out list < list
expect_text list 'finding P: scour'

printf 'finding D: rut\n' > findings
ln -s findings link
cat list findings | expect_exit 2 "$PROGRAM" --out link
expect_text err "link isn't a picture"
expect_text findings 'finding D: rut'
cat list findings | expect_exit 0 "$PROGRAM" --out saved.svg
expect_text saved.svg 'rut'

# Devices, pipes and standard output are written without being read.
expect_exit 0 "$PROGRAM" list --out /dev/null
expect_exit 0 "$PROGRAM" list --out /dev/stdout
cmp printed.svg out
"$PROGRAM" list --out /dev/stdout | cmp printed.svg -
mkfifo pipe
timeout 60 cat pipe > piped.svg &
expect_exit 0 "$PROGRAM" list --out pipe
wait
cmp printed.svg piped.svg

# /dev/stdout is a link, so a file that it leads to is judged like any other.
"$PROGRAM" list --out /dev/stdout >> saved.svg
expect_exit 2 sh -c '"$PROGRAM" list --out /dev/stdout >> findings'
printf 'finding D: rut\n' | cmp findings -

# The picture comes first, and then the ranking.
expect_exit 0 "$PROGRAM" list --rank
expect_text out 'Rank 1, defect 1. Span 1, pier P: scour'
cat printed.svg out > both
expect_exit 0 "$PROGRAM" list --rank --out /dev/stdout
cmp both out
expect_exit 3 sh -c '"$PROGRAM" list --rank > /dev/full'

# The name isn't taken for the list, which is the only file that may be read.
expect_exit 0 "$PROGRAM" --only P list --out page.svg
expect_text page.svg 'Only defect 1 of 1 is shown.'
expect_exit 2 "$PROGRAM" --only -P list
expect_text err 'no member is named -P'

ln -s loop loop
expect_exit 3 "$PROGRAM" list --out loop

printf 'span 1\npanel D on Q\n' > mistaken
expect_exit 1 "$PROGRAM" mistaken
expect_text err 'line 2: no member is named Q'

expect_exit 2 "$PROGRAM" missing
expect_text err 'no such file or folder'

expect_exit 0 "$PROGRAM" --help
expect_text out usage
