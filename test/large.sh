#!/bin/sh
# Runs the built program, $PROGRAM, on lists that are far larger than any real bridge's.
set -eu

# Lists $1 spans that share their piers, with a finding on every $2th pier.
viaduct() {
  awk -v count="$1" -v step="$2" 'BEGIN {
    for (n = 1; n <= count; n++) {
      print "span " n
      print "panel D" n " on G" n
      print "beam G" n " on L" n " R" n
      print "bearing L" n " on P" (n - 1)
      print "bearing R" n " on P" n
      if (n == 1) print "pier P0 on ground"
      print "pier P" n " on ground"
      if (n % step == 0) print "finding P" n ": scour"
    }
  }'
}

expect_lines() {
  found=$(grep -cF -- "$2" "${3:-out.svg}" || true)
  [ "$found" = "$1" ] || { echo "expected $1 lines with '$2', but found $found"; exit 1; }
}

viaduct 100000 60000 | "$PROGRAM" -o out.svg
expect_lines 1 '100,000 spans (1 + 59,998 + 1 + 1 + 39,998 + 1): 100,000 deck panels'
expect_lines 2 'class="member sole"'

# Nothing folds here.
viaduct 5000 1 | "$PROGRAM" -o out.svg
expect_lines 5000 'class="column"'
expect_lines 25001 'class="member '

# Each beam needs both ends, so all but the last pier are needed by two panels.
viaduct 100000 1 | sed '/^beam/s/ R/ and R/' | "$PROGRAM" --rank > ranking
expect_lines 99999 'Rank 1, ' ranking
expect_lines 99999 '  Needs it (2 panels): ' ranking
expect_lines 1 'Rank 100000, defect 100000. ' ranking

# The last pier carries just one panel, so it ranks below all the others.
viaduct 100000 1 | "$PROGRAM" --only P100000 --rank -o out.svg > ranking
expect_lines 1 'Only defect 100000 of 100000 is shown.'
expect_lines 1 'Rank 100000, defect 100000. '
expect_lines 1 'Rank ' ranking
expect_lines 1 'class="member sole"'

# One route that's 50,000 members long.
awk 'BEGIN {
  print "span 1"
  for (n = 0; n < 50000; n++) print "beam G" n " on G" (n + 1)
  print "pier G50000 on ground"
  print "finding G50000: scour"
}' | "$PROGRAM" -o out.svg
expect_lines 50000 'class="member sole"'

# Prints $1 2^$2 times over.
doubled() {
  TEXT=$1 awk -v times="$2" 'BEGIN {
    text = ENVIRON["TEXT"]
    for (n = 0; n < times; n++) text = text text
    printf "%s", text
  }'
}

# A million zero-width spaces fit on one line. If the time grew with the square of their number,
# they would take half an hour.
printf 'span 1\npier P on ground\nfinding P: %s\n' "$(doubled "$(printf '\342\200\213')" 20)" > list
timeout 30 "$PROGRAM" list -o out.svg || { echo "zero-width spaces weren't drawn in time"; exit 1; }
expect_lines 1 'pier P: '

# The same goes for any long text, wherever it's drawn. These are a letter, a word, a control
# character, an accent, a joiner, half of a flag, a Hangul vowel, and two direction controls.
for unit in 'a' 'a ' '\001' '\314\201' '\342\200\215' '\360\237\207\246' '\341\205\241' \
  '\342\200\217' '\342\201\247'; do
  text=$(doubled "$(printf "$unit")" 19)
  name=$(printf '%s' "$text" | tr ' ' '-')
  printf 'bridge %s\nspan %s\npanel D%s on P%s\npier P%s on ground\nfinding P%s: %s\n' \
    "$text" "$text" "$name" "$name" "$name" "$name" "$text" > list
  timeout 30 "$PROGRAM" list -o out.svg || { printf '%s %s\n' "$unit" "wasn't drawn in time"; exit 1; }
  expect_lines 1 'Solely dependent (1 panel):'
done
