#!/bin/sh
# Runs long verses through the built program, $PROGRAM. It runs in an empty folder.
set -eu

# Prints this many lines, each with the most stresses that a line can have.
long_verse() {
  awk -v count="$1" 'BEGIN {
    for (line = 0; line < count; line++) {
      printf "And *one and a *two, *three and *four, *five and a *six and *sev-en and *eight [R%d]\n", line % 7
    }
  }'
}

long_verse 300 > long.txt
"$PROGRAM" long.txt --tempo 240 > sheet
test "$(grep -c '^Line ' sheet)" = 300
test "$(grep -o '>eight</text>' long.svg | wc -l)" -eq 300

# Its pages have the same staves, apart from where they're put.
staves() { sed -n "s/^<g transform='[^']*'>//p" "$@"; }
page_count=$(ls long-page-*.svg | wc -l)
for page in $(seq "$page_count"); do staves "long-page-$page.svg"; done > paged
test "$(wc -l < paged)" -ge 300
staves long.svg | cmp - paged

# The WAV file is as long as its header says.
test "$(od -An -tu4 -j40 -N4 long.wav)" -eq "$(($(wc -c < long.wav) - 44))"

# In G it has the same words and rhythm, and never reaches la, which would be too high.
"$PROGRAM" long.txt --tempo 240 --key G > in_g
rhythm() { grep -E '^(sing|beats)' "$1" | tr -s ' '; }
test "$(rhythm in_g)" = "$(rhythm sheet)"
grep -qw la sheet
test "$(grep -cwE 'la|E' in_g)" = 0

# Once it's cut short, each of its old pages is told of, in order, and kept.
long_verse 1 > long.txt
"$PROGRAM" long.txt --tempo 240 > sheet 2> err
{
  echo 'Saved ./long.wav and ./long.svg'
  seq -f 'rhyme-tune: ./long-page-%g.svg is not part of this song' "$page_count"
} | cmp - err
test "$(ls long-page-*.svg | wc -l)" -eq "$page_count"

# Symbols part every syllable of a long Hebrew verse, and each is followed by a direction mark.
yes '*יש~לי，*דג👏*טוב' | head -n 300 > hebrew.txt
"$PROGRAM" hebrew.txt --tempo 240 > sheet
test "$(grep -o "class='letter'" hebrew.svg | wc -l)" -eq 1200
test "$(grep -o "$(printf '\342\200\216')" sheet | wc -l)" -eq 1200

# A chorus that's sung as often as it may be has the same notes each time.
{
  echo Chorus:
  long_verse 2
  for _ in $(seq 99); do printf '\n*go *home\nChorus:\n'; done
} > chorus.txt
"$PROGRAM" chorus.txt --tempo 240 > sheet
test "$(grep -c '^Line 2: chorus, question, rhyme R0$' sheet)" = 100
test "$(grep -A3 '^Line 2: ' sheet | grep '^note' | sed 's/rest//g; s/[ |]//g' | sort -u | wc -l)" -eq 1
test "$(grep -o '>Chorus</text>' chorus.svg | wc -l)" -eq 100
test "$(cat chorus-page-*.svg | grep -o '>Chorus</text>' | wc -l)" -eq 100

# This would last more than 27 hours, so it's refused before anything is saved.
long_verse 3100 > endless.txt
code=0
"$PROGRAM" endless.txt --meter 4/4 --tempo 30 > sheet 2> err || code=$?
test "$code" = 1
grep -q 'longer than the 27 hours' err
test ! -e endless.wav
test ! -e endless.svg
test ! -e endless-page-1.svg
