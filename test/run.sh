#!/bin/sh
# Tests the output and exit codes of the built program, $PROGRAM. It runs in an empty folder.
set -eu

# Runs a command, saves what it prints in the files out and err, and checks its exit code.
expect_exit() {
  expected_code=$1
  shift
  code=0
  "$@" > out 2> err || code=$?
  if [ "$code" != "$expected_code" ]; then
    echo "$*: expected exit code $expected_code, but got $code: $(cat err)"
    exit 1
  fi
}

expect_text() {
  grep -qF -- "$2" "$1" || { echo "expected '$2' in $1, but got: $(cat "$1")"; exit 1; }
}

printf '*Time to *put the *toys a-*way, [A]\nWe *play a-*gain an-*oth-er *day. [A]\n' > tidy.txt
expect_exit 0 "$PROGRAM" tidy.txt
expect_text out 'Line 2: answer, rhyme A'
expect_text tidy.wav WAVEfmt
expect_text tidy.svg '>toys</text>'

# A printed sheet that was lost isn't a success.
code=0
"$PROGRAM" tidy.txt >&- 2> err || code=$?
test "$code" = 3
expect_text err 'the printed sheet is incomplete'

printf 'tip-toe\n' > unfit.txt
expect_exit 1 "$PROGRAM" unfit.txt
expect_text err 'line 1 is unfit'

# The verse isn't overwritten under another name either.
cp tidy.txt kept
for output in tidy.wav tidy.svg; do
  for link in 'ln -s' ln; do
    rm -f "$output"
    $link tidy.txt "$output"
    expect_exit 2 "$PROGRAM" tidy.txt
    expect_text err "saving ./$output would overwrite the verse. Choose another folder with --out"
    cmp tidy.txt kept
    rm "$output"
  done
done

# Nor under a page's name, and then nothing is saved.
for line in 1 2 3 4 5 6 7 8 9; do echo "*go $line"; done > nine
for page in long-page-1.svg long-page-2.svg; do
  for link in 'ln -s' ln; do
    cp nine "$page"
    $link "$page" long.txt
    expect_exit 2 "$PROGRAM" long.txt
    expect_text err "saving ./$page would overwrite the verse. Choose another folder with --out"
    cmp "$page" nine
    rm "$page" long.txt
    test -z "$(ls | grep '^long')"
  done
done

# Whichever files clash, the first to be saved is named, and the advice works.
outputs='long.wav long.svg long-page-1.svg long-page-2.svg'
for clashes in $(seq 15); do
  mkdir clash
  cp nine long.txt
  first= bit=1
  for output in $outputs; do
    if [ $((clashes & bit)) != 0 ]; then
      ln long.txt "clash/$output"
      first=${first:-$output}
    fi
    bit=$((bit * 2))
  done

  expect_exit 2 "$PROGRAM" long.txt --out clash
  echo "rhyme-tune: saving clash/$first would overwrite the verse. Choose another folder with --out" |
    diff - err
  expect_exit 0 "$PROGRAM" long.txt --out other --tempo 240
  cmp long.txt nine
  rm -r clash other long.txt
done

# The limits in package.stet refuse any link that leads out of the folder.
mkdir linked
ln -s ../tidy.txt linked/tidy.wav
expect_exit 3 "$PROGRAM" tidy.txt --out linked
cmp tidy.txt kept

# Nor is a link followed to another file in the folder.
cp kept linked/other
ln -sf other linked/tidy.wav
expect_exit 3 "$PROGRAM" tidy.txt --out linked
cmp linked/other kept

# A folder that isn't there yet can't hide the verse from that check.
cp kept verse.svg
expect_exit 3 "$PROGRAM" verse.svg --out new/..
cmp verse.svg kept

cp nine long-page-2.svg
ln -s long-page-2.svg long.txt
expect_exit 3 "$PROGRAM" long.txt --out new/..
cmp long-page-2.svg nine

expect_exit 2 "$PROGRAM" missing
expect_text err 'no such file or folder'

expect_exit 0 "$PROGRAM" --help
expect_text out usage
