#!/bin/sh
# Tests the output and exit codes of the built program, $PROGRAM. It runs in an empty folder.
set -eu

# Runs a command, saves what it prints in the files out and err, and checks its exit code.
expect_exit() {
  expected_code=$1
  shift
  code=0
  "$@" > out 2> err || code=$?
  if [ "$code" != "$expected_code" ]; then
    echo "$*: expected exit code $expected_code, but got $code: $(cat err)"
    exit 1
  fi
}

expect_text() {
  grep -qF -- "$2" "$1" || { echo "expected '$2' in $1, but got: $(cat "$1")"; exit 1; }
}

printf '*Time to *put the *toys a-*way, [A]\nWe *play a-*gain an-*oth-er *day. [A]\n' > tidy.txt
expect_exit 0 "$PROGRAM" tidy.txt
expect_text out 'Line 2: answer, rhyme A'
expect_text tidy.wav WAVEfmt
expect_text tidy.svg '>toys</text>'

# A printed sheet that was lost isn't a success.
code=0
"$PROGRAM" tidy.txt >&- 2> err || code=$?
test "$code" = 3
expect_text err 'the printed sheet is incomplete'

printf 'tip-toe\n' > unfit.txt
expect_exit 1 "$PROGRAM" unfit.txt
expect_text err 'line 1 is unfit'

# Makes each of these files, which are in $folder, another name for song.txt. The way is one of:
#   hard      each is a hard link to the verse
#   symbolic  each is a symbolic link to the verse
#   target    each is a hard link, and the verse is a symbolic link to the first
link_to_verse() {
  for name in "$@"; do
    if [ "$way" = symbolic ]; then ln -s song.txt "$folder/$name"; else ln song.txt "$folder/$name"; fi
  done

  if [ "$way" = target ]; then ln -sf "$folder/$1" song.txt; fi
}

# Runs the verse in $verse, with these outputs as other names for it. The first to be saved is
# named, nothing is saved, and the message's advice works.
expect_clash() {
  mkdir -p "$folder"
  cp "$verse" song.txt
  link_to_verse "$@"
  files_before=$(ls "$folder")

  if [ "$folder" = . ]; then
    expect_exit 2 "$PROGRAM" song.txt
  else
    expect_exit 2 "$PROGRAM" song.txt --out "$folder"
  fi

  echo "rhyme-tune: saving $folder/$1 would overwrite the verse. Choose another folder with --out" |
    diff - err
  test "$(ls "$folder")" = "$files_before"

  expect_exit 0 "$PROGRAM" song.txt --out other --tempo 240
  cmp song.txt "$verse"
  for name in "$@"; do cmp "$folder/$name" "$verse"; done
  rm -rf song* clash other
}

# Tries each set of these outputs, by the bits of a number, with each kind of link.
expect_every_clash() {
  for bits in $(seq $(((1 << $#) - 1))); do
    clashing= bit=1
    for output in "$@"; do
      if [ $((bits & bit)) != 0 ]; then clashing="$clashing $output"; fi
      bit=$((bit * 2))
    done

    folder=.
    for way in hard symbolic target; do expect_clash $clashing; done
    folder=clash way=hard
    expect_clash $clashing
  done
}

# The verse isn't overwritten under another name, whether or not its song has pages.
cp tidy.txt kept
for line in 1 2 3 4 5 6 7 8 9; do echo "*go $line"; done > nine
verse=kept
expect_every_clash song.wav song.svg
verse=nine
expect_every_clash song.wav song.svg song-page-1.svg song-page-2.svg

# The limits in package.stet refuse any link that leads out of the folder.
mkdir linked
ln -s ../tidy.txt linked/tidy.wav
expect_exit 3 "$PROGRAM" tidy.txt --out linked
cmp tidy.txt kept

# Nor is a link followed to another file in the folder.
cp kept linked/other
ln -sf other linked/tidy.wav
expect_exit 3 "$PROGRAM" tidy.txt --out linked
cmp linked/other kept

# A folder that isn't there yet can't hide the verse from that check.
cp kept verse.svg
expect_exit 3 "$PROGRAM" verse.svg --out new/..
cmp verse.svg kept

cp nine long-page-2.svg
ln -s long-page-2.svg long.txt
expect_exit 3 "$PROGRAM" long.txt --out new/..
cmp long-page-2.svg nine

expect_exit 2 "$PROGRAM" missing
expect_text err 'no such file or folder'

expect_exit 0 "$PROGRAM" --help
expect_text out usage
