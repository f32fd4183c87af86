# A Tune for Your Rhyme

`rhyme-tune` sets a verse to a melody that children can sing. It chooses a meter, puts the stressed
syllables on strong beats, leaves a breath after each line, and makes the lines ask and answer.

## Marking a verse

    # Cleanup Time
    *Time to *put the *toys a-*way, [A]
    We'll *play with *them an-*oth-er *day. [A]
    *Blocks go *back up-*on the *shelf, [B]
    *I can *do it *by my-*self! [B]

Split words into syllables with hyphens, and put a star before each stressed one. End lines that
rhyme with the same label in brackets. A blank line starts a new stanza, and the first `#` line is
the title.

## Running it

    stet build -o tmp/rhyme-tune
    tmp/rhyme-tune examples/cleanup.txt --out tmp
    tmp/rhyme-tune examples/hickory.txt --out tmp --tune 3 --key F --tempo 66

The first run saves two files, replacing any that have those names:
- **tmp/cleanup.wav** is the melody over simple chords, after a short introduction.
- **tmp/cleanup.svg** is the sheet music, which a browser can show or print. Each syllable is under
  its note, with the note's letter in the color of a classroom bell.

It also prints the sheet as text, which has a table like this for each line:

    Line 3: answer, rhyme A
    chord  A7        D                           A7         D
    sing   We'll  |  *play  with  *them  an-  |  *oth-  er  *day.        |
    note   E      |  F♯     F♯    A      A    |  G      E   D      rest  |
           re     |  mi     mi    sol    sol  |  fa     re  do           |
    beats  ½      |  1      1     1      1    |  1      1   1      1     |

| Option | |
|-|-|
| `--tune N` | Try another melody. The same number always gives the same one. |
| `--key KEY` | C, D, Eb, E or F major. The default is D. |
| `--meter METER` | 4/4, 3/4 or 6/8, in place of the one that suits the verse best. |
| `--tempo N` | Beats a minute, from 30 to 240. A beat in 6/8 is a dotted quarter note. |
| `--out FOLDER` | Where to save. The default is the current folder. |

A line is **unfit** if it has no stress, more than 8, or too many unstressed syllables in a row: more
than 2 in 6/8, 3 in 4/4 or 5 in 3/4. Each unfit line is reported with a way to mend it, and nothing
is saved.

It exits with 1 if the verse can't be set, 2 for a wrong option or file, and 3 if saving fails.

## How sure it is

**Proved,** for every song that's composed:
- Every syllable gets exactly one note, in order.
- Stressed syllables begin on strong beats. A verse is refused as unfit exactly when no meter that
  may be used fits all of its lines.
- Every bar adds up to its time signature.
- The last note is the key's home note, and every note is from middle C up to the D a ninth above.
- The WAV and the SVG are each saved only after a check that it isn't the verse's own file.

**Checked on every run,** before anything is saved, and tested on generated verses:
- Rhyming lines close with notes of the same lengths, at the same places in the bar.
- There's a rest between each line and the next.

The checks that no note overlaps another or crosses a bar line also run every time, as the bars are
written out.

**Only tested:** reading the marks, naming the unfit lines, choosing the meter, the questions, answers
and chords, and that the bars, the sheets and the WAV have the song's notes at their times. Whether
a tune is pretty is up to you, so try a few.
