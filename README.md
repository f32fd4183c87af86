# A Tune for Your Rhyme

`rhyme-tune` sets a verse to a melody that children can sing. It chooses a meter, puts the stressed
syllables on strong beats, leaves a breath after each line, and makes the lines ask and answer.

## Marking a verse

    # Cleanup Time
    *Time to *put the *toys a-*way, [A]
    We'll *play with *them an-*oth-er *day. [A]
    *Blocks go *back up-*on the *shelf, [B]
    *I can *do it *by my-*self! [B]

Split words into syllables with hyphens, and put a star before each stressed one. End lines that
rhyme with the same label in brackets. A blank line starts a new stanza, and the first `#` line is
the title.

Between letters or digits, any punctuation mark or symbol, in any script, ends a word and stays with
the syllable before it. So `*星，亮`, `*Clap👏clap` and `*la~la` each get two notes. Stars and hyphens
are the verse's own marks. Apostrophes, quotes and brackets don't end a word, and nor do the marks
that are typed for them: the backtick, `´`, `′`, `׳` and `״`. The tune may linger on a stress that
ends with one of `,;:.!?–—…` or `，、。！？；：،؛؟`. Every other mark that ends a word gives the rhythm
that `/` does.

You can use a label again in another stanza. A line's *ending* runs from its last stress, and in
each stanza a label's *size* is the number of syllables in the shortest ending that has it there.
Lines rhyme when they have the same label and the same size, however far apart their stanzas are.
Each other size is a new rhyme, as if it had a label of its own, so *bas-ket* isn't bent to match
*a-way*. The song is still made, and you're told of each new rhyme on standard error:

    rhyme-tune: line 4: [A] ends differently from line 1, so it starts a new rhyme

The limit is that to rhyme "me" with "hap-pi-ly" in another stanza, you must stress "ly", as in
`*hap-pi-*ly`.

## A chorus

    Chorus:
    *Ti-dy *up, *ti-dy *up, [R]
    *Ev-ery-one *ti-dy *up! [R]

    *Books in the *bas-ket, *dolls in *bed.

    Chorus:

A line with only `Chorus:` or `Chorus`, in any case, is a mark. It isn't sung, and it starts a
stanza. The lines under the first mark, up to a blank line, another mark or the end, are the chorus,
which is sung there. Each later mark sings it again, and can't have lines under it. It can be sung
up to 100 times. examples/tidy.txt is a whole song.

A line that begins with `Chorus:` and has more after it is a mistake. To sing the word, write
`*Cho-rus:`.

The chorus is the same every time, and has its own melody. `--chorus-tune` picks that, so you can
keep it while you try `--tune` for the rest. The WAV and both sheets have it in full each time. The
text sheet heads its lines like `Line 6: chorus, question, rhyme R`, with the numbers where you wrote
them. The sheet music has the word "Chorus" at each singing, and a purple band beside its staves.

## Running it

    stet build -o tmp/rhyme-tune
    tmp/rhyme-tune examples/cleanup.txt --out tmp
    tmp/rhyme-tune examples/hickory.txt --out tmp --tune 3 --key F --tempo 66

The first run saves two files, replacing any that have those names:
- **tmp/cleanup.wav** is the melody over simple chords, after a short introduction.
- **tmp/cleanup.svg** is the sheet music, which a browser can show, or print on one page. Each
  syllable is under its note, with the note's letter in the color of its classroom bell. A sharp or
  a flat has no bell, so its letter is in a white circle with a dark outline, here and on every page.
  Tunes in C and G have no sharps or flats, so use `--key C` or `--key G` to play by color.

A sheet of more than 8 staves would print too small, so it's also saved as **NAME-page-1.svg**,
**NAME-page-2.svg** and so on. Each has up to 8 staves, and prints on one piece of letter or A4
paper. A stanza stays on one page unless it has more than 8 staves. Nothing is ever deleted, so
pages from an earlier, longer version stay. The "Saved" message names this run's first and last.
After it, you're told on standard error of each other NAME-page-N.svg in the folder, in order of N:

    rhyme-tune: ./tidy-page-1.svg is not part of this song

The exit code is still 0. A run that's refused, or fails to save, tells of none.

It also prints the sheet as text, which has a table like this for each line:

    Line 3: answer, rhyme A
    chord  A7        D                           A7         D
    sing   We'll  |  *play  with  *them  an-  |  *oth-  er  *day.        |
    note   E      |  F♯     F♯    A      A    |  G      E   D      rest  |
           re     |  mi     mi    sol    sol  |  fa     re  do           |
    beats  ½      |  1      1     1      1    |  1      1   1      1     |

Syllables go from left to right with their notes, even in Hebrew or Arabic. A row with right-to-left
text has invisible direction marks to keep them so. The columns drift unless the viewer has a
fixed-width font with the verse's letters, and where it draws two as one, as with Arabic's lam-alef.

| Option | |
|-|-|
| `--tune N` | Try another melody for all but the chorus. The same number always gives the same one. |
| `--chorus-tune N` | The same, for just the chorus. The default is 100. The verse has to have a chorus. |
| `--key KEY` | C, D, Eb, E, F or G major. The default is D. |
| `--meter METER` | 4/4, 3/4 or 6/8, in place of the one that suits the verse best. |
| `--tempo N` | Beats a minute, from 30 to 240. A beat in 6/8 is a dotted quarter note. |
| `--out FOLDER` | Where to save. The default is the current folder. |

A song has the same words, meter and rhythm in every key, and from C to F it has the same tune, moved
up or down. **In G the tune can differ,** because la would be the E above a child's range. A line that
would reach la keeps to G, A, B, C and D, and every other line is just moved up. Most tunes have
such a line. The chords are G, C and D7.

A line is **unfit** if it has no stress, more than 8, or too many unstressed syllables in a row: more
than 2 in 6/8, 3 in 4/4 or 5 in 3/4. Each unfit line is reported with a way to mend it, and nothing
is saved.

It exits with 1 if the verse can't be set, 2 for a wrong option or file, and 3 if saving or
printing fails.

## Limits

- A verse or an `--out` folder is refused if it's reached through a link that leads out of the
  current folder. Give the path of the place itself.
- A label with a vowel sign or a combining accent, such as `[पानी]`, is refused.
- Invisible direction marks in pasted text can print as garbage on the text sheet.
- A mark inside a syllable ends a word too, so Armenian `ի՞նչ` gets two notes.

## How sure it is

**Proved,** for every verse. These proofs begin after the marks are read, and stop before the song is
drawn or played.
- A song is composed exactly when one meter fits all of its lines. With `--meter`, it has to be that
  one. Composing always finishes, and can't crash unless memory runs out.
- Otherwise the lines that are found unfit are just those that fit no meter, or not the one you chose.
- Every syllable gets exactly one note, in order, and stressed ones begin on strong beats.
- Rhyming lines close with notes of the same lengths, at the same places in the bar, for as many
  notes as their label's size.
- Any two lines with one label close alike in that way, or else they're in different stanzas and a
  new rhyme is found for that label.
- There's a rest between each line and the next. No note overlaps another or crosses a bar line.
- Every time the chorus is sung, it's a whole stanza with the same lines, and each of its syllables
  has the same pitch, length, chord and place in the bar.
- The tune's number never changes a note of the chorus, and the chorus's number changes no other note.
- The last note is do, the key's home note.
- In every key, each note that's sung is from middle C up to the D a ninth above.
- The words, the meter and the rhythm don't depend on the key.
- Every bar adds up to its time signature. The bars last as long as the song, and hold each of its
  notes once, in order and at its time. Splitting them into lines gives each line just its own notes.
- Splitting a sheet's staves into pages keeps each exactly once, in order, with 1 to 8 on a page.

It's also proved that a file is only saved after a check that it isn't the one that the verse was
read from, and that the program changes the disk only by saving files and making folders. That
doesn't cover another program moving files between the check and the save.

**Only tested:**
- Reading the marks: where each syllable ends, its stress, the labels, which lines are the chorus and
  where it's sung.
- That each key has the right pitches, letters and key signature, so that do in G really is a G.
- Wording and printing a refusal, which names a line of the chorus just once.
- That `--tune` and `--chorus-tune` each set the right number, and that a song with a chorus is
  otherwise what writing the chorus out would give.
- That each new rhyme is told of once, in order and with the right lines, and that nothing else is.
- Which of the meters that fit is chosen, the questions and answers, the chords, the leaps, and
  that rhyming lines end with the same melodic shape, unless just one of them is in the chorus.
- That in G, only the lines that would reach la are changed.
- That each file is saved whole or not at all, and that a run which fails to save one says so.
- That both sheets show the song. The tests read them back, the staff as a musician would, and
  compare each note's syllable, pitch, time and length, and the chords, bar lines and bells' colors.
- That right-to-left syllables stand over their notes. The tests use a model of a browser's layout.
- That each old page is told of, in order.
- How the sheets mark the chorus, and which lines are shaded.
- Where the pages break, and that the saved pages show the same staves as the whole sheet.
- That the WAV plays the song. The tests compare every note of the melody, the bass and the chords
  with a separate score, and listen for pitches in the samples.

**Checked on every run:** that each note and rest has a symbol, and that no sample is too loud. That
those checks pass is only tested.

Whether a tune is pretty is up to you, so try a few.
