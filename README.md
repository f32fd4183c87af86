# A Tune for Your Rhyme

`rhyme-tune` sets a verse to a melody that children can sing. You mark the syllables, the stresses
and the rhymes. It chooses a meter, puts the stressed syllables on strong beats, leaves a breath
after each line, and makes the lines ask and answer. You get a recording to listen to, and sheet
music to print.

## A first song

The file examples/cleanup.txt has this verse:

    # Cleanup Time
    *Time to *put the *toys a-*way, [A]
    We'll *play with *them an-*oth-er *day. [A]
    *Blocks go *back up-*on the *shelf, [B]
    *I can *do it *by my-*self! [B]

Hyphens split words into syllables, and a star goes before each stressed one. Lines that rhyme end
with the same label in brackets. A blank line starts a new stanza, and the first `#` line is the title.

From this folder, build the program once, and then give it the verse:

    stet build -o tmp/rhyme-tune
    tmp/rhyme-tune examples/cleanup.txt --out tmp

Play **tmp/cleanup.wav** to hear the melody over simple chords, after a short introduction. Open
**tmp/cleanup.svg** in a browser to see the sheet music, or to print it on one page. The program also
prints the sheet as text, with a table like this for each line:

    Line 3: answer, rhyme A
    chord  A7        D                           A7         D
    sing   We'll  |  *play  with  *them  an-  |  *oth-  er  *day.        |
    note   E      |  F♯     F♯    A      A    |  G      E   D      rest  |
           re     |  mi     mi    sol    sol  |  fa     re  do           |
    beats  ½      |  1      1     1      1    |  1      1   1      1     |

For a song of your own, write your verse in a text file in the same way.

## Changing the tune

Whether a tune is pretty is up to you, so try a few. This asks for another melody, key and speed:

    tmp/rhyme-tune examples/hickory.txt --out tmp --tune 3 --key F --tempo 66

| Option | What it does |
|-|-|
| `--tune N` | It picks another melody for all but the chorus. The same number always gives the same one. |
| `--chorus-tune N` | It does that for just the chorus, so the verse has to have one. The default is 100. |
| `--key KEY` | It sets the key to C, D, Eb, E, F or G major. The default is D. |
| `--meter METER` | It sets the meter to 4/4, 3/4 or 6/8, in place of the one that suits the verse best. |
| `--tempo N` | It sets the beats a minute, from 30 to 240. A beat in 6/8 is a dotted quarter note. |
| `--out FOLDER` | It says where to save. The default is the current folder. |

Every tune stays in a child's range, which is from middle C up to the D a ninth above. A song has the
same words, meter and rhythm in every key, and from C to F it has the same tune, moved up or down.
**In G the tune can differ,** because la would be the E above that range. A line that would reach la
keeps to G, A, B, C and D, and every other line is just moved up. Most tunes have such a line. The
chords are G, C and D7.

## More about marking a verse

### A chorus

    Chorus:
    *Ti-dy *up, *ti-dy *up, [R]
    *Ev-ery-one *ti-dy *up! [R]

    *Books in the *bas-ket, *dolls in *bed.

    Chorus:

A line with only `Chorus:` or `Chorus`, in any case, is a mark. It isn't sung, and it starts a
stanza. The lines under the first mark, up to a blank line, another mark or the end, are the chorus,
which is sung there. Each later mark sings it again, and can't have lines under it. It can be sung
up to 100 times. There's a whole song with a chorus in examples/tidy.txt.

A line that begins with `Chorus:` and has more after it is a mistake. To sing the word, write
`*Cho-rus:`.

The chorus is the same every time, and has its own melody. `--chorus-tune` picks that, so you can
keep it while you try `--tune` for the rest. The WAV and both sheets have it in full each time. The
text sheet heads its lines like `Line 6: chorus, question, rhyme R`, with the numbers where you wrote
them. The sheet music has the word "Chorus" at each singing, and a purple band beside its staves.

### Lines that don't fit

A line is **unfit** if it has no stress, or more than the 8 that a child can sing in one breath. It's
also unfit if it has too many unstressed syllables in a row: more than 2 in 6/8, 3 in 4/4 or 5 in 3/4.
Each unfit line is reported with a way to mend it, and no song is made.

### Using a label again

You can use a label again in another stanza. A line's *ending* runs from its last stress, and in
each stanza a label's *size* is the number of syllables in the shortest ending that has it there.
Lines rhyme when they have the same label and the same size, however far apart their stanzas are.
Each other size is a new rhyme, as if it had a label of its own, so *bas-ket* isn't bent to match
*a-way*. The song is still made, and you're told of each new rhyme on standard error:

    rhyme-tune: line 4: [A] ends differently from line 1, so it starts a new rhyme

So to rhyme "me" with "hap-pi-ly" in another stanza, you must stress "ly", as in `*hap-pi-*ly`.

### Punctuation

Between letters or digits, any punctuation mark or symbol, in any script, ends a word and stays with
the syllable before it. So `*星，亮`, `*Clap👏clap` and `*la~la` each get two notes. Stars and hyphens
are the verse's own marks. Apostrophes, quotes and brackets don't end a word, and nor do the marks
that are typed for them: the backtick, `´`, `′`, `׳` and `״`. The tune may linger on a stress that
ends with one of `,;:.!?–—…` or `，、。！？；：،؛؟`. Every other mark that ends a word gives the rhythm
that `/` does.

## More about what you get

A verse in NAME.txt is saved as NAME.wav and NAME.svg, which replace any files with those names.

On the sheet music, each syllable is under its note, with the note's letter in the color of its
classroom bell. A sharp or a flat has no bell, so its letter is in a white circle with a dark outline.
Tunes in C and G have no sharps or flats, so use `--key C` or `--key G` to play by color.

On the text sheet, syllables go from left to right with their notes, even in Hebrew or Arabic. A row
with right-to-left text has invisible direction marks to keep them so. The columns drift unless the
viewer has a fixed-width font with the verse's letters, and where it draws two as one, as with
Arabic's lam-alef.

The program exits with 1 if the verse can't be set, 2 for a wrong option or file, and 3 if saving or
printing fails.

### Pages

A sheet of more than 8 staves would print too small, so it's also saved as **NAME-page-1.svg**,
**NAME-page-2.svg** and so on. Each has up to 8 staves, and prints on one piece of letter or A4
paper. Pages are filled in order, and a stanza or a line that doesn't fit starts a new one. A stanza
is only split if it has more than 8 staves, and the same goes for a line. Each singing of the chorus
counts as a stanza.

Nothing is ever deleted, so pages from an earlier, longer version stay. The "Saved" message names
this run's first and last. After it, you're told on standard error of each other NAME-page-N.svg in
the folder, in order of N:

    rhyme-tune: ./tidy-page-1.svg is not part of this song

The exit code is still 0. A run that's refused, or fails to save, tells of none.

## Limits

- A verse or an `--out` folder is refused if it's reached through a link that leads out of the
  current folder. Give the path of the place itself.
- A label with a vowel sign or a combining accent, such as `[पानी]`, is refused.
- Invisible direction marks in pasted text can print as garbage on the text sheet.
- A mark inside a syllable ends a word too, so Armenian `ի՞նչ` gets two notes.

## How sure it is

### What is proved

These rules are proved for every verse. The proofs begin after the marks are read, and stop before
the song is drawn or played.
- A song is composed exactly when one meter fits all of its lines. With `--meter`, it has to be that
  one. Composing always finishes, and can't crash unless memory runs out.
- Otherwise the lines that are found unfit are just those that fit no meter, or not the one you chose.
- Every syllable gets exactly one note, in order, and stressed ones begin on strong beats.
- Rhyming lines close with notes of the same lengths, at the same places in the bar, for as many
  notes as their label's size.
- Any two lines with one label close alike in that way, or else they're in different stanzas and a
  new rhyme is found for that label.
- There's a rest between each line and the next. No note overlaps another or crosses a bar line.
- Every time the chorus is sung, it's a whole stanza with the same lines, and each of its syllables
  has the same pitch, length, chord and place in the bar.
- The tune's number never changes a note of the chorus, and the chorus's number changes no other note.
- The last note is do, the key's home note.
- In every key, each note that's sung is from middle C up to the D a ninth above.
- The words, the meter and the rhythm don't depend on the key.
- Every bar adds up to its time signature. The bars last as long as the song, and hold each of its
  notes once, in order and at its time. Splitting them into lines gives each line just its own notes.
- Splitting a sheet's staves into pages keeps each exactly once, in order, with 1 to 8 on a page.

It's also proved that a file is only saved after a check that it isn't the one that the verse was
read from, and that the program changes the disk only by saving files and making folders. That
doesn't cover another program moving files between the check and the save.

### What is only tested

These hold for the verses that the tests try, many of which are made at random.
- The marks are read correctly: where each syllable ends, its stress, the labels, which lines are the
  chorus and where it's sung.
- Each key has the right pitches, letters and key signature, so that do in G really is a G.
- A refusal is worded and printed correctly, and names a line of the chorus just once.
- `--tune` and `--chorus-tune` each set the right number, and a song with a chorus is otherwise what
  writing the chorus out would give.
- Each new rhyme is told of once, in order and with the right lines, and nothing else is.
- The meter that's chosen suits the verse, the lines ask and answer, the chords fit the melody, and
  no leap is too wide. Rhyming lines end with the same melodic shape, unless just one of them is in
  the chorus.
- In G, only the lines that would reach la are changed.
- Each file is saved whole or not at all, and a run that fails to save one says so.
- Both sheets show the song. The tests read them back, the staff as a musician would, and compare
  each note's syllable, pitch, time and length, and the chords, bar lines and bells' colors.
- Right-to-left syllables stand over their notes. The tests use a model of a browser's layout.
- The sheets mark the chorus, and the right lines are shaded.
- The pages break in the right places, and the saved pages show the same staves as the whole sheet.
- Each old page is told of, in order.
- The WAV plays the song. The tests compare every note of the melody, the bass and the chords with a
  separate score, and listen for pitches in the samples.

Every run checks that each note and rest has a symbol, and that no sample is too loud. It's only
tested that those checks pass.

## For the next programmer

SPEC.md is the owner's brief. NOTES.md has the rules that must always hold, and the smaller ones that
aren't given here. To check a change, run `stet prove --thorough`, and then
`stet test --thorough --scripts`.

A run starts in src/main.stet, which is the only module that uses files, and goes through three steps:
1. `verse` reads the stanzas, the labels and the chorus, and `syllable` cuts up the words.
2. `song` composes. `rhyme` groups the lines, `fitting` chooses a meter, and `rhythm` times each
   syllable. `form` says which lines ask and answer, and `melody` and `contour` choose the pitches.
3. `bars` writes the song out in bars, for `text_sheet`, `svg_sheet` and `sound` to show and play.
   `outputs` names the files.

A module's tests are beside it, and the longer proofs are in src/proofs. The scripts in test/ run the
built program.
