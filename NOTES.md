# Notes

## Rules that must always hold
They hold with a chorus too, at each singing.
1. Every syllable that I wrote gets exactly one note, in the order that I wrote them, and stands over
   it on the text sheet.
2. Every bar adds up.
3. My stressed syllables begin on strong beats, or I'm told which lines are unfit.
4. Lines that I gave one label end with the same rhythm, or they're in different stanzas and I'm
   told of a new rhyme.
5. The last note is the key's home note.
6. The children can sing it: no note is out of their range, and there's a rest between each line
   and the next. The last line needs none, so it may be held to the end of the song.
7. My verse's file is never overwritten. This doesn't cover a verse that's moved during a run.
8. The pages hold every staff of the whole sheet exactly once, in order.
9. Every time the chorus is sung, each of its syllables has the same pitch, length, chord and place
   in the bar.
10. `--tune` never changes a note of the chorus, and `--chorus-tune` never changes any other note.
11. A song has the same words, meter and rhythm in every key.
12. A note has a bell's color only if it's that bell's note, in some octave.

## Other rules

### Reading a verse
- A verse has to be UTF-8. A line ends with LF, CR LF, or Unicode's line or paragraph separator.
- `#` lines after the title are comments. They don't part a chorus's mark from the lines under it.
- Labels ignore case, and are shown in capitals. A line with no label rhymes with nothing.
- Only text with a letter or a digit is sung, so a lone `&` or `!` joins the syllable beside it.
- `<` and `>` count as symbols, not brackets. Wide, Armenian and ornamental apostrophes and quotes
  count as apostrophes and quotes.
- Of several marks between two syllables, the word ends after the last dash or one of `,;:.!?…/&+−·`,
  so the `¡` of `ven,¡ya` leads the next word. With none of those, it ends after the last mark that
  ends a word, and an emoji stays whole. Only a syllable's last character decides its rhythm.
- A star after a syllable's letters is a mistake, unless there's one before them too: `*please*`.

### Rhythm and melody
- A line's closing rhythm is the lengths of its notes from the last stress on, and their places in
  the bar. All the lines of a rhyme share as many notes as the shortest of their endings has, and the
  first of those is on a strong beat even where it isn't stressed. So beside *me*, *tid-Y* and
  *hap-pi-LY* share one note, though the pair could share two.
- A line may wait one strong beat so as to close where its rhyme does, and two more if the line
  before it would otherwise have no breath.
- No note is shorter than an eighth.
- A tune uses do to la, and never leaps more than a fifth within a line. `--tune` changes its pitches
  and chords but not its rhythm. Two numbers can give the same tune, and often do for a very short
  verse.
- Questions end on re or sol, and answers on do. They take turns, and every stanza ends with an
  answer, so one with an odd number of lines asks its last question twice. Stanzas share their themes.
- In G, a line that would reach la takes the most singable way from do to sol, so notes near the la
  may change too. It keeps its chords and its closing, unless it's a question that would fall from la
  to sol. That falls from mi to re, with the chord that suits mi.
- A song with a chorus is what I'd get by writing it out as a stanza at each mark, except that:
  - A chorus line with no label closes as if it had a label of its own.
  - If a chorus line's pickup has to be sung in eighth notes anywhere, it is every time. The line
    before it may then be held longer.
  - The chorus has the pitches and chords that it would have if `--chorus-tune` were the `--tune`. So
    a rhyme that's both in the chorus and outside it may have another melodic shape in each.
  - An unfit line in the chorus, or a new rhyme that starts there, is told of once, where I wrote it.
  - A line isn't shaded just for rhyming with its own repeats.

### The sheets
- A new rhyme is shaded as if it had a label of its own, but the sheets show the one that I wrote.
- Each line starts a new staff with its pickup, so a bar can be split between two staves.
- If the song opens with the chorus, the word "Chorus" and its band begin at the introduction, which
  is on the same staff.
- Each page has the sheet's title and summary, and its number at the foot. It's as tall as a full
  page, so that a short one prints at the same size, from the top. It's widened to hold its title on
  one line, so a title of more than about 60 letters makes it print smaller.
- The text sheet's direction mark is U+200E, after each syllable with right-to-left text. Arabic
  digits count as that, since a viewer would reverse a row of them too.

### Refusing and saving
- A run is refused for the first of these that applies, before anything is saved:
  1. There's a mistake in the marks, of which only the first is told. A first chorus mark with no
     lines, a later one with lines, and the 101st are told with the mark's line number. Right under a
     later mark, `Chorus: *go` counts as one of those lines.
  2. `--chorus-tune` is given for a verse with no chorus.
  3. Some lines are unfit.
  4. The song is too long for a WAV file (27 hours).
  5. A file to be saved is the verse's own. The message names the first, in the order of saving.
- Each new rhyme is told of once, in line order, even if it has just one line. That's done just
  before the first file is saved, so a run that's refused tells of none.
- Files are saved one by one, each whole or not at all: the WAV, the whole sheet, and then the pages
  in order. So a run that fails or is killed can leave new files beside old ones.
- Saving fails if the name of a file to be saved is a symbolic link, wherever it leads.
- The N of an old page is any run of digits, so NAME-page-01.svg is told of too. If the folder can't
  be listed after the song is saved, I'm told "couldn't look for old pages", and the run goes on.
