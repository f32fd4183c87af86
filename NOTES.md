# Notes

## Rules that must always hold
1. Every syllable that I wrote gets exactly one note, in the order that I wrote them, and stands over
   it on the text sheet.
2. Every bar adds up.
3. My stressed syllables begin on strong beats, or I'm told which lines are unfit.
4. Lines that I gave one label end with the same rhythm, or they're in different stanzas and I'm
   told of a new rhyme.
5. The last note is the key's home note.
6. The children can sing it: no note is out of their range, and there's a rest between each line
   and the next. The last line needs none, so it may be held to the end of the song.
7. My verse's file is never overwritten. This doesn't cover a verse that's moved during a run.
8. The pages hold every staff of the whole sheet exactly once, in order.
9. Every time the chorus is sung, each of its syllables has the same pitch, length, chord and place
   in the bar.
10. `--tune` never changes a note of the chorus, and `--chorus-tune` never changes any other note.
11. Every rule that holds for a song holds with a chorus too, at each singing.
12. A song has the same words, meter and rhythm in every key.
13. A note has a bell's color only if it's that bell's note, in some octave.

## Other rules
- Labels ignore case, and are shown in capitals. A line with no label rhymes with nothing.
- A line's closing rhythm is the lengths of its notes from the last stress on, and their places in
  the bar. All the lines of a rhyme share as many notes as the shortest of their endings has. So
  beside *me*, *tid-y* and *hap-pi-ly* share one note, though the pair could share two.
- A new rhyme is shaded as if it had a label of its own, but the sheets show the one that I wrote.
- Each new rhyme is told of once, in line order, even if it has just one line. That's done just
  before the first file is saved, so a run that's refused tells of none.
- A verse has to be UTF-8. A line ends with LF, CR LF, or Unicode's line or paragraph separator.
- `#` lines after the title are comments. They don't part a chorus's mark from the lines under it.
- Only text with a letter or a digit is sung, so a lone `&` or `!` joins the syllable beside it.
- Of several marks between two syllables, the word ends after the last dash or one of `,;:.!?…/&+−·`,
  so the `¡` of `ven,¡ya` leads the next word. With none of those, it ends after the last mark that
  ends a word, and an emoji stays whole. Only a syllable's last character decides its rhythm.
- `<` and `>` are symbols and not brackets, so they end a word. Wide, Armenian and ornamental
  apostrophes and quotes don't.
- A star after a syllable's letters is a mistake, unless there's one before them too: `*please*`.
- A mistake in the marks stops the run at its line, before any line is judged unfit. A first chorus
  mark with no lines, a later one with lines, and the 101st are told with the mark's line number.
  Right under a later mark, `Chorus: *go` counts as one of those lines.
- `--chorus-tune` for a verse with no chorus is refused after the marks are read, and before any
  line is judged unfit.
- A song with a chorus is what I'd get by writing it out as a stanza at each mark, except that:
  - A chorus line with no label closes as if it had a label of its own.
  - If a chorus line's pickup has to be sung in eighth notes anywhere, it is every time. The line
    before it may then be held longer.
  - The chorus has the pitches and chords that it would have if `--chorus-tune` were the `--tune`.
  - A rhyme that's both in the chorus and outside it may have another melodic shape in each.
  - An unfit line in the chorus, or a new rhyme that starts there, is told of once, where I wrote it.
  - A line isn't shaded just for rhyming with its own repeats.
- A line is unfit if it has no stress, more stresses than a child can sing in one breath (8), or
  more unstressed syllables in a row than fit between two strong beats. One unfit line means no tune.
- A child's range is middle C up to the D a ninth above.
- If rhyming endings in a stanza differ in size, the first shared syllable is sung on a strong beat
  even where it isn't stressed, as in *hap-pi-LY*.
- A line may wait one strong beat so as to close where its rhyme does, and two more if the line
  before it would otherwise have no breath.
- No note is shorter than an eighth, or tied over a bar line.
- A tune uses do to la, and never leaps more than a fifth within a line. `--tune` changes its pitches
  and chords but not its rhythm. Two numbers can give the same tune, and often do for a very short
  verse.
- `--key` only transposes a line, unless it's G and the line has a la. Then the line takes the most
  singable way from do to sol, so notes near the la may change too. It keeps its chords and its
  closing, unless it's a question that would fall from la to sol. That falls from mi to re, with the
  chord that suits mi.
- Questions end on re or sol, and answers on do. They take turns, and every stanza ends with an
  answer, so one with an odd number of lines asks its last question twice. Rhyming lines end with
  the same melodic shape, and stanzas share their themes.
- If the song opens with the chorus, the word "Chorus" and its band begin at the introduction, which
  is on the same staff.
- The text sheet has a left-to-right mark, U+200E, after each syllable with right-to-left text.
  Arabic digits count as that, since a viewer would reverse a row of them too.
- Each line starts a new staff with its pickup, so a bar can be split between two staves.
- Pages are filled in order. A stanza that doesn't fit on the current page starts a new one. One of
  more than 8 staves is split between lines. A line of more than 8 starts a new page too, and only
  such a line is itself split. Each singing of the chorus is a stanza.
- Each page has the sheet's title and summary, and its number at the foot. It's as tall as a full
  page, so that a short one prints at the same size, from the top.
- A page is widened to hold its title on one line, so one of more than about 60 letters makes it
  print smaller.
- If any file to be saved is the verse's own, the run is refused before anything is saved. The
  message names the first such file, in the order that they're saved.
- Files are saved one by one, each whole or not at all: the WAV, the whole sheet, and then the pages
  in order. So a run that fails or is killed can leave new files beside old ones.
- The N of an old page is any run of digits, so NAME-page-01.svg is told of too. If the folder can't
  be listed after the song is saved, I'm told "couldn't look for old pages", and the run goes on.
- Saving fails if the name of a file to be saved is a symbolic link, wherever it leads.
- A song that's too long for a WAV file (27 hours) is refused.
