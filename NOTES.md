# Notes

## Open questions
- **What is a line's "closing rhythm"?** It's taken to be the notes from the last stress to the end
  of the line: their lengths, and their places in the bar. If rhyming lines have different numbers
  of syllables there, as *me* and *hap-pi-ly* do, all the lines with that label share as many
  notes as the shortest of those endings has. So with those two, *tid-y* and *hap-pi-ly* share one
  note, though the pair could share two.
- **Should labels start afresh in each stanza?** They hold across stanzas, so that a refrain can
  rhyme with an earlier line. But if each stanza reuses `[A]` for a new rhyme, *way* in one makes
  *bas-ket* in the next be sung as *bas-KET*. New labels avoid that.
- **When is a line unfit?** The spec doesn't say. Here it's unfit if it has no stress, more stresses
  than a child can sing in one breath (8), or more unstressed syllables in a row than fit between
  two strong beats. One unfit line means no tune, since a tune without it would drop syllables.
- **What is a child's range?** It's taken to be middle C up to the D a ninth above.
- **Should a long sheet be split into pages?** It prints on one, since a browser's page breaks would
  cut through staves. On letter paper, the words are about 8 points high with 8 staves, and 4 with
  16. The alternative is an SVG file for each page.
- **Should the WAV and the SVG be saved together or not at all?** Each is replaced whole, the WAV
  first. So a run that fails or is killed between them leaves the new sound beside the old sheet.
- **Does rule 7 have to hold while files are being moved?** A verse that's renamed to its own
  NAME.svg during a run is replaced, like any file of that name. Refusing to replace files would
  stop that, but then each `--tune` would need a new name or folder.

## Rules that must always hold
1. Every syllable that I wrote gets exactly one note, in the order that I wrote them.
2. Every bar adds up.
3. My stressed syllables begin on strong beats, or I'm told which lines are unfit.
4. Lines that I marked as rhyming end with the same rhythm.
5. The last note is the key's home note.
6. The children can sing it: no note is out of their range, and there's a rest between each line
   and the next. The last line needs none, so it may be held to the end of the song.
7. My verse's file is never overwritten.

## Other rules
- Labels ignore case, and hold across stanzas. A line with no label rhymes with nothing.
- A verse has to be UTF-8. A line ends with LF, CR LF, or Unicode's line or paragraph separator.
- `#` lines after the title are comments.
- Only text with a letter or a digit is sung, so a lone `&` or `!` joins the syllable beside it.
- Punctuation such as `,`, `...`, `/` or a dash ends a word even with no space after it, and between
  digits too. An apostrophe, a quote or a bracket doesn't.
- A star after a syllable's letters is a mistake, unless there's one before them too: `*please*`.
- A mistake in the marks stops the run at its line, before any line is judged unfit.
- If rhyming endings differ in size, the first shared syllable is sung on a strong beat even where
  it isn't stressed, as in *hap-pi-LY*.
- A line may wait one strong beat so as to close where its rhyme does, and two more if the line
  before it would otherwise have no breath.
- No note is shorter than an eighth, or tied over a bar line.
- A tune uses do to la, and never leaps more than a fifth within a line. `--key` only transposes it,
  and `--tune` changes its pitches and chords but not its rhythm. Two numbers can give the same
  tune, and often do for a very short verse.
- Questions end on re or sol, and answers on do. They take turns, and every stanza ends with an
  answer, so one with an odd number of lines asks its last question twice. Rhyming lines end with
  the same melodic shape, and stanzas share their themes.
- Each line starts a new staff with its pickup, so a bar can be split between two staves.
- Saving fails if the WAV's or the SVG's name is a symbolic link, wherever it leads.
- A song that's too long for a WAV file (27 hours) is refused.
