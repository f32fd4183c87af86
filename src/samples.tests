// Verses for the tests of several modules.
import ./meter { Meter }
import ./scale { Chord, Key }
import ./song { Song }
import ./syllable { Syllable }
import ./verse { Line, Lines, Syllables, Verse }

pub const cleanup = """
  # Cleanup Time
  *Time to *put the *toys a-*way, [A]
  We'll *play with *them an-*oth-er *day. [A]
  """

type Run = Int where 0 <= it <= 5
type Label = a | b | c

// A line that fits some meter: a pickup, and from one to eight feet.
pub data Pattern {
  pickup: Run,
  feet: [Run; 8],
  last_foot: Int where 0 <= it <= 7,
  label: Label?,
  starts_stanza: Bool,
}

// Returns a verse with no more than `max_run` unstressed syllables in a row. No two of its
// syllables are spelled alike.
pub fn verse_of(first: Pattern, rest: [Pattern], max_run: Int) -> Verse {
  var lines = List<Line>(), stanza = 0
  for index, pattern in [first] + rest {
    if index == 0 or pattern.starts_stanza { stanza += 1 }
    var stresses = List.filled(pattern.pickup % (max_run + 1), false)
    for run in pattern.feet[..=pattern.last_foot] {
      stresses.push(true)
      stresses.grow_by(run % (max_run + 1), false)
    }

    syllables = List.filled_by(stresses.size, at => Syllable {
      text: "w{index}x{at}",
      is_stressed: stresses[at],
      ends_word: (index + at) % 3 != 0 or at == stresses.size - 1,
    })

    lines.push(Line {
      number: index + 1,
      syllables,
      rhyme: pattern.label.map(label => "{label}"),
      stanza,
    })
  }

  Verse { title: none, lines }
}

// A verse in which one stanza is the chorus. It's sung again after the last stanza, and maybe after
// each of the others from its own on.
pub data WithChorus {
  first: Pattern,
  rest: List<Pattern> where it.size <= 8,
  chorus_stanza: Int where 0 <= it <= 8,
  repeats_after: [Bool; 4],
}

pub fn WithChorus.verse(self, max_run: Int) -> Verse {
  lines = verse_of(@first, @rest, max_run).lines
  stanzas = lines.chunks_by(line => line.stanza)
  chorus = @chorus_stanza % stanzas.size
  var text = ""
  for index, stanza in stanzas {
    text.add(if index == chorus { "Chorus:\n" } else { "\n" })
    for line in stanza { text.add(written_line(line)) }
    if index >= chorus and @repeats_after[index % 4] { text.add("Chorus:\n") }
  }

  verse.read("{text}Chorus:") catch _ { panic("its marks are right") }
}

// Makes each singing an ordinary stanza, in which a line that had no label has one of its own.
pub fn written_out(words: Verse) -> Verse {
  lines = words.lines.map(line => {
    if line.place_in_chorus is none { return line }
    Line { ..line, rhyme: line.rhyme else "{line.number}", place_in_chorus: none }
  })

  Verse { ..words, lines }
}

pub fn closing_size(line: Line) -> Int {
  (line.syllables.reversed().find_where(syllable => syllable.is_stressed) else panic("no stress"))
    + 1
}

// Gives each size of a label a label of its own, so that [A] becomes [A#1] or [A#2].
pub fn relabeled(words: Verse) -> Verse {
  lines = words.lines.map(line => {
    size = words.lines
        .filter(other => other.stanza == line.stanza and other.rhyme == line.rhyme)
        .map(other => closing_size(other))
        .min()
      else panic("a line is in its own stanza")
    Line { ..line, rhyme: line.rhyme.map(label => "{label}#{size}") }
  })

  Verse { ..words, lines }
}

// Between them, its lines have every size of foot that fits a jig, with and without a pickup.
pub const varied = """
  *Time to *put the *toys a-*way, [A]
  And we'll *play with them *all, on an-*oth-er *day. [A]
  *Blocks go *back in the *bas-ket, [B]
  *No one *needs to *ask it. [B]

  *Hap-pi-ly
  And *done!
  """

// This picks the chorus's melody in a test that doesn't vary it.
pub const chorus_number = 100

pub fn song_in(key: Key, words: Verse, wanted: Meter?, number: Int = 1) -> Song {
  song.compose(words, wanted, number, chorus_number, key.ceiling) catch _ { panic("a sample fits") }
}

pub fn song_of(
  first: Pattern,
  rest: [Pattern],
  wanted: Meter,
  number: Int = 1,
  key: Key = :d,
) -> Song {
  song_in(key, verse_of(first, rest, wanted.pulse - 1), wanted, number)
}

// A note's chord lasts until the next note, and the introduction is on the tonic.
pub fn chord_at(song: Song, time: Int) -> Chord {
  song.phrases.flatten().last_where(note => note.start <= time)?.chord else :tonic
}

// Returns a syllable with its marks, as a teacher would write it.
pub fn written(syllable: Syllable) -> Text {
  var text = copy syllable.text
  if syllable.is_stressed { text.insert(0, "*") }
  if not syllable.ends_word { text.add("-") }
  text
}

pub fn written_line(line: Line) -> Text {
  line.syllables
      .map(syllable => written(syllable) + if syllable.ends_word { " " } else { "" })
      .join("")
    + if line.rhyme is some(label) { "[{label}]\n" } else { "\n" }
}
