// Sets a verse to music, and is the only place where a Song is made.
import ./fitting
import ./melody { Tone }
import ./meter { Length, Meter }
import ./rhyme
import ./rhythm { Span }
import ./scale { Chord, Degree }
import ./verse { Line, Syllable, Verse }

pub data Note { syllable: Syllable, start: Int, length: Length, degree: Degree, chord: Chord }

pub fn Note.end(self) -> Int { @start + @length }

pub type Song {
  pub readonly verse: Verse,
  pub readonly meter: Meter,
  pub readonly phrases: List<List<Note>>,  // One for each line.
  pub readonly length: Int,
}

// Uses the meter that's wanted, or else chooses one. Each number gives its own tune.
pub fn compose(words: Verse, wanted: Meter?, number: Int) -> Song {
  timing = fitting.best_rhythm(words.lines, wanted)
  tune = melody.compose(words.lines, rhyme.group(words.lines), timing, number)
  var phrases = List<List<Note>>()
  for index, line in words.lines {
    phrases.push(pair_up(line.syllables, timing.lines[index], tune[index]))
  }

  made = Song { verse: words, meter: timing.meter, phrases, length: timing.length }
  if not made.has_breaths() { panic("a line has no rest after it") }
  if not made.has_matching_rhymes() { panic("rhyming lines close with different rhythms") }

  made
}

fn pair_up(syllables: [Syllable], spans: [Span], tones: [Tone]) -> List<Note> {
  List.filled_by(syllables.size, index => Note {
    syllable: syllables[index],
    start: spans[index].start,
    length: spans[index].length,
    degree: tones[index].degree,
    chord: tones[index].chord,
  })
}

fn Song.has_breaths(self) -> Bool {
  for index in 1..@phrases.size {
    before = @phrases[index - 1]
    if before[before.size - 1].end() >= @phrases[index][0].start { return false }
  }

  true
}

// Checks the finished notes against the labels, without relying on how the rhymes were grouped.
fn Song.has_matching_rhymes(self) -> Bool {
  var closings = Map<Text, List<List<Span>>>()
  for index, line in @verse.lines {
    label = line.rhyme else continue
    notes = @phrases[index]
    last_stress = notes.find_last_where(note => note.syllable.is_stressed) else return false
    closing =
      notes[last_stress..].map(note => Span { start: note.start % @meter.bar, length: note.length })
    closings.get_or_insert(label, []).push(closing)
  }

  closings.all((_, rhyming) => {
    shortest = rhyming.min_by(closing => closing.size) else return false
    rhyming.all(closing => closing.last_items(shortest.size) == shortest)
  })
}
