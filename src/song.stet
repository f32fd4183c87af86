// Sets a verse to music, and is the only place where a Song is made.
import ./fitting
import ./melody { Tone }
import ./meter { Length, Meter }
import ./rhyme
import ./rhythm { Span }
import ./scale { Chord, Degree }
import ./verse { Line, Syllable, Verse }

pub data Note { syllable: Syllable, start: Int, length: Length, degree: Degree, chord: Chord }

pub fn Note.end(self) -> Int { @start + @length }

pub type Song {
  pub readonly verse: Verse,
  pub readonly meter: Meter,
  pub readonly phrases: List<List<Note>>,  // One for each line.
  pub readonly length: Int,
}
  claim every line in @verse.lines { @meter.fits(line.syllables) }

// Uses the meter that's wanted, or else chooses one. Each number gives its own tune.
pub fn compose(words: Verse, wanted: Meter?, number: Int) -> Song {
  // Every syllable gets exactly one note, in order.
  claim if succeeds {
    result.phrases.size == words.lines.size and every index, line in words.lines {
      result.phrases[index].size == line.syllables.size
        and every at, syllable in line.syllables { result.phrases[index][at].syllable == syllable }
    }
  }

  // Stressed syllables begin on strong beats: the first of a bar, or halfway through 4/4 or 6/8.
  claim if succeeds {
    every notes in result.phrases {
      every note in notes {
        if note.syllable.is_stressed {
          match result.meter {
            :march => note.start % 4 == 0
            :jig => note.start % 3 == 0
            :waltz => note.start % 6 == 0
          }
        }
      }
    }
  }

  // Or else it's refused, and only because no meter that may be used fits every line.
  claim succeeds == Meter.all.any(candidate => {
    (wanted is none or wanted == candidate)
      and words.lines.all(line => candidate.fits(line.syllables))
  })

  // The last note is the home note.
  claim if succeeds { result.phrases.last()?.last()?.degree == 0 }

  // These two are checked on every call.
  claim if succeeds { result.has_breaths() and result.has_matching_rhymes() }

  timing = fitting.best_rhythm(words.lines, wanted)
  tune = melody.compose(words.lines, rhyme.group(words.lines), timing, number)
  var phrases = List<List<Note>>()
  for index, line in words.lines {
    phrases.push(pair_up(line.syllables, timing.lines[index], tune[index]))
  }

  made = Song { verse: words, meter: timing.meter, phrases, length: timing.length }
  if not made.has_breaths() { panic("a line has no rest after it") }
  if not made.has_matching_rhymes() { panic("rhyming lines close with different rhythms") }

  made
}

fn pair_up(syllables: [Syllable], spans: [Span], tones: [Tone]) -> List<Note> {
  require spans.size == syllables.size, tones.size == syllables.size

  List.filled_by(syllables.size, index => Note {
    syllable: syllables[index],
    start: spans[index].start,
    length: spans[index].length,
    degree: tones[index].degree,
    chord: tones[index].chord,
  })
}

fn Song.has_breaths(self) -> Bool {
  for index in 1..@phrases.size {
    before = @phrases[index - 1]
    if before[before.size - 1].end() >= @phrases[index][0].start { return false }
  }

  true
}

// Checks the finished notes against the labels, without relying on how the rhymes were grouped.
fn Song.has_matching_rhymes(self) -> Bool {
  var closings = Map<Text, List<List<Span>>>()
  for index, line in @verse.lines {
    label = line.rhyme else continue
    notes = @phrases[index]
    last_stress = notes.find_last_where(note => note.syllable.is_stressed) else return false
    closing =
      notes[last_stress..].map(note => Span { start: note.start % @meter.bar, length: note.length })
    closings.get_or_insert(label, []).push(closing)
  }

  closings.all((_, rhyming) => {
    shortest = rhyming.min_by(closing => closing.size) else return false
    rhyming.all(closing => closing.last_items(shortest.size) == shortest)
  })
}
