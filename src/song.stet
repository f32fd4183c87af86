// Sets a verse to music, and is the only place where a Song is made.
import ./fitting { Unfit }
import ./melody { Tone }
import ./meter { Length, Meter }
import ./rhyme { NewRhyme, are_rhyming, label_size }
import ./rhythm { Rhythm, Span }
import ./scale { Ceiling, Chord, Degree }
import ./syllable { Syllable }
import ./verse { Line, Verse, are_repeats, repeat_whole }

pub data Note { syllable: Syllable, start: Int, length: Length, degree: Degree, chord: Chord }

pub fn Note.end(self) -> Int { @start + @length }

pub type Song {
  pub readonly verse: Verse,
  pub readonly meter: Meter,
  pub readonly phrases: List<List<Note>>,  // One for each line.
  pub readonly length: Int,
}
  claim every line in @verse.lines { @meter.fits(line.syllables) }

  // Every syllable gets exactly one note, in order.
  claim @phrases.size == @verse.lines.size and every index, line in @verse.lines {
    @phrases[index].size == line.syllables.size
      and every at, syllable in line.syllables { @phrases[index][at].syllable == syllable }
  }

  // Stressed syllables begin on strong beats: the first of a bar, or halfway through 4/4 or 6/8.
  claim every notes in @phrases {
    every note in notes {
      if note.syllable.is_stressed {
        match @meter {
          :march => note.start % 4 == 0
          :jig => note.start % 3 == 0
          :waltz => note.start % 6 == 0
        }
      }
    }
  }

  // The song is a whole number of bars, and each note is inside one of them.
  claim @length % @meter.bar == 0 and every notes in @phrases {
    every note in notes { note.is_in_a_bar(@meter, @length) }
  }

  // Within a line, each note begins as the one before it ends.
  claim every notes in @phrases {
    every at in 1..notes.size {
      notes[at].start == notes[at - 1].start + notes[at - 1].length
    }
  }

  // There's a rest between each line and the next.
  claim every next in 1..@phrases.size {
    @phrases[next - 1].last() is some(before)
      and @phrases[next].first() is some(after)
      and before.start + before.length < after.start
  }

  // Rhyming lines close alike, for as many notes as the shortest of their endings has.
  claim @phrases.size == @verse.lines.size and every first, line in @verse.lines {
    every second, other in @verse.lines {
      every back in 1..label_size(@verse.lines, line) + 1 {
        if are_rhyming(@verse.lines, line, other) {
          share_rhyme_note(@phrases[first], @phrases[second], back, @meter)
        }
      }
    }
  }

  // The last note is the home note.
  claim @phrases.last()?.last()?.degree == 0

pub spec fn Note.is_in_a_bar(self, time: Meter, song_length: Int) -> Bool {
  0 <= @start and @start + @length <= song_length and @start % time.bar + @length <= time.bar
}

// The notes that are this far from their lines' ends have the same length and place in the bar.
pub spec fn share_rhyme_note(first: [Note], second: [Note], back: Int, time: Meter) -> Bool {
  first.get(first.size - back) is some(one)
    and second.get(second.size - back) is some(other)
    and one.length == other.length
    and one.start % time.bar == other.start % time.bar
}

// Every time the chorus is sung, each of its syllables has the same pitch, length, chord and place
// in the bar.
pub spec fn Song.repeats_chorus_exactly(self) -> Bool {
  every first, line in @verse.lines {
    every second, other in @verse.lines {
      if are_repeats(line, other) {
        @phrases[first].size == @phrases[second].size and every at, note in @phrases[first] {
          again = @phrases[second][at]
          note == Note { ..again, start: note.start }
            and note.start % @meter.bar == again.start % @meter.bar
        }
      }
    }
  }
}

pub spec fn Song.has_rhythm(self, timing: Rhythm) -> Bool {
  @meter == timing.meter and @length == timing.length and every index, notes in @phrases {
    every at, note in notes {
      note.start == timing.lines[index][at].start and note.length == timing.lines[index][at].length
    }
  }
}

// Uses the meter that's wanted, or else chooses one. `chorus_number` picks the chorus's melody, and
// `number` the rest's. The ceiling has to be that of the key that the song will be sung in.
pub fn compose(
  words: Verse,
  wanted: Meter?,
  number: Int,
  chorus_number: Int,
  ceiling: Ceiling,
) -> Song {
  claim never panics
  claim terminates
  claim if succeeds {
    result.verse == words and (wanted is none or wanted == result.meter)
  }

  // It's refused only because no meter that may be used fits every line.
  claim succeeds == Meter.all.any(candidate => {
    (wanted is none or wanted == candidate)
      and words.lines.all(line => candidate.fits(line.syllables))
  })

  // Then I'm told of every line that doesn't fit, and of no others.
  claim if fails Unfit(unfit) { unfit.names_just_the_unfit(words.lines, wanted) }

  claim if succeeds and repeat_whole(words.lines) { result.repeats_chorus_exactly() }

  claim if succeeds {
    every notes in result.phrases {
      every note in notes { note.degree <= ceiling }
    }
  }

  // The meter and the rhythm come from just the words and the meter that's wanted.
  claim if succeeds { result.has_rhythm(fitting.best_rhythm(words.lines, wanted)) }

  // A line's notes are worked out from just its own number. So `number` never changes a note of the
  // chorus, and `chorus_number` never changes any other note.
  claim if succeeds {
    fitted = fitting.best_rhythm(words.lines, wanted)
    every index, line in words.lines {
      own = if line.place_in_chorus is none { number } else { chorus_number }
      tones = melody.tones_by(own, index, words.lines, rhyme.group(words.lines), fitted, ceiling)
      result.phrases[index] == pair_up(line.syllables, fitted.lines[index], tones)
    }
  }

  timing = fitting.best_rhythm(words.lines, wanted)
  line_tones =
    melody.compose(words.lines, rhyme.group(words.lines), timing, number, chorus_number, ceiling)
  var phrases = List<List<Note>>()
  for index, line in words.lines {
    invariant phrases.size == index and every at, notes in phrases {
      notes == pair_up(words.lines[at].syllables, timing.lines[at], line_tones[at])
    }

    phrases.push(pair_up(line.syllables, timing.lines[index], line_tones[index]))
  }

  // A line of the chorus has the same syllables, spans and tones in each singing.
  prove every first, line in words.lines {
    every second, other in words.lines {
      if repeat_whole(words.lines) and are_repeats(line, other) {
        line.syllables == other.syllables
          and rhythm.match_as_chorus(timing.lines[first], timing.lines[second], timing.meter)
          and line_tones[first] == line_tones[second]
      }
    }
  }

  Song { verse: words, meter: timing.meter, phrases, length: timing.length }
}

pub fn Song.new_rhymes(self) -> List<NewRhyme> {
  // Lines with one label end with the same rhythm, or else they're in different stanzas, and the
  // label has a new rhyme to tell of.
  claim every first, line in @verse.lines {
    every second, other in @verse.lines {
      if line.rhyme is some(label) and other.rhyme == label {
        @lines_close_as_rhymes(first, second)
          or (line.stanza != other.stanza and any new in result { new.label == label })
      }
    }
  }

  rhyme.new_rhymes(@verse.lines)
}

// The lines close alike for as many notes as the first's label has, which is at least one.
pub spec fn Song.lines_close_as_rhymes(self, first: Int, second: Int) -> Bool {
  size = label_size(@verse.lines, @verse.lines[first])
  size >= 1 and every back in 1..size + 1 {
    share_rhyme_note(@phrases[first], @phrases[second], back, @meter)
  }
}

pub spec fn joined(phrases: [List<Note>]) -> [Note] { phrases.flat_map(phrase => phrase) }

// Each note is inside a bar, and is over before the next begins.
pub spec fn Song.has_room_for(self, notes: [Note]) -> Bool {
  every at, note in notes {
    note.is_in_a_bar(@meter, @length)
      and (at == 0 or notes[at - 1].start + notes[at - 1].length <= note.start)
  }
}

pub fn Song.notes(self) -> List<Note> {
  claim never panics
  claim result == joined(@phrases) and @has_room_for(result)

  var notes = List<Note>()
  for index, phrase in @phrases {
    // The rest between two lines keeps the next one's notes in order too.
    invariant notes == joined(@phrases[..index]) and @has_room_for(notes)
    invariant notes.last() == if index == 0 { none } else { @phrases[index - 1].last() }

    notes.extend(phrase)
  }

  notes
}

fn pair_up(syllables: [Syllable], spans: [Span], tones: [Tone]) -> List<Note> {
  require spans.size == syllables.size, tones.size == syllables.size

  List.filled_by(syllables.size, index => Note {
    syllable: syllables[index],
    start: spans[index].start,
    length: spans[index].length,
    degree: tones[index].degree,
    chord: tones[index].chord,
  })
}
