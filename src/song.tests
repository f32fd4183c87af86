import ./samples { Pattern, WithChorus, closing_size }
import ./scale { la, sol }
import ./verse

fn up_to_la(
  words: Verse,
  wanted: Meter?,
  number: Int,
  chorus_number: Int = samples.chorus_number,
) -> Song {
  compose(words, wanted, number, chorus_number, la)
}

fn shortest_ending(words: Verse, line: Line) -> Int {
  words.lines.filter(other => other.rhyme == line.rhyme).map(other => closing_size(other)).min()
    else panic("a line rhymes with itself")
}

// The spec's rules, worked out from the verse and the finished notes alone.
fn expect_rules(written: Verse, made: Song) {
  words = samples.relabeled(written)
  expect made.phrases.map(notes => notes.map(note => note.syllable))
    == words.lines.map(line => copy line.syllables[..])

  strong_beats = match made.meter.signature() {
    "4/4" => 4
    "6/8" => 3
    else => 6
  }

  for index, notes in made.phrases {
    for at, note in notes {
      if note.syllable.is_stressed { expect note.start % strong_beats == 0 }
      expect note.start / made.meter.bar == (note.end() - 1) / made.meter.bar
      if at > 0 {
        expect note.start == notes[at - 1].end()
        expect (note.degree - notes[at - 1].degree).abs() <= 4
      }

      if note.syllable.is_stressed { expect note.chord.has(note.degree) }
    }

    end = notes[notes.size - 1].end()
    if made.phrases.get(index + 1) is some(next) { expect end < next[0].start }
    expect notes[0].start > 0 and end <= made.length
  }

  for index, line in words.lines {
    if line.rhyme is none { continue }
    shared = shortest_ending(words, line)
    first = words.lines.find_where(other => other.rhyme == line.rhyme) else panic("as above")
    expect closing_of(made, index, shared) == closing_of(made, first, shared)
  }

  expect made.phrases.join([]).last()?.degree == 0
  expect_matching_endings(words, made)
  expect_questions_and_answers(words, made)
}

fn expect_matching_endings(words: Verse, made: Song) {
  for second, line in words.lines {
    if line.rhyme is none { continue }
    shared = shortest_ending(words, line)
    for first, other in words.lines[..second] {
      if other.rhyme != line.rhyme { continue }

      // The shape includes the move into the closing, if both lines have a note before it.
      size = min(shared + 1, min(line.syllables.size, other.syllables.size))
      if is_in_chorus(made, first) == is_in_chorus(made, second) {
        expect shape_of(made, first, size) == shape_of(made, second, size)
      }

      // A third line's shorter ending doesn't stop these two from sharing all of theirs.
      ending = closing_size(line)
      if ending == closing_size(other) {
        expect closing_of(made, first, ending) == closing_of(made, second, ending)
      }
    }
  }
}

fn is_in_chorus(made: Song, line: Int) -> Bool {
  made.verse.lines[line].place_in_chorus is not none
}

// Returns how far each of a line's last notes is above its very last.
fn shape_of(made: Song, line: Int, size: Int) -> List<Int> {
  ending = made.phrases[line].last_items(size)
  ending.map(note => note.degree - ending[size - 1].degree)
}

fn expect_questions_and_answers(words: Verse, made: Song) {
  var endings = ""
  for index, line in words.lines {
    if index > 0 and line.stanza != words.lines[index - 1].stanza { endings.add(" ") }
    endings.add(match made.phrases[index].last()?.degree {
      some(0) => "a"
      some(1) | some(4) => "q"
      else => "neither"
    })
  }

  for stanza in endings.words() {
    expected = match stanza.size {
      1 => "a"
      size if size % 2 == 0 => "qa".repeat(size / 2)
      size => "qa".repeat(size / 2 - 1) + "qqa"
    }

    expect stanza == expected
  }
}

fn closing_of(made: Song, line: Int, size: Int) -> List<(Int, Int)> {
  made.phrases[line].last_items(size).map(note => (note.start % made.meter.bar, Int(note.length)))
}

test "any verse that fits a meter is set by the rules" (
  first: Pattern,
  rest: List<Pattern>,
  roomiest: Meter,
  is_wanted: Bool,
  number: Int,
) {
  words = samples.verse_of(first, rest, roomiest.pulse - 1)
  expect_rules(words, up_to_la(words, if is_wanted { roomiest } else { none }, number))
}

test "each size of a label is sung as if it had a label of its own" (
  first: Pattern,
  rest: List<Pattern>,
  roomiest: Meter,
  number: Int,
) {
  words = samples.verse_of(first, rest, roomiest.pulse - 1)
  (made, expected) =
    (up_to_la(words, none, number), up_to_la(samples.relabeled(words), none, number))
  expect made.meter == expected.meter and made.phrases == expected.phrases
}

test "every way for one line to meet the next is set by the rules" {
  wanted = each(Meter.all)
  label = each("[A]", "")
  for first_feet in 1..=2 {
    for second_feet in 1..=2 {
      for tail in 0..wanted.pulse {
        for pickup in 0..wanted.pulse {
          for second_tail in 0..wanted.pulse {
            first = "{"*go ".repeat(first_feet)}{"la ".repeat(tail)}[A]"
            second = "{"la ".repeat(pickup)}{"*go ".repeat(second_feet)}{"la ".repeat(second_tail)}"
            words = verse.read("{first}\n{second}{label}")
            expect_rules(words, up_to_la(words, wanted, tail + pickup))
          }
        }
      }
    }
  }
}

test "a song with a chorus is set by the rules, and the chorus is the same every time" (
  drawn: WithChorus,
  roomiest: Meter,
  is_wanted: Bool,
  number: Int,
  chorus_number: Int,
) {
  words = drawn.verse(roomiest.pulse - 1)
  made = up_to_la(words, if is_wanted { roomiest } else { none }, number, chorus_number)
  expect_rules(samples.written_out(words), made)
  expect_same_each_time(made)
}

fn expect_same_each_time(made: Song) {
  in_bars = made.phrases.map(notes => notes.map(note => Note {
    ..note,
    start: note.start % made.meter.bar,
  }))

  for index, line in made.verse.lines {
    first =
      made.verse.lines.find_where(other => other.number == line.number) else panic("it's there")
    expect in_bars[index] == in_bars[first]
  }
}

test "the chorus is the same however it meets the lines around it" {
  wanted = each(Meter.all)
  label = each("[A]", "")
  for feet in 1..=2 {
    for pickup in 0..wanted.pulse {
      for tail in 0..wanted.pulse {
        chorus = "{"la ".repeat(pickup)}*go *go {"la ".repeat(tail)}{label}"
        other = "{"la ".repeat(tail)}{"*go ".repeat(feet)}{"la ".repeat(pickup)}[A]"
        words = verse.read("Chorus:\n{chorus}\n\n{other}\nChorus:\nChorus:")
        made = up_to_la(words, wanted, tail + pickup)
        expect_rules(samples.written_out(words), made)
        expect_same_each_time(made)
      }
    }
  }
}

test "the chorus and the rest each have the notes that their own number gives the whole song" (
  drawn: WithChorus,
  number: Int,
  chorus_number: Int,
) {
  words = drawn.verse(3)
  made = up_to_la(words, none, number, chorus_number)
  as_verse = up_to_la(words, none, number, number)
  as_chorus = up_to_la(words, none, chorus_number, chorus_number)
  for index, notes in made.phrases {
    expect notes == (if is_in_chorus(made, index) { as_chorus } else { as_verse }).phrases[index]
  }
}

test "with one number for both, a song is what writing its chorus out gives" (
  drawn: WithChorus,
  number: Int,
) {
  // A jig's pickups are all eighth notes, so none has to be cut short.
  words = drawn.verse(2)
  expect up_to_la(words, Meter.jig, number, number).phrases
    == up_to_la(samples.written_out(words), Meter.jig, number).phrases
}

// Composes a song up to sol, and compares it with the one that may use la.
fn expect_only_la_avoided(words: Verse, wanted: Meter?, number: Int, chorus_number: Int) {
  full = up_to_la(words, wanted, number, chorus_number)
  made = compose(words, wanted, number, chorus_number, sol)
  expect_rules(samples.written_out(words), made)
  expect_same_each_time(made)
  expect made.meter == full.meter and made.length == full.length

  for index, notes in full.phrases {
    if notes.all(note => note.degree != la) { expect made.phrases[index] == notes }

    falls_from_la = notes.last()?.degree == sol and notes.any(note => note.degree == la)
    for at, note in made.phrases[index] {
      expect note.degree <= sol
      expect note == Note { ..notes[at], degree: note.degree, chord: note.chord }
      if not falls_from_la { expect note.chord == notes[at].chord }
    }
  }
}

test "a song that stops at sol keeps the rules, its rhythm and each line that had no la" (
  first: Pattern,
  rest: List<Pattern>,
  roomiest: Meter,
  is_wanted: Bool,
  number: Int,
) {
  words = samples.verse_of(first, rest, roomiest.pulse - 1)
  expect_only_la_avoided(words, if is_wanted { roomiest } else { none }, number, 100)
}

test "so does one with a chorus, which is the same every time" (
  drawn: WithChorus,
  wanted: Meter,
  number: Int,
  chorus_number: Int,
) {
  expect_only_la_avoided(drawn.verse(wanted.pulse - 1), wanted, number, chorus_number)
}
