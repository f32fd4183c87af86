import ./samples { Pattern }
import ./song { Song }
import ./verse

fn recorded(piece: Performance) -> List<F64> {
  var all_samples = List<F64>()
  play(piece, part => all_samples.extend(part))
  all_samples
}

// How strongly one pitch sounds in a stretch of samples.
fn strength(heard: [F64], pitch: Int) -> F64 {
  step = tau * 261.626 * F64(2).pow(F64(pitch - 60) / 12.0) / 22_050.0
  var real = 0.0, imaginary = 0.0
  for index, sample in heard {
    real += sample * (step * F64(index)).cos()
    imaginary += sample * (step * F64(index)).sin()
  }

  (real * real + imaginary * imaginary).sqrt() / F64(heard.size)
}

fn loudest(heard: [F64]) -> Int? {
  List.filled_by(40, index => 41 + index).max_by(pitch => strength(heard, pitch))
}

test "each note is heard at its time, louder than any other pitch" {
  (wanted, key) =
    each((Meter.march, Key.d), (Meter.jig, Key.c), (Meter.waltz, Key.f), (Meter.march, Key.g))
  song = samples.song_in(key, verse.read(samples.cleanup), wanted)
  heard = recorded(Performance { song, key, tempo: 90 })
  for note in song.phrases.join([]) {
    from = note.start * 14_700 / wanted.beat  // A beat is two thirds of a second.
    expect loudest(heard[from..from + 2000]) == key.pitch(note.degree)
  }
}

test "the accompaniment plays only its chord's notes" {
  chord = each(Chord.all)
  expected = match chord {
    :tonic => [0, 4, 7, 7]
    :subdominant => [5, 9, 0, 0]
    :dominant => [7, 11, 2, 5]
  }

  expect bass_note(chord).floor_mod(12) == expected[0]
  expect voicing(chord).all(offset => expected.has(offset.floor_mod(12)))
}

test "the voices together can't be too loud" {
  expect Voice.all.all(voice => (voice.overtones.sum() - 1.0).abs() < 1e-9)
  expect Voice.melody.volume + Voice.bass.volume + 3.0 * Voice.harmony.volume < 1.0
}

test "the sound is as long as its header will say, and ends in silence" (
  first: Pattern,
  second: Pattern,
  wanted: Meter,
) {
  song = samples.song_of(first, [second], wanted)
  piece = Performance { song, key: :d, tempo: 240 }
  heard = recorded(piece)
  expect heard.size == sample_count(piece)
  expect heard.all(sample => sample.abs() < 1.0) and heard[heard.size - 1].abs() < 0.001
}

// The bass, and then the notes above it, in semitones from the home note.
table spelled(chord: Chord) -> [Int; 4] {
  :tonic       => [-12, -8, -5, 0]
  :subdominant => [-19, -7, -3, 0]
  :dominant    => [-17, -7, -5, -1]
}

// All that should be played, worked out from the song's notes and not from its bars.
fn score(song: Song, key: Key) -> List<(Int, Stroke)> {
  notes = song.phrases.flatten()
  var strokes = notes.map(note => {
    (note.start, Stroke { voice: :melody, pitch: key.pitch(note.degree), length: note.length })
  })

  pulse = song.meter.pulse
  last_pulse = notes[notes.size - 1].start / pulse * pulse
  for start in 0..=last_pulse by pulse {
    pitches = spelled(samples.chord_at(song, start)).map(offset => key.home + offset)
    held = song.length + 3 - start
    (bass_length, strums): (Int, List<(Int, Int)>) = match song.meter {
      _ if start == last_pulse => (held, [(0, held)])
      :march => (4, [(2, 2)])
      :jig => (3, [(2, 1)])
      :waltz => (6, [(2, 2), (4, 2)])
    }

    strokes.push((start, Stroke { voice: :bass, pitch: pitches[0], length: bass_length }))
    for (delay, length) in strums {
      for pitch in pitches[1..] {
        strokes.push((start + delay, Stroke { voice: :harmony, pitch, length }))
      }
    }
  }

  strokes
}

fn in_order(strokes: [(Int, Stroke)]) -> List<(Int, Stroke)> {
  strokes.sorted_by(((start, stroke)) => (start, Int(stroke.voice), stroke.pitch))
}

test "each note is played once for its whole length, over its pulse's chord" (
  first: Pattern,
  second: Pattern,
  wanted: Meter,
  key: Key,
  number: Int,
) {
  song = samples.song_of(first, [second], wanted, number, key)
  piece = Performance { song, key, tempo: 100 }
  played = bars.write_out(song).flat_map(bar => strokes_in(bar, piece))
  expect in_order(played) == in_order(score(song, key))
}

test "the sound is the score's strokes at their times, and nothing else" {
  (wanted, key) =
    each((Meter.march, Key.e), (Meter.jig, Key.eb), (Meter.waltz, Key.c), (Meter.jig, Key.g))
  song = samples.song_in(key, verse.read(samples.varied), wanted)
  expect Set.of(song.phrases.flatten().map(note => note.chord)).size == 3

  eighth = 6300 / wanted.beat  // A beat is two sevenths of a second.
  var left_over = recorded(Performance { song, key, tempo: 210 })
  for (start, stroke) in score(song, key) {
    for index, sample in render(stroke, eighth) { left_over[start * eighth + index] -= sample }
  }

  expect left_over.all(sample => sample.abs() < 1e-9)
}

test "a stroke sounds its pitch from its start to its end" {
  (voice, pitch) = each((Voice.melody, 74), (Voice.bass, 41), (Voice.harmony, 57))
  heard = render(Stroke { voice, pitch, length: 3 }, 6000)
  expect heard.size == 18_000
  for window in [heard[..6000], heard[12_000..]] {
    expect loudest(window) == pitch and strength(window, pitch) > 0.002
  }
}
