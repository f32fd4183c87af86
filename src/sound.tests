import ./samples { Pattern }
import ./song
import ./verse

fn recorded(piece: Performance) -> List<F64> {
  var all_samples = List<F64>()
  play(piece, part => all_samples.extend(part))
  all_samples
}

// How strongly one pitch sounds in a stretch of samples.
fn strength(heard: [F64], pitch: Int) -> F64 {
  step = tau * 261.626 * F64(2).pow(F64(pitch - 60) / 12.0) / 22_050.0
  var real = 0.0, imaginary = 0.0
  for index, sample in heard {
    real += sample * (step * F64(index)).cos()
    imaginary += sample * (step * F64(index)).sin()
  }

  (real * real + imaginary * imaginary).sqrt() / F64(heard.size)
}

test "each note is heard at its time, louder than any other pitch" {
  (wanted, key) = each((Meter.march, Key.d), (Meter.jig, Key.c), (Meter.waltz, Key.f))
  tune = song.compose(verse.read(samples.cleanup), wanted, 1)
  heard = recorded(Performance { song: tune, key, tempo: 90 })
  for note in tune.phrases.join([]) {
    from = note.start * 14_700 / wanted.beat  // A beat is two thirds of a second.
    window = heard[from..from + 2000]
    loudest = List.filled_by(36, index => 45 + index).max_by(pitch => strength(window, pitch))
    expect loudest == key.pitch(note.degree)
  }
}

test "the accompaniment plays only its chord's notes" {
  chord = each(Chord.all)
  expected = match chord {
    :tonic => [0, 4, 7, 7]
    :subdominant => [5, 9, 0, 0]
    :dominant => [7, 11, 2, 5]
  }

  expect bass_note(chord).floor_mod(12) == expected[0]
  expect voicing(chord).all(offset => expected.has(offset.floor_mod(12)))
}

test "the voices together can't be too loud" {
  expect Voice.all.all(voice => (voice.overtones.sum() - 1.0).abs() < 1e-9)
  expect Voice.melody.volume + Voice.bass.volume + 3.0 * Voice.harmony.volume < 1.0
}

test "the sound is as long as its header will say, and ends in silence" (
  first: Pattern,
  second: Pattern,
  wanted: Meter,
) {
  tune = song.compose(samples.verse_of(first, [second], wanted.pulse - 1), wanted, 1)
  piece = Performance { song: tune, key: :d, tempo: 240 }
  heard = recorded(piece)
  expect heard.size == sample_count(piece)
  expect heard.all(sample => sample.abs() < 1.0) and heard[heard.size - 1].abs() < 0.001
}
