// Plays a song on a small synthesizer: the melody, over a bass note and a chord in each pulse.
import math { tau }
import ./bars { Bar }
import ./meter { Meter }
import ./performance { Performance }
import ./scale { Chord, Key }
import ./wav { SampleCount, sample_rate }

// `decay` is how fast a note fades, as a rate per second. `overtones` are the strengths of its
// first harmonics. They add up to 1, so `volume` is the most that a note adds to a sample.
table Voice | volume: F64 | decay: F64 | overtones: [F64; 4] {
  melody    | 0.48        | 1.1        | [0.62, 0.22, 0.11, 0.05]
  bass      | 0.19        | 1.8        | [0.55, 0.28, 0.12, 0.05]
  harmony   | 0.07        | 2.6        | [0.72, 0.2, 0.06, 0.02]
}

// A note for the synthesizer. Its pitch is a MIDI number, and its length is in eighth notes.
data Stroke { voice: Voice, pitch: Int, length: Int }

// These are in semitones from the home note, and stay at or below it, out of the melody's way.
table bass_note(chord: Chord) -> Int {
  :tonic       => -12
  :subdominant => -19
  :dominant    => -17
}

table voicing(chord: Chord) -> [Int; 3] {
  :tonic       => [-8, -5, 0]
  :subdominant => [-7, -3, 0]
  :dominant    => [-7, -5, -1]
}

// When the chord is struck in each pulse, after the bass note, and for how long.
table afterbeats(time: Meter) -> List<(Int, Int)> {
  :march => [(2, 2)]
  :jig   => [(2, 1)]
  :waltz => [(2, 2), (4, 2)]
}

// The last chord rings on for this many eighth notes after the last bar.
const ring_out = 3

fn samples_per_eighth(piece: Performance) -> Int {
  60 * sample_rate / (piece.tempo * piece.song.meter.beat)
}

// Returns none if the song is too long for a WAV file.
pub fn sample_count(piece: Performance) -> SampleCount? {
  SampleCount.of((piece.song.length + ring_out) * samples_per_eighth(piece))
}

// Passes the samples to `emit` a bar at a time, so that a long song needs little memory.
pub fn play<E>(piece: Performance, emit: fn([F64]) fails E) {
  eighth = samples_per_eighth(piece)
  bar_size = piece.song.meter.bar * eighth
  var rendered = Map<Stroke, List<F64>>(), mix = List<F64>()
  for bar in bars.write_out(piece.song) {
    mix.grow_to(bar_size, 0.0)
    for (start, stroke) in strokes_in(bar, piece) {
      samples = rendered.get_or_insert_by(stroke, () => render(stroke, eighth))
      offset = (start - bar.events[0].start) * eighth
      mix.grow_to(offset + samples.size, 0.0)
      for index, sample in samples { mix[offset + index] += sample }
    }

    emit(mix[..bar_size])
    mix.remove_range(0, bar_size)
  }

  emit(mix)
}

// Returns each stroke that starts in this bar, with its time.
fn strokes_in(bar: Bar, piece: Performance) -> List<(Int, Stroke)> {
  time = piece.song.meter
  last_note = piece.song.phrases.last()?.last() else panic("a song has notes")
  var strokes = List<(Int, Stroke)>()
  for event in bar.events {
    if event.note is some(note) {
      pitch = piece.key.pitch(note.degree)
      strokes.push((note.start, Stroke { voice: :melody, pitch, length: note.length }))
    }

    for start in event.start.round_up(time.pulse)..event.end() by time.pulse {
      if start + time.pulse <= last_note.start {
        strokes.push((start, bass(event.chord, piece.key, time.pulse)))
        for (delay, length) in afterbeats(time) {
          strokes.append(
            strum(event.chord, piece.key, length).map(stroke => (start + delay, stroke))
          )
        }
      } else if start <= last_note.start {
        held = piece.song.length + ring_out - start
        strokes.push((start, bass(event.chord, piece.key, held)))
        strokes.append(strum(event.chord, piece.key, held).map(stroke => (start, stroke)))
      }
    }
  }

  strokes
}

fn bass(chord: Chord, key: Key, length: Int) -> Stroke {
  Stroke { voice: :bass, pitch: key.home + bass_note(chord), length }
}

fn strum(chord: Chord, key: Key, length: Int) -> List<Stroke> {
  voicing(chord).map(offset => Stroke { voice: :harmony, pitch: key.home + offset, length })
}

const attack_seconds = 0.008
const release_seconds = 0.05

// A note fades in and out within its own time, so it never clicks or runs into the next.
fn render(stroke: Stroke, eighth: Int) -> List<F64> {
  frequency = 440.0 * F64(2).pow(F64(stroke.pitch - 69) / 12.0)
  size = stroke.length * eighth
  List.filled_by(size, index => {
    seconds = F64(index) / F64(sample_rate)
    seconds_left = F64(size - index) / F64(sample_rate)
    var wave = 0.0
    for order, strength in stroke.voice.overtones {
      // Higher harmonics die away sooner, as a struck string's do.
      fade = (-seconds * stroke.voice.decay * (1.0 + 0.6 * F64(order))).exp()
      wave += strength * fade * (tau * frequency * F64(order + 1) * seconds).sin()
    }

    edge = min(1.0, min(seconds / attack_seconds, seconds_left / release_seconds))
    stroke.voice.volume * edge * wave
  })
}
