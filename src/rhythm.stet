// Decides when each syllable is sung.
//
// The syllables that begin on strong beats are a line's *anchors*: the stressed ones, and the first
// of its closing. They take one pulse each, and any syllables before the first are a pickup. A line
// fills a whole number of pairs of pulses, so that phrases are square, and the next line's pickup
// comes out of that time.
import ./meter { Feel, Length, Meter, closings, foot }
import ./rhyme { Rhyme, Rhymes }
import ./verse { Line, Syllable }

// The chords play this many pulses before the first line's first anchor.
const intro_pulses = 2

// The shortest rest after a line.
const breath = 1

pub data Span { start: Int, length: Length }

pub fn Span.end(self) -> Int { @start + @length }

pub data Rhythm {
  meter: Meter,
  lines: List<List<Span>>,  // A span for each syllable.
  length: Int,
  added_pulses: Int,  // The waits that had to be put between lines, to leave room for a breath.
}

// Where a line's anchors are among its syllables.
data Scansion {
  anchors: List<Size>,
  closing_size: Int,
  // It waits a pulse, to close on the same beat as the lines it rhymes with.
  enters_late: Bool = false,
  shortest_closing: Int = 1,  // In eighth notes.
}

// When a line is sung, before its closing rhythm is chosen.
data Entry { start: Int, pickup_length: Length, closing_start: Int }

data Schedule { entries: List<Entry>, length: Int, added_pulses: Int }

// How all the lines of one rhyme end: their closing, and the feel of the foot before it.
data Ending { feel: Feel, closing: List<Length> }

// There's a span for each syllable, and the stressed ones start on strong beats.
pub spec fn keeps_stresses(syllables: [Syllable], spans: [Span], meter: Meter) -> Bool {
  spans.size == syllables.size and every index, syllable in syllables {
    if syllable.is_stressed { spans[index].start % meter.pulse == 0 }
  }
}

pub spec fn Rhythm.suits(self, lines: [Line]) -> Bool {
  @lines.size == lines.size
    and every index, line in lines { keeps_stresses(line.syllables, @lines[index], @meter) }
}

// No line may be a misfit in this meter.
pub fn fit(lines: [Line], rhymes: Rhymes, meter: Meter) -> Rhythm {
  claim result.meter == meter and result.suits(lines)

  scansions = scan(lines, rhymes)
  schedule = schedule_lines(scansions, meter)
  var endings = List.filled(lines.size, Ending { feel: :even, closing: [] })
  for rhyme in rhymes.groups {
    ending = Ending {
      feel: approach_feel(rhyme, scansions),
      closing: roomiest_closing(rhyme, schedule, meter),
    }

    for index in rhyme.lines { endings[index] = ending }
  }

  var placed = List<List<Span>>()
  for index, line in lines {
    entry = schedule.entries[index]
    lengths = note_lengths(line.syllables, scansions[index].anchors, entry, endings[index], meter)
    placed.push(place(line.syllables, lengths, entry.start, meter))
  }

  Rhythm { meter, lines: placed, length: schedule.length, added_pulses: schedule.added_pulses }
}

fn scan(lines: [Line], rhymes: Rhymes) -> List<Scansion> {
  var scansions = List.filled(lines.size, Scansion { anchors: [], closing_size: 0 })
  for rhyme in rhymes.groups {
    // A jig's line may stop on a lone eighth note, but that's too abrupt to end a song.
    shortest_closing = if rhyme.lines.any(index => index + 1 == lines.size) { 2 } else { 1 }
    for index in rhyme.lines {
      anchors = find_anchors(lines[index].syllables, rhyme.closing_size)
      scansions[index] = Scansion { anchors, closing_size: rhyme.closing_size, shortest_closing }
    }

    if rhyme.lines.any(index => scansions[index].anchors.size % 2 == 0) {
      for index in rhyme.lines {
        edit scansion = scansions[index]
        scansion.enters_late = scansion.anchors.size % 2 == 1
      }
    }
  }

  scansions
}

fn find_anchors(syllables: [Syllable], closing_size: Int) -> List<Size> {
  var anchors = List<Size>()
  for index, syllable in syllables {
    if syllable.is_stressed or index == syllables.size - closing_size { anchors.push(index) }
  }

  anchors
}

// Starts each line as soon as the one before has had time for its tightest closing and a breath.
fn schedule_lines(scansions: [Scansion], meter: Meter) -> Schedule {
  var entries = List<Entry>(), added_pulses = 0, next_pulse = intro_pulses
  var earliest = 0, unhurried = 0
  for scansion in scansions {
    pickup_size = scansion.anchors[0]
    var first_pulse = if scansion.enters_late { next_pulse + 1 } else { next_pulse }
    if first_pulse * meter.pulse - pickup_size < earliest {
      first_pulse += 2
      added_pulses += 2
    }

    // A pickup is sung in quarter notes if the meter has them, and that hurries nothing.
    first_beat = first_pulse * meter.pulse
    is_relaxed = meter.beat == 2
      and 2 * pickup_size < meter.pulse
      and first_beat - 2 * pickup_size >= unhurried
    pickup_length: Length = if is_relaxed { 2 } else { 1 }
    closing_start = first_beat + (scansion.anchors.size - 1) * meter.pulse
    entries.push(Entry {
      start: first_beat - pickup_size * pickup_length,
      pickup_length,
      closing_start,
    })

    tightest = closings(meter, scansion.closing_size).map(lengths => total(lengths)).min()
      else panic("every foot has a closing")
    earliest = closing_start + max(tightest, scansion.shortest_closing) + breath
    unhurried = closing_start + 2 * scansion.closing_size + breath
    next_pulse = (first_pulse + scansion.anchors.size).round_up(2)
  }

  Schedule { entries, length: next_pulse * meter.pulse, added_pulses }
}

// Returns the longest closing that every line of the rhyme has room for. It ends within its bar, so
// that no syllable needs a second, tied note.
fn roomiest_closing(rhyme: Rhyme, schedule: Schedule, meter: Meter) -> List<Length> {
  var room: Int = meter.bar
  for index in rhyme.lines {
    start = schedule.entries[index].closing_start
    room = min(room, meter.bar - start % meter.bar)
    if schedule.entries.get(index + 1) is some(next) {
      room = min(room, next.start - breath - start)
    }
  }

  closings(meter, rhyme.closing_size).first_where(lengths => total(lengths) <= room)
    else panic("the schedule leaves room for the tightest closing")
}

// Dotted feet of different sizes nearly all end in the same length of note, so lines that differ
// there still lead into their closings alike.
fn approach_feel(rhyme: Rhyme, scansions: [Scansion]) -> Feel {
  sizes = rhyme.lines.filter_map(index => {
    [.., before, last] = scansions[index].anchors else return none
    some(last - before)
  })

  if sizes.all(size => size == sizes[0]) { :even } else { :dotted }
}

// Lingers on a stress where a speaker would, as in "*up, and" or "*end of the".
fn spoken_feel(stress: Syllable, foot_size: Int) -> Feel {
  if stress.has_pause() or (stress.ends_word and foot_size > 2) { :dotted } else { :even }
}

fn note_lengths(
  syllables: [Syllable],
  anchors: [Size],
  entry: Entry,
  ending: Ending,
  meter: Meter,
) -> List<Length> {
  var lengths = List.filled(anchors[0], entry.pickup_length)
  for next in 1..anchors.size {
    size = anchors[next] - anchors[next - 1]
    is_approach = next == anchors.size - 1
    feel = if is_approach { ending.feel } else { spoken_feel(syllables[anchors[next - 1]], size) }
    lengths.append(foot(meter, size, feel))
  }

  lengths + ending.closing
}

// Puts the notes one after another, and holds a stressed one back until a strong beat. The lengths
// are chosen so that it never has to wait, but the rule doesn't depend on them.
fn place(syllables: [Syllable], lengths: [Length], start: Int, meter: Meter) -> List<Span> {
  require lengths.size == syllables.size
  claim keeps_stresses(syllables, result, meter)

  var spans = List<Span>(), time = start
  for index, syllable in syllables {
    if syllable.is_stressed { time = time.round_up(meter.pulse) }
    spans.push(Span { start: time, length: lengths[index] })
    time += lengths[index]
  }

  spans
}

fn total(lengths: [Length]) -> Int { lengths.sum(length => Int(length)) }
