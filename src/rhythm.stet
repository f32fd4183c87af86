// Decides when each syllable is sung.
//
// The syllables that begin on strong beats are a line's *anchors*: the stressed ones, and the first
// of its closing. They take one pulse each, and any syllables before the first are a pickup. A line
// fills a whole number of pairs of pulses, so that phrases are square, and the next line's pickup
// comes out of that time.
import ./meter { Feel, Length, Meter, closings, foot, max_stresses, run_is_short }
import ./rhyme { Rhyme, Rhymes, are_rhyming, has_ending_of, label_size }
import ./syllable { Syllable }
import ./verse { Line, are_repeats }

part proofs/rhythm

// The chords play this many pulses before the first line's first anchor.
const intro_pulses = 2

// The shortest rest after a line.
const breath = 1

// A line waits this many pulses if the one before it would otherwise have no breath. It's a whole
// pair, so that the line still closes on the same beat.
pub const wait_pulses = 2

pub data Span { start: Int, length: Length }

pub fn Span.end(self) -> Int { @start + @length }

pub data Rhythm {
  meter: Meter,
  lines: List<List<Span>>,  // A span for each syllable.
  length: Int,
  added_pulses: Int,  // The waits that had to be put between lines, to leave room for a breath.
}

// Where a line's anchors are among its syllables.
data Scansion {
  anchors: List<Size>,
  closing_size: Int,
  // It waits a pulse, to close on the same beat as the lines it rhymes with.
  enters_late: Bool,
  shortest_closing: Int where 1 <= it <= 2,  // In eighth notes.
}

// When a line is sung, before its closing rhythm is chosen.
data Entry { start: Int, pickup_length: Length where it <= 2, closing_start: Int }

data Schedule { entries: List<Entry>, length: Int, added_pulses: Int }

// How all the lines of one rhyme end: their closing, and the feel of the foot before it.
data Ending { feel: Feel, closing: List<Length> }

// There's a span for each syllable, and the stressed ones start on strong beats.
pub spec fn keeps_stresses(syllables: [Syllable], spans: [Span], meter: Meter) -> Bool {
  spans.size == syllables.size and every index, syllable in syllables {
    if syllable.is_stressed { spans[index].start % meter.pulse == 0 }
  }
}

pub spec fn Rhythm.suits(self, lines: [Line]) -> Bool {
  @lines.size == lines.size
    and every index, line in lines { keeps_stresses(line.syllables, @lines[index], @meter) }
}

// The notes follow one another with no gap, and none crosses a bar line.
pub spec fn flows(spans: [Span], meter: Meter) -> Bool {
  every at, span in spans {
    span.start % meter.bar + span.length <= meter.bar
      and (at == 0 or span.start == spans[at - 1].start + spans[at - 1].length)
  }
}

// Each line flows, and lies within a whole number of bars, with a rest before the next line.
pub spec fn Rhythm.is_in_order(self) -> Bool {
  @length % @meter.bar == 0 and every index, spans in @lines {
    spans.size > 0
      and flows(spans, @meter)
      and (every span in spans { 0 <= span.start and span.start + span.length <= @length })
      and (index + 1 == @lines.size
        or @lines[index + 1].size > 0 and end_of(spans) < @lines[index + 1][0].start)
  }
}

pub spec fn end_of(spans: [Span]) -> Int {
  if spans.last() is some(span) { span.start + span.length } else { 0 }
}

// Their last `size` notes have the same lengths, and the same places in the bar.
pub spec fn close_as_rhymes(first: [Span], second: [Span], size: Int, meter: Meter) -> Bool {
  size <= first.size and size <= second.size and every back in 1..size + 1 {
    (one, other) = (first[first.size - back], second[second.size - back])
    one.length == other.length and one.start % meter.bar == other.start % meter.bar
  }
}

// Rhyming lines close alike, for as many notes as the shortest of their endings has.
pub spec fn Rhythm.closes_rhymes_alike(self, lines: [Line]) -> Bool {
  @lines.size == lines.size and every first, line in lines {
    every second, other in lines {
      if are_rhyming(lines, line, other) {
        close_as_rhymes(@lines[first], @lines[second], label_size(lines, line), @meter)
      }
    }
  }
}

// In each singing, a line of the chorus has the same lengths at the same places in the bar.
pub spec fn Rhythm.repeats_chorus(self, lines: [Line]) -> Bool {
  opaque
  @lines.size == lines.size and every first, line in lines {
    every second, other in lines {
      if are_repeats(line, other) { match_as_chorus(@lines[first], @lines[second], @meter) }
    }
  }
}

pub spec fn match_as_chorus(first: [Span], second: [Span], meter: Meter) -> Bool {
  first.size == second.size and every at, span in first {
    span.length == second[at].length and span.start % meter.bar == second[at].start % meter.bar
  }
}

pub fn fit(lines: [Line], rhymes: Rhymes, meter: Meter) -> Rhythm {
  proved require rhymes.suit(lines), every line in lines { meter.fits(line.syllables) }
  claim never panics
  claim result.meter == meter and result.suits(lines)
  claim result.is_in_order() and 0 <= result.added_pulses <= wait_pulses * lines.size
  claim result.closes_rhymes_alike(lines)
  claim if rhymes.join_repeats(lines) { result.repeats_chorus(lines) }

  scansions = scan(lines, rhymes, proof_only(meter))
  schedule = match_pickups(schedule_lines(scansions, meter), lines, scansions, proof_only(meter))
  endings = choose_endings(rhymes, scansions, schedule, meter)
  placed = place_lines(lines, rhymes, scansions, schedule, endings, meter)

  proof rhymes_close_together(placed, lines, rhymes, scansions, schedule, endings, meter)
  proof chorus_lines_match(placed, lines, rhymes, scansions, schedule, endings, meter)
  Rhythm { meter, lines: placed, length: schedule.length, added_pulses: schedule.added_pulses }
}

fn scan(lines: [Line], rhymes: Rhymes, meter: ProofOnly<Meter>) -> List<Scansion> {
  proved require rhymes.suit(lines), every line in lines { meter.fits(line.syllables) }
  claim never panics
  claim are_scansions(result, lines, rhymes, meter)

  anchors = List.filled_by(lines.size, index => {
    find_anchors(lines[index].syllables, rhymes.groups[rhymes.group_of[index]].closing_size, meter)
  })

  has_even_line = rhymes.groups.map(rhyme => rhyme.lines.any(at => anchors[at].size % 2 == 0))

  List.filled_by(lines.size, index => {
    group = rhymes.group_of[index]
    Scansion {
      anchors: anchors[index],
      closing_size: rhymes.groups[group].closing_size,
      enters_late: has_even_line[group] and anchors[index].size % 2 == 1,
      // A jig's line may stop on a lone eighth note, but that's too abrupt to end a song.
      shortest_closing: if rhymes.group_of.last() == group { 2 } else { 1 },
    }
  })
}

fn find_anchors(syllables: [Syllable], closing_size: Int, meter: ProofOnly<Meter>) -> List<Size> {
  proved require meter.fits(syllables), has_ending_of(syllables, closing_size)
  claim never panics
  claim are_spaced(result, meter) and closing_size <= meter.pulse
  claim are_anchors(result, syllables, closing_size)

  closing_from = syllables.size - closing_size
  var anchors = List<Size>()
  for index, syllable in syllables {
    invariant anchors.size
      <= syllables[..index].count(each => each.is_stressed)
        + if index > closing_from { 1 } else { 0 }

    invariant if index > closing_from { anchors.last() == closing_from }
    invariant anchors.size == 0 or anchors[0] < meter.pulse

    proof run_is_short(meter, syllables, (anchors.last() else -1) + 1, index)
    if syllable.is_stressed or index == closing_from { anchors.push(index) }
  }

  anchors
}

// Starts each line as soon as the one before has had time for its tightest closing and a breath.
fn schedule_lines(scansions: [Scansion], meter: Meter) -> Schedule {
  proved require every scansion in scansions { scansion.fits(meter) }
  claim never panics
  claim result.suits(scansions, meter)

  var entries = List<Entry>(), added_pulses = 0, next_pulse = intro_pulses
  var earliest = 0, unhurried = 0
  for index, scansion in scansions {
    invariant entries.size == index and 0 <= added_pulses <= wait_pulses * index
    invariant next_pulse % 2 == 0 and intro_pulses <= next_pulse <= most_pulses(index)
    invariant 0 <= earliest <= unhurried and earliest <= next_pulse * meter.pulse + 1
    invariant if index > 0 {
      entries[index - 1].closing_start + tightest(meter, scansions[index - 1].closing_size)
        < earliest
    }

    invariant every at, entry in entries {
      entry.suits(scansions[at], meter) and entry.closing_start < next_pulse * meter.pulse
    }

    pickup_size = scansion.anchors[0]
    var first_pulse = if scansion.enters_late { next_pulse + 1 } else { next_pulse }
    if first_pulse * meter.pulse - pickup_size < earliest {
      first_pulse += wait_pulses
      added_pulses += wait_pulses
    }

    // A pickup is sung in quarter notes if the meter has them, and that hurries nothing.
    first_beat = first_pulse * meter.pulse
    is_relaxed = meter.beat == 2
      and 2 * pickup_size < meter.pulse
      and first_beat - 2 * pickup_size >= unhurried
    pickup_length: Length = if is_relaxed { 2 } else { 1 }
    closing_start = first_beat + (scansion.anchors.size - 1) * meter.pulse
    entries.push(Entry {
      start: first_beat - pickup_size * pickup_length,
      pickup_length,
      closing_start,
    })

    shortest = max(tightest(meter, scansion.closing_size), scansion.shortest_closing)
    earliest = closing_start + shortest + breath
    unhurried = closing_start + 2 * scansion.closing_size + breath
    next_pulse = (first_pulse + scansion.anchors.size).round_up(2)
  }

  Schedule { entries, length: next_pulse * meter.pulse, added_pulses }
}

// A chorus's pickup that has to be sung in eighth notes anywhere is sung that way every time. It
// still leads to the same beat, so no other line moves.
fn match_pickups(
  schedule: Schedule,
  lines: [Line],
  scansions: [Scansion],
  meter: ProofOnly<Meter>,
) -> Schedule {
  proved require every scansion in scansions { scansion.fits(meter) }
  proved require lines.size == scansions.size, schedule.suits(scansions, meter)
  claim never panics
  claim result.suits(scansions, meter)
  claim result.repeats_pickups(lines)

  var hurried = Set<Size>()
  for index, entry in schedule.entries {
    invariant every at, line in lines[..index] {
      if schedule.entries[at].pickup_length == 1 and line.place_in_chorus is some(place) {
        hurried.has(place)
      }
    }

    if entry.pickup_length == 1 and lines[index].place_in_chorus is some(at) { hurried.add(at) }
  }

  entries = List.filled_by(lines.size, index => {
    entry = schedule.entries[index]
    if lines[index].place_in_chorus is some(at) and hurried.has(at) {
      saved = scansions[index].anchors[0] * (entry.pickup_length - 1)
      Entry { ..entry, start: entry.start + saved, pickup_length: 1 }
    } else {
      entry
    }
  })

  Schedule { ..schedule, entries }
}

// Returns an ending for each group of `rhymes`.
fn choose_endings(
  rhymes: Rhymes,
  scansions: [Scansion],
  schedule: Schedule,
  meter: Meter,
) -> List<Ending> {
  proved require have_closings(scansions, rhymes, meter), schedule.suits(scansions, meter)
  claim never panics
  claim schedule.has_room_for_all(result, rhymes, meter)

  var endings = List<Ending>()
  for group, rhyme in rhymes.groups {
    invariant endings.size == group
    invariant every at, ending in endings {
      schedule.has_room_for(ending, rhymes.groups[at], meter)
    }

    endings.push(Ending {
      feel: approach_feel(rhyme, scansions),
      closing: roomiest_closing(rhyme, schedule, meter),
    })
  }

  endings
}

// Returns how long the tightest closing of this size lasts.
fn tightest(meter: Meter, closing_size: Int) -> Int {
  proved require 1 <= closing_size <= meter.pulse
  claim never panics
  claim terminates
  claim 1 <= result <= min(meter.pulse, 2 * closing_size)
  claim any lengths in closings(meter, closing_size) { total(lengths) == result }

  closings(meter, closing_size).map(lengths => total(lengths)).min()
    else panic("every foot has a closing")
}

// Returns the longest closing that every line of the rhyme has room for. It ends within its bar, so
// that no syllable needs a second, tied note.
fn roomiest_closing(rhyme: Rhyme, schedule: Schedule, meter: Meter) -> List<Length> {
  proved require 1 <= rhyme.closing_size <= meter.pulse
  proved require every index in rhyme.lines {
    index < schedule.entries.size
      and schedule.has_room(index, tightest(meter, rhyme.closing_size), meter)
  }

  claim never panics
  claim result.size == rhyme.closing_size
  claim every index in rhyme.lines { schedule.has_room(index, result.sum(), meter) }

  var room: Int = meter.bar
  for at, index in rhyme.lines {
    invariant room >= tightest(meter, rhyme.closing_size)
    invariant every before in rhyme.lines[..at] { schedule.has_room(before, room, meter) }

    start = schedule.entries[index].closing_start
    room = min(room, meter.bar - start % meter.bar)
    if schedule.entries.get(index + 1) is some(next) {
      room = min(room, next.start - breath - start)
    }
  }

  closings(meter, rhyme.closing_size).first_where(lengths => total(lengths) <= room)
    else panic("the schedule leaves room for the tightest closing")
}

// Dotted feet of different sizes nearly all end in the same length of note, so lines that differ
// there still lead into their closings alike.
fn approach_feel(rhyme: Rhyme, scansions: [Scansion]) -> Feel {
  proved require every index in rhyme.lines { index < scansions.size }
  claim never panics

  sizes = rhyme.lines.filter_map(index => {
    [.., before, last] = scansions[index].anchors else return none
    some(last - before)
  })

  if sizes.all(size => size == sizes[0]) { :even } else { :dotted }
}

// Lingers on a stress where a speaker would, as in "*up, and" or "*end of the".
fn spoken_feel(stress: Syllable, foot_size: Int) -> Feel {
  if stress.has_pause() or (stress.ends_word and foot_size > 2) { :dotted } else { :even }
}

// Returns the lengths of the notes from each anchor to the next.
fn choose_feet(
  syllables: [Syllable],
  anchors: [Size],
  approach: Feel,
  meter: Meter,
) -> List<List<Length>> {
  proved require are_spaced(anchors, meter), every anchor in anchors { anchor < syllables.size }
  claim never panics
  claim result.size == anchors.size - 1 and every at, lengths in result {
    lengths.size == anchors[at + 1] - anchors[at] and lengths.sum() == meter.pulse
  }

  List.filled_by(anchors.size - 1, at => {
    size = anchors[at + 1] - anchors[at]
    is_approach = at == anchors.size - 2
    foot(
      meter,
      size,
      if is_approach { approach } else { spoken_feel(syllables[anchors[at]], size) },
    )
  })
}

fn place_lines(
  lines: [Line],
  rhymes: Rhymes,
  scansions: [Scansion],
  schedule: Schedule,
  endings: [Ending],
  meter: Meter,
) -> List<List<Span>> {
  proved require are_scansions(scansions, lines, rhymes, meter), schedule.suits(scansions, meter)
  proved require schedule.has_room_for_all(endings, rhymes, meter)
  claim never panics
  claim result.size == lines.size
    and are_placed(result, lines, rhymes, scansions, schedule, endings, meter)

  var placed = List<List<Span>>()
  for index, line in lines {
    invariant placed.size == index

    ending = endings[rhymes.group_of[index]]
    placed.push(place(line.syllables, scansions[index], schedule.entries[index], ending, meter))
  }

  placed
}

// Gives the pickup, each foot and the closing their notes.
fn place(
  syllables: [Syllable],
  scansion: Scansion,
  entry: Entry,
  ending: Ending,
  meter: Meter,
) -> List<Span> {
  proved require scansion.fits(meter), entry.suits(scansion, meter), entry.closing_start < 1 << 62
  proved require are_anchors(scansion.anchors, syllables, scansion.closing_size)
  proved require ending.closing.size == scansion.closing_size
  proved require entry.closing_start % meter.bar + ending.closing.sum() <= meter.bar
  claim never panics
  claim keeps_stresses(syllables, result, meter)
  claim fill(result, entry.start, entry.closing_start + ending.closing.sum(), meter)
  claim closes_with(result, entry.closing_start, ending.closing)
  claim has_lengths(result, syllables, scansion.anchors, entry.pickup_length, ending, meter)

  anchors = scansion.anchors
  feet = choose_feet(syllables, anchors, ending.feel, meter)
  var spans =
    one_by_one(List.filled(anchors[0], entry.pickup_length), entry.start, proof_only(meter))
  var time = entry.start + anchors[0] * entry.pickup_length
  for next in 1..anchors.size {
    invariant spans.size == anchors[next - 1] and time % meter.pulse == 0
    invariant time == entry.closing_start - (anchors.size - next) * meter.pulse
    invariant entry.start <= time and fill(spans, entry.start, time, meter)
    invariant every at in 0..next - 1 {
      anchors[at] < spans.size and spans[anchors[at]].start % meter.pulse == 0
    }

    invariant lengths_of(spans)
      == List.filled(anchors[0], entry.pickup_length) + joined(feet[..next - 1])

    spans.append(one_by_one(feet[next - 1], time, proof_only(meter)))
    time += meter.pulse
  }

  spans + one_by_one(ending.closing, time, proof_only(meter))
}

fn one_by_one(lengths: [Length], start: Int, meter: ProofOnly<Meter>) -> List<Span> {
  proved require 0 <= start < 1 << 62, start % meter.bar + lengths.sum() <= meter.bar
  claim never panics
  claim result.size == lengths.size and closes_with(result, start, lengths)
  claim lengths_of(result) == lengths
  claim fill(result, start, start + lengths.sum(), meter)

  var spans = List<Span>(), time = start
  for length in lengths {
    spans.push(Span { start: time, length })
    time += length
  }

  spans
}

fn total(lengths: [Length]) -> Int { lengths.sum(length => Int(length)) }
