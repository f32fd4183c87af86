// What the steps of `fit` promise one another.
part of rhythm

// A line's anchors are its stresses, and perhaps an unstressed syllable that begins its closing.
const max_anchors = max_stresses + 1

// A line may enter a pulse late and wait for a breath, and then each of its anchors takes a pulse.
const max_line_pulses = (1 + wait_pulses + max_anchors).round_up(2)

// No song of this many lines lasts longer. That's only needed to show that times can't overflow.
spec fn most_pulses(line_count: Int) -> Int { intro_pulses + max_line_pulses * line_count }

const longest_pulse = Meter.waltz.pulse

// The pickup and each foot fit in a pulse.
spec fn are_spaced(anchors: [Size], meter: Meter) -> Bool {
  1 <= anchors.size <= max_anchors
    and anchors[0] < meter.pulse
    and every next in 1..anchors.size { 1 <= anchors[next] - anchors[next - 1] <= meter.pulse }
}

// Every stress is an anchor, and the last anchor begins the closing.
spec fn are_anchors(anchors: [Size], syllables: [Syllable], closing_size: Int) -> Bool {
  anchors.size > 0
    and anchors[anchors.size - 1] + closing_size == syllables.size
    and every at, syllable in syllables {
      if syllable.is_stressed { anchors.has(at) }
    }
}

spec fn Scansion.fits(self, meter: Meter) -> Bool {
  are_spaced(@anchors, meter) and 1 <= @closing_size <= meter.pulse
}

// Whether the line closes on the first or the second of a pair of pulses.
spec fn Scansion.closing_pulse(self) -> Int {
  (@anchors.size + if @enters_late { 0 } else { 1 }) % 2
}

// Each line's scansion fits the meter, and has the closing of its rhyme.
spec fn have_closings(scansions: [Scansion], rhymes: Rhymes, meter: Meter) -> Bool {
  scansions.size == rhymes.group_of.size and every index, scansion in scansions {
    scansion.fits(meter)
      and scansion.closing_size == rhymes.groups[rhymes.group_of[index]].closing_size
  }
}

// Each has its line's anchors. The lines of a rhyme close on the same pulse, and those with the
// same syllables are scanned alike.
spec fn are_scansions(scansions: [Scansion], lines: [Line], rhymes: Rhymes, meter: Meter) -> Bool {
  scansions.size == lines.size
    and have_closings(scansions, rhymes, meter)
    and (every index, scansion in scansions {
      are_anchors(scansion.anchors, lines[index].syllables, scansion.closing_size)
    })
    and every first, group in rhymes.group_of {
      every second, other_group in rhymes.group_of {
        if group == other_group {
          scansions[first].closing_pulse() == scansions[second].closing_pulse()
            and if lines[first].syllables == lines[second].syllables {
              scansions[first] == scansions[second]
            }
        }
      }
    }
}

// The line's pickup leads to a strong beat, and its anchors take a pulse each from there.
spec fn Entry.suits(self, scansion: Scansion, meter: Meter) -> Bool {
  scansion.anchors.size > 0 and {
    pickup = scansion.anchors[0] * @pickup_length
    0 <= @start
      and pickup < meter.pulse
      and (@start + pickup) % meter.pulse == 0
      and @closing_start == @start + pickup + (scansion.anchors.size - 1) * meter.pulse
      and @closing_start % meter.bar == scansion.closing_pulse() * meter.pulse % meter.bar
  }
}

// Each line has time for its tightest closing and a breath, in a song of whole bars.
spec fn Schedule.suits(self, scansions: [Scansion], meter: Meter) -> Bool {
  @entries.size == scansions.size
    and @length % meter.bar == 0
    and @length <= longest_pulse * most_pulses(scansions.size)
    and 0 <= @added_pulses <= wait_pulses * scansions.size
    and (every index, entry in @entries {
      entry.suits(scansions[index], meter) and entry.closing_start < @length
    })
    and every next in 1..scansions.size {
      @entries[next - 1].closing_start + tightest(meter, scansions[next - 1].closing_size)
        < @entries[next].start
    }
}

// A line of the chorus has a pickup of the same length in each singing.
spec fn Schedule.repeats_pickups(self, lines: [Line]) -> Bool {
  @entries.size == lines.size and every first, line in lines {
    every second, other in lines {
      if are_repeats(line, other) {
        @entries[first].pickup_length == @entries[second].pickup_length
      }
    }
  }
}

// Whether a closing that lasts this long would end within its bar, and leave a breath.
spec fn Schedule.has_room(self, index: Int, length: Int, meter: Meter) -> Bool {
  0 <= index < @entries.size and {
    start = @entries[index].closing_start
    0 <= start
      and start % meter.bar + length <= meter.bar
      and (index + 1 == @entries.size or start + length < @entries[index + 1].start)
  }
}

// The ending has a note for each syllable of the rhyme's closing, and fits after each of its lines.
spec fn Schedule.has_room_for(self, ending: Ending, rhyme: Rhyme, meter: Meter) -> Bool {
  ending.closing.size == rhyme.closing_size
    and every index in rhyme.lines { @has_room(index, ending.closing.sum(), meter) }
}

spec fn Schedule.has_room_for_all(self, endings: [Ending], rhymes: Rhymes, meter: Meter) -> Bool {
  endings.size == rhymes.groups.size
    and (every at, ending in endings { @has_room_for(ending, rhymes.groups[at], meter) })
    and every index, group in rhymes.group_of {
      @has_room(index, endings[group].closing.sum(), meter)
        and 0 <= @entries[index].start
        and @entries[index].closing_start + endings[group].closing.sum() <= @length
    }
}

// The closing's notes come last, one after another from `start`.
spec fn closes_with(spans: [Span], start: Int, closing: [Length]) -> Bool {
  closing.size <= spans.size and every at, length in closing {
    span = spans[spans.size - closing.size + at]
    span.length == length and span.start == start + closing[..at].sum()
  }
}

// The notes flow from `start` to `end`.
spec fn fill(spans: [Span], start: Int, end: Int, meter: Meter) -> Bool {
  flows(spans, meter)
    and (every span in spans { start <= span.start and span.start + span.length <= end })
    and if spans.size == 0 {
      start == end
    } else {
      spans[0].start == start and end_of(spans) == end
    }
}

proof fn same_closing(
  first: [Span],
  first_start: Int,
  second: [Span],
  second_start: Int,
  closing: [Length],
  meter: Meter,
) {
  require closes_with(first, first_start, closing), closes_with(second, second_start, closing)
  require 0 <= first_start, 0 <= second_start, first_start % meter.bar == second_start % meter.bar
  claim close_as_rhymes(first, second, closing.size, meter)
}

spec fn lengths_of(spans: [Span]) -> [Length] { spans.map(span => span.length) }

spec fn joined(feet: [List<Length>]) -> [Length] { feet.flat_map(lengths => lengths) }

// The notes' lengths don't depend on when the line is sung.
spec fn has_lengths(
  spans: [Span],
  syllables: [Syllable],
  anchors: [Size],
  pickup_length: Length,
  ending: Ending,
  meter: Meter,
) -> Bool {
  opaque
  are_spaced(anchors, meter) and (every anchor in anchors { anchor < syllables.size }) and {
    feet = choose_feet(syllables, anchors, ending.feel, meter)
    lengths_of(spans) == List.filled(anchors[0], pickup_length) + joined(feet) + ending.closing
  }
}

proof fn same_places(
  first: [Span],
  one: Entry,
  second: [Span],
  other: Entry,
  syllables: [Syllable],
  scansion: Scansion,
  ending: Ending,
  meter: Meter,
) {
  require one.suits(scansion, meter),
    other.suits(scansion, meter),
    one.pickup_length == other.pickup_length
  require fill(first, one.start, one.closing_start + ending.closing.sum(), meter)
  require fill(second, other.start, other.closing_start + ending.closing.sum(), meter)
  require has_lengths(first, syllables, scansion.anchors, one.pickup_length, ending, meter)
  require has_lengths(second, syllables, scansion.anchors, other.pickup_length, ending, meter)
  claim match_as_chorus(first, second, meter)

  prove lengths_of(first) == lengths_of(second)
  prove every at, span in first {
    span.length == second[at].length and span.start - one.start == second[at].start - other.start
  }
}

// What `place` promises holds of each line that has been placed so far.
spec fn are_placed(
  placed: [List<Span>],
  lines: [Line],
  rhymes: Rhymes,
  scansions: [Scansion],
  schedule: Schedule,
  endings: [Ending],
  meter: Meter,
) -> Bool {
  every at, spans in placed {
    (syllables, entry) = (lines[at].syllables, schedule.entries[at])
    ending = endings[rhymes.group_of[at]]
    keeps_stresses(syllables, spans, meter)
      and fill(spans, entry.start, entry.closing_start + ending.closing.sum(), meter)
      and closes_with(spans, entry.closing_start, ending.closing)
      and has_lengths(spans, syllables, scansions[at].anchors, entry.pickup_length, ending, meter)
  }
}

// The lines of a rhyme have one closing, which starts at the same place in the bar.
proof fn rhymes_close_together(
  placed: [List<Span>],
  lines: [Line],
  rhymes: Rhymes,
  scansions: [Scansion],
  schedule: Schedule,
  endings: [Ending],
  meter: Meter,
) {
  require are_scansions(scansions, lines, rhymes, meter), schedule.suits(scansions, meter)
  require schedule.has_room_for_all(endings, rhymes, meter), placed.size == lines.size
  require are_placed(placed, lines, rhymes, scansions, schedule, endings, meter)
  claim every first, group in rhymes.group_of {
    every second, other_group in rhymes.group_of {
      if group == other_group {
        close_as_rhymes(placed[first], placed[second], rhymes.groups[group].closing_size, meter)
      }
    }
  } by {
    (one, other) = (schedule.entries[first].closing_start, schedule.entries[second].closing_start)
    same_closing(placed[first], one, placed[second], other, endings[group].closing, meter)
  }
}

// A line of the chorus has the same scansion, pickup and ending in each singing.
proof fn chorus_lines_match(
  placed: [List<Span>],
  lines: [Line],
  rhymes: Rhymes,
  scansions: [Scansion],
  schedule: Schedule,
  endings: [Ending],
  meter: Meter,
) {
  require are_scansions(scansions, lines, rhymes, meter), schedule.suits(scansions, meter)
  require schedule.has_room_for_all(endings, rhymes, meter), placed.size == lines.size
  require are_placed(placed, lines, rhymes, scansions, schedule, endings, meter)
  require schedule.repeats_pickups(lines)
  claim every first, line in lines {
    every second, other in lines {
      if rhymes.join_repeats(lines) and are_repeats(line, other) {
        match_as_chorus(placed[first], placed[second], meter)
      }
    }
  } by {
    prove line.syllables == other.syllables and rhymes.group_of[first] == rhymes.group_of[second]
    same_places(
      placed[first],
      schedule.entries[first],
      placed[second],
      schedule.entries[second],
      line.syllables,
      scansions[first],
      endings[rhymes.group_of[first]],
      meter,
    )
  }
}
