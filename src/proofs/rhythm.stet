// What the steps of `fit` promise one another.
part of rhythm

// The pickup and each foot fit in a pulse.
spec fn are_spaced(anchors: [Size], meter: Meter) -> Bool {
  1 <= anchors.size <= 9
    and anchors[0] < meter.pulse
    and every next in 1..anchors.size { 1 <= anchors[next] - anchors[next - 1] <= meter.pulse }
}

// Every stress is an anchor, and the last anchor begins the closing.
spec fn are_anchors(anchors: [Size], syllables: [Syllable], closing_size: Int) -> Bool {
  anchors.size > 0
    and anchors[anchors.size - 1] + closing_size == syllables.size
    and every at, syllable in syllables {
      if syllable.is_stressed { anchors.has(at) }
    }
}

spec fn Scansion.fits(self, meter: Meter) -> Bool {
  are_spaced(@anchors, meter) and 1 <= @closing_size <= meter.pulse
}

// Whether the line closes on the first or the second of a pair of pulses.
spec fn Scansion.closing_pulse(self) -> Int {
  (@anchors.size + if @enters_late { 0 } else { 1 }) % 2
}

// The line's pickup leads to a strong beat, and its anchors take a pulse each from there.
spec fn Entry.suits(self, scansion: Scansion, meter: Meter) -> Bool {
  scansion.anchors.size > 0 and {
    pickup = scansion.anchors[0] * @pickup_length
    0 <= @start
      and pickup < meter.pulse
      and (@start + pickup) % meter.pulse == 0
      and @closing_start == @start + pickup + (scansion.anchors.size - 1) * meter.pulse
      and @closing_start % meter.bar == scansion.closing_pulse() * meter.pulse % meter.bar
  }
}

// Each line has time for its tightest closing and a breath, in a song of whole bars.
spec fn Schedule.suits(self, scansions: [Scansion], meter: Meter) -> Bool {
  @entries.size == scansions.size
    and @length % meter.bar == 0
    and @length <= 84 * scansions.size + 12
    and 0 <= @added_pulses <= 2 * scansions.size
    and (every index, entry in @entries {
      entry.suits(scansions[index], meter) and entry.closing_start < @length
    })
    and every next in 1..scansions.size {
      @entries[next - 1].closing_start + tightest(meter, scansions[next - 1].closing_size)
        < @entries[next].start
    }
}

// Whether a closing that lasts this long would end within its bar, and leave a breath.
spec fn Schedule.has_room(self, index: Int, length: Int, meter: Meter) -> Bool {
  0 <= index < @entries.size and {
    start = @entries[index].closing_start
    0 <= start
      and start % meter.bar + length <= meter.bar
      and (index + 1 == @entries.size or start + length < @entries[index + 1].start)
  }
}

// The closing's notes come last, one after another from `start`.
spec fn closes_with(spans: [Span], start: Int, closing: [Length]) -> Bool {
  closing.size <= spans.size and every at, length in closing {
    span = spans[spans.size - closing.size + at]
    span.length == length and span.start == start + closing[..at].sum()
  }
}

// The notes flow from `start` to `end`.
spec fn fill(spans: [Span], start: Int, end: Int, meter: Meter) -> Bool {
  flows(spans, meter)
    and (every span in spans { start <= span.start and span.start + span.length <= end })
    and if spans.size == 0 {
      start == end
    } else {
      spans[0].start == start and end_of(spans) == end
    }
}

proof fn same_closing(
  first: [Span],
  first_start: Int,
  second: [Span],
  second_start: Int,
  closing: [Length],
  meter: Meter,
) {
  require closes_with(first, first_start, closing), closes_with(second, second_start, closing)
  require 0 <= first_start, 0 <= second_start, first_start % meter.bar == second_start % meter.bar
  claim close_as_rhymes(first, second, closing.size, meter)
}

spec fn lengths_of(spans: [Span]) -> [Length] { spans.map(span => span.length) }

spec fn joined(feet: [List<Length>]) -> [Length] { feet.flat_map(lengths => lengths) }

// The notes' lengths don't depend on when the line is sung.
spec fn has_lengths(
  spans: [Span],
  syllables: [Syllable],
  anchors: [Size],
  pickup_length: Length,
  ending: Ending,
  meter: Meter,
) -> Bool {
  opaque
  are_spaced(anchors, meter) and (every anchor in anchors { anchor < syllables.size }) and {
    feet = choose_feet(syllables, anchors, ending.feel, meter)
    lengths_of(spans) == List.filled(anchors[0], pickup_length) + joined(feet) + ending.closing
  }
}

proof fn same_places(
  first: [Span],
  one: Entry,
  second: [Span],
  other: Entry,
  syllables: [Syllable],
  scansion: Scansion,
  ending: Ending,
  meter: Meter,
) {
  require one.suits(scansion, meter),
    other.suits(scansion, meter),
    one.pickup_length == other.pickup_length
  require fill(first, one.start, one.closing_start + ending.closing.sum(), meter)
  require fill(second, other.start, other.closing_start + ending.closing.sum(), meter)
  require has_lengths(first, syllables, scansion.anchors, one.pickup_length, ending, meter)
  require has_lengths(second, syllables, scansion.anchors, other.pickup_length, ending, meter)
  claim match_as_chorus(first, second, meter)

  prove lengths_of(first) == lengths_of(second)
  prove every at, span in first {
    span.length == second[at].length and span.start - one.start == second[at].start - other.start
  }
}
