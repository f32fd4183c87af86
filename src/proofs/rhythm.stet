// What the steps of `fit` promise one another.
part of rhythm

// The pickup and each foot fit in a pulse.
spec fn are_spaced(anchors: [Size], meter: Meter) -> Bool {
  1 <= anchors.size <= 9
    and anchors[0] < meter.pulse
    and every next in 1..anchors.size { 1 <= anchors[next] - anchors[next - 1] <= meter.pulse }
}

// Every stress is an anchor, and the last anchor begins the closing.
spec fn are_anchors(anchors: [Size], syllables: [Syllable], closing_size: Int) -> Bool {
  anchors.size > 0
    and anchors[anchors.size - 1] + closing_size == syllables.size
    and every at, syllable in syllables {
      if syllable.is_stressed { anchors.has(at) }
    }
}

spec fn Scansion.fits(self, meter: Meter) -> Bool {
  are_spaced(@anchors, meter) and 1 <= @closing_size <= meter.pulse
}

// Whether the line closes on the first or the second of a pair of pulses.
spec fn Scansion.closing_pulse(self) -> Int {
  (@anchors.size + if @enters_late { 0 } else { 1 }) % 2
}

// The line's pickup leads to a strong beat, and its anchors take a pulse each from there.
spec fn Entry.suits(self, scansion: Scansion, meter: Meter) -> Bool {
  scansion.anchors.size > 0 and {
    pickup = scansion.anchors[0] * @pickup_length
    0 <= @start
      and pickup < meter.pulse
      and (@start + pickup) % meter.pulse == 0
      and @closing_start == @start + pickup + (scansion.anchors.size - 1) * meter.pulse
      and @closing_start % meter.bar == scansion.closing_pulse() * meter.pulse % meter.bar
  }
}

// Whether a closing that lasts this long would end within its bar, and leave a breath.
spec fn Schedule.has_room(self, index: Int, length: Int, meter: Meter) -> Bool {
  0 <= index < @entries.size and {
    start = @entries[index].closing_start
    0 <= start
      and start % meter.bar + length <= meter.bar
      and (index + 1 == @entries.size or start + length < @entries[index + 1].start)
  }
}

// The closing's notes come last, one after another from `start`.
spec fn closes_with(spans: [Span], start: Int, closing: [Length]) -> Bool {
  closing.size <= spans.size and every at, length in closing {
    span = spans[spans.size - closing.size + at]
    span.length == length and span.start == start + closing[..at].sum()
  }
}

// The notes flow from `start` to `end`.
spec fn fill(spans: [Span], start: Int, end: Int, meter: Meter) -> Bool {
  flows(spans, meter)
    and (every span in spans { start <= span.start and span.start + span.length <= end })
    and if spans.size == 0 {
      start == end
    } else {
      spans[0].start == start and end_of(spans) == end
    }
}

proof fn same_closing(
  first: [Span],
  first_start: Int,
  second: [Span],
  second_start: Int,
  closing: [Length],
  meter: Meter,
) {
  require closes_with(first, first_start, closing), closes_with(second, second_start, closing)
  require 0 <= first_start, 0 <= second_start, first_start % meter.bar == second_start % meter.bar
  claim close_alike(first, second, closing.size, meter)
}
