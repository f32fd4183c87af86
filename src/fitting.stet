// Chooses the meter that suits a verse best, or reports the lines that fit none.
import ./meter { Meter, Misfit, max_stresses }
import ./rhyme
import ./rhythm { Rhythm, wait_pulses }
import ./syllable { Syllable }
import ./verse { Line, repeat_whole }

pub data UnfitLine { line: Line, misfit: Misfit }

pub data Unfit { meter: Meter, lines: List<UnfitLine> }

// It has every line that doesn't fit, and no line that fits a meter that may be used.
pub spec fn Unfit.names_just_the_unfit(self, lines: [Line], wanted: Meter?) -> Bool {
  (wanted is none or wanted == @meter)
    and (every line in lines {
      @meter.fits(line.syllables) or any named in @lines { named.line == line }
    })
    and every named in @lines {
      lines.has(named.line) and every candidate in Meter.all {
        if wanted is none or wanted == candidate { not candidate.fits(named.line.syllables) }
      }
    }
}

// Fits the verse to the meter that's wanted, or else to the least awkward one.
pub fn best_rhythm(lines: [Line], wanted: Meter?) -> Rhythm {
  claim never panics
  claim if succeeds {
    result.suits(lines)
      and lines.all(line => result.meter.fits(line.syllables))
      and (wanted is none or wanted == result.meter)
  }

  claim if succeeds { result.is_in_order() and result.closes_rhymes_alike(lines) }
  claim if succeeds and repeat_whole(lines) { result.repeats_chorus(lines) }

  claim if fails Unfit(unfit) { unfit.names_just_the_unfit(lines, wanted) }

  // A verse is refused exactly when no meter that may be used fits all of its lines.
  claim succeeds == Meter.all.any(candidate => {
    (wanted is none or wanted == candidate) and lines.all(line => candidate.fits(line.syllables))
  })

  // A line that fits any meter fits a waltz, which has the longest pulse.
  roomiest = wanted else Meter.waltz
  unfit = unfit_lines(lines, roomiest)
  if not unfit.is_empty() { fail Unfit { meter: roomiest, lines: unfit } }

  rhymes = rhyme.group(lines)
  var best = rhythm.fit(lines, rhymes, roomiest)
  if wanted is not none { return best }

  for other in [Meter.jig, Meter.march] {
    if not unfit_lines(lines, other).is_empty() { continue }
    candidate = rhythm.fit(lines, rhymes, other)
    if awkwardness(lines, candidate) <= awkwardness(lines, best) { best = candidate }
  }

  best
}

fn unfit_lines(lines: [Line], candidate: Meter) -> List<UnfitLine> {
  lines.filter_map(line => UnfitLine { line, misfit: try candidate.misfit(line.syllables) })
}

// A march suits "*twin-kle *twin-kle", and a jig "*hick-o-ry *dick-o-ry". A waltz suits that too,
// and is slower, so it wins when a jig would have to stop for breath.
table foot_cost(candidate: Meter, syllable_count: Int) -> Int {
  :march | 1 or 2 => 0
  :march | _      => 2
  :jig   | 3      => 0
  :jig   | _      => 1
  :waltz | 3      => 1
  :waltz | _      => 3
}

const added_pulse_cost = 3
const clipped_ending_cost = 1

// These bounds are only needed to show that a verse's cost can't overflow. The first is the most
// that `foot_cost` gives, and the second is for a line that waits and has a clipped ending.
const max_foot_cost = 3
const max_timing_cost = added_pulse_cost * wait_pulses + clipped_ending_cost

fn awkwardness(lines: [Line], candidate: Rhythm) -> Int {
  proved require 0 <= candidate.added_pulses <= wait_pulses * lines.size,
    candidate.lines.size == lines.size
  proved require every line in lines { candidate.meter.fits(line.syllables) }
  claim never panics

  var cost = added_pulse_cost * candidate.added_pulses
  cost += clipped_ending_cost * candidate.lines.count(spans => spans.last()?.length == 1)
  for done, line in lines {
    invariant 0 <= cost <= max_timing_cost * lines.size + max_foot_cost * max_stresses * done

    spec cost_before = cost
    var last_stress: Int? = none
    for index, syllable in line.syllables {
      invariant 0
        <= cost
        <= cost_before + max_foot_cost * line.syllables[..index].count(each => each.is_stressed)

      if not syllable.is_stressed { continue }
      if last_stress is some(before) { cost += foot_cost(candidate.meter, index - before) }
      last_stress = index
    }
  }

  cost
}

// Returns a sentence for each unfit line, which says how to mend it. A chorus's line gets just one.
pub fn Unfit.explanations(self) -> List<Text> {
  var told = Set<Int>()
  @lines
    .filter(unfit => told.add(unfit.line.number))
    .map(unfit => "line {unfit.line.number} is unfit: {explain(unfit, @meter)}")
}

fn explain(unfit: UnfitLine, tried: Meter) -> Text {
  match unfit.misfit {
    :no_stress => "it has no stress. Put a star before each stressed syllable, as in a-*way"
    :too_many_stresses(count) =>
      "it has {count} stresses, and one breath holds {max_stresses}. Split it into shorter lines"
    :unstressed_run(from, to) =>
      "\"{spelled(unfit.line.syllables[from..to])}\" is {to - from} unstressed syllables in a row, "
        + "and {tried.signature()} time has room for {tried.max_unstressed_run()}. Stress one of them"
  }
}

fn spelled(syllables: [Syllable]) -> Text {
  var text = ""
  for index, syllable in syllables {
    if index > 0 {
      text.add(if syllables[index - 1].ends_word { " " } else { "-" })
    }

    text.add(syllable.text)
  }

  text
}
