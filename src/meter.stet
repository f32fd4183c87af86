// The meters that a tune can have, and the rhythms that are natural in each.
//
// All times are in eighth notes. A *pulse* is the time from one strong beat to the next, and a
// *foot* is the syllables that are sung in it: a stressed one, and the unstressed ones after it.
import ./syllable { Syllable }

// How long a note or a rest lasts, in eighth notes.
pub type Length = Int where 1 <= it <= 8

pub table Meter | top: Int | bottom: Int | beat: Length | pulse: Length | bar: Length {
  march         | 4        | 4           | 2            | 4             | 8
  jig           | 6        | 8           | 3            | 3             | 6
  waltz         | 3        | 4           | 2            | 6             | 6
}

pub fn Meter.signature(self) -> Text { "{@top}/{@bottom}" }

pub Meter is Shown {
  fn text(self) -> Text { @signature() }
}

pub Meter is FromText {
  misfit = "has to be 4/4, 3/4 or 6/8"

  fn read(text: Str) -> Meter? { Meter.all.first_where(meter => meter.signature() == text) }
}

// In beats a minute.
pub type Tempo = Int where 30 <= it <= 240

// Each of these makes an eighth note last about a quarter of a second.
pub table Meter.easy_tempo(self) -> Tempo {
  :march => 112
  :jig   => 76
  :waltz => 138
}

// No note is shorter than an eighth, so that small children can get the words out.
pub fn Meter.max_unstressed_run(self) -> Int { @pulse - 1 }

pub type Feel = even | dotted

// Returns the lengths of a foot's notes, which fill one pulse.
pub table foot(meter: Meter, syllable_count: Int, feel: Feel) -> List<Length> {
  :march | 1 | _       => [4]
  :march | 2 | :even   => [2, 2]
  :march | 2 | :dotted => [3, 1]
  :march | 3 | :even   => [1, 1, 2]
  :march | 3 | :dotted => [2, 1, 1]
  :march | 4 | _       => [1, 1, 1, 1]
  :jig   | 1 | _       => [3]
  :jig   | 2 | _       => [2, 1]
  :jig   | 3 | _       => [1, 1, 1]
  :waltz | 1 | _       => [6]
  :waltz | 2 | _       => [4, 2]
  :waltz | 3 | :even   => [2, 2, 2]
  :waltz | 3 | :dotted => [3, 1, 2]
  :waltz | 4 | :even   => [1, 1, 2, 2]
  :waltz | 4 | :dotted => [2, 1, 1, 2]
  :waltz | 5 | _       => [1, 1, 1, 1, 2]
  :waltz | 6 | _       => [1, 1, 1, 1, 1, 1]
  _      | _ | _       => panic("a line with this foot is unfit")
}

// Returns the rhythms that a line's last foot can have, from the roomiest to the tightest.
pub table closings(meter: Meter, syllable_count: Int) -> List<List<Length>> {
  :march | 1 => [[6], [4], [3], [2]]
  :march | 2 => [[4, 2], [2, 2], [1, 2], [1, 1]]
  :march | 3 => [[2, 2, 2], [1, 1, 2], [1, 1, 1]]
  :march | 4 => [[1, 1, 2, 2], [1, 1, 1, 1]]
  :jig   | 1 => [[6], [3], [2], [1]]
  :jig   | 2 => [[3, 2], [1, 2], [1, 1]]
  :jig   | 3 => [[2, 1, 2], [1, 1, 1]]
  :waltz | 1 => [[6], [4], [2]]
  :waltz | 2 => [[4, 2], [2, 2], [1, 1]]
  :waltz | 3 => [[2, 2, 2], [1, 1, 2], [1, 1, 1]]
  :waltz | 4 => [[1, 1, 2, 2], [1, 1, 1, 1]]
  :waltz | 5 => [[1, 1, 1, 1, 2], [1, 1, 1, 1, 1]]
  :waltz | 6 => [[1, 1, 1, 1, 1, 1]]
  _      | _ => panic("a line with this foot is unfit")
}

// About eight seconds of singing, which is as far as a child's breath goes.
pub const max_stresses = 8

pub type Misfit = no_stress | too_many_stresses(Size) | unstressed_run(from: Size, to: Size)

// A line fits if it has from one to eight stresses, and never a whole pulse of eighth notes without
// one.
pub spec fn Meter.fits(self, syllables: [Syllable]) -> Bool {
  1 <= syllables.count(syllable => syllable.is_stressed) <= 8
    and every from in 0..syllables.size - @pulse + 1 {
      any index in from..from + @pulse { syllables[index].is_stressed }
    }
}

pub proof fn run_is_short(meter: Meter, syllables: [Syllable], from: Int, to: Int) {
  require meter.fits(syllables), 0 <= from <= to <= syllables.size
  require every index in from..to { not syllables[index].is_stressed }
  claim to - from < meter.pulse
}

// Returns why a line can't be sung in this meter, or none if it can.
pub fn Meter.misfit(self, syllables: [Syllable]) -> Misfit? {
  claim (result is none) == @fits(syllables)

  stress_count = syllables.count(syllable => syllable.is_stressed)
  if stress_count == 0 { return :no_stress }
  if stress_count > max_stresses { return :too_many_stresses(stress_count) }

  var from = 0
  for to in 0..=syllables.size {
    invariant 0 <= from <= to and every index in from..to { not syllables[index].is_stressed }
    invariant every start in 0..min(from, syllables.size - @pulse + 1) {
      any index in start..start + @pulse { syllables[index].is_stressed }
    }

    if to == syllables.size or syllables[to].is_stressed {
      if to - from > @max_unstressed_run() { return :unstressed_run(from, to) }

      from = to + 1
    }
  }

  none
}
