// Gives each syllable a pitch and a chord.
//
// A line opens with a theme, which other lines and stanzas come back to, and ends with its rhyme's
// cadence. A question stops away from home over the dominant chord, and an answer goes home.
import random
import ./contour { Aim }
import ./form { Part, Role }
import ./rhyme { Rhymes }
import ./rhythm { Rhythm, match_as_chorus }
import ./scale { Ceiling, Chord, Degree, chord_under, do, fa, la, mi, re, sol }
import ./verse { Line, are_repeats, repeat_whole }

pub data Tone { degree: Degree, chord: Chord }

// The notes that a theme has on its strong beats. A short line uses only the first few.
type Shape = [Degree; 6]

const openings: List<Shape> = [
  [do, mi, sol, mi, fa, mi],
  [do, sol, la, sol, fa, mi],
  [do, mi, fa, sol, la, sol],
  [mi, do, re, mi, fa, sol],
  [mi, sol, la, sol, mi, do],
  [sol, mi, fa, re, mi, do],
  [sol, mi, sol, la, sol, mi],
]

const contrasts: List<Shape> = [
  [la, sol, fa, mi, re, mi],
  [fa, la, sol, mi, fa, sol],
  [fa, mi, re, mi, fa, sol],
  [re, mi, fa, sol, la, sol],
  [sol, fa, mi, re, mi, sol],
]

// Which theme each of four turns has. The first is an opening, and the others are contrasts.
const forms: List<[Size; 4]> = [[0, 0, 1, 0], [0, 0, 1, 2], [0, 1, 2, 0], [0, 1, 0, 2]]

// How the lines of a rhyme end. The closing falls from `first` steps above its last note, and the
// note before it is `lead` steps above. An answer has the same shape as its question, but lower.
table Cadence | question_end: Degree | lead: Int | first: Int {
  step        | re                   | 1         | 0
  high        | sol                  | 1         | 0
  sigh        | re                   | 1         | 2
  skip        | re                   | 2         | 0
}

// All that a tune's number decides.
data Style { number: Int, themes: List<Shape>, form: [Size; 4], first_cadence: Int }

spec fn Style.has_themes(self) -> Bool {
  every theme in @form { theme < @themes.size <= 3 } and 0 <= @first_cadence < 4
}

fn Style.new(number: Int) -> Style {
  claim never panics
  claim result.has_themes()

  var rng = random.new(number)
  themes = rng.sample(openings, 1) + rng.sample(contrasts, 2)
  form = forms[rng.below(forms.size)]
  Style { number, themes, form, first_cadence: rng.below(Cadence.all.size) }
}

pub spec fn ends_at_home(tones: [Tone]) -> Bool {
  tones.size > 0 and tones[tones.size - 1].degree == do
}

pub spec fn stay_within(tones: [Tone], ceiling: Ceiling) -> Bool {
  every tone in tones { tone.degree <= ceiling }
}

// The tones that a line has in the tune with this number.
pub spec fn tones_by(
  number: Int,
  index: Int,
  lines: [Line],
  rhymes: Rhymes,
  timing: Rhythm,
  ceiling: Ceiling,
) -> [Tone] {
  line_tones(index, form.parts(lines), rhymes, timing, Style(number), ceiling)
}

// Returns a tone for each syllable of each line. `chorus_number` picks the chorus's tune, and
// `number` the rest's. The same number always gives the same tune, except that a line which would
// go above the ceiling finds another way.
pub fn compose(
  lines: [Line],
  rhymes: Rhymes,
  timing: Rhythm,
  number: Int,
  chorus_number: Int,
  ceiling: Ceiling,
) -> List<List<Tone>> {
  require timing.lines.size == lines.size
  proved require rhymes.suit(lines), timing.suits(lines), timing.is_in_order()
  claim never panics
  claim every index, tones in result { tones.size == timing.lines[index].size }
  claim result.size == lines.size
  claim if result.last() is some(tones) { ends_at_home(tones) }
  claim every tones in result { stay_within(tones, ceiling) }

  // A line's tones come from just its own number.
  claim every index, line in lines {
    own = if line.place_in_chorus is none { number } else { chorus_number }
    result[index] == tones_by(own, index, lines, rhymes, timing, ceiling)
  }

  // A line of the chorus has the same tones in each singing.
  claim if repeat_whole(lines) and rhymes.join_repeats(lines) and timing.repeats_chorus(lines) {
    every first, line in lines {
      every second, other in lines {
        if are_repeats(line, other) { result[first] == result[second] }
      }
    }
  }

  (verse_style, chorus_style) = (Style(number), Style(chorus_number))
  parts = form.parts(lines)
  prove every first, line in lines {
    every second, other in lines {
      if timing.repeats_chorus(lines) and are_repeats(line, other) {
        offsets_of(timing, first) == offsets_of(timing, second)
      }
    }
  } by {
    same_offsets(timing, first, second)
  }

  List.filled_by(lines.size, index => {
    style = if lines[index].place_in_chorus is none { verse_style } else { chorus_style }
    line_tones(index, parts, rhymes, timing, style, ceiling)
  })
}

fn line_tones(
  index: Size,
  parts: [Part],
  rhymes: Rhymes,
  timing: Rhythm,
  style: Style,
  ceiling: Ceiling,
) -> List<Tone> {
  proved require index < parts.size,
    parts.size == timing.lines.size,
    parts.size == rhymes.group_of.size
  proved require 1 <= rhymes.groups[rhymes.group_of[index]].closing_size <= timing.lines[index].size
  proved require style.has_themes()
  claim never panics
  claim result.size == timing.lines[index].size and stay_within(result, ceiling)
  claim if parts[index].role == :answer { ends_at_home(result) }

  // Going by the turn gives each stanza the same cadences, even if its labels are new.
  rhyme = rhymes.groups[rhymes.group_of[index]]
  turn = parts[rhyme.lines[0]].turn
  var cadence = Cadence.all[(style.first_cadence + turn / 2) % Cadence.all.size]

  // The high cadence is led into from la. The step has the same shape, and the same answer.
  sings_lead = rhyme.closing_size < timing.lines[index].size
  if cadence == :high and sings_lead and ceiling < la { cadence = :step }

  degrees = cadence.degrees(parts[index].role, rhyme.closing_size)
  pickup_chord = final_chord(form.role_before(parts, index))
  phrase(offsets_of(timing, index), parts[index], degrees, pickup_chord, style, ceiling)
}

// How long after a strong beat a note begins, which is all of its timing that its tone depends on.
type Offset = Int where 0 <= it < 8

fn offsets_of(timing: Rhythm, index: Size) -> List<Offset> {
  timing.lines[index].map(span => Offset(span.start.floor_mod(timing.meter.pulse)))
}

proof fn same_offsets(timing: Rhythm, first: Size, second: Size) {
  require first < timing.lines.size, second < timing.lines.size
  require match_as_chorus(timing.lines[first], timing.lines[second], timing.meter)
  require timing.is_in_order()
  claim offsets_of(timing, first) == offsets_of(timing, second)
}

table final_chord(role: Role) -> Chord {
  :question => :dominant
  :answer   => :tonic
}

// Returns the note that leads into a closing, and then the closing's own notes.
fn Cadence.degrees(self, role: Role, closing_size: Int) -> List<Degree> {
  proved require closing_size >= 1
  claim never panics
  claim result.size == closing_size + 1 and (result[result.size - 1] == do) == (role == :answer)
  claim every at, degree in result { degree <= sol or (at == 0 and self == :high) }

  end = if role == :answer { do } else { @question_end }
  var degrees: List<Degree> = [end + @lead]
  for notes_left in reverse 1..closing_size {
    is_passing = notes_left == 1 and closing_size > 2
    degrees.push(end + if is_passing { @first / 2 } else { @first })
  }

  degrees.push(end)
  degrees
}

fn phrase(
  offsets: [Offset],
  part: Part,
  cadence: [Degree],
  pickup_chord: Chord,
  style: Style,
  ceiling: Ceiling,
) -> List<Tone> {
  require cadence.size >= 2
  proved require cadence.size <= offsets.size + 1, style.has_themes()

  // The cadence's lead is only sung if the line has a note before its closing.
  proved require every at, degree in cadence {
    degree <= ceiling or (at == 0 and cadence.size > offsets.size)
  }

  claim never panics
  claim stay_within(result, ceiling)
  claim result.size == offsets.size and result[result.size - 1].degree == cadence[cadence.size - 1]

  closing_from = offsets.size - (cadence.size - 1)
  var tones = List<Tone>()
  if closing_from > 0 {
    aims = plan(offsets[..closing_from], part, cadence[0], pickup_chord, style)
    for index, degree in contour.lead_to(aims, cadence[0], ceiling) + [cadence[0]] {
      tones.push(Tone { degree, chord: aims[index].chord })
    }
  }

  for degree in cadence[1..] { tones.push(Tone { degree, chord: final_chord(part.role) }) }

  tones
}

// Each place in each theme has its own stream of random numbers. The streams are numbered with room
// for more feet than a line has, and for every Offset. Changing either would change the tunes.
const feet_per_theme = 16
const offsets_per_foot = 8

// Returns an aim for each note before the closing. The last of them is the cadence's `lead`.
fn plan(
  offsets: [Offset],
  part: Part,
  lead: Degree,
  pickup_chord: Chord,
  style: Style,
) -> List<Aim> {
  proved require style.has_themes()
  claim never panics
  claim result.size == offsets.size and every aim in result { aim.has_whims() }

  theme = style.form[part.turn % 4]
  shape = style.themes[theme]
  last_strong = offsets.find_last_where(offset => offset == 0)
  var aims = List<Aim>(), chord = pickup_chord, feet = 0
  for index, offset in offsets {
    is_strong = offset == 0
    var target: Degree? = none
    if index == last_strong {
      // The dominant pulls an answer home, unless the lead is on this beat and would clash with it.
      is_free = index < offsets.size - 1
      chord = if part.role == :answer and is_free { :dominant } else { chord_under(lead) }

      // A line that has stayed low rises here, so that it has somewhere to fall from.
      if not aims.any(aim => aim.target is some(earlier) and earlier >= fa) { target = sol }
    } else if is_strong {
      target = shape[feet % shape.size]
      chord = chord_under(shape[feet % shape.size])
    }

    if is_strong { feet += 1 }

    // The same place in the same theme gets the same whims, so that a theme's lines sound alike.
    place = (theme * feet_per_theme + feet) * offsets_per_foot + offset
    var rng = random.stream(style.number, place)
    aims.push(Aim { chord, is_strong, target, whims: List.filled_by(6, _ => rng.below(3)) })
  }

  aims
}
