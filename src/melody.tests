import ./fitting
import ./rhyme
import ./verse

const couplets = """
  *Time to *put the *toys a-*way, [A]
  *We'll have *more an-*oth-er *day. [A]
  *Blocks go *in the *big red *bas-ket, [B]
  *Teach-er *does-n't *need to *ask it. [B]
  """

fn tones_of(text: Str, number: Int, ceiling: Ceiling = la) -> List<List<Tone>> {
  lines = verse.read(text).lines
  compose(lines, rhyme.group(lines), fitting.best_rhythm(lines, none), number, 100, ceiling)
}

fn last_moves(tones: [Tone], count: Int) -> List<Int> {
  ending = tones.last_items(count + 1)
  List.filled_by(count, index => ending[index + 1].degree - ending[index].degree)
}

test "a question stops away from home over the dominant, and its answer goes home" (
  number: Int,
  ceiling: Ceiling,
) {
  for index, tones in tones_of(couplets, number, ceiling) {
    last = tones[tones.size - 1]
    if index % 2 == 0 {
      expect last.chord == :dominant and (last.degree == re or last.degree == sol)
    } else {
      expect last == Tone { degree: do, chord: :tonic }
    }
  }
}

test "rhyming lines end with the same shape" (number: Int, ceiling: Ceiling) {
  lines = tones_of(couplets, number, ceiling)
  expect last_moves(lines[0], 1) == last_moves(lines[1], 1)
  expect last_moves(lines[2], 2) == last_moves(lines[3], 2)
}

test "a second stanza of the same shape has the same tune" (number: Int, ceiling: Ceiling) {
  relabeled = couplets.replace("[A]", "[C]").replace("[B]", "[D]")
  lines = tones_of("{couplets}\n\n{relabeled}", number, ceiling)
  expect lines[..4] == lines[4..]
}

test "even a short line rises above the lowest three notes" (number: Int, ceiling: Ceiling) {
  text = "The *mouse ran *up the *clock\nThe *clock struck *one\n".repeat(2)
  for tones in tones_of(text, number, ceiling) { expect tones.any(tone => tone.degree >= fa) }
}

test "other numbers give other tunes" {
  tunes =
    List.filled_by(20, number => tones_of(couplets, number + 1).join([]).map(tone => tone.degree))
  expect Set.of(tunes).size == 20
}

test "a line that's only its closing goes straight home" {
  expect tones_of("*Stop!", 1) == [[Tone { degree: do, chord: :tonic }]]
}

test "with no la, a question falls from mi to re, unless it has nothing before its sol" {
  text = "And *go [A]\n*Stop [A]\n*Home [A]"
  number = List.filled_by(20, at => at).first_where(at => tones_of(text, at)[0][0].degree == la)
    else panic("some tune has the high cadence")
  for (ceiling, first) in [(Ceiling(la), [la, sol]), (Ceiling(sol), [mi, re])] {
    expect tones_of(text, number, ceiling).flatten().map(tone => tone.degree)
      == first[..] + [sol, do]
  }
}
