import ./rhyme
import ./samples { WithChorus }
import ./verse

// Draws a rhythm with a character for each eighth note: X starts a stressed syllable, x starts
// another, a dash holds it, and a dot is a rest.
fn drawn(text: Str, meter: Meter) -> Text {
  lines = verse.read(text).lines
  rhythm = fit(lines, rhyme.group(lines), meter)
  var marks = List.filled(rhythm.length, ".")
  for number, spans in rhythm.lines {
    for index, span in spans {
      for time in span.start..span.end() { marks[time] = "-" }
      marks[span.start] = if lines[number].syllables[index].is_stressed { "X" } else { "x" }
    }
  }

  marks.chunks(meter.bar).map(bar => bar.join("")).join("|")
}

test "each stress takes a strong beat, and a line ends with a breath" {
  couplet = "*Twin-kle *twin-kle *lit-tle *star [A]\n*How I *won-der *what you *are [A]"
  expect drawn(couplet, :march) == "........|X-x-X-x-|X-x-X--.|X-x-X-x-|X-x-X--."
  expect drawn(couplet, :jig) == "......|X-xX-x|X-xX-.|X-xX-x|X-xX-."
}

test "only the last line may be held to the end of its bar" {
  line = "*Time to *put the *toys a-*way"
  expect drawn(line, :march) == "........|X-x-X-x-|X-x-X---"
  expect drawn("{line}\n{line}", :march) == "........|X-x-X-x-|X-x-X--.|X-x-X-x-|X-x-X---"
}

test "a pickup comes out of the bar before, in quarter notes if there's room" {
  expect drawn("The *toys go *in the *box\nAnd *now we *fold the *socks", :march)
    == "......x-|X-x-X-x-|X---..x-|X-x-X-x-|X-----.."
  expect drawn("The *toys go *in the *big red *box\nAnd *then *socks", :march)
    == "......x-|X-x-X-x-|X-x-X-.x|X---X---"
}

test "a bar is added when a pickup would leave no breath" {
  expect drawn("*One *two\nand a *three *four", :jig) == "......|X--X--|....xx|X--X--"
}

test "a jig's line may stop on an eighth note, unless the song would end that way" {
  expect drawn("*One *two\nand *three *four", :jig) == "......|X--X.x|X--X--"
  expect drawn("*One *two [A]\nand *three *four [A]", :jig) == "......|X--X--|.....x|X--X--"
}

test "rhyming lines take the closing that the more crowded one has room for" {
  expect drawn("*cat [A]\nand a big *hat [A]", :march) == "........|X---.xxx|X---...."
  expect drawn("*cat\nand a big *hat", :march) == "........|X---.xxx|X-----.."
}

test "a shorter line enters late, to close on the same beat as its rhyme" {
  expect drawn("*one *two *three *four [A]\n*shut the *big *door [A]", :march)
    == "........|X---X---|X---X---|....X-x-|X---X---"
}

test "an unstressed rhyme is sung on the beat of its stressed partner" {
  expect drawn("*Sing with *me [A]\n*Hap-pi-ly [A]", :march) == "........|X-x-X--.|X-x-x--."
}

test "the shortest of a rhyme's endings says how many notes all of its lines share" {
  expect drawn("*Hap-pi-ly [A]\n*tid-y [A]\n*sing with *me [A]", :march)
    == "........|X--xx--.|X---x--.|X--xX--."
}

test "the rhythm follows the words" {
  expect drawn("*lit-tle and *end of the *day, so *go to *bed", :march)
    == "........|Xxx-X-xx|X--xX-x-|X-----.."
}

test "rhyming lines lead into their closings alike" {
  expect drawn("*toys a-*way [A]\n*end of the *day [A]", :march) == "........|X--xX--.|X-xxX--."
}

test "a chorus's line with no label closes alike each time" {
  expect drawn("*cat\n\nand a big *hat\n\n*cat", :march) == "........|X---.xxx|X-----..|X-----.."
  expect drawn("Chorus:\n*cat\n\nand a big *hat\nChorus:", :march)
    == "........|X---.xxx|X-----..|X---...."
}

test "a chorus's pickup is sung in eighth notes every time if it has to be once" {
  expect drawn("Chorus:\nwe *sing\n\n*go\nChorus:", :march) == "......x-|X-----..|X---..x-|X-----.."
  expect drawn("Chorus:\nwe *sing\n\n*go *home\nChorus:", :march)
    == ".......x|X-----..|X---X-.x|X-----.."
  expect drawn("*go *home\nChorus:\nwe *sing\n\n*go\nChorus:", :march)
    == "........|X---X-.x|X-----..|X-----.x|X-----.."
}

test "stresses fall where they would if the chorus were written out, and its pickups match" (
  song: WithChorus,
  meter: Meter,
) {
  words = song.verse(meter.pulse - 1)
  (lines, plain_lines) = (words.lines, samples.written_out(words).lines)
  made = fit(lines, rhyme.group(lines), meter)
  plain = fit(plain_lines, rhyme.group(plain_lines), meter)
  expect made.length == plain.length and made.added_pulses == plain.added_pulses

  for index, line in lines {
    for at, syllable in line.syllables {
      if syllable.is_stressed {
        expect made.lines[index][at].start == plain.lines[index][at].start
      }
    }

    if line.syllables[0].is_stressed { continue }
    var shortest = plain.lines[index][0].length
    for at, other in lines {
      if other.number == line.number { shortest = min(shortest, plain.lines[at][0].length) }
    }

    expect made.lines[index][0].length == shortest
  }

  // Only a pickup that was cut short makes any difference.
  if made.lines.map(spans => spans[0].start) == plain.lines.map(spans => spans[0].start) {
    expect made == plain
  }
}
