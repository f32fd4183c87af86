import ./samples { Pattern, WithChorus }
import ./verse

test "lines rhyme if they have the same label and size, in any stanza" {
  expect group(
    verse.read("*cat [A]\n*dog\n*mit-ten [B]\n*fish\n\n*hat [a]\n*kit-ten [B]").lines
  ).groups
    == [
      Rhyme { lines: [0, 4], closing_size: 1 },
      Rhyme { lines: [1], closing_size: 1 },
      Rhyme { lines: [2, 5], closing_size: 2 },
      Rhyme { lines: [3], closing_size: 1 },
    ]
}

test "endings of different sizes share the shortest" {
  expect group(verse.read("*hap-pi-ly [A]\n*sing with *me [A]\n*tid-y [A]").lines).groups
    == [Rhyme { lines: [0, 1, 2], closing_size: 1 }]
}

test "each size of a label is a rhyme of its own, however far apart its stanzas are" {
  text = "*way [A]\n\n*bas-ket [A]\n*hap-pi-ly [A]\n\n*tid-y [A]\n*me [A]\n\n*ask it [a]"
  expect group(verse.read(text).lines).groups
    == [Rhyme { lines: [0, 3, 4], closing_size: 1 }, Rhyme { lines: [1, 2, 5], closing_size: 2 }]
}

test "a line starts a new rhyme if its label has come before, but never with its size" (
  first: Pattern,
  rest: List<Pattern>,
) {
  words = samples.verse_of(first, rest, 2)
  sized = samples.relabeled(words).lines
  var expected = List<NewRhyme>()
  for index, line in words.lines {
    label = line.rhyme else continue
    earlier = words.lines[..index].first_where(other => other.rhyme == label) else continue
    if sized[..index].all(other => other.rhyme != sized[index].rhyme) {
      expected.push(NewRhyme { label, line_number: line.number, label_line_number: earlier.number })
    }
  }

  expect new_rhymes(words.lines) == expected
}

test "a chorus's line with no label is grouped as if it had one of its own" (drawn: WithChorus) {
  words = drawn.verse(2)
  plain = samples.written_out(words)
  expect group(words.lines).groups == group(plain.lines).groups
  expect new_rhymes(words.lines) == new_rhymes(plain.lines)
}
