import ./verse

test "lines rhyme if they have the same label, in any stanza" {
  expect group(
    verse.read("*cat [A]\n*dog\n*mit-ten [B]\n*fish\n\n*hat [a]\n*kit-ten [B]").lines
  ).groups
    == [
      Rhyme { lines: [0, 4], closing_size: 1 },
      Rhyme { lines: [1], closing_size: 1 },
      Rhyme { lines: [2, 5], closing_size: 2 },
      Rhyme { lines: [3], closing_size: 1 },
    ]
}

test "endings of different sizes share the shortest" {
  expect group(verse.read("*hap-pi-ly [A]\n*sing with *me [A]\n*tid-y [A]").lines).groups
    == [Rhyme { lines: [0, 1, 2], closing_size: 1 }]
}
