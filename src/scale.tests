test "a note's name, its pitch, its letter and the key signature agree" {
  key = each(Key.all)
  for degree in 0..=key.ceiling {
    name = key.note_name(degree)
    step = key.home_step + degree
    letter = "CDEFGABCD"[step]
    is_sharp = "FCGD"[..max(key.sharps, 0)].has(letter)
    is_flat = "BEA"[..max(-key.sharps, 0)].has(letter)
    (sign, shift) = if is_sharp { ("♯", 1) } else if is_flat { ("♭", -1) } else { ("", 0) }
    expect name == "{Char(letter)}{sign}"
    expect key.pitch(degree) == [60, 62, 64, 65, 67, 69, 71, 72, 74][step] + shift
  }
}

test "the chord under a note has that note" {
  for degree in 0..=5 { expect chord_under(degree).has(degree) }
}

test "chords are named as in a songbook" {
  expect Chord.all.map(chord => Key.f.chord_name(chord)) == ["F", "B♭", "C7"]
  expect Chord.all.map(chord => Key.g.chord_name(chord)) == ["G", "C", "D7"]
}

test "only G stops short of la" { expect Key.all.filter(key => key.ceiling != la) == [Key.g] }

test "only the tunes in C and G have no sharps or flats" {
  natural = Key.all.filter(key => key.note_names.all(name => name.size == 1))
  expect natural == [Key.c, Key.g]
}
