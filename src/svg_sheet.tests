import ./meter { Meter }
import ./samples { Pattern }
import ./song
import ./verse

fn picture_of(text: Str) -> Text {
  render(Performance { song: song.compose(verse.read(text), none, 1), key: :d, tempo: 100 })
}

// Returns the x and the content of each text element that has one of these classes.
fn texts(picture: Str, classes: [Str]) -> List<(Text, Text)> {
  picture.split_text("<text class='").filter_map(element => {
    if not classes.has(element.cut('\'').0) { return none }
    x = (try element.cut_text("x='").1).cut('\'').0
    some((copy x, copy (try element.cut('>').1).cut('<').0))
  })
}

fn contents(picture: Str, class: Str) -> List<Text> { texts(picture, [class]).map(text => text.1) }

test "every syllable is shown once, in order, above its note's letter" (
  first: Pattern,
  second: Pattern,
  wanted: Meter,
  key: Key,
) {
  words = samples.verse_of(first, [second], wanted.pulse - 1)
  tune = song.compose(words, wanted, 1)
  picture = render(Performance { song: tune, key, tempo: 100 })
  syllables = words.lines.flat_map(line => line.syllables)
  shown = texts(picture, ["stressed", "lyric"])
  expect shown.map(text => text.1) == syllables.map(syllable => syllable.text)
  expect contents(picture, "stressed")
    == syllables.filter(syllable => syllable.is_stressed).map(syllable => syllable.text)
  expect texts(picture, ["letter"]).map(text => text.0) == shown.map(text => text.0)
  expect contents(picture, "letter")
    == tune.phrases.join([]).map(note => "{key.note_name(note.degree)}")
  expect picture.count("#filled") + picture.count("#hollow") == syllables.size
}

test "chords, roles and rhymes are named" {
  picture = picture_of("{samples.cleanup}\n\n*All *done [B]")
  expect contents(picture, "chord") == ["D", "A7", "D", "A7", "D", "A7", "D"]
  expect contents(picture, "role") == ["question", "answer", "answer"]
  expect contents(picture, "rhyme") == ["rhyme A", "rhyme A"]
}

test "the verse's text can't become markup" {
  picture = picture_of("# Me & <you>\n*<b>go</b>")
  expect picture.contains("<title>Me &amp; &lt;you&gt;</title>") and not picture.contains("<b>")
}
