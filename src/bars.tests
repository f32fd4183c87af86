import ./samples { Pattern }
import ./verse

fn lengths(text: Str, wanted: Meter) -> Text {
  write_out(samples.song_in(:d, verse.read(text), wanted))
    .map(
      bar => bar.events
        .map(event => "{if event.note is none { "r" } else { "" }}{event.length}")
        .join(" ")
    )
    .join(" | ")
}

test "rests show where the beats are" {
  expect lengths("The *toys a-*way", :march) == "r4 r2 2 | 2 2 4"
  expect lengths("And we *tid-y", :jig) == "r3 r1 1 1 | 3 2 r1"
  expect lengths("And *go", :waltz) == "r6 | r2 r2 2 | 6 | r6"
}

test "the bars hold every note at its time, and add up" (
  first: Pattern,
  rest: List<Pattern>,
  wanted: Meter,
) {
  song = samples.song_of(first, rest, wanted)
  var time = 0
  for index, bar in write_out(song) {
    for event in bar.events {
      expect event.start == time
      if event.note is some(note) {
        expect (note.start, note.length, note.chord) == (time, event.length, event.chord)
      }

      time += event.length
    }

    expect time == (index + 1) * 8 * wanted.top / wanted.bottom
  }

  expect rows(song).map(row => row.filter_map(event => event.note)) == song.phrases
  expect rows(song).join([]) == write_out(song).flat_map(bar => bar.events)
}
