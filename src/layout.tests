import ./bars
import ./meter { Meter }
import ./samples { Pattern }
import ./verse

fn lyric_width(placed: Placed) -> Int {
  if placed.event.note is some(note) { text_width(note.syllable.text, lyric_size) } else { 0 }
}

test "every event is placed in order, inside the page, and no syllables touch" (
  first: Pattern,
  second: Pattern,
  wanted: Meter,
) {
  song = samples.song_of(first, [second], wanted)
  for row in bars.rows(song) {
    laid_out = staves(row, wanted.bar, 800)
    expect laid_out.flat_map(staff => staff.events.map(placed => placed.event)) == row
    expect laid_out.sum(staff => staff.bar_lines.size)
      == row.count(event => event.end() % wanted.bar == 0)
    for staff in laid_out {
      expect staff.width <= 800
      var right = 0
      for placed in staff.events {
        expect placed.x - lyric_width(placed) / 2 > right
        right = placed.x + lyric_width(placed) / 2
      }

      expect right < staff.width
    }
  }
}

test "a syllable that's wider than the page gets a wider staff" {
  song = samples.song_in(:d, verse.read("*{"o".repeat(100)}"), Meter.march)
  expect staves(bars.rows(song)[0], 8, 800).map(staff => staff.width > 800) == [false, true]
}
