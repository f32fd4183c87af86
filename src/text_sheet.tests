import ./meter { Meter }
import ./samples { Pattern }
import ./scale { Key }
import ./song { Song }
import ./verse

// Returns a table's columns without their headings. Each begins where a word of its last row does.
fn columns_of(rows: [Str]) -> List<List<Text>> {
  beats = rows[rows.size - 1].char_list()
  var columns = List<List<Text>>()
  for at in 1..beats.size {
    if beats[at - 1] != ' ' or beats[at] == ' ' { continue }
    columns.push(rows.map(row => {
      var cell = ""
      for index, c in row.char_list() {
        if index < at { continue }
        if c == ' ' { break }
        cell.push_char(c)
      }

      cell
    }))
  }

  columns
}

fn eighths_in(beats: Str, time: Meter) -> Int {
  in_sixths = beats.char_list().sum(c => match c {
    '½' => 3
    '⅓' => 2
    '⅔' => 4
    else => 6 * (Int(c) - Int('0'))
  })

  expect in_sixths * time.beat % 6 == 0
  in_sixths * time.beat / 6
}

fn expect_sheet_of(tune: Song, key: Key) {
  tables = render(Performance { song: tune, key, tempo: 100 }).split_text("\n\n")[1..]
  expect tables.size == tune.phrases.size

  var time = 0, bar_ends = List<Int>()
  for index, printed in tables {
    rows = printed.lines()
    expect rows[0].starts_with("Line {tune.verse.lines[index].number}: ")

    var sung = List<(Text, Text, Text, Int, Int)>(), chord = ""
    for column in columns_of(rows[1..]) {
      [new_chord, syllable, letter, solfege, beats] = column else panic("a table has five rows")
      if beats == "|" {
        bar_ends.push(time)
        continue
      }

      if not new_chord.is_empty() { chord = new_chord }
      expect chord == key.chord_name(samples.chord_at(tune, time))

      length = eighths_in(beats, tune.meter)
      if (syllable, letter, solfege) != ("", "rest", "") {
        sung.push((syllable, letter, solfege, time, length))
      }

      time += length
    }

    expect sung == tune.phrases[index].map(
      note => (
        samples.written(note.syllable),
        "{key.note_name(note.degree)}",
        "{["do", "re", "mi", "fa", "sol", "la"][note.degree]}",
        note.start,
        Int(note.length),
      )
    )
  }

  bar = 8 * tune.meter.top / tune.meter.bottom
  expect time == tune.length and bar_ends == List.filled_by(time / bar, index => (index + 1) * bar)
}

test "every step of the scale reads back from the tables, in each key and meter" {
  key = each(Key.all)
  expect_sheet_of(samples.song_in(key, verse.read(samples.varied), each(Meter.all)), key)
}

test "any song reads back from the tables" (
  first: Pattern,
  second: Pattern,
  wanted: Meter,
  key: Key,
  number: Int,
) {
  expect_sheet_of(samples.song_of(first, [second], wanted, number, key), key)
}
