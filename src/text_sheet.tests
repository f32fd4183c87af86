import ./meter { Meter }
import ./samples { Pattern }
import ./scale { Key }
import ./song { Song }
import ./verse

// Returns a table's columns without their headings. Each begins where a word of its last row does.
fn columns_of(rows: [Str]) -> List<List<Text>> {
  beats = rows[rows.size - 1].char_list()
  var columns = List<List<Text>>()
  for at in 1..beats.size {
    if beats[at - 1] != ' ' or beats[at] == ' ' { continue }
    columns.push(rows.map(row => {
      var cell = ""
      for index, c in row.char_list() {
        if index < at { continue }
        if c == ' ' { break }
        cell.push_char(c)
      }

      cell
    }))
  }

  columns
}

fn eighths_in(beats: Str, time: Meter) -> Int {
  in_sixths = beats.char_list().sum(c => match c {
    '½' => 3
    '⅓' => 2
    '⅔' => 4
    else => 6 * (Int(c) - Int('0'))
  })

  expect in_sixths * time.beat % 6 == 0
  in_sixths * time.beat / 6
}

fn expect_sheet_of(song: Song, key: Key) {
  tables = render(Performance { song, key, tempo: 100 }).split_text("\n\n")[1..]
  expect tables.size == song.phrases.size

  var time = 0, bar_ends = List<Int>()
  for index, printed in tables {
    rows = printed.lines()
    expect rows[0].starts_with("Line {song.verse.lines[index].number}: ")

    var sung = List<(Text, Text, Text, Int, Int)>(), chord = ""
    for column in columns_of(rows[1..]) {
      [new_chord, syllable, letter, solfege, beats] = column else panic("a table has five rows")
      if beats == "|" {
        bar_ends.push(time)
        continue
      }

      if not new_chord.is_empty() { chord = new_chord }
      expect chord == key.chord_name(samples.chord_at(song, time))

      length = eighths_in(beats, song.meter)
      if (syllable, letter, solfege) != ("", "rest", "") {
        sung.push((syllable, letter, solfege, time, length))
      }

      time += length
    }

    expect sung == song.phrases[index].map(
      note => (
        samples.written(note.syllable),
        "{key.note_name(note.degree)}",
        "{["do", "re", "mi", "fa", "sol", "la"][note.degree]}",
        note.start,
        Int(note.length),
      )
    )
  }

  bar = 8 * song.meter.top / song.meter.bottom
  expect time == song.length and bar_ends == List.filled_by(time / bar, index => (index + 1) * bar)
}

test "every step of the scale reads back from the tables, in each key and meter" {
  key = each(Key.all)
  expect_sheet_of(samples.song_in(key, verse.read(samples.varied), each(Meter.all)), key)
}

test "any song reads back from the tables" (
  first: Pattern,
  second: Pattern,
  wanted: Meter,
  key: Key,
  number: Int,
) {
  expect_sheet_of(samples.song_of(first, [second], wanted, number, key), key)
}

// The rest of this file lays a row out as a browser would, by Unicode's bidirectional algorithm.

type Direction = leftward | rightward | number | arabic_number | neutral

fn direction_of(c: Char) -> Direction {
  match c {
    '\u{200e}' => :rightward
    '\u{200f}' | '\u{05f3}' | '\u{061b}' | '\u{061f}' => :leftward
    '\u{0660}'..='\u{0669}' => :arabic_number
    else => if unicode.is_digit(c) {
      :number
    } else if not unicode.is_letter(c) {
      :neutral
    } else if unicode.script(c) is :hebrew | :arabic | :thaana | :nko | :adlam {
      :leftward
    } else {
      :rightward
    }
  }
}

// Returns a row's visible characters from left to right. A stretch that runs leftward is reversed
// with all that's in it, so a number's digits land in the right stretch, but not in their order.
fn as_shown(row: Str) -> Text {
  var shown = List<Char>(), is_after_leftward = false
  var stretch: (Int, Int)? = none
  for c in "{row}\u{200e}".char_list() {
    direction = direction_of(c)
    if unicode.char_width(c) > 0 { shown.push(c) }
    if direction is :leftward | :rightward { is_after_leftward = direction == :leftward }
    if direction == :neutral { continue }

    if is_after_leftward or direction == :arabic_number {
      stretch = (stretch?.0 else (shown.size - 1), shown.size)
    } else if stretch.take() is some((from, to)) {
      shown[from..to].reverse()
    }
  }

  shown.map(c => "{c}").join("")
}

expect as_shown("a  *אב  |  גד  b") == "a  *דג  |  בא  b"

fn rows_of(text: Str) -> List<Text> {
  song = samples.song_in(:d, verse.read(text), none)
  render(Performance { song, key: :d, tempo: 100 }).lines().map(row => copy row)
}

test "Hebrew words are shown over their own notes" {
  shown = rows_of("*יש לי *דג *טוב").last_items(5).map(row => as_shown(row))
  expect columns_of(shown.map(row => row[..])).map(column => (column[1], column[2])) == [
    ("", "rest"),
    ("|", "|"),
    ("*שי", "F♯"),
    ("יל", "D"),
    ("*גד", "E"),
    ("|", "|"),
    ("*בוט", "D"),
    ("", "rest"),
    ("|", "|"),
  ]
}

table Word        | text: Str                          | runs_leftward: Bool {
  latin           | "la"                               | false
  number          | "12"                               | false
  persian_number  | "\u{06f1}\u{06f2}"                 | false
  arabic_comma    | "la\u{060c}"                       | false
  hindi           | "जल"                               | false
  hebrew          | "דג"                               | true
  pointed         | "\u{05d3}\u{05b8}\u{05d2}!"        | true
  quoted          | "(\u{05d2}\u{05f3}\u{05d4}"        | true
  pasted          | "\u{200f}\u{05d3}\u{05d2}\u{200f}" | true
  mixed           | "2\u{05d3}a\u{05d2}"               | true
  arabic          | "سمك"                              | true
  arabic_form     | "\u{feb3}\u{feda}"                 | true
  arabic_number   | "\u{0661}\u{0662}"                 | true
  arabic_question | "la\u{061f}"                       | true
  thaana          | "\u{0789}\u{07a6}"                 | true
  nko             | "\u{07d2}\u{07de}"                 | true
  adlam           | "\u{1e900}\u{1e923}"               | true
}

// A syllable may itself be shown in either direction.
fn visible_chars(text: Str) -> List<Char> {
  text.char_list().filter(c => unicode.char_width(c) > 0).sorted()
}

// Each word comes with whether a hyphen follows it. Every other one is stressed.
fn expect_shown_over_notes(words: [(Word, Bool)]) {
  written = List.filled_by(words.size, at => {
    (word, has_hyphen) = words[at]
    star = if at % 2 == 0 { "*" } else { "" }
    "{star}{word.text}{if has_hyphen and at < words.size - 1 { "-" } else { "" }}"
  })

  rows = rows_of(written.map(text => if text.ends_with("-") { text } else { "{text} " }).join(""))
  shown = rows.last_items(5).map(row => as_shown(row))
  var sung = List<List<Char>>()
  for column in columns_of(shown.map(row => row[..])) {
    match column[2] {
      "|" => expect column[1] == "|"
      "rest" => expect column[1] == ""
      else => sung.push(visible_chars(column[1]))
    }
  }

  expect sung == written.map(text => visible_chars(text))

  for row in rows.filter(row => row.char_list().any(unicode.is_default_ignorable)) {
    expect row.starts_with("sing ") and words.any(((word, _)) => word.runs_leftward)
  }
}

test "in any scripts, each syllable is shown over its note, and each bar line in its column" (
  first: (Word, Bool),
  rest: List<(Word, Bool)>,
) {
  expect_shown_over_notes([first] + rest.first_items(15))
}

test "no two words change places, or move a bar line that's between them" {
  (first, second) = (each(Word.all), each(Word.all))
  expect_shown_over_notes([first, second, first, second, first].map(word => (word, false)))
}
