import ./samples { Pattern }

fn first_line(text: Str) -> Line { read(text).lines[0] }

fn texts(text: Str) -> List<Text> { first_line(text).syllables.map(syllable => syllable.text) }

test "hyphens split words, and stars mark stresses" {
  expect first_line("*Toys a-*way! [a]") == Line {
    number: 1,
    syllables: [
      Syllable { text: "Toys", is_stressed: true, ends_word: true },
      Syllable { text: "a", is_stressed: false, ends_word: false },
      Syllable { text: "way!", is_stressed: true, ends_word: true },
    ],
    rhyme: "A",
    stanza: 1,
  }
}

test "the first heading is the title, and a blank line starts a stanza" {
  verse = read("\u{feff}# Tidy Up\r\n*one\r\n# a comment\r\n*two [B]\r\n\r\n\t*three\r\n")
  expect verse.title == "Tidy Up"
  expect verse.lines.map(line => (line.number, line.stanza)) == [(2, 1), (4, 1), (6, 2)]
  expect verse.lines.map(line => line.rhyme else "none") == ["none", "B", "none"]
}

test "a line separator after the title doesn't hide the first line" {
  verse = read("# Tidy Up\u{2028}*one\n*two")
  expect verse.title == "Tidy Up"
  expect verse.lines.map(line => line.syllables[0].text) == ["one", "two"]
}

test "punctuation gets no syllable of its own" {
  expect texts("« *Viens i-*ci ! »") == ["« Viens", "i", "ci ! »"]
  expect texts("\"*Stop—*now - *please*\"") == ["\"Stop—", "now -", "please\""]
  expect texts("*ni\u{2011}ño") == ["ni", "ño"]
}

test "words with only punctuation between them each get a note" {
  expect texts("*Wait...now,*go") == ["Wait...", "now,", "go"]
  expect texts("*Shh…it's *time") == ["Shh…", "it's", "time"]
  expect texts("\"*Stop!*\"—we ...*said—\"") == ["\"Stop!\"—", "we", "...said—\""]
}

test "a star on the wrong side of a hyphen doesn't stress the wrong syllable" {
  expect read("*toys a*-way") fails ReadError.mistake(1, :stray_star)
}

test "a mistake is reported with its line" {
  expect read("*ok\na--*way") fails ReadError.mistake(2, :stray_hyphen)
  expect read(each("*clean- up", "-*up", "« -*up")) fails ReadError.mistake(1, :stray_hyphen)
  expect read(each("a*way", "* way", "*a*way")) fails ReadError.mistake(1, :stray_star)
  expect read(each("[A] *go", "*go [A", "*go A]", "*go []", "*go [A] [B]")) fails ReadError.mistake(
    1,
    :stray_bracket,
  )
  expect read(each("[A]", "... [A]")) fails ReadError.mistake(1, :nothing_to_sing)
  expect read("*go \u{1b}[0m") fails ReadError.mistake(1, :control_char)
  expect read(each("", "# Title\n\n")) fails ReadError.empty
}

table Sound | text: Str {
  plain     | "la"
  accented  | "né"
  quoted    | "\"we'll"
  paused    | "up,"
  curly     | "it’s"
  bracketed | "toy(s)"
  number    | "2"
  chinese   | "星"
  hindi     | "नी"
  hebrew    | "ג׳ה"
}

// What can come between one syllable and the next.
table Gap     | written: Str | shown: Str  | ends_word: Bool {
  hyphen      | "-"          | ""          | false
  space       | " "          | ""          | true
  comma       | ","          | ","         | true
  semicolon   | ";"          | ";"         | true
  colon       | ":"          | ":"         | true
  period      | "."          | "."         | true
  dots        | "..."        | "..."       | true
  ellipsis    | "…"          | "…"         | true
  surprise    | "?!"         | "?!"        | true
  exclamation | "!"          | "!"         | true
  question    | "?"          | "?"         | true
  en_dash     | "–"          | "–"         | true
  em_dash     | "—"          | "—"         | true
  long_dash   | "―"          | "―"         | true
  figure_dash | "‒"          | "‒"         | true
  minus       | "−"          | "−"         | true
  middle_dot  | "·"          | "·"         | true
  slash       | "/"          | "/"         | true
  ampersand   | "&"          | "&"         | true
  plus        | "+"          | "+"         | true
  wide_comma  | "，"         | "，"        | true
  wide_pair   | "？！"       | "？！"      | true
  danda       | "।"          | "।"         | true
  tilde       | "~"          | "~"         | true
  clap        | "👏🏽"         | "👏🏽"        | true
  heart       | "❤\u{fe0f}"  | "❤\u{fe0f}" | true
}

// The comma of "up," ends its word, so a mark that isn't a separator too leads the next one.
fn leads_next_word(sound: Sound, gap: Gap) -> Bool {
  sound == :paused and gap is :wide_comma | :wide_pair | :danda | :tilde | :clap | :heart
}

fn expect_read_as_written(marks: [(Sound, Bool, Gap)]) {
  var written = "", expected = List<Syllable>(), lead = ""
  for (sound, is_stressed, gap) in marks + [(Sound.plain, true, Gap.space)] {
    written.add("{if is_stressed { "*" } else { "" }}{sound.text}{gap.written}")
    (kept, passed_on) = if leads_next_word(sound, gap) { ("", gap.shown) } else { (gap.shown, "") }
    text = "{lead}{sound.text}{kept}"
    expected.push(Syllable { text, is_stressed, ends_word: gap.ends_word })
    lead = passed_on
  }

  expect first_line(written).syllables == expected
}

test "what's written is what's read" (marks: List<(Sound, Bool, Gap)>) {
  expect_read_as_written(marks)
}

test "each gap parts any two syllables" {
  expect_read_as_written([
    (each(Sound.all), each(true, false), each(Gap.all)),
    (each(Sound.all), each(true, false), Gap.space),
  ])
}

fn punctuation_and_symbols() -> List<Char> {
  var found = List<Char>()
  for code in 0..=0x10ffff {
    if Char.of(u32(code)) is some(c) and unicode.is_punctuation_or_symbol(c) { found.push(c) }
  }

  found
}

test "any mark or symbol ends a word, unless it's an apostrophe, a quote or a bracket" {
  apostrophes_and_quotes = "'\"＇\u{ff02}՚❛❜\u{275d}\u{275e}❟❠🙶🙷🙸`´′׳\u{05f4}".char_list()
  for c in punctuation_and_symbols() {
    if c is '*' | '-' | '\u{2010}' | '\u{2011}' | '[' | ']' { continue }  // The verse's own marks.

    if apostrophes_and_quotes.has(c) or unicode.category(c).label is "Ps" | "Pe" | "Pi" | "Pf" {
      expect texts("*la{c}la") == ["la{c}la"]
    } else {
      expect first_line("星{c}*2{c}la").syllables == [
        Syllable { text: "星{c}", is_stressed: false, ends_word: true },
        Syllable { text: "2{c}", is_stressed: true, ends_word: true },
        Syllable { text: "la", is_stressed: false, ends_word: true },
      ]
    }
  }
}

test "just the marks that end a clause or a sentence give a pause, with or without a space" {
  space = each("", " ")
  paused = punctuation_and_symbols().filter(c => {
    c is not '*' | '-' | '\u{2010}' | '\u{2011}' | '[' | ']'
      and first_line("*la{c}{space}la").syllables[0].has_pause()
  })

  expect paused == ",;:.!?–—…，、。！？；：،؛؟".char_list().sorted()
}

test "an emoji of several characters stays whole" {
  emoji = each(
    "☀\u{fe0f}",
    "#\u{fe0f}\u{20e3}",
    "👨\u{200d}👩\u{200d}👧",
    "🏃\u{200d}♀\u{fe0f}",
    "🇫🇷",
    "🏴\u{e0067}\u{e0062}\u{e0077}\u{e006c}\u{e0073}\u{e007f}",
  )
  expect texts("*la{emoji}la") == ["la{emoji}", "la"]
}

test "what follows a comma, a slash or a dash leads the next word" {
  (common, other) = (each(",", "...", "/", "―"), each("¡", "$", "👏", "，"))
  expect texts("*ven{common}{other}*ya") == ["ven{common}", "{other}ya"]
  expect texts("*ven{other}{common}{other}*ya") == ["ven{other}{common}", "{other}ya"]
}

test "a quote that opens after a mark leads the next word" {
  expect texts("*说：“*你-好”") == ["说：", "“你", "好”"]
}

test "wherever a lone star is put, it stresses the syllable that it leads or is reported" {
  (sound, gap) = (each(Sound.all), each(Gap.all))
  chars = (sound.text + gap.written).char_list()
  for star_at in 0..chars.size {
    var written = "la "
    for at, c in chars {
      written.add(if at == star_at { "*{c}" } else { "{c}" })
    }

    written.add("la")

    if star_at == 0 or (sound == :quoted and star_at == 1) {
      expect first_line(written).syllables.map(syllable => syllable.is_stressed)
        == [false, true, false]
    } else if leads_next_word(sound, gap) and star_at >= sound.text.char_count() {
      expect first_line(written).syllables.map(syllable => syllable.is_stressed)
        == [false, false, true]
    } else {
      expect read(written) fails ReadError.mistake(1, :stray_star)
    }
  }
}

test "a whole verse is read with its lines, labels and stanzas" (
  first: Pattern,
  rest: List<Pattern>,
) {
  var text = "", expected = List<Line>()
  for line in samples.verse_of(first, rest, 5).lines {
    if line.stanza != expected.last()?.stanza { text.add("\n") }
    text.add(samples.written_line(line))
    rhyme = line.rhyme.map(label => label.upper_ascii())
    expected.push(Line { ..line, number: text.count("\n"), rhyme })
  }

  expect read(text).lines == expected
}

table LineEnd | text: Str {
  unix        | "\n"
  windows     | "\r\n"
  line        | "\u{2028}"
  paragraph   | "\u{2029}"
}

type Written = sung | comment | blank

test "every line that an editor shows is read as a line" (shown: List<(LineEnd, Written)>) {
  var text = "# Title", expected = List<(Int, Text, Int)>(), starts_stanza = true
  for index, (end, written) in shown + [(LineEnd.unix, Written.sung)] {
    text.add(end.text)
    match written {
      :comment => text.add("# *not sung")
      :blank => starts_stanza = true
      :sung => {
        text.add("*w{index}")
        stanza = (expected.last()?.2 else 0) + if starts_stanza { 1 } else { 0 }
        expected.push((index + 2, "w{index}", stanza))
        starts_stanza = false
      }
    }
  }

  verse = read(text)
  expect verse.title == "Title"
  expect verse.lines.map(line => (line.number, line.syllables[0].text, line.stanza)) == expected
}

test "Unicode's other line breaks are refused, so they can't hide a line either" {
  text = "{each("# Title", "*one")}{each("\r", "\u{b}", "\u{c}", "\u{85}")}*two"
  expect read(text) fails ReadError.mistake(1, :control_char)
}

test "any text is read or refused, without a panic" (text: Text) {
  _ = read(text) catch _ { return }
}

// Returns each line's number, with a star if it's in the chorus, and a slash between stanzas.
fn outline(text: Str) -> Text {
  read(text).lines
    .chunks_by(line => line.stanza)
    .map(stanza => {
      stanza
        .map(line => "{line.number}{if line.place_in_chorus is none { "" } else { "*" }}")
        .join(" ")
    })
    .join(" / ")
}

test "the chorus is sung as a stanza at each mark" {
  mark = each("Chorus:", "Chorus", "CHORUS", "cHoRuS:", " \tchorus:\u{a0}")
  expect outline("*a\n{mark}\n*b\n*c\n{mark}\n\n*d\n{mark}\n{mark}")
    == "1 / 3* 4* / 3* 4* / 7 / 3* 4* / 3* 4*"
  expect outline("\u{feff}{mark}\r\n*a\r\n") == "2*"
}

test "a line that begins with Chorus: is a mark or a mistake, and is never sung" (
  capitals: [Bool; 6],
  after: Text,
) {
  word = List.filled_by(6, at => (if capitals[at] { "CHORUS" } else { "chorus" })[at..=at]).join("")
  more = after.char_list().filter(c => not is_control(c) and c is not '\u{2028}' | '\u{2029}')
  text = "*a\n {word}:{more.map(c => "{c}").join("")}\n*b"
  if more.all(c => c.is_space()) {
    expect outline(text) == "1 / 3*"
  } else {
    expect read(text) fails ReadError.mistake(2, :crowded_mark)
  }
}

test "anything after Chorus: is that mistake, and not another" {
  line = each("Chorus::", "Chorus: *go", "Chorus:*go", "Chorus: [A]", "Chorus: # x", "Chorus: a*b")
  expect read("*a\n{line}\n*b") fails ReadError.mistake(2, :crowded_mark)
}

test "any other line with more on it isn't a mark" {
  line = each("*Chorus", "*Chorus: go", "Chorus :", "Chorus 2:", "Cho-rus", "Chorus [A]")
  expect outline("*a\n{line}\n*b") == "1 2 3"
  expect outline("*a\n# Chorus:\n*b") == "1 3"
}

test "a mistake in the chorus is reported before a later one" {
  expect read("Chorus:\n\na*way") fails ReadError.mistake(1, :empty_chorus)
  expect read("Chorus:\na*way\nChorus:\n*go") fails ReadError.mistake(2, :stray_star)
  expect read("Chorus:\n*go\nChorus:\na*way") fails ReadError.mistake(3, :second_chorus)
}

test "the chorus can be sung 100 times" {
  text = "Chorus:\n*go\n{"Chorus:\n".repeat(99)}"
  expect read(text).lines.size == 100
  expect read("{text}Chorus:\n{each("", "*go")}") fails ReadError.mistake(102, :too_many_marks)
}

table Row | text: Str {
  words   | "*go"
  mark    | "Chorus:"
  remark  | "# *not sung"
  space   | ""
  crowded | "Chorus: *go"
}

// A slow model, which looks up and down from each row.
fn expect_read_by_the_rules(rows: [Row]) {
  text = rows.map(row => "{row.text}\n").join("")
  shown = List.filled_by(rows.size, at => (at + 1, rows[at])).filter(row => row.1 != :remark)
  var stanzas = List<Text>(), chorus: Text? = none
  for at, (number, row) in shown {
    below = shown[at + 1..]
    under = below[..below.find_where(next => next.1 is :mark | :space) else below.size].map(
      next => next.0
    )
    if row == :crowded {
      expect read(text) fails ReadError.mistake(number, :crowded_mark)
      return
    } else if row == :words and (at == 0 or shown[at - 1].1 == :space) {
      stanzas.push("{number}" + under.map(next => " {next}").join(""))
    } else if row == :mark {
      if (chorus is none) == under.is_empty() {
        mistake: Mistake = if chorus is none { :empty_chorus } else { :second_chorus }
        expect read(text) fails ReadError.mistake(number, mistake)
        return
      }

      sung = chorus else under.map(next => "{next}*").join(" ")
      stanzas.push(sung)
      chorus = sung
    }
  }

  if stanzas.is_empty() {
    expect read(text) fails ReadError.empty
  } else {
    expect outline(text) == stanzas.join(" / ")
  }
}

test "every order of six words, marks, comments and blank lines is read by the rules" {
  for code in 0..5.pow(6) {
    expect_read_by_the_rules(List.filled_by(6, at => Row.all[code / 5.pow(at) % 5]))
  }
}
