import ./samples { Pattern }

test "hyphens split words, and stars mark stresses" {
  expect read("*Toys a-*way! [a]").lines[0] == Line {
    number: 1,
    syllables: [
      Syllable { text: "Toys", is_stressed: true, ends_word: true },
      Syllable { text: "a", is_stressed: false, ends_word: false },
      Syllable { text: "way!", is_stressed: true, ends_word: true },
    ],
    rhyme: "A",
    stanza: 1,
  }
}

test "the first heading is the title, and a blank line starts a stanza" {
  verse = read("\u{feff}# Tidy Up\r\n*one\r\n# a comment\r\n*two [B]\r\n\r\n\t*three\r\n")
  expect verse.title == "Tidy Up"
  expect verse.lines.map(line => (line.number, line.stanza)) == [(2, 1), (4, 1), (6, 2)]
  expect verse.lines.map(line => line.rhyme else "none") == ["none", "B", "none"]
}

test "a line separator after the title doesn't hide the first line" {
  verse = read("# Tidy Up\u{2028}*one\n*two")
  expect verse.title == "Tidy Up"
  expect verse.lines.map(line => line.syllables[0].text) == ["one", "two"]
}

test "a mistake is reported with its line" {
  expect read("*ok\na--*way") fails ReadError.mistake(2, :stray_hyphen)
  expect read(each("*clean- up", "-*up", "« -*up")) fails ReadError.mistake(1, :stray_hyphen)
  expect read(each("a*way", "* way", "*a*way")) fails ReadError.mistake(1, :stray_star)
  expect read(each("[A] *go", "*go [A", "*go A]", "*go []", "*go [A] [B]")) fails ReadError.mistake(
    1,
    :stray_bracket,
  )
  expect read(each("[A]", "... [A]")) fails ReadError.mistake(1, :nothing_to_sing)
  expect read("*go \u{1b}[0m") fails ReadError.mistake(1, :control_char)
  expect read(each("", "# Title\n\n")) fails ReadError.empty
}

test "a whole verse is read with its lines, labels and stanzas" (
  first: Pattern,
  rest: List<Pattern>,
) {
  var text = "", expected = List<Line>()
  for line in samples.verse_of(first, rest, 5).lines {
    if line.stanza != expected.last()?.stanza { text.add("\n") }
    text.add(samples.written_line(line))
    rhyme = line.rhyme.map(label => label.upper_ascii())
    expected.push(Line { ..line, number: text.count("\n"), rhyme })
  }

  expect read(text).lines == expected
}

table LineEnd | text: Str {
  unix        | "\n"
  windows     | "\r\n"
  line        | "\u{2028}"
  paragraph   | "\u{2029}"
}

type Written = sung | comment | blank

test "every line that an editor shows is read as a line" (shown: List<(LineEnd, Written)>) {
  var text = "# Title", expected = List<(Int, Text, Int)>(), starts_stanza = true
  for index, (end, written) in shown + [(LineEnd.unix, Written.sung)] {
    text.add(end.text)
    match written {
      :comment => text.add("# *not sung")
      :blank => starts_stanza = true
      :sung => {
        text.add("*w{index}")
        stanza = (expected.last()?.2 else 0) + if starts_stanza { 1 } else { 0 }
        expected.push((index + 2, "w{index}", stanza))
        starts_stanza = false
      }
    }
  }

  verse = read(text)
  expect verse.title == "Title"
  expect verse.lines.map(line => (line.number, line.syllables[0].text, line.stanza)) == expected
}

test "Unicode's other line breaks are refused, so they can't hide a line either" {
  text = "{each("# Title", "*one")}{each("\r", "\u{b}", "\u{c}", "\u{85}")}*two"
  expect read(text) fails ReadError.mistake(1, :control_char)
}

test "any text is read or refused, without a panic" (text: Text) {
  _ = read(text) catch _ { return }
}

// Returns each line's number, with a star if it's in the chorus, and a slash between stanzas.
fn outline(text: Str) -> Text {
  read(text).lines
    .chunks_by(line => line.stanza)
    .map(stanza => {
      stanza
        .map(line => "{line.number}{if line.place_in_chorus is none { "" } else { "*" }}")
        .join(" ")
    })
    .join(" / ")
}

test "the chorus is sung as a stanza at each mark" {
  mark = each("Chorus:", "Chorus", "CHORUS", "cHoRuS:", " \tchorus:\u{a0}")
  expect outline("*a\n{mark}\n*b\n*c\n{mark}\n\n*d\n{mark}\n{mark}")
    == "1 / 3* 4* / 3* 4* / 7 / 3* 4* / 3* 4*"
  expect outline("\u{feff}{mark}\r\n*a\r\n") == "2*"
}

test "a line that begins with Chorus: is a mark or a mistake, and is never sung" (
  capitals: [Bool; 6],
  after: Text,
) {
  word = List.filled_by(6, at => (if capitals[at] { "CHORUS" } else { "chorus" })[at..=at]).join("")
  more = after.char_list().filter(c => not is_control(c) and c is not '\u{2028}' | '\u{2029}')
  text = "*a\n {word}:{more.map(c => "{c}").join("")}\n*b"
  if more.all(c => c.is_space()) {
    expect outline(text) == "1 / 3*"
  } else {
    expect read(text) fails ReadError.mistake(2, :crowded_mark)
  }
}

test "anything after Chorus: is that mistake, and not another" {
  line = each("Chorus::", "Chorus: *go", "Chorus:*go", "Chorus: [A]", "Chorus: # x", "Chorus: a*b")
  expect read("*a\n{line}\n*b") fails ReadError.mistake(2, :crowded_mark)
}

test "any other line with more on it isn't a mark" {
  line = each("*Chorus", "*Chorus: go", "Chorus :", "Chorus 2:", "Cho-rus", "Chorus [A]")
  expect outline("*a\n{line}\n*b") == "1 2 3"
  expect outline("*a\n# Chorus:\n*b") == "1 3"
}

test "a mistake in the chorus is reported before a later one" {
  expect read("Chorus:\n\na*way") fails ReadError.mistake(1, :empty_chorus)
  expect read("Chorus:\na*way\nChorus:\n*go") fails ReadError.mistake(2, :stray_star)
  expect read("Chorus:\n*go\nChorus:\na*way") fails ReadError.mistake(3, :second_chorus)
}

test "the chorus can be sung 100 times" {
  text = "Chorus:\n*go\n{"Chorus:\n".repeat(99)}"
  expect read(text).lines.size == 100
  expect read("{text}Chorus:\n{each("", "*go")}") fails ReadError.mistake(102, :too_many_marks)
}

table Row | text: Str {
  words   | "*go"
  mark    | "Chorus:"
  remark  | "# *not sung"
  space   | ""
  crowded | "Chorus: *go"
}

// A slow model, which looks up and down from each row.
fn expect_read_by_the_rules(rows: [Row]) {
  text = rows.map(row => "{row.text}\n").join("")
  shown = List.filled_by(rows.size, at => (at + 1, rows[at])).filter(row => row.1 != :remark)
  var stanzas = List<Text>(), chorus: Text? = none
  for at, (number, row) in shown {
    below = shown[at + 1..]
    under = below[..below.find_where(next => next.1 is :mark | :space) else below.size].map(
      next => next.0
    )
    if row == :crowded {
      expect read(text) fails ReadError.mistake(number, :crowded_mark)
      return
    } else if row == :words and (at == 0 or shown[at - 1].1 == :space) {
      stanzas.push("{number}" + under.map(next => " {next}").join(""))
    } else if row == :mark {
      if (chorus is none) == under.is_empty() {
        mistake: Mistake = if chorus is none { :empty_chorus } else { :second_chorus }
        expect read(text) fails ReadError.mistake(number, mistake)
        return
      }

      sung = chorus else under.map(next => "{next}*").join(" ")
      stanzas.push(sung)
      chorus = sung
    }
  }

  if stanzas.is_empty() {
    expect read(text) fails ReadError.empty
  } else {
    expect outline(text) == stanzas.join(" / ")
  }
}

test "every order of six words, marks, comments and blank lines is read by the rules" {
  for code in 0..5.pow(6) {
    expect_read_by_the_rules(List.filled_by(6, at => Row.all[code / 5.pow(at) % 5]))
  }
}
