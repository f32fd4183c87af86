import ./verse { Line, ReadError, read }

fn first_line(text: Str) -> Line { read(text).lines[0] }

fn texts(text: Str) -> List<Text> { first_line(text).syllables.map(syllable => syllable.text) }

test "punctuation gets no syllable of its own" {
  expect texts("« *Viens i-*ci ! »") == ["« Viens", "i", "ci ! »"]
  expect texts("\"*Stop—*now - *please*\"") == ["\"Stop—", "now -", "please\""]
  expect texts("*ni\u{2011}ño") == ["ni", "ño"]
}

test "words with only punctuation between them each get a note" {
  expect texts("*Wait...now,*go") == ["Wait...", "now,", "go"]
  expect texts("*Shh…it's *time") == ["Shh…", "it's", "time"]
  expect texts("\"*Stop!*\"—we ...*said—\"") == ["\"Stop!\"—", "we", "...said—\""]
}

test "a star on the wrong side of a hyphen doesn't stress the wrong syllable" {
  expect read("*toys a*-way") fails ReadError.mistake(1, :stray_star)
}

table Sound | text: Str {
  plain     | "la"
  accented  | "né"
  quoted    | "\"we'll"
  paused    | "up,"
  curly     | "it’s"
  bracketed | "toy(s)"
  number    | "2"
  chinese   | "星"
  hindi     | "नी"
  hebrew    | "ג׳ה"
}

// What can come between one syllable and the next.
table Gap     | written: Str | shown: Str  | ends_word: Bool {
  hyphen      | "-"          | ""          | false
  space       | " "          | ""          | true
  comma       | ","          | ","         | true
  semicolon   | ";"          | ";"         | true
  colon       | ":"          | ":"         | true
  period      | "."          | "."         | true
  dots        | "..."        | "..."       | true
  ellipsis    | "…"          | "…"         | true
  surprise    | "?!"         | "?!"        | true
  exclamation | "!"          | "!"         | true
  question    | "?"          | "?"         | true
  en_dash     | "–"          | "–"         | true
  em_dash     | "—"          | "—"         | true
  long_dash   | "―"          | "―"         | true
  figure_dash | "‒"          | "‒"         | true
  minus       | "−"          | "−"         | true
  middle_dot  | "·"          | "·"         | true
  slash       | "/"          | "/"         | true
  ampersand   | "&"          | "&"         | true
  plus        | "+"          | "+"         | true
  wide_comma  | "，"         | "，"        | true
  wide_pair   | "？！"       | "？！"      | true
  danda       | "।"          | "।"         | true
  tilde       | "~"          | "~"         | true
  clap        | "👏🏽"         | "👏🏽"        | true
  heart       | "❤\u{fe0f}"  | "❤\u{fe0f}" | true
}

// The comma of "up," ends its word, so a mark of a lower rank leads the next one.
fn leads_next_word(sound: Sound, gap: Gap) -> Bool {
  sound == :paused and gap is :wide_comma | :wide_pair | :danda | :tilde | :clap | :heart
}

fn expect_read_as_written(marks: [(Sound, Bool, Gap)]) {
  var written = "", expected = List<Syllable>(), lead = ""
  for (sound, is_stressed, gap) in marks + [(Sound.plain, true, Gap.space)] {
    written.add("{if is_stressed { "*" } else { "" }}{sound.text}{gap.written}")
    (kept, passed_on) = if leads_next_word(sound, gap) { ("", gap.shown) } else { (gap.shown, "") }
    text = "{lead}{sound.text}{kept}"
    expected.push(Syllable { text, is_stressed, ends_word: gap.ends_word })
    lead = passed_on
  }

  expect first_line(written).syllables == expected
}

test "what's written is what's read" (marks: List<(Sound, Bool, Gap)>) {
  expect_read_as_written(marks)
}

test "each gap parts any two syllables" {
  expect_read_as_written([
    (each(Sound.all), each(true, false), each(Gap.all)),
    (each(Sound.all), each(true, false), Gap.space),
  ])
}

fn punctuation_and_symbols() -> List<Char> {
  var found = List<Char>()
  for code in 0..=0x10ffff {
    if Char.of(u32(code)) is some(c) and unicode.is_punctuation_or_symbol(c) { found.push(c) }
  }

  found
}

test "any mark or symbol ends a word, unless it's an apostrophe, a quote or a bracket" {
  apostrophes_and_quotes = "'\"＇\u{ff02}՚❛❜\u{275d}\u{275e}❟❠🙶🙷🙸`´′׳\u{05f4}".char_list()
  for c in punctuation_and_symbols() {
    if c is '*' | '-' | '\u{2010}' | '\u{2011}' | '[' | ']' { continue }  // The verse's own marks.

    if apostrophes_and_quotes.has(c) or unicode.category(c).label is "Ps" | "Pe" | "Pi" | "Pf" {
      expect texts("*la{c}la") == ["la{c}la"]
    } else {
      expect first_line("星{c}*2{c}la").syllables == [
        Syllable { text: "星{c}", is_stressed: false, ends_word: true },
        Syllable { text: "2{c}", is_stressed: true, ends_word: true },
        Syllable { text: "la", is_stressed: false, ends_word: true },
      ]
    }
  }
}

test "just the marks that end a clause or a sentence give a pause, with or without a space" {
  space = each("", " ")
  paused = punctuation_and_symbols().filter(c => {
    c is not '*' | '-' | '\u{2010}' | '\u{2011}' | '[' | ']'
      and first_line("*la{c}{space}la").syllables[0].has_pause()
  })

  expect paused == ",;:.!?–—…，、。！？；：،؛؟".char_list().sorted()
}

test "an emoji of several characters stays whole" {
  emoji = each(
    "☀\u{fe0f}",
    "#\u{fe0f}\u{20e3}",
    "👨\u{200d}👩\u{200d}👧",
    "🏃\u{200d}♀\u{fe0f}",
    "🇫🇷",
    "🏴\u{e0067}\u{e0062}\u{e0077}\u{e006c}\u{e0073}\u{e007f}",
  )
  expect texts("*la{emoji}la") == ["la{emoji}", "la"]
}

test "what follows a comma, a slash or a dash leads the next word" {
  (common, other) = (each(",", "...", "/", "―"), each("¡", "$", "👏", "，"))
  expect texts("*ven{common}{other}*ya") == ["ven{common}", "{other}ya"]
  expect texts("*ven{other}{common}{other}*ya") == ["ven{other}{common}", "{other}ya"]
}

test "what follows a Chinese or an Arabic comma stays with it" {
  comma = each("，", "\u{060c}")
  expect texts("*la{comma}👏*la") == ["la{comma}👏", "la"]
}

test "a quote that opens after a mark leads the next word" {
  expect texts("*说：“*你-好”") == ["说：", "“你", "好”"]
}

test "wherever a lone star is put, it stresses the syllable that it leads or is reported" {
  (sound, gap) = (each(Sound.all), each(Gap.all))
  chars = (sound.text + gap.written).char_list()
  for star_at in 0..chars.size {
    var written = "la "
    for at, c in chars {
      written.add(if at == star_at { "*{c}" } else { "{c}" })
    }

    written.add("la")

    if star_at == 0 or (sound == :quoted and star_at == 1) {
      expect first_line(written).syllables.map(syllable => syllable.is_stressed)
        == [false, true, false]
    } else if leads_next_word(sound, gap) and star_at >= sound.text.char_count() {
      expect first_line(written).syllables.map(syllable => syllable.is_stressed)
        == [false, false, true]
    } else {
      expect read(written) fails ReadError.mistake(1, :stray_star)
    }
  }
}
