import ./examples
import ./meter { Meter }
import ./samples { Pattern, WithChorus }
import ./song { Song }
import ./verse { Verse }

fn piece_of(words: Verse, key: Key = :d) -> Performance {
  Performance { song: samples.song_in(key, words, none), key, tempo: 100 }
}

fn render(piece: Performance) -> Text { Sheet(piece).render() }

fn render_pages(piece: Performance) -> List<Text> { Sheet(piece).render_pages() }

fn picture_of(text: Str) -> Text { render(piece_of(verse.read(text))) }

// A tag, without its <, and the text that follows it.
data Element { source: Text }

fn Element.text(self, name: Str) -> Text {
  copy (@source.cut_text(" {name}='").1 else return "").cut('\'').0
}

fn Element.number(self, name: Str) -> Int { @text(name).to_int() else panic("it has no {name}") }

fn Element.content(self) -> Text { (@source.cut('>').1 else "").replace("&#39;", "'") }

fn Element.is_upright(self) -> Bool { @text("class") == "ink" and @text("x1") == @text("x2") }

// Whether this is a beam that touches the stem at x.
fn Element.beams(self, x: Int) -> Bool {
  [from, _, to, ..] = @text("d").split_in(ascii_set("ML v"))[1..] else return false
  (from.to_int() else panic("a beam has a start")) <= x <= (to.to_int() else panic("and an end"))
}

fn elements_in(markup: Str) -> List<Element> { markup.split('<').map(source => Element { source }) }

fn texts_in(picture: Str, classes: [Str]) -> List<Element> {
  elements_in(picture)
    .filter(element => element.source.starts_with("text ") and classes.has(element.text("class")))
}

fn contents(picture: Str, class: Str) -> List<Text> {
  texts_in(picture, [class]).map(text => text.content())
}

// A staff's place on the page, and all that's drawn for it, whose places are from there.
data ShownStaff { left: Int, top: Int, elements: List<Element> }

fn staves_in(picture: Str) -> List<ShownStaff> {
  picture.split_text("<g transform='translate(")[1..].map(group => {
    (place, some(drawing)) = group.cut_text(")'>") else panic("a staff has a tag")
    [left, top] = place.words().filter_map(number => number.to_int()) else panic("and a place")
    ShownStaff { left, top, elements: elements_in(drawing.cut_text("</g>").0) }
  })
}

test "every syllable is shown once, in order, above its note's letter" (
  first: Pattern,
  second: Pattern,
  wanted: Meter,
  key: Key,
) {
  words = samples.verse_of(first, [second], wanted.pulse - 1)
  song = samples.song_in(key, words, wanted)
  picture = render(Performance { song, key, tempo: 100 })
  syllables = words.lines.flat_map(line => line.syllables)
  shown = texts_in(picture, ["stressed", "lyric"])
  expect shown.map(text => text.content()) == syllables.map(syllable => syllable.text)
  expect contents(picture, "stressed")
    == syllables.filter(syllable => syllable.is_stressed).map(syllable => syllable.text)
  expect texts_in(picture, ["letter"]).map(text => text.number("x"))
    == shown.map(text => text.number("x"))
  expect contents(picture, "letter")
    == song.phrases.join([]).map(note => "{key.note_name(note.degree)}")
  expect picture.count("#filled") + picture.count("#hollow") == syllables.size
}

test "chords, roles and rhymes are named" {
  picture = picture_of("{samples.cleanup}\n\n*All *done [B]")
  expect contents(picture, "chord") == ["D", "A7", "D", "A7", "D", "A7", "D"]
  expect contents(picture, "role") == ["question", "answer", "answer"]
  expect contents(picture, "rhyme") == ["rhyme A", "rhyme A"]
}

test "the verse's text can't become markup" {
  picture = picture_of("# Me & <you>\n*<b>go</b>")
  expect picture.contains("<title>Me &amp; &lt;you&gt;</title>") and not picture.contains("<b>")
}

// A browser shrinks a picture that has no size of its own until all of it is in the window.
test "a long verse's sheet has its own size" {
  opening_tag = picture_of("*Time to *put the *toys a-*way\n".repeat(16)).cut('>').0
  expect opening_tag.contains(`width="1000" height="3410"`)
}

fn symbols_in(staff: ShownStaff, names: [Str]) -> List<Element> {
  staff.elements.filter(element => names.has(element.text("href")))
}

// The lines and spaces of a treble staff, from middle C up.
table letter_at(y: Int) -> (Str, Int) {
  50   => ("C", 60)
  45   => ("D", 62)
  40   => ("E", 64)
  35   => ("F", 65)
  30   => ("G", 67)
  25   => ("A", 69)
  20   => ("B", 71)
  15   => ("C", 72)
  10   => ("D", 74)
  5    => ("E", 76)
  0    => ("F", 77)
  -5   => ("G", 79)
  else => panic("it's off the staff")
}

// Returns a note head's name and MIDI number, under its staff's key signature.
fn pitch_of(head: Element, staff: ShownStaff) -> (Text, Int) {
  (letter, natural) = letter_at(head.number("y"))
  sign = symbols_in(staff, ["#sharp", "#flat"])
      .first_where(each_sign => letter_at(each_sign.number("y")).0 == letter)
    else return (letter, natural)
  if sign.text("href") == "#sharp" {
    ("{letter}♯", natural + 1)
  } else {
    ("{letter}♭", natural - 1)
  }
}

fn is_eighth(head: Element, staff: ShownStaff) -> Bool {
  stem = staff.elements.first_where(line => {
    line.is_upright()
      and (line.number("x1") - head.number("x")).abs() == 6
      and (line.number("y1") - head.number("y")).abs() == 1
  }) else panic("a note has no stem")

  x = stem.number("x1")
  symbols_in(staff, ["#flag_up", "#flag_down"]).any(flag => flag.number("x") == x)
    or staff.elements.any(element => element.beams(x))
}

const timed_symbols: List<Str> = [
  "#filled", "#hollow", "#bar_rest", "#half_rest", "#quarter_rest", "#eighth_rest",
]

fn length_of(symbol: Element, staff: ShownStaff, bar: Int) -> Int {
  plain = match symbol.text("href") {
    "#bar_rest" => bar
    "#hollow" | "#half_rest" => 4
    "#filled" => if is_eighth(symbol, staff) { 1 } else { 2 }
    "#quarter_rest" => 2
    else => 1
  }

  is_dotted = symbols_in(staff, ["#dot"]).any(dot => 0 < dot.number("x") - symbol.number("x") < 16)
  if is_dotted { plain * 3 / 2 } else { plain }
}

// Returns the one text of these classes that's above or below a symbol, if there is one.
fn text_at(symbol: Element, staff: ShownStaff, classes: [Str]) -> Text? {
  found = staff.elements.filter(
    text => classes.has(text.text("class")) and text.text("x") == symbol.text("x")
  )
  expect found.size <= 1
  found.first()?.content()
}

// Classroom bells go through the rainbow, from a red C to a pink B. Each rings this MIDI number.
table Bell | pitch: Int | color: Str {
  c        | 60         | "#ffa9a3"
  d        | 62         | "#ffc785"
  e        | 64         | "#fff08a"
  f        | 65         | "#b9e88f"
  g        | 67         | "#8fe0d4"
  a        | 69         | "#b3b6ff"
  b        | 71         | "#f5b0ea"
}

// A syllable, with its note's start, length and MIDI number.
type Sung = (Text, Int, Int, Int)

// Reads the staves as a musician would, and compares that with the song.
fn expect_picture_of(song: Song, key: Key) {
  picture = render(Performance { song, key, tempo: 100 })
  [top, bottom] = contents(picture, "time").filter_map(number => number.to_int())
    else panic("there's no time signature")
  expect "{top}/{bottom}" == song.meter.signature()

  bar = 8 * top / bottom
  var sung = List<Sung>(), bar_ends = List<Int>(), time = 0
  for staff in staves_in(picture) {
    var chord: Text? = none, ends = List<(Int, Int)>()
    for symbol in symbols_in(staff, timed_symbols).sorted_by(symbol => symbol.number("x")) {
      chord = text_at(symbol, staff, ["chord"]) else chord
      if time % song.meter.pulse == 0 {
        expect chord == key.chord_name(samples.chord_at(song, time))
      }

      length = length_of(symbol, staff, bar)
      if symbol.text("href") is "#filled" | "#hollow" {
        (name, pitch) = pitch_of(symbol, staff)
        expect_marks(symbol, staff, name, pitch)
        syllable = text_at(symbol, staff, ["stressed", "lyric"]) else panic("it has no syllable")
        sung.push((syllable, time, length, pitch))
      }

      time += length
      ends.push((symbol.number("x"), time))
    }

    for line in staff.elements.filter(line => line.is_upright() and line.text("y1") == "0") {
      before = ends.last_where(((x, _)) => x < line.number("x1")) else panic("a bar is empty")
      bar_ends.push_unique(before.1)
    }
  }

  notes = song.phrases.flatten()
  expect sung
    == notes.map(note => (note.syllable.text, note.start, Int(note.length), key.pitch(note.degree)))
  expect time == song.length and bar_ends == List.filled_by(time / bar, index => (index + 1) * bar)
  hyphens = elements_in(picture).count(element => element.text("y1") == "74")
  expect hyphens == notes.count(note => not note.syllable.ends_word)
}

// A note has its letter in the color of the bell that rings it, in some octave, or else in white
// with a dark outline. Middle C has a ledger line.
fn expect_marks(head: Element, staff: ShownStaff, name: Str, pitch: Int) {
  expect text_at(head, staff, ["letter"]) == name

  [circle] = staff.elements.filter(element => element.text("cx") == head.text("x"))
    else panic("a note has one circle")
  bell = Bell.all.first_where(bell => (pitch - bell.pitch) % 12 == 0)
  expect circle.text("fill") == (bell?.color else "#fff")
  expect circle.text("stroke") == if bell is none { "#222" } else { "" }

  has_ledger = staff.elements.any(line => {
    line.text("y1") == "50"
      and line.text("y2") == "50"
      and line.number("x1") < head.number("x") < line.number("x2")
  })

  expect has_ledger == (head.number("y") == 50)
}

test "every step of the scale reads back from the staff, in each key and meter" {
  key = each(Key.all)
  song = samples.song_in(key, verse.read(samples.varied), each(Meter.all))
  expect Set.of(song.phrases.flatten().map(note => note.degree)).size
    == if key == :g { 5 } else { 6 }
  expect_picture_of(song, key)
}

test "in D, an F sharp doesn't have the green of the F bell" {
  picture = picture_of(
    "{samples.cleanup}\n*Blocks go *back up-*on the *shelf, [B]\n*I can *do it *by my-*self! [B]"
  )
  circles = elements_in(picture).filter(element => element.text("r") == "12")
  expect circles.size == 29 and contents(picture, "letter").count(name => name == "F♯") == 9
  expect circles.count(circle => circle.text("fill") == "#b9e88f") == 0
  expect circles.count(circle => circle.text("fill") == "#fff") == 9
}

test "in G, the sheet and each page say so, and every staff has just an F sharp" {
  piece = piece_of(verse.read(examples.three_stanzas.verse), :g)
  pictures = [render(piece)] + render_pages(piece)
  expect pictures.size == 3
  for picture in pictures {
    expect picture.contains(">G major, 6/8 time, 100 beats a minute</text>")
    for staff in staves_in(picture) {
      signs = symbols_in(staff, ["#sharp", "#flat"])
      expect signs.map(sign => "{sign.text("href")} {letter_at(sign.number("y")).1}")
        == ["#sharp 77"]
    }
  }
}

test "any song reads back from the staff" (
  first: Pattern,
  second: Pattern,
  wanted: Meter,
  key: Key,
  number: Int,
) {
  expect_picture_of(samples.song_of(first, [second], wanted, number, key), key)
}

test "just the closings of rhyming lines are shaded" {
  var shaded = List<Text>()
  for staff in staves_in(picture_of(samples.varied)) {
    for box in staff.elements.filter(element => element.text("rx") == "10") {
      left = box.number("x")
      for text in staff.elements.filter(text => text.text("class") is "stressed" | "lyric") {
        if left < text.number("x") < left + box.number("width") { shaded.push(text.content()) }
      }
    }
  }

  expect shaded == ["way,", "day.", "bas", "ket,", "ask", "it."]
}

test "each size of a label is shaded as if it had a label of its own" (
  first: Pattern,
  rest: List<Pattern>,
) {
  words = samples.verse_of(first, rest, 2)
  var expected = render(piece_of(samples.relabeled(words)))
  for label in ["a", "b", "c"] {
    for size in 1..=3 {
      expected = expected.replace("rhyme {label}#{size}", "rhyme {label}")
    }
  }

  expect render(piece_of(words)) == expected
}

test "only the last staff ends with a double bar" {
  thick_lines = staves_in(picture_of(samples.cleanup))
    .map(staff => staff.elements.count(element => element.text("height") == "40"))
  expect thick_lines == [0, 1]
}

test "a sheet of any length is shown at full size, with every staff on it" (
  first: Pattern,
  rest: List<Pattern>,
  wanted: Meter,
  key: Key,
) {
  expect_full_size(render(Performance {
    song: samples.song_of(first, rest, wanted, key: key),
    key,
    tempo: 100,
  }))
}

fn expect_full_size(picture: Str) {
  page = Element { source: picture.cut('>').0.replace("\"", "'") }
  (width, height) = (page.number("width"), page.number("height"))
  expect page.text("viewBox") == "0 0 {width} {height}"

  for staff in staves_in(picture) {
    for element in staff.elements {
      if element.text("class") is "stressed" | "lyric" | "letter" | "chord" | "rhyme" {
        expect 0 < staff.left + element.number("x") < width
        expect 0 < staff.top + element.number("y") < height
      }
    }
  }
}

fn staff_counts(text: Str) -> List<Int> {
  render_pages(piece_of(verse.read(text))).map(page => staves_in(page).size)
}

test "only a sheet of more than 8 staves has pages" {
  expect staff_counts("*go\n".repeat(8)) == []
  expect staff_counts("*go\n".repeat(9)) == [8, 1]
}

test "pages keep stanzas together" {
  expect staff_counts(examples.three_stanzas.verse) == [8, 6]
  expect staff_counts([2, 10, 2].map(size => "*go\n".repeat(size)).join("\n")) == [2, 8, 4]
}

test "pages keep a line's staves together, unless it has more than 8" {
  line = "*strength-ened-straight-through-scratched-stretched "
  expect staff_counts("*go\n{line.repeat(4)}\n{line.repeat(4)}") == [6, 4]
  expect staff_counts("*go\n{"scratched ".repeat(5)}{line.repeat(8)}") == [1, 8, 1]
}

test "the pages hold every staff of the whole sheet once, in order, under its heading" (
  first: Pattern,
  rest: List<Pattern>,
  wanted: Meter,
  key: Key,
) {
  piece = Performance { song: samples.song_of(first, rest, wanted, key: key), key, tempo: 100 }
  sheet = Sheet(piece)
  (whole, printed) = (staves_in(sheet.render()), sheet.render_pages())
  expect printed.flat_map(page => staves_in(page)).map(staff => staff.elements)
    == if whole.size > 8 { whole.map(staff => staff.elements) } else { [] }

  for index, page in printed {
    staves = staves_in(page)
    expect 1 <= staves.size <= 8 and page.cut('>').0.contains(`height="1770"`)
    expect page.contains(">{piece.title()}</text>") and page.contains(">{piece.summary()}</text>")
    expect contents(page, "summary") == ["Page {index + 1} of {printed.size}"]
    for at, staff in staves {
      expect (staff.left, staff.top) == (whole[at].left, whole[at].top)
    }

    expect_full_size(page)
  }
}

test "a line isn't shaded just for rhyming with its own repeats" {
  picture =
    picture_of("Chorus:\n*one\n*two [A]\n*three [B]\n*four [C]\n*five [C]\n\n*six [B]\nChorus:")
  expect contents(picture, "rhyme")
    == ["B", "C", "C", "B", "B", "C", "C"].map(label => "rhyme {label}")
  expect rhyme_colors.map(color => picture.count(color)) == [3, 4, 0, 0, 0]
}

// Returns a letter for each staff: C if it has the word and the band, and c for the band alone.
fn chorus_marks_in(picture: Str) -> Text {
  staves_in(picture)
    .map(staff => {
      words = staff.elements.filter(element => element.content() == "Chorus")
      match (words.size, staff.elements.count(element => element.text("class") == "band")) {
        (0, 0) => "."
        (0, 1) => "c"
        (1, 1) => "C"
        else => "?"
      }
    })
    .join("")
}

test "each singing begins with the word Chorus, and all of its staves have a band" {
  // This takes three staves: one for each foot, and one for the rest after it.
  long_line = "*strength-ened-straight-through-scratched-stretched ".repeat(2)
  expect chorus_marks_in(picture_of("*go\nChorus:\n{long_line}\n*up\nChorus:\n\n*go\nChorus:"))
    == ".CcccCccc.Cccc"
  expect not picture_of(samples.varied).lower_ascii().contains("chorus")
}

test "each singing is a stanza when pages are filled" {
  piece = piece_of(verse.read("*go\nChorus:\n{"*up\n".repeat(4)}Chorus:\nChorus:\nChorus:"))
  expect render_pages(piece).map(page => chorus_marks_in(page)) == [".Cccc", "CcccCccc", "Cccc"]
}

test "a song with a chorus reads back from the staff, and its band is clear of all else" (
  drawn: WithChorus,
  key: Key,
) {
  piece = piece_of(drawn.verse(5), key)
  expect_picture_of(piece.song, key)

  for staff in staves_in(render(piece)) {
    // No two written syllables are spelled alike, so any one says which line a staff belongs to.
    sung =
      staff.elements.first_where(text => text.text("class") is "stressed" | "lyric") else continue
    line = piece.song.verse.lines.first_where(
      line => line.syllables.any(each => each.text == sung.content())
    ) else panic("it's in the verse")
    band = staff.elements.first_where(element => element.text("class") == "band")
    expect (band is none) == (line.place_in_chorus is none)

    if band is some(rect) {
      right = rect.number("x") + rect.number("width")
      expect staff.left + rect.number("x") > 0
      for element in staff.elements.filter(element => element != rect) {
        for name in ["x", "x1", "cx"] {
          if element.text(name).to_int() is some(x) { expect right < x }
        }
      }
    }
  }
}
