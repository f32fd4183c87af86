// Reads a verse that's marked like this, where a hyphen splits a word, a star marks a stress, and
// a label in brackets marks a rhyme:
//
//     # Cleanup Time
//     *Time to *put the *toys a-*way, [A]
//     *We'll have *more an-*oth-er *day. [A]
//
// A line with only "Chorus:" is a mark. The first has the chorus under it, and at each of them the
// chorus is written out as a stanza.
import unicode

part proofs/verse

// The text is what the sheet shows, so it keeps its punctuation but not its marks.
pub data Syllable { text: Text, is_stressed: Bool, ends_word: Bool }

pub type Syllables = List<Syllable> where it.size > 0

pub data Line {
  number: Int,  // Counts every line of the file, from 1.
  syllables: Syllables,
  rhyme: Text?,
  stanza: Int,                    // Counts from 1.
  place_in_chorus: Size? = none,  // Counts from 0 in each singing.
}

pub type Lines = List<Line> where it.size > 0

// The lines are in the order that they're sung, so the chorus's are there once for each singing.
pub data Verse { title: Text?, lines: Lines }

pub fn Verse.has_chorus(self) -> Bool { @lines.any(line => line.place_in_chorus is not none) }

// They're the same line of the chorus, in one singing or two.
pub spec fn are_repeats(first: Line, second: Line) -> Bool {
  first.place_in_chorus is not none and first.place_in_chorus == second.place_in_chorus
}

// Each singing of the chorus is a whole stanza, and a copy of every other.
pub spec fn repeat_whole(lines: [Line]) -> Bool {
  opaque
  every first, line in lines {
    every second, other in lines {
      if are_repeats(line, other) { is_copied(lines, first, second) }
    }
  }
}

// Each line of the first's stanza is in the second's too, as far from the second as from the first.
pub spec fn is_copied(lines: [Line], first: Int, second: Int) -> Bool {
  every at, line in lines {
    if line.stanza == lines[first].stanza {
      lines.get(at - first + second) == Line { ..line, stanza: lines[second].stanza }
    }
  }
}

const max_singings = 100

pub table Mistake | message: Str {
  control_char    | "it has a control character"
  stray_hyphen    | "a hyphen needs a syllable on each side, as in a-*way"
  stray_star      | "a star goes just before its syllable, as in a-*way"
  stray_bracket   | "a rhyme's label is one word in brackets at the end of the line, as in [A]"
  nothing_to_sing | "it has no syllables"
  crowded_mark    | "Chorus: goes on a line of its own, with the words under it"
  empty_chorus    | "the chorus has no lines. Put them right under this one"
  second_chorus   | "the chorus already has its lines. To sing it again, leave a blank line after this one"
  too_many_marks  | "the chorus can be sung at most 100 times"
}

pub type ReadError = empty | mistake(line_number: Int, Mistake)

pub fn read(text: Str) -> Verse {
  claim if succeeds { repeat_whole(result.lines) }

  var title: Text? = none, draft = Draft {}
  for index, untrimmed in shown_lines(text) {
    number = index + 1
    written = unicode.trim(untrimmed).replace("\t", " ")
    if written.char_list().any(is_control) { fail ReadError.mistake(number, :control_char) }

    if written.is_empty() {
      draft.end_stanza()
    } else if written.strip_prefix("#") is some(heading) {
      if title is none and not heading.is_blank() { title = unicode.trim(heading) }
    } else if written.trim_suffix(":").equals_no_case_ascii("chorus") {
      draft.add_mark(number)
    } else {
      draft.add_line(written, number)
    }
  }

  draft.end_stanza()
  Verse { title, lines: Lines.of(draft.lines) else fail ReadError.empty }
}

// A verse that has been read as far as some line.
data Draft {
  lines: List<Line> = [],
  stanza: Int = 1,
  mark: Int? = none,  // The line number of this stanza's mark, if it has one.
  mark_count: Int = 0,
  chorus: List<Line> = [],
}

fn Draft.add_mark(edit self, number: Int) {
  proved require @is_in_order()
  claim if succeeds { @is_in_order() }

  @end_stanza()
  if @mark_count == max_singings { fail ReadError.mistake(number, :too_many_marks) }

  @mark_count += 1
  @mark = number
}

fn Draft.add_line(edit self, written: Str, number: Int) {
  proved require @is_in_order()
  claim if succeeds { @is_in_order() }

  if @mark is some(mark) and @mark_count > 1 { fail ReadError.mistake(mark, :second_chorus) }

  line = read_line(written, number, @stanza) catch mistake {
    fail ReadError.mistake(number, mistake)
  }

  if @mark is none { @lines.push(line) } else { @chorus.push(line) }
}

fn Draft.end_stanza(edit self) {
  proved require @is_in_order()
  claim if succeeds { @is_in_order() and @mark is none and @is_between_stanzas() }

  if @mark.take() is some(mark) {
    if @chorus.is_empty() { fail ReadError.mistake(mark, :empty_chorus) }

    @lines.append(List.filled_by(@chorus.size, place => Line {
      ..@chorus[place],
      stanza: @stanza,
      place_in_chorus: place,
    }))
  }

  if @lines.last()?.stanza == @stanza { @stanza += 1 }
}

// Some editors end a line with Unicode's line or paragraph separator.
fn shown_lines(text: Str) -> List<Text> {
  text.replace("\u{2028}", "\n").replace("\u{2029}", "\n").lines().map(line => copy line)
}

// These characters could garble a terminal, or aren't allowed in an SVG file.
fn is_control(c: Char) -> Bool {
  c is '\u{0}'..='\u{1f}' | '\u{7f}'..='\u{9f}' | '\u{fffe}' | '\u{ffff}'
}

fn read_line(written: Str, number: Int, stanza: Int) -> Line {
  if written.lower_ascii().starts_with("chorus:") { fail Mistake.crowded_mark }

  (words, rhyme) = split_label(written)
  syllables = Syllables.of(read_words(words)) else fail Mistake.nothing_to_sing
  Line { number, syllables, rhyme, stanza }
}

fn split_label(written: Str) -> (Str, Text?) {
  (words, bracketed) = written.cut('[')
  if words.has(']') { fail Mistake.stray_bracket }

  rest = bracketed else return (words, none)
  label = unicode.trim(rest.strip_suffix("]") else fail Mistake.stray_bracket)
  if label.is_empty() or not label.char_list().all(is_sung) { fail Mistake.stray_bracket }

  (words, unicode.upper(label))
}

fn read_words(written: Str) -> List<Syllable> {
  // A word processor may swap in its own hyphens.
  plain = written.replace("\u{2010}", "-").replace("\u{2011}", "-")
  var syllables = List<Syllable>(), opening = ""
  for word in unicode.words(plain) {
    if has_sound(word) {
      parts = word.split('-').list()
      for index, part in parts {
        pieces = split_at_punctuation(part)
        for at, piece in pieces {
          ends_word = at < pieces.size - 1 or index == parts.size - 1
          syllables.push(read_syllable(opening + piece, ends_word))
          opening.clear()
        }
      }
    } else if word.has('*') {
      fail Mistake.stray_star
    } else if syllables.is_empty() {
      opening.add("{word} ")  // Punctuation gets no note, so it joins the nearest syllable.
    } else {
      syllables[syllables.size - 1].text.add(" {word}")
    }
  }

  syllables
}

// Punctuation may have no space after it, so "wait...*now" is split into "wait..." and "*now".
// A separator outranks the other marks, which lets the "¡" of "ven,¡ya" lead the next word.
fn split_at_punctuation(written: Str) -> List<Str> {
  var pieces = List<Str>(), from = 0, is_after_sound = false
  var separator_end: Int? = none, symbol_end: Int? = none
  for (at, c) in unicode.char_indices(written) {
    if is_sung(c) {
      if (separator_end else symbol_end) is some(to) {
        pieces.push(written[from..to])
        from = to
      }

      separator_end = none
      symbol_end = none
      is_after_sound = true
    } else if is_after_sound and is_separator(c) {
      separator_end = at + c.utf8_size()
    } else if is_after_sound and (parts_words(c) or (symbol_end is not none and is_modifier(c))) {
      symbol_end = at + c.utf8_size()
    }
  }

  pieces.push(written[from..])
  pieces
}

fn is_separator(c: Char) -> Bool {
  c is ',' | ';' | ':' | '.' | '!' | '?' | '…' | '/' | '&' | '+' | '−' | '·'
    or unicode.category(c) == :dash_punctuation
}

// Apostrophes, quotes and brackets don't, since they can be inside a syllable, as in "we'll" and
// "toy(s)".
fn parts_words(c: Char) -> Bool {
  unicode.is_punctuation_or_symbol(c) and c != '*' and not is_quote_or_bracket(c)
}

fn is_quote_or_bracket(c: Char) -> Bool {
  match c {
    '\'' | '"' | '＇' | '\u{ff02}' | '՚' | '❛'..='❠' | '🙶'..='🙸' => true
    '`' | '´' | '′' | '׳' | '\u{05f4}' => true  // These are typed for apostrophes and quotes.
    else => {
      kind = unicode.category(c)
      kind is :open_punctuation | :close_punctuation | :initial_punctuation | :final_punctuation
    }
  }
}

// These belong to the symbol before them, as an emoji's variation selector and a flag's tags do.
fn is_modifier(c: Char) -> Bool {
  unicode.category(c) is :nonspacing_mark | :enclosing_mark or c is '\u{e0020}'..='\u{e007f}'
}

fn read_syllable(written: Str, ends_word: Bool) -> Syllable {
  // A star after a letter most likely means that a hyphen was forgotten or misplaced, unless it's
  // the second of a pair, as in "*please*".
  pieces = written.split('*').list()
  is_stressed = pieces.size > 1
  match pieces.count(piece => has_sound(piece)) {
    0 => fail Mistake.stray_hyphen
    1 if is_stressed and has_sound(pieces[0]) => fail Mistake.stray_star
    1 => Syllable { text: written.replace("*", ""), is_stressed, ends_word }
    else => fail Mistake.stray_star
  }
}

fn is_sung(c: Char) -> Bool { unicode.is_letter(c) or unicode.is_digit(c) }

fn has_sound(text: Str) -> Bool { text.char_list().any(is_sung) }

fn is_pause(c: Char) -> Bool {
  c is ',' | ';' | ':' | '.' | '!' | '?' | '–' | '—' | '…'
    or c is '，' | '、' | '。' | '！' | '？' | '；' | '：'
    or c is '\u{060c}' | '\u{061b}' | '\u{061f}'  // Arabic's comma, semicolon and question mark.
}

// Whether a speaker would pause after this syllable.
pub fn Syllable.has_pause(self) -> Bool { @text.char_list().last() is some(c) and is_pause(c) }
