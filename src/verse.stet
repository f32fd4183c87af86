// Reads a verse that's marked like this, where a hyphen splits a word, a star marks a stress, and
// a label in brackets marks a rhyme:
//
//     # Cleanup Time
//     *Time to *put the *toys a-*way, [A]
//     *We'll have *more an-*oth-er *day. [A]
//
// A line with only "Chorus:" is a mark. The first has the chorus under it, and at each of them the
// chorus is written out as a stanza.
import unicode
import ./mistake { Mistake }
import ./syllable { Syllable, is_sung, read_words }

part proofs/verse

pub type Syllables = List<Syllable> where it.size > 0

pub data Line {
  number: Int,  // Counts every line of the file, from 1.
  syllables: Syllables,
  rhyme: Text?,
  stanza: Int,                    // Counts from 1.
  place_in_chorus: Size? = none,  // Counts from 0 in each singing.
}

pub type Lines = List<Line> where it.size > 0

// The lines are in the order that they're sung, so the chorus's are there once for each singing.
pub data Verse { title: Text?, lines: Lines }

pub fn Verse.has_chorus(self) -> Bool { @lines.any(line => line.place_in_chorus is not none) }

// They're the same line of the chorus, in one singing or two.
pub spec fn are_repeats(first: Line, second: Line) -> Bool {
  first.place_in_chorus is not none and first.place_in_chorus == second.place_in_chorus
}

// Each singing of the chorus is a whole stanza, and a copy of every other.
pub spec fn repeat_whole(lines: [Line]) -> Bool {
  opaque
  every first, line in lines {
    every second, other in lines {
      if are_repeats(line, other) { is_copied(lines, first, second) }
    }
  }
}

// Each line of the first's stanza is in the second's too, as far from the second as from the first.
pub spec fn is_copied(lines: [Line], first: Int, second: Int) -> Bool {
  every at, line in lines {
    if line.stanza == lines[first].stanza {
      lines.get(at - first + second) == Line { ..line, stanza: lines[second].stanza }
    }
  }
}

const max_singings = 100

pub type ReadError = empty | mistake(line_number: Int, Mistake)

pub fn read(text: Str) -> Verse {
  claim if succeeds { repeat_whole(result.lines) }

  var title: Text? = none, draft = Draft {}
  for index, untrimmed in shown_lines(text) {
    number = index + 1
    written = unicode.trim(untrimmed).replace("\t", " ")
    if written.char_list().any(is_control) { fail ReadError.mistake(number, :control_char) }

    match kind_of(written) {
      :blank => draft.end_stanza()
      :heading => {
        heading = written[1..]
        if title is none and not heading.is_blank() { title = unicode.trim(heading) }
      }
      :mark => draft.add_mark(number)
      :crowded_mark => {
        draft.refuse_second_chorus()  // That mistake is told first, since it's on an earlier line.
        fail ReadError.mistake(number, :crowded_mark)
      }
      :words => draft.add_line(written, number)
    }
  }

  draft.end_stanza()
  Verse { title, lines: Lines.of(draft.lines) else fail ReadError.empty }
}

// A crowded mark is a line that has more after its "Chorus:".
type LineKind = blank | heading | mark | crowded_mark | words

fn kind_of(written: Str) -> LineKind {
  if written.is_empty() { return :blank }
  if written.starts_with("#") { return :heading }

  (opening, after_colon) = written.cut(':')
  if not opening.equals_no_case_ascii("chorus") { return :words }
  if after_colon is some(more) and not more.is_empty() { :crowded_mark } else { :mark }
}

// A verse that has been read as far as some line.
data Draft {
  lines: List<Line> = [],
  stanza: Int = 1,
  mark: Int? = none,  // The line number of this stanza's mark, if it has one.
  mark_count: Int = 0,
  chorus: List<Line> = [],
}

fn Draft.add_mark(edit self, number: Int) {
  proved require @is_in_order()
  claim if succeeds { @is_in_order() }

  @end_stanza()
  if @mark_count == max_singings { fail ReadError.mistake(number, :too_many_marks) }

  @mark_count += 1
  @mark = number
}

fn Draft.add_line(edit self, written: Str, number: Int) {
  proved require @is_in_order()
  claim if succeeds { @is_in_order() }

  @refuse_second_chorus()
  line = read_line(written, number, @stanza) catch mistake {
    fail ReadError.mistake(number, mistake)
  }

  if @mark is none { @lines.push(line) } else { @chorus.push(line) }
}

// Only the first mark may have lines under it.
fn Draft.refuse_second_chorus(self) {
  if @mark is some(mark) and @mark_count > 1 { fail ReadError.mistake(mark, :second_chorus) }
}

fn Draft.end_stanza(edit self) {
  proved require @is_in_order()
  claim if succeeds { @is_in_order() and @mark is none and @is_between_stanzas() }

  if @mark.take() is some(mark) {
    if @chorus.is_empty() { fail ReadError.mistake(mark, :empty_chorus) }

    @lines.append(List.filled_by(@chorus.size, place => Line {
      ..@chorus[place],
      stanza: @stanza,
      place_in_chorus: place,
    }))
  }

  if @lines.last()?.stanza == @stanza { @stanza += 1 }
}

// Some editors end a line with Unicode's line or paragraph separator.
fn shown_lines(text: Str) -> List<Text> {
  text.replace("\u{2028}", "\n").replace("\u{2029}", "\n").lines().map(line => copy line)
}

// These characters could garble a terminal, or aren't allowed in an SVG file.
fn is_control(c: Char) -> Bool {
  c is '\u{0}'..='\u{1f}' | '\u{7f}'..='\u{9f}' | '\u{fffe}' | '\u{ffff}'
}

fn read_line(written: Str, number: Int, stanza: Int) -> Line {
  (words, rhyme) = split_label(written)
  syllables = Syllables.of(read_words(words)) else fail Mistake.nothing_to_sing
  Line { number, syllables, rhyme, stanza }
}

fn split_label(written: Str) -> (Str, Text?) {
  (words, bracketed) = written.cut('[')
  if words.has(']') { fail Mistake.stray_bracket }

  rest = bracketed else return (words, none)
  label = unicode.trim(rest.strip_suffix("]") else fail Mistake.stray_bracket)
  if label.is_empty() or not label.char_list().all(is_sung) { fail Mistake.stray_bracket }

  (words, unicode.upper(label))
}
