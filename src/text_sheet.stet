// The sheet as plain text, with each syllable above its note.
import unicode
import ./bars { Event }
import ./form
import ./performance { Performance }
import ./scale
import ./syllable { Syllable }

pub fn render(piece: Performance) -> Text {
  lines = piece.song.verse.lines
  parts = form.parts(lines)
  var sheet = "{piece.title()}\n{piece.summary()}\n"
  for index, row in bars.rows(piece.song) {
    line = lines[index]
    chorus = if line.place_in_chorus is none { "" } else { "chorus, " }
    rhyme = if line.rhyme is some(label) { ", rhyme {label}" } else { "" }
    sheet.add("\nLine {line.number}: {chorus}{parts[index].role}{rhyme}\n{table_of(row, piece)}")
  }

  sheet
}

fn table_of(row: [Event], piece: Performance) -> Text {
  var columns: List<[Text; 5]> = [["chord", "sing", "note", "", "beats"]]
  for index, event in row {
    is_new_chord = index == 0 or event.chord != row[index - 1].chord
    chord = if is_new_chord { piece.key.chord_name(event.chord) } else { "" }
    beats = in_beats(event.length, piece.song.meter.beat)
    columns.push(
      if event.note is some(note) {
        [
          chord,
          marked(note.syllable),
          piece.key.note_name(note.degree),
          scale.solfege(note.degree),
          beats,
        ]
      } else {
        [chord, "", "rest", "", beats]
      }
    )
    if event.end() % piece.song.meter.bar == 0 { columns.push(["", "|", "|", "|", "|"]) }
  }

  aligned = unicode.format_table(List.filled_by(5, at => columns.map(column => column[at])), [])
  aligned.lines().map(line => "{pin_columns(line)}\n").join("")
}

// A viewer would reverse a run of right-to-left cells, so a left-to-right mark ends each one. This
// has to follow `format_table`, which drops such marks, and puts two spaces between columns.
fn pin_columns(line: Str) -> Text {
  if not line.char_list().any(is_right_to_left) { return line }

  line.split_text("  ")
    .map(cell => if cell.char_list().any(is_right_to_left) { "{cell}\u{200e}" } else { copy cell })
    .join("  ")
}

// These are the blocks that Unicode keeps for right-to-left scripts. Arabic's digits count, since a
// run of numbers is reversed too, but its comma, its percent sign and the Persian digits don't.
fn is_right_to_left(c: Char) -> Bool {
  match c {
    '\u{060c}' | '\u{066a}' | '\u{06f0}'..='\u{06f9}' => false
    '\u{0590}'..='\u{08ff}' | '\u{fb1d}'..='\u{fdff}' | '\u{fe70}'..='\u{fefc}' => true
    '\u{10800}'..='\u{10fff}' | '\u{1e800}'..='\u{1efff}' => true
    else => false
  }
}

fn marked(syllable: Syllable) -> Text {
  "{if syllable.is_stressed { "*" } else { "" }}{syllable.text}{if syllable.ends_word { "" } else { "-" }}"
}

fn in_beats(length: Int, beat: Int) -> Text {
  whole = if length >= beat { "{length / beat}" } else { "" }
  fraction = match (length % beat, beat) {
    (0, _) => ""
    (1, 2) => "½"
    (1, 3) => "⅓"
    (2, 3) => "⅔"
    else => panic("a beat has two or three eighth notes")
  }

  whole + fraction
}
