// Cuts the words of a line into syllables, and reads their stresses.
import unicode
import ./mistake { Mistake }

// The text is what the sheet shows, so it keeps its punctuation but not its marks.
pub data Syllable { text: Text, is_stressed: Bool, ends_word: Bool }

pub fn read_words(written: Str) -> List<Syllable> {
  // A word processor may swap in its own hyphens.
  plain = written.replace("\u{2010}", "-").replace("\u{2011}", "-")
  var syllables = List<Syllable>(), opening = ""
  for word in unicode.words(plain) {
    if has_sound(word) {
      parts = word.split('-').list()
      for index, part in parts {
        pieces = split_at_punctuation(part)
        for at, piece in pieces {
          ends_word = at < pieces.size - 1 or index == parts.size - 1
          syllables.push(read_syllable(opening + piece, ends_word))
          opening.clear()
        }
      }
    } else if word.has('*') {
      fail Mistake.stray_star
    } else if syllables.is_empty() {
      opening.add("{word} ")  // Punctuation gets no note, so it joins the nearest syllable.
    } else {
      syllables[syllables.size - 1].text.add(" {word}")
    }
  }

  syllables
}

// Punctuation may have no space after it, so "wait...*now" is split into "wait..." and "*now".
// A separator outranks the other marks, which lets the "¡" of "ven,¡ya" lead the next word.
fn split_at_punctuation(written: Str) -> List<Str> {
  var pieces = List<Str>(), from = 0, is_after_sound = false
  var separator_end: Int? = none, symbol_end: Int? = none
  for (at, c) in unicode.char_indices(written) {
    if is_sung(c) {
      if (separator_end else symbol_end) is some(to) {
        pieces.push(written[from..to])
        from = to
      }

      separator_end = none
      symbol_end = none
      is_after_sound = true
    } else if is_after_sound and is_separator(c) {
      separator_end = at + c.utf8_size()
    } else if is_after_sound and (parts_words(c) or (symbol_end is not none and is_modifier(c))) {
      symbol_end = at + c.utf8_size()
    }
  }

  pieces.push(written[from..])
  pieces
}

fn is_separator(c: Char) -> Bool {
  c is ',' | ';' | ':' | '.' | '!' | '?' | '…' | '/' | '&' | '+' | '−' | '·'
    or unicode.category(c) == :dash_punctuation
}

// Apostrophes, quotes and brackets don't, since they can be inside a syllable, as in "we'll" and
// "toy(s)".
fn parts_words(c: Char) -> Bool {
  unicode.is_punctuation_or_symbol(c) and c != '*' and not is_quote_or_bracket(c)
}

fn is_quote_or_bracket(c: Char) -> Bool {
  match c {
    '\'' | '"' | '＇' | '\u{ff02}' | '՚' | '❛'..='❠' | '🙶'..='🙸' => true
    '`' | '´' | '′' | '׳' | '\u{05f4}' => true  // These are typed for apostrophes and quotes.
    else => {
      kind = unicode.category(c)
      kind is :open_punctuation | :close_punctuation | :initial_punctuation | :final_punctuation
    }
  }
}

// These belong to the symbol before them, as an emoji's variation selector and a flag's tags do.
fn is_modifier(c: Char) -> Bool {
  unicode.category(c) is :nonspacing_mark | :enclosing_mark or c is '\u{e0020}'..='\u{e007f}'
}

fn read_syllable(written: Str, ends_word: Bool) -> Syllable {
  // A star after a letter most likely means that a hyphen was forgotten or misplaced, unless it's
  // the second of a pair, as in "*please*".
  pieces = written.split('*').list()
  is_stressed = pieces.size > 1
  match pieces.count(piece => has_sound(piece)) {
    0 => fail Mistake.stray_hyphen
    1 if is_stressed and has_sound(pieces[0]) => fail Mistake.stray_star
    1 => Syllable { text: written.replace("*", ""), is_stressed, ends_word }
    else => fail Mistake.stray_star
  }
}

pub fn is_sung(c: Char) -> Bool { unicode.is_letter(c) or unicode.is_digit(c) }

fn has_sound(text: Str) -> Bool { text.char_list().any(is_sung) }

fn is_pause(c: Char) -> Bool {
  c is ',' | ';' | ':' | '.' | '!' | '?' | '–' | '—' | '…'
    or c is '，' | '、' | '。' | '！' | '？' | '；' | '：'
    or c is '\u{060c}' | '\u{061b}' | '\u{061f}'  // Arabic's comma, semicolon and question mark.
}

// Whether a speaker would pause after this syllable.
pub fn Syllable.has_pause(self) -> Bool { @text.char_list().last() is some(c) and is_pause(c) }
